import tiles { Assembly, Boundary, Design, Site }
import ./designs { flood, square }

test "growth stops by itself when nothing more sticks" (random_seed: Int) {
  var assembly = Assembly(square(), random_seed)
  assembly.grow()
  expect assembly.tile_count() == 4 and assembly.tile_at(Site(1, 1)) == "corner"
  expect assembly.step() is none
}

test "a seed that nothing sticks to is finished from the start" {
  expect Assembly(Design { ..square(), threshold: 3 }).is_finished()
}

test "endless growth stops at the boundary" (random_seed: Int) {
  var assembly = Assembly(flood(Site(0, 0), Boundary(Site(-2, -1), Site(2, 2))), random_seed)
  assembly.grow()
  expect assembly.tile_count() == 20
}

test "running out of steps isn't finishing" {
  var assembly = Assembly(square())
  assembly.grow_by(2)
  expect assembly.tile_count() == 3 and not assembly.is_finished()
  assembly.grow_by(each(1, 100))
  expect assembly.tile_count() == 4 and assembly.is_finished()
}

fn first_sites(random_seed: Int) -> List<Site?> {
  everywhere =
    Boundary(Site(Int.min_value(), Int.min_value()), Site(Int.max_value(), Int.max_value()))
  var assembly = Assembly(flood(Site(0, 0), everywhere), random_seed)
  List.filled_by(20, _ => assembly.step())
}

test "the random seed decides the order" {
  expect first_sites(1) == first_sites(1)
  expect first_sites(1) != first_sites(2)
}

test "growth reaches the far corners of the grid" {
  x = each(Int.min_value(), Int.max_value() - 1)
  y = each(Int.min_value(), Int.max_value() - 1)
  var assembly = Assembly(flood(Site(x, y), Boundary(Site(x, y), Site(x + 1, y + 1))))
  assembly.grow()
  expect assembly.tile_count() == 4
}
