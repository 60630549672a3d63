import tiles { Assembly, Boundary, Design, Site, TileType }
import ./designs { everywhere, flood, square }

test "growth stops by itself when nothing more sticks" (random_seed: Int) {
  var assembly = Assembly(square(), random_seed)
  assembly.grow()
  expect assembly.tile_count() == 4 and assembly.tile_at(Site(1, 1)) == "corner"
  expect assembly.step() is none
}

test "a seed that nothing sticks to is finished from the start" {
  expect Assembly(Design { ..square(), threshold: 3 }).is_finished()
}

test "endless growth stops at the boundary" (random_seed: Int) {
  var assembly = Assembly(flood(Site(0, 0), Boundary(Site(-2, -1), Site(2, 2))), random_seed)
  assembly.grow()
  expect assembly.tile_count() == 20
}

test "running out of steps isn't finishing" {
  var assembly = Assembly(square())
  assembly.grow_by(2)
  expect assembly.tile_count() == 3 and not assembly.is_finished()
  assembly.grow_by(each(1, 100))
  expect assembly.tile_count() == 4 and assembly.is_finished()
}

test "the largest count grows as many tiles as it takes, and 0 grows none" {
  var assembly = Assembly(tiles.counter(3))
  assembly.grow_by(0)
  expect assembly.tile_count() == 1 and not assembly.is_finished()
  assembly.grow_by(Int.max_value())
  expect assembly.tile_count() == 24 and assembly.is_finished()
}

fn first_sites(random_seed: Int) -> List<Site?> {
  var assembly = Assembly(flood(Site(0, 0), everywhere), random_seed)
  List.filled_by(20, _ => assembly.step())
}

test "the random seed decides the order" {
  expect first_sites(1) == first_sites(1)
  expect first_sites(1) != first_sites(2)
}

test "growth reaches the far corners of the grid" {
  x = each(Int.min_value(), Int.max_value() - 1)
  y = each(Int.min_value(), Int.max_value() - 1)
  var assembly = Assembly(flood(Site(x, y), Boundary(Site(x, y), Site(x + 1, y + 1))))
  assembly.grow()
  expect assembly.tile_count() == 4
}

// The steps and types of a run, a row at a time, where two types race for every site.
fn recorded_run(random_seed: Int) -> Text {
  var design = flood(Site(1, 1), Boundary(Site(0, 0), Site(3, 2)))
  design.tiles.push(TileType { ..design.tiles[0], name: "oil" })
  var assembly = Assembly(design, random_seed)
  assembly.grow()
  by_rows = assembly.placements().sorted_by(placed => (placed.site.y, placed.site.x))
  by_rows.map(placed => "{placed.tile[..1]}{placed.step}").join(" ")
}

// A caller's saved random seed has to give the same run after the package changes.
test recorded_run {
  0  => "w6 o1 o7 w10 o4 w0 w8 w9 o5 w2 o3 w11"
  7  => "o2 w1 o3 w9 w5 w0 o8 w10 o6 w4 o7 o11"
  -1 => "o3 o1 w6 w10 o2 w0 o4 o9 w7 o8 o5 o11"
}
