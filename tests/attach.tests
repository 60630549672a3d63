import tiles { Assembly, Boundary, Design, Site }
import ./designs { flood, square }

test "a corner opens only once both of its arms are there" {
  var assembly = Assembly(square())
  expect Set.of(assembly.open_sites()) == Set.of([Site(0, 1), Site(1, 0)])

  assembly.attach(Site(0, 1), "post")
  expect assembly.open_sites() == [Site(1, 0)]
  expect assembly.attach(Site(1, 1), "corner") fails :too_weak

  assembly.attach(Site(1, 0), "sill")
  expect assembly.qualifying(Site(1, 1)) == ["corner"] and not assembly.is_finished()

  assembly.attach(Site(1, 1), "corner")
  expect assembly.tile_at(Site(1, 1)) == "corner" and assembly.is_finished()
}

test "a refusal says why" {
  var assembly = Assembly(flood(Site(0, 0), Boundary(Site(0, 0), Site(3, 3))))
  expect assembly.attach(Site(1, 0), "wine") fails :unknown_tile
  expect assembly.attach(Site(-1, 0), "water") fails :outside_boundary
  expect assembly.attach(Site(0, 0), "water") fails :occupied
  expect assembly.attach(Site(1, 1), "water") fails :too_weak
  expect assembly.tile_count() == 1
}

test "the separate parts of a seed can cooperate" {
  seed = Map<Site, Text>.of_pairs([(Site(0, 1), "post"), (Site(1, 0), "sill")])
  assembly = Assembly(Design { ..square(), seed })
  expect Set.of(assembly.open_sites()) == Set.of([Site(0, 0), Site(1, 1)])
}
