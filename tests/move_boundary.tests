import tiles { Assembly, Attachment, Boundary, CutOff, Design, Site, TileLeftOutside, TileType }
import ./checks { expect_contest, expect_ending }
import ./designs { everywhere, flood, twins }

// The boundary from (0, 0) to a north-east site.
fn up_to(x: Int, y: Int) -> Boundary { Boundary(Site(0, 0), Site(x, y)) }

// The boundary that reaches this far from (0, 0) on every side.
fn around(reach: Int) -> Boundary { Boundary(Site(-reach, -reach), Site(reach, reach)) }

test "a counter grows in two stages" (random_seed: Int) {
  var assembly = Assembly(Design { ..tiles.counter(3), boundary: up_to(2, 3) }, random_seed)
  assembly.grow()
  expect assembly.is_finished() and assembly.tile_count() == 12
  first_stage = assembly.placements()

  assembly.move_boundary(up_to(2, 7))
  expect assembly.boundary() == up_to(2, 7) and assembly.tile_count() == 12
  expect assembly.open_sites() == [Site(0, 4)] and assembly.qualifying(Site(0, 4)) == ["flip"]

  assembly.grow()
  expect assembly.tile_count() == 24
  expect assembly.draw(up_to(2, 7)) == "111\n110\n101\n100\n011\n010\n001\n000"
  placements = assembly.placements()
  expect placements[..12] == first_stage
  expect placements[12].site == Site(0, 4) and placements[12].step == 12
}

test "two edges move at once" {
  var assembly = Assembly(flood(Site(0, 0), up_to(1, 0)))
  assembly.grow()
  assembly.move_boundary(Boundary(Site(-1, 0), Site(1, 1)))
  expect Set.of(assembly.open_sites()) == Set.of([Site(-1, 0), Site(0, 1), Site(1, 1)])
  assembly.grow()
  expect assembly.tile_count() == 6
}

test "a rectangle is held back, and then let go" (random_seed: Int) {
  var assembly = Assembly(tiles.rectangle(4, 4), random_seed)
  assembly.move_boundary(up_to(3, 0))
  expect assembly.open_sites() == [Site(1, 0)]
  expect assembly.attach(Site(0, 1), "left 1") fails :outside_boundary
  assembly.grow()
  expect assembly.tile_count() == 4
  expect expect_ending(assembly).cut_off == [CutOff { site: Site(0, 1), qualifying: ["left 1"] }]

  assembly.move_boundary(up_to(3, 3))
  assembly.grow()
  expect assembly.tile_count() == 16 and assembly.races() == [] and assembly.mismatches() == []
}

test "a verdict goes by the new boundary" (random_seed: Int) {
  var assembly = Assembly(Design { ..twins(), boundary: up_to(1, 0) }, random_seed)
  assembly.grow()
  expect assembly.verdict() is :one_ending(_)

  assembly.move_boundary(up_to(1, 1))
  contest = expect_contest(assembly)
  expect contest.site == Site(1, 1) and contest.contenders == ["filler", "twin"]
  expect contest.recipe == [Attachment { site: Site(0, 1), tile: "left 1" }]
  assembly.grow()
  expect assembly.races().map(race => (race.site, race.step)) == [(Site(1, 1), 3)]
}

test "an ending grows on, and the assembly that was asked doesn't" {
  asked = Assembly(Design { ..tiles.counter(3), boundary: up_to(2, 3) })
  var ending = expect_ending(asked)
  ending.assembly.move_boundary(up_to(2, 5))
  ending.assembly.grow()
  expect ending.assembly.tile_count() == 18
  expect asked.tile_count() == 1 and asked.boundary() == up_to(2, 3)
}

test "a copy keeps its own boundary" {
  var assembly = Assembly(flood(Site(0, 0), around(1)))
  other = copy assembly
  assembly.move_boundary(around(0))
  expect assembly.is_finished()
  expect other.boundary() == around(1) and other.open_sites().size == 4
}

test "the same boundary doesn't change the random order" (random_seed: Int) {
  var moved = Assembly(flood(Site(0, 0), around(2)), random_seed)
  var plain = copy moved
  moved.grow_by(6)
  moved.move_boundary(around(2))
  moved.grow()
  plain.grow()
  expect moved.tile_count() == 25 and moved.placements() == plain.placements()
}

type Small = Int where 0 <= it <= 15

test "a generated design ends the same in stages as in one go" (
  stages: List<(Small, Small, Small)>,
  random_seed: Int,
) {
  design = each(tiles.counter(4, start: 3), tiles.rectangle(7, 9))
  seed = design.seed.key_at(0)
  var staged = Assembly(design, random_seed), whole = Assembly(design)
  for (reach, top, steps) in stages {
    _ = try_move(edit staged, Boundary(Site(seed.x - reach, 0), Site(seed.x + reach, top)))
    staged.grow_by(steps)
  }

  staged.move_boundary(everywhere)
  staged.grow()
  whole.grow()
  expect staged.tile_count() == whole.tile_count()
  expect whole.placements().all(placed => staged.tile_at(placed.site) == placed.tile)
}

fn grown_in_rings(random_seed: Int) -> List<Site> {
  var assembly = Assembly(flood(Site(0, 0), around(0)), random_seed)
  for reach in 1..=3 {
    assembly.move_boundary(around(reach))
    assembly.grow_by(7)
  }

  assembly.placements().map(placed => placed.site)
}

test "the same random seed and moves give the same growth" {
  expect grown_in_rings(1) == grown_in_rings(1)
  expect grown_in_rings(1) != grown_in_rings(2)
}

test "no edge moves past a tile, and a refusal changes nothing" (random_seed: Int) {
  var assembly = Assembly(flood(Site(0, 0), around(2)), random_seed)
  for site in [Site(0, 1), Site(1, 0), Site(0, -1), Site(-1, 0)] { assembly.attach(site, "water") }
  var plain = copy assembly

  (boundary, first_outside) = each(
    (Boundary(Site(-9, -9), Site(9, 0)), Site(0, 1)),
    (Boundary(Site(-9, -9), Site(0, 9)), Site(1, 0)),
    (Boundary(Site(-9, 0), Site(9, 9)), Site(0, -1)),
    (Boundary(Site(0, -9), Site(9, 9)), Site(-1, 0)),
    (up_to(9, 9), Site(0, -1)),
    (Boundary(Site(9, 9), Site(-9, -9)), Site(0, 0)),
  )

  expect try_move(edit assembly, boundary) == TileLeftOutside { site: first_outside }
  expect assembly.boundary() == around(2)
  assembly.grow()
  plain.grow()
  expect assembly.placements() == plain.placements()
}

// Returns the refusal, if there is one.
fn try_move(edit assembly: Assembly, boundary: Boundary) -> TileLeftOutside? {
  assembly.move_boundary(boundary) catch error { return error }
  none
}

test "a boundary in a far corner of the grid can open out to all of it" {
  corner = Site(each(Int.min_value(), Int.max_value()), each(Int.min_value(), Int.max_value()))
  var assembly = Assembly(flood(corner, Boundary(corner, corner)))
  assembly.move_boundary(everywhere)
  expect assembly.open_sites().size == 2
  assembly.move_boundary(Boundary(corner, corner))
  expect assembly.is_finished()
}

// If a move listed the types at each site, this would run far past a test's limit on steps or time.
test "a move takes no longer when many types qualify at the sites that it opens" {
  length = 50_000
  var design = tiles.rectangle(length, 1)
  design.strengths["fill"] = 2
  for i in 0..100_000 {
    design.tiles.push(TileType { name: "rival {i}", south: "fill" })
  }

  var assembly = Assembly(design)
  assembly.grow()
  assembly.move_boundary(everywhere)
  expect assembly.open_sites().size == length - 1
}

// The sites that a run fills, with a move after its second step.
fn recorded_run_with_move(random_seed: Int) -> Text {
  var design = flood(Site(0, 0), up_to(2, 1))
  design.seed[Site(2, 0)] = "water"
  var assembly = Assembly(design, random_seed)
  assembly.grow_by(2)
  assembly.move_boundary(Boundary(Site(-1, -1), Site(3, 1)))
  assembly.grow_by(4)
  assembly.placements()[2..].map(placed => "{placed.site}").join(" ")
}

// A caller's saved random seed and moves have to give the same run after the package changes.
test recorded_run_with_move {
  0 => "(1, 0) (0, 1) (2, -1) (-1, 0) (1, -1) (1, 1)"
  7 => "(2, 1) (1, 1) (3, 1) (0, 1) (0, -1) (-1, 0)"
}
