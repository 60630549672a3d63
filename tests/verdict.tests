import tiles { Assembly, Attachment, Boundary, Contest, CutOff, Design, Side, Site, TileType }
import ./checks { check_contest, expect_contest, expect_ending, replayed }
import ./designs { everywhere, flood, square, twins }

// The threshold and every strength are 1, and the boundary starts at (0, 0).
fn simple(take types: List<TileType>, take seed: List<(Site, Text)>, north_east: Site) -> Design {
  var strengths = Map<Text, Int>()
  for tile in types {
    for side in Side.all {
      if tile.glue(side) is some(glue) { strengths[glue] = 1 }
    }
  }

  boundary = Boundary(Site(0, 0), north_east)
  Design { tiles: types, strengths, threshold: 1, seed: Map.of_pairs(seed), boundary }
}

fn entry(x: Int, y: Int, tile: Str) -> Attachment { Attachment { site: Site(x, y), tile } }

// Arms of 3 and 12 tiles, which grow toward each other and both end at (3, 0).
fn arms() -> Design {
  var types: List<TileType> = [
    TileType { name: "L", east: "a1", north: "f" },
    TileType { name: "R", west: "b1" },
    TileType { name: "flag", south: "f" },
  ]

  for i in 1..=3 {
    types.push(TileType { name: "l{i}", west: "a{i}", east: if i < 3 { "a{i + 1}" } else { none } })
  }

  for i in 1..=12 {
    types.push(TileType {
      name: "r{i}",
      east: "b{i}",
      west: if i < 12 { "b{i + 1}" } else { none },
    })
  }

  simple(types, [(Site(0, 0), "L"), (Site(15, 0), "R")], Site(15, 1))
}

test "unequal arms have several endings, whatever the random seed" (random_seed: Int) {
  assembly = Assembly(arms(), random_seed)
  contest = expect_contest(assembly)
  expect contest.site == Site(3, 0) and contest.contenders == ["l3", "r12"]

  needed = List.filled_by(11, i => "r{i + 1}") + ["l1", "l2"]
  expect contest.recipe.map(step => copy step.tile).sorted() == needed.sorted()
  expect expect_contest(assembly) == contest
  check_contest(assembly, contest)
}

test "once the short arm has won, there's one ending, with a mismatch" {
  short_arm = [entry(1, 0, "l1"), entry(2, 0, "l2"), entry(3, 0, "l3")]
  ending = expect_ending(replayed(Assembly(arms()), short_arm))
  expect ending.assembly.tile_count() == 17 and ending.cut_off == []
  expect ending.assembly.mismatches().map(edge => (edge.site, edge.neighbor))
    == [(Site(3, 0), Site(4, 0))]
}

test "a race that's ready needs no recipe, and one that's over doesn't count" {
  var assembly = replayed(Assembly(arms()), expect_contest(Assembly(arms())).recipe)
  contest = expect_contest(assembly)
  expect contest.site == Site(3, 0) and contest.recipe == []

  assembly.attach(Site(3, 0), "r12")
  expect expect_ending(assembly).assembly.races().map(race => race.site) == [Site(3, 0)]
}

// X would fit at (1, 0) against D, but D needs A there first.
fn curl() -> Design {
  types: List<TileType> = [
    TileType { name: "S", east: "a" },
    TileType { name: "A", west: "a", north: "b" },
    TileType { name: "B", south: "b", east: "c" },
    TileType { name: "C", west: "c", south: "d" },
    TileType { name: "D", north: "d", west: "e" },
    TileType { name: "X", east: "e" },
  ]

  simple(types, [(Site(0, 0), "S")], Site(2, 1))
}

test "a rival that can never come leaves one ending" {
  ending = expect_ending(Assembly(curl()))
  expect ending.assembly.tile_count() == 5 and ending.cut_off == []
}

test "a second way round lets the rival come" (random_seed: Int) {
  var types = curl().tiles + [TileType { name: "E", south: "f", east: "g" }]
  types[0].north = "f"
  types[2].west = "g"
  contest = expect_contest(Assembly(simple(types, [(Site(0, 0), "S")], Site(2, 1)), random_seed))
  expect contest.site == Site(1, 0) and contest.contenders == ["A", "X"]
  expect contest.recipe == [entry(0, 1, "E"), entry(1, 1, "B"), entry(2, 1, "C"), entry(2, 0, "D")]
}

test "endless growth is cut off all round" {
  tile = TileType { name: "t", north: "a", east: "a", south: "a", west: "a" }
  ending = expect_ending(Assembly(simple([tile], [(Site(0, 0), "t")], Site(1, 0))))
  sites = [Site(0, -1), Site(1, -1), Site(-1, 0), Site(2, 0), Site(0, 1), Site(1, 1)]
  expect ending.assembly.tile_count() == 2
  expect ending.cut_off == sites.map(site => CutOff { site, qualifying: ["t"] })
}

test "a counter stops by itself, and its verdict needs a limit of all its tiles" {
  design = tiles.counter(3)
  ending = expect_ending(Assembly(design), limit: each(none, 23, Int.max_value()))
  expect ending.assembly.tile_count() == 24 and ending.cut_off == []
  expect ending.assembly.draw(design.boundary) == "111\n110\n101\n100\n011\n010\n001\n000"
  expect Assembly(design).verdict(limit: each(0, 22)) is :undecided
}

test "a counter with too few rows is cut off where the next would start" {
  ending = expect_ending(Assembly(Design {
    ..tiles.counter(3),
    boundary: Boundary(Site(0, 0), Site(2, 3)),
  }))

  expect ending.assembly.tile_count() == 12
  expect ending.cut_off == [CutOff { site: Site(0, 4), qualifying: ["flip"] }]
}

test "a limit stops a vast design" {
  expect Assembly(tiles.counter(40)).verdict(limit: 10_000) is :undecided
  expect Assembly(flood(Site(0, 0), everywhere)).verdict(limit: 10_000) is :undecided
}

test "a vast boundary costs a small design nothing" {
  expect expect_ending(Assembly(Design { ..square(), boundary: everywhere })).cut_off == []
}

test "a race settles the verdict of endless growth, even with no limit" {
  var design = flood(Site(0, 0), everywhere)
  design.tiles.push(TileType { name: "oil", south: "wet" })
  check_contest(Assembly(design), expect_contest(Assembly(design)))
}

test "a finished assembly is its own ending, even with a limit of 0" {
  var assembly = Assembly(arms())
  assembly.grow()
  expect expect_ending(assembly, limit: 0).assembly.placements() == assembly.placements()
}

test "endings differ even by just a type's name" (random_seed: Int) {
  contest = expect_contest(Assembly(twins(), random_seed))
  expect contest.site == Site(1, 1) and contest.contenders == ["filler", "twin"]
  expect contest.recipe.map(step => copy step.tile).sorted() == ["bottom 1", "left 1"]
}

test "a contest beyond the boundary doesn't count" {
  ending = expect_ending(Assembly(Design { ..twins(), boundary: Boundary(Site(0, 0), Site(1, 0)) }))
  expect ending.assembly.tile_count() == 2
  expect ending.cut_off == [CutOff { site: Site(0, 1), qualifying: ["left 1"] }]
}

test "asking doesn't change later random growth" (random_seed: Int) {
  var asked = Assembly(arms(), random_seed), unasked = Assembly(arms(), random_seed)
  while asked.step() is not none { _ = asked.verdict() }
  unasked.grow()
  expect asked.placements() == unasked.placements()
}

test "a race counts only once the limit lets its site be filled, even if it's ready now" {
  var assembly = Assembly(twins())
  expect assembly.verdict(limit: 2) is :undecided
  expect assembly.verdict(limit: 3) is :several_endings(_)

  assembly.grow_by(2)
  expect assembly.qualifying(Site(1, 1)) == ["filler", "twin"]
  expect assembly.verdict(limit: 0) is :undecided
  expect expect_contest(assembly, limit: 1)
    == Contest { site: Site(1, 1), recipe: [], contenders: ["filler", "twin"] }
}

test "a limit finds a contest beside endless growth" {
  types: List<TileType> = [
    TileType { name: "left", east: "a", north: "p" },
    TileType { name: "stub", west: "a" },
    TileType { name: "right", west: "b" },
    TileType { name: "arm", east: "b", west: "c" },
    TileType { name: "wrist", east: "c", west: "d" },
    TileType { name: "hand", east: "d" },
    TileType { name: "pole", north: "p", south: "p" },
  ]

  design = simple(types, [(Site(0, 0), "left"), (Site(4, 0), "right")], Site(4, 0))
  assembly = Assembly(Design { ..design, boundary: everywhere }, random_seed: each(0..4))
  contest = expect_contest(assembly, limit: 100)
  expect contest.site == Site(1, 0) and contest.contenders == ["stub", "hand"]
  expect contest.recipe == [entry(3, 0, "arm"), entry(2, 0, "wrist")]
}
