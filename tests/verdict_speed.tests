// If a verdict did needless work for each tile or each type, or its time went by the square of the
// tiles, these tests would run far past a test's limit on steps or time. Fixed designs come first,
// and then drawn ones. test/large_verdicts.sh and test/importer.sh judge a million tiles.

import random
import tiles { Assembly, Boundary, CutOff, Design, Side, Site, TileType }
import ./checks { expect_contest, expect_ending, replayed }
import ./designs {
  Pose, baited_rectangle, bonded_hooks, disguised, hooks, rectangle_with_decoy, sierpinski,
  with_post,
}

// Paths that each go east and come back along the next row, where the next path starts. The way
// back offers a rival a hold on each site of the way out, but always too late.
fn hairpins(length: Size, count: Size) -> Design {
  var design = Design {
    tiles: [TileType { name: "rival", north: "lure" }],
    strengths: Map.of_pairs([("lure", 1)]),
    threshold: 1,
    seed: Map.of_pairs([(Site(0, 0), "0")]),
    boundary: Boundary(Site(0, 0), Site(length - 1, 2 * count - 1)),
  }

  for at in 0..=2 * length * count { design.strengths["{at}"] = 1 }
  for at in 0..2 * length * count {
    (entrance, exit) = ("{at}", "{at + 1}")
    var tile = if at / length % 2 == 0 {
      TileType { name: "{at}", west: entrance, east: exit }
    } else {
      TileType { name: "{at}", east: entrance, west: exit, south: "lure" }
    }

    if at % length == 0 { tile.south = entrance }
    if at % length == length - 1 { tile.north = exit }
    design.tiles.push(tile)
  }

  design
}

test "a way round is searched only as far as the one that was found for the next site" {
  expect expect_ending(Assembly(hairpins(length: 50_000, count: 1))).assembly.tile_count()
    == 100_000
}

test "ruling out a rival costs just the way round to it, and not all that grew later" {
  expect expect_ending(Assembly(hairpins(length: 5, count: 10_000))).assembly.tile_count()
    == 100_000
}

// A path goes east, turns at a seed tile, and comes back two rows up. Its teeth reach across the
// gap to offer a rival a hold, so no way round is shortened by the next.
fn comb(length: Size) -> Design {
  Design {
    tiles: [
      TileType { name: "out", west: "out", east: "out", north: "up" },
      TileType { name: "stop", west: "stop" },
      TileType { name: "turn", south: "up", east: "stop", north: "turn" },
      TileType { name: "corner", south: "turn", west: "back" },
      TileType { name: "back", west: "back", east: "back", south: "tooth" },
      TileType { name: "tooth", north: "tooth", south: "lure" },
      TileType { name: "rival", north: "lure" },
    ],
    strengths: Map.of_pairs([
      ("out", 2),
      ("up", 1),
      ("stop", 1),
      ("turn", 2),
      ("back", 2),
      ("tooth", 2),
      ("lure", 2),
    ]),
    threshold: 2,
    seed: Map.of_pairs([(Site(0, 0), "out"), (Site(length, 1), "stop")]),
    boundary: Boundary(Site(0, 0), Site(length, 2)),
  }
}

test "3,000 tiles are judged quickly, though each long way round is searched in full" {
  expect expect_ending(Assembly(comb(1000))).assembly.tile_count() == 3002
}

test "types that never attach don't slow a verdict, though they fit all over the ending" {
  var design = tiles.rectangle(300, 300)
  for i in 0..20_000 {
    design.tiles.push(TileType { name: "decoy {i}", north: "fill", east: "fill", west: "fill" })
  }

  expect expect_ending(Assembly(design)).assembly.tile_count() == 90_000
}

test "a long recipe is cut down quickly" {
  var design = tiles.rectangle(300, 300)
  design.strengths["lure"] = 1
  design.seed[Site(299, 299)] = "bait"
  design.tiles += [
    TileType { name: "bait", west: "lure" },
    TileType { name: "rival", east: "lure", south: "fill" },
  ]

  contest = expect_contest(Assembly(design))
  expect contest.site == Site(298, 299) and contest.recipe.size == 299 * 300 - 2
}

test "a verdict with a small limit is cheap, however many types there are" {
  assembly = Assembly(tiles.rectangle(50_000, 50_000))
  for _ in 0..10_000 { expect assembly.verdict(limit: 3) is :undecided }
}

fn cut(x: Int, y: Int, tile: Str) -> CutOff { CutOff { site: Site(x, y), qualifying: [tile] } }

test "hooks are judged quickly, though a row touches them" {
  ending = expect_ending(Assembly(hooks(40_000)))
  expect ending.assembly.tile_count() == 120_000
  expect ending.cut_off
    == [cut(-1, 0, "W"), cut(40_000, 0, "W"), cut(-1, 1, "B"), cut(40_000, 1, "A")]
}

test "hooks are judged quickly, though they're bonded to a row" {
  ending = expect_ending(Assembly(bonded_hooks(40_000)))
  expect ending.assembly.tile_count() == 120_000
  expect ending.cut_off
    == [cut(-1, 0, "B"), cut(40_000, 0, "A"), cut(-1, 2, "W"), cut(40_000, 2, "W")]
}

test "a post at a Sierpinski pattern's far corner doesn't slow its verdict" {
  ending = expect_ending(Assembly(with_post(sierpinski(200, 200), "0")))
  expect ending.assembly.tile_count() == 40_001 and ending.cut_off == []
}

test "a post at a rectangle's far corner doesn't slow its verdict" {
  ending = expect_ending(Assembly(with_post(rectangle_with_decoy(200, 200), "fill")))
  expect ending.assembly.tile_count() == 40_001 and ending.cut_off == []
}

test "a race is found quickly, though only the longest way round leads to it" {
  assembly = Assembly(baited_rectangle(200, post_glue: "fill"), random_seed: each(0..4))
  contest = expect_contest(assembly)
  expect contest.site == Site(0, 199) and contest.contenders == ["left 199", "rival"]
  expect contest.recipe.size == 39_998
  expect replayed(assembly, contest.recipe).qualifying(contest.site) == contest.contenders
}

test "with a bare post, there's no way round to that race" {
  ending = expect_ending(Assembly(baited_rectangle(200, post_glue: none)))
  expect ending.assembly.tile_count() == 40_002
}

// A path leaves the rectangle's far corner and comes back along its east side, with a tooth that
// bonds to each row.
fn rectangle_in_comb(size: Int) -> Design {
  var design = rectangle_with_decoy(size, size)
  design.strengths["stop"] = 1
  for glue in ["over", "turn", "back", "tooth"] { design.strengths[glue] = 2 }
  design.tiles += [
    TileType { name: "stop", east: "stop" },
    TileType { name: "hinge", south: "fill", west: "stop", east: "over" },
    TileType { name: "bridge", west: "over", east: "turn" },
    TileType { name: "bend", west: "turn", south: "back" },
    TileType { name: "back", north: "back", south: "back", west: "tooth" },
    TileType { name: "tooth", east: "tooth", west: "fill" },
  ]
  design.seed[Site(size - 2, size)] = "stop"
  design.boundary.north_east = Site(size + 1, size)
  design
}

test "a solid pattern inside a comb has one ending" {
  ending = expect_ending(Assembly(rectangle_in_comb(100)))
  expect ending.assembly.tile_count() == 10_204 and ending.cut_off == [cut(101, -1, "back")]
  expect ending.assembly.mismatches().map(edge => (edge.site, edge.side))
    == [(Site(98, 99), Side.north), (Site(99, 0), Side.east)]
}

// Expects a large design to have one ending in this pose, with a random seed that's drawn.
fn check_one_ending(design: Design, pose: Pose, edit rng: random.Rng) {
  var assembly = Assembly(disguised(design, pose), random_seed: rng.below(1 << 32))
  ending = expect_ending(assembly)
  assembly.grow()
  expect assembly.tile_count() >= 40_000
  expect ending.assembly.tile_count() == assembly.tile_count()
}

// Hooks of any small height stand on a row that grows east. Other rows grow west, under them or
// over them or both, and may have to be there for a hook to grow.
fn hooks_among_rows(width: Int, edit rng: random.Rng) -> Design {
  height = 1 + rng.below(3)
  var design = Design {
    tiles: [
      TileType { name: "A", west: "a", east: "b" },
      TileType { name: "B", west: "b", east: "a", north: "up 1", south: "foot" },
      TileType { name: "rival", north: "down 1" },
      TileType { name: "under", east: "u", west: "u", north: "foot" },
      TileType { name: "over", east: "o", west: "o", south: "up {height + 1}" },
    ],
    strengths: Map.of_pairs([
      ("a", 2),
      ("b", 2),
      ("u", 2),
      ("o", 2),
      ("turn", 2),
      ("foot", rng.below(2)),
    ]),
    threshold: 2,
    seed: Map.of_pairs([(Site(0, 0), "A")]),
    boundary: Boundary(Site(0, -1), Site(width - 1, height + 1)),
  }

  for y in 1..=height {
    turn: Text? = if y == height { "turn" } else { none }
    design.strengths["up {y}"] = 2
    design.strengths["down {y}"] = 2
    design.tiles += [
      TileType { name: "up {y}", south: "up {y}", north: "up {y + 1}", west: turn },
      TileType { name: "down {y}", south: "down {y}", north: "down {y + 1}", east: turn },
    ]
  }

  design.strengths["up {height + 1}"] = 0
  design.strengths["down {height + 1}"] = 0
  rows = rng.below(3)
  if rows != 0 { design.seed[Site(width - 1, -1)] = "under" }
  if rows != 1 {
    design.seed[Site(width - 1, height + 1)] = "over"
    share = rng.below(2)
    design.strengths["up {height + 1}"] = share
    design.strengths["up {height}"] = 2 - share
  }

  design
}

test "a short way round is quick, whatever grows beside it" {
  pose = each(0..8)
  var rng = random.new(pose)
  check_one_ending(hooks_among_rows(width: 40_000, rng: edit rng), pose, edit rng)
}

// A solid field, from a square to a thin strip, with a post anywhere on its east side. One row can
// grow back from the post, and the last column can grow both ways from that row.
fn field_with_post(tile_count: Int, edit rng: random.Rng) -> Design {
  short = [5, 50, tile_count.isqrt()][rng.below(3)]
  width = [short, tile_count / short][rng.below(2)]
  height = tile_count / width
  var design = if rng.below(2) == 0 {
    sierpinski(width, height)
  } else {
    rectangle_with_decoy(width, height)
  }

  var field = Assembly(design)
  field.grow()
  y = [height - 1, 1 + rng.below(height - 1)][rng.below(2)]
  touched = design.tiles.first_where(tile => field.tile_at(Site(width - 1, y)) == tile.name)
  with_post(design, touched?.east, row: y)
}

test "a bond to spare doesn't slow the verdict on a solid field" {
  draw = each(0..16)
  var rng = random.new(draw)
  check_one_ending(field_with_post(tile_count: 100_000, rng: edit rng), draw % 8, edit rng)
}
