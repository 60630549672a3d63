// Draws large designs that have one ending, though a rival would fit at a great many sites. If a
// verdict's time went by the square of the tiles, these would run far past a test's limit.

import random
import tiles { Assembly, Boundary, Design, Site, TileType }
import ./checks { expect_ending }
import ./designs { Pose, disguised, rectangle_with_decoy, sierpinski, with_post }

fn check_one_ending(design: Design, pose: Pose, edit rng: random.Rng) {
  var assembly = Assembly(disguised(design, pose), random_seed: rng.below(1 << 32))
  ending = expect_ending(assembly)
  assembly.grow()
  expect assembly.tile_count() >= 40_000
  expect ending.assembly.tile_count() == assembly.tile_count()
}

// Hooks of any small height stand on a row that grows east. Other rows grow west, under them or
// over them or both, and may have to be there for a hook to grow.
fn hooks_among_rows(width: Int, edit rng: random.Rng) -> Design {
  height = 1 + rng.below(3)
  var design = Design {
    tiles: [
      TileType { name: "A", west: "a", east: "b" },
      TileType { name: "B", west: "b", east: "a", north: "up 1", south: "foot" },
      TileType { name: "rival", north: "down 1" },
      TileType { name: "under", east: "u", west: "u", north: "foot" },
      TileType { name: "over", east: "o", west: "o", south: "up {height + 1}" },
    ],
    strengths: Map.of_pairs([
      ("a", 2),
      ("b", 2),
      ("u", 2),
      ("o", 2),
      ("turn", 2),
      ("foot", rng.below(2)),
    ]),
    threshold: 2,
    seed: Map.of_pairs([(Site(0, 0), "A")]),
    boundary: Boundary(Site(0, -1), Site(width - 1, height + 1)),
  }

  for y in 1..=height {
    turn: Text? = if y == height { "turn" } else { none }
    design.strengths["up {y}"] = 2
    design.strengths["down {y}"] = 2
    design.tiles += [
      TileType { name: "up {y}", south: "up {y}", north: "up {y + 1}", west: turn },
      TileType { name: "down {y}", south: "down {y}", north: "down {y + 1}", east: turn },
    ]
  }

  design.strengths["up {height + 1}"] = 0
  design.strengths["down {height + 1}"] = 0
  rows = rng.below(3)
  if rows != 0 { design.seed[Site(width - 1, -1)] = "under" }
  if rows != 1 {
    design.seed[Site(width - 1, height + 1)] = "over"
    share = rng.below(2)
    design.strengths["up {height + 1}"] = share
    design.strengths["up {height}"] = 2 - share
  }

  design
}

test "a short way round is quick, whatever grows beside it" {
  pose = each(0..8)
  var rng = random.new(pose)
  check_one_ending(hooks_among_rows(width: 40_000, rng: edit rng), pose, edit rng)
}

// A solid field, from a square to a thin strip, with a post anywhere on its east side. One row can
// grow back from the post, and the last column can grow both ways from that row.
fn field_with_post(tile_count: Int, edit rng: random.Rng) -> Design {
  short = [5, 50, tile_count.isqrt()][rng.below(3)]
  width = [short, tile_count / short][rng.below(2)]
  height = tile_count / width
  var design = if rng.below(2) == 0 {
    sierpinski(width, height)
  } else {
    rectangle_with_decoy(width, height)
  }

  var field = Assembly(design)
  field.grow()
  y = [height - 1, 1 + rng.below(height - 1)][rng.below(2)]
  touched = design.tiles.first_where(tile => field.tile_at(Site(width - 1, y)) == tile.name)
  with_post(design, touched?.east, row: y)
}

test "a bond to spare doesn't slow the verdict on a solid field" {
  draw = each(0..16)
  var rng = random.new(draw)
  check_one_ending(field_with_post(tile_count: 100_000, rng: edit rng), draw % 8, edit rng)
}
