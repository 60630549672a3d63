// Types that don't stick at a site mustn't slow it down, whatever glues they share. If those types
// were tried, these tests would run far past a test's limit on steps or time.

import tiles { Assembly, Boundary, Design, Side, Site, TileType }

// A line of tiles, each of its own type, that all have the same weak glue on their flanks.
fn coated_line(length: Size, coat_strength: Int) -> Design {
  links = List.filled_by(length + 1, x => ("link {x}", 2))
  Design {
    tiles: List.filled_by(length, x => TileType {
      name: "{x}",
      north: "coat",
      east: "link {x + 1}",
      south: "coat",
      west: "link {x}",
    }),
    strengths: Map.of_pairs(links + [("coat", coat_strength)]),
    threshold: 2,
    seed: Map.of_pairs([(Site(0, 0), "0")]),
    boundary: Boundary(Site(0, -1), Site(length, 1)),
  }
}

test "a long line grows quickly, though all of its types share a weak glue" {
  var assembly = Assembly(coated_line(50_000, coat_strength: each(0, 1)))
  assembly.grow()
  expect assembly.tile_count() == 50_000 and assembly.tile_at(Site(49_999, 0)) == "49999"
}

// A square with a type for each site, which is picked by the glues of its row and its column.
fn lookup_table(size: Size) -> Design {
  var design = Design {
    tiles: [],
    strengths: Map(),
    threshold: 2,
    seed: Map(),
    boundary: Boundary(Site(0, 0), Site(size - 1, size - 1)),
  }

  for y in 0..size {
    design.strengths["row {y}"] = 1
    design.strengths["column {y}"] = 1
    for x in 0..size {
      (name, row, column) = ("{x}, {y}", "row {y}", "column {x}")
      design.tiles.push(TileType { name, north: column, east: row, south: column, west: row })
      if x == 0 or y == 0 { design.seed[Site(x, y)] = name }
    }
  }

  design
}

test "a large table grows quickly, though each glue is shared by a whole row or column" {
  var assembly = Assembly(lookup_table(400))
  assembly.grow()
  expect assembly.tile_count() == 160_000 and assembly.tile_at(Site(399, 123)) == "399, 123"
  expect assembly.races() == []
}

type Strength = Int where 0 <= it <= 3
type Threshold = Int where 1 <= it <= 8

const crowd_size = 20_000
const holes = 10_000

// Returns a type that matches the seed's frame on just the sides that are set in `sides`.
fn matching(name: Str, sides: Int) -> TileType {
  glues = Side.all.map(side => if (sides >> Int(side)) % 2 == 1 { side.name } else { "other" })
  TileType { name, north: glues[0], east: glues[1], south: glues[2], west: glues[3] }
}

test "a site takes no longer for the types that match it too weakly, on any of its sides" (
  strengths: [Strength; 4],
  threshold: Threshold,
) {
  too_weak = List.filled_by(16, sides => sides).filter(sides => {
    Side.all.sum(side => strengths[Int(side)] * ((sides >> Int(side)) % 2)) < threshold
  })

  // The seed is three rows of frame, with a hole at every other site of the middle one.
  var design = Design {
    tiles: List.filled_by(crowd_size, i => matching("weak {i}", too_weak[i % too_weak.size])),
    strengths: Map.of(Side.all, side => (copy side.name, Int(strengths[Int(side)]))),
    threshold,
    seed: Map(),
    boundary: Boundary(Site(0, 0), Site(2 * holes, 2)),
  }

  design.strengths["other"] = threshold
  design.tiles += [
    TileType { name: "frame", north: "south", east: "west", south: "north", west: "east" },
    matching("plug", sides: 15),
  ]

  for x in 0..=2 * holes {
    for y in 0..=2 {
      if y != 1 or x % 2 == 0 { design.seed[Site(x, y)] = "frame" }
    }
  }

  var assembly = Assembly(design)
  assembly.grow()
  filling: Str? = if strengths.sum() >= threshold { "plug" } else { none }
  for hole in 0..holes { expect assembly.tile_at(Site(2 * hole + 1, 1)) == filling }
  expect assembly.races() == []
}
