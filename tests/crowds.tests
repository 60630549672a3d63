// Types that don't stick at a site mustn't slow it down, whatever glues they share. If those types
// were tried, these tests would run far past a test's limit on steps or time.

import tiles { Assembly, Boundary, Design, Site, TileType }

// A line of tiles, each of its own type, that all have the same weak glue on their flanks.
fn coated_line(length: Size, coat_strength: Int) -> Design {
  links = List.filled_by(length + 1, x => ("link {x}", 2))
  Design {
    tiles: List.filled_by(length, x => TileType {
      name: "{x}",
      north: "coat",
      east: "link {x + 1}",
      south: "coat",
      west: "link {x}",
    }),
    strengths: Map.of_pairs(links + [("coat", coat_strength)]),
    threshold: 2,
    seed: Map.of_pairs([(Site(0, 0), "0")]),
    boundary: Boundary(Site(0, -1), Site(length, 1)),
  }
}

test "a long line grows quickly, though all of its types share a weak glue" {
  var assembly = Assembly(coated_line(50_000, coat_strength: each(0, 1)))
  assembly.grow()
  expect assembly.tile_count() == 50_000 and assembly.tile_at(Site(49_999, 0)) == "49999"
}

// A square with a type for each site, which is picked by the glues of its row and its column.
fn lookup_table(size: Size) -> Design {
  var design = Design {
    tiles: [],
    strengths: Map(),
    threshold: 2,
    seed: Map(),
    boundary: Boundary(Site(0, 0), Site(size - 1, size - 1)),
  }

  for y in 0..size {
    design.strengths["row {y}"] = 1
    design.strengths["column {y}"] = 1
    for x in 0..size {
      (name, row, column) = ("{x}, {y}", "row {y}", "column {x}")
      design.tiles.push(TileType { name, north: column, east: row, south: column, west: row })
      if x == 0 or y == 0 { design.seed[Site(x, y)] = name }
    }
  }

  design
}

test "a large table grows quickly, though each glue is shared by a whole row or column" {
  var assembly = Assembly(lookup_table(400))
  assembly.grow()
  expect assembly.tile_count() == 160_000 and assembly.tile_at(Site(399, 123)) == "399, 123"
  expect assembly.races() == []
}
