// The designs that several tests or scripts share, and ways to vary them.

import tiles { Boundary, Design, Site, TileType }

pub const everywhere =
  Boundary(Site(Int.min_value(), Int.min_value()), Site(Int.max_value(), Int.max_value()))

// A square of four. The seed holds an arm on each of two sides, and the corner needs both arms.
pub fn square() -> Design {
  Design {
    tiles: [
      TileType { name: "seed", north: "up", east: "along" },
      TileType { name: "post", south: "up", east: "a" },
      TileType { name: "sill", west: "along", north: "b" },
      TileType { name: "corner", west: "a", south: "b" },
    ],
    strengths: Map.of_pairs([("up", 2), ("along", 2), ("a", 1), ("b", 1)]),
    threshold: 2,
    seed: Map.of_pairs([(Site(0, 0), "seed")]),
    boundary: Boundary(Site(-5, -5), Site(5, 5)),
  }
}

// One tile that sticks to itself on every side, and so fills any boundary.
pub fn flood(seed: Site, boundary: Boundary) -> Design {
  Design {
    tiles: [TileType { name: "water", north: "wet", east: "wet", south: "wet", west: "wet" }],
    strengths: Map.of_pairs([("wet", 1)]),
    threshold: 1,
    seed: Map.of_pairs([(seed, "water")]),
    boundary,
  }
}

// The 2 by 2 rectangle, with a twin that races the filler for (1, 1).
pub fn twins() -> Design {
  var design = tiles.rectangle(2, 2)
  filler = design.tiles.first_where(tile => tile.name == "filler") else panic("there's no filler")
  design.tiles.push(TileType { ..filler, name: "twin" })
  design
}

// In the next four designs, a rival would fit at a great many sites, but can't come.

// X would fit under each D, but D needs that A first. The row of W grows the other way.
//   DCDCDC
//   ABABAB
//   WWWWWW
pub fn hooks(width: Int) -> Design {
  Design {
    tiles: [
      TileType { name: "A", west: "a", east: "b" },
      TileType { name: "B", west: "b", east: "a", north: "c" },
      TileType { name: "C", south: "c", west: "d" },
      TileType { name: "D", east: "d", south: "e" },
      TileType { name: "X", north: "e" },
      TileType { name: "W", east: "w", west: "w" },
    ],
    strengths: Map.of_pairs([("a", 1), ("b", 1), ("c", 1), ("d", 1), ("e", 1), ("w", 1)]),
    threshold: 1,
    seed: Map.of_pairs([(Site(0, 1), "A"), (Site(width - 1, 0), "W")]),
    boundary: Boundary(Site(0, -1), Site(width - 1, 2)),
  }
}

// The row is on top, and each C needs both its B and the W above it.
pub fn bonded_hooks(width: Int) -> Design {
  var types = hooks(width).tiles
  for edit tile in types {
    if tile.name == "C" { tile.north = "r" }
    if tile.name == "W" { tile.south = "r" }
  }

  Design {
    tiles: types,
    strengths: Map.of_pairs([("a", 2), ("b", 2), ("c", 1), ("d", 2), ("e", 2), ("r", 1), ("w", 2)]),
    threshold: 2,
    seed: Map.of_pairs([(Site(0, 0), "A"), (Site(width - 1, 2), "W")]),
    boundary: Boundary(Site(0, 0), Site(width - 1, 2)),
  }
}

// Pascal's triangle mod 2, which grows from a seed all along the south and west.
pub fn sierpinski(width: Int, height: Int) -> Design {
  var types: List<TileType> = [TileType { name: "edge", north: "1", east: "1" }]
  for (a, b) in [(0, 0), (0, 1), (1, 0), (1, 1)] {
    types.push(TileType {
      name: "{a}{b}",
      south: "{a}",
      west: "{b}",
      north: "{a ^ b}",
      east: "{a ^ b}",
    })
  }

  edges = List.filled_by(width, x => Site(x, 0)) + List.filled_by(height, y => Site(0, y))
  Design {
    tiles: types,
    strengths: Map.of_pairs([("0", 1), ("1", 1)]),
    threshold: 2,
    seed: Map.of(edges, site => (site, "edge")),
    boundary: Boundary(Site(0, 0), Site(width - 1, height - 1)),
  }
}

pub fn rectangle_with_decoy(width: Int, height: Int) -> Design {
  var design = tiles.rectangle(width, height)
  design.tiles.push(TileType { name: "decoy", north: "fill", east: "fill" })
  design
}

// Adds a seed tile just east of a row, with this glue toward it. The default is the top row.
pub fn with_post(take design: Design, take glue: Text?, row: Int? = none) -> Design {
  post = Site(design.boundary.north_east.x + 1, row else design.boundary.north_east.y)
  design.tiles.push(TileType { name: "post", west: glue })
  design.seed[post] = "post"
  design.boundary.north_east.x = post.x
  design
}

// A rival waits at the west end of the top row, which has to grow back from the post to meet it.
pub fn baited_rectangle(size: Int, post_glue: Text?) -> Design {
  var design = with_post(rectangle_with_decoy(size, size), post_glue)
  design.strengths["lure"] = 1
  design.tiles += [
    TileType { name: "bait", east: "lure" },
    TileType { name: "rival", west: "lure", east: "fill" },
  ]
  design.seed[Site(-1, size - 1)] = "bait"
  design.boundary.south_west = Site(-1, 0)
  design
}

// One of the eight ways to turn and mirror a design.
pub type Pose = Int where 0 <= it < 8

// Turns and mirrors a design, renames its types, and lists them in reverse.
pub fn disguised(design: Design, pose: Pose) -> Design {
  one = posed(design.boundary.south_west, pose)
  other = posed(design.boundary.north_east, pose)
  Design {
    ..design,
    tiles: design.tiles.reversed().map(tile => disguised_type(tile, pose)),
    seed: Map.of_pairs(design.seed.map((site, name) => (posed(site, pose), "my {name}"))),
    boundary: Boundary(
      Site(min(one.x, other.x), min(one.y, other.y)),
      Site(max(one.x, other.x), max(one.y, other.y)),
    ),
  }
}

fn posed(site: Site, pose: Pose) -> Site {
  var moved = if pose < 4 { site } else { Site(-site.x, site.y) }
  for _ in 0..pose % 4 { moved = Site(moved.y, -moved.x) }
  moved
}

fn disguised_type(tile: TileType, pose: Pose) -> TileType {
  var moved = TileType { ..tile, name: "my {tile.name}" }
  if pose >= 4 { swap(edit moved.east, edit moved.west) }
  for _ in 0..pose % 4 {
    moved = TileType {
      ..moved,
      north: moved.west,
      east: moved.north,
      south: moved.east,
      west: moved.south,
    }
  }

  moved
}
