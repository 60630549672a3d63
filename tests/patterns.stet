// Designs where a rival would fit at a great many sites, but can't come. Tests and scripts share
// them.

import tiles { Boundary, Design, Site, TileType }

// X would fit under each D, but D needs that A first. The row of W grows the other way.
//   DCDCDC
//   ABABAB
//   WWWWWW
pub fn hooks(width: Int) -> Design {
  Design {
    tiles: [
      TileType { name: "A", west: "a", east: "b" },
      TileType { name: "B", west: "b", east: "a", north: "c" },
      TileType { name: "C", south: "c", west: "d" },
      TileType { name: "D", east: "d", south: "e" },
      TileType { name: "X", north: "e" },
      TileType { name: "W", east: "w", west: "w" },
    ],
    strengths: Map.of_pairs([("a", 1), ("b", 1), ("c", 1), ("d", 1), ("e", 1), ("w", 1)]),
    threshold: 1,
    seed: Map.of_pairs([(Site(0, 1), "A"), (Site(width - 1, 0), "W")]),
    boundary: Boundary(Site(0, -1), Site(width - 1, 2)),
  }
}

// The row is on top, and each C needs both its B and the W above it.
pub fn bonded_hooks(width: Int) -> Design {
  var types = hooks(width).tiles
  for edit tile in types {
    if tile.name == "C" { tile.north = "r" }
    if tile.name == "W" { tile.south = "r" }
  }

  Design {
    tiles: types,
    strengths: Map.of_pairs([("a", 2), ("b", 2), ("c", 1), ("d", 2), ("e", 2), ("r", 1), ("w", 2)]),
    threshold: 2,
    seed: Map.of_pairs([(Site(0, 0), "A"), (Site(width - 1, 2), "W")]),
    boundary: Boundary(Site(0, 0), Site(width - 1, 2)),
  }
}
