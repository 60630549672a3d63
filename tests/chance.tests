// A step picks evenly among the open sites, and then evenly among the types that qualify there.
// The random seeds are fixed, so these tests give the same counts on every run.

import tiles { Assembly, Boundary, Design, Site, TileType }
import ./designs { flood }

const trials = 6000

// Expects an outcome that has one chance in `odds` to have come up about that often. The margin is
// four standard deviations of a fair draw.
fn check_share(count: Int, odds: Int) {
  chance = 1.0 / F64(odds)
  deviation = (F64(trials) * chance * (1.0 - chance)).sqrt()
  expect (F64(count) - F64(trials) * chance).abs() <= 4.0 * deviation
}

// Takes a design's first step under many random seeds, and counts each site and type that came up.
fn count_first_steps(design: Design) -> Map<(Site, Text), Int> {
  var counts = Map<(Site, Text), Int>()
  for random_seed in 0..trials {
    var assembly = Assembly(design, random_seed)
    site = assembly.step() else panic("nothing attached")
    counts.increment((site, assembly.tile_at(site) else panic("the site wasn't filled")))
  }

  counts
}

// The seed's eastern site takes just one type, and its northern site takes any of the rivals.
fn seed_with_rivals(rivals: Int) -> Design {
  types: List<TileType> = [
    TileType { name: "seed", north: "up", east: "along" },
    TileType { name: "sill", west: "along" },
  ]
  Design {
    tiles: types + List.filled_by(rivals, i => TileType { name: "rival {i}", south: "up" }),
    strengths: Map.of_pairs([("up", 1), ("along", 1)]),
    threshold: 1,
    seed: Map.of_pairs([(Site(0, 0), "seed")]),
    boundary: Boundary(Site(0, 0), Site(1, 1)),
  }
}

test "each open site is as likely as any other" {
  // A seed that is one row of tiles has open sites all around it.
  length = each(1, 5)
  seed = Map.of_pairs(List.filled_by(length, x => (Site(x, 0), copy "water")))
  design = Design { ..flood(Site(0, 0), Boundary(Site(-9, -9), Site(9, 9))), seed }
  counts = count_first_steps(design)
  expect counts.size == 2 * length + 2
  for _, count in counts { check_share(count, odds: 2 * length + 2) }
}

test "each type at a site is as likely as any other, and more types don't favor the site" {
  rivals = each(2, 3, 9)
  counts = count_first_steps(seed_with_rivals(rivals))
  check_share(counts[(Site(1, 0), "sill")], odds: 2)
  for i in 0..rivals {
    check_share(counts.get((Site(0, 1), "rival {i}")) else 0, odds: 2 * rivals)
  }
}

test "a stronger bond isn't likelier to win" {
  // The site between the seed's tiles takes a weak type, a strong one, and one with both bonds.
  design = Design {
    tiles: [
      TileType { name: "left", east: "weak" },
      TileType { name: "right", west: "strong" },
      TileType { name: "by weak", west: "weak" },
      TileType { name: "by strong", east: "strong" },
      TileType { name: "by both", west: "weak", east: "strong" },
    ],
    strengths: Map.of_pairs([("weak", 1), ("strong", 50)]),
    threshold: 1,
    seed: Map.of_pairs([(Site(0, 0), "left"), (Site(2, 0), "right")]),
    boundary: Boundary(Site(0, 0), Site(2, 0)),
  }

  counts = count_first_steps(design)
  expect counts.size == 3
  for _, count in counts { check_share(count, odds: 3) }
}

test "a later step is even too, whichever site the one before it took" {
  // A row grows at both of its ends, so four steps can go in 16 orders.
  row = flood(Site(0, 0), Boundary(Site(-9, 0), Site(9, 0)))
  var counts = Map<List<Bool>, Int>()
  for random_seed in 0..trials {
    var assembly = Assembly(row, random_seed)
    counts.increment(List.filled_by(4, _ => (assembly.step() else panic("nothing attached")).x > 0))
  }

  expect counts.size == 16
  for _, count in counts { check_share(count, odds: 16) }
}
