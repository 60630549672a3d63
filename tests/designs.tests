// Small designs and checks that several tests share.

import tiles {
  Assembly, Attachment, Boundary, Contest, Design, Ending, Limit, Placement, Site, TileType,
}

// A square of four. The seed holds an arm on each of two sides, and the corner needs both arms.
pub fn square() -> Design {
  Design {
    tiles: [
      TileType { name: "seed", north: "up", east: "along" },
      TileType { name: "post", south: "up", east: "a" },
      TileType { name: "sill", west: "along", north: "b" },
      TileType { name: "corner", west: "a", south: "b" },
    ],
    strengths: Map.of_pairs([("up", 2), ("along", 2), ("a", 1), ("b", 1)]),
    threshold: 2,
    seed: Map.of_pairs([(Site(0, 0), "seed")]),
    boundary: Boundary(Site(-5, -5), Site(5, 5)),
  }
}

// One tile that sticks to itself on every side, and so fills any boundary.
pub fn flood(seed: Site, boundary: Boundary) -> Design {
  Design {
    tiles: [TileType { name: "water", north: "wet", east: "wet", south: "wet", west: "wet" }],
    strengths: Map.of_pairs([("wet", 1)]),
    threshold: 1,
    seed: Map.of_pairs([(seed, "water")]),
    boundary,
  }
}

// Expects a trace's tiles alone, taken in its order, to attach again with the same supporters.
pub fn check_regrows(design: Design, trace: [Placement]) {
  seed_size = trace.count(placed => placed.step == 0)
  seed = Map<Site, Text>.of(trace[..seed_size], placed => (placed.site, copy placed.tile))
  var assembly = Assembly(Design { ..design, seed })
  for placed in trace[seed_size..] {
    assembly.attach(placed.site, placed.tile)
    expect assembly.supporters(placed.site) == placed.supporters
  }
}

pub fn ending_of(assembly: Assembly, limit: Limit? = none) -> Ending {
  :one_ending(ending) = assembly.verdict(limit) else panic("the verdict isn't one ending")
  ending
}

pub fn contest_of(assembly: Assembly, limit: Limit? = none) -> Contest {
  :several_endings(contest) =
    assembly.verdict(limit) else panic("the verdict isn't several endings")
  contest
}

pub fn replayed(assembly: Assembly, recipe: [Attachment]) -> Assembly {
  var after = copy assembly
  for entry in recipe { after.attach(entry.site, entry.tile) }
  after
}

// Expects a recipe to lead to its race, and not to if any one entry is left out.
pub fn check_contest(assembly: Assembly, contest: Contest) {
  expect contest.contenders.size >= 2
  expect replayed(assembly, contest.recipe).qualifying(contest.site) == contest.contenders
  for at in 0..contest.recipe.size {
    shorter = replayed(assembly, contest.recipe[..at] + contest.recipe[at + 1..]) catch _ {
      continue
    }

    expect shorter.qualifying(contest.site).size < 2
  }
}
