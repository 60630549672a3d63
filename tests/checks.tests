// Checks that several tests share.

import tiles { Assembly, Attachment, Contest, Design, Ending, Limit, Placement, Site }

// Expects a trace's tiles alone, taken in its order, to attach again with the same supporters.
pub fn check_regrows(design: Design, trace: [Placement]) {
  seed_size = trace.count(placed => placed.step == 0)
  seed = Map<Site, Text>.of(trace[..seed_size], placed => (placed.site, copy placed.tile))
  var assembly = Assembly(Design { ..design, seed })
  for placed in trace[seed_size..] {
    assembly.attach(placed.site, placed.tile)
    expect assembly.supporters(placed.site) == placed.supporters
  }
}

pub fn expect_ending(assembly: Assembly, limit: Limit? = none) -> Ending {
  :one_ending(ending) = assembly.verdict(limit) else panic("the verdict isn't one ending")
  ending
}

pub fn expect_contest(assembly: Assembly, limit: Limit? = none) -> Contest {
  :several_endings(contest) =
    assembly.verdict(limit) else panic("the verdict isn't several endings")
  contest
}

pub fn replayed(assembly: Assembly, recipe: [Attachment]) -> Assembly {
  var after = copy assembly
  for entry in recipe { after.attach(entry.site, entry.tile) }
  after
}

// Expects a recipe to lead to its race, and not to if any one entry is left out.
pub fn check_contest(assembly: Assembly, contest: Contest) {
  expect contest.contenders.size >= 2
  expect replayed(assembly, contest.recipe).qualifying(contest.site) == contest.contenders
  for at in 0..contest.recipe.size {
    shorter = replayed(assembly, contest.recipe[..at] + contest.recipe[at + 1..]) catch _ {
      continue
    }

    expect shorter.qualifying(contest.site).size < 2
  }
}
