// Compares verdicts with a plain model, which tries every type at every site in every order.

import random
import tiles { Assembly, Boundary, CutOff, Design, Ending, Site, TileType }
import ./checks { check_contest, expect_contest, expect_ending }
import ./plain_rules { Structure, fitting, sites_of, widened }

// Returns the finished structures that can grow from this one, though it stops at two.
fn endings(design: Design, start: Structure) -> List<Structure> {
  sites = sites_of(design.boundary)
  var found = List<Structure>(), seen = Set<List<Text>>(), pending: List<Structure> = [start]
  while found.size < 2 and pending.pop() is some(structure) {
    if not seen.add(sites.map(site => copy (structure.get(site) else ""))) { continue }
    waiting = pending.size
    for site in sites.filter(site => not structure.has(site)) {
      for name in fitting(design, structure, site) {
        var next = copy structure
        next[site] = name
        pending.push(next)
      }
    }

    if pending.size == waiting { found.push(structure) }
  }

  found
}

fn structure_of(assembly: Assembly) -> Structure {
  Map.of(assembly.placements(), placed => (placed.site, copy placed.tile))
}

// A type for each site, and a few rivals that copy some of one type's glues. Most glues belong to
// just one edge, so that a rival often needs a rare order, or can never come.
fn random_design(edit rng: random.Rng) -> Design {
  (width, height) = [(3, 3), (4, 2), (2, 5), (4, 3)][rng.below(4)]
  threshold = 1 + rng.below(3)
  boundary = Boundary(Site(0, 0), Site(width - 1, height - 1))
  sites = sites_of(boundary)

  var types = List<TileType>(), strengths = Map<Text, Int>()
  for Site { x, y } in sites {
    edges: List<Text> = ["over {x} {y}", "by {x} {y}", "over {x} {y - 1}", "by {x - 1} {y}"]
    glues = edges.map(edge => if rng.below(12) == 0 { "common" } else { copy edge })
    for glue in glues { strengths[glue] = min(rng.below(threshold + 3), threshold) }
    types.push(TileType {
      name: "{Site(x, y)}",
      north: glues[0],
      east: glues[1],
      south: glues[2],
      west: glues[3],
    })
  }

  for i in 0..=rng.below(3) {
    var rival = TileType { ..types[rng.below(types.size)], name: "rival {i}" }
    if rng.below(3) > 0 { rival.north = none }
    if rng.below(3) > 0 { rival.east = none }
    if rng.below(3) > 0 { rival.south = none }
    if rng.below(3) > 0 { rival.west = none }
    types.insert(rng.below(types.size + 1), rival)
  }

  seed_sites = List.filled_by(1 + rng.below(2), _ => sites[rng.below(sites.size)])
  Design {
    tiles: types,
    strengths,
    threshold,
    seed: Map.of(seed_sites, site => (site, "{site}")),
    boundary,
  }
}

fn check_ending(design: Design, assembly: Assembly, ending: Ending, expected: Structure) {
  expect ending.assembly.is_finished() and structure_of(ending.assembly) == expected

  // It carries on from the assembly, in an order that works by hand too.
  var by_hand = copy assembly
  placements = ending.assembly.placements()
  for placed in placements[assembly.tile_count()..] { by_hand.attach(placed.site, placed.tile) }
  expect by_hand.placements() == placements and ending.assembly.races() == assembly.races()

  larger = widened(design.boundary)
  outside = sites_of(larger).filter(site => not design.boundary.contains(site))
  cuts = outside.map(site => CutOff { site, qualifying: fitting(design, expected, site) })
  expect ending.cut_off == cuts.filter(cut => not cut.qualifying.is_empty())
  if ending.cut_off.is_empty() {
    expect endings(Design { ..design, boundary: larger }, structure_of(assembly)) == [expected]
  }
}

// A hidden race is one that a random run missed. A false rival fits in the one ending, but can't
// come.
type Case = plain_race | hidden_race | false_rival | cut_off | stops

// Grows part of a random design, and checks its verdicts from there.
fn judge_both(random_seed: Int) -> Case {
  var rng = random.new(random_seed)
  design = random_design(edit rng)
  var assembly = Assembly(design, random_seed)
  assembly.grow_by(rng.below(2) * rng.below(6))
  check_verdicts(design, assembly)
}

// The same, but that part grows without the rows above the seed. The boundary then moves out past
// the design's own, and back in to it.
fn judge_both_after_move(random_seed: Int) -> Case {
  var rng = random.new(random_seed)
  design = random_design(edit rng)
  top = design.seed.map((site, _) => site.y).max() else panic("the seed is empty")
  low_rows = Boundary(design.boundary.south_west, Site(design.boundary.north_east.x, top))
  var assembly = Assembly(Design { ..design, boundary: low_rows }, random_seed)
  assembly.grow_by(rng.below(6))
  assembly.move_boundary(widened(design.boundary))
  assembly.move_boundary(design.boundary)
  check_verdicts(design, assembly)
}

// Checks the verdicts on an assembly that has the design's boundary, with and without limits.
fn check_verdicts(design: Design, assembly: Assembly) -> Case {
  start = structure_of(assembly)

  if endings(design, start) is [only] {
    needed = only.size - start.size
    ending = expect_ending(assembly)
    check_ending(design, assembly, ending, only)
    expect structure_of(expect_ending(assembly, limit: needed).assembly) == only
    for limit in 0..needed { expect assembly.verdict(limit) is :undecided }

    if only.any((site, _) => not start.has(site) and fitting(design, only, site).size > 1) {
      return :false_rival
    }

    return if ending.cut_off.is_empty() { :stops } else { :cut_off }
  }

  var run = copy assembly
  run.grow()
  check_contest(assembly, expect_contest(assembly))
  for limit in 0..12 {
    match assembly.verdict(limit) {
      :one_ending(_) => panic("there are several endings")
      :several_endings(contest) => check_contest(assembly, contest)
      :undecided => expect run.tile_count() - start.size > limit
    }
  }

  if run.races() == assembly.races() { :hidden_race } else { :plain_race }
}

test "random designs get the verdict that the model gives" (random_seed: Int) {
  _ = judge_both(random_seed)
}

test "the random designs reach every kind of verdict" {
  cases = List.filled_by(5000, random_seed => judge_both(random_seed))
  for wanted in Case.all { expect cases.count(found => found == wanted) >= 100 }
}

test "verdicts of every kind agree with the model after the boundary moves" {
  cases = List.filled_by(1000, random_seed => judge_both_after_move(random_seed))
  for wanted in Case.all { expect cases.count(found => found == wanted) >= 10 }
}
