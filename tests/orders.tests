// Compares verdicts with a plain model, which tries every type at every site in every order.

import random
import tiles { Assembly, Boundary, CutOff, Design, Ending, Site, TileType }
import ./checks { check_contest, expect_contest, expect_ending }
import ./designs { disguised, rectangle_with_decoy }

type Structure = Map<Site, Text>

// The sites of a boundary, by rows from south to north.
fn sites_of(boundary: Boundary) -> List<Site> {
  var sites = List<Site>()
  for y in boundary.south_west.y..=boundary.north_east.y {
    for x in boundary.south_west.x..=boundary.north_east.x { sites.push(Site(x, y)) }
  }

  sites
}

fn widened(boundary: Boundary) -> Boundary {
  (low, high) = (boundary.south_west, boundary.north_east)
  Boundary(Site(low.x - 1, low.y - 1), Site(high.x + 1, high.y + 1))
}

fn type_at(design: Design, structure: Structure, x: Int, y: Int) -> read TileType? {
  name = try structure.get(Site(x, y))
  design.tiles.first_where(tile => tile.name == name)
}

fn bond(design: Design, own: Text?, other: Text?) -> Int {
  if own is some(glue) and own == other { design.strengths[glue] } else { 0 }
}

// The types that fit among a site's neighbors, whether or not it's empty or inside the boundary.
fn fitting(design: Design, structure: Structure, site: Site) -> List<Text> {
  north = type_at(design, structure, site.x, site.y + 1)?.south
  east = type_at(design, structure, site.x + 1, site.y)?.west
  south = type_at(design, structure, site.x, site.y - 1)?.north
  west = type_at(design, structure, site.x - 1, site.y)?.east
  design.tiles.filter_map(tile => {
    strength = bond(design, tile.north, north)
      + bond(design, tile.east, east)
      + bond(design, tile.south, south)
      + bond(design, tile.west, west)
    if strength >= design.threshold { some(copy tile.name) } else { none }
  })
}

// Returns the finished structures that can grow from this one, though it stops at two.
fn endings(design: Design, start: Structure) -> List<Structure> {
  sites = sites_of(design.boundary)
  var found = List<Structure>(), seen = Set<List<Text>>(), pending: List<Structure> = [start]
  while found.size < 2 and pending.pop() is some(structure) {
    if not seen.add(sites.map(site => copy (structure.get(site) else ""))) { continue }
    waiting = pending.size
    for site in sites.filter(site => not structure.has(site)) {
      for name in fitting(design, structure, site) {
        var next = copy structure
        next[site] = name
        pending.push(next)
      }
    }

    if pending.size == waiting { found.push(structure) }
  }

  found
}

fn structure_of(assembly: Assembly) -> Structure {
  Map.of(assembly.placements(), placed => (placed.site, copy placed.tile))
}

// A type for each site, and a few rivals that copy some of one type's glues. Most glues belong to
// just one edge, so that a rival often needs a rare order, or can never come.
fn random_design(edit rng: random.Rng) -> Design {
  (width, height) = [(3, 3), (4, 2), (2, 5), (4, 3)][rng.below(4)]
  threshold = 1 + rng.below(3)
  boundary = Boundary(Site(0, 0), Site(width - 1, height - 1))
  sites = sites_of(boundary)

  var types = List<TileType>(), strengths = Map<Text, Int>()
  for Site { x, y } in sites {
    edges: List<Text> = ["over {x} {y}", "by {x} {y}", "over {x} {y - 1}", "by {x - 1} {y}"]
    glues = edges.map(edge => if rng.below(12) == 0 { "common" } else { copy edge })
    for glue in glues { strengths[glue] = min(rng.below(threshold + 3), threshold) }
    types.push(TileType {
      name: "{Site(x, y)}",
      north: glues[0],
      east: glues[1],
      south: glues[2],
      west: glues[3],
    })
  }

  for i in 0..=rng.below(3) {
    var rival = TileType { ..types[rng.below(types.size)], name: "rival {i}" }
    if rng.below(3) > 0 { rival.north = none }
    if rng.below(3) > 0 { rival.east = none }
    if rng.below(3) > 0 { rival.south = none }
    if rng.below(3) > 0 { rival.west = none }
    types.insert(rng.below(types.size + 1), rival)
  }

  seed_sites = List.filled_by(1 + rng.below(2), _ => sites[rng.below(sites.size)])
  Design {
    tiles: types,
    strengths,
    threshold,
    seed: Map.of(seed_sites, site => (site, "{site}")),
    boundary,
  }
}

fn check_ending(design: Design, assembly: Assembly, ending: Ending, expected: Structure) {
  expect ending.assembly.is_finished() and structure_of(ending.assembly) == expected

  // It carries on from the assembly, in an order that works by hand too.
  var by_hand = copy assembly
  placements = ending.assembly.placements()
  for placed in placements[assembly.tile_count()..] { by_hand.attach(placed.site, placed.tile) }
  expect by_hand.placements() == placements and ending.assembly.races() == assembly.races()

  larger = widened(design.boundary)
  outside = sites_of(larger).filter(site => not design.boundary.contains(site))
  cuts = outside.map(site => CutOff { site, qualifying: fitting(design, expected, site) })
  expect ending.cut_off == cuts.filter(cut => not cut.qualifying.is_empty())
  if ending.cut_off.is_empty() {
    expect endings(Design { ..design, boundary: larger }, structure_of(assembly)) == [expected]
  }
}

// A hidden race is one that a random run missed. A false rival fits in the one ending, but can't
// come.
type Case = plain_race | hidden_race | false_rival | cut_off | stops

// Grows part of a random design, and checks its verdicts from there.
fn judge_both(random_seed: Int) -> Case {
  var rng = random.new(random_seed)
  design = random_design(edit rng)
  var assembly = Assembly(design, random_seed)
  assembly.grow_by(rng.below(2) * rng.below(6))
  check_verdicts(design, assembly)
}

// The same, but that part grows without the rows above the seed. The boundary then moves out past
// the design's own, and back in to it.
fn judge_both_after_move(random_seed: Int) -> Case {
  var rng = random.new(random_seed)
  design = random_design(edit rng)
  top = design.seed.map((site, _) => site.y).max() else panic("the seed is empty")
  low_rows = Boundary(design.boundary.south_west, Site(design.boundary.north_east.x, top))
  var assembly = Assembly(Design { ..design, boundary: low_rows }, random_seed)
  assembly.grow_by(rng.below(6))
  assembly.move_boundary(widened(design.boundary))
  assembly.move_boundary(design.boundary)
  check_verdicts(design, assembly)
}

// Checks the verdicts on an assembly that has the design's boundary, with and without limits.
fn check_verdicts(design: Design, assembly: Assembly) -> Case {
  start = structure_of(assembly)

  if endings(design, start) is [only] {
    needed = only.size - start.size
    ending = expect_ending(assembly)
    check_ending(design, assembly, ending, only)
    expect structure_of(expect_ending(assembly, limit: needed).assembly) == only
    for limit in 0..needed { expect assembly.verdict(limit) is :undecided }

    if only.any((site, _) => not start.has(site) and fitting(design, only, site).size > 1) {
      return :false_rival
    }

    return if ending.cut_off.is_empty() { :stops } else { :cut_off }
  }

  var run = copy assembly
  run.grow()
  check_contest(assembly, expect_contest(assembly))
  for limit in 0..12 {
    match assembly.verdict(limit) {
      :one_ending(_) => panic("there are several endings")
      :several_endings(contest) => check_contest(assembly, contest)
      :undecided => expect run.tile_count() - start.size > limit
    }
  }

  if run.races() == assembly.races() { :hidden_race } else { :plain_race }
}

test "random designs get the verdict that the model gives" (random_seed: Int) {
  _ = judge_both(random_seed)
}

test "the random designs reach every kind of verdict" {
  cases = List.filled_by(5000, random_seed => judge_both(random_seed))
  for wanted in Case.all { expect cases.count(found => found == wanted) >= 100 }
}

test "verdicts of every kind agree with the model after the boundary moves" {
  cases = List.filled_by(1000, random_seed => judge_both_after_move(random_seed))
  for wanted in Case.all { expect cases.count(found => found == wanted) >= 10 }
}

// Grows all that it can while one site stays empty, and says whether several types then fit there.
fn is_contested_last(design: Design, held_back: Site) -> Bool {
  var structure = copy design.seed, pending = sites_of(design.boundary)
  while pending.pop() is some(site) {
    if site == held_back or structure.has(site) or not design.boundary.contains(site) { continue }
    [name, ..] = fitting(design, structure, site) else continue
    structure[site] = name
    pending += sites_of(widened(Boundary(site, site)))
  }

  not structure.has(held_back) and fitting(design, structure, held_back).size > 1
}

// A rectangle with a decoy, and up to three posts anywhere along its north and east sides.
fn random_posts(edit rng: random.Rng) -> Design {
  (width, height) = (4 + rng.below(8), 4 + rng.below(8))
  var design = rectangle_with_decoy(width, height)
  design.boundary.north_east = Site(width, height)
  design.tiles += [
    TileType { name: "north", south: "fill" },
    TileType { name: "east", west: "fill" },
  ]
  for _ in 0..=rng.below(2) * rng.below(3) {
    if rng.below(2) == 0 {
      design.seed[Site(rng.below(width), height)] = "north"
    } else {
      design.seed[Site(width, rng.below(height))] = "east"
    }
  }

  disguised(design, rng.below(8))
}

// These are too large to try every order, and large enough that a search has to widen.
test "fields with posts have a contest just if holding back some site shows one" {
  var contests = 0
  for random_seed in 0..150 {
    var rng = random.new(random_seed)
    design = random_posts(edit rng)
    assembly = Assembly(design, random_seed)
    if sites_of(design.boundary).any(site => is_contested_last(design, site)) {
      check_contest(assembly, expect_contest(assembly))
      contests += 1
    } else {
      expect assembly.verdict() is :one_ending(_)
    }
  }

  expect 20 <= contests <= 130
}
