// Compares verdicts with a plain model, which holds back each site in turn and grows all the rest.

import random
import tiles { Assembly, Boundary, Design, Site, TileType }
import ./checks { check_contest, expect_contest }
import ./designs { disguised, rectangle_with_decoy }
import ./plain_rules { fitting, sites_of, widened }

// Grows all that it can while one site stays empty, and says whether several types then fit there.
fn is_contested_last(design: Design, held_back: Site) -> Bool {
  var structure = copy design.seed, pending = sites_of(design.boundary)
  while pending.pop() is some(site) {
    if site == held_back or structure.has(site) or not design.boundary.contains(site) { continue }
    [name, ..] = fitting(design, structure, site) else continue
    structure[site] = name
    pending += sites_of(widened(Boundary(site, site)))
  }

  not structure.has(held_back) and fitting(design, structure, held_back).size > 1
}

// A rectangle with a decoy, and up to three posts anywhere along its north and east sides.
fn random_posts(edit rng: random.Rng) -> Design {
  (width, height) = (4 + rng.below(8), 4 + rng.below(8))
  var design = rectangle_with_decoy(width, height)
  design.boundary.north_east = Site(width, height)
  design.tiles += [
    TileType { name: "north", south: "fill" },
    TileType { name: "east", west: "fill" },
  ]
  for _ in 0..=rng.below(2) * rng.below(3) {
    if rng.below(2) == 0 {
      design.seed[Site(rng.below(width), height)] = "north"
    } else {
      design.seed[Site(width, rng.below(height))] = "east"
    }
  }

  disguised(design, rng.below(8))
}

// These are too large to try every order, and large enough that a search has to widen.
test "fields with posts have a contest just if holding back some site shows one" {
  var contests = 0
  for random_seed in 0..150 {
    var rng = random.new(random_seed)
    design = random_posts(edit rng)
    assembly = Assembly(design, random_seed)
    if sites_of(design.boundary).any(site => is_contested_last(design, site)) {
      check_contest(assembly, expect_contest(assembly))
      contests += 1
    } else {
      expect assembly.verdict() is :one_ending(_)
    }
  }

  expect 20 <= contests <= 130
}
