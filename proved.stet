// The promises of generators, verdicts and moves, stated through the calls that a user makes.
//
// Nothing calls the public functions. Each proves one promise, for every value of its parameters,
// so one that takes a `site` speaks of all sites.

import ./src/assembly { board_of }
import ./src/board { Board, carries_on, grew_from, keeps_its_design }
import ./src/counter { shows_count }
import ./src/design { has_type }
import ./src/proofs/orders { heads_for }
import ./src/proofs/plan { agree, always_agrees, builds, is_clean }
import ./src/recipe { is_after, replays_from, takes }
import ./tiles { Assembly, Boundary, Design, Limit, Side, Site }

// ---- Generators, in one go ----

// Grows a design to its end, inside any boundary that has room for its seed.
fn grow_with_room(design: Design, room: Boundary, random_seed: Int) -> Assembly {
  claim if design.is_valid() and every site, _ in design.seed { room.contains(site) } { succeeds }
  claim if succeeds {
    result.is_finished()
      and board_of(result).is_run_of(design)
      and board_of(result).boundary == room
  }

  var grown = Assembly(Design { ..design, boundary: room }, random_seed)
  spec seed = board_of(grown)
  grown.grow()
  proof keeps_its_design(design, seed, board_of(grown))
  grown
}

// A board that builds its shape has no race or mismatch to report.
proof fn reports_nothing(grown: Assembly, shape: Boundary) {
  require builds(board_of(grown), shape)
  claim every site: Site { not grown.was_contested(site) } by {
    prove is_clean(board_of(grown), site)
  }

  claim every site: Site {
    every side: Side { not grown.is_mismatched(site, side) }
  }
}

// Given room, a rectangle fills just its shape in any order, with no race or mismatch.
pub fn rectangle_grows(
  width: Int,
  height: Int,
  room: Boundary,
  random_seed: Int,
  site: Site,
) -> Bool {
  require width >= 1, height >= 1
  require room.contains(Site(0, 0)), room.contains(Site(width - 1, height - 1))
  claim succeeds and result

  design = tiles.rectangle(width, height)
  grown = grow_with_room(design, room, random_seed)
  proof reports_nothing(grown, design.boundary)
  (grown.tile_at(site) is not none) == (0 <= site.x < width and 0 <= site.y < height)
    and grown.races().is_empty()
    and grown.mismatches().is_empty()
}

// Given room, a counter fills just its rows in any order, with no race or mismatch.
pub fn counter_grows(bits: Int, start: Int, room: Boundary, random_seed: Int, site: Site) -> Bool {
  require 1 <= bits <= 63, 0 <= start <= last_number(bits)
  require room.contains(Site(0, 0)), room.contains(Site(bits - 1, last_number(bits) - start))
  claim succeeds and result

  design = tiles.counter(bits, start)
  grown = grow_with_room(design, room, random_seed)
  proof reports_nothing(grown, design.boundary)
  (grown.tile_at(site) is not none)
      == (0 <= site.x < bits and 0 <= site.y <= last_number(bits) - start)
    and grown.races().is_empty()
    and grown.mismatches().is_empty()
}

// Each tile in a counter's row y shows its bit of start + y, even if the boundary cuts it short.
pub fn counter_counts(bits: Int, start: Int, room: Boundary, random_seed: Int) -> Assembly {
  require 1 <= bits <= 63, 0 <= start <= last_number(bits), room.contains(Site(bits - 1, 0))
  claim succeeds and shows_count(board_of(result), bits, start)

  grow_with_room(tiles.counter(bits, start), room, random_seed)
}

fn last_number(bits: Int) -> Int { Int((i128(1) << bits) - 1) }

// ---- Generators, in stages ----

// Some steps of growth, and then a move of the boundary, which may be refused.
pub data Stage { steps: Limit, boundary: Boundary }

fn grow_in_stages(design: Design, stages: [Stage], random_seed: Int) -> Assembly {
  claim succeeds == design.is_valid()
  claim if succeeds { board_of(result).is_run_of(design) }

  var grown = Assembly(design, random_seed)
  for stage in stages {
    spec before = board_of(grown)
    grown.grow_by(stage.steps)
    grown.move_boundary(stage.boundary) catch _ {}
    proof keeps_its_design(design, before, board_of(grown))
  }

  grown
}

// Whether a design ends with the same tile at a site in stages as in one go, once it's given room.
fn ends_alike(
  design: Design,
  stages: [Stage],
  room: Boundary,
  random_seeds: (Int, Int),
  site: Site,
) -> Bool {
  proved require design.is_valid(), always_agrees(design)
  proved require every board: Board {
    if board.is_run_of(design) { builds(board, design.boundary) }
  }

  proved require room.contains(design.boundary.south_west),
    room.contains(design.boundary.north_east)
  claim succeeds and result

  var staged = grow_in_stages(design, stages, random_seeds.0)
  spec before = board_of(staged)
  staged.move_boundary(room)
  staged.grow()
  proof keeps_its_design(design, before, board_of(staged))
  whole = grow_with_room(design, design.boundary, random_seeds.1)
  prove builds(board_of(staged), design.boundary) and builds(board_of(whole), design.boundary)
  prove agree(board_of(staged), board_of(whole))
  staged.tile_at(site) == whole.tile_at(site)
}

// After any stages, a rectangle that's given room ends as it does in one go.
pub fn rectangle_grows_in_stages(
  width: Int,
  height: Int,
  stages: [Stage],
  room: Boundary,
  random_seeds: (Int, Int),
  site: Site,
) -> Bool {
  require width >= 1, height >= 1
  require room.contains(Site(0, 0)), room.contains(Site(width - 1, height - 1))
  claim succeeds and result

  ends_alike(tiles.rectangle(width, height), stages, room, random_seeds, site)
}

// After any stages, a counter that's given room ends as it does in one go.
pub fn counter_grows_in_stages(
  bits: Int,
  start: Int,
  stages: [Stage],
  room: Boundary,
  random_seeds: (Int, Int),
  site: Site,
) -> Bool {
  require 1 <= bits <= 63, 0 <= start <= last_number(bits)
  require room.contains(Site(0, 0)), room.contains(Site(bits - 1, last_number(bits) - start))
  claim succeeds and result

  ends_alike(tiles.counter(bits, start), stages, room, random_seeds, site)
}

// ---- Verdicts ----

// If a verdict gives one ending, growth ends in it, whatever is attached by hand first.
pub fn ending_comes_true(assembly: Assembly, by_hand: [tiles.Attachment], site: Site) -> Bool {
  claim if succeeds { result }

  :one_ending(ending) = assembly.verdict() else return true
  var grown = copy assembly
  for entry in by_hand {
    invariant carries_on(board_of(assembly), board_of(grown))

    grown.attach(entry.site, entry.tile)
  }

  grown.grow()
  prove grew_from(board_of(assembly), board_of(grown))
  prove heads_for(board_of(grown), board_of(ending.assembly))
  grown.tile_at(site) == ending.assembly.tile_at(site)
}

// If a verdict gives several endings, its recipe attaches, and leaves the site empty with just the
// contenders qualifying.
pub fn recipe_replays(assembly: Assembly, limit: tiles.Limit?) -> Bool {
  claim succeeds and result

  :several_endings(contest) = assembly.verdict(limit) else return true
  var by_hand = copy assembly
  prove replays_from(board_of(assembly), contest)
  for at, entry in contest.recipe {
    invariant is_after(board_of(assembly), contest.recipe[..at], board_of(by_hand))

    prove takes(board_of(by_hand), entry)
    by_hand.attach(entry.site, entry.tile)
  }

  prove is_after(board_of(assembly), contest.recipe, board_of(by_hand))
  prove any id, tile in board_of(by_hand).tile_set.types {
    tile.name == contest.contenders[0] and board_of(by_hand).accepts(contest.site, id)
  }

  qualifying = by_hand.qualifying(contest.site)
  spec types = board_of(by_hand).tile_set.types
  prove every name in contest.contenders { has_type(types, name) }
  prove every name in qualifying { has_type(types, name) }
  prove every tile in types {
    qualifying.has(tile.name) == contest.contenders.has(tile.name)
  }

  by_hand.tile_at(contest.site) is none
    and contest.contenders.all(name => qualifying.has(name))
    and qualifying.all(name => contest.contenders.has(name))
}

// ---- Moves ----

// A move leaves the placements, supporters, races and mismatches as they were, even if it's
// refused.
pub fn move_keeps_history(assembly: Assembly, boundary: Boundary, site: Site) -> Bool {
  claim result

  var moved = copy assembly
  moved.move_boundary(boundary) catch _ {}
  moved.placements() == assembly.placements()
    and moved.supporters(site) == assembly.supporters(site)
    and moved.races() == assembly.races()
    and moved.mismatches() == assembly.mismatches()
}

// ---- Counts and limits ----

// Any Int from 0 up is safe as a count or a limit. A call's own claims cover only what its
// parameters' types let in, so this one starts from an Int.
pub fn takes_any_count(edit assembly: Assembly, count: Int) {
  claim never panics

  if count < 0 { return }
  _ = assembly.verdict(limit: count)
  assembly.grow_by(count)
}
