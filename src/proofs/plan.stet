// Shows that a design has just one outcome, whatever the order of growth. Nothing here runs.
//
// A plan gives each site of the finished structure a type and a rank. If the neighbors of lower
// rank let just that type stick, and it can't do without any of them, then every tile waits for
// those neighbors, and so growth follows the plan.

import ../board { Board, admits_only, glue_at }
import ../design { Design, TileType }
import ../grid { Boundary, Side, Site }
import ../tile_set { TileSet }

pub spec data Slot { tile: Int, rank: Int }

// The glue that a site gets on one side, from a tile that the plan puts there earlier.
pub spec fn offered(set: TileSet, plan: fn(Site) -> Slot?, site: Site, side: Side) -> Str? {
  earlier = try earlier_slot(plan, site, side)
  (try set.types.get(earlier.tile)).glue(side.opposite())
}

// To a site outside the plan, every tile comes earlier.
pub spec fn earlier_slot(plan: fn(Site) -> Slot?, site: Site, side: Side) -> Slot? {
  other = try plan(try site.neighbor(side))
  if plan(site) is some(own) and own.rank < other.rank { none } else { other }
}

pub spec fn offered_bond(
  set: TileSet,
  plan: fn(Site) -> Slot?,
  site: Site,
  tile: TileType,
  side: Side,
) -> Int {
  set.matching_strength(tile.glue(side), offered(set, plan, site, side))
}

pub spec fn offered_total(
  set: TileSet,
  plan: fn(Site) -> Slot?,
  site: Site,
  tile: TileType,
) -> Int {
  offered_bond(set, plan, site, tile, :north)
    + offered_bond(set, plan, site, tile, :east)
    + offered_bond(set, plan, site, tile, :south)
    + offered_bond(set, plan, site, tile, :west)
}

// Whether a site's earlier neighbors let the planned type stick, and no other.
pub spec fn is_forced(set: TileSet, plan: fn(Site) -> Slot?, site: Site) -> Bool {
  every id, tile in set.types {
    (offered_total(set, plan, site, tile) >= set.threshold) == (plan(site)?.tile == id)
  }
}

// Whether a planned tile would fall short without any one of its earlier neighbors.
pub spec fn needs_all(set: TileSet, plan: fn(Site) -> Slot?, site: Site) -> Bool {
  own = plan(site) else return true
  tile = set.types.get(own.tile) else return false
  own.rank >= 0 and every side: Side {
    if earlier_slot(plan, site, side) is some(earlier) {
      earlier.rank < own.rank
        and offered_total(set, plan, site, tile) - offered_bond(set, plan, site, tile, side)
          < set.threshold
    }
  }
}

pub spec fn is_sound(set: TileSet, plan: fn(Site) -> Slot?, seed: Site) -> Bool {
  (every side: Side { earlier_slot(plan, seed, side) is none }) and every site: Site {
    needs_all(set, plan, site) and (site == seed or is_forced(set, plan, site))
  }
}

// Whether a board's seed is just the plan's tile at this site.
pub spec fn starts_plan(board: Board, plan: fn(Site) -> Slot?, seed: Site) -> Bool {
  board.placed.get(seed) is some(first)
    and plan(seed)?.tile == first.tile
    and every site, entry in board.placed { (entry.step == 0) == (site == seed) }
}

// Whether a tile is the planned one, and came after each neighbor that the plan puts earlier.
spec fn is_on_plan(board: Board, plan: fn(Site) -> Slot?, site: Site) -> Bool {
  entry = board.placed.get(site) else return true
  plan(site)?.tile == entry.tile and every side: Side {
    if earlier_slot(plan, site, side) is not none {
      site.neighbor(side) is some(other)
        and board.placed.get(other) is some(earlier)
        and earlier.step < entry.step
    }
  }
}

// By induction on the step: the tiles that were already next to a site follow the plan, so they're
// among its earlier neighbors, and offer it no more than the plan does.
proof fn tile_follows(board: Board, plan: fn(Site) -> Slot?, seed: Site, site: Site) {
  require is_sound(board.tile_set, plan, seed),
    starts_plan(board, plan, seed),
    board.placed.has(site)
  decreases board.placed[site].step
  claim is_on_plan(board, plan, site) and admits_only(board, site, board.placed[site].tile)

  set = board.tile_set
  step = board.placed[site].step
  if site != seed {
    prove every side: Side {
      glue = glue_at(set, board.placed, site.neighbor(side), side.opposite(), step - 1)
      glue is none or glue == offered(set, plan, site, side)
    } by {
      if site.neighbor(side) is some(other)
          and board.placed.get(other) is some(entry)
          and entry.step < step {
        tile_follows(board, plan, seed, other)
        prove other.neighbor(side.opposite()) == site
        prove earlier_slot(plan, other, side.opposite()) is none
      }
    }

    prove is_forced(set, plan, site) and needs_all(set, plan, site)
    prove every tile in set.types {
      every side: Side {
        0
          <= set.matching_strength(tile.glue(side), board.faced(site)[Int(side)])
          <= offered_bond(set, plan, site, tile, side)
      }
    }

    prove admits_only(board, site, plan(site)?.tile else -1)
    prove plan(site)?.tile == board.placed[site].tile
  }
}

// By induction on the rank: a site's earlier neighbors are there, so if it were empty it would be
// open.
proof fn site_is_filled(board: Board, plan: fn(Site) -> Slot?, seed: Site, site: Site) {
  require is_sound(board.tile_set, plan, seed), starts_plan(board, plan, seed)
  require every other: Site { not board.is_open(other) }
  require every other: Site {
    if plan(other) is not none { board.boundary.contains(other) }
  }

  require plan(site) is not none
  decreases max(0, plan(site)?.rank else 0)
  claim board.placed.has(site)

  set = board.tile_set
  if not board.placed.has(site) and plan(site) is some(own) {
    prove is_forced(set, plan, site) and needs_all(set, plan, site)
    prove every side: Side {
      glue = offered(set, plan, site, side)
      glue is none
        or glue == glue_at(set, board.placed, site.neighbor(side), side.opposite(), board.steps)
    } by {
      if site.neighbor(side) is some(other) and earlier_slot(plan, site, side) is not none {
        site_is_filled(board, plan, seed, other)
        tile_follows(board, plan, seed, other)
      }
    }

    prove board.accepts(site, own.tile)
  }
}

// Any board that starts from a sound plan's seed builds that plan.
pub proof fn growth_follows(board: Board, plan: fn(Site) -> Slot?, seed: Site, shape: Boundary) {
  require is_sound(board.tile_set, plan, seed), starts_plan(board, plan, seed)
  require every site: Site { (plan(site) is not none) == shape.contains(site) }
  require every site: Site { edges_match(board.tile_set, plan, site) }
  claim every site, entry in board.placed { plan(site)?.tile == entry.tile }
  claim builds(board, shape)

  prove every site, entry in board.placed {
    plan(site)?.tile == entry.tile and admits_only(board, site, entry.tile)
  } by {
    tile_follows(board, plan, seed, site)
  }

  prove every site, _ in board.placed { is_clean(board, site) }

  if (every other: Site { not board.is_open(other) })
      and (every other: Site {
        if shape.contains(other) { board.boundary.contains(other) }
      }) {
    prove every site: Site {
      if shape.contains(site) { board.placed.has(site) }
    } by {
      site_is_filled(board, plan, seed, site)
    }
  }
}

// Whether a planned tile has the same glues as its planned neighbors.
pub spec fn edges_match(set: TileSet, plan: fn(Site) -> Slot?, site: Site) -> Bool {
  own = plan(site) else return true
  every side: Side {
    if site.neighbor(side) is some(neighbor) and plan(neighbor) is some(other) {
      set.types.get(own.tile) is some(tile)
        and set.types.get(other.tile) is some(there)
        and tile.glue(side) == there.glue(side.opposite())
    }
  }
}

// Whether a board has no tile outside a shape, no race and no mismatch, and fills the shape if it
// had room to and is finished.
pub spec fn builds(board: Board, shape: Boundary) -> Bool {
  is_finished = every site: Site { not board.is_open(site) }
  has_room = every site: Site {
    if shape.contains(site) { board.boundary.contains(site) }
  }

  (every site, _ in board.placed { shape.contains(site) and is_clean(board, site) })
    and if is_finished and has_room {
      every site: Site {
        if shape.contains(site) { board.placed.has(site) }
      }
    } else {
      true
    }
}

// Whether any two boards that grow from a design have the same type wherever they both have a tile.
pub spec fn always_agrees(design: Design) -> Bool {
  every one: Board {
    every other: Board {
      if one.is_run_of(design) and other.is_run_of(design) { agree(one, other) }
    }
  }
}

pub spec fn agree(one: Board, other: Board) -> Bool {
  every site, entry in one.placed {
    if other.placed.get(site) is some(there) { there.tile == entry.tile }
  }
}

// Whether no other type qualified as a site was filled, and its tile matches each that it touches.
pub spec fn is_clean(board: Board, site: Site) -> Bool {
  entry = board.placed.get(site) else return true
  types = board.tile_set.types
  admits_only(board, site, entry.tile) and every side: Side {
    if site.neighbor(side) is some(neighbor) and board.placed.get(neighbor) is some(other) {
      types[entry.tile].glue(side) == types[other.tile].glue(side.opposite())
    }
  }
}
