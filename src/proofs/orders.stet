// Compares one order of growth with all the others. Nothing here runs.
//
// A Board's own claims say that each of its tiles stuck when it attached. So "every order of
// growth" is every Board that has the start's tiles and no other seed.

import ../board {
  Board, admits_only, attracts, bond_among, carries_on, glue_at, glues_around, grew_from,
  is_part_of, start_comes_first, sticks,
}
import ../grid { Side, Site }

// Whether a board has no tile but the ending's, and has all of them if it's finished.
pub spec fn heads_for(other: Board, ending: Board) -> Bool {
  is_part_of(other, ending)
    and (is_part_of(ending, other) or any site: Site { other.is_open(site) })
}

// Whether every order of growth from the start ends in just this structure.
pub spec fn is_only_ending(start: Board, ending: Board) -> Bool {
  opaque
  every other: Board {
    if grew_from(start, other) and other.boundary == start.boundary { heads_for(other, ending) }
  }
}

// The same, in every boundary that has all of the start's inside it.
pub spec fn stops_by_itself(start: Board, ending: Board) -> Bool {
  opaque
  every other: Board {
    if grew_from(start, other)
        and other.boundary.contains(start.boundary.south_west)
        and other.boundary.contains(start.boundary.north_east) {
      heads_for(other, ending)
    }
  }
}

// Whether some order of growth from the start adds more tiles than this.
pub spec fn can_outgrow(start: Board, count: Int) -> Bool {
  any other: Board {
    carries_on(start, other)
      and other.placed.size == start.placed.size + count
      and any site: Site { other.is_open(site) }
  }
}

// Whether a site had its tile once this step had been taken.
pub spec fn had(board: Board, site: Site, step: Int) -> Bool {
  board.placed.get(site) is some(entry) and entry.step <= step
}

// The type of the tile at a site, or -1.
pub spec fn tile_of(board: Board, site: Site) -> Int {
  if board.placed.get(site) is some(entry) { entry.tile } else { -1 }
}

pub spec fn is_contested(board: Board, site: Site, is_there: fn(Site) -> Bool) -> Bool {
  any one: Size {
    any other: Size {
      one != other and sticks(board, one, site, is_there) and sticks(board, other, site, is_there)
    }
  }
}

// Whether another order from the start has attached only the board's tiles, up to this step.
pub spec fn follows(start: Board, board: Board, other: Board, step: Int) -> Bool {
  grew_from(start, other)
    and identical(other.tile_set, board.tile_set)
    and every site, entry in other.placed {
      if entry.step <= step { tile_of(board, site) == entry.tile }
    }
}

// Whether no order can first stray from the board at this site.
pub spec fn is_safe(start: Board, board: Board, site: Site) -> Bool {
  opaque
  every other: Board {
    if other.placed.get(site) is some(entry) and follows(start, board, other, entry.step - 1) {
      admits_only(other, site, tile_of(board, site))
    }
  }
}

pub proof fn more_never_hurts(
  board: Board,
  site: Site,
  fewer: fn(Site) -> Bool,
  more: fn(Site) -> Bool,
) {
  require every other, _ in board.placed {
    if fewer(other) { more(other) }
  }

  claim every tile: Int {
    if sticks(board, tile, site, fewer) { sticks(board, tile, site, more) }
  }
}

// Among tiles that two boards share, the same types stick.
pub proof fn sticks_alike(board: Board, other: Board, step: Int, site: Site, tile: Int) {
  require identical(other.tile_set, board.tile_set), 0 <= tile < board.tile_set.types.size
  require every side: Side {
    if site.neighbor(side) is some(neighbor) and had(other, neighbor, step) {
      tile_of(board, neighbor) == tile_of(other, neighbor)
    }
  }

  claim sticks(board, tile, site, there => had(other, there, step))
    == other.tile_set.reaches_threshold(
      other.tile_set.types[tile],
      glues_around(other.tile_set, other.placed, site, step),
    )

  set = other.tile_set
  prove every side: Side {
    bond_among(board, tile, site, side, there => had(other, there, step)) == set.matching_strength(
      set.types[tile].glue(side),
      glue_at(set, other.placed, site.neighbor(side), side.opposite(), step),
    )
  }
}

// A tile that attached to just the board's tiles sticks among those.
pub proof fn stuck(start: Board, board: Board, other: Board, site: Site) {
  require other.placed.has(site), not start.placed.has(site)
  require follows(start, board, other, other.placed[site].step - 1)
  claim sticks(
    board,
    tile_of(other, site),
    site,
    there => had(other, there, other.placed[site].step - 1),
  )

  sticks_alike(board, other, other.placed[site].step - 1, site, tile_of(other, site))
}

pub spec fn had_race(start: Board, board: Board) -> Bool {
  any site, _ in board.placed {
    not start.placed.has(site) and not admits_only(board, site, tile_of(board, site))
  }
}

pub spec fn is_all_safe(start: Board, board: Board) -> Bool {
  every site, _ in board.placed { start.placed.has(site) or is_safe(start, board, site) }
}

// The board's own order is one of those that its sites are safe in.
pub proof fn safe_means_no_race(start: Board, board: Board) {
  require carries_on(start, board), is_all_safe(start, board)
  claim not had_race(start, board)

  prove every site, entry in board.placed {
    if not start.placed.has(site) { admits_only(board, site, entry.tile) }
  } by {
    prove follows(start, board, board, entry.step - 1) and is_safe(start, board, site)
  }
}

// By induction on the step: the tiles before this one are the ending's, so it can't be the first to
// stray.
proof fn never_strays(start: Board, ending: Board, other: Board, site: Site) {
  require grew_from(start, ending), grew_from(start, other), is_all_safe(start, ending)
  require every empty: Site {
    if other.boundary.contains(empty) and not ending.placed.has(empty) {
      not attracts(ending, empty)
    }
  }

  require other.placed.has(site)
  decreases other.placed[site].step
  claim tile_of(ending, site) == tile_of(other, site)

  step = other.placed[site].step
  if not start.placed.has(site) {
    prove every earlier, entry in other.placed {
      if entry.step < step { tile_of(ending, earlier) == entry.tile }
    } by {
      never_strays(start, ending, other, earlier)
    }

    stuck(start, ending, other, site)
    sticks_alike(ending, ending, ending.steps, site, tile_of(other, site))
    prove attracts(ending, site)
    prove admits_only(other, site, tile_of(ending, site))
  }
}

// By induction on the step: the tiles before this one are there, so if its site were empty it would
// be open.
proof fn catches_up(start: Board, ending: Board, other: Board, site: Site) {
  require grew_from(start, ending), grew_from(start, other), is_part_of(other, ending)
  require every filled, _ in ending.placed {
    other.boundary.contains(filled) and not other.is_open(filled)
  }

  require ending.placed.has(site)
  decreases ending.placed[site].step
  claim other.placed.has(site)

  own = ending.placed[site]
  if not other.placed.has(site) {
    prove every earlier, entry in ending.placed {
      if entry.step < own.step { other.placed.has(earlier) }
    } by {
      catches_up(start, ending, other, earlier)
    }

    stuck(start, ending, ending, site)
    sticks_alike(ending, other, other.steps, site, own.tile)
    prove other.accepts(site, own.tile)
  }
}

// If every site is safe, every order heads for the ending, in any boundary where that's finished.
proof fn ends_alike(start: Board, ending: Board, other: Board) {
  require grew_from(start, ending), grew_from(start, other), is_all_safe(start, ending)
  require every filled, _ in ending.placed { other.boundary.contains(filled) }
  require every empty: Site {
    if other.boundary.contains(empty) and not ending.placed.has(empty) {
      not attracts(ending, empty)
    }
  }

  claim heads_for(other, ending)

  prove every site, entry in other.placed { ending.placed.get(site)?.tile == entry.tile } by {
    never_strays(start, ending, other, site)
  }

  if every site: Site { not other.is_open(site) } {
    prove every site, entry in ending.placed { other.placed.get(site)?.tile == entry.tile } by {
      catches_up(start, ending, other, site)
    }
  }
}

pub proof fn every_order_ends_alike(start: Board, ending: Board) {
  require carries_on(start, ending), is_all_safe(start, ending)
  require every site: Site { not ending.is_open(site) }
  claim is_only_ending(start, ending)
  claim if every site: Site { ending.boundary.contains(site) or not attracts(ending, site) } {
    stops_by_itself(start, ending)
  }

  prove every site: Site {
    if ending.boundary.contains(site) and not ending.placed.has(site) { not attracts(ending, site) }
  }

  prove every other: Board {
    if grew_from(start, other) and other.boundary == start.boundary { heads_for(other, ending) }
  } by {
    ends_alike(start, ending, other)
  }

  // With nothing cut off, the ending is finished in a larger boundary too.
  if every site: Site { ending.boundary.contains(site) or not attracts(ending, site) } {
    prove every other: Board {
      if grew_from(start, other)
          and other.boundary.contains(start.boundary.south_west)
          and other.boundary.contains(start.boundary.north_east) {
        heads_for(other, ending)
      }
    } by {
      ends_alike(start, ending, other)
    }
  }
}
