// Why the search misses no contest.

part of rivals

// Whether a later tile's hold shows that it can't attach while some sites are missing.
spec fn Later.is_stalled(self, site: Site, is_missing: fn(Site) -> Bool) -> Bool {
  hold = @holds.get(site) else return false
  strength = kept(site, :north, hold.bonds[0], is_missing)
    + kept(site, :east, hold.bonds[1], is_missing)
    + kept(site, :south, hold.bonds[2], is_missing)
    + kept(site, :west, hold.bonds[3], is_missing)
  strength < @threshold
    or (hold.prerequisites[0] and lacks(site, :north, is_missing))
    or (hold.prerequisites[1] and lacks(site, :east, is_missing))
    or (hold.prerequisites[2] and lacks(site, :south, is_missing))
    or (hold.prerequisites[3] and lacks(site, :west, is_missing))
}

spec fn lacks(site: Site, side: Side, is_missing: fn(Site) -> Bool) -> Bool {
  site.neighbor(side) is some(neighbor) and is_missing(neighbor)
}

spec fn kept(site: Site, side: Side, bond: Int, is_missing: fn(Site) -> Bool) -> Int {
  if site.neighbor(side) is some(neighbor) and not is_missing(neighbor) { bond } else { 0 }
}

spec fn Later.is_stalled_without(self, site: Site, awaited: Site) -> Bool {
  @is_stalled(site, neighbor => neighbor == awaited)
}

// Whether each of some tiles, apart from an empty site, is stalled without the others.
spec fn Later.are_stalled(self, site: Site, missing: Set<Site>) -> Bool {
  every other in missing {
    other == site or @is_stalled(other, there => missing.has(there))
  }
}

// Whether a tile comes after another, in every order that has kept to the board's tiles. This is
// the truth about growth, where being stalled is just what the search has on record.
spec fn always_comes_after(start: Board, board: Board, site: Site, awaited: Site) -> Bool {
  opaque
  every other: Board {
    if other.placed.get(site) is some(entry) and follows(start, board, other, entry.step) {
      had(other, awaited, entry.step - 1)
    }
  }
}

spec fn Later.describes(self, start: Board, board: Board) -> Bool {
  opaque
  @threshold == board.tile_set.threshold
    and every site, hold in @holds { hold.describes(start, board, site) }
}

// Whether a hold is right about the board's tile at a site, which grew after the start.
spec fn Hold.describes(self, start: Board, board: Board, site: Site) -> Bool {
  opaque
  board.placed.has(site)
    and not start.placed.has(site)
    and describes_side(start, board, site, :north, @bonds[0], @prerequisites[0])
    and describes_side(start, board, site, :east, @bonds[1], @prerequisites[1])
    and describes_side(start, board, site, :south, @bonds[2], @prerequisites[2])
    and describes_side(start, board, site, :west, @bonds[3], @prerequisites[3])
}

// Whether a bond is the board's own, or is 0 toward a neighbor that comes after the tile, and
// whether a prerequisite really comes first.
spec fn describes_side(
  start: Board,
  board: Board,
  site: Site,
  side: Side,
  bond: Int,
  is_prerequisite: Bool,
) -> Bool {
  real = bond_at(board, tile_of(board, site), site, side)
  neighbor = site.neighbor(side) else return bond == real
  (bond == real or (bond == 0 and always_comes_after(start, board, neighbor, site)))
    and (not is_prerequisite or always_comes_after(start, board, site, neighbor))
}

// A neighbor that waits for this tile didn't come before it, so the tile made only the bonds that
// are on record. And those that it waits for were there.
proof fn was_held(later: Later, start: Board, board: Board, other: Board, step: Int, site: Site) {
  require later.describes(start, board), follows(start, board, other, step), had(other, site, step)
  claim not later.is_stalled(site, absent => not had(other, absent, other.placed[site].step - 1))

  before = other.placed[site].step - 1
  if later.holds.get(site) is some(hold) {
    prove hold.describes(start, board, site)
    prove every side: Side {
      if site.neighbor(side) is some(neighbor) {
        if had(other, neighbor, before) {
          hold.bonds[Int(side)] == bond_at(board, tile_of(board, site), site, side)
        } else {
          not hold.prerequisites[Int(side)]
        }
      }
    } by {
      if site.neighbor(side) is some(next) {
        // Either of the two may wait for the other.
        came_after(start, board, other, step, site, next)
        came_after(start, board, other, step, next, site)
      }
    }

    stuck(start, board, other, site)
  }
}

proof fn came_after(
  start: Board,
  board: Board,
  other: Board,
  step: Int,
  site: Site,
  awaited: Site,
) {
  require follows(start, board, other, step)
  claim if had(other, site, step) and always_comes_after(start, board, site, awaited) {
    had(other, awaited, other.placed[site].step - 1)
  }
}

proof fn bonds_are_real(later: Later, start: Board, board: Board, site: Site) {
  require later.describes(start, board)
  claim later.threshold == board.tile_set.threshold
  claim if later.holds.get(site) is some(hold) {
    board.placed.has(site)
      and not start.placed.has(site)
      and 0 <= hold.bonds[0] <= bond_at(board, tile_of(board, site), site, :north)
      and 0 <= hold.bonds[1] <= bond_at(board, tile_of(board, site), site, :east)
      and 0 <= hold.bonds[2] <= bond_at(board, tile_of(board, site), site, :south)
      and 0 <= hold.bonds[3] <= bond_at(board, tile_of(board, site), site, :west)
  }
}

// By induction on the step: if each of some tiles is stalled without the others and an empty site,
// then none of them can be the first to attach.
proof fn stays_missing(
  later: Later,
  start: Board,
  board: Board,
  other: Board,
  step: Int,
  is_missing: fn(Site) -> Bool,
  site: Site,
) {
  require later.describes(start, board), follows(start, board, other, step)
  require every absent: Site {
    if is_missing(absent) and had(other, absent, step) { later.is_stalled(absent, is_missing) }
  }

  require had(other, site, step)
  decreases other.placed[site].step
  claim not is_missing(site)

  prove every earlier: Site {
    if had(other, earlier, other.placed[site].step - 1) { not is_missing(earlier) }
  } by {
    stays_missing(later, start, board, other, step, is_missing, earlier)
  }

  was_held(later, start, board, other, step, site)
  bonds_are_real(later, start, board, site)
}

// A site is safe if no rival sticks without some tiles that can't attach while it's empty.
proof fn is_safe_without(
  later: Later,
  start: Board,
  board: Board,
  site: Site,
  is_missing: fn(Site) -> Bool,
) {
  require later.describes(start, board), not start.placed.has(site)
  require every absent: Site {
    if is_missing(absent) and absent != site { later.is_stalled(absent, is_missing) }
  }

  require every tile: Size {
    if sticks(board, tile, site, there => not is_missing(there)) { tile == tile_of(board, site) }
  }

  claim is_safe(start, board, site)

  prove every other: Board {
    if other.placed.get(site) is some(entry) and follows(start, board, other, entry.step - 1) {
      admits_only(other, site, tile_of(board, site))
    }
  } by {
    own = other.placed[site]
    prove every earlier: Site {
      if had(other, earlier, own.step - 1) { not is_missing(earlier) }
    } by {
      stays_missing(later, start, board, other, own.step - 1, is_missing, earlier)
    }

    prove every id, tile in other.tile_set.types {
      if other.tile_set.reaches_threshold(tile, other.faced(site)) {
        sticks(board, id, site, there => not is_missing(there))
      }
    } by {
      sticks_alike(board, other, own.step - 1, site, id)
    }
  }
}

// The tiles that are stalled without a site can't attach while it's empty.
proof fn is_safe_at_once(later: Later, start: Board, board: Board, site: Site) {
  require later.describes(start, board), not start.placed.has(site)
  require every tile: Size {
    if sticks(board, tile, site, there => not later.is_stalled_without(there, site)) {
      tile == tile_of(board, site)
    }
  }

  claim is_safe(start, board, site)

  // They're still stalled when they lack each other too.
  prove every absent: Site {
    if later.is_stalled_without(absent, site) {
      later.is_stalled(absent, other => other == site or later.is_stalled_without(other, site))
    }
  }

  is_safe_without(
    later,
    start,
    board,
    site,
    other => other == site or later.is_stalled_without(other, site),
  )
}

// Tiles that are each stalled without the others and a site all wait for that site.
proof fn all_come_after(
  later: Later,
  start: Board,
  board: Board,
  site: Site,
  is_missing: fn(Site) -> Bool,
) {
  require later.describes(start, board)
  require every absent: Site {
    if is_missing(absent) and absent != site { later.is_stalled(absent, is_missing) }
  }

  claim every waiter: Site {
    if later.is_stalled(waiter, is_missing) { always_comes_after(start, board, waiter, site) }
  }

  prove every waiter: Site {
    if later.is_stalled(waiter, is_missing) { always_comes_after(start, board, waiter, site) }
  } by {
    prove every other: Board {
      if other.placed.get(waiter) is some(entry) and follows(start, board, other, entry.step) {
        had(other, site, entry.step - 1)
      }
    } by {
      step = other.placed[waiter].step
      if not had(other, site, step - 1) {
        prove every earlier: Site {
          if had(other, earlier, step - 1) { not is_missing(earlier) }
        } by {
          stays_missing(later, start, board, other, step - 1, is_missing, earlier)
        }

        was_held(later, start, board, other, step, waiter)
      }
    }
  }
}

// As a tile attaches, it never bonds to a neighbor that's stalled without it.
proof fn is_right_at_first(later: Later, start: Board, board: Board, site: Site, hold: Hold) {
  require later.describes(start, board), board.placed.has(site), not start.placed.has(site)
  require every side: Side {
    not hold.prerequisites[Int(side)]
      and hold.bonds[Int(side)] == bond_among(
        board,
        tile_of(board, site),
        site,
        side,
        there => not later.is_stalled_without(there, site),
      )
  }

  claim hold.describes(start, board, site)

  all_come_after(later, start, board, site, other => other == site)
}
