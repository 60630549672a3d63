// Why the search misses no contest.

part of rivals

spec fn Later.is_weak(self, site: Site, is_missing: fn(Site) -> Bool) -> Bool {
  @bonds.get(site) is some(bonds)
    and kept(site, :north, bonds[0], is_missing)
        + kept(site, :east, bonds[1], is_missing)
        + kept(site, :south, bonds[2], is_missing)
        + kept(site, :west, bonds[3], is_missing)
      < @threshold
}

spec fn kept(site: Site, side: Side, bond: Int, is_missing: fn(Site) -> Bool) -> Int {
  if site.neighbor(side) is some(neighbor) and not is_missing(neighbor) { bond } else { 0 }
}

spec fn Later.needs(self, site: Site, awaited: Site) -> Bool {
  @is_weak(site, neighbor => neighbor == awaited)
}

// Whether each bond is the board's own, or is 0 toward a neighbor that needs the tile.
spec fn Later.describes(self, start: Board, board: Board) -> Bool {
  opaque
  @threshold == board.tile_set.threshold and every site, bonds in @bonds {
    board.placed.has(site)
      and not start.placed.has(site)
      and @is_bound(board, site, :north, bonds[0])
      and @is_bound(board, site, :east, bonds[1])
      and @is_bound(board, site, :south, bonds[2])
      and @is_bound(board, site, :west, bonds[3])
  }
}

spec fn Later.is_bound(self, board: Board, site: Site, side: Side, bond: Int) -> Bool {
  opaque
  bond == bond_at(board, tile_of(board, site), site, side)
    or (bond == 0 and site.neighbor(side) is some(neighbor) and @needs(neighbor, site))
}

// By induction on the step: a neighbor that needs this tile didn't come before it, so the tile made
// only the bonds that are on record.
proof fn was_held(later: Later, start: Board, board: Board, other: Board, step: Int, site: Site) {
  require later.describes(start, board), follows(start, board, other, step), had(other, site, step)
  decreases other.placed[site].step
  claim not later.is_weak(site, absent => not had(other, absent, other.placed[site].step - 1))

  before = other.placed[site].step - 1
  if later.bonds.get(site) is some(bonds) {
    prove every side: Side {
      if site.neighbor(side) is some(neighbor) and had(other, neighbor, before) {
        bonds[Int(side)] == bond_at(board, tile_of(board, site), site, side)
      }
    } by {
      if site.neighbor(side) is some(earlier) {
        was_held(later, start, board, other, step, earlier)
        bonds_are_real(later, start, board, earlier)
        prove not later.needs(earlier, site)
      }

      prove later.is_bound(board, site, side, bonds[Int(side)])
    }

    stuck(start, board, other, site)
  }
}

proof fn bonds_are_real(later: Later, start: Board, board: Board, site: Site) {
  require later.describes(start, board)
  claim later.threshold == board.tile_set.threshold
  claim if later.bonds.get(site) is some(bonds) {
    board.placed.has(site)
      and not start.placed.has(site)
      and 0 <= bonds[0] <= bond_at(board, tile_of(board, site), site, :north)
      and 0 <= bonds[1] <= bond_at(board, tile_of(board, site), site, :east)
      and 0 <= bonds[2] <= bond_at(board, tile_of(board, site), site, :south)
      and 0 <= bonds[3] <= bond_at(board, tile_of(board, site), site, :west)
  }
}

// By induction on the step: if each of some tiles is too weak without the others and an empty site,
// then none of them can be the first to attach.
proof fn stays_missing(
  later: Later,
  start: Board,
  board: Board,
  other: Board,
  step: Int,
  is_missing: fn(Site) -> Bool,
  site: Site,
) {
  require later.describes(start, board), follows(start, board, other, step)
  require every absent: Site {
    if is_missing(absent) and had(other, absent, step) { later.is_weak(absent, is_missing) }
  }

  require had(other, site, step)
  decreases other.placed[site].step
  claim not is_missing(site)

  prove every earlier: Site {
    if had(other, earlier, other.placed[site].step - 1) { not is_missing(earlier) }
  } by {
    stays_missing(later, start, board, other, step, is_missing, earlier)
  }

  was_held(later, start, board, other, step, site)
  bonds_are_real(later, start, board, site)
}

// A site is safe if no rival sticks without some tiles that can't attach while it's empty.
proof fn is_safe_without(
  later: Later,
  start: Board,
  board: Board,
  site: Site,
  is_missing: fn(Site) -> Bool,
) {
  require later.describes(start, board), not start.placed.has(site)
  require every absent: Site {
    if is_missing(absent) and absent != site { later.is_weak(absent, is_missing) }
  }

  require every tile: Size {
    if sticks(board, tile, site, there => not is_missing(there)) { tile == tile_of(board, site) }
  }

  claim is_safe(start, board, site)

  prove every other: Board {
    if other.placed.get(site) is some(entry) and follows(start, board, other, entry.step - 1) {
      admits_only(other, site, tile_of(board, site))
    }
  } by {
    own = other.placed[site]
    prove every earlier: Site {
      if had(other, earlier, own.step - 1) { not is_missing(earlier) }
    } by {
      stays_missing(later, start, board, other, own.step - 1, is_missing, earlier)
    }

    prove every id, tile in other.tile_set.types {
      if other.tile_set.reaches_threshold(tile, other.faced(site)) {
        sticks(board, id, site, there => not is_missing(there))
      }
    } by {
      sticks_alike(board, other, own.step - 1, site, id)
    }
  }
}

// The tiles that need a site can't attach while it's empty.
proof fn is_safe_at_once(later: Later, start: Board, board: Board, site: Site) {
  require later.describes(start, board), not start.placed.has(site)
  require every tile: Size {
    if sticks(board, tile, site, there => not later.needs(there, site)) {
      tile == tile_of(board, site)
    }
  }

  claim is_safe(start, board, site)

  // They're no stronger when they lack each other too.
  prove every absent: Site {
    if later.needs(absent, site) {
      later.is_weak(absent, other => other == site or later.needs(other, site))
    }
  } by {
    bonds_are_real(later, start, board, absent)
  }

  is_safe_without(later, start, board, site, other => other == site or later.needs(other, site))
}

// A neighbor that needed a tile still does when another tile's bonds are recorded.
proof fn still_describes(before: Later, after: Later, start: Board, board: Board, site: Site) {
  require before.describes(start, board), after.threshold == before.threshold
  require board.placed.has(site), not start.placed.has(site), not before.bonds.has(site)
  require every other: Site {
    other == site or after.bonds.get(other) == before.bonds.get(other)
  }

  require after.bonds.has(site),
    every side: Side {
      after.bonds[site][Int(side)] == bond_among(
        board,
        tile_of(board, site),
        site,
        side,
        there => not before.needs(there, site),
      )
    }

  claim after.describes(start, board)

  prove every other, bonds in after.bonds {
    every side: Side { after.is_bound(board, other, side, bonds[Int(side)]) }
  } by {
    prove other == site or before.is_bound(board, other, side, bonds[Int(side)])
    if other.neighbor(side) is some(neighbor) and before.needs(neighbor, other) {
      prove after.needs(neighbor, other)
    }
  }
}
