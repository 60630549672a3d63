// Why each detour that the search finds is real.

part of rivals

spec fn Later.is_helper(self, helper: Site, site: Site) -> Bool {
  opaque
  @holds.get(site) is some(hold)
    and any side: Side { hold.bonds[Int(side)] > 0 and site.neighbor(side) == helper }
}

// Whether a set has a site, its later neighbors, and the later helpers of each tile in it that
// isn't stalled without the site.
spec fn Later.is_gathered(self, site: Site, found: Set<Site>) -> Bool {
  found.has(site)
    and (every other in found { other == site or @holds.has(other) })
    and (every other, _ in @holds {
      if site.touches(other) { found.has(other) }
    })
    and every other in found {
      every helper, _ in @holds {
        if other != site and not @is_stalled_without(other, site) and @is_helper(helper, other) {
          found.has(helper)
        }
      }
    }
}

// Whether an order has the tiles that are no longer missing, and each was held in its turn.
spec fn Later.is_regrown(self, before: Set<Site>, order: [Site], missing: Set<Site>) -> Bool {
  (every site: Site {
    missing.has(site) == (before.has(site) and not order.has(site))
  })
    and order.all_distinct(site => site)
    and (every site in order { before.has(site) and @holds.has(site) })
    and every at, site in order {
      not @is_stalled(site, other => before.has(other) and not order[..at].has(other))
    }
}

// Whether these later tiles stick in turn after the site's earlier ones, and let a rival stick.
spec fn Later.is_way_round(self, board: Board, site: Site, order: [Site]) -> Bool {
  opaque
  order.all_distinct(other => other)
    and (every other in order { @holds.has(other) })
    and (every at, other in order {
      sticks(
        board,
        tile_of(board, other),
        other,
        there => @is_earlier(there, site) or order[..at].has(there),
      )
    })
    and any rival: Size {
      rival != tile_of(board, site)
        and sticks(board, rival, site, there => @is_earlier(there, site) or order.has(there))
    }
}

spec fn Later.is_earlier(self, other: Site, site: Site) -> Bool {
  other != site and not @holds.has(other)
}

spec fn has_rival(board: Board, site: Site, missing: Set<Site>) -> Bool {
  any rival: Size {
    rival != tile_of(board, site) and sticks(board, rival, site, there => not missing.has(there))
  }
}

// Regrowing takes the later tiles that weren't gathered to be there, but none of them helps.
proof fn gets_round(
  later: Later,
  start: Board,
  board: Board,
  site: Site,
  gathered: Set<Site>,
  order: [Site],
  missing: Set<Site>,
) {
  require later.describes(start, board), not later.holds.has(site)
  require later.is_gathered(site, gathered), later.is_regrown(gathered, order, missing)
  require has_rival(board, site, missing)
  claim later.is_way_round(board, site, order)

  prove every at, other in order {
    sticks(
      board,
      tile_of(board, other),
      other,
      there => later.is_earlier(there, site) or order[..at].has(there),
    )
  } by {
    bonds_are_real(later, start, board, other)
    prove not later.is_stalled_without(other, site)
    prove every side: Side {
      kept(
        other,
        side,
        later.holds[other].bonds[Int(side)],
        there => gathered.has(there) and not order[..at].has(there),
      )
        <= bond_among(
          board,
          tile_of(board, other),
          other,
          side,
          there => later.is_earlier(there, site) or order[..at].has(there),
        )
    } by {
      if other.neighbor(side) is some(helper) and later.holds[other].bonds[Int(side)] > 0 {
        prove later.is_helper(helper, other)
      }
    }
  }

  prove every rival: Size {
    if sticks(board, rival, site, there => not missing.has(there)) {
      sticks(board, rival, site, there => later.is_earlier(there, site) or order.has(there))
    }
  }
}

// A tile sticks if all those that came before it are there.
proof fn sticks_again(start: Board, board: Board, at: Int, is_there: fn(Site) -> Bool) {
  require carries_on(start, board), start.placed.size <= at < board.placed.size
  require every other: Site {
    if board.placed.position(other) is some(place) and place < at { is_there(other) }
  }

  claim sticks(board, tile_of(board, board.placed.key_at(at)), board.placed.key_at(at), is_there)

  site = board.placed.key_at(at)
  start_comes_first(start, board)
  stuck(start, board, board, site)
  prove every other: Site {
    if had(board, other, board.placed[site].step - 1) { is_there(other) }
  }
}

// The tiles before a site, and then a way round it, make a detour.
proof fn joins_up(
  later: Later,
  start: Board,
  board: Board,
  at: Int,
  regrown: [Site],
  order: [Site],
) {
  require carries_on(start, board), start.placed.size <= at < board.placed.size
  require every site: Site {
    later.holds.has(site) == (board.placed.position(site) is some(place) and place > at)
  }

  require order == board.placed.keys()[start.placed.size..at] + regrown
  require later.is_way_round(board, board.placed.key_at(at), regrown)
  claim is_detour(start, board, board.placed.key_at(at), order)

  given = start.placed.size
  contested = board.placed.key_at(at)
  start_comes_first(start, board)
  prove every turn in 0..at - given { order[turn] == board.placed.key_at(given + turn) }
  prove every turn in 0..=order.size {
    every other: Site {
      if board.placed.position(other) is some(place) and place < min(at, given + turn) {
        start.placed.has(other) or order[..turn].has(other)
      }
    }
  } by {
    if board.placed.position(other) is some(index) and index >= given {
      prove order[index - given] == other
    }
  }

  prove every turn, site in order {
    sticks(
      board,
      tile_of(board, site),
      site,
      there => start.placed.has(there) or order[..turn].has(there),
    )
  } by {
    before = order[..turn]
    if given + turn < at {
      sticks_again(
        start,
        board,
        given + turn,
        there => start.placed.has(there) or before.has(there),
      )
    } else {
      done = regrown[..given + turn - at]
      prove site == regrown[given + turn - at]
      prove every other in done { before.has(other) }
      more_never_hurts(
        board,
        site,
        there => later.is_earlier(there, contested) or done.has(there),
        there => start.placed.has(there) or before.has(there),
      )
    }
  }

  prove order[..order.size] == order
  sticks_again(start, board, at, there => start.placed.has(there) or order.has(there))
  more_never_hurts(
    board,
    contested,
    there => later.is_earlier(there, contested) or regrown.has(there),
    there => start.placed.has(there) or order.has(there),
  )
  prove is_contested(board, contested, there => start.placed.has(there) or order.has(there))
  prove not order.has(contested)
  prove order.all_distinct(site => site)
  prove every site in order { board.placed.has(site) and not start.placed.has(site) }
}
