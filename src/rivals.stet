// Searches one order of growth for a site where some other order has a race.
//
// No glue repels, so more neighbors never hurt. An order that strays from a grown board must do so
// for a first time, when all the tiles around it are still the board's. So it's enough to ask, of
// each site, whether a rival sticks there once the board has grown all that it can without it.

part proofs/detours, proofs/rivals

import ./board { Board, admits_only, bond_among, bond_at, carries_on, start_comes_first, sticks }
import ./budget { Budget, largest_charge, widening }
import ./grid { Side, Site }
import ./proofs/orders {
  follows, had, is_all_safe, is_contested, is_safe, more_never_hurts, sticks_alike, stuck, tile_of,
}

// Attaching the board's tiles at these sites, in this order, leaves `site` empty and contested.
pub data Detour { site: Site, order: List<Site> }

// What's known of how a tile attaches, in any order. Each array has an item for each side.
//
// When one tile is found to wait for its neighbor, each of the two records it, since they learn
// different things. The neighbor loses a bond, which may show that it has to wait for a third tile.
// The one that waits gains a prerequisite, since its other bonds may look strong enough without it.
data Hold {
  // A strength that the bond can't exceed. It's 0 toward a neighbor that's known to come after it.
  bonds: [Int; 4],
  // Whether a search found that the neighbor has to be there first.
  prerequisites: [Bool; 4] = [false; 4],
}

// What's known of the tiles that grew after the one that's being searched.
type Later { threshold: Int, holds: Map<Site, Hold> = Map() }

// What came of taking away a site and some later tiles, and growing those again without it.
data Search {
  regrown: List<Site>,  // In order.
  missing: Set<Site>,   // The site, and the tiles that therefore wait for it.
}

// Looks for a detour from the start, among the tiles that the board has added to it.
//
// It goes from the last tile to the first, so that it knows which neighbors wait for each.
pub fn find_detour(start: Board, board: Board) -> Detour? {
  proved require carries_on(start, board)
  claim if result is some(detour) {
    is_detour(start, board, detour.site, detour.order)
  } else {
    is_all_safe(start, board)
  }

  proof start_comes_first(start, board)
  var later = Later { threshold: board.tile_set.threshold }
  var budget = Budget(board.placed.size)
  for at in reverse start.placed.size..board.placed.size {
    invariant budget.overrun <= (board.placed.size - at) * largest_charge
    invariant later.describes(start, board)
    invariant every site: Site {
      later.holds.has(site) == (board.placed.position(site) is some(place) and place >= at)
    }

    invariant every site, _ in later.holds { is_safe(start, board, site) }

    if later.judge(start, board, at, edit budget) is some(way_round) {
      return later.detour(start, board, at, way_round)
    }

    if budget.raise_if_due() { later.search_all(start, board, budget.routine_reach) }
  }

  none
}

// Judges the site at one position on the board. If a rival can come there, this returns the way
// round, which is the later tiles that let it. Otherwise it adds the site's tile to these.
//
// In most designs no rival sticks without the neighbors that wait for the site, and then nothing
// has to be grown again.
fn Later.judge(
  edit self,
  start: Board,
  board: Board,
  at: Size,
  edit budget: Budget,
) -> List<Site>? {
  require at < board.placed.size
  spec judged = board.placed.key_at(at)
  proved require @describes(start, board), not start.placed.has(judged), not @holds.has(judged)
  claim @describes(start, board)
  claim if result is some(way_round) {
    @is_way_round(board, judged, way_round)
  } else {
    is_safe(start, board, judged)
  }

  claim every other: Site {
    @holds.has(other) == ((old @holds).has(other) or (other == judged and result is none))
  }

  claim budget.overrun <= (old budget).overrun + largest_charge

  site = board.placed.key_at(at)
  tile = board.placed.value_at(at).tile
  facing = board.facing_among(site, neighbor => not @finds_stalled_without(neighbor, site))
  var waiting = Set<Site>()
  if budget.searches_every_tile() or board.tile_set.any_sticks(facing, besides: tile) {
    search = @settle(start, board, site, budget.first_reach())
    if search.lets_rival_stick(board, site) { return search.regrown }

    proof is_safe_without(self, start, board, site, other => search.missing.has(other))
    budget.charge(search.regrown.size + search.missing.size)
    waiting = search.missing
  } else {
    proof is_safe_at_once(self, start, board, site)
  }

  hold = Hold { bonds: board.tile_set.bonds(tile, facing) }
  proof is_right_at_first(self, start, board, site, hold)
  @add(start, board, site, hold, waiting)
  none
}

// The tiles that grew before a site, and then a way round it, make a detour.
fn Later.detour(self, start: Board, board: Board, at: Size, way_round: [Site]) -> Detour {
  require start.placed.size <= at < board.placed.size
  proved require carries_on(start, board)
  proved require every site: Site {
    @holds.has(site) == (board.placed.position(site) is some(place) and place > at)
  }

  proved require @is_way_round(board, board.placed.key_at(at), way_round)
  claim is_detour(start, board, result.site, result.order)

  order = board.placed.keys()[start.placed.size..at] + way_round
  proof joins_up(self, start, board, at, way_round, order)
  Detour { site: board.placed.key_at(at), order }
}

// Searches until it's clear whether a rival can come while a site is empty.
//
// A search takes the tiles beyond its reach to be there, which can only help a rival. So this
// starts near, and looks further only while a rival still sticks.
fn Later.settle(self, start: Board, board: Board, site: Site, first_reach: Int) -> Search {
  proved require first_reach > 0
  proved require @describes(start, board), not @holds.has(site), board.placed.has(site)
  claim @are_stalled(site, result.missing)
  claim if has_rival(board, site, result.missing) { @is_way_round(board, site, result.regrown) }

  var reach = first_reach
  loop {
    decreases Int.max_value() - reach

    near = @gather(site, reach)
    spec gathered = near
    has_all = near.size < reach
    search = @regrow(near)
    if not search.lets_rival_stick(board, site) { return search }
    if has_all {
      proof gets_round(self, start, board, site, gathered, search.regrown, search.missing)
      return search
    }

    reach *= widening
  }
}

fn Search.lets_rival_stick(self, board: Board, site: Site) -> Bool {
  proved require board.placed.has(site)
  claim result == has_rival(board, site, @missing)

  facing = board.facing_among(site, neighbor => not @missing.has(neighbor))
  board.tile_set.any_sticks(facing, besides: board.placed[site].tile)
}

// Adds the same tiles again, in the same order, each after a search for those that wait for it.
fn Later.search_all(edit self, start: Board, board: Board, reach: Int) {
  proved require @describes(start, board)
  claim @describes(start, board)
  claim every site: Site { @holds.has(site) == (old @holds).has(site) }

  known = replace(edit @holds, Map())
  for site, hold in known {
    invariant @describes(start, board)
    invariant every other: Site {
      @holds.has(other) == (known.has(other) and not _rest.has(other))
    }

    search = @regrow(@gather(site, reach))
    @add(start, board, site, hold, search.missing)
  }
}

// Adds a tile, and remembers which of its neighbors are among those that wait for it.
fn Later.add(
  edit self,
  start: Board,
  board: Board,
  site: Site,
  take hold: Hold,
  waiting: Set<Site>,
) {
  proved require @describes(start, board), hold.describes(start, board, site)
  proved require @are_stalled(site, waiting)
  claim @describes(start, board)
  claim every other: Site {
    @holds.has(other) == (other == site or (old @holds).has(other))
  }

  proof all_come_after(self, start, board, site, other => waiting.has(other))
  for side in Side.all {
    invariant @describes(start, board) and hold.describes(start, board, site)

    if site.neighbor(side) is some(neighbor) and waiting.has(neighbor) {
      hold.bonds[Int(side)] = 0
      @holds[neighbor].prerequisites[Int(side.opposite())] = true
    }
  }

  @holds[site] = hold
}

// Says whether a later tile is known to be stalled while some of its neighbors are missing, because
// one of those is a prerequisite, or because its other bonds are too weak.
fn Later.finds_stalled(self, site: Site, is_missing: pure fn(Site) -> Bool) -> Bool {
  claim result == @is_stalled(site, is_missing)

  hold = @holds.get(site) else return false
  var strength = i128(0)  // Four strengths may not fit in an Int.
  for side in Side.all {
    neighbor = site.neighbor(side) else continue
    if not is_missing(neighbor) {
      strength += hold.bonds[Int(side)]
    } else if hold.prerequisites[Int(side)] {
      return true
    }
  }

  strength < @threshold
}

// The same, while just one neighbor is missing.
fn Later.finds_stalled_without(self, site: Site, awaited: Site) -> Bool {
  claim result == @is_stalled_without(site, awaited)

  @finds_stalled(site, neighbor => neighbor == awaited)
}

// Returns a site, its later neighbors, and the later tiles that could help those to attach while
// it's empty. No other tile can change what faces it. It takes the nearest first, and stops once it
// has `reach` of them.
fn Later.gather(self, site: Site, reach: Int) -> Set<Site> {
  claim result.has(site) and every other in result { other == site or @holds.has(other) }
  claim result.size >= reach or @is_gathered(site, result)

  var found = Set.of([site] + site.neighbors().filter(neighbor => @holds.has(neighbor)))
  var done = 1
  while done < found.size < reach {
    invariant found.position(site) == 0
    invariant every other in found { other == site or @holds.has(other) }
    invariant every other, _ in @holds {
      if site.touches(other) { found.has(other) }
    }

    invariant every other in found {
      every helper, _ in @holds {
        if found.position(other) is some(at)
            and 0 < at < done
            and not @is_stalled_without(other, site)
            and @is_helper(helper, other) {
          found.has(helper)
        }
      }
    }

    decreases reach - done

    // Nothing can help a neighbor that waits for the site, so the search needn't go past one.
    next = found.key_at(done)
    if not @finds_stalled_without(next, site) {
      found.extend(@helpers(next).filter(helper => @holds.has(helper)))
    }

    done += 1
  }

  found
}

// Returns the neighbors that a later tile might bond to as it attaches.
fn Later.helpers(self, site: Site) -> List<Site> {
  claim every other: Site { result.has(other) == @is_helper(other, site) }

  bonds = @holds[site].bonds
  Side.all.filter_map(side => if bonds[Int(side)] > 0 { site.neighbor(side) } else { none })
}

// Takes these tiles away, and puts back each later one that can attach.
fn Later.regrow(self, take missing: Set<Site>) -> Search {
  claim @is_regrown(old missing, result.regrown, result.missing)
  claim every site in result.missing {
    if @holds.has(site) { @is_stalled(site, other => result.missing.has(other)) }
  }

  var order = List<Site>(), pending = missing.keys()
  while pending.pop() is some(next) {
    invariant @is_regrown(old missing, order, missing)
    invariant every site in missing {
      if @holds.has(site) and not pending.has(site) {
        @is_stalled(site, other => missing.has(other))
      }
    }

    decreases (missing.size, pending.size)

    if missing.has(next)
        and @holds.has(next)
        and not @finds_stalled(next, other => missing.has(other)) {
      missing.swap_remove(next)
      order.push(next)
      pending += next.neighbors()
    }
  }

  Search { regrown: order, missing }
}

// Whether each of a detour's tiles sticks in its turn, and then several types stick at its site.
pub spec fn is_detour(start: Board, board: Board, contested: Site, order: [Site]) -> Bool {
  opaque
  board.placed.has(contested)
    and not start.placed.has(contested)
    and not order.has(contested)
    and order.all_distinct(site => site)
    and (every site in order { board.placed.has(site) and not start.placed.has(site) })
    and (every at, site in order {
      sticks(
        board,
        tile_of(board, site),
        site,
        there => start.placed.has(there) or order[..at].has(there),
      )
    })
    and is_contested(board, contested, there => start.placed.has(there) or order.has(there))
}
