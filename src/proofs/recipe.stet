// Why a recipe still works when it's been cut down.

part of recipe

// Whether each of a draft's sites has the turn that it had in the detour.
spec fn Draft.is_cut_from(self, detour: Detour) -> Bool {
  @contested == detour.site
    and @turns.get(detour.site) == detour.order.size
    and every site, turn in @turns { site == detour.site or detour.order.get(turn) == site }
}

spec fn Draft.works(self, start: Board, board: Board, site: Site, left_out: Site?) -> Bool {
  opaque
  turn = @turns.get(site) else return true
  if site == @contested {
    is_contested(board, site, there => there != left_out and @has_filled(start, there, turn))
  } else {
    sticks(
      board,
      tile_of(board, site),
      site,
      there => there != left_out and @has_filled(start, there, turn),
    )
  }
}

// Whether a list has a draft's sites in their turns, apart from the contested one.
spec fn Draft.is_listed_by(self, order: [Site]) -> Bool {
  @turns.has(@contested)
    and (every site: Site { order.has(site) == (@turns.has(site) and site != @contested) })
    and (every site in order { @turns[site] < @turns[@contested] })
    and every j in 0..order.size {
      every i in 0..j { @turns[order[i]] < @turns[order[j]] }
    }
}

// A draft and its list have the same tiles before each site, so one works where the other does.
proof fn works_as_listed(
  start: Board,
  board: Board,
  draft: Draft,
  order: [Site],
  at: Int,
  left_out: Site?,
) {
  require draft.is_listed_by(order), 0 <= at <= order.size
  claim draft.works(start, board, order.get(at) else draft.contested, left_out)
    == works_in_turn(start, board, draft.contested, order, at, left_out)

  site = order.get(at) else draft.contested
  turn = draft.turns[site]
  before = order[..at]
  prove every there: Site {
    draft.has_filled(start, there, turn) == (start.placed.has(there) or before.has(there))
  }

  prove every tile: Int {
    sticks(board, tile, site, there => there != left_out and draft.has_filled(start, there, turn))
      == sticks(
        board,
        tile,
        site,
        there => there != left_out and (start.placed.has(there) or before.has(there)),
      )
  }
}

// Whether an order's tile at this position sticks or, past the last, the site is contested.
spec fn works_in_turn(
  start: Board,
  board: Board,
  contested: Site,
  order: [Site],
  at: Int,
  left_out: Site?,
) -> Bool {
  opaque
  if not (0 <= at <= order.size) { return true }
  before = order[..at]
  if order.get(at) is some(site) {
    sticks(
      board,
      tile_of(board, site),
      site,
      there => there != left_out and (start.placed.has(there) or before.has(there)),
    )
  } else {
    is_contested(
      board,
      contested,
      there => there != left_out and (start.placed.has(there) or before.has(there)),
    )
  }
}

proof fn draft_works(start: Board, board: Board, detour: Detour, draft: Draft) {
  require is_detour(start, board, detour.site, detour.order), draft.is_cut_from(detour)
  require every site in detour.order { draft.turns.has(site) }
  claim every site: Site { draft.works(start, board, site, none) } by {
    if draft.turns.get(site) is some(turn) {
      works_as_listed(start, board, draft, detour.order, turn, none)
      prove works_in_turn(start, board, detour.site, detour.order, turn, none)
    }
  }

  prove every turn, site in detour.order { draft.turns.get(site) == turn }
  prove draft.is_listed_by(detour.order)
}

// Leaving a tile out changes nothing for a site that it doesn't touch.
proof fn still_works(start: Board, board: Board, before: Draft, after: Draft, left_out: Site) {
  require after.contested == before.contested,
    not start.placed.has(left_out),
    not after.turns.has(left_out)
  require every site: Site {
    site == left_out or after.turns.get(site) == before.turns.get(site)
  }

  require every site: Site { before.works(start, board, site, none) }
  require every site: Site {
    if left_out.touches(site) { before.works(start, board, site, left_out) }
  }

  claim every site: Site { after.works(start, board, site, none) } by {
    if after.turns.get(site) is some(turn) {
      absent: Site? = if left_out.touches(site) { left_out } else { none }
      prove before.works(start, board, site, absent)
      prove every tile: Int {
        sticks(
          board,
          tile,
          site,
          there => there != absent and before.has_filled(start, there, turn),
        ) == sticks(board, tile, site, there => after.has_filled(start, there, turn))
      }
    }
  }
}

proof fn is_still_detour(start: Board, board: Board, detour: Detour, draft: Draft, kept: [Site]) {
  require is_detour(start, board, detour.site, detour.order), draft.is_cut_from(detour)
  require every site: Site { draft.works(start, board, site, none) }
  require kept == detour.order.filter(site => draft.turns.has(site))
  claim draft.is_listed_by(kept) and is_detour(start, board, detour.site, kept)

  prove every turn, site in detour.order {
    if draft.turns.has(site) { draft.turns[site] == turn }
  }

  prove draft.is_listed_by(kept)
  prove every at, site in kept {
    sticks(
      board,
      tile_of(board, site),
      site,
      there => start.placed.has(there) or kept[..at].has(there),
    )
  } by {
    works_as_listed(start, board, draft, kept, at, none)
  }

  works_as_listed(start, board, draft, kept, kept.size, none)
  prove is_contested(board, detour.site, there => start.placed.has(there) or kept.has(there))
}

// Whether a recipe has the board's tiles at just these sites, in this order.
spec fn spells(board: Board, order: [Site], recipe: [Attachment]) -> Bool {
  recipe.size == order.size and every at, entry in recipe {
    entry.site == order[at]
      and board.placed.get(entry.site) is some(placed)
      and board.tile_set.types[placed.tile].name == entry.tile
  }
}

// Once a recipe has been replayed, a site accepts the types that stick among its tiles.
proof fn accepts_alike(
  start: Board,
  board: Board,
  order: [Site],
  recipe: [Attachment],
  other: Board,
  site: Site,
) {
  require carries_on(start, board), spells(board, order, recipe), is_after(start, recipe, other)
  require board.placed.has(site), not start.placed.has(site), not order.has(site)
  claim identical(other.tile_set, board.tile_set)
  claim every tile: Size {
    other.accepts(site, tile)
      == sticks(board, tile, site, there => start.placed.has(there) or order.has(there))
  } by {
    if tile < board.tile_set.types.size { sticks_alike(board, other, other.steps, site, tile) }
  }

  prove every there: Site {
    had(other, there, other.steps) == (start.placed.has(there) or order.has(there))
  }

  prove every at, there in order { tile_of(other, there) == tile_of(board, there) } by {
    prove recipe[at].site == there
  }

  prove every there, _ in other.placed { tile_of(other, there) == tile_of(board, there) }
}

proof fn replays(start: Board, board: Board, order: [Site], contest: Contest) {
  require carries_on(start, board), is_detour(start, board, contest.site, order)
  require spells(board, order, contest.recipe), board.tile_set.is_in_order(contest.contenders)
  require every id, tile in board.tile_set.types {
    contest.contenders.has(tile.name)
      == sticks(board, id, contest.site, there => start.placed.has(there) or order.has(there))
  }

  claim replays_from(start, contest)

  prove every at, entry in contest.recipe {
    every other: Board {
      if is_after(start, contest.recipe[..at], other) { takes(other, entry) }
    }
  } by {
    accepts_alike(start, board, order[..at], contest.recipe[..at], other, entry.site)
    prove other.accepts(entry.site, board.placed[entry.site].tile)
  }

  prove every other: Board {
    if is_after(start, contest.recipe, other) {
      every id, tile in other.tile_set.types {
        contest.contenders.has(tile.name) == other.accepts(contest.site, id)
      }
    }
  } by {
    accepts_alike(start, board, order, contest.recipe, other, contest.site)
  }

  prove contest.contenders.size >= 2
}
