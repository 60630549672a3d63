// Why one pass leaves a recipe with nothing to spare.

part of recipe

// Whether some later site wouldn't work without this one.
spec fn Draft.needs(self, start: Board, board: Board, site: Site) -> Bool {
  opaque
  @turns.get(site) is some(own)
    and any other, turn in @turns { turn > own and not @works(start, board, other, site) }
}

spec fn is_trimmed(start: Board, board: Board, contested: Site, order: [Site]) -> Bool {
  opaque
  every left_out, site in order {
    any at in left_out + 1..=order.size {
      not works_in_turn(start, board, contested, order, at, site)
    }
  }
}

// Only a later site can miss a tile.
proof fn is_needed(start: Board, board: Board, draft: Draft, site: Site) {
  require draft.turns.has(site), not start.placed.has(site)
  require every other: Site { draft.works(start, board, other, none) }
  require any other: Site { not draft.works(start, board, other, site) }
  claim draft.needs(start, board, site)

  prove every other, turn in draft.turns {
    if turn <= draft.turns[site] { draft.works(start, board, other, site) }
  } by {
    works_with_more(start, board, draft, none, draft, site, other)
  }
}

// A site that works in one draft works in another that has all the same tiles before it.
proof fn works_with_more(
  start: Board,
  board: Board,
  fewer: Draft,
  absent: Site?,
  more: Draft,
  left_out: Site,
  site: Site,
) {
  require fewer.contested == more.contested,
    fewer.turns.has(site),
    more.turns.get(site) == fewer.turns[site]
  require fewer.works(start, board, site, absent)
  require every there: Site {
    if there != absent and fewer.has_filled(start, there, fewer.turns[site]) {
      there != left_out and more.has_filled(start, there, fewer.turns[site])
    }
  }

  claim more.works(start, board, site, left_out)

  turn = fewer.turns[site]
  more_never_hurts(
    board,
    site,
    there => there != absent and fewer.has_filled(start, there, turn),
    there => there != left_out and more.has_filled(start, there, turn),
  )
}

// Leaving out an earlier tile doesn't help the site that needed a later one.
proof fn still_needs(start: Board, board: Board, before: Draft, after: Draft, left_out: Site) {
  require after.contested == before.contested,
    before.turns.has(left_out),
    not after.turns.has(left_out)
  require every site: Site {
    site == left_out or after.turns.get(site) == before.turns.get(site)
  }

  claim every site, own in before.turns {
    if own > before.turns[left_out] and before.needs(start, board, site) {
      after.needs(start, board, site)
    }
  } by {
    prove every other, turn in before.turns {
      if turn > own and after.works(start, board, other, site) {
        before.works(start, board, other, site)
      }
    } by {
      works_with_more(start, board, after, site, before, site, other)
    }
  }
}

proof fn is_all_needed(start: Board, board: Board, draft: Draft, kept: [Site]) {
  require draft.is_listed_by(kept), every site in kept { draft.needs(start, board, site) }
  claim is_trimmed(start, board, draft.contested, kept)

  prove every left_out, site in kept {
    any at in left_out + 1..=kept.size {
      not works_in_turn(start, board, draft.contested, kept, at, site)
    }
  } by {
    prove every at, other in kept {
      draft.works(start, board, other, site)
        == works_in_turn(start, board, draft.contested, kept, at, site)
    } by {
      works_as_listed(start, board, draft, kept, at, site)
    }

    works_as_listed(start, board, draft, kept, kept.size, site)
    prove draft.needs(start, board, site)
  }
}

// Where an order stops working without one tile, so does a replay.
proof fn breaks_at(
  start: Board,
  board: Board,
  order: [Site],
  contest: Contest,
  left_out: Int,
  at: Int,
) {
  require carries_on(start, board), is_detour(start, board, contest.site, order)
  require spells(board, order, contest.recipe), 0 <= left_out < at <= order.size
  require not works_in_turn(start, board, contest.site, order, at, order[left_out])

  spec shorter = contest.recipe.without(left_out)
  claim if at == order.size {
    leaves_no_race(start, shorter, contest.site)
  } else {
    is_refused(start, shorter[..at - 1], shorter[at - 1])
  }

  site = order.get(at) else contest.site
  absent = order[left_out]
  before = order[..at]
  filled = before.without(left_out)
  done = shorter[..at - 1]
  more_never_hurts(
    board,
    site,
    there => start.placed.has(there) or filled.has(there),
    there => there != absent and (start.placed.has(there) or before.has(there)),
  )
  prove every other: Board {
    every tile: Size {
      if is_after(start, done, other) and other.accepts(site, tile) {
        identical(other.tile_set, board.tile_set)
          and sticks(
            board,
            tile,
            site,
            there => there != absent and (start.placed.has(there) or before.has(there)),
          )
      }
    }
  } by {
    accepts_alike(start, board, filled, done, other, site)
  }

  if at == order.size {
    prove done == shorter
    prove not is_contested(
      board,
      site,
      there => there != absent and (start.placed.has(there) or before.has(there)),
    )
  } else {
    prove shorter[at - 1] == contest.recipe[at]
  }
}

proof fn spares_nothing(start: Board, board: Board, order: [Site], contest: Contest) {
  require carries_on(start, board), is_detour(start, board, contest.site, order)
  require spells(board, order, contest.recipe), is_trimmed(start, board, contest.site, order)
  claim has_nothing_to_spare(start, contest)

  prove every left_out, site in order {
    every at in left_out + 1..=order.size {
      if not works_in_turn(start, board, contest.site, order, at, site) {
        is_missed(start, contest, left_out)
      }
    }
  } by {
    breaks_at(start, board, order, contest, left_out, at)
  }
}
