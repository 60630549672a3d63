// Cuts a detour down to the evidence that a user can replay.

part proofs/recipe, proofs/spare

import ./board { Board, carries_on, sticks }
import ./grid { Side, Site }
import ./proofs/orders { had, is_contested, more_never_hurts, sticks_alike, tile_of }
import ./rivals { Detour, is_detour }

// Attaching the recipe's tiles by hand, in order, leaves the site empty with a race to be run.
pub data Contest {
  site: Site,
  recipe: List<Attachment>,
  contenders: List<Text>,  // Every type that then qualifies, in the design's order.
}

pub data Attachment { site: Site, tile: Text }

pub fn contest_of(start: Board, board: Board, detour: Detour) -> Contest {
  proved require carries_on(start, board), is_detour(start, board, detour.site, detour.order)
  claim replays_from(start, result) and has_nothing_to_spare(start, result)

  order = trim(start, board, detour)
  filled = Set.of(order)
  facing = board.facing_among(detour.site, there => start.placed.has(there) or filled.has(there))
  contest = Contest {
    site: detour.site,
    recipe: order.map(site => Attachment {
      site,
      tile: board.tile_set.types[board.placed[site].tile].name,
    }),
    contenders: board.tile_set.names_of(board.tile_set.qualifying(facing)),
  }

  proof replays(start, board, order, contest)
  proof spares_nothing(start, board, order, contest)
  contest
}

// A detour that's being cut down.
type Draft {
  contested: Site,
  // When each site that's still in it is reached. The contested one is last.
  turns: Map<Site, Size>,
}

fn Draft.new(detour: Detour) -> Draft {
  proved require detour.order.all_distinct(site => site), not detour.order.has(detour.site)
  claim result.is_cut_from(detour)
  claim every turn, site in detour.order { result.turns.get(site) == turn }

  var turns = Map<Site, Size>.of_pairs([(detour.site, detour.order.size)])
  for turn, site in detour.order { turns[site] = turn }

  Draft { contested: detour.site, turns }
}

// Leaves out each of a detour's tiles that the contest can do without.
//
// One pass from the end is enough. A tile is kept for the sake of a later one, whose place is
// settled by then, and leaving out earlier tiles can only make that need it more.
fn trim(start: Board, board: Board, detour: Detour) -> List<Site> {
  proved require is_detour(start, board, detour.site, detour.order)
  claim is_detour(start, board, detour.site, result)
  claim is_trimmed(start, board, detour.site, result)

  var draft = Draft(detour)
  proof draft_works(start, board, detour, draft)
  for at, site in reverse detour.order {
    invariant draft.is_cut_from(detour)
    invariant every other: Site { draft.works(start, board, other, none) }
    invariant every other, turn in draft.turns {
      if at <= turn < detour.order.size { draft.needs(start, board, other) }
    }

    invariant every turn in 0..at { draft.turns.get(detour.order[turn]) == turn }

    if site.neighbors().all(neighbor => draft.works_without(start, board, neighbor, site)) {
      spec before = draft
      draft.turns.swap_remove(site)
      proof still_works(start, board, before, draft, site)
      proof still_needs(start, board, before, draft, site)
    } else {
      proof is_needed(start, board, draft, site)
    }
  }

  kept = detour.order.filter(site => draft.turns.has(site))
  proof is_still_detour(start, board, detour, draft, kept)
  proof is_all_needed(start, board, draft, kept)
  kept
}

// Says whether a site would still take its tile, or still be contested, if another were left out.
fn Draft.works_without(self, start: Board, board: Board, site: Site, left_out: Site) -> Bool {
  proved require every other, _ in @turns { board.placed.has(other) }
  claim result == @works(start, board, site, left_out)

  turn = @turns.get(site) else return true
  facing = board.facing_among(site, there => there != left_out and @has_filled(start, there, turn))
  set = board.tile_set
  if site == @contested {
    set.qualifying(facing).size >= 2
  } else {
    set.bonds(board.placed[site].tile, facing).sum(bond => i128(bond)) >= set.threshold
  }
}

fn Draft.has_filled(self, start: Board, site: Site, before: Size) -> Bool {
  start.placed.has(site) or (@turns.get(site) is some(turn) and turn < before)
}

// Whether each of the recipe's entries is accepted in its turn, and then the site accepts just the
// contenders, which are at least two, in the design's order.
pub spec fn replays_from(start: Board, contest: Contest) -> Bool {
  opaque
  contest.contenders.size >= 2
    and start.tile_set.is_in_order(contest.contenders)
    and (every at, entry in contest.recipe {
      every other: Board {
        if is_after(start, contest.recipe[..at], other) { takes(other, entry) }
      }
    })
    and every other: Board {
      if is_after(start, contest.recipe, other) {
        every id, tile in other.tile_set.types {
          contest.contenders.has(tile.name) == other.accepts(contest.site, id)
        }
      }
    }
}

// Whether a board has the start's tiles and a recipe's, and no others.
pub spec fn is_after(start: Board, recipe: [Attachment], board: Board) -> Bool {
  opaque
  carries_on(start, board)
    and (every site: Site {
      board.placed.has(site) == (start.placed.has(site) or recipe.any(entry => entry.site == site))
    })
    and every entry in recipe {
      board.placed.get(entry.site) is some(placed)
        and board.tile_set.types[placed.tile].name == entry.tile
    }
}

pub spec fn takes(board: Board, entry: Attachment) -> Bool {
  any id, tile in board.tile_set.types { tile.name == entry.tile and board.accepts(entry.site, id) }
}

pub spec fn has_nothing_to_spare(start: Board, contest: Contest) -> Bool {
  every at in 0..contest.recipe.size { is_missed(start, contest, at) }
}

// Whether leaving out an entry has a later one refused, or leaves the site uncontested.
spec fn is_missed(start: Board, contest: Contest, left_out: Int) -> Bool {
  opaque
  if not (0 <= left_out < contest.recipe.size) { return false }
  shorter = contest.recipe.without(left_out)
  leaves_no_race(start, shorter, contest.site)
    or any at in left_out..shorter.size { is_refused(start, shorter[..at], shorter[at]) }
}

spec fn is_refused(start: Board, recipe: [Attachment], next: Attachment) -> Bool {
  opaque
  every other: Board {
    if is_after(start, recipe, other) { not takes(other, next) }
  }
}

spec fn leaves_no_race(start: Board, recipe: [Attachment], site: Site) -> Bool {
  opaque
  every other: Board {
    every one: Size {
      every two: Size {
        if is_after(start, recipe, other)
            and other.accepts(site, one)
            and other.accepts(site, two) {
          one == two
        }
      }
    }
  }
}
