// Cuts a detour down to the evidence that a user can replay.

import ./board { Board }
import ./grid { Site }
import ./rivals { Detour }
import ./tile_set { Facing }

// Attaching the recipe's tiles by hand, in order, leaves the site empty with a race to be run.
pub data Contest {
  site: Site,
  recipe: List<Attachment>,
  contenders: List<Text>,  // Every type that then qualifies, in the design's order.
}

pub data Attachment { site: Site, tile: Text }

// A recipe that's being cut down. It carries on from the board's first `given` tiles.
type Draft {
  given: Size,
  contested: Site,
  // When each site that's still in it is reached. The contested one is last.
  turns: Map<Site, Size>,
}

// Leaves out each of a detour's tiles that the contest can do without.
//
// One pass from the end is enough. A tile is kept for the sake of a later one, whose place is
// settled by then, and leaving out earlier tiles can only make that need it more.
pub fn contest_of(board: Board, given: Size, detour: Detour) -> Contest {
  var draft = Draft { given, contested: detour.site, turns: Map() }
  for turn, site in detour.order { draft.turns[site] = turn }
  draft.turns[detour.site] = detour.order.size

  for site in reverse detour.order {
    if site.neighbors().all(neighbor => draft.works_at(board, neighbor, without: site)) {
      draft.turns.swap_remove(site)
    }
  }

  types = board.tile_set.types
  kept = detour.order.filter(site => draft.turns.has(site))
  contenders = board.tile_set.qualifying(draft.facing(board, detour.site))
  Contest {
    site: detour.site,
    recipe: kept.map(site => Attachment { site, tile: types[board.placed[site].tile].name }),
    contenders: contenders.map(tile => copy types[tile].name),
  }
}

// Says whether a site would still take its tile in its turn, or still be contested.
fn Draft.works_at(self, board: Board, site: Site, without: Site? = none) -> Bool {
  if not @turns.has(site) { return true }
  facing = @facing(board, site, without)
  if site == @contested {
    board.tile_set.qualifying(facing).size >= 2
  } else {
    board.tile_set.bonds(board.placed[site].tile, facing).sum(bond => i128(bond))
      >= board.tile_set.threshold
  }
}

// Returns the glues that face a site when its turn comes.
fn Draft.facing(self, board: Board, site: Site, without: Site? = none) -> Facing {
  turn = @turns[site]
  board.facing_among(site, neighbor => neighbor != without and @is_filled(board, neighbor, turn))
}

fn Draft.is_filled(self, board: Board, site: Site, before: Size) -> Bool {
  (board.placed.position(site) is some(at) and at < @given)
    or (@turns.get(site) is some(turn) and turn < before)
}
