// The ways to say that a board grew from another, or from a design. Nothing here runs.
//
// Between two boards, `grew_from` says the least. `keeps_tiles` adds that the earlier tiles have
// the same steps, and `carries_on` adds that the boundary hasn't moved.

part of board

// Whether a board could have grown from the start's tiles, inside whatever boundary it has. It may
// have attached those in another order.
pub spec fn grew_from(start: Board, other: Board) -> Bool {
  identical(other.tile_set, start.tile_set)
    and is_part_of(start, other)
    and every site, entry in other.placed { entry.step > 0 or start.placed.has(site) }
}

pub spec fn is_part_of(part: Board, whole: Board) -> Bool {
  every site, entry in part.placed { whole.placed.get(site)?.tile == entry.tile }
}

// Whether a board still has each earlier tile, with its step, and has gained none as seed.
pub spec fn keeps_tiles(before: Board, after: Board) -> Bool {
  identical(after.tile_set, before.tile_set)
    and (every site, entry in before.placed { after.placed.get(site) == entry })
    and every site, entry in after.placed { entry.step > 0 or before.placed.has(site) }
}

// Whether a board is the start with more tiles after it, in the same boundary.
pub spec fn carries_on(start: Board, board: Board) -> Bool {
  keeps_tiles(start, board) and board.boundary == start.boundary
}

// No two tiles share a step after the seed, so those that a board has gained come last.
pub proof fn start_comes_first(start: Board, board: Board) {
  require carries_on(start, board)
  claim board.placed.size - start.placed.size == board.steps - start.steps
  claim board.steps >= start.steps
  claim every site, entry in board.placed { start.placed.has(site) == (entry.step <= start.steps) }
  claim every at in 0..board.placed.size {
    start.placed.has(board.placed.key_at(at)) == (at < start.placed.size)
  }

  // Each seed is part of the other, so they're the same size.
  seed = start.placed.keys()[..start.placed.size - start.steps]
  same_seed = board.placed.keys()[..board.placed.size - board.steps]
  prove every site: Site { seed.has(site) == (start.placed.get(site)?.step == 0) }
  prove every site: Site { same_seed.has(site) == (board.placed.get(site)?.step == 0) }
  pigeonhole(seed, site => site, same_seed)
  pigeonhole(same_seed, site => site, seed)

  // After the seed, a tile's step gives its position in both.
  prove every at in seed.size..start.placed.size {
    board.placed.position(start.placed.key_at(at)) == at
  }

  prove board.placed.has(start.placed.key_at(start.placed.size - 1))
}

// Whether a board has gained a tile at this site, as its latest step, and no other.
pub spec fn adds_one(before: Board, after: Board, site: Site) -> Bool {
  not before.placed.has(site)
    and after.placed.get(site)?.step == before.steps + 1
    and after.steps == before.steps + 1
    and after.placed.size == before.placed.size + 1
    and every other: Site {
      other == site or after.placed.get(other) == before.placed.get(other)
    }
}

// Whether a board has a design's tiles, rules and seed, though perhaps another boundary.
pub spec fn Board.is_run_of(self, design: Design) -> Bool {
  @tile_set.types == design.tiles
    and @tile_set.strengths == design.strengths
    and @tile_set.threshold == design.threshold
    and (every site, entry in @placed { (entry.step == 0) == design.seed.has(site) })
    and every site, name in design.seed {
      @placed.get(site) is some(entry) and @tile_set.types[entry.tile].name == name
    }
}

// Whether it's a run that hasn't begun: the design's seed alone, in the design's boundary.
pub spec fn Board.is_start_of(self, design: Design) -> Bool {
  @is_run_of(design) and @steps == 0 and @boundary == design.boundary
}

// However an assembly is grown, its board is still a run of its design.
pub proof fn keeps_its_design(design: Design, before: Board, after: Board) {
  require before.is_run_of(design), keeps_tiles(before, after)
  claim after.is_run_of(design)
}
