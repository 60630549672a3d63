// Whether every order of growth builds the same thing.

part of assembly

pub type Verdict = one_ending(Ending) | several_endings(Contest) | undecided

pub data Ending {
  assembly: Assembly,     // It's finished, and carries on from the one that was asked.
  cut_off: List<CutOff>,  // With none, the design stops by itself.
}

// Judges every order of growth from here, and takes the tiles in place as given. It's undecided
// only if some order adds more tiles than the limit. With no limit, a design that never stops by
// itself may fill its boundary, so give one if that may be too large.
pub fn Assembly.verdict(self, limit: Limit? = none) -> Verdict {
  claim never panics
  claim terminates
  claim if result is :one_ending(ending) {
    ending.assembly.is_finished()
      and carries_on(@board, ending.assembly.board)
      and is_only_ending(@board, ending.assembly.board)
      and ending.assembly.are_cut_off(ending.cut_off)
  }

  claim if result is :one_ending(ending) and ending.cut_off.is_empty() {
    stops_by_itself(@board, ending.assembly.board)
  }

  claim if result is :several_endings(contest) {
    replays_from(@board, contest) and has_nothing_to_spare(@board, contest)
  }

  claim if result is :undecided { limit is some(most) and can_outgrow(@board, most) }
  claim if result is :one_ending(ending) and limit is some(most) {
    ending.assembly.tile_count() <= @tile_count() + most
  }

  var trial = copy self
  trial.grow_until_race(limit)
  if find_detour(@board, trial.board) is some(detour) {
    return :several_endings(contest_of(@board, trial.board, detour))
  }

  proof safe_means_no_race(@board, trial.board)
  if not trial.is_finished() { return :undecided }
  proof every_order_ends_alike(@board, trial.board)
  cut_off = trial.cut_off()
  :one_ending(Ending { assembly: trial, cut_off })
}

// Grows until it's finished or reaches the limit. A race settles the verdict, so it stops there
// too.
fn Assembly.grow_until_race(edit self, limit: Limit?) {
  claim carries_on(old @board, @board)
  claim if limit is some(most) { @tile_count() <= (old self).tile_count() + most }
  claim @is_finished()
    or (limit is some(most) and @tile_count() == (old self).tile_count() + most)
    or had_race(old @board, @board)

  given = @tile_count()
  while limit != @tile_count() - given {
    invariant carries_on(old @board, @board)
    decreases @board.boundary.area() - @board.placed.size

    site = @step() else return
    prove not (old @board).placed.has(site)
    proof area_is_enough(@board.boundary, @board.placed.keys())
    if @race_at(site) is not none {
      prove not admits_only(@board, site, tile_of(@board, site))
      return
    }
  }
}
