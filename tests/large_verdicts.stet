// Judges about a million tiles of each pattern, which would take hours if a verdict's time went by
// the square of the tiles.

import tiles { Assembly, Design }
import ./designs {
  baited_rectangle, bonded_hooks, hooks, rectangle_with_decoy, sierpinski, with_post,
}

fn check(design: Design, expected: Str) {
  found = match Assembly(design).verdict() {
    :one_ending(ending) => "{ending.assembly.tile_count()} tiles, {ending.cut_off.size} cut off"
    :several_endings(contest) => "a race for {contest.site} after {contest.recipe.size} tiles"
    :undecided => "undecided"
  }

  if found != expected { panic("expected {expected}, but found {found}") }
}

fn main() {
  check(with_post(sierpinski(1000, 1000), "0"), "1000001 tiles, 0 cut off")
  check(with_post(rectangle_with_decoy(1000, 1000), "fill"), "1000001 tiles, 0 cut off")
  check(baited_rectangle(1000, post_glue: "fill"), "a race for (0, 999) after 999998 tiles")
  check(hooks(300_000), "900000 tiles, 4 cut off")
  check(bonded_hooks(300_000), "900000 tiles, 4 cut off")
}
