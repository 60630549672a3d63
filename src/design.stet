// What a user supplies, as plain data, and what can be wrong with it.

import ./grid { Side }

// A kind of tile, of which there's an endless supply. Tiles don't rotate. Each side has the name
// of a glue, or is bare.
pub data TileType {
  name: Text,
  north: Text? = none,
  east: Text? = none,
  south: Text? = none,
  west: Text? = none,
}

pub fn TileType.glue(self, side: Side) -> Str? {
  match side {
    :north => try @north
    :east => try @east
    :south => try @south
    :west => try @west
  }
}

pub type DesignError =
  | threshold_too_low(Int)
  | negative_strength(Text)
  | unknown_glue(Text)
  | duplicate_tile(Text)

pub DesignError is Shown {
  fn text(self) -> Text {
    match self {
      :threshold_too_low(threshold) => "the threshold is {threshold}, but has to be at least 1"
      :negative_strength(glue) => "the glue '{glue}' has a negative strength"
      :unknown_glue(glue) => "the glue '{glue}' has no strength"
      :duplicate_tile(name) => "two tile types are named '{name}'"
    }
  }
}
