// What a user supplies, as plain data, and what can be wrong with it.

import ./grid { Boundary, Side, Site }

// A kind of tile, of which there's an endless supply. Tiles don't rotate. Each side has the name
// of a glue, or is bare.
pub data TileType {
  name: Text,
  north: Text? = none,
  east: Text? = none,
  south: Text? = none,
  west: Text? = none,
  label: Char = '#',  // How the tile is drawn. It has no effect on growth.
}

pub fn TileType.glue(self, side: Side) -> Str? {
  match side {
    :north => try @north
    :east => try @east
    :south => try @south
    :west => try @west
  }
}

pub data Design {
  tiles: List<TileType>,
  strengths: Map<Text, Int>,  // By glue. Every glue that a tile has needs one.
  threshold: Int,  // The total strength that a tile needs to stick, also called the temperature.
  seed: Map<Site, Text>,  // The tiles that are there at the start, by their types' names.
  boundary: Boundary,
}

pub type DesignError =
  | threshold_too_low(Int)
  | negative_strength(Text)
  | unknown_glue(Text)
  | duplicate_tile(Text)
  | empty_seed
  | unknown_seed_tile(Text)
  | seed_outside_boundary(Site)

pub DesignError is Shown {
  fn text(self) -> Text {
    match self {
      :threshold_too_low(threshold) => "the threshold is {threshold}, but has to be at least 1"
      :negative_strength(glue) => "the glue '{glue}' has a negative strength"
      :unknown_glue(glue) => "the glue '{glue}' has no strength"
      :duplicate_tile(name) => "two tile types are named '{name}'"
      :empty_seed => "the seed has no tiles"
      :unknown_seed_tile(name) => "the seed has a tile '{name}', but no type has that name"
      :seed_outside_boundary(site) => "the seed's tile at {site} is outside the boundary"
    }
  }
}
