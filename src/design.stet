// What a user supplies, as plain data, and what can be wrong with it.

import ./grid { Boundary, Side, Site }

// A kind of tile, of which there's an endless supply. Tiles don't rotate. Each side has the name
// of a glue, or is bare.
pub data TileType {
  name: Text,
  north: Text? = none,
  east: Text? = none,
  south: Text? = none,
  west: Text? = none,
  label: Char = '#',  // How the tile is drawn. It has no effect on growth.
}

pub fn TileType.glue(self, side: Side) -> Str? {
  // The other claims rest on this function, so it has one of its own.
  claim result == [@north, @east, @south, @west][Int(side)]

  match side {
    :north => try @north
    :east => try @east
    :south => try @south
    :west => try @west
  }
}

pub data Design {
  tiles: List<TileType>,
  strengths: Map<Text, Int>,  // By glue. Every glue that a tile has needs one.
  threshold: Int,  // The total strength that a tile needs to stick, also called the temperature.
  seed: Map<Site, Text>,  // The tiles that are there at the start, by their types' names.
  boundary: Boundary,
}

pub type DesignError =
  | threshold_too_low(Int)
  | negative_strength(Text)
  | unknown_glue(Text)
  | duplicate_tile(Text)
  | empty_seed
  | unknown_seed_tile(Text)
  | seed_outside_boundary(Site)

pub DesignError is Shown {
  fn text(self) -> Text {
    match self {
      :threshold_too_low(threshold) => "the threshold is {threshold}, but has to be at least 1"
      :negative_strength(glue) => "the glue '{glue}' has a negative strength"
      :unknown_glue(glue) => "the glue '{glue}' has no strength"
      :duplicate_tile(name) => "two tile types are named '{name}'"
      :empty_seed => "the seed has no tiles"
      :unknown_seed_tile(name) => "the seed has a tile '{name}', but no type has that name"
      :seed_outside_boundary(site) => "the seed's tile at {site} is outside the boundary"
    }
  }
}

// Whether a design has none of the faults that it may be refused for.
pub spec fn Design.is_valid(self) -> Bool {
  is_valid_tile_set(@tiles, @strengths, @threshold)
    and not @seed.is_empty()
    and every site, name in @seed { has_type(@tiles, name) and @boundary.contains(site) }
}

// Whether a design really has the fault that an error names.
pub spec fn Design.has_fault(self, error: DesignError) -> Bool {
  match error {
    :empty_seed => @seed.is_empty()
    :unknown_seed_tile(name) => not has_type(@tiles, name) and any _, used in @seed { used == name }
    :seed_outside_boundary(site) => @seed.has(site) and not @boundary.contains(site)
    else => has_tile_set_fault(@tiles, @strengths, @threshold, error)
  }
}

pub spec fn has_tile_set_fault(
  tiles: [TileType],
  strengths: Map<Text, Int>,
  threshold: Int,
  error: DesignError,
) -> Bool {
  match error {
    :threshold_too_low(given) => given == threshold and threshold < 1
    :negative_strength(glue) => strengths.get(glue) is some(strength) and strength < 0
    :unknown_glue(glue) => not strengths.has(glue) and any tile in tiles {
      any side: Side { tile.glue(side) == glue }
    }
    :duplicate_tile(name) => any j in 0..tiles.size {
      tiles[j].name == name and has_type(tiles[..j], name)
    }
    :empty_seed | :unknown_seed_tile(_) | :seed_outside_boundary(_) => false
  }
}

pub spec fn is_valid_tile_set(
  tiles: [TileType],
  strengths: Map<Text, Int>,
  threshold: Int,
) -> Bool {
  threshold >= 1 and has_valid_glues(tiles, strengths) and has_distinct_names(tiles)
}

pub spec fn has_valid_glues(tiles: [TileType], strengths: Map<Text, Int>) -> Bool {
  (every _, strength in strengths { strength >= 0 }) and every tile in tiles {
    every side: Side {
      if tile.glue(side) is some(glue) { strengths.has(glue) }
    }
  }
}

pub spec fn has_distinct_names(tiles: [TileType]) -> Bool {
  every j in 0..tiles.size {
    every i in 0..j { tiles[i].name != tiles[j].name }
  }
}

pub spec fn has_type(tiles: [TileType], name: Str) -> Bool {
  any tile in tiles { tile.name == name }
}
