// A checked set of tile types, which says which of them would stick among given glues.

import ./design {
  DesignError, TileType, has_distinct_names, has_type, has_valid_glues, is_valid_tile_set,
}
import ./grid { Side }

// The glues that a site's neighbors turn toward it, in the order of Side.all. It has none where
// the neighbor is missing or its side is bare.
pub type Facing = [Str?; 4]

// A tile type is identified by its position in `types`.
pub type TileSet {
  pub readonly types: List<TileType>,
  pub readonly strengths: Map<Text, Int>,
  pub readonly threshold: Int,
  by_name: Map<Text, Size>,
  by_glue: [GlueIndex; 4],
}
  claim @threshold >= 1
  claim has_valid_glues(@types, @strengths)
  claim is_name_index(@by_name, @types)
  claim every side: Side { is_index(@by_glue[Int(side)], @types, side) }

// For one side, the types that have each glue there.
type GlueIndex = Map<Text, List<Size>>

pub fn TileSet.new(
  take types: List<TileType>,
  take strengths: Map<Text, Int>,
  threshold: Int,
) -> TileSet {
  claim succeeds == is_valid_tile_set(old types, old strengths, threshold)
  claim if succeeds {
    result.types == old types
      and result.strengths == old strengths
      and result.threshold == threshold
  }

  // With no threshold, tiles would appear in empty space, and not grow from the seed.
  if threshold < 1 { fail DesignError.threshold_too_low(threshold) }
  check_glues(types, strengths)
  by_name = index_names(types)
  by_glue = [
    index_glues(types, :north),
    index_glues(types, :east),
    index_glues(types, :south),
    index_glues(types, :west),
  ]

  TileSet { types, strengths, threshold, by_name, by_glue }
}

fn check_glues(types: [TileType], strengths: Map<Text, Int>) {
  claim succeeds == has_valid_glues(types, strengths)

  // A glue that repelled could leave a tile in place that no longer holds.
  for glue, strength in strengths {
    if strength < 0 { fail DesignError.negative_strength(glue) }
  }

  // If a missing strength meant 0, a misspelled glue would silently never bond.
  for tile in types {
    for side in Side.all {
      if tile.glue(side) is some(glue) and not strengths.has(glue) {
        fail DesignError.unknown_glue(glue)
      }
    }
  }
}

fn index_names(types: [TileType]) -> Map<Text, Size> {
  claim succeeds == has_distinct_names(types)
  claim if succeeds { is_name_index(result, types) }

  var ids = Map<Text, Size>()
  for id, tile in types {
    invariant is_name_index(ids, types[..id])

    if ids.has(tile.name) { fail DesignError.duplicate_tile(tile.name) }
    ids[tile.name] = id
  }

  ids
}

fn index_glues(types: [TileType], side: Side) -> GlueIndex {
  claim is_index(result, types, side)

  var index = Map<Text, List<Size>>()
  for id, tile in types {
    invariant is_index(index, types[..id], side)

    if tile.glue(side) is some(glue) { index.get_or_insert(glue, []).push(id) }
  }

  index
}

pub fn TileSet.find(self, name: Str) -> Size? {
  claim (result is not none) == has_type(@types, name)
  claim if result is some(id) { id < @types.size }
  claim every id, tile in @types { (result == id) == (tile.name == name) }

  try @by_name.get(name)
}

// Returns the strength of the bond between two sides, which is 0 if their glues don't match.
pub fn TileSet.bond(self, own: Str?, other: Str?) -> Int {
  claim result == @matching_strength(own, other)

  if own is some(glue) and other == glue { @strengths[glue] } else { 0 }
}

fn TileSet.sticks(self, tile: TileType, facing: Facing) -> Bool {
  claim result == @reaches_threshold(tile, facing)

  // Four strengths may not fit in an Int.
  Side.all.sum(side => i128(@bond(tile.glue(side), facing[Int(side)]))) >= @threshold
}

// Returns the types that would stick, in the order in which they were declared.
pub fn TileSet.qualifying(self, facing: Facing) -> List<Size> {
  claim never panics
  claim every id in result { id < @types.size and @reaches_threshold(@types[id], facing) }
  claim every id, tile in @types {
    if @reaches_threshold(tile, facing) { result.has(id) }
  }

  claim is_increasing(result)

  // A tile needs at least one bond, so only those that match some side are worth trying.
  @matching_somewhere(facing).filter(id => @sticks(@types[id], facing))
}

fn TileSet.matching_somewhere(self, facing: Facing) -> List<Size> {
  claim every id in result { id < @types.size }
  claim every id, tile in @types {
    if matches_before(tile, facing, 4) { result.has(id) }
  }

  claim is_increasing(result)

  var found = List<Size>()
  for at, index in @by_glue {
    invariant every id in found { id < @types.size }
    invariant every id, tile in @types {
      if matches_before(tile, facing, at) { found.has(id) }
    }

    if facing[at] is some(glue) and index.get(glue) is some(ids) { found.extend(ids) }
  }

  found.sort()
  found.dedup()
  found
}

// The rule for sticking, which the package's claims are written in terms of.
pub spec fn TileSet.reaches_threshold(self, tile: TileType, facing: Facing) -> Bool {
  @matching_strength(tile.glue(:north), facing[0])
      + @matching_strength(tile.glue(:east), facing[1])
      + @matching_strength(tile.glue(:south), facing[2])
      + @matching_strength(tile.glue(:west), facing[3])
    >= @threshold
}

pub spec fn TileSet.matching_strength(self, own: Str?, other: Str?) -> Int {
  if own is some(glue) and other == glue { @strengths.get(glue) else 0 } else { 0 }
}

// Whether each name is a type's, and they're in the order of declaration, with none repeated.
pub spec fn TileSet.is_in_order(self, names: [Text]) -> Bool {
  (every name in names { has_type(@types, name) }) and every j in 0..names.size {
    every i in 0..j { (@find(names[i]) else 0) < (@find(names[j]) else 0) }
  }
}

spec fn is_name_index(ids: Map<Text, Size>, types: [TileType]) -> Bool {
  (every name, id in ids { id < types.size and types[id].name == name })
    and every id, tile in types { ids.get(tile.name) == id }
}

spec fn is_index(index: GlueIndex, types: [TileType], side: Side) -> Bool {
  (every _, ids in index {
    every id in ids { id < types.size }
  })
    and every id, tile in types {
      if tile.glue(side) is some(glue) { index.get(glue) is some(ids) and ids.has(id) }
    }
}

// Whether a tile matches on any of the first few sides.
spec fn matches_before(tile: TileType, facing: Facing, sides: Int) -> Bool {
  (sides > 0 and facing[0] is not none and tile.glue(:north) == facing[0])
    or (sides > 1 and facing[1] is not none and tile.glue(:east) == facing[1])
    or (sides > 2 and facing[2] is not none and tile.glue(:south) == facing[2])
    or (sides > 3 and facing[3] is not none and tile.glue(:west) == facing[3])
}

pub spec fn is_increasing(ids: [Size]) -> Bool {
  every j in 0..ids.size {
    every i in 0..j { ids[i] < ids[j] }
  }
}
