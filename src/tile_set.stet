// A checked set of tile types, which says which of them would stick among given glues.

import ./design {
  DesignError, TileType, has_distinct_names, has_type, has_valid_glues, is_valid_tile_set,
}
import ./grid { Side }
import ./grips { Glue, Glues, grips_of, is_grip_of, shared_strength, sticks_by_a_grip }

// The glues that a site's neighbors turn toward it, in the order of Side.all. It has none where
// the neighbor is missing or its side is bare.
pub type Facing = [Str?; 4]

// A tile type is identified by its position in `types`.
pub type TileSet {
  pub readonly types: List<TileType>,
  pub readonly strengths: Map<Text, Int>,
  pub readonly threshold: Int,
  by_name: Map<Text, Size>,
  by_grip: GripIndex,
}
  claim @threshold >= 1
  claim has_valid_glues(@types, @strengths)
  claim is_name_index(@by_name, @types)
  claim is_grip_index(@by_grip, @types, @strengths, @threshold)

// The types that have each grip.
type GripIndex = Map<Glues, List<Size>>

pub fn TileSet.new(
  take types: List<TileType>,
  take strengths: Map<Text, Int>,
  threshold: Int,
) -> TileSet {
  claim succeeds == is_valid_tile_set(old types, old strengths, threshold)
  claim if succeeds {
    result.types == old types
      and result.strengths == old strengths
      and result.threshold == threshold
  }

  // With no threshold, tiles would appear in empty space, and not grow from the seed.
  if threshold < 1 { fail DesignError.threshold_too_low(threshold) }
  check_glues(types, strengths)
  by_name = index_names(types)
  by_grip = index_grips(types, strengths, threshold)
  TileSet { types, strengths, threshold, by_name, by_grip }
}

fn check_glues(types: [TileType], strengths: Map<Text, Int>) {
  claim succeeds == has_valid_glues(types, strengths)

  // A glue that repelled could leave a tile in place that no longer holds.
  for glue, strength in strengths {
    if strength < 0 { fail DesignError.negative_strength(glue) }
  }

  // If a missing strength meant 0, a misspelled glue would silently never bond.
  for tile in types {
    for side in Side.all {
      if tile.glue(side) is some(glue) and not strengths.has(glue) {
        fail DesignError.unknown_glue(glue)
      }
    }
  }
}

fn index_names(types: [TileType]) -> Map<Text, Size> {
  claim succeeds == has_distinct_names(types)
  claim if succeeds { is_name_index(result, types) }

  var ids = Map<Text, Size>()
  for id, tile in types {
    invariant is_name_index(ids, types[..id])

    if ids.has(tile.name) { fail DesignError.duplicate_tile(tile.name) }
    ids[tile.name] = id
  }

  ids
}

fn index_grips(types: [TileType], strengths: Map<Text, Int>, threshold: Int) -> GripIndex {
  claim is_grip_index(result, types, strengths, threshold)

  var index = Map<Glues, List<Size>>()
  for id, tile in types {
    invariant is_grip_index(index, types[..id], strengths, threshold)

    grips = grips_of(glues_of(tile, strengths), threshold)
    spec before = index
    for at, grip in grips {
      invariant every key: Glues {
        every other: Size {
          is_filed(index, key, other)
            == (is_filed(before, key, other) or (other == id and grips[..at].has(key)))
        }
      }

      index.get_or_insert(grip, []).push(id)
    }
  }

  index
}

fn glues_of(tile: TileType, strengths: Map<Text, Int>) -> Glues {
  look_up_all([tile.glue(:north), tile.glue(:east), tile.glue(:south), tile.glue(:west)], strengths)
}

fn look_up_all(names: Facing, strengths: Map<Text, Int>) -> Glues {
  [
    look_up(names[0], strengths),
    look_up(names[1], strengths),
    look_up(names[2], strengths),
    look_up(names[3], strengths),
  ]
}

fn look_up(name: Str?, strengths: Map<Text, Int>) -> Glue? {
  number = try strengths.position(try name)
  Glue { number, strength: strengths.value_at(number) }
}

pub fn TileSet.find(self, name: Str) -> Size? {
  claim (result is not none) == has_type(@types, name)
  claim if result is some(id) { id < @types.size }
  claim every id, tile in @types { (result == id) == (tile.name == name) }

  try @by_name.get(name)
}

pub fn TileSet.names_of(self, tiles: [Size]) -> List<Text> {
  claim result.size == tiles.size
  claim every at, tile in tiles { result[at] == @types[tile].name }
  claim every id, tile in @types { result.has(tile.name) == tiles.has(id) }
  claim if is_increasing(tiles) { @is_in_order(result) }

  tiles.map(tile => copy @types[tile].name)
}

// Returns the strength of the bond between two sides, which is 0 if their glues don't match.
pub fn TileSet.bond(self, own: Str?, other: Str?) -> Int {
  claim result == @matching_strength(own, other)

  if own is some(glue) and other == glue { @strengths[glue] } else { 0 }
}

// Returns the strength of the bond that a type would make on each side.
pub fn TileSet.bonds(self, tile: Size, facing: Facing) -> [Int; 4] {
  claim every side: Side {
    result[Int(side)] == @matching_strength(@types[tile].glue(side), facing[Int(side)])
  }

  own = @types[tile]
  [
    @bond(own.glue(:north), facing[0]),
    @bond(own.glue(:east), facing[1]),
    @bond(own.glue(:south), facing[2]),
    @bond(own.glue(:west), facing[3]),
  ]
}

// Returns the types that would stick, in the order in which they were declared.
pub fn TileSet.qualifying(self, facing: Facing) -> List<Size> {
  claim never panics
  claim every id in result { id < @types.size and @reaches_threshold(@types[id], facing) }
  claim every id, tile in @types {
    if @reaches_threshold(tile, facing) { result.has(id) }
  }

  claim is_increasing(result)

  var found = List<Size>()
  grips = @offered_grips(facing)
  for at, grip in grips {
    invariant every id: Size {
      found.has(id) == any done in grips[..at] { is_filed(@by_grip, done, id) }
    }

    if @by_grip.get(grip) is some(ids) { found.extend(ids) }
  }

  found.sort()
  found.dedup()
  found
}

// Says whether some type would stick. Unlike listing them, it takes no longer if many would. The
// type given as `besides` doesn't count, so that a caller can ask whether a tile has a rival.
pub fn TileSet.any_sticks(self, facing: Facing, besides: Size? = none) -> Bool {
  claim result == any id, other in @types { besides != id and @reaches_threshold(other, facing) }

  grips = @offered_grips(facing)
  grips.any(grip => @by_grip.get(grip) is some(ids) and ids.any(id => besides != id))
}

// Returns the grips among the glues that face a site. The types that would stick there are just
// those that are filed under one of them.
fn TileSet.offered_grips(self, facing: Facing) -> List<Glues> {
  spec offered = look_up_all(facing, @strengths)
  claim every id, tile in @types {
    @reaches_threshold(tile, facing) == any grip in result { is_filed(@by_grip, grip, id) }
  } by {
    prove (shared_strength(glues_of(tile, @strengths), offered) >= @threshold)
      == @reaches_threshold(tile, facing)
    sticks_by_a_grip(glues_of(tile, @strengths), offered, @threshold)
  }

  grips_of(look_up_all(facing, @strengths), @threshold)
}

// The rule for sticking, which the package's claims are written in terms of.
pub spec fn TileSet.reaches_threshold(self, tile: TileType, facing: Facing) -> Bool {
  @matching_strength(tile.glue(:north), facing[0])
      + @matching_strength(tile.glue(:east), facing[1])
      + @matching_strength(tile.glue(:south), facing[2])
      + @matching_strength(tile.glue(:west), facing[3])
    >= @threshold
}

pub spec fn TileSet.matching_strength(self, own: Str?, other: Str?) -> Int {
  if own is some(glue) and other == glue { @strengths.get(glue) else 0 } else { 0 }
}

// Whether each name is a type's, and they're in the order of declaration, with none repeated.
pub spec fn TileSet.is_in_order(self, names: [Text]) -> Bool {
  (every name in names { has_type(@types, name) }) and every j in 0..names.size {
    every i in 0..j { (@find(names[i]) else 0) < (@find(names[j]) else 0) }
  }
}

spec fn is_name_index(ids: Map<Text, Size>, types: [TileType]) -> Bool {
  (every name, id in ids { id < types.size and types[id].name == name })
    and every id, tile in types { ids.get(tile.name) == id }
}

spec fn is_grip_index(
  index: GripIndex,
  types: [TileType],
  strengths: Map<Text, Int>,
  threshold: Int,
) -> Bool {
  every grip: Glues {
    every id: Size {
      is_filed(index, grip, id)
        == (id < types.size and is_grip_of(grip, glues_of(types[id], strengths), threshold))
    }
  }
}

spec fn is_filed(index: GripIndex, grip: Glues, id: Size) -> Bool {
  index.get(grip) is some(ids) and ids.has(id)
}

pub spec fn is_increasing(ids: [Size]) -> Bool {
  every j in 0..ids.size {
    every i in 0..j { ids[i] < ids[j] }
  }
}
