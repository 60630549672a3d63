// Why a counter's design counts.

part of counter

// Whether a number's bits below a place are all 1, so that adding 1 carries into that place.
spec fn carries(number: Int, place: Int) -> Bool {
  opaque
  number % (1 << max(0, place)) == (1 << max(0, place)) - 1
}

proof fn adding_one(number: Int, place: Int) {
  spec is_in_range = 0 <= number <= Int.max_value() and 0 <= place < max_bits
  claim if is_in_range { carries(number, 0) }
  claim if is_in_range {
    carries(number, place + 1) == (carries(number, place) and has_bit(number, place))
  }

  claim if is_in_range {
    has_bit(number + 1, place) == (has_bit(number, place) != carries(number, place))
  }

  claim if is_in_range and number < (1 << (place + 1)) {
    carries(number, place + 1) == (number == (1 << (place + 1)) - 1)
  }

  claim if is_in_range and place > 0 and carries(number, place) { not carries(number + 1, place) }
}

proof fn last_is_all_ones(bits: Int, place: Int) {
  claim if 0 <= place < bits <= max_bits { has_bit((1 << bits) - 1, place) }
}

// The glue that passes one bit of a number to the row above.
spec fn upward_glue(number: Int, place: Int) -> Str {
  if place == 0 {
    return if has_bit(number, 0) { "units 1" } else { "units 0" }
  }

  if has_bit(number, place) { "1" } else if carries(number, place) { "lowest 0" } else { "0" }
}

spec fn link_glue(place: Int) -> [u8] { "link " + signed_decimal(place) }

spec fn is_start_tile(tile: TileType, bits: Int, start: Int, place: Int) -> Bool {
  tile.name == "start " + signed_decimal(place)
    and tile.label == (if has_bit(start, place) { '1' } else { '0' })
    and tile.north == upward_glue(start, place)
    and tile.south is none
    and (if place > 0 {
      tile.east is some(glue) and glue == link_glue(place - 1)
    } else {
      tile.east is none
    })
    and if place < bits - 1 {
      tile.west is some(glue) and glue == link_glue(place)
    } else {
      tile.west is none
    }
}

// Whether these are the first row's types and then the counting ones, with their glues' strengths.
spec fn has_parts(tiles: [TileType], strengths: Map<Text, Int>, bits: Int, start: Int) -> Bool {
  1 <= bits <= max_bits
    and 0 <= start < (1 << bits)
    and tiles.size == bits + 8
    and (every place in 0..bits { is_start_tile(tiles[place], bits, start, place) })
    and (every place in 0..bits - 1 {
      tiles[place].west is some(glue) and strengths.get(glue) == 2
    })
    and (every at in 0..8 { tiles[bits + at] == counting_tiles[at] })
    and (every at in 0..8 { strengths.get(counting_glues[at].0) == counting_glues[at].1 })
    and every _, strength in strengths { strength >= 0 }
}

spec fn is_counter_design(design: Design, bits: Int, start: Int) -> Bool {
  has_parts(design.tiles, design.strengths, bits, start)
    and design.threshold == 2
    and (every site: Site {
      design.seed.get(site)
        == if site.x == bits - 1 and site.y == 0 { some(design.tiles[0].name) } else { none }
    })
    and design.boundary.south_west == Site(0, 0)
    and design.boundary.north_east.x == bits - 1
    and design.boundary.north_east.y == (1 << bits) - 1 - start
}

// The position in counting_tiles of the tile that adds 1 to a number at a place.
spec fn adder(number: Int, place: Int) -> Int {
  bit = if has_bit(number, place) { 1 } else { 0 }
  if place == 0 {
    bit
  } else if carries(number, place) {
    2 + bit
  } else if carries(number + 1, place) {
    6 + bit
  } else {
    4 + bit
  }
}

// A row comes after the one below it, and spreads both ways from the bit that flips to 1.
spec fn slot_at(site: Site, bits: Int, start: Int) -> Slot? {
  if not (0 <= site.x < bits and 0 <= site.y < (1 << max(0, bits)) - start) { return none }
  place = bits - 1 - site.x
  if site.y == 0 { return Slot { tile: place, rank: place } }
  below = start + site.y - 1
  spread = if carries(below, place) { 64 - place } else { 64 + place }
  Slot { tile: bits + adder(below, place), rank: 128 * site.y + spread }
}

// The glue to the east of a place, in the row that adds 1 to a number.
spec fn row_glue(number: Int, place: Int) -> Str {
  if carries(number, place) {
    "clear"
  } else if carries(number + 1, place) {
    "seek"
  } else {
    "copy"
  }
}

// Whether a tile has the glues and label for adding 1 to a number at a place.
spec fn adds_at(tile: TileType, number: Int, place: Int) -> Bool {
  tile.south == upward_glue(number, place)
    and tile.north == upward_glue(number + 1, place)
    and tile.west == row_glue(number, place + 1)
    and (if place == 0 { tile.east is none } else { tile.east == row_glue(number, place) })
    and tile.label == if has_bit(number + 1, place) { '1' } else { '0' }
}

// What the plan has at a site, in terms of the numbers that the rows show.
spec fn is_as_counted(set: TileSet, bits: Int, start: Int, site: Site) -> Bool {
  slot = slot_at(site, bits, start) else return true
  tile = set.types.get(slot.tile) else return false
  place = bits - 1 - site.x
  if site.y == 0 {
    is_start_tile(tile, bits, start, place)
  } else {
    adds_at(tile, start + site.y - 1, place)
  }
}

proof fn plan_counts(set: TileSet, bits: Int, start: Int, site: Site) {
  require has_parts(set.types, set.strengths, bits, start)
  claim is_as_counted(set, bits, start, site)

  adding_one(start + site.y - 1, bits - 1 - site.x)
  adding_one(start + site.y, bits - 1 - site.x)
}

proof fn neighbors_count(set: TileSet, bits: Int, start: Int, site: Site) {
  require has_parts(set.types, set.strengths, bits, start)
  claim every side: Side {
    if site.neighbor(side) is some(other) { is_as_counted(set, bits, start, other) }
  } by {
    if site.neighbor(side) is some(other) { plan_counts(set, bits, start, other) }
  }
}

proof fn edges_are_sound(set: TileSet, bits: Int, start: Int, site: Site) {
  require has_parts(set.types, set.strengths, bits, start)
  claim edges_match(set, at => slot_at(at, bits, start), site)

  plan_counts(set, bits, start, site)
  neighbors_count(set, bits, start, site)
}

// Whether a site is as a sound plan needs it to be.
spec fn is_settled(set: TileSet, bits: Int, start: Int, site: Site) -> Bool {
  needs_all(set, at => slot_at(at, bits, start), site)
    and ((site.x == bits - 1 and site.y == 0)
      or is_forced(set, at => slot_at(at, bits, start), site))
}

// The structure shows only weak glues, and a site outside it touches at most one of them.
proof fn outside_is_settled(set: TileSet, bits: Int, start: Int, site: Site) {
  require has_parts(set.types, set.strengths, bits, start), set.threshold == 2
  require slot_at(site, bits, start) is none
  claim is_settled(set, bits, start, site)

  neighbors_count(set, bits, start, site)
  last_is_all_ones(bits, bits - 1 - site.x)
  prove every side: Side {
    if offered(set, at => slot_at(at, bits, start), site, side) is some(glue) {
      set.strengths.get(glue) == 1
    }
  } by {
    cases side
  }
}

proof fn first_row_is_settled(set: TileSet, bits: Int, start: Int, site: Site) {
  require has_parts(set.types, set.strengths, bits, start), set.threshold == 2
  require slot_at(site, bits, start) is not none, site.y == 0
  claim is_settled(set, bits, start, site)

  place = bits - 1 - site.x
  prove every side: Side {
    if side != :east or place == 0 {
      earlier_slot(at => slot_at(at, bits, start), site, side) is none
    }
  }

  prove if place > 0 {
    offered(set, at => slot_at(at, bits, start), site, :east) == set.types[place - 1].west
  }
}

// The glues that a site waits for, in the row that adds 1 to a number.
spec fn input(number: Int, place: Int, side: Side) -> Str? {
  match side {
    :north => none
    :east => if carries(number, place) { none } else { row_glue(number, place) }
    :south => upward_glue(number, place)
    :west => if carries(number, place + 1) { "clear" } else { none }
  }
}

spec fn input_total(set: TileSet, tile: TileType, number: Int, place: Int) -> Int {
  set.matching_strength(tile.east, input(number, place, :east))
    + set.matching_strength(tile.south, input(number, place, :south))
    + set.matching_strength(tile.west, input(number, place, :west))
}

// Just one type sticks to those glues, and it has no strength to spare.
proof fn adder_is_forced(set: TileSet, bits: Int, start: Int, number: Int, place: Int) {
  require has_parts(set.types, set.strengths, bits, start)
  require 0 <= number <= Int.max_value(), 0 <= place < bits

  spec planned = set.types[bits + adder(number, place)]
  claim every id, tile in set.types {
    (input_total(set, tile, number, place) >= 2) == (id == bits + adder(number, place))
  }

  claim input_total(set, planned, number, place) == 2
  claim every side: Side {
    if input(number, place, side) is not none {
      set.matching_strength(planned.glue(side), input(number, place, side)) > 0
    }
  }

  adding_one(number, place)
  prove set.strengths.get("0") == 1
    and set.strengths.get("1") == 1
    and set.strengths.get("lowest 0") == 2
    and set.strengths.get("units 0") == 2
    and set.strengths.get("units 1") == 1
  prove set.strengths.get("clear") == 1
    and set.strengths.get("copy") == 1
    and set.strengths.get("seek") == 1
  prove planned == counting_tiles[adder(number, place)]

  // The first row's types match none of these glues.
  prove every id in 0..bits { input_total(set, set.types[id], number, place) == 0 }

  // The other eight are tried one by one.
  prove every kind in 0..8 {
    (input_total(set, counting_tiles[kind], number, place) >= 2) == (kind == adder(number, place))
  } by {
    cases kind
  }
}

proof fn gets_its_input(set: TileSet, bits: Int, start: Int, site: Site, side: Side) {
  require has_parts(set.types, set.strengths, bits, start)
  require slot_at(site, bits, start) is not none, site.y > 0

  spec glue = input(start + site.y - 1, bits - 1 - site.x, side)
  claim offered(set, at => slot_at(at, bits, start), site, side) == glue
  claim if earlier_slot(at => slot_at(at, bits, start), site, side) is some(earlier) {
    glue is not none and earlier.rank < (slot_at(site, bits, start)?.rank else 0)
  }

  if site.neighbor(side) is some(other) { plan_counts(set, bits, start, other) }
}

proof fn later_row_is_settled(set: TileSet, bits: Int, start: Int, site: Site) {
  require has_parts(set.types, set.strengths, bits, start), set.threshold == 2
  require slot_at(site, bits, start) is not none, site.y > 0
  claim is_settled(set, bits, start, site)

  below = start + site.y - 1
  place = bits - 1 - site.x
  adder_is_forced(set, bits, start, below, place)
  gets_its_input(set, bits, start, site, :north)
  gets_its_input(set, bits, start, site, :east)
  gets_its_input(set, bits, start, site, :south)
  gets_its_input(set, bits, start, site, :west)
  prove every tile in set.types {
    offered_total(set, at => slot_at(at, bits, start), site, tile)
      == input_total(set, tile, below, place)
  }
}

proof fn grows_as_planned(design: Design, bits: Int, start: Int, board: Board) {
  require is_counter_design(design, bits, start), board.is_run_of(design)
  claim every site, entry in board.placed { slot_at(site, bits, start)?.tile == entry.tile }
  claim builds(board, design.boundary) and shows_count(board, bits, start)

  set = board.tile_set
  prove has_parts(set.types, set.strengths, bits, start)
  prove every site: Site { is_settled(set, bits, start, site) } by {
    if slot_at(site, bits, start) is none {
      outside_is_settled(set, bits, start, site)
    } else if site.y == 0 {
      first_row_is_settled(set, bits, start, site)
    } else {
      later_row_is_settled(set, bits, start, site)
    }
  }

  prove every site: Site { edges_match(set, at => slot_at(at, bits, start), site) } by {
    edges_are_sound(set, bits, start, site)
  }

  growth_follows(board, at => slot_at(at, bits, start), Site(bits - 1, 0), design.boundary)
  prove every site, _ in board.placed { is_as_counted(set, bits, start, site) } by {
    plan_counts(set, bits, start, site)
  }
}

proof fn runs_agree(design: Design, bits: Int, start: Int) {
  require is_counter_design(design, bits, start)
  claim always_agrees(design)

  prove every one: Board {
    every other: Board {
      if one.is_run_of(design) and other.is_run_of(design) { agree(one, other) }
    }
  } by {
    grows_as_planned(design, bits, start, one)
    grows_as_planned(design, bits, start, other)
  }
}

proof fn is_accepted(design: Design, bits: Int, start: Int) {
  require is_counter_design(design, bits, start)
  claim design.is_valid()

  prove design.seed.has(Site(bits - 1, 0))
}
