// A tile set that counts in binary, one row for each number.
//
// Adding 1 flips a number's lowest 0, clears the 1s to its east, and copies the bits to its west.
// So each row marks its lowest 0 with a strong glue, where the next row starts and then spreads
// both ways by cooperation. A row of 1s has no such mark, which ends the count.

part proofs/counter

import ./board { Board }
import ./design { Design, TileType }
import ./grid { Boundary, Side, Site }
import ./proofs/plan {
  Slot, agree, always_agrees, builds, earlier_slot, edges_match, growth_follows, is_forced,
  needs_all, offered, offered_total,
}
import ./tile_set { TileSet }

// With more bits, the last number wouldn't fit in an Int, and nor might its row's y.
const max_bits = 63

pub type CounterError = bits_out_of_range | start_out_of_range

pub CounterError is Shown {
  fn text(self) -> Text {
    match self {
      :bits_out_of_range => "a counter has from 1 to {max_bits} bits"
      :start_out_of_range => "a counter's start has to be at least 0, and fit in its bits"
    }
  }
}

const counting_glues: List<(Text, Int)> = [
  // These pass a bit to the row above. The units column has its own, so that rows end there.
  ("0", 1),
  ("1", 1),
  ("lowest 0", 2),
  ("units 0", 2),
  ("units 1", 1),
  // These pass along a row. "seek" copies too, while it looks for the new lowest 0.
  ("clear", 1),
  ("copy", 1),
  ("seek", 1),
]

const counting_tiles: List<TileType> = [
  TileType { name: "flip units", label: '1', south: "units 0", north: "units 1", west: "seek" },
  TileType { name: "clear units", label: '0', south: "units 1", north: "units 0", west: "clear" },
  TileType { name: "flip", label: '1', south: "lowest 0", north: "1", west: "copy", east: "clear" },
  TileType { name: "clear", label: '0', south: "1", north: "0", west: "clear", east: "clear" },
  TileType { name: "copy 0", label: '0', south: "0", north: "0", west: "copy", east: "copy" },
  TileType { name: "copy 1", label: '1', south: "1", north: "1", west: "copy", east: "copy" },
  TileType { name: "found", label: '0', south: "0", north: "lowest 0", west: "copy", east: "seek" },
  TileType { name: "seek", label: '1', south: "1", north: "1", west: "seek", east: "seek" },
]

pub fn design(bits: Int, start: Int) -> Design {
  claim succeeds == (1 <= bits <= 63 and 0 <= start < (1 << bits))
  claim if fails error { (error == :bits_out_of_range) == not (1 <= bits <= 63) }
  claim if succeeds { is_counter_design(result, bits, start) }
  claim if succeeds { result.is_valid() } by { is_accepted(result, bits, start) }

  // It counts in any order of growth, and inside any boundary.
  claim if succeeds {
    every board: Board {
      if board.is_run_of(result) {
        builds(board, result.boundary) and shows_count(board, bits, start)
      }
    }
  } by {
    grows_as_planned(result, bits, start, board)
  }

  claim if succeeds { always_agrees(result) } by {
    // Every run follows the same plan, whatever boundaries it has had.
    runs_agree(result, bits, start)
  }

  if not (1 <= bits <= max_bits) { fail CounterError.bits_out_of_range }
  last = Int.max_value() >> (max_bits - bits)
  if not (0 <= start <= last) { fail CounterError.start_out_of_range }

  links = List.filled_by(bits - 1, place => (link(place), 2))
  first_row = List.filled_by(bits, place => start_tile(bits, start, place))
  Design {
    tiles: first_row + counting_tiles,
    strengths: Map.of_pairs(links + counting_glues),
    threshold: 2,
    seed: Map.of_pairs([(Site(bits - 1, 0), copy first_row[0].name)]),
    boundary: Boundary(Site(0, 0), Site(bits - 1, last - start)),
  }
}

// Returns the first row's tile for one bit of the start, where place 0 is the units.
fn start_tile(bits: Int, start: Int, place: Int) -> TileType {
  claim if 0 <= place < bits <= max_bits and start >= 0 {
    is_start_tile(result, bits, start, place)
  }

  is_set = ((start >> place) & 1) == 1
  lower_bits = (1 << place) - 1
  TileType {
    name: "start {place}",
    label: if is_set { '1' } else { '0' },
    north: bit_glue(place, is_set, (start & lower_bits) == lower_bits),
    east: if place > 0 { link(place - 1) } else { none },
    west: if place < bits - 1 { link(place) } else { none },
  }
}

// The strong glue between a tile of the first row and its western neighbor.
fn link(place: Int) -> Text { "link {place}" }

table bit_glue(place: Int, is_set: Bool, are_lower_bits_set: Bool) -> Str {
  0 | true  | _     => "units 1"
  0 | false | _     => "units 0"
  _ | true  | _     => "1"
  _ | false | true  => "lowest 0"
  _ | false | false => "0"
}

// Whether each tile in row y is labeled with its bit of start + y, the highest at x = 0.
pub spec fn shows_count(board: Board, bits: Int, start: Int) -> Bool {
  every site, entry in board.placed {
    board.tile_set.types[entry.tile].label
      == if has_bit(start + site.y, bits - 1 - site.x) { '1' } else { '0' }
  }
}

pub spec fn has_bit(number: Int, place: Int) -> Bool {
  opaque
  place >= 0 and (number / (1 << place)) % 2 == 1
}
