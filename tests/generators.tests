import tiles { Assembly, Boundary, Design, Site }

// Grows a design with room to spare, and expects it to fill just its own boundary, with no races
// or mismatches. Returns its picture.
fn grow_cleanly(design: Design, random_seed: Int = 0) -> Text {
  far = design.boundary.north_east
  roomy = Boundary(Site(-2, -2), Site(far.x + 2, far.y + 2))
  var assembly = Assembly(Design { ..design, boundary: roomy }, random_seed)
  assembly.grow()

  expect assembly.tile_count() == (far.x + 1) * (far.y + 1)
  expect assembly.placements().all(placed => design.boundary.contains(placed.site))
  expect assembly.races() == [] and assembly.mismatches() == []
  assembly.draw(design.boundary)
}

test "a rectangle has two arms and a filling" {
  expect grow_cleanly(tiles.rectangle(4, 3)) == "|###\n|###\no---"
}

test "every small rectangle grows to its size" {
  width = each(1..=6)
  height = each(1..=6)
  rows = grow_cleanly(tiles.rectangle(width, height), each(0..3)).lines().map(row => row.size)
  expect rows == List.filled(height, width)
}

// Expects a rectangle of the size that was asked for, with each kind of tile in its place.
fn check_rectangle(width: Int, height: Int, random_seed: Int = 0) {
  design = tiles.rectangle(width, height)
  expect design.boundary == Boundary(Site(0, 0), Site(width - 1, height - 1))
  expect design.tiles.size == width + height

  upper_row = "|{"#".repeat(width - 1)}\n"
  bottom_row = "o{"-".repeat(width - 1)}"
  expect grow_cleanly(design, random_seed) == upper_row.repeat(height - 1) + bottom_row
}

type Length = Int where 1 <= it <= 40

test "a rectangle grows to its size in any order" (
  width: Length,
  height: Length,
  random_seed: Int,
) {
  check_rectangle(width, height, random_seed)
}

test "a rectangle's arms can be long" {
  long = each(10, 11, 100, 101, 256, 257, 1001, 70_000)
  short = each(1, 2)
  check_rectangle(long, short)
  check_rectangle(short, long)
}

test "a rectangle with no area is refused" {
  length = each(0, -1, Int.min_value())
  expect tiles.rectangle(length, 3) fails tiles.EmptyRectangle {}
  expect tiles.rectangle(3, length) fails tiles.EmptyRectangle {}
}

test "a counter counts upward" { expect grow_cleanly(tiles.counter(2)) == "11\n10\n01\n00" }

fn numbers_in(picture: Str) -> List<Int> {
  picture.lines().reversed().map(row => Int(row.parse_digits(2) else panic("not a number")))
}

test "every small counter counts from every start" {
  bits = each(1..=6)
  for start in 0..(1 << bits) {
    picture = grow_cleanly(tiles.counter(bits, start), random_seed: start)
    expect numbers_in(picture) == List.filled_by((1 << bits) - start, y => start + y)
  }
}

test "the order of growth doesn't change a count" (random_seed: Int) {
  expect numbers_in(grow_cleanly(tiles.counter(5), random_seed)) == List.filled_by(32, y => Int(y))
}

// Expects a counter's first few rows to show the right numbers, and nothing to grow beside or below
// them. A wide counter can't be grown to its end, so the boundary cuts it off above those rows.
fn check_first_rows(bits: Int, start: Int, most_rows: Int, random_seed: Int = 0) {
  design = tiles.counter(bits, start)
  expect design.tiles.size == bits + 8
  rows_after_first = Int((i128(1) << bits) - 1 - start)
  expect design.boundary == Boundary(Site(0, 0), Site(bits - 1, rows_after_first))

  top = min(rows_after_first, most_rows - 1)
  window = Boundary(Site(-2, -2), Site(bits + 1, most_rows - 1))
  var assembly = Assembly(Design { ..design, boundary: window }, random_seed)
  assembly.grow()

  expect assembly.tile_count() == bits * (top + 1)
  expect assembly.races() == [] and assembly.mismatches() == []
  picture = assembly.draw(Boundary(Site(0, 0), Site(bits - 1, top)))
  expect numbers_in(picture) == List.filled_by(top + 1, y => start + y)
}

test "a wide counter carries into every place" {
  place = each(0..63)
  higher_bits = each(0, -1, 0x5555_5555_5555_5555) & Int.max_value() & (-2 <<% place)
  just_before_carry = higher_bits | ((1 << place) - 1)

  // The carry comes straight from the first row, and then from a row that the counter worked out.
  check_first_rows(63, just_before_carry, most_rows: 3)
  if place > 0 { check_first_rows(63, just_before_carry - 1, most_rows: 3) }
}

type Bits = Int where 1 <= it <= 63

test "a counter of any width counts on from any start" (
  bits: Bits,
  pattern: u64,
  random_seed: Int,
) {
  check_first_rows(bits, Int(pattern % (u64(1) << bits)), most_rows: 6, random_seed)
}

test "a counter of every width stops once its bits are set" {
  bits = each(2..=63)
  check_first_rows(bits, Int((i128(1) << bits) - 3), most_rows: 5)
}

test "twelve bits count all the way from 767" {
  picture = grow_cleanly(tiles.counter(12, start: 767))
  expect numbers_in(picture) == List.filled_by(4096 - 767, y => 767 + y)
}

test "the widest counter reaches the largest Int" {
  last = Int.max_value()
  expect numbers_in(grow_cleanly(tiles.counter(63, last - 2))) == [last - 2, last - 1, last]
  expect tiles.counter(63).boundary.north_east == Site(62, last)
}

test "a counter out of range is refused" {
  for bits in [Int.min_value(), 0, 64] { expect tiles.counter(bits) fails :bits_out_of_range }
  for start in [-1, 8] { expect tiles.counter(3, start) fails :start_out_of_range }
}
