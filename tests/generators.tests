import tiles { Assembly, Boundary, Design, Site }

// Grows a design with room to spare, and expects it to fill just its own boundary, with no races
// or mismatches. Returns its picture.
fn grow_cleanly(design: Design, random_seed: Int = 0) -> Text {
  far = design.boundary.north_east
  roomy = Boundary(Site(-2, -2), Site(far.x + 2, far.y + 2))
  var assembly = Assembly(Design { ..design, boundary: roomy }, random_seed)
  assembly.grow()

  expect assembly.tile_count() == (far.x + 1) * (far.y + 1)
  expect assembly.placements().all(placed => design.boundary.contains(placed.site))
  expect assembly.races() == [] and assembly.mismatches() == []
  assembly.draw(design.boundary)
}

test "a rectangle has two arms and a filling" {
  expect grow_cleanly(tiles.rectangle(4, 3)) == "|###\n|###\no---"
}

test "every small rectangle grows to its size" {
  width = each(1..=6)
  height = each(1..=6)
  rows = grow_cleanly(tiles.rectangle(width, height), each(0..3)).lines().map(row => row.size)
  expect rows == List.filled(height, width)
}

test "a rectangle with no area is refused" {
  length = each(0, -1, Int.min_value())
  expect tiles.rectangle(length, 3) fails tiles.EmptyRectangle {}
  expect tiles.rectangle(3, length) fails tiles.EmptyRectangle {}
}

test "a counter counts upward" { expect grow_cleanly(tiles.counter(2)) == "11\n10\n01\n00" }

fn numbers_in(picture: Str) -> List<Int> {
  picture.lines().reversed().map(row => Int(row.parse_digits(2) else panic("not a number")))
}

test "every small counter counts from every start" {
  bits = each(1..=6)
  for start in 0..(1 << bits) {
    picture = grow_cleanly(tiles.counter(bits, start), random_seed: start)
    expect numbers_in(picture) == List.filled_by((1 << bits) - start, y => start + y)
  }
}

test "the order of growth doesn't change a count" (random_seed: Int) {
  expect numbers_in(grow_cleanly(tiles.counter(5), random_seed)) == List.filled_by(32, y => Int(y))
}

test "the widest counter reaches the largest Int" {
  last = Int.max_value()
  expect numbers_in(grow_cleanly(tiles.counter(63, last - 2))) == [last - 2, last - 1, last]
  expect tiles.counter(63).boundary.north_east == Site(62, last)
}

test "a counter out of range is refused" {
  for bits in [Int.min_value(), 0, 64] { expect tiles.counter(bits) fails :bits_out_of_range }
  for start in [-1, 8] { expect tiles.counter(3, start) fails :start_out_of_range }
}
