import tiles { Assembly, Boundary, Design, Site }

// Grows a design with room to spare, and expects it to fill just its own boundary, with no races
// or mismatches. Returns its picture.
fn grow_cleanly(design: Design, random_seed: Int = 0) -> Text {
  far = design.boundary.north_east
  roomy = Boundary(Site(-2, -2), Site(far.x + 2, far.y + 2))
  var assembly = Assembly(Design { ..design, boundary: roomy }, random_seed)
  assembly.grow()

  expect assembly.tile_count() == (far.x + 1) * (far.y + 1)
  expect assembly.placements().all(placed => design.boundary.contains(placed.site))
  expect assembly.races() == [] and assembly.mismatches() == []
  assembly.draw(design.boundary)
}

test "a rectangle has two arms and a filling" {
  expect grow_cleanly(tiles.rectangle(4, 3)) == "|###\n|###\no---"
}

test "every small rectangle grows to its size" {
  width = each(1..=6)
  height = each(1..=6)
  rows = grow_cleanly(tiles.rectangle(width, height), each(0..3)).lines().map(row => row.size)
  expect rows == List.filled(height, width)
}

test "a rectangle with no area is refused" {
  length = each(0, -1, Int.min_value())
  expect tiles.rectangle(length, 3) fails tiles.EmptyRectangle {}
  expect tiles.rectangle(3, length) fails tiles.EmptyRectangle {}
}
