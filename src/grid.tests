test "north is up and east is right" {
  around = Side.all.filter_map(side => Site(3, -1).neighbor(side))
  expect around == [Site(3, 0), Site(4, -1), Site(3, -2), Site(2, -1)]
}

test "a neighbor's opposite neighbor is the site itself" (site: Site, side: Side) {
  if site.neighbor(side) is some(other) { expect other.neighbor(side.opposite()) == site }
}

test "the grid doesn't wrap around" {
  corner = Site(Int.max_value(), Int.min_value())
  expect corner.neighbor(:east) is none and corner.neighbor(:south) is none
}

test "a boundary includes its edges and nothing beyond them" {
  x = each(-3..=3)
  y = each(-3..=3)
  is_inside = [-1, 0, 1, 2].has(x) and [0, 1].has(y)
  expect Boundary(Site(-1, 0), Site(2, 1)).contains(Site(x, y)) == is_inside
}
