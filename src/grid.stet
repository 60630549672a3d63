// The square grid that tiles sit on.

pub type Side = north | east | south | west

pub fn Side.opposite(self) -> Side {
  match self {
    :north => :south
    :east => :west
    :south => :north
    :west => :east
  }
}

// A square of the grid. x grows to the east, and y to the north.
pub data Site { x: Int, y: Int }

pub fn Site.new(x: Int, y: Int) -> Site {
  claim result.x == x and result.y == y

  Site { x, y }
}

pub Site is Shown {
  fn text(self) -> Text { "({@x}, {@y})" }
}

// Returns the site across one side, or none if its coordinates wouldn't fit in an Int.
pub fn Site.neighbor(self, side: Side) -> Site? {
  claim every other: Site { (result == other) == is_across(self, side, other) }

  match side {
    :north => Site { x: @x, y: try @y.checked_add(1) }
    :east => Site { x: try @x.checked_add(1), y: @y }
    :south => Site { x: @x, y: try @y.checked_sub(1) }
    :west => Site { x: try @x.checked_sub(1), y: @y }
  }
}

pub fn Site.neighbors(self) -> List<Site> {
  claim every other: Site { result.has(other) == @touches(other) }

  Side.all.filter_map(side => @neighbor(side))
}

pub spec fn is_across(site: Site, side: Side, other: Site) -> Bool {
  match side {
    :north => other.x == site.x and other.y == site.y + 1
    :east => other.x == site.x + 1 and other.y == site.y
    :south => other.x == site.x and other.y == site.y - 1
    :west => other.x == site.x - 1 and other.y == site.y
  }
}

pub spec fn Site.touches(self, other: Site) -> Bool {
  is_across(self, :north, other)
    or is_across(self, :east, other)
    or is_across(self, :south, other)
    or is_across(self, :west, other)
}

// A rectangle of sites, which includes both of its corners.
pub data Boundary { south_west: Site, north_east: Site }

pub fn Boundary.new(south_west: Site, north_east: Site) -> Boundary {
  Boundary { south_west, north_east }
}

pub fn Boundary.contains(self, site: Site) -> Bool {
  // The other claims rest on this function, so it has one of its own.
  claim result
    == not (site.x < @south_west.x
      or site.y < @south_west.y
      or site.x > @north_east.x
      or site.y > @north_east.y)

  @south_west.x <= site.x <= @north_east.x and @south_west.y <= site.y <= @north_east.y
}

pub spec fn Boundary.area(self) -> Int { @width() * @height() }

spec fn Boundary.width(self) -> Int { max(0, @north_east.x - @south_west.x + 1) }

spec fn Boundary.height(self) -> Int { max(0, @north_east.y - @south_west.y + 1) }

// Numbers the sites inside a boundary, a row at a time.
spec fn Boundary.number_of(self, site: Site) -> Int {
  (site.y - @south_west.y) * @width() + (site.x - @south_west.x)
}

// A boundary has no more sites than its area, which is why growth ends.
pub proof fn area_is_enough(boundary: Boundary, sites: [Site]) {
  require sites.all_distinct(site => site), every site in sites { boundary.contains(site) }
  claim sites.size <= boundary.area()

  // Each site's number is below the area.
  prove every site in sites { 0 <= boundary.number_of(site) < boundary.area() }

  // Equal numbers mean the same row, and so the same column.
  prove every one in sites {
    every other in sites {
      if boundary.number_of(one) == boundary.number_of(other) { one == other }
    }
  }

  pigeonhole_in_range(sites, site => boundary.number_of(site), 0, boundary.area())
}
