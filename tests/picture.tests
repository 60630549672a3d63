import tiles { Assembly, Boundary, Site }
import ./designs { flood, square }

test "a picture shows labels and open sites, with north at the top" {
  var design = square()
  design.tiles[0].label = '★'
  var assembly = Assembly(design)
  assembly.attach(Site(1, 0), "sill")
  expect assembly.draw(Boundary(Site(-1, 0), Site(2, 2))) == "....\n.+..\n.★#."
}

test "a view can reach the end of the grid" {
  end = Int.max_value()
  boundary = Boundary(Site(end - 1, end - 1), Site(end, end))
  expect Assembly(flood(Site(end, end), boundary)).draw(boundary) == "+#\n.+"
}
