import tiles { Assembly, Boundary, Design, Site, TileType }
import ./designs { flood, square }

test "a picture shows labels and open sites, with north at the top" {
  var design = square()
  design.tiles[0].label = '★'
  var assembly = Assembly(design)
  assembly.attach(Site(1, 0), "sill")
  expect assembly.draw(Boundary(Site(-1, 0), Site(2, 2))) == "....\n.+..\n.★#."
}

test "a view can reach the end of the grid" {
  end = Int.max_value()
  boundary = Boundary(Site(end - 1, end - 1), Site(end, end))
  expect Assembly(flood(Site(end, end), boundary)).draw(boundary) == "+#\n.+"
}

test "a label may look like an open or an empty site" {
  boundary = Boundary(Site(0, 0), Site(2, 0))
  var assembly = Assembly(Design {
    tiles: [
      TileType { name: "plus", east: "a", label: '+' },
      TileType { name: "dot", west: "a", label: '.' },
    ],
    strengths: Map.of_pairs([("a", 1)]),
    threshold: 1,
    seed: Map.of_pairs([(Site(0, 0), "plus")]),
    boundary,
  })

  expect assembly.draw(boundary) == "++."
  assembly.grow()
  expect assembly.draw(boundary) == "+.."
  expect assembly.is_finished() and assembly.tile_count() == 2
}
