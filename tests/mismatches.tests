import tiles { Assembly, Boundary, Design, Mismatch, Race, Site, TileType }
import ./designs { square }

fn mismatches_of(design: Design) -> List<Mismatch> {
  var assembly = Assembly(design)
  assembly.grow()
  assembly.mismatches()
}

test "a glue that faces an empty site isn't a mismatch" {
  var design = square()
  design.tiles[3].north = "a"
  expect mismatches_of(design) == []
}

test "a different glue or a bare side is a mismatch, reported once" {
  neighbor_glue: Text? = each(some("b"), none)
  var design = square()
  design.strengths["b"] = 2
  design.tiles[3].west = neighbor_glue
  expect mismatches_of(design)
    == [Mismatch { site: Site(0, 1), side: :east, glue: "a", neighbor: Site(1, 1), neighbor_glue }]
}

test "the seed's own edges count, unless both sides are bare" {
  seed =
    Map<Site, Text>.of_pairs([(Site(0, 0), "post"), (Site(0, 1), "sill"), (Site(0, 2), "post")])
  found = mismatches_of(Design { ..square(), seed, threshold: 9 })
  expect found == [
    Mismatch {
      site: Site(0, 1),
      side: :north,
      glue: "b",
      neighbor: Site(0, 2),
      neighbor_glue: "up",
    },
  ]
}

test "a glue with no strength mismatches a bare side, and supports nothing where it matches" {
  var assembly = Assembly(Design {
    tiles: [
      TileType { name: "S", east: "a", north: "z" },
      TileType { name: "A", west: "a", north: "b" },
      TileType { name: "B", south: "b", west: "c" },
      TileType { name: "C", east: "c", south: "z" },
      TileType { name: "D", east: "c" },
    ],
    strengths: Map.of_pairs([("a", 1), ("b", 1), ("c", 1), ("z", 0)]),
    threshold: 1,
    seed: Map.of_pairs([(Site(0, 0), "S")]),
    boundary: Boundary(Site(0, 0), Site(1, 1)),
  })

  (site, winner) = (Site(0, 1), each("C", "D"))
  assembly.attach(Site(1, 0), "A")
  assembly.attach(Site(1, 1), "B")
  assembly.attach(site, winner)

  bare = Mismatch { site: Site(0, 0), side: :north, glue: "z", neighbor: site, neighbor_glue: none }
  expect assembly.mismatches() == if winner == "D" { [bare] } else { [] }
  expect assembly.supporters(site).map(supporter => supporter.site) == [Site(1, 1)]
  expect assembly.races() == [Race { site, step: 3, winner, contenders: ["C", "D"] }]
}
