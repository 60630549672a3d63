import tiles { Assembly, Design, Mismatch, Site }
import ./designs { square }

fn mismatches_of(design: Design) -> List<Mismatch> {
  var assembly = Assembly(design)
  assembly.grow()
  assembly.mismatches()
}

test "a glue that faces an empty site isn't a mismatch" {
  var design = square()
  design.tiles[3].north = "a"
  expect mismatches_of(design) == []
}

test "a different glue or a bare side is a mismatch, reported once" {
  neighbor_glue: Text? = each(some("b"), none)
  var design = square()
  design.strengths["b"] = 2
  design.tiles[3].west = neighbor_glue
  expect mismatches_of(design)
    == [Mismatch { site: Site(0, 1), side: :east, glue: "a", neighbor: Site(1, 1), neighbor_glue }]
}

test "the seed's own edges count, unless both sides are bare" {
  seed =
    Map<Site, Text>.of_pairs([(Site(0, 0), "post"), (Site(0, 1), "sill"), (Site(0, 2), "post")])
  found = mismatches_of(Design { ..square(), seed, threshold: 9 })
  expect found == [
    Mismatch {
      site: Site(0, 1),
      side: :north,
      glue: "b",
      neighbor: Site(0, 2),
      neighbor_glue: "up",
    },
  ]
}
