import tiles { Assembly, Design, Site, Supporter }
import ./checks { check_regrows }
import ./designs { square }

// Attaches the square's tiles, the post first.
fn built(design: Design) -> Assembly {
  var assembly = Assembly(design)
  assembly.attach(Site(0, 1), "post")
  assembly.attach(Site(1, 0), "sill")
  assembly.attach(Site(1, 1), "corner")
  assembly
}

test "the structure is listed in the order that it grew" {
  listed = built(square()).placements().map(placed => "{placed.step} {placed.tile} {placed.site}")
  expect listed == ["0 seed (0, 0)", "1 post (0, 1)", "2 sill (1, 0)", "3 corner (1, 1)"]
}

test "both halves of a cooperative bond are supporters" {
  expect built(square()).supporters(Site(1, 1)) == [
    Supporter { side: :south, site: Site(1, 0), glue: "b", strength: 1 },
    Supporter { side: :west, site: Site(0, 1), glue: "a", strength: 1 },
  ]
}

test "a tile that bonds later isn't a supporter" {
  assembly = built(square())
  expect assembly.supporters(Site(0, 1)).map(supporter => supporter.site) == [Site(0, 0)]
  expect assembly.supporters(Site(0, 0)) == []
}

test "a matching glue with no strength supports nothing" {
  var design = square()
  design.strengths["a"] = 0
  design.strengths["b"] = 2
  expect built(design).supporters(Site(1, 1)).map(supporter => supporter.side) == [:south]
}

test "a trace goes back to the seed, and leaves out bystanders" {
  assembly = built(square())
  expect assembly.trace_support(Site(1, 1)) == assembly.placements()
  expect assembly.trace_support(Site(1, 0)).map(placed => placed.tile) == ["seed", "sill"]
  expect assembly.trace_support(Site(4, 4)) == []
}

test "a long trace is in the order of attachment, and grows again" (random_seed: Int) {
  // A tile of a rectangle rests on every tile to its south and west, and on no other.
  design = tiles.rectangle(24, 20)
  var assembly = Assembly(design, random_seed)
  assembly.grow()

  trace = assembly.trace_support(Site(20, 15))
  expect trace
    == assembly.placements().filter(placed => placed.site.x <= 20 and placed.site.y <= 15)
  check_regrows(design, trace)
}
