// A single tile, in a boundary that has room for no more.
fn hemmed_in(site: Site) -> Assembly {
  Assembly(Design {
    tiles: [
      TileType { name: "seed", north: "a", east: "a", south: "weak", west: "a" },
      TileType { name: "wing", east: "a", west: "a" },
      TileType { name: "cap", north: "weak", south: "a" },
    ],
    strengths: Map.of_pairs([("a", 2), ("weak", 1)]),
    threshold: 2,
    seed: Map.of_pairs([(site, "seed")]),
    boundary: Boundary(site, site),
  })
}

test "cut-off sites are listed by rows, and leave out a site whose bond is too weak" {
  expect hemmed_in(Site(0, 0)).cut_off() == [
    CutOff { site: Site(-1, 0), qualifying: ["seed", "wing"] },
    CutOff { site: Site(1, 0), qualifying: ["seed", "wing"] },
    CutOff { site: Site(0, 1), qualifying: ["cap"] },
  ]
}

test "a place beyond the range of coordinates isn't cut off" {
  (least, most) = (Int.min_value(), Int.max_value())
  expect hemmed_in(Site(most, most)).cut_off().map(cut => cut.site) == [Site(most - 1, most)]
  expect hemmed_in(Site(least, least)).cut_off().map(cut => cut.site)
    == [Site(least + 1, least), Site(least, least + 1)]
}
