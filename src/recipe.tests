import ./design { Design, TileType }
import ./grid { Boundary }

// Floods these sites in order, and then cuts them down for a contest at (1, 1), where the rivals
// need the glues that they're given.
fn contest_after(take order: List<Site>, take rivals: List<TileType>) -> Contest {
  water = TileType { name: "water", north: "wet", east: "wet", south: "wet", west: "wet" }
  start = Board(Design {
    tiles: [water] + rivals,
    strengths: Map.of_pairs([("wet", 1)]),
    threshold: 1,
    seed: Map.of_pairs([(Site(0, 0), "water")]),
    boundary: Boundary(Site(0, 0), Site(2, 2)),
  })

  var board = copy start
  for site in order { board.place(site, 0) }
  contest_of(start, board, Detour { site: Site(1, 1), order })
}

test "a recipe keeps the tiles that lead to the rival's hold, and no others" {
  order: List<Site> = [Site(0, 1), Site(1, 0), Site(0, 2), Site(2, 0), Site(2, 1), Site(2, 2)]
  contest = contest_after(order, [TileType { name: "oil", east: "wet" }])
  expect contest.recipe.map(entry => entry.site) == [Site(1, 0), Site(2, 0), Site(2, 1)]
  expect contest.contenders == ["water", "oil"]
}

test "two contenders are enough, so a tile that only brings a third is left out" {
  rivals: List<TileType> = [
    TileType { name: "oil", south: "wet" },
    TileType { name: "ice", west: "wet" },
  ]
  contest = contest_after([Site(1, 0), Site(0, 1)], rivals)
  expect contest.recipe == [Attachment { site: Site(1, 0), tile: "water" }]
  expect contest.contenders == ["water", "oil"]
}
