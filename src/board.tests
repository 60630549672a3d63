import ./design { TileType }

// One tile that chains eastward, with room for three.
fn chain() -> Design {
  Design {
    tiles: [TileType { name: "link", east: "hook", west: "hook" }],
    strengths: Map.of_pairs([("hook", 1)]),
    threshold: 1,
    seed: Map.of_pairs([(Site(0, 0), "link")]),
    boundary: Boundary(Site(0, 0), Site(2, 0)),
  }
}

test "only an empty site inside the boundary, next to a tile, accepts one" {
  board = Board(chain())
  expect board.qualifying(Site(1, 0)) == [0]
  expect board.qualifying(each(Site(-1, 0), Site(0, 0), Site(2, 0))) == []
  expect [-1, 0, 1, 2].filter(x => board.accepts_any(Site(x, 0))) == [1]
}

test "a site's past doesn't include neighbors that came later" {
  var board = Board(chain())
  board.place(Site(1, 0), 0)
  board.place(Site(2, 0), 0)
  expect board.facing(Site(1, 0), 1) == [none, none, none, "hook"]
  expect board.facing(Site(1, 0), 2) == [none, "hook", none, "hook"]
}

test "a faulty seed is refused" {
  expect Board(Design { ..chain(), seed: Map() }) fails :empty_seed

  misnamed = Design { ..chain(), seed: Map.of_pairs([(Site(0, 0), "lynx")]) }
  expect Board(misnamed) fails :unknown_seed_tile("lynx")

  outside = Design { ..chain(), seed: Map.of_pairs([(Site(3, 0), "link")]) }
  expect Board(outside) fails :seed_outside_boundary(Site { x: 3, y: 0 })
}
