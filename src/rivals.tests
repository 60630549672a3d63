import ./design { Design, TileType }
import ./grid { Boundary }

// A path that curls round from (1, 0) to (2, 0), where it offers a rival a hold on (1, 0). A bridge
// at (0, 1), which is the fifth step, is a second way into the path.
fn curl(steps: Size) -> Board {
  var board = Board(Design {
    tiles: [
      TileType { name: "seed", east: "a", north: "f" },
      TileType { name: "first", west: "a", north: "b" },
      TileType { name: "second", south: "b", east: "c", west: "g" },
      TileType { name: "third", west: "c", south: "d" },
      TileType { name: "fourth", north: "d", west: "e" },
      TileType { name: "bridge", south: "f", east: "g" },
      TileType { name: "rival", east: "e" },
    ],
    strengths: Map.of("a b c d e f g".words().list(), glue => (copy glue, 1)),
    threshold: 1,
    seed: Map.of_pairs([(Site(0, 0), "seed")]),
    boundary: Boundary(Site(0, 0), Site(2, 1)),
  })

  order = [Site(1, 0), Site(1, 1), Site(2, 1), Site(2, 0), Site(0, 1)]
  for at, site in order[..steps] { board.place(site, at + 1) }
  board
}

test "there's no detour to a rival whose hold needs the site filled first" {
  expect find_detour(curl(steps: 0), curl(steps: 4)) is none
}

test "a detour may use tiles in another order than they grew in" {
  expect find_detour(curl(steps: 0), curl(steps: 5))
    == Detour { site: Site(1, 0), order: [Site(0, 1), Site(1, 1), Site(2, 1), Site(2, 0)] }
}

test "a tile that's given can't be contested" {
  expect find_detour(curl(steps: 1), curl(steps: 5)) is none
}
