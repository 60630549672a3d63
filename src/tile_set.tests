fn tile_set(take types: List<TileType>, threshold: Int = 2) -> TileSet {
  strengths = Map<Text, Int>.of_pairs([("inert", 0), ("a", 1), ("b", 1), ("strong", 2)])
  TileSet(types, strengths, threshold)
}

test "one strong bond is enough, and weak ones have to cooperate" {
  set = tile_set([
    TileType { name: "corner", south: "a", west: "b" },
    TileType { name: "post", south: "strong" },
  ])

  expect set.qualifying([none, none, "strong", none]) == [1]
  expect set.qualifying([none, none, "a", none]) == []
  expect set.qualifying([none, none, "a", "b"]) == [0]
  expect set.qualifying([none, none, "b", "a"]) == []
}

test "a mismatch on another side doesn't stop a tile" {
  set = tile_set([TileType { name: "post", south: "strong", west: "a" }])
  expect set.qualifying([none, "a", "strong", "b"]) == [0]
}

test "each type that qualifies is listed once, in the order of declaration" {
  set = tile_set([
    TileType { name: "by west", west: "strong" },
    TileType { name: "by both", north: "strong", west: "strong" },
    TileType { name: "too weak", east: "inert" },
  ])

  expect set.qualifying(["strong", "inert", none, "strong"]) == [0, 1]
}

test "the largest strengths add up without overflow" {
  most = Int.max_value()
  tile = TileType { name: "t", north: "g", east: "g", south: "g", west: "g" }
  set = TileSet([tile], Map.of_pairs([("g", most - 1)]), most)
  expect set.qualifying(["g", none, none, none]) == []
  expect set.qualifying(["g", "g", "g", "g"]) == [0]
}

test "a faulty tile set is refused" {
  expect tile_set([], threshold: 0) fails :threshold_too_low(0)
  expect tile_set([TileType { name: "t", east: "storng" }]) fails :unknown_glue("storng")
  expect tile_set([TileType { name: "t" }, TileType { name: "t" }]) fails :duplicate_tile("t")
  expect TileSet([], Map.of_pairs([("g", -1)]), 1) fails :negative_strength("g")
}

test "a type isn't its own rival, even if it sticks in two ways" {
  set = tile_set([
    TileType { name: "by both", north: "strong", west: "strong" },
    TileType { name: "by east", east: "strong" },
  ])

  expect not set.any_sticks(["strong", none, none, "strong"], besides: 0)
  expect set.any_sticks(["strong", "strong", none, none], besides: each(0, 1))
}
