import tiles { Assembly, Design, Race, Site, TileType }
import ./designs { square }

fn square_with(take extra: TileType) -> Design {
  var design = square()
  design.tiles.push(extra)
  design
}

test "a design with one choice at each site has no races" (random_seed: Int) {
  var assembly = Assembly(square(), random_seed)
  assembly.grow()
  expect assembly.races() == []
}

test "a race is reported once its site is filled, even by hand" {
  var assembly = Assembly(square_with(TileType { name: "rogue", south: "up" }))
  expect assembly.races() == []

  winner = each("post", "rogue")
  assembly.attach(Site(0, 1), winner)
  race = Race { site: Site(0, 1), step: 1, winner, contenders: ["post", "rogue"] }
  expect assembly.races() == [race] and assembly.race_at(Site(0, 1)) == race
}

test "either contender can win in random growth" {
  var winners = Set<Text>()
  for random_seed in 0..20 {
    var assembly = Assembly(square_with(TileType { name: "rogue", south: "up" }), random_seed)
    assembly.grow()
    winners.add(assembly.races()[0].winner)
  }

  expect winners.keys().sorted() == ["post", "rogue"]
}

test "a type that would only have qualified later didn't race" {
  // The corner now needs just the sill, while the rogue needs the post.
  var design = square_with(TileType { name: "rogue", west: "a" })
  design.strengths["a"] = 2
  design.strengths["b"] = 2

  var assembly = Assembly(design)
  is_post_first = each(true, false)
  assembly.attach(Site(1, 0), "sill")
  if is_post_first { assembly.attach(Site(0, 1), "post") }
  assembly.attach(Site(1, 1), "corner")
  assembly.grow()
  expect assembly.races().size == if is_post_first { 1 } else { 0 }
}
