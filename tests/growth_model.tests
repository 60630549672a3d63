// Compares the package with a plain model, which tries every type at every site, and writes down
// supporters and races at the moment when each tile attaches.

import random
import tiles {
  Assembly, Boundary, Design, Mismatch, Placement, Race, Side, Site, Supporter, TileType,
}
import ./checks { check_regrows }

// The sites that the model looks at: the largest boundary that it's given, and a ring outside it.
const sites: List<Site> = List.filled_by(36, i => Site(i % 6 - 1, i / 6 - 1))

type Model {
  design: Design,
  grid: Map<Site, TileType> = Map(),
  placements: List<Placement> = [],
  races: List<Race> = [],
  moves: List<Move> = [],
}

// What came of moving the boundary.
type Move = refused | restarted_growth | finished_growth | other

// One side of a tile, and the side of the tile that it touches.
data Contact { side: Side, own: Text?, neighbor: Site, other: Text? }

fn Model.contacts(self, site: Site, tile: TileType) -> List<Contact> {
  @grid.filter_map((neighbor, there) => match (neighbor.x - site.x, neighbor.y - site.y) {
    (0, 1) => some(Contact { side: :north, own: tile.north, neighbor, other: there.south })
    (1, 0) => Contact { side: :east, own: tile.east, neighbor, other: there.west }
    (0, -1) => Contact { side: :south, own: tile.south, neighbor, other: there.north }
    (-1, 0) => Contact { side: :west, own: tile.west, neighbor, other: there.east }
    else => none
  })
}

fn Model.bonds(self, site: Site, tile: TileType) -> List<Supporter> {
  var bonds = List<Supporter>()
  for contact in @contacts(site, tile) {
    glue = contact.own else continue
    strength = @design.strengths[glue]
    if contact.other == glue and strength > 0 {
      bonds.push(Supporter { side: contact.side, site: contact.neighbor, glue, strength })
    }
  }

  bonds.sorted_by(bond => Int(bond.side))
}

fn is_inside(site: Site, boundary: Boundary) -> Bool {
  (low, high) = (boundary.south_west, boundary.north_east)
  low.x <= site.x <= high.x and low.y <= site.y <= high.y
}

fn Model.qualifying(self, site: Site) -> List<Text> {
  if @grid.has(site) or not is_inside(site, @design.boundary) { return [] }
  @design.tiles
    .filter(tile => @bonds(site, tile).sum(bond => bond.strength) >= @design.threshold)
    .map(tile => copy tile.name)
}

fn Model.open_sites(self) -> List<Site> { sites.filter(site => not @qualifying(site).is_empty()) }

fn Model.put(edit self, site: Site, name: Str, step: Size) {
  tile =
    copy (@design.tiles.first_where(each_tile => each_tile.name == name) else panic("no such tile"))
  contenders = @qualifying(site)
  if step > 0 and contenders.size > 1 { @races.push(Race { site, step, winner: name, contenders }) }

  supporters = if step > 0 { @bonds(site, tile) } else { [] }
  @placements.push(Placement { site, tile: name, step, supporters })
  @grid[site] = tile
}

fn Model.mismatches(self) -> List<Mismatch> {
  var found = List<Mismatch>()
  for site, tile in @grid {
    for Contact { side, own, neighbor, other } in @contacts(site, tile) {
      if side is :north | :east and own != other {
        found.push(Mismatch { site, side, glue: own, neighbor, neighbor_glue: other })
      }
    }
  }

  found
}

fn Model.draw(self) -> Text {
  rows = sites.chunks(6).map(row => {
    var line = ""
    for site in row {
      line.push_char(
        @grid.get(site)?.label else if @qualifying(site).is_empty() { '.' } else { '+' }
      )
    }

    line
  })

  rows.reversed().join("\n")
}

fn Model.trace_support(self, site: Site) -> List<Placement> {
  var needed = Set.of([site])
  for placement in reverse @placements {
    if needed.has(placement.site) { needed.extend(placement.supporters.map(bond => bond.site)) }
  }

  @placements.filter(placement => needed.has(placement.site))
}

// With so few glues, ties, mismatches and cooperation are all common.
fn random_design(edit rng: random.Rng) -> Design {
  glues: List<Text?> = [none, "a", "a", "b", "b", "c"]
  types = List.filled_by(1 + rng.below(6), i => TileType {
    name: "t{i}",
    label: Char(u8('0' + i)),
    north: glues[rng.below(glues.size)],
    east: glues[rng.below(glues.size)],
    south: glues[rng.below(glues.size)],
    west: glues[rng.below(glues.size)],
  })

  var seed = Map<Site, Text>()
  for _ in 0..=rng.below(4) {
    seed.put(Site(rng.below(4), rng.below(4)), "t{rng.below(types.size)}")
  }

  Design {
    tiles: types,
    strengths: Map.of_pairs([("a", 1), ("b", 2), ("c", rng.below(4))]),
    threshold: 1 + rng.below(3),
    seed,
    boundary: Boundary(Site(0, 0), Site(3, 3)),
  }
}

fn has_same_items<T: Equal>(found: [T], expected: [T]) -> Bool {
  found.size == expected.size and expected.all(item => found.has(item))
}

// Each edge fits the tiles tightly, or leaves some room, or now and then cuts into them.
fn random_boundary(filled: [Site], edit rng: random.Rng) -> Boundary {
  (xs, ys) = (filled.map(site => site.x).sorted(), filled.map(site => site.y).sorted())
  last = filled.size - 1
  room = List.filled_by(4, _ => [-1, 0, 0, 0, 0, 1, 1, 3][rng.below(8)])
  Boundary(
    Site(max(xs[0] - room[0], 0), max(ys[0] - room[1], 0)),
    Site(min(xs[last] + room[2], 3), min(ys[last] + room[3], 3)),
  )
}

fn move_both(edit assembly: Assembly, edit model: Model, boundary: Boundary) {
  if model.grid.all((site, _) => is_inside(site, boundary)) {
    was_finished = assembly.is_finished()
    assembly.move_boundary(boundary)
    model.design.boundary = boundary
    model.moves.push(match (was_finished, assembly.is_finished()) {
      (true, false) => :restarted_growth
      (false, true) => :finished_growth
      else => :other
    })
  } else {
    expect assembly.move_boundary(boundary) fails _
    model.moves.push(:refused)
  }

  expect assembly.boundary() == model.design.boundary
  expect has_same_items(assembly.open_sites(), model.open_sites())
  expect assembly.placements() == model.placements and assembly.races() == model.races
}

// Grows a random design to its end, partly by hand, and checks each step against the model. If it's
// staged, the boundary moves in and out between steps.
fn grow_both(random_seed: Int, is_staged: Bool = false) -> Model {
  var rng = random.new(random_seed)
  design = random_design(edit rng)
  var assembly = Assembly(design, random_seed), model = Model { design }
  for site, name in design.seed { model.put(site, name, 0) }

  for step in 1..=sites.size {
    if is_staged {
      for _ in 0..rng.below(3) {
        move_both(edit assembly, edit model, random_boundary(model.grid.keys(), edit rng))
      }

      if assembly.is_finished() { move_both(edit assembly, edit model, design.boundary) }
    }

    open = model.open_sites()
    expect has_same_items(assembly.open_sites(), open)
    expect sites.all(site => assembly.qualifying(site) == model.qualifying(site))
    expect assembly.is_finished() == open.is_empty()
    expect assembly.draw(Boundary(Site(-1, -1), Site(4, 4))) == model.draw()
    if open.is_empty() { break }

    var site = sites[rng.below(sites.size)]
    wanted = "t{rng.below(design.tiles.size)}"
    if model.qualifying(site).has(wanted) {
      assembly.attach(site, wanted)
    } else {
      expect assembly.attach(site, wanted) fails _
      site = assembly.step() else panic("growth stopped early")
    }

    name = assembly.tile_at(site) else panic("the site wasn't filled")
    expect model.qualifying(site).has(name)
    model.put(site, name, step)
  }

  expect assembly.is_finished()
  expect assembly.placements() == model.placements
  expect assembly.races() == model.races
  expect has_same_items(assembly.mismatches(), model.mismatches())
  for site in sites {
    trace = assembly.trace_support(site)
    expected = model.trace_support(site)

    // Only the seed's tiles share a step, so this fixes the order of all the others.
    expect has_same_items(trace, expected)
    expect trace.map(placed => placed.step) == expected.map(placed => placed.step)
    if not trace.is_empty() { check_regrows(design, trace) }
  }

  model
}

test "random designs grow as the model says" (random_seed: Int) { _ = grow_both(random_seed) }

test "the random designs reach the cases that matter" {
  models = List.filled_by(100, random_seed => grow_both(random_seed))
  expect models.count(model => not model.races.is_empty()) >= 20
  expect models.count(model => not model.mismatches().is_empty()) >= 20
  for bonds in 1..=4 {
    expect models.any(model => model.placements.any(placed => placed.supporters.size == bonds))
  }
}

test "random designs grow as the model says while the boundary moves" (random_seed: Int) {
  _ = grow_both(random_seed, is_staged: true)
}

test "the random moves reach the cases that matter" {
  models = List.filled_by(500, random_seed => grow_both(random_seed, is_staged: true))
  for wanted in Move.all { expect models.count(model => model.moves.has(wanted)) >= 20 }
}
