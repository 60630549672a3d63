// The tiles that have been placed, and when. Since tiles never move, that is enough to work out
// what any site was facing at any earlier step.

part proofs/growth

import ./design { Design, DesignError }
import ./grid { Boundary, Side, Site }
import ./tile_set { Facing, TileSet, is_increasing }

// The seed's tiles have step 0, and the others count from 1 in the order in which they attached.
pub data Placed { tile: Size, step: Size }

pub type Board {
  pub readonly tile_set: Frozen<TileSet>,  // Copies of a board share it, however many types it has.
  pub readonly boundary: Boundary,
  pub readonly placed: Map<Site, Placed>,
  pub readonly steps: Size,
}
  claim every _, entry in @placed { entry.tile < @tile_set.types.size and entry.step <= @steps }
  // The seed's tiles come first, and then one tile for each step, in order.
  claim @steps < @placed.size
  claim every at, entry in @placed.entry_list() {
    entry.value.step == max(0, at + 1 - (@placed.size - @steps))
  }
  claim @placed.values().count(entry => entry.step == 0) == @placed.size - @steps
  // No tile lies outside the boundary.
  claim every site, _ in @placed { @boundary.contains(site) }
  // Apart from the seed, each tile is held strongly enough by tiles that were there before it.
  claim every site, entry in @placed {
    entry.step == 0
      or @tile_set.reaches_threshold(
        @tile_set.types[entry.tile],
        glues_around(@tile_set, @placed, site, entry.step - 1),
      )
  }
  // No tile ever moves, changes or leaves.
  claim every method { keeps_tiles(old self, self) }
  claim every method except [move_boundary] { @boundary == old @boundary }

pub fn Board.new(design: Design) -> Board {
  claim succeeds == design.is_valid()
  claim if succeeds { result.is_start_of(design) }

  tile_set = TileSet(design.tiles, design.strengths, design.threshold)
  if design.seed.is_empty() { fail DesignError.empty_seed }

  var placed = Map<Site, Placed>()
  for site, name in design.seed {
    tile = tile_set.find(name) else fail DesignError.unknown_seed_tile(name)
    if not design.boundary.contains(site) { fail DesignError.seed_outside_boundary(site) }
    placed[site] = Placed { tile, step: 0 }
  }

  Board { tile_set: Frozen.of(tile_set), boundary: design.boundary, placed, steps: 0 }
}

// Returns the glues that faced a site once the given step had been taken.
pub fn Board.facing(self, site: Site, step: Int) -> Facing {
  claim result == glues_around(@tile_set, @placed, site, step)

  [
    @glue_toward(site, :north, step),
    @glue_toward(site, :east, step),
    @glue_toward(site, :south, step),
    @glue_toward(site, :west, step),
  ]
}

pub fn Board.glue_toward(self, site: Site, side: Side, step: Int) -> Str? {
  neighbor = try @placed.get(try site.neighbor(side))
  if neighbor.step <= step { @tile_set.types[neighbor.tile].glue(side.opposite()) } else { none }
}

// Returns the glues that would face a site if just some of its neighbors were there.
pub fn Board.facing_among(self, site: Site, is_there: pure fn(Site) -> Bool) -> Facing {
  claim every id, tile in @tile_set.types {
    every side: Side {
      @tile_set.matching_strength(tile.glue(side), result[Int(side)])
        == bond_among(self, id, site, side, is_there)
    }
  }

  claim every id, tile in @tile_set.types {
    @tile_set.reaches_threshold(tile, result) == sticks(self, id, site, is_there)
  }

  [
    @glue_among(site, :north, is_there),
    @glue_among(site, :east, is_there),
    @glue_among(site, :south, is_there),
    @glue_among(site, :west, is_there),
  ]
}

fn Board.glue_among(self, site: Site, side: Side, is_there: pure fn(Site) -> Bool) -> Str? {
  if is_there(try site.neighbor(side)) { @glue_toward(site, side, @steps) } else { none }
}

fn Board.is_vacant(self, site: Site) -> Bool { @boundary.contains(site) and not @placed.has(site) }

// Returns the types that could attach at a site now.
pub fn Board.qualifying(self, site: Site) -> List<Size> {
  claim never panics
  claim every tile: Size { result.has(tile) == @accepts(site, tile) }
  claim result.is_empty() == not @is_open(site)
  claim is_increasing(result)

  if @is_vacant(site) { @tile_set.qualifying(@facing(site, @steps)) } else { [] }
}

// Says whether some type could attach at a site now, without listing them.
pub fn Board.accepts_any(self, site: Site) -> Bool {
  claim never panics
  claim result == @is_open(site)

  @is_vacant(site) and @tile_set.any_sticks(@facing(site, @steps))
}

pub fn Board.open_sites(self) -> Set<Site> {
  claim every site: Site { result.has(site) == @is_open(site) }

  @sites_beside_tiles(:open)
}

// Returns the sites that touch a tile from outside the boundary. No other site out there could
// accept one.
pub fn Board.sites_just_outside(self) -> Set<Site> {
  claim every site in result { not @boundary.contains(site) }
  claim every site: Site {
    if attracts(self, site) and not @boundary.contains(site) { result.has(site) }
  }

  @sites_beside_tiles(:outside)
}

// The sites that a walk looks for. It isn't a closure, since an importer couldn't prove that one
// which calls accepts_any returns.
type Wanted = open | outside

// Returns the wanted sites among those that touch a tile, so the boundary's size costs nothing.
// Their order decides what a random seed grows.
fn Board.sites_beside_tiles(self, wanted: Wanted) -> Set<Site> {
  claim every site in result { @is_wanted(site, wanted) }
  claim every filled, _ in @placed {
    every site: Site {
      if filled.touches(site) and @is_wanted(site, wanted) { result.has(site) }
    }
  }

  var found = Set<Site>()
  for filled, _ in @placed { @add_wanted_around(filled, wanted, edit found) }

  found
}

fn Board.add_wanted_around(self, filled: Site, wanted: Wanted, edit found: Set<Site>) {
  claim every site: Site {
    found.has(site)
      == ((old found).has(site) or (filled.touches(site) and @is_wanted(site, wanted)))
  }

  for side in Side.all {
    site = filled.neighbor(side) else continue
    match wanted {
      :open => if @accepts_any(site) { found.add(site) }
      :outside => if not @boundary.contains(site) { found.add(site) }
    }
  }
}

spec fn Board.is_wanted(self, site: Site, wanted: Wanted) -> Bool {
  opaque
  match wanted {
    :open => @is_open(site)
    :outside => not @boundary.contains(site)
  }
}

pub fn Board.place(edit self, site: Site, tile: Size) {
  proved require @accepts(site, tile)
  claim @steps == old @steps + 1 and @placed.get(site) == Placed { tile, step: @steps }
  claim every other: Site {
    other == site or @placed.get(other) == (old @placed).get(other)
  }

  // Looking back at an earlier step gives what was really there then.
  claim every other: Site {
    every step in 0..@steps {
      glues_around(@tile_set, @placed, other, step)
        == glues_around(@tile_set, old @placed, other, step)
    }
  }

  @steps += 1
  @placed[site] = Placed { tile, step: @steps }
}

// A new boundary would leave out the tile at this site.
pub data TileLeftOutside { site: Site }

pub TileLeftOutside is Shown {
  fn text(self) -> Text { "the tile at {@site} would be outside the boundary" }
}

pub fn Board.move_boundary(edit self, boundary: Boundary) fails TileLeftOutside {
  for site, _ in @placed {
    if not boundary.contains(site) { fail TileLeftOutside { site } }
  }

  @boundary = boundary
}

// Whether a site is empty and inside the boundary, and the tile's matching glues reach the
// threshold.
pub spec fn Board.accepts(self, site: Site, tile: Size) -> Bool {
  @boundary.contains(site)
    and not @placed.has(site)
    and tile < @tile_set.types.size
    and @tile_set.reaches_threshold(
      @tile_set.types[tile],
      glues_around(@tile_set, @placed, site, @steps),
    )
}

pub spec fn Board.is_open(self, site: Site) -> Bool {
  any tile: Size { @accepts(site, tile) }
}

// Whether some type would stick at a site, if it were empty and there were no boundary.
pub spec fn attracts(board: Board, site: Site) -> Bool {
  opaque
  any tile in board.tile_set.types {
    board.tile_set.reaches_threshold(
      tile,
      glues_around(board.tile_set, board.placed, site, board.steps),
    )
  }
}

// The glues that faced a site just before it was filled.
pub spec fn Board.faced(self, site: Site) -> Facing {
  glues_around(@tile_set, @placed, site, (@placed.get(site)?.step else 0) - 1)
}

// Whether no other type qualified as a site was filled.
pub spec fn admits_only(board: Board, site: Site, only: Int) -> Bool {
  every id, tile in board.tile_set.types {
    if board.tile_set.reaches_threshold(tile, board.faced(site)) { id == only }
  }
}

pub spec fn glues_around(
  tile_set: TileSet,
  placed: Map<Site, Placed>,
  site: Site,
  step: Int,
) -> Facing {
  [
    glue_at(tile_set, placed, site.neighbor(:north), :south, step),
    glue_at(tile_set, placed, site.neighbor(:east), :west, step),
    glue_at(tile_set, placed, site.neighbor(:south), :north, step),
    glue_at(tile_set, placed, site.neighbor(:west), :east, step),
  ]
}

pub spec fn glue_at(
  tile_set: TileSet,
  placed: Map<Site, Placed>,
  site: Site?,
  side: Side,
  step: Int,
) -> Str? {
  there = try placed.get(try site)
  tile = try tile_set.types.get(there.tile)
  if there.step <= step { tile.glue(side) } else { none }
}

// The bond that a type at a site would make with the board's tile on one side.
pub spec fn bond_at(board: Board, tile: Int, site: Site, side: Side) -> Int {
  opaque

  claim result >= 0

  set = board.tile_set
  own = set.types.get(tile) else return 0
  set.matching_strength(
    own.glue(side),
    glue_at(set, board.placed, site.neighbor(side), side.opposite(), board.steps),
  )
}

// The same, if just some of the board's tiles were there.
pub spec fn bond_among(
  board: Board,
  tile: Int,
  site: Site,
  side: Side,
  is_there: fn(Site) -> Bool,
) -> Int {
  if site.neighbor(side) is some(neighbor) and is_there(neighbor) {
    bond_at(board, tile, site, side)
  } else {
    0
  }
}

// Whether a type would stick at a site if just some of the board's tiles were there.
pub spec fn sticks(board: Board, tile: Int, site: Site, is_there: fn(Site) -> Bool) -> Bool {
  0 <= tile < board.tile_set.types.size
    and bond_among(board, tile, site, :north, is_there)
        + bond_among(board, tile, site, :east, is_there)
        + bond_among(board, tile, site, :south, is_there)
        + bond_among(board, tile, site, :west, is_there)
      >= board.tile_set.threshold
}
