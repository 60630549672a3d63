// A growing structure, and the sites where it can grow next.

part cut_off, mismatches, picture, races, support, verdict

import random
import ./board {
  Board, TileLeftOutside, adds_one, admits_only, attracts, carries_on, glue_at, glues_around,
  keeps_tiles,
}
import ./design { Design, DesignError, TileType, has_type }
import ./grid { Boundary, Side, Site, area_is_enough, is_across }
import ./proofs/orders {
  can_outgrow, every_order_ends_alike, had_race, is_only_ending, safe_means_no_race,
  stops_by_itself, tile_of,
}
import ./recipe { Contest, contest_of, has_nothing_to_spare, replays_from }
import ./rivals { find_detour }

pub type Assembly { board: Board, open: Set<Site>, rng: random.Rng }
  // The open sites are exactly those that accept some tile.
  claim every site: Site { @open.has(site) == @board.is_open(site) }
  // No tile ever moves, changes or leaves.
  claim every method { keeps_tiles(old @board, @board) }
  claim every method except [move_boundary] { @board.boundary == (old @board).boundary }

// The most tiles that a call may add to those in place: grow_by's count, or a verdict's limit.
pub type Limit = Int where it >= 0

pub type AttachError = unknown_tile | outside_boundary | occupied | too_weak

pub AttachError is Shown {
  fn text(self) -> Text {
    match self {
      :unknown_tile => "no tile type has that name"
      :outside_boundary => "the site is outside the boundary"
      :occupied => "the site already has a tile"
      :too_weak => "the tile's matching glues don't reach the threshold"
    }
  }
}

// Checks a design and lays down its seed. Growth takes a random order, and the same random_seed
// gives the same order.
pub fn Assembly.new(design: Design, random_seed: Int = 0) -> Assembly fails DesignError {
  claim never panics
  claim succeeds == design.is_valid()
  claim if fails error { design.has_fault(error) }
  claim if succeeds { result.board.is_start_of(design) }

  board = Board(design)
  open = board.open_sites()
  Assembly { board, open, rng: random.new(random_seed) }
}

// Returns the number of tiles, including the seed's.
pub fn Assembly.tile_count(self) -> Size {
  claim never panics
  claim result == @board.placed.values().count(placed => placed.step == 0) + @board.steps

  @board.placed.size
}

// Returns the name of the type of the tile at a site.
pub fn Assembly.tile_at(self, site: Site) -> Str? {
  claim never panics
  claim (result is not none) == @board.placed.has(site)
  claim if @board.placed.get(site) is some(placed) {
    result == @board.tile_set.types[placed.tile].name
  }

  @name_of((try @board.placed.get(site)).tile)
}

// Returns every site that accepts some tile now, in no particular order.
pub fn Assembly.open_sites(self) -> List<Site> {
  claim never panics
  claim every site: Site { result.has(site) == @board.is_open(site) }
  claim every j in 0..result.size {
    every i in 0..j { result[i] != result[j] }
  }

  @open.keys()
}

// Returns the names of the types that could attach at a site now, in the design's order.
pub fn Assembly.qualifying(self, site: Site) -> List<Text> {
  claim never panics
  claim every id, tile in @board.tile_set.types {
    result.has(tile.name) == @board.accepts(site, id)
  }

  claim @board.tile_set.is_in_order(result)

  @board.tile_set.names_of(@board.qualifying(site))
}

// Says whether no site inside the boundary accepts any tile.
pub fn Assembly.is_finished(self) -> Bool {
  claim never panics
  claim result == every site: Site { not @board.is_open(site) }

  @open.is_empty()
}

// Attaches the tile that the caller chooses. A refusal changes nothing.
pub fn Assembly.attach(edit self, site: Site, name: Str) fails AttachError {
  claim never panics
  claim succeeds == any id, tile in @board.tile_set.types {
    tile.name == name and (old @board).accepts(site, id)
  }

  claim if succeeds { @tile_at(site) == name } else { identical(self, old self) }
  claim if succeeds { adds_one(old @board, @board, site) }
  claim if fails error {
    match error {
      :unknown_tile => not has_type(@board.tile_set.types, name)
      :outside_boundary => not @board.boundary.contains(site)
      :occupied => @board.placed.has(site)
      :too_weak => has_type(@board.tile_set.types, name)
        and @board.boundary.contains(site)
        and not @board.placed.has(site)
    }
  }

  tile = @board.tile_set.find(name) else fail :unknown_tile
  if not @board.boundary.contains(site) { fail :outside_boundary }
  if @board.placed.has(site) { fail :occupied }
  if not @board.qualifying(site).has(tile) { fail :too_weak }
  @place(site, tile)
}

// Picks an open site at random, attaches one of the types that qualify there, and returns the
// site. Returns none if growth is finished.
pub fn Assembly.step(edit self) -> ignorable Site? {
  claim never panics
  claim (result is none) == (old self).is_finished()
  claim if result is some(site) {
    (old @board).is_open(site)
      and adds_one(old @board, @board, site)
      and @tile_count() == (old self).tile_count() + 1
  } else {
    identical(self, old self)
  }

  if @is_finished() { return none }
  site = copy @open.key_at(@rng.below(@open.size))
  tiles = @board.qualifying(site)
  tile = tiles[@rng.below(tiles.size)]
  @place(site, tile)
  site
}

// Grows until it's finished. A design that never stops by itself will fill its boundary, so use
// grow_by if that may be too large.
pub fn Assembly.grow(edit self) {
  claim never panics
  claim terminates
  claim @is_finished()

  while not @is_finished() {
    decreases @board.boundary.area() - @board.placed.size

    @step()
    proof area_is_enough(@board.boundary, @board.placed.keys())
  }
}

// Attaches this many tiles, or fewer if growth finishes first.
pub fn Assembly.grow_by(edit self, count: Limit) {
  claim never panics
  claim @tile_count() <= (old self).tile_count() + count
  claim @tile_count() == (old self).tile_count() + count or @is_finished()

  for _ in 0..count {
    if @step() is none { return }
  }
}

// Returns the boundary that growth goes by now.
pub fn Assembly.boundary(self) -> Boundary {
  claim never panics
  claim result == @board.boundary

  @board.boundary
}

// Gives this assembly a new boundary, and attaches nothing. Tiles never leave, so it's refused
// unless it has room for all that are in place. A refusal changes nothing.
pub fn Assembly.move_boundary(edit self, boundary: Boundary) fails TileLeftOutside {
  claim never panics
  claim terminates
  claim succeeds == every site, _ in (old @board).placed { boundary.contains(site) }
  claim if succeeds { @boundary() == boundary }
  claim if fails error {
    @board.placed.has(error.site) and not boundary.contains(error.site)
  }

  claim if fails or boundary == (old self).boundary() { identical(self, old self) }
  claim identical(@board.placed, (old @board).placed) and @board.steps == (old @board).steps

  if boundary == @board.boundary { return }

  // The tiles stay as they are, so a site can only open if the old boundary kept it out.
  kept_out = @board.sites_just_outside()
  @board.move_boundary(boundary)
  @open.retain(site => boundary.contains(site))
  opened = kept_out.filter(site => @board.accepts_any(site))
  prove every site: Site {
    opened.has(site) == (kept_out.has(site) and @board.is_open(site))
  }

  @open.add_all(opened)
}

fn Assembly.place(edit self, site: Site, tile: Size) {
  proved require @board.accepts(site, tile)

  @board.place(site, tile)
  @open.swap_remove(site)
  refresh_around(edit @open, @board, site)
}

// A tile can only change what its four neighbors accept.
fn refresh_around(edit open: Set<Site>, board: Board, site: Site) {
  claim never panics
  claim every other: Site {
    open.has(other)
      == if site.touches(other) { board.is_open(other) } else { (old open).has(other) }
  }

  for side in Side.all {
    neighbor = site.neighbor(side) else continue
    if board.accepts_any(neighbor) { open.add(neighbor) } else { open.swap_remove(neighbor) }
  }
}

fn Assembly.name_of(self, tile: Size) -> Str { @board.tile_set.types[tile].name }

// Lets other modules' proofs name the board.
pub spec fn board_of(assembly: Assembly) -> Board { assembly.board }
