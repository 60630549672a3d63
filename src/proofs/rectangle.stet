// Why a rectangle's design grows into that rectangle.

part of rectangle

spec fn arm_glue(axis: [u8], position: Int) -> [u8] { axis + " " + signed_decimal(position) }

// Whether a side has the glue for this position in an arm, or is bare if the arm has ended.
spec fn is_link(glue: Text?, axis: [u8], position: Int, length: Int) -> Bool {
  if position < length {
    glue is some(name) and name == arm_glue(axis, position)
  } else {
    glue is none
  }
}

// Whether these are the corner, the filler, and each arm's tiles before x_end and y_end.
spec fn has_parts(
  tiles: [TileType],
  strengths: Map<Text, Int>,
  width: Int,
  height: Int,
  x_end: Int,
  y_end: Int,
) -> Bool {
  tiles.size == x_end + y_end
    and x_end >= 1
    and y_end >= 1
    and tiles[0].name == "corner"
    and is_link(tiles[0].east, "x", 1, width)
    and is_link(tiles[0].north, "y", 1, height)
    and tiles[0].south is none
    and tiles[0].west is none
    and tiles[1].name == "filler"
    and tiles[1].north == "fill"
    and tiles[1].east == "fill"
    and tiles[1].south == "fill"
    and tiles[1].west == "fill"
    and strengths.get("fill") == 1
    and (every _, strength in strengths { strength >= 0 })
    and (every id in 2..x_end + 1 { is_bottom(tiles[id], strengths, id - 1, width) })
    and every id in x_end + 1..tiles.size { is_left(tiles[id], strengths, id - x_end, height) }
}

spec fn is_bottom(tile: TileType, strengths: Map<Text, Int>, x: Int, width: Int) -> Bool {
  tile.name == "bottom " + signed_decimal(x)
    and tile.west is some(glue)
    and glue == arm_glue("x", x)
    and strengths.get(glue) == 2
    and is_link(tile.east, "x", x + 1, width)
    and tile.north == "fill"
    and tile.south is none
}

spec fn is_left(tile: TileType, strengths: Map<Text, Int>, y: Int, height: Int) -> Bool {
  tile.name == "left " + signed_decimal(y)
    and tile.south is some(glue)
    and glue == arm_glue("y", y)
    and strengths.get(glue) == 2
    and is_link(tile.north, "y", y + 1, height)
    and tile.east == "fill"
    and tile.west is none
}

spec fn is_rectangle_design(design: Design, width: Int, height: Int) -> Bool {
  has_parts(design.tiles, design.strengths, width, height, width, height)
    and design.threshold == 2
    and (every site: Site {
      design.seed.get(site) == if site == Site(0, 0) { some("corner") } else { none }
    })
    and design.boundary.south_west == Site(0, 0)
    and design.boundary.north_east.x == width - 1
    and design.boundary.north_east.y == height - 1
}

// Each tile comes after its neighbors to the south and the west.
spec fn slot_at(site: Site, width: Int, height: Int) -> Slot? {
  if not (0 <= site.x < width and 0 <= site.y < height) { return none }
  tile = if site.x == 0 and site.y == 0 {
    0
  } else if site.y == 0 {
    site.x + 1
  } else if site.x == 0 {
    width + site.y
  } else {
    1
  }

  Slot { tile, rank: site.x + site.y }
}

proof fn site_is_sound(set: TileSet, width: Int, height: Int, site: Site) {
  require has_parts(set.types, set.strengths, width, height, width, height), set.threshold == 2
  claim needs_all(set, at => slot_at(at, width, height), site)
  claim edges_match(set, at => slot_at(at, width, height), site)
  claim site == Site(0, 0) or is_forced(set, at => slot_at(at, width, height), site)
}

proof fn grows_as_planned(design: Design, width: Int, height: Int, board: Board) {
  require is_rectangle_design(design, width, height), board.is_run_of(design)
  claim every site, entry in board.placed { slot_at(site, width, height)?.tile == entry.tile }
  claim builds(board, design.boundary)

  prove every site: Site {
    needs_all(board.tile_set, at => slot_at(at, width, height), site)
      and edges_match(board.tile_set, at => slot_at(at, width, height), site)
      and (site == Site(0, 0) or is_forced(board.tile_set, at => slot_at(at, width, height), site))
  } by {
    site_is_sound(board.tile_set, width, height, site)
  }

  growth_follows(board, at => slot_at(at, width, height), Site(0, 0), design.boundary)
}

proof fn runs_agree(design: Design, width: Int, height: Int) {
  require is_rectangle_design(design, width, height)
  claim always_agrees(design)

  prove every one: Board {
    every other: Board {
      if one.is_run_of(design) and other.is_run_of(design) { agree(one, other) }
    }
  } by {
    grows_as_planned(design, width, height, one)
    grows_as_planned(design, width, height, other)
  }
}

proof fn is_accepted(design: Design, width: Int, height: Int) {
  require is_rectangle_design(design, width, height)
  claim design.is_valid()
}
