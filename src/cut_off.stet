// Sites where only the boundary stops growth.

part of assembly

pub data CutOff {
  site: Site,
  qualifying: List<Text>,  // The types that would stick there, in the design's order.
}

// Returns the sites outside the boundary that would accept a tile but for it, by rows from south to
// north, and from west to east within a row.
fn Assembly.cut_off(self) -> List<CutOff> {
  var found = sites_just_outside(@board).filter_map(site => @cut_off_at(site))
  found.sort_by(cut => (cut.site.y, cut.site.x))
  found
}

fn Assembly.cut_off_at(self, site: Site) -> CutOff? {
  tiles = @board.tile_set.qualifying(@board.facing(site, @board.steps))
  if tiles.is_empty() { return none }
  CutOff { site, qualifying: @names_of(tiles) }
}

// Looks only next to tiles, so the boundary's size costs nothing.
fn sites_just_outside(board: Board) -> Set<Site> {
  var outside = Set<Site>()
  for filled, _ in board.placed {
    for side in Side.all {
      neighbor = filled.neighbor(side) else continue
      if not board.boundary.contains(neighbor) { outside.add(neighbor) }
    }
  }

  outside
}
