// Sites where only the boundary stops growth.

part of assembly

pub data CutOff {
  site: Site,
  qualifying: List<Text>,  // The types that would stick there, in the design's order.
}

// Returns the sites outside the boundary that would accept a tile but for it, by rows from south to
// north, and from west to east within a row.
fn Assembly.cut_off(self) -> List<CutOff> {
  claim @are_cut_off(result)

  var found = @board.sites_just_outside().filter_map(site => @cut_off_at(site))
  prove every site: Site {
    found.any(cut => cut.site == site)
      == (attracts(@board, site) and not @board.boundary.contains(site))
  }

  prove found.all_distinct(cut => cut.site)
  found.sort_by(cut => (cut.site.y, cut.site.x))
  found
}

fn Assembly.cut_off_at(self, site: Site) -> CutOff? {
  claim (result is not none) == attracts(@board, site)
  claim if result is some(cut) { cut.site == site and @describes_cut(cut) }

  tiles = @board.tile_set.qualifying(@board.facing(site, @board.steps))
  if tiles.is_empty() { return none }
  CutOff { site, qualifying: @board.tile_set.names_of(tiles) }
}

// Whether a list has just the sites outside the boundary that attract a tile, once each, by rows.
pub spec fn Assembly.are_cut_off(self, cuts: [CutOff]) -> Bool {
  (every site: Site {
    cuts.any(cut => cut.site == site)
      == (attracts(@board, site) and not @board.boundary.contains(site))
  })
    and (every cut in cuts { @describes_cut(cut) })
    and every j in 0..cuts.size {
      every i in 0..j {
        (cuts[i].site.y, cuts[i].site.x) < (cuts[j].site.y, cuts[j].site.x)
      }
    }
}

// Whether a cut-off site names just the types that would stick there, in the design's order.
pub spec fn Assembly.describes_cut(self, cut: CutOff) -> Bool {
  opaque
  set = @board.tile_set
  facing = glues_around(set, @board.placed, cut.site, @board.steps)
  set.is_in_order(cut.qualifying) and every tile in set.types {
    cut.qualifying.has(tile.name) == set.reaches_threshold(tile, facing)
  }
}
