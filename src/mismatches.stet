// Edges where two tiles touch with different glues.

part of assembly

// An edge is named from its southern or western tile, so `side` is north or east.
pub data Mismatch {
  site: Site,
  side: Side,
  glue: Text?,  // This or the neighbor's is none if that side is bare.
  neighbor: Site,
  neighbor_glue: Text?,
}

// Returns every mismatched edge, including those within the seed.
pub fn Assembly.mismatches(self) -> List<Mismatch> {
  claim never panics
  claim every found in result {
    @is_mismatched(found.site, found.side) and @describes_edge(found)
  }

  claim every site: Site {
    every side: Side {
      if @is_mismatched(site, side) {
        result.any(found => found.site == site and found.side == side)
      }
    }
  }

  // No edge is reported twice.
  claim every j in 0..result.size {
    every i in 0..j {
      result[i].site != result[j].site or result[i].side != result[j].side
    }
  }

  @board.placed.filter_map((site, _) => @mismatch(site, :north))
    + @board.placed.filter_map((site, _) => @mismatch(site, :east))
}

fn Assembly.mismatch(self, site: Site, side: Side) -> Mismatch? {
  neighbor = try site.neighbor(side)
  types = @board.tile_set.types
  glue = types[(try @board.placed.get(site)).tile].glue(side)
  neighbor_glue = types[(try @board.placed.get(neighbor)).tile].glue(side.opposite())
  if glue == neighbor_glue { return none }
  Mismatch { site, side, glue, neighbor, neighbor_glue }
}

pub spec fn Assembly.is_mismatched(self, site: Site, side: Side) -> Bool {
  here = @board.placed.get(site) else return false
  neighbor = site.neighbor(side) else return false
  there = @board.placed.get(neighbor) else return false
  types = @board.tile_set.types
  match side {
    :north => types[here.tile].north != types[there.tile].south
    :east => types[here.tile].east != types[there.tile].west
    :south | :west => false
  }
}

// Whether a mismatch names the site across its edge, and the glues on both sides of it.
pub spec fn Assembly.describes_edge(self, found: Mismatch) -> Bool {
  here = @board.placed.get(found.site) else return false
  there = @board.placed.get(found.neighbor) else return false
  types = @board.tile_set.types
  is_across(found.site, found.side, found.neighbor) and match found.side {
    :north =>
      found.glue == types[here.tile].north and found.neighbor_glue == types[there.tile].south
    :east => found.glue == types[here.tile].east and found.neighbor_glue == types[there.tile].west
    :south | :west => false
  }
}
