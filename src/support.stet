// What held each tile when it attached.

part of assembly

pub data Placement {
  site: Site,
  tile: Text,
  step: Size,  // This is 0 for the seed's tiles. The others count from 1 as they attach.
  supporters: List<Supporter>,
}

// A neighbor that a tile bonded to as it attached.
pub data Supporter {
  side: Side,  // The side of the supported tile.
  site: Site,
  glue: Text,
  strength: Int,
}

// Returns the whole structure: the seed, and then the other tiles in the order they attached.
pub fn Assembly.placements(self) -> List<Placement> {
  claim never panics
  claim result.size == @tile_count()
  claim every site: Site { lists(result, site) == @board.placed.has(site) }

  claim every found in result { @is_placed(found) }

  // The seed comes first, and the steps after it count up by one.
  claim every at, found in result { found.step == max(0, at + 1 - (result.size - @board.steps)) }

  @board.placed.map((site, _) => @placement(site))
}

fn Assembly.placement(self, site: Site) -> Placement {
  claim result.site == site and @is_placed(result)

  placed = @board.placed[site]
  Placement { site, tile: @name_of(placed.tile), step: placed.step, supporters: @supporters(site) }
}

// Returns a tile's supporters, clockwise from the north. An empty site has none, and nor does a
// tile of the seed.
pub fn Assembly.supporters(self, site: Site) -> List<Supporter> {
  claim never panics
  claim @are_supporters(site, result)

  Side.all.filter_map(side => @supporter(site, side))
}

fn Assembly.supporter(self, site: Site, side: Side) -> Supporter? {
  claim (result is not none) == (@support(site, side) > 0)
  claim if result is some(found) { found.side == side and @describes(site, found) }

  placed = try @board.placed.get(site)
  tile = @board.tile_set.types[placed.tile]
  strength = @board.tile_set.bond(tile.glue(side), @board.glue_toward(site, side, placed.step - 1))
  if strength <= 0 { return none }
  Supporter { side, site: try site.neighbor(side), glue: try tile.glue(side), strength }
}

// Returns a tile, its supporters, theirs and so on back to the seed, in the order they attached.
// Those alone are enough to grow the tile again. The list is empty if the site is.
pub fn Assembly.trace_support(self, site: Site) -> List<Placement> {
  claim never panics
  claim terminates
  claim if @board.placed.has(site) { @is_trace(site, result) } else { result.is_empty() }
  claim every j in 0..result.size {
    every i in 0..j { result[i].step <= result[j].step }
  }

  // No tile comes before one that it needs.
  claim every at, placement in result {
    every supporter in placement.supporters { lists(result[..at], supporter.site) }
  }

  if not @board.placed.has(site) { return [] }

  var found = @gather_support(site)
  found.sort_by_int(placement => placement.step)
  proof supporters_come_first(self, site, found)
  found
}

// Returns the tiles of a trace, in no particular order.
fn Assembly.gather_support(self, site: Site) -> List<Placement> {
  require @board.placed.has(site)
  claim terminates
  claim @is_trace(site, result)

  var seen = Set.of([site]), waiting: List<Site> = [site], found = List<Placement>()
  while waiting.pop() is some(next) {
    invariant every other in seen { @board.placed.has(other) }
    invariant every other: Site {
      seen.has(other) == (waiting.has(other) or lists(found, other))
    }

    invariant every other in waiting { not lists(found, other) }
    invariant waiting.all_distinct(other => other)
    invariant found.all_distinct(done => done.site)
    invariant every done in found { @is_placed(done) }
    invariant every other: Site {
      seen.has(other) == (other == site or supports_any(found, other))
    }

    invariant seen.size == waiting.size + found.size
    decreases @board.placed.size - found.size

    proof pigeonhole(seen.keys(), other => other, @board.placed.keys())
    placement = @placement(next)
    for at, supporter in placement.supporters {
      invariant every other in seen { @board.placed.has(other) }
      invariant every other: Site {
        seen.has(other) == (other == next or waiting.has(other) or lists(found, other))
      }

      invariant every other in waiting { other != next and not lists(found, other) }
      invariant waiting.all_distinct(other => other)
      invariant every other: Site {
        seen.has(other)
          == (other == site
            or supports_any(found, other)
            or placement.supporters[..at].any(held => held.site == other))
      }

      invariant seen.size == waiting.size + found.size + 1

      if seen.add(supporter.site) { waiting.push(supporter.site) }
    }

    found.push(placement)
  }

  found
}

proof fn supporters_come_first(assembly: Assembly, site: Site, trace: [Placement]) {
  require assembly.is_trace(site, trace)
  require every j in 0..trace.size {
    every i in 0..j { trace[i].step <= trace[j].step }
  }

  claim every at, placement in trace {
    every supporter in placement.supporters { lists(trace[..at], supporter.site) }
  } by {
    prove supports_any(trace, supporter.site)
  }
}

// Whether a list has the tile at a site and every supporter of a tile that it has, once each, and
// no others.
pub spec fn Assembly.is_trace(self, site: Site, trace: [Placement]) -> Bool {
  (every other: Site {
    lists(trace, other) == (other == site or supports_any(trace, other))
  })
    and (every placement in trace { @is_placed(placement) })
    and trace.all_distinct(placement => placement.site)
}

pub spec fn lists(placements: [Placement], site: Site) -> Bool {
  any placement in placements { placement.site == site }
}

// Whether the tile at a site is a supporter of one of these.
pub spec fn supports_any(placements: [Placement], site: Site) -> Bool {
  any placement in placements {
    placement.supporters.any(supporter => supporter.site == site)
  }
}

// The strength of the bond that a tile made on one side as it attached.
pub spec fn Assembly.support(self, site: Site, side: Side) -> Int {
  own = glue_at(@board.tile_set, @board.placed, site, side, @board.steps)
  @board.tile_set.matching_strength(own, @board.faced(site)[Int(side)])
}

// Whether a placement gives its site's tile, step and supporters.
pub spec fn Assembly.is_placed(self, placement: Placement) -> Bool {
  @board.placed.get(placement.site) is some(placed)
    and placement.tile == @board.tile_set.types[placed.tile].name
    and placement.step == placed.step
    and @are_supporters(placement.site, placement.supporters)
}

// Whether a list has each bond that a tile made as it attached, once, and clockwise from the north.
pub spec fn Assembly.are_supporters(self, site: Site, supporters: [Supporter]) -> Bool {
  (every side: Side {
    supporters.any(found => found.side == side) == (@support(site, side) > 0)
  })
    and (every found in supporters { @describes(site, found) })
    and every j in 0..supporters.size {
      every i in 0..j { Int(supporters[i].side) < Int(supporters[j].side) }
    }
}

pub spec fn Assembly.describes(self, site: Site, supporter: Supporter) -> Bool {
  site.neighbor(supporter.side) == supporter.site
    and @board.faced(site)[Int(supporter.side)] == supporter.glue
    and @support(site, supporter.side) == supporter.strength
    and @board.placed.get(supporter.site) is some(earlier)
    and @board.placed.get(site) is some(later)
    and earlier.step < later.step
}
