// Sites where different types competed.

part of assembly

pub data Race {
  site: Site,
  step: Size,
  winner: Text,
  contenders: List<Text>,  // Every type that qualified, the winner too, in the design's order.
}

// Returns every site that was filled while several types qualified, in the order they were filled.
pub fn Assembly.races(self) -> List<Race> {
  claim never panics
  claim every site: Site {
    result.any(race => race.site == site) == @was_contested(site)
  }

  claim every race in result { @is_accurate(race) }
  claim every j in 0..result.size {
    every i in 0..j { result[i].step < result[j].step }
  }

  @board.placed.filter_map((site, _) => @race_at(site))
}

// Returns the race for one site, if there was one. Call it after each step to stop at the first.
pub fn Assembly.race_at(self, site: Site) -> Race? {
  claim never panics
  claim (result is not none) == @was_contested(site)
  claim if result is some(race) { race.site == site and @is_accurate(race) }

  placed = try @board.placed.get(site)
  tiles = @board.tile_set.qualifying(@board.facing(site, placed.step - 1))
  if tiles.size < 2 { return none }

  // The first two are different types, and both qualified.
  prove tiles[0] < tiles[1]
    and @qualified(site, @board.tile_set.types[tiles[0]])
    and @qualified(site, @board.tile_set.types[tiles[1]])
  Race {
    site,
    step: placed.step,
    winner: @name_of(placed.tile),
    contenders: @board.tile_set.names_of(tiles),
  }
}

// Whether a type would have stuck at the moment when a site was filled.
pub spec fn Assembly.qualified(self, site: Site, tile: TileType) -> Bool {
  @board.tile_set.reaches_threshold(tile, @board.faced(site))
}

pub spec fn Assembly.was_contested(self, site: Site) -> Bool {
  types = @board.tile_set.types
  any i, one in types {
    any j, other in types { i != j and @qualified(site, one) and @qualified(site, other) }
  }
}

pub spec fn Assembly.is_accurate(self, race: Race) -> Bool {
  @board.placed.get(race.site) is some(placed)
    and race.step == placed.step
    and race.winner == @board.tile_set.types[placed.tile].name
    and race.contenders.has(race.winner)
    and @board.tile_set.is_in_order(race.contenders)
    and every tile in @board.tile_set.types {
      race.contenders.has(tile.name) == @qualified(race.site, tile)
    }
}
