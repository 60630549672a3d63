// What each refusal says, when a program prints it.

import tiles { AttachError, CounterError, DesignError, EmptyRectangle, Site, TileLeftOutside }

fn design_message(error: DesignError) -> Text { "{error}" }

test design_message {
  :threshold_too_low(0)               => "the threshold is 0, but has to be at least 1"
  :negative_strength("g")             => "the glue 'g' has a negative strength"
  :unknown_glue("g")                  => "the glue 'g' has no strength"
  :duplicate_tile("t")                => "two tile types are named 't'"
  :empty_seed                         => "the seed has no tiles"
  :unknown_seed_tile("t")             => "the seed has a tile 't', but no type has that name"
  :seed_outside_boundary(Site(1, -2)) => "the seed's tile at (1, -2) is outside the boundary"
}

fn attach_message(error: AttachError) -> Text { "{error}" }

test attach_message {
  :unknown_tile     => "no tile type has that name"
  :outside_boundary => "the site is outside the boundary"
  :occupied         => "the site already has a tile"
  :too_weak         => "the tile's matching glues don't reach the threshold"
}

fn counter_message(error: CounterError) -> Text { "{error}" }

test counter_message {
  :bits_out_of_range  => "a counter has from 1 to 63 bits"
  :start_out_of_range => "a counter's start has to be at least 0, and fit in its bits"
}

test "an empty rectangle's message gives the least size" {
  error = EmptyRectangle {}
  expect "{error}" == "a rectangle's width and height have to be at least 1"
}

test "a refused move's message names the tile" {
  error = TileLeftOutside { site: Site(1, -2) }
  expect "{error}" == "the tile at (1, -2) would be outside the boundary"
}
