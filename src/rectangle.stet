// A tile set that builds a rectangle.

part proofs/rectangle

import ./board { Board }
import ./design { Design, TileType }
import ./grid { Boundary, Side, Site }
import ./proofs/plan {
  Slot, agree, always_agrees, builds, edges_match, growth_follows, is_forced, needs_all, offered,
}
import ./tile_set { TileSet }

pub data EmptyRectangle {}

pub EmptyRectangle is Shown {
  fn text(self) -> Text { "a rectangle's width and height have to be at least 1" }
}

// Two arms grow from the corner by strong glues, each of which is used just once, so the arms end
// at the right lengths. The filler needs a weak bond to both the south and the west, so it can't
// spread past them.
pub fn design(width: Int, height: Int) -> Design {
  claim succeeds == (width >= 1 and height >= 1)
  claim if succeeds { is_rectangle_design(result, width, height) }
  claim if succeeds { result.is_valid() } by { is_accepted(result, width, height) }

  // It builds the rectangle in any order of growth, and inside any boundary.
  claim if succeeds {
    every board: Board {
      if board.is_run_of(result) { builds(board, result.boundary) }
    }
  } by {
    grows_as_planned(result, width, height, board)
  }

  claim if succeeds { always_agrees(result) } by {
    // Every run follows the same plan, whatever boundaries it has had.
    runs_agree(result, width, height)
  }

  if width < 1 or height < 1 { fail EmptyRectangle {} }

  var strengths = Map<Text, Int>.of_pairs([("fill", 1)])
  var tiles: List<TileType> = [
    TileType { name: "corner", east: link("x", 1, width), north: link("y", 1, height), label: 'o' },
    TileType { name: "filler", north: "fill", east: "fill", south: "fill", west: "fill" },
  ]

  for x in 1..width {
    invariant has_parts(tiles, strengths, width, height, x, 1)

    strengths.put("x {x}", 2)
    east = link("x", x + 1, width)
    tiles.push(TileType { name: "bottom {x}", west: "x {x}", east, north: "fill", label: '-' })
  }

  for y in 1..height {
    invariant has_parts(tiles, strengths, width, height, width, y)

    strengths.put("y {y}", 2)
    north = link("y", y + 1, height)
    tiles.push(TileType { name: "left {y}", south: "y {y}", north, east: "fill", label: '|' })
  }

  Design {
    tiles,
    strengths,
    threshold: 2,
    seed: Map.of_pairs([(Site(0, 0), "corner")]),
    boundary: Boundary(Site(0, 0), Site(width - 1, height - 1)),
  }
}

// Returns the glue that holds an arm's tile at this position, or none if the arm has ended.
fn link(axis: Str, position: Int, length: Int) -> Text? {
  if position < length { "{axis} {position}" } else { none }
}
