// Grows structures from a seed, as square tiles stick wherever their matching glues bond strongly
// enough. This is Winfree's abstract tile assembly model, inside a boundary.

pub module

import ./src/assembly
import ./src/board
import ./src/counter as counters
import ./src/design
import ./src/grid
import ./src/recipe
import ./src/rectangle as rectangles

pub type Side = grid.Side
pub type Site = grid.Site
pub type Boundary = grid.Boundary

pub type TileType = design.TileType
pub type Design = design.Design
pub type DesignError = design.DesignError

pub type Assembly = assembly.Assembly
pub type Limit = assembly.Limit
pub type AttachError = assembly.AttachError
pub type TileLeftOutside = board.TileLeftOutside
pub type Placement = assembly.Placement
pub type Supporter = assembly.Supporter
pub type Race = assembly.Race
pub type Mismatch = assembly.Mismatch

pub type Verdict = assembly.Verdict
pub type Ending = assembly.Ending
pub type CutOff = assembly.CutOff
pub type Contest = recipe.Contest
pub type Attachment = recipe.Attachment

pub type EmptyRectangle = rectangles.EmptyRectangle

// Returns a design of width + height tile types, which grows north and east from (0, 0) into a
// solid rectangle, and stops by itself. Its boundary fits exactly.
pub fn rectangle(width: Int, height: Int) -> Design fails EmptyRectangle {
  claim never panics
  claim succeeds == (width >= 1 and height >= 1)

  rectangles.design(width, height)
}

pub type CounterError = counters.CounterError

// Returns a design of bits + 8 tile types, which counts in binary until every bit is 1, and stops
// by itself. Row y shows start + y, with its highest bit at x = 0. Its boundary fits exactly.
pub fn counter(bits: Int, start: Int = 0) -> Design fails CounterError {
  claim never panics
  claim succeeds == (1 <= bits <= 63 and 0 <= start < (1 << bits))
  claim if fails error { (error == :bits_out_of_range) == not (1 <= bits <= 63) }

  counters.design(bits, start)
}
