// Grows structures from a seed, as square tiles stick wherever their matching glues bond strongly
// enough. This is Winfree's abstract tile assembly model, inside a boundary.

pub module

import ./src/assembly
import ./src/design
import ./src/grid

pub type Side = grid.Side
pub type Site = grid.Site
pub type Boundary = grid.Boundary

pub type TileType = design.TileType
pub type Design = design.Design
pub type DesignError = design.DesignError

pub type Assembly = assembly.Assembly
pub type AttachError = assembly.AttachError
pub type Placement = assembly.Placement
pub type Supporter = assembly.Supporter
pub type Race = assembly.Race
pub type Mismatch = assembly.Mismatch
