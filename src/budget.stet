// Decides how far a search for rivals reaches, which is about how many tiles it may gather.
//
// Most tiles need no search. But one bond to spare can hide a wait, which hides the next, and so on
// across a whole design. So once long searches have cost a step for each tile, every tile gets a
// routine search, rival or not. Its reach keeps pace with that cost, so it adds little where it
// doesn't help.
//
// These numbers can't make a verdict wrong, but changing one may change the recipe that it gives.

// This covers all the sites within two steps.
const least_reach = 16

// A search that widens starts over, so it widens by a large factor. All of its narrower tries then
// add up to less than a seventh of its last reach.
pub const widening = 8

// Raising the routine reach searches every tile again, so it waits until the reach would grow by
// this factor. The earlier rounds then add up to less than a third of the last one.
const least_raise = 4

// A search returns two collections, and each has at most 2^56 items, as any does in Stet. This is
// no limit on a search, and just shows that a budget's sums can't overflow.
pub const largest_charge = 2 * (1 << 56)

type Charge = Int where 0 <= it <= largest_charge
type Reach = Int where 0 <= it <= least_reach + largest_charge
type TileCount = Size where it > 0

pub type Budget {
  pub readonly tile_count: TileCount,
  pub readonly routine_reach: Reach = 0,  // It's 0 until routine searches begin.
  // The tiles that searches have gathered beyond their first reach.
  pub readonly overrun: i128 = 0,
}
  claim @overrun >= 0

pub fn Budget.new(tile_count: TileCount) -> Budget { Budget { tile_count } }

pub fn Budget.searches_every_tile(self) -> Bool { @routine_reach > 0 }

pub fn Budget.first_reach(self) -> Int { max(least_reach, @routine_reach) }

// Counts the tiles that one site's search gathered in the end.
pub fn Budget.charge(edit self, gathered: Charge) { @overrun += max(0, gathered - @first_reach()) }

// Raises the routine reach if long searches have cost enough, and says whether it did.
pub fn Budget.raise_if_due(edit self) -> Bool {
  proved require @overrun <= @tile_count * largest_charge

  overrun_per_tile = Charge(@overrun / @tile_count)
  if overrun_per_tile <= least_raise * @routine_reach { return false }
  @routine_reach = least_reach + overrun_per_tile
  true
}
