# Notes

## Open questions
- Is it a race when a rival would have qualified only in another order of growth? The spec says "filled while several types qualified", so it isn't reported. A run with no races therefore doesn't show that a design has only one outcome. Nor do many runs: where arms of 3 and 12 tiles grow to meet, about 1 run in 100 reports a race. The alternative is to report, as well, each site where another type would stick among its final neighbors, which would flag some sound designs too.
- Is a glue that faces a bare side a mismatch? Here it is, whatever its strength. A mismatch names both glues, so a caller can leave those out.
- May a glue repel? Here a negative strength is refused, since it could leave a tile in place that no longer holds.
- Should equal designs grow alike? Two that list their seed's tiles in different orders are equal, but the same random seed may grow them differently. Sorting the seed would mend that, and change the runs that users have now.
- Should sizes have a limit? Here they have none, so `rectangle(Int.max_value(), 1)`, or a picture of all of `counter(40)`, uses memory until there's none left. A limit would give an error instead, but refuse some sizes that a larger machine could hold.

## Rules that must always hold
1. A tile attaches only if its glues that match the tiles already there add up to the threshold.
2. A tile never moves, changes or leaves, and none lies outside the boundary.
3. The open sites are exactly the empty sites inside the boundary that accept some tile, and growth is called finished only when there are none.
4. Every site that was filled while several types qualified is reported, with all of those types, and no other site is.
5. A tile's supporters are exactly the neighbors that it bonded to when it attached.
6. Every edge where two tiles touch with different glues is reported, once.
7. A generated counter or rectangle grows into just that, in any order, and stops by itself.

## Other rules
- A design is refused if its threshold is below 1, a strength is negative, a tile has a glue with no strength given, two types share a name, or its seed is empty, names an unknown type or reaches outside the boundary.
- The seed is taken as given. It needn't be connected or hold itself together. Its tiles have no supporters and no races, but their edges can mismatch.
- A mismatch neither weakens a tile nor keeps it from attaching.
- A matching glue of strength 0 is neither a supporter nor a mismatch.
- Every bond that a tile makes as it attaches is a supporter, even if fewer would have held it.
- A trace starts with the seed's tiles that it needs, in no particular order.
- Types with different names race even if their glues are the same. A tile that's attached by hand can win a race too.
- Each step picks evenly among the open sites, and then evenly among the types that qualify there. A stronger bond isn't likelier to win.
