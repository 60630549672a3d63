# Notes

## Open questions
None.

## Rules that must always hold
1. A tile attaches only if its glues that match the tiles already there add up to the threshold.
2. A tile never moves, changes or leaves, and none lies outside the boundary.
3. The open sites are exactly the empty sites inside the boundary that accept some tile, and growth is called finished only when there are none.
4. Every site that was filled while several types qualified is reported, with all of those types, and no other site is.
5. A tile's supporters are exactly the neighbors that it bonded to when it attached, even if fewer would have held it.
6. Every edge where two tiles touch with different glues is reported, once.
7. A generated counter or rectangle grows into just that, in any order, and stops by itself. If it's grown in stages, it ends as the same structure as in one go, once it has room.
8. A verdict is never wrong. It's "one ending" only if every order of growth from the tiles in place ends in just that structure, and "several endings" only with a recipe that replays to a real race. A race is found even if only a long way round leads to it.
9. If there's one ending and no cut-off site, it's also the only ending in any larger boundary.
10. Asking for a verdict changes nothing, not even the assembly's later random growth.
11. Moving the boundary rewrites no history: the steps, supporters and races so far read just as they did.
12. A verdict's time goes roughly by the number of tiles, and not by its square, for these designs in tests/designs.stet: a Sierpinski pattern or a rectangle with a post, and hooks beside a row. That's so at any size and random seed, and if they're turned, mirrored or renamed.

## Other rules
- A design is refused if its threshold is below 1, a strength is negative, a tile has a glue with no strength given, two types share a name, or its seed is empty, names an unknown type or reaches outside the boundary.
- Sizes have no fixed limit.
- The seed is taken as given. It needn't be connected or hold itself together. Its tiles have no supporters and no races, but their edges can mismatch. A trace starts with those that it needs, in no particular order.
- Strength has no bearing on mismatches: a glue of strength 0 mismatches a bare side, and where it matches it's neither a mismatch nor a supporter. A mismatch neither weakens a tile nor keeps it from attaching.
- Types with different names race even if their glues are the same. A tile that's attached by hand can win a race too.
- A refused move of the boundary names the first tile that it would leave outside, in the order of `placements`. A boundary whose corners are the wrong way round has no sites, so a move to it is always refused.
- Moving the boundary away and back again may change the later random order.
- A verdict follows the assembly's own random order up to the limit, and says "several endings" if the tiles that it grew show a contest, even though growth isn't finished. So which contest it names, and whether a limit is enough to find one, may depend on the random seed. It may be undecided though a race is ready now, and with no limit an endless design may go on growing though it has a contest.
- A shorter recipe may exist than the one that a verdict gives.
- Copies of an assembly share its tile types, so that a verdict's cost doesn't go by their number. Stet therefore doesn't let a `const` hold an assembly, though one can hold a design.
