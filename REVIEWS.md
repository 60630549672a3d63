# Reviews

## 2027-01-08, at 3d2a144
I found one bug, a slow verdict, and no wrong answer. Times are from a program that imports the package, built by `stet build`, on a machine that judges the 1,000 by 1,000 rectangle in 2.4 seconds.

### Bug: a verdict takes minutes when an unrelated row of tiles touches the design
**Input.** `Assembly(hooks(40_000)).verdict()`, where:

```stet
fn hooks(width: Int) -> Design {
  Design {
    tiles: [
      TileType { name: "A", west: "a", east: "b" },
      TileType { name: "B", west: "b", east: "a", north: "c" },
      TileType { name: "C", south: "c", west: "d" },
      TileType { name: "D", east: "d", south: "e" },
      TileType { name: "X", north: "e" },
      TileType { name: "W", east: "w", west: "w" },
    ],
    strengths: Map.of_pairs([("a", 1), ("b", 1), ("c", 1), ("d", 1), ("e", 1), ("w", 1)]),
    threshold: 1,
    seed: Map.of_pairs([(Site(0, 1), "A"), (Site(width - 1, 0), "W")]),
    boundary: Boundary(Site(0, -1), Site(width - 1, 2)),
  }
}
```
```text
DCDCDC
ABABAB
WWWWWW
```
X would fit under each D, but D needs that A first, by way of B and C. The W row grows west, and shares no glue with the rest.

**The right answer** is one ending of 120,000 tiles, in under a second. README.md says that the slower designs are those where a rival is ruled out "only by a long way round", and that "each such site costs as much as the tiles on its way round". Here every way round is three tiles, which is the shortest there can be.

**What it did.** It gave the right verdict after 91 seconds, and after 92 in a second run. `grow` takes 0.1 seconds. Doubling the width makes it at least four times as slow. At the smallest width below, random seeds 0 to 3 all take about as long.

| Width | Tiles | As above | With W's seed at y = -1, so that the rows don't touch | Without X |
|-|-|-|-|-|
| 10,000 | 30,000 | 3.6 s | 0.05 s | 0.06 s |
| 20,000 | 60,000 | 14 s | 0.11 s | 0.12 s |
| 40,000 | 120,000 | 91 s | 0.23 s | 0.22 s |
| 60,000 | 180,000 | 284 s | 0.49 s | 0.40 s |

### For the owner to decide
README.md or NOTES.md allows each of these, so I don't count them as bugs.
1. **Should a small move be cheap?** Growing a counter with a move before each row takes 3 seconds for 12 bits, 15 for 13 and 65 for 14. I stopped 16 bits after five minutes, though it grows in 1.3 seconds in one go.
2. **Should `draw` refuse a vast view?** README.md's example calls `draw(assembly.boundary())`, and the ticket's case 7 moves the boundary to the whole range of coordinates. Doing both to a 24-tile counter had taken 1.2 GB when I stopped it after 10 seconds.
3. **Should `grow_by` take any Int from 0 up?** `grow_by(Int.max_value())` panics, though `verdict(limit: Int.max_value())` works. Both panic on -1.
4. **Are the slower designs that README.md names fast enough?** Its path that doubles back takes 3 seconds for 10,000 tiles, and 14 for 20,000.
5. **Should an edge move inward past a tile?** This is NOTES.md's open question. The move is refused, as it says.
6. **Should a strict importer be able to release?** One with `must not panic` or `must terminate` can't, if it calls `grow` or `verdict`. With `must only panic explicitly`, it passes `stet prove`.

### What else I tried
- **A known answer.** A 1,000 by 1,000 Sierpinski pattern, grown in four stages, is Pascal's triangle mod 2 at every site. It has one ending, and two cut-off sites.
- **Rules that meet.** I took 20,000 random designs through eight rounds of a move, some growth and a verdict, at times going on from the ending. Pictures matched `tile_at` and `qualifying`, recipes replayed, growth by hand reached each ending, and a refused move named the first tile outside.
- **Edges and odd text.** Each of those runs was the same in a far corner of the grid, with strengths near the largest Int, with names that are empty, blank or have a newline, and with extra verdicts and moves to the same boundary.
- **Ties and sizes.** I tried 10,000 types that tie at every site, seeds of 200,000 tiles spaced up to 2^44 apart, and a million tiles as a square, a line, a strip and counters of 16 and 63 bits. Each grew and was judged in seconds.
- **README.md's four examples** print what it shows.

## 2027-01-08, at 737227f, a second review
I found one more slow verdict, on a smaller and plainer design, and no wrong answer. Times are from a built importer, on a machine that judges the 1,000 by 1,000 rectangle in 1 to 2 seconds.

### Bug: one more seed tile makes a small rectangle's verdict take minutes
**Input.** `Assembly(posted(200)).verdict()`, where:

```stet
fn posted(size: Int) -> Design {
  var design = tiles.rectangle(size, size)
  design.tiles.push(TileType { name: "decoy", north: "fill", east: "fill" })
  design.tiles.push(TileType { name: "post", west: "fill", label: 'P' })
  design.seed[Site(size, size - 1)] = "post"
  design.boundary = Boundary(Site(0, 0), Site(size, size - 1))
  design
}
```
```text
|###P
|###.
|###.
o---.
```
The decoy is the one in test/importer.sh, and never attaches. The post touches just the far corner.

**The right answer** is one ending of 40,001 tiles, in under a second. README.md says that the slower designs are those where a rival fits against a later neighbor that "rests on the site only by a long way round". Here there's no way round at all. Wherever the decoy would fit, both of the neighbors that it needs have that very site as a supporter, in every order.

**What it did.** It gave the right verdict after 274 seconds, and after 243 in a second run. `grow` takes 0.04 seconds. At size 100, random seeds 0 to 3 take 8 to 15 seconds.

| Size | Tiles | As above | With the post's west side bare | Without the decoy |
|-|-|-|-|-|
| 50 | 2,501 | 0.7 s | 0.005 s | 0.006 s |
| 100 | 10,001 | 15 s | 0.02 s | 0.03 s |
| 150 | 22,501 | 88 s | 0.04 s | 0.03 s |
| 200 | 40,001 | 274 s | 0.04 s | 0.05 s |

**It needs no decoy.** Take the four Sierpinski types, with south a, west b, and a xor b to the north and east, each of strength 1, at threshold 2. Seed row 0 and column 0 of a 200 by 200 square with a type that has "1" to the north and east, in the boundary (0, 0) to (200, 199). The verdict takes 0.04 seconds. With one more seed tile at (200, 199), whose west glue is "0", it takes 325.

### Another input for the first review's bug
The row needn't be unrelated, or touch the rival's site. In `hooks`, seed A at (0, 0) and W at (width - 1, 2), in the boundary between those two. Give C's north and W's south a new glue r. Set the threshold to 2, c and r to strength 1, and the other glues to 2. Each C now needs both its B and the W above it, and the way round from A to D is still three tiles. A width of 10,000 takes 3 seconds, 20,000 takes 14, and 40,000 takes 69.

### For the owner to decide
README.md or NOTES.md allows each of these, so I don't count them as bugs.
1. **Should a race that's ready now settle a verdict?** Add a twin of "filler" to the 2 by 2 rectangle, and take two steps. `qualifying(Site(1, 1))` names both, but `verdict(limit: 0)` is undecided. From the seed, so is a limit of 2, though the recipe has two entries.
2. **Should a contest beside the seed be found with no limit?** In README.md's two arms, give "left" a north glue p of strength 1, add a type with p to the north and south, and use the whole grid. `verdict(limit: 100)` finds the contest for each of 100 random seeds. `verdict()` finds it at once for random seed 2. For 0, 1 and 3 it was still growing, past 0.6 GB, when I stopped it after 10 seconds.
3. **Should cut-off sites be cheap when many types qualify?** A line of 10,000 tiles, with 10,000 types that would stick all along its north side but for the boundary, takes 5 seconds and 4 GB to judge. The answer does hold 100 million names, but a caller can't ask without them.
4. **Should some labels be refused?** A tile labeled `+` or `.` is drawn just like an open or an empty site, and a newline splits its row.

### What else I tried
- **Types that never attach.** I tried every type over the counter's eight counting glues, and added all 4,635 that leave a small counter one ending. Likewise for 128 over three of the rectangle's glues. A million tiles of each were still judged in about a second.
- **Traces.** I grew the last tile's trace again by hand, in a million tiles as a counter, a column, a flood and both diagonal staircases. Each took seconds, and gave the same supporters.
- **Tasks.** Sixteen tasks copied one part-grown counter, grew it by different amounts and judged it. Each ending had the placements of a run on its own, and the original kept its 101 tiles.
- **Random seeds with a pattern.** The first step is even over 8,000 seeds that go up by 1, -1, 2^32 or 2^48.
- **Importers.** One with its own claims on both generators, `attach` and the reports passes `stet release` and `stet prove deps`. A design in a `const` works.
- **Other targets.** All 112 tests pass as JavaScript and as Wasm.
