# Reviews

## 2027-01-08, at 3d2a144
I found one bug, a slow verdict, and no wrong answer. Times are from a program that imports the package, built by `stet build`, on a machine that judges the 1,000 by 1,000 rectangle in 2.4 seconds.

### Bug: a verdict takes minutes when an unrelated row of tiles touches the design
**Input.** `Assembly(hooks(40_000)).verdict()`, where:

```stet
fn hooks(width: Int) -> Design {
  Design {
    tiles: [
      TileType { name: "A", west: "a", east: "b" },
      TileType { name: "B", west: "b", east: "a", north: "c" },
      TileType { name: "C", south: "c", west: "d" },
      TileType { name: "D", east: "d", south: "e" },
      TileType { name: "X", north: "e" },
      TileType { name: "W", east: "w", west: "w" },
    ],
    strengths: Map.of_pairs([("a", 1), ("b", 1), ("c", 1), ("d", 1), ("e", 1), ("w", 1)]),
    threshold: 1,
    seed: Map.of_pairs([(Site(0, 1), "A"), (Site(width - 1, 0), "W")]),
    boundary: Boundary(Site(0, -1), Site(width - 1, 2)),
  }
}
```
```text
DCDCDC
ABABAB
WWWWWW
```
X would fit under each D, but D needs that A first, by way of B and C. The W row grows west, and shares no glue with the rest.

**The right answer** is one ending of 120,000 tiles, in under a second. README.md says that the slower designs are those where a rival is ruled out "only by a long way round", and that "each such site costs as much as the tiles on its way round". Here every way round is three tiles, which is the shortest there can be.

**What it did.** It gave the right verdict after 91 seconds, and after 92 in a second run. `grow` takes 0.1 seconds. Doubling the width makes it at least four times as slow. At the smallest width below, random seeds 0 to 3 all take about as long.

| Width | Tiles | As above | With W's seed at y = -1, so that the rows don't touch | Without X |
|-|-|-|-|-|
| 10,000 | 30,000 | 3.6 s | 0.05 s | 0.06 s |
| 20,000 | 60,000 | 14 s | 0.11 s | 0.12 s |
| 40,000 | 120,000 | 91 s | 0.23 s | 0.22 s |
| 60,000 | 180,000 | 284 s | 0.49 s | 0.40 s |

### For the owner to decide
README.md or NOTES.md allows each of these, so I don't count them as bugs.
1. **Should a small move be cheap?** Growing a counter with a move before each row takes 3 seconds for 12 bits, 15 for 13 and 65 for 14. I stopped 16 bits after five minutes, though it grows in 1.3 seconds in one go.
2. **Should `draw` refuse a vast view?** README.md's example calls `draw(assembly.boundary())`, and the ticket's case 7 moves the boundary to the whole range of coordinates. Doing both to a 24-tile counter had taken 1.2 GB when I stopped it after 10 seconds.
3. **Should `grow_by` take any Int from 0 up?** `grow_by(Int.max_value())` panics, though `verdict(limit: Int.max_value())` works. Both panic on -1.
4. **Are the slower designs that README.md names fast enough?** Its path that doubles back takes 3 seconds for 10,000 tiles, and 14 for 20,000.
5. **Should an edge move inward past a tile?** This is NOTES.md's open question. The move is refused, as it says.
6. **Should a strict importer be able to release?** One with `must not panic` or `must terminate` can't, if it calls `grow` or `verdict`. With `must only panic explicitly`, it passes `stet prove`.

### What else I tried
- **A known answer.** A 1,000 by 1,000 Sierpinski pattern, grown in four stages, is Pascal's triangle mod 2 at every site. It has one ending, and two cut-off sites.
- **Rules that meet.** I took 20,000 random designs through eight rounds of a move, some growth and a verdict, at times going on from the ending. Pictures matched `tile_at` and `qualifying`, recipes replayed, growth by hand reached each ending, and a refused move named the first tile outside.
- **Edges and odd text.** Each of those runs was the same in a far corner of the grid, with strengths near the largest Int, with names that are empty, blank or have a newline, and with extra verdicts and moves to the same boundary.
- **Ties and sizes.** I tried 10,000 types that tie at every site, seeds of 200,000 tiles spaced up to 2^44 apart, and a million tiles as a square, a line, a strip and counters of 16 and 63 bits. Each grew and was judged in seconds.
- **README.md's four examples** print what it shows.
