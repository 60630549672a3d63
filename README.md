# tiles
This Stet package is for people who teach computation or design patterns that build themselves. It grows a structure from a seed of square tiles, which carry a glue on each side. A tile sticks wherever the strengths of its matching glues add up to a threshold, and never moves afterward. This is Winfree's abstract tile assembly model, inside a boundary.

You give it a design, and it grows that design and reports three things:
- A tile's **supporters** are the neighbors that it bonded to as it attached.
- A **race** is a site that was filled while several types of tile qualified for it.
- A **mismatch** is an edge where two tiles touch with different glues, or with a glue against a bare side.

It can also generate counters and rectangles, and tell whether a design always builds the same thing.

Add it to your program with `stet add PATH lab/tiles`, where PATH is this folder. It needs no permissions. Each example below is a whole program, which you can save as your src/main.stet and start with `stet run`.

## Grow a design and read its reports
This design builds a square of four tiles, under a lid that's part of the seed. The corner's glues are weak, so it has to wait for both of its neighbors. A rogue type can take the corner's place, but has a glue where it touches the bare lid.

```stet
import lab/tiles { Assembly, Boundary, Design, Site, TileType }

fn main() {
  design = Design {
    tiles: [
      TileType { name: "seed", north: "up", east: "along" },
      TileType { name: "post", south: "up", east: "a" },
      TileType { name: "sill", west: "along", north: "b" },
      TileType { name: "corner", west: "a", south: "b" },
      TileType { name: "rogue", west: "a", south: "b", north: "a" },
      TileType { name: "lid" },
    ],
    strengths: Map.of_pairs([("up", 2), ("along", 2), ("a", 1), ("b", 1)]),
    threshold: 2,
    seed: Map.of_pairs([(Site(0, 0), "seed"), (Site(1, 2), "lid")]),
    boundary: Boundary(Site(0, 0), Site(9, 9)),  // Its south-west and north-east sites.
  }

  var assembly = Assembly(design)
  assembly.grow()
  for supporter in assembly.supporters(Site(1, 1)) {
    Console.print("(1, 1) is held from the {supporter.side.name} by {supporter.glue}")
  }

  for race in assembly.races() {
    Console.print("{race.contenders.join(" and ")} raced for {race.site}, and {race.winner} won")
  }

  for edge in assembly.mismatches() {
    glues = "{edge.glue else "a bare side"} against {edge.neighbor_glue else "a bare side"}"
    Console.print("{edge.site} and {edge.neighbor} mismatch, with {glues}")
  }
}
```
```text
(1, 1) is held from the south by b
(1, 1) is held from the west by a
corner and rogue raced for (1, 1), and rogue won
(1, 1) and (1, 2) mismatch, with a against a bare side
```
x grows to the east, and y to the north. Tiles don't rotate, a side that you leave out is bare, and glues match when their names do.

Each step picks evenly among the open sites, which are the empty ones that accept some tile, and then evenly among the types that qualify there. A stronger bond isn't likelier to win. With another random seed, as in `Assembly(design, random_seed: 1)`, the corner may win, and then there's no mismatch.

**Races describe one run.** Another order may have races that this one didn't, and that order may be rare. Only `verdict` can show that a design has just one ending.

## Generated designs
`tiles.counter(bits, start = 0)` counts in binary, a row for each number, until all of its 1 to 63 bits are set. `tiles.rectangle(width, height)` builds a solid rectangle from width + height types. Both stop by themselves, and return a plain `Design` that you can read or change.

```stet
import lab/tiles { Assembly }

fn main() {
  design = tiles.counter(3, start: 4)
  var assembly = Assembly(design)
  assembly.grow()
  Console.print(assembly.draw(design.boundary))
}
```
```text
111
110
101
100
```
demo/main.stet goes on to trace a carry, and adds a faulty tile that causes races and a mismatch.

## Does it always build the same thing?
`verdict()` judges every order of growth from the tiles in place, and changes nothing. Here a short arm and a long one grow toward the same site. The short one usually fills it first, so most runs show no race.

```stet
import lab/tiles { Assembly, Boundary, Design, Site, TileType }

fn main() {
  var assembly = Assembly(Design {
    tiles: [
      TileType { name: "left", east: "a" },
      TileType { name: "stub", west: "a" },
      TileType { name: "right", west: "b" },
      TileType { name: "arm", east: "b", west: "c" },
      TileType { name: "wrist", east: "c", west: "d" },
      TileType { name: "hand", east: "d" },
    ],
    strengths: Map.of_pairs([("a", 1), ("b", 1), ("c", 1), ("d", 1)]),
    threshold: 1,
    seed: Map.of_pairs([(Site(0, 0), "left"), (Site(4, 0), "right")]),
    boundary: Boundary(Site(0, 0), Site(4, 0)),
  })

  match assembly.verdict() {
    :one_ending(ending) => Console.print("always {ending.assembly.tile_count()} tiles")
    :undecided => Console.print("it grew past the limit")
    :several_endings(contest) => {
      Console.print("{contest.contenders.join(" and ")} can race for {contest.site}")
      for entry in contest.recipe {
        assembly.attach(entry.site, entry.tile)
        Console.print("attached {entry.tile} at {entry.site}")
      }

      Console.print("now {assembly.qualifying(contest.site).join(" and ")} qualify")
    }
  }
}
```
```text
stub and hand can race for (1, 0)
attached arm at (3, 0)
attached wrist at (2, 0)
now stub and hand qualify
```

| Verdict | What it gives |
|-|-|
| `:one_ending(ending)` | Every order ends alike. `ending.assembly` is that ending, grown on from this assembly. `ending.cut_off` has each `site` outside the boundary that would accept a tile, with its `qualifying` types, by rows from south to north and then from west to east. With none, the design stops by itself. |
| `:several_endings(contest)` | Some endings differ, if only by a type's name. Attach each `site` and `tile` of `contest.recipe`, and two or more `contest.contenders` qualify at `contest.site`. No entry can be left out. Asking again gives the same contest. |
| `:undecided` | This comes only if you give a limit, as in `verdict(limit: 10_000)`, and some order adds more tiles than that. One ending that needs more is always undecided. |

**Give a limit if a design may grow without end in a vast boundary.** Otherwise the verdict may go on growing it until memory runs out.

## Growing in stages
`move_boundary` gives an assembly a new boundary, at any moment. Here a counter is held to two rows, and then goes on.

```stet
import lab/tiles { Assembly, Boundary, Site }

fn main() {
  design = tiles.counter(3, start: 4)
  var assembly = Assembly(design)
  assembly.move_boundary(Boundary(Site(0, 0), Site(2, 1)))
  assembly.grow()
  Console.print("held back:\n{assembly.draw(assembly.boundary())}")

  assembly.move_boundary(design.boundary)
  Console.print("with room:\n{assembly.draw(assembly.boundary())}")
  assembly.grow()
  Console.print("grown on:\n{assembly.draw(assembly.boundary())}")
}
```
```text
held back:
101
100
with room:
...
.+.
101
100
grown on:
111
110
101
100
```
A move attaches nothing and isn't a step, so the steps, supporters and races so far stay as they are. From then on, growth, open sites, pictures and verdicts go by the new boundary. Only that one assembly changes, and it can be a verdict's `ending.assembly`. Giving it the boundary that it already has changes nothing, not even its random order.

**An edge can move inward only as far as the tiles in place,** since no tile ever leaves or lies outside the boundary. A move past one fails with `TileLeftOutside`, which has that tile's `site`, and changes nothing.

## An assembly's calls
| Call | What it does |
|-|-|
| `Assembly(design, random_seed = 0)` | Lays down the seed, or fails with a `DesignError`. Growth takes a random order, which `random_seed` repeats if the seed's tiles are listed in the same order. |
| `grow()` | Grows until it's finished. A design that never stops fills its boundary. |
| `grow_by(count)`, `step()` | Attaches up to that many tiles, or one. `count` is any Int from 0 up. `step` returns the site, or none when finished. |
| `attach(site, name)` | Attaches the tile that you choose, or fails with an `AttachError`. |
| `boundary()`, `move_boundary(boundary)` | Returns the boundary as it is now, or gives it a new one. A move may fail with `TileLeftOutside`. |
| `is_finished()` | Says whether no site inside the boundary accepts any tile. |
| `open_sites()`, `qualifying(site)` | Returns where a tile could attach now, or which types could. |
| `placements()` | Returns every tile with its supporters, in the order they attached. |
| `tile_at(site)`, `tile_count()` | Returns one tile's type, or the number of tiles. |
| `supporters(site)` | Returns the neighbors that a tile bonded to as it attached. |
| `trace_support(site)` | Returns the tile, its supporters, theirs and so on, back to the seed. |
| `races()`, `race_at(site)` | Returns the sites that were filled while several types qualified. |
| `mismatches()` | Returns the edges where two tiles touch with different glues, or with a glue against a bare side. |
| `verdict(limit = none)` | Says whether every order of growth from here ends alike. `limit` is any Int from 0 up. |
| `draw(view)` | Returns a picture in text, with each type's `label`, and `+` for an open site. |

**A picture's time and memory go by the size of its view,** however few tiles are in it, and no view is refused. So `draw(assembly.boundary())` runs out of memory if the boundary is vast. **Any character may be a label, even one that misleads.** A tile labeled `+` looks like an open site, one labeled `.` looks like an empty site, and a newline splits its row.

## Time and memory
These times were measured in a program made by `stet build`. None of them is proved.

**Growth's** time and memory go by the number of tiles and types, and not by the boundary's size. A counter or a rectangle of a million tiles grows in about a second. A site takes longer when many types qualify there, but the types that don't qualify cost it nothing, whatever glues they share.

**A move's** time and memory go at most by the tiles in place, whatever either boundary's size, and even a small move may cost that much. With a million tiles it takes about 10 ms for a square, and half a second for a line that touches the old boundary all along.

**A verdict** grows a copy of the assembly once, so its time and memory go by the tiles in place and those that it adds, whatever the boundary's size. A counter, a rectangle or a Sierpinski pattern of a million tiles takes 1 to 3 seconds, also if it's turned or mirrored, or has its types renamed, or has others that never attach. So does either of the last two with one more seed tile bonded to its far side, and a row of small hooks with another row growing beside it. tests/designs.stet has these patterns.

**The slower designs** are those where, at many sites, a second type, or rival, would fit against later neighbors, and only tiles far from the site show that those neighbors can't come first. Each such site may cost as much as all the tiles within that distance, whether or not those neighbors rest on them. So at worst the time goes by the square of the number of tiles. What's found at one site often spares the next, so a path that doubles straight back along itself takes under a second for 100,000 tiles. But these two are known to be slow:
- **A comb.** A path doubles back with a gap between its two ways, and teeth reach across to offer a rival a hold all along its way out. It takes 0.1 seconds for 3,000 tiles, 2 seconds for 10,000, and 6 minutes for 100,000.
- **A solid pattern inside a comb.** A path leaves the pattern's far corner and comes back along one side, with a tooth that bonds to each row. If a rival fits all over the pattern, it takes 0.6 seconds for 40,000 tiles, 3 seconds for 160,000, and 2 minutes for a million.

## What's proved
`stet prove` checks the following for every input, where a test could only try some.

**Designs.** A design is accepted exactly when it has none of the faults that NOTES.md lists, and a refusal names a fault that it really has.

**Growth.** These hold for every design that's accepted, in every order of growth, and however the boundary has moved.
- An assembly starts as exactly its seed. Every other tile's matching glues reached the threshold when it attached.
- No tile moves, changes or leaves, and none is outside the boundary.
- The open sites are exactly the empty sites inside the boundary that accept some tile. `is_finished` is true exactly when there are none. `grow` always ends, and leaves none.
- `attach` succeeds exactly when the site accepts the tile. Otherwise it gives a true reason and changes nothing. It adds just that tile, and `step` adds just one, unless growth is finished.

**Reports.** None of these lists repeats an item.
- `tile_at`, `tile_count` and `placements` show the tiles that are there and no others. `placements` has the seed first and then the rest as they attached, each with the right type, step and supporters.
- `qualifying` names exactly the types that a site accepts, in the design's order.
- A site is reported as a race exactly when several types qualified as it was filled. Its winner is right, and its contenders are exactly the types that qualified, in the design's order. Races are in the order they happened.
- `supporters` gives exactly the sides where a tile bonded as it attached, clockwise from the north, each with the right site, glue and strength.
- `trace_support` always ends, and gives exactly a tile, its supporters, theirs and so on. They're in the order they attached, so each comes after all of its supporters.
- Every mismatched edge is reported, with the right neighbor and glues, and no other edge is.

**Verdicts.** These hold for every assembly, at any moment, with any limit or none. A verdict takes the tiles in place as given, even if they won races.
- "One ending" means that every order of growth from there ends in just that structure, as long as the boundary stays where it is. Its assembly is finished, and carries on from the one that was asked.
- The cut-off sites are exactly those outside the boundary that would accept a tile in that ending. Each comes once, in the order of rows, with exactly its types in the design's order. If there are none, that ending is also the only one in every larger boundary.
- With "several endings", each entry of the recipe attaches in its turn. The site is then empty, and the contenders are exactly the types that qualify there: at least two, in the design's order.
- If any one entry of the recipe is left out, a later one is refused or fewer than two types qualify.
- A verdict is "undecided" only if you gave a limit, and some order adds more tiles than that. "One ending" never adds more than the limit.
- A verdict always comes. It only reads the assembly, so the compiler ensures that asking changes nothing.

**Moves.** These hold for every assembly and every new boundary.
- A move succeeds exactly when the new boundary has room for every tile in place, and `boundary` then returns it. No other call changes the boundary.
- A refusal names a tile that would be outside, and changes nothing. A move to the same boundary changes nothing either, not even later random growth.
- A move attaches nothing and isn't a step. `placements`, `supporters`, `races` and `mismatches` read just as they did.

**Generators.** These hold for every size and start, in every order of growth, and inside any boundary that holds the seed. A rectangle's seed is at (0, 0), and a counter's is at (bits - 1, 0).
- `rectangle` and `counter` refuse just the arguments that are out of range, with the right error, and their designs are accepted.
- No tile attaches outside the intended shape, and there's no race or mismatch. If the boundary has room for the shape, finished growth has filled all of it.
- Each tile in a counter's row y is labeled with its bit of start + y.
- After any stages of growth and moves, a boundary that has room for the shape is accepted. Growth then ends with the same type at every site as growth in one go.

**Panics.** Neither generator panics, and nor does any of an assembly's calls. But your program panics if it gives `grow_by` a negative `count`, or `verdict` a negative `limit`.

### Where the proofs stop
- They say nothing of time or memory. A rectangle, a view or endless growth that's too large for the machine still runs out of it.
- They assume the claims of Stet's standard library and of `random`.
- They don't satisfy every `must` line in your own program. With `must not panic`, Stet won't release a program that grows an assembly, moves its boundary or asks for a verdict. With `must terminate`, it won't release one that calls `grow`, `verdict` or `trace_support`. `must only panic explicitly` works.

## What's only tested
`stet test --scripts` runs these tests.
- **Chance.** Over 6,000 random seeds, a step picks evenly among up to 12 sites and 9 types, whatever the strength of the bond. A random seed repeats its order, also with the same moves.
- **Speed.** Designs of up to 160,000 types grow within a test's limits, though their types share glues. Verdicts come within them too, with many idle types, many rivals that can't come, or a long recipe. That includes drawn hooks among rows, and solid fields with one more seed tile, turned and mirrored each way. A move that opens 50,000 sites to 100,000 types each is within them too.
- **Pictures.** What `draw` shows is tested, including the labels of a rectangle's tiles.
- **Traces.** A trace grows again from its own tiles alone.
- **Details.** Tests check the order of the seed's tiles in `placements`, the number of types in a generated design, which tile a refused move names, and the wording of errors.

The tests also check the proved rules in another way, in case a claim says the wrong thing.
- Random designs are compared at each step with a plain model, which shares no code with the package. That's also done while the boundary moves in and out.
- Verdicts on 5,000 small random designs are compared with another model, which tries every order. So are 1,000 after a move.
- Verdicts on 150 rectangles with extra seed tiles are compared with a model that holds back each site in turn.
- Counters are grown in full from every start up to 6 bits, and for a few rows at any width, across a carry into each place. Rectangles are grown at random sizes up to 40 by 40, and with arms of up to 70,000 tiles.
- test/importer.sh imports the package into a new program, and grows and judges a million tiles of each. It also grows a million in two stages.
- test/large_verdicts.sh judges about a million tiles of Sierpinski's pattern, of rectangles and of hooks. One has a race that only the longest way round leads to.
