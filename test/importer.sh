#!/bin/sh
# Imports the package into a new program, as a user would, and grows and judges a million tiles of
# each generated design. It also grows a million in two stages. The program has to pass `stet prove`
# too, since the package's claims are proved again in an importer whose own claims rest on them, and
# can fail there.
set -eu

package=$PWD
work=$(mktemp -d)
trap 'rm -rf "$work"' EXIT

stet new "$work/user" tool empty
cd "$work/user"
stet add "$package" lab/tiles
cat > src/main.stet <<'END'
import lab/tiles { Assembly, Boundary, Design, Site, TileType }

fn grow(design: Design) -> Assembly {
  claim if succeeds { result.is_finished() }

  room = Boundary(Site(-9, -9), Site(100_000, 100_000))
  var assembly = Assembly(Design { ..design, boundary: room })
  assembly.grow()
  Console.print("{assembly.placements().size} tiles")
  Console.print("{assembly.races().size} races, {assembly.mismatches().size} mismatches")
  assembly
}

fn ending_of(design: Design) -> tiles.Ending? {
  claim if succeeds and result is some(ending) { ending.assembly.is_finished() }

  if Assembly(design).verdict() is :one_ending(ending) { ending } else { none }
}

// Judges a design as it is, and then with its types renamed and with others that never attach.
fn judge(design: Design, decoys: List<TileType>) {
  disguised = Design {
    ..design,
    tiles: decoys + design.tiles.map(tile => TileType { ..tile, name: "my {tile.name}" }),
    seed: Map.of_pairs(design.seed.map((site, name) => (site, "my {name}"))),
  }

  for asked in [design, disguised] {
    if ending_of(asked) is some(ending) {
      Console.print("one ending of {ending.assembly.tile_count()}, {ending.cut_off.size} cut off")
    }
  }
}

fn set_free(edit assembly: Assembly) {
  claim succeeds

  (least, most) = (Int.min_value(), Int.max_value())
  assembly.move_boundary(Boundary(Site(least, least), Site(most, most)))
}

fn grow_in_halves() {
  half = Boundary(Site(0, 0), Site(999, 499))
  var assembly = Assembly(Design { ..tiles.rectangle(1000, 1000), boundary: half })
  assembly.grow()
  set_free(edit assembly)
  for site in assembly.open_sites() {
    Console.print("{site} is open to {assembly.qualifying(site).join(", ")}")
  }

  assembly.grow()
  Console.print("{assembly.tile_count()} tiles in two stages")
}

fn main() {
  rectangle = grow(tiles.rectangle(1000, 1000))
  Console.print("{rectangle.trace_support(Site(999, 999)).size} in the far corner's trace")

  design = tiles.counter(16)
  rows = grow(design).draw(design.boundary).lines().map(row => row.parse_digits(2))
  is_counted = rows == List.filled_by(65_536, at => some(65_535 - at))
  Console.print("counted: {is_counted}")

  judge(tiles.rectangle(1000, 1000), [TileType { name: "decoy", north: "fill", east: "fill" }])
  judge(design, [TileType { name: "decoy", east: "copy", west: "copy" }])
  grow_in_halves()
}
END

stet prove
stet build
tmp/main > printed
diff - printed <<'END'
1000000 tiles
0 races, 0 mismatches
1000000 in the far corner's trace
1048576 tiles
0 races, 0 mismatches
counted: true
one ending of 1000000, 0 cut off
one ending of 1000000, 0 cut off
one ending of 1048576, 0 cut off
one ending of 1048576, 0 cut off
(0, 500) is open to left 500
1000000 tiles in two stages
END
