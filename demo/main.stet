// Grows a counter, traces what held one of its tiles, and then spoils it with a faulty tile.

import tiles { Assembly, Design, Site, TileType }

fn show_growth(design: Design) {
  var assembly = Assembly(design)
  assembly.grow_by(10)
  Console.print("A counter after 10 steps, with + for an open site:")
  Console.print(assembly.draw(design.boundary))

  assembly.grow()
  Console.print("\nFinished, with {assembly.races().size} races:")
  Console.print(assembly.draw(design.boundary))

  Console.print("\nWhat the first carry rests on:")
  for placed in assembly.trace_support(Site(1, 2)) {
    bonds = placed.supporters.map(held => "{held.site} by '{held.glue}' (strength {held.strength})")
    support = if bonds.is_empty() { "is the seed" } else { "stuck to {bonds.join(" and ")}" }
    Console.print("  '{placed.tile}' at {placed.site} {support}")
  }
}

fn show_faults(design: Design) {
  var assembly = Assembly(design, random_seed: 1)
  assembly.grow()
  Console.print(assembly.draw(design.boundary))
  for race in assembly.races() {
    Console.print("  Race at {race.site}: '{race.winner}' won among {race.contenders.join(", ")}")
  }

  for edge in assembly.mismatches() {
    glues = "{describe(edge.glue)} against {describe(edge.neighbor_glue)}"
    Console.print("  Mismatch between {edge.site} and {edge.neighbor}: {glues}")
  }
}

fn describe(glue: Text?) -> Text {
  if glue is some(name) { "'{name}'" } else { "a bare side" }
}

fn main() {
  var design = tiles.counter(3)
  show_growth(design)

  Console.print("\nWith a faulty tile that starts the next row too soon:")
  design.tiles.push(TileType {
    name: "fault",
    label: 'x',
    south: "lowest 0",
    north: "lowest 0",
    east: "clear",
    west: "copy",
  })

  show_faults(design)
}
