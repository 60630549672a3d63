// Returns the grips of four glues with these strengths, each as the initials of its sides.
fn grips_among(strengths: [Int; 4], threshold: Int) -> List<Text> {
  var glues: Glues = [none; 4]
  for at, strength in strengths { glues[at] = Glue { number: at, strength } }
  grips_of(glues, threshold)
    .map(grip => grip.filter_map(glue => copy ["n", "e", "s", "w"][(try glue).number]).join(""))
    .sorted()
}

test grips_among {
  [2, 1, 1, 0], 2 => ["es", "n"]
  [1, 1, 1, 1], 2 => ["es", "ew", "ne", "ns", "nw", "sw"]
  [1, 2, 3, 4], 7 => ["new", "sw"]
  [1, 1, 1, 1], 4 => ["nesw"]
  [1, 1, 1, 1], 5 => []
}
