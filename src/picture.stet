// Shows an assembly as text.

part of assembly

// Draws one character for each site in the view, with north at the top: a tile's label, + for an
// open site, and . for any other. The last row has no newline.
pub fn Assembly.draw(self, view: Boundary) -> Text {
  claim never panics

  var rows = List<Text>()
  for y in view.south_west.y..=view.north_east.y {
    var row = ""
    for x in view.south_west.x..=view.north_east.x { row.push_char(@symbol_at(Site(x, y))) }
    rows.push(row)
  }

  rows.reverse()
  rows.join("\n")
}

fn Assembly.symbol_at(self, site: Site) -> Char {
  if @board.placed.get(site) is some(placed) { return @board.tile_set.types[placed.tile].label }
  if @open.has(site) { '+' } else { '.' }
}
