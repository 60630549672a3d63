// The rules that both models of verdicts are built on. They share no code with the package.

import tiles { Boundary, Design, Site, TileType }

pub type Structure = Map<Site, Text>

// The sites of a boundary, by rows from south to north.
pub fn sites_of(boundary: Boundary) -> List<Site> {
  var sites = List<Site>()
  for y in boundary.south_west.y..=boundary.north_east.y {
    for x in boundary.south_west.x..=boundary.north_east.x { sites.push(Site(x, y)) }
  }

  sites
}

pub fn widened(boundary: Boundary) -> Boundary {
  (low, high) = (boundary.south_west, boundary.north_east)
  Boundary(Site(low.x - 1, low.y - 1), Site(high.x + 1, high.y + 1))
}

fn type_at(design: Design, structure: Structure, x: Int, y: Int) -> read TileType? {
  name = try structure.get(Site(x, y))
  design.tiles.first_where(tile => tile.name == name)
}

fn bond(design: Design, own: Text?, other: Text?) -> Int {
  if own is some(glue) and own == other { design.strengths[glue] } else { 0 }
}

// The types that fit among a site's neighbors, whether or not it's empty or inside the boundary.
pub fn fitting(design: Design, structure: Structure, site: Site) -> List<Text> {
  north = type_at(design, structure, site.x, site.y + 1)?.south
  east = type_at(design, structure, site.x + 1, site.y)?.west
  south = type_at(design, structure, site.x, site.y - 1)?.north
  west = type_at(design, structure, site.x - 1, site.y)?.east
  design.tiles.filter_map(tile => {
    strength = bond(design, tile.north, north)
      + bond(design, tile.east, east)
      + bond(design, tile.south, south)
      + bond(design, tile.west, west)
    if strength >= design.threshold { some(copy tile.name) } else { none }
  })
}
