// A copy of a link is left off if it crosses the outer border or points into an empty cell. This
// finds the links that lose every copy that way, which may be a slip in a direction or a name.
import ./chart { Link }
import ./fabric { Fabric }
import ./mistakes { Span, Warning }

// The links of one word share its place, and get one warning between them.
pub fn warnings(fabric: Fabric) -> List<Warning> {
  var found = Map<Span, Warning>()
  for tile, cells in cells_of_each_tile(fabric) {
    if cells.is_empty() { continue }
    for link in fabric.chart.tiles[tile].links {
      if not found.has(link.at) and cells.all(cell => fabric.landing(cell, link) is :border) {
        found[link.at] = warning(fabric, cells, link)
      }
    }
  }

  found.values()
}

fn cells_of_each_tile(fabric: Fabric) -> List<List<Size>> {
  var cells = List.filled_by(fabric.chart.tiles.size, _ => List<Size>())
  for cell, tile in fabric.grid.tiles { cells[tile].push(cell) }
  cells
}

fn warning(fabric: Fabric, cells: [Size], link: Link) -> Warning {
  crossing = cells.count(cell => fabric.grid.neighbor(cell, link.direction) is none)
  reason = if crossing == cells.size {
    "crosses the outer border"
  } else if crossing == 0 {
    "points into an empty cell"
  } else {
    "crosses the outer border or points into an empty cell"
  }

  Warning { at: link.at, message: "this link is never made, since every copy of it {reason}" }
}
