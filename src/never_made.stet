// A copy of a link is left off if it crosses the outer border or points into an empty cell. This
// finds the links that lose every copy that way, which may be a slip in a direction or a name.
import ./chart { Link }
import ./fabric { Fabric }
import ./mistakes { Span, Warning }

// Says whether any copy of a tile's link meets its ring.
pub spec fn is_made(fabric: Fabric, tile: Size, link: Link) -> Bool {
  any a: Size, b: Size {
    fabric.leads(link, a, b) and fabric.grid.tiles[fabric.rings[a].cell] == tile
  }
}

// Says whether the word at this place states a link, in a tile of the piece, that isn't made.
pub spec fn is_never_made(fabric: Fabric, word: Span) -> Bool {
  any tile in fabric.grid.tiles {
    any link in fabric.chart.tiles[tile].links {
      link.at == word and not is_made(fabric, tile, link)
    }
  }
}

// The links of one word share its place, and get one warning between them.
pub fn warnings(fabric: Fabric) -> List<Warning> {
  claim every word: Span {
    result.any(each => each.at == word) == is_never_made(fabric, word)
  }

  claim every i, one in result {
    every j, other in result {
      if i != j { one.at != other.at }
    }
  }

  var found = Map<Span, Warning>()
  for tile, cells in cells_of_each_tile(fabric) {
    invariant every word, each in found { each.at == word and is_never_made(fabric, word) }
    invariant every earlier in fabric.grid.tiles {
      every link in fabric.chart.tiles[earlier].links {
        if earlier < tile { is_made(fabric, earlier, link) or found.has(link.at) }
      }
    }

    if cells.is_empty() { continue }
    prove cells.has(cells[0]) and fabric.grid.tiles[cells[0]] == tile
    spec before = found
    for done, link in fabric.chart.tiles[tile].links {
      invariant every word, each in found { each.at == word and is_never_made(fabric, word) }
      invariant every word, _ in before { found.has(word) }
      invariant every earlier in fabric.chart.tiles[tile].links[..done] {
        is_made(fabric, tile, earlier) or found.has(earlier.at)
      }

      if not found.has(link.at) and losses(fabric, tile, cells, link) is some(lost) {
        prove is_never_made(fabric, link.at)
        found[link.at] = warning(link, lost)
      }
    }
  }

  found.values()
}

spec fn are_copies(fabric: Fabric, tile: Size, cells: [Size]) -> Bool {
  every cell: Size { cells.has(cell) == (fabric.grid.tiles.get(cell) == tile) }
}

// Where some of a link's copies are left off.
data Losses { at_border: Bool = false, at_empty_cell: Bool = false }

// Returns none if any copy meets its ring.
fn losses(fabric: Fabric, tile: Size, cells: [Size], link: Link) -> Losses? {
  proved require are_copies(fabric, tile, cells)
  proved require tile < fabric.chart.tiles.size and fabric.chart.tiles[tile].links.has(link)
  claim (result is none) == is_made(fabric, tile, link)

  var lost = Losses {}
  for cell in cells {
    match fabric.landing(cell, link) {
      :joins(_, _) => return none
      :outer_border => lost.at_border = true
      :empty_cell => lost.at_empty_cell = true
      :unmet(_) => {}  // Such a piece is refused, and gets no warnings.
    }
  }

  lost
}

fn cells_of_each_tile(fabric: Fabric) -> List<List<Size>> {
  claim result.size == fabric.chart.tiles.size
  claim every tile, cells in result { are_copies(fabric, tile, cells) }

  var cells = List.filled_by(fabric.chart.tiles.size, _ => List<Size>())
  for cell, tile in fabric.grid.tiles {
    invariant every each, listed in cells {
      every other: Size {
        listed.has(other) == (other < cell and fabric.grid.tiles[other] == each)
      }
    }

    cells[tile].push(cell)
  }

  cells
}

fn warning(link: Link, lost: Losses) -> Warning {
  reason = match (lost.at_border, lost.at_empty_cell) {
    (true, false) => "crosses the outer border"
    (true, true) => "crosses the outer border or points into an empty cell"
    (false, _) => "points into an empty cell"
  }

  Warning { at: link.at, message: "this link is never made, since every copy of it {reason}" }
}
