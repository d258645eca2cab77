// A piece that's laid out: a rectangle of cells, each with one tile of rings.
import ./chart { Direction }

// Cells are numbered in reading order, and `tiles` has each one's position in the chart's tiles.
pub data Grid { width: Size, height: Size, tiles: List<Size> } where width >= 1, height >= 1

// Returns the cell next door, or none at the piece's outer border.
pub fn Grid.neighbor(self, cell: Size, direction: Direction) -> Size? {
  row = try step(cell / @width, direction.down, @height)
  column = try step(cell % @width, direction.right, @width)
  row * @width + column
}

fn step(from: Size, distance: Int, length: Size) -> Size? {
  to = from + distance
  if 0 <= to < length { to } else { none }
}

// Names a cell by its row and column, which count from 1, as in r2c5.
pub fn Grid.label(self, cell: Size) -> Text { "r{cell / @width + 1}c{cell % @width + 1}" }
