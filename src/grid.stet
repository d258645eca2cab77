// A piece that's laid out: a rectangle of cells, each with a tile of rings or empty.
import ./chart { Direction, Seams }

// Cells are numbered in reading order, and `tiles` has each one's position in the chart's tiles.
pub data Grid { width: Size, height: Size, tiles: List<Size>, seams: Seams = Seams {} }
  where width >= 1, height >= 1, tiles.size == width * height

// Returns the cell next door, or none at the piece's outer border.
pub fn Grid.neighbor(self, cell: Size, direction: Direction) -> Size? {
  require cell < @width * @height
  spec row = cell / @width + direction.down
  spec column = cell % @width + direction.right

  // Only an edge that isn't joined is a border.
  claim (result is none)
    == ((not @seams.north_south and not 0 <= row < @height)
      or (not @seams.east_west and not 0 <= column < @width))
  claim if result is some(next) { next < @tiles.size }
  claim if result is some(next) {
    next == row.floor_mod(@height) * @width + column.floor_mod(@width)
  }

  claim if result is some(next) {
    next / @width == row.floor_mod(@height) and next % @width == column.floor_mod(@width)
  }

  next_row = try step(cell / @width, direction.down, @height, @seams.north_south)
  next_column = try step(cell % @width, direction.right, @width, @seams.east_west)
  next_row * @width + next_column
}

fn step(from: Size, distance: Int, length: Size, is_joined: Bool) -> Size? {
  to = from + distance
  if 0 <= to < length { to } else if is_joined { to.floor_mod(length) } else { none }
}

pub fn Grid.is_narrow_tube(self) -> Bool {
  (@seams.east_west and @width <= 2) or (@seams.north_south and @height <= 2)
}

// In any other piece, only one direction leads from a cell to a neighbor, and its opposite back.
pub proof fn has_one_way(grid: Grid, cell: Size, next: Size, one: Direction, other: Direction) {
  require not grid.is_narrow_tube(), cell < grid.tiles.size, grid.neighbor(cell, one) == next
  claim if next == cell { one is :here }
  claim if grid.neighbor(cell, other) == next { one == other }
  claim if grid.neighbor(next, other) == cell { one.is_opposite(other) }
}

// Rows count from 1.
pub fn Grid.row(self, cell: Size) -> Int {
  claim (result - 1) * @width <= cell < result * @width

  cell / @width + 1
}

// Names a cell by its row and column, which count from 1, as in r2c5.
pub fn Grid.label(self, cell: Size) -> Text { "r{@row(cell)}c{cell % @width + 1}" }
