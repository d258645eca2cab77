// What a chart's rows and repeats mean. Nothing here runs: layout.stet is proved to agree with it.
import ./chart { Chart, Count, Dimension, Piece, Row, Run, Tile }
import ./grid { Grid }
import ./layout { Choice, Extent }

// A count that wasn't chosen is 0.
pub spec fn repeats(count: Count, choice: Choice) -> Int {
  claim result >= 0

  match count {
    :fixed(times) => times
    :chosen(:width, _) => choice.width else 0
    :chosen(:height, _) => choice.height else 0
  }
}

pub spec fn stretches(piece: Piece, dimension: Dimension) -> Bool {
  any row in piece.rows {
    is_chosen(row.count, dimension) or any run in row.runs { is_chosen(run.count, dimension) }
  }
}

pub spec fn is_chosen(count: Count, dimension: Dimension) -> Bool {
  count is :chosen(chosen, _) and chosen == dimension
}

pub spec fn uses_choice(piece: Piece, choice: Choice) -> Bool {
  (choice.width is none or stretches(piece, :width))
    and (choice.height is none or stretches(piece, :height))
}

// Here and below, `extents` has the extent of each tile that the rows may use.
pub spec fn width_of(runs: [Run], extents: [Extent], choice: Choice) -> Int {
  claim result >= 0

  runs.sum(run => repeats(run.count, choice) * (extents.get(run.tile)?.width else 0))
}

// The height of one copy of a row.
pub spec fn band_height(row: Row, extents: [Extent]) -> Int {
  claim result >= 0

  first = row.runs.first() else return 0
  extents.get(first.tile)?.height else 0
}

pub spec fn height_of(rows: [Row], extents: [Extent], choice: Choice) -> Int {
  claim result >= 0

  rows.sum(row => repeats(row.count, choice) * band_height(row, extents))
}

pub spec fn is_level(row: Row, extents: [Extent], choice: Choice) -> Bool {
  row.runs.size > 0 and every run in row.runs {
    run.tile < extents.size
      and extents[run.tile].height == band_height(row, extents)
      and repeats(run.count, choice) > 0
  }
}

// Says whether each row is level, and has this width.
pub spec fn line_up(rows: [Row], width: Int, extents: [Extent], choice: Choice) -> Bool {
  every row in rows {
    is_level(row, extents, choice)
      and width_of(row.runs, extents, choice) == width
      and repeats(row.count, choice) > 0
  }
}

// Returns none unless the rows make a rectangle, of no more cells than a list can hold.
pub spec fn rectangle(rows: [Row], extents: [Extent], choice: Choice) -> Extent? {
  width = width_of((try rows.first()).runs, extents, choice)
  height = height_of(rows, extents, choice)
  if not line_up(rows, width, extents, choice) { return none }
  if width < 1 or height < 1 or width * height > 1 << 48 { return none }
  Extent { width, height }
}

// Returns each tile's extent, or none if any of them isn't a rectangle.
pub spec fn extents_of(tiles: [Tile], choice: Choice) -> [Extent]? {
  claim if result is some(extents) { extents.size == tiles.size }

  last = tiles.last() else return []
  earlier = try extents_of(tiles[..tiles.size - 1], choice)
  if last.rows.is_empty() { return earlier + [Extent { width: 1, height: 1 }] }
  earlier + [try rectangle(last.rows, earlier, choice)]
}

// Returns none if the piece can't be laid out at the chosen size.
pub spec fn piece_extent(chart: Chart, piece: Piece, choice: Choice) -> Extent? {
  if not uses_choice(piece, choice) { return none }
  rectangle(piece.rows, try extents_of(chart.tiles, choice), choice)
}

// A cell of a tile, counted from that tile's top left corner.
pub spec data Spot { tile: Size, row: Int, column: Int }

// Finds which tile of a row covers a column, and where. Runs go from west to east.
pub spec fn spot_in_runs(
  runs: [Run],
  extents: [Extent],
  choice: Choice,
  row: Int,
  column: Int,
) -> Spot? {
  claim if result is some(spot) {
    any run in runs { run.tile == spot.tile }
  }

  last = try runs.last()
  earlier = runs[..runs.size - 1]
  start = width_of(earlier, extents, choice)
  if column < start { return spot_in_runs(earlier, extents, choice, row, column) }
  Spot { tile: last.tile, row, column: (column - start) % (try extents.get(last.tile)).width }
}

// Rows go from north to south.
pub spec fn spot_in_rows(
  rows: [Row],
  extents: [Extent],
  choice: Choice,
  row: Int,
  column: Int,
) -> Spot? {
  claim if result is some(spot) {
    any each in rows {
      any run in each.runs { run.tile == spot.tile }
    }
  }

  last = try rows.last()
  earlier = rows[..rows.size - 1]
  start = height_of(earlier, extents, choice)
  if row < start { return spot_in_rows(earlier, extents, choice, row, column) }
  height = band_height(last, extents)
  if height == 0 { return none }
  spot_in_runs(last.runs, extents, choice, (row - start) % height, column)
}

// Goes down through nested tiles to the one that fills the cell, with rings or with nothing.
pub spec fn innermost(spot: Spot, tiles: [Tile], extents: [Extent], choice: Choice) -> Size? {
  decreases spot.tile
  claim if result is some(tile) { tile < tiles.size and tiles[tile].rows.size == 0 }

  rows = (try tiles.get(spot.tile)).rows
  if rows.is_empty() { return spot.tile }
  inner = try spot_in_rows(rows, extents, choice, spot.row, spot.column)
  if inner.tile < spot.tile { innermost(inner, tiles, extents, choice) } else { none }
}

// Returns the tile that the chart puts in a cell of the piece, which is never a nested one.
pub spec fn tile_at(chart: Chart, piece: Piece, choice: Choice, row: Int, column: Int) -> Size? {
  extents = try extents_of(chart.tiles, choice)
  innermost(
    try spot_in_rows(piece.rows, extents, choice, row, column),
    chart.tiles,
    extents,
    choice,
  )
}

// Says whether the grid is this piece, at this size.
pub spec fn is_laid_out(grid: Grid, chart: Chart, piece: Piece, choice: Choice) -> Bool {
  piece_extent(chart, piece, choice) == Extent { width: grid.width, height: grid.height }
    and grid.seams == piece.seams
    and every cell, tile in grid.tiles {
      tile_at(chart, piece, choice, cell / grid.width, cell % grid.width) == tile
    }
}

// The load is what the limit counts: the rings, before any is left out, and one for each empty
// cell. This adds it up cell by cell.
pub spec fn piece_load(chart: Chart, piece: Piece, choice: Choice) -> Int {
  extent = piece_extent(chart, piece, choice) else return 0
  range_list(0, extent.width * extent.height)
    .sum(cell => cell_load(chart, piece, choice, extent.width, cell))
}

pub spec fn cell_load(chart: Chart, piece: Piece, choice: Choice, width: Int, cell: Int) -> Int {
  if width < 1 { return 0 }
  load_of(tile_at(chart, piece, choice, cell / width, cell % width), chart.tiles)
}

pub spec fn load_of(tile: Size?, tiles: [Tile]) -> Int {
  at = tile else return 0
  max(tiles.get(at)?.rings.size else 0, 1)
}

pub spec fn can_lay_out(chart: Chart, piece: Piece, choice: Choice) -> Bool {
  piece_extent(chart, piece, choice) is not none and piece_load(chart, piece, choice) <= 5_000_000
}
