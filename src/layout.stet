// Unrolls a piece's repeats and nested tiles into a Grid.
import ./chart { Chart, Count, Dimension, Piece, Repeats, Row }
import ./grid { Grid }
import ./mistakes { Mistake, Note, Span }

// The size that the maker asked for.
pub data Choice { width: Repeats? = none, height: Repeats? = none }

fn Choice.of(self, dimension: Dimension) -> Repeats? {
  match dimension {
    :width => @width
    :height => @height
  }
}

fn Choice.resolve(self, count: Count) -> Repeats {
  match count {
    :fixed(repeats) => repeats
    :chosen(dimension, at) => @of(dimension)
      else fail Mistake { at, message: "this piece needs --{dimension.name}" }
  }
}

// To ignore a size would give the maker a different piece from the one they asked for.
fn Choice.check_used(self, piece: Piece) {
  counts = piece.rows.flat_map(row => row.runs.map(run => run.count) + [row.count])
  for dimension in Dimension.all {
    is_used = counts.any(count => count is :chosen(used, _) and used == dimension)
    if is_used or @of(dimension) is none { continue }
    fail Mistake {
      at: piece.name.at,
      message: "this piece has no `*{dimension.name}`, so it can't take --{dimension.name}",
    }
  }
}

// A rectangle's size in cells.
data Extent { width: Size, height: Size }

// No list can be longer than this.
const max_cells = 1 << 48

// A tile whose top left corner is at `cell`.
data Placement { tile: Size, cell: Size }

pub fn lay_out(chart: Chart, piece: Piece, choice: Choice) -> Grid {
  choice.check_used(piece)
  var extents = List<Extent>()
  for tile in chart.tiles {
    if tile.rows.is_empty() {
      extents.push(Extent { width: 1, height: 1 })
    } else {
      extents.push(measure(tile.rows, extents, choice))
    }
  }

  Extent { width, height } = measure(piece.rows, extents, choice)

  // Nested tiles wait on a list and not on the stack, so they can be nested to any depth.
  var tiles: List<Size> = List.filled(width * height, 0), waiting = List<Placement>()
  place_rows(edit waiting, piece.rows, 0, width, extents, choice)
  while waiting.pop() is some(next) {
    rows = chart.tiles[next.tile].rows
    if rows.is_empty() {
      tiles[next.cell] = next.tile
    } else {
      place_rows(edit waiting, rows, next.cell, width, extents, choice)
    }
  }

  Grid { width, height, tiles, seams: piece.seams }
}

// Fails unless the rows make a rectangle. `extents` has those of the tiles that they use.
fn measure(rows: [Row], extents: [Extent], choice: Choice) -> Extent {
  width = measure_row(rows[0], extents, choice).width
  var height: Size = 0
  for row in rows {
    extent = measure_row(row, extents, choice)
    if extent.width != width {
      fail Mistake {
        at: row.at,
        message: "this row is {cells(extent.width)} wide, so it doesn't line up with the first",
        notes: [Note { at: rows[0].at, message: "the first row is {cells(width)} wide" }],
      }
    }

    height = lengthen(height, extent.height, choice.resolve(row.count), row.at)
    if height > max_cells / width { fail too_large(row.at) }
  }

  Extent { width, height }
}

// Measures one copy of a row.
fn measure_row(row: Row, extents: [Extent], choice: Choice) -> Extent {
  first = row.runs[0]
  height = extents[first.tile].height
  var width: Size = 0
  for run in row.runs {
    extent = extents[run.tile]
    if extent.height != height {
      fail Mistake {
        at: run.at,
        message: "this tile is {cells(extent.height)} high, so it doesn't line up with its row",
        notes: [Note { at: first.at, message: "the row's first tile is {cells(height)} high" }],
      }
    }

    width = lengthen(width, extent.width, choice.resolve(run.count), run.at)
  }

  Extent { width, height }
}

fn lengthen(length: Size, each: Size, repeats: Repeats, at: Span) -> Size {
  total = i128(length) + i128(each) * i128(repeats)
  if total > max_cells { fail too_large(at) }
  Size(total)
}

fn too_large(at: Span) -> Mistake {
  Mistake { at, message: "this repeats to more cells than a computer can hold" }
}

fn cells(count: Size) -> Text { count.with_noun("cell") }

fn place_rows(
  edit waiting: List<Placement>,
  rows: [Row],
  corner: Size,
  grid_width: Size,
  extents: [Extent],
  choice: Choice,
) {
  var row_start = corner
  for row in rows {
    for _ in 0..choice.resolve(row.count) {
      var cell = row_start
      for run in row.runs {
        for _ in 0..choice.resolve(run.count) {
          waiting.push(Placement { tile: run.tile, cell })
          cell += extents[run.tile].width
        }
      }

      row_start += extents[row.runs[0].tile].height * grid_width
    }
  }
}
