// Unrolls a piece's repeats and nested tiles into a Grid.
import ./chart { Chart, Count, Dimension, Piece, Repeats, Row, Run, Tile }
import ./grid { Grid }
import ./mistakes { Mistake, Note, Span }
import ./shapes { Spot }

part proofs/layout, proofs/load

// The size that the maker asked for.
pub data Choice { width: Repeats? = none, height: Repeats? = none }

fn Choice.of(self, dimension: Dimension) -> Repeats? {
  match dimension {
    :width => @width
    :height => @height
  }
}

fn Choice.resolve(self, count: Count) -> Repeats {
  claim if succeeds {
    result == shapes.repeats(count, self)
  } else {
    shapes.repeats(count, self) == 0
  }

  match count {
    :fixed(repeats) => repeats
    :chosen(dimension, at) => @of(dimension)
      else fail Mistake { at, message: "this piece needs --{dimension.name}" }
  }
}

// To ignore a size would give the maker a different piece from the one they asked for.
fn Choice.check_used(self, piece: Piece) {
  claim succeeds == shapes.uses_choice(piece, self)

  counts = piece.rows.flat_map(row => row.runs.map(run => run.count) + [row.count])
  for dimension in Dimension.all {
    is_used = counts.any(count => count is :chosen(used, _) and used == dimension)
    if is_used or @of(dimension) is none { continue }
    fail Mistake {
      at: piece.name.at,
      message: "this piece has no `*{dimension.name}`, so it can't take --{dimension.name}",
    }
  }
}

// A rectangle's size in cells.
pub data Extent { width: Size, height: Size } where width >= 1, height >= 1

// No list can be longer than this.
const max_cells = 1 << 48

// A piece's load is its rings, before any is left out, and one for each empty cell, which takes
// memory too. A larger load is most likely a slip in the size, and could use up the memory.
const max_load = 5_000_000

// A tile, and the cell of its top left corner.
data Placement { tile: Size, top: Size, left: Size }

pub fn lay_out(chart: Chart, piece: Piece, choice: Choice) -> Grid {
  // It's refused only for its shape, for a size that's missing or unused, or for its load.
  claim succeeds == shapes.can_lay_out(chart, piece, choice)
  claim if succeeds { shapes.is_laid_out(result, chart, piece, choice) }

  choice.check_used(piece)
  extents = measure_tiles(chart.tiles, choice)
  extent = measure(piece.rows, extents, choice)
  load = count_load(chart, piece, choice, extents)
  if load > max_load {
    counting = if has_empty_cells(chart, piece) { ", counting each empty cell as one" } else { "" }
    fail Mistake {
      at: piece.name.at,
      message: "this piece would have {load.text().with_commas()} rings{counting}, and the limit "
        + "is {max_load.with_commas()}",
    }
  }

  unroll(chart, piece, choice, extents, extent)
}

fn has_empty_cells(chart: Chart, piece: Piece) -> Bool {
  var has_some = List<Bool>()  // For each tile so far.
  for tile in chart.tiles {
    has_some.push(match tile.kind() {
      :rings => false
      :empty => true
      :nested => uses_any(tile.rows, has_some)
    })
  }

  uses_any(piece.rows, has_some)
}

fn uses_any(rows: [Row], is_marked: [Bool]) -> Bool {
  rows.any(row => row.runs.any(run => is_marked[run.tile]))
}

// This is the first step whose time and memory grow with the piece.
fn unroll(chart: Chart, piece: Piece, choice: Choice, extents: [Extent], extent: Extent) -> Grid {
  proved require shapes.piece_load(chart, piece, choice) <= 5_000_000
  proved require shapes.extents_of(chart.tiles, choice) == extents
  proved require shapes.piece_extent(chart, piece, choice) == extent
  claim succeeds and shapes.is_laid_out(result, chart, piece, choice)

  Extent { width, height } = extent
  proof all_measured(chart.tiles, extents, choice)

  // Nested tiles wait on a list and not on the stack, so they can be nested to any depth.
  var tiles: List<Size> = List.filled(width * height, 0), waiting = List<Placement>()
  place_rows(edit waiting, piece.rows, 0, 0, extents, choice)
  loop {
    // A cell has its tile already, or else it gets it from a tile that's waiting.
    invariant tiles.size == width * height
    invariant every y: Size, x: Size {
      if covering(waiting, extents, y, x) is some(spot) {
        y < height
          and x < width
          and shapes.innermost(spot, chart.tiles, extents, choice)
            == shapes.tile_at(chart, piece, choice, y, x)
      } else {
        if y < height and x < width {
          shapes.tile_at(chart, piece, choice, y, x) == tiles[y * width + x]
        }
      }
    }

    spec before = waiting
    next = waiting.pop() else break
    prove every y: Size, x: Size {
      covering(before, extents, y, x)
        == (covering(waiting, extents, y, x) else spot_of(next, extents, y, x))
    }

    tile = chart.tiles[next.tile]
    if tile.kind() is :nested {
      place_rows(edit waiting, tile.rows, next.top, next.left, extents, choice)
    } else {
      prove covering(before, extents, next.top, next.left) is not none
      prove next.left < width
      tiles[next.top * width + next.left] = next.tile
    }
  }

  prove every cell in 0..tiles.size {
    covering(waiting, extents, cell / width, cell % width) is none
  }

  Grid { width, height, tiles, seams: piece.seams }
}

fn measure_tiles(tiles: [Tile], choice: Choice) -> List<Extent> {
  claim if succeeds {
    shapes.extents_of(tiles, choice) == result[..]
  } else {
    shapes.extents_of(tiles, choice) is none
  }

  var extents = List<Extent>()
  for done, tile in tiles {
    invariant shapes.extents_of(tiles[..done], choice) == extents[..]

    extents.push(match tile.kind() {
      :rings | :empty => Extent { width: 1, height: 1 }
      :nested => measure(tile.rows, extents, choice)
    })
  }

  extents
}

// Fails unless the rows make a rectangle. `extents` has those of the tiles that they use.
fn measure(rows: [Row], extents: [Extent], choice: Choice) -> Extent {
  claim if succeeds {
    shapes.rectangle(rows, extents, choice) == result
  } else {
    shapes.rectangle(rows, extents, choice) is none
  }

  width = measure_row(rows[0], extents, choice).width
  var height: Size = 0
  for done, row in rows {
    invariant height == shapes.height_of(rows[..done], extents, choice)
    invariant shapes.line_up(rows[..done], width, extents, choice)
    invariant width * height <= max_cells

    prove shapes.height_of(rows[..done + 1], extents, choice)
      == height + shapes.repeats(row.count, choice) * shapes.band_height(row, extents)
    prove shapes.height_of(rows[..done + 1], extents, choice)
      <= shapes.height_of(rows, extents, choice)
    extent = measure_row(row, extents, choice)
    if extent.width != width {
      fail Mistake {
        at: row.at,
        message: "this row is {cells(extent.width)} wide, so it doesn't line up with the first",
        notes: [Note { at: rows[0].at, message: "the first row is {cells(width)} wide" }],
      }
    }

    height = lengthen(height, extent.height, choice.resolve(row.count), row.at)
    if height > max_cells / width { fail too_large(row.at) }
  }

  Extent { width, height }
}

// Measures one copy of a row.
fn measure_row(row: Row, extents: [Extent], choice: Choice) -> Extent {
  spec exact_width = shapes.width_of(row.runs, extents, choice)
  claim succeeds == (shapes.is_level(row, extents, choice) and exact_width <= max_cells)
  claim if succeeds {
    result.width == exact_width and result.height == shapes.band_height(row, extents)
  }

  first = row.runs[0]
  height = extents[first.tile].height
  var width: Size = 0
  for done, run in row.runs {
    invariant width == shapes.width_of(row.runs[..done], extents, choice) and width <= max_cells

    extent = extents[run.tile]
    if extent.height != height {
      fail Mistake {
        at: run.at,
        message: "this tile is {cells(extent.height)} high, so it doesn't line up with its row",
        notes: [Note { at: first.at, message: "the row's first tile is {cells(height)} high" }],
      }
    }

    width = lengthen(width, extent.width, choice.resolve(run.count), run.at)
  }

  Extent { width, height }
}

fn lengthen(length: Size, each: Size, repeats: Repeats, at: Span) -> Size {
  total = i128(length) + i128(each) * i128(repeats)
  if total > max_cells { fail too_large(at) }
  Size(total)
}

fn too_large(at: Span) -> Mistake {
  Mistake { at, message: "this repeats to more cells than a computer can hold" }
}

fn cells(count: Size) -> Text { count.with_noun("cell") }

// An i128 is enough, since there are at most `max_cells` cells, each with a list of rings.
fn count_load(chart: Chart, piece: Piece, choice: Choice, extents: [Extent]) -> i128 {
  proved require shapes.extents_of(chart.tiles, choice) == extents
  proved require shapes.piece_extent(chart, piece, choice) is not none
  claim succeeds and result == shapes.piece_load(chart, piece, choice)

  proof all_measured(chart.tiles, extents, choice)
  var counts = List<i128>()
  for done, tile in chart.tiles {
    // Each count so far is the load of that tile's cells.
    invariant counts.size == done and are_counted(counts, chart.tiles, extents, choice)

    proof counts_tile(done, counts, chart.tiles, extents, choice)
    counts.push(match tile.kind() {
      :rings => tile.rings.size
      :empty => 1
      :nested => count_rows(tile.rows, counts, choice)
    })
  }

  proof counts_piece(chart, piece, counts, extents, choice)
  count_rows(piece.rows, counts, choice)
}

// `counts` has the load of each tile that the rows use.
fn count_rows(rows: [Row], counts: [i128], choice: Choice) -> i128 {
  proved require are_chosen(rows, choice)
  claim succeeds and result == total_of(rows, counts, choice)

  var total: i128 = 0
  for row in rows {
    var in_row: i128 = 0
    for at, run in row.runs {
      invariant in_row == row_total(row.runs[..at], counts, choice)

      in_row += counts[run.tile] * choice.resolve(run.count)
    }

    total += in_row * choice.resolve(row.count)
  }

  total
}

fn place_rows(
  edit waiting: List<Placement>,
  rows: [Row],
  top: Size,
  left: Size,
  extents: [Extent],
  choice: Choice,
) {
  proved require shapes.rectangle(rows, extents, choice) is not none
  spec width = shapes.width_of(rows[0].runs, extents, choice)
  claim never fails

  // The new placements cover just the rows' rectangle, and leave no gap in it.
  claim every y: Size, x: Size {
    covering(waiting, extents, y, x)
      == (covering(old waiting, extents, y, x)
        else in_rows(rows, width, extents, choice, y - top, x - left))
  }

  claim every y in 0..shapes.height_of(rows, extents, choice) {
    every x in 0..width { shapes.spot_in_rows(rows, extents, choice, y, x) is not none }
  } by {
    rows_leave_no_gap(rows, width, extents, choice, y, x)
  }

  var row_top = top
  for done, row in rows {
    invariant row_top == top + shapes.height_of(rows[..done], extents, choice)
    invariant every y: Size, x: Size {
      covering(waiting, extents, y, x)
        == (covering(old waiting, extents, y, x)
          else in_rows(rows[..done], width, extents, choice, y - top, x - left))
    }

    spec before = waiting
    spec start = row_top
    height = extents[row.runs[0].tile].height
    for copies in 0..choice.resolve(row.count) {
      invariant row_top == start + copies * height
      invariant every y: Size, x: Size {
        covering(waiting, extents, y, x)
          == (covering(before, extents, y, x)
            else if start <= y < row_top {
              in_runs(row.runs, height, extents, choice, (y - start) % height, x - left)
            } else {
              none
            })
      }

      place_runs(edit waiting, row, row_top, left, extents, choice)
      row_top += height
    }
  }
}

// Places one copy of a row.
fn place_runs(
  edit waiting: List<Placement>,
  row: Row,
  top: Size,
  left: Size,
  extents: [Extent],
  choice: Choice,
) {
  proved require shapes.is_level(row, extents, choice)
  spec height = shapes.band_height(row, extents)
  claim never fails
  claim every y: Size, x: Size {
    covering(waiting, extents, y, x)
      == (covering(old waiting, extents, y, x)
        else in_runs(row.runs, height, extents, choice, y - top, x - left))
  }

  var run_left = left
  for done, run in row.runs {
    invariant run_left == left + shapes.width_of(row.runs[..done], extents, choice)

    // The runs so far cover just their own part of the row.
    invariant every y: Size, x: Size {
      covering(waiting, extents, y, x)
        == (covering(old waiting, extents, y, x)
          else in_runs(row.runs[..done], height, extents, choice, y - top, x - left))
    }

    spec before = waiting
    spec start = run_left
    width = extents[run.tile].width
    for copies in 0..choice.resolve(run.count) {
      invariant run_left == start + copies * width
      invariant every y: Size, x: Size {
        covering(waiting, extents, y, x)
          == (covering(before, extents, y, x)
            else if top <= y < top + height and start <= x < run_left {
              Spot { tile: run.tile, row: y - top, column: (x - start) % width }
            } else {
              none
            })
      }

      waiting.push(Placement { tile: run.tile, top, left: run_left })
      run_left += width
    }
  }
}
