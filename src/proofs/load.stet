// Shows that multiplying out the repeats gives the same load as counting cell by cell.
part of layout

spec fn are_chosen(rows: [Row], choice: Choice) -> Bool {
  every row in rows {
    shapes.repeats(row.count, choice) > 0
      and every run in row.runs { shapes.repeats(run.count, choice) > 0 }
  }
}

spec fn row_total(runs: [Run], counts: [i128], choice: Choice) -> Int {
  runs.sum(run => shapes.repeats(run.count, choice) * counted(run.tile, counts))
}

spec fn counted(tile: Size, counts: [i128]) -> Int {
  if tile < counts.size { counts[tile] } else { 0 }
}

spec fn total_of(rows: [Row], counts: [i128], choice: Choice) -> Int {
  rows.sum(row => shapes.repeats(row.count, choice) * row_total(row.runs, counts, choice))
}

spec fn load_at(spot: Spot?, tiles: [Tile], extents: [Extent], choice: Choice) -> Int {
  found = spot else return 0
  shapes.load_of(shapes.innermost(found, tiles, extents, choice), tiles)
}

// These three count the load along one line of cells.
spec fn tile_line(tile: Size, y: Int, tiles: [Tile], extents: [Extent], choice: Choice) -> Int {
  range_list(0, extents.get(tile)?.width else 0)
    .sum(x => load_at(Spot { tile, row: y, column: x }, tiles, extents, choice))
}

spec fn runs_line(runs: [Run], y: Int, tiles: [Tile], extents: [Extent], choice: Choice) -> Int {
  range_list(0, shapes.width_of(runs, extents, choice))
    .sum(x => load_at(shapes.spot_in_runs(runs, extents, choice, y, x), tiles, extents, choice))
}

spec fn rows_line(
  rows: [Row],
  width: Int,
  y: Int,
  tiles: [Tile],
  extents: [Extent],
  choice: Choice,
) -> Int {
  range_list(0, width)
    .sum(x => load_at(shapes.spot_in_rows(rows, extents, choice, y, x), tiles, extents, choice))
}

spec fn tile_load(tile: Size, tiles: [Tile], extents: [Extent], choice: Choice) -> Int {
  range_list(0, extents.get(tile)?.height else 0)
    .sum(y => tile_line(tile, y, tiles, extents, choice))
}

spec fn are_counted(counts: [i128], tiles: [Tile], extents: [Extent], choice: Choice) -> Bool {
  every tile, count in counts { count == tile_load(tile, tiles, extents, choice) }
}

proof fn sum_shifted(start: Int, length: Int, whole: fn(Int) -> Int, one: fn(Int) -> Int) {
  require length >= 0, every at in 0..length { whole(start + at) == one(at) }
  decreases length
  claim range_list(start, start + length).sum(whole) == range_list(0, length).sum(one)

  if length > 0 { sum_shifted(start, length - 1, whole, one) }
}

proof fn sum_repeated(
  start: Int,
  length: Int,
  copies: Int,
  whole: fn(Int) -> Int,
  one: fn(Int) -> Int,
) {
  require start >= 0, length > 0, copies >= 0
  require every at in start..start + copies * length { whole(at) == one((at - start) % length) }
  decreases copies
  claim range_list(0, start + copies * length).sum(whole)
    == range_list(0, start).sum(whole) + copies * range_list(0, length).sum(one)

  if copies > 0 {
    last = start + (copies - 1) * length
    sum_repeated(start, length, copies - 1, whole, one)
    sum_shifted(last, length, whole, one)
    range_list_join(0, last, last + length)
  }
}

// `whole` takes the cells in reading order, and `cell` by row and column.
proof fn sum_by_lines(
  width: Int,
  height: Int,
  whole: fn(Int) -> Int,
  cell: fn(Int, Int) -> Int,
  line: fn(Int) -> Int,
) {
  require width > 0, height >= 0
  require every at in 0..width * height { whole(at) == cell(at / width, at % width) }
  require every y in 0..height { line(y) == range_list(0, width).sum(x => cell(y, x)) }
  decreases height
  claim range_list(0, width * height).sum(whole) == range_list(0, height).sum(line)

  if height > 0 {
    last = width * (height - 1)
    sum_by_lines(width, height - 1, whole, cell, line)
    sum_shifted(last, width, whole, x => cell(height - 1, x))
    range_list_join(0, last, last + width)
  }
}

proof fn counts_line(runs: [Run], y: Int, tiles: [Tile], extents: [Extent], choice: Choice) {
  require runs.size > 0, runs[runs.size - 1].tile < extents.size

  spec last = runs[runs.size - 1]
  spec earlier = runs[..runs.size - 1]
  claim runs_line(runs, y, tiles, extents, choice)
    == runs_line(earlier, y, tiles, extents, choice)
      + shapes.repeats(last.count, choice) * tile_line(last.tile, y, tiles, extents, choice)

  start = shapes.width_of(earlier, extents, choice)
  (before, tile) = (earlier, last.tile)  // The closures can't rely on the `require`.
  sum_repeated(
    start,
    extents[last.tile].width,
    shapes.repeats(last.count, choice),
    x => load_at(shapes.spot_in_runs(runs, extents, choice, y, x), tiles, extents, choice),
    x => load_at(Spot { tile, row: y, column: x }, tiles, extents, choice),
  )
  sum_same(
    range_list(0, start),
    x => load_at(shapes.spot_in_runs(runs, extents, choice, y, x), tiles, extents, choice),
    x => load_at(shapes.spot_in_runs(before, extents, choice, y, x), tiles, extents, choice),
  )
}

proof fn counts_runs(
  runs: [Run],
  height: Int,
  counts: [i128],
  tiles: [Tile],
  extents: [Extent],
  choice: Choice,
) {
  require are_counted(counts, tiles, extents, choice), counts.size <= extents.size
  require every run in runs {
    run.tile < counts.size and extents[run.tile].height == height
  }

  decreases runs.size
  claim range_list(0, height).sum(y => runs_line(runs, y, tiles, extents, choice))
    == row_total(runs, counts, choice)

  if runs.last() is some(last) {
    earlier = runs[..runs.size - 1]
    copies = shapes.repeats(last.count, choice)
    counts_runs(earlier, height, counts, tiles, extents, choice)
    prove every y in 0..height {
      runs_line(runs, y, tiles, extents, choice)
        == runs_line(earlier, y, tiles, extents, choice)
          + copies * tile_line(last.tile, y, tiles, extents, choice)
    } by {
      counts_line(runs, y, tiles, extents, choice)
    }

    sum_scaled(
      range_list(0, height),
      copies,
      y => tile_line(last.tile, y, tiles, extents, choice),
      y => runs_line(runs, y, tiles, extents, choice)
        - runs_line(earlier, y, tiles, extents, choice),
    )
  }
}

proof fn counts_rows(
  rows: [Row],
  width: Int,
  counts: [i128],
  tiles: [Tile],
  extents: [Extent],
  choice: Choice,
) {
  require are_counted(counts, tiles, extents, choice), counts.size <= extents.size
  require shapes.line_up(rows, width, extents, choice), uses_first(rows, counts.size)
  decreases rows.size
  claim range_list(0, shapes.height_of(rows, extents, choice))
      .sum(y => rows_line(rows, width, y, tiles, extents, choice))
    == total_of(rows, counts, choice)

  if rows.last() is some(last) {
    earlier = rows[..rows.size - 1]
    start = shapes.height_of(earlier, extents, choice)
    height = shapes.band_height(last, extents)
    counts_rows(earlier, width, counts, tiles, extents, choice)
    counts_runs(last.runs, height, counts, tiles, extents, choice)
    prove every y in 0..start {
      rows_line(rows, width, y, tiles, extents, choice)
        == rows_line(earlier, width, y, tiles, extents, choice)
    }

    prove every y: Int {
      if y >= start {
        rows_line(rows, width, y, tiles, extents, choice)
          == runs_line(last.runs, (y - start) % height, tiles, extents, choice)
      }
    }

    sum_repeated(
      start,
      height,
      shapes.repeats(last.count, choice),
      y => rows_line(rows, width, y, tiles, extents, choice),
      y => runs_line(last.runs, y, tiles, extents, choice),
    )
    sum_same(
      range_list(0, start),
      y => rows_line(rows, width, y, tiles, extents, choice),
      y => rows_line(earlier, width, y, tiles, extents, choice),
    )
  }
}

proof fn counts_tile(tile: Size, counts: [i128], tiles: [Tile], extents: [Extent], choice: Choice) {
  require are_measured(tiles, extents, choice), are_counted(counts, tiles, extents, choice)
  require tile < tiles.size, counts.size == tile

  spec rows = tiles[tile].rows
  claim tile_load(tile, tiles, extents, choice)
    == if rows.is_empty() {
      max(Int(tiles[tile].rings.size), 1)
    } else {
      total_of(rows, counts, choice)
    }

  if not rows.is_empty() {
    width = extents[tile].width
    counts_rows(rows, width, counts, tiles, extents, choice)
    prove every y: Int, x: Int {
      load_at(Spot { tile, row: y, column: x }, tiles, extents, choice)
        == load_at(shapes.spot_in_rows(rows, extents, choice, y, x), tiles, extents, choice)
    }

    prove every y: Int {
      tile_line(tile, y, tiles, extents, choice)
        == rows_line(rows, width, y, tiles, extents, choice)
    }
  }
}

proof fn counts_piece(
  chart: Chart,
  piece: Piece,
  counts: [i128],
  extents: [Extent],
  choice: Choice,
) {
  require shapes.extents_of(chart.tiles, choice) == extents
  require shapes.piece_extent(chart, piece, choice) is not none
  require are_counted(counts, chart.tiles, extents, choice), counts.size == extents.size
  claim shapes.piece_load(chart, piece, choice) == total_of(piece.rows, counts, choice)

  if shapes.piece_extent(chart, piece, choice) is some(extent) {
    counts_rows(piece.rows, extent.width, counts, chart.tiles, extents, choice)
    prove every y: Int, x: Int {
      shapes.load_of(shapes.tile_at(chart, piece, choice, y, x), chart.tiles) == load_at(
        shapes.spot_in_rows(piece.rows, extents, choice, y, x),
        chart.tiles,
        extents,
        choice,
      )
    }

    sum_by_lines(
      extent.width,
      extent.height,
      cell => shapes.cell_load(chart, piece, choice, extent.width, cell),
      (y, x) => shapes.load_of(shapes.tile_at(chart, piece, choice, y, x), chart.tiles),
      y => rows_line(piece.rows, extent.width, y, chart.tiles, extents, choice),
    )
  }
}
