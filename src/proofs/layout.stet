part of layout

// Says whether each tile has its extent in the whole list, and only uses tiles before it.
spec fn are_measured(tiles: [Tile], extents: [Extent], choice: Choice) -> Bool {
  extents.size == tiles.size and every at, tile in tiles {
    if tile.rows.is_empty() {
      extents[at].width == 1 and extents[at].height == 1
    } else {
      shapes.rectangle(tile.rows, extents, choice) == extents[at] and uses_first(tile.rows, at)
    }
  }
}

spec fn uses_first(rows: [Row], tile_count: Int) -> Bool {
  every row in rows {
    every run in row.runs { run.tile < tile_count }
  }
}

proof fn all_measured(tiles: [Tile], extents: [Extent], choice: Choice) {
  require shapes.extents_of(tiles, choice) == extents
  decreases tiles.size
  claim are_measured(tiles, extents, choice)

  if tiles.size > 0 {
    last = tiles.size - 1
    all_measured(tiles[..last], extents[..last], choice)
    prove every at, tile in tiles {
      if not tile.rows.is_empty() {
        shapes.rectangle(tile.rows, extents, choice) == extents[at] and uses_first(tile.rows, at)
      }
    } by {
      later_tiles_are_ignored(tile.rows, extents[..last], extents, choice)
    }
  }
}

proof fn later_tiles_are_ignored(rows: [Row], few: [Extent], all: [Extent], choice: Choice) {
  require few.size <= all.size,
    few == all[..few.size],
    shapes.rectangle(rows, few, choice) is not none
  claim shapes.rectangle(rows, all, choice) == shapes.rectangle(rows, few, choice)
  claim uses_first(rows, few.size)

  prove every row in rows { shapes.band_height(row, all) == shapes.band_height(row, few) }
  prove every row in rows {
    shapes.width_of(row.runs, all, choice) == shapes.width_of(row.runs, few, choice)
  }
}

// Finds the placement that will be the last to fill a cell, which is the first in the list.
spec fn covering(waiting: [Placement], extents: [Extent], y: Int, x: Int) -> Spot? {
  last = try waiting.last()
  covering(waiting[..waiting.size - 1], extents, y, x) else spot_of(last, extents, y, x)
}

spec fn spot_of(placed: Placement, extents: [Extent], y: Int, x: Int) -> Spot? {
  extent = try extents.get(placed.tile)
  (row, column) = (y - placed.top, x - placed.left)
  if 0 <= row < extent.height and 0 <= column < extent.width {
    Spot { tile: placed.tile, row, column }
  } else {
    none
  }
}

// These two return none for a cell that's outside the runs or the rows.
spec fn in_runs(
  runs: [Run],
  height: Int,
  extents: [Extent],
  choice: Choice,
  y: Int,
  x: Int,
) -> Spot? {
  is_inside = 0 <= y < height and 0 <= x < shapes.width_of(runs, extents, choice)
  if is_inside { shapes.spot_in_runs(runs, extents, choice, y, x) } else { none }
}

spec fn in_rows(
  rows: [Row],
  width: Int,
  extents: [Extent],
  choice: Choice,
  y: Int,
  x: Int,
) -> Spot? {
  is_inside = 0 <= y < shapes.height_of(rows, extents, choice) and 0 <= x < width
  if is_inside { shapes.spot_in_rows(rows, extents, choice, y, x) } else { none }
}

proof fn runs_leave_no_gap(runs: [Run], extents: [Extent], choice: Choice, y: Int, x: Int) {
  require 0 <= x < shapes.width_of(runs, extents, choice)
  require every run in runs { run.tile < extents.size }
  claim shapes.spot_in_runs(runs, extents, choice, y, x) is not none
}

proof fn rows_leave_no_gap(
  rows: [Row],
  width: Int,
  extents: [Extent],
  choice: Choice,
  y: Int,
  x: Int,
) {
  require shapes.line_up(rows, width, extents, choice)
  require 0 <= y < shapes.height_of(rows, extents, choice), 0 <= x < width
  decreases rows.size
  claim shapes.spot_in_rows(rows, extents, choice, y, x) is not none

  earlier = rows[..rows.size - 1]
  last = rows[rows.size - 1]
  start = shapes.height_of(earlier, extents, choice)
  if y < start {
    rows_leave_no_gap(earlier, width, extents, choice, y, x)
  } else {
    runs_leave_no_gap(
      last.runs,
      extents,
      choice,
      (y - start) % shapes.band_height(last, extents),
      x,
    )
  }
}
