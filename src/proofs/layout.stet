part of layout

proof fn stays_misshapen(tiles: [Tile], count: Size, choice: Choice) {
  require count <= tiles.size
  decreases tiles.size
  claim if shapes.extents_of(tiles[..count], choice) is none {
    shapes.extents_of(tiles, choice) is none
  }

  if count < tiles.size { stays_misshapen(tiles[..tiles.size - 1], count, choice) }
}

// Says whether each tile has its extent in the whole list, and only uses tiles before it.
spec fn are_measured(tiles: [Tile], extents: [Extent], choice: Choice) -> Bool {
  extents.size == tiles.size and every at, tile in tiles {
    if tile.rows.is_empty() {
      extents[at].width == 1 and extents[at].height == 1
    } else {
      shapes.rectangle(tile.rows, extents, choice) == extents[at] and uses_first(tile.rows, at)
    }
  }
}

spec fn uses_first(rows: [Row], tile_count: Int) -> Bool {
  every row in rows {
    every run in row.runs { run.tile < tile_count }
  }
}

proof fn all_measured(tiles: [Tile], extents: [Extent], choice: Choice) {
  require shapes.extents_of(tiles, choice) == extents
  decreases tiles.size
  claim are_measured(tiles, extents, choice)

  if tiles.size > 0 {
    last = tiles.size - 1
    all_measured(tiles[..last], extents[..last], choice)
    prove every at, tile in tiles {
      if not tile.rows.is_empty() {
        shapes.rectangle(tile.rows, extents, choice) == extents[at] and uses_first(tile.rows, at)
      }
    } by {
      prove shapes.rectangle(tile.rows, extents[..last], choice) == extents[at]
      later_tiles_are_ignored(tile.rows, extents[..last], extents, choice)
    }
  }
}

proof fn later_tiles_are_ignored(rows: [Row], few: [Extent], all: [Extent], choice: Choice) {
  require few.size <= all.size,
    few == all[..few.size],
    shapes.rectangle(rows, few, choice) is not none
  claim shapes.rectangle(rows, all, choice) == shapes.rectangle(rows, few, choice)
  claim uses_first(rows, few.size)

  prove every row in rows { shapes.band_height(row, all) == shapes.band_height(row, few) }
  prove every row in rows {
    shapes.width_of(row.runs, all, choice) == shapes.width_of(row.runs, few, choice)
  }

  prove shapes.height_of(rows, all, choice) == shapes.height_of(rows, few, choice)
}
