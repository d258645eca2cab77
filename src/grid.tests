fn neighbors(grid: Grid, cell: Size) -> Text {
  cells = Direction.all.map(direction => grid.neighbor(cell, direction))
  cells.map(found => if found is some(next) { grid.label(next) } else { "-" }).join(" ")
}

test "a cell's neighbors go clockwise from north, and stop at the border" {
  grid = Grid { width: 4, height: 3, tiles: List.filled(12, 0) }
  expect neighbors(grid, 5) == "r2c2 r1c2 r1c3 r2c3 r3c3 r3c2 r3c1 r2c1 r1c1"
  expect neighbors(grid, 0) == "r1c1 - - r1c2 r2c2 r2c1 - - -"
  expect neighbors(grid, 11) == "r3c4 r2c4 - - - - - r3c3 r2c3"
}

test "a seam leads to the far side, and a tube's open ends are still borders" {
  flat = Grid { width: 4, height: 3, tiles: List.filled(12, 0) }
  expect neighbors(Grid { ..flat, seams: Seams { east_west: true } }, 0)
    == "r1c1 - - r1c2 r2c2 r2c1 r2c4 r1c4 -"
  expect neighbors(Grid { ..flat, seams: Seams { north_south: true } }, 11)
    == "r3c4 r2c4 - - - r1c4 r1c3 r3c3 r2c3"
  expect neighbors(Grid { ..flat, seams: Seams { east_west: true, north_south: true } }, 11)
    == "r3c4 r2c4 r2c1 r3c1 r1c1 r1c4 r1c3 r3c3 r2c3"
}
