part of tube

// Says whether `seen` has the reach of each link before `cell`, and of that cell's first few.
spec fn has_seen(
  fabric: Fabric,
  seen: Map<(Size, Size), Reach>,
  cell: Int,
  link_count: Int,
) -> Bool {
  every a, placed in fabric.rings {
    every at, link in fabric.tile(placed.cell).links {
      every b: Size {
        if fabric.leads(link, a, b)
            and (placed.cell < cell or (placed.cell == cell and at < link_count)) {
          a != b
            and seen.get((min(a, b), max(a, b))) is some(reach)
            and is_reach(reach, a, b, link.direction)
        }
      }
    }
  }
}

spec fn is_reach(reach: Reach, a: Size, b: Size, direction: Direction) -> Bool {
  if a < b {
    reach.down == direction.down and reach.right == direction.right
  } else {
    reach.down == -direction.down and reach.right == -direction.right
  }
}

spec fn is_stated(fabric: Fabric, a: Size, b: Size, reach: Reach) -> Bool {
  any direction: Direction {
    (points(fabric, a, b, direction) and is_reach(reach, a, b, direction))
      or (points(fabric, b, a, direction) and is_reach(reach, b, a, direction))
  }
}

proof fn wide_keeps_links_apart(fabric: Fabric) {
  require not fabric.grid.is_narrow_tube()
  claim keeps_links_apart(fabric)

  prove every a: Size, b: Size, one: Direction, other: Direction {
    if points(fabric, a, b, one) {
      a != b
        and (if points(fabric, a, b, other) { one == other })
        and (if points(fabric, b, a, other) { one.is_opposite(other) })
    }
  } by {
    has_one_way(fabric.grid, fabric.rings[a].cell, fabric.rings[b].cell, one, other)
  }
}
