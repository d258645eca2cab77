part of fabric

// Says whether a link from `a` to `b` is stated before `cell`, or by that cell's first few links.
spec fn Fabric.is_stated_by(self, cell: Int, link_count: Int, a: Size, b: Size) -> Bool {
  a < @rings.size and any at, link in @tile(@rings[a].cell).links {
    @leads(link, a, b) and (@rings[a].cell < cell or (@rings[a].cell == cell and at < link_count))
  }
}

pub proof fn counts_links(fabric: Fabric, links: Links, ring: Size, rings: [Bool]) {
  require ring < links.partners.size, links.partners.size == fabric.rings.size
  require every a: Size, b: Size { links.joins(a, b) == fabric.is_linked_among(a, b, rings) }
  require rings.get(ring) == true
  claim links.partners[ring].size == fabric.links_among(ring, rings)

  counts_partners(links, ring)
  count_same(
    range_list(0, fabric.rings.size),
    other => links.joins(ring, other),
    other => fabric.is_linked(ring, other) and rings.get(other) == true,
  )
}

pub proof fn counts_sizes(fabric: Fabric, size: Size, cells: Size) {
  require cells <= fabric.grid.tiles.size
  decreases cells

  spec end = fabric.first_rings.get(cells) else fabric.rings.size
  claim range_list(0, end).count(ring => fabric.size_position(ring) == size)
    == fabric.grid.tiles[..cells].sum(
      tile => fabric.chart.tiles[tile].rings.count(ring => ring.size == size)
    )

  if cells > 0 {
    counts_sizes(fabric, size, cells - 1)
    start = fabric.first_rings[cells - 1]
    rings = fabric.chart.tiles[fabric.grid.tiles[cells - 1]].rings
    prove end == start + rings.size
    prove range_list(start, end).count(ring => fabric.size_position(ring) == size)
      == rings.count(ring => ring.size == size)
    range_list_join(0, start, end)
  }
}
