// Every ring of a piece, and the links between them.
import ./chart { Chart, Link, Ring, RingSize, Tile }
import ./grid { Grid }
import ./links { Links, counts_partners }
import ./mistakes { Mistake, Note }

part proofs/fabric

// One ring of the piece: the copy in `cell` of the ring at `position` in that cell's tile.
pub data Placed { cell: Size, position: Size }

// Rings are numbered cell by cell, and within a cell in the order that its tile lists them.
pub type Fabric {
  pub readonly chart: Chart,
  pub readonly grid: Grid,
  pub readonly rings: List<Placed>,
  first_rings: List<Size>,  // The number of each cell's first ring.
}
  claim @first_rings.size == @grid.tiles.size
  claim is_unrolled(@chart, @grid)

  // The numbers go in reading order.
  claim every cell in 0..=@grid.tiles.size {
    (@first_rings.get(cell) else @rings.size)
      == @grid.tiles[..cell].sum(tile => Int(@chart.tiles[tile].rings.size))
  }

  // Each ring of each cell has a number.
  claim every cell, first in @first_rings {
    every position in 0..@chart.tiles[@grid.tiles[cell]].rings.size {
      first + position < @rings.size and @rings[first + position] == Placed { cell, position }
    }
  }

  // It has only that number, and no other ring is numbered.
  claim every ring, placed in @rings {
    placed.cell < @grid.tiles.size
      and placed.position < @chart.tiles[@grid.tiles[placed.cell]].rings.size
      and ring == @first_rings[placed.cell] + placed.position
  }

// Says whether each cell has one of the chart's tiles, and none that's nested.
pub spec fn is_unrolled(chart: Chart, grid: Grid) -> Bool {
  every tile in grid.tiles { tile < chart.tiles.size and chart.tiles[tile].rows.size == 0 }
}

pub fn Fabric.new(take chart: Chart, take grid: Grid) -> Fabric {
  proved require is_unrolled(chart, grid)
  claim identical(result.chart, old chart) and result.grid == old grid

  // Each ring of each cell has exactly one number.
  claim every cell in 0..result.grid.tiles.size {
    every position in 0..result.tile(cell).rings.size {
      result.rings.count_of(Placed { cell, position }) == 1
    }
  }

  var rings = List<Placed>(), first_rings = List<Size>()
  for cell, tile in grid.tiles {
    invariant first_rings.size == cell

    // The rings of the earlier cells are numbered in reading order, with no gaps.
    invariant rings.size == grid.tiles[..cell].sum(each => Int(chart.tiles[each].rings.size))

    // Each number so far belongs to just one of them.
    invariant every ring, placed in rings {
      placed.cell < cell
        and placed.position < chart.tiles[grid.tiles[placed.cell]].rings.size
        and ring == first_rings[placed.cell] + placed.position
    }

    first_rings.push(rings.size)
    spec before = rings
    for position in 0..chart.tiles[tile].rings.size {
      invariant rings.size == before.size + position

      rings.push(Placed { cell, position })
    }
  }

  Fabric { chart, grid, rings, first_rings }
}

pub fn Fabric.tile(self, cell: Size) -> read Tile {
  claim identical(result, @chart.tiles[@grid.tiles[cell]])

  @chart.tiles[@grid.tiles[cell]]
}

pub fn Fabric.is_empty_cell(self, cell: Size) -> Bool {
  claim result == (@chart.tiles[@grid.tiles[cell]].rings.size == 0)

  @tile(cell).kind() is :empty
}

// Returns the number of the cell's first ring, and the number after its last.
pub fn Fabric.rings_in(self, cell: Size) -> (Size, Size) {
  require cell < @grid.tiles.size
  claim result.1 - result.0 == @tile(cell).rings.size
  claim if not @is_empty_cell(cell) { result.1 <= @rings.size }
  claim every ring, placed in @rings { (placed.cell == cell) == (result.0 <= ring < result.1) }

  (@first_rings[cell], @first_rings[cell] + @tile(cell).rings.size)
}

// Returns what the chart says about a ring.
pub fn Fabric.ring(self, ring: Size) -> read Ring {
  spec placed = @rings[ring]
  claim result == @chart.tiles[@grid.tiles[placed.cell]].rings[placed.position]

  @tile(@rings[ring].cell).rings[@rings[ring].position]
}

pub fn Fabric.size_of(self, ring: Size) -> read RingSize {
  claim @size_position(ring) is some(position) and result == @chart.sizes[position]

  @chart.sizes[@ring(ring).size]
}

// Where a ring's size is among the chart's sizes.
pub spec fn Fabric.size_position(self, ring: Int) -> Size? {
  placed = try @rings.get(ring)
  @chart.tiles[@grid.tiles[placed.cell]].rings[placed.position].size
}

pub spec fn Fabric.rings_of_size(self, size: Size) -> Int {
  @grid.tiles.sum(tile => @chart.tiles[tile].rings.count(ring => ring.size == size))
}

pub spec fn Fabric.empty_cell_count(self) -> Int {
  @grid.tiles.count(tile => @chart.tiles[tile].rings.size == 0)
}

// The row in a ring's label.
pub fn Fabric.row(self, ring: Size) -> Int {
  claim (result - 1) * @grid.width <= @rings[ring].cell < result * @grid.width

  @grid.row(@rings[ring].cell)
}

// Names a ring for the maker, as in r2c5.a.
pub fn Fabric.label(self, ring: Size) -> Text {
  "{@grid.label(@rings[ring].cell)}.{@ring(ring).name.text}"
}

// Says whether a link of `a`'s tile starts at `a`, and names `b` in the cell that it points to.
pub spec fn Fabric.leads(self, link: Link, a: Size, b: Size) -> Bool {
  a < @rings.size
    and b < @rings.size
    and link.from == @rings[a].position
    and @grid.neighbor(@rings[a].cell, link.direction) == @rings[b].cell
    and link.to == @ring(b).name.text
}

pub spec fn Fabric.states_link(self, a: Size, b: Size) -> Bool {
  a < @rings.size and any link in @tile(@rings[a].cell).links { @leads(link, a, b) }
}

// Says whether the chart links two rings, from either end.
pub spec fn Fabric.is_linked(self, a: Size, b: Size) -> Bool {
  @states_link(a, b) or @states_link(b, a)
}

// Here and below, `rings` says of each ring whether it counts.
pub spec fn Fabric.is_linked_among(self, a: Size, b: Size, rings: [Bool]) -> Bool {
  @is_linked(a, b) and rings.get(a) == true and rings.get(b) == true
}

// Counts the rings that are linked with this one, whichever tile states the link.
pub spec fn Fabric.links_among(self, ring: Size, rings: [Bool]) -> Int {
  range_list(0, @rings.size).count(other => @is_linked(ring, other) and rings.get(other) == true)
}

// Says whether every link finds a ring of the name that it asks for, unless it crosses the outer
// border or points into an empty cell.
pub spec fn Fabric.joins_up(self) -> Bool {
  every cell in 0..@grid.tiles.size {
    every link in @tile(cell).links { not @is_unmet(cell, link) }
  }
}

pub spec fn Fabric.is_unmet(self, cell: Size, link: Link) -> Bool {
  cell < @grid.tiles.size
    and @grid.neighbor(cell, link.direction) is some(next)
    and not @is_empty_cell(next)
    and every ring in @tile(next).rings { ring.name.text != link.to }
}

// What becomes of one cell's copy of a link.
pub type Landing =
  | joins(Size, Size)  // The numbers of the two rings.
  | unmet(Size)        // The cell next door, which has no ring of that name.
  | outer_border
  | empty_cell

pub fn Fabric.landing(self, cell: Size, link: Link) -> Landing {
  proved require cell < @grid.tiles.size and link.from < @tile(cell).rings.size
  claim (result is :outer_border) == (@grid.neighbor(cell, link.direction) is none)
  claim (result is :empty_cell)
    == (@grid.neighbor(cell, link.direction) is some(next) and @is_empty_cell(next))
  claim (result is :unmet(_)) == @is_unmet(cell, link)
  claim if result is :unmet(next) { @grid.neighbor(cell, link.direction) == next }

  // It joins this cell's ring to the ring of that name next door, and there's only one such pair.
  claim if result is :joins(a, b) { @leads(link, a, b) and @rings[a].cell == cell }
  claim every a: Size, b: Size {
    if @leads(link, a, b) and @rings[a].cell == cell { result == :joins(a, b) }
  }

  next = @grid.neighbor(cell, link.direction) else return :outer_border
  position = @tile(next).find_ring(link.to) else {
    return if @is_empty_cell(next) { :empty_cell } else { :unmet(next) }
  }

  :joins(@first_rings[cell] + link.from, @first_rings[next] + position)
}

// Makes every link that meets its ring, and no others.
pub fn Fabric.link_up(self) -> Links {
  claim result.partners.size == @rings.size
  claim every a: Size, b: Size { result.joins(a, b) == @is_linked(a, b) }

  var made = Links(@rings.size)
  for cell in 0..@grid.tiles.size {
    invariant every a: Size, b: Size {
      made.joins(a, b) == (@is_stated_by(cell, 0, a, b) or @is_stated_by(cell, 0, b, a))
    }

    for done, link in @tile(cell).links {
      invariant every a: Size, b: Size {
        made.joins(a, b) == (@is_stated_by(cell, done, a, b) or @is_stated_by(cell, done, b, a))
      }

      if @landing(cell, link) is :joins(a, b) { made.add(a, b) }
    }
  }

  made
}

// Reports each link of the chart once for each tile that it fails to meet, at the first such cell.
pub fn Fabric.unmet_links(self) -> List<Mistake> {
  claim result.is_empty() == @joins_up()

  var found = Map<(mistakes.Span, Size), Mistake>()
  for cell in 0..@grid.tiles.size {
    // Nothing has been found unless an earlier cell has an unmet link.
    invariant found.is_empty() == every earlier in 0..cell {
      every link in @tile(earlier).links { not @is_unmet(earlier, link) }
    }

    spec was_empty = found.is_empty()
    for done, link in @tile(cell).links {
      invariant found.is_empty()
        == (was_empty and every at in 0..done { not @is_unmet(cell, @tile(cell).links[at]) })

      :unmet(next) = @landing(cell, link) else continue
      key = (link.at, @grid.tiles[next])
      if not found.has(key) { found[key] = @unmet_mistake(cell, link, next) }
    }
  }

  found.values()
}

fn Fabric.unmet_mistake(self, cell: Size, link: Link, next: Size) -> Mistake {
  next_tile = @tile(next).name
  Mistake {
    at: link.at,
    message: "{@label(@first_rings[cell] + link.from)} links {link.direction.name} to "
      + "`{link.to}`, but {@grid.label(next)} has no ring of that name",
    notes: [Note { at: next_tile.at, message: "{@grid.label(next)} is a copy of this tile" }],
  }
}
