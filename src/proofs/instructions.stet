part of instructions

pub proof fn counts_each_ring(made: Instructions, size: Size) {
  claim made.steps.count(step => made.fabric.size_position(step.ring) == size)
    == made.fabric.rings_of_size(size) - made.left_out_of_size(size)

  numbers = range_list(0, made.fabric.rings.size)
  kept = numbers.filter(ring => made.stays.get(ring) == true)
  added = made.steps.map(step => Int(step.ring))
  prove every ring in numbers { numbers.count_of(ring) == 1 }
  prove every ring in numbers { kept.count_of(ring) == Int(made.stays[ring]) }
  prove every ring in 0..made.fabric.rings.size {
    added.count_of(ring) == made.steps.map(step => step.ring).count_of(ring)
  }

  prove every ring in added { 0 <= ring < numbers.size and numbers[ring] == ring }
  prove every ring in added { added.count_of(ring) == kept.count_of(ring) }
  prove every ring in kept { added.count_of(ring) == kept.count_of(ring) }
  prove is_permutation(added, kept)
  prove added.count(ring => made.fabric.size_position(ring) == size)
    == kept.count(ring => made.fabric.size_position(ring) == size)
  prove kept.count(ring => made.fabric.size_position(ring) == size)
    == numbers.count(ring => made.fabric.size_position(ring) == size) - made.left_out_of_size(size)
  counts_sizes(made.fabric, size, made.fabric.grid.tiles.size)
}

proof fn counts_the_load(fabric: Fabric, piece: Piece, choice: layout.Choice) {
  require shapes.is_laid_out(fabric.grid, fabric.chart, piece, choice)
  claim fabric.rings.size + fabric.empty_cell_count()
    == shapes.piece_load(fabric.chart, piece, choice)

  cells = fabric.grid.tiles
  tiles = fabric.chart.tiles
  prove fabric.rings.size == cells.sum(tile => Int(tiles[tile].rings.size))
  prove fabric.rings.size + fabric.empty_cell_count()
    == cells.sum(tile => shapes.load_of(tile, tiles))
}

// Judging the fit by `links` is judging it on the rings that stay.
proof fn has_links_that_stay(fabric: Fabric, links: Links, stays: [Bool]) {
  require links.partners.size == fabric.rings.size, stays.size == fabric.rings.size
  require every a: Size, b: Size { links.joins(a, b) == fabric.is_linked_among(a, b, stays) }
  claim every ring, others in links.partners {
    others.size == if stays[ring] { fabric.links_among(ring, stays) } else { 0 }
  } by {
    if stays[ring] { counts_links(fabric, links, ring, stays) }
  }
}
