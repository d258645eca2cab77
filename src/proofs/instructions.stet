part of instructions

proof fn counts_each_ring(made: Instructions, size: Size) {
  claim made.steps.count(step => made.fabric.size_of(step.ring) == size)
    == made.fabric.rings_of_size(size) - made.left_out_of_size(size)

  numbers = range_list(0, made.fabric.rings.size)
  added = made.steps.map(step => Int(step.ring))
  prove every ring in numbers { numbers.count_of(ring) == 1 }
  prove every ring in 0..made.fabric.rings.size {
    added.count_of(ring) == made.steps.map(step => step.ring).count_of(ring)
  }

  prove every ring in added { 0 <= ring < numbers.size and numbers[ring] == ring }
  prove is_permutation(added, numbers)
  prove added.count(ring => made.fabric.size_of(ring) == size)
    == numbers.count(ring => made.fabric.size_of(ring) == size)
  counts_sizes(made.fabric, size, made.fabric.grid.tiles.size)
}

proof fn counts_all_rings(fabric: Fabric, piece: Piece, choice: layout.Choice) {
  require shapes.is_laid_out(fabric.grid, fabric.chart, piece, choice)
  claim fabric.rings.size + fabric.empty_cell_count()
    == shapes.ring_count(fabric.chart, piece, choice)

  cells = fabric.grid.tiles
  tiles = fabric.chart.tiles
  prove cells[..cells.size] == cells
  prove fabric.rings.size == cells.sum(tile => Int(tiles[tile].rings.size))
  prove fabric.rings.size + fabric.empty_cell_count()
    == cells.sum(tile => shapes.rings_of(tile, tiles))
  prove fabric.rings.size + fabric.empty_cell_count()
    == range_list(0, cells.size).sum(cell => shapes.rings_of(cells.get(cell), tiles))
}
