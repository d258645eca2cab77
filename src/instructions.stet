// Takes a piece from its chart to its instructions, or to the reasons that it can't be made.
import ./assembly { Step }
import ./chart { Chart, Piece }
import ./clearance
import ./fabric { Fabric, counts_links, counts_sizes }
import ./layout
import ./links { Links }
import ./mistakes { Mistake, Span, Warning }
import ./never_made
import ./overfill
import ./shapes
import ./trim
import ./tube

part proofs/instructions

// Only `work_out` makes these, so a piece that failed a check can't be printed.
pub type Instructions {
  pub readonly name: Text,
  pub readonly fabric: Fabric,
  pub readonly stays: List<Bool>,  // False for each ring that's left out.
  pub readonly links: Links,
  pub readonly steps: Frozen<List<Step>>,  // The whole list, which a Section of all rows shares.
  pub readonly warnings: List<Warning>,
}
  claim @fabric.rings.size + @fabric.empty_cell_count() <= 5_000_000
  claim @steps.size > 0

  // Each ring that stays has the links that it needs, and no other ring could have stayed.
  claim trim.meets_needs(@fabric, @stays) and trim.keeps_all_it_can(@fabric, @stays)

  // Every link meets its ring, unless it crosses the outer border or points into an empty cell, and
  // no ring is overfull.
  claim @fabric.joins_up() and overfill.has_room(@fabric, @stays)

  // Each link of the piece's tiles meets its ring somewhere, or I'm warned of it, and never both.
  claim every word: Span {
    @warnings.any(warning => warning.at == word) == never_made.is_never_made(@fabric, word)
  }

  // No ring has to go around a wire, or two wires, that it's too small for.
  claim clearance.lets_wires_through(@fabric, @stays)

  // The links are the chart's, among the rings that stay.
  claim @links.partners.size == @stays.size
  claim every a: Size, b: Size { @links.joins(a, b) == @fabric.is_linked_among(a, b, @stays) }

  // The steps weave the rings that stay, from nothing. Every list is printed from a Section, whose
  // claims spell this out.
  claim assembly.is_plan(@links, assembly.nothing_woven(@links), @stays, @steps)

pub data Refusal { mistakes: List<Mistake> }

// Links and girth are judged on all the rings, and fit on those that stay.
pub spec fn is_sound(fabric: Fabric, stays: [Bool]) -> Bool {
  fabric.joins_up()
    and tube.keeps_links_apart(fabric)
    and overfill.has_room(fabric, stays)
    and clearance.lets_wires_through(fabric, stays)
    and stays.has(true)
}

pub fn work_out(chart: Chart, piece: Piece, choice: layout.Choice) -> Instructions {
  // It's the piece that was asked for, from this chart, at this size and with its seams.
  claim if succeeds {
    identical(result.fabric.chart, chart)
      and result.name == piece.name.text
      and shapes.is_laid_out(result.fabric.grid, chart, piece, choice)
  }

  // A piece that can be laid out is accepted just when it's sound, and a refusal has a reason.
  claim if shapes.can_lay_out(chart, piece, choice) {
    whole = Fabric(chart, layout.lay_out(chart, piece, choice))
    succeeds == is_sound(whole, trim.rings_that_stay(whole, whole.link_up()))
  }

  claim if fails Refusal { mistakes } { mistakes.size > 0 }

  grid = layout.lay_out(chart, piece, choice) catch e { fail Refusal { mistakes: [e] } }
  fabric = Fabric(chart, grid)
  proof counts_the_load(fabric, piece, choice)
  tube.check_girth(fabric) catch e { fail Refusal { mistakes: [e] } }
  var links = fabric.link_up()
  stays = trim.rings_that_stay(fabric, links)
  if stays.has(false) { links.keep_among(stays) }
  proof has_links_that_stay(fabric, links, stays)

  // The sort is stable, so a ring that's both overfull and too tight is reported in that order.
  found = fabric.unmet_links()
    + overfill.overfull_rings(fabric, links)
    + clearance.tight_rings(fabric, links)
  prove found.is_empty()
    == (fabric.joins_up()
      and overfill.has_room(fabric, stays)
      and clearance.lets_wires_through(fabric, stays))
  if not found.is_empty() {
    fail Refusal { mistakes: found.sorted_by(it => (it.at.line, it.at.start)) }
  }

  if not stays.has(true) { fail Refusal { mistakes: [no_rings(piece, fabric)] } }

  warnings = never_made.warnings(fabric)
  steps = Frozen.of(assembly.plan(links, assembly.nothing_woven(links), stays))
  Instructions { name: piece.name.text, fabric, stays, links, steps, warnings }
}

fn no_rings(piece: Piece, fabric: Fabric) -> Mistake {
  reason = if fabric.rings.is_empty() {
    "only empty cells"
  } else {
    "since each one is left out for too few links"
  }

  Mistake { at: piece.name.at, message: "this piece has no rings, {reason}" }
}

pub fn Instructions.left_out_count(self) -> Size {
  claim result == @stays.count(kept => not kept)

  @fabric.rings.size - @steps.size
}

// How many of a cell's rings stay.
pub type Fill = whole | partial | left_out | empty

pub fn Instructions.fill(self, cell: Size) -> Fill {
  require cell < @fabric.grid.tiles.size
  spec some_stay = any ring, placed in @fabric.rings { placed.cell == cell and @stays[ring] }
  spec some_go = any ring, placed in @fabric.rings { placed.cell == cell and not @stays[ring] }
  claim match result {
    :whole => some_stay and not some_go
    :partial => some_stay and some_go
    :left_out => some_go and not some_stay
    :empty => @fabric.is_empty_cell(cell)
  }

  if @fabric.is_empty_cell(cell) { return :empty }
  (first, end) = @fabric.rings_in(cell)
  stays = @stays[first..end]
  if not stays.has(false) { :whole } else if stays.has(true) { :partial } else { :left_out }
}

pub spec fn Instructions.left_out_of_size(self, size: Size) -> Int {
  range_list(0, @stays.size).count(ring => not @stays[ring] and @fabric.size_position(ring) == size)
}
