// Takes a piece from its chart to its instructions, or to the reasons that it can't be made.
import ./assembly { Step }
import ./chart { Chart, Piece }
import ./clearance
import ./fabric { Fabric, counts_links, counts_sizes }
import ./layout
import ./links { Links }
import ./mistakes { Mistake }
import ./overfill
import ./shapes
import ./tube

part proofs/instructions

// Only `work_out` makes these, so a piece that failed a check can't be printed.
pub type Instructions {
  pub readonly name: Text,
  pub readonly fabric: Fabric,
  pub readonly links: Links,
  pub readonly steps: List<Step>,
}
  claim @fabric.rings.size + @fabric.empty_cell_count() <= 5_000_000
  claim @steps.size > 0

  // Every link meets its ring, unless it crosses the outer border or points into an empty cell, and
  // no ring is overfull.
  claim @fabric.joins_up() and overfill.has_room(@fabric)

  // No ring has to go around a wire, or two wires, that it's too small for.
  claim clearance.lets_wires_through(@fabric)

  // The list adds each ring once.
  claim @steps.size == @fabric.rings.size
  claim every step in @steps { step.ring < @fabric.rings.size }
  claim every ring in 0..@fabric.rings.size { @steps.map(step => step.ring).count_of(ring) == 1 }

  // It makes each link of the chart once, and no other.
  claim every a: Size, b: Size {
    assembly.times_linked(@steps, a, b) == Int(@fabric.is_linked(a, b))
  }

  // It only sends a ring through rings that are there already.
  claim every at, step in @steps {
    every other in step.through { @steps[..at].any(earlier => earlier.ring == other) }
  }

pub data Refusal { mistakes: List<Mistake> }

pub spec fn is_sound(fabric: Fabric) -> Bool {
  fabric.joins_up()
    and overfill.has_room(fabric)
    and clearance.lets_wires_through(fabric)
    and tube.keeps_links_apart(fabric)
    and fabric.rings.size > 0
}

pub fn work_out(chart: Chart, piece: Piece, choice: layout.Choice) -> Instructions {
  // It's the piece that was asked for, from this chart, at this size and with its seams.
  claim if succeeds {
    identical(result.fabric.chart, chart)
      and result.name == piece.name.text
      and shapes.is_laid_out(result.fabric.grid, chart, piece, choice)
  }

  // A piece that can be laid out is accepted just when it's sound, and a refusal has a reason.
  claim if shapes.can_lay_out(chart, piece, choice) {
    succeeds == is_sound(Fabric(chart, layout.lay_out(chart, piece, choice)))
  }

  claim if fails Refusal { mistakes } { mistakes.size > 0 }

  // The steps are in the order that `plan` gives.
  claim if succeeds {
    result.links == result.fabric.link_up() and result.steps == assembly.plan(result.links)
  }

  grid = layout.lay_out(chart, piece, choice) catch e { fail Refusal { mistakes: [e] } }
  fabric = Fabric(chart, grid)
  proof counts_all_rings(fabric, piece, choice)
  tube.check_girth(fabric) catch e { fail Refusal { mistakes: [e] } }
  links = fabric.link_up()
  prove every ring, others in links.partners { others.size == fabric.link_count(ring) } by {
    counts_links(fabric, links, ring)
  }

  // The sort is stable, so a ring that's both overfull and too tight is reported in that order.
  found = fabric.unmet_links()
    + overfill.overfull_rings(fabric, links)
    + clearance.tight_rings(fabric, links)
  if not found.is_empty() {
    fail Refusal { mistakes: found.sorted_by(it => (it.at.line, it.at.start)) }
  }

  if fabric.rings.is_empty() {
    message = "this piece has no rings, only empty cells"
    fail Refusal { mistakes: [Mistake { at: piece.name.at, message }] }
  }

  steps = assembly.plan(links)
  Instructions { name: piece.name.text, fabric, links, steps }
}

// Counts the rings of each of the chart's sizes.
pub fn Instructions.totals(self) -> List<Int> {
  claim result.size == @fabric.chart.sizes.size

  // They're the rings that the list uses, and no ring is left out of them.
  claim every size, total in result {
    total == @steps.count(step => @fabric.size_of(step.ring) == size)
  }

  claim result.sum() == @steps.size

  // They're also what a count of the piece's cells gives, without looking at the list.
  claim every size, total in result { total == @fabric.rings_of_size(size) } by {
    counts_each_ring(self, size)
  }

  tally(@steps.map(step => @fabric.ring(step.ring).size), @fabric.chart.sizes.size)
}

fn tally(used: [Size], size_count: Size) -> List<Int> {
  claim result.size == size_count and result.sum() == used.size
  claim every size, total in result { total == used.count_of(size) }

  var totals = List.filled(size_count, 0)
  for size in used { totals[size] += 1 }
  totals
}
