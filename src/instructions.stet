// Takes a piece from its chart to its instructions, or to the reasons that it can't be made.
import ./assembly { Step }
import ./chart { Chart, Piece }
import ./fabric { Fabric }
import ./layout
import ./links { Links }
import ./mistakes { Mistake }
import ./overfill

// Only `work_out` makes these, so a piece that failed a check can't be printed.
pub type Instructions {
  pub readonly name: Text,
  pub readonly fabric: Fabric,
  pub readonly links: Links,
  pub readonly steps: List<Step>,
}

pub data Refusal { mistakes: List<Mistake> }

pub fn work_out(chart: Chart, piece: Piece, choice: layout.Choice) -> Instructions {
  // Every link meets its ring, unless it crosses the outer border.
  claim if succeeds {
    every cell in 0..result.fabric.grid.tiles.size {
      every link in result.fabric.tile(cell).links {
        result.fabric.grid.neighbor(cell, link.direction) is none
          or (result.fabric.landing(cell, link) is :joins(a, b) and result.links.joins(a, b))
      }
    }
  }

  // No ring is overfull.
  claim if succeeds {
    every ring, others in result.links.partners {
      others.size <= overfill.capacity(result.fabric, ring)
    }
  }

  // The steps are for those same links.
  claim if succeeds {
    result.links == result.fabric.link_up() and result.steps == assembly.plan(result.links)
  }

  grid = layout.lay_out(chart, piece, choice) catch e { fail Refusal { mistakes: [e] } }
  fabric = Fabric(chart, grid)
  links = fabric.link_up()
  found = fabric.unmet_links() + overfill.overfull_rings(fabric, links)
  if not found.is_empty() {
    fail Refusal { mistakes: found.sorted_by(it => (it.at.line, it.at.start)) }
  }

  steps = assembly.plan(links)
  Instructions { name: piece.name.text, fabric, links, steps }
}

// Counts the rings of each of the chart's sizes.
pub fn Instructions.totals(self) -> List<Int> {
  claim result.size == @fabric.chart.sizes.size
  claim every size, total in result {
    total == @steps.count(step => @fabric.ring(step.ring).size == size)
  }

  var totals = List.filled(@fabric.chart.sizes.size, 0)
  for step in @steps { totals[@fabric.ring(step.ring).size] += 1 }
  totals
}
