// Takes a piece from its chart to its instructions, or to the reasons that it can't be made.
import ./assembly { Step }
import ./chart { Chart, Piece }
import ./fabric { Fabric }
import ./layout
import ./links { Links }
import ./mistakes { Mistake }
import ./overfill
import ./tube

// Only `work_out` makes these, so a piece that failed a check can't be printed.
pub type Instructions {
  pub readonly name: Text,
  pub readonly fabric: Fabric,
  pub readonly links: Links,
  pub readonly steps: List<Step>,
}

pub data Refusal { mistakes: List<Mistake> }

pub fn work_out(chart: Chart, piece: Piece, choice: layout.Choice) -> Instructions {
  // Every link meets its ring, unless it crosses the outer border.
  claim if succeeds {
    every cell in 0..result.fabric.grid.tiles.size {
      every link in result.fabric.tile(cell).links {
        if result.fabric.landing(cell, link) returns landing {
          landing is :border or (landing is :joins(a, b) and result.links.joins(a, b))
        }
      }
    }
  }

  // No ring is overfull.
  claim if succeeds {
    every ring, others in result.links.partners {
      others.size <= overfill.capacity(result.fabric, ring)
    }
  }

  // The steps are for those same links.
  claim if succeeds {
    result.links == result.fabric.link_up() and result.steps == assembly.plan(result.links)
  }

  grid = layout.lay_out(chart, piece, choice) catch e { fail Refusal { mistakes: [e] } }
  fabric = Fabric(chart, grid)
  tube.check_girth(fabric) catch e { fail Refusal { mistakes: [e] } }
  links = fabric.link_up()
  found = fabric.unmet_links() + overfill.overfull_rings(fabric, links)
  if not found.is_empty() {
    fail Refusal { mistakes: found.sorted_by(it => (it.at.line, it.at.start)) }
  }

  steps = assembly.plan(links)
  Instructions { name: piece.name.text, fabric, links, steps }
}

// Counts the rings of each of the chart's sizes.
pub fn Instructions.totals(self) -> List<Int> {
  tally(@steps.map(step => @fabric.ring(step.ring).size), @fabric.chart.sizes.size)
}

fn tally(used: [Size], size_count: Size) -> List<Int> {
  claim result.size == size_count
  claim every size, total in result { total == used.count_of(size) }

  var totals = List.filled(size_count, 0)
  for size in used { totals[size] += 1 }
  totals
}
