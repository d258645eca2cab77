// In a tube that's only one or two cells around, a cell's neighbors on both sides are the same
// cell. Links that differ on the chart can then land on the same two rings, or on just one. Merging
// those would quietly make a different weave, so they're refused.
import ./chart { Link }
import ./fabric { Fabric }
import ./mistakes { Mistake, Note }

// Where a link reaches, as seen from the lower-numbered of its rings.
data Reach { down: Int, right: Int, at: mistakes.Span }

pub fn check_girth(fabric: Fabric) {
  grid = fabric.grid
  is_narrow =
    (grid.seams.east_west and grid.width <= 2) or (grid.seams.north_south and grid.height <= 2)
  if not is_narrow { return }

  var seen = Map<(Size, Size), Reach>()
  for cell in 0..grid.tiles.size {
    for link in fabric.tile(cell).links {
      :joins(a, b) = fabric.landing(cell, link) else continue
      if a == b {
        fail too_narrow(link, "{fabric.label(a)} would go through itself")
      }

      sign = if a < b { 1 } else { -1 }
      reach = Reach {
        down: sign * link.direction.down,
        right: sign * link.direction.right,
        at: link.at,
      }

      first = seen.get_or_insert((min(a, b), max(a, b)), reach)
      if first.down != reach.down or first.right != reach.right {
        fail Mistake {
          ..too_narrow(link, "{fabric.label(a)} would go through {fabric.label(b)} twice"),
          notes: [Note { at: first.at, message: "this links them the other way around the tube" }],
        }
      }
    }
  }
}

fn too_narrow(link: Link, reason: Str) -> Mistake {
  Mistake { at: link.at, message: "the tube is too narrow: {reason}" }
}
