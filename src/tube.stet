// In a tube that's only one or two cells around, a cell's neighbors on both sides are the same
// cell. Links that differ on the chart can then land on the same two rings, or on just one. Merging
// those would quietly make a different weave, so they're refused.
import ./chart { Direction, Link }
import ./fabric { Fabric }
import ./grid { has_one_way }
import ./mistakes { Mistake, Note }

part proofs/tube

// Where a link reaches, as seen from the lower-numbered of its rings.
data Reach { down: Int, right: Int, at: mistakes.Span }

// Says whether no ring goes through itself, and all the links between two rings are the same link:
// they point the same way, or opposite ways if they're stated from opposite ends.
pub spec fn keeps_links_apart(fabric: Fabric) -> Bool {
  every a: Size, b: Size, one: Direction, other: Direction {
    if points(fabric, a, b, one) {
      a != b
        and (if points(fabric, a, b, other) { one == other })
        and (if points(fabric, b, a, other) { one.is_opposite(other) })
    }
  }
}

pub spec fn points(fabric: Fabric, a: Size, b: Size, direction: Direction) -> Bool {
  a < fabric.rings.size and any link in fabric.tile(fabric.rings[a].cell).links {
    fabric.leads(link, a, b) and link.direction == direction
  }
}

pub fn check_girth(fabric: Fabric) {
  claim succeeds == keeps_links_apart(fabric)

  grid = fabric.grid
  if not grid.is_narrow_tube() {
    proof wide_keeps_links_apart(fabric)
    return
  }

  var seen = Map<(Size, Size), Reach>()
  for cell in 0..grid.tiles.size {
    invariant has_seen(fabric, seen, cell, 0)

    for done, link in fabric.tile(cell).links {
      invariant has_seen(fabric, seen, cell, done)
      invariant every pair, reach in seen { is_stated(fabric, pair.0, pair.1, reach) }

      :joins(a, b) = fabric.landing(cell, link) else continue
      prove points(fabric, a, b, link.direction)
      if a == b {
        fail too_narrow(link, "{fabric.label(a)} would go through itself")
      }

      sign = if a < b { 1 } else { -1 }
      reach = Reach {
        down: sign * link.direction.down,
        right: sign * link.direction.right,
        at: link.at,
      }

      first = seen.get_or_insert((min(a, b), max(a, b)), reach)
      if first.down != reach.down or first.right != reach.right {
        fail Mistake {
          ..too_narrow(link, "{fabric.label(a)} would go through {fabric.label(b)} twice"),
          notes: [Note { at: first.at, message: "this links them the other way around the tube" }],
        }
      }
    }
  }
}

fn too_narrow(link: Link, reason: Str) -> Mistake {
  Mistake { at: link.at, message: "the tube is too narrow: {reason}" }
}
