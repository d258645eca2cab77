// Finds rings that are too tight for the wire of the rings that pass through them.
import ./fabric { Fabric }
import ./links { Links }
import ./mistakes { Mistake, Note, Span }

// The wire of two rings, or of just one if they're the same ring, in a Measure's units.
pub spec fn side_by_side(fabric: Fabric, a: Size, b: Size) -> Int {
  fabric.size_of(a).dimensions.wire.units
    + (if a == b { 0 } else { fabric.size_of(b).dimensions.wire.units })
}

// Says whether, of the rings that stay, any one or two that are linked with a ring fit inside it.
pub spec fn lets_wires_through(fabric: Fabric, stays: [Bool]) -> Bool {
  every ring: Size, a: Size, b: Size {
    if fabric.is_linked_among(ring, a, stays) and fabric.is_linked_among(ring, b, stays) {
      side_by_side(fabric, a, b) <= fabric.size_of(ring).dimensions.inner.units
    }
  }
}

// Adds up the two thickest wires among some rings, in a Measure's units.
fn room_needed(fabric: Fabric, rings: [Size]) -> i128 {
  proved require every ring in rings { rings.count_of(ring) == 1 }
  claim is_widest_pair(fabric, rings, result)

  var thickest = 0, second = 0
  for done, ring in rings {
    invariant 0 <= second <= thickest
    invariant every a in rings[..done] { fabric.size_of(a).dimensions.wire.units <= thickest }
    invariant thickest == 0
      or any a in rings[..done] { fabric.size_of(a).dimensions.wire.units == thickest }
    invariant is_widest_pair(fabric, rings[..done], thickest + second)

    prove not rings[..done].has(ring)
    wire = fabric.size_of(ring).dimensions.wire.units
    second = max(second, min(thickest, wire))
    thickest = max(thickest, wire)
  }

  i128(thickest) + second
}

spec fn is_widest_pair(fabric: Fabric, rings: [Size], total: Int) -> Bool {
  (every a in rings {
    every b in rings { side_by_side(fabric, a, b) <= total }
  })
    and (total == 0 or any a in rings {
      any b in rings { side_by_side(fabric, a, b) == total }
    })
}

data Squeeze { ring: Size, needed: i128 }

// Reports each ring of the chart once, at the copy that needs the most room.
pub fn tight_rings(fabric: Fabric, links: Links) -> List<Mistake> {
  proved require links.partners.size == fabric.rings.size
  claim result.is_empty() == every ring: Size, a: Size, b: Size {
    if links.joins(ring, a) and links.joins(ring, b) {
      side_by_side(fabric, a, b) <= fabric.size_of(ring).dimensions.inner.units
    }
  }

  var tightest = Map<Span, Squeeze>()
  for ring, others in links.partners {
    invariant tightest.is_empty() == every done: Size, a: Size, b: Size {
      if done < ring and links.joins(done, a) and links.joins(done, b) {
        side_by_side(fabric, a, b) <= fabric.size_of(done).dimensions.inner.units
      }
    }

    needed = room_needed(fabric, others)
    if needed <= fabric.size_of(ring).dimensions.inner.units { continue }
    squeeze = Squeeze { ring, needed }
    edit worst = tightest.get_or_insert(fabric.ring(ring).name.at, squeeze)
    if needed > worst.needed { worst = squeeze }
  }

  tightest.values().map(worst => too_tight(fabric, worst.ring, links.partners[worst.ring]))
}

fn too_tight(fabric: Fabric, ring: Size, others: [Size]) -> Mistake {
  size = fabric.size_of(ring)
  by_wire = others.sorted_by(other => (-fabric.size_of(other).dimensions.wire.units, other))
  thickest = by_wire.first_items(2).map(other => {
    "{fabric.label(other)} (wire {fabric.size_of(other).dimensions.wire.short_text()})"
  })

  Mistake {
    at: fabric.ring(ring).name.at,
    message: "{fabric.label(ring)} is too tight: its inner diameter is "
      + "{size.dimensions.inner.short_text()}, but it has to go around {thickest.join(" and ")}",
    notes: [
      Note {
        at: size.name.at,
        message: "this is its size. All of a chart's sizes need one unit, so check for a mix of "
          + "inches and millimeters",
      },
    ],
  }
}
