// Finds rings that are too tight for the wire of the rings that pass through them.
import ./fabric { Fabric }
import ./fit

fn dimensions(fabric: Fabric, ring: Size) -> fit.Dimensions {
  claim fabric.size_of(ring) is some(size) and result == fabric.chart.sizes[size].dimensions

  fabric.chart.sizes[fabric.ring(ring).size].dimensions
}

// Says whether any one ring that's linked with a ring fits inside it, and so do any two side by
// side.
pub spec fn lets_wires_through(fabric: Fabric) -> Bool {
  every ring: Size, a: Size, b: Size {
    if fabric.is_linked(ring, a) and fabric.is_linked(ring, b) {
      dimensions(fabric, a).wire.units + (if a == b { 0 } else { dimensions(fabric, b).wire.units })
        <= dimensions(fabric, ring).inner.units
    }
  }
}
