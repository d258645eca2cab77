// Finds rings that have more rings through them than the author's table allows.
import ./fabric { Fabric }
import ./fit
import ./links { Links }
import ./mistakes { Mistake }

fn fit_row(fabric: Fabric, ring: Size) -> Size {
  fit.find_row(fabric.chart.fit_table, fabric.size_of(ring).dimensions)
    else panic("the parser refuses a size that's below the table")
}

pub fn capacity(fabric: Fabric, ring: Size) -> Size {
  spec dimensions = fabric.size_of(ring).dimensions

  // A ring gets the room of the highest ratio that it reaches, and never that of a higher one.
  claim any row in fabric.chart.fit_table {
    result == row.holds
      and fit.reaches(dimensions, row.ratio)
      and every other in fabric.chart.fit_table {
        if fit.reaches(dimensions, other.ratio) { other.ratio <= row.ratio }
      }
  }

  fabric.chart.fit_table[fit_row(fabric, ring)].holds
}

// Says whether every ring that stays has room for all those that stay and are linked with it.
pub spec fn has_room(fabric: Fabric, stays: [Bool]) -> Bool {
  every ring in 0..fabric.rings.size {
    if stays.get(ring) == true { fabric.links_among(ring, stays) <= capacity(fabric, ring) }
  }
}

// Reports each ring of the chart once, at its fullest copy, which is the one to choose a size for.
pub fn overfull_rings(fabric: Fabric, links: Links) -> List<Mistake> {
  claim result.is_empty()
    == every ring, others in links.partners { others.size <= capacity(fabric, ring) }

  var fullest = Map<mistakes.Span, Size>()
  for ring, others in links.partners {
    invariant fullest.is_empty()
      == every done in 0..ring { links.partners[done].size <= capacity(fabric, done) }

    if others.size <= capacity(fabric, ring) { continue }
    edit worst = fullest.get_or_insert(fabric.ring(ring).name.at, ring)
    if others.size > links.partners[worst].size { worst = ring }
  }

  var found = List<Mistake>()
  for ring in fullest.values() { found.push(overfull(fabric, ring, links.partners[ring])) }
  found
}

fn overfull(fabric: Fabric, ring: Size, others: [Size]) -> Mistake {
  names = others.sorted().map(other => fabric.label(other)).join(", ")
  Mistake {
    at: fabric.ring(ring).name.at,
    message: "{fabric.label(ring)} is overfull: it holds {capacity(fabric, ring).with_noun("ring")}"
      + ", but is linked with {others.size}: {names}",
    notes: [fabric.chart.fit_note(fabric.size_of(ring), fit_row(fabric, ring))],
  }
}
