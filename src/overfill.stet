// Finds rings that have more rings through them than the author's table allows.
import ./capacity
import ./fabric { Fabric }
import ./links { Links }
import ./mistakes { Mistake }

// Says whether every ring that stays has room for all those that stay and are linked with it.
pub spec fn has_room(fabric: Fabric, stays: [Bool]) -> Bool {
  every ring in 0..fabric.rings.size {
    if stays.get(ring) == true {
      fabric.links_among(ring, stays) <= capacity.of(fabric.chart, fabric.size_of(ring))
    }
  }
}

// Reports each ring of the chart once, at its fullest copy, which is the one to choose a size for.
pub fn overfull_rings(fabric: Fabric, links: Links) -> List<Mistake> {
  claim result.is_empty() == every ring, others in links.partners {
    others.size <= capacity.of(fabric.chart, fabric.size_of(ring))
  }

  var fullest = Map<mistakes.Span, Size>()
  for ring, others in links.partners {
    invariant fullest.is_empty() == every done in 0..ring {
      links.partners[done].size <= capacity.of(fabric.chart, fabric.size_of(done))
    }

    if others.size <= capacity.of(fabric.chart, fabric.size_of(ring)) { continue }
    edit worst = fullest.get_or_insert(fabric.ring(ring).name.at, ring)
    if others.size > links.partners[worst].size { worst = ring }
  }

  var found = List<Mistake>()
  for ring in fullest.values() { found.push(overfull(fabric, ring, links.partners[ring])) }
  found
}

fn overfull(fabric: Fabric, ring: Size, others: [Size]) -> Mistake {
  names = others.sorted().map(other => fabric.label(other)).join(", ")
  size = fabric.size_of(ring)
  holds = capacity.of(fabric.chart, size)
  Mistake {
    at: fabric.ring(ring).name.at,
    message: "{fabric.label(ring)} is overfull: it holds {holds.with_noun("ring")}, but is linked "
      + "with {others.size}: {names}",
    notes: [capacity.note(fabric.chart, size)],
  }
}
