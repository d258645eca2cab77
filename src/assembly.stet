// Chooses the order in which the rings are added, and what each one goes through.
import ./links { Links }

pub data Step { ring: Size, through: List<Size> }

pub spec fn times_linked(steps: [Step], a: Size, b: Size) -> Int {
  steps.sum(step => times_through(step, a, b) + times_through(step, b, a))
}

pub spec fn times_through(step: Step, ring: Size, other: Size) -> Int {
  if step.ring == ring { step.through.count_of(other) } else { 0 }
}

// Says whether no link leads from these rings to any other.
pub spec fn is_finished(links: Links, rings: [Size]) -> Bool {
  every ring in rings {
    every other: Size {
      if links.joins(ring, other) { rings.has(other) }
    }
  }
}

spec fn touches(links: Links, rings: [Size], ring: Size) -> Bool {
  any other in rings { links.joins(ring, other) }
}

// Says whether `stays` covers every ring, and those that are left out have no links.
pub spec fn is_trimmed(links: Links, stays: [Bool]) -> Bool {
  stays.size == links.partners.size and every others in links.partners {
    every other in others { stays[other] }
  }
}

pub fn plan(links: Links, stays: [Bool]) -> List<Step> {
  proved require is_trimmed(links, stays)

  // Each ring that stays is added once, and no other.
  claim result.size == stays.count(kept => kept)
  claim every step in result { step.ring < links.partners.size }
  claim every ring, kept in stays { result.map(step => step.ring).count_of(ring) == Int(kept) }

  // Each link is made once, and no other is made.
  claim every a: Size, b: Size { times_linked(result, a, b) == Int(links.joins(a, b)) }

  // A ring only goes through rings that are there already.
  claim every at, step in result {
    every other in step.through { result[..at].any(earlier => earlier.ring == other) }
  }

  // A ring is only left loose when the work so far has all its links, and so is a finished part.
  claim every at, step in result {
    if step.through.is_empty() { is_finished(links, result.map(each => each.ring)[..at]) }
  }

  order = choose_order(links, stays)
  var steps = List<Step>(), is_added = List.filled(links.partners.size, false)
  for at, ring in order {
    invariant steps.map(step => step.ring) == order[..at]
    invariant every each, added in is_added { added == order[..at].has(each) }
    invariant every a: Size, b: Size {
      times_linked(steps, a, b) == Int(links.joins(a, b) and is_added[a] and is_added[b])
    }

    invariant every done, step in steps {
      every other in step.through { order[..done].has(other) }
    }

    // A ring is in the order only once, so it hasn't been added yet.
    prove order.count_of(ring) == order[..at].count_of(ring) + order[at..].count_of(ring)
    prove not is_added[ring]
    step = Step { ring, through: already_there(links, ring, is_added) }
    steps.push(step)

    is_added[ring] = true
  }

  steps
}

fn already_there(links: Links, ring: Size, is_added: [Bool]) -> List<Size> {
  require is_added.size == links.partners.size
  claim every other: Size {
    result.count_of(other) == Int(links.joins(ring, other) and is_added[other])
  }

  links.partners[ring].filter(other => is_added[other]).sorted()
}

// Always adds the first ring in reading order that goes through the work so far. So the work grows
// row by row, and a ring is only left loose if it starts a separate part.
fn choose_order(links: Links, stays: [Bool]) -> List<Size> {
  proved require is_trimmed(links, stays)
  claim result.size == stays.count(kept => kept)
  claim every ring in result { ring < links.partners.size }
  claim every ring, kept in stays { result.count_of(ring) == Int(kept) }
  claim every at, ring in result {
    touches(links, result[..at], ring) or is_finished(links, result[..at])
  }

  var order = List<Size>(), is_added = List.filled(links.partners.size, false)
  var within_reach = Heap<Size>()
  for start in 0..links.partners.size {
    invariant within_reach.items().is_empty() and is_finished(links, order)
    invariant every at, each in order {
      touches(links, order[..at], each) or is_finished(links, order[..at])
    }

    if not stays[start] { continue }
    var ring: Size = start
    loop {
      invariant is_added[start] or ring == start
      invariant stays[ring] and every each in order { stays[each] }
      invariant every each in within_reach.items() { stays[each] }
      invariant every each in 0..start { is_added[each] or not stays[each] }
      invariant order.size == is_added.count(added => added)
      invariant every each, added in is_added { order.count_of(each) == Int(added) }
      invariant every at, each in order {
        touches(links, order[..at], each) or is_finished(links, order[..at])
      }

      invariant touches(links, order, ring) or is_finished(links, order)
      invariant every each in within_reach.items() { touches(links, order, each) }
      invariant every each in order {
        every other in links.partners[each] {
          other == ring or is_added[other] or within_reach.items().has(other)
        }
      }

      if not is_added[ring] {
        is_added[ring] = true
        order.push(ring)
        spec before = within_reach.items()
        for done, other in links.partners[ring] {
          invariant every each in within_reach.items() { touches(links, order, each) }
          invariant every each in before { within_reach.items().has(each) }
          invariant every each in links.partners[ring][..done] {
            is_added[each] or within_reach.items().has(each)
          }

          if not is_added[other] { within_reach.push(other, (a, b) => a < b) }
        }
      }

      ring = within_reach.pop((a, b) => a < b) else break
    }
  }

  order
}

// Counts the parts that aren't linked to each other.
pub fn part_count(steps: [Step]) -> Size { steps.count(step => step.through.is_empty()) }
