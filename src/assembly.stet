// Chooses the order in which the rings are added, and what each one goes through.
import ./links { Links }

part proofs/assembly

pub data Step { ring: Size, through: List<Size> }

pub spec fn times_added(steps: [Step], ring: Size) -> Int {
  steps.map(step => step.ring).count_of(ring)
}

pub spec fn times_linked(steps: [Step], a: Size, b: Size) -> Int {
  steps.sum(step => times_through(step, a, b) + times_through(step, b, a))
}

pub spec fn times_through(step: Step, ring: Size, other: Size) -> Int {
  if step.ring == ring { step.through.count_of(other) } else { 0 }
}

// Here and below, `is_there` marks the rings that were woven earlier, and `is_wanted` those to add.
pub spec fn are_apart(links: Links, is_there: [Bool], is_wanted: [Bool]) -> Bool {
  is_there.size == links.partners.size
    and is_wanted.size == links.partners.size
    and every ring, there in is_there { not (there and is_wanted[ring]) }
}

// What's there when a whole piece is begun.
pub fn nothing_woven(links: Links) -> List<Bool> {
  claim result.size == links.partners.size and not result.has(true)

  List.filled(links.partners.size, false)
}

// Says whether a ring goes through the work so far, which is what was there and what's been added.
pub spec fn touches(links: Links, is_there: [Bool], added: [Size], ring: Size) -> Bool {
  any other: Size {
    links.joins(other, ring) and (is_there.get(other) == true or added.has(other))
  }
}

// Says whether `ring` goes before all that are still to be added. Those that go through the work so
// far come first, and otherwise it's by reading order.
pub spec fn is_next(
  links: Links,
  is_there: [Bool],
  is_wanted: [Bool],
  added: [Size],
  ring: Size,
) -> Bool {
  every other, wanted in is_wanted {
    if wanted and not added.has(other) {
      if touches(links, is_there, added, other) {
        touches(links, is_there, added, ring) and ring <= other
      } else {
        touches(links, is_there, added, ring) or ring <= other
      }
    }
  }
}

// Says whether a step goes through all its ring's partners in the work so far, in reading order.
pub spec fn goes_through_all(links: Links, is_there: [Bool], added: [Size], step: Step) -> Bool {
  step.through.strictly_sorted((a, b) => a < b) and every other: Size {
    step.through.has(other)
      == (links.joins(step.ring, other) and (is_there.get(other) == true or added.has(other)))
  }
}

// Says whether each step adds the first ring, in reading order, that goes through the work so far,
// or the first one left if none does, and sends it through all its partners in that work. That
// leaves no choice at any step.
pub spec fn is_in_order(links: Links, is_there: [Bool], is_wanted: [Bool], steps: [Step]) -> Bool {
  every at, step in steps {
    is_next(links, is_there, is_wanted, steps.map(each => each.ring)[..at], step.ring)
      and goes_through_all(links, is_there, steps.map(each => each.ring)[..at], step)
  }
}

// Says whether these are the steps that add the wanted rings to earlier work. section.stet says
// what that means for a maker.
pub spec fn is_plan(links: Links, is_there: [Bool], is_wanted: [Bool], steps: [Step]) -> Bool {
  adds_each_once(is_wanted, steps)
    and links_each_once(links, is_there, is_wanted, steps)
    and is_in_order(links, is_there, is_wanted, steps)
}

// Says whether each ring that's wanted is added once, and no other.
pub spec fn adds_each_once(is_wanted: [Bool], steps: [Step]) -> Bool {
  steps.size == is_wanted.count(wanted => wanted)
    and (every step in steps { step.ring < is_wanted.size })
    and every ring, wanted in is_wanted { times_added(steps, ring) == Int(wanted) }
}

// Says whether each link from a new ring to a new or earlier one is made once, and no other is
// made.
pub spec fn links_each_once(
  links: Links,
  is_there: [Bool],
  is_wanted: [Bool],
  steps: [Step],
) -> Bool {
  are_apart(links, is_there, is_wanted) and every a: Size, b: Size {
    times_linked(steps, a, b) == Int(
      links.joins(a, b)
        and ((is_wanted[a] and (is_wanted[b] or is_there[b])) or (is_there[a] and is_wanted[b]))
    )
  }
}

// A link to a ring that's neither there nor wanted is left for when that ring is added.
pub fn plan(links: Links, is_there: [Bool], is_wanted: [Bool]) -> List<Step> {
  proved require are_apart(links, is_there, is_wanted)
  claim is_plan(links, is_there, is_wanted, result)

  order = choose_order(links, is_there, is_wanted)
  var steps = List<Step>(), is_added = copy is_there
  for at, ring in order {
    // The steps follow the order, and have made each new link among the rings that are now there.
    invariant steps.map(step => step.ring) == order[..at]
    invariant every each, added in is_added { added == (is_there[each] or order[..at].has(each)) }
    invariant every a: Size, b: Size {
      times_linked(steps, a, b) == Int(
        links.joins(a, b) and is_added[a] and is_added[b] and not (is_there[a] and is_there[b])
      )
    }

    invariant every done, step in steps { goes_through_all(links, is_there, order[..done], step) }

    // A ring is in the order only once, so it hasn't been added yet.
    prove order.count_of(ring) == order[..at].count_of(ring) + order[at..].count_of(ring)
    prove not is_added[ring]
    step = Step { ring, through: already_there(links, ring, is_added) }
    steps.push(step)

    is_added[ring] = true
  }

  prove every each, added in is_added { added == (is_there[each] or is_wanted[each]) }
  steps
}

fn already_there(links: Links, ring: Size, is_added: [Bool]) -> List<Size> {
  require is_added.size == links.partners.size
  claim result.strictly_sorted((a, b) => a < b)
  claim every other: Size {
    result.count_of(other) == Int(links.joins(ring, other) and is_added[other])
  }

  through = links.partners[ring].filter(other => is_added[other]).sorted()
  prove every at in 1..through.size { through[at - 1] < through[at] } by {
    other = through[at]
    prove through[at..].count_of(other) >= 1
  }

  through
}

// Always adds the first wanted ring, in reading order, that goes through the work so far. So the
// work grows row by row, and a ring is only left loose if it starts a separate part.
fn choose_order(links: Links, is_there: [Bool], is_wanted: [Bool]) -> List<Size> {
  proved require are_apart(links, is_there, is_wanted)
  claim result.size == is_wanted.count(wanted => wanted)
  claim every ring in result { ring < links.partners.size }
  claim every ring, wanted in is_wanted { result.count_of(ring) == Int(wanted) }
  claim every at, ring in result { is_next(links, is_there, is_wanted, result[..at], ring) }

  var order = List<Size>(), is_waiting = copy is_wanted, within_reach = Heap<Size>()
  for ring, there in is_there {
    invariant is_heap(within_reach.items(), (a, b) => a < b)
    invariant every each: Size {
      within_reach.items().has(each)
        == (is_wanted.get(each) == true
          and any other in 0..ring { is_there[other] and links.joins(other, each) })
    }

    if there { reach_from(links, ring, is_waiting, edit within_reach) }
  }

  for start in 0..links.partners.size {
    invariant every each in 0..start { not is_waiting[each] }
    invariant is_on_course(links, is_there, is_wanted, order, is_waiting, within_reach.items())
    invariant is_heap(within_reach.items(), (a, b) => a < b)
    invariant every at, ring in order { is_next(links, is_there, is_wanted, order[..at], ring) }

    while is_waiting[start] {
      invariant every each in 0..start { not is_waiting[each] }
      invariant is_on_course(links, is_there, is_wanted, order, is_waiting, within_reach.items())
      invariant is_heap(within_reach.items(), (a, b) => a < b)
      invariant every at, each in order { is_next(links, is_there, is_wanted, order[..at], each) }

      ring = within_reach.pop((a, b) => a < b) else start
      if not is_waiting[ring] { continue }
      prove is_next(links, is_there, is_wanted, order, ring)
      is_waiting[ring] = false
      order.push(ring)
      reach_from(links, ring, is_waiting, edit within_reach)
    }
  }

  order
}

// Each wanted ring is either in the order or waiting, and those that are waiting are within reach
// just if they go through the work so far.
spec fn is_on_course(
  links: Links,
  is_there: [Bool],
  is_wanted: [Bool],
  order: [Size],
  is_waiting: [Bool],
  within_reach: [Size],
) -> Bool {
  is_waiting.size == is_wanted.size
    and order.size + is_waiting.count(waiting => waiting) == is_wanted.count(wanted => wanted)
    and (every ring in order { ring < is_wanted.size })
    and (every ring, waiting in is_waiting {
      order.count_of(ring) + Int(waiting) == Int(is_wanted[ring])
    })
    and (every ring in within_reach {
      ring < is_wanted.size and touches(links, is_there, order, ring)
    })
    and every ring, waiting in is_waiting {
      if waiting and touches(links, is_there, order, ring) { within_reach.has(ring) }
    }
}

fn reach_from(links: Links, ring: Size, is_waiting: [Bool], edit within_reach: Heap<Size>) {
  require is_waiting.size == links.partners.size
  claim if is_heap((old within_reach).items(), (a, b) => a < b) {
    is_heap(within_reach.items(), (a, b) => a < b)
  }

  claim every other: Size {
    within_reach.items().has(other)
      == ((old within_reach).items().has(other) or (links.joins(ring, other) and is_waiting[other]))
  }

  for other in links.partners[ring] {
    if is_waiting[other] { within_reach.push(other, (a, b) => a < b) }
  }
}

// Counts the parts that aren't linked to each other.
pub fn part_count(steps: [Step]) -> Size { steps.count(step => step.through.is_empty()) }
