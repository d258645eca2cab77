part of assembly

pub proof fn goes_through_earlier(
  links: Links,
  is_there: [Bool],
  is_wanted: [Bool],
  steps: [Step],
) {
  require is_in_order(links, is_there, is_wanted, steps)
  claim every at, step in steps {
    every other in step.through {
      is_there.get(other) == true or steps[..at].any(earlier => earlier.ring == other)
    }
  }
}

pub proof fn loose_ring_is_last_resort(
  links: Links,
  is_there: [Bool],
  is_wanted: [Bool],
  steps: [Step],
  at: Size,
  next: Size,
) {
  require is_in_order(links, is_there, is_wanted, steps)
  require at < steps.size, steps[at].through.is_empty()

  spec added = steps.map(step => step.ring)[..at]

  require is_wanted.get(next) == true, not added.has(next)

  claim not touches(links, is_there, added, next)
}

// If a whole list adds just the rings that are there, and then some that are wanted, a list for the
// wanted ones has the same first `count` steps from that point.
pub proof fn lists_agree(
  links: Links,
  stays: [Bool],
  whole: [Step],
  is_there: [Bool],
  is_wanted: [Bool],
  steps: [Step],
  start: Size,
  count: Size,
) {
  require are_apart(links, is_there, is_wanted), stays.size == is_wanted.size
  require count <= steps.size, start + steps.size <= whole.size
  require is_in_order(links, nothing_woven(links), stays, whole)
  require is_in_order(links, is_there, is_wanted, steps)
  require every ring: Size {
    (is_there.get(ring) == true) == whole.map(step => step.ring)[..start].has(ring)
  }

  require every step in steps {
    is_wanted.get(step.ring) == true
      and stays[step.ring]
      and steps.map(each => each.ring).count_of(step.ring) == 1
  }

  require every at in start..start + steps.size {
    is_wanted.get(whole[at].ring) == true
      and whole.map(step => step.ring).count_of(whole[at].ring) == 1
  }

  decreases count
  claim every at in 0..count { steps[at] == whole[start + at] }

  if count > 0 {
    at = count - 1
    lists_agree(links, stays, whole, is_there, is_wanted, steps, start, at)
    nothing = nothing_woven(links)
    rings = steps.map(step => step.ring)
    all = whole.map(step => step.ring)
    prove not rings[..at].has(rings[at])
    steps_agree(
      links,
      nothing,
      stays,
      all[..start + at],
      whole[start + at],
      is_there,
      is_wanted,
      rings[..at],
      steps[at],
    )
  }
}

// The same work leads to the same step, if each list still has the other's ring to add.
proof fn steps_agree(
  links: Links,
  nothing: [Bool],
  stays: [Bool],
  woven: [Size],
  one: Step,
  is_there: [Bool],
  is_wanted: [Bool],
  added: [Size],
  other: Step,
) {
  require every ring: Size {
    (nothing.get(ring) == true or woven.has(ring))
      == (is_there.get(ring) == true or added.has(ring))
  }

  require is_next(links, nothing, stays, woven, one.ring),
    goes_through_all(links, nothing, woven, one)
  require is_next(links, is_there, is_wanted, added, other.ring),
    goes_through_all(links, is_there, added, other)
  require stays.get(other.ring) == true, not woven.has(other.ring)
  require is_wanted.get(one.ring) == true, not added.has(one.ring)
  claim one == other

  // Neither ring comes after the other, so it's the same ring, with the same partners so far.
  prove one.ring == other.ring
}
