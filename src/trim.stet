// Finds the rings that stay, once those with too few links have been left out.
import ./fabric { Fabric, counts_links }
import ./links { Links }

part proofs/trim

// Here and below, a set of rings is a list that says of each ring whether it's in the set.
pub spec fn meets_needs(fabric: Fabric, rings: [Bool]) -> Bool {
  rings.size == fabric.rings.size and every ring, is_in in rings {
    if is_in and fabric.ring(ring).needs is some(needs) {
      fabric.links_among(ring, rings) >= needs.links
    }
  }
}

pub spec fn is_within(few: [Bool], many: [Bool]) -> Bool {
  few.size == many.size and every ring, is_in in few {
    if is_in { many[ring] }
  }
}

// Says whether every ring that's in any set whose needs are met is among these.
pub spec fn keeps_all_it_can(fabric: Fabric, stays: [Bool]) -> Bool {
  every rings: List<Bool> {
    if meets_needs(fabric, rings) { is_within(rings, stays) }
  }
}

// Each ring is left out at most once, and only its own partners are looked at then. So the time
// is in proportion to the rings and links, however far the piece unravels.
pub fn rings_that_stay(fabric: Fabric, links: Links) -> List<Bool> {
  proved require links.partners.size == fabric.rings.size
  proved require every a: Size, b: Size { links.joins(a, b) == fabric.is_linked(a, b) }
  claim meets_needs(fabric, result) and keeps_all_it_can(fabric, result)

  // `spare` is how many more links each ring has than it needs. Those with too few wait in `short`.
  var stays = List.filled(fabric.rings.size, true), spare = List<Int>(), short = List<Size>()
  for ring, others in links.partners {
    invariant spare.size == ring
    invariant every each, count in spare {
      count == fabric.links_among(each, stays) - needed(fabric, each)
        and short.count_of(each) == Int(count < 0)
    }

    invariant every each in short { each < ring }

    proof counts_links(fabric, links, ring, stays)
    spare.push(others.size - needed(fabric, ring))
    if spare[ring] < 0 { short.push(ring) }
  }

  loop {
    invariant stays.size == fabric.rings.size and spare.size == stays.size
    invariant every each, count in spare {
      count == fabric.links_among(each, stays) - needed(fabric, each)
    }

    // A ring is waiting just if it's short and still there, and one that has gone can't wait again.
    invariant every each in short { each < stays.size }
    invariant every each, count in spare { short.count_of(each) == Int(stays[each] and count < 0) }
    invariant every each, count in spare { stays[each] or count < 0 }
    invariant keeps_all_it_can(fabric, stays)

    ring = short.pop() else break
    prove stays[ring] and spare[ring] < 0
    proof leaves_out(fabric, stays, ring)
    stays[ring] = false
    spec before = spare
    for done, other in links.partners[ring] {
      invariant every each, count in spare {
        count == before[each] - links.partners[ring][..done].count_of(each)
      }

      spare[other] -= 1
      if spare[other] == -1 { short.push(other) }
    }
  }

  stays
}

fn needed(fabric: Fabric, ring: Size) -> Size { fabric.ring(ring).needs?.links else 0 }
