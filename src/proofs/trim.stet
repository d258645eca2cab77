part of trim

// A ring that's short of links can't be in any set whose needs are met, since such a set has no
// other rings to link it with. Leaving it out takes one link from each of its partners.
proof fn leaves_out(fabric: Fabric, stays: [Bool], ring: Size) {
  require ring < stays.size, stays.size == fabric.rings.size, stays[ring]
  require keeps_all_it_can(fabric, stays)
  require fabric.ring(ring).needs is some(needs) and fabric.links_among(ring, stays) < needs.links

  spec rest = stays.with_item_at(ring, false)
  claim keeps_all_it_can(fabric, rest)
  claim every other in 0..stays.size {
    fabric.links_among(other, rest)
      == fabric.links_among(other, stays) - Int(fabric.is_linked(other, ring))
  } by {
    loses_link(fabric, stays, ring, other, stays.size)
  }

  prove every rings: List<Bool> {
    if meets_needs(fabric, rings) { is_within(rings, rest) }
  }
}

proof fn loses_link(fabric: Fabric, stays: [Bool], ring: Size, other: Size, limit: Size) {
  require ring < stays.size, stays[ring]
  decreases limit

  spec rest = stays.with_item_at(ring, false)
  claim range_list(0, limit).count(each => fabric.is_linked(other, each) and rest.get(each) == true)
    == range_list(0, limit).count(each => fabric.is_linked(other, each) and stays.get(each) == true)
      - Int(ring < limit and fabric.is_linked(other, ring))

  if limit > 0 { loses_link(fabric, stays, ring, other, limit - 1) }
}
