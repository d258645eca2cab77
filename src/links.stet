// Which rings pass through which. Rings are numbered from 0.

// `partners` lists, for each ring, the rings that pass through it.
pub type Links { pub readonly partners: List<List<Size>> }
  // A link counts for both of its rings, and once for each, however often the chart states it.
  claim every ring, others in @partners {
    every other in others {
      other < @partners.size
        and other != ring
        and others.count_of(other) == 1
        and @partners[other].has(ring)
    }
  }

pub spec fn Links.joins(self, a: Size, b: Size) -> Bool {
  a < @partners.size and @partners[a].has(b)
}

pub fn Links.new(ring_count: Size) -> Links {
  claim result.partners.size == ring_count
  claim every others in result.partners { others.is_empty() }

  Links { partners: List.filled_by(ring_count, _ => List<Size>()) }
}

// Links two rings, unless they're linked already.
pub fn Links.add(edit self, a: Size, b: Size) {
  require a < @partners.size, b < @partners.size, a != b
  claim @partners.size == old @partners.size
  claim every x: Size, y: Size {
    @joins(x, y) == ((old self).joins(x, y) or (x == a and y == b) or (x == b and y == a))
  }

  if @partners[a].has(b) { return }
  @partners[a].push(b)
  @partners[b].push(a)
}

// Removes each link that isn't between two rings that stay. The rings keep their numbers.
pub fn Links.keep_among(edit self, stays: [Bool]) {
  require stays.size == @partners.size
  claim @partners.size == old @partners.size
  claim every a: Size, b: Size {
    @joins(a, b) == ((old self).joins(a, b) and stays[a] and stays[b])
  }

  for ring, edit others in @partners { others.retain(other => stays[ring] and stays[other]) }
}

pub proof fn counts_partners(links: Links, ring: Size) {
  require ring < links.partners.size
  claim links.partners[ring].size
    == range_list(0, links.partners.size).count(other => links.joins(ring, other))

  counts_below(links, ring, links.partners.size)
}

proof fn counts_below(links: Links, ring: Size, limit: Size) {
  require ring < links.partners.size
  decreases limit
  claim links.partners[ring].count(other => other < limit)
    == range_list(0, limit).count(other => links.joins(ring, other))

  if limit > 0 {
    counts_below(links, ring, limit - 1)
    others = links.partners[ring]
    prove others.count(other => other < limit)
      == others.count(other => other < limit - 1) + others.count_of(limit - 1)
  }
}
