part of section

proof fn follows_whole_list(
  whole: Instructions,
  rows: Rows,
  is_above: [Bool],
  is_wanted: [Bool],
  steps: [Step],
  above: Size,
) {
  require is_above.size == whole.stays.size, is_wanted.size == whole.stays.size
  require every ring, is_in in is_above { is_in == stays_in(whole, ring, 1, rows.first - 1) }
  require every ring, is_in in is_wanted { is_in == stays_in(whole, ring, rows.first, rows.last) }
  require above == is_above.count(is_in => is_in)
  require assembly.is_plan(whole.links, is_above, is_wanted, steps)
  claim if keeps_step(whole, rows, above, steps.size) { is_stretch_of(whole.steps, above, steps) }

  if keeps_step(whole, rows, above, steps.size) {
    counts_fit(is_above, is_wanted, whole.stays, whole.stays.size)
    prove above + steps.size <= whole.steps.size
    weaves_rows_above(whole, rows, above, steps.size)
    assembly.lists_agree(
      whole.links, whole.stays, whole.steps, is_above, is_wanted, steps, above, steps.size,
    )
  }
}

proof fn weaves_rows_above(whole: Instructions, rows: Rows, above: Size, within: Size) {
  require keeps_step(whole, rows, above, within), above <= whole.steps.size
  claim every ring: Size {
    whole.steps.map(step => step.ring)[..above].has(ring)
      == stays_in(whole, ring, 1, rows.first - 1)
  }
}

// Two sets of rings that don't overlap are no larger than one that has them both.
proof fn counts_fit(one: [Bool], other: [Bool], both: [Bool], end: Size) {
  require one.size == both.size, other.size == both.size, end <= both.size
  require every ring, is_in in both { Int(one[ring]) + Int(other[ring]) <= Int(is_in) }
  decreases end
  claim one[..end].count(is_in => is_in) + other[..end].count(is_in => is_in)
    <= both[..end].count(is_in => is_in)

  if end > 0 { counts_fit(one, other, both, end - 1) }
}

// The rings down to a range's last row are those above it and those in it.
proof fn counts_rows(whole: Instructions, rows: Rows, end: Size) {
  decreases end
  claim range_list(0, end).count(ring => stays_in(whole, ring, 1, rows.last))
    == range_list(0, end).count(ring => stays_in(whole, ring, 1, rows.first - 1))
      + range_list(0, end).count(ring => stays_in(whole, ring, rows.first, rows.last))

  if end > 0 { counts_rows(whole, rows, end - 1) }
}
