// The rows that a run prints, for a maker who has woven those above them. Without `--rows`, that's
// all of them.
import ./assembly { Step, times_added, times_linked }
import ./fabric { Fabric }
import ./instructions { Instructions }

part proofs/section

// Rows count from 1, as in labels, and both ends are included.
pub data Rows { first: Size, last: Size } where 1 <= first <= last

pub Rows is Shown {
  fn text(self) -> Text { "{@first}-{@last}" }
}

pub Rows is FromText {
  misfit = "must be a row from 1 up, or a range from low to high, such as 11-20"

  // A number that's too large to hold is still a row, past the end of any piece. So the two ends
  // are compared as they're written.
  fn read(text: Str) -> Rows? {
    (start, after_dash) = text.cut('-')
    end = after_dash else start
    first = try start.parse_size_clamped()
    last = try end.parse_size_clamped()
    runs_backward = start.pad_start(end.size, '0') > end.pad_start(start.size, '0')
    if first == 0 or runs_backward { none } else { Rows { first, last } }
  }
}

pub data PastLastRow { height: Size }

// Every list is printed from one of these, so its claims are the rules that a maker can rely on.
pub type Section {
  pub readonly whole: Instructions,
  pub readonly rows: Rows,
  pub readonly names_its_rows: Bool,  // True if a range was asked for, even one of all the rows.
  pub readonly rings_above: Size,
  pub readonly steps: Frozen<List<Step>>,
}
  claim @rows.last <= @whole.fabric.grid.height

  // The step numbers go on from the rings that stay in the rows above.
  claim @rings_above
    == range_list(0, @whole.stays.size).count(ring => stays_in(@whole, ring, 1, @rows.first - 1))

  // The list adds each ring that stays in these rows once, and no other.
  claim @steps.size == range_list(0, @whole.stays.size)
    .count(ring => stays_in(@whole, ring, @rows.first, @rows.last))
  claim every step in @steps { step.ring < @whole.fabric.rings.size }
  claim every ring in 0..@whole.fabric.rings.size {
    times_added(@steps, ring) == Int(stays_in(@whole, ring, @rows.first, @rows.last))
  }

  // It makes each link whose lower ring is in these rows once, and no other.
  claim every a: Size, b: Size {
    times_linked(@steps, a, b) == Int(
      @whole.fabric.is_linked_among(a, b, @whole.stays)
        and @rows.first <= max(@whole.fabric.row(a), @whole.fabric.row(b)) <= @rows.last
    )
  }

  // It only sends a ring through rings of the rows above, or ones that it has added already.
  claim every at, step in @steps {
    every other in step.through {
      stays_in(@whole, other, 1, @rows.first - 1)
        or @steps[..at].any(earlier => earlier.ring == other)
    }
  }

  // It takes the rings in reading order wherever it can. `starts_a_part_only_when_stuck` follows.
  claim assembly.is_in_order(
    @whole.links,
    rings_in_rows(@whole, 1, @rows.first - 1),
    rings_in_rows(@whole, @rows.first, @rows.last),
    @steps,
  )

  // All the rows together have the whole list.
  claim if @rows == all_rows(@whole) { @rings_above == 0 and @steps == @whole.steps }

  // If the rows are in step, I can switch lists by step number: these are the whole list's steps of
  // the same numbers.
  claim if keeps_step(@whole, @rows, @rings_above, @steps.size) {
    is_stretch_of(@whole.steps, @rings_above, @steps)
  }

// Says whether the whole list's first `above` steps are just those for the rows above, and its next
// `within` just those for these rows.
spec fn keeps_step(whole: Instructions, rows: Rows, above: Int, within: Int) -> Bool {
  every at, step in whole.steps {
    (at < above) == (whole.fabric.row(step.ring) < rows.first)
      and (at < above + within) == (whole.fabric.row(step.ring) <= rows.last)
  }
}

spec fn is_stretch_of(whole: [Step], start: Size, steps: [Step]) -> Bool {
  start + steps.size <= whole.size and every at, step in steps { step == whole[start + at] }
}

// I'm only told to start a separate part when no ring that's still to be added, in these rows, goes
// through the work so far.
pub proof fn starts_a_part_only_when_stuck(section: Section, at: Size, woven: Size, next: Size) {
  spec whole = section.whole
  spec added = section.steps.map(step => step.ring)

  require at < section.steps.size, section.steps[at].through.is_empty()
  require stays_in(whole, woven, 1, section.rows.first - 1) or added[..at].has(woven)
  require stays_in(whole, next, section.rows.first, section.rows.last), not added[..at].has(next)

  claim not whole.fabric.is_linked(woven, next)

  is_above = rings_in_rows(whole, 1, section.rows.first - 1)
  is_wanted = rings_in_rows(whole, section.rows.first, section.rows.last)
  assembly.loose_ring_is_last_resort(whole.links, is_above, is_wanted, section.steps, at, next)
  prove not whole.links.joins(woven, next)
  prove whole.stays.get(woven) == true
}

// Where I break off for the night makes no difference: two evenings, one below the other, add the
// rings and make the links that one long evening would, and no step's number is skipped or
// repeated.
pub proof fn evenings_add_up(upper: Section, lower: Section, both: Section) {
  require identical(upper.whole, both.whole), identical(lower.whole, both.whole)
  require lower.rows.first == upper.rows.last + 1
  require both.rows.first == upper.rows.first, both.rows.last == lower.rows.last
  claim lower.rings_above == upper.rings_above + upper.steps.size
  claim every ring in 0..both.whole.stays.size {
    times_added(upper.steps, ring) + times_added(lower.steps, ring) == times_added(both.steps, ring)
  }

  claim every a: Size, b: Size {
    times_linked(upper.steps, a, b) + times_linked(lower.steps, a, b)
      == times_linked(both.steps, a, b)
  }

  counts_rows(both.whole, upper.rows, both.whole.stays.size)
}

spec fn stays_in(whole: Instructions, ring: Int, first_row: Int, last_row: Int) -> Bool {
  whole.stays.get(ring) == true and first_row <= whole.fabric.row(ring) <= last_row
}

fn all_rows(whole: Instructions) -> Rows {
  claim result.first == 1 and result.last == whole.fabric.grid.height

  Rows { first: 1, last: whole.fabric.grid.height }
}

pub fn Section.new(take whole: Instructions, range: Rows?) -> Section {
  spec asked = range else all_rows(old whole)
  claim succeeds == (asked.last <= (old whole).fabric.grid.height)
  claim if fails PastLastRow { height } { height == (old whole).fabric.grid.height }
  claim if succeeds { identical(result.whole, old whole) and result.rows == asked }

  rows = range else all_rows(whole)
  height = whole.fabric.grid.height
  if rows.last > height { fail PastLastRow { height } }

  names_its_rows = range is not none
  if rows == all_rows(whole) {
    steps = whole.steps
    proof assembly.goes_through_earlier(
      whole.links,
      assembly.nothing_woven(whole.links),
      whole.stays,
      steps,
    )
    return Section { whole, rows, names_its_rows, rings_above: 0, steps }
  }

  // These steps can't be picked out of the whole list, where a ring may wait for a lower row.
  is_above = rings_in_rows(whole, 1, rows.first - 1)
  is_wanted = rings_in_rows(whole, rows.first, rows.last)
  steps = assembly.plan(whole.links, is_above, is_wanted)
  rings_above = is_above.count(above => above)
  proof assembly.goes_through_earlier(whole.links, is_above, is_wanted, steps)
  proof follows_whole_list(whole, rows, is_above, is_wanted, steps, rings_above)
  Section { whole, rows, names_its_rows, rings_above, steps: Frozen.of(steps) }
}

// Says of each ring whether it stays and is in one of these rows.
fn rings_in_rows(whole: Instructions, first_row: Size, last_row: Size) -> List<Bool> {
  claim result.size == whole.stays.size
  claim every ring, is_in in result { is_in == stays_in(whole, ring, first_row, last_row) }
  claim result.count(is_in => is_in)
    == range_list(0, whole.stays.size).count(ring => stays_in(whole, ring, first_row, last_row))

  List.filled_by(whole.stays.size, ring => {
    whole.stays[ring] and first_row <= whole.fabric.row(ring) <= last_row
  })
}

// Says whether the whole list adds the rings of the rows above first, then those of these rows, and
// only then any below.
pub fn Section.is_in_step(self) -> Bool {
  claim result == keeps_step(@whole, @rows, @rings_above, @steps.size)

  // Switching lists then finds the same rings woven, and goes on with the same steps.
  claim if result {
    is_stretch_of(@whole.steps, @rings_above, @steps) and every ring in 0..@whole.stays.size {
      @whole.steps[..@rings_above].any(step => step.ring == ring)
        == stays_in(@whole, ring, 1, @rows.first - 1)
    }
  } by {
    weaves_rows_above(@whole, @rows, @rings_above, @steps.size)
  }

  if @rows == all_rows(@whole) { return true }
  end = @rings_above + @steps.size
  for at, step in @whole.steps {
    row = @whole.fabric.row(step.ring)
    if (at < @rings_above) != (row < @rows.first) or (at < end) != (row <= @rows.last) {
      return false
    }
  }

  true
}

// Counts the rings of these rows, for each of the chart's sizes.
pub fn Section.totals(self) -> List<Int> {
  claim result.size == @whole.fabric.chart.sizes.size

  // They're the rings that the list adds, and no ring of the list is missing from them.
  claim every size, total in result {
    total == @steps.count(step => @whole.fabric.size_position(step.ring) == size)
  }

  claim result.sum() == @steps.size

  // For the whole piece, they're also what a count of its cells gives, less the rings left out.
  claim every size, total in result {
    if @rows == all_rows(@whole) {
      total == @whole.fabric.rings_of_size(size) - @whole.left_out_of_size(size)
    }
  } by {
    instructions.counts_each_ring(@whole, size)
  }

  tally(@whole.fabric, @steps)
}

fn tally(fabric: Fabric, steps: [Step]) -> List<Int> {
  claim result.size == fabric.chart.sizes.size and result.sum() == steps.size
  claim every size, total in result {
    total == steps.count(step => fabric.size_position(step.ring) == size)
  }

  var totals = List.filled(fabric.chart.sizes.size, 0)
  for step in steps { totals[fabric.ring(step.ring).size] += 1 }
  totals
}
