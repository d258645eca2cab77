import ./layout
import ./short_charts { chart_of }

// Each tile is named for the way that it links.
fn whole_of(rows: Str) -> Instructions {
  text = "ratio 3 holds 4;size s wire 1 inner 3;size t wire 1 inner 4;"
    + "tile down;ring a: s;link a: south.a;end;tile right;ring a: t;link a: east.a;end;"
    + "piece p;{rows};end"
  chart = chart_of(text)
  instructions.work_out(chart, chart.pieces[0], layout.Choice {})
}

fn outline(whole: Instructions, first: Size, last: Size) -> Text {
  section = Section(whole, Rows { first, last })
  steps = section.steps.map(step => "{step.ring}{step.through}").join(" ")
  "after {section.rings_above}: {steps}, totals {section.totals()}"
}

test "the arms of a U are woven apart, until the row that joins them" {
  whole = whole_of("row*2 down . down;row right*3")
  expect outline(whole, 1, 3) == "after 0: 0[] 2[0] 4[2] 5[4] 6[5] 3[6] 1[3], totals [4, 3]"
  expect outline(whole, 1, 2) == "after 0: 0[] 2[0] 1[] 3[1], totals [4, 0]"
  expect outline(whole, 2, 2) == "after 2: 2[0] 3[1], totals [2, 0]"
  expect outline(whole, 3, 3) == "after 4: 4[2] 5[4] 6[3, 5], totals [0, 3]"
}

test "with no range, the rows are all of them, and go unnamed" {
  whole = whole_of("row*2 down . down;row right*3")
  all = Section(whole, none)
  expect all.rows == Rows { first: 1, last: 3 } and all.steps == whole.steps
  expect not all.names_its_rows and Section(whole, all.rows).names_its_rows
}

test "rows are in step only if the whole list keeps them from those above and below" {
  // The whole list goes through the rows 1, 2, 3, 3, 3, 2, 1, and then 4, 4, 4, 5, 5, 5.
  whole = whole_of("row*2 down . down;row*3 right*3")
  (first, last) = (each(1..=5), each(1..=5))
  if first > last { return }
  expect Section(whole, Rows { first, last }).is_in_step() == (first is 1 | 4 | 5 and last >= 3)
}

test "a seam from north to south is closed by the last row" {
  whole = whole_of("row*3 down;join north south")
  expect outline(whole, 1, 1) == "after 0: 0[], totals [1, 0]"
  expect outline(whole, 3, 3) == "after 2: 2[0, 1], totals [1, 0]"
}

test "rows may be empty, but not past the last one" {
  whole = whole_of("row down;row .")
  expect outline(whole, 2, 2) == "after 1: , totals [0, 0]"
  expect outline(whole, 2, 3) fails PastLastRow { height: 2 }
}
