// Returns the first line of the chart's message, with a semicolon standing for each line break.
fn complaint(chart: Str) -> Text {
  lines = chart.split(';').list()
  _ = parse(lines) catch e { return "{e.render("", lines).lines()[0][1..]}" }
  "accepted"
}

test "sizes and the table may come in any order" {
  chart = parse(["size s wire 1.2 inner 4.8 # steel", "", "ratio 4 holds 6", "ratio 2.5 holds 0"])
  expect chart.fit_table == [fit.Row { ratio: 4, holds: 6 }, fit.Row { ratio: 2.5, holds: 0 }]
  expect chart.sizes[0].dimensions == fit.Dimensions { wire: 1.2, inner: 4.8 }
}

test "mistakes in the table" {
  expect complaint("ratio 3 4") == "1:9: error: expected `holds`, but found `4`"
  expect complaint("ratio 3 holds 4 rings")
    == "1:17: error: expected the end of the line, but found `rings`"
  expect complaint("ratio 3 holds -1")
    == "1:15: error: expected how many rings fit, as a whole number, but found `-1`"
  expect complaint("ratio 3 holds 4;ratio 3.0 holds 4")
    == "2:1: error: the table already has this ratio"
  expect complaint("ratio 4 holds 3;ratio 3 holds 4")
    == "1:1: error: this ratio holds fewer rings than a lower one"
  expect complaint("ratio 4 holds 3;ratio 3 holds 3") == "accepted"
}

test "mistakes in sizes" {
  expect complaint("size s wire 0 inner 3")
    == "1:13: error: expected the wire's thickness, as a number above 0 with up to six decimal "
      + "places, but found `0`"
  expect complaint("size s wire 1 inner 3;size s wire 1 inner 4")
    == "2:6: error: there's already a size named `s`"
  expect complaint("ratio 3 holds 4;size s wire 1 inner 2.999")
    == "2:6: error: `s` has an aspect ratio of 2.99, and no `ratio` line is that low"
}
