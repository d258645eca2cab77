import ./short_charts { complaint, underlined }

test "the table can't have a ratio twice, or hold fewer rings at a higher one" {
  expect complaint("ratio 3 holds 4;ratio 3.0 holds 4")
    == "2:1: error: the table already has this ratio"
  expect complaint("ratio 4 holds 3;ratio 3 holds 4")
    == "1:1: error: this ratio holds fewer rings than a lower one"
  expect complaint("ratio 4 holds 3;ratio 3 holds 3") == "accepted"
  expect underlined("ratio 4 holds 3 # tight;ratio 3 holds 4")
    == ["1: ratio 4 holds 3", "2: ratio 3 holds 4"]
}

test "a size can't be below the whole table" {
  expect complaint("ratio 3 holds 4;size s wire 1 inner 2.999")
    == "2:6: error: `s` has an aspect ratio of 2.99, and no `ratio` line is that low"
}

test "a ring can't need more than its size holds, wherever the table is" {
  start = "ratio 3 holds 4;size s wire 1 inner 3;tile t;ring a b: s"
  expect complaint("{start};ring c d: s needs 4;end") == "accepted"
  expect complaint("{start};ring c d: s needs 5;end")
    == "5:19: error: `c` needs 5 links, but a ring of `s` only holds 4 rings"

  late_table =
    "size s wire 1 inner 3;tile t;ring a: s needs 12;end;ratio 2 holds 2;ratio 4 holds 20"
  expect underlined(late_table) == ["3: 12", "5: ratio 2 holds 2"]
  expect complaint("{late_table};ratio 3 holds 12") == "accepted"
}
