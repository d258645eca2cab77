fn split(text: Str) -> List<Text> { Line(0, text).words.map(word => word.text) }

test "marks need no spaces, and a comment is dropped" {
  expect split("\tlink a:east.b  c*2# d") == ["link", "a", ":", "east.b", "c", "*", "2"]
  expect split("  # nothing").is_empty()
}

test "each word's span is where it's written" (text: Text) {
  for word in Line(0, text).words { expect text[word.at.start..word.at.end] == word.text }
}

test "a missing word is reported after the last one" {
  var line = Line(3, "tile  # no name")
  line.keyword("tile")
  expect line.name("a name") fails Mistake {
    at: Span { line: 3, start: 4, end: 4 },
    message: "expected a name",
    ..,
  }
}

test "names" {
  expect is_name(each("a", "top-2", "big_one", "größe"))
  expect not is_name(each("", "2a", "a,", "a.b", ":", "a\u{fffd}"))
}

test "a measure is exact and above 0" {
  var good = Line(0, "0.171875")
  expect good.measure("it") == 0.171875
  var bad = Line(0, each("0", "-1", "1mm", "1,2", "0.1234567", "99999999999999999999", ""))
  expect bad.measure("it") fails Mistake { .. }
}
