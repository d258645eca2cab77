import ./short_charts { fabric_of }

// The tile t is on lines 6 to 9. Gives each warning's line, column and reason.
fn warned(link: Str, rest: Str) -> List<Text> {
  warnings(fabric_of("tile t;ring a b: s;link {link};end;{rest};end")).map(found => {
    (_, some(reason)) = found.message.cut_text("every copy of it ") else panic("there's no reason")
    "{found.at.line + 1}:{found.at.start + 1} {reason}"
  })
}

test "a link that's made even once gets no warning" {
  expect warned("a: b east.a", "piece p;row t . t . t t").is_empty()
  expect warned("a: b east.a", "piece p;row t . t . t .") == ["8:11 points into an empty cell"]
}

test "the reason covers every copy" {
  expect warned("a: east.a", "piece p;row*3 t") == ["8:9 crosses the outer border"]
  expect warned("a: east.a", "piece p;row t . t")
    == ["8:9 crosses the outer border or points into an empty cell"]
}

test "a link across a seam is made" {
  expect warned("a: east.a", "piece p;row t . t;join east west").is_empty()
}

test "a word is judged by itself, and once, however many rings it links" {
  expect warned("a b: south.a east.a south.a", "piece p;row t*2")
    == ["8:11 crosses the outer border", "8:26 crosses the outer border"]

  // Another tile's `west.a` is made, but that's no help to this one.
  expect warned("a: west.a", "tile u;ring a: s;link a: west.a;end;piece p;row t u")
    == ["8:9 crosses the outer border"]
}

test "only the piece's tiles are judged, nested or not, and in the chart's order" {
  others = "tile u;ring a: s;link a: north.a;end;tile nest;row u t;end"
  expect warned("a: south.a", "{others};piece p;row u") == ["12:9 crosses the outer border"]
  expect warned("a: south.a", "{others};piece p;row nest")
    == ["8:9 crosses the outer border", "12:9 crosses the outer border"]
}
