import ./short_charts { fabric_of }

fn verdict(links: Str, piece: Str) -> Text {
  fabric = fabric_of("tile t;ring a b: s;{links};end;piece p;{piece};end")
  check_girth(fabric) catch e { return e.message }
  "fine"
}

test "a loop of single rings needs three" {
  expect verdict("link a: east.a", "row t;join east west")
    == "the tube is too narrow: r1c1.a would go through itself"
  expect verdict("link a: east.a", "row t*2;join east west")
    == "the tube is too narrow: r1c2.a would go through r1c1.a twice"
  expect verdict("link a: south.a", "row*2 t;join north south")
    == "the tube is too narrow: r2c1.a would go through r1c1.a twice"
  expect verdict("link a: east.a", "row t*3;join east west") == "fine"
}

test "a link across the seam can't repeat one inside the tile" {
  expect verdict("link b: a east.a", "row t;join east west")
    == "the tube is too narrow: r1c1.b would go through r1c1.a twice"
}

test "a narrow tube is fine if its links stay apart, even when both neighbors state them" {
  expect verdict("link b: a east.a;link a: west.b", "row t*2;join east west") == "fine"
  expect verdict("link b: east.a;link a: west.b", "row t;join east west") == "fine"
}
