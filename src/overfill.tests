import ./short_charts { fabric_of, summaries }

fn complaints(chart: Str) -> List<Text> {
  fabric = fabric_of(chart)
  summaries(overfull_rings(fabric, fabric.link_up()))
}

// A ring is linked with up to four others, though its own tile only states two links.
fn net(size: Str, rows: Int, columns: Int) -> Text {
  "tile t;ring a: {size};link a: east.a south.a;end;piece p;row*{rows} t*{columns};end"
}

test "a ring that's exactly full is fine" {
  expect complaints(net("s", 5, 5)).is_empty()
  expect complaints(net("tiny", 2, 2)).is_empty()
}

test "links from neighboring tiles count, and the fullest copy is reported" {
  expect complaints(net("tiny", 2, 3))
    == ["7: r1c2.a is overfull: it holds 2 rings, but is linked with 3: r1c1.a, r1c3.a, r2c2.a"]
  expect complaints(net("tiny", 9, 9)) == [
    "7: r2c2.a is overfull: it holds 2 rings, but is linked with 4: r1c2.a, r2c1.a, r2c3.a, r3c2.a",
  ]
}

test "a ring whose own tile has no links can be overfull" {
  tiles = "tile hub;ring h: tiny;end;tile arm;ring x y z: s;link x y z: east.h;end;"
  expect complaints("{tiles}piece p;row arm hub;end")
    == ["7: r1c2.h is overfull: it holds 2 rings, but is linked with 3: r1c1.x, r1c1.y, r1c1.z"]
}

test "a link that both neighbors state takes up room once" {
  expect complaints("tile t;ring a: tiny;link a: east.a west.a;end;piece p;row t*9;end").is_empty()
}

test "links across a seam count" {
  strip = "tile t;ring a: tiny;link a: east.a;end;tile u;ring a b: tiny;link a: b east.a;end;"
  expect complaints("{strip}piece p;row u t t;end").is_empty()
  expect complaints("{strip}piece p;row u t t;join east west;end")
    == ["11: r1c1.a is overfull: it holds 2 rings, but is linked with 3: r1c1.b, r1c2.a, r1c3.a"]
}
