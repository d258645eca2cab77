import ./short_charts { fabric_of, summaries }

// The size s is 3 inside. These are lines 6 to 8.
const wires = "size w2 wire 2 inner 9;size w3 wire 3 inner 9;size w4 wire 4 inner 9;"

fn complaints(rest: Str) -> List<Text> {
  fabric = fabric_of("{wires}{rest}")
  summaries(tight_rings(fabric, fabric.link_up()))
}

fn tight(label: Str, around: Str) -> Text {
  "10: {label} is too tight: its inner diameter is 3, but it has to go around {around}"
}

// The ring `eye` is linked with these others, in the order that they're named.
fn eye_with(rings: Str, names: Str) -> List<Text> {
  complaints("tile t;ring eye: s;{rings};link eye: {names};end;piece p;row t;end")
}

test "one wire may fill a ring exactly" {
  expect eye_with("ring a: w3", "a").is_empty()
  expect eye_with("ring a: w4", "a") == [tight("r1c1.eye", "r1c1.a (wire 4)")]
}

test "a wire that's stated from both ends counts once" {
  expect eye_with("ring a: w2;link a: eye", "a").is_empty()
}

test "the two thickest wires are named, and the first in reading order among equals" {
  names = each("a b c d", "d c b a", "c a d b")
  expect eye_with("ring a: s;ring b c: w2;ring d: w4", names)
    == [tight("r1c1.eye", "r1c1.d (wire 4) and r1c1.b (wire 2)")]
  expect eye_with("ring a b c d: w2", names)
    == [tight("r1c1.eye", "r1c1.a (wire 2) and r1c1.b (wire 2)")]
}

test "the copy with the most wire is reported, and the first on a tie" {
  tiles = "tile eye;ring a: s;link a: west.a east.a;end;"
    + "tile two;ring a: w2;end;tile three;ring a: w3;end;"
  expect complaints("{tiles}piece p;row two eye two eye three eye two;end")
    == [tight("r1c4.a", "r1c5.a (wire 3) and r1c3.a (wire 2)")]
}

test "the thickest wires that a chart can give are added exactly" {
  sizes = "size vast wire 4600000000000 inner 9200000000000;"
  expect complaints("{sizes}tile t;ring a b c: vast;link a: b c;end;piece p;row t;end").is_empty()

  huge = "ratio 1 holds 2;size huge wire 9000000000000 inner 9000000000000;"
  expect complaints("{huge}tile t;ring a b c: huge;link a: b c;end;piece p;row t;end").size == 1
}
