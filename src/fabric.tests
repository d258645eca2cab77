import ./short_charts { fabric_of, summaries }

fn link_names(fabric: Fabric) -> Text {
  var names = List<Text>()
  for ring, others in fabric.link_up().partners {
    for other in others {
      if ring < other { names.push("{fabric.label(ring)}-{fabric.label(other)}") }
    }
  }

  names.join(" ")
}

test "links reach into the next copy, and are left off at the border" {
  chain = fabric_of("tile t;ring a b: s;link b: a east.a south.none;end;piece p;row t*2;end")
  expect chain.unmet_links().is_empty()
  expect link_names(chain) == "r1c1.a-r1c1.b r1c1.b-r1c2.a r1c2.a-r1c2.b"
}

test "a link that both neighbors state is one link" {
  chain = fabric_of("tile t;ring a: s;link a: east.a west.a;end;piece p;row t*3;end")
  expect link_names(chain) == "r1c1.a-r1c2.a r1c2.a-r1c3.a"
}

// The tile t is on lines 6 to 9, and needs a ring named a to its east.
const two_tiles = "tile t;ring a: s;link a: east.a;end;tile u;ring b: s;end;"

test "a link finds its ring by name in a different tile" {
  mixed = fabric_of("{two_tiles}tile v;ring z a: s;end;piece p;row u t v;end")
  expect mixed.unmet_links().is_empty()
  expect link_names(mixed) == "r1c2.a-r1c3.a"
}

test "a link that meets no ring is reported once, however often it repeats" {
  expect summaries(fabric_of("{two_tiles}piece p;row*5 t*2 u;end").unmet_links())
    == ["8: r1c2.a links east to `a`, but r1c3 has no ring of that name"]
}

test "the edge of a nested tile is no border" {
  nested = "{two_tiles}tile pair;row u t;end;"
  expect fabric_of("{nested}piece p;row pair;end").unmet_links().is_empty()
  expect summaries(fabric_of("{nested}piece p;row pair*2;end").unmet_links())
    == ["8: r1c2.a links east to `a`, but r1c3 has no ring of that name"]
}

test "a seam is no border" {
  expect summaries(fabric_of("{two_tiles}piece p;row u t;join east west;end").unmet_links())
    == ["8: r1c2.a links east to `a`, but r1c1 has no ring of that name"]
}

test "a link is reported once for each tile that it fails to meet, whichever rings it starts at" {
  tiles = "tile t;ring a b: s;link a b: east.c;end;tile u;ring d: s;end;"
  expect summaries(fabric_of("{tiles}piece p;row t*3 u t u;end").unmet_links()) == [
    "8: r1c1.a links east to `c`, but r1c2 has no ring of that name",
    "8: r1c3.a links east to `c`, but r1c4 has no ring of that name",
  ]
}

test "a link into an empty cell is left off, also across a seam" {
  gapped = fabric_of("{two_tiles}piece p;row . t t . u t;join east west;end")
  expect gapped.unmet_links().is_empty()
  expect link_names(gapped) == "r1c2.a-r1c3.a"
}

test "an empty cell doesn't excuse a link that only passes its corner" {
  tiles = "tile t;ring a: s;link a: southeast.a;end;tile u;ring b: s;end;"
  expect link_names(fabric_of("{tiles}piece p;row t .;row . t;end")) == "r1c1.a-r2c2.a"
  expect summaries(fabric_of("{tiles}piece p;row t .;row . u;end").unmet_links())
    == ["8: r1c1.a links southeast to `a`, but r2c2 has no ring of that name"]
}
