import ./short_charts { fabric_of }

fn left_out(chart: Str) -> Text {
  fabric = fabric_of(chart)
  stays = rings_that_stay(fabric, fabric.link_up())
  rings = List.filled_by(stays.size, ring => ring)
  rings.filter(ring => not stays[ring]).map(ring => fabric.label(ring)).join(" ")
}

const chain =
  "tile clasp;ring a: s;link a: east.a;end;tile unit;ring a: s needs 2;link a: east.a;end;"

test "a loose end unravels as far as a ring that needs nothing" {
  expect left_out("{chain}piece p;row unit*2 clasp unit*2 clasp unit*2;end")
    == "r1c1.a r1c2.a r1c7.a r1c8.a"
  expect left_out("{chain}piece p;row unit clasp unit;end") == "r1c1.a r1c3.a"
}

test "rings that only hold each other stay, also across a seam" {
  expect left_out("{chain}piece p;row unit*3;join east west;end") == ""
  expect left_out("{chain}piece p;row unit*3 .;join east west;end") == "r1c1.a r1c2.a r1c3.a"
}

test "a link that's stated from both ends counts once, and an unmet one doesn't count" {
  links = each("link a: b;link b: a", "link a: b east.x")
  expect left_out("tile t;ring a: s needs 2;ring b: s;{links};end;piece p;row t*2;end")
    == "r1c1.a r1c2.a"
}

test "a ring that loses two partners is only taken from its others once" {
  rings = "ring x y: s needs 2;ring hub: s needs 3;ring kept: s needs 1;ring post: s"
  expect left_out("tile t;{rings};link hub: x y kept;link kept: post;end;piece p;row t;end")
    == "r1c1.x r1c1.y r1c1.hub"
}

type Number = Int where 0 <= it < 7
type Need = Int where 0 <= it <= 4

test "what stays is the largest of all the sets whose needs are met" (
  needs: [Need; 7],
  pairs: List<(Number, Number)>,
) {
  var tile = ""
  for ring, need in needs {
    tile.add("ring r{ring}: s{if need > 0 { " needs {need}" } else { "" }};")
  }

  for (a, b) in pairs {
    if a != b { tile.add("link r{a}: r{b};") }
  }

  numbers = List.filled_by(7, ring => Int(ring))
  sets = List.filled_by(1 << 7, bits => numbers.filter(ring => ((bits >> ring) & 1) == 1))
  met = sets.filter(set => set.all(a => {
    set.count(b => a != b and pairs.any(pair => pair == (a, b) or pair == (b, a))) >= needs[a]
  }))

  largest = met.max_by(set => set.size) else panic("the empty set has no needs")
  expect left_out("tile t;{tile}end;piece p;row t;end")
    == numbers.filter(ring => not largest.has(ring)).map(ring => "r1c1.r{ring}").join(" ")
}
