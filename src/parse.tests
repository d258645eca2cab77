import ./short_charts { chart_of, complaint, lines_of, underlined }

test "sizes and the table may come in any order" {
  chart = parse(["size s wire 1.2 inner 4.8 # steel", "", "ratio 4 holds 6", "ratio 2.5 holds 0"])
  expect chart.fit_table == [fit.Row { ratio: 4, holds: 6 }, fit.Row { ratio: 2.5, holds: 0 }]
  expect chart.sizes[0].dimensions == fit.Dimensions { wire: 1.2, inner: 4.8 }
}

test "mistakes in the table" {
  expect complaint("ratio 3 4") == "1:9: error: expected `holds`, but found `4`"
  expect complaint("ratio 3 holds 4 rings")
    == "1:17: error: expected the end of the line, but found `rings`"
  expect complaint("ratio 3 holds -1")
    == "1:15: error: expected how many rings fit, as a whole number, but found `-1`"
}

test "mistakes in sizes" {
  expect complaint("size s wire 0 inner 3")
    == "1:13: error: expected the wire's thickness, as a number above 0 with up to six decimal "
      + "places, but found `0`"
  expect complaint("size s wire 1 inner 3;size s wire 1 inner 4")
    == "2:6: error: there's already a size named `s`"
}

// These are lines 1 and 2.
const start = "ratio 3 holds 4;size s wire 1 inner 3;"

test "each ring before the colon is linked with each one after it" {
  tile = chart_of("{start}tile t;ring a b c: s;link a b: c southwest.z;end").tiles[0]
  expect tile.rings.map(ring => ring.name.text) == ["a", "b", "c"]
  expect tile.links.map(link => "{link.from} {link.direction.name} {link.to}")
    == ["0 here c", "1 here c", "0 southwest z", "1 southwest z"]
}

test "mistakes in a tile's outline" {
  expect complaint("{start}tile t;ring a: s") == "3:6: error: `t` has no `end`"
  expect complaint("{start}tile t;end") == "3:6: error: `t` is empty"
  expect complaint("{start}tile t;ring a: s;end t")
    == "5:5: error: expected the end of the line, but found `t`"
  expect complaint("{start}tile t;ring a: s;end;tile t;ring a: s;end")
    == "6:6: error: there's already a tile named `t`"
}

fn tile_complaint(line: Str) -> Text { complaint("{start}tile t;ring a b: s;{line};end") }

test "mistakes in rings" {
  expect tile_complaint("ring c: gold") == "5:9: error: no size named `gold` is defined above"
  expect tile_complaint("ring c a: s") == "5:8: error: there's already a ring named `a`"
  expect tile_complaint("ring c s") == "5:9: error: expected `:` or another ring's name"
  expect tile_complaint("ring c, d: s") == "5:6: error: expected a ring's name, but found `c,`"
}

test "`needs` is for each ring of its line, and can still be a name" {
  chart = "{start}size needs wire 1 inner 3;tile t;ring a b: s needs 2;ring needs: needs;"
    + "ring c: needs needs 4;end"
  rings = chart_of(chart).tiles[0].rings
  expect rings.map(ring => Int(ring.needs?.links else 0)) == [2, 2, 0, 4]
}

test "what a ring needs is a whole number of 1 or more" {
  expected = "5:17: error: expected how many links it needs, as a whole number of 1 or more"
  number = each("0", "-1", "+2", "1.5", "two", "99999999999999999999")
  expect tile_complaint("ring c: s needs {number}") == "{expected}, but found `{number}`"
  expect tile_complaint("ring c: s needs") == expected.replace("5:17", "5:16")
}

test "a name may be a word in Hindi or Thai, or have an accent that's saved by itself" {
  expect tile_complaint("ring {each("छल्ला", "ห่วง", "gro\u{308}ße", "輪１")}: s") == "accepted"
}

test "a Korean name is the same name, whether it's saved as syllables or as letters" {
  (syllables, letters) = ("고리", "\u{1100}\u{1169}\u{1105}\u{1175}")
  expect tile_complaint("ring {syllables}: s;link a: {letters}") == "accepted"
  expect tile_complaint("ring {syllables} {letters}: s")
    == "5:9: error: there's already a ring named `{syllables}`"
}

test "mistakes in links" {
  expect tile_complaint("link c: a") == "5:6: error: no ring named `c` is defined above"
  expect tile_complaint("link a: c") == "5:9: error: no ring named `c` is defined above"
  expect tile_complaint("link a b: b") == "5:11: error: `b` can't go through itself"
  expect tile_complaint("link a: east.a") == "accepted"
  expect tile_complaint("link a:") == "5:8: error: expected {wanted_target}"
  expect tile_complaint("link a: east.")
    == "5:9: error: expected {wanted_target}, but found `east.`"
  expect tile_complaint("link a: {each("up", "here", "")}.b")
    == "5:9: error: expected a direction before the dot: one of north, northeast, east, "
      + "southeast, south, southwest, west, northwest"
}

// These are lines 1 to 5.
const one_tile = "{start}tile t;ring a: s;end;"

test "a row and each tile in it may be repeated" {
  chart = chart_of("{one_tile}tile u;row*2 t;end;piece p;row*height t u * 3;end")
  expect chart.tiles[1].rows[0].count == :fixed(2)
  row = chart.pieces[0].rows[0]
  expect row.count is :chosen(:height, _)
  expect row.runs.map(run => (Int(run.tile), run.count)) == [(0, :fixed(1)), (1, :fixed(3))]
}

test "mistakes in nested tiles" {
  expect complaint("{one_tile}tile u;row u;end") == "7:5: error: no tile named `u` is defined above"
  expect complaint("{one_tile}tile u;row t*width;end")
    == "7:7: error: only a piece can repeat by `width`"
  expect complaint("{one_tile}tile u;row t;ring a: s;end")
    == "8:1: error: a tile has either rings or rows of tiles, not both"
}

test "mistakes in pieces" {
  expect complaint("{one_tile}piece p;end") == "6:7: error: `p` is empty"
  expect complaint("{one_tile}piece p;row*2;end") == "7:6: error: expected a tile's name"
  expect complaint("{one_tile}piece p;row t;end;piece p;row t;end")
    == "9:7: error: there's already a piece named `p`"
  count = each("0", "-1", "1.5", "wide", "99999999999999999999")
  expect complaint("{one_tile}piece p;row t*{count};end")
    == "7:7: error: expected `width`, `height` or a count of 1 or more, but found `{count}`"
}

test "a dot is only an empty cell by itself, and in a row" {
  expect complaint("{one_tile}piece p;row . t .*2 . * width;end") == "accepted"
  word = each("..", ".t", "t.")
  expect complaint("{one_tile}piece p;row {word};end")
    == "7:5: error: expected a tile's name, but found `{word}`"
  expect complaint("{start}tile .;ring a: s;end")
    == "3:6: error: expected a name for the tile, but found `.`"
}

test "a piece joins opposite edges" {
  edges = each("east west", "west east", "north south", "south north")
  seams = chart_of("{one_tile}piece p;join {edges};row t;end").pieces[0].seams
  expect seams == Seams { east_west: edges.contains("east"), north_south: edges.contains("north") }
  expect complaint("{one_tile}piece p;join east north;end")
    == "7:11: error: expected `west`, but found `north`"
  expect complaint("{one_tile}piece p;join;end")
    == "7:5: error: expected `east west` or `north south`"
}

test "a form feed or a CR is only a mistake between two pieces of text" {
  expect complaint("\u{c};\u{c}ratio 3 holds 4\r; \r# note \r ") == "accepted"
  expect complaint("# title\rratio 3 holds 4\rsize s wire 1 inner 3")
    == "1:8: error: only some editors end a line here, so make this an LF or a CR LF"
}

test "a word that starts no statement" {
  expect complaint("row t")
    == "1:1: error: expected `ratio`, `size`, `tile` or `piece`, but found `row`"
  expect tile_complaint("join east west")
    == "5:1: error: expected `ring`, `link`, `row` or `end`, but found `join`"
  expect complaint("{one_tile}piece p;ring a: s;end")
    == "7:1: error: expected `row`, `join` or `end`, but found `ring`"
}

// Has every kind of statement, with a space between any two words.
const every_statement =
  "{start}tile t;ring a b : s;ring c : s needs 2;link a : b east.a;end;tile u;row * 2 t * 3 t;end;"
    + "piece p;row * height u * width u;join east west;end"

test "a stray word is pointed at, whichever word it replaces or follows" {
  lines = lines_of(every_statement).map(line => line.words().map(word => "{word}"))
  expect complaint(every_statement) == "accepted"
  for number, line_words in lines {
    for at in 0..=line_words.size {
      before = line_words[..at].map(word => "{word} ").join("")
      after = line_words[min(at + 1, line_words.size)..].join(" ")
      var damaged = lines.map(line => line.join(" "))
      damaged[number] = "{before}% {after}"
      expect complaint(damaged.join(";")).starts_with("{number + 1}:{before.size + 1}: error: ")
    }
  }
}

test "both pairs of edges can be joined, in either order" {
  joins = each("join east west;join north south", "join north south;join east west")
  seams = chart_of("{one_tile}piece p;row t;{joins};end").pieces[0].seams
  expect seams == Seams { east_west: true, north_south: true }
}

test "a message underlines just what's wrong, and its note what that clashes with" {
  expect underlined("{start}tile t;ring a: s;ring b a: s;end") == ["5: a", "4: a"]
  expect underlined("{start}tile t;ring a: s;link a: up.a;end") == ["5: up"]
}
