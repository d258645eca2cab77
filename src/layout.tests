import ./short_charts { chart_of }

// These are lines 1 to 8.
const two_tiles = "ratio 3 holds 4;size s wire 1 inner 3;tile a;ring r: s;end;tile b;ring r: s;end;"

// Returns the tile in each cell, a row at a time, or else the mistake's line and message.
fn picture(rest: Str, choice: Choice = Choice {}) -> Text {
  chart = chart_of("{two_tiles}{rest}")
  laid = lay_out(chart, chart.pieces[0], choice) catch e { return "{e.at.line + 1}: {e.message}" }
  names = laid.tiles.map(tile => chart.tiles[tile].name.text)
  names.chunks(laid.width).map(row => row.join("")).join(" ")
}

test "the chosen size repeats the middle, and not the hem or the edges" {
  hemmed = "piece p;row b b*width b;row*height b a*width b;end"
  expect picture(hemmed, Choice { width: 3, height: 2 }) == "bbbbb baaab baaab"
  expect picture(hemmed, Choice { width: 3 }) == "11: this piece needs --height"
  expect picture(hemmed, Choice { height: 3 }) == "10: this piece needs --width"
}

test "nested tiles of different shapes fit together" {
  tiles = "tile check;row a b;row b a;end;tile post;row*2 b;end;"
    + "tile panel;row check post;row a*3;end;"
  expect picture("{tiles}piece p;row*2 panel*2;row post*2 check*2;end")
    == "abbabb babbab aaaaaa abbabb babbab aaaaaa bbabab bbbaba"
}

test "tiles that don't make a rectangle are refused, even if the piece doesn't use them" {
  expect picture("piece p;row a*2;row b*3;end")
    == "11: this row is 3 cells wide, so it doesn't line up with the first"
  expect picture("tile post;row*2 b;end;tile bad;row post a;end;piece p;row a;end")
    == "13: this tile is 1 cell high, so it doesn't line up with its row"
}

test "a size that can't be counted is refused" {
  huge = each(Int.max_value(), 1 << 32)
  expect picture("piece p;row*height a*width;end", Choice { width: huge, height: huge })
    == "10: this repeats to more cells than a computer can hold"
}

test "tiles can be nested very deeply" {
  var tiles = "tile t0;row a b;end;"
  for depth in 1..=5_000 { tiles.add("tile t{depth};row t{depth - 1};end;") }
  expect picture("{tiles}piece p;row t5000;end") == "ab"
}

test "a size that the piece would ignore is refused" {
  expect picture("piece p;row a*width;end", Choice { width: 2, height: 5 })
    == "9: this piece has no `*height`, so it can't take --height"
  expect picture("piece p;row*width a;end", Choice { width: 2 }) == "a a"
}

// This tile has as many cells as any may, and more rings than an Int can count.
fn vast_tile() -> Text {
  names = List.filled_by(1 << 15, at => "r{at}").join(" ")
  "tile dense;ring {names}: s;end;tile vast;row*16777216 dense*16777216;end;"
}

test "only the rings of the piece that's made count toward the limit" {
  expect picture("{vast_tile()}piece p;row a b;end;piece q;row vast;end") == "ab"
  expect picture("{vast_tile()}piece q;row vast;end")
    == "15: this piece would have 9,223,372,036,854,775,808 rings, and the limit is 5,000,000"
}

test "a mistake in a shape or the size comes before too many rings" {
  expect picture("piece p;row a*6000000;row b;end")
    == "11: this row is 1 cell wide, so it doesn't line up with the first"
  expect picture("piece p;row a*6000000;row*height b*6000000;end")
    == "11: this piece needs --height"
  expect picture("piece p;row a*6000000;end", Choice { width: 2 })
    == "9: this piece has no `*width`, so it can't take --width"
}

test "an empty cell repeats as a tile does, in a piece or a nested tile" {
  expect picture("piece p;row .*2 a*width .*2;row b .*width b*3;end", Choice { width: 2 })
    == "..aa.. b..bbb"
  expect picture(
    "tile corner;row a .;row .*2;end;tile post;row*2 b;end;piece p;row corner*2 post;end"
  ) == "a.a.b ....b"
}

test "an empty cell is one cell wide and one high" {
  expect picture("piece p;row a*2;row . a .;end")
    == "11: this row is 3 cells wide, so it doesn't line up with the first"
  expect picture("tile post;row*2 b;end;piece p;row post .;end")
    == "13: this tile is 1 cell high, so it doesn't line up with its row"
}

test "each empty cell counts as one ring, and the message says so if the piece has any" {
  holed = "tile hole;row a .;end;tile panel;row hole b;end;"
  expect picture("{holed}piece p;row panel*1666667;end")
    == "15: this piece would have 5,000,001 rings, counting each empty cell as one, and the limit "
      + "is 5,000,000"
  expect picture("{holed}piece p;row a*5000001;end;piece q;row panel .;end")
    == "15: this piece would have 5,000,001 rings, and the limit is 5,000,000"
  expect picture("piece p;row*16777216 .*16777216;end")
    .starts_with("9: this piece would have 281,474,976,710,656 rings, counting each empty cell")
}
