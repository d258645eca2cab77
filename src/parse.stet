// Turns a chart's text into a Chart, and fails with its first Mistake. README.md has the notation.
import unicode
import ./capacity
import ./chart {
  Chart, Count, Dimension, Direction, Link, Needs, Piece, Repeats, Ring, RingSize, Row, Run, Seams,
  Tile,
}
import ./fit
import ./mistakes { Mistake, Note, Span }
import ./words { Line, Word }

// The names of one kind of thing, each with its position among the things of that kind.
type Names { kind: Text, known: Map<Text, (Size, Word)> = Map() }

fn Names.define(edit self, name: Word) {
  if @known.get(name.text) is some((_, first)) {
    fail Mistake {
      at: name.at,
      message: "there's already a {@kind} named `{name.text}`",
      notes: [Note { at: first.at, message: "it's defined here" }],
    }
  }

  @known[name.text] = (@known.size, name)
}

fn Names.find(self, name: Word) -> Size {
  (position, _) = @known.get(name.text)
    else fail Mistake { at: name.at, message: "no {@kind} named `{name.text}` is defined above" }
  position
}

type Parser {
  lines: [Str],
  next: Size = 0,
  chart: Chart = Chart {},
  sizes: Names = Names { kind: "size" },
  tiles: Names = Names { kind: "tile" },
  pieces: Names = Names { kind: "piece" },
}

// Even an empty chart has a line, for its mistake to point at.
pub fn split_lines(text: Str) -> List<Str> {
  lines = text.trim_prefix("\u{feff}").lines()
  if lines.is_empty() { [""] } else { lines }
}

pub fn parse(lines: [Str]) -> Chart {
  claim if succeeds {
    capacity.has_usable_table(result) and capacity.holds_its_needs(result)
  }

  var parser = Parser { lines }
  loop {
    var line = parser.next_line() else break
    parser.statement(edit line)
    line.finish()
  }

  // These wait for the end of the chart, since the table may come after the tiles.
  capacity.check_fit_table(parser.chart)
  capacity.check_needs(parser.chart)
  take parser.chart
}

// Returns the next line that has any words.
fn Parser.next_line(edit self) -> Line? {
  loop {
    text = try @lines.get(@next)
    check_is_one_line(@next, text)
    line = Line(@next, text)
    @next += 1
    if not line.is_done() { return line }
  }
}

// Editors disagree on whether these characters end a line. With text on both sides of one, there's
// no telling what the author sees, and a comment could swallow a statement.
fn check_is_one_line(line: Size, text: Str) {
  var has_text = false, line_end: Span? = none
  for (start, c) in unicode.char_indices(text) {
    if not c.is_space() {
      if line_end is some(at) {
        fail Mistake {
          at,
          message: "only some editors end a line here, so make this an LF or a CR LF",
        }
      }

      has_text = true
    } else if has_text and c is '\u{b}' | '\u{c}' | '\r' | '\u{85}' | '\u{2028}' | '\u{2029}' {
      line_end = Span { line, start, end: start + c.utf8_size() }
    }
  }
}

// Returns the next line of the block that's called `name`, or none at its `end`.
fn Parser.next_in_block(edit self, name: Word) -> Line? {
  var line = @next_line() else fail Mistake { at: name.at, message: "`{name.text}` has no `end`" }
  if not line.eat("end") { return line }
  line.finish()
  none
}

fn empty_block(name: Word) -> Mistake { Mistake { at: name.at, message: "`{name.text}` is empty" } }

fn Parser.statement(edit self, edit line: Line) {
  wanted = "`ratio`, `size`, `tile` or `piece`"
  keyword = line.word(wanted)
  match keyword.text {
    "ratio" => @fit_row(edit line, keyword)
    "size" => @ring_size(edit line)
    "tile" => @tile(edit line)
    "piece" => @piece(edit line)
    else => fail keyword.is_not(wanted)
  }
}

// ratio 3.5 holds 4
fn Parser.fit_row(edit self, edit line: Line, keyword: Word) {
  ratio = line.measure("an aspect ratio")
  line.keyword("holds")
  wanted = "how many rings fit, as a whole number"
  count = line.word(wanted)
  holds = count.whole_number() else fail count.is_not(wanted)
  @chart.fit_table.push(fit.Row { ratio, holds })
  @chart.fit_places.push(Span { ..keyword.at, end: count.at.end })
}

// size steel wire 1.2 inner 4.8
fn Parser.ring_size(edit self, edit line: Line) {
  name = line.name("a name for the size")
  @sizes.define(name)
  line.keyword("wire")
  wire = line.measure("the wire's thickness")
  line.keyword("inner")
  inner = line.measure("the inner diameter")
  @chart.sizes.push(RingSize { name, dimensions: fit.Dimensions { wire, inner } })
}

// tile NAME, and the lines up to its `end`
fn Parser.tile(edit self, edit heading: Line) {
  name = heading.name("a name for the tile")
  heading.finish()
  var tile = Tile(name), rings = Names { kind: "ring" }
  loop {
    var line = @next_in_block(name) else break
    wanted = "`ring`, `link`, `row` or `end`"
    keyword = line.word(wanted)
    match keyword.text {
      "ring" => @add_rings(edit line, edit tile, edit rings)
      "link" => add_links(edit line, edit tile, rings)
      "row" => tile.rows.push(@row(edit line, keyword, :tile))
      else => fail keyword.is_not(wanted)
    }

    line.finish()
    if not tile.rings.is_empty() and not tile.rows.is_empty() {
      fail Mistake { at: keyword.at, message: "a tile has either rings or rows of tiles, not both" }
    }
  }

  if tile.kind() is :empty { fail empty_block(name) }

  @tiles.define(name)
  @chart.tiles.push(tile)
}

// Reads one ring's name or more, and the colon after them.
fn ring_names(edit line: Line) -> List<Word> {
  var names: List<Word> = [line.name("a ring's name")]
  while not line.eat(":") { names.push(line.name("`:` or another ring's name")) }
  names
}

// ring a b: steel needs 2
fn Parser.add_rings(self, edit line: Line, edit tile: Tile, edit rings: Names) {
  names = ring_names(edit line)
  size = @sizes.find(line.name("a size's name"))
  needs = if line.eat("needs") { needed_links(edit line) } else { none }
  for name in names {
    rings.define(name)
    tile.add_ring(Ring { name, size, needs })
  }
}

fn needed_links(edit line: Line) -> Needs {
  wanted = "how many links it needs, as a whole number of 1 or more"
  word = line.word(wanted)
  if word.whole_number() is some(links) and links >= 1 { return Needs { links, at: word.at } }
  fail word.is_not(wanted)
}

// link a b: c east.d
fn add_links(edit line: Line, edit tile: Tile, rings: Names) {
  sources = ring_names(edit line).map(name => rings.find(name))
  loop {
    target = line.word(wanted_target)
    (direction, to) = split_target(target)
    if direction is :here and sources.has(rings.find(Word { ..target, text: to })) {
      fail Mistake { at: target.at, message: "`{to}` can't go through itself" }
    }

    for from in sources { tile.add_link(Link { from, direction, to, at: target.at }) }
    if line.is_done() { return }
  }
}

const wanted_target = "a ring to link with, such as `a` or `east.a`"

fn split_target(target: Word) -> (Direction, Text) {
  (first, after_dot) = target.text.cut('.')
  name = words.as_name(after_dot else first) else fail target.is_not(wanted_target)
  if after_dot is none { return (:here, name) }
  if Direction.from_name(first) is some(direction) and direction is not :here {
    return (direction, name)
  }

  directions = Direction.all.filter(each => each is not :here).map(each => each.name).join(", ")
  fail Mistake {
    at: Span { ..target.at, end: target.at.start + first.size },
    message: "expected a direction before the dot: one of {directions}",
  }
}

// piece NAME, and the lines up to its `end`
fn Parser.piece(edit self, edit heading: Line) {
  name = heading.name("a name for the piece")
  heading.finish()
  @pieces.define(name)
  var piece = Piece { name }
  loop {
    var line = @next_in_block(name) else break
    wanted = "`row`, `join` or `end`"
    keyword = line.word(wanted)
    match keyword.text {
      "row" => piece.rows.push(@row(edit line, keyword, :piece))
      "join" => add_seam(edit line, edit piece.seams)
      else => fail keyword.is_not(wanted)
    }

    line.finish()
  }

  if piece.rows.is_empty() { fail empty_block(name) }
  @chart.pieces.push(piece)
}

// join east west
fn add_seam(edit line: Line, edit seams: Seams) {
  wanted = "`east west` or `north south`"
  edge = line.word(wanted)
  line.keyword(match edge.text {
    "east" => "west"
    "west" => "east"
    "north" => "south"
    "south" => "north"
    else => fail edge.is_not(wanted)
  })

  if edge.text is "east" | "west" { seams.east_west = true } else { seams.north_south = true }
}

type Block = tile | piece

// row*height edge middle*width edge
fn Parser.row(edit self, edit line: Line, keyword: Word, block: Block) -> Row {
  var row = Row { count: repeat_count(edit line, block), runs: [], at: keyword.at }
  loop {
    name = @tile_name(edit line)
    tile = @tiles.find(name)
    row.runs.push(Run { tile, count: repeat_count(edit line, block), at: name.at })
    if line.is_done() { return row }
  }
}

// The chart's first `.` defines the tile for an empty cell.
fn Parser.tile_name(edit self, edit line: Line) -> Word {
  wanted = "a tile's name"
  if not line.is_at(".") { return line.name(wanted) }
  dot = line.word(wanted)
  if not @tiles.known.has(dot.text) {
    @tiles.define(dot)
    @chart.tiles.push(Tile(dot))
  }

  dot
}

// Reads `*3`, `*width` or `*height`, or else nothing, which means once.
fn repeat_count(edit line: Line, block: Block) -> Count {
  if not line.eat("*") { return :fixed(1) }
  wanted = match block {
    :tile => "a count of 1 or more"
    :piece => "`width`, `height` or a count of 1 or more"
  }

  word = line.word(wanted)
  if Dimension.from_name(word.text) is some(dimension) {
    if block is :piece { return :chosen(dimension, word.at) }
    fail Mistake { at: word.at, message: "only a piece can repeat by `{word.text}`" }
  }

  number = word.whole_number() else fail word.is_not(wanted)
  :fixed(Repeats.of(number) else fail word.is_not(wanted))
}
