// Writes random charts, and keeps what each one says in a plain form for the model to read.
// Each `at` is the line and column where something is written, as in "12:6".
import random

pub const ways: List<(Text, Int, Int)> = [
  ("northwest.", -1, -1),
  ("north.", -1, 0),
  ("northeast.", -1, 1),
  ("west.", 0, -1),
  ("", 0, 0),
  ("east.", 0, 1),
  ("southwest.", 1, -1),
  ("south.", 1, 0),
  ("southeast.", 1, 1),
]

const here = 4
const east = 5
const south = 7

pub data Ring { name: Text, size: Text, needs: Int, at: Text }  // `needs` is 0 if it isn't given.
pub data Link { from: Text, way: Int, to: Text, at: Text }

// `repeats` is the number that `count` stands for, at the size that the chart was written for.
pub data Run { tile: Int, count: Text, repeats: Int, at: Text = "" }
pub data Row { runs: List<Run>, count: Text, repeats: Int, at: Text = "" }
pub data Tile { rings: List<Ring> = [], links: List<Link> = [], rows: List<Row> = [], at: Text }
pub data Piece { name: Text, at: Text, rows: List<Row>, joins_sides: Bool, joins_ends: Bool }

// A size. Its wire and inner diameter are in hundredths, and `ratio_at` is the place of the row of
// the fit table that applies to it.
pub data Gauge { wire: Int, inner: Int, holds: Int, at: Text = "", ratio_at: Text = "" }

// Scaling a size keeps its aspect ratio, and so its row of the table.
fn Gauge.times(self, scale: Int) -> Gauge {
  Gauge { ..self, wire: @wire * scale, inner: @inner * scale }
}

pub fn hundredths(count: Int) -> Text {
  "{count / 100}.{(count % 100).zero_pad(2)}".without_trailing_zeros()
}

// A chart, and the piece and size to ask for.
pub data Sample {
  lines: List<Text> = [],
  small: Gauge,
  large: Gauge,
  tiles: List<Tile> = [],
  pieces: List<Piece> = [],
  wanted: Int = 0,
  width: Int,
  height: Int,
}

pub fn Sample.gauge(self, size: Str) -> Gauge {
  if size == "small" { @small } else { @large }
}

pub fn Tile.is_empty_cell(self) -> Bool { @rings.is_empty() and @rows.is_empty() }

fn Sample.tile_name(self, tile: Int) -> Text {
  if @tiles[tile].is_empty_cell() { "." } else { "t{tile}" }
}

fn Piece.has_count(self, count: Str) -> Bool {
  @rows.any(row => row.count == count or row.runs.any(run => run.count == count))
}

// The command line that asks for the wanted piece, with the chart on standard input.
pub fn Sample.arguments(self) -> Text {
  piece = @pieces[@wanted]
  var arguments = if @wanted == 0 { "-" } else { "- --piece {piece.name}" }
  if piece.has_count("*width") { arguments.add(" --width {@width}") }
  if piece.has_count("*height") { arguments.add(" --height {@height}") }
  arguments
}

// The chart, and then a piece named `tall`: the wanted one, with each row `scale` times as often.
pub fn Sample.with_tall_piece(self, scale: Int) -> Text {
  piece = @pieces[@wanted]
  var lines = @lines + ["piece tall"]
  for row in piece.rows {
    runs = row.runs.map(run => "{@tile_name(run.tile)}*{run.repeats}")
    lines.push("  row*{row.repeats * scale} {runs.join(" ")}")
  }

  if piece.joins_sides { lines.push("  join east west") }
  if piece.joins_ends { lines.push("  join north south") }
  lines.push("end")
  lines.join("\n")
}

// `extents` has the width and height that each tile was meant to have.
type Author { rng: random.Rng, sample: Sample, is_shaped: Bool, extents: List<(Int, Int)> = [] }

pub type Wire =
  | even             // Both sizes are of the same wire, so no ring is too tight.
  | mixed            // One size is 2, 3 or 4 times as big.
  | sometimes_mixed  // It's mixed for every fifth seed.

// A shaped chart may have empty cells, and rings that need their links. `wire` changes only the
// two `size` lines.
pub fn random_sample(seed: u64, is_shaped: Bool = false, wire: Wire = :even) -> Sample {
  var rng = random.new(seed)
  is_sturdy = rng.below(5) == 0
  holds = rng.below(9) + if is_sturdy { 6 } else { 0 }
  var small = Gauge { wire: 110, inner: 439, holds }
  var large = Gauge { wire: 110, inner: 440, holds: holds + rng.below(4) }

  // At each scale, some wires fill the other size exactly if that's `large`, and are just too thick
  // for it if it's `small`.
  if wire is :mixed or (wire is :sometimes_mixed and seed % 5 == 0) {
    edit scaled = if seed % 2 == 0 { small } else { large }
    scaled = scaled.times(2 + Int(seed % 3))
  }

  sample = Sample { small, large, width: 1 + rng.below(3), height: 1 + rng.below(3) }
  var author = Author { rng, sample, is_shaped }
  author.add_sizes()
  for _ in 0..2 + author.rng.below(2) { author.add_ring_tile(is_sturdy) }
  if is_shaped and not author.one_in(4) {
    author.sample.tiles.push(Tile { at: "" })
    author.extents.push((1, 1))
  }

  for _ in 0..1 + author.rng.below(3) { author.add_piece() }
  Sample { ..author.sample, wanted: author.rng.below(author.sample.pieces.size) }
}

fn Author.one_in(edit self, chances: Int) -> Bool { @rng.below(chances) == 0 }

// Starts a line, and returns the place of `word`, which comes after `start`.
fn Author.write(edit self, start: Str, word: Str = "") -> Text {
  @sample.lines.push(start)
  @append(word)
}

// Adds to the last line, and returns the place of what it added.
fn Author.append(edit self, word: Str) -> Text {
  number = @sample.lines.size
  edit line = @sample.lines[number - 1]
  at = "{number}:{line.size + 1}"
  line.add(word)
  at
}

fn Author.add_sizes(edit self) {
  @sample.large.ratio_at = @write("", "ratio 4 holds {@sample.large.holds}")
  @sample.small.ratio_at = @write("", "ratio 3 holds {@sample.small.holds}")
  @sample.small.at = @write_size("small")
  @sample.large.at = @write_size("large")
}

// Returns the place of the size's name.
fn Author.write_size(edit self, name: Str) -> Text {
  gauge = @sample.gauge(name)
  @write("size ", "{name} wire {hundredths(gauge.wire)} inner {hundredths(gauge.inner)}")
}

// Sturdy tiles hold together in one part, which few others do.
fn Author.add_ring_tile(edit self, is_sturdy: Bool) {
  var tile = Tile { at: @write("tile ", "t{@sample.tiles.size}") }
  var names: List<Text> = ["a", "b", "c"]
  @rng.shuffle(edit names)
  for name in names {
    if name != "a" and @one_in(6) { continue }
    size = if @one_in(2) { "small" } else { "large" }
    holds = @sample.gauge(size).holds
    needs = if @is_shaped { @rng.below(min(holds, 4) + 1) } else { 0 }
    tile.rings.push(Ring { name, size, needs, at: @write("  ring ", "{name}: {size}") })
    if needs > 0 { _ = @append(" needs {needs}") }
  }

  var links = List.filled_by(@rng.below(6), _ => {
    (tile.rings[@rng.below(tile.rings.size)].name, Int(@rng.below(9)), names[@rng.below(3)])
  })

  if is_sturdy {
    links.extend([("a", here, "b"), ("c", here, "a"), ("a", east, "a"), ("a", south, "a")])
  }

  own = tile.rings.map(ring => ring.name)
  for (from, way, to) in links {
    if way == here and (to == from or not own.has(from) or not own.has(to)) { continue }
    at = @write("  link {from}: ", "{ways[way].0}{to}")
    tile.links.push(Link { from, way, to, at })
  }

  @end_tile(tile, (1, 1))
}

fn Author.end_tile(edit self, tile: Tile, extent: (Int, Int)) {
  _ = @write("end")
  @sample.tiles.push(tile)
  @extents.push(extent)
}

// Picks a tile of this extent, or writes a new one that's nested at most `depth` deep.
fn Author.tile_of(edit self, width: Int, height: Int, depth: Int) -> Int {
  fitting =
    List.filled_by(@extents.size, at => Int(at)).filter(at => @extents[at] == (width, height))
  if not fitting.is_empty() and (depth == 0 or not @one_in(6)) {
    return fitting[@rng.below(fitting.size)]
  }

  rows = @random_rows(width, height, depth - 1, false)
  at = @write("tile ", "t{@sample.tiles.size}")
  @end_tile(Tile { rows: @write_rows(rows), at }, (width, height))
  @sample.tiles.size - 1
}

// Cuts a length into stretches, each of which is a tile's length and how often it's repeated.
fn Author.cut_up(edit self, length: Int, depth: Int) -> List<(Int, Int)> {
  var stretches = List<(Int, Int)>(), left = length
  while left > 0 {
    tile_length = if depth == 0 { 1 } else { 1 + @rng.below(min(left, 3)) }
    repeats = 1 + @rng.below(min(left / tile_length, 3))
    stretches.push((tile_length, repeats))
    left -= tile_length * repeats
  }

  stretches
}

fn Author.random_rows(edit self, width: Int, height: Int, depth: Int, is_piece: Bool) -> List<Row> {
  @cut_up(height, depth).map(band => @random_row(band, @cut_up(width, depth), depth, is_piece))
}

fn Author.random_row(
  edit self,
  band: (Int, Int),
  stretches: [(Int, Int)],
  depth: Int,
  is_piece: Bool,
) -> Row {
  var runs = List<Run>()
  for (width, repeats) in stretches {
    // Now and then, a tile doesn't fit.
    tile = if @one_in(50) { 0 } else { @tile_of(width, band.0, depth) }
    runs.push(Run { tile, count: @count(repeats, is_piece), repeats })
  }

  Row { runs, count: @count(band.1, is_piece), repeats: band.1 }
}

// A middle that's repeated by the chosen size, with a hem on each side.
fn Author.hemmed_rows(edit self) -> List<Row> {
  (left, right) = (1 + @rng.below(2), 1 + @rng.below(2))
  middle = (1 + @rng.below(2), @sample.width)
  bands = @cut_up(1, 0) + [(1 + @rng.below(2), @sample.height)] + @cut_up(1 + @rng.below(2), 3)
  bands.map(band => @random_row(band, @cut_up(left, 3) + [middle] + @cut_up(right, 3), 3, true))
}

fn Author.count(edit self, repeats: Int, is_piece: Bool) -> Text {
  var spellings: List<Text> = [if repeats == 1 { "" } else { "*{repeats}" }]
  if is_piece and repeats == @sample.width { spellings.push("*width") }
  if is_piece and repeats == @sample.height { spellings.push("*height") }
  spellings[@rng.below(spellings.size)]
}

// Returns the rows with their places.
fn Author.write_rows(edit self, take rows: List<Row>) -> List<Row> {
  var written = rows
  for edit row in written {
    row.at = @write("  ", "row{row.count} ")
    for edit run in row.runs {
      run.at = @append("{@sample.tile_name(run.tile)}{run.count} ")
    }
  }

  written
}

fn Author.add_piece(edit self) {
  rows = if @one_in(3) {
    @hemmed_rows()
  } else {
    @random_rows(1 + @rng.below(6), 1 + @rng.below(4), 3, true)
  }

  name = "p{@sample.pieces.size}"
  at = @write("piece ", name)
  piece = Piece {
    name,
    at,
    rows: @write_rows(rows),
    joins_sides: @one_in(2),
    joins_ends: @one_in(2),
  }

  if piece.joins_sides { _ = @write("  join east west") }
  if piece.joins_ends { _ = @write("  join north south") }
  _ = @write("end")
  @sample.pieces.push(piece)
}

fn Sample.depth(self, rows: [Row]) -> Int {
  depths = rows.flat_map(row => row.runs.map(run => 1 + @depth(@tiles[run.tile].rows)))
  depths.max() else 0
}

// Says whether something stretches between two things that don't.
fn is_hemmed(counts: [Text]) -> Bool {
  stretches = counts.map(count => count is "*width" | "*height")
  stretches.has(true) and stretches.first() == false and stretches.last() == false
}

test "random charts have deep nesting, hems and several pieces" {
  samples = List.filled_by(300, seed => random_sample(u64(seed)))
  pieces = samples.map(sample => sample.pieces[sample.wanted])
  expect samples.count(sample => sample.wanted > 0) >= 20
  expect samples.count(sample => sample.depth(sample.pieces[sample.wanted].rows) >= 4) >= 20
  expect pieces.count(piece => is_hemmed(piece.rows.map(row => row.count))) >= 10
  expect pieces.count(piece => piece.rows.any(row => is_hemmed(row.runs.map(run => run.count))))
    >= 20
}
