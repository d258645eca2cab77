// Compares what's printed for random charts with a slow model of the spec. The model shares no code
// with the program: it writes the chart as text, and reads the instructions back from text.
import random
import ./instructions
import ./layout
import ./parse
import ./report

const ways: List<(Text, Int, Int)> = [
  ("northwest.", -1, -1),
  ("north.", -1, 0),
  ("northeast.", -1, 1),
  ("west.", 0, -1),
  ("", 0, 0),
  ("east.", 0, 1),
  ("southwest.", 1, -1),
  ("south.", 1, 0),
  ("southeast.", 1, 1),
]

data ModelRing { name: Text, size: Text }
data ModelLink { from: Text, way: Int, to: Text }
data ModelTile { rings: List<ModelRing>, links: List<ModelLink> }

// The piece is `block`, a nested tile, repeated `height` by `width` times.
data Model {
  small_holds: Int,
  large_holds: Int,
  tiles: List<ModelTile>,
  block: List<List<Int>>,
  height: Int,
  width: Int,
  joins_sides: Bool,
  joins_ends: Bool,
}

fn random_tile(edit rng: random.Rng) -> ModelTile {
  var rings = List<ModelRing>(), links = List<ModelLink>()
  for name in ["c", "a", "b"] {
    if name != "a" and rng.below(6) == 0 { continue }
    rings.push(ModelRing { name, size: if rng.below(2) == 0 { "small" } else { "large" } })
  }

  for _ in 0..rng.below(6) {
    from = rings[rng.below(rings.size)].name
    way = Int(rng.below(9))
    to = ["a", "b", "c"][rng.below(3)]
    if ways[way].0 == "" and (to == from or rings.all(ring => ring.name != to)) { continue }
    links.push(ModelLink { from, way, to })
  }

  ModelTile { rings, links }
}

fn random_model(seed: u64) -> Model {
  var rng = random.new(seed)
  small_holds = rng.below(7)
  block_width = 1 + rng.below(3)
  Model {
    small_holds,
    large_holds: small_holds + rng.below(4),
    tiles: List.filled_by(2, _ => random_tile(edit rng)),
    block: List.filled_by(
      1 + rng.below(2),
      _ => List.filled_by(block_width, _ => Int(rng.below(2))),
    ),
    height: 1 + rng.below(3),
    width: 1 + rng.below(3),
    joins_sides: rng.below(3) == 0,
    joins_ends: rng.below(3) == 0,
  }
}

fn Model.chart(self) -> Text {
  var text = "ratio 4 holds {@large_holds}\nratio 3 holds {@small_holds}\n"
    + "size small wire 1.1 inner 4.39\nsize large wire 1.1 inner 4.4\n"
  for at, tile in @tiles {
    text.add("tile t{at}\n")
    for ring in tile.rings { text.add("ring {ring.name}: {ring.size}\n") }
    for link in tile.links { text.add("link {link.from}: {ways[link.way].0}{link.to}\n") }
    text.add("end\n")
  }

  text.add("tile block\n")
  for row in @block { text.add("row {row.map(tile => "t{tile}").join(" ")}\n") }
  text.add("end\npiece p\nrow*height block*width\n")
  if @joins_sides { text.add("join east west\n") }
  if @joins_ends { text.add("join north south\n") }
  text + "end\n"
}

fn Model.tile_at(self, row: Int, column: Int) -> ModelTile {
  @tiles[@block[row % @block.size][column % @block[0].size]]
}

// Each ring's size, and each link from both of its ends.
data Weave { sizes: Map<Text, Text> = Map(), links: Set<(Text, Text)> = Set() }
type Outcome = made(Weave) | too_narrow | faulty(is_unmet: Bool, is_overfull: Bool)

fn Model.outcome(self) -> Outcome {
  (rows, columns) = (@height * @block.size, @width * @block[0].size)
  var weave = Weave {}, reaches = Set<(Text, Text, Int, Int)>(), is_unmet = false
  for row in 0..rows {
    for column in 0..columns {
      tile = @tile_at(row, column)
      for ring in tile.rings {
        weave.sizes["r{row + 1}c{column + 1}.{ring.name}"] = ring.size
      }

      for link in tile.links {
        (_, down, right) = ways[link.way]
        r = if @joins_ends { (row + down + rows) % rows } else { row + down }
        c = if @joins_sides { (column + right + columns) % columns } else { column + right }
        if r < 0 or r == rows or c < 0 or c == columns { continue }
        if @tile_at(r, c).rings.all(ring => ring.name != link.to) {
          is_unmet = true
          continue
        }

        (a, b) = ("r{row + 1}c{column + 1}.{link.from}", "r{r + 1}c{c + 1}.{link.to}")
        weave.links.extend([(a, b), (b, a)])
        reaches.extend([(a, b, down, right), (b, a, -down, -right)])
      }
    }
  }

  if reaches.size != weave.links.size { return :too_narrow }
  is_overfull = weave.sizes.any((ring, size) => {
    holds = if size == "small" { @small_holds } else { @large_holds }
    weave.links.count(link => link.0 == ring) > holds
  })

  if is_unmet or is_overfull { :faulty(is_unmet, is_overfull) } else { :made(weave) }
}

// Follows printed instructions as a maker would, and returns what they make.
fn follow(printed: Str) -> Weave {
  (top, some(list)) = printed.cut_text("Assembly\n") else panic("there's no list")
  var weave = Weave {}
  for at, line in list.lines() {
    words = line.words().map(word => "{word.trim_chars(ascii_set("(),"))}")
    ring = words[1]
    expect words[0] == "{at + 1}." and not weave.sizes.has(ring)
    if words[3] == "through" {
      for other in words[4..] {
        expect weave.sizes.has(other) and not weave.links.has((ring, other))
        weave.links.extend([(ring, other), (other, ring)])
      }
    }

    weave.sizes[ring] = words[2]
  }

  summary = top.lines()[1].words().list()
  expect summary[0] == "{weave.sizes.size}" and summary[3] == "{weave.links.size / 2}"
  for size in ["small", "large"] {
    total = top.lines().first_where(line => line.starts_with(size))?.words().last() else "0"
    expect total == "{weave.sizes.values().count(each => each == size)}"
  }

  weave
}

fn real_outcome(model: Model) -> Outcome {
  text = model.chart()
  chart = parse.parse(parse.split_lines(text))
  choice = layout.Choice { width: model.width, height: model.height }
  made = instructions.work_out(chart, chart.pieces[0], choice) catch refusal {
    messages = refusal.mistakes.map(mistake => mistake.message).join("\n")
    if messages.contains("too narrow") { return :too_narrow }
    return :faulty(messages.contains("no ring of that name"), messages.contains("overfull"))
  }

  var printed = List<u8>()
  report.write(made, part => printed.extend(part))
  :made(follow(printed.utf8_lossy()))
}

test "the instructions make the weave that the chart describes" (seed: u64) {
  model = random_model(seed)
  expect real_outcome(model) == model.outcome()
}

test "random charts reach every outcome" {
  outcomes = List.filled_by(300, seed => random_model(u64(seed)).outcome())
  expect outcomes.count(outcome => outcome is :made(weave) and weave.links.size > 10) >= 20
  expect outcomes.count(outcome => outcome is :too_narrow) >= 20
  expect outcomes.count(outcome => outcome is :faulty(true, false)) >= 20
  expect outcomes.count(outcome => outcome is :faulty(false, true)) >= 20
}
