// Compares what's printed for random charts with a slow model of the spec. The model shares no code
// with the program: it writes the chart as text, and reads the instructions back from text.
import ./instructions
import ./layout
import ./parse
import ./random_charts { Row, Sample, random_sample, ways }
import ./report

// The tile in each cell, a row at a time.
type Picture = List<List<Int>>

// Pastes the tiles' pictures together, and returns none unless they make a rectangle.
fn paste(rows: [Row], pictures: [Picture]) -> Picture? {
  var whole: Picture = []
  for row in rows {
    var band: Picture = pictures[row.runs[0].tile].map(_ => List<Int>())
    for run in row.runs {
      if pictures[run.tile].size != band.size { return none }
      for _ in 0..run.repeats {
        for at, line in pictures[run.tile] { band[at].extend(line) }
      }
    }

    if whole.size > 0 and band[0].size != whole[0].size { return none }
    for _ in 0..row.repeats { whole.extend(band) }
  }

  whole
}

fn picture_of(sample: Sample) -> Picture? {
  var pictures = List<Picture>()
  for at, tile in sample.tiles {
    pictures.push(if tile.rows.is_empty() { [[at]] } else { try paste(tile.rows, pictures) })
  }

  paste(sample.pieces[sample.wanted].rows, pictures)
}

// Each ring's size, and each link from both of its ends.
data Weave { sizes: Map<Text, Text> = Map(), links: Set<(Text, Text)> = Set() }
type Outcome = made(Weave) | misshapen | too_narrow | faulty(is_unmet: Bool, is_overfull: Bool)

fn outcome_of(sample: Sample) -> Outcome {
  piece = sample.pieces[sample.wanted]
  picture = picture_of(sample) else return :misshapen
  (rows, columns) = (picture.size, picture[0].size)
  var weave = Weave {}, reaches = Set<(Text, Text, Int, Int)>(), is_unmet = false
  for row in 0..rows {
    for column in 0..columns {
      tile = sample.tiles[picture[row][column]]
      for ring in tile.rings {
        weave.sizes["r{row + 1}c{column + 1}.{ring.name}"] = ring.size
      }

      for link in tile.links {
        (_, down, right) = ways[link.way]
        r = if piece.joins_ends { (row + down + rows) % rows } else { row + down }
        c = if piece.joins_sides { (column + right + columns) % columns } else { column + right }
        if r < 0 or r == rows or c < 0 or c == columns { continue }
        if sample.tiles[picture[r][c]].rings.all(ring => ring.name != link.to) {
          is_unmet = true
          continue
        }

        (a, b) = ("r{row + 1}c{column + 1}.{link.from}", "r{r + 1}c{c + 1}.{link.to}")
        weave.links.extend([(a, b), (b, a)])
        reaches.extend([(a, b, down, right), (b, a, -down, -right)])
      }
    }
  }

  if reaches.size != weave.links.size { return :too_narrow }
  is_overfull = weave.sizes.any((ring, size) => {
    holds = if size == "small" { sample.small_holds } else { sample.large_holds }
    weave.links.count(link => link.0 == ring) > holds
  })

  if is_unmet or is_overfull { :faulty(is_unmet, is_overfull) } else { :made(weave) }
}

// Follows printed instructions as a maker would, and returns what they make.
fn follow(printed: Str) -> Weave {
  (top, some(list)) = printed.cut_text("Assembly\n") else panic("there's no list")
  var weave = Weave {}
  for at, line in list.lines() {
    words = line.words().map(word => "{word.trim_chars(ascii_set("(),"))}")
    ring = words[1]
    expect words[0] == "{at + 1}." and not weave.sizes.has(ring)
    if words[3] == "through" {
      for other in words[4..] {
        expect weave.sizes.has(other) and not weave.links.has((ring, other))
        weave.links.extend([(ring, other), (other, ring)])
      }
    }

    weave.sizes[ring] = words[2]
  }

  summary = top.lines()[1].words().list()
  expect summary[0] == "{weave.sizes.size}" and summary[3] == "{weave.links.size / 2}"
  for size in ["small", "large"] {
    total = top.lines().first_where(line => line.starts_with(size))?.words().last() else "0"
    expect total == "{weave.sizes.values().count(each => each == size)}"
  }

  weave
}

fn real_outcome(sample: Sample) -> Outcome {
  text = sample.lines.join("\n")
  chart = parse.parse(parse.split_lines(text))
  piece = sample.pieces[sample.wanted]
  choice = layout.Choice {
    width: if piece.has_count("*width") { sample.width } else { none },
    height: if piece.has_count("*height") { sample.height } else { none },
  }

  made = instructions.work_out(chart, chart.pieces[sample.wanted], choice) catch refusal {
    messages = refusal.mistakes.map(mistake => mistake.message).join("\n")
    if messages.contains("doesn't line up") { return :misshapen }
    if messages.contains("too narrow") { return :too_narrow }
    return :faulty(messages.contains("no ring of that name"), messages.contains("overfull"))
  }

  var printed = List<u8>()
  report.write(made, part => printed.extend(part))
  :made(follow(printed.utf8_lossy()))
}

test "the instructions make the weave that the chart describes" (seed: u64) {
  sample = random_sample(seed)
  expect real_outcome(sample) == outcome_of(sample)
}

test "random charts reach every outcome" {
  outcomes = List.filled_by(300, seed => outcome_of(random_sample(u64(seed))))
  expect outcomes.count(outcome => outcome is :made(weave) and weave.links.size > 10) >= 20
  expect outcomes.count(outcome => outcome is :misshapen) >= 10
  expect outcomes.count(outcome => outcome is :too_narrow) >= 20
  expect outcomes.count(outcome => outcome is :faulty(true, false)) >= 20
  expect outcomes.count(outcome => outcome is :faulty(false, true)) >= 20
}
