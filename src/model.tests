// A slow model of SPEC.md, README.md and NOTES.md, which says what the command has to print for a
// random chart. It shares no code with the program. The tests in command/ compare the two.
import ./random_charts { Piece, Row, Sample, hundredths, random_sample, ways }

pub type Fault = misshapen | too_narrow | unmet | overfull | too_tight | no_rings

// Leaves out a message's wording. `named` has the cells and rings that it names, and `note` is the
// place that its note points at.
pub data Complaint { fault: Fault, at: Text, named: List<Text> = [], note: Text? = none }

// The tile in each cell, a row at a time.
type Picture = List<List<Int>>

// Pastes the tiles' pictures together, and fails unless they make a rectangle.
fn paste(rows: [Row], pictures: [Picture]) -> Picture {
  var whole: Picture = []
  for row in rows {
    var band: Picture = pictures[row.runs[0].tile].map(_ => List<Int>())
    for run in row.runs {
      if pictures[run.tile].size != band.size {
        fail Complaint { fault: :misshapen, at: run.at, note: row.runs[0].at }
      }

      for _ in 0..run.repeats {
        for at, line in pictures[run.tile] { band[at].extend(line) }
      }
    }

    if whole.size > 0 and band[0].size != whole[0].size {
      fail Complaint { fault: :misshapen, at: row.at, note: rows[0].at }
    }

    for _ in 0..row.repeats { whole.extend(band) }
  }

  whole
}

fn picture_of(sample: Sample) -> Picture {
  var pictures = List<Picture>()
  for at, tile in sample.tiles {
    pictures.push(if tile.rows.is_empty() { [[at]] } else { paste(tile.rows, pictures) })
  }

  paste(sample.pieces[sample.wanted].rows, pictures)
}

// Counts the rings, and one for each empty cell. Returns none if the piece is misshapen.
pub fn load_of(sample: Sample) -> Int? {
  picture = picture_of(sample) catch _ { return none }
  tiles = picture.flat_map(line => line.map(tile => sample.tiles[tile]))
  tiles.sum(tile => Int(tile.rings.size)) + tiles.count(tile => tile.is_empty_cell())
}

pub fn has_empty_cells(sample: Sample) -> Bool {
  picture = picture_of(sample) catch _ { return false }
  picture.any(line => line.any(tile => sample.tiles[tile].is_empty_cell()))
}

// Each ring's size, in reading order, and each link from both of its ends.
pub data Weave { sizes: Map<Text, Text> = Map(), links: Set<(Text, Text)> = Set() }

// Lists the rings that are linked with this one, in reading order.
fn Weave.partners(self, ring: Text) -> List<Text> {
  @sizes.keys().filter(other => @links.has((ring, other)))
}

pub type Outcome = made(Weave, printed: Text) | refused(List<Complaint>)

pub fn outcome_of(sample: Sample) -> Outcome {
  picture = picture_of(sample) catch complaint { return :refused([complaint]) }
  (whole, unmet) = weave_of(sample, picture) catch complaint { return :refused([complaint]) }
  weave = trimmed(sample, picture, whole)
  complaints = unmet + overfull_rings(sample, picture, weave) + tight_rings(sample, picture, weave)
  if complaints.is_empty() and weave.sizes.is_empty() {
    return :refused([Complaint { fault: :no_rings, at: sample.pieces[sample.wanted].at }])
  }

  if complaints.is_empty() {
    return :made(
      weave,
      instructions_for(sample, picture, weave, whole.sizes.size - weave.sizes.size),
    )
  }

  // No line of a random chart has more than one ring or link.
  :refused(complaints.sorted_by(complaint => complaint.at.cut(':').0.to_int() else 0))
}

fn cell_name(row: Int, column: Int) -> Text { "r{row + 1}c{column + 1}" }

// The row and column that a link leads to, or none if it crosses the outer border.
fn next_door(piece: Piece, picture: Picture, row: Int, column: Int, way: Int) -> (Int, Int)? {
  (rows, columns) = (picture.size, picture[0].size)
  (_, down, right) = ways[way]
  r = if piece.joins_ends { (row + down + rows) % rows } else { row + down }
  c = if piece.joins_sides { (column + right + columns) % columns } else { column + right }
  if r < 0 or r == rows or c < 0 or c == columns { none } else { (r, c) }
}

// The first line of each warning, for a piece that's made.
pub fn warnings_of(sample: Sample) -> List<Text> {
  picture = picture_of(sample)
  var warnings = List<Text>()
  for at, tile in sample.tiles {
    for link in tile.links {
      var fates = Set<Text>()
      for row, line in picture {
        for column, placed in line {
          if placed != at { continue }
          next = next_door(sample.pieces[sample.wanted], picture, row, column, link.way)
          fates.add(match next {
            none => "crosses the outer border"
            some((r, c)) if sample.tiles[picture[r][c]].is_empty_cell() =>
              "points into an empty cell"
            else => "is made"
          })
        }
      }

      if fates.is_empty() or fates.has("is made") { continue }
      warnings.push(
        "<stdin>:{link.at}: warning: this link is never made, since every copy of it "
          + fates.keys().sorted().join(" or ")
      )
    }
  }

  warnings
}

// Returns the weave and its unmet links, or fails if a tube is too narrow.
fn weave_of(sample: Sample, picture: Picture) -> (Weave, List<Complaint>) {
  piece = sample.pieces[sample.wanted]
  (rows, columns) = (picture.size, picture[0].size)
  var weave = Weave {}, unmet = List<Complaint>()
  var reaches = Set<(Text, Text, Int, Int)>(), first_stated = Map<(Text, Text), Text>()
  for row in 0..rows {
    for column in 0..columns {
      tile = sample.tiles[picture[row][column]]
      for ring in tile.rings {
        weave.sizes["{cell_name(row, column)}.{ring.name}"] = ring.size
      }

      for link in tile.links {
        (_, down, right) = ways[link.way]
        (r, c) = next_door(piece, picture, row, column, link.way) else continue

        (a, b) = ("{cell_name(row, column)}.{link.from}", "{cell_name(r, c)}.{link.to}")
        next = sample.tiles[picture[r][c]]
        if next.is_empty_cell() { continue }
        if next.rings.all(ring => ring.name != link.to) {
          if unmet.any(earlier => earlier.at == link.at and earlier.note == next.at) { continue }
          named = [a, cell_name(r, c)]
          unmet.push(Complaint { fault: :unmet, at: link.at, named, note: next.at })
          continue
        }

        if a == b {
          fail Complaint { fault: :too_narrow, at: link.at, named: [a] }
        }

        weave.links.extend([(a, b), (b, a)])
        reaches.extend([(a, b, down, right), (b, a, -down, -right)])
        first = first_stated.get_or_insert((min(a, b), max(a, b)), link.at)
        if reaches.size != weave.links.size {
          fail Complaint { fault: :too_narrow, at: link.at, named: [a, b], note: first }
        }
      }
    }
  }

  (weave, unmet)
}

// Labels each copy of one of a tile's rings, in reading order.
fn copies(picture: Picture, tile: Int, ring: Str) -> List<Text> {
  var labels = List<Text>()
  for row, line in picture {
    for column, placed in line {
      if placed == tile { labels.push("{cell_name(row, column)}.{ring}") }
    }
  }

  labels
}

// Goes over the whole weave again and again, until no ring is short of links.
fn trimmed(sample: Sample, picture: Picture, whole: Weave) -> Weave {
  var weave = whole
  loop {
    var short = List<Text>()
    for at, tile in sample.tiles {
      for ring in tile.rings {
        for label in copies(picture, at, ring.name) {
          if weave.sizes.has(label) and weave.partners(label).size < ring.needs {
            short.push(label)
          }
        }
      }
    }

    if short.is_empty() { return weave }
    weave.sizes.retain((label, _) => not short.has(label))
    weave.links.retain(link => not short.has(link.0) and not short.has(link.1))
  }
}

fn overfull_rings(sample: Sample, picture: Picture, weave: Weave) -> List<Complaint> {
  var complaints = List<Complaint>()
  for at, tile in sample.tiles {
    for ring in tile.rings {
      var fullest = List<Text>()  // The first copy with the most partners, and then those.
      for label in copies(picture, at, ring.name) {
        named = [label] + weave.partners(label)
        if named.size > fullest.size { fullest = named }
      }

      gauge = sample.gauge(ring.size)
      if fullest.size - 1 > gauge.holds {
        complaints.push(Complaint {
          fault: :overfull,
          at: ring.at,
          named: fullest,
          note: gauge.ratio_at,
        })
      }
    }
  }

  complaints
}

fn tight_rings(sample: Sample, picture: Picture, weave: Weave) -> List<Complaint> {
  var complaints = List<Complaint>()
  for at, tile in sample.tiles {
    for ring in tile.rings {
      var most = 0, named = List<Text>()  // The first copy with the most wire, and then its two.
      for label in copies(picture, at, ring.name) {
        by_wire = weave.partners(label).sorted_by(it => -sample.gauge(weave.sizes[it]).wire)
        wire = by_wire.first_items(2).sum(it => sample.gauge(weave.sizes[it]).wire)
        if wire <= most { continue }
        most = wire
        named = [label] + by_wire.first_items(2)
      }

      gauge = sample.gauge(ring.size)
      if most > gauge.inner {
        complaints.push(Complaint { fault: :too_tight, at: ring.at, named, note: gauge.at })
      }
    }
  }

  complaints
}

fn row_of(ring: Str) -> Int {
  ring[1..].cut('c').0.to_int() else panic("a label has a row")
}

// The list for the rings of these rows, when all those above them have been woven.
fn list_for(weave: Weave, first: Int, last: Int) -> Text {
  var added = Set.of(weave.sizes.keys().filter(ring => row_of(ring) < first))
  var left = weave.sizes.keys().filter(ring => first <= row_of(ring) <= last)
  var list = "", reached = Set.of(added.keys().flat_map(ring => weave.partners(ring)))
  last_number = added.size + left.size
  while not left.is_empty() {
    ring = left.remove(left.find_where(each => reached.has(each)) else 0)
    through = weave.partners(ring).filter(other => added.has(other))
    added.add(ring)
    reached.extend(weave.partners(ring))

    number = "{added.size}".pad_start("{last_number}".size)
    list.add("{number}. {ring} ({weave.sizes[ring]}) ")
    if through.is_empty() {
      list.add(if added.size == 1 { "to start\n" } else { "to start a separate part\n" })
    } else {
      list.add("through {through.join(", ")}\n")
    }
  }

  list
}

fn instructions_for(sample: Sample, picture: Picture, weave: Weave, left_out: Int) -> Text {
  list = list_for(weave, 1, picture.size)
  parts = list.count("to start")
  var top = heading(sample.pieces[sample.wanted], picture, weave, parts)
  if left_out > 0 {
    top.add("\n{left_out.with_noun("ring")} left out for too few links")
  }

  "{top}\n\nRing totals\n{totals(sample, weave.sizes.values())}\nAssembly\n{list}"
}

fn heading(piece: Piece, picture: Picture, weave: Weave, parts: Int) -> Text {
  var seams = List<Text>()
  if piece.joins_sides { seams.push("east to west") }
  if piece.joins_ends { seams.push("north to south") }
  "{piece.name}: {picture.size.with_noun("row")} by {picture[0].size.with_noun("column")}, "
    + (if seams.is_empty() { "flat" } else { "joined {seams.join(" and ")}" })
    + "\n{weave.sizes.size.with_noun("ring")} and {(weave.links.size / 2).with_noun("link")}"
    + (if parts > 1 { ", in {parts} separate parts" } else { "" })
}

// `used` has the size of each ring.
fn totals(sample: Sample, used: [Text]) -> Text {
  if used.is_empty() { return "size  wire  inner  ratio  rings\n" }
  var table = "size   wire  inner  ratio  rings\n"
  for (size, ratio) in [("small", "3.99"), ("large", "4.00")] {
    gauge = sample.gauge(size)
    columns = "{hundredths(gauge.wire)}  {hundredths(gauge.inner).pad_start(5)}   {ratio}"
    total = used.count(each => each == size)
    if total > 0 { table.add("{size}   {columns}  {"{total}".pad_start(5)}\n") }
  }

  table
}

pub fn height_of(sample: Sample) -> Int { picture_of(sample).size }

pub const other_order =
  "The whole list goes in another order, so don't switch lists by step number."

// Says whether the whole list adds the rings above these rows, then theirs, and then those below.
fn is_in_step(whole: Str, first: Int, last: Int) -> Bool {
  steps = steps_in(whole)
  above = steps.filter(step => row_in(step) < first)
  within = steps.filter(step => first <= row_in(step) <= last)
  below = steps.filter(step => row_in(step) > last)
  steps == above + within + below
}

// The row of the ring that a step adds.
pub fn row_in(step: Str) -> Int { row_of(step.words().list()[1]) }

// Reads back the lines of a printed list that are steps, without their padding.
pub fn steps_in(printed: Str) -> List<Text> {
  (_, some(list)) = printed.cut_text("Assembly\n") else panic("there's no list")
  list.trim_prefix("{other_order}\n").lines().map(line => "{line.trim_start()}")
}

// What `--rows` prints, for a piece that's made with this weave and prints `whole` without it.
pub fn rows_of(sample: Sample, weave: Weave, whole: Str, first: Int, last: Int) -> Text {
  rings = weave.sizes.keys().filter(ring => first <= row_of(ring) <= last)
  name = if first == last { "row {first}" } else { "rows {first} to {last}" }
  caution = if rings.is_empty() or is_in_step(whole, first, last) { "" } else { "{other_order}\n" }
  "{whole.cut_text("\n\n").0}\n{name}: {rings.size.with_noun("ring")}\n"
    + "\nRing totals\n{totals(sample, rings.map(ring => weave.sizes[ring]))}"
    + "\nAssembly\n{caution}{list_for(weave, first, last)}"
}

// What `--map` prints after `Map`, for these rows of a piece that's made with this weave.
pub fn map_of(sample: Sample, weave: Weave, first: Int, last: Int) -> Text {
  picture = picture_of(sample)
  var map = ""
  for row, line in picture {
    if not first <= row + 1 <= last { continue }
    map.add("{"{row + 1}".pad_start("{last}".size)} ")
    for column, tile in line {
      rings = sample.tiles[tile].rings
      kept = rings.count(ring => weave.sizes.has("{cell_name(row, column)}.{ring.name}"))
      map.add(
        if rings.is_empty() {
          "."
        } else if kept == 0 {
          "x"
        } else if kept < rings.size {
          "+"
        } else {
          "#"
        }
      )
    }

    map.add("\n")
  }

  map
}

// Follows printed instructions as a maker would, and returns what they make.
pub fn follow(printed: Str) -> Weave {
  var weave = Weave {}
  weave.carry_on(printed)
  summary = printed.lines()[1].words().list()
  expect summary[0] == "{weave.sizes.size}" and summary[3] == "{weave.links.size / 2}"
  weave
}

// Adds a list's rings to the work so far. They have to be just those that its totals count out.
pub fn Weave.carry_on(edit self, printed: Str) {
  (top, _) = printed.cut_text("Assembly\n")
  var used = List<Text>()
  for line in steps_in(printed) {
    words = line.words().map(word => "{word.trim_chars(ascii_set("(),"))}")
    ring = words[1]
    expect words[0] == "{@sizes.size + 1}." and not @sizes.has(ring)
    if words[3] == "through" {
      for other in words[4..] {
        expect @sizes.has(other) and not @links.has((ring, other))
        @links.extend([(ring, other), (other, ring)])
      }
    }

    @sizes[ring] = words[2]
    used.push(words[2])
  }

  for size in ["small", "large"] {
    total = top.lines().first_where(line => line.starts_with(size))?.words().last() else "0"
    expect total == "{used.count(each => each == size)}"
  }
}

// Reads back the messages that the command printed.
pub fn complaints_in(printed: Str) -> List<Complaint> {
  var complaints = List<Complaint>()
  for line in printed.lines() {
    heading_line = line.strip_prefix("<stdin>:") else continue
    (at, some(message)) = heading_line.cut_text(": ") else panic("there's no message")
    if message.starts_with("note: ") {
      complaints[complaints.size - 1].note = at
      continue
    }

    words = message.words().map(word => "{word.trim_chars(",")}")
    named = words.filter(word => word.size > 1 and word[0] == 'r' and word[1].is_digit())
    complaints.push(Complaint { fault: fault_in(message), at, named })
  }

  complaints
}

fn fault_in(message: Str) -> Fault {
  if message.contains("doesn't line up") { return :misshapen }
  if message.contains("too narrow") { return :too_narrow }
  if message.contains("no ring of that name") { return :unmet }
  if message.contains("overfull") { return :overfull }
  if message.contains("too tight") { return :too_tight }
  if message.contains("no rings") { return :no_rings }
  panic("a random chart got the message {message}")
}

test "random charts reach every outcome" {
  outcomes = List.filled_by(300, seed => outcome_of(random_sample(u64(seed))))
  expect outcomes.count(outcome => outcome is :made(weave, _) and weave.links.size > 10) >= 20
  expect outcomes.count(outcome => outcome is :made(_, text) and text.contains("parts")) >= 20
  expect outcomes.count(outcome => outcome is :made(_, text) and not text.contains("parts")) >= 10

  faults = outcomes.map(outcome => {
    if outcome is :refused(found) { Set.of(found.map(it => it.fault)) } else { Set<Fault>() }
  })

  expect faults.count(found => found.has(:misshapen)) >= 10
  expect faults.count(found => found.has(:too_narrow)) >= 20
  expect faults.count(found => found.has(:unmet) and not found.has(:overfull)) >= 20
  expect faults.count(found => found.has(:overfull) and not found.has(:unmet)) >= 20
  expect faults.count(found => found.has(:overfull) and found.has(:unmet)) >= 10
}

test "charts of mixed wire reach each way to be too tight" {
  outcomes = List.filled_by(300, seed => outcome_of(random_sample(u64(seed), wire: :mixed)))
  expect outcomes.count(outcome => outcome is :made(weave, _) and weave.links.size > 0) >= 20

  refusals = outcomes.filter_map(outcome => if outcome is :refused(found) { found } else { none })
  tight = refusals.flat_map(found => found.filter(it => it.fault is :too_tight))
  expect tight.count(complaint => complaint.named.size == 2) >= 5
  expect tight.count(complaint => complaint.named.size == 3) >= 20
  expect refusals.count(found => found.all(it => it.fault is :too_tight)) >= 5
  expect refusals.count(found => found.any(a => {
    a.fault is :too_tight and found.any(b => b.fault is :overfull and b.at == a.at)
  })) >= 10
}

fn has_fault(sample: Sample, fault: Fault) -> Bool {
  outcome_of(sample) is :refused(found) and found.any(complaint => complaint.fault == fault)
}

// command/against_model.tests runs the command on each of these.
pub fn first_shaped_samples() -> List<Sample> {
  List.filled_by(600, seed => random_sample(u64(seed), is_shaped: true, wire: :sometimes_mixed))
}

test "shaped charts reach every outcome with empty cells" {
  samples = first_shaped_samples().filter(has_empty_cells)
  expect samples.count(sample => outcome_of(sample) is :made(weave, _) and weave.links.size > 10)
    >= 20
  for fault in [Fault.too_narrow, :unmet, :overfull, :too_tight, :no_rings] {
    expect samples.count(sample => has_fault(sample, fault)) >= 5
  }
}

// Says whether the piece would be refused for this fault if all its rings stayed.
fn would_have_fault(sample: Sample, fault: Fault) -> Bool {
  var untrimmed = copy sample
  for edit tile in untrimmed.tiles {
    for edit ring in tile.rings { ring.needs = 0 }
  }

  has_fault(untrimmed, fault)
}

test "shaped charts reach each way that leaving rings out can matter" {
  samples = first_shaped_samples()
  cut = samples.filter(sample => outcome_of(sample) is :made(_, text) and text.contains("left out"))
  expect cut.count(sample => outcome_of(sample) is :made(weave, _) and weave.links.size > 10) >= 20
  expect cut.count(sample => would_have_fault(sample, :overfull)) >= 3
  expect cut.count(sample => would_have_fault(sample, :too_tight)) >= 3
  expect samples.count(sample => has_fault(sample, :no_rings) and not has_empty_cells(sample)) >= 5
}

test "shaped charts reach each reason for a warning, and have pieces with none" {
  samples = first_shaped_samples()
  warned = samples.filter(sample => outcome_of(sample) is :made(_, _)).map(warnings_of)
  expect warned.count(warnings => warnings.is_empty()) >= 20
  expect warned.count(warnings => warnings.size > 1) >= 20
  for reason in ["outer border", "it points into an empty cell", "or points into an empty cell"] {
    expect warned.count(warnings => warnings.any(warning => warning.ends_with(reason))) >= 5
  }
}

// Lists the rings that a list adds, in its order.
fn rings_in(list: Str) -> List<Text> { list.lines().map(line => "{line.words().list()[1]}") }

test "random charts have rings that wait for a lower row" {
  outcomes = List.filled_by(300, seed => outcome_of(random_sample(u64(seed))))
  lists = outcomes.filter_map(outcome => {
    if outcome is :made(_, text) { text.cut_text("Assembly\n").1.map(rings_in) } else { none }
  })

  expect lists.count(rings => not rings.map(ring => row_of(ring)).is_sorted()) >= 20
}
