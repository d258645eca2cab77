// Writes a piece's instructions as text.
import unicode
import ./assembly
import ./chart { Seams }
import ./instructions { Fill, Instructions }
import ./section { Rows, Section }

// What comes after the totals.
pub type View = assembly | map

// Passes the text to `add` a part at a time, since a large piece has millions of lines.
pub fn write<E>(section: Section, view: View, add: fn([u8]) fails E) {
  add(heading(section.whole))
  if section.names_its_rows {
    add("{rows_name(section.rows)}: {section.steps.size.with_noun("ring")}\n")
  }

  write_totals(section, add)
  match view {
    :assembly => write_steps(section, add)
    :map => write_map(section, add)
  }
}

fn rows_name(rows: Rows) -> Text {
  if rows.first == rows.last { "row {rows.first}" } else { "rows {rows.first} to {rows.last}" }
}

fn heading(made: Instructions) -> Text {
  grid = made.fabric.grid
  link_count = made.steps.sum(step => Int(step.through.size))
  parts = assembly.part_count(made.steps)
  in_parts = if parts > 1 { ", in {parts.with_commas()} separate parts" } else { "" }
  left_out = made.left_out_count()
  trimmed = if left_out > 0 {
    "{left_out.with_noun("ring")} left out for too few links\n"
  } else {
    ""
  }

  "{made.name}: {grid.height.with_noun("row")} by {grid.width.with_noun("column")}, {shape(grid.seams)}\n"
    + "{made.steps.size.with_noun("ring")} and {link_count.with_noun("link")}{in_parts}\n"
    + trimmed
}

fn shape(seams: Seams) -> Str {
  match (seams.east_west, seams.north_south) {
    (false, false) => "flat"
    (true, false) => "joined east to west"
    (false, true) => "joined north to south"
    (true, true) => "joined east to west and north to south"
  }
}

fn write_totals<E>(section: Section, add: fn([u8]) fails E) {
  add("\nRing totals\n")
  var rows: List<List<Text>> = [["size", "wire", "inner", "ratio", "rings"]]
  for at, total in section.totals() {
    if total == 0 { continue }
    size = section.whole.fabric.chart.sizes[at]
    rows.push([
      size.name.text,
      size.dimensions.wire.short_text(),
      size.dimensions.inner.short_text(),
      size.dimensions.ratio_text(),
      total.with_commas(),
    ])
  }

  add(unicode.format_table(rows, [:left, :right, :right, :right, :right]))
}

fn write_steps<E>(section: Section, add: fn([u8]) fails E) {
  add("\nAssembly\n")
  if not section.steps.is_empty() and not section.is_in_step() {
    add("The whole list goes in another order, so don't switch lists by step number.\n")
  }

  fabric = section.whole.fabric
  number_width = "{section.rings_above + section.steps.size}".size
  for at, step in section.steps {
    number = section.rings_above + at + 1
    size = fabric.size_of(step.ring)
    action = if not step.through.is_empty() {
      "through {step.through.map(other => fabric.label(other)).join(", ")}"
    } else if number == 1 {
      "to start"
    } else {
      "to start a separate part"
    }

    padded = "{number}".pad_start(number_width)
    add("{padded}. {fabric.label(step.ring)} ({size.name.text}) {action}\n")
  }
}

fn write_map<E>(section: Section, add: fn([u8]) fails E) {
  add("\nMap\n")
  grid = section.whole.fabric.grid
  rows = section.rows
  number_width = "{rows.last}".size
  for row in rows.first - 1..rows.last {
    var line = "{row + 1}".pad_start(number_width)
    line.push(' ')
    for column in 0..grid.width {
      line.push(mark(section.whole.fill(row * grid.width + column)))
    }

    line.push('\n')
    add(line)
  }
}

table mark(fill: Fill) -> u8 {
  :whole    => '#'
  :partial  => '+'
  :left_out => 'x'
  :empty    => '.'
}
