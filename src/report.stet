// Writes a piece's instructions as text.
import unicode
import ./assembly { Step }
import ./chart { Chart, Seams }
import ./fabric { Fabric }
import ./instructions { Fill, Instructions }
import ./section { Rows, Section }

// What comes after the totals.
pub type View = assembly | map

// Passes the text to `add` a part at a time, since a large piece has millions of lines.
pub fn write<E>(made: Instructions, view: View, add: fn([u8]) fails E) {
  add(heading(made))
  write_totals(made.fabric.chart, made.totals(), add)
  match view {
    :assembly => {
      add("\nAssembly\n")
      write_steps(made.fabric, made.steps, 0, add)
    }
    :map => write_map(made, Rows { first: 1, last: made.fabric.grid.height }, add)
  }
}

pub fn write_section<E>(section: Section, view: View, add: fn([u8]) fails E) {
  whole = section.whole
  add(heading(whole))
  add("{rows_name(section.rows)}: {section.steps.size.with_noun("ring")}\n")
  write_totals(whole.fabric.chart, section.totals(), add)
  match view {
    :assembly => {
      add("\nAssembly\n")
      if not section.steps.is_empty() and not section.is_in_step() {
        add("The whole list goes in another order, so don't switch lists by step number.\n")
      }

      write_steps(whole.fabric, section.steps, section.rings_above, add)
    }
    :map => write_map(whole, section.rows, add)
  }
}

fn rows_name(rows: Rows) -> Text {
  if rows.first == rows.last { "row {rows.first}" } else { "rows {rows.first} to {rows.last}" }
}

fn heading(made: Instructions) -> Text {
  grid = made.fabric.grid
  link_count = made.steps.sum(step => Int(step.through.size))
  parts = assembly.part_count(made.steps)
  in_parts = if parts > 1 { ", in {parts.with_commas()} separate parts" } else { "" }
  left_out = made.left_out_count()
  trimmed = if left_out > 0 {
    "{left_out.with_noun("ring")} left out for too few links\n"
  } else {
    ""
  }

  "{made.name}: {grid.height.with_noun("row")} by {grid.width.with_noun("column")}, {shape(grid.seams)}\n"
    + "{made.steps.size.with_noun("ring")} and {link_count.with_noun("link")}{in_parts}\n"
    + trimmed
}

fn shape(seams: Seams) -> Str {
  match (seams.east_west, seams.north_south) {
    (false, false) => "flat"
    (true, false) => "joined east to west"
    (false, true) => "joined north to south"
    (true, true) => "joined east to west and north to south"
  }
}

fn write_totals<E>(chart: Chart, totals: [Int], add: fn([u8]) fails E) {
  add("\nRing totals\n")
  var rows: List<List<Text>> = [["size", "wire", "inner", "ratio", "rings"]]
  for at, total in totals {
    if total == 0 { continue }
    size = chart.sizes[at]
    rows.push([
      size.name.text,
      size.dimensions.wire.short_text(),
      size.dimensions.inner.short_text(),
      size.dimensions.ratio_text(),
      total.with_commas(),
    ])
  }

  add(unicode.format_table(rows, [:left, :right, :right, :right, :right]))
}

fn write_steps<E>(fabric: Fabric, steps: [Step], rings_above: Size, add: fn([u8]) fails E) {
  number_width = "{rings_above + steps.size}".size
  for at, step in steps {
    number = rings_above + at + 1
    size = fabric.chart.sizes[fabric.ring(step.ring).size]
    action = if not step.through.is_empty() {
      "through {step.through.map(other => fabric.label(other)).join(", ")}"
    } else if number == 1 {
      "to start"
    } else {
      "to start a separate part"
    }

    padded = "{number}".pad_start(number_width)
    add("{padded}. {fabric.label(step.ring)} ({size.name.text}) {action}\n")
  }
}

fn write_map<E>(made: Instructions, rows: Rows, add: fn([u8]) fails E) {
  add("\nMap\n")
  grid = made.fabric.grid
  number_width = "{rows.last}".size
  for row in rows.first - 1..rows.last {
    var marks = ""
    for column in 0..grid.width { marks.add(mark(made.fill(row * grid.width + column))) }
    add("{"{row + 1}".pad_start(number_width)} {marks}\n")
  }
}

table mark(fill: Fill) -> Str {
  :whole    => "#"
  :partial  => "+"
  :left_out => "x"
  :empty    => "."
}
