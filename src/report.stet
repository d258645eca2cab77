// Writes a piece's instructions as text.
import unicode
import ./assembly
import ./chart { Seams }
import ./instructions { Fill, Instructions }

// What comes after the totals.
pub type View = assembly | map

// Passes the text to `add` a part at a time, since a large piece has millions of lines.
pub fn write<E>(made: Instructions, view: View, add: fn([u8]) fails E) {
  add(heading(made))
  add("\nRing totals\n")
  add(totals_table(made))
  match view {
    :assembly => write_steps(made, add)
    :map => write_map(made, add)
  }
}

fn heading(made: Instructions) -> Text {
  grid = made.fabric.grid
  link_count = made.steps.sum(step => Int(step.through.size))
  parts = assembly.part_count(made.steps)
  in_parts = if parts > 1 { ", in {parts.with_commas()} separate parts" } else { "" }
  left_out = made.left_out_count()
  trimmed = if left_out > 0 {
    "{left_out.with_noun("ring")} left out for too few links\n"
  } else {
    ""
  }

  "{made.name}: {grid.height.with_noun("row")} by {grid.width.with_noun("column")}, {shape(grid.seams)}\n"
    + "{made.steps.size.with_noun("ring")} and {link_count.with_noun("link")}{in_parts}\n"
    + trimmed
}

fn shape(seams: Seams) -> Str {
  match (seams.east_west, seams.north_south) {
    (false, false) => "flat"
    (true, false) => "joined east to west"
    (false, true) => "joined north to south"
    (true, true) => "joined east to west and north to south"
  }
}

fn totals_table(made: Instructions) -> Text {
  var rows: List<List<Text>> = [["size", "wire", "inner", "ratio", "rings"]]
  for at, total in made.totals() {
    if total == 0 { continue }
    size = made.fabric.chart.sizes[at]
    rows.push([
      size.name.text,
      size.dimensions.wire.short_text(),
      size.dimensions.inner.short_text(),
      size.dimensions.ratio_text(),
      total.with_commas(),
    ])
  }

  unicode.format_table(rows, [:left, :right, :right, :right, :right])
}

fn write_steps<E>(made: Instructions, add: fn([u8]) fails E) {
  add("\nAssembly\n")
  fabric = made.fabric
  number_width = "{made.steps.size}".size
  for at, step in made.steps {
    size = fabric.chart.sizes[fabric.ring(step.ring).size]
    action = if not step.through.is_empty() {
      "through {step.through.map(other => fabric.label(other)).join(", ")}"
    } else if at == 0 {
      "to start"
    } else {
      "to start a separate part"
    }

    number = "{at + 1}".pad_start(number_width)
    add("{number}. {fabric.label(step.ring)} ({size.name.text}) {action}\n")
  }
}

fn write_map<E>(made: Instructions, add: fn([u8]) fails E) {
  add("\nMap\n")
  grid = made.fabric.grid
  number_width = "{grid.height}".size
  for row in 0..grid.height {
    var marks = ""
    for column in 0..grid.width { marks.add(mark(made.fill(row * grid.width + column))) }
    add("{"{row + 1}".pad_start(number_width)} {marks}\n")
  }
}

table mark(fill: Fill) -> Str {
  :whole    => "#"
  :partial  => "+"
  :left_out => "x"
  :empty    => "."
}
