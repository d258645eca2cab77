// Helpers for the tests of single modules, which write a chart with a semicolon for each line
// break.
import ./chart { Chart }
import ./fabric { Fabric }
import ./layout
import ./mistakes { Mistake }
import ./parse

pub fn lines_of(text: Str) -> List<Str> { text.split(';').list() }

pub fn chart_of(text: Str) -> Chart { parse.parse(lines_of(text)) }

// Returns the first line of the message for a chart that can't be read, or else "accepted".
pub fn complaint(text: Str) -> Text {
  _ = chart_of(text) catch e { return "{e.render("", lines_of(text)).lines()[0][1..]}" }
  "accepted"
}

// Returns the line number and the underlined text of a chart's mistake, and then of its notes.
pub fn underlined(text: Str) -> List<Text> {
  lines = lines_of(text)
  _ = chart_of(text) catch e {
    places = [e.at] + e.notes.map(note => note.at)
    return places.map(at => "{at.line + 1}: {lines[at.line][at.start..at.end]}")
  }

  []
}

// These are lines 1 to 5. The size s holds 4 rings, and tiny holds 2.
const two_sizes =
  "ratio 2 holds 2;ratio 3 holds 4;size s wire 1 inner 3;size tiny wire 1 inner 2.9;;"

// Lays out the first piece of a chart that has `two_sizes`, and then `rest` from line 6.
pub fn fabric_of(rest: Str) -> Fabric {
  chart = chart_of("{two_sizes}{rest}")
  Fabric(chart, layout.lay_out(chart, chart.pieces[0], layout.Choice {}))
}

// Gives each mistake's line and message.
pub fn summaries(found: [Mistake]) -> List<Text> {
  found.map(mistake => "{mistake.at.line + 1}: {mistake.message}")
}
