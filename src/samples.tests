// Helpers for the tests of several modules.
import ./fabric { Fabric }
import ./layout
import ./mistakes { Mistake }
import ./parse

// Lays out a chart's first piece. The chart has a semicolon for each line break, and starts on
// line 6, after the sizes s, which holds 4 rings, and tiny, which holds 2.
pub fn fabric_of(rest: Str) -> Fabric {
  text = "ratio 2 holds 2;ratio 3 holds 4;size s wire 1 inner 3;size tiny wire 1 inner 2.9;;{rest}"
  chart = parse.parse(text.split(';').list())
  Fabric(chart, layout.lay_out(chart, chart.pieces[0], layout.Choice {}))
}

// Gives each mistake's line and message.
pub fn summaries(found: [Mistake]) -> List<Text> {
  found.map(mistake => "{mistake.at.line + 1}: {mistake.message}")
}
