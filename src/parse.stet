// Turns a chart's text into a Chart, and fails with its first Mistake. README.md has the notation.
import ./chart { Chart, RingSize }
import ./fit
import ./mistakes { Mistake, Note }
import ./words { Line, Word }

// The names of one kind of thing, each with its position among the things of that kind.
type Names { kind: Text, known: Map<Text, (Size, Word)> = Map() }

fn Names.define(edit self, name: Word) {
  if @known.get(name.text) is some((_, first)) {
    fail Mistake {
      at: name.at,
      message: "there's already a {@kind} named `{name.text}`",
      notes: [Note { at: first.at, message: "it's defined here" }],
    }
  }

  @known[name.text] = (@known.size, name)
}

type Parser { chart: Chart = Chart {}, sizes: Names = Names { kind: "size" } }

pub fn parse(lines: [Str]) -> Chart {
  var parser = Parser {}
  for number, text in lines {
    var line = Line(number, text)
    if line.is_done() { continue }
    parser.statement(edit line)
    line.finish()
  }

  check_fit_table(parser.chart)
  take parser.chart
}

fn Parser.statement(edit self, edit line: Line) {
  wanted = "`ratio` or `size`"
  keyword = line.word(wanted)
  match keyword.text {
    "ratio" => @fit_row(edit line, keyword)
    "size" => @ring_size(edit line)
    else => fail keyword.is_not(wanted)
  }
}

// ratio 3.5 holds 4
fn Parser.fit_row(edit self, edit line: Line, keyword: Word) {
  ratio = line.measure("an aspect ratio")
  line.keyword("holds")
  wanted = "how many rings fit, as a whole number"
  count = line.word(wanted)
  holds = count.whole_number() else fail count.is_not(wanted)
  @chart.fit_table.push(fit.Row { ratio, holds })
  @chart.fit_places.push(mistakes.Span { ..keyword.at, end: count.at.end })
}

// size steel wire 1.2 inner 4.8
fn Parser.ring_size(edit self, edit line: Line) {
  name = line.name("a name for the size")
  @sizes.define(name)
  line.keyword("wire")
  wire = line.measure("the wire's thickness")
  line.keyword("inner")
  inner = line.measure("the inner diameter")
  @chart.sizes.push(RingSize { name, dimensions: fit.Dimensions { wire, inner } })
}

// A ring between two rows gets the lower one, which is only safe if the counts never fall.
fn check_fit_table(chart: Chart) {
  rows = chart.fit_table
  rising = List.filled_by(rows.size, at => at).sorted_by(at => rows[at].ratio.units)
  for step in 1..rising.size {
    (lower, higher) = (rising[step - 1], rising[step])
    message = if rows[lower].ratio == rows[higher].ratio {
      "the table already has this ratio"
    } else if rows[lower].holds > rows[higher].holds {
      "this ratio holds fewer rings than a lower one"
    } else {
      continue
    }

    other = Note { at: chart.fit_places[lower], message: "this is the other row" }
    fail Mistake { at: chart.fit_places[higher], message, notes: [other] }
  }

  for size in chart.sizes {
    if fit.find_row(rows, size.dimensions) is not none { continue }
    fail Mistake {
      at: size.name.at,
      message: "`{size.name.text}` has an aspect ratio of {size.dimensions.ratio_text()}, and no "
        + "`ratio` line is that low",
    }
  }
}
