// maille CHART [--piece NAME] [--width N] [--height N] [--rows N-M] [--map]
import cli
import io
import system
import ./chart { Chart, Piece, Repeats }
import ./instructions { Refusal }
import ./layout
import ./mistakes { Mistake, Span, Warning }
import ./parse
import ./report
import ./section { PastLastRow, Rows, Section }
import ./words

// Checks a chart of a chainmaille weave, and prints its ring totals and assembly list.
data Options {
  chart: cli.FileOrDash,  // the chart, or - for standard input
  width: Repeats?,        // how many times to repeat what the piece marks *width
  height: Repeats?,       // how many times to repeat what the piece marks *height
  piece: Text?,           // which of the chart's pieces to make, if not the first
  rows: Rows?,            // which rows to print, such as 11-20 or 11, if not all
  map: Bool,              // print a map of the piece's cells in place of the assembly list
}

Options is cli.Cli {
  chart as "CHART",
  width as "--width N",
  height as "--height N",
  piece as "--piece NAME",
  rows as "--rows N-M"
}

const refused: u8 = 1
const bad_command: u8 = 2
const output_lost: u8 = 3

data UnknownPiece { message: Text }

fn choose_piece(chart: Chart, name: Text?) -> read Piece {
  wanted = name else return chart.pieces[0]
  key = words.as_name(wanted)
  if chart.pieces.first_where(piece => piece.name.text == key) is some(piece) { return piece }
  names = chart.pieces.map(piece => piece.name.text).join(", ")
  fail UnknownPiece { message: "the chart has no piece named `{wanted}`, only: {names}" }
}

fn convert(file_name: Str, lines: [Str], options: Options) {
  chart = parse.parse(lines)
  if chart.pieces.is_empty() {
    at = Span { line: lines.size - 1, start: 0, end: 0 }
    fail Mistake { at, message: "the chart has no `piece` to make" }
  }

  piece = choose_piece(chart, options.piece)
  choice = layout.Choice { width: options.width, height: options.height }
  view: report.View = if options.map { :map } else { :assembly }

  // The rows may still refuse the run, so the warnings wait for them.
  wanted = Section(instructions.work_out(chart, piece, choice), options.rows)
  for warning in wanted.whole.warnings { io.print_error(warning.render(file_name, lines)) }
  io.with_stdout(add => report.write(wanted, view, add))
}

fn refuse(found: [Mistake], file_name: Str, lines: [Str]) -> u8 {
  for mistake in found { io.print_error(mistake.render(file_name, lines)) }
  refused
}

fn give_up(exit_code: u8, message: Str) -> u8 {
  io.report(exit_code, "maille: {system.unquoted_line(message)}")
}

fn main() -> u8 {
  options = cli.read<Options>("maille") catch e { return cli.report(e) }
  bytes = io.reader_or_stdin(options.chart.path()).read_all() catch e {
    return give_up(bad_command, "{e}")
  }

  // Bytes that aren't UTF-8 do no harm in a comment, and the parser points at them anywhere else.
  text = bytes.utf8_lossy()
  lines = parse.split_lines(text)
  file_name = if options.chart.file() is some(file) { file.text() } else { "<stdin>" }
  convert(file_name, lines, options) catch e {
    return match e {
      Mistake(mistake) => refuse([mistake], file_name, lines)
      Refusal(refusal) => refuse(refusal.mistakes, file_name, lines)
      UnknownPiece(unknown) => give_up(bad_command, unknown.message)
      PastLastRow(past) => give_up(
        bad_command,
        "--rows goes past the end of this piece, which has {past.height.with_noun("row")}",
      )
      io.Error(reason) => give_up(output_lost, "the output is incomplete: {reason}")
    }
  }

  0
}
