// Mistakes in a chart, and the messages that point at them.
import printf
import unicode

// A stretch of one line. `line` counts from 0, and `start` and `end` are bytes within it.
pub data Span { line: Size, start: Size, end: Size } where start <= end

// Points at another place that helps to explain a mistake.
pub data Note { at: Span, message: Text }

pub data Mistake { at: Span, message: Text, notes: List<Note> = [] }

// Something that the author may have meant, and so doesn't stop the instructions.
pub data Warning { at: Span, message: Text }

// How much of a long line is quoted on each side of the place.
const context_bytes = 100

// `lines` are those of the chart, which have to include the lines that the mistake names.
pub fn Mistake.render(self, file_name: Str, lines: [Str]) -> Text {
  var parts: List<Text> = [point_at(file_name, lines, @at, "error: {@message}")]
  for note in @notes {
    parts.push(point_at(file_name, lines, note.at, "note: {note.message}"))
  }

  parts.join("\n")
}

pub fn Warning.render(self, file_name: Str, lines: [Str]) -> Text {
  point_at(file_name, lines, @at, "warning: {@message}")
}

fn point_at(file_name: Str, lines: [Str], at: Span, message: Str) -> Text {
  line = lines[at.line]
  before = line[..at.start]
  after = line[at.end..]
  left = printable(
    if before.size > context_bytes { "...{before.last_bytes(context_bytes)}" } else { "{before}" }
  )
  right = printable(
    if after.size > context_bytes { "{after.first_bytes(context_bytes)}..." } else { "{after}" }
  )
  marked = printable(line[at.start..at.end])

  number = "{at.line + 1}"
  indent = " ".repeat(unicode.display_width(left))
  carets = "^".repeat(max(unicode.display_width(marked), 1))
  heading = printable("{file_name}:{number}:{before.char_count() + 1}: {message}")
  "{heading}\n  {number} | {left}{marked}{right}\n  {" ".repeat(number.size)} | {indent}{carets}"
}

// Tabs become spaces, so that the carets line up whatever the terminal's tab stops are.
fn printable(text: Str) -> Text { printf.replace_control_chars(text.replace("\t", "  ")) }
