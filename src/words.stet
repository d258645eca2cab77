// Reads one line of a chart a word at a time. Whitespace separates words, `:` and `*` are words by
// themselves, and `#` starts a comment.
import unicode
import ./fit { Measure }
import ./mistakes { Mistake, Span }

pub data Word { text: Text, at: Span }

pub type Line {
  words: List<Word>,
  next: Size = 0,
  end: Span,  // Just after the last word, where a missing one would go.
}

pub fn Line.new(line: Size, text: Str) -> Line {
  (code, _) = text.cut('#')
  var words = List<Word>(), is_in_word = false
  for (start, c) in unicode.char_indices(code) {
    end = start + c.utf8_size()
    is_mark = c is ':' | '*'
    if c.is_space() {
      is_in_word = false
    } else if is_in_word and not is_mark and edit words.last() is some(word) {
      word.text.push_char(c)
      word.at = Span { ..word.at, end }
    } else {
      words.push(Word { text: "{c}", at: Span { line, start, end } })
      is_in_word = not is_mark
    }
  }

  end = words.last()?.at.end else 0
  Line { words, end: Span { line, start: end, end } }
}

pub fn Line.is_done(self) -> Bool { @next >= @words.size }

pub fn Line.is_at(self, text: Str) -> Bool { @words.get(@next) is some(word) and word.text == text }

// Takes the next word if it's `text`.
pub fn Line.eat(edit self, text: Str) -> Bool {
  if not @is_at(text) { return false }
  @next += 1
  true
}

// `wanted` describes the word for the message, here and below, as in "a ring's name".
pub fn Line.word(edit self, wanted: Str) -> Word {
  word = @words.get(@next) else fail @unexpected(wanted)
  @next += 1
  word
}

pub fn Line.keyword(edit self, text: Str) {
  if not @eat(text) { fail @unexpected("`{text}`") }
}

pub fn Line.finish(self) {
  if not @is_done() { fail @unexpected("the end of the line") }
}

pub fn Line.name(edit self, wanted: Str) -> Word {
  word = @word(wanted)
  Word { ..word, text: as_name(word.text) else fail word.is_not(wanted) }
}

pub fn Line.measure(edit self, wanted: Str) -> Measure {
  word = @word(wanted)
  if Measure.read(word.text) is some(measure) and measure > 0 { return measure }
  fail word.is_not("{wanted}, as a number above 0 with up to six decimal places")
}

fn Line.unexpected(self, wanted: Str) -> Mistake {
  word = @words.get(@next) else return Mistake { at: @end, message: "expected {wanted}" }
  word.is_not(wanted)
}

pub fn Word.is_not(self, wanted: Str) -> Mistake {
  Mistake { at: @at, message: "expected {wanted}, but found `{@text}`" }
}

pub fn Word.whole_number(self) -> Size? { Size.of(try @text.parse_digits(10)) }

// Returns none unless the text is a name. A letter such as é can be saved as one character or as
// two, so names are only compared in the form that this returns.
pub fn as_name(text: Str) -> Text? {
  if is_name(text) { unicode.nfc(text) } else { none }
}

// A name is a letter, and then any letters, digits, hyphens and underscores.
fn is_name(text: Str) -> Bool {
  chars = text.char_list()
  chars.first() is some(first) and unicode.is_letter(first) and chars.all(continues_name)
}

// Accents and vowel signs are marks, which Unicode doesn't count as letters.
fn continues_name(c: Char) -> Bool {
  unicode.is_letter(c)
    or unicode.category(c) is :nonspacing_mark | :spacing_mark
    or unicode.is_digit(c)
    or c is '-' | '_'
}
