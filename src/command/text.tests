// How a chart is saved: its encoding, its line ends, and names in any script.
import random
import unicode
import server/scenarios { CommandResult, run_command }
import ../main { with_tool }
import ../random_charts { random_sample }
import ./against_model { compare_with_model }
import ./charts { european, small_sheet }

test "a chart may come from standard input, saved by a Windows editor" with scenarios {
  chart = concat(["\u{feff}", european.replace("\n", "\r\n"), "# caf", [0xe9]])
  with_tool(() => {
    expect run_command("- --width 2 --height 2", input: chart)
      == CommandResult { stdout: small_sheet }
  })
}

test "a link after a comment and a lone CR isn't dropped" with scenarios {
  chart = european.replace("steel\n  link", "steel # a pair\r  link")
  stderr = """
    <stdin>:8:27: error: only some editors end a line here, so make this an LF or a CR LF
      8 |   ring a b: steel # a pair\u{fffd}  link b: a east.a south.a southeast.a
        |                           ^

    """
  with_tool(() => {
    expect run_command("- --width 2 --height 2", input: chart)
      == CommandResult { exit_code: 1, stderr }
  })
}

// Besides LF and CR LF, these are all that Unicode says end a line (UAX #14).
const other_line_ends: List<Text> = ["\u{b}", "\u{c}", "\r", "\u{85}", "\u{2028}", "\u{2029}"]

const comments: List<Text> = ["", "", " ", "#", " # link a: b", "\t# größe # end "]

test "every line that the author sees is read, or the chart is refused" (seed: u64) with scenarios {
  sample = random_sample(seed)
  var rng = random.new(seed)
  lines = sample.lines.map(line => "{line}{comments[rng.below(comments.size)]}")
  other_end = other_line_ends[rng.below(other_line_ends.size)]

  // Just before an LF, another line end can only add a blank line.
  ends: List<Text> = ["\n", "\r\n", "{other_end}\n", "{other_end}\r\n"]
  saved = lines.map(line => "{line}{ends[rng.below(ends.size)]}")

  odd = rng.below(lines.size - 1)
  mixed = "{saved[..odd].join("")}{lines[odd]}{other_end}{saved[odd + 1..].join("")}"
  with_tool(() => {
    compare_with_model(sample, saved.join(""))

    ran = run_command(sample.arguments(), input: mixed)
    expect ran.exit_code == 1 and ran.stdout == ""
    expect ran.stderr.starts_with(
      "<stdin>:{odd + 1}:{lines[odd].char_count() + 1}: error: only some"
    )
  })
}

test "a ring or a piece is found whether its accent is saved with its letter or after it"
    with scenarios {
  chart = """
    \u{feff}ratio 2.5 holds 2
    size steel wire 1 inner 3.5
    tile unit
      ring é: steel
      link e\u{301}: east.é
    end
    piece one
      row unit
    end
    piece chai\u{302}ne
      row unit*2
    end

    """
  stdout = """
    chaîne: 1 row by 2 columns, flat
    2 rings and 1 link

    Ring totals
    size   wire  inner  ratio  rings
    steel     1    3.5   3.50      2

    Assembly
    1. r1c1.é (steel) to start
    2. r1c2.é (steel) through r1c1.é

    """
  with_tool(() => {
    expect run_command("- --piece chaîne", input: chart.replace("\n", "\r\n"))
      == CommandResult { stdout }
  })
}

// Draws a character of one of Unicode's general categories.
fn random_char(edit rng: random.Rng, category: Str) -> Char {
  ranges = unicode.category_ranges(category) else panic("there's no such category")
  at = 2 * rng.below(ranges.size / 2)
  code = ranges[at] + rng.below(ranges[at + 1] - ranges[at] + 1)
  Char.of(u32(code)) else panic("a category only has characters")
}

// A letter, and then letters, accents, vowel signs and digits, of any scripts.
fn random_name(edit rng: random.Rng) -> Text {
  categories: List<Text> = ["Ll", "Lu", "Lo", "Mn", "Mc", "Nd"]
  var name = "{random_char(edit rng, "L")}"
  for _ in 0..rng.below(5) {
    category = categories[rng.below(categories.size)]
    name.push_char(random_char(edit rng, category))
  }

  name
}

// Each @ is a name. Between them they're in every place where a name is defined or used.
const named_chart = """
  ratio 2 holds 4
  size @ wire 1 inner 2
  tile @
    ring @ b-1: @
    link @: east.@
    link b-1: @
  end
  piece @
    row @*2
  end
  """

test "a name may be in any script, and saved differently each time" (seed: u64) with scenarios {
  var rng = random.new(seed)
  name = "{random_name(edit rng)}{each("", "é", "고")}"  // Few letters have two forms, as these do.
  forms = [name, unicode.nfc(name), unicode.nfd(name)]
  var chart = ""
  for c in named_chart.chars {
    if c == '@' { chart.add(forms[rng.below(3)]) } else { chart.push_char(c) }
  }

  list = """
    1. r1c1.@ (@) to start
    2. r1c1.b-1 (@) through r1c1.@
    3. r1c2.@ (@) through r1c1.@
    4. r1c2.b-1 (@) through r1c2.@

    """
  arguments = "- --piece {forms[rng.below(3)]}"
  with_tool(() => {
    ran = run_command(arguments, input: chart)
    expect ran.stderr == "" and ran.exit_code == 0
    expect ran.stdout.cut_text("Assembly\n").1 == list.replace("@", unicode.nfc(name))
  })
}
