fn shown(line: Str, start: Size, end: Size) -> Text {
  Mistake { at: Span { line: 0, start, end }, message: "bad" }.render("f", [line])
}

test "a mistake and its notes each quote their line" {
  mistake = Mistake {
    at: Span { line: 1, start: 5, end: 8 },
    message: "twice",
    notes: [Note { at: Span { line: 0, start: 5, end: 8 }, message: "first" }],
  }

  expect mistake.render("x.maille", ["ring one", "ring one # again"]) == """
    x.maille:2:6: error: twice
      2 | ring one # again
        |      ^^^
    x.maille:1:6: note: first
      1 | ring one
        |      ^^^
    """
}

test "something that's missing gets one caret" {
  expect shown("tile", 4, 4) == "f:1:5: error: bad\n  1 | tile\n    |     ^"
}

test "carets line up after tabs, accents and wide characters" {
  expect shown("\té輪 x", 7, 8) == "f:1:5: error: bad\n  1 |   é輪 x\n    |       ^"
}

test "a chart can't send control characters to the terminal" {
  expect shown("\u{1b}[2J", 0, 4) == "f:1:1: error: bad\n  1 | \u{fffd}[2J\n    | ^^^^"
}

test "a long line is quoted only around the place" {
  side = "a".repeat(100)
  expect shown("aaa{side}X{side}aaa", 103, 104)
    == "f:1:104: error: bad\n  1 | ...{side}X{side}...\n    | {" ".repeat(103)}^"
}
