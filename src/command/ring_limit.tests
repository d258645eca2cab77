// The limit of 5,000,000 rings. The scripts in test/ run pieces that are just at it.
import server/scenarios { CommandResult, run_command }
import ../main { is_refused, with_tool }
import ../model
import ../random_charts { random_sample }
import ./charts { clasped_chain, earring }

test "a slip in the size is refused, and doesn't use up the memory" with scenarios {
  with_tool(() => {
    expect is_refused(run_command("european --width 16777216 --height 16777216"), "5,000,000")
  })
}

const nested_chain = """
  ratio 2.5 holds 2
  size steel wire 1 inner 4
  tile unit
    ring a b c: steel
    link b: a c
    link c: east.a
  end
  tile run
    row unit*47
  end
  piece chain
    row run*width
  end
  """

test "one ring over the limit is refused, counting those in nested tiles" with scenarios {
  stderr = """
    <stdin>:11:7: error: this piece would have 5,000,001 rings, and the limit is 5,000,000
      11 | piece chain
         |       ^^^^^

    """
  with_tool(() => {
    expect run_command("- --width 35461", input: nested_chain)
      == CommandResult { exit_code: 1, stderr }
  })
}

test "the limit counts empty cells, and rings that would be left out" with scenarios {
  chart = earring.replace("piece earring", "piece sparse\nrow pair .*width\nend\npiece earring")
  with_tool(() => {
    expect is_refused(
      run_command("- --width 4999999", input: chart),
      "5,000,001 rings, counting each empty cell as one, and the limit is 5,000,000",
    )
    expect is_refused(
      run_command("-", input: clasped_chain("clasp unit*5000000")),
      "5,000,001 rings, and the limit is 5,000,000",
    )
  })
}

// Repeats each row of a random piece until it has too many rings, whatever else is wrong with it.
test "too many rings come after a piece's shape, and before its other mistakes" (seed: u64)
    with scenarios {
  sample = random_sample(seed, is_shaped: each(false, true), wire: :mixed)
  counting = if model.has_empty_cells(sample) { ", counting each empty cell as one" } else { "" }
  load = model.load_of(sample)
  scale = 5_000_000 / (load else 1) + 1
  with_tool(() => {
    ran = run_command("- --piece tall", input: sample.with_tall_piece(scale))
    if load is some(count) {
      heading = "<stdin>:{sample.lines.size + 1}:7: error: this piece would have "
        + "{(count * scale).with_commas()} rings{counting}, and the limit is 5,000,000\n"
      expect is_refused(ran, heading) and ran.stderr.lines().size == 3
    } else {
      expect is_refused(ran, "doesn't line up")
    }
  })
}
