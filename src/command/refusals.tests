// Which of a chart's mistakes are reported, and in what order.
import server/scenarios { CommandResult, run_command }
import ../main { with_tool }
import ../model
import ./charts { chains }

test "a piece with mistakes gets them all in the chart's order, and no list" with scenarios {
  stderr = """
    <stdin>:4:8: error: r1c2.a is overfull: it holds 1 ring, but is linked with 2: r1c1.a, r1c3.a
      4 |   ring a: thin
        |        ^
    <stdin>:1:1: note: `thin` has an aspect ratio of 2.00, so this row applies
      1 | ratio 2 holds 1
        | ^^^^^^^^^^^^^^^
    <stdin>:5:11: error: r1c3.a links east to `a`, but r1c4 has no ring of that name
      5 |   link a: east.a
        |           ^^^^^^
    <stdin>:7:6: note: r1c4 is a copy of this tile
      7 | tile u
        |      ^

    """
  with_tool(() => {
    expect run_command("- --piece broken --width 3", input: chains)
      == CommandResult { exit_code: 1, stderr }
  })
}

test "mistakes on one line come from left to right, whichever is found first" with scenarios {
  chart = "ratio 2 holds 1\nsize s wire 1 inner 2\ntile t\nring a: s\nlink a: west.x east.y\nend\n"
    + "piece p\nrow t*2\nend"
  with_tool(() => {
    complaints = model.complaints_in(run_command("-", input: chart).stderr)
    expect complaints.map(complaint => complaint.at) == ["5:9", "5:16"]
  })
}

test "a missing piece is pointed at where the chart ends" with scenarios {
  with_tool(() => {
    expect run_command("-", input: "ratio 2 holds 1\n# the end\n").stderr
      .starts_with("<stdin>:2:1: error: the chart has no `piece` to make")
  })
}

test "an empty chart" with scenarios {
  stderr = "<stdin>:1:1: error: the chart has no `piece` to make\n  1 | \n    | ^\n"
  with_tool(() => {
    expect run_command("-", input: "") == CommandResult { exit_code: 1, stderr }
  })
}

test "a ring that needs more than its size holds comes before a missing width" with scenarios {
  chart = """
    size steel wire 1 inner 3.5
    tile unit
      ring a: steel needs 3
      link a: east.a
    end
    piece chain
      row unit*width
    end
    ratio 4 holds 4
    ratio 2.5 holds 2
    """
  stderr = """
    <stdin>:3:23: error: `a` needs 3 links, but a ring of `steel` only holds 2 rings
      3 |   ring a: steel needs 3
        |                       ^
    <stdin>:10:1: note: `steel` has an aspect ratio of 3.50, so this row applies
      10 | ratio 2.5 holds 2
         | ^^^^^^^^^^^^^^^^^

    """
  with_tool(() => {
    expect run_command("-", input: chart) == CommandResult { exit_code: 1, stderr }
  })
}

test "a tube that's too narrow is refused, with a note at the other link" with scenarios {
  chart = """
    ratio 2.5 holds 2
    size steel wire 1 inner 3.5
    tile unit
      ring a: steel
      link a: east.a
    end
    piece loop
      row unit*width
      join east west
    end
    """
  stderr = """
    <stdin>:5:11: error: the tube is too narrow: r1c2.a would go through r1c1.a twice
      5 |   link a: east.a
        |           ^^^^^^
    <stdin>:5:11: note: this links them the other way around the tube
      5 |   link a: east.a
        |           ^^^^^^

    """
  with_tool(() => {
    expect run_command("- --width 2", input: chart) == CommandResult { exit_code: 1, stderr }
  })
}
