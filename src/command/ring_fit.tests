// Rings that are overfull, or too tight for the wire that goes through them.
import server/scenarios { CommandResult, run_command }
import ../main { is_refused, with_tool }
import ./charts { japanese }

test "a small ring can't go around two large ones that are too thick for it" with scenarios {
  chart = japanese.replace("wire 1.2 inner 6.0", "wire 1.6 inner 8.0")
  with_tool(() => {
    expect is_refused(run_command("- --width 1 --height 1", input: chart), "too tight")
  })
}

const lopsided_pair = """
  ratio 2.5 holds 2
  size big wire 3 inner 12
  size tiny wire 0.5 inner 1.5
  tile pair
    ring a: big
    ring b: tiny
    link a: b
  end
  piece sample
    row pair
  end
  """

test "one wire can be too thick by itself" with scenarios {
  with_tool(() => {
    expect is_refused(run_command("-", input: lopsided_pair), "too tight")
  })
}

test "a ring that's overfull and too tight gets both messages, each with its note" with scenarios {
  stderr = """
    <stdin>:6:8: error: r1c1.b is overfull: it holds 0 rings, but is linked with 1: r1c1.a
      6 |   ring b: tiny
        |        ^
    <stdin>:12:1: note: `tiny` has an aspect ratio of 3.00, so this row applies
      12 | ratio 3 holds 0
         | ^^^^^^^^^^^^^^^
    <stdin>:6:8: error: r1c1.b is too tight: its inner diameter is 1.5, but it has to go around r1c1.a (wire 3)
      6 |   ring b: tiny
        |        ^
    <stdin>:3:6: note: this is its size. All of a chart's sizes need one unit, so check for a mix of inches and millimeters
      3 | size tiny wire 0.5 inner 1.5
        |      ^^^^

    """
  chart = "{lopsided_pair.replace("ratio 2.5", "ratio 4")}\nratio 3 holds 0"
  with_tool(() => {
    expect run_command("-", input: chart) == CommandResult { exit_code: 1, stderr }
  })
}

const charm = """
  ratio 2.5 holds 4
  size eye wire 1 inner 3.3
  size thin wire 0.8 inner 4
  size mid wire 1.1 inner 5
  size thick wire 2.2 inner 9
  tile charm
    ring eye: eye
    ring a: thin
    ring b: mid
    ring c: thick
    link eye: a b c
  end
  piece sample
    row charm
  end
  """

test "the two thickest wires may fill a ring exactly, and no more" with scenarios {
  stdout = """
    sample: 1 row by 1 column, flat
    4 rings and 3 links

    Ring totals
    size   wire  inner  ratio  rings
    eye       1    3.3   3.30      1
    thin    0.8      4   5.00      1
    mid     1.1      5   4.54      1
    thick   2.2      9   4.09      1

    Assembly
    1. r1c1.eye (eye) to start
    2. r1c1.a (thin) through r1c1.eye
    3. r1c1.b (mid) through r1c1.eye
    4. r1c1.c (thick) through r1c1.eye

    """
  with_tool(() => {
    expect run_command("-", input: charm) == CommandResult { stdout }
    expect is_refused(run_command("-", input: charm.replace("3.3", "3.299999")), "too tight")
  })
}

const mixed_chain = """
  ratio 2.5 holds 2
  size big wire 1.6 inner 8
  size small wire 1 inner 3
  size roomy wire 1 inner 4
  tile hub
    ring a: big
    link a: west.a east.a
  end
  tile narrow
    ring a: small
  end
  tile wide
    ring a: roomy
  end
  piece chain
    row narrow hub wide hub
  end
  piece bangle
    row narrow hub wide hub
    join east west
  end
  piece endless
    row wide*6000000
  end
  """

test "only the wires that the piece has count, from any tile and across seams" with scenarios {
  stdout = """
    chain: 1 row by 4 columns, flat
    4 rings and 3 links

    Ring totals
    size   wire  inner  ratio  rings
    big     1.6      8   5.00      2
    small     1      3   3.00      1
    roomy     1      4   4.00      1

    Assembly
    1. r1c1.a (small) to start
    2. r1c2.a (big) through r1c1.a
    3. r1c3.a (roomy) through r1c2.a
    4. r1c4.a (big) through r1c3.a

    """
  with_tool(() => {
    expect run_command("- --piece chain", input: mixed_chain) == CommandResult { stdout }
    expect is_refused(run_command("- --piece bangle", input: mixed_chain), "too tight")
  })
}

test "links from all four sides count, and an overfull ring is named at its fullest copy"
    with scenarios {
  chart = """
    ratio 2.5 holds 2
    size steel wire 1 inner 3.5
    tile knot
      ring a: steel
      link a: east.a south.a
    end
    piece net
      row*3 knot*3
    end
    """
  stderr = """
    <stdin>:4:8: error: r2c2.a is overfull: it holds 2 rings, but is linked with 4: r1c2.a, r2c1.a, r2c3.a, r3c2.a
      4 |   ring a: steel
        |        ^
    <stdin>:1:1: note: `steel` has an aspect ratio of 3.50, so this row applies
      1 | ratio 2.5 holds 2
        | ^^^^^^^^^^^^^^^^^

    """
  with_tool(() => {
    expect run_command("-", input: chart) == CommandResult { exit_code: 1, stderr }
  })
}
