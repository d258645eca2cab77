// Warnings of links that are never made.
import server/scenarios { CommandResult, run_command }
import ../main { with_tool }
import ./charts { bracelet, european }

test "a link that points out of a chain gets one warning, and the list is still printed"
    with scenarios {
  chart = bracelet.replace("g2: east.s1 east.s2", "g2: east.s1 southeast.s2")
  stderr = """
    <stdin>:18:23: warning: this link is never made, since every copy of it crosses the outer border
      18 |   link g1 g2: east.s1 southeast.s2
         |                       ^^^^^^^^^^^^

    """
  stdout = """
    bracelet: 1 row by 4 columns, flat
    12 rings and 16 links

    Ring totals
    size    wire  inner  ratio  rings
    silver     1    3.5   3.50      6
    gold       1    3.5   3.50      4
    loop     1.2      5   4.16      2

    Assembly
     1. r1c1.a (loop) to start
     2. r1c2.s1 (silver) through r1c1.a
     3. r1c2.s2 (silver) through r1c1.a
     4. r1c2.g1 (gold) through r1c2.s1, r1c2.s2
     5. r1c2.g2 (gold) through r1c2.s1, r1c2.s2
     6. r1c3.s1 (silver) through r1c2.g1, r1c2.g2
     7. r1c3.g1 (gold) through r1c3.s1
     8. r1c3.s2 (silver) through r1c3.g1
     9. r1c3.g2 (gold) through r1c3.s1, r1c3.s2
    10. r1c4.s1 (silver) through r1c3.g1, r1c3.g2
    11. r1c4.a (loop) through r1c4.s1
    12. r1c4.s2 (silver) through r1c4.a

    """
  with_tool(() => {
    expect run_command("- --width 2", input: chart) == CommandResult { stdout, stderr }
    expect run_command("- --width 2", input: bracelet).stderr == ""
  })
}

test "each word of a link line gets its own warning, from left to right" with scenarios {
  chart = european.replace("south.a ", "south.aa ")
  stderr = """
    <stdin>:9:20: warning: this link is never made, since every copy of it crosses the outer border
      9 |   link b: a east.a south.aa southeast.a
        |                    ^^^^^^^^
    <stdin>:9:29: warning: this link is never made, since every copy of it crosses the outer border
      9 |   link b: a east.a south.aa southeast.a
        |                             ^^^^^^^^^^^

    """
  stdout = """
    sheet: 1 row by 2 columns, flat
    4 rings and 3 links

    Ring totals
    size   wire  inner  ratio  rings
    steel   1.2    4.8   4.00      4

    Assembly
    1. r1c1.a (steel) to start
    2. r1c1.b (steel) through r1c1.a
    3. r1c2.a (steel) through r1c1.b
    4. r1c2.b (steel) through r1c2.a

    """
  with_tool(() => {
    expect run_command("- --width 2 --height 1", input: chart) == CommandResult { stdout, stderr }
  })
}

const pendant = """
  ratio 2.5 holds 3
  size steel wire 1 inner 3.5
  tile unit
    ring a: steel
    link a: east.a
  end
  tile drop
    ring a: steel
    link a: north.a south.a
  end
  piece pendant
    row unit*3
    row . drop .
    row .*3
  end
  """

test "warnings are for the whole piece, whichever rows are shown, unless those are refused"
    with scenarios {
  stderr = """
    <stdin>:9:19: warning: this link is never made, since every copy of it points into an empty cell
      9 |   link a: north.a south.a
        |                   ^^^^^^^

    """
  stdout = """
    pendant: 3 rows by 3 columns, flat
    4 rings and 3 links
    row 1: 3 rings

    Ring totals
    size   wire  inner  ratio  rings
    steel     1    3.5   3.50      3

    Map
    1 ###

    """
  with_tool(() => {
    expect run_command("- --rows 1 --map", input: pendant) == CommandResult { stdout, stderr }
    expect run_command("- --rows 4", input: pendant) == CommandResult {
      exit_code: 2,
      stderr: "maille: --rows goes past the end of this piece, which has 3 rows\n",
    }
  })
}

test "an empty cell in a nested tile counts in a warning's reason, and shows on the map"
    with scenarios {
  chart = """
    ratio 2.5 holds 2
    size steel wire 1 inner 3.5
    tile unit
      ring a: steel
      link a: east.a
    end
    tile spaced
      row unit .
    end
    piece dots
      row spaced unit
    end
    """
  stdout = """
    dots: 1 row by 3 columns, flat
    2 rings and 0 links, in 2 separate parts

    Ring totals
    size   wire  inner  ratio  rings
    steel     1    3.5   3.50      2

    Map
    1 #.#

    """
  stderr = """
    <stdin>:5:11: warning: this link is never made, since every copy of it crosses the outer border or points into an empty cell
      5 |   link a: east.a
        |           ^^^^^^

    """
  with_tool(() => {
    expect run_command("- --map", input: chart) == CommandResult { stdout, stderr }
  })
}
