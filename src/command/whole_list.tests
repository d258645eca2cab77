// The heading, the totals and the list of a whole piece.
import server/scenarios { CommandResult, run_command }
import ../main { counts, with_tool }
import ./charts { bracelet, chains, japanese, small_sheet }

test "a sheet of European 4-in-1" with scenarios {
  with_tool(() => {
    expect run_command("european --width 2 --height 2") == CommandResult { stdout: small_sheet }
  })
}

test "a sleeve's last column goes through its first" with scenarios {
  with_tool(() => {
    lines =
      run_command("european --piece sleeve --width 3 --height 1").stdout.lines().map(it => "{it}")
    expect lines[..2] == ["sleeve: 1 row by 3 columns, joined east to west", "6 rings and 6 links"]
    expect lines.last() == "6. r1c3.b (steel) through r1c1.a, r1c3.a"
    expect run_command("european --piece sleeve --width 1 --height 1").exit_code == 1
  })
}

test "the first piece is made, and it says so if that falls apart" with scenarios {
  with_tool(() => {
    expect run_command("-", input: chains).stdout == """
      apart: 1 row by 3 columns, flat
      3 rings and 1 link, in 2 separate parts

      Ring totals
      size  wire  inner  ratio  rings
      thin     1      2   2.00      3

      Assembly
      1. r1c1.b (thin) to start
      2. r1c2.a (thin) to start a separate part
      3. r1c3.a (thin) through r1c2.a

      """
  })
}

test "the examples have the rings and links that a count by hand gives" with scenarios {
  with_tool(() => {
    expect counts("--width 10", bracelet) == "44 rings and 84 links"
    expect counts("--piece bangle --width 10", bracelet) == "40 rings and 80 links"
    expect counts("--width 2 --height 2", japanese) == "40 rings and 48 links"
    expect counts("--width 5 --height 5", japanese) == "280 rings and 360 links"
    expect counts("--piece cuff", japanese) == "408 rings and 528 links"

    ragged = japanese.replace(" needs 2", "")
    expect counts("--width 2 --height 2", ragged) == "48 rings and 56 links"
    expect counts("--width 5 --height 5", ragged) == "300 rings and 380 links"
    expect counts("--piece cuff", ragged) == "432 rings and 552 links"
  })
}

test "two strands through the same cells are woven one after the other" with scenarios {
  chart = """
    ratio 2.5 holds 2
    size steel wire 1 inner 3.5
    tile twin
      ring a b: steel
      link a: east.a
      link b: east.b
    end
    piece strands
      row twin*3
    end
    """
  stdout = """
    strands: 1 row by 3 columns, flat
    6 rings and 4 links, in 2 separate parts

    Ring totals
    size   wire  inner  ratio  rings
    steel     1    3.5   3.50      6

    Assembly
    1. r1c1.a (steel) to start
    2. r1c2.a (steel) through r1c1.a
    3. r1c3.a (steel) through r1c2.a
    4. r1c1.b (steel) to start a separate part
    5. r1c2.b (steel) through r1c1.b
    6. r1c3.b (steel) through r1c2.b

    """
  with_tool(() => {
    expect run_command("-", input: chart) == CommandResult { stdout }
  })
}

test "the totals skip a size that isn't used, and round each ratio down" with scenarios {
  chart = """
    size eye wire 1.1 inner 3.3
    size spare wire 1 inner 5
    size petal wire 1 inner 2.999
    tile flower
      ring hub: eye
      ring a b c d: petal
      link a b c d: hub
    end
    piece charm
      row flower
    end
    ratio 3 holds 4
    ratio 2 holds 1
    """
  stdout = """
    charm: 1 row by 1 column, flat
    5 rings and 4 links

    Ring totals
    size   wire  inner  ratio  rings
    eye     1.1    3.3   3.00      1
    petal     1  2.999   2.99      4

    Assembly
    1. r1c1.hub (eye) to start
    2. r1c1.a (petal) through r1c1.hub
    3. r1c1.b (petal) through r1c1.hub
    4. r1c1.c (petal) through r1c1.hub
    5. r1c1.d (petal) through r1c1.hub

    """
  with_tool(() => {
    expect run_command("-", input: chart) == CommandResult { stdout }
  })
}
