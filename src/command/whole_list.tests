// The heading, the totals and the list of a whole piece.
import server/scenarios { CommandResult, run_command }
import ../main { counts, with_tool }
import ./charts { bracelet, chains, japanese, small_sheet }

test "a sheet of European 4-in-1" with scenarios {
  with_tool(() => {
    expect run_command("european --width 2 --height 2") == CommandResult { stdout: small_sheet }
  })
}

test "a sleeve's last column goes through its first" with scenarios {
  with_tool(() => {
    lines =
      run_command("european --piece sleeve --width 3 --height 1").stdout.lines().map(it => "{it}")
    expect lines[..2] == ["sleeve: 1 row by 3 columns, joined east to west", "6 rings and 6 links"]
    expect lines.last() == "6. r1c3.b (steel) through r1c1.a, r1c3.a"
    expect run_command("european --piece sleeve --width 1 --height 1").exit_code == 1
  })
}

test "the first piece is made, and it says so if that falls apart" with scenarios {
  with_tool(() => {
    expect run_command("-", input: chains).stdout == """
      apart: 1 row by 3 columns, flat
      3 rings and 1 link, in 2 separate parts

      Ring totals
      size  wire  inner  ratio  rings
      thin     1      2   2.00      3

      Assembly
      1. r1c1.b (thin) to start
      2. r1c2.a (thin) to start a separate part
      3. r1c3.a (thin) through r1c2.a

      """
  })
}

test "the examples have the rings and links that a count by hand gives" with scenarios {
  with_tool(() => {
    expect counts("--width 10", bracelet) == "44 rings and 84 links"
    expect counts("--piece bangle --width 10", bracelet) == "40 rings and 80 links"
    expect counts("--width 2 --height 2", japanese) == "40 rings and 48 links"
    expect counts("--width 5 --height 5", japanese) == "280 rings and 360 links"
    expect counts("--piece cuff", japanese) == "408 rings and 528 links"

    ragged = japanese.replace(" needs 2", "")
    expect counts("--width 2 --height 2", ragged) == "48 rings and 56 links"
    expect counts("--width 5 --height 5", ragged) == "300 rings and 380 links"
    expect counts("--piece cuff", ragged) == "432 rings and 552 links"
  })
}
