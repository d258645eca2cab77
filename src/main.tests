// Runs the real main on a simulated machine. This file has the helpers for that, and the tests of
// the command line. Each other topic has a file in command/.
import server/scenarios { CommandResult, run_command, start_command }
import ./command/charts { european }

// The simulated machine has one file, `european`.
pub fn with_tool(scene: fn()) {
  scenarios.run(main, autostart: false, files: [("european", european)], scene)
}

pub fn is_refused(ran: CommandResult, reason: Str) -> Bool {
  ran.exit_code == 1 and ran.stdout == "" and ran.stderr.contains(reason)
}

// The heading's line that counts rings and links.
pub fn counts(arguments: Str, chart: [u8]) -> Text {
  "{run_command("- {arguments}", input: chart).stdout.lines()[1]}"
}

// The list or the map, with its title.
pub fn after_totals(arguments: Str, chart: [u8]) -> Text {
  "{run_command("- {arguments}", input: chart).stdout.split_text("\n\n").list()[2]}"
}

test "mistakes on the command line" with scenarios {
  with_tool(() => {
    expect run_command("x")
      == CommandResult { exit_code: 2, stderr: "maille: \"x\": no such file or folder\n" }
    expect run_command("european --piece hat") == CommandResult {
      exit_code: 2,
      stderr: "maille: the chart has no piece named `hat`, only: sheet, sleeve\n",
    }

    expect run_command("european --width 0 --height 1").exit_code == 2
    expect run_command("--help").stdout.contains("usage")
  })
}

test "a reader that goes away ends the tool with 141" with scenarios {
  with_tool(() => {
    process = start_command("european --width 2 --height 2")
    process.close_output()
    expect process.wait_for_exit(1m) == 141
  })
}
