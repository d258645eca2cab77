// Compares all that the command prints for a random chart with what the slow model says.
// model.tests checks that the first few hundred charts of each kind have enough of each outcome.
import server/scenarios { CommandResult, run_command }
import ../main { with_tool }
import ../model
import ../random_charts { Sample, random_sample }

// A run that gets instructions also gets the model's warnings, each with two lines that quote it.
pub fn expect_instructions(ran: CommandResult, sample: Sample, stdout: Str) {
  expect ran.exit_code == 0 and ran.stdout == stdout
  warnings = model.warnings_of(sample)
  expect ran.stderr.lines().chunks(3).map(lines => "{lines[0]}") == warnings
  expect ran.stderr.lines().size == 3 * warnings.size
}

// `chart` is the sample's lines as they're saved.
pub fn compare_with_model(sample: Sample, chart: Str) {
  ran = run_command(sample.arguments(), input: chart)
  mapped = run_command("{sample.arguments()} --map", input: chart)
  match model.outcome_of(sample) {
    :made(weave, stdout) => {
      expect_instructions(ran, sample, stdout)
      expect model.follow(ran.stdout) == weave
      (top, _) = stdout.cut_text("Assembly\n")
      map = model.map_of(sample, weave, 1, model.height_of(sample))
      expect mapped == CommandResult { stdout: "{top}Map\n{map}", stderr: ran.stderr }
    }
    :refused(complaints) => {
      expect ran.exit_code == 1 and ran.stdout == ""
      expect model.complaints_in(ran.stderr) == complaints
      expect mapped == ran
    }
  }
}

fn try_chart(sample: Sample) { compare_with_model(sample, sample.lines.join("\n")) }

test "a random chart gets the model's instructions or its mistakes" (seed: u64) with scenarios {
  with_tool(() => try_chart(random_sample(seed)))
}

test "the first 300 random charts get the model's instructions or mistakes" with scenarios {
  with_tool(() => {
    for seed in 0..300 { try_chart(random_sample(u64(seed))) }
  })
}

test "a random chart of mixed wire gets the model's instructions or its mistakes" (seed: u64)
    with scenarios {
  with_tool(() => try_chart(random_sample(seed, wire: :mixed)))
}

test "the first 300 charts of mixed wire get the model's instructions or mistakes" with scenarios {
  with_tool(() => {
    for seed in 0..300 { try_chart(random_sample(u64(seed), wire: :mixed)) }
  })
}

test "a random shaped chart gets the model's instructions or its mistakes" (seed: u64)
    with scenarios {
  with_tool(() => try_chart(random_sample(seed, is_shaped: true, wire: :sometimes_mixed)))
}

test "the first 600 shaped charts get the model's instructions or mistakes" with scenarios {
  with_tool(() => {
    for sample in model.first_shaped_samples() { try_chart(sample) }
  })
}
