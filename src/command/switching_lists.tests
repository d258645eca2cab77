// Switching by step number between the whole list and the list for some rows.
import server/scenarios { CommandResult, run_command }
import ../main { after_totals, with_tool }
import ../model
import ../random_charts { Sample, random_sample }
import ./charts { european_with }

// The whole list gets to r1c3 by way of the second row.
fn u_shape(rows_below: Int) -> List<u8> {
  european_with("row pair . pair\nrow*{rows_below} pair*3").replace("piece sheet", "piece u")
}

test "rows that the whole list takes in another order say so, above and below" with scenarios {
  stdout = """
    u: 2 rows by 3 columns, flat
    10 rings and 10 links
    row 2: 6 rings

    Ring totals
    size   wire  inner  ratio  rings
    steel   1.2    4.8   4.00      6

    Assembly
    The whole list goes in another order, so don't switch lists by step number.
     5. r2c1.a (steel) through r1c1.b
     6. r2c1.b (steel) through r2c1.a
     7. r2c2.a (steel) through r1c1.b, r2c1.b
     8. r2c2.b (steel) through r2c2.a
     9. r2c3.a (steel) through r1c3.b, r2c2.b
    10. r2c3.b (steel) through r2c3.a

    """
  with_tool(() => {
    expect run_command("- --rows 2", input: u_shape(1)) == CommandResult { stdout }
    expect after_totals("--rows 1", u_shape(1)) == """
      Assembly
      The whole list goes in another order, so don't switch lists by step number.
      1. r1c1.a (steel) to start
      2. r1c1.b (steel) through r1c1.a
      3. r1c3.a (steel) to start a separate part
      4. r1c3.b (steel) through r1c3.a

      """
  })
}

test "rows that are in step get no line about switching lists, and nor does a map" with scenarios {
  with_tool(() => {
    expect after_totals("--rows 4", u_shape(3)) == """
      Assembly
      17. r4c1.a (steel) through r3c1.b
      18. r4c1.b (steel) through r4c1.a
      19. r4c2.a (steel) through r3c1.b, r3c2.b, r4c1.b
      20. r4c2.b (steel) through r4c2.a
      21. r4c3.a (steel) through r3c2.b, r3c3.b, r4c2.b
      22. r4c3.b (steel) through r4c3.a

      """
    expect after_totals("--rows 1-2", u_shape(1)) == """
      Assembly
       1. r1c1.a (steel) to start
       2. r1c1.b (steel) through r1c1.a
       3. r2c1.a (steel) through r1c1.b
       4. r2c1.b (steel) through r2c1.a
       5. r2c2.a (steel) through r1c1.b, r2c1.b
       6. r2c2.b (steel) through r2c2.a
       7. r2c3.a (steel) through r2c2.b
       8. r1c3.b (steel) through r2c3.a
       9. r1c3.a (steel) through r1c3.b
      10. r2c3.b (steel) through r2c3.a

      """
    expect after_totals("--rows 2 --map", u_shape(1)) == "Map\n2 ###\n"
  })
}

test "rows with no steps get no line about switching lists, though those around them are mixed"
    with scenarios {
  chart = european_with("row pair . pair\nrow .*3\nrow pair*3\njoin north south")
  with_tool(() => {
    expect after_totals("--rows 2", chart) == "Assembly\n"
    expect after_totals("--rows 2-3", chart).starts_with("Assembly\nThe whole list")
  })
}

// Switches from the whole list to each range of rows and back, unless the range's list says not to.
fn try_switching(sample: Sample) {
  if model.outcome_of(sample) is :refused(_) { return }
  chart = sample.lines.join("\n")
  whole = model.steps_in(run_command(sample.arguments(), input: chart).stdout)
  height = model.height_of(sample)
  for first in 1..=height {
    for last in first..=height {
      printed = run_command("{sample.arguments()} --rows {first}-{last}", input: chart).stdout
      steps = model.steps_in(printed)
      if steps.is_empty() or printed.contains(model.other_order) { continue }

      // The whole list has the same steps, and has woven just the rows above by then.
      before = (steps[0].cut('.').0.to_int() else panic("a step has a number")) - 1
      expect whole[before..before + steps.size] == steps
      for at, step in whole { expect (at < before) == (model.row_in(step) < first) }
    }
  }
}

test "I can switch lists by step number, unless I'm told not to" (seed: u64) with scenarios {
  with_tool(() => try_switching(random_sample(seed, is_shaped: each(false, true))))
}

test "I can switch lists in the first 300 plain and shaped charts, unless I'm told not to"
    with scenarios {
  is_shaped = each(false, true)
  with_tool(() => {
    for seed in 0..300 { try_switching(random_sample(u64(seed), is_shaped)) }
  })
}
