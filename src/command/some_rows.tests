// The totals, the list and the map of the rows that `--rows` asks for.
import random
import server/scenarios { CommandResult, run_command }
import ../main { after_totals, is_refused, with_tool }
import ../model
import ../random_charts { Sample, random_sample }
import ./against_model { expect_instructions }
import ./charts { earring, european, european_with, southward_warnings }

test "some rows go on from those above, and name their rings" with scenarios {
  stdout = """
    sheet: 5 rows by 2 columns, flat
    20 rings and 27 links
    rows 3 to 4: 8 rings

    Ring totals
    size   wire  inner  ratio  rings
    steel   1.2    4.8   4.00      8

    Assembly
     9. r3c1.a (steel) through r2c1.b
    10. r3c1.b (steel) through r3c1.a
    11. r3c2.a (steel) through r2c1.b, r2c2.b, r3c1.b
    12. r3c2.b (steel) through r3c2.a
    13. r4c1.a (steel) through r3c1.b
    14. r4c1.b (steel) through r4c1.a
    15. r4c2.a (steel) through r3c1.b, r3c2.b, r4c1.b
    16. r4c2.b (steel) through r4c2.a

    """
  with_tool(() => {
    expect run_command("european --width 2 --height 5 --rows 3-4") == CommandResult { stdout }
  })
}

const cuff = """
  ratio 2.9 holds 4
  size steel wire 1.2 inner 4.8
  size brass wire 1.2 inner 5
  tile hem
    ring a b: brass
    link b: a east.a south.a southeast.a
  end
  tile pair
    ring a b: steel
    link b: a east.a south.a southeast.a
  end
  piece cuff
    row hem*width
    row*height pair*width
    join east west
  end
  """

test "the totals for some rows leave out sizes that they don't use" with scenarios {
  stdout = """
    cuff: 5 rows by 3 columns, joined east to west
    30 rings and 54 links
    row 1: 6 rings

    Ring totals
    size   wire  inner  ratio  rings
    brass   1.2      5   4.16      6

    Assembly
    1. r1c1.a (brass) to start
    2. r1c1.b (brass) through r1c1.a
    3. r1c2.a (brass) through r1c1.b
    4. r1c2.b (brass) through r1c2.a
    5. r1c3.a (brass) through r1c2.b
    6. r1c3.b (brass) through r1c1.a, r1c3.a

    """
  with_tool(() => {
    expect run_command("- --width 3 --height 4 --rows 1", input: cuff) == CommandResult { stdout }
  })
}

test "which rings are left out is settled for the whole piece" with scenarios {
  stdout = """
    earring: 3 rows by 5 columns, flat
    15 rings and 20 links
    3 rings left out for too few links
    row 3: 1 ring

    Ring totals
    size   wire  inner  ratio  rings
    steel   1.2    4.8   4.00      1

    Assembly
    15. r3c3.a (steel) through r2c2.b, r2c3.b

    """
  with_tool(() => {
    expect run_command("- --rows 3", input: earring) == CommandResult { stdout }
  })
}

test "the map of some rows has their own numbers" with scenarios {
  stdout = """
    earring: 3 rows by 5 columns, flat
    15 rings and 20 links
    3 rings left out for too few links
    rows 2 to 3: 6 rings

    Ring totals
    size   wire  inner  ratio  rings
    steel   1.2    4.8   4.00      6

    Map
    2 .##+.
    3 ..+..

    """
  with_tool(() => {
    expect run_command("- --rows 2-3 --map", input: earring) == CommandResult { stdout }
  })
}

test "the last row of a tube closes its seam from north to south" with scenarios {
  chart = """
    ratio 2.9 holds 4
    size steel wire 1.2 inner 4.8
    tile pair
      ring a b: steel
      link b: a east.a south.a southeast.a
    end
    piece band
      row*3 pair*2
      join north south
    end
    """
  stdout = """
    band: 3 rows by 2 columns, joined north to south
    12 rings and 18 links
    row 3: 4 rings

    Ring totals
    size   wire  inner  ratio  rings
    steel   1.2    4.8   4.00      4

    Assembly
     9. r3c1.a (steel) through r2c1.b
    10. r3c1.b (steel) through r1c1.a, r1c2.a, r3c1.a
    11. r3c2.a (steel) through r2c1.b, r2c2.b, r3c1.b
    12. r3c2.b (steel) through r1c2.a, r3c2.a

    """
  with_tool(() => {
    expect run_command("- --rows 3", input: chart) == CommandResult { stdout }
  })
}

test "rows with no rings are no mistake" with scenarios {
  chart = european_with("row pair*2\nrow .*2\nrow pair*2").replace("piece sheet", "piece strips")
  stdout = """
    strips: 3 rows by 2 columns, flat
    8 rings and 6 links, in 2 separate parts
    row 2: 0 rings

    Ring totals
    size  wire  inner  ratio  rings

    Assembly

    """
  stderr = southward_warnings("crosses the outer border or points into an empty cell")
  with_tool(() => {
    expect run_command("- --rows 2-2", input: chart) == CommandResult { stdout, stderr }
  })
}

test "only step 1 says a bare `to start`" with scenarios {
  chart = european_with("row .\nrow pair\nrow .\nrow pair")
  with_tool(() => {
    expect after_totals("--rows 2", chart)
      == "Assembly\n1. r2c1.a (steel) to start\n2. r2c1.b (steel) through r2c1.a\n"
    expect after_totals("--rows 4", chart)
      == "Assembly\n3. r4c1.a (steel) to start a separate part\n4. r4c1.b (steel) through r4c1.a\n"
  })
}

test "numbers are aligned to the widest shown, and rows have no commas" with scenarios {
  chart = european_with("row*1200 pair")
  with_tool(() => {
    expect after_totals("--rows 4", chart).starts_with("Assembly\n7. r4c1.a")
    expect after_totals("--rows 8-9 --map", chart) == "Map\n8 #\n9 #\n"
    expect after_totals("--rows 9-10 --map", chart) == "Map\n 9 #\n10 #\n"
    expect run_command("- --rows 101-1100 --map", input: chart).stdout.lines()[2]
      == "rows 101 to 1100: 2,000 rings"
  })
}

test "a bad range is refused before the chart is read" with scenarios {
  stderr = "maille: --rows must be a row from 1 up, or a range from low to high, such as 11-20 (see --help)\n"
  malformed: List<Text> = [
    "=",
    " x",
    " -",
    " 2-",
    " -2",
    " 1-2-3",
    " 1--2",
    " +1",
    " 1-+2",
    " 1,000",
    " 1.5",
    " 1\u{2013}2",
  ]
  impossible: List<Text> = [
    " 0",
    " 0-2",
    " 2-0",
    " 3-2",
    " 10-9",
    " 3-02",
    " 100000000000000000001-100000000000000000000",
  ]
  with_tool(() => {
    for range in malformed + impossible {
      expect run_command("missing --rows{range}") == CommandResult { exit_code: 2, stderr }
    }
  })
}

test "a range past the last row is refused with the piece's height" with scenarios {
  range = each("4", "2-4", "02-10", "1-100000000000000000000", "2-4 --map")
  stderr = "maille: --rows goes past the end of this piece, which has 3 rows\n"
  with_tool(() => {
    expect run_command("- --rows {range}", input: earring) == CommandResult { exit_code: 2, stderr }
  })
}

test "a mistake in any row refuses the piece, even for a range past its end" with scenarios {
  chart = european.replace("holds 4", "holds 3")
  with_tool(() => {
    whole = run_command("- --width 2 --height 3", input: chart)
    expect is_refused(whole, "overfull")
    expect run_command("- --width 2 --height 3 --rows {each(1..=4)}", input: chart) == whole
  })
}

// Weaves a piece from the top down, some random number of rows in each evening.
fn try_evenings(sample: Sample, seed: u64) {
  var rng = random.new(seed)
  chart = sample.lines.join("\n")
  :made(weave, whole) = model.outcome_of(sample) else {
    expect run_command("{sample.arguments()} --rows {1 + rng.below(6)}", input: chart)
      == run_command(sample.arguments(), input: chart)
    return
  }

  height = model.height_of(sample)
  var woven = model.Weave {}, first = 1
  while first <= height {
    last = min(first + rng.below(3), height)
    arguments = "{sample.arguments()} --rows {first}-{last}"
    ran = run_command(arguments, input: chart)
    expect_instructions(ran, sample, model.rows_of(sample, weave, whole, first, last))
    woven.carry_on(ran.stdout)

    stdout = "{ran.stdout.cut_text("Assembly\n").0}Map\n{model.map_of(sample, weave, first, last)}"
    expect_instructions(run_command("{arguments} --map", input: chart), sample, stdout)
    first = last + 1
  }

  expect woven == weave

  // All the rows at once get the list that's printed without `--rows`.
  all = run_command("{sample.arguments()} --rows 1-{height}", input: chart)
  expect all.stdout.cut_text("Ring totals").1 == whole.cut_text("Ring totals").1
}

test "a random chart's evenings get the model's instructions, and make the whole piece" (seed: u64)
    with scenarios {
  with_tool(() => try_evenings(random_sample(seed, is_shaped: each(false, true)), seed))
}

test "the evenings of the first 300 plain and shaped charts match the model" with scenarios {
  is_shaped = each(false, true)
  with_tool(() => {
    for seed in 0..300 { try_evenings(random_sample(u64(seed), is_shaped), u64(seed)) }
  })
}
