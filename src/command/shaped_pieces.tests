// Empty cells, rings that are left out for too few links, and the map that shows both.
import server/scenarios { CommandResult, run_command }
import ../main { is_refused, with_tool }
import ./charts { clasped_chain, earring, european, european_with, southward_warnings }

test "empty cells count in the heading and in labels" with scenarios {
  stdout = """
    sheet: 2 rows by 3 columns, flat
    4 rings and 3 links

    Ring totals
    size   wire  inner  ratio  rings
    steel   1.2    4.8   4.00      4

    Assembly
    1. r2c2.a (steel) to start
    2. r2c2.b (steel) through r2c2.a
    3. r2c3.a (steel) through r2c2.b
    4. r2c3.b (steel) through r2c3.a

    """
  with_tool(() => {
    expect run_command("-", input: european_with("row .*3\nrow . pair*2"))
      == CommandResult { stdout, stderr: southward_warnings("crosses the outer border") }
  })
}

test "a piece of empty cells alone is refused" with scenarios {
  stderr = """
    <stdin>:12:7: error: this piece has no rings, only empty cells
      12 | piece sheet
         |       ^^^^^

    """
  with_tool(() => {
    expect run_command("-", input: european_with("row*2 .*3"))
      == CommandResult { exit_code: 1, stderr }
  })
}

test "rings with too few links are left out of the list, the totals and the counts" with scenarios {
  stdout = """
    earring: 3 rows by 5 columns, flat
    15 rings and 20 links
    3 rings left out for too few links

    Ring totals
    size   wire  inner  ratio  rings
    steel   1.2    4.8   4.00     15

    Assembly
     1. r1c1.a (steel) to start
     2. r1c1.b (steel) through r1c1.a
     3. r1c2.a (steel) through r1c1.b
     4. r1c2.b (steel) through r1c2.a
     5. r1c3.a (steel) through r1c2.b
     6. r1c3.b (steel) through r1c3.a
     7. r1c4.a (steel) through r1c3.b
     8. r1c4.b (steel) through r1c4.a
     9. r1c5.a (steel) through r1c4.b
    10. r2c2.a (steel) through r1c1.b, r1c2.b
    11. r2c2.b (steel) through r2c2.a
    12. r2c3.a (steel) through r1c2.b, r1c3.b, r2c2.b
    13. r2c3.b (steel) through r2c3.a
    14. r2c4.a (steel) through r1c3.b, r1c4.b, r2c3.b
    15. r3c3.a (steel) through r2c2.b, r2c3.b

    """
  with_tool(() => {
    expect run_command("-", input: earring) == CommandResult { stdout }
  })
}

const tagged = """
  ratio 2.5 holds 2
  ratio 4.0 holds 3
  size large wire 1.2 inner 6.0
  size small wire 1.0 inner 3.0
  size thick wire 5.5 inner 20

  # r2c2.hub would be overfull, and too tight, if the rings that are left out counted.
  tile unit
    ring hub: large
    ring right down: small needs 2
    ring tag: thick needs 2
    link right: hub east.hub
    link down: hub south.hub
    link tag: hub
  end

  piece two
    row unit unit . unit
    row unit unit . .
  end
  """

test "only rings that stay can make a ring overfull or too tight, or be named for it"
    with scenarios {
  stdout = """
    two: 2 rows by 4 columns, flat
    9 rings and 8 links, in 2 separate parts
    11 rings left out for too few links

    Ring totals
    size   wire  inner  ratio  rings
    large   1.2      6   5.00      5
    small     1      3   3.00      4

    Assembly
    1. r1c1.hub (large) to start
    2. r1c1.right (small) through r1c1.hub
    3. r1c1.down (small) through r1c1.hub
    4. r1c2.hub (large) through r1c1.right
    5. r1c2.down (small) through r1c2.hub
    6. r2c1.hub (large) through r1c1.down
    7. r2c1.right (small) through r2c1.hub
    8. r2c2.hub (large) through r1c2.down, r2c1.right
    9. r1c4.hub (large) to start a separate part

    """
  with_tool(() => {
    expect run_command("-", input: tagged) == CommandResult { stdout }

    cramped = tagged.replace("holds 3", "holds 2").replace("unit . unit", "unit unit unit")
    expect is_refused(
      run_command("-", input: cramped),
      "r1c2.hub is overfull: it holds 2 rings, but is linked with 3: r1c1.right, r1c2.right, "
        + "r1c2.down\n",
    )
  })
}

test "a long strip unravels to its clasp" with scenarios {
  stdout = """
    chain: 1 row by 300,001 columns, flat
    1 ring and 0 links
    300,000 rings left out for too few links

    Ring totals
    size   wire  inner  ratio  rings
    steel     1    3.5   3.50      1

    Assembly
    1. r1c1.a (steel) to start

    """
  with_tool(() => {
    expect run_command("- --width 300000", input: clasped_chain("clasp unit*width"))
      == CommandResult { stdout }
    expect run_command("-", input: clasped_chain("clasp unit")).stdout.lines()[2]
      == "1 ring left out for too few links"
  })
}

const misspelled_strip = """
  ratio 2.5 holds 2
  ratio 4.0 holds 4
  size large wire 1.2 inner 6.0
  size small wire 1.0 inner 3.0

  tile unit
    ring hub: large
    ring right down: small needs 2
    link right: hub east.hbu
    link down: hub south.hub
  end

  piece strip
    row unit*3
  end
  """

test "a misspelling or a narrow tube is never trimmed away" with scenarios {
  with_tool(() => {
    expect is_refused(run_command("-", input: misspelled_strip), "no ring of that name")

    misspelled = run_command("-", input: clasped_chain("unit*3").replace("east.a", "east.b"))
    expect is_refused(misspelled, "no ring of that name") and not is_refused(misspelled, "no rings")
    expect is_refused(
      run_command("-", input: clasped_chain("unit*2\njoin east west")),
      "too narrow",
    )
  })
}

test "a piece that unravels altogether is refused" with scenarios {
  chart = european.replace("ring a b: steel", "ring a: steel needs 3\nring b: steel needs 4")
  stderr = """
    <stdin>:13:7: error: this piece has no rings, since each one is left out for too few links
      13 | piece sheet
         |       ^^^^^

    """
  with_tool(() => {
    expect run_command("- --width 6 --height 6", input: chart)
      == CommandResult { exit_code: 1, stderr }
  })
}

const glove = """
  ratio 2.5 holds 2
  ratio 4.0 holds 4
  size large wire 1.2 inner 6.0
  size small wire 1.0 inner 3.0

  tile unit
    ring hub: large
    ring right down: small needs 2
    link right: hub east.hub
    link down: hub south.hub
  end

  # The thumb hole lies against the seam.
  tile thumb
    row*2 .*2 unit
  end

  tile palm
    row*2 unit
  end

  piece glove
    row*height unit*3 unit*width
    row thumb palm*width
    row*2 unit*3 unit*width
    join east west
  end
  """

test "the map shows a thumb hole against the seam" with scenarios {
  stdout = """
    glove: 10 rows by 8 columns, joined east to west
    216 rings and 280 links
    12 rings left out for too few links

    Ring totals
    size   wire  inner  ratio  rings
    large   1.2      6   5.00     76
    small     1      3   3.00    140

    Map
     1 ########
     2 ########
     3 ########
     4 ########
     5 ########
     6 ++######
     7 ..#####+
     8 ..#####+
     9 ########
    10 ++++++++

    """
  with_tool(() => {
    expect run_command("- --width 5 --height 6 --map", input: glove) == CommandResult { stdout }
  })
}

test "the map tells a cell whose rings are left out from an empty one" with scenarios {
  stdout = """
    chain: 1 row by 8 columns, flat
    4 rings and 3 links
    3 rings left out for too few links

    Ring totals
    size   wire  inner  ratio  rings
    steel     1    3.5   3.50      4

    Map
    1 ####xx.x

    """
  with_tool(() => {
    expect run_command("- --map", input: clasped_chain("clasp unit*2 clasp unit*2 . unit"))
      == CommandResult { stdout }
  })
}
