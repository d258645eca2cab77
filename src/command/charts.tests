// The charts that the tests of several topics use, and what some of them print.

pub const european: [u8] = embed "../../examples/european.maille"
pub const bracelet: [u8] = embed "../../examples/bracelet.maille"
pub const japanese: [u8] = embed "../../examples/japanese.maille"
pub const earring: [u8] = embed "../../examples/earring.maille"

// What the European example prints at `--width 2 --height 2`.
pub const small_sheet = """
  sheet: 2 rows by 2 columns, flat
  8 rings and 9 links

  Ring totals
  size   wire  inner  ratio  rings
  steel   1.2    4.8   4.00      8

  Assembly
  1. r1c1.a (steel) to start
  2. r1c1.b (steel) through r1c1.a
  3. r1c2.a (steel) through r1c1.b
  4. r1c2.b (steel) through r1c2.a
  5. r2c1.a (steel) through r1c1.b
  6. r2c1.b (steel) through r2c1.a
  7. r2c2.a (steel) through r1c1.b, r1c2.b, r2c1.b
  8. r2c2.b (steel) through r2c2.a

  """

// The first piece is in two parts, and the second has an overfull ring and an unmet link.
pub const chains = """
  ratio 2 holds 1
  size thin wire 1 inner 2
  tile t
    ring a: thin
    link a: east.a
  end
  tile u
    ring b: thin
  end
  piece apart
    row u t t
  end
  piece broken
    row t*width u
  end
  """

// The European example with other rows for its first piece, whose name is at 12:7.
pub fn european_with(rows: Str) -> List<u8> {
  european.replace("row*height pair*width\nend", "{rows}\nend")
}

// What such a piece prints on standard error, if it has nothing to the south of any `pair`.
pub fn southward_warnings(reason: Str) -> Text {
  """
    <stdin>:9:20: warning: this link is never made, since every copy of it {reason}
      9 |   link b: a east.a south.a southeast.a
        |                    ^^^^^^^
    <stdin>:9:28: warning: this link is never made, since every copy of it {reason}
      9 |   link b: a east.a south.a southeast.a
        |                            ^^^^^^^^^^^

    """
}

// A chain whose units each need both of their neighbors.
pub fn clasped_chain(row: Str) -> Text {
  """
    ratio 2.5 holds 2
    size steel wire 1 inner 3.5
    tile clasp
      ring a: steel
      link a: east.a
    end
    tile unit
      ring a: steel needs 2
      link a: east.a
    end
    piece chain
      row {row}
    end
    """
}
