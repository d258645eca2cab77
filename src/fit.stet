// The author's table of how many rings fit through a ring of each aspect ratio.

// A length or a ratio. Six places hold any number of 64ths of an inch, and exact arithmetic keeps a
// ring that's right on a row of the table, such as 3.3 over 1.1, from slipping below it.
pub type Measure = Decimal(6)

const one = 1_000_000  // The units of a Measure in 1.

pub data Dimensions { wire: Measure, inner: Measure } where wire > 0, inner > 0

pub data Row { ratio: Measure, holds: Size }

// Says whether the inner diameter divided by the wire's thickness is at least `ratio`.
pub spec fn reaches(ring: Dimensions, ratio: Measure) -> Bool {
  ratio.units * ring.wire.units <= ring.inner.units * 1_000_000
}

fn Dimensions.is_at_least(self, ratio: Measure) -> Bool {
  claim result == reaches(self, ratio)

  i128(ratio.units) * i128(@wire.units) <= i128(@inner.units) * one
}

// Returns the aspect ratio to two places. It's rounded down, so a ring never looks roomier than it
// is.
pub fn Dimensions.ratio_text(self) -> Text {
  hundredths = i128(@inner.units) * 100 / i128(@wire.units)
  "{hundredths / 100}.{Int(hundredths % 100).zero_pad(2)}"
}

pub fn Measure.short_text(self) -> Text { @text().without_trailing_zeros() }

// Says whether no ratio is given twice, and a higher ratio never holds fewer rings.
pub spec fn is_consistent(rows: [Row]) -> Bool {
  every i, lower in rows {
    every j, higher in rows {
      if i != j and lower.ratio <= higher.ratio {
        lower.ratio < higher.ratio and lower.holds <= higher.holds
      }
    }
  }
}

// Returns the position of the row that applies to a ring, which is the one with the highest ratio
// that the ring reaches. The rows may be in any order.
pub fn find_row(rows: [Row], ring: Dimensions) -> Size? {
  claim (result is none) == every row in rows { not reaches(ring, row.ratio) }
  claim if result is some(at) { at < rows.size and reaches(ring, rows[at].ratio) }
  claim if result is some(at) {
    every row in rows {
      if reaches(ring, row.ratio) { row.ratio <= rows[at].ratio }
    }
  }

  var best: Size? = none
  for at, row in rows {
    if not ring.is_at_least(row.ratio) { continue }
    if best is some(earlier) and rows[earlier].ratio >= row.ratio { continue }
    best = at
  }

  best
}
