// How many rings each of a chart's sizes holds, and the checks of its fit table and its `needs`.
import ./chart { Chart, Ring, RingSize }
import ./fit
import ./mistakes { Mistake, Note }

// Returns how many rings fit through a ring of this size.
pub fn of(chart: Chart, size: RingSize) -> Size {
  // A ring gets the room of the highest ratio that it reaches, and never that of a higher one.
  claim any row in chart.fit_table {
    result == row.holds
      and fit.reaches(size.dimensions, row.ratio)
      and every other in chart.fit_table {
        if fit.reaches(size.dimensions, other.ratio) { other.ratio <= row.ratio }
      }
  }

  chart.fit_table[row_for(chart, size)].holds
}

// Points at the row of the fit table that applies to a size.
pub fn note(chart: Chart, size: RingSize) -> Note {
  Note {
    at: chart.fit_places[row_for(chart, size)],
    message: "`{size.name.text}` has an aspect ratio of {size.dimensions.ratio_text()}, so this "
      + "row applies",
  }
}

fn row_for(chart: Chart, size: RingSize) -> Size {
  fit.find_row(chart.fit_table, size.dimensions)
    else panic("check_fit_table refuses a size that's below the table")
}

pub spec fn has_usable_table(chart: Chart) -> Bool {
  fit.is_consistent(chart.fit_table) and every size in chart.sizes {
    any row in chart.fit_table { fit.reaches(size.dimensions, row.ratio) }
  }
}

// A ring between two rows gets the lower one, which is only safe if the counts never fall.
pub fn check_fit_table(chart: Chart) {
  claim succeeds == has_usable_table(chart)

  rows = chart.fit_table
  rising = List.filled_by(rows.size, at => at).sorted_by(at => rows[at].ratio.units)

  for step in 1..rising.size {
    invariant every i, a in rising {
      every j, b in rising {
        if i < j < step {
          rows[a].ratio < rows[b].ratio and rows[a].holds <= rows[b].holds
        }
      }
    }

    (lower, higher) = (rising[step - 1], rising[step])
    message = if rows[lower].ratio == rows[higher].ratio {
      "the table already has this ratio"
    } else if rows[lower].holds > rows[higher].holds {
      "this ratio holds fewer rings than a lower one"
    } else {
      continue
    }

    other = Note { at: chart.fit_places[lower], message: "this is the other row" }
    fail Mistake { at: chart.fit_places[higher], message, notes: [other] }
  }

  for size in chart.sizes {
    if fit.find_row(rows, size.dimensions) is not none { continue }
    fail Mistake {
      at: size.name.at,
      message: "`{size.name.text}` has an aspect ratio of {size.dimensions.ratio_text()}, and no "
        + "`ratio` line is that low",
    }
  }
}

// In a consistent table, the row that applies to a size holds the most of any that it reaches.
pub spec fn can_hold(chart: Chart, ring: Ring) -> Bool {
  needs = ring.needs else return true
  ring.size < chart.sizes.size and any row in chart.fit_table {
    fit.reaches(chart.sizes[ring.size].dimensions, row.ratio) and needs.links <= row.holds
  }
}

pub spec fn holds_its_needs(chart: Chart) -> Bool {
  every tile in chart.tiles {
    every ring in tile.rings { can_hold(chart, ring) }
  }
}

pub fn check_needs(chart: Chart) {
  proved require has_usable_table(chart)
  claim succeeds == holds_its_needs(chart)

  for tile in chart.tiles {
    for ring in tile.rings {
      needs = ring.needs else continue
      size = chart.sizes[ring.size]
      holds = of(chart, size)
      if needs.links <= holds { continue }
      fail Mistake {
        at: needs.at,
        message: "`{ring.name.text}` needs {needs.links.with_noun("link")}, but a ring of "
          + "`{size.name.text}` only holds {holds.with_noun("ring")}",
        notes: [note(chart, size)],
      }
    }
  }
}
