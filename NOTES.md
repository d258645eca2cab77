# Notes

## Open questions about the spec
None.

## Rules that must always hold
1. Every link that leaves a tile meets its ring next door, or the chart is refused. A link is left
   excused only if it crosses the piece's outer border or points into an empty cell, and a tube's
   seam is no border. That's judged before any ring is left out.
2. I'm never told to put more rings through a ring than my table allows, counting those that stay,
   from neighboring tiles too. A ring that's exactly full is fine.
3. The list adds each ring that stays once, and no other. With `--rows`, those are the rings of those
   rows.
4. The list makes each of the chart's links between two rings that stay once, makes no other, and
   only sends a ring through rings that are already there. With `--rows`, the rows above are there
   and the rows below aren't, so a link is made with the lower of its two rows, even across a seam.
5. The totals are the rings that the list adds, with or without `--rows`, so I buy or count out the
   right number of each size.
6. A chart with a mistake gives no instructions, whichever rows are asked for, and the message points
   at the place in the chart.
7. I'm never told to link a ring whose two thickest wires, or only wire, are more than its inner
   diameter. The wires are those of the rings that stay and are linked with it, from any tile and
   across seams. Exactly equal is fine.
8. No piece of over 5,000,000 rings is ever started on. That counts the rings before any is left out,
   those in nested tiles, each empty cell as one, and only the piece that's made.
9. Every ring I'm told to add has the links that it `needs`, and no ring is left out that could have
   stayed: what stays is the largest set of rings in which each has its needs met.
10. When I get instructions, each link of the piece's tiles meets its ring somewhere, or I'm warned of
    it, and never both. That's judged on the whole piece, before any ring is left out.
11. When a list for some rows doesn't tell me not to switch lists, its steps are the whole list's steps
    of the same numbers, with the same rings woven before them.

## Other rules
- A matching ring is one of the name that the link asks for. The tile next door needn't state the link
  too.
- A ratio between two rows of the fit table gets the lower row. A size below the whole table is a
  mistake.
- A piece in separate parts is accepted, and the output says how many there are.
- The list always adds the first ring, in reading order, that goes through the work so far. Within a
  cell, that's the order of the tile's `ring` lines. With `--rows`, it picks among the rings of those
  rows, and the work so far includes all the rows above. If none goes through it, the first one left
  starts a separate part, even if a lower row will join it on.
- A tube that's one or two cells around is refused if a ring would go through itself, or two
  different links would land on the same two rings, even if those rings would be left out.
- The fit table's rows may be in any order. It's refused if it has a ratio twice, or if a higher
  ratio holds fewer rings than a lower one.
- `--width` and `--height` have no defaults. Each is needed if the piece uses it, and refused if not.
- Notation, sizes, needs and the shapes of tiles are checked in the whole chart. Links and fit are
  checked only in the piece that's made, at the size that's asked for.
- Each of these stops the run with one message, and they're checked in this order: the notation; the
  fit table; a ring that needs more than its size holds; shapes, width and height; the number of
  rings; a tube's girth. The message for too many rings points at the piece's name, and gives the
  number and the limit. If the piece has empty cells, it says that each counts as one.
- A piece with no ring left, or of empty cells alone, is refused with one message at its name, which
  says `no rings`. That's only if it has no other mistake.
- An empty cell is one cell high, so `.` beside a taller tile is a mistake in shape.
- An unmet link doesn't count toward `needs`, and a link that's stated twice counts once.
- A piece, or any tile of the chart, with over 2^48 cells is a mistake in shape. Its message points at
  the repeat, and doesn't give the limit on rings.
- Unmet links, overfull rings and rings that are too tight are all reported, in the chart's order: a
  link once for each tile that it fails to meet, and an overfull ring once, at its fullest copy.
- A ring that's too tight is reported once, at the copy whose two thickest wires add up to most, and
  after its message for being overfull, if it has one. The thicker wire is named first. Ties between
  copies or wires go to the first in reading order.
- A warning says whether the link's copies all cross the outer border, all point into an empty cell,
  or do some of each. A word that's written twice gets two. A link whose rings are left out gets none,
  so long as it met its ring.
- A run that's refused for its `--rows` has no warnings either. If the warnings can't be written, the
  instructions still are.
- Messages for overfull and too tight name only rings that stay.
- The heading has a third line, with the number of rings left out, only if there are any.
- With `--rows`, the heading ends with a line for those rows. Its row numbers have no commas, as in
  labels. The rest of the heading, and which rings are left out, are for the whole piece.
- Step numbers go on from the rings that stay in the rows above. Only step 1 says a bare `to start`,
  so rows with no rings above them have it too. Numbers are right-aligned to the widest shown.
- A range is `N` or `N-M`, in ASCII digits with no sign or space. One that's malformed, includes 0 or
  runs backward is refused before the chart is read. One that goes past the last row, however far, is
  refused only if the piece has no mistake. Both exit with 2. Rows with no rings are no mistake.
- `--map` changes only what comes after the totals, so it refuses the same pieces in the same words.
- Totals leave out sizes that the piece doesn't use. Aspect ratios are shown rounded down to two
  places, but compared exactly.
- A chart is UTF-8, and may have a byte-order mark, CR LF line ends, and other bytes in comments.
- Editors disagree on whether a lone CR, a form feed, a vertical tab, U+0085, U+2028 or U+2029 ends a
  line. So one with text on both sides of it is a mistake, even in a comment.
- A name's letters and digits may be of any script, with their accents and vowel signs. Case matters,
  but not whether an accent is saved with its letter or after it. Names are printed in Unicode's NFC.
