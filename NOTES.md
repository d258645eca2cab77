# Notes

## Open questions about the spec
None.

## Rules that must always hold
1. Every link that leaves a tile meets its ring next door, or the chart is refused. A link is excused
   only if it crosses the piece's outer border or points into an empty cell, and a tube's seam is no
   border. When I get instructions, each link of the piece's tiles meets its ring somewhere, or I'm
   warned of it, and never both. All this is judged on the whole piece, before any ring is left out.
2. I'm never told to put more rings through a ring than my table allows, or to link a ring whose two
   thickest wires, or only wire, are more than its inner diameter. That counts the rings that stay and
   are linked with it, from any tile and across seams. Exactly full, or exactly equal, is fine.
3. Every ring I'm told to add has the links that it `needs`, and no ring is left out that could have
   stayed: what stays is the largest set of rings in which each has its needs met.
4. The list adds each ring that stays once, and no other. With `--rows`, those are the rings of those
   rows. The totals are the rings that the list adds, so I buy or count out the right number of each
   size.
5. The list makes each of the chart's links between two rings that stay once, makes no other, and
   only sends a ring through rings that are already there. With `--rows`, the rows above are there
   and the rows below aren't, so a link is made with the lower of its two rows, even across a seam.
6. When a list for some rows doesn't tell me not to switch lists, its steps are the whole list's steps
   of the same numbers, with the same rings woven before them.
7. A chart with a mistake gives no instructions, whichever rows are asked for, and the message points
   at the place in the chart.
8. No piece of over 5,000,000 rings is ever started on. That counts the rings before any is left out,
   those in nested tiles, each empty cell as one, and only the piece that's made.

## Other rules

### Charts
- A chart is UTF-8, and may have a byte-order mark, CR LF line ends, and other bytes in comments.
  Editors disagree on whether a lone CR, a form feed, a vertical tab, U+0085, U+2028 or U+2029 ends a
  line. So one with text on both sides of it is a mistake, even in a comment.
- A name's letters and digits may be of any script, with their accents and vowel signs. Case matters,
  but not whether an accent is saved with its letter or after it. Names are printed in Unicode's NFC.
- The fit table's rows may be in any order.
- The tile next door needn't state a link too. An unmet link doesn't count toward `needs`.

### Output
- The list always adds the first ring, in reading order, that goes through the work so far. Within a
  cell, that's the order of the tile's `ring` lines. If none goes through it, the first one left
  starts a separate part. Only step 1 says a bare `to start`, with or without `--rows`.
- A piece in separate parts is accepted, and the heading says how many there are. It has a line for
  the rings that are left out only if there are any. Its line for `--rows` has no commas in its row
  numbers, as in labels.
- The numbers of steps and of the map's rows are right-aligned to the widest shown.
- Totals leave out sizes that the list doesn't use. Aspect ratios are shown rounded down to two
  places, but compared exactly.
- A warning says whether the link's copies all cross the outer border, all point into an empty cell,
  or do some of each. If the warnings can't be written, the instructions still are.

### Which mistakes are reported
A run stops at the first of these checks that it fails. Each gives one message, except for check 8.
The notation, sizes, needs and the shapes of tiles are checked in the whole chart, and the rest only in
the piece that's made.

1. A range for `--rows` is `N` or `N-M`, in ASCII digits with no sign or space. A bad one is refused
   before the chart is read.
2. The notation is read.
3. The fit table is checked.
4. No ring may need more links than its size holds.
5. The shapes are checked, with the piece's width and height. An empty cell is one cell high, so `.`
   beside a taller tile is a mistake. The message for over 2^48 cells points at the repeat, and doesn't
   give the limit on rings.
6. The rings are counted. The message points at the piece's name, and gives the number and the limit.
   If the piece has empty cells, it says that each counts as one.
7. A tube's girth is checked.
8. Unmet links, overfull rings and rings that are too tight are all reported, in the chart's order.
   - A link is reported once for each tile that it fails to meet.
   - An overfull ring is reported once, at its fullest copy.
   - A ring that's too tight is reported once, at the copy whose two thickest wires add up to most, and
     after its message for being overfull, if it has one. The thicker wire is named first.
   - The messages for overfull and too tight name only rings that stay. Ties between copies or wires
     go to the first in reading order.
9. A piece with no ring left, or of empty cells alone, gets a message at its name that says `no rings`.
10. The range for `--rows` may not go past the last row, however large its numbers are.
