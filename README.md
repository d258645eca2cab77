# maille

`maille` turns a text chart of a chainmaille weave into instructions. Chainmaille is metal fabric that's
woven from linked rings. A pattern author writes the chart once, and anyone who weaves from it can get
the rings to buy, and the order to add them in, for a piece of the size that they want. The program
first checks that the weave joins up, and that no ring has more going through it than will fit.

## A first piece

This is [examples/european.maille](examples/european.maille). It says how many rings fit through a
ring, and names one size of ring. Then it describes a *tile*, which is a small block of weave, and two
*pieces* that repeat the tile in rows and columns.

    # European 4-in-1: each ring goes through two in the line above and two in the line below.
    ratio 2.9 holds 4
    ratio 4.5 holds 6

    size steel wire 1.2 inner 4.8

    tile pair
      ring a b: steel
      link b: a east.a south.a southeast.a
    end

    piece sheet
      row*height pair*width
    end

    piece sleeve
      row*height pair*width
      join east west
    end

Build the program with `stet build`, which writes tmp/main. Then ask for a sheet that's two tiles wide
and two high:

    $ tmp/main examples/european.maille --width 2 --height 2
    sheet: 2 rows by 2 columns, flat
    8 rings and 9 links

    Ring totals
    size   wire  inner  ratio  rings
    steel   1.2    4.8   4.00      8

    Assembly
    1. r1c1.a (steel) to start
    2. r1c1.b (steel) through r1c1.a
    3. r1c2.a (steel) through r1c1.b
    4. r1c2.b (steel) through r1c2.a
    5. r2c1.a (steel) through r1c1.b
    6. r2c1.b (steel) through r2c1.a
    7. r2c2.a (steel) through r1c1.b, r1c2.b, r2c1.b
    8. r2c2.b (steel) through r2c2.a

Each step adds one ring, and says which earlier rings it goes through. `r2c1.a` is ring `a` of the tile
in row 2, column 1. The examples on this page run from the project's folder. To use the program
elsewhere, copy tmp/main to your PATH as `maille`.

If the chart has a mistake, you get messages that point into it, and no instructions. They go to
standard error. Here the chart is changed to say that only three rings fit:

    $ sed 's/holds 4/holds 3/' examples/european.maille | tmp/main - --width 2 --height 2
    <stdin>:8:8: error: r2c2.a is overfull: it holds 3 rings, but is linked with 4: r1c1.b, r1c2.b, r2c1.b, r2c2.b
      8 |   ring a b: steel
        |        ^
    <stdin>:2:1: note: `steel` has an aspect ratio of 4.00, so this row applies
      2 | ratio 2.9 holds 3
        | ^^^^^^^^^^^^^^^^^
    <stdin>:8:10: error: r1c1.b is overfull: it holds 3 rings, but is linked with 4: r1c1.a, r1c2.a, r2c1.a, r2c2.a
      8 |   ring a b: steel
        |          ^
    <stdin>:2:1: note: `steel` has an aspect ratio of 4.00, so this row applies
      2 | ratio 2.9 holds 3
        | ^^^^^^^^^^^^^^^^^

## Options

The command takes the chart's file, or `-` to read the chart from standard input.

| Option | What it does |
|-|-|
| `--piece NAME` | Makes this piece, and not the chart's first. |
| `--width N`, `--height N` | Set how often the piece repeats what it marks `*width` and `*height`. Each is needed if the piece uses it, and refused if it doesn't. |
| `--map` | Shows the piece's [shape](#shaped-pieces) in place of the list. It refuses the same pieces, in the same words. |
| `--rows 11-20` | Prints [just those rows](#just-some-rows). |

## Writing a chart

Write one statement on a line. `#` starts a comment, and indentation is up to you. A name is a
letter, and then any letters, digits, `-` and `_`. Define a size, a tile or a tile's own ring above
the line that uses it.

| Statement | Where | Meaning |
|-|-|-|
| `ratio 2.9 holds 4` | top | A row of the *fit table*. Four rings fit through a ring whose aspect ratio is 2.9 or more, up to the next `ratio`. |
| `size steel wire 1.2 inner 4.8` | top | A kind of ring. Use one unit for all of a chart's sizes, with up to six decimal places. |
| `tile NAME` … `end` | top | A block of weave. It has either rings and links, or rows of other tiles. |
| `piece NAME` … `end` | top | Something to make, from rows of tiles. |
| `ring a b: steel` | tile | Rings of one size. |
| `ring a b: steel needs 2` | tile | The same, but a copy is left out unless it's linked with at least 2 rings that stay. |
| `link a b: c east.d` | tile | Each ring before the colon goes through each one after it. |
| `row*2 edge pair*10 edge` | tile, piece | Tiles from west to east. Rows go from north to south. `*N` repeats a tile or the row. `.` in place of a tile is an empty cell. |
| `join east west`, `join north south` | piece | Joins two edges, to make a tube. Both close the tube into a loop. |

**Neighbors.** A tile of rings fills one cell of the piece. `east.d` is the ring named `d` in the next
cell to the east, whichever tile is there, and it's a mistake if that has no `d`. Such a link is
*unmet*. The directions are `north`, `northeast`, `east`, `southeast`, `south`, `southwest`, `west` and
`northwest`. A link that would cross the piece's outer border, or that points into an empty cell, is
left off. A link that's stated twice, or from both of its ends, is one link.

**The fit table.** A ring's aspect ratio is its inner diameter divided by its wire's thickness. The
table is refused if it has a ratio twice, holds fewer rings at a higher ratio, or starts above one of
the chart's sizes.

**Fit.** A ring is *overfull* if it's linked with more rings than the table allows. It's *too tight*
if the two thickest wires among those rings, or the only one, come to more than its inner diameter.
That compares one size with another, so don't mix inches and millimeters in a chart. Only the table
judges three or more wires together, so passing doesn't promise that a mixed weave closes.

**Nested tiles.** A tile made of rows takes up as many cells as the tiles in it, and links cross its
edges like any others. Tiles in one row have to be equally high, and rows equally wide. See
[examples/japanese.maille](examples/japanese.maille).

**Tubes.** A tube that's only one or two cells around is *too narrow*, and is refused, if a ring would
go through itself, or through another ring twice.

**The piece's size.** In a piece, `*width` and `*height` repeat by the numbers given as `--width`
and `--height`. So hems and clasps can stay as they are while the middle grows, as in
[examples/bracelet.maille](examples/bracelet.maille).

**Links that are never made.** Each word after the colon of a `link` line gets one warning if its tile
is in the piece, and every copy of it crosses the outer border or points into an empty cell:

    $ sed '18s/east.s2/southeast.s2/' examples/bracelet.maille | tmp/main - --width 30 > tmp/list
    <stdin>:18:23: warning: this link is never made, since every copy of it crosses the outer border
      18 |   link g1 g2: east.s1 southeast.s2
         |                       ^^^^^^^^^^^^

You may have meant it, so the instructions follow and the exit code is 0. Warnings go to standard
error, in the chart's order. They're judged on the whole piece before any ring is left out, so `--rows`
and `--map` get the same ones. A run that's refused has none. A link that's made even once gets no
warning, so one that points the wrong way can still go unnoticed.

**Before you publish a chart,** try a sample with at least three repeats each way. Links and fit are
checked only at the size that's asked for. A misspelled `south.aa` only gets a warning in a piece
that's one row high, or that has only empty cells south of that tile, and a ring may only be overfull
or too tight once it has all its neighbors.

A chart says which rings are linked, and not how they lie. Folds, leans and handedness, as in
Byzantine, are left to the author's own notes.

## Shaped pieces

`.` is one cell with no rings, in a piece or a nested tile. It repeats as a tile does, and rows still
have to be equally wide. `needs` cleans up the edges. This is from
[examples/earring.maille](examples/earring.maille):

    tile pair
      ring a: steel
      ring b: steel needs 2
      link b: a east.a south.a southeast.a
    end

    piece earring
      row pair*5
      row . pair*3 .
      row .*2 pair .*2
    end

The last `b` of each row would hang by one link, so it's left out:

    $ tmp/main examples/earring.maille --map
    earring: 3 rows by 5 columns, flat
    15 rings and 20 links
    3 rings left out for too few links

    Ring totals
    size   wire  inner  ratio  rings
    steel   1.2    4.8   4.00     15

    Map
    1 ####+
    2 .##+.
    3 ..+..

A cell is `#` if all its rings stay, `+` if only some do, `x` if none does, and `.` if it's empty.

A ring that's left out takes its links with it. That may leave its neighbors short, and they go too,
until none is short. A ring without `needs` always stays. The list, the totals and the counts cover
the rings that stay, and each keeps its label. A piece with no ring left is refused, and so is a chart
in which a ring needs more links than the table lets its size hold.

Unmet links and a tube's girth are judged before any ring is left out, so a misspelling is never
trimmed away. Overfull and too tight are judged on the rings that stay.

## Just some rows

If you weave from the top down, `--rows 3-4` gives the instructions for rows 3 to 4, both included,
and `--rows 3` for one row. Rows are numbered as in the labels.

    $ tmp/main examples/european.maille --width 2 --height 5 --rows 3-4
    sheet: 5 rows by 2 columns, flat
    20 rings and 27 links
    rows 3 to 4: 8 rings

    Ring totals
    size   wire  inner  ratio  rings
    steel   1.2    4.8   4.00      8

    Assembly
     9. r3c1.a (steel) through r2c1.b
    10. r3c1.b (steel) through r3c1.a
    11. r3c2.a (steel) through r2c1.b, r2c2.b, r3c1.b
    12. r3c2.b (steel) through r3c2.a
    13. r4c1.a (steel) through r3c1.b
    14. r4c1.b (steel) through r4c1.a
    15. r4c2.a (steel) through r3c1.b, r3c2.b, r4c1.b
    16. r4c2.b (steel) through r4c2.a

The heading describes the whole piece, apart from its last line. The totals and the list have only
the rings of those rows, and the step numbers go on from the rows above. With `--map`, only those rows
are drawn. The whole piece is still checked, and which rings are left out doesn't depend on the range.

The list takes it that all the rows above are woven, and none below. So it isn't always a stretch of
the whole list, where a ring may wait for a lower row so as to have something to go through. Here that
ring is added with its own row, `to start a separate part`, and the lower row joins it on.

**Switching lists.** A range is *in step* if the whole list adds all the rings of the rows above first,
then all those of the range, and only then any below. Only rings that stay count. Its steps are then the
whole list's steps of the same numbers, so you can switch either way by step number. Any other range
that has steps gets this line straight after `Assembly`:

    The whole list goes in another order, so don't switch lists by step number.

If you see it, keep to the kind of list that you began with. You can still leave the whole list at a
point where you've woven all the rows above the range, and nothing else.

Rows with no rings get an empty table and list. A range that's malformed, includes 0, runs backward
or goes past the last row is refused.

## Limits and exit codes

A piece may have up to 5,000,000 rings, and a larger one is refused at once. That counts the rings
before any is left out, and each empty cell as one. No tile or piece may have over 2^48 cells.

The piece is held in memory, and 5,000,000 rings of European 4-in-1 take about 800 MB and 3 to 4
seconds. A weave with more links takes more, and `--rows` takes up to half as much again if it asks for
most of the piece.

| Exit code | Meaning |
|-|-|
| 0 | The instructions were printed, perhaps with warnings. |
| 1 | The piece can't be made as asked. |
| 2 | The command line is wrong, the piece doesn't have those rows, or the file can't be read. |
| 3 | The output couldn't be written. |
| 102 | Memory ran out, though the system may kill the program first. |
| 141 | The output's reader left, as `head` does. |

## What's proved and what's tested

The proofs start once the chart and the command line have been read, and stop before anything is
written as text. Below, a ring *stays* if it isn't left out for too few links, and a list without
`--rows` is the list for all the rows.

These things are proved:
- **The piece** is laid out from the given chart, at the given size and with its seams, as
  [src/shapes.stet](src/shapes.stet) defines. Each ring that stays has the links that it `needs`, to
  rings that also stay, and no ring is left out that could have stayed, alone or with others. The count
  of rings left out is right, and so is whether the map takes a cell to be empty, or to keep all, some
  or none of its rings.
- **A piece is refused,** with at least one mistake, exactly when one of these is so. It or any tile
  isn't a rectangle, or has too many cells. Its width or height is missing or unused. It has too many
  rings, and then it's never laid out. A link is unmet or a tube is too narrow, before any ring is left
  out. Among the rings that stay, one is overfull or too tight. No ring stays.
- **The other refusals are exact too.** A fit table is refused just for the three faults given above.
  With a good table, `needs` is refused just when it's more than the size holds. With a good piece, a
  well-formed range is refused just when it goes past the last row.
- **A word of a `link` line has a warning** exactly when it states a link, in one of the piece's tiles,
  that meets its ring nowhere. No word has two.
- **The list** adds each ring that stays in its rows once, and no other. It makes each link between two
  rings that stay once, if the lower ring is in its rows, and no other. It only sends a ring through
  rings that it has added, or that stay in the rows above. It takes the rings in reading order wherever
  it can, and only starts a separate part when no ring that it has yet to add goes through the work so
  far.
- **Each size's total** is the number of rings of that size that the list adds. For the whole piece,
  that's also the number in its cells, less those that are left out.
- **Lists fit together.** Step numbers go on from the number of rings that stay in the rows above.
  Rows 1-10 and then 11-20 add the same rings and make the same links as rows 1-20, perhaps in another
  order. A range is judged to be in step exactly when it is, and its steps are then the whole list's
  steps of the same numbers, with the same rings woven before them.

These things are only tested, by examples and by comparing random charts with a slow model:
- **Reading** the chart and the command line is only tested. That includes which piece is picked, what
  each name and direction stands for, and that only `.` makes a cell with no rings.
- **All the printed text** is only tested: the labels, the list and its numbers, the totals, the map,
  the heading's counts of links and separate parts, and when the line about switching lists appears.
- **Which mistakes and warnings are printed** is only tested, with their order, reasons, rings and
  places. So is that a refused run has no warnings, and that `--map` and `--rows` report the same
  mistakes as a run without them.
- **That a run finishes,** doesn't crash, and stays quick when the longest strip unravels, is only
  tested.

Examples alone test the wording of the messages, mistakes in the notation or in a range, needing too
much, `link` lines with several rings on a side, and that warnings come before the instructions. That a
tile has no name twice, and no link from a ring to itself, is checked again on every run.
