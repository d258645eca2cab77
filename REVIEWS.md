# Reviews

## 2027-01-06, at 979976c: no bug found

Tried on the built program:
- 6,000 random charts against a model written for this review, with nested tiles, empty cells,
  `needs`, both seams, mixed wire and keywords as names. Each was run whole and for three ranges of
  rows, with the list or the map. All 4,305 that could be made had the model's heading, totals and
  list or map, and the rest were refused for the model's reason.
- 20,000 damaged copies of the examples: cut short, with lines lost or doubled, and with stray bytes
  and huge numbers. None crashed, and none printed instructions with a refusal.
- Odd ranges, widths and measures, names in other scripts, UTF-16, a chart given twice or through a
  link, the output piped back in, a full disk and a closed pipe.
- The sleeve at 150 by 100, the coaster, the cuff and the earring, a row at a time. The steps put
  together are the whole list.
- Pieces at the limit of 5,000,000 rings: square, one row, one column, a narrow tube, and one that
  unravels. Also an inlay written out cell by cell, 100,000 nested tiles, and 100,000 rings in a tile
  or links on a ring. None took over 5 s or 1.1 GB, apart from the dense weave below.

### For the owner to decide
README.md names each of these gaps, so they aren't bugs, but each could hurt a user. You settled the
second and third in an earlier ticket.

1. **Switching from the whole list to `--rows` by step number can lose rings.** Take the European
   `pair` in a U, as `row pair . pair` above `row pair*3`. Someone who stops after step 4 of the whole
   list has r1c1 and r2c1. `--rows 2` begins at step 5, which looks like the next one. But it adds r2c1
   again, and sends r2c3.a through r1c3.b, which isn't there. Only README.md warns of this. Should the
   output say so when a piece's two orders differ?
2. **Three or more thick wires can pass where they can't fit.** With `ratio 4 holds 6`, a ring of
   `wire 0.5 inner 3.2` that's linked with six of `wire 1.6 inner 8` gets a list, and exit 0. Two of
   those wires already span it, and six have one and a half times its area.
3. **A small sample hides a chart's mistakes.** The European example with `south.aa` for `south.a`
   passes at `--height 1`, and with `holds 3` for `holds 4` it passes at `--width 1`. Those lists are
   right, but an author could publish a chart that fails at any useful size.
4. **The limit counts rings, and not links.** 5,000,000 rings with 40 links each took 3.8 GB and 15 s,
   even with `--map`, and with no warning. That's far denser than the examples, but it could use up a
   small machine's memory.

## 2027-01-06, at e6639ba: no bug found

This review looked where the one above didn't. Tried on the built program:
- The messages for 12,000 random charts, against a model written for this review. The charts had tabs,
  wide and accented names, CR LF and byte-order marks. Every unmet link, overfull or tight ring, narrow
  tube and piece with no rings had the model's wording, rings, order, line, column and carets, and so
  did the places of the notes. The refused charts were spread over the list, `--map` and `--rows`.
- Six weaves that aren't among the examples: Byzantine, Half Persian 3-in-1, European 6-in-1,
  King's maille, and Japanese 6-in-1 and 12-in-2. Each had the right counts of rings and links when flat,
  as a tube and as a loop.
- 28 slips and odd spellings, such as `1,2`, `3/64`, `1.2mm`, `a, b:`, a lost `end` and invisible
  characters. Each was refused at its place, or read as README.md says. Stating links from their other
  end, or moving the fit table last, changed nothing. README.md's four samples print as shown.
- A reader that waits 11 minutes, as a pager would, and a chart that stalls as long halfway. Also
  non-blocking pipes, a terminal as input, and stopping and resuming the program. No output was lost.
  Closed streams, a limit on file size and odd file names got the right exit codes.
- Charts that are large in other ways: 20,000 sizes or pieces, 50,000 mistakes on one line, and 50 MB of
  one word or of blank lines. None took over 2 s. At 5,000,000 rings, time and memory are as README.md
  says. A fit table of 100 rows made that 4 s, and one of 1,000 rows 15 s.

### For the owner to decide
The four gaps above are still there. This one is close to the third, but no sample can show it.

5. **In a chain, a link that points the wrong way is dropped at every size.** In
   examples/bracelet.maille, change `link g1 g2: east.s1 east.s2` to
   `link g1 g2: east.s1 southeast.s2`. With `--width 30` it gets a list and exit 0, with 184 links in place
   of 244, so each gold ring misses a silver one. SPEC.md allows that, since the link crosses the outer
   border. But README.md's safeguard, a sample with three repeats each way, can't be used on a piece
   that's always one row high and refuses `--height`. Should the output mention a link that's never
   made anywhere in the piece?
