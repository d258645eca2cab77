#!/bin/sh
# Runs $PROGRAM on an evening's rows of a sleeve, and on all but the first row of the largest piece.
set -eu

chart=$(dirname "$0")/../examples/european.maille
"$PROGRAM" "$chart" --piece sleeve --width 150 --height 100 > whole
"$PROGRAM" "$chart" --piece sleeve --width 150 --height 100 --rows 11-20 > evening
test "$(sed -n 3p evening)" = 'rows 11 to 20: 3,000 rings'

# No ring of this weave waits for a lower row, so the steps are those of the whole list.
sed -n '3009,6008s/^ //p' whole > expected
sed 1,9d evening | diff expected -

{ "$PROGRAM" "$chart" --width 2500 --height 1000 --rows 2-1000; echo "exit $?"; } |
  sed -n '2,3p;7p;10p;4995009,$p' > ends

diff - ends <<END
5,000,000 rings and 9,993,001 links
rows 2 to 1000: 4,995,000 rings
steel   1.2    4.8   4.00  4,995,000
   5001. r2c1.a (steel) through r1c1.b
5000000. r1000c2500.b (steel) through r1000c2500.a
exit 0
END
