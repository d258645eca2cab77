#!/bin/sh
# Runs $PROGRAM on a tube of two million rings, which is some fifty mail shirts.
set -eu

"$PROGRAM" "$(dirname "$0")/../examples/european.maille" --piece sleeve \
  --width 1000 --height 1000 > list

# Each b goes through four rings, except in the last row, where it goes through two.
test "$(sed -n 2p list)" = '2,000,000 rings and 3,998,000 links'
test "$(sed -n 6p list)" = 'steel   1.2    4.8   4.00  2,000,000'
test "$(awk '$4 == "through" { links += NF - 4 } END { print links }' list)" = 3998000
test "$(tail -n 1 list)" = '2000000. r1000c1000.b (steel) through r1000c1.a, r1000c1000.a'
