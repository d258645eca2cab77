#!/bin/sh
# Runs $PROGRAM on a piece with just as many rings as the limit allows.
set -eu

chart=$(dirname "$0")/../examples/european.maille
{ "$PROGRAM" "$chart" --width 2500 --height 1000; echo "exit $?"; } | sed -n '2p;5000008,$p' > ends

diff - ends <<END
5,000,000 rings and 9,993,001 links
5000000. r1000c2500.b (steel) through r1000c2500.a
exit 0
END
