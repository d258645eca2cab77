#!/bin/sh
# Runs $PROGRAM on the longest strip that can unravel, and on as many empty cells as the limit allows.
set -eu

cat > chart <<END
ratio 2.5 holds 2
size steel wire 1 inner 3.5
tile clasp
  ring a: steel
  link a: east.a
end
tile unit
  ring a: steel needs 2
  link a: east.a
end
piece eastward
  row unit*width clasp
end
piece westward
  row clasp unit*width
end
piece sparse
  row*height .
  row clasp
end
END

for piece in eastward westward; do
  "$PROGRAM" chart --piece $piece --width 4999999 > list
  test "$(sed -n 2p list)" = '1 ring and 0 links'
  test "$(sed -n 3p list)" = '4,999,999 rings left out for too few links'
done

{ "$PROGRAM" chart --piece sparse --height 4999999 --map; echo "exit $?"; } | sed -n '9p;5000008,$p' > ends

diff - ends <<END
      1 .
5000000 #
exit 0
END
