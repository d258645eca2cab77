#!/bin/sh
# Tests the output and exit codes of the built program, $PROGRAM. It runs in an empty folder.
set -eu

# Runs a command, saves what it prints in the files out and err, and checks its exit code.
expect_exit() {
  expected_code=$1
  shift
  code=0
  "$@" > out 2> err || code=$?
  if [ "$code" != "$expected_code" ]; then
    echo "$*: expected exit code $expected_code, but got $code: $(cat err)"
    exit 1
  fi
}

expect_text() {
  grep -qF -- "$2" "$1" || { echo "expected '$2' in $1, but got: $(cat "$1")"; exit 1; }
}

examples=$(dirname "$0")/../examples

expect_exit 0 "$PROGRAM" "$examples/european.maille" --width 2 --height 2
expect_text out '7. r2c2.a (steel) through r1c1.b, r1c2.b, r2c1.b'

sed 's/holds 4/holds 3/' "$examples/european.maille" > tight.maille
expect_exit 1 "$PROGRAM" tight.maille --width 2 --height 2
expect_text err 'tight.maille:8:10: error: r1c1.b is overfull'
test ! -s out

# Where both streams go to one place, a warning comes before the instructions.
sed 's/g2: east.s1 east.s2/g2: east.s1 southeast.s2/' "$examples/bracelet.maille" > slip.maille
expect_exit 0 sh -c '"$0" slip.maille --width 30 2>&1' "$PROGRAM"
head -n 1 out | grep -q '^slip.maille:18:23: warning: .*never made'
test "$(sed -n 5p out)" = '124 rings and 184 links'

expect_exit 2 "$PROGRAM" missing
expect_text err 'no such file or folder'

# No machine has room for this piece, so it has to be refused before it's laid out.
expect_exit 1 "$PROGRAM" "$examples/european.maille" --width 16777216 --height 16777216
expect_text err 'the limit is 5,000,000'
test ! -s out

expect_exit 0 "$PROGRAM" --help
expect_text out usage

# A list that's cut short mustn't look like a whole one.
if [ -w /dev/full ]; then
  expect_exit 3 sh -c '"$0" "$1" --width 2 --height 2 > /dev/full' "$PROGRAM" "$examples/european.maille"
  expect_text err 'the output is incomplete'

  # A warning that can't be written doesn't cost the list.
  expect_exit 0 sh -c '"$0" slip.maille --width 30 2> /dev/full' "$PROGRAM"
  expect_text out '124. r1c32.s2'
fi
