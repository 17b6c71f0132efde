#!/bin/sh
# Runs the built program, $PROGRAM, on the example plant's 3,168 schedules. It starts in an empty
# folder.
set -eu

example="$(dirname "$0")/../examples/francis.json"

expect_line() {
  grep -qxF -- "$1" out || { echo "expected '$1', but got:"; cat out; exit 1; }
}

"$PROGRAM" "$example" > out
expect_line 'Schedules that pass at 3 starting flows: 762 of 3,168.'
expect_line 'Each run goes on for 748.800 s after the gates shut.'
expect_line 'Recommended, with a margin of 8.9%:'
expect_line '  close to 60% of the starting opening in  100 ticks  2.000 s'
expect_line '  close the rest of the way in             170 ticks  3.400 s'

code=0
sed 's/"step": [0-9]*/"step": 1000/' "$example" | "$PROGRAM" - > /dev/full 2> err || code=$?
[ "$code" = 3 ] || { echo "lost output gave exit code $code: $(cat err)"; exit 1; }
