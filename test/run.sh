#!/bin/sh
# Runs the built program, $PROGRAM, on the example plant. It starts in an empty folder.
set -eu

example="$(dirname "$0")/../examples/francis.json"

"$PROGRAM" "$example" > out
grep -q '^Recommended' out

code=0
"$PROGRAM" "$example" > /dev/full 2> err || code=$?
[ "$code" = 3 ] || { echo "lost output gave exit code $code: $(cat err)"; exit 1; }
