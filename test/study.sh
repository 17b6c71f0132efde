#!/bin/sh
# Runs the built program, $PROGRAM, on a whole study: 19,565 schedules on a 9 km tunnel, and then 363
# around the winner. The checksums are of the reports from a version that took no shortcuts, as in
# src/plain_lanes.tests and src/textbook.tests, but for their third lines. Its sweep's runs were a
# tenth as long, which makes no difference to this plant.
set -eu

plant="$(dirname "$0")/../examples/long_tunnel.json"

expect_report() {
  [ "$(cksum < out)" = "$1" ] || { echo "the report has changed:"; cat out; exit 1; }
}

"$PROGRAM" "$plant" > out
expect_report '782795951 44882'

sed -e 's/"from": 90, "to": 300, "step": 5/"from": 85, "to": 95/' \
  -e 's/"from": 10, "to": 70, "step": 5/"from": 59, "to": 61/' \
  -e 's/"from": 20, "to": 360, "step": 10/"from": 165, "to": 175/' "$plant" | "$PROGRAM" - > out
expect_report '3672792508 6237'
