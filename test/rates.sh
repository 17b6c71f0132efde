#!/bin/sh
# Runs the built program, $PROGRAM, on the example plant with fixed rates. The reports beside this
# script are the owner's.
set -eu

here="$(dirname "$0")"
example="$here/../examples/fixed_rates.json"

# Takes the flows, each range as "from to step", the exit code and the report's name.
check() {
  range='s/\([0-9]*\) \([0-9]*\) \([0-9]*\)/"from": \1, "to": \2, "step": \3/'
  sed -e "s/\[3, 7, 10\]/[$1]/" \
    -e "/first_ticks/s/{.*}/{ $(echo "$2" | sed "$range") }/" \
    -e "/knee_percent/s/{.*}/{ $(echo "$3" | sed "$range") }/" \
    -e "/second_ticks/s/{.*}/{ $(echo "$4" | sed "$range") }/" \
    "$example" > plant.json
  code=0
  "$PROGRAM" plant.json > out || code=$?
  [ "$code" = "$5" ] || { echo "$6 gave exit code $code"; exit 1; }
  diff "$here/rates_$6.out" out
}

#     flows      first stages   knees        second stages
check '3, 7, 10' '180 240 60'   '20 40 20'   '200 320 120' 0 recommended
check '3'        '100 200 100'  '30 100 70'  '110 170 60'  0 below_knee
check '3, 7, 10' '240 240 1'    '20 20 1'    '320 320 1'   1 nearest_miss

# The whole sweep has the same winner as the first of those, so all but its chart is the same.
"$PROGRAM" "$example" > out
grep -qxF 'Schedules that pass at 3 starting flows and 93 part loads: 213 of 3,168.' out ||
  { cat out; exit 1; }
sed -n '/^Recommended/,$p' "$here/rates_recommended.out" > expected
sed -n '/^Recommended/,$p' out | diff expected -
