#!/bin/sh
# Runs the built program, $PROGRAM, on the owner's cases of a schedule in use.
set -eu

examples="$(dirname "$0")/../examples"

# Takes an example's name and the sweep's ranges, each as "from to step".
plant() {
  range='s/\([0-9]*\) \([0-9]*\) \([0-9]*\)/"from": \1, "to": \2, "step": \3/'
  sed -e "/first_ticks/s/{.*}/{ $(echo "$2" | sed "$range") }/" \
    -e "/knee_percent/s/{.*}/{ $(echo "$3" | sed "$range") }/" \
    -e "/second_ticks/s/{.*}/{ $(echo "$4" | sed "$range") }/" \
    "$examples/$1.json" > plant.json
}

# Takes a schedule's three numbers, the exit code and the fifth line. The rest of the report has to
# be what it is with no schedule in use.
check() {
  in_use="\"in_use\": { \"first_ticks\": $1, \"knee_percent\": $2, \"second_ticks\": $3 }"
  code=0
  sed "s/\"tick_ms\"/$in_use, &/" plant.json | "$PROGRAM" - > out || code=$?
  [ "$code" = "$4" ] || { echo "$in_use gave exit code $code"; exit 1; }
  "$PROGRAM" plant.json | awk -v line="$5" 'NR == 5 { print line } { print }' | diff - out
}

plant francis '100 110 10' '60 60 1' '155 185 15'
check 163 37 148 0 \
  'In use: 163 ticks to a knee of 37%, then 148 ticks. It passes, with a margin of 8.3%.'
check 100 60 170 0 \
  'In use: 100 ticks to a knee of 60%, then 170 ticks. It passes, with a margin of 8.9%.'
check 1 95 120 0 \
  'In use: 1 tick to a knee of 95%, then 120 ticks. It fails on high pressure, with a margin of -130.2%.'

# This one isn't the owner's. It takes over five hours to close, far beyond the sweep's ranges.
check 1000000 37 1000 0 \
  'In use: 1,000,000 ticks to a knee of 37%, then 1,000 ticks. It fails on speed, with a margin of -45.9%.'

# These curves lack the three highest speeds.
sed -E '/_factors/s/(, *[-0-9.]+){3}\]/]/' plant.json > short.json
mv short.json plant.json
check 1200 50 300 0 \
  'In use: 1,200 ticks to a knee of 50%, then 300 ticks. It takes the turbine beyond its curves.'

plant francis '200 220 20' '50 50 1' '200 230 30'
check 400 45 250 1 \
  'In use: 400 ticks to a knee of 45%, then 250 ticks. It fails on speed, with a margin of -18.7%.'

plant fixed_rates '180 190 10' '40 40 1' '200 200 1'
check 240 20 320 0 \
  'In use: 240 ticks to a knee of 20%, then 320 ticks. It fails on high pressure, with a margin of -17.3%.'
