#!/bin/sh
# Runs the built program, $PROGRAM, on the example with no shaft and with ticks of 1 ms, which makes
# for 1,580 reaches and over 2 million steps. Both schedules keep about 4 cm above the low limit.
set -eu

sed -e '/"surge_shaft"/,/},/d' \
  -e 's/, "max_pressure_m": 75//' \
  -e 's/\[3, 7, 10\]/[5]/' \
  -e 's/"min_pressure_m": 2,/"min_pressure_m": 18.67,/' \
  -e 's/"tick_ms": 20, "delay_ticks": 10 }/"tick_ms": 1 }, "accuracy": { "follow_at_least_s": 200 }/' \
  -e 's/"max_pressure_m": 270/"max_pressure_m": 400/' \
  -e 's/"from": 90, "to": 300, "step": 10/"from": 5980, "to": 6000, "step": 20/' \
  -e 's/"from": 10, "to": 60, "step": 10/"from": 20, "to": 20/' \
  -e 's/"from": 20, "to": 365, "step": 15/"from": 6000, "to": 6000/' \
  "$(dirname "$0")/../examples/francis.json" > plant.json

"$PROGRAM" plant.json > out || { echo "exit code $?:"; cat out; exit 1; }
grep -qxF 'Schedules that pass at 1 starting flow: 2 of 2.' out || { cat out; exit 1; }
