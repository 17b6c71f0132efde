#!/bin/sh
# Runs the built program, $PROGRAM, on the long tunnel's 810 reaches for the whole 54 minutes, with
# a limit just to either side of a schedule's extreme. The chart and the schedule alone both have to
# tell which. For two margins 0.01 points apart to keep their order, each has to be right to 0.005,
# which is 2.5 mm in 50 m of room and 0.01 rpm in 200.
set -eu

example="$(dirname "$0")/../examples/long_tunnel.json"

# Takes a limit's value and the second stages to try. The other limits are out of the way.
run() {
  sed -e "$change" \
    -e 's/, "max_pressure_m": [0-9]*$//' \
    -e 's/"max_pressure_m": 270/"max_pressure_m": 999/' \
    -e 's/"min_pressure_m": 2/"min_pressure_m": -10/' \
    -e 's/"max_speed_rpm": 870/"max_speed_rpm": 9999/' \
    -e "s/\"$limit\": [-0-9]*/\"$limit\": $1/" \
    -e "s/\[2, 4, 6, 8, 10\]/[$flow]/" \
    -e "s/\"from\": 90, \"to\": 300, \"step\": 5/\"from\": $first, \"to\": $first/" \
    -e "s/\"from\": 10, \"to\": 70, \"step\": 5/\"from\": $knee, \"to\": $knee/" \
    -e "s/\"from\": 20, \"to\": 360, \"step\": 10/$2/" "$example" > plant.json
  "$PROGRAM" plant.json > out || true
}

expect_passing() {
  grep -qxF "Schedules that pass at 1 starting flow: $1." out ||
    { echo "expected $1 to pass at $limit $2, but got:"; head -n 20 out; exit 1; }
}

# The rival has more margin, so it's the one that's reviewed, and the sweep alone marks the other.
check() {
  change=$1 flow=$2 first=$3 knee=$4 second=$5 rival=$6 limit=$7 passing=$8 failing=$9
  low=$((second < rival ? second : rival)) high=$((second < rival ? rival : second))
  both="\"from\": $low, \"to\": $high, \"step\": $((high - low))"
  alone="\"from\": $second, \"to\": $second"
  run "$passing" "$alone"; expect_passing '1 of 1' "$passing"
  run "$failing" "$alone"; expect_passing '0 of 1' "$failing"
  run "$passing" "$both"; expect_passing '2 of 2' "$passing"
  run "$failing" "$both"; expect_passing '1 of 2' "$failing"
}

no_shaft='/"surge_shaft"/,/},/d'

#     change      flow, schedule and rival  limit          passing  failing
check ''          10 90    60   150    400  max_pressure_m 266.7544 266.7494
check ''          10 90    60   170    100  max_speed_rpm  831.2234 831.2034
check ''          10 90    60   170    3000 min_pressure_m 18.5039  18.5089
check ''          10 90    60   170    3000 top_m          433.8152 433.8102
check ''          10 90    60   170    3000 floor_m        411.0845 411.0895
check "$no_shaft" 6  20    70   1000   2000 max_pressure_m 271.1704 271.1638
