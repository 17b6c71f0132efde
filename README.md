# gates

When a hydro turbine loses its load, closing the gates quickly hammers the pipe, and closing them
slowly lets the rotor race. `gates` simulates thousands of two-stage closing schedules, charts the
ones that pass, recommends the one with the most margin, and shows its pressure extremes along the
pipe.

    stet build -o tmp/gates
    tmp/gates examples/francis.json

Part of what that prints:

    Recommended, with a margin of 8.9%:
      wait                                      10 ticks  0.200 s
      close to 60% of the starting opening in  100 ticks  2.000 s
      close the rest of the way in             170 ticks  3.400 s

A margin is the share of the room between steady running and a limit that's left unused. A
schedule's margin is its least, over every limit, place and starting flow. A margin of zero passes,
so put any allowance into the limits.

It exits with 0 if it recommends a schedule, 1 if none passes, 2 if the plant can't be read or
simulated, and 3 if the output was lost. `-` reads the plant from standard input.

## Fixed times or fixed rates
By default the governor has **fixed times**. From part load, its knee is a share of the starting
opening, and both stages take as long as from full load. A governor with **fixed rates** shuts sooner
from part load, and can hammer much harder. For one of those, give the controller
`"closing": "fixed_rates"`, as [examples/fixed_rates.json](examples/fixed_rates.json) does:

    tmp/gates examples/fixed_rates.json

Part of what that prints:

    Schedules that pass at 3 starting flows and 93 part loads: 213 of 3,168.

    Recommended, with a margin of 5.2%:
      wait                             10 ticks  0.200 s
      close from 100% to 40% open in  180 ticks  3.600 s
      close the rest of the way in    200 ticks  4.000 s

    The worst part load for each limit:
         Flow  Opening  Limit            Reached    Allowed  Margin  Where
    1.42 m³/s    12.0%  high pressure    265.6 m    270.0 m    6.6%  Inlet pipe at 1880 m
    9.99 m³/s    93.0%  low pressure     410.7 m    392.0 m   69.7%  surge shaft level
    9.99 m³/s    93.0%  speed          855.3 rpm  870.0 rpm    5.4%  rotor

A schedule then gives the stroke from 100% open, even if the curves end lower, and that sets the two
rates. The gates leave their starting opening at the first rate, and take the second from the knee
down. They're where the rates put them at each whole tick, and move steadily between ticks.

Besides your flows, each schedule is tried from steady running at every whole percent of opening,
from 1% up to your largest flow's. These part loads count as your flows do. If one is beyond the
curves (exit 2) or leaves no room to a limit (exit 1), the lowest is named and there's no report.

**Nothing is promised between whole percents,** where peaks 0.6 m higher have been seen.

## The schedule in use
To find out whether the governor's present setting is safe, give it to the controller:

    "in_use": {"first_ticks": 163, "knee_percent": 37, "second_ticks": 148}

All three are required, and are whole numbers: 1 to a billion ticks, and a knee of 1% to 100%. It
needn't be on the sweep's grid, or inside its ranges. It's judged as if you'd swept it alone, with
the same delay and kind of closing, from every starting flow and part load. The report gets a fifth
line, in one of these forms:

    In use: 163 ticks to a knee of 37%, then 148 ticks. It passes, with a margin of 8.3%.
    In use: 1 tick to a knee of 95%, then 120 ticks. It fails on high pressure, with a margin of -130.2%.
    In use: 1,200 ticks to a knee of 50%, then 300 ticks. It takes the turbine beyond its curves.

A failure names the limit that it's furthest past: `high pressure`, `low pressure` or `speed`, and the
first of those if they're equal. If it leaves the curves from any start, it gets the last form,
whatever else it broke. A failure doesn't change the exit code. But one that would take over a
billion steps is refused with exit 2, as it would be in a sweep.

The first line's count and the chart cover just the sweep. **If the schedule in use passes with more
margin than any there, it's the one that's recommended,** with exit 0, even if the count is 0. The
chart then has no `@`, unless it has a cell for that schedule. If nothing passes, the schedule in use
can be the nearest miss in the same way.

## The plant file
It's JSON, like [examples/francis.json](examples/francis.json). Levels and elevations share one
datum, and pressures are in metres of water above the atmosphere's. Unknown fields are refused.

| Field | What it holds |
|-|-|
| `reservoir_level_m`, `tailwater_level_m` | The water levels above and below the plant |
| `intake_elevation_m` | Where the first section starts |
| `sections` | From intake to turbine, each with `name`, `length_m`, `diameter_m`, `wave_speed_m_s`, Darcy's `friction_factor` and `end_elevation_m`. It may have its own `max_pressure_m` |
| `surge_shaft` (optional) | The section that it stands `after`, its `area_m2`, and its lowest and highest safe levels, `floor_m` and `top_m`. Its inlet loses `throttle_s2_m5` × Q² metres (default 0) |
| `turbine` | `diameter_m`, `speed_rpm`, `inertia_kg_m2` of all that rotates, rising `speed_factors` (n_ED, with n in turns a second), and `curves`. Each curve has an `opening_percent` above 0, and `flow_factors` (Q_ED) and `torque_factors` (T_ED) at those speeds, as in IEC 60193 |
| `starting_flows_m3_s` | A schedule has to pass from every one |
| `limits` | `max_pressure_m`, `min_pressure_m` (-10 or more) and `max_speed_rpm` |
| `controller` | `tick_ms`, `delay_ticks` before the gates move (default 0), and `closing`, which is `"fixed_times"` (the default) or `"fixed_rates"`. It may have the schedule that's `in_use` |
| `sweep` | `first_ticks`, `knee_percent` and `second_ticks`, each with whole `from`, `to` and `step` (default 1). Every combination is tried |
| `accuracy` (optional) | `penstock_reaches`, the fewest below the shaft (32); `wave_speed_tolerance_percent`, how far a wave speed may be changed to fit the time step (2); and `follow_at_least_s` (0), which is explained below |

Neighboring curves may be at most 25 points of opening apart, counting shut gates as a curve at 0%.
That goes for the whole list, whatever the starting flows, but the last curve needn't be at 100%.
Otherwise the plant is refused, with the two openings of its lowest gap. Flow and torque are still
assumed to follow straight lines between the curves, and from the first curve down to shut gates.

## How long a run lasts
Every schedule is judged over one time after its gates shut, which is on the report's third line.
The count, the marks, the shades and the choice all go by it. **Nothing is promised about echoes
after that time.**

Take the longest of these, and round it up to whole ticks:
- one swing of the surge shaft, if there is one
- ten periods of the pipe, where a period is four times a wave's journey from intake to turbine
- `follow_at_least_s`

Steady flow is checked for that long, and each schedule is followed for **ten times** that. So
`follow_at_least_s` does nothing until it's over a tenth of the time in the report. For the example,
74 leaves the time at 748.8 s, and 100 makes it 1,000 s.

## Close margins
The sweep rounds to single precision. **Only margins within 0.01 points of each other, or of zero,
may fall either way**, inside the boundary below. The schedule that's shown is worked out again in
double precision, so this doesn't affect its figures, or whether it passes.

| | The boundary | The long tunnel has |
|-|-|-|
| Reaches | at most 1,000 | 810 |
| Time step | at least 5 ms | 10 ms |
| Steps until the gates shut | at most 10,000 | 1,340 |
| Steps in a whole run | at most 400,000 | 325,300 |
| `friction_factor`, in every section | at least 0.008 | 0.011 |
| J, the largest wave speed × water speed / g of any section | at most 600 m | 577 m |
| Room to the limit that sets the margin | at least 50 m, or 10 rpm | 66 m, or 270 rpm |

There, each margin is right to 0.005 points. For a schedule that goes past a limit, that's a share
of its whole swing, so at -100% it's 0.01 points. Beyond the boundary, these bounds hold:
- **With less room**, and all else inside, a pressure or the shaft's level is right to 2.5 mm, and a
  speed to 0.0005 rpm. With 10 m of room, that's 0.025 points. Either is right to 0.005% of its
  swing if that's more.
- **With anything else outside**, take a millionth of the square root of the run's steps. A pressure
  or the shaft's level is right to that share of J plus the widest swing of any pressure, and a
  speed to that share of its peak. With a million steps, a J of 500 m and a swing of 100 m, that's
  0.6 m. This is tested up to 2,500 reaches or 10 million steps, and most plants do far better.

A margin may then fall either way if it's within that bound of zero, or twice it of another. The
same rounding decides whether a run that just grazes the edge of the curves is marked `?`. To be sure
of one schedule, try it alone.

## How it works
It uses the method of characteristics, with steady friction, a rigid column of water in the shaft,
and straight lines between the curves' points. It leaves out the draft tube, velocity head, local
losses and column separation.

There are two solvers. src/lanes.stet runs a schedule in each of 16 single-precision SIMD lanes, on
every core. src/trace.stet works in double precision, and reviews the winner, or the nearest miss,
at every node and step, over the same time.

The lanes leave out work that can't change the report:
- Schedules with the same first stage share it, and share the far end of the tunnel until their
  second stage's waves get there (src/trunk.stet).
- Pressures aren't recorded where they can't be a schedule's worst (src/tiles.stet).
- Once the gates have shut, the water's energy limits every later pressure (src/forecast.stet). A run
  ends as soon as that can't change the schedule's mark, which for most is at once.

These times are for fixed times and five starting flows, on four cores with AVX-512:

| Plant | Reaches | 19,565 schedules | 363 around the winner | Memory |
|-|-|-|-|-|
| The example's, with a 1.2 km tunnel | 158 | 0.25 s | 0.04 s | 5 MB |
| [examples/long_tunnel.json](examples/long_tunnel.json), 9 km | 810 | 0.65 s | 0.27 s | 7 MB |
| A 2 km tunnel and a 12 m inlet pipe | 545 | 1.7 s | 0.29 s | 6 MB |

It can be tens of times slower if the tunnel, the shaft or a late echo sets the margin, since runs
then have to go on for longer. Halving the time step takes at least four times as long, and a very short section
forces a short step, so merge it with its neighbor.

With fixed rates, each part load costs about as much as a flow. The example's 3,168 schedules take
2.5 s and 11 MB, and the long tunnel's 19,565 take 20 s and 26 MB.

## What's proved, and what isn't
The *lanes* are the fast solver, which sweeps every schedule. The *review* is the double-precision
run of the one that's shown. A *start* is a starting flow or a part load.

These gaps apply to everything below:
- The proofs are about runs that come to an answer. That a sound plant isn't refused is only tested.
- They go by the pressures, speeds and margins that the solvers work out, and those are only tested.
  So are the report's words and figures, and the exit code.
- **Nothing bounds the error from cutting the pipe into reaches.** "Close margins" covers only
  rounding. With a surge shaft, a schedule recommended with a margin of 19% has failed on a finer
  grid ([REVIEWS.md](REVIEWS.md)). Before you rely on a schedule, try it alone and keep doubling
  `penstock_reaches` until its margin settles.

**Proved**
- At every tick, a schedule's gate position is no higher than at any earlier one. With fixed times,
  it's at the knee when the first stage ends, and shut from the end of the second. Times are whole
  ticks by their type. The lanes' gates go through those same positions in each stage, however long
  it is.
- With fixed rates, from any start, each tick's position is within 0.0000004 points of where the two
  rates put the gates, and they shut on the first tick that the rates say. Turning the starting
  opening into the whole number that this proof uses is only tested.
- With fixed rates, every whole percent up to each flow's opening is a start, and so counts in the
  review and the steady check below. That part loads stop there, and the flow that each one passes,
  are only tested.
- The gates don't reopen between ticks either, even by a rounding, and shut gates have an opening of
  exactly zero. That holds in both solvers. That an opening is the right size, and that the solvers
  take each step and stage at the right time, is only tested.
- No starting flow's opening is past the last curve, and nothing is simulated on curves that are
  over 25 points apart, counting from shut. Which gap is named is only tested.
- The sweep lists every schedule in the plant's ranges, and no other. That the lanes run each one
  from every start, and give it its own result, is only tested.
- If any schedule passes, one is recommended, and none that passes has over 0.01 points more margin
  than it shows. A nearest miss broke a limit in its review, and no schedule that stayed on the
  curves has over 0.01 points more margin than it shows.
- The schedule in use gets the same result as a sweep of just that schedule. That adding `in_use` to
  a plant file changes no sweep's results is only tested.
- If the schedule in use or the sweep's best passes, the one that's shown passes. If both pass, or
  both are nearest misses, the other has no more margin. Which of equals is shown is only tested.
- The review runs from every start, and takes every tick in order, from steady running until the
  time after the gates shut is up. How long that time is, and what happens within a tick, are only
  tested.
- A schedule gets a shade on the chart only if it passes. Ending its run early can't change whether
  it passes, provided that the forecast of later pressures holds. The forecast, and where each mark
  goes on the chart, are only tested.

**Checked on every run**
- The recommended schedule is simulated again from every starting flow and part load, and has to
  stay on the curves and within every limit at every node. It's proved that the study can't
  recommend one that fails this check. The check itself is only tested, at every node.
- With the gates held still, the double-precision solver has to keep every pressure within 0.01% of
  the net head. It's proved that there's no report unless that held from every start.
- Each lane's gates have to be where its first stage ends when its second stage starts.

**Only tested**
- The physics, against Joukowsky's rise, Allievi's equations, a wave at a joint, a shaft's swing
  with and without a throttle, and the rotor's momentum. Nothing was compared with a real plant.
- That both solvers agree with the textbook one in src/textbook.tests, on generated plants and
  turbine curves: the review to 10⁻⁸ m at every node, and the lanes to 0.01 points of margin. The
  textbook reads the curves by itself, but shares the grid and the steady start. Also that both
  solvers stop at the edge of the curves, and that the lanes hold steady flow and don't affect each
  other. Those plants have coarse grids. The textbook follows fixed rates by itself, and the review
  is within 0.02 mm of it there.
- The bounds on rounding, which were measured and not derived. test/rounding.sh puts each kind of
  limit 0.005 points or 2.5 mm to either side of a schedule's extreme, on the long tunnel's grid and
  over its whole time. test/fine_ticks.sh has 1,580 reaches and 2 million steps. slow/rounding.stet,
  which is run by hand, holds over 6,000 drawn plants to the bounds, inside the boundary and beyond.
  Some 900 of them have fixed rates.
- That a schedule has the same verdict and margin on the chart as when it's tried alone.
- That the lanes' shortcuts give the same marks, nearest miss and passing margins, to the bit, as
  src/plain_lanes.tests, which takes none, and that a limit 2 cm to either side of a run's extreme
  gets the right verdict.
- The forecast of later pressures, which the review doesn't use. It's argued in comments, with an
  allowance of 2% for what the argument leaves out. Each bound in the argument is measured, from
  generated states and from ones that come close to it (src/forecast.tests and src/ceiling.tests).
- Reading the plant, cutting it into nodes, and the rest of what's printed.
