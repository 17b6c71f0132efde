# Notes

## Open questions
- **What does a schedule do from part load?** SPEC.md doesn't say. Here the knee is a share of the
  starting opening, so both stages take the same whole ticks at every flow. A governor that closes
  at two fixed rates would shut sooner from part load, and hammer harder than this program says.
  With one, the example's recommendation reaches 296.5 m from 3 m³/s, against a limit of 270 m.
- **What is "the most margin", across metres and rpm?** Here each limit has some room between steady
  running and the limit. A margin is the share of that room that's left at the worst place, moment
  and starting flow, and a schedule's margin is the least of its three.
- **What is the tolerance for steady flow?** Here it's 0.01% of the net head, with the generator
  still on the grid. Without its load, a turbine speeds up even though its gates are still.
- **Should a recommendation need a least margin?** Here any margin will do, even 0. But a finer grid,
  with truer wave speeds, has taken up to 0.9 points off a winner's.
- **Which files does the laboratory supply?** None came with SPEC.md. The format is this program's
  own, and the example plant is invented.

## Rules that must always hold
1. A recommended schedule keeps within the high pressure, low pressure and speed limits, all along
   the pipe, at every starting flow that I supplied.
2. No schedule that passes has more margin than the recommended one, and if any passes, I get one.
3. A schedule's times are whole controller ticks, and its gates shut and never reopen.
4. With the gates held still, steady flow stays steady.
5. A schedule never passes on a guess about what my turbine does beyond its curves, and none is
   judged on curves that are over 25 points apart, counting from shut.
6. A schedule's result doesn't depend on which other schedules were tried beside it. It passes on
   the chart just when it passes if I try it alone, apart from the stated rounding.

## Other rules
- The shaft's top counts as a high pressure limit, and its floor as a low one.
- Touching a limit passes. But if steady running already touches one, there's no room to measure a
  margin in, so nothing is swept, and the command names the place and exits with 1.
- Of schedules with equal margins, the lowest knee wins, then the shortest first stage, then the
  shortest second.
- The sweep rounds its pressures, so margins that are very close to each other, or to zero, may fall
  either way, except in the schedule that's shown. That's about 0.01 points, or a few millimetres.
  With thousands of reaches it can be 2 cm.
- A printed margin is rounded down.
- A run stops where the turbine leaves its curves. The chart shows `?` if it had broken no limit by
  then. Any other failure is marked by the limit that it's furthest past.
- When nothing passes, the nearest miss is shown: the schedule with the most margin, of those that
  stay on the curves.
- Shut gates pass no water and give no torque. Below the first curve, both fall in a straight line.
- A starting flow gets the smallest opening that passes it, and is refused if there's none.
- Curves whose flow falls as the head rises, like a pump-turbine's S, are refused.
- A plant is refused if it would need over a million reaches, a hundred million schedules, or a
  billion steps for its longest closing and a tenth of the time after it, since it couldn't finish
  or fit in memory. A quantity can be up to a billion in size, and one that has to be positive can
  be down to a millionth.
