# Notes

## Open questions
- What if the schedule in use has more margin than any in the sweep? The ticket keeps only the count
  and the chart's cells to the sweep, so rule 2 decides. If it passes, it's recommended, with exit 0,
  even when the count is 0. If nothing passes, it can be the nearest miss too.
- With fixed rates, what if one of my flows leaves no room to a limit, and a part load is also beyond
  the curves? "My own flows are named first" is taken to hold within each fault, so the part load is
  named, with exit 2.

## Rules that must always hold
1. A recommended schedule keeps within the high pressure, low pressure and speed limits, all along
   the pipe, at every starting flow that I supplied. With fixed rates, it does from every part load
   too.
2. No schedule that passes has more margin than the recommended one, and if any passes, I get one.
   That includes the schedule in use.
3. A schedule's times are whole controller ticks, and its gates shut and never reopen.
4. With the gates held still, steady flow stays steady.
5. A schedule never passes on a guess about what my turbine does beyond its curves, and none is
   judged on curves that are over 25 points apart, counting from shut.
6. A schedule's result doesn't depend on which other schedules were tried beside it. It passes on
   the chart just when it passes if I try it alone, apart from the rounding in rule 7.
7. Only margins within 0.01 points of each other, or of zero, may fall either way. README.md gives
   the boundary of this rule, and the bound that holds beyond it.
8. With fixed rates, from any start, the gates are where the two rates put them at each tick, to
   within 0.001 points of opening.
9. With fixed times, fixed rates change no answer and cost no time.
10. The schedule in use passes just when it would if I swept it alone, and has the same margin.
11. Without `in_use`, every answer is as it was before that field, and no slower.

## Other rules
- Each limit has some room between steady running and the limit. A margin is the share of that room
  that's left at the worst place, moment and starting flow, and a schedule's is the least of its
  three.
- Flow is steady if no pressure strays by over 0.01% of the net head, with the gates still and the
  generator on the grid.
- The plant file's format is this program's own, as README.md gives it.
- With fixed times, the knee is a share of the starting opening, and both stages take the same ticks
  from any flow.
- With fixed rates, the gates shut on the first whole tick at which the rates have shut them, and
  each run's time after shutting counts from there.
- Part loads count as starting flows do in all of these rules. One whose opening passes no water, or
  pumps it back, counts like any other.
- The worst part load for a limit is the one with the least margin to it, or the lowest of equals.
- With fixed rates and no part loads, the report's first line says "0 part loads".
- A start that's beyond the curves is named before one that has no room. For either fault, my flows
  come first, and then the lowest part load.
- The shaft's top counts as a high pressure limit, and its floor as a low one.
- A margin of zero passes, so any allowance goes into the limits. But if steady running already
  touches a limit, there's no room to measure a margin in, so nothing is swept, and the command
  names the place and exits with 1.
- Of schedules with equal margins, the lowest knee wins, then the shortest first stage, then the
  shortest second. The schedule in use takes its place in that order like any other.
- The chart's shades go up to the sweep's own best margin, even if the schedule in use has more.
- `"in_use": null` is refused, as `"closing": null` is.
- A printed margin is rounded down.
- A run stops where the turbine leaves its curves. The chart shows `?` if it had broken no limit by
  then. Any other failure is marked by the limit that it's furthest past.
- When nothing passes, the nearest miss is shown: the schedule with the most margin, of those that
  stay on the curves.
- Shut gates pass no water and give no torque. Below the first curve, both fall in a straight line.
- A starting flow gets the smallest opening that passes it, and is refused if there's none.
- Curves whose flow falls as the head rises, like a pump-turbine's S, are refused.
- A plant is refused if it would need over a million reaches, a hundred million schedules, or a
  billion steps for its longest closing and a tenth of the time after it, since it couldn't finish
  or fit in memory. With fixed rates, that closing is the whole stroke from 100%. A quantity can be
  up to a billion in size, and one that has to be positive can be down to a millionth.
- The billion steps also limit the schedule in use, as they would if it were swept alone. That's
  refused with exit 2, naming `in_use`, before the room to any limit is looked at.
