# Notes

## Open questions
- **What does a schedule do from part load?** SPEC.md doesn't say. Here the knee is a share of the
  starting opening, so both stages take the same whole ticks at every flow. A governor that closes
  at two fixed rates would shut sooner from part load, and hammer harder than this program says.
- **What is "the most margin", across metres and rpm?** Here each limit has some room between steady
  running and the limit. A margin is the share of that room that's left at the worst place, moment
  and starting flow, and a schedule's margin is the least of its three.
- **What is the tolerance for steady flow?** Here it's 0.01% of the net head, with the generator
  still on the grid. Without its load, a turbine speeds up even though its gates are still.
- **Which files does the laboratory supply?** None came with SPEC.md. The format is this program's
  own, and the example plant is invented.

## Rules that must always hold
1. A recommended schedule keeps within the high pressure, low pressure and speed limits, all along
   the pipe, at every starting flow that I supplied.
2. No schedule that passes has more margin than the recommended one, and if any passes, I get one.
3. A schedule's times are whole controller ticks, and its gates shut and never reopen.
4. With the gates held still, steady flow stays steady.
5. A schedule never passes on a guess about what my turbine does beyond its curves.
6. A schedule's result doesn't depend on which other schedules were tried beside it.
