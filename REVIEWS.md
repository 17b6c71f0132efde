# Reviews

## 2027-01-09, at 595720a

### Bug: a schedule that breaks a limit is recommended, since the default grid understates the tunnel's pressure swings
**Input.** examples/francis.json with three changes: the Penstock's `length_m` is 396, the shaft's
`throttle_s2_m5` is 0, and `min_pressure_m` is 19.

**What it did.** It recommends 200 ticks to a knee of 10%, then 50 ticks, with a margin of 19.0% and
exit 0. There's no warning, and it says that wave speeds were changed by 0.0%.

**The right answer.** That schedule fails on low pressure in the headrace, so it mustn't be
recommended (SPEC.md, and rule 1 in NOTES.md). The program says so itself when the same schedule is
swept alone, or is `in_use`, on a finer grid. Every wave speed fits exactly in each of these:

| `penstock_reaches` | default | 82 | 164 | 328 | 656 | 1,312 |
|-|-|-|-|-|-|-|
| Margin | 19.0% | 11.5% | 3.8% | -1.8% | -5.6% | -7.9% |

My own solver of the same equations, with the shaft's column stepped to second order, gives -10.3% on
both the default grid and at 328. Other schedules do pass this plant: at 328, 1,073 of them, where
the default counts 1,358.

**A second input,** which shows the size in metres. Take examples/francis.json with the Penstock 516 m
long, the shaft's `area_m2` 5 and its throttle 0, `min_pressure_m` 5, and
`"in_use": {"first_ticks": 170, "knee_percent": 30, "second_ticks": 80}`. It prints "It passes, with a
margin of 2.4%", and the headrace's lowest pressure for that schedule is 5.6 m. With 816 reaches it's
4.0 m and "It fails on low pressure, with a margin of -4.3%". My solver gives -4.9%.

README.md's "Close margins" bounds only the rounding, but a reader will take it to cover this. It
promises 2.5 mm, and says "To be sure of one schedule, try it alone", which gives the same wrong
answer.

**How common it is.** I tried the recommendations for 287 drawn plants on a finer grid. Four lost over
3 points, and one of those then failed. All four had a shaft, and were limited by low pressure. Those
with no shaft lost at most 1 point. The best margins for examples/francis.json and
examples/long_tunnel.json moved by at most 0.1.

### For the owner to decide
- **Between whole percents,** README.md promises nothing, and a schedule can pass and yet break a
  limit. In examples/fixed_rates.json, set `max_pressure_m` to 265.7 and sweep just 180 ticks, 40%, 200
  ticks. It's recommended, but reaches 265.9 m from 1.39 m³/s, which is 11.7% open. On another plant I
  saw a peak about 0.7 m higher, where README.md has 0.6 m. Should the worst part load be searched more
  finely?
- **A schedule in use that bursts a limit and then leaves the curves** is only said to leave the
  curves, as the ticket asks. The chart marks the same schedule `^`. A reader may take the line to
  mean "unknown", when the program knows that it's unsafe. Should the line name the limit too?
- **Exit 0 doesn't mean that the present setting is safe,** or that any swept schedule is. A failing
  schedule in use leaves it at 0, and a passing one makes it 0 when the count is "0 of N". The second
  is NOTES.md's first open question. A script has to read the report to tell.

### What else I tried, and found nothing wrong with
- 284 drawn plants against my own double-precision solver on the same grid: 20,619 chart cells, the
  counts, the choice, its margin and the `In use` line all agreed. They had 1 to 7 sections, a shaft
  or none, both kinds of closing, ticks of 5 to 250 ms, knees up to 100%, and curves that were cut short.
- 3,000 plants with one to three quantities scaled by up to 1,000 or set to their bounds. None
  panicked or printed a NaN. I stopped 130 after 3 s, so those are untried.
- Runs ten times as long, on 330 plants. No late echo changed a recommended schedule's margin.
- Limits with only centimetres of room, 300 starting flows, ticks of 1 ms (17 s for one schedule on the
  long tunnel), and 4 million schedules (22 s).
- Files that were empty, cut short, doubled, linked, piped, in UTF-16 or the program's own report.
  Repeated and misspelled fields, 21 wrong forms of `in_use`, odd section names, and a full or closed
  output.
