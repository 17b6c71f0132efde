import ./openings
import ./rates { ExactOpening }
import ./samples { Digit, ShortTicks }
import ./schedule { KneePercent, Schedule, Ticks }

test "the gates go through a schedule's positions, and stay shut" (
  first_ticks: Ticks,
  knee_percent: KneePercent,
  second_ticks: Ticks,
) {
  closing = Closing.in_fixed_times(Schedule { first_ticks, knee_percent, second_ticks })
  var gates = Gates.held_open(0.8, width)
  gates.slam(0)
  gates.start_first_stage(15, Closing { ..closing, first_ticks: 1 })
  gates.tick()
  gates.start_first_stage(3, closing)
  gates.start_second_stage(15, closing)
  for tick in 1..=300 {
    gates.tick()
    if tick <= first_ticks { expect gates.position[3] == closing.position(tick) }
    expect gates.position[15] == closing.position(first_ticks + tick)
    expect gates.position[0] == 0
  }
}

test "they go through the positions of fixed rates too" (
  first_ticks: ShortTicks,
  knee_percent: KneePercent,
  second_ticks: Ticks,
  opening: ExactOpening,
) {
  closing = rates.closing(Schedule { first_ticks, knee_percent, second_ticks }, opening)
  var gates = Gates.held_open(0.8, 1)
  gates.start_first_stage(0, closing)
  for tick in 0..300 {
    if tick == closing.first_ticks { gates.start_second_stage(0, closing) }
    gates.tick()
    expect gates.position[0] == closing.position(tick + 1)
  }
}

test "between ticks, they open as far as the review's do" (
  first_ticks: ShortTicks,
  knee_percent: KneePercent,
  second_ticks: ShortTicks,
  extra_steps: Digit,
) {
  closing = Closing.in_fixed_times(Schedule { first_ticks, knee_percent, second_ticks })
  steps = 1 + extra_steps
  var gates = Gates.held_open(0.8, 1)
  gates.start_first_stage(0, closing)
  for tick in 0..=closing.total_ticks() {
    if tick == first_ticks { gates.start_second_stage(0, closing) }
    gates.tick()
    (from, to) = (closing.position(tick), closing.position(tick + 1))
    for step in 1..=steps {
      opening = F64(gates.move_on(F32(step) / F32(steps))[0])
      expect opening.is_near(openings.between_ticks(0.8, from, to, step, steps), 1e-6)
    }
  }
}

test "rounding doesn't reopen gates that slam to their knee and then rest for a tick" {
  closing = Closing.in_fixed_times(Schedule {
    first_ticks: 1,
    knee_percent: each(1..50),
    second_ticks: 1_000_000,
  })

  var gates = Gates.held_open(0.8, 1)
  gates.start_first_stage(0, closing)
  gates.tick()
  at_knee = gates.move_on(1.0)
  gates.start_second_stage(0, closing)
  gates.tick()
  expect gates.move_on(0.5)[0] <= at_knee[0]
}
