import ./schedule { KneePercent }

test "the gates go through a schedule's positions, and stay shut" (
  first_ticks: Ticks,
  knee_percent: KneePercent,
  second_ticks: Ticks,
) {
  schedule = Schedule { first_ticks, knee_percent, second_ticks }
  var gates = Gates.held_open(width)
  gates.slam(0)
  gates.start_first_stage(15, Schedule { ..schedule, first_ticks: 1 })
  gates.tick()
  gates.start_first_stage(3, schedule)
  gates.start_second_stage(15, schedule)
  for tick in 1..=300 {
    gates.tick()
    if tick <= first_ticks { expect gates.position[3] == schedule.position(tick) }
    expect gates.position[15] == schedule.position(first_ticks + tick)
    expect gates.position[0] == 0
  }
}
