import ./schedule { KneePercent, Schedule }

test "the gates go through a schedule's positions, and stay shut" (
  first_ticks: Ticks,
  knee_percent: KneePercent,
  second_ticks: Ticks,
) {
  schedule = Schedule { first_ticks, knee_percent, second_ticks }
  knee = schedule.position(first_ticks)
  var gates = Gates.shut()
  gates.start(3, start_position, knee, first_ticks)
  gates.start(15, knee, 0, second_ticks)
  for tick in 1..=300 {
    gates.tick()
    if tick <= first_ticks { expect gates.position[3] == schedule.position(tick) }
    expect gates.position[15] == schedule.position(first_ticks + tick)
    expect gates.position[0] == 0
  }
}
