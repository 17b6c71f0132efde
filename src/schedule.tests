test "each stage is a straight line" {
  schedule = Schedule { first_ticks: 2, knee_percent: 30, second_ticks: 3 }
  expect List.filled_by(8, i => schedule.position(i - 1))
    == [1_000_000, 1_000_000, 650_000, 300_000, 200_000, 100_000, 0, 0]
}

test "a knee of 100% holds the gates through the first stage" {
  schedule = Schedule { first_ticks: 2, knee_percent: 100, second_ticks: 1 }
  expect List.filled_by(4, i => schedule.position(i)) == [1_000_000, 1_000_000, 1_000_000, 0]
}

test "a range stops at or before its end" {
  expect Range { from: 2, to: 8, step: 3 }.values() == [2, 5, 8]
  expect Range { from: 2, to: 7, step: 3 }.values() == [2, 5]
  expect Range { from: 2, to: 2, step: 9 }.values() == [2]
}

test "a sweep lists every combination once" {
  sweep = Sweep {
    first_ticks: Range { from: 1, to: 2 },
    knee_percent: Range { from: 10, to: 20, step: 10 },
    second_ticks: Range { from: 5, to: 6 },
  }

  expect sweep.count() == 8
  expect sweep.schedules().map(s => "{s.knee_percent}:{s.first_ticks}+{s.second_ticks}").join(" ")
    == "10:1+5 10:1+6 10:2+5 10:2+6 20:1+5 20:1+6 20:2+5 20:2+6"
}
