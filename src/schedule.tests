test "a range stops at or before its end" {
  expect Range { from: 2, to: 8, step: 3 }.values() == [2, 5, 8]
  expect Range { from: 2, to: 7, step: 3 }.values() == [2, 5]
  expect Range { from: 2, to: 2, step: 9 }.values() == [2]
}

test "a sweep lists every combination once" {
  sweep = Sweep {
    first_ticks: Range { from: 1, to: 2 },
    knee_percent: Range { from: 10, to: 20, step: 10 },
    second_ticks: Range { from: 5, to: 6 },
  }

  expect sweep.count() == 8
  expect sweep.schedules().map(s => "{s.knee_percent}:{s.first_ticks}+{s.second_ticks}").join(" ")
    == "10:1+5 10:1+6 10:2+5 10:2+6 20:1+5 20:1+6 20:2+5 20:2+6"
}

test "schedules come before each other in the order that a sweep lists them" {
  range = Range { from: 1, to: 2 }
  schedules = Sweep { first_ticks: range, knee_percent: range, second_ticks: range }.schedules()
  (i, k) = (each(0..8), each(0..8))
  expect schedules[i].comes_before(schedules[k]) == (i < k)
}
