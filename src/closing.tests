test "each stage is a straight line" {
  closing = Closing.in_fixed_times(Schedule { first_ticks: 2, knee_percent: 30, second_ticks: 3 })
  expect List.filled_by(8, i => closing.position(i - 1))
    == [1_000_000, 1_000_000, 650_000, 300_000, 200_000, 100_000, 0, 0].map(it => it * millionth)
}

test "a knee of 100% holds the gates through the first stage" {
  closing = Closing.in_fixed_times(Schedule { first_ticks: 2, knee_percent: 100, second_ticks: 1 })
  expect List.filled_by(4, i => closing.position(i))
    == [1_000_000, 1_000_000, 1_000_000, 0].map(it => it * millionth)
}

test "fixed times round each position up to a millionth" {
  closing = Closing.in_fixed_times(Schedule { first_ticks: 3, knee_percent: 50, second_ticks: 3 })
  expect List.filled_by(6, i => closing.position(i + 1))
    == [833_334, 666_667, 500_000, 333_334, 166_667, 0].map(it => it * millionth)
}
