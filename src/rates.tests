import ./samples { ShortTicks }
import ./schedule { KneePercent, Ticks }
import ./textbook

// The openings in percent, to a hundredth, from the first tick until the gates are shut.
fn percents(
  first_ticks: Ticks,
  knee_percent: KneePercent,
  second_ticks: Ticks,
  from: Percent,
) -> Text {
  found = closing(Schedule { first_ticks, knee_percent, second_ticks }, from * one_percent)
  openings = List.filled_by(
    found.total_ticks(),
    i => F64(from * found.position(i + 1)) / F64(start_position),
  )
  openings.map(opening => "{(opening * 100.0).round() / 100.0}").join(" ")
}

test "from fully open, the gates take each stage's ticks" {
  expect percents(3, 40, 4, from: 100) == "80 60 40 30 20 10 0"
}

test "a knee that's passed within a tick changes the rate there" {
  expect percents(3, 40, 4, from: 70) == "50 35 25 15 5 0"
  expect percents(3, 40, 4, from: 41) == "30.5 20.5 10.5 0.5 0"
  expect percents(6, 40, 1, from: 55) == "45 20 0"
}

test "from the knee or below, the first stage plays no part" {
  first_ticks = each(1, 3, 1_000_000_000)
  expect percents(first_ticks, 40, 4, from: 40) == "30 20 10 0"
  expect percents(first_ticks, 40, 4, from: 25) == "15 5 0"
  expect percents(first_ticks, 40, 4, from: 1) == "0"
  expect percents(first_ticks, 100, 4, from: 100) == "75 50 25 0"
}

test "gates that shut just on a tick don't take another" {
  for percent in 1..=100 {
    schedule = Schedule { first_ticks: 180, knee_percent: 40, second_ticks: 200 }
    ticks = if percent <= 40 { 5 * percent } else { 200 + 3 * (percent - 40) }
    expect closing(schedule, percent * one_percent).total_ticks() == ticks
  }
}

test "schedules with the same second rate tie from below both knees" (
  from: Percent,
  ticks: ShortTicks,
) {
  opening = from * one_percent / 5
  expect closing(Schedule { first_ticks: 7, knee_percent: 20, second_ticks: ticks }, opening)
    == closing(Schedule { first_ticks: 9, knee_percent: 60, second_ticks: 3 * ticks }, opening)
}

test "a crawl to the knee and then a slam is still placed to 0.001 points" {
  // From 99.5% and 2⁻³¹ more, the knee is passed 0.566 ticks after tick 500,000,046.
  schedule = Schedule { first_ticks: 1_000_000_000, knee_percent: 99, second_ticks: 1 }
  opening = 199 * (one_percent / 2) + 100 * (one_percent >> 31)
  found = closing(schedule, opening)
  expect (found.first_ticks, found.total_ticks()) == (500_000_046, 500_000_048)
  expect (99.5 * F64(found.position(500_000_047)) / F64(start_position)).is_near(
    99.0 * 0.566_128_731,
    0.001,
  )
}

test "the longest stages fit the arithmetic, with any knee" {
  ticks = 1_000_000_000
  schedule = Schedule { first_ticks: ticks, knee_percent: each(1..100), second_ticks: ticks }
  expect closing(schedule, 100 * one_percent).total_ticks() == 2 * ticks
  expect closing(schedule, 100 * one_percent - 1).total_ticks() == 2 * ticks
}

test "the least opening shuts in one tick" {
  schedule = Schedule {
    first_ticks: 1,
    knee_percent: each(1, 100),
    second_ticks: each(1, 1_000_000_000),
  }

  expect closing(schedule, exact_opening(1e-30)).total_ticks() == 1
}

test "from any start, the gates are where the textbook's rates put them" (
  first_ticks: ShortTicks,
  knee_percent: KneePercent,
  second_ticks: ShortTicks,
  from: u16,
) {
  schedule = Schedule { first_ticks, knee_percent, second_ticks }
  opening = (1.0 + F64(from)) / 65_536.0
  found = closing(schedule, exact_opening(opening))
  for tick in -1..=first_ticks + second_ticks {
    expected = textbook.opening_at_rates(schedule, opening, tick)
    expect (opening * F64(found.position(tick)) / F64(start_position)).is_near(expected, 1e-8)
    expect (found.position(tick) == 0) == (expected == 0.0)
    expect (tick >= found.total_ticks()) == (expected == 0.0)
  }
}
