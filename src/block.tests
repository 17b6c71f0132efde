import ./plant { Plant }
import ./samples { Changes, Oddities, ShortTicks, coarse_example, long_example, odd_plant, varied }
import ./samples { Hill, with_curves }
import ./schedule { KneePercent, Schedule }

fn expect_steady(model: Model, start: Int) {
  course = Course { ..Course(model, model.starts[start]), rotor_gain: 0.0 }
  var block = Block.steady(course)
  block.reset(course, 6)
  expect block.advance(model, course, model.grid.follow_ticks()) == model.grid.follow_ticks()
  outcome = block.outcome(course, 5)
  expect outcome.margin() > 1.0 - 1e-4 and outcome.speed == 1.0 and not outcome.left_curves
}

test "with the gates held still, steady flow stays steady" {
  expect_steady(Model(coarse_example()), each(0..3))
}

test "it stays steady in other plants" (changes: Changes) {
  expect_steady(Model(varied(changes)), 0)
}

test "it stays steady on any turbine's curves" (changes: Changes, hill: Hill) {
  expect_steady(Model(with_curves(changes, hill)), 0)
}

// Shuts the gates by a schedule, and then returns the forecast at a few times, each with the room
// that the rest of the run really uses.
fn forecasts(plant: Plant, schedule: Schedule) -> List<(Usage, Usage)> {
  model = Model(plant)
  start = model.starts[model.starts.size - 1]
  course = Course(model, start)
  forecast = Forecast(model, start, course)
  var block = Block.steady(course), found = List<(Usage, Usage)>()
  block.reset(course, 1)
  closing = model.closing(start, schedule)
  block.start_first_stage(0, closing)
  _ = block.advance(model, course, closing.first_ticks)

  // A lane that leaves the curves is shut at once, and has no second stage.
  if block.any_open() { block.start_second_stage(0, closing, Outcome {}) }
  _ = block.advance(model, course, closing.second.ticks)
  follow = model.grid.follow_ticks()
  for left in [follow, follow * 2 / 3, follow / 3] {
    var rest = copy block
    rest.waves.usage = Usage {}
    rest.bar = zeros
    rest.turbines.peak_rpm_rise = zeros
    ahead = block.forecast(course, forecast, 1, [left * model.grid.steps_per_tick; width])
    _ = rest.advance(model, course, left)
    found.push((ahead, rest.waves.usage))
    _ = block.advance(model, course, follow / 3)
  }

  found
}

test "no pressure ever passes its forecast" (
  changes: Changes,
  first_ticks: ShortTicks,
  knee_percent: KneePercent,
  second_ticks: ShortTicks,
) {
  schedule = Schedule { first_ticks, knee_percent, second_ticks }
  for (ahead, used) in forecasts(varied(changes), schedule) {
    expect used.high[0] < ahead.high[0] and used.low[0] < ahead.low[0]
  }
}

test "after a gentle closing, the forecast is well inside the limits" {
  gentle = Schedule { first_ticks: 50, knee_percent: 20, second_ticks: 90 }
  for (ahead, used) in forecasts(long_example(), gentle) {
    expect used.high[0] < ahead.high[0] < used.high[0] + 0.3
    expect used.low[0] < ahead.low[0] < used.low[0] + 0.4
  }
}

test "nor does one in a pipe of very unlike sections" (
  odd: Oddities,
  first_ticks: ShortTicks,
  knee_percent: KneePercent,
  second_ticks: ShortTicks,
) {
  schedule = Schedule { first_ticks, knee_percent, second_ticks }
  for (ahead, used) in forecasts(odd_plant(odd), schedule) {
    expect used.high[0] < ahead.high[0] and used.low[0] < ahead.low[0]
  }
}
