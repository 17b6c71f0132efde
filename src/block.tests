import ./plant { Limits, Plant, Section, SurgeShaft }
import ./samples { Changes, ShortTicks, coarse_example, long_example, varied }
import ./samples { Digit, ideal_section }
import ./schedule { KneePercent }

fn expect_steady(model: Model, start: Int) {
  course = Course { ..Course(model, model.starts[start]), rotor_gain: 0.0 }
  var block = Block.steady(course)
  block.reset(course, 6)
  expect block.advance(model, course, model.grid.follow_ticks) == model.grid.follow_ticks
  outcome = block.outcome(course, 5)
  expect outcome.margin() > 1.0 - 1e-4 and outcome.speed == 1.0 and not outcome.left_curves
}

test "with the gates held still, steady flow stays steady" {
  expect_steady(Model(coarse_example()), each(0..3))
}

test "it stays steady in other plants" (changes: Changes) {
  expect_steady(Model(varied(changes)), 0)
}

// Shuts the gates by a schedule, and then returns the forecast at a few times, each with the room
// that the rest of the run really uses.
fn forecasts(plant: Plant, schedule: Schedule) -> List<(Usage, Usage)> {
  model = Model(plant)
  start = model.starts[model.starts.size - 1]
  course = Course(model, start)
  forecast = Forecast(model, start, course)
  var block = Block.steady(course), found = List<(Usage, Usage)>()
  block.reset(course, 1)
  block.start_first_stage(0, schedule)
  _ = block.advance(model, course, schedule.first_ticks)
  block.start_second_stage(0, schedule, Outcome {})
  _ = block.advance(model, course, schedule.second_ticks)
  follow = model.grid.follow_ticks
  for left in [follow, follow * 2 / 3, follow / 3] {
    var rest = copy block
    rest.waves.usage = Usage {}
    rest.bar = zeros
    rest.turbines.peak_rpm_rise = zeros
    ahead = block.forecast(course, forecast, 1, [left * model.grid.steps_per_tick; width])
    _ = rest.advance(model, course, left)
    found.push((ahead, rest.waves.usage))
    _ = block.advance(model, course, follow / 3)
  }

  found
}

test "no pressure ever passes its forecast" (
  changes: Changes,
  first_ticks: ShortTicks,
  knee_percent: KneePercent,
  second_ticks: ShortTicks,
) {
  schedule = Schedule { first_ticks, knee_percent, second_ticks }
  for (ahead, used) in forecasts(varied(changes), schedule) {
    expect used.high[0] < ahead.high[0] and used.low[0] < ahead.low[0]
  }
}

test "after a gentle closing, the forecast is well inside the limits" {
  gentle = Schedule { first_ticks: 50, knee_percent: 20, second_ticks: 90 }
  for (ahead, used) in forecasts(long_example(), gentle) {
    expect used.high[0] < ahead.high[0] < used.high[0] + 0.3
    expect used.low[0] < ahead.low[0] < used.low[0] + 0.4
  }
}

data OddSection { reaches: Digit, width: Digit, friction: Digit }

// Short, rough or narrow sections strain the forecast's allowances the most.
test "nor does one in a pipe of very unlike sections" (
  odd: (OddSection, OddSection, OddSection, OddSection),
  shaft: (Digit, Digit, Digit)?,
  first_ticks: ShortTicks,
  knee_percent: KneePercent,
  second_ticks: ShortTicks,
) {
  var plant = coarse_example()
  plant.starting_flows_m3_s = [3.0]
  plant.accuracy.penstock_reaches = 1
  plant.limits = Limits { max_pressure_m: 270.0, min_pressure_m: -10.0, max_speed_rpm: 900.0 }
  plant.surge_shaft = none
  var sections = List<Section>()
  for i, section in [odd.0, odd.1, odd.2, odd.3] {
    sections.push(Section {
      ..ideal_section("{i}"),
      length_m: 100.0 * F64(1 + section.reaches * section.reaches / 9),
      diameter_m: 1.2 + 0.05 * F64(section.width * section.width),
      friction_factor: 0.005 * F64(section.friction),
      end_elevation_m: 330.0,
    })
  }

  plant.sections = sections
  plant.surge_shaft = shaft.map(((joint, area, throttle)) => SurgeShaft {
    after: "{joint % 3}",
    area_m2: 0.2 + 0.2 * F64(area * area),
    throttle_s2_m5: 0.05 * F64(throttle * throttle),
    floor_m: 360.0,
    top_m: 445.0,
  })

  for (ahead, used) in forecasts(plant, Schedule { first_ticks, knee_percent, second_ticks }) {
    expect used.high[0] < ahead.high[0] and used.low[0] < ahead.low[0]
  }
}
