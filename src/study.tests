import ./limits { is_safe }
import ./plant { Limits, Plant }
import ./samples { Changes, Oddities, ShortTicks, alone, coarse_example, example, odd_plant }
import ./samples { overflowing_plant, varied, with_fixed_rates, with_narrow_curves }
import ./schedule { KneePercent, Range, Sweep }
import ./textbook

test "the study agrees with the plain solver on every schedule, at every flow" {
  var plant = coarse_example()
  plant.starting_flows_m3_s = [4.0, 10.0, 7.0]
  model = Model(plant)
  study = run(model)
  :recommended(review) = study.verdict else panic("some schedules pass")

  var margins = List<F64>()
  for i, schedule in study.schedules {
    var is_harmless = true, worst = Outcome {}
    for start in model.starts {
      traced = textbook.follow(model, start, :close(schedule))
      is_harmless = is_harmless and is_safe(model, traced)
      worst = worst.worst_with(Outcome.of_trace(model, start, traced))
    }

    margin = worst.margin()
    expect study.outcomes[i].passes() == is_harmless
    expect study.outcomes[i].tightest() == worst.tightest()
    expect study.outcomes[i].margin() >= margin - 1e-4
    if is_harmless { expect study.outcomes[i].margin().is_near(margin, 1e-4) }
    margins.push(margin)
  }

  expect margins.count(margin => margin >= 0.0) is 2..=30
  expect margins[review.at] == margins.max()
  expect study.drift < 1e-9
}

test "with fixed rates, a schedule passes only if the textbook keeps every limit from every start" {
  set_time_limit(120s)
  var plant = with_fixed_rates(coarse_example())
  plant.starting_flows_m3_s = [3.0]
  plant.limits.max_pressure_m = 250.0
  plant.sweep = Sweep {
    first_ticks: Range { from: 50, to: 50 },
    knee_percent: Range { from: 15, to: 40, step: 25 },
    second_ticks: Range { from: 35, to: 95, step: 20 },
  }

  model = Model(plant)
  study = run(model)
  :recommended(review) = study.verdict else panic("some schedules pass")
  var margins = List<F64>(), failed_by_part_loads = 0
  for i, schedule in study.schedules {
    traces = model.starts.map(start => textbook.follow(model, start, :close(schedule)))
    is_harmless = traces.all(traced => is_safe(model, traced))
    worst = choice.outcome_of(model, traces)
    expect study.outcomes[i].passes() == is_harmless
    expect study.outcomes[i].tightest() == worst.tightest()
    if is_harmless {
      expect study.outcomes[i].margin().is_near(worst.margin(), 1e-4)
    }

    if is_safe(model, traces[0]) and not is_harmless { failed_by_part_loads += 1 }
    margins.push(worst.margin())
  }

  expect failed_by_part_loads > 0 and margins[review.at] == margins.max()
}

// What the report shows for a schedule that's tried alone, unless it leaves the curves.
fn review_alone(plant: Plant, schedule: Schedule) -> Review? {
  match run(Model(alone(plant, schedule))).verdict {
    :recommended(review) | :nearest_miss(review) => review
    :all_left_curves => none
  }
}

test "a schedule has the same verdict and margin on the chart as when it's tried alone" (
  base: (Changes, Oddities?),
  first_ticks: ShortTicks,
  knee_percent: KneePercent,
  second_ticks: ShortTicks,
  is_grazed: Bool,
) {
  var plant = base.1.map(odd_plant) else varied(base.0)
  plant.limits.max_speed_rpm = 2000.0
  plant.sweep = Sweep {
    first_ticks: Range { from: first_ticks, to: first_ticks + 30, step: 30 },
    knee_percent: Range { from: knee_percent, to: knee_percent },
    second_ticks: Range { from: second_ticks, to: second_ticks + 50, step: 50 },
  }

  // The quickest closing then fails only at the very worst of its pressures, however late that is.
  if is_grazed and review_alone(plant, plant.sweep.schedule(0)) is some(review) {
    highest = review.traces[0].pressures.map(span => span.high).max() else panic("a pipe has nodes")
    plant.limits.max_pressure_m = highest - 0.01
  }

  model = Model(plant)
  study = run(model) catch Refusal.no_room(_, _) { return }
  for i, schedule in study.schedules {
    shown = review_alone(plant, schedule).map(review => choice.outcome_of(model, review.traces))
    expect study.outcomes[i].passes() == (shown?.passes() else false)
    if shown is some(outcome) and outcome.passes() {
      expect study.outcomes[i].margin().is_near(outcome.margin(), 1e-4)
    }
  }
}

test "when nothing passes, the verdict says how" {
  var plant = coarse_example()
  plant.limits.max_speed_rpm = 610.0
  expect run(Model(plant)).verdict is :nearest_miss(_)
  expect run(Model(with_narrow_curves(plant))).verdict is :all_left_curves
}

test "the nearest miss has the most margin by the textbook, though the sweep cut its runs short" {
  set_time_limit(120s)
  model = Model(overflowing_plant())
  study = run(model)
  :nearest_miss(review) = study.verdict else panic("the shaft overflows")
  outcomes = study.schedules.map(schedule => {
    traces = model.starts.map(start => textbook.follow(model, start, :close(schedule)))
    choice.outcome_of(model, traces)
  })

  on_curves = outcomes.filter(outcome => not outcome.left_curves)
  expect outcomes[review.at] == on_curves.max_by(outcome => outcome.margin())
}

test "a plant whose steady running is at a limit or past it has no margin to share out" {
  var plant = coarse_example()
  match each(0..5) {
    0 => plant.limits.max_speed_rpm = 600.0
    1 => plant.limits.max_pressure_m = 200.0
    2 => plant.limits.min_pressure_m = 20.0
    3 => if edit plant.surge_shaft is some(shaft) { shaft.top_m = 419.0 }
    else => if edit plant.surge_shaft is some(shaft) { shaft.floor_m = 419.9 }
  }

  expect run(Model(plant)) fails Refusal.no_room(_, _)
}

test "a start that isn't steady is caught" {
  model = Model(coarse_example())
  start = Start { ..model.starts[2], opening: model.starts[2].opening * 1.001 }
  expect drift_when_held(model, start) fails Refusal.unsteady(_)
}

test "a sweep that can't fit in memory is refused" {
  var plant = coarse_example()
  plant.sweep.first_ticks = Range { from: 1, to: 1_000_000 }
  plant.sweep.second_ticks = Range { from: 1, to: 1_000_000 }
  expect run(Model(plant)) fails Refusal.too_many_schedules
}

// The example's penstock alone, whose echoes line up long after its gates have shut.
fn echoing_plant() -> Plant {
  var plant = example()
  plant.surge_shaft = none
  _ = plant.sections.remove(0)
  plant.sections[1].length_m = 100.0
  plant.starting_flows_m3_s = [10.0]
  plant.limits = Limits { max_pressure_m: 400.0, min_pressure_m: 10.0, max_speed_rpm: 1000.0 }
  plant.sweep = Sweep {
    first_ticks: Range { from: 130, to: 170, step: 10 },
    knee_percent: Range { from: 20, to: 20 },
    second_ticks: Range { from: 20, to: 20 },
  }

  plant
}

test "late echoes can't make the worst schedule the nearest miss" {
  model = Model(echoing_plant())
  study = run(model)
  :nearest_miss(review) = study.verdict else panic("every schedule's pressure falls too low")
  expect study.schedules[review.at].first_ticks == 170
  expect choice.outcome_of(model, review.traces).margin().is_near(-0.318, 0.001)
}

test "a schedule whose review touches a limit is recommended, however the lanes round" {
  var plant = coarse_example()
  ticks = each(50, 60, 70, 80)
  plant.sweep.first_ticks = Range { from: ticks, to: ticks }
  plant.sweep.knee_percent = Range { from: 20, to: 20 }
  plant.sweep.second_ticks = plant.sweep.first_ticks
  :recommended(loose) = run(Model(plant)).verdict else panic("it's a gentle closing")
  highs = loose.traces.flat_map(trace => trace.pressures.map(span => span.high))
  plant.limits.max_pressure_m = highs.max() else panic("a pipe has nodes")
  expect run(Model(plant)).verdict is :recommended(_)
}
