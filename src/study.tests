import ./limits { is_safe }
import ./samples { coarse_example, overflowing_plant, with_narrow_curves }
import ./schedule { Range }
import ./textbook

test "the study agrees with the plain solver on every schedule, at every flow" {
  var plant = coarse_example()
  plant.starting_flows_m3_s = [4.0, 10.0, 7.0]
  model = Model(plant)
  study = run(model)
  :recommended(review) = study.verdict else panic("some schedules pass")

  var margins = List<F64>()
  for i, schedule in study.schedules {
    var is_harmless = true, worst = Outcome {}
    for start in model.starts {
      traced = textbook.follow(model, start, :close(schedule))
      is_harmless = is_harmless and is_safe(model, traced)
      worst = worst.worst_with(Outcome.of_trace(model, start, traced))
    }

    margin = worst.margin()
    expect study.outcomes[i].passes() == is_harmless
    expect study.outcomes[i].tightest() == worst.tightest()
    expect study.outcomes[i].margin() >= margin - 1e-4
    if is_harmless { expect study.outcomes[i].margin().is_near(margin, 1e-4) }
    margins.push(margin)
  }

  expect margins.count(margin => margin >= 0.0) is 2..=30
  expect margins[review.at] == margins.max()
  expect study.drift < 1e-9
}

test "when nothing passes, the verdict says how" {
  var plant = coarse_example()
  plant.limits.max_speed_rpm = 610.0
  expect run(Model(plant)).verdict is :nearest_miss(_)
  expect run(Model(with_narrow_curves(plant))).verdict is :all_left_curves
}

test "the nearest miss has the most margin by the textbook, though the sweep cut its runs short" {
  model = Model(overflowing_plant())
  study = run(model)
  :nearest_miss(review) = study.verdict else panic("the shaft overflows")
  outcomes = study.schedules.map(schedule => {
    traces = model.starts.map(start => textbook.follow(model, start, :close(schedule)))
    choice.outcome_of(model, traces)
  })

  on_curves = outcomes.filter(outcome => not outcome.left_curves)
  expect outcomes[review.at] == on_curves.max_by(outcome => outcome.margin())
}

test "a plant whose steady running is at a limit or past it has no margin to share out" {
  var plant = coarse_example()
  match each(0..5) {
    0 => plant.limits.max_speed_rpm = 600.0
    1 => plant.limits.max_pressure_m = 200.0
    2 => plant.limits.min_pressure_m = 20.0
    3 => if edit plant.surge_shaft is some(shaft) { shaft.top_m = 419.0 }
    else => if edit plant.surge_shaft is some(shaft) { shaft.floor_m = 419.9 }
  }

  expect run(Model(plant)) fails Refusal.no_room(_, _)
}

test "a start that isn't steady is caught" {
  model = Model(coarse_example())
  start = Start { ..model.starts[2], opening: model.starts[2].opening * 1.001 }
  expect drift_when_held(model, start) fails Refusal.unsteady(_)
}

test "a sweep that can't fit in memory is refused" {
  var plant = coarse_example()
  plant.sweep.first_ticks = Range { from: 1, to: 1_000_000 }
  plant.sweep.second_ticks = Range { from: 1, to: 1_000_000 }
  expect run(Model(plant)) fails Refusal.too_many_schedules
}
