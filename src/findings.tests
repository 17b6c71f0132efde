import ./choice
import ./limits { is_safe }
import ./samples { Changes, ShortTicks, alone, coarse_example, ideal_plant, using, varied }
import ./samples { with_fixed_rates }
import ./schedule { KneePercent, Range }
import ./study { Verdict }
import ./textbook
import ./trace
import ./turbine { GateCurve, Turbine }

fn verdict_in_use(plant: Plant, schedule: Schedule) -> Verdict {
  Findings(Model(using(plant, schedule))).in_use?.verdict else panic("there's one in use")
}

test "the schedule in use is judged as it is alone, and as the textbook judges it" (
  changes: Changes,
  has_fixed_rates: Bool,
  first_ticks: ShortTicks,
  knee_percent: KneePercent,
  second_ticks: ShortTicks,
) {
  set_time_limit(120s)
  var plant =
    alone(varied(changes), Schedule { first_ticks: 50, knee_percent: 20, second_ticks: 50 })
  if has_fixed_rates {
    plant = Plant { ..with_fixed_rates(plant), starting_flows_m3_s: [0.5] }
  }

  schedule = Schedule { first_ticks, knee_percent, second_ticks }
  verdict = verdict_in_use(plant, schedule) catch Refusal.no_room(_, _) { return }
  expect verdict == study.run(Model(alone(plant, schedule))).verdict

  model = Model(plant)
  traces = model.starts.map(start => textbook.follow(model, start, :close(schedule)))
  expected = choice.outcome_of(model, traces)
  expect (verdict is :recommended(_)) == traces.all(traced => is_safe(model, traced))
  expect (verdict is :all_left_curves) == expected.left_curves
  if verdict is :recommended(review) | :nearest_miss(review) {
    expect choice.outcome_of(model, review.traces).margin().is_near(expected.margin(), 1e-4)
  }
}

test "a schedule in use that grazes the edge of the curves falls the way that it does alone" {
  schedule = Schedule { first_ticks: each(50, 60, 70), knee_percent: 50, second_ticks: 60 }
  var plant = alone(ideal_plant(), schedule), too_low = 0.16, enough = 0.6
  plant.limits.max_speed_rpm = 2000.0
  for _ in 0..40 {
    edge = (too_low + enough) / 2.0
    plant.turbine.speed_factors = [0.0, edge]
    model = Model(plant)
    reviewed = trace.follow(model, model.starts[0], :close(schedule))
    if reviewed.left_curves { too_low = edge } else { enough = edge }
  }

  plant.turbine.speed_factors = [0.0, each(too_low, enough, enough * 1.00001)]
  expect verdict_in_use(plant, schedule) == study.run(Model(plant)).verdict
}

test "the limit on steps goes by the schedule in use and the sweep, each by itself" {
  // Each closing takes 600 million steps, but the longest stages together would take twice that.
  ticks = 600_000_000 / Model(coarse_example()).grid.steps_per_tick
  long = Schedule { first_ticks: ticks, knee_percent: 50, second_ticks: 1 }
  model = Model(alone(coarse_example(), long))
  _ = sweeping_only(model, Schedule { ..long, first_ticks: 1, second_ticks: ticks })
  expect sweeping_only(model, Schedule {
    ..long,
    second_ticks: ticks,
  }) fails Refusal.in_use_too_long
}

// The schedule that the report shows, and whether it's recommended.
fn shown(found: Study) -> (Schedule, Bool)? {
  match found.verdict {
    :recommended(review) => (found.schedules[review.at], true)
    :nearest_miss(review) => (found.schedules[review.at], false)
    :all_left_curves => none
  }
}

fn shown_with(plant: Plant, swept: Schedule, in_use: Schedule) -> (Schedule, Bool)? {
  model = Model(using(alone(plant, swept), in_use))
  findings = Findings(model)
  shown(findings.best(model))
}

test "the same schedule is shown, whichever of two is in use, as when both are swept" {
  var plant = Plant { ..coarse_example(), starting_flows_m3_s: [10.0] }
  curves = plant.turbine.curves.map(curve => GateCurve {
    ..curve,
    flow_factors: curve.flow_factors[..7],
    torque_factors: curve.torque_factors[..7],
  })

  speed_factors = plant.turbine.speed_factors[..7]
  plant.turbine = Turbine { ..plant.turbine, speed_factors, curves }

  // Each first stage's ticks, and whether it passes. The last two leave the curves.
  cases: List<(Int, Bool?)> = [
    (10, false),
    (20, false),
    (40, true),
    (50, true),
    (70, false),
    (3000, none),
    (4000, none),
  ]

  i = each(1..7)
  ((short, passes), (long, _)) = (cases[each(0..i)], cases[i])
  quick = Schedule { first_ticks: short, knee_percent: 50, second_ticks: 50 }
  slow = Schedule { ..quick, first_ticks: long }
  expect shown_with(plant, quick, quick) == passes.map(it => (quick, it))

  var both = alone(plant, quick)
  both.sweep.first_ticks = Range { from: short, to: long, step: long - short }
  expected = shown(study.run(Model(both)))
  expect shown_with(plant, quick, slow) == expected and shown_with(plant, slow, quick) == expected
}

test "of equal margins, the first in a sweep's order is shown, whichever is in use" {
  // Each of these shuts the gates by 1% a tick.
  low = Schedule { first_ticks: 75, knee_percent: 25, second_ticks: 25 }
  high = Schedule { first_ticks: 50, knee_percent: 50, second_ticks: 50 }
  var plant = coarse_example()
  passes = each(true, false)
  plant.limits.max_speed_rpm = if passes { 900.0 } else { 650.0 }
  expect shown_with(plant, low, high) == (low, passes)
  expect shown_with(plant, high, low) == (low, passes)
}
