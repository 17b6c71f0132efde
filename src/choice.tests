import ./plant { Plant, Section }
import ./samples { coarse_example, ideal_plant, ideal_section }
import ./trace { follow }

const safe = Schedule { first_ticks: 50, knee_percent: 20, second_ticks: 90 }
const slam = Schedule { first_ticks: 5, knee_percent: 20, second_ticks: 5 }

fn with_margin(margin: F64) -> Outcome { Outcome { speed: margin } }

test "the most margin wins, and the first of equals" {
  expect best_passing([0.1, -0.2, 0.3, 0.3].map(with_margin)) == 2
  expect best_passing([F64.nan(), 0.0].map(with_margin)) == 1
  expect best_passing([-0.1].map(with_margin)) is none
  expect best_passing([]) is none
  expect best_passing([Outcome { left_curves: true }, with_margin(0.1)]) == 1
}

test "a harmful schedule isn't recommended, even if the lanes liked it best" {
  var outcomes = [0.9, 0.1].map(with_margin)
  review = recommend(Model(coarse_example()), [slam, safe], edit outcomes)
  expect review?.at == 1
  expect outcomes[0].high_pressure < 0.0 and outcomes[1] == with_margin(0.1)
}

test "one starting flow is enough to rule a schedule out, wherever it's listed" {
  var plant = coarse_example()
  var outcomes = [0.9].map(with_margin)
  plant.starting_flows_m3_s = [0.3, 0.4]
  expect recommend(Model(plant), [slam], edit outcomes) is not none
  plant.starting_flows_m3_s.insert(each(0..3), 10.0)
  expect recommend(Model(plant), [slam], edit outcomes) is none
}

test "a schedule with less margin than the lanes gave it loses its place" {
  better = Schedule { first_ticks: 30, knee_percent: 50, second_ticks: 50 }
  var outcomes = [0.9, 0.2].map(with_margin)
  expect recommend(Model(coarse_example()), [safe, better], edit outcomes)?.at == 1
  expect 0.0 < outcomes[0].margin() < 0.2
}

test "echoes that line up after the sweep's run has ended still rule a schedule out" {
  var plant = ideal_plant()
  plant.sections.push(Section { ..ideal_section("Narrow"), length_m: 300.0, diameter_m: 1.1 })
  model = Model(plant)
  early = follow(model, model.starts[0], :close(slam))
  peak = early.pressures.map(span => span.high).max() else panic("a pipe has nodes")

  plant.limits.max_pressure_m = peak + 1.0
  tight = Model(plant)
  var outcomes: List<Outcome> = [outcome_of(tight, [early])]
  expect outcomes[0].passes()
  expect recommend(tight, [slam], edit outcomes) is none
}

test "the nearest miss is one that stayed on the curves" {
  model = Model(coarse_example())
  lost = Outcome { left_curves: true }
  outcomes = [lost, with_margin(-0.5), with_margin(-0.1)]
  expect nearest_miss(model, [slam, slam, slam], outcomes)?.at == 2
  expect nearest_miss(model, [slam], [lost]) is none
}
