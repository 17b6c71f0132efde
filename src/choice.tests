import ./samples { coarse_example }

const safe = Schedule { first_ticks: 50, knee_percent: 20, second_ticks: 90 }
const slam = Schedule { first_ticks: 5, knee_percent: 20, second_ticks: 5 }

fn with_margin(margin: F64) -> Outcome { Outcome { speed: margin } }

test "the most margin wins, and the first of equals" {
  expect best_passing([0.1, -0.2, 0.3, 0.3].map(with_margin)) == 2
  expect best_passing([F64.nan(), 0.0].map(with_margin)) == 1
  expect best_passing([-0.1].map(with_margin)) is none
  expect best_passing([]) is none
  expect best_passing([Outcome { left_curves: true }, with_margin(0.1)]) == 1
}

test "a harmful schedule isn't recommended, even if the lanes liked it best" {
  var outcomes = [0.9, 0.1].map(with_margin)
  review = recommend(Model(coarse_example()), [slam, safe], edit outcomes)
  expect review?.at == 1
  expect outcomes[0].high_pressure < 0.0 and outcomes[1] == with_margin(0.1)
}

test "one starting flow is enough to rule a schedule out, wherever it's listed" {
  var plant = coarse_example()
  var outcomes = [0.9].map(with_margin)
  plant.starting_flows_m3_s = [0.3, 0.4]
  expect recommend(Model(plant), [slam], edit outcomes) is not none
  plant.starting_flows_m3_s.insert(each(0..3), 10.0)
  expect recommend(Model(plant), [slam], edit outcomes) is none
}

test "the nearest miss is one that stayed on the curves" {
  model = Model(coarse_example())
  lost = Outcome { left_curves: true }
  outcomes = [lost, with_margin(-0.5), with_margin(-0.1)]
  expect nearest_miss(model, [slam, slam, slam], outcomes)?.at == 2
  expect nearest_miss(model, [slam], [lost]) is none
}
