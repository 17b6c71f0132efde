import ./plant { Plant, Section }
import ./samples { coarse_example, ideal_plant, ideal_section }
import ./trace { follow }

const safe = Schedule { first_ticks: 50, knee_percent: 20, second_ticks: 90 }
const slam = Schedule { first_ticks: 5, knee_percent: 20, second_ticks: 5 }

fn with_margin(margin: F64) -> Outcome { Outcome { speed: margin } }

test "the most margin wins, and the first of equals" {
  expect foremost([0.1, -0.2, 0.3, 0.3].map(with_margin), 0.0) == 2
  expect foremost([F64.nan(), 0.0].map(with_margin), 0.0) == 1
  expect foremost([-0.1].map(with_margin), 0.0) is none
  expect foremost([], 0.0) is none
  expect foremost([Outcome { left_curves: true }, with_margin(0.1)], 0.0) == 1
}

test "a harmful schedule isn't recommended, even if the lanes liked it best" {
  var outcomes = [0.9, 0.1].map(with_margin)
  review = choose(Model(coarse_example()), [slam, safe], edit outcomes, 0.0)
  expect review?.at == 1
  expect outcomes[0].high_pressure < 0.0 and outcomes[1] == with_margin(0.1)
}

test "one starting flow is enough to rule a schedule out, wherever it's listed" {
  var plant = coarse_example()
  var outcomes = [0.9].map(with_margin)
  plant.starting_flows_m3_s = [0.3, 0.4]
  expect choose(Model(plant), [slam], edit outcomes, 0.0) is not none
  plant.starting_flows_m3_s.insert(each(0..3), 10.0)
  expect choose(Model(plant), [slam], edit outcomes, 0.0) is none
}

test "a schedule with less margin than the lanes gave it loses its place" {
  better = Schedule { first_ticks: 30, knee_percent: 50, second_ticks: 50 }
  var outcomes = [0.9, 0.2].map(with_margin)
  expect choose(Model(coarse_example()), [safe, better], edit outcomes, 0.0)?.at == 1
  expect 0.0 < outcomes[0].margin() < 0.2
}

test "a review rules a schedule out for echoes that line up late" {
  var plant = ideal_plant()
  plant.sections.push(Section { ..ideal_section("Narrow"), length_m: 300.0, diameter_m: 1.1 })
  model = Model(plant)
  cut_ticks = model.grid.follow_ticks() - model.grid.hold_ticks
  early = follow(model, model.starts[0], :close(slam), -cut_ticks)
  peak = early.pressures.map(span => span.high).max() else panic("a pipe has nodes")

  plant.limits.max_pressure_m = peak + 1.0
  tight = Model(plant)
  var outcomes: List<Outcome> = [outcome_of(tight, [early])]
  expect outcomes[0].passes()
  expect choose(tight, [slam], edit outcomes, 0.0) is none
}

test "the nearest miss is one that stayed on the curves" {
  model = Model(coarse_example())
  lost = Outcome { left_curves: true }
  missed = outcome_of(model, traces_of(model, slam))
  var outcomes = [lost, with_margin(missed.margin() - 0.4), missed]
  expect choose(model, [slam, slam, slam], edit outcomes, -F64.infinity())?.at == 2
  expect choose(model, [slam], edit outcomes[..1], -F64.infinity()) is none
}
