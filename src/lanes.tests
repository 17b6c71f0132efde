import ./plain_lanes
import ./plant { Plant }
import ./samples { Changes, ShortTicks, coarse_example, ideal_plant, straight_closing, varied }
import ./samples { long_example }
import ./schedule { KneePercent, Schedule }
import ./textbook

fn expect_agreement(plant: Plant, events: [Event]) -> List<Outcome> {
  model = Model(plant)
  start = model.starts[model.starts.size - 1]
  outcomes = follow_all(model, start, events)
  expect outcomes.size == events.size
  for i, event in events {
    plain = Outcome.of_trace(model, start, textbook.follow(model, start, event))
    expect outcomes[i].left_curves == plain.left_curves
    expect outcomes[i].high_pressure.is_near(plain.high_pressure, 1e-4)
    expect outcomes[i].low_pressure.is_near(plain.low_pressure, 1e-4)
    expect outcomes[i].speed.is_near(plain.speed, 1e-4)
  }

  outcomes
}

fn swept(plant: Plant) -> List<Event> {
  plant.sweep.schedules().map(schedule => Event.close(schedule))
}

test "the lanes agree with the plain solver, over two full blocks and a part of one" {
  expect expect_agreement(coarse_example(), swept(coarse_example())).size == 40
}

test "they agree on other plants" (
  changes: Changes,
  first_ticks: ShortTicks,
  knee_percent: KneePercent,
  second_ticks: ShortTicks,
) {
  closing = Event.close(Schedule { first_ticks, knee_percent, second_ticks })
  _ = expect_agreement(varied(changes), [closing, :hold])
}

test "a lane that leaves the curves stops there, and the others go on" {
  var plant = ideal_plant()
  plant.turbine.speed_factors = [0.152, 0.19]
  events = [straight_closing(200), straight_closing(25), straight_closing(2)]

  // The slow one runs off the top of the curves, and the fast one's hammer takes it off the bottom.
  expect expect_agreement(plant, events).map(outcome => outcome.left_curves) == [true, false, true]
}

test "an outcome doesn't depend on its lane or its neighbors" {
  model = Model(coarse_example())
  start = model.starts[2]
  events = swept(model.plant)
  together = follow_all(model, start, events)
  expect follow_all(model, start, events.reversed()).reversed() == together
  expect follow_all(model, start, [events[21]]) == [together[21]]
  expect follow_all(model, start, []) == []
}

test "with the gates held still, steady flow stays steady" {
  model = Model(coarse_example())
  outcome = follow_all(model, model.starts[each(0..3)], [:hold])[0]
  expect outcome.margin() > 1.0 - 1e-4 and outcome.speed == 1.0 and not outcome.left_curves
}

test "skipping what can't matter leaves the plain lanes' margins, to the bit" {
  var plant = long_example()
  plant.sections[0].max_pressure_m = each(75.0, 42.0)
  model = Model(plant)
  events = swept(plant)[4..20]
  plain = plain_lanes.follow_all(model, model.starts[2], events)
  for i, outcome in follow_all(model, model.starts[2], events) {
    expect outcome.margin() == plain[i].margin() and outcome.tightest() == plain[i].tightest()
  }
}
