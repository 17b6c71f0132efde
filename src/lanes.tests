import ./limits { Limit, gauges, is_safe }
import ./model { Event }
import ./plain_lanes
import ./plant { Accuracy, Limits, Plant, Section, SurgeShaft }
import ./samples { Changes, ShortTicks, coarse_example, example, ideal_plant, long_example, varied }
import ./samples {
  Digit, Hill, Oddities, odd_plant, overflowing_plant, straight_curves, with_curves, with_dead_band,
  with_fixed_rates,
}
import ./schedule { KneePercent, Range, Sweep, Ticks }
import ./textbook
import ./trace { Trace }
import ./turbine { Turbine }

fn swept(plant: Plant) -> List<Event> {
  plant.sweep.schedules().map(schedule => Event.close(schedule))
}

fn exact_sweep(model: Model) -> List<Outcome> {
  var outcomes = List.filled(Int(model.plant.sweep.count()), Outcome {})
  Lanes(model).follow(model, edit outcomes, (_, _) => :margin)
  outcomes
}

// All that the chart and the choice go by. A failure's margin is only known to be negative.
fn Outcome.verdict(self) -> (Bool, Limit, F64?) {
  (@left_curves, @tightest(), if @margin() < 0.0 { none } else { @margin() })
}

fn verdicts_of(plant: Plant) -> List<(Bool, Limit, F64?)> {
  model = Model(plant)
  Lanes(model).sweep(model).map(outcome => outcome.verdict())
}

fn nearest(outcomes: [Outcome]) -> Size? {
  outcomes.find_min_by(outcome => (outcome.left_curves, -outcome.margin()))
}

fn only(value: Ticks) -> Range { Range { from: value, to: value } }

fn plain_sweep(model: Model) -> List<Outcome> {
  events = swept(model.plant)
  var worst = List.filled(events.size, Outcome {})
  for start in model.starts {
    for i, outcome in plain_lanes.follow_all(model, start, events) {
      worst[i] = worst[i].worst_with(outcome)
    }
  }

  worst
}

// The shortcuts have to leave all that a report uses just as it was, to the bit.
fn expect_plain_results(plant: Plant) -> List<Outcome> {
  model = Model(plant)
  plain = plain_sweep(model)
  solver = Lanes(model)
  outcomes = solver.sweep(model)
  expect outcomes.map(outcome => outcome.verdict()) == plain.map(outcome => outcome.verdict())
  for i, exact in exact_sweep(model) {
    expect exact.margin() == plain[i].margin() and exact.verdict() == plain[i].verdict()
  }

  if plain.any(outcome => not outcome.left_curves) {
    expect nearest(solver.sharpen_misses(model, outcomes)) == nearest(plain)
  }

  plain
}

fn expect_agreement(take plant: Plant) -> List<Outcome> {
  plant.starting_flows_m3_s = plant.starting_flows_m3_s.last_items(1)
  model = Model(plant)
  start = model.starts[0]
  outcomes = expect_plain_results(plant)
  for i, event in swept(plant) {
    plain = Outcome.of_trace(model, start, textbook.follow(model, start, event))
    expect outcomes[i].left_curves == plain.left_curves
    expect outcomes[i].high_pressure.is_near(plain.high_pressure, 1e-4)
    expect outcomes[i].low_pressure.is_near(plain.low_pressure, 1e-4)
    expect outcomes[i].speed.is_near(plain.speed, 1e-4)
  }

  outcomes
}

test "the lanes agree with the plain solver, over two full blocks and a part of one" {
  expect expect_agreement(coarse_example()).size == 40
}

test "they agree on other plants" (
  changes: Changes,
  first_ticks: ShortTicks,
  knee_percent: KneePercent,
  second_ticks: ShortTicks,
) {
  var plant = varied(changes)
  plant.sweep = Sweep {
    first_ticks: only(first_ticks),
    knee_percent: only(knee_percent),
    second_ticks: only(second_ticks),
  }

  _ = expect_agreement(plant)
}

// Four schedules share two knees, so each lane's patch is copied from another's.
test "they agree on any turbine's curves" (
  changes: Changes,
  hill: Hill,
  first_ticks: ShortTicks,
  knee_percent: KneePercent,
  second_ticks: ShortTicks,
) {
  var plant = with_curves(changes, hill)
  plant.sweep = Sweep {
    first_ticks: Range { from: first_ticks, to: first_ticks + 7, step: 7 },
    knee_percent: only(knee_percent),
    second_ticks: Range { from: second_ticks, to: second_ticks + 20, step: 20 },
  }

  _ = expect_agreement(plant)
}

// The knees are on both sides of the start, so one block has closings with no first stage.
test "with fixed rates, the shortcuts leave the plain lanes' results" {
  set_time_limit(120s)
  var plant = with_fixed_rates(long_example())
  plant.starting_flows_m3_s = [0.7]
  plant.controller.delay_ticks = each(0, 2)
  plant.sweep = Sweep {
    first_ticks: Range { from: 10, to: 410, step: 200 },
    knee_percent: Range { from: 4, to: 100, step: 16 },
    second_ticks: Range { from: 20, to: 80, step: 30 },
  }

  _ = expect_plain_results(plant)
}

test "so they do with any limits and curves" (
  changes: Changes,
  hill: Hill?,
  high: Digit,
  knee_percent: KneePercent,
  second_ticks: ShortTicks,
) {
  var plant = with_fixed_rates(hill.map(it => with_curves(changes, it)) else varied(changes))
  plant.starting_flows_m3_s = [0.2 + 0.2 * F64(changes.flow)]
  plant.limits.max_pressure_m = 210.0 + 5.0 * F64(high)
  plant.sweep = Sweep {
    first_ticks: Range { from: 10, to: 150, step: 140 },
    knee_percent: Range { from: 1 + knee_percent / 10, to: 100, step: 50 },
    second_ticks: Range { from: second_ticks, to: second_ticks + 20, step: 20 },
  }

  _ = expect_plain_results(plant)
}

test "from a part load that passes no water, or pumps it back, the lanes agree with the textbook" {
  var plant = with_dead_band(each(0.0, 0.2))
  plant.sweep.first_ticks.step = 100
  model = Model(plant)
  _ = expect_plain_results(plant)
  start = model.starts[2]
  for i, outcome in plain_lanes.follow_all(model, start, swept(plant)) {
    plain = Outcome.of_trace(model, start, textbook.follow(model, start, swept(plant)[i]))
    expect outcome.high_pressure.is_near(plain.high_pressure, 1e-5)
    expect outcome.low_pressure.is_near(plain.low_pressure, 1e-5)
  }
}

test "a lane that leaves the curves stops there, and the others go on" {
  var plant = ideal_plant()
  plant.turbine.speed_factors = [0.152, 0.19]
  ticks = Range { from: 2, to: 209, step: 23 }
  plant.sweep = Sweep { first_ticks: ticks, knee_percent: only(50), second_ticks: ticks }

  // The slow one runs off the top of the curves, and the fast one's hammer takes it off the bottom.
  outcomes = expect_agreement(plant)
  expect [99, 11, 0].map(at => outcomes[at].left_curves) == [true, false, true]
}

test "an outcome doesn't depend on its lane or its neighbors" {
  var plant = coarse_example()
  together = verdicts_of(plant)
  for at, schedule in plant.sweep.schedules() {
    plant.sweep = Sweep {
      first_ticks: only(schedule.first_ticks),
      knee_percent: only(schedule.knee_percent),
      second_ticks: only(schedule.second_ticks),
    }

    expect verdicts_of(plant) == [together[at]]
  }
}

test "skipping what can't matter leaves the plain lanes' margins" {
  var plant = long_example()
  plant.sections[0].max_pressure_m = each(75.0, 42.0)
  _ = expect_plain_results(plant)
}

test "a sweep of any shape is shared out among blocks and cores" {
  var plant = coarse_example()
  plant.starting_flows_m3_s = [10.0]
  (firsts, knees, seconds) = each((1, 1, 150), (37, 4, 1), (17, 2, 3))
  plant.sweep = Sweep {
    first_ticks: Range { from: 20, to: 19 + firsts },
    knee_percent: Range { from: 101 - knees, to: 100 },
    second_ticks: Range { from: 30, to: 23 + 7 * seconds, step: 7 },
  }

  _ = expect_plain_results(plant)
}

test "the nearest miss is found by exact margins, though the sweep cut its failures short" {
  model = Model(overflowing_plant())
  plain = expect_plain_results(model.plant)
  rough = Lanes(model).sweep(model)
  expect any i in 0..rough.size { rough[i].margin() > plain[i].margin() }
}

test "limits of every tightness give the plain lanes' results" (
  changes: Changes,
  high: Digit,
  low: Digit,
  speed: Digit,
  flows: (Digit, Digit),
) {
  var plant = varied(changes)
  plant.starting_flows_m3_s = [0.5 + F64(flows.0), 0.5 + F64(flows.1)]
  plant.limits.max_pressure_m = 210.0 + 15.0 * F64(high)
  plant.limits.min_pressure_m = 19.0 - 2.0 * F64(low)
  plant.limits.max_speed_rpm = 620.0 + 30.0 * F64(speed)
  plant.sweep.first_ticks.step = 80
  _ = expect_plain_results(plant)
}

test "lanes that leave the curves while they rely on a trunk are followed again without it" {
  var plant = ideal_plant()
  plant.accuracy.penstock_reaches = 100
  plant.turbine.speed_factors = [0.152, 0.19]
  plant.sweep = Sweep {
    first_ticks: Range { from: 2, to: 202, step: 100 },
    knee_percent: Range { from: 60, to: 100, step: 40 },
    second_ticks: Range { from: 2, to: 82, step: 20 },
  }

  expect expect_plain_results(plant).count(outcome => outcome.left_curves) is 5..=25
}

test "a failure that was cut short is followed again if another limit overtakes it" {
  // The small flow overflows the shaft by the most of its room, but only long after it has shut.
  var plant = long_example()
  plant.starting_flows_m3_s = [3.0, 10.0]
  plant.limits.max_speed_rpm = 615.0
  if edit plant.surge_shaft is some(shaft) { shaft.top_m = 420.0 }
  model = Model(plant)
  smallest_first = Lanes { settings: Lanes(model).settings.reversed() }
  expect smallest_first.sweep(model).map(outcome => outcome.verdict())
    == plain_sweep(model).map(outcome => outcome.verdict())
}

test "a lane's run can end while its neighbors' gates are still closing" {
  var plant = ideal_plant()
  seconds = Range { from: 10, to: 1000, step: 330 }
  plant.sweep = Sweep { first_ticks: only(20), knee_percent: only(10), second_ticks: seconds }
  _ = expect_plain_results(plant)
}

test "runs that have to go on take the lanes that others leave" {
  var plant = coarse_example()
  plant.starting_flows_m3_s = [10.0]
  plant.limits.min_pressure_m = 14.0
  plant.sweep.first_ticks.step = 10
  plant.sweep.second_ticks.step = 5
  _ = expect_plain_results(plant)
}

type Bound = section(Digit) | low_pressure | shaft_top | shaft_floor | speed

// Moves one limit to this far beyond the furthest that the run went, and the others out of its way.
fn with_limit_at(take plant: Plant, model: Model, run: Trace, bound: Bound, gap: F64) -> Plant {
  plant.limits = Limits { max_pressure_m: 1e4, min_pressure_m: -10.0, max_speed_rpm: 1e4 }
  for edit section in plant.sections { section.max_pressure_m = none }
  if edit plant.surge_shaft is some(shaft) {
    levels = run.shaft_level else panic("its level is traced")
    shaft.top_m = if bound is :shaft_top { levels.high + gap } else { 1e4 }
    if bound is :shaft_floor { shaft.floor_m = max(shaft.floor_m, levels.low - gap) }
  }

  match bound {
    :section(digit) => {
      at = digit % plant.sections.size
      pipe = model.grid.pipes[at]
      highest = run.pressures[pipe.first..=pipe.last].map(span => span.high).max()
      plant.sections[at].max_pressure_m = highest.map(high => high + gap)
    }
    :low_pressure => {
      lowest = run.pressures.map(span => span.low).min() else panic("a pipe has nodes")
      plant.limits.min_pressure_m = max(lowest - gap, -10.0)
    }
    :speed => plant.limits.max_speed_rpm = run.peak_rpm + gap
    :shaft_top | :shaft_floor => {}
  }

  plant
}

type Base = varied(Changes) | odd(Oddities)

// A second stage may be longer than the time that's followed after it.
test "a schedule is charted as passing only if the textbook keeps it within a limit it grazes" (
  base: Base,
  bound: Bound,
  first_ticks: ShortTicks,
  knee_percent: KneePercent,
  second: (ShortTicks, Digit),
) {
  var plant = match base {
    :varied(changes) => varied(changes)
    :odd(odd) => odd_plant(odd)
  }

  plant.sweep = Sweep {
    first_ticks: only(first_ticks),
    knee_percent: only(knee_percent),
    second_ticks: only(second.0 * (1 + second.1)),
  }

  loose = Model(plant)
  run = textbook.follow(loose, loose.starts[0], swept(plant)[0])
  for gap in [-0.02, 0.02] {
    model = Model(with_limit_at(plant, loose, run, bound, gap))

    // The study refuses a plant with no room before it sweeps.
    if gauges(model, model.starts[0]).any(gauge => gauge.room() <= 0.0) { continue }
    expect Lanes(model).sweep(model)[0].passes() == is_safe(model, run)
  }
}

test "a flow that's only a little worse than the ones before it still sets the margin" {
  var plant = long_example()
  plant.sections[0].length_m = 6000.0
  plant.sections[0].max_pressure_m = 270.0
  plant.surge_shaft = none
  plant.starting_flows_m3_s = [1.0, 1.01]
  plant.sweep.first_ticks.step = 40
  model = Model(plant)
  smallest_first = Lanes { settings: Lanes(model).settings.reversed() }
  expect smallest_first.sweep(model).map(outcome => outcome.verdict())
    == plain_sweep(model).map(outcome => outcome.verdict())
}

test "they agree on a runner that pumps water back up the pipe as it races" {
  var plant = ideal_plant()
  plant.turbine = Turbine {
    ..plant.turbine,
    speed_factors: [0.1, 0.165, 0.18, 0.3],
    curves: straight_curves([0.02, 0.02, -0.005, -0.02], [0.003, 0.003, 0.001, -0.006]),
  }

  plant.sweep = Sweep { first_ticks: only(400), knee_percent: only(90), second_ticks: only(20) }
  expect not expect_agreement(plant)[0].left_curves
}

// A fine grid makes friction's share of a step tiny, and here a smooth pipe does so on a coarse
// one. Each step may round a ripple by half of its own last bit, but the far larger wave that
// stopped the flow mustn't come into it.
test "rounding stays a small share of the ripples, however little friction takes in a step" (
  flow: Digit,
  friction: Digit,
  half_ticks: ShortTicks,
  shaft_area: Digit?,
) {
  var plant = ideal_plant()
  plant.starting_flows_m3_s = [1.256 / F64(2 + flow)]
  plant.sections[0].friction_factor = 1e-6 * F64(1 << friction)
  plant.sections.push(Section {
    ..plant.sections[0],
    name: "Lower",
    length_m: 300.0,
    diameter_m: 1.1,
  })

  plant.surge_shaft = shaft_area.map(area => {
    SurgeShaft { after: "Pipe", area_m2: 1.0 + F64(area), floor_m: 0.0, top_m: 600.0 }
  })

  plant.accuracy = Accuracy { penstock_reaches: 3, follow_at_least_s: 300.0 }
  ticks = only(half_ticks)
  plant.sweep = Sweep { first_ticks: ticks, knee_percent: only(50), second_ticks: ticks }

  // Leave the run half of its room to the low limit.
  loose = Model(plant)
  run = textbook.follow(loose, loose.starts[0], swept(plant)[0])
  lowest = run.pressures.map(span => span.low).min() else panic("a pipe has nodes")
  plant.limits.min_pressure_m = 2.0 * lowest - 400.0 - 0.1
  model = Model(plant)
  expected = Outcome.of_trace(model, model.starts[0], run)
  steps = model.grid.follow_ticks() * model.grid.steps_per_tick
  rounding = (1.0 - expected.margin()) * F64(steps) / F64(1 << 24)
  expect exact_sweep(model)[0].margin().is_near(expected.margin(), rounding)
}

// The shaft's column has far more inertia in a step than such pipes have impedance.
test "a narrow shaft on wide pipes keeps a margin right to 0.005 points" {
  var plant = example()
  for i, diameter in [5.0, 6.0, 6.0] { plant.sections[i].diameter_m = diameter }
  plant.sections[0] = Section {
    ..plant.sections[0],
    friction_factor: 0.01,
    end_elevation_m: 300.0,
    max_pressure_m: 999.0,
  }

  plant.surge_shaft = SurgeShaft { after: "Headrace", area_m2: 4.0, floor_m: 300.0, top_m: 999.0 }
  plant.controller.tick_ms = 5.0
  plant.starting_flows_m3_s = [10.0]
  plant.limits = Limits { max_pressure_m: 262.0, min_pressure_m: -10.0, max_speed_rpm: 2000.0 }
  plant.sweep = Sweep { first_ticks: only(200), knee_percent: only(70), second_ticks: only(50) }
  model = Model(plant)
  reviewed = trace.follow(model, model.starts[0], swept(plant)[0])
  expected = Outcome.of_trace(model, model.starts[0], reviewed)
  expect expected.tightest() == :high_pressure and expected.passes()
  expect Lanes(model).sweep(model)[0].margin().is_near(expected.margin(), 5e-5)
}

test "a run that just grazes the edge of the curves is on the side that its review is" {
  var plant = ideal_plant()
  plant.sweep = Sweep { first_ticks: only(60), knee_percent: only(50), second_ticks: only(60) }
  var too_low = 0.16, enough = 0.3
  for _ in 0..20 {
    edge = (too_low + enough) / 2.0
    plant.turbine.speed_factors = [0.0, edge]
    model = Model(plant)
    reviewed = trace.follow(model, model.starts[0], swept(plant)[0])
    if reviewed.left_curves { too_low = edge } else { enough = edge }
  }

  is_inside = each(true, false)
  plant.turbine.speed_factors = [0.0, if is_inside { enough * 1.00001 } else { too_low * 0.99999 }]
  expect verdicts_of(plant)[0].0 == not is_inside
}
