// These compare the solver with results that are known in closed form, and with the textbook.
import math { tau }
import ./plant { Plant, Section, SurgeShaft }
import ./samples { Changes, ShortTicks, coarse_example, ideal_plant, ideal_section }
import ./samples { Hill, straight_closing, varied, with_curves, with_fixed_rates }
import ./schedule { KneePercent, Schedule }
import ./textbook

fn run(plant: Plant, event: Event) -> Trace {
  model = Model(plant)
  follow(model, model.starts[0], event)
}

fn Trace.at_turbine(self) -> Span { @pressures[@pressures.size - 1] }

test "a sudden closing gives Joukowsky's rise, and then as deep a fall" {
  trace = run(ideal_plant(), straight_closing(1))
  rise = 1000.0 * 1.0 / 9.81
  expect trace.at_turbine().high.is_near(400.0 + rise, 1e-6)
  expect trace.at_turbine().low.is_near(400.0 - rise, 1e-6)
  expect trace.pressures[0] == Span.at(400.0)
}

test "a slow closing peaks where Allievi's chain of equations does" {
  // With z² the head over the steady one: z² + z₋² - 2 = 2ρ (y₋ z₋ - y z), a round trip apart.
  rho = 1000.0 / (2.0 * 9.81 * 400.0)
  var peak = 1.0
  for phase in 1..=20 {
    var z = 1.0, y = 1.0
    for tick in phase..200 by 20 {
      next_y = max(1.0 - F64(tick) / 80.0, 0.0)
      z = -rho * next_y + ((rho * next_y).powi(2) + 2.0 - z * z + 2.0 * rho * y * z).sqrt()
      y = next_y
      peak = max(peak, z * z)
    }
  }

  expect run(ideal_plant(), straight_closing(40)).at_turbine().high.is_near(400.0 * peak, 1e-6)

  // With four steps in a tick, the gates have to move steadily between ticks to give the same.
  var plant = ideal_plant()
  plant.controller.tick_ms = 400.0
  expect run(plant, straight_closing(10)).at_turbine().high.is_near(400.0 * peak, 1e-6)
}

test "a joint passes on the share of a wave that its impedances give" {
  // The wide section has a quarter of the impedance, so 2 × ¼ / (1 + ¼) of the rise goes into it.
  wide = Section { ..ideal_section("Wide"), diameter_m: 2.0 * ideal_section("").diameter_m }
  model = Model(Plant { ..ideal_plant(), sections: [wide, ideal_section("Narrow")] })
  var water = Waterway.steady(model, model.starts[0])
  for _ in 0..15 * model.grid.steps_per_tick { _ = water.step(0.0) }
  expect water.heads(model)[model.grid.pipes[0].last].high.is_near(0.4 * 1000.0 / 9.81, 1e-6)
}

fn plant_with_shaft(throttle: F64) -> Plant {
  var plant = ideal_plant()
  plant.sections = [ideal_section("Headrace"), ideal_section("Penstock")]
  plant.surge_shaft = SurgeShaft {
    after: "Headrace",
    area_m2: 10.0,
    throttle_s2_m5: throttle,
    floor_m: 0.0,
    top_m: 500.0,
  }

  plant
}

test "the shaft swings as far as the headrace's kinetic energy lifts it" {
  level = run(plant_with_shaft(0.0), straight_closing(20)).shaft_level else panic("it has a shaft")

  // The shaft's own column of 400 m shares the headrace's momentum: 1000 / 1 against 400 / 10.
  swing = 1000.0 / (1000.0 + 40.0) * ((1000.0 + 40.0) / (9.81 * 10.0)).sqrt()
  expect level.high.is_near(400.0 + swing, 0.01 * swing)
  expect level.low.is_near(400.0 - swing, 0.01 * swing)
}

test "a throttle cuts the swing to the rigid column's root" {
  level = run(plant_with_shaft(2.0), straight_closing(20)).shaft_level else panic("it has a shaft")

  // Q² falls with the level z as d(Q²)/dz = -m (z + k Q²), where m = 2 g A / (1000 + 40).
  m = 2.0 * 9.81 * 10.0 / 1040.0
  k = 2.0
  offset = 1.0 / (m * k * k)
  z = level.high - 400.0
  flow_squared = ((1000.0 / 1040.0).powi(2) - offset) * (-m * k * z).exp() + offset - z / k
  expect z < 2.5 and flow_squared.abs() < 0.02
}

test "the rotor gains the momentum that the torque gives it" {
  // With so wide a pipe the head stays put, and the torque falls with the opening in 8 s.
  var plant = ideal_plant()
  plant.sections[0].diameter_m = 100.0
  opening = 1.0 / (0.02 * (9.81 * 400.0).sqrt())
  torque = 0.003 * opening * 1000.0 * 9.81 * 400.0

  // Each step takes the torque at its start, which adds half a step of 0.1 s.
  gain = torque * (8.0 + 0.1) / 2.0 / 5000.0 * 60.0 / tau
  expect run(plant, straight_closing(40)).peak_rpm.is_near(600.0 + gain, 0.001)
}

test "with the gates held still, steady flow stays steady" {
  model = Model(coarse_example())
  trace = follow(model, model.starts[each(0..3)], :hold)
  expect trace.pressures.all(span => span.high - span.low < 1e-9)
  expect trace.peak_rpm == 600.0 and not trace.left_curves
}

test "a run ends when the turbine leaves its curves" {
  var plant = ideal_plant()
  plant.turbine.speed_factors = [0.0, 0.165]
  expect run(plant, straight_closing(200)).left_curves
  expect not run(plant, straight_closing(10)).left_curves
}

fn Span.is_near(self, other: Span, tolerance: F64) -> Bool {
  @low.is_near(other.low, tolerance) and @high.is_near(other.high, tolerance)
}

fn expect_textbook_trace(plant: Plant, event: Event, tolerance: F64 = 1e-8) {
  model = Model(plant)
  traced = follow(model, model.starts[0], event)
  plain = textbook.follow(model, model.starts[0], event)
  expect traced.left_curves == plain.left_curves
    and traced.peak_rpm.is_near(plain.peak_rpm, tolerance)
  expect traced.pressures.size == plain.pressures.size
  for i, span in plain.pressures { expect traced.pressures[i].is_near(span, tolerance) }
  expect (traced.shaft_level else Span.at(0.0)).is_near(
    plain.shaft_level else Span.at(0.0),
    tolerance,
  )
}

test "it agrees with the textbook at every node" (
  changes: Changes,
  first_ticks: ShortTicks,
  knee_percent: KneePercent,
  second_ticks: ShortTicks,
) {
  closing = Event.close(Schedule { first_ticks, knee_percent, second_ticks })
  expect_textbook_trace(varied(changes), closing)
}

test "it agrees on any turbine's curves" (
  changes: Changes,
  hill: Hill,
  first_ticks: ShortTicks,
  knee_percent: KneePercent,
  second_ticks: ShortTicks,
) {
  closing = Event.close(Schedule { first_ticks, knee_percent, second_ticks })
  expect_textbook_trace(with_curves(changes, hill), closing)
}

// The textbook doesn't round fixed rates to whole positions.
test "it agrees with fixed rates, to 0.02 mm" (
  changes: Changes,
  first_ticks: ShortTicks,
  knee_percent: KneePercent,
  second_ticks: ShortTicks,
) {
  closing = Event.close(Schedule { first_ticks, knee_percent, second_ticks })
  expect_textbook_trace(with_fixed_rates(varied(changes)), closing, 2e-5)
}

test "steady flow stays steady on any turbine's curves" (changes: Changes, hill: Hill) {
  trace = run(with_curves(changes, hill), :hold)
  expect trace.pressures.all(span => span.high - span.low < 1e-9) and not trace.left_curves
}

test "some generated curves are left during a closing, and most aren't" {
  changes = Changes { flow: 9, inertia: 0, friction: 1, width: 0, tick: 0, delay: 0, shaft: none }
  traces = List.filled_by(100, i => {
    run(
      with_curves(changes, Hill { seed: u16(i), speeds: i % 10, openings: i / 10 }),
      straight_closing(30),
    )
  })

  expect traces.count(trace => trace.left_curves) is 10..=50
}

test "it agrees however the nodes fill the strands, and off either end of the curves" {
  var plant = ideal_plant()
  plant.controller.tick_ms = 1000.0 / F64(each(1, 30, 31, 32))
  plant.accuracy.penstock_reaches = 1
  plant.turbine.inertia_kg_m2 *= 10.0
  plant.turbine.speed_factors = [0.152, 0.165]
  expect_textbook_trace(plant, straight_closing(each(1, 25, 600)))
}

test "runs that take turns on the cores give what each does alone" {
  var plant = coarse_example()
  plant.controller.closing = each(:fixed_times, :fixed_rates)
  plant.starting_flows_m3_s = List.filled_by(each(1, 4, 5, 7), i => 10.0 - F64(i))
  model = Model(plant)
  closing = straight_closing(40)
  expect follow_each(model, closing, 13) == model.starts.map(at => follow(model, at, closing, 13))
}

// The rotor speeds up in every tick here, so a run that's one tick short has another peak.
test "they all take their last tick, however the ticks divide into rounds" {
  var plant = ideal_plant()
  plant.starting_flows_m3_s = List.filled_by(each(5, 6, 9), i => 1.0 - 0.1 * F64(i))
  model = Model(plant)
  closing = straight_closing(40)
  extra_ticks = each(40..48) - model.ticks_for(model.starts[0], closing)
  expect follow_each(model, closing, extra_ticks)
    == model.starts.map(start => follow(model, start, closing, extra_ticks))
}
