// Plants that several modules' tests share.
import random
import ./model { Event }
import ./plant { Accuracy, Controller, Limits, Plant, Section, SurgeShaft }
import ./schedule { Range, Schedule, Sweep, Ticks }
import ./turbine { GateCurve, Turbine }
import ./units { Signed }

pub const example_file: Str = embed "../examples/francis.json"

pub fn example() -> Plant { Plant.read(example_file) }

// The example on a coarse grid, with ticks of 100 ms, which is quick without optimizing.
pub fn coarse_example() -> Plant {
  var plant = example()
  plant.sections[0].length_m = 360.0
  plant.sections[2].length_m = 100.0
  plant.controller = Controller { tick_ms: 100.0, delay_ticks: 2 }
  plant.accuracy = Accuracy { penstock_reaches: 6 }
  plant.turbine.inertia_kg_m2 = 70_000.0
  plant.limits.max_speed_rpm = 800.0
  plant.sweep = Sweep {
    first_ticks: Range { from: 10, to: 90, step: 20 },
    knee_percent: Range { from: 20, to: 50, step: 30 },
    second_ticks: Range { from: 10, to: 130, step: 40 },
  }

  plant
}

// The coarse example with a tunnel that's long enough for the lanes to take in tiles.
pub fn long_example() -> Plant {
  var plant = coarse_example()
  plant.sections[0].length_m = 2640.0
  if edit plant.surge_shaft is some(shaft) { shaft.area_m2 = 12.0 }
  plant
}

// A level pipe with no friction, of 1 m² and 1,000 m, which a wave crosses in a second.
pub fn ideal_section(name: Str) -> Section {
  Section {
    name,
    length_m: 1000.0,
    diameter_m: 1.1283791670955126,
    wave_speed_m_s: 1000.0,
    friction_factor: 0.0,
    end_elevation_m: 0.0,
    max_pressure_m: none,
  }
}

// Returns enough curves for a turbine whose factors are these when it's fully open, and fall in a
// straight line as it shuts.
pub fn straight_curves(flow_factors: [F64], torque_factors: [F64]) -> List<GateCurve> {
  [0.25, 0.5, 0.75, 1.0].map(share => GateCurve {
    opening_percent: 100.0 * share,
    flow_factors: flow_factors.map(factor => factor * share),
    torque_factors: torque_factors.map(factor => factor * share),
  })
}

// One ideal section with 1 m³/s under 400 m. Its turbine is a plain valve, whose flow and torque
// don't depend on its speed, so the answers are in the textbooks.
pub fn ideal_plant() -> Plant {
  Plant {
    ..example(),
    reservoir_level_m: 400.0,
    intake_elevation_m: 0.0,
    tailwater_level_m: 0.0,
    sections: [ideal_section("Pipe")],
    surge_shaft: none,
    turbine: Turbine {
      diameter_m: 1.0,
      speed_rpm: 600.0,
      inertia_kg_m2: 5000.0,
      speed_factors: [0.0, 2.0],
      curves: straight_curves([0.02, 0.02], [0.003, 0.003]),
    },
    starting_flows_m3_s: [1.0],
    limits: Limits { max_pressure_m: 600.0, min_pressure_m: 0.0, max_speed_rpm: 900.0 },
    controller: Controller { tick_ms: 100.0 },
    accuracy: Accuracy { penstock_reaches: 10 },
  }
}

// Shuts the gates at one rate, in twice this many ticks.
pub fn straight_closing(half_ticks: Ticks) -> Event {
  :close(Schedule { first_ticks: half_ticks, knee_percent: 50, second_ticks: half_ticks })
}

pub type ShortTicks = Int where 1 <= it <= 150
pub type Digit = Int where 0 <= it <= 9

// Ways to vary the coarse example.
pub data Changes {
  flow: Digit,
  inertia: Digit,
  friction: Digit,
  width: Digit,
  tick: Digit,
  delay: Digit,
  shaft: (Digit, Digit)?,
}

pub fn varied(changes: Changes) -> Plant {
  var plant = coarse_example()
  plant.starting_flows_m3_s = [0.5 + F64(changes.flow)]
  plant.turbine.inertia_kg_m2 += 30_000.0 * F64(changes.inertia)
  plant.sections[0].friction_factor = 0.02 * F64(changes.friction)
  plant.sections[1].diameter_m = 1.6 + 0.3 * F64(changes.width)
  plant.controller.tick_ms = 100.0 * F64(1 + changes.tick % 3)
  plant.controller.delay_ticks = changes.delay
  if changes.shaft is some((area, throttle)) and edit plant.surge_shaft is some(shaft) {
    shaft.area_m2 = 0.5 + 2.0 * F64(area)
    shaft.throttle_s2_m5 = 0.1 * F64(throttle)
  } else {
    plant.surge_shaft = none
  }

  plant
}

pub data OddSection { reaches: Digit, width: Digit, friction: Digit }
pub data Oddities { sections: [OddSection; 4], shaft: (Digit, Digit, Digit)? }

// Short, rough or narrow sections strain the forecast's allowances the most.
pub fn odd_plant(odd: Oddities) -> Plant {
  var plant = coarse_example()
  plant.starting_flows_m3_s = [3.0]
  plant.accuracy.penstock_reaches = 1
  plant.limits = Limits { max_pressure_m: 270.0, min_pressure_m: -10.0, max_speed_rpm: 900.0 }
  plant.surge_shaft = none
  var sections = List<Section>()
  for i, section in odd.sections {
    sections.push(Section {
      ..ideal_section("{i}"),
      length_m: 100.0 * F64(1 + section.reaches * section.reaches / 9),
      diameter_m: 1.2 + 0.05 * F64(section.width * section.width),
      friction_factor: 0.005 * F64(section.friction),
      end_elevation_m: 330.0,
    })
  }

  plant.sections = sections
  plant.surge_shaft = odd.shaft.map(((joint, area, throttle)) => SurgeShaft {
    after: "{joint % 3}",
    area_m2: 0.2 + 0.2 * F64(area * area),
    throttle_s2_m5: 0.05 * F64(throttle * throttle),
    floor_m: 360.0,
    top_m: 445.0,
  })

  plant
}

// A turbine's curves, with about this many speeds and openings.
pub data Hill { seed: u16, speeds: Digit, openings: Digit }

fn uniform(edit rng: random.Rng, low: F64, high: F64) -> F64 { low + (high - low) * rng.float() }

// Returns this many rising numbers, unevenly spaced, which are above `low` and end at `high`.
fn knots(edit rng: random.Rng, count: Size, low: F64, high: F64) -> List<F64> {
  gaps = List.filled_by(count, _ => uniform(edit rng, 0.2, 1.0).powi(3))
  List.filled_by(count, i => high - (high - low) * gaps[i + 1..].sum() / gaps.sum())
}

// Cuts each gap of over 25 points into as few equal parts as it takes.
fn without_gaps(openings: [F64]) -> List<F64> {
  var all = List<F64>()
  for opening in openings {
    gap = opening - (all.last() else 0.0)
    parts = (gap / 25.0).ceil().to_int() else panic("an opening is at most 100%")
    for left in reverse 0..parts { all.push(opening - gap * F64(left) / F64(parts)) }
  }

  all
}

// The coarse example runs at a speed factor of about 0.24. Above that, flows may rise, or fall
// until they turn back. A wider opening may pass less water, and torques go up and down.
fn any_curve(edit rng: random.Rng, speeds: [F64], opening_percent: F64, flow: F64) -> GateCurve {
  var flows: List<Signed> = [flow]
  for i in 1..speeds.size {
    steepest = if speeds[i - 1] < 0.25 { -1.2 } else { -9.0 }
    wanted = flows[i - 1] + flow * uniform(edit rng, steepest, 3.0) * (speeds[i] - speeds[i - 1])
    allowed = if speeds[i - 1] > 0.0 { flows[i - 1] * speeds[i] / speeds[i - 1] } else { wanted }
    flows.push(min(wanted, allowed - 1e-6))
  }

  torque_factors: List<Signed> =
    speeds.map(speed => flow * (uniform(edit rng, 0.5, 1.0) - 1.6 * speed))
  GateCurve { opening_percent, flow_factors: flows, torque_factors }
}

// A variation of the coarse example with other curves, of which the last passes every flow.
pub fn with_curves(changes: Changes, hill: Hill) -> Plant {
  var plant = varied(changes), rng = random.new(hill.seed)
  lowest = max(uniform(edit rng, -0.1, 0.22), 0.0)
  highest = 0.25 + uniform(edit rng, 0.0, 0.6).powi(2)
  speeds = [lowest] + knots(edit rng, 1 + hill.speeds, lowest, highest)
  widest = min(uniform(edit rng, 40.0, 130.0), 100.0)
  var curves = List<GateCurve>()
  for opening in without_gaps(knots(edit rng, 1 + hill.openings, 0.0, widest)) {
    flow = if opening == widest { 0.85 } else { uniform(edit rng, 0.5, 1.4) * opening / widest }
    curves.push(any_curve(edit rng, speeds, opening, 0.4 * flow))
  }

  plant.turbine = Turbine { ..plant.turbine, speed_factors: speeds.map(speed => speed), curves }
  plant
}

// The coarse example, with its curves said to be at these openings.
pub fn with_openings(percents: [F64]) -> Plant {
  var plant = coarse_example()
  plant.turbine.curves = plant.turbine.curves.last_items(percents.size)
  for i, edit curve in plant.turbine.curves { curve.opening_percent = percents[i] }
  plant
}

// The example's penstock alone, whose echoes line up long after its gates have shut.
pub fn bare_penstock() -> Plant {
  var plant = example()
  plant.surge_shaft = none
  _ = plant.sections.remove(0)
  plant.sections[0].length_m = 480.0
  plant.limits = Limits { max_pressure_m: 360.0, min_pressure_m: 10.0, max_speed_rpm: 800.0 }
  plant.sweep = Sweep {
    first_ticks: Range { from: 90, to: 110, step: 10 },
    knee_percent: Range { from: 10, to: 30, step: 10 },
    second_ticks: Range { from: 20, to: 50, step: 15 },
  }

  plant
}

pub fn with_fixed_rates(take plant: Plant) -> Plant {
  plant.controller.closing = :fixed_rates
  plant
}

// It has fixed rates, and up to 2% open its turbine passes no water, or pumps some back.
pub fn with_dead_band(pumping: F64) -> Plant {
  var plant = with_fixed_rates(long_example())
  speeds = plant.turbine.speed_factors
  plant.turbine.curves.insert(0, GateCurve {
    opening_percent: 2.0,
    flow_factors: speeds.map(speed => -pumping * speed * speed),
    torque_factors: speeds.map(speed => -0.02 * speed),
  })

  plant.starting_flows_m3_s = [0.5]
  plant
}

// The plant with only this schedule to try.
pub fn alone(take plant: Plant, schedule: Schedule) -> Plant {
  plant.sweep = Sweep {
    first_ticks: Range { from: schedule.first_ticks, to: schedule.first_ticks },
    knee_percent: Range { from: schedule.knee_percent, to: schedule.knee_percent },
    second_ticks: Range { from: schedule.second_ticks, to: schedule.second_ticks },
  }

  plant
}

// The plant with this schedule in use.
pub fn using(take plant: Plant, schedule: Schedule) -> Plant {
  plant.controller.in_use = schedule
  plant
}

// Here the shaft goes on rising long after it has overflowed.
pub fn overflowing_plant() -> Plant {
  var plant = long_example()
  if edit plant.surge_shaft is some(shaft) { shaft.top_m = 421.0 }
  plant
}

// These curves only cover speeds near the steady one, and the torque doesn't fall along them.
pub fn with_narrow_curves(take plant: Plant) -> Plant {
  plant.turbine.speed_factors = plant.turbine.speed_factors.map(factor => 0.22 + factor / 20.0)
  for edit curve in plant.turbine.curves {
    curve.flow_factors.fill(curve.flow_factors[3])
    curve.torque_factors.fill(curve.torque_factors[3])
  }

  plant
}
