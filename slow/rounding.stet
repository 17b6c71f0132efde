// Holds the sweep to README.md's bounds on rounding, on thousands of drawn plants. Each margin is
// compared with the review's over the whole time. It takes about fifteen minutes on four cores:
//
//     stet build slow/rounding.stet -o tmp/rounding && tmp/rounding
import math { pi }
import parallel
import random { Rng }
import ../src/lanes { Lanes }
import ../src/limits { Gauge, Limit, gauges }
import ../src/model { Model, Start }
import ../src/plant { Accuracy, Controller, Governor, Limits, Plant, Section, SurgeShaft }
import ../src/schedule { Range, Sweep }
import ../src/trace { Trace }
import ../src/turbine { Turbine }

// The plants after these have fixed rates.
const fixed_times_count = 6000
const plant_count = 7500
const example: Str = embed "../examples/francis.json"

// A plant is left out if one schedule would take more steps than this, over all nodes and starts.
const most_work = 3_000_000_000

// Every order of magnitude is as likely.
fn draw(edit rng: Rng, low: F64, high: F64) -> F64 { low * (high / low).pow(rng.float()) }

fn draw_ticks(edit rng: Rng, low_s: F64, high_s: F64, tick_s: F64) -> Range {
  ticks = (draw(edit rng, low_s, high_s) / tick_s).ceil().to_int() else panic("it's small")
  Range { from: ticks, to: ticks }
}

// Each section is a whole number of steps long.
fn draw_sections(edit rng: Rng, is_usual: Bool, step_s: F64, full_flow: F64) -> List<Section> {
  reaches = if is_usual { draw(edit rng, 30.0, 1000.0) } else { draw(edit rng, 10.0, 4000.0) }
  shares = List.filled_by(1 + rng.below(8), _ => draw(edit rng, 0.01, 1.0))
  fastest = draw(edit rng, 0.3, if is_usual { 6.0 } else { 10.0 })
  slowest = fastest * draw(edit rng, 0.1, 1.0)
  roughness: F64 = if is_usual { 1.0 } else { [1.0, 1.0, 0.03, 0.001, 0.0][rng.below(5)] }
  List.filled_by(shares.size, i => {
    wave_speed = draw(edit rng, 700.0, 1450.0)
    velocity = draw(edit rng, slowest, fastest)
    Section {
      name: "{i}",
      length_m: (reaches * shares[i] / shares.sum()).ceil() * step_s * wave_speed,
      diameter_m: (4.0 / pi * full_flow / velocity).sqrt(),
      wave_speed_m_s: wave_speed,
      friction_factor: roughness * draw(edit rng, 0.008, 0.03),
      end_elevation_m: -draw(edit rng, 30.0, 500.0),
      max_pressure_m: none,
    }
  })
}

// The example's turbine, scaled to any size and head, under any pipe. Its limits are out of the
// way. A usual plant is likely to be inside the boundary, and many are at its edge.
fn draw_plant(edit rng: Rng, is_usual: Bool, closing: Governor) -> Plant {
  (head, size) = (draw(edit rng, 0.15, 5.0), draw(edit rng, 0.5, 5.0))  // against the example's
  full_flow = 10.5 * size * size * head.sqrt()
  tick_s = max(draw(edit rng, 0.0002, 0.05), if is_usual { 0.005 } else { 0.0 })
  sections = draw_sections(edit rng, is_usual, tick_s, full_flow)
  joint = rng.below(2 * sections.size)
  surge_shaft: SurgeShaft? = if joint >= sections.size - 1 {
    none
  } else {
    SurgeShaft {
      after: "{joint}",
      area_m2: full_flow * draw(edit rng, 0.05, 10.0),
      throttle_s2_m5: F64(rng.below(2)) * draw(edit rng, 0.3, 20.0) / (full_flow * full_flow),
      floor_m: sections[joint].end_elevation_m,
      top_m: 1e5,
    }
  }

  usual = Plant.read(example).turbine

  // allow(slow-guard): it's checked once for each plant.
  turbine = Turbine {
    ..usual,
    diameter_m: usual.diameter_m * size,
    speed_rpm: usual.speed_rpm * head.sqrt() / size,
    inertia_kg_m2: usual.inertia_kg_m2 * size.powi(4) * head.sqrt() * draw(edit rng, 0.8, 10.0),
  }

  knee = 1 + rng.below(30)

  // allow(slow-guard): likewise.
  Plant {
    reservoir_level_m: 0.0,
    intake_elevation_m: -draw(edit rng, 30.0, 500.0),
    tailwater_level_m: -202.0 * head,
    sections,
    surge_shaft,
    turbine,
    starting_flows_m3_s: [full_flow * min(draw(edit rng, 0.1, 5.0), 0.9)],
    limits: Limits { max_pressure_m: 1e5, min_pressure_m: -10.0, max_speed_rpm: 1e6 },
    controller: Controller { tick_ms: 1000.0 * tick_s, delay_ticks: rng.below(10), closing },
    sweep: Sweep {
      first_ticks: draw_ticks(edit rng, 0.2, 30.0, tick_s),
      knee_percent: Range { from: knee, to: knee + 60, step: 30 },
      second_ticks: draw_ticks(edit rng, 0.05, 60.0, tick_s),
    },
    accuracy: Accuracy {
      penstock_reaches: 1,
      follow_at_least_s: tick_s * draw(edit rng, 10.0, if is_usual { 4e4 } else { 1e6 }),
    },
  }
}

// The limit that leaves the run just this margin, at the worst of these gauges.
fn bound_for(all: [Gauge], limit: Limit, run: Trace, margin: F64) -> F64 {
  bounds = all
    .filter(gauge => gauge.limit == limit)
    .map(gauge => gauge.steady + (gauge.extreme(run) - gauge.steady) / (1.0 - margin))
  bounds.max_by(bound => bound * limit.sign) else panic("each limit has a gauge")
}

// Moves one of the limits in, until the run has this margin to it.
fn tightened(edit rng: Rng, model: Model, start: Start, run: Trace, margin: F64) -> Plant {
  plant = model.plant
  var limits = copy plant.limits, sections = copy plant.sections, shaft = copy plant.surge_shaft
  all = gauges(model, start)
  at_shaft = all.filter(gauge => gauge.place is :shaft)
  match rng.below(8) {
    0 => limits.max_speed_rpm = bound_for(all, :speed, run, margin)
    1 if edit shaft is some(it) => it.top_m = bound_for(at_shaft, :high_pressure, run, margin)
    2 if edit shaft is some(it) =>
      it.floor_m = max(bound_for(at_shaft, :low_pressure, run, margin), it.floor_m)
    3 | 4 => {
      at_nodes = all.filter(gauge => gauge.place is :node(_))
      limits.min_pressure_m = max(bound_for(at_nodes, :low_pressure, run, margin), -10.0)
    }
    else => {
      at = rng.below(sections.size)
      pipe = model.grid.pipes[at]
      own = all.filter(gauge => gauge.place is :node(node) and pipe.first <= node <= pipe.last)
      sections[at].max_pressure_m = bound_for(own, :high_pressure, run, margin)
    }
  }

  // allow(slow-guard): it's checked once for each plant.
  Plant { ..plant, limits, sections, surge_shaft: shaft }
}

fn run_steps(model: Model) -> Int {
  model.ticks_for(model.starts[0], :close(model.plant.sweep.schedule(0)))
    * model.grid.steps_per_tick
}

fn joukowsky(model: Model) -> F64 {
  impedance = model.grid.pipes.map(pipe => pipe.impedance).max() else panic("there's a section")
  impedance * model.starts[0].flow
}

fn is_inside_boundary(model: Model) -> Bool {
  grid = model.grid
  grid.nodes.size - grid.pipes.size <= 1000
    and grid.time_step >= 0.005
    and run_steps(model) <= 400_000
    and run_steps(model) - grid.follow_ticks() * grid.steps_per_tick <= 10_000
    and model.plant.sections.all(section => section.friction_factor >= 0.008)
    and joukowsky(model) <= 600.0
}

// How far README.md lets the sweep be from the run's extreme, in metres or rpm.
fn allowance(model: Model, run: Trace, gauge: Gauge, widest_swing: F64) -> F64 {
  if is_inside_boundary(model) {
    least_room = if gauge.limit is :speed { 10.0 } else { 50.0 }
    return 5e-5 * max(max(gauge.room(), (gauge.extreme(run) - gauge.steady).abs()), least_room)
  }

  scale = if gauge.limit is :speed { run.peak_rpm } else { joukowsky(model) + widest_swing }
  1e-6 * F64(run_steps(model)).sqrt() * scale
}

// Returns the share of its allowance by which the sweep's margin is off. One that's negative may
// have been cut short, so it's only wrong if it's too low.
fn share_of_allowance(model: Model, runs: [Trace], swept: F64) -> F64 {
  shortfalls =
    List.filled_by(runs.size, i => least_shortfall(model, model.starts[i], runs[i], swept))
  least = shortfalls.min() else panic("there's a starting flow")
  if swept < 0.0 { max(least, 0.0) } else { least.abs() }
}

fn least_shortfall(model: Model, start: Start, run: Trace, swept: F64) -> F64 {
  all = gauges(model, start)
  widest_swing = all
      .filter(gauge => gauge.limit is not :speed)
      .map(gauge => (gauge.extreme(run) - gauge.steady).abs())
      .max()
    else panic("a pipe has nodes")
  shortfalls = all.map(gauge => {
    (gauge.margin(run) - swept) * gauge.room() / allowance(model, run, gauge, widest_swing)
  })

  shortfalls.min() else panic("a pipe has nodes")
}

data Finding { seed: Int, is_inside: Bool, share: F64 }

fn try_plant(seed: Int) -> Finding? {
  var rng = random.new(u64(seed))
  closing: Governor = if seed < fixed_times_count { :fixed_times } else { :fixed_rates }
  loose = Model(draw_plant(edit rng, seed % 5 != 0, closing)) catch _ { return none }
  if run_steps(loose) * loose.grid.nodes.size * loose.starts.size > most_work { return none }
  runs = loose.plant.sweep.schedules().map(schedule => {
    loose.starts.map(start => trace.follow(loose, start, :close(schedule)))
  })

  chosen = runs[rng.below(runs.size)]

  // The limit is fitted to the start that hammers the turbine the hardest.
  at = chosen.find_min_by(run => -run.pressures[run.pressures.size - 1].high)
    else panic("there's a starting flow")
  plant = tightened(edit rng, loose, loose.starts[at], chosen[at], draw(edit rng, 0.001, 0.5))
  model = Model(plant) catch _ { return none }
  for start in model.starts {
    if gauges(model, start).any(gauge => gauge.room() <= 0.0) { return none }
  }

  var share = 0.0
  for i, outcome in Lanes(model).sweep(model) {
    if outcome.left_curves or runs[i].any(run => run.left_curves) { continue }
    share = max(share, share_of_allowance(model, runs[i], outcome.margin()))
  }

  Finding { seed, is_inside: is_inside_boundary(model), share }
}

fn main() -> u8 {
  findings = parallel.map(List.filled_by(plant_count, seed => seed), try_plant).filter_map(it => it)
  for (has_rates, is_inside) in [(false, true), (false, false), (true, true), (true, false)] {
    own = findings.filter(finding => {
      finding.is_inside == is_inside and (finding.seed >= fixed_times_count) == has_rates
    })

    worst = own.max_by(finding => finding.share) else panic("both kinds are drawn")
    Console.print(
      "{if is_inside { "Inside" } else { "Beyond" }} the boundary, "
        + "with fixed {if has_rates { "rates" } else { "times" }}, "
        + "{own.count(finding => not (finding.share <= 1.0))} of {own.size} plants break the bound. "
        + "The worst, seed {worst.seed}, uses {(100.0 * worst.share).to_fixed(0)}% of it."
    )
  }

  if findings.all(finding => finding.share <= 1.0) { 0 } else { 1 }
}
