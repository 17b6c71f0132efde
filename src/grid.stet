// Cuts the pipe into reaches that a wave crosses in exactly one time step, so that waves move from
// node to node without smearing. A controller tick is a whole number of steps.
import math { pi, tau }
import ./plant { Plant, Section }
import ./units { gravity }

// Past these a run would take weeks, and each step's change would be lost in single precision.
const max_reaches = 1_000_000
const max_steps = 1_000_000_000

// Little damps the waves between shut gates and the reservoir, so their echoes can line up very
// late. Every closing is followed for this many times as long as steady flow is held.
const follow_factor = 10

pub type Steps = Int where 1 <= it <= max_steps

// The plant needs a time step that's too short to simulate.
pub data TooFine {}

// One section. Its end nodes are its own, so there are two nodes at each joint.
pub data Pipe {
  first: Size,
  last: Size,
  impedance: F64,   // the head that a wave carries for each m³/s
  resistance: F64,  // the head lost in one reach, over the square of the flow
}

pub data Node { distance: F64, elevation: F64, max_pressure: F64 }

pub data Grid {
  steps_per_tick: Steps,
  time_step: F64,
  hold_ticks: Size,       // how long the gates are held still, to check steady flow
  wave_speed_error: F64,  // the largest share by which a wave speed was changed to fit
  pipes: List<Pipe>,
  nodes: List<Node>,
}

pub fn Grid.new(plant: Plant, rotor_time: F64) -> Grid {
  tick = plant.controller.tick_ms / 1000.0
  steps_per_tick = choose_steps_per_tick(plant, tick, longest_step(plant, rotor_time))
  time_step = tick / F64(steps_per_tick)
  hold_ticks = (hold_time(plant) / tick).ceil()
  closing_ticks =
    plant.controller.delay_ticks + plant.sweep.first_ticks.to + plant.sweep.second_ticks.to
  if (F64(closing_ticks) + hold_ticks) * F64(steps_per_tick) > F64(max_steps) { fail TooFine {} }

  var grid = Grid {
    steps_per_tick,
    time_step,
    hold_ticks: hold_ticks.to_int() else panic("it's within max_steps"),
    wave_speed_error: wave_speed_error(plant, time_step),
    pipes: [],
    nodes: [],
  }

  for section in plant.sections { grid.add_section(plant, section) }

  grid
}

// How long every run goes on after its gates have shut, in either solver.
pub fn Grid.follow_ticks(self) -> Int { follow_factor * @hold_ticks }

fn Grid.add_section(edit self, plant: Plant, section: Section) {
  reaches = reaches_in(section, @time_step)
  count = reaches.to_int() else panic("it's within max_reaches")
  reach_length = section.length_m / reaches
  area = section.area()
  @pipes.push(Pipe {
    first: @nodes.size,
    last: @nodes.size + count,
    // This uses the fitted wave speed, which keeps the water's inertia exact.
    impedance: reach_length / @time_step / (gravity * area),
    resistance: section.friction_factor * reach_length
      / (2.0 * gravity * section.diameter_m * area * area),
  })

  start_distance = @nodes.last()?.distance else 0.0
  start_elevation = @nodes.last()?.elevation else plant.intake_elevation_m
  for i in 0..=count {
    share = F64(i) / reaches
    @nodes.push(Node {
      distance: start_distance + section.length_m * share,
      elevation: start_elevation + (section.end_elevation_m - start_elevation) * share,
      max_pressure: plant.max_pressure_in(section),
    })
  }
}

fn reaches_in(section: Section, time_step: F64) -> F64 {
  max((section.travel_time() / time_step).round(), 1.0)
}

fn wave_speed_error(plant: Plant, time_step: F64) -> F64 {
  var error = 0.0
  for section in plant.sections {
    fitted_time = reaches_in(section, time_step) * time_step
    error = max(error, (section.travel_time() / fitted_time - 1.0).abs())
  }

  error
}

// The rotor's speed and the pipe's friction are stepped explicitly, so a step also has to be short
// beside the time in which each of them acts.
fn longest_step(plant: Plant, rotor_time: F64) -> F64 {
  penstock_time = plant.sections[plant.penstock_start()..].sum(section => section.travel_time())
  var step = min(penstock_time / F64(plant.accuracy.penstock_reaches), rotor_time / 100.0)
  flow = plant.starting_flows_m3_s.max() else panic("there's a starting flow")
  for section in plant.sections {
    if section.friction_factor == 0.0 { continue }
    friction_time = section.diameter_m * section.area() / (section.friction_factor * flow)
    step = min(step, friction_time / 100.0)
  }

  step
}

fn choose_steps_per_tick(plant: Plant, tick: F64, longest: F64) -> Int {
  // The allowance keeps rounding from adding a step where `longest` divides the tick exactly.
  var steps = (tick / longest * (1.0 - 1e-9)).ceil().to_int(1, max_steps) else fail TooFine {}
  loop {
    time_step = tick / F64(steps)
    reaches = plant.sections.sum(section => reaches_in(section, time_step))
    if reaches > F64(max_reaches) or steps > max_steps { fail TooFine {} }
    error = wave_speed_error(plant, time_step)
    if error * 100.0 <= plant.accuracy.wave_speed_tolerance_percent { return steps }
    steps += 1
  }
}

// The lowest pressure may come long after the gates shut, when the shaft's level swings down, or
// when echoes from the joints line up. So cover a whole swing, and ten periods of the whole pipe.
fn hold_time(plant: Plant) -> F64 {
  pipe_period = 4.0 * plant.sections.sum(section => section.travel_time())
  max(max(surge_period(plant), 10.0 * pipe_period), plant.accuracy.follow_at_least_s)
}

fn surge_period(plant: Plant) -> F64 {
  shaft = plant.surge_shaft else return 0.0
  headrace = plant.sections[..plant.penstock_start()]
  joint_elevation = headrace[headrace.size - 1].end_elevation_m
  column = max(plant.reservoir_level_m - joint_elevation, 0.0)
  length = column + shaft.area_m2 * headrace.sum(section => section.length_m / section.area())
  tau * (length / gravity).sqrt()
}
