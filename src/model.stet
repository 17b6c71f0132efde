// A plant that's ready to simulate: its curves, its grid, and its steady state at each starting
// flow and part load. Both solvers start from here.
import math { tau }
import ./closing { Closing, Position, gates_never_reopen, start_position }
import ./grid { Grid }
import ./openings { Opening }
import ./plant { Plant }
import ./rates { ExactOpening, Percent }
import ./schedule { Schedule }
import ./turbine { Curves }
import ./units { gravity }

// The turbine's curves have no opening that passes this starting flow, under the head that's left.
pub data UnreachableFlow { flow: F64 }

// Steady running at this opening is beyond the turbine's curves.
pub data UnreachablePartLoad { percent: Percent }

// Steady running, at the instant when the load is lost. A head is a level, like the reservoir's.
pub data Start { flow: F64, opening: Opening, torque: F64, heads: List<F64>, part_load: Percent? }

// What happens at time zero. In `:hold`, the gates stay still and the generator keeps the speed.
pub type Event = close(Schedule) | hold

pub type Model {
  pub readonly plant: Plant,
  pub readonly curves: Curves,
  pub readonly grid: Grid,
  pub readonly starts: List<Start>,  // the plant's flows, and then the part loads from 1% up
}
  claim @starts.size >= @plant.starting_flows_m3_s.size
  claim every i in 0..@plant.starting_flows_m3_s.size {
    identical(@starts[i].flow, @plant.starting_flows_m3_s[i])
  }

  // With fixed rates, each whole percent up to any flow's opening is a start.
  claim every i in @plant.starting_flows_m3_s.size..@starts.size {
    percent = i + 1 - @plant.starting_flows_m3_s.size
    @plant.controller.closing is :fixed_rates
      and @starts[i].part_load == percent
      and @starts[i].opening == F64(percent) / 100.0
  }

  claim if @plant.controller.closing is :fixed_rates {
    every i in 0..@plant.starting_flows_m3_s.size {
      every percent in 1..=100 {
        (F64(percent) / 100.0 > @starts[i].opening)
          or @plant.starting_flows_m3_s.size + percent <= @starts.size
      }
    }
  }

  claim every start in @starts { @curves.covers(start.opening) }

  // Both solvers need a model, so no schedule is judged on curves that are far apart.
  claim @plant.turbine.has_close_curves()

pub fn Model.new(take plant: Plant) -> Model {
  claim if succeeds { identical(result.plant, old plant) }

  if plant.turbine.lowest_gap() is some(gap) { fail gap }
  curves = Curves(plant.turbine)
  grid = Grid(plant, rotor_time(plant, curves))
  var starts = List<Start>()
  for flow in plant.starting_flows_m3_s { starts.push(steady_start(plant, curves, grid, flow)) }
  if plant.controller.closing is :fixed_rates {
    // The largest flow has the widest opening.
    largest = starts.map(start => start.opening).max() else panic("there's a starting flow")
    for percent in 1..=100 {
      invariant starts.size == plant.starting_flows_m3_s.size + percent - 1
      invariant every i in 0..plant.starting_flows_m3_s.size { starts[i].opening <= largest }

      prove every later in percent..=100 { F64(percent) / 100.0 <= F64(later) / 100.0 }
      if F64(percent) / 100.0 > largest { break }
      starts.push(part_load(plant, curves, grid, percent))
    }
  }

  Model { plant, curves, grid, starts }
}

// The seconds in which the curves' largest torque would double the rotor's speed.
fn rotor_time(plant: Plant, curves: Curves) -> F64 {
  var torque = 0.0
  for row in curves.torques {
    for unit_torque in row { torque = max(torque, unit_torque.abs()) }
  }

  gross_head = plant.gross_head().abs()
  plant.turbine.inertia_kg_m2 * plant.turbine.speed_rpm * tau / 60.0 / (torque * gross_head)
}

fn steady_start(plant: Plant, curves: Curves, grid: Grid, flow: F64) -> Start {
  claim if succeeds {
    identical(result.flow, flow) and curves.covers(result.opening)
  }

  heads = steady_heads(plant, grid, flow)
  net_head = heads[heads.size - 1] - plant.tailwater_level_m
  if not (net_head > 0.0) { fail UnreachableFlow { flow } }
  rpm = plant.turbine.speed_rpm
  opening = curves.opening_for(flow, net_head, rpm) else fail UnreachableFlow { flow }
  Start { flow, opening, torque: curves.torque(opening, net_head, rpm), heads, part_load: none }
}

fn part_load(plant: Plant, curves: Curves, grid: Grid, percent: Percent) -> Start {
  claim if succeeds {
    result.part_load == percent and result.opening == F64(percent) / 100.0
  }

  (opening, rpm) = (F64(percent) / 100.0, plant.turbine.speed_rpm)
  resistance = grid.pipes.sum(pipe => pipe.resistance * F64(pipe.last - pipe.first))
  flow = curves.steady_flow(opening, rpm, plant.gross_head(), resistance)
    else fail UnreachablePartLoad { percent }
  heads = steady_heads(plant, grid, flow)
  torque = curves.torque(opening, heads[heads.size - 1] - plant.tailwater_level_m, rpm)
  Start { flow, opening, torque, heads, part_load: percent }
}

// A part load's flow may be backward, if the turbine pumps at that opening.
fn steady_heads(plant: Plant, grid: Grid, flow: F64) -> List<F64> {
  var heads = List<F64>(), head: F64 = plant.reservoir_level_m
  for pipe in grid.pipes {
    heads.push(head)
    for _ in pipe.first..pipe.last {
      head -= pipe.resistance * flow * flow.abs()
      heads.push(head)
    }
  }

  heads
}

// A double only comes near most whole percents, and that could move the tick when the gates shut.
fn Start.exact_opening(self) -> ExactOpening {
  if @part_load is some(percent) {
    percent * rates.one_percent
  } else {
    rates.exact_opening(@opening)
  }
}

// The part loads come after this many starts.
pub fn Model.flow_count(self) -> Size { @plant.starting_flows_m3_s.size }

pub fn Model.net_head(self, start: Start) -> F64 {
  start.heads[start.heads.size - 1] - @plant.tailwater_level_m
}

// The node that the surge shaft stands on, which ends the headrace.
pub fn Model.shaft_node(self) -> Size { @grid.pipes[@plant.penstock_start() - 1].last }

// Without a shaft, the penstock starts at the reservoir.
pub fn Model.steady_shaft_level(self, start: Start) -> F64 {
  start.heads[if @plant.surge_shaft is none { 0 } else { @shaft_node() }]
}

// The head that changes the flow in the shaft by 1 m³/s in one step. The water there is taken as a
// rigid column of its steady height.
pub fn Model.shaft_inertia(self, start: Start, area: F64) -> F64 {
  node = @shaft_node()
  (start.heads[node] - @grid.nodes[node].elevation) / (gravity * area * @grid.time_step)
}

// The rpm that the unloaded rotor gains from 1 N·m in one step.
pub fn Model.rotor_gain(self) -> F64 { @grid.time_step / @plant.turbine.inertia_kg_m2 * 60.0 / tau }

pub fn Model.closing(self, start: Start, schedule: Schedule) -> Closing {
  claim @plant.controller.closing is :fixed_rates or result == Closing.in_fixed_times(schedule)
  claim every tick: Size {
    @plant.controller.closing is :fixed_times
      or rates.keeps_to_rates(result, schedule, start.exact_opening(), tick)
  }

  match @plant.controller.closing {
    :fixed_times => Closing.in_fixed_times(schedule)
    :fixed_rates => rates.closing(schedule, start.exact_opening())
  }
}

// It's none if the gates are held still.
pub fn Model.closing_in(self, start: Start, event: Event) -> Closing? {
  if event is :close(schedule) { @closing(start, schedule) } else { none }
}

// How many ticks an event is followed for.
pub fn Model.ticks_for(self, start: Start, event: Event) -> Int {
  closing = @closing_in(start, event) else return @grid.hold_ticks
  @plant.controller.delay_ticks + closing.total_ticks() + @grid.follow_ticks()
}

// The gates' position at this many ticks after time zero.
pub fn Model.position_at(self, closing: Closing?, tick: Int) -> Position {
  some(moving) = closing else return start_position
  moving.position(tick - @plant.controller.delay_ticks)
}

// The gates' opening after some of the steps that follow a tick. They move steadily between ticks.
pub inline fn Model.opening_at(self, start: Start, closing: Closing?, tick: Int, step: Int) -> F64 {
  (from, to) = (@position_at(closing, tick), @position_at(closing, tick + 1))
  openings.between_ticks(start.opening, from, to, step, @grid.steps_per_tick)
}

proof fn positions_never_rise(model: Model, closing: Closing?, earlier: Int, later: Int) {
  require 0 <= earlier <= later
  claim model.position_at(closing, later) <= model.position_at(closing, earlier)

  delay = model.plant.controller.delay_ticks
  if closing is some(moving) { gates_never_reopen(moving, earlier - delay, later - delay) }
}

// A time is a tick and the steps taken since.
pub proof fn openings_never_rise(
  model: Model,
  start: Start,
  closing: Closing?,
  earlier: (Size, Size),
  later: (Size, Size),
) {
  require earlier.1 <= model.grid.steps_per_tick, later.1 <= model.grid.steps_per_tick
  require earlier <= later
  claim model.opening_at(start, closing, later.0, later.1)
    <= model.opening_at(start, closing, earlier.0, earlier.1)

  positions_never_rise(model, closing, earlier.0, earlier.0 + 1)
  positions_never_rise(model, closing, later.0, later.0 + 1)
  (from, to) = (model.position_at(closing, earlier.0), model.position_at(closing, earlier.0 + 1))
  if earlier.0 == later.0 {
    openings.falls_with_steps(
      start.opening, from, to, earlier.1, later.1, model.grid.steps_per_tick,
    )
  } else {
    positions_never_rise(model, closing, earlier.0 + 1, later.0)
    openings.falls_with_position(start.opening, to, model.position_at(closing, later.0))
  }
}

pub proof fn gates_shut_on_time(model: Model, start: Start, closing: Closing) {
  spec last_tick = model.plant.controller.delay_ticks + closing.total_ticks() - 1
  claim model.opening_at(start, closing, last_tick, model.grid.steps_per_tick) == 0.0
}
