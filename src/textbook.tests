// The textbook method of characteristics, in heads and flows, with nothing done for speed. The
// tests compare trace.stet with it, so the two mustn't share their equations.
import ./closing { start_position }
import ./model { Event, Model, Start }
import ./plant { SurgeShaft }
import ./schedule { Schedule }
import ./trace { Trace }
import ./turbine { OperatingPoint, Supply, Turbine }
import ./waterway { Span }

data State {
  heads: List<F64>,
  flows: List<F64>,
  // What arrives at each node in a step: head + impedance * flow from upstream, and
  // head - impedance * flow from downstream.
  from_upstream: List<F64>,
  from_downstream: List<F64>,
  shaft_level: F64,
  shaft_flow: F64 = 0.0,  // upward
  rpm: F64,
  torque: F64 = 0.0,
}

pub fn follow(model: Model, start: Start, event: Event, extra_ticks: Int = 0) -> Trace {
  var state = State.steady(model, start)
  held_head = Supply { shut_head: model.net_head(start), impedance: 0.0 }
  state.torque = operating_point(model.plant.turbine, start.opening, state.rpm, held_head)?.torque
    else panic("a start is on the curves")
  var trace = Trace {
    pressures: List.filled_by(start.heads.size, i => Span.at(state.pressure(model, i))),
    shaft_level: model.plant.surge_shaft.map(_ => Span.at(state.shaft_level)),
    peak_rpm: state.rpm,
  }

  steps = model.grid.steps_per_tick
  for tick in 0..ticks_for(model, start, event) + extra_ticks {
    (from, to) = (opening_at(model, start, event, tick), opening_at(model, start, event, tick + 1))
    for step in 1..=steps {
      if event is not :hold { state.rpm += model.rotor_gain() * state.torque }
      trace.peak_rpm = max(trace.peak_rpm, state.rpm)

      state.send_waves(model)
      state.meet_inside(model)
      state.meet_boundaries(model, start)
      share = F64(step) / F64(steps)
      if not state.meet_turbine(model, (1.0 - share) * from + share * to) {
        trace.left_curves = true
        return trace
      }

      trace.record(model, state)
    }
  }

  trace
}

// Fixed rates are followed as they are, and not rounded to the solvers' positions.
fn opening_at(model: Model, start: Start, event: Event, tick: Int) -> F64 {
  controller = model.plant.controller
  if controller.closing is :fixed_rates and event is :close(schedule) {
    return opening_at_rates(schedule, start.opening, tick - controller.delay_ticks)
  }

  start.opening * F64(model.position_at(model.closing_in(start, event), tick)) / F64(start_position)
}

fn ticks_for(model: Model, start: Start, event: Event) -> Int {
  if event is :hold { return model.grid.hold_ticks }
  var shut = 0
  while opening_at(model, start, event, shut) > 0.0 { shut += 1 }
  shut + model.grid.follow_ticks()
}

// Where two fixed rates put the gates, this many ticks after they start to move from `from`.
pub fn opening_at_rates(schedule: Schedule, from: F64, tick: Int) -> F64 {
  knee = F64(schedule.knee_percent) / 100.0
  first_rate = (1.0 - knee) / F64(schedule.first_ticks)
  second_rate = knee / F64(schedule.second_ticks)
  time = F64(max(tick, 0))
  knee_time = if from > knee { (from - knee) / first_rate } else { 0.0 }
  opening = from - first_rate * min(time, knee_time) - second_rate * max(time - knee_time, 0.0)

  // Rounding mustn't leave them ajar.
  if opening < 1e-12 { 0.0 } else { opening }
}

// The water between two steps. Its waves have arrived at their nodes, where a pair's sum is the
// head. That and the shaft's level are heights above the reservoir's level.
pub data Water { downs: List<F64>, ups: List<F64>, shaft_level: F64, shaft_flow: F64 }

// Takes a step with the gates shut, and returns the head and the flow at each node.
pub fn Water.step(edit self, model: Model, start: Start) -> (List<F64>, List<F64>) {
  datum = model.plant.reservoir_level_m
  var state = State {
    ..State.steady(model, start),
    from_upstream: @downs.map(wave => datum + 2.0 * wave),
    from_downstream: @ups.map(wave => datum + 2.0 * wave),
    shaft_level: datum + @shaft_level,
    shaft_flow: @shaft_flow,
  }

  state.meet_inside(model)
  state.meet_boundaries(model, start)
  _ = state.meet_turbine(model, 0.0)
  state.send_waves(model)
  @downs = state.from_upstream.map(arriving => (arriving - datum) / 2.0)
  @ups = state.from_downstream.map(arriving => (arriving - datum) / 2.0)
  (@shaft_level, @shaft_flow) = (state.shaft_level - datum, state.shaft_flow)
  (state.heads.map(head => head - datum), state.flows)
}

fn Trace.record(edit self, model: Model, state: State) {
  for i, edit span in @pressures { span = span.join(Span.at(state.pressure(model, i))) }
  if edit @shaft_level is some(span) { span = span.join(Span.at(state.shaft_level)) }
}

fn State.steady(model: Model, start: Start) -> State {
  nodes = start.heads.size
  State {
    heads: start.heads,
    flows: List.filled(nodes, start.flow),
    from_upstream: List.filled(nodes, 0.0),
    from_downstream: List.filled(nodes, 0.0),
    shaft_level: if model.plant.surge_shaft is none {
      0.0
    } else {
      start.heads[model.shaft_node()]
    },
    rpm: model.plant.turbine.speed_rpm,
  }
}

fn State.pressure(self, model: Model, node: Int) -> F64 {
  @heads[node] - model.grid.nodes[node].elevation
}

// Moves every wave one reach.
fn State.send_waves(edit self, model: Model) {
  for pipe in model.grid.pipes {
    for i in pipe.first..=pipe.last {
      carried = (pipe.impedance - pipe.resistance * @flows[i].abs()) * @flows[i]
      if i < pipe.last { @from_upstream[i + 1] = @heads[i] + carried }
      if i > pipe.first { @from_downstream[i - 1] = @heads[i] - carried }
    }
  }
}

// Works out the nodes inside each section.
fn State.meet_inside(edit self, model: Model) {
  for pipe in model.grid.pipes {
    for i in pipe.first + 1..pipe.last {
      @heads[i] = (@from_upstream[i] + @from_downstream[i]) / 2.0
      @flows[i] = (@from_upstream[i] - @from_downstream[i]) / (2.0 * pipe.impedance)
    }
  }
}

// Works out the intake, and each joint between sections.
fn State.meet_boundaries(edit self, model: Model, start: Start) {
  pipes = model.grid.pipes
  @flows[0] = (@heads[0] - @from_downstream[0]) / pipes[0].impedance
  for i in 1..pipes.size {
    above = pipes[i - 1]
    below = pipes[i]
    impedance = 1.0 / (1.0 / above.impedance + 1.0 / below.impedance)
    var head = impedance * (
      @from_upstream[above.last] / above.impedance + @from_downstream[below.first] / below.impedance
    )
    if model.plant.surge_shaft is some(shaft) and above.last == model.shaft_node() {
      @move_shaft(model, start, shaft, Supply { shut_head: head, impedance })
      head -= impedance * @shaft_flow
    }

    @heads[above.last] = head
    @heads[below.first] = head
    @flows[above.last] = (@from_upstream[above.last] - head) / above.impedance
    @flows[below.first] = (head - @from_downstream[below.first]) / below.impedance
  }
}

// The joint's head is the shaft's level, plus the throttle's loss and what speeds the column up.
fn State.move_shaft(edit self, model: Model, start: Start, shaft: SurgeShaft, joint: Supply) {
  rise = model.grid.time_step / (2.0 * shaft.area_m2)
  inertia = model.shaft_inertia(start, shaft.area_m2)
  drive = joint.shut_head - @shaft_level + (inertia - rise) * @shaft_flow
  drag = joint.impedance + inertia + rise
  flow = 2.0 * drive / (drag + (drag * drag + 4.0 * shaft.throttle_s2_m5 * drive.abs()).sqrt())
  @shaft_level += rise * (@shaft_flow + flow)
  @shaft_flow = flow
}

// Works out the last node. Returns false if the turbine has left its curves.
fn State.meet_turbine(edit self, model: Model, opening: F64) -> Bool {
  pipe = model.grid.pipes[model.grid.pipes.size - 1]
  arriving = @from_upstream[pipe.last]
  supply = Supply { shut_head: arriving - model.plant.tailwater_level_m, impedance: pipe.impedance }
  point = operating_point(model.plant.turbine, opening, @rpm, supply) else return false
  @heads[pipe.last] = arriving - pipe.impedance * point.flow
  @flows[pipe.last] = point.flow
  @torque = point.torque
  true
}

// Reads between the two nearest points. `at` has to be among the knots.
fn read_between(knots: [F64], values: [F64], at: F64) -> F64 {
  var i = 1
  while i < knots.size - 1 and knots[i] < at { i += 1 }
  share = (at - knots[i - 1]) / (knots[i] - knots[i - 1])
  (1.0 - share) * values[i - 1] + share * values[i]
}

// The flow and torque factors at each speed factor, for one opening.
fn curve_at(turbine: Turbine, opening: F64) -> (List<F64>, List<F64>) {
  var openings: List<F64> = [0.0], flows = List<F64>(), torques = List<F64>()
  for curve in turbine.curves { openings.push(curve.opening_percent / 100.0) }
  for i in 0..turbine.speed_factors.size {
    var flow_column: List<F64> = [0.0], torque_column: List<F64> = [0.0]
    for curve in turbine.curves {
      flow_column.push(curve.flow_factors[i])
      torque_column.push(curve.torque_factors[i])
    }

    flows.push(read_between(openings, flow_column, opening))
    torques.push(read_between(openings, torque_column, opening))
  }

  (flows, torques)
}

// IEC 60193 defines n_ED = n D / √E, Q_ED = Q / (D² √E) and T_ED = T / (ρ D³ E), where E = g H.
fn root_energy(turbine: Turbine, rpm: F64, speed_factor: F64) -> F64 {
  rpm / 60.0 * turbine.diameter_m / speed_factor
}

// How much more head the turbine would take at this speed factor than the pipe offers it.
fn excess_head(turbine: Turbine, flows: [F64], rpm: F64, supply: Supply, speed_factor: F64) -> F64 {
  if speed_factor == 0.0 { return F64.infinity() }
  root = root_energy(turbine, rpm, speed_factor)
  flow =
    read_between(turbine.speed_factors, flows, speed_factor) * turbine.diameter_m.powi(2) * root
  root * root / 9.81 - (supply.shut_head - supply.impedance * flow)
}

// Finds where the turbine and the pipe agree, by bisection on the laboratory's own numbers. Returns
// none if it's beyond the curves.
pub fn operating_point(
  turbine: Turbine,
  opening: F64,
  rpm: F64,
  supply: Supply,
) -> OperatingPoint? {
  if opening == 0.0 { return OperatingPoint { flow: 0.0, torque: 0.0 } }

  speeds = turbine.speed_factors
  (flows, torques) = curve_at(turbine, opening)
  var low: F64 = speeds[0], high: F64 = speeds[speeds.size - 1]
  is_bracketed = rpm > 0.0
    and excess_head(turbine, flows, rpm, supply, low) >= 0.0
    and excess_head(turbine, flows, rpm, supply, high) <= 0.0
  if not is_bracketed { return none }

  for _ in 0..55 {
    middle = (low + high) / 2.0
    if excess_head(turbine, flows, rpm, supply, middle) > 0.0 {
      low = middle
    } else {
      high = middle
    }
  }

  root = root_energy(turbine, rpm, high)
  OperatingPoint {
    flow: read_between(speeds, flows, high) * turbine.diameter_m.powi(2) * root,
    torque: read_between(speeds, torques, high) * 1000.0 * turbine.diameter_m.powi(3) * root * root,
  }
}
