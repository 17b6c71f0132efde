// The textbook method of characteristics, in heads and flows, for one event at a time. It's in
// double precision, and keeps the extremes at every node.
import ./model { Event, Model, Start }
import ./plant { SurgeShaft }
import ./schedule { start_position }
import ./turbine { Supply, between }

// The lowest and highest that something was during a run.
pub data Span { low: F64, high: F64 }

pub fn Span.at(value: F64) -> Span { Span { low: value, high: value } }

pub fn Span.join(self, other: Span) -> Span {
  Span { low: min(@low, other.low), high: max(@high, other.high) }
}

pub data Trace {
  pressures: List<Span>,  // at each node
  shaft_level: Span?,
  peak_rpm: F64,
  left_curves: Bool = false,  // The run ended there, so the extremes are incomplete.
}

data State {
  heads: List<F64>,
  flows: List<F64>,
  // What arrives at each node in a step: head + impedance * flow from upstream, and
  // head - impedance * flow from downstream.
  from_upstream: List<F64>,
  from_downstream: List<F64>,
  shaft_level: F64,
  shaft_flow: F64 = 0.0,  // upward
  rpm: F64,
  torque: F64,
}

pub fn follow(model: Model, start: Start, event: Event, extra_ticks: Int = 0) -> Trace {
  var state = State.steady(model, start)
  var trace = Trace {
    pressures: List.filled_by(start.heads.size, i => Span.at(state.pressure(model, i))),
    shaft_level: model.plant.surge_shaft.map(_ => Span.at(state.shaft_level)),
    peak_rpm: state.rpm,
  }

  steps = model.grid.steps_per_tick
  for tick in 0..model.ticks_for(event) + extra_ticks {
    from = F64(model.position_at(event, tick)) / F64(start_position)
    to = F64(model.position_at(event, tick + 1)) / F64(start_position)
    for step in 1..=steps {
      if event is not :hold { state.rpm += model.rotor_gain() * state.torque }
      trace.peak_rpm = max(trace.peak_rpm, state.rpm)

      state.send_waves(model)
      state.meet_boundaries(model, start)
      if not state.meet_turbine(model, start.opening * between(from, to, F64(step) / F64(steps))) {
        trace.left_curves = true
        return trace
      }

      trace.record(model, state)
    }
  }

  trace
}

fn Trace.record(edit self, model: Model, state: State) {
  for i, edit span in @pressures { span = span.join(Span.at(state.pressure(model, i))) }
  if edit @shaft_level is some(span) { span = span.join(Span.at(state.shaft_level)) }
}

fn State.steady(model: Model, start: Start) -> State {
  nodes = start.heads.size
  State {
    heads: start.heads,
    flows: List.filled(nodes, start.flow),
    from_upstream: List.filled(nodes, 0.0),
    from_downstream: List.filled(nodes, 0.0),
    shaft_level: if model.plant.surge_shaft is none {
      0.0
    } else {
      start.heads[model.shaft_node()]
    },
    rpm: model.plant.turbine.speed_rpm,
    torque: start.torque,
  }
}

fn State.pressure(self, model: Model, node: Int) -> F64 {
  @heads[node] - model.grid.nodes[node].elevation
}

// Moves every wave one reach, and works out the nodes inside each section.
fn State.send_waves(edit self, model: Model) {
  for pipe in model.grid.pipes {
    for i in pipe.first..=pipe.last {
      carried = (pipe.impedance - pipe.resistance * @flows[i].abs()) * @flows[i]
      if i < pipe.last { @from_upstream[i + 1] = @heads[i] + carried }
      if i > pipe.first { @from_downstream[i - 1] = @heads[i] - carried }
    }

    for i in pipe.first + 1..pipe.last {
      @heads[i] = (@from_upstream[i] + @from_downstream[i]) / 2.0
      @flows[i] = (@from_upstream[i] - @from_downstream[i]) / (2.0 * pipe.impedance)
    }
  }
}

// Works out the intake, and each joint between sections.
fn State.meet_boundaries(edit self, model: Model, start: Start) {
  pipes = model.grid.pipes
  @flows[0] = (@heads[0] - @from_downstream[0]) / pipes[0].impedance
  for i in 1..pipes.size {
    above = pipes[i - 1]
    below = pipes[i]
    impedance = 1.0 / (1.0 / above.impedance + 1.0 / below.impedance)
    var head = impedance * (
      @from_upstream[above.last] / above.impedance + @from_downstream[below.first] / below.impedance
    )
    if model.plant.surge_shaft is some(shaft) and above.last == model.shaft_node() {
      @move_shaft(model, start, shaft, Supply { shut_head: head, impedance })
      head -= impedance * @shaft_flow
    }

    @heads[above.last] = head
    @heads[below.first] = head
    @flows[above.last] = (@from_upstream[above.last] - head) / above.impedance
    @flows[below.first] = (head - @from_downstream[below.first]) / below.impedance
  }
}

// The joint's head is the shaft's level, plus the throttle's loss and what speeds the column up.
fn State.move_shaft(edit self, model: Model, start: Start, shaft: SurgeShaft, joint: Supply) {
  rise = model.grid.time_step / (2.0 * shaft.area_m2)
  inertia = model.shaft_inertia(start, shaft.area_m2)
  drive = joint.shut_head - @shaft_level + (inertia - rise) * @shaft_flow
  drag = joint.impedance + inertia + rise
  flow = 2.0 * drive / (drag + (drag * drag + 4.0 * shaft.throttle_s2_m5 * drive.abs()).sqrt())
  @shaft_level += rise * (@shaft_flow + flow)
  @shaft_flow = flow
}

// Works out the last node. Returns false if the turbine has left its curves.
fn State.meet_turbine(edit self, model: Model, opening: F64) -> Bool {
  pipe = model.grid.pipes[model.grid.pipes.size - 1]
  arriving = @from_upstream[pipe.last]
  supply = Supply { shut_head: arriving - model.plant.tailwater_level_m, impedance: pipe.impedance }
  point = model.curves.operating_point(opening, @rpm, supply) else return false
  @heads[pipe.last] = arriving - pipe.impedance * point.flow
  @flows[pipe.last] = point.flow
  @torque = point.torque
  true
}
