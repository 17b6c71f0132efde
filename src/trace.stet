// Follows one event in double precision, and keeps the extremes at every node.
import ./model { Event, Model, Start }
import ./patch { Patch }
import ./schedule { start_position }
import ./turbine { OperatingPoint, Supply, between }
import ./waterway { Span, Waterway }

pub data Trace {
  pressures: List<Span>,  // at each node
  shaft_level: Span?,
  peak_rpm: F64,
  left_curves: Bool = false,  // The run ended there, so the extremes are incomplete.
}

data Run {
  water: Waterway,
  tick: Int = 0,
  rpm: F64,
  peak_rpm: F64,
  torque: F64,
  patch: Patch? = none,  // where the turbine last was on its curves
  left_curves: Bool = false,
}

pub fn follow(model: Model, start: Start, event: Event, extra_ticks: Int = 0) -> Trace {
  var run = Run(model, start)
  run.advance(model, start, event, model.ticks_for(event) + extra_ticks)
  run.trace(model)
}

// Follows the event from each of the model's starts, on several cores.
pub fn follow_each(model: Model, event: Event, extra_ticks: Int) -> List<Trace> {
  claim result.size == model.starts.size
  tested claim every i in 0..result.size {
    if follow(model, model.starts[i], event, extra_ticks) returns trace {
      identical(result[i], trace)
    }
  }

  // Five runs would take four cores as long as eight do. So a multiple of four go at a time, and
  // they take turns to sit out a round.
  count = model.starts.size
  at_once = if count > 4 { count - count % 4 } else { count }
  rounds = if at_once < count { count } else { 1 }
  end = model.ticks_for(event) + extra_ticks
  ticks_in_round = if at_once < count { end.ceil_div(at_once) } else { end }
  var runs = model.starts.map(start => Run(model, start))
  for round in 0..rounds {
    runs.parallel_each((i, edit run) => {
      if (i + round) % count < at_once {
        run.advance(model, model.starts[i], event, min(run.tick + ticks_in_round, end))
      }
    })
  }

  runs.map(run => run.trace(model))
}

fn Run.new(model: Model, start: Start) -> Run {
  rpm = model.plant.turbine.speed_rpm
  Run { water: Waterway.steady(model, start), rpm, peak_rpm: rpm, torque: start.torque }
}

// Goes on until this tick, unless the turbine leaves its curves.
simd fn Run.advance(edit self, model: Model, start: Start, event: Event, end: Int) {
  steps = model.grid.steps_per_tick
  gain = if event is :hold { 0.0 } else { model.rotor_gain() }
  gross_head = model.plant.reservoir_level_m - model.plant.tailwater_level_m
  while @tick < end and not @left_curves {
    from = F64(model.position_at(event, @tick)) / F64(start_position)
    if from == 0.0 { break }
    to = F64(model.position_at(event, @tick + 1)) / F64(start_position)
    for step in 1..=steps {
      @rpm += gain * @torque
      @peak_rpm = max(@peak_rpm, @rpm)

      opening = start.opening * between(from, to, F64(step) / F64(steps))
      supply = Supply { shut_head: gross_head + @water.shut_head(), impedance: @water.impedance }
      point = @operating_point(model, opening, supply) else {
        @left_curves = true
        return
      }

      @torque = point.torque
      _ = @water.step(point.flow)
    }

    @tick += 1
  }

  // The gates are shut from here on, so the rotor has no torque.
  if @left_curves { return }
  for _ in @tick * steps..end * steps { _ = @water.step(0.0) }
  @tick = end
}

inline fn Run.operating_point(
  edit self,
  model: Model,
  opening: F64,
  supply: Supply,
) -> OperatingPoint? {
  if opening == 0.0 { return OperatingPoint { flow: 0.0, torque: 0.0 } }
  if @patch is some(known) {
    (point, is_inside) = known.solve(opening, @rpm, supply)
    if is_inside { return point }
  }

  // On a patch's edge, rounding may still put the point just outside, where the answer is as good.
  found = try patch.find(model.curves, opening, @rpm, supply)
  @patch = found
  found.solve(opening, @rpm, supply).0
}

fn Run.trace(self, model: Model) -> Trace {
  datum = model.plant.reservoir_level_m
  var pressures = @water.heads(model)
  for i, edit span in pressures {
    span = span.raised(datum).raised(-model.grid.nodes[i].elevation)
  }

  Trace {
    pressures,
    shaft_level: model.plant.surge_shaft.map(_ => @water.shaft_levels().raised(datum)),
    peak_rpm: @peak_rpm,
    left_curves: @left_curves,
  }
}
