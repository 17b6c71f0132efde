// Follows one event in double precision, and keeps the extremes at every node.
import ./closing { Closing }
import ./model { Event, Model, Start }
import ./patch { Patch }
import ./turbine { OperatingPoint, Supply }
import ./waterway { Span, Waterway }

pub data Trace {
  pressures: List<Span>,  // at each node
  shaft_level: Span?,
  peak_rpm: F64,
  left_curves: Bool = false,  // The run ended there, so the extremes are incomplete.
}

data Run {
  closing: Closing?,
  water: Waterway,
  tick: Int = 0,
  rpm: F64,
  peak_rpm: F64,
  torque: F64,
  patch: Patch? = none,  // where the turbine last was on its curves
  left_curves: Bool = false,
}

// The run after this many ticks from time zero, taken one after another.
spec fn run_after(model: Model, start: Start, event: Event, ticks: Int) -> Run? {
  if ticks <= 0 { return started(model, start, event) }
  ticked(try run_after(model, start, event, ticks - 1), model, start, event)
}

// These two are optional so that a proof can use them. To it, a call that panics gives none.
fn started(model: Model, start: Start, event: Event) -> Run? { Run(model, start, event) }

fn ticked(take run: Run, model: Model, start: Start, event: Event) -> Run? {
  run.take_tick(model, start, event)
  run
}

// The run has taken every tick up to its present one, and nothing else has changed it.
spec fn Run.is_unbroken(self, model: Model, start: Start, event: Event) -> Bool {
  @tick >= 0 and run_after(model, start, event, @tick) is some(run) and identical(self, run)
}

// The trace is that of one run, from steady running until this tick.
pub spec fn Trace.is_whole_run(self, model: Model, start: Start, event: Event, end: Int) -> Bool {
  run_after(model, start, event, end) is some(run) and identical(self, run.trace(model))
}

pub fn follow(model: Model, start: Start, event: Event, extra_ticks: Int = 0) -> Trace {
  claim result.is_whole_run(model, start, event, model.ticks_for(start, event) + extra_ticks)

  var run = Run(model, start, event)
  run.advance(model, start, event, model.ticks_for(start, event) + extra_ticks)
  run.trace(model)
}

// Follows the event from each of the model's starts, on several cores.
pub fn follow_each(model: Model, event: Event, extra_ticks: Int = 0) -> List<Trace> {
  claim result.size == model.starts.size
  claim every i in 0..result.size {
    result[i].is_whole_run(
      model,
      model.starts[i],
      event,
      model.ticks_for(model.starts[i], event) + extra_ticks,
    )
  }

  claim every i in 0..result.size {
    if follow(model, model.starts[i], event, extra_ticks) returns trace {
      identical(result[i], trace)
    }
  }

  // Five runs would take four cores as long as eight do. So a multiple of four go at a time, and
  // they take turns to sit out a round.
  count = model.starts.size
  at_once = if count > 4 { count - count % 4 } else { count }
  rounds = if at_once < count { count } else { 1 }
  ends: List<Size> = model.starts.map(start => model.ticks_for(start, event) + extra_ticks)
  longest = ends.max() else panic("there's a starting flow")
  ticks_in_round = if at_once < count { longest.ceil_div(at_once) } else { longest }
  var runs = List<Run>()
  for i, start in model.starts {
    invariant runs.size == i
    invariant every k in 0..i {
      runs[k].tick == 0 and runs[k].is_unbroken(model, model.starts[k], event)
    }

    runs.push(Run(model, start, event))
  }

  for round in 0..rounds {
    invariant runs.size == count
    invariant every k in 0..count { runs[k].is_unbroken(model, model.starts[k], event) }

    // By the last round each run has had `at_once` turns, which is enough to reach the end.
    invariant every k in 0..count {
      runs[k].tick == min(turns(k, round, count, at_once) * ticks_in_round, ends[k])
    }

    runs.parallel_each((i, edit run) => {
      invariant every k in 0..count {
        runs[k].tick == min(
          turns(k, if k < i { round + 1 } else { round }, count, at_once) * ticks_in_round,
          ends[k],
        )
      }

      if (i + round) % count < at_once {
        run.advance(model, model.starts[i], event, min(run.tick + ticks_in_round, ends[i]))
      }
    })
  }

  prove every k in 0..count { runs[k].tick == ends[k] }
  runs.map(run => run.trace(model))
}

// How many of the first rounds a run takes part in.
spec fn turns(run: Int, rounds: Int, count: Int, at_once: Int) -> Int {
  min(run + rounds, at_once) - min(run, at_once) + max(run + rounds - count, 0).clamp(0, at_once)
}

fn Run.new(model: Model, start: Start, event: Event) -> Run {
  rpm = model.plant.turbine.speed_rpm
  Run {
    closing: model.closing_in(start, event),
    water: Waterway.steady(model, start),
    rpm,
    peak_rpm: rpm,
    torque: start.torque,
  }
}

// Goes on until this tick.
simd fn Run.advance(edit self, model: Model, start: Start, event: Event, end: Int) {
  proved require @is_unbroken(model, start, event)
  claim @is_unbroken(model, start, event) and @tick == max(end, old @tick)

  while @tick < end {
    invariant old @tick <= @tick <= max(end, old @tick)
    invariant @is_unbroken(model, start, event)

    @take_tick(model, start, event)
  }
}

// Once the turbine has left its curves, only the time goes on.
inline fn Run.take_tick(edit self, model: Model, start: Start, event: Event) {
  claim @tick == old @tick + 1

  tick = @tick
  @tick += 1
  if @left_curves { return }
  steps = model.grid.steps_per_tick

  // Shut gates stay shut, and give the rotor no torque.
  if model.position_at(@closing, tick) == 0 {
    for _ in 0..steps { _ = @water.step(0.0) }
    return
  }

  gain = if event is :hold { 0.0 } else { model.rotor_gain() }
  gross_head = model.plant.gross_head()
  for step in 1..=steps {
    @rpm += gain * @torque
    @peak_rpm = max(@peak_rpm, @rpm)

    opening = model.opening_at(start, @closing, tick, step)
    supply = Supply { shut_head: gross_head + @water.shut_head(), impedance: @water.impedance }
    point = @operating_point(model, opening, supply) else {
      @left_curves = true
      return
    }

    @torque = point.torque
    _ = @water.step(point.flow)
  }
}

inline fn Run.operating_point(
  edit self,
  model: Model,
  opening: F64,
  supply: Supply,
) -> OperatingPoint? {
  if opening == 0.0 { return OperatingPoint { flow: 0.0, torque: 0.0 } }
  if @patch is some(known) {
    (point, is_inside) = known.solve(opening, @rpm, supply)
    if is_inside { return point }
  }

  // On a patch's edge, rounding may still put the point just outside, where the answer is as good.
  found = try patch.find(model.curves, opening, @rpm, supply)
  @patch = found
  found.solve(opening, @rpm, supply).0
}

fn Run.trace(self, model: Model) -> Trace {
  datum = model.plant.reservoir_level_m
  var pressures = @water.heads(model)
  for i, edit span in pressures {
    span = span.raised(datum).raised(-model.grid.nodes[i].elevation)
  }

  Trace {
    pressures,
    shaft_level: model.plant.surge_shaft.map(_ => @water.shaft_levels().raised(datum)),
    peak_rpm: @peak_rpm,
    left_curves: @left_curves,
  }
}
