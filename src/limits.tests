import ./samples { coarse_example, ideal_plant, straight_closing }
import ./trace { follow }
import ./waterway { Span }

test "a margin is the share of the room that's left" {
  model = Model(ideal_plant())
  start = model.starts[0]
  trace = follow(model, start, straight_closing(1))
  outcome = Outcome.of_trace(model, start, trace)

  // Joukowsky's 101.9 m, with 200 m of room above and 400 m below.
  expect outcome.high_pressure.is_near(1.0 - 1000.0 / 9.81 / 200.0, 1e-9)
  expect outcome.low_pressure.is_near(1.0 - 1000.0 / 9.81 / 400.0, 1e-9)
  expect outcome.speed.is_near(1.0 - (trace.peak_rpm - 600.0) / 300.0, 1e-9)
  expect outcome.tightest() == :high_pressure and outcome.margin() == outcome.high_pressure
}

type Reading = headrace_high | turbine_high | low | shaft_high | shaft_low | rpm

test "both judges pass a run that touches a limit, and fail one that's past it or not a number" {
  model = Model(coarse_example())
  start = model.starts[0]
  var trace = follow(model, start, :hold)
  excess = each(0.0, 1e-9, F64.nan())
  match each(Reading.all) {
    :headrace_high => trace.pressures[model.shaft_node()].high = 75.0 + excess
    :turbine_high => trace.pressures[trace.pressures.size - 1].high = 270.0 + excess
    :low => trace.pressures[1].low = 2.0 - excess
    :shaft_high => trace.shaft_level = Span { low: 420.0, high: 445.0 + excess }
    :shaft_low => trace.shaft_level = Span { low: 392.0 - excess, high: 420.0 }
    :rpm => trace.peak_rpm = 800.0 + excess
  }

  expect is_safe(model, trace) == (excess == 0.0)
  expect Outcome.of_trace(model, start, trace).passes() == (excess == 0.0)
}

test "a run that left the curves fails, whatever its margins" {
  model = Model(ideal_plant())
  trace = Trace { ..follow(model, model.starts[0], :hold), left_curves: true }
  expect not is_safe(model, trace) and not Outcome.of_trace(model, model.starts[0], trace).passes()
}

test "every node is held to its own section's limits, be they above or below the plant's" {
  var plant = coarse_example()
  plant.sections[2].max_pressure_m = 300.0
  model = Model(plant)
  held = follow(model, model.starts[0], :hold)
  excess = each(0.0, 1e-9)
  for section, limit in [75.0, 270.0, 300.0] {
    pipe = model.grid.pipes[section]
    for node in pipe.first..=pipe.last {
      for span in [
        Span { low: 2.0 - excess, high: limit },
        Span { low: 2.0, high: limit + excess },
      ] {
        var trace = copy held
        trace.pressures[node] = span
        expect is_safe(model, trace) == (excess == 0.0)
        expect Outcome.of_trace(model, model.starts[0], trace).passes() == (excess == 0.0)
      }
    }
  }
}

test "a trace that leaves out a node isn't safe" {
  model = Model(coarse_example())
  var trace = follow(model, model.starts[0], :hold)
  _ = trace.pressures.pop()
  expect not is_safe(model, trace)
}
