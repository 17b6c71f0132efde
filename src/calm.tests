import ./samples { Changes, coarse_example, long_example, varied }
import ./trace

fn calm_of(model: Model) -> Calm {
  Calm.follow(model, model.starts[0], _ => {})
}

test "a calm run swings as far as a gentle closing does" {
  model = Model(long_example())
  start = model.starts[2]
  var levels = Span.at(0.0)
  _ = Calm.follow(model, start, extremes => { levels = levels.join(extremes.shaft_level) })
  gentle = trace.follow(model, start, :close(model.plant.sweep.schedule(10))).shaft_level
  expect levels.raised(420.0).high.is_near(gentle?.high else 0.0, 0.5)
  expect levels.raised(420.0).low.is_near(gentle?.low else 0.0, 0.5)
}

test "it never gains energy" (changes: Changes) {
  sizes = calm_of(Model(varied(changes))).moments.map(moment => moment.size)
  for i in 1..sizes.size { expect sizes[i] <= sizes[i - 1] * 1.001 }
}

test "without a shaft, it's still water" {
  var plant = coarse_example()
  plant.surge_shaft = none
  calm = calm_of(Model(plant))
  expect calm.damping == 0.0 and calm.moments.all(moment => moment.size == 0.0)
}

test "a moment always leaves enough of the run" (held_back: F64, steps_left: u16) {
  model = Model(coarse_example())
  calm = calm_of(model)
  left = steps_left % (model.grid.follow_ticks() * model.grid.steps_per_tick + 1)
  moment = calm.moment_like(held_back, left)
  expect moment < moment_count and calm.step_of(moment) + left <= calm.length
}
