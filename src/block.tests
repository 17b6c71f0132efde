import ./samples { Changes, coarse_example, varied }
import ./schedule { start_position }

fn expect_steady(model: Model, start: Int) {
  course = Course { ..Course(model, model.starts[start]), rotor_gain: 0.0 }
  var block = Block.steady(course)
  block.close(5, start_position, start_position, 1, Outcome {})
  expect block.advance(model, course, model.grid.follow_ticks) == model.grid.follow_ticks
  outcome = block.outcome(course, 5)
  expect outcome.margin() > 1.0 - 1e-4 and outcome.speed == 1.0 and not outcome.left_curves
}

test "with the gates held still, steady flow stays steady" {
  expect_steady(Model(coarse_example()), each(0..3))
}

test "it stays steady in other plants" (changes: Changes) {
  expect_steady(Model(varied(changes)), 0)
}
