import ./limits { Outcome }
import ./plant { Section }
import ./rows { width }
import ./samples { Digit, long_example }
import ./schedule { Schedule }

type Reaches = Int where 1 <= it <= 70

// Follows two knees into a second stage of this many ticks, and returns the waves that they end
// with, and the margins.
fn end_of(model: Model, ticks: Int, is_shared: Bool) -> (Piece, List<F64>) {
  course = Course(model, model.starts[2])
  stages = [4, 29].map(at => {
    model.closing(model.starts[2], Schedule {
      ..model.plant.sweep.schedule(at),
      second_ticks: ticks,
    })
  })

  var trunk = Trunk(course), block = Block.steady(course), picks = Picks {}
  trunk.reach_knees(model, course, stages, edit block)
  if is_shared { trunk.grow(course, ticks * model.grid.steps_per_tick) }
  for lane in 0..width { picks.add(lane, 1 - lane % 2) }
  trunk.start_branch(course, picks, edit block)
  for lane in 0..width {
    block.start_second_stage(lane, stages[1 - lane % 2], Outcome {})
  }

  taken = block.advance_open(model, course, ticks, (batches_done, edit waves) => {
    trunk.feed(course, picks, batches_done, edit waves)
  })

  expect taken == ticks
  margins = List.filled_by(2, lane => block.outcome(course, lane).margin())
  (block.waves.piece(1, course.node_scales.size - 1), margins)
}

test "a branch ends as it would have if it had followed the whole pipe" (
  tunnels: (Reaches, Reaches, Reaches),
  ticks: Reaches,
  has_shaft: Bool,
  tunnel_room: Digit,
) {
  var plant = long_example()
  tunnel = Section { ..plant.sections[0], max_pressure_m: 36.0 + F64(tunnel_room) }
  plant.sections[0].length_m = 60.0 * F64(tunnels.0)
  plant.sections.insert(0, Section { ..tunnel, name: "Middle", length_m: 60.0 * F64(tunnels.1) })
  plant.sections.insert(0, Section { ..tunnel, name: "Upper", length_m: 60.0 * F64(tunnels.2) })
  if not has_shaft { plant.surge_shaft = none }
  model = Model(plant)
  expect end_of(model, ticks + 20, true) == end_of(model, ticks + 20, false)
}

test "so does one in a long tunnel, wherever its legs end" {
  var plant = long_example()
  plant.sections[0].length_m = 60.0 * F64(each(130..150))
  model = Model(plant)
  expect end_of(model, 60, true) == end_of(model, 60, false)
}
