import ./samples { Oddities, example, odd_plant }

test "dithering never adds up along a pipe, or moves its ends" (odd: Oddities) {
  model = Model(odd_plant(odd))
  course = Course(model, model.starts[0])
  for run in course.runs {
    steady = -(run.steady_flow * run.steady_flow)
    expect course.drag_bases[run.first] == steady and course.drag_bases[run.last] == steady
    var added = 0.0
    for base in course.drag_bases[run.first..=run.last] {
      added += F64((base - steady) * run.friction)
      expect added.abs() <= F64(course.dither)
    }

    expect added.abs() <= 0.01 * F64(course.dither)
  }
}

test "however little friction there is, the dither is a number" {
  var plant = example()
  plant.sections[1].friction_factor = each(0.0, 1e-300, 1e-37, 1e-30, 1e-20)
  model = Model(plant)
  expect Course(model, model.starts[0]).drag_bases.all(base => base.abs() < F32.infinity())
}
