import ./plant { Accuracy }
import ./samples { example }

test "the example's sections fit a step of 20 ms / 2 exactly" {
  grid = Grid(example(), 6.0)
  expect grid.steps_per_tick == 2 and grid.wave_speed_error < 1e-9
  expect grid.pipes.map(pipe => (pipe.first, pipe.last)) == [(0, 100), (101, 151), (152, 160)]
  expect grid.nodes[100] == Node { distance: 1200.0, elevation: 385.0, max_pressure: 75.0 }
  expect grid.nodes[101] == Node { distance: 1200.0, elevation: 385.0, max_pressure: 270.0 }
  expect grid.nodes[160] == Node { distance: 1880.0, elevation: 216.0, max_pressure: 270.0 }
}

test "the gates are held for ten periods of the pipe, a swing of the shaft, or what was asked" {
  var plant = example()
  expect Grid(plant, 6.0).hold_ticks == 3744  // 2π √((35 + 8 × 1200 / 7.069) / g) = 74.88 s
  plant.surge_shaft = none
  expect Grid(plant, 6.0).hold_ticks is 3160 | 3161  // 10 × 4 × 1.58 s
  plant.accuracy = Accuracy { follow_at_least_s: 100.0 }
  expect Grid(plant, 6.0).hold_ticks == 5000
}

test "a closing is followed for ten times that" {
  var plant = example()
  expect Grid(plant, 6.0).follow_ticks() == 37_440
  plant.accuracy = Accuracy { follow_at_least_s: 74.0 }
  expect Grid(plant, 6.0).follow_ticks() == 37_440
  plant.accuracy = Accuracy { follow_at_least_s: 100.001 }
  expect Grid(plant, 6.0).follow_ticks() == 50_010
}

test "every wave speed is kept within the tolerance" (extra_length: u8, tick_ms: u8) {
  var plant = example()
  plant.sections[2].length_m = 5.0 + F64(extra_length)
  plant.controller.tick_ms = 1.0 + F64(tick_ms)
  grid = Grid(plant, 6.0)
  for i, pipe in grid.pipes {
    section = plant.sections[i]
    speed = section.length_m / F64(pipe.last - pipe.first) / grid.time_step
    expect (speed / section.wave_speed_m_s - 1.0).abs() <= 0.02 + 1e-12

    // The water's inertia is still that of the section's true length.
    inertia = pipe.impedance * grid.time_step * F64(pipe.last - pipe.first)
    expect inertia.is_near(section.length_m / (9.81 * section.area()), 1e-9)
  }
}

test "a light rotor or a rough pipe shortens the step" {
  var plant = example()
  expect Grid(plant, 0.1).time_step <= 0.001
  plant.sections[2].friction_factor = 2.0
  expect Grid(plant, 6.0).time_step <= 0.0014
}

test "a plant that can't be simulated is refused, and not cut coarsely" {
  var plant = example()
  plant.sections[2].length_m = 0.0001
  expect Grid(plant, 6.0) fails TooFine {}
  expect Grid(
    Plant { ..example(), accuracy: Accuracy { follow_at_least_s: 1e9 } },
    6.0,
  ) fails TooFine {}
}
