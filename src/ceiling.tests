import ./course { Scales }
import ./samples { Digit, Oddities, ideal_plant, odd_plant }

// Heads that are a cusp at one node, on top of a calm run's. A cusp takes the least distance and
// slope for its height.
data Cusp { node: Size, height: F64, reach: F64, calm_height: F64 }

// Returns the share of its ceiling that the cusp uses, if only its own node has limits.
fn share_of_ceiling(model: Model, cusp: Cusp) -> F64 {
  start = model.starts[0]
  places = model.grid.pipes.flat_map(pipe => List.filled_by(pipe.last - pipe.first + 1, i => {
    F64(pipe.first + i - model.grid.pipes.partition_point(it => it.last < pipe.first))
  }))

  // The intake's head is the reservoir's.
  peak = places[cusp.node]
  calm = places.map(place => cusp.calm_height * (place / 7.0).sin())
  apart = places.map(place => {
    cusp.height
      * ((-(place - peak).abs() / cusp.reach).exp() - (-(place + peak) / cusp.reach).exp())
  })

  // The waves have the least energy for their heads if they're equal, so that no water flows. The
  // head under a shaft isn't the waves' alone, so it may cost them nothing.
  under_shaft = model.plant.surge_shaft.map(_ => places[model.shaft_node()])
  var energy = 0.0, steepness = 0.0
  for pipe in model.grid.pipes {
    for node in pipe.first..pipe.last {
      for end in node..=node + 1 {
        if places[end] != under_shaft { energy += (apart[end] / 2.0).powi(2) / pipe.impedance }
      }

      rise = calm[node + 1] + apart[node + 1] - calm[node] - apart[node]
      steepness += rise * rise / (2.0 * pipe.impedance)
    }
  }

  var course = Course(model, start)
  course.node_scales.fill(Scales {})
  course.node_scales[cusp.node] = Scales { high: 0.01, low: -0.02 }
  ladder = Ladder(model)

  // The calm run is at one end of its span, and the cusp points away from the other.
  spans = calm.map(head => Span.at(head).join(Span.at(head - cusp.height / 4.0)))
  (bases, slopes) = ladder.solve(model, start, course, spans)
  (high, low) = ladder.ceilings(bases, slopes, F32(energy.sqrt()), F32(steepness.sqrt()))
  steady = start.heads[cusp.node] - model.plant.reservoir_level_m
  change = calm[cusp.node] + apart[cusp.node] - steady
  if cusp.height > 0.0 { 0.01 * change / F64(high) } else { -0.02 * change / F64(low) }
}

test "no head is past its ceiling" (
  odd: Oddities,
  place: u8,
  reach: Digit,
  calm: Digit,
  is_high: Bool,
) {
  model = Model(odd_plant(odd))
  cusp = Cusp {
    node: 1 + place % (model.grid.nodes.size - 1),
    height: if is_high { 100.0 } else { -100.0 },
    reach: 1.6.powi(reach),
    calm_height: F64(calm - 4),
  }

  expect share_of_ceiling(model, cusp) <= 1.0001
}

// Leaks that are four times apart lose at most √(4/5), and nothing at a cusp that fits one.
test "a cusp in a plain pipe comes close to its ceiling, and some reach it" {
  var plant = ideal_plant()
  plant.accuracy.penstock_reaches = 50
  model = Model(plant)
  (node, height) = (each(5, 25, 50), each(100.0, -100.0))
  shares = List.filled_by(20, i => {
    share_of_ceiling(model, Cusp { node, height, reach: 2.0 * 1.2.powi(i), calm_height: 0.0 })
  })

  expect shares.all(share => 0.89 < share <= 1.0001) and shares.any(share => share > 0.995)
}
