// The forecast's argument holds for any water behind shut gates, and real closings seldom come near
// its bounds. So these tests put a lane in the states that do, follow those by the textbook, and
// measure each bound by its definition.
import ./limits { Outcome }
import ./plant { Plant, Section, SurgeShaft }
import ./rows { Picks }
import ./samples { Changes, Digit, Oddities, ideal_plant, ideal_section }
import ./samples { long_example, odd_plant, varied }
import ./schedule { Range, Sweep }
import ./textbook { Water }
import ./trace { Trace }
import ./waterway { Span, Waterway }
import ./waves { Piece, Shafts }

// A plant at one starting flow, at one of the calm run's moments.
data Scene {
  model: Model,
  start: Start,
  course: Course,
  forecast: Forecast,
  held_back: F32,
  moment: Size,
  steps_left: Int,
}

fn follow_steps(model: Model) -> Int { model.grid.follow_ticks() * model.grid.steps_per_tick }

fn Scene.new(plant: Plant, near: Size) -> Scene {
  model = Model(plant)
  start = model.starts[0]
  course = Course(model, start)
  forecast = Forecast(model, start, course)
  held_back = F32(forecast.calm.step_of(near)) + F32(forecast.calm.ramp) / 2.0
  moment = forecast.calm.moment_like(F64(held_back), 0)
  steps_left = max(follow_steps(model) - forecast.calm.step_of(moment + 1), 0)
  Scene { model, start, course, forecast, held_back, moment, steps_left }
}

// What the shaft's level gains in half a step from 1 m³/s.
fn Scene.rise(self) -> F64 {
  @model.plant.surge_shaft.map(shaft => @model.grid.time_step / (2.0 * shaft.area_m2)) else 0.0
}

// What the lanes measure from: the steady heads, with no flow.
fn Scene.origin(self) -> Water {
  datum = @model.plant.reservoir_level_m
  halves = @start.heads.map(head => (head - datum) / 2.0)
  Water {
    downs: halves,
    ups: halves,
    shaft_level: @model.steady_shaft_level(@start) - datum,
    shaft_flow: 0.0,
  }
}

// The calm run itself, of which the forecast only keeps the means.
fn Scene.calm(self) -> Water {
  calm = @forecast.calm
  var run = Waterway.steady(@model, @start), water = @origin()
  for left in reverse 0..calm.ramp { _ = run.step(@start.flow * F64(left) / F64(calm.ramp)) }
  run.still_penstock(@model)
  for _ in 0..calm.step_of(@moment) { _ = run.step(0.0) }

  run.read_waves(@model, edit water.downs, edit water.ups)
  (level_ahead, flow) = run.shaft_state()
  (water.shaft_level, water.shaft_flow) = (level_ahead - @rise() * flow, flow)
  water
}

// The calm run, with its waves' departures from their means multiplied by this.
fn Scene.calm_roughened(self, factor: F64) -> Water {
  origin = @origin()
  var water = @calm()
  for i, stretch in @forecast.calm.stretches {
    mean = @forecast.calm.mean(@moment, i)
    for node in stretch.from..stretch.to {
      (down, up) = (origin.downs[node + 1] + F64(mean.down), origin.ups[node] + F64(mean.up))
      water.downs[node + 1] = down + factor * (water.downs[node + 1] - down)
      water.ups[node] = up + factor * (water.ups[node] - up)
    }
  }

  water
}

// This flow goes down the headrace and into the shaft, and only friction makes the heads fall.
fn Scene.filling(self, flow: F64) -> Water {
  var water = @origin(), head = 0.0
  for i, pipe in @model.grid.pipes {
    own_flow = if i < @model.plant.penstock_start() { flow } else { 0.0 }
    for node in pipe.first..=pipe.last {
      if node > pipe.first { head -= pipe.resistance * own_flow * own_flow.abs() }
      water.downs[node] = (head + pipe.impedance * own_flow) / 2.0
      water.ups[node] = (head - pipe.impedance * own_flow) / 2.0
    }
  }

  if @model.plant.surge_shaft is some(shaft) {
    (water.shaft_level, water.shaft_flow) = (head - shaft.throttle_s2_m5 * flow * flow.abs(), flow)
  }

  water
}

fn Scene.distance(self, one: Water, other: Water) -> F64 {
  var energy = 0.0
  for pipe in @model.grid.pipes {
    for node in pipe.first..pipe.last {
      (down, up) = (one.downs[node + 1] - other.downs[node + 1], one.ups[node] - other.ups[node])
      energy += (down * down + up * up) / pipe.impedance
    }
  }

  if @model.plant.surge_shaft is some(shaft) {
    flow = one.shaft_flow - other.shaft_flow
    level = one.shaft_level - other.shaft_level + @rise() * flow
    inertia = @model.shaft_inertia(@start, shaft.area_m2)
    energy += level * level / (4.0 * @rise()) + inertia * flow * flow / 2.0
  }

  energy.sqrt()
}

fn Scene.slope(self, heads: [F64]) -> F64 {
  var energy = 0.0
  for pipe in @model.grid.pipes {
    for node in pipe.first..pipe.last {
      energy += (heads[node + 1] - heads[node]).powi(2) / (2.0 * pipe.impedance)
    }
  }

  energy.sqrt()
}

// Each of a reach's two waves loses half of the head that's lost at the flow where it sets out.
fn Scene.friction(self, flows: [F64]) -> F64 {
  var energy = 0.0
  for pipe in @model.grid.pipes {
    for node in pipe.first..pipe.last {
      for flow in flows[node..=node + 1] {
        energy += (pipe.resistance * flow * flow / 2.0).powi(2) / pipe.impedance
      }
    }
  }

  energy.sqrt()
}

// The most of each measure in a run, and the most room that it uses to each pressure limit.
data Reach {
  distance: F64 = 0.0,
  slope: F64 = 0.0,
  friction: F64 = 0.0,
  high: F64 = 0.0,
  low: F64 = 0.0,
}

fn Scene.forecast_for(self, water: Water) -> Reach {
  origin = @origin()
  piece = Piece {
    first: 0,
    downs: List.filled_by(water.downs.size, i => [F32(water.downs[i] - origin.downs[i]); width]),
    ups: List.filled_by(water.ups.size, i => [F32(water.ups[i] - origin.ups[i]); width]),
  }

  shafts = Shafts {
    level: [F32(water.shaft_level - origin.shaft_level); width],
    flow: [F32(water.shaft_flow); width],
  }

  lane = 3
  var waves = Waves.steady(@course), picks = Picks {}
  picks.add(lane, 0)
  waves.copy_piece(piece, picks)
  waves.copy_all_but_pipe(shafts, Usage {}, picks)

  expect @forecast.calm.moment_like(F64(@held_back), @steps_left) == @moment
  (apart, change) = waves.energies(@course, @forecast.calm, [@moment; width])
  (distance, slope) = @forecast.bounds(@moment, apart[lane], change[lane])
  ahead = @forecast.usage(@course, edit waves, 1 << lane, [@held_back; width], [@steps_left; width])
  Reach {
    distance: F64(distance),
    slope: F64(slope),
    friction: F64(@forecast.friction(@moment, distance)),
    high: F64(ahead.high[lane]),
    low: F64(ahead.low[lane]),
  }
}

fn Scene.follow(self, take water: Water) -> Reach {
  var calm = @calm(), reach = Reach {}
  var heads = @start.heads.map(Span.at), levels = Span.at(@model.steady_shaft_level(@start))
  datum = @model.plant.reservoir_level_m
  for _ in 0..@steps_left {
    reach.distance = max(reach.distance, @distance(water, calm))
    _ = calm.step(@model, @start)
    (now, flows) = water.step(@model, @start)
    reach.slope = max(reach.slope, @slope(now))
    reach.friction = max(reach.friction, @friction(flows))
    for node, edit span in heads { span = span.join(Span.at(datum + now[node])) }
    levels = levels.join(Span.at(datum + water.shaft_level))
  }

  pressures = List.filled_by(heads.size, i => heads[i].raised(-@model.grid.nodes[i].elevation))
  trace = Trace { pressures, shaft_level: levels, peak_rpm: 0.0 }
  outcome = Outcome.of_trace(@model, @start, trace)
  Reach { ..reach, high: 1.0 - outcome.high_pressure, low: 1.0 - outcome.low_pressure }
}

// Single precision can't tell apart less than this.
const rounding = 1e-4

// Returns the share of each bound that was reached.
fn Scene.expect_bounds_hold(self, water: Water) -> Reach {
  (bound, real) = (@forecast_for(water), @follow(water))
  expect real.distance <= bound.distance + rounding
  expect real.slope <= bound.slope + rounding
  expect real.friction <= bound.friction * F64(distance_allowance) + rounding
  expect real.high < bound.high and real.low < bound.low
  Reach {
    distance: real.distance / bound.distance,
    slope: real.slope / bound.slope,
    friction: real.friction / bound.friction,
    high: real.high / bound.high,
    low: real.low / bound.low,
  }
}

type Moment = Int where 0 <= it < 200
type Signed = Int where -4 <= it <= 4

type State =
  | roughened(factor: Signed)
  | filling(half_starting_flows: Signed)
  | pulse(at: Digit, metres: Signed)
  | shaft_moved(metres: Signed, half_starting_flows: Signed)

fn Scene.water_in(self, state: State) -> Water {
  var water = @calm_roughened(0.0)
  match state {
    :roughened(factor) => return @calm_roughened(F64(factor))
    :filling(halves) => return @filling(F64(halves) * @start.flow / 2.0)
    :pulse(at, metres) => water.downs[1 + (water.downs.size - 2) * at / 9] += 10.0 * F64(metres)
    :shaft_moved(metres, halves) => if @model.plant.surge_shaft is not none {
      water.shaft_level += F64(metres)
      water.shaft_flow += F64(halves) * @start.flow / 2.0
    }
  }

  water
}

test "every bound holds from any state" (changes: Changes, moment: Moment, state: State) {
  scene = Scene(varied(changes), moment)
  _ = scene.expect_bounds_hold(scene.water_in(state))
}

test "they hold in a pipe of very unlike sections" (odd: Oddities, moment: Moment, state: State) {
  scene = Scene(odd_plant(odd), moment)
  _ = scene.expect_bounds_hold(scene.water_in(state))
}

test "the distance is all needed by a lane whose ripples are the opposite of the calm run's" {
  scene = Scene(long_example(), each(0, 40, 150))
  expect scene.expect_bounds_hold(scene.calm_roughened(-1.0)).distance.is_near(1.0 / 1.02, 0.002)
}

test "friction's bound is all needed by one wave that's reflected at the intake" {
  var plant = ideal_plant()
  plant.sections[0].friction_factor = 0.001
  scene = Scene(plant, 0)
  reached = scene.expect_bounds_hold(scene.water_in(:pulse(0, 4)))
  expect reached.friction.is_near(1.0 / (1.02 * 1.02), 0.01)
}

// The gates shut at once, so the calm run starts with all of its energy in a tunnel of one reach.
fn short_tunnel(shaft_area: F64, friction_factor: F64) -> Plant {
  var plant = ideal_plant()
  tunnel = Section { ..ideal_section("Tunnel"), length_m: 100.0, friction_factor }
  plant.sections.insert(0, Section { ..tunnel, end_elevation_m: 399.0 })
  plant.intake_elevation_m = 399.0
  plant.surge_shaft = SurgeShaft {
    after: "Tunnel",
    area_m2: shaft_area,
    floor_m: 399.0,
    top_m: 410.0,
  }

  once = Range { from: 1, to: 1 }
  plant.sweep = Sweep { first_ticks: once, knee_percent: once, second_ticks: once }
  plant
}

test "most of it is needed by a faster flow than the calm run's" {
  scene = Scene(short_tunnel(5.0, 0.02), 0)
  expect scene.expect_bounds_hold(scene.filling(each(1.0, 1.5, 2.0))).friction > 0.85
}

// Such a flow hardly changes, so nearly all of the slope is friction's.
test "the bounds hold for a steady flow down a rough tunnel into a wide shaft" {
  scene = Scene(short_tunnel(500.0, 0.08), 0)
  _ = scene.expect_bounds_hold(scene.filling(each(1.0, 2.0)))
}

// Here the tunnel has less room than the shaft, at both ends of a swing that nothing damps.
fn tight_tunnel() -> Plant {
  var plant = short_tunnel(50.0, 0.0)
  plant.sections[0].max_pressure_m = 1.5
  plant.limits.min_pressure_m = 0.5
  plant
}

test "a forecast covers the calm run's later peaks and troughs" {
  scene = Scene(tight_tunnel(), each(0, 100, 170))
  _ = scene.expect_bounds_hold(scene.calm())
}

test "a lane that shuts late is forecast for all of the time that it has left" {
  late = Scene(tight_tunnel(), each(200, 228, 255))
  steps_left = follow_steps(late.model)
  moment = late.forecast.calm.moment_like(F64(late.held_back), steps_left)
  _ = Scene { ..late, moment, steps_left }.expect_bounds_hold(late.calm())
}
