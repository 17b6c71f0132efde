// A calm run has shut gates and a swinging shaft, like any schedule's, but no hammer in the
// penstock. forecast.stet measures the lanes against it.
//
// Its measure is energy: the square of each wave over its pipe's impedance, and the shaft's level
// and flow in the same units. A distance is the root of the energy in the difference of two states.
import ./model { Model, Start }
import ./waterway { Span, Waterway }

// The run is kept at this many moments, and its extremes in this many periods between them.
pub const moment_count = 256
pub const period_count = 8

// The pipe's waves are kept as their means over stretches. Those have about this many reaches, or
// more if there would be too many of them.
const stretch_reaches = 16
const most_stretches = 40

// The reaches from one node to another, in one pipe.
pub data Stretch { pipe: Size, from: Size, to: Size }

// As in the lanes, the level and the means are measured from the steady heads.
pub data Moment {
  shaft_level: F32,  // half a step ahead, which is what the shaft's energy depends on
  shaft_flow: F32,
  roughness: F32,  // the distance from the means to the waves themselves
  size: F32,       // the distance from still water
}

pub data Mean { down: F32, up: F32 }

pub type Calm {
  pub readonly stretches: List<Stretch>,
  pub readonly moments: List<Moment> = [],
  means: List<Mean> = [],
  pub readonly ramp: Int,  // the steps in which its flow was stopped, before its first moment
  length: Int,             // the steps from then on
  // The largest share of a flow that friction ever takes in one reach.
  pub readonly damping: F64 = 0.0,
}

// The extremes in one period of the heads at each node and of the shaft's level. They're heights
// above the reservoir's level.
pub data Extremes { heads: List<Span>, shaft_level: Span }

pub simd fn Calm.follow(model: Model, start: Start, end_period: fn(Extremes)) -> Calm {
  sweep = model.plant.sweep
  (first, second) = (sweep.first_ticks, sweep.second_ticks)
  steps = model.grid.steps_per_tick
  follow = model.grid.follow_ticks() * steps

  // Any run would give a sound forecast. It's tightest if this one swings as the schedules do.
  ramp = ((first.from + first.to + second.from + second.to) * steps * 2 / 5).clamp(1, follow)
  length = follow + min((first.to + second.to) * steps, follow)
  var calm = Calm { stretches: stretches_of(model), ramp, length }
  calm.means.reserve(moment_count * calm.stretches.size)
  var water = Waterway.steady(model, start)
  for left in reverse 0..ramp { _ = water.step(start.flow * F64(left) / F64(ramp)) }
  water.still_penstock(model)

  var downs = List.filled(start.heads.size, 0.0), ups = List.filled(start.heads.size, 0.0)
  var damping = 0.0
  for _ in 0..period_count {
    water.restart_extremes(model)
    for _ in 0..moment_count / period_count {
      water.read_waves(model, edit downs, edit ups)
      calm.keep(model, start, water, downs, ups)
      next = calm.moments.size
      for _ in calm.step_of(next - 1)..calm.step_of(next) {
        damping = max(damping, water.step(0.0))
      }
    }

    end_period(Extremes { heads: water.heads(model), shaft_level: water.shaft_levels() })
  }

  calm.damping = damping
  calm
}

// The moments are closest together at first, when most forecasts are made.
pub fn Calm.step_of(self, moment: Size) -> Int {
  @length * moment * moment / (moment_count * moment_count)
}

fn stretches_of(model: Model) -> List<Stretch> {
  wanted = max(stretch_reaches, model.grid.nodes.size / most_stretches)
  var stretches = List<Stretch>()
  for i, pipe in model.grid.pipes {
    reaches = pipe.last - pipe.first
    count = reaches.ceil_div(wanted)
    for part in 0..count {
      from = pipe.first + reaches * part / count
      stretches.push(Stretch { pipe: i, from, to: pipe.first + reaches * (part + 1) / count })
    }
  }

  stretches
}

fn Calm.keep(edit self, model: Model, start: Start, water: Waterway, downs: [F64], ups: [F64]) {
  datum = model.plant.reservoir_level_m
  var roughness = 0.0, energy = 0.0
  for stretch in @stretches {
    impedance = model.grid.pipes[stretch.pipe].impedance
    (from, to) = (stretch.from, stretch.to)
    down = spread_of(downs[from + 1..=to], start.heads[from + 1..=to], datum)
    up = spread_of(ups[from..to], start.heads[from..to], datum)
    @means.push(Mean { down: F32(down.mean), up: F32(up.mean) })
    roughness += (down.scatter + up.scatter) / impedance
    energy += (down.squares + up.squares) / impedance
  }

  (level, flow) = water.shaft_state()
  @moments.push(Moment {
    shaft_level: F32(level + datum - model.steady_shaft_level(start)),
    shaft_flow: F32(flow),
    roughness: F32(roughness.sqrt()),
    size: F32((energy + water.shaft_energy()).sqrt()),
  })
}

// The mean change of some waves, the sum of their squares about it, and that of their own squares.
data Spread { mean: F64, scatter: F64, squares: F64 }

// A wave's change is from half of its node's steady height above the datum.
fn spread_of(waves: [F64], heads: [F64], datum: F64) -> Spread {
  require waves.size == heads.size, waves.size > 0

  // Measuring from the first change keeps the scatter from being rounded away.
  base = waves[0] - 0.5 * (heads[0] - datum)
  var sum = 0.0, scatter = 0.0, squares = 0.0
  for i, wave in waves {
    change = wave - 0.5 * (heads[i] - datum) - base
    sum += change
    scatter += change * change
    squares += wave * wave
  }

  count = F64(waves.size)
  Spread { mean: base + sum / count, scatter: max(scatter - sum * sum / count, 0.0), squares }
}

pub inline fn Calm.mean(self, moment: Size, stretch: Size) -> Mean {
  @means[moment * @stretches.size + stretch]
}

// Returns the moment that's most like a run whose gates have held back this many steps of the
// starting flow. It's early enough for the calm run to outlast the steps that the other has left.
pub fn Calm.moment_like(self, held_back: F64, steps_left: Int) -> Size {
  length = F64(@length)
  alike = F64(moment_count) * (max(held_back - F64(@ramp) / 2.0, 0.0) / length).sqrt() + 0.5
  latest = F64(moment_count) * (F64(@length - steps_left) / length).sqrt()
  min(alike, latest).to_int_clamped(0, moment_count - 1)
}
