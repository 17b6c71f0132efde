// Bounds the pressures that a lane can still reach, once its gates have shut.
//
// From then on nothing puts energy into the water. Friction and the throttle only ever draw two
// runs together, so the distance between them can't grow (calm.stet defines it). That holds for a
// lane and the calm run. It also holds for a lane and itself one step later, and that distance
// limits the slope of its heads. ceiling.stet turns the two into pressures.
import ./calm { Calm, moment_count, period_count }
import ./ceiling { Ladder, Table }
import ./course { Course }
import ./model { Model, Start }
import ./rows { Row, bits_of, larger, width }
import ./tiles { Usage }
import ./waves { Waves }

// The argument leaves out rounding, and that a joint's friction is half a step out of time. Both
// are far smaller than these allowances, which are on the distances and on a share of the room.
const distance_allowance: F32 = 1.02
const room_allowance: F32 = 0.001

// The room that the calm run uses from the start of a period on.
data Period { pipe: Table, shaft_high: F32, shaft_low: F32 }

pub type Forecast {
  calm: Calm,
  ladder: Ladder,
  slopes: Table,
  periods: List<Period>,
  level_per_distance: F32,
  damping_per_distance: F32,
}

pub fn Forecast.new(model: Model, start: Start, course: Course) -> Forecast {
  ladder = Ladder(model)
  shaft = course.shaft()
  steady_level = model.steady_shaft_level(start) - model.plant.reservoir_level_m
  var periods = List<Period>(), slopes = Table.filled(0.0)
  calm = Calm.follow(model, start, extremes => {
    (pipe, roots) = ladder.solve(model, start, course, extremes.heads)
    slopes = roots
    period = Period {
      pipe,
      shaft_high: F32(extremes.shaft_level.high - steady_level) * course.shaft_scales.high,
      shaft_low: F32(extremes.shaft_level.low - steady_level) * course.shaft_scales.low,
    }

    for edit earlier in periods { earlier.raise_to(period) }
    periods.push(period)
  })

  // A distance makes the most flow at a pipe's end, where one wave is reflected to make two.
  var damping_per_distance: F32 = 0.0
  for run in course.runs {
    damping_per_distance = max(damping_per_distance, 4.0 * run.friction * run.impedance.sqrt())
  }

  level_per_distance =
    shaft.map(it => (it.rise * (4.0 + 2.0 * it.rise / it.inertia)).sqrt()) else 0.0
  Forecast { calm, ladder, slopes, periods, level_per_distance, damping_per_distance }
}

fn Period.raise_to(edit self, later: Period) {
  @pipe.raise_to(later.pipe)
  @shaft_high = max(@shaft_high, later.shaft_high)
  @shaft_low = max(@shaft_low, later.shaft_low)
}

// Returns the most room that each of these lanes can use in the steps that it has left. Their gates
// have to be shut. `held_back` is how many steps of the starting flow they've stopped so far.
pub simd fn Forecast.usage(
  self,
  course: Course,
  edit waves: Waves,
  lanes: u32,
  held_back: Row,
  steps_left: [Int; width],
) -> Usage {
  var moments: [Size; width] = [0; width]
  for lane in bits_of(lanes) {
    moments[lane] = @calm.moment_like(F64(held_back[lane]), steps_left[lane])
  }

  (apart, change) = waves.energies(course, @calm, moments)

  var usage = Usage {}
  for lane in bits_of(lanes) {
    (distance, slope) = @bounds(moments[lane], apart[lane], change[lane])
    period = @periods[moments[lane] * period_count / moment_count]
    (high, low) = @ladder.ceilings(period.pipe, @slopes, distance, slope)
    level = @level_per_distance * distance
    usage.high[lane] =
      max(high, period.shaft_high + level * course.shaft_scales.high) + room_allowance
    usage.low[lane] = max(low, period.shaft_low - level * course.shaft_scales.low) + room_allowance
  }

  usage
}

// Takes a lane's two energies, and returns the most that its distance from the calm run and the
// slope of its heads can ever be.
inline fn Forecast.bounds(self, moment: Size, apart: F32, change: F32) -> (F32, F32) {
  distance = (apart.sqrt() + @calm.moments[moment].roughness) * distance_allowance

  // The heads' slope is what changes the flow in a step, plus what friction takes.
  (distance, (change.sqrt() + @friction(moment, distance)) * distance_allowance)
}

// The most that friction takes in a step. It goes by the square of the flow, which is the calm
// run's plus a difference.
inline fn Forecast.friction(self, moment: Size, distance: F32) -> F32 {
  damping = F32(@calm.damping)
  size = @calm.moments[moment].size
  damping * size + (2.0 * damping + @damping_per_distance * distance) * distance
}
