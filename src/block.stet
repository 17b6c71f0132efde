// A plant in each SIMD lane, which follows the same equations as trace.stet in single precision.
import ./closing { Closing }
import ./course { Course }
import ./forecast { Forecast }
import ./gates { Gates }
import ./limits { Outcome }
import ./model { Model }
import ./rows { Lane, Picks, Row, bits_of, larger, width, zeros }
import ./tiles { Usage }
import ./turbines { Turbines }
import ./waves { Shafts, Waves }

// A lane that isn't in use has shut gates and no bar.
pub type Block {
  pub waves: Waves,
  turbines: Turbines,
  gates: Gates,
  // A pressure that uses less of its room than this doesn't need to be recorded.
  bar: Row = [F32.infinity(); width],
  held_back: Row = zeros,  // the sum over the steps of how far the flow was below the starting one
  losses: [Outcome?; width] = [none; width],  // how each lane stood when it left the curves
}
  // No lane's gates are more open than when its turbine last met them.
  claim every k in 0..width { @gates.strokes.opening(k) <= @turbines.opening[k] }

pub fn Block.steady(course: Course) -> Block {
  Block {
    waves: Waves.steady(course),
    turbines: Turbines.steady(course),
    gates: Gates.held_open(course.opening, 0),
  }
}

// Goes back to steady running, with the gates held open in this many lanes.
pub fn Block.reset(edit self, course: Course, lanes: Size) {
  @waves.reset(course)
  (@turbines, @gates) = (Turbines.steady(course), Gates.held_open(course.opening, lanes))
  (@held_back, @losses) = (zeros, [none; width])
  for k in 0..width {
    @bar[k] = if k < lanes { 0.0 } else { F32.infinity() }
  }
}

pub fn Block.start_first_stage(edit self, lane: Lane, closing: Closing) {
  @gates.start_first_stage(lane, closing)
}

// The lane has to be at its knee. Its outcome only has to be right if it's worse than `known`.
pub fn Block.start_second_stage(edit self, lane: Lane, closing: Closing, known: Outcome) {
  @gates.start_second_stage(lane, closing)
  @bar[lane] = F32(1.0 - known.margin())
}

pub fn Block.release(edit self, lane: Int) {
  @gates.slam(lane)
  @bar[lane] = F32.infinity()
}

pub fn Block.any_open(self) -> Bool { @gates.any_open() }

// Copies lanes from another block into ones that aren't in use.
pub fn Block.copy_lanes(edit self, course: Course, from: Block, picks: Picks) {
  @waves.copy_pipe(from.waves, course.node_scales.size, picks)
  @copy_all_but_pipe(from, from.waves.shafts, picks)
}

pub simd fn Block.copy_all_but_pipe(edit self, from: Block, shafts: Shafts, picks: Picks) {
  @waves.copy_all_but_pipe(shafts, from.waves.usage, picks)
  @turbines.copy_lanes(from.turbines, picks)
  @gates.copy_lanes(from.gates, picks)
  picks.apply(from.bar, edit @bar)
  picks.apply(from.held_back, edit @held_back)
  for lane in bits_of(picks.lanes) { @losses[lane] = from.losses[picks.sources[lane]] }
}

// The lane's outcome so far. Only its least margin is sure to be as low as it should be.
pub fn Block.outcome(self, course: Course, lane: Int) -> Outcome {
  @losses[lane] else Outcome {
    high_pressure: 1.0 - F64(@waves.usage.high[lane]),
    low_pressure: 1.0 - F64(@waves.usage.low[lane]),
    speed: 1.0 - F64(@turbines.peak_rpm_rise[lane] * course.speed_scale),
  }
}

// Returns the most room that each of these lanes, whose gates are shut, can still use.
pub fn Block.forecast(
  edit self,
  course: Course,
  forecast: Forecast,
  lanes: u32,
  steps_left: [Int; width],
) -> Usage {
  var held_steps = zeros
  for k in 0..width { held_steps[k] = @held_back[k] / course.flow }
  forecast.usage(course, edit @waves, lanes, held_steps, steps_left)
}

// Goes on for this many ticks, or until the last open gates have shut. Returns the ticks taken.
pub fn Block.advance(edit self, model: Model, course: Course, ticks: Int) -> Int {
  if not @gates.any_open() {
    @stay_shut(course, ticks * model.grid.steps_per_tick)
    return ticks
  }

  @advance_open(model, course, ticks, (_, _) => {}) else panic("the block has the whole pipe")
}

simd fn Block.stay_shut(edit self, course: Course, steps: Int) {
  for _ in 0..steps {
    if @step(course, zeros) { @waves.catch_up(course, @bars(course)) }
  }

  @waves.catch_up(course, @bars(course))
}

// The same for a block that has open gates, and may be a branch. `feed` is given the number of
// batches after each. It returns none if a lane leaves the curves while legs are being skipped,
// since their pressures up to that moment aren't known.
pub simd fn Block.advance_open(
  edit self,
  model: Model,
  course: Course,
  ticks: Int,
  feed: fn(Size, edit Waves),
) -> Int? {
  steps = model.grid.steps_per_tick
  var taken = 0, batches: Size = 0
  while taken < ticks and @gates.any_open() {
    @gates.tick()
    for step in 1..=steps {
      invariant @gates.strokes.part <= F32(step - 1) / F32(steps)
      invariant every k in 0..width { @gates.strokes.opening(k) <= @turbines.opening[k] }

      prove F32(step - 1) / F32(steps) <= F32(step) / F32(steps) <= 1.0

      openings = @gates.move_on(F32(step) / F32(steps))
      @turbines.spin(course.rotor_gain)
      lost = @turbines.meet(model, course, openings, @waves.at_turbine(course))
      if lost != 0 {
        if @waves.skipped_legs > 0 { return none }
        @lose(course, lost)
      }

      if @step(course, @turbines.flow) {
        @waves.catch_up(course, @bars(course))
        batches += 1
        if @waves.skipped_legs > 0 { feed(batches, edit @waves) }
      }
    }

    taken += 1
  }

  @waves.catch_up(course, @bars(course))
  taken
}

// Returns true at the end of a batch.
inline fn Block.step(edit self, course: Course, flows: Row) -> Bool {
  for k in 0..width { @held_back[k] += course.flow - flows[k] }
  @waves.step(course, flows)
}

inline fn Block.bars(self, course: Course) -> Row {
  var bars = zeros
  for k in 0..width {
    bars[k] = larger(@turbines.peak_rpm_rise[k] * course.speed_scale, @bar[k])
  }

  bars
}

// Takes the outcomes of these lanes, which have just left the curves.
fn Block.lose(edit self, course: Course, lost: u32) {
  @waves.catch_up(course, @bars(course))
  for lane in bits_of(lost) {
    @losses[lane] = Outcome { ..@outcome(course, lane), left_curves: true }
    @release(lane)
  }
}
