// Keeps track of which schedule each lane of a block is following, and ends each run as soon as
// the rest of it can't matter.
import ./block { Block }
import ./closing { Closing }
import ./course { Course, batch }
import ./forecast { Forecast }
import ./limits { Limit, Outcome }
import ./model { Model, Start }
import ./rows { Picks, bits_of, width }
import ./trunk { Trunk }

// A forecast costs about as much as ten steps do, so there's one after this many.
const forecast_interval = 10 * batch

// What has to be found out about a schedule.
pub type Need =
  | nothing
  | margin       // its margin and its tightest limit
  | verdict      // the same, except for how far a schedule that fails is past that limit
  | past(Limit)  // A run ended early since this limit was the tightest, so it has to stay so.

// Some neighboring schedules of a sweep, with each one's worst outcome so far.
pub data Tally { first: Size, outcomes: List<Outcome>, needs: List<Need> }

// One starting flow or part load.
pub data Setting { start: Start, course: Course, forecast: Forecast }

// The closing of the sweep's schedule at this place.
pub fn Setting.closing(self, model: Model, at: Size) -> Closing {
  model.closing(@start, model.plant.sweep.schedule(at))
}

// The schedule that a lane is following, by its place in the tally.
data Rider { at: Size, ticks_left: Int }

pub type Crew { pub block: Block, riders: [Rider?; width] = [none; width] }

pub fn Crew.new(course: Course) -> Crew { Crew { block: Block.steady(course) } }

fn Crew.busy_lanes(self) -> u32 {
  var lanes: u32 = 0
  for lane in 0..width {
    lanes |= if @riders[lane] is none { 0 } else { u32(1) << lane }
  }

  lanes
}

// Follows the second stages of the schedules at these places, from their knees until all have shut.
// Returns false if a lane left the curves while it relied on the trunk. Then nothing has been
// tallied, and the block has to be reset.
pub fn Crew.close(
  edit self,
  model: Model,
  setting: Setting,
  trunk: Trunk,
  picks: Picks,
  places: [Size],
  edit tally: Tally,
) -> Bool {
  course = setting.course
  trunk.start_branch(course, picks, edit @block)
  for lane, at in places {
    closing = setting.closing(model, tally.first + at)
    @riders[lane] = Rider { at, ticks_left: closing.second.ticks + model.grid.follow_ticks() }
    @block.start_second_stage(lane, closing, tally.outcomes[at])
  }

  taken = @block.advance_open(model, course, @ticks_to_an_end(), (batches_done, edit waves) => {
    trunk.feed(course, picks, batches_done, edit waves)
  }) else {
    @riders = [none; width]
    return false
  }

  @end_finished(course, taken, edit tally)
  while @block.any_open() {
    @end_finished(course, @block.advance(model, course, @ticks_to_an_end()), edit tally)
  }

  @end_settled(model, setting, edit tally)
  true
}

// Moves another crew's riders, whose gates are shut, into free lanes. It makes room as it has to.
pub fn Crew.take_over(
  edit self,
  model: Model,
  setting: Setting,
  edit other: Crew,
  edit tally: Tally,
) {
  while other.busy_lanes() != 0 {
    var picks = Picks {}
    for lane in 0..width {
      if @riders[lane] is not none { continue }
      source = other.riders.find_where(rider => rider is not none) else break
      @riders[lane] = other.riders[source].take()
      picks.add(lane, source)
    }

    @block.copy_lanes(setting.course, other.block, picks)
    for lane in bits_of(picks.lanes) { other.block.release(picks.sources[lane]) }
    while @busy_lanes().count_ones() == width { @follow_on(model, setting, edit tally) }
  }
}

// Follows every rider, whose gates have to be shut, as far as it needs.
pub fn Crew.finish(edit self, model: Model, setting: Setting, edit tally: Tally) {
  while @busy_lanes() != 0 { @follow_on(model, setting, edit tally) }
}

fn Crew.follow_on(edit self, model: Model, setting: Setting, edit tally: Tally) {
  ticks = min(forecast_interval.ceil_div(model.grid.steps_per_tick), @ticks_to_an_end())
  @end_finished(setting.course, @block.advance(model, setting.course, ticks), edit tally)
  @end_settled(model, setting, edit tally)
}

fn Crew.ticks_to_an_end(self) -> Int {
  var ticks = Int.max_value()
  for slot in @riders { ticks = min(ticks, slot?.ticks_left else ticks) }
  ticks
}

// Tallies each run after these ticks, and ends those that are out of time or off the curves.
fn Crew.end_finished(edit self, course: Course, ticks_taken: Int, edit tally: Tally) {
  for lane in 0..width {
    edit rider = @riders[lane] else continue
    rider.ticks_left -= ticks_taken
    outcome = @block.outcome(course, lane)
    tally.outcomes[rider.at] = tally.outcomes[rider.at].worst_with(outcome)
    if rider.ticks_left == 0 or outcome.left_curves { @end(lane) }
  }
}

// Ends the runs whose forecasts leave nothing more to find out. All the gates have to be shut.
fn Crew.end_settled(edit self, model: Model, setting: Setting, edit tally: Tally) {
  if @busy_lanes() == 0 { return }
  var steps_left = [0; width]
  for lane in 0..width {
    steps_left[lane] = (@riders[lane]?.ticks_left else 0) * model.grid.steps_per_tick
  }

  ahead = @block.forecast(setting.course, setting.forecast, @busy_lanes(), steps_left)
  for lane in 0..width {
    at = @riders[lane]?.at else continue
    worst = Outcome {
      high_pressure: 1.0 - F64(ahead.high[lane]),
      low_pressure: 1.0 - F64(ahead.low[lane]),
    }

    tally.needs[at] = settle(tally.needs[at], tally.outcomes[at], worst) else continue
    @end(lane)
  }
}

// The rest of a run keeps to its forecast. Behind shut gates, the turbine can't do any worse.
spec fn is_foreseen(rest: Outcome, so_far: Outcome, ahead: Outcome) -> Bool {
  rest.high_pressure >= ahead.high_pressure
    and rest.low_pressure >= ahead.low_pressure
    and rest.speed >= so_far.speed
    and not rest.left_curves
}

// Returns a schedule's new need if its run can end, or none if it has to go on. `so_far` is its
// outcome, and the rest of the run can't have less margin to a pressure limit than `ahead`.
fn settle(need: Need, so_far: Outcome, ahead: Outcome) -> Need? {
  // Whatever the rest of the run holds, leaving it out doesn't get a failure charted as passing.
  claim every rest: Outcome {
    if result is not none and is_foreseen(rest, so_far, ahead) {
      so_far.worst_with(rest).passes() == so_far.passes()
    }
  }

  // Nor does it change the tightest limit, or any margin but a failure's that's marked as cut
  // short.
  claim every rest: Outcome {
    if result is some(next) and is_foreseen(rest, so_far, ahead) {
      whole = so_far.worst_with(rest)
      whole.tightest() == so_far.tightest()
        and (whole.margin() == so_far.margin()
          or (next == :past(so_far.tightest()) and so_far.margin() < 0.0 and need != :margin))
    }
  }

  is_high_clear = ahead.high_pressure > so_far.margin()
  is_low_clear = ahead.low_pressure > so_far.margin()
  if is_high_clear and is_low_clear { return need }

  // A schedule that has failed may go further past the same limit, and look no different.
  tightest = so_far.tightest()
  is_other_clear = match tightest {
    :high_pressure => is_low_clear
    :low_pressure => is_high_clear
    :speed => false
  }

  may_cut_short = need == :verdict or need == :past(tightest)
  if may_cut_short and so_far.margin() < 0.0 and is_other_clear { :past(tightest) } else { none }
}

fn Crew.end(edit self, lane: Int) {
  @riders[lane] = none
  @block.release(lane)
}
