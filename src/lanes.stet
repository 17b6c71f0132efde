// The fast solver. It follows every schedule of a sweep at every starting flow, one in each lane of
// a block. Schedules with the same first stage share its work.
import ./block { Block }
import ./course { Course }
import ./limits { Outcome }
import ./model { Model }
import ./rows { Picks, bits_of, width }
import ./schedule { Schedule, start_position }

// Returns each schedule's worst outcome over the starting flows, in the sweep's order. Every limit
// has to have some room. A schedule's margin and tightest limit are exact, but its margins to the
// other limits may be too high.
pub fn sweep(model: Model) -> List<Outcome> {
  // The largest flow usually has the least margin, which leaves less to record at the others.
  courses = model.starts.sorted_by(start => -start.flow).map(start => Course(model, start))
  var outcomes = List.filled(Int(model.plant.sweep.count()), Outcome {})
  outcomes.parallel_chunks(part_size(model), (first, edit part) => {
    for course in courses { follow_part(model, course, first, edit part) }
  })

  outcomes
}

// A core takes this many schedules at a time. That's best as a multiple of a block of first stages.
fn part_size(model: Model) -> Size {
  sweep = model.plant.sweep
  count = Int(sweep.count())
  size = count.ceil_div((count / 1200).clamp(8, 256))
  family = width * sweep.second_ticks.count()
  size.round_up(if size >= family / 2 { family } else { width })
}

// The schedule that a lane is following, by its place in the part.
data Rider { at: Size, ticks_left: Int }

data Crew { block: Block, riders: [Rider?; width] = [none; width] }

// Follows the schedules from `first` on at one flow, and makes their outcomes worse by what it
// finds.
fn follow_part(model: Model, course: Course, first: Size, edit outcomes: [Outcome]) {
  sweep = model.plant.sweep
  seconds = sweep.second_ticks.count()
  stages_end = (first + outcomes.size).ceil_div(seconds)
  var knees = Block.steady(course)
  var closing = Crew { block: Block.steady(course) }, shut = Crew { block: Block.steady(course) }
  for first_stage in first / seconds..stages_end by width {
    stages = List.filled_by(min(width, stages_end - first_stage), lane => {
      sweep.schedule((first_stage + lane) * seconds)
    })

    reach_knees(model, course, stages, edit closing.block, edit knees)

    // Lanes with the same second stage go together, so that they shut together.
    var picks = Picks {}, places = List<Size>()
    for second in 0..seconds {
      for lane in 0..stages.size {
        at = (first_stage + lane) * seconds + second - first
        if not (0 <= at < outcomes.size) { continue }
        picks.add(places.size, lane)
        places.push(at)
        if places.size < width { continue }
        closing.close(model, course, knees, picks, first, places, edit outcomes)
        shut.take_over(model, course, edit closing, edit outcomes)
        (picks, places) = (Picks {}, [])
      }
    }

    if places.is_empty() { continue }
    closing.close(model, course, knees, picks, first, places, edit outcomes)
    shut.take_over(model, course, edit closing, edit outcomes)
  }

  while shut.is_busy() { shut.advance(model, course, edit outcomes) }
}

// Follows these schedules' first stages in `block`, and leaves each in `knees` as it ends.
fn reach_knees(
  model: Model,
  course: Course,
  stages: [Schedule],
  edit block: Block,
  edit knees: Block,
) {
  block = Block.steady(course)
  for lane in 0..stages.size {
    block.close(lane, start_position, start_position, 1, Outcome {})
  }

  _ = block.advance(model, course, model.plant.controller.delay_ticks)
  for lane, stage in stages {
    if block.outcome(course, lane).left_curves { continue }
    block.close(lane, start_position, stage.knee(), stage.first_ticks, Outcome {})
  }

  var tick = 0
  for end in stages.map(stage => stage.first_ticks).sorted() {
    if end == tick { continue }
    if block.any_open() { _ = block.advance(model, course, end - tick) }
    tick = end

    var picks = Picks {}
    for lane, stage in stages {
      if stage.first_ticks == end { picks.add(lane, lane) }
    }

    knees.copy_lanes(course, block, picks)
    for lane in bits_of(picks.lanes) { block.release(lane) }
  }
}

fn Crew.is_busy(self) -> Bool { @riders.any(rider => rider is not none) }

// Follows the second stages of the schedules at these places, from their knees until all have shut.
fn Crew.close(
  edit self,
  model: Model,
  course: Course,
  knees: Block,
  picks: Picks,
  first: Size,
  places: [Size],
  edit outcomes: [Outcome],
) {
  @block.copy_lanes(course, knees, picks)
  for lane, at in places {
    schedule = model.plant.sweep.schedule(first + at)
    @riders[lane] = Rider { at, ticks_left: schedule.second_ticks + model.grid.follow_ticks }
    @block.close(lane, schedule.knee(), 0, schedule.second_ticks, outcomes[at])
  }

  @finish_ended(course, edit outcomes)
  while @block.any_open() { @advance(model, course, edit outcomes) }
}

// Moves another crew's riders, whose gates are shut, into free lanes. It makes room as it has to.
fn Crew.take_over(
  edit self,
  model: Model,
  course: Course,
  edit other: Crew,
  edit outcomes: [Outcome],
) {
  while other.is_busy() {
    var picks = Picks {}
    for lane in 0..width {
      if @riders[lane] is not none { continue }
      source = other.riders.find_where(rider => rider is not none) else break
      @riders[lane] = other.riders[source].take()
      picks.add(lane, source)
    }

    @block.copy_lanes(course, other.block, picks)
    for lane in bits_of(picks.lanes) { other.block.release(picks.sources[lane]) }
    while @riders.all(rider => rider is not none) { @advance(model, course, edit outcomes) }
  }
}

// Goes on until a run has ended, or the gates have all shut.
fn Crew.advance(edit self, model: Model, course: Course, edit outcomes: [Outcome]) {
  ticks = @riders.filter_map(rider => rider?.ticks_left).min() else panic("the crew is busy")
  taken = @block.advance(model, course, ticks)
  for edit slot in @riders {
    if edit slot is some(rider) { rider.ticks_left -= taken }
  }

  @finish_ended(course, edit outcomes)
}

fn Crew.finish_ended(edit self, course: Course, edit outcomes: [Outcome]) {
  for lane in 0..width {
    rider = @riders[lane] else continue
    outcome = @block.outcome(course, lane)
    if rider.ticks_left > 0 and not outcome.left_curves { continue }
    outcomes[rider.at] = outcomes[rider.at].worst_with(outcome)
    @riders[lane] = none
    @block.release(lane)
  }
}
