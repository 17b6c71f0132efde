// The fast solver. It follows every schedule of a sweep at every starting flow, one in each lane of
// a block. Schedules with the same first stage share its work.
import parallel
import ./block { Block }
import ./course { Course }
import ./crew { Crew, Need, Setting, Tally }
import ./forecast { Forecast }
import ./limits { Outcome }
import ./model { Model }
import ./rows { Picks, bits_of, width }
import ./schedule { Schedule, start_position }

pub type Lanes { settings: List<Setting> }

// Every limit has to have some room.
pub fn Lanes.new(model: Model) -> Lanes {
  // The largest flow usually has the least margin, which lets the others' runs end sooner.
  settings = parallel.map(model.starts.sorted_by(start => -start.flow), start => {
    course = Course(model, start)
    Setting { forecast: Forecast(model, start, course), course }
  })

  Lanes { settings }
}

// Returns each schedule's worst outcome over the starting flows, in the sweep's order. It's exact
// in whether the schedule passes or leaves the curves, in its tightest limit, and in its margin if
// that isn't negative. Any other margin may be too high.
pub fn Lanes.sweep(self, model: Model) -> List<Outcome> {
  var outcomes = List.filled(Int(model.plant.sweep.count()), Outcome {})
  @follow(model, edit outcomes, (_, _) => :verdict)
  outcomes
}

// Takes a sweep's outcomes, and finds the exact margin of each that could be the nearest miss.
pub fn Lanes.sharpen_misses(self, model: Model, take outcomes: List<Outcome>) -> List<Outcome> {
  likely =
    outcomes.find_min_by(outcome => (outcome.left_curves, -outcome.margin())) else return outcomes
  if outcomes[likely].left_curves { return outcomes }
  @follow(model, edit outcomes, (at, _) => if at == likely { :margin } else { :nothing })

  least = outcomes[likely].margin()
  @follow(model, edit outcomes, (at, outcome) => {
    is_rival = at != likely and not outcome.left_curves and outcome.margin() >= least
    if is_rival { :margin } else { :nothing }
  })

  outcomes
}

fn Lanes.follow(
  self,
  model: Model,
  edit outcomes: [Outcome],
  need_of: pure fn(Size, Outcome) -> Need,
) {
  outcomes.parallel_chunks(part_size(model), (first, edit part) => {
    needs = List.filled_by(part.size, at => need_of(first + at, part[at]))
    var tally = Tally { first, outcomes: part, needs }
    for setting in @settings { follow_part(model, setting, edit tally) }

    // If a later flow changed the tightest limit, what was cut short might have changed it back.
    for at, edit need in tally.needs {
      is_doubtful = need is :past(limit) and tally.outcomes[at].tightest() != limit
      need = if is_doubtful { :margin } else { :nothing }
    }

    for setting in @settings { follow_part(model, setting, edit tally) }
    part.copy_from(tally.outcomes)
  })
}

// A core takes this many schedules at a time. That's best as a multiple of a block of first stages.
fn part_size(model: Model) -> Size {
  sweep = model.plant.sweep
  count = Int(sweep.count())
  size = count.ceil_div((count / 1200).clamp(8, 256))
  family = width * sweep.second_ticks.count()
  size.round_up(if size >= family / 2 { family } else { width })
}

// Follows the tally's schedules at one flow.
fn follow_part(model: Model, setting: Setting, edit tally: Tally) {
  sweep = model.plant.sweep
  seconds = sweep.second_ticks.count()
  var stages = List<Size>()
  for at, need in tally.needs {
    stage = (tally.first + at) / seconds
    if need is not :nothing and stages.last() != stage { stages.push(stage) }
  }

  if stages.is_empty() { return }
  var knees = Block.steady(setting.course)
  var closing = Crew(setting.course), shut = Crew(setting.course)
  for family in stages.chunks(width) {
    schedules = family.map(stage => sweep.schedule(stage * seconds))
    reach_knees(model, setting.course, schedules, edit closing.block, edit knees)

    // Lanes with the same second stage go together, so that they shut together.
    var places = List<Size>(), picks = Picks {}
    for second in 0..seconds {
      for lane, stage in family {
        at = stage * seconds + second - tally.first
        if tally.needs.get(at) is some(need) and need is not :nothing {
          picks.add(places.size, lane)
          places.push(at)
        }

        is_last = second == seconds - 1 and lane == family.size - 1
        if places.size == width or (is_last and places.size > 0) {
          closing.close(model, setting, knees, picks, places, edit tally)
          shut.take_over(model, setting, edit closing, edit tally)
          (places, picks) = ([], Picks {})
        }
      }
    }
  }

  shut.finish(model, setting, edit tally)
}

// Follows these schedules' first stages in `block`, and leaves each in `knees` as it ends.
fn reach_knees(
  model: Model,
  course: Course,
  stages: [Schedule],
  edit block: Block,
  edit knees: Block,
) {
  block = Block.steady(course)
  for lane in 0..stages.size {
    block.close(lane, start_position, start_position, 1, Outcome {})
  }

  _ = block.advance(model, course, model.plant.controller.delay_ticks)
  for lane, stage in stages {
    if block.outcome(course, lane).left_curves { continue }
    block.close(lane, start_position, stage.knee(), stage.first_ticks, Outcome {})
  }

  var tick = 0
  for end in stages.map(stage => stage.first_ticks).sorted() {
    if end == tick { continue }
    if block.any_open() { _ = block.advance(model, course, end - tick) }
    tick = end

    var picks = Picks {}
    for lane, stage in stages {
      if stage.first_ticks == end { picks.add(lane, lane) }
    }

    knees.copy_lanes(course, block, picks)
    for lane in bits_of(picks.lanes) { block.release(lane) }
  }
}
