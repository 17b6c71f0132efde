// The fast solver. It follows every schedule of a sweep from every start, one in each lane of
// a block. Schedules with the same first stage share its work.
import parallel
import ./course { Course }
import ./crew { Crew, Need, Setting, Tally }
import ./forecast { Forecast }
import ./limits { Outcome }
import ./model { Model }
import ./rows { Picks, width }
import ./trunk { Trunk }

pub type Lanes { settings: List<Setting> }

// Every limit has to have some room.
pub fn Lanes.new(model: Model) -> Lanes {
  // The largest flow usually has the least margin, which lets the others' runs end sooner.
  settings = parallel.map(model.starts.sorted_by(start => -start.flow), start => {
    course = Course(model, start)
    Setting { start, forecast: Forecast(model, start, course), course }
  })

  Lanes { settings }
}

// Returns each schedule's worst outcome over the starts, in the sweep's order. It's exact
// in whether the schedule passes or leaves the curves, in its tightest limit, and in its margin if
// that isn't negative. Any other margin may be too high.
pub fn Lanes.sweep(self, model: Model) -> List<Outcome> {
  var outcomes = List.filled(Int(model.plant.sweep.count()), Outcome {})
  @follow(model, edit outcomes, (_, _) => :verdict)
  outcomes
}

// Takes a sweep's outcomes, and finds the exact margin of each that could be the nearest miss.
pub fn Lanes.sharpen_misses(self, model: Model, take outcomes: List<Outcome>) -> List<Outcome> {
  likely =
    outcomes.find_min_by(outcome => (outcome.left_curves, -outcome.margin())) else return outcomes
  if outcomes[likely].left_curves { return outcomes }
  @follow(model, edit outcomes, (at, _) => if at == likely { :margin } else { :nothing })

  least = outcomes[likely].margin()
  @follow(model, edit outcomes, (at, outcome) => {
    is_rival = at != likely and not outcome.left_curves and outcome.margin() >= least
    if is_rival { :margin } else { :nothing }
  })

  outcomes
}

fn Lanes.follow(
  self,
  model: Model,
  edit outcomes: [Outcome],
  need_of: pure fn(Size, Outcome) -> Need,
) {
  outcomes.parallel_chunks(part_size(model), (first, edit part) => {
    needs = List.filled_by(part.size, at => need_of(first + at, part[at]))
    var tally = Tally { first, outcomes: part, needs }
    for setting in @settings { follow_part(model, setting, edit tally) }

    // If a later flow changed the tightest limit, what was cut short might have changed it back.
    for at, edit need in tally.needs {
      is_doubtful = need is :past(limit) and tally.outcomes[at].tightest() != limit
      need = if is_doubtful { :margin } else { :nothing }
    }

    for setting in @settings { follow_part(model, setting, edit tally) }
    part.copy_from(tally.outcomes)
  })
}

// A core takes this many schedules at a time. That's best as a multiple of a block of first stages.
fn part_size(model: Model) -> Size {
  sweep = model.plant.sweep
  count = Int(sweep.count())
  size = count.ceil_div((count / 1200).clamp(8, 256))
  family = width * sweep.second_ticks.count()
  size.round_up(if size >= family / 2 { family } else { width })
}

// Follows the tally's schedules at one flow.
fn follow_part(model: Model, setting: Setting, edit tally: Tally) {
  seconds = model.plant.sweep.second_ticks.count()
  var stages = List<Size>()
  for at, need in tally.needs {
    stage = (tally.first + at) / seconds
    if need is not :nothing and stages.last() != stage { stages.push(stage) }
  }

  if stages.is_empty() { return }
  course = setting.course
  var trunk = Trunk(course), closing = Crew(course), shut = Crew(course)
  for family in stages.chunks(width) {
    firsts = family.map(stage => setting.closing(model, stage * seconds))
    trunk.reach_knees(model, course, firsts, edit closing.block)
    var may_share = true
    for places in second_stages(model, setting, trunk, family, edit tally).chunks(width) {
      var picks = Picks {}
      for lane, at in places {
        picks.add(lane, family.partition_point(stage => stage < (tally.first + at) / seconds))
      }

      longest = setting.closing(model, tally.first + places[places.size - 1]).second.ticks
      if may_share { trunk.grow(course, longest * model.grid.steps_per_tick) }
      while not closing.close(model, setting, trunk, picks, places, edit tally) {
        // A trunk that's still at the knees leaves each branch the whole pipe.
        trunk.reach_knees(model, course, firsts, edit closing.block)
        may_share = false
      }

      shut.take_over(model, setting, edit closing, edit tally)
    }
  }

  shut.finish(model, setting, edit tally)
}

// Lists the places of the schedules that go on from a trunk's knees, with the shortest second stage
// first so that a block's lanes shut together. It tallies those that have already left the curves.
fn second_stages(
  model: Model,
  setting: Setting,
  trunk: Trunk,
  family: [Size],
  edit tally: Tally,
) -> List<Size> {
  seconds = model.plant.sweep.second_ticks.count()
  at_knees = List.filled_by(family.size, lane => trunk.knees.outcome(setting.course, lane))
  var places = List<Size>()
  for second in 0..seconds {
    for lane, stage in family {
      at = stage * seconds + second - tally.first
      if (tally.needs.get(at) else :nothing) is :nothing { continue }
      if at_knees[lane].left_curves {
        tally.outcomes[at] = tally.outcomes[at].worst_with(at_knees[lane])
      } else {
        places.push(at)
      }
    }
  }

  // With fixed rates, how long a second stage takes depends on the first as well.
  if model.plant.controller.closing is :fixed_rates {
    places.sort_by(at => setting.closing(model, tally.first + at).second.ticks)
  }

  places
}
