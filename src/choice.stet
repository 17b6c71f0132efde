// Picks a schedule. The lanes propose it, and trace.stet has the last word.
import ./limits { Outcome, is_safe }
import ./model { Model }
import ./schedule { Schedule }
import ./trace { Trace, follow_each }

// The solvers round differently, so their margins may differ by this much.
const rounding = 1e-4

// One of the swept schedules, with its trace from each start.
pub data Review { at: Size, traces: List<Trace> }

spec fn is_best(outcomes: [Outcome], at: Int) -> Bool {
  0 <= at < outcomes.size and outcomes[at].passes() and every other in outcomes {
    if other.passes() { other.margin() <= outcomes[at].margin() }
  }
}

// Whether or not it passes, no schedule that stayed on the curves has more margin.
spec fn is_foremost(outcomes: [Outcome], at: Int) -> Bool {
  0 <= at < outcomes.size and every other in outcomes {
    other.left_curves or not (other.margin() > outcomes[at].margin())
  }
}

fn keeps(outcome: Outcome, least: F64) -> Bool {
  not outcome.left_curves and outcome.margin() >= least
}

// Of those that keep at least this margin, returns the one with the most, or the first of equals.
fn foremost(outcomes: [Outcome], least: F64) -> Size? {
  claim if result is some(at) { is_foremost(outcomes, at) and keeps(outcomes[at], least) }
  claim if result is none {
    every outcome in outcomes { not keeps(outcome, least) }
  }

  var best: Size? = none
  for i, outcome in outcomes {
    // `best` is the answer for the outcomes so far.
    invariant if best is some(at) {
      is_foremost(outcomes[..i], at) and keeps(outcomes[at], least)
    }

    invariant if best is none {
      every earlier in outcomes[..i] { not keeps(earlier, least) }
    }

    if not keeps(outcome, least) { continue }
    if best is some(at) and outcome.margin() <= outcomes[at].margin() { continue }
    best = i
  }

  best
}

fn traces_of(model: Model, schedule: Schedule) -> List<Trace> {
  claim are_whole_runs(model, schedule, result)

  follow_each(model, :close(schedule))
}

fn are_safe(model: Model, traces: [Trace]) -> Bool { traces.all(trace => is_safe(model, trace)) }

// From each start, the trace covers the delay, both stages and the time after them.
spec fn are_whole_runs(model: Model, schedule: Schedule, traces: [Trace]) -> Bool {
  traces.size == model.starts.size and every i in 0..traces.size {
    closing = model.closing(model.starts[i], schedule)
    shut = model.plant.controller.delay_ticks + closing.first_ticks + closing.second.ticks
    end = shut + 10 * model.grid.hold_ticks
    traces[i].is_whole_run(model, model.starts[i], :close(schedule), end)
  }
}

// What a recommendation promises: no passing schedule has more margin, and trace.stet found
// this one within every limit from every start, with the margin that it was chosen for.
pub spec fn is_sound(
  model: Model,
  schedules: [Schedule],
  outcomes: [Outcome],
  review: Review,
) -> Bool {
  is_best(outcomes, review.at)
    and review.at < schedules.size
    and are_whole_runs(model, schedules[review.at], review.traces)
    and are_safe(model, review.traces)
    and outcome_of(model, review.traces).margin() >= outcomes[review.at].margin() - 1e-4
}

// What a nearest miss promises: trace.stet found that it breaks a limit, and no schedule that
// stayed on the curves has more margin than the report shows for it.
pub spec fn is_nearest_miss(
  model: Model,
  schedules: [Schedule],
  outcomes: [Outcome],
  review: Review,
) -> Bool {
  shown = outcome_of(model, review.traces)
  is_foremost(outcomes, review.at)
    and review.at < schedules.size
    and are_whole_runs(model, schedules[review.at], review.traces)
    and not are_safe(model, review.traces)
    and not shown.left_curves
    and shown.margin() >= outcomes[review.at].margin() - 1e-4
}

// Returns the schedule with the most margin, if that's at least `least`. If a review finds less
// margin than the lanes did, or disagrees on whether it passes, it corrects that outcome and picks
// again. The solvers only differ by rounding, so the schedules further down need no review.
pub fn choose(
  model: Model,
  schedules: [Schedule],
  edit outcomes: [Outcome],
  least: F64,
) -> Review? {
  require outcomes.size == schedules.size

  claim if result is some(review) {
    review.at < outcomes.size and keeps(outcomes[review.at], least)
  }

  claim if result is some(review) {
    if outcomes[review.at].passes() {
      is_sound(model, schedules, outcomes, review)
    } else {
      is_nearest_miss(model, schedules, outcomes, review)
    }
  }

  claim if result is none {
    every outcome in outcomes { not keeps(outcome, least) }
  }

  // No schedule is passed over without cause.
  claim every i in 0..outcomes.size {
    identical(outcomes[i], (old outcomes)[i])
      or identical(outcomes[i], outcome_of(model, traces_of(model, schedules[i])))
  }

  loop {
    at = try foremost(outcomes, least)
    traces = traces_of(model, schedules[at])
    reviewed = outcome_of(model, traces)
    if are_safe(model, traces) != reviewed.passes() { panic("the margins and the limits agree") }
    is_confirmed = reviewed.passes() == outcomes[at].passes()
      and keeps(reviewed, outcomes[at].margin() - rounding)
    if is_confirmed { return Review { at, traces } }

    outcomes[at] = reviewed
  }
}

pub fn outcome_of(model: Model, traces: [Trace]) -> Outcome {
  var worst = Outcome {}
  for i, trace in traces {
    worst = worst.worst_with(Outcome.of_trace(model, model.starts[i], trace))
  }

  worst
}
