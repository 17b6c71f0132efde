// Tries every schedule from every start, and comes to a verdict.
import parallel
import ./choice { Review }
import ./lanes { Lanes }
import ./limits { Gauge, Outcome, gauges }
import ./model { Event, Model, Start }
import ./schedule { Schedule }
import ./trace { Trace, follow }

// With the gates held still, no pressure may stray by more than this share of the net head.
const steady_tolerance = 1e-4

// The results of more would take over 5 GB.
pub const max_schedules = 100_000_000

pub type Refusal =
  | too_many_schedules
  | in_use_too_long
  | no_room(start: Start, gauge: Gauge)  // Steady running is already at a limit, or past it.
  | unsteady(start: Start)

pub type Verdict = recommended(Review) | nearest_miss(Review) | all_left_curves

pub data Study {
  schedules: List<Schedule>,
  outcomes: List<Outcome>,  // each schedule's worst, as exact as `Lanes.sweep` says
  verdict: Verdict,
  drift: F64,  // the furthest that a pressure strayed with the gates held still
}

// With the gates held still, the whole run stays on the curves, and no pressure strays.
spec fn stays_steady(model: Model, start: Start, held: Trace) -> Bool {
  held.is_whole_run(model, start, :hold, model.grid.hold_ticks)
    and not held.left_curves
    and every span in held.pressures { span.high - span.low <= 1e-4 * model.net_head(start) }
}

pub fn run(model: Model) -> Study {
  claim if succeeds {
    every start in model.starts {
      if follow(model, start, :hold) returns held { stays_steady(model, start, held) }
    }
  }

  // Each of the plant's schedules has an outcome, and no other does.
  claim if succeeds {
    result.outcomes.size == result.schedules.size and every schedule: Schedule {
      result.schedules.has(schedule) == model.plant.sweep.has(schedule)
    }
  }

  claim if succeeds and result.verdict is :recommended(review) {
    choice.is_sound(model, result.schedules, result.outcomes, review)
  }

  claim if succeeds and result.verdict is :nearest_miss(review) {
    choice.is_nearest_miss(model, result.schedules, result.outcomes, review)
  }

  claim if succeeds and result.verdict is not :recommended(_) {
    every outcome in result.outcomes { not outcome.passes() }
  }

  if model.plant.sweep.count() > max_schedules { fail Refusal.too_many_schedules }
  check_room(model)
  (drifts, solver) = parallel.both_complete(
    () => parallel.map(model.starts, start => drift_when_held(model, start)),
    () => Lanes(model),
  )

  drift = drifts.max() else panic("there's a starting flow")
  var outcomes = solver.sweep(model)
  schedules = model.plant.sweep.schedules()
  var best = choice.choose(model, schedules, edit outcomes, least: 0.0)
  if best is none {
    outcomes = solver.sharpen_misses(model, outcomes)
    best = choice.choose(model, schedules, edit outcomes, least: -F64.infinity())
  }

  verdict: Verdict = match best {
    some(review) if outcomes[review.at].passes() => :recommended(review)
    some(review) => :nearest_miss(review)
    none => :all_left_curves
  }

  Study { schedules, outcomes, verdict, drift }
}

// Fails at the first start that has no room, or for any before it that isn't steady.
fn check_room(model: Model) {
  for i, start in model.starts {
    gauge = gauges(model, start).first_where(it => not (it.room() > 0.0)) else continue
    for earlier in model.starts[..i] { _ = drift_when_held(model, earlier) }
    fail Refusal.no_room(start, gauge)
  }
}

// Fails unless steady flow stays steady, since no other result could be trusted.
fn drift_when_held(model: Model, start: Start) -> F64 {
  claim if succeeds and follow(model, start, :hold) returns held {
    stays_steady(model, start, held)
  }

  held = follow(model, start, :hold)
  var drift = 0.0
  for span in held.pressures { drift = max(drift, span.high - span.low) }
  is_steady = not held.left_curves and drift <= steady_tolerance * model.net_head(start)
  if not is_steady { fail Refusal.unsteady(start) }
  drift
}
