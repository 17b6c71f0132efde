// Studies the plant's sweep, and the schedule that its governor uses today.
import ./choice { Review }
import ./grid { TooFine }
import ./model { Model }
import ./plant { Plant }
import ./schedule { Schedule, Sweep }
import ./study { Refusal, Study }

// The schedule in use gets a whole study of its own. A review by itself would round differently at
// the edge of the curves, and could pass a schedule that fails when it's swept alone.
pub data Findings { swept: Study, in_use: Study? }

pub fn Findings.new(model: Model) -> Findings {
  // The schedule in use changes nothing in the sweep's study.
  claim if succeeds and study.run(model) returns swept { identical(result.swept, swept) }
  claim if succeeds {
    (result.in_use is none) == (model.plant.controller.in_use is none)
  }

  // Its own study is the one that the same plant gets with no other schedule to sweep.
  claim if succeeds and model.plant.controller.in_use is some(schedule) {
    if Model(Plant { ..model.plant, sweep: Sweep.only(schedule) }) returns single
        and study.run(single) returns alone {
      result.in_use is some(found) and identical(found, alone)
    }
  }

  // This comes first, so that a refusal doesn't have to wait for the sweep.
  alone = model.plant.controller.in_use.map(schedule => sweeping_only(model, schedule))
  Findings { swept: study.run(model), in_use: alone.map(single => study.run(single)) }
}

fn sweeping_only(model: Model, schedule: Schedule) -> Model {
  Model(Plant { ..model.plant, sweep: Sweep.only(schedule) }) catch e {
    if e is TooFine(_) { fail Refusal.in_use_too_long }
    panic("the curves and the starts don't depend on the sweep")
  }
}

// The study whose schedule the report shows. The one in use competes like any other, since nobody
// should be told to give it up for one with less margin.
pub fn Findings.best(self, model: Model) -> read Study {
  claim identical(result, @swept) or (@in_use is some(alone) and identical(result, alone))
  claim is_no_worse(model, result, @swept)
  claim if @in_use is some(alone) { is_no_worse(model, result, alone) }

  // A schedule in use that fails can't take a recommendation away, or give one.
  claim if @in_use?.verdict is not some(:recommended(_)) {
    (result.verdict is :recommended(_)) == (@swept.verdict is :recommended(_))
  }

  if @in_use is some(alone) and outranks(model, alone, @swept) { alone } else { @swept }
}

// Showing one study keeps nothing better from the reader, of what the other found.
spec fn is_no_worse(model: Model, shown: Study, other: Study) -> Bool {
  match other.verdict {
    :recommended(rival) =>
      shown.verdict is :recommended(review) and not has_more_margin(model, rival, review)
    :nearest_miss(rival) => shown.verdict is :recommended(_)
      or (shown.verdict is :nearest_miss(review) and not has_more_margin(model, rival, review))
    :all_left_curves => true
  }
}

spec fn has_more_margin(model: Model, one: Review, other: Review) -> Bool {
  choice.outcome_of(model, one.traces).margin() > choice.outcome_of(model, other.traces).margin()
}

fn outranks(model: Model, one: Study, other: Study) -> Bool {
  match (one.verdict, other.verdict) {
    (:recommended(review), :recommended(rival)) | (:nearest_miss(review), :nearest_miss(rival)) => {
      margin = choice.outcome_of(model, review.traces).margin()
      to_beat = choice.outcome_of(model, rival.traces).margin()
      is_earlier = one.schedules[review.at].comes_before(other.schedules[rival.at])
      margin > to_beat or (margin == to_beat and is_earlier)
    }
    (:recommended(_), _) | (:nearest_miss(_), :all_left_curves) => true
    else => false
  }
}
