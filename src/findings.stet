// Studies the plant's sweep, and the schedule that its governor uses today.
import ./choice { Review }
import ./grid { TooFine }
import ./model { Model }
import ./plant { Plant }
import ./schedule { Schedule, Sweep }
import ./study { Refusal, Study }

// The schedule in use gets a whole study of its own. A review by itself would round differently at
// the edge of the curves, and could pass a schedule that fails when it's swept alone.
pub data Findings { swept: Study, in_use: Study? }

pub fn Findings.new(model: Model) -> Findings {
  // This comes first, so that a refusal doesn't have to wait for the sweep.
  alone = model.plant.controller.in_use.map(schedule => sweeping_only(model, schedule))
  Findings { swept: study.run(model), in_use: alone.map(single => study.run(single)) }
}

fn sweeping_only(model: Model, schedule: Schedule) -> Model {
  Model(Plant { ..model.plant, sweep: Sweep.only(schedule) }) catch e {
    if e is TooFine(_) { fail Refusal.in_use_too_long }
    panic("the curves and the starts don't depend on the sweep")
  }
}

// The study whose schedule the report shows. The one in use competes like any other, since nobody
// should be told to give it up for one with less margin.
pub fn Findings.best(self, model: Model) -> read Study {
  if @in_use is some(alone) and outranks(model, alone, @swept) { alone } else { @swept }
}

fn outranks(model: Model, one: Study, other: Study) -> Bool {
  match (one.verdict, other.verdict) {
    (:recommended(a), :recommended(b)) | (:nearest_miss(a), :nearest_miss(b)) => if margin_of(
      model, a,
    ) == margin_of(model, b) {
      one.schedules[a.at].comes_before(other.schedules[b.at])
    } else {
      margin_of(model, a) > margin_of(model, b)
    }
    (:recommended(_), _) | (:nearest_miss(_), :all_left_curves) => true
    else => false
  }
}

fn margin_of(model: Model, review: Review) -> F64 {
  choice.outcome_of(model, review.traces).margin()
}
