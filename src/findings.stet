// Studies the plant's sweep, and the schedule that its governor uses today.
import ./grid { TooFine }
import ./model { Model }
import ./plant { Plant }
import ./schedule { Schedule, Sweep }
import ./study { Refusal, Study }

// The schedule in use gets a whole study of its own. A review by itself would round differently at
// the edge of the curves, and could pass a schedule that fails when it's swept alone.
pub data Findings { swept: Study, in_use: Study? }

pub fn Findings.new(model: Model) -> Findings {
  // This comes first, so that a refusal doesn't have to wait for the sweep.
  alone = model.plant.controller.in_use.map(schedule => sweeping_only(model, schedule))
  Findings { swept: study.run(model), in_use: alone.map(single => study.run(single)) }
}

fn sweeping_only(model: Model, schedule: Schedule) -> Model {
  Model(Plant { ..model.plant, sweep: Sweep.only(schedule) }) catch e {
    if e is TooFine(_) { fail Refusal.in_use_too_long }
    panic("the curves and the starts don't depend on the sweep")
  }
}
