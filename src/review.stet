// Tests each step against the rules, as things stood when it was done.
import ./faults { Fault, Rule }
import ./records { Draw, Records, StepId }
import ./span { stamp }

type Review { records: read Records, faults: List<Fault> = [] }

// Returns the faults in the order in which they happened.
pub fn find_faults(records: Records) -> List<Fault> {
  var review = Review { records }
  for id: StepId, step in records.steps {
    for draw in step.draws { review.check_draw(id, draw) }
  }

  review.faults.sorted_by(fault => {
    (fault.at, records.steps[fault.step].name[..], Int(fault.rule), fault.detail[..])
  })
}

fn Review.flag(edit self, rule: Rule, step: StepId, at: Moment, take detail: Text) {
  @faults.push(Fault { rule, lot: @records.steps[step].lot, step, at, detail })
}

fn Review.check_draw(edit self, step: StepId, draw: Draw) {
  source = @records.lots[draw.lot]
  if source.kind is :raw(received_at) and draw.at < received_at {
    @flag(:not_received, step, draw.at, "{source.name} wasn't received until {stamp(received_at)}")
  }

  if draw.at >= source.expires_at {
    @flag(:expired_material, step, draw.at, "{source.name} expired at {stamp(source.expires_at)}")
  }
}
