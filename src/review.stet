// Tests each step against the rules, as things stood when it was done.
import ./faults { Fault, Breach }
import ./records { Draw, Equipment, Lot, Records, StepId }
import ./history { History }
import ./span { Span, stamp }
import ./stock

type Review { records: read Records, faults: List<Fault> = [] }

// Returns the faults in the order in which they happened.
pub fn find_faults(records: Records) -> List<Fault> {
  var review = Review { records }
  for source, draws in records.steps.flat_map(step => step.draws).group_by(draw => draw.lot) {
    review.check_draws(records.lots[source], draws)
  }

  for equipment in records.equipment {
    if equipment.needs_calibration { review.check_calibration(equipment) }
  }

  review.faults.sorted_by(fault => {
    (fault.at, records.steps[fault.step].name[..], Int(fault.breach), fault.detail[..])
  })
}

fn Review.flag(edit self, breach: Breach, step: StepId, at: Moment, take detail: Text) {
  @faults.push(Fault { breach, lot: @records.steps[step].lot, step, at, detail })
}

// Checks all the draws from one lot.
fn Review.check_draws(edit self, source: Lot, draws: [Draw]) {
  approvals = History.of(source.approvals)
  for draw in draws {
    if source.kind is :raw(received_at) and draw.at < received_at {
      @flag(
        :not_received,
        draw.step,
        draw.at,
        "{source.name} wasn't received until {stamp(received_at)}",
      )
    }

    if draw.at >= source.expires_at {
      @flag(
        :expired_material,
        draw.step,
        draw.at,
        "{source.name} expired at {stamp(source.expires_at)}",
      )
    }

    if approvals.first_lapse(Span.instant(draw.at)) is some(lapse) {
      @flag(:not_approved, draw.step, draw.at, match lapse.cause {
        some(entry) => "{source.name} was quarantined or rejected at {stamp(entry.at)}"
        none => "{source.name} hadn't been approved"
      })
    }
  }

  for overdraft in stock.overdrafts(source.amount, draws) {
    detail = "{overdraft.total.text().with_commas()} mg of {source.name} had been drawn, "
      + "but only {source.amount.with_commas()} mg was received"
    @flag(:overdrawn, overdraft.draw.step, overdraft.draw.at, detail)
  }
}

fn Review.check_calibration(edit self, equipment: Equipment) {
  calibrations = History.of(equipment.calibrations)
  for step in equipment.used_by {
    lapse = calibrations.first_lapse(@records.steps[step].span()) else continue
    @flag(:not_calibrated, step, lapse.at, match lapse.cause {
      none => "{equipment.name} hadn't been calibrated"
      some(entry) if entry.is_withdrawal() =>
        "{equipment.name} failed its calibration at {stamp(entry.at)}"
      some(entry) => "{equipment.name}'s calibration lapsed at {stamp(entry.until)}"
    })
  }
}
