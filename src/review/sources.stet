// Checks each draw against the lot that it was taken from.
part of review

// The breaches that depend on the lot that was drawn from.
const breaches_of_source: [Breach; 6] = [
  :not_received,
  :expired_material,
  :not_approved,
  :overdrawn,
  :not_ready,
  :verified_late,
]

fn Review.check_sources(edit self) {
  claim every step in @records.steps { @covers_draws(step.draws, breaches_of_source) }

  draws_by_lot = @records.steps.flat_map(step => step.draws).group_by(draw => draw.lot)
  for source, draws in draws_by_lot {
    invariant every lot, drawn in draws_by_lot {
      _rest.has(lot) or @covers_draws(drawn, breaches_of_source)
    }

    @check_received_before_use(source, draws)
    @check_not_overdrawn(source, draws)
    @check_made_before_use(source, draws)
    @check_approved_before_use(source, draws)
    @check_used_before_expiry(source, draws)
    @check_signed_before_use(source, draws)
  }
}

fn Review.check_received_before_use(edit self, lot: LotId, draws: [Draw]) {
  proved require every draw in draws { draw.lot == lot and @records.has_draw(draw) }
  claim @covers_draws(draws, [:not_received])

  source = @records.lots[lot]
  for draw in draws {
    if source.kind is :raw(received_at) and draw.at < received_at {
      @flag_draw(:not_received, draw, "{source.name} wasn't received until {stamp(received_at)}")
    }
  }
}

fn Review.check_not_overdrawn(edit self, lot: LotId, draws: [Draw]) {
  proved require draws == draws_from(@records, lot)
  proved require every draw in draws { draw.lot == lot and @records.has_draw(draw) }
  claim @covers_draws(draws, [:overdrawn])

  source = @records.lots[lot]
  overdrafts = stock.overdrafts(source.amount, draws)
  for done, overdraft in overdrafts {
    invariant every earlier in overdrafts[..done] {
      flags_draw(@faults, @records, earlier.draw, :overdrawn)
    }

    detail = "{overdraft.total.text().with_commas()} mg of {source.name} had been drawn, "
      + "but only {source.amount.with_commas()} mg was received"
    @flag_draw(:overdrawn, overdraft.draw, detail)
  }
}

fn Review.check_made_before_use(edit self, lot: LotId, draws: [Draw]) {
  proved require every draw in draws { draw.lot == lot and @records.has_draw(draw) }
  claim @covers_draws(draws, [:not_ready])

  ready_at = @ready_at(lot) else return
  for draw in draws {
    if draw.at < ready_at {
      @flag_draw(
        :not_ready,
        draw,
        "{@records.lots[lot].name} was still being made until {stamp(ready_at)}",
      )
    }
  }
}

// When the last of a lot's steps ended.
fn Review.ready_at(self, lot: LotId) -> Moment? {
  claim every draw: Draw {
    if draw.lot == lot {
      draw_breaks(@records, draw, :not_ready) == (result is some(at) and draw.at < at)
    }
  }

  @records.lots[lot].made_by.map(step => @records.steps[step].ended_at).max()
}

fn Review.check_approved_before_use(edit self, lot: LotId, draws: [Draw]) {
  proved require every draw in draws { draw.lot == lot and @records.has_draw(draw) }
  claim @covers_draws(draws, [:not_approved])

  source = @records.lots[lot]
  approvals = approval_history(@decisions_that_count(lot))
  first_dated = source.decisions.map(decision => decision.at).min()
  for draw in draws {
    lapse = approvals.first_lapse(Span.instant(draw.at)) else continue
    @flag_draw(:not_approved, draw, match lapse.cause {
      some(entry) => "{source.name} was quarantined or rejected at {stamp(entry.at)}"

      // Nothing that counts is dated by the draw, so any row by then is an early approval.
      none if first_dated is some(at) and at <= draw.at => {
        event = if source.kind is :raw(_) { "received" } else { "made" }
        "{source.name}'s approval is dated before it was {event}"
      }
      none => "{source.name} hadn't been approved"
    })
  }
}

// Leaves out the approvals that are dated before the lot was received, or its last step ended.
fn Review.decisions_that_count(self, id: LotId) -> List<Decision> {
  claim result == counted_decisions(@records, id)

  lot = @records.lots[id]
  there_from: Moment? = if lot.kind is :raw(received_at) { received_at } else { @ready_at(id) }
  lot.decisions.filter(decision => {
    not (decision.status is :approved and there_from is some(at) and decision.at < at)
  })
}

fn Review.check_used_before_expiry(edit self, lot: LotId, draws: [Draw]) {
  proved require every draw in draws { draw.lot == lot and @records.has_draw(draw) }
  claim @covers_draws(draws, [:expired_material])

  source = @records.lots[lot]
  expiry = Expiry.of(source.decisions, @decisions_that_count(lot), source.expires_at)
  for draw in draws {
    expires_at = expiry.as_of(draw.at)
    if draw.at >= expires_at {
      @flag_draw(:expired_material, draw, "{source.name} expired at {stamp(expires_at)}")
    }
  }
}

// A signature that was added after a mixture was drawn doesn't excuse that draw. One that was never
// added is a fault in the mixture itself, which its products inherit.
fn Review.check_signed_before_use(edit self, lot: LotId, draws: [Draw]) {
  proved require every draw in draws { draw.lot == lot and @records.has_draw(draw) }
  claim @covers_draws(draws, [:verified_late])

  (signed_at, last_signed) = @last_signing(lot) else return
  for draw in draws {
    if draw.at < signed_at {
      detail =
        "{@records.lots[lot].name}'s step {last_signed} wasn't verified until {stamp(signed_at)}"
      @flag_draw(:verified_late, draw, detail)
    }
  }
}

// When the last of the second signatures that a lot's steps needed was given, and for which step.
fn Review.last_signing(self, lot: LotId) -> (Moment, Text)? {
  claim every draw: Draw {
    if draw.lot == lot {
      draw_breaks(@records, draw, :verified_late) == (result is some((at, _)) and draw.at < at)
    }
  }

  signings = @records.lots[lot].made_by.filter_map(id => {
    step = @records.steps[id]
    if @needs_second_signature(step) { step.verified_at.map(at => (at, step.name)) } else { none }
  })

  signings.max()
}
