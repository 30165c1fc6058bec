// Checks each step's own record, its signatures and the people who gave them.
part of review

fn Review.check_steps(edit self) {
  claim every id: StepId, step in @records.steps {
    @covers_step(id, Breach.all) and @covers_draws(step.draws, [:draw_outside_step])
  }

  for id: StepId, _ in @records.steps {
    invariant every earlier: StepId, step in @records.steps {
      if Int(earlier) < id {
        @covers_step(earlier, Breach.all) and @covers_draws(step.draws, [:draw_outside_step])
      }
    }

    @check_step_record(id)
    @check_signatures(id)
    @check_qualifications(id)
  }
}

fn Review.check_step_record(edit self, id: StepId) {
  claim @covers_step(id, [:no_rule, :no_equipment])
  claim @covers_draws(@records.steps[id].draws, [:draw_outside_step])

  step = @records.steps[id]
  match @records.rule_for(step) {
    none => @flag(:no_rule, id, step.started_at, "no rule for {step.operation} was in force")
    some(rule) => if rule.needs_equipment and step.equipment.is_empty() {
      @flag(:no_equipment, id, step.started_at, "no equipment is recorded for it")
    }
  }

  for draw in step.draws {
    if not step.started_at <= draw.at <= step.ended_at {
      detail = "{@records.lots[draw.lot].name} was drawn while the step wasn't under way"
      @flag_draw(:draw_outside_step, draw, detail)
    }
  }
}

fn Review.check_signatures(edit self, id: StepId) {
  claim @covers_step(id, [:unsigned, :not_verified, :self_verified])

  step = @records.steps[id]
  at = step.ended_at
  if step.performed_by is none { @flag(:unsigned, id, at, "nobody signed as the performer") }
  match second_signature_flaw(step, @needs_second_signature(step)) {
    none => {}
    some(:missing) => @flag(:not_verified, id, at, "the second signature is missing")
    some(:undated) => @flag(:not_verified, id, at, "the second signature has no time")
    some(:before_the_end) => @flag(:not_verified, id, at, "it was verified before it ended")
    some(:own_work) => @flag(:self_verified, id, at, "the same person performed and verified it")
  }
}

// With no rule to waive it, a second signature is needed.
fn Review.needs_second_signature(self, step: Step) -> Bool {
  claim result == needs_verifier(@records, step)

  @records.rule_for(step)?.needs_second_signature else true
}

fn Review.check_qualifications(edit self, id: StepId) {
  claim @covers_step(id, [:not_qualified])

  step = @records.steps[id]
  if step.performed_by is some(person) { @check_qualified(id, "performer", person, step.span()) }
  if step.verified_by is some(person) and step.verified_at is some(at) {
    @check_qualified(id, "verifier", person, Span.instant(at))
  }
}

fn Review.check_qualified(edit self, id: StepId, role: Str, person: Person, during: Span) {
  proved require Int(id) < @records.steps.size and every moment: Moment {
    if during.start <= moment < during.end
        and not is_qualified(@records, person, @records.steps[id], moment) {
      step_breaks(@records, @records.steps[id], :not_qualified)
    }
  }

  claim every moment: Moment {
    if during.start <= moment < during.end
        and not is_qualified(@records, person, @records.steps[id], moment) {
      flags_step(@faults, @records, id, :not_qualified)
    }
  }

  operation = @records.steps[id].operation
  lapse = match @qualifications.get(Skill { person: person.key, operation }) {
    some(history) => history.first_lapse(during) else return
    none => Lapse { at: during.start, cause: none }
  }

  who = "the {role}, {person.name},"
  @flag(:not_qualified, id, lapse.at, match lapse.cause {
    none => "{who} hadn't qualified for {operation}"
    some(entry) if entry.is_withdrawal() =>
      "{who} was withdrawn from {operation} at {stamp(entry.at)}"
    some(entry) => "{who} was only qualified for {operation} until {stamp(entry.until)}"
  })
}
