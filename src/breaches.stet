// What each kind of fault means, in terms of the records alone. The review's claims are stated
// against this, so it's kept slow and plain, and it shares none of the review's tests.
import ./approvals { Decision, is_approved, stands_rejected }
import ./expiry { has_expired }
import ./faults { Breach, Fault }
import ./history { is_good }
import ./people { Person }
import ./recipes { Recipe }
import ./records { Draw, EquipmentId, LotId, Records, Skill, Step, StepId }
import ./stock { drawn_by }

pub spec fn draws_from(records: Records, lot: LotId) -> [Draw] {
  records.steps.flat_map(step => step.draws).filter(draw => draw.lot == lot)
}

// All that a lot's steps drew.
pub spec fn draws_into(records: Records, lot: LotId) -> [Draw] {
  records.steps
    .flat_map(step => step.draws)
    .filter(draw => records.steps.get(Int(draw.step)) is some(step) and step.lot == lot)
}

pub spec fn total_into(records: Records, lot: LotId) -> Int {
  draws_into(records, lot).sum(draw => draw.amount)
}

// How much of that came from lots of this material.
pub spec fn material_into(records: Records, lot: LotId, material: Str) -> Int {
  of_material(records, draws_into(records, lot), material).sum(draw => draw.amount)
}

pub spec fn of_material(records: Records, draws: [Draw], material: Str) -> [Draw] {
  draws.filter(
    draw => records.lots.get(Int(draw.lot)) is some(source) and source.material == material
  )
}

// All the recipes for a lot's material, earliest first.
pub spec fn recipes_of(records: Records, id: LotId) -> [Recipe] {
  lot = records.lots.get(Int(id)) else return []
  recipes = records.recipes else return []
  versions = recipes.get(lot.material) else return []
  versions.recipes
}

// Whether a recipe took effect only after one of the lot's steps had started.
pub spec fn is_too_late(records: Records, id: LotId, recipe: Recipe) -> Bool {
  records.steps.any(step => step.lot == id and step.started_at < recipe.effective_from)
}

// The recipe that a lot is held to, if it has steps.
pub spec fn recipe_of(records: Records, id: LotId) -> Recipe? {
  recipes_of(records, id).filter(recipe => not is_too_late(records, id, recipe)).last()
}

// An approval doesn't count if the lot had yet to be received, or was still being made.
pub spec fn counted_decisions(records: Records, id: LotId) -> [Decision] {
  lot = records.lots.get(Int(id)) else return []
  lot.decisions.filter(
    decision => decision.status is not :approved or match lot.kind {
      :raw(received_at) => received_at <= decision.at
      else => records.steps.all(step => step.lot != id or step.ended_at <= decision.at)
    }
  )
}

// Whether this draw shouldn't have been taken from its lot, for this reason.
pub spec fn draw_breaks(records: Records, draw: Draw, breach: Breach) -> Bool {
  source = records.lots.get(Int(draw.lot)) else return false
  match breach {
    :not_received => source.kind is :raw(received_at) and draw.at < received_at
    :expired_material => has_expired(
      source.decisions,
      counted_decisions(records, draw.lot),
      source.expires_at,
      draw.at,
    )
    :not_approved => not is_approved(counted_decisions(records, draw.lot), draw.at)
    :overdrawn => drawn_by(draws_from(records, draw.lot), draw.at) > source.amount
    :draw_outside_step => records.steps.get(Int(draw.step)) is some(step)
      and (draw.at < step.started_at or draw.at > step.ended_at)
    :not_ready => any maker in records.steps { maker.lot == draw.lot and draw.at < maker.ended_at }
    :verified_late => any maker in records.steps {
      maker.lot == draw.lot
        and needs_verifier(records, maker)
        and maker.verified_at is some(signed_at)
        and draw.at < signed_at
    }
    :wrong_ingredient => records.steps.get(Int(draw.step)) is some(step)
      and total_into(records, step.lot) > 0
      and recipe_of(records, step.lot) is some(recipe)
      and not recipe.ingredients.has(source.material)
    else => false
  }
}

// Whether the step had yet to finish. One that took no time still takes up the moment of its start.
pub spec fn is_unfinished_at(step: Step, moment: Moment) -> Bool {
  moment < step.ended_at or moment <= step.started_at
}

pub spec fn is_during(step: Step, moment: Moment) -> Bool {
  step.started_at <= moment and is_unfinished_at(step, moment)
}

// Whether this step shouldn't have used this equipment, for this reason.
pub spec fn use_breaks(records: Records, step: Step, used: EquipmentId, breach: Breach) -> Bool {
  equipment = records.equipment.get(Int(used)) else return false
  match breach {
    :not_calibrated => equipment.needs_calibration and any moment: Moment {
      is_during(step, moment) and not is_good(equipment.calibrations, moment)
    }
    :not_cleaned => equipment.needs_cleaning and every cleaned_at in equipment.cleanings {
      cleaned_at > step.started_at or is_soiled(records, step, used, cleaned_at)
    }
    :cleaning_expired => equipment.needs_cleaning
      and records.rule_for(step) is some(rule)
      and (any cleaned_at in equipment.cleanings { cleaned_at <= step.started_at })
      and every cleaned_at in equipment.cleanings {
        cleaned_at > step.started_at or step.started_at - cleaned_at > rule.clean_hold
      }
    else => false
  }
}

// Whether another lot was in the equipment at some time from this cleaning to the end of the step.
pub spec fn is_soiled(records: Records, step: Step, used: EquipmentId, cleaned_at: Moment) -> Bool {
  any other in records.steps {
    other.equipment.has(used)
      and other.lot != step.lot
      and is_unfinished_at(other, cleaned_at)
      and is_unfinished_at(step, other.started_at)
  }
}

// Whether this step's own record is at fault, for this reason.
pub spec fn step_breaks(records: Records, step: Step, breach: Breach) -> Bool {
  match breach {
    :no_rule => records.rule_for(step) is none
    :no_equipment =>
      records.rule_for(step) is some(rule) and rule.needs_equipment and step.equipment.size == 0
    :unsigned => step.performed_by is none
    :self_verified => is_own_work(step)
    :not_verified => not is_own_work(step)
      and (needs_verifier(records, step)
        or step.verified_by is not none
        or step.verified_at is not none)
      and not (step.verified_by is not none
        and step.verified_at is some(at)
        and at >= step.ended_at)
    :not_qualified => (step.performed_by is some(performer) and any moment: Moment {
      is_during(step, moment) and not is_qualified(records, performer, step, moment)
    })
      or (step.verified_by is some(verifier)
        and step.verified_at is some(at)
        and not is_qualified(records, verifier, step, at))
    else => false
  }
}

// Whether this lot as a whole is at fault, for this reason.
pub spec fn lot_breaks(records: Records, id: LotId, breach: Breach) -> Bool {
  lot = records.lots.get(Int(id)) else return false
  is_made = any step in records.steps { step.lot == id }
  total = total_into(records, id)
  match breach {
    :no_steps => lot.kind is not :raw(_) and not is_made
    :no_ingredients => lot.kind is not :raw(_)
      and is_made
      and every step in records.steps { step.lot != id or step.draws.all(draw => draw.amount == 0) }
    :no_recipe => records.recipes is not none and total > 0 and recipe_of(records, id) is none
    :wrong_amount => total > 0
      and recipe_of(records, id) is some(recipe)
      and any ingredient, limits in recipe.ingredients {
        not limits.allows(material_into(records, id, ingredient), total)
      }
    :wrong_yield => total > 0
      and recipe_of(records, id) is some(recipe)
      and not recipe.yield_limits.allows(lot.amount, total)
    :batch_rejected => lot.kind is :finished and stands_rejected(counted_decisions(records, id))
    else => false
  }
}

spec fn is_own_work(step: Step) -> Bool {
  step.performed_by is some(performer)
    and step.verified_by is some(verifier)
    and performer.key == verifier.key
}

pub spec fn is_qualified(records: Records, person: Person, step: Step, moment: Moment) -> Bool {
  records.qualifications.get(Skill { person: person.key, operation: step.operation })
      is some(entries)
    and is_good(entries, moment)
}

// Only a rule that was in force can waive the second signature.
pub spec fn needs_verifier(records: Records, step: Step) -> Bool {
  not (records.rule_for(step) is some(rule) and not rule.needs_second_signature)
}

// Whether one of the faults is this breach by this draw, at its time and against the lot being
// made.
pub spec fn flags_draw(faults: [Fault], records: Records, draw: Draw, breach: Breach) -> Bool {
  any fault in faults {
    fault.breach == breach
      and fault.occasion is some(occasion)
      and occasion.step == draw.step
      and occasion.at == draw.at
      and records.steps.get(Int(draw.step)) is some(step)
      and fault.lot == step.lot
  }
}

pub spec fn flags_step(faults: [Fault], records: Records, id: StepId, breach: Breach) -> Bool {
  any fault in faults {
    fault.breach == breach
      and fault.occasion is some(occasion)
      and occasion.step == id
      and records.steps.get(Int(id)) is some(step)
      and fault.lot == step.lot
  }
}

pub spec fn flags_lot(faults: [Fault], lot: LotId, breach: Breach) -> Bool {
  any fault in faults {
    fault.breach == breach and fault.occasion is none and fault.lot == lot
  }
}

// Whether no breach in the records is missing from these faults.
pub spec fn flags_everything(faults: [Fault], records: Records) -> Bool {
  flags_every_lot(faults, records)
    and flags_every_step(faults, records)
    and flags_every_draw(faults, records)
    and flags_every_use(faults, records)
}

pub spec fn flags_every_lot(faults: [Fault], records: Records) -> Bool {
  every id: LotId, _ in records.lots {
    every breach: Breach {
      if lot_breaks(records, id, breach) { flags_lot(faults, id, breach) }
    }
  }
}

pub spec fn flags_every_step(faults: [Fault], records: Records) -> Bool {
  every id: StepId, step in records.steps {
    every breach: Breach {
      if step_breaks(records, step, breach) { flags_step(faults, records, id, breach) }
    }
  }
}

pub spec fn flags_every_draw(faults: [Fault], records: Records) -> Bool {
  every step in records.steps {
    every draw in step.draws {
      every breach: Breach {
        if draw_breaks(records, draw, breach) { flags_draw(faults, records, draw, breach) }
      }
    }
  }
}

pub spec fn flags_every_use(faults: [Fault], records: Records) -> Bool {
  every id: StepId, step in records.steps {
    every used in step.equipment {
      every breach: Breach {
        if use_breaks(records, step, used, breach) { flags_step(faults, records, id, breach) }
      }
    }
  }
}

// Whether the records bear this fault out. A circular one is taken on trust, since the library's
// search for cycles makes no claims.
pub spec fn is_founded(records: Records, fault: Fault) -> Bool {
  occasion = fault.occasion
    else return fault.breach is :circular or lot_breaks(records, fault.lot, fault.breach)
  step = records.steps.get(Int(occasion.step)) else return false
  fault.lot == step.lot and is_breached(records, step, occasion.at, fault.breach)
}

// `at` only picks out one of the step's draws.
pub spec fn is_breached(records: Records, step: Step, at: Moment, breach: Breach) -> Bool {
  step_breaks(records, step, breach)
    or (any used in step.equipment { use_breaks(records, step, used, breach) })
    or any draw in step.draws { draw.at == at and draw_breaks(records, draw, breach) }
}
