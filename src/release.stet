// What a reviewer signs for when they release a batch on the strength of a report.
import ./approvals { Decision, is_approved }
import ./breaches {
  counted_decisions, draw_breaks, draws_from, draws_into, flags_every_lot, flags_everything,
  is_during, is_founded, is_qualified, is_soiled, is_too_late, lot_breaks, material_into,
  needs_verifier, recipe_of, recipes_of, step_breaks, total_into, use_breaks,
}
import ./expiry { is_retest_by }
import ./faults { Fault }
import ./history { is_good }
import ./lineage { inherits_from, is_part_of }
import ./recipes { Recipe }
import ./records { Draw, EquipmentId, LotId, Records, Step, StepId }
import ./report { Report, is_reviewed, judges_batches, lists_faults, write_report }
import ./review { find_faults }
import ./stock { drawn_by }

// Reports on the `chosen` batches, or on all of them if there are none.
pub fn review_batches(records: Records, chosen: Set<LotId>) -> Report {
  proved require records.is_linked()
  claim result.shows_verdicts(records)

  // No fault is lost between the review and the report, even one that `is_fit` doesn't look at.
  claim lists_faults(result.listings, records, find_faults(records), chosen)
  claim judges_batches(result.verdicts, result.listings, records, chosen)

  // "No faults" is never said of a batch that has anything unfit in it.
  claim every verdict in result.verdicts {
    if verdict.fault_numbers.size == 0 { is_fit(records, verdict.batch) }
  }

  // A batch is only held for a listed fault that the records bear out, in something that's in it.
  claim every verdict in result.verdicts {
    every number in verdict.fault_numbers {
      result.listings.get(number - 1) is some(listing)
        and is_founded(records, listing.fault)
        and is_part_of(records.steps, listing.fault.lot, verdict.batch)
    }
  }

  faults = find_faults(records)
  spec found = faults
  report = write_report(records, faults, chosen)
  prove every verdict in report.verdicts {
    if verdict.fault_numbers.size == 0 { is_fit(records, verdict.batch) }
  } by {
    // Any fault in what went into the batch would have been listed, and numbered in its verdict.
    prove every fault in found { not inherits_from(records, verdict.batch, fault.lot) }
    batch_without_faults_is_fit(records, found, verdict.batch)
  }

  report
}

// Whether all was in order in the making of this batch, and of everything that went into it. This
// says what mustn't reach a patient, and doesn't go by the kinds of fault that the review knows.
pub spec fn is_fit(records: Records, batch: LotId) -> Bool {
  (every step in records.steps {
    if is_part_of(records.steps, step.lot, batch) { is_fit_step(records, step) }
  })
    and every id: LotId, _ in records.lots {
      if is_part_of(records.steps, id, batch) { is_fit_lot(records, id) }
    }
    and every id: LotId, lot in records.lots {
      if is_part_of(records.steps, id, batch)
          and lot.kind is not :raw(_)
          and records.recipes is not none {
        follows_its_recipe(records, id)
      }
    }
}

spec fn is_fit_lot(records: Records, id: LotId) -> Bool {
  lot = records.lots.get(Int(id)) else return false
  (lot.kind is :raw(_)
      or any step in records.steps { step.lot == id and step.draws.any(draw => draw.amount >= 1) })
    and every rejection in lot.decisions {
      if lot.kind is :finished and rejection.status is :rejected {
        any approval in lot.decisions {
          approves_what_was_there(records, id, approval) and approval.at > rejection.at
        }
      }
    }
}

// Whether the lot was made as the latest recipe for its material said when it was started.
spec fn follows_its_recipe(records: Records, id: LotId) -> Bool {
  lot = records.lots.get(Int(id)) else return false
  total = total_into(records, id)
  total > 0 and any recipe in recipes_of(records, id) {
    is_latest_in_time(records, id, recipe)
      and recipe.yield_limits.allows(lot.amount, total)
      and (every ingredient, limits in recipe.ingredients {
        limits.allows(material_into(records, id, ingredient), total)
      })
      and every step in records.steps {
        step.lot != id or every draw in step.draws {
          records.lots.get(Int(draw.lot)) is some(source)
            and recipe.ingredients.has(source.material)
        }
      }
  }
}

// Whether this recipe had taken effect when the lot was started, and no newer one had.
spec fn is_latest_in_time(records: Records, id: LotId, recipe: Recipe) -> Bool {
  not is_too_late(records, id, recipe) and every other in recipes_of(records, id) {
    other.effective_from <= recipe.effective_from or is_too_late(records, id, other)
  }
}

spec fn is_fit_step(records: Records, step: Step) -> Bool {
  is_well_signed(records, step)
    and (every draw in step.draws { is_fit_draw(records, draw) })
    and every used in step.equipment { is_fit_equipment(records, step, used) }
}

spec fn is_fit_draw(records: Records, draw: Draw) -> Bool {
  source = records.lots.get(Int(draw.lot)) else return false
  is_in_date(records, draw)
    and is_approved(source.decisions, draw.at)
    and (any approval in source.decisions {
      approves_what_was_there(records, draw.lot, approval) and approval.at <= draw.at
    })
    and drawn_by(draws_from(records, draw.lot), draw.at) <= source.amount
}

// Whether the draw was within the expiry from lots.csv or from a retest, and any retest that had
// run out by then had been replaced, however old it was. Only a retest that had been done by then,
// on the lot as it was drawn, is any help.
spec fn is_in_date(records: Records, draw: Draw) -> Bool {
  source = records.lots.get(Int(draw.lot)) else return false
  (draw.at < source.expires_at
      or any retest in source.decisions { keeps_in_date(records, retest, draw) })
    and every lapsed in source.decisions {
      if lapsed.new_expires_at is some(expiry) and expiry <= draw.at {
        any retest in source.decisions {
          keeps_in_date(records, retest, draw) and retest.at > lapsed.at
        }
      }
    }
}

spec fn keeps_in_date(records: Records, retest: Decision, draw: Draw) -> Bool {
  approves_what_was_there(records, draw.lot, retest)
    and retest.new_expires_at is some(expiry)
    and retest.at <= draw.at < expiry
}

// Nobody can have tested a lot that hadn't arrived, or that wasn't yet what it would become.
spec fn approves_what_was_there(records: Records, id: LotId, decision: Decision) -> Bool {
  lot = records.lots.get(Int(id)) else return false
  decision.status is :approved and match lot.kind {
    :raw(received_at) => decision.at >= received_at
    else => not any step in records.steps { step.lot == id and decision.at < step.ended_at }
  }
}

spec fn is_fit_equipment(records: Records, step: Step, used: EquipmentId) -> Bool {
  equipment = records.equipment.get(Int(used)) else return false
  (if equipment.needs_calibration {
    every moment: Moment {
      if is_during(step, moment) { is_good(equipment.calibrations, moment) }
    }
  })
    and if equipment.needs_cleaning {
      any cleaned_at in equipment.cleanings {
        cleaned_at <= step.started_at
          and (records.rule_for(step) is some(rule)
            and step.started_at - cleaned_at <= rule.clean_hold)
          and not is_soiled(records, step, used, cleaned_at)
      }
    }
}

spec fn is_well_signed(records: Records, step: Step) -> Bool {
  performer = step.performed_by else return false
  (every moment: Moment {
    if is_during(step, moment) { is_qualified(records, performer, step, moment) }
  })
    and match step.verified_by {
      none => not needs_verifier(records, step)
      some(verifier) => verifier.key != performer.key
        and step.verified_at is some(at)
        and at >= step.ended_at
        and is_qualified(records, verifier, step, at)
    }
}

proof fn batch_without_faults_is_fit(records: Records, faults: [Fault], batch: LotId) {
  require records.is_linked(), flags_everything(faults, records)
  require every fault in faults { not is_part_of(records.steps, fault.lot, batch) }
  claim is_fit(records, batch)

  prove every id: StepId, step in records.steps {
    if is_part_of(records.steps, step.lot, batch) { is_fit_step(records, step) }
  } by {
    step_without_faults_is_fit(records, faults, id)
  }

  prove every id: LotId, _ in records.lots {
    if is_part_of(records.steps, id, batch) { is_fit_lot(records, id) }
  } by {
    lot_without_faults_is_fit(records, faults, id)
  }

  prove every id: LotId, lot in records.lots {
    if is_part_of(records.steps, id, batch)
        and lot.kind is not :raw(_)
        and records.recipes is not none {
      follows_its_recipe(records, id)
    }
  } by {
    lot_without_faults_follows_its_recipe(records, faults, id)
  }
}

proof fn lot_without_faults_is_fit(records: Records, faults: [Fault], id: LotId) {
  require flags_every_lot(faults, records), Int(id) < records.lots.size
  require every fault in faults { fault.lot != id }
  claim is_fit_lot(records, id)
}

proof fn lot_without_faults_follows_its_recipe(records: Records, faults: [Fault], id: LotId) {
  require records.is_linked(), flags_everything(faults, records), Int(id) < records.lots.size
  require every fault in faults { fault.lot != id }
  require records.lots[id].kind is not :raw(_), records.recipes is not none
  claim follows_its_recipe(records, id)

  prove not lot_breaks(records, id, :no_steps) and not lot_breaks(records, id, :no_ingredients)
  prove any draw in draws_into(records, id) { draw.amount >= 1 }
  prove total_into(records, id) > 0
  prove not lot_breaks(records, id, :no_recipe)
  prove not lot_breaks(records, id, :wrong_amount)
  prove not lot_breaks(records, id, :wrong_yield)
  prove every step in records.steps {
    step.lot != id or every draw in step.draws { not draw_breaks(records, draw, :wrong_ingredient) }
  }

  prove recipe_of(records, id) is some(recipe) and is_latest_in_time(records, id, recipe)
}

proof fn step_without_faults_is_fit(records: Records, faults: [Fault], id: StepId) {
  require records.is_linked(), flags_everything(faults, records), Int(id) < records.steps.size
  require every fault in faults { fault.lot != records.steps[id].lot }
  claim is_fit_step(records, records.steps[id])

  step = records.steps[id]

  // The prover can do without some of these. They show which faults keep which part of `is_fit`.
  prove not step_breaks(records, step, :no_rule)
  prove is_well_signed(records, step)
  prove every draw in step.draws { is_fit_draw(records, draw) } by {
    unexpired_draw_is_in_date(records, draw)
    prove not draw_breaks(records, draw, :not_approved)
    prove not draw_breaks(records, draw, :overdrawn)
  }

  prove every used in step.equipment { is_fit_equipment(records, step, used) } by {
    prove not use_breaks(records, step, used, :not_cleaned)
    prove not use_breaks(records, step, used, :cleaning_expired)
  }
}

proof fn unexpired_draw_is_in_date(records: Records, draw: Draw) {
  require Int(draw.lot) < records.lots.size, not draw_breaks(records, draw, :expired_material)
  claim is_in_date(records, draw)

  // If there has been a retest, the latest one keeps the draw in date.
  retests = counted_decisions(records, draw.lot).filter(decision => is_retest_by(decision, draw.at))
  if retests.max_by(retest => retest.at) is some(latest) {
    prove keeps_in_date(records, latest, draw)
  }
}
