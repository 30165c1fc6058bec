// Tests each step against the rules, as things stood when it was done. Each of the checks that
// `find_faults` calls has a part of its own.
part review/lots, review/steps, review/sources, review/equipment, review/recipes

import ./approvals { Decision, approval_history, standing_rejection }
import ./breaches {
  draws_into, material_into, of_material, recipe_of, total_into, counted_decisions, draw_breaks,
  draws_from, flags_draw, flags_every_draw, flags_every_lot, flags_every_step, flags_every_use,
  flags_everything, flags_lot, flags_step, is_breached, is_founded, is_qualified, is_soiled,
  lot_breaks, needs_verifier, step_breaks, use_breaks,
}
import ./cleaning { Cleanings, Use, UseLog }
import ./expiry { Expiry }
import ./faults { Breach, Fault, Occasion, in_order }
import ./history { History, Lapse, is_good }
import ./lineage { circular_lots }
import ./people { Person }
import ./percent { Limits, Percent }
import ./recipes { Recipe }
import ./records { Draw, EquipmentId, LotId, Records, Skill, Step, StepId }
import ./signatures { second_signature_flaw }
import ./span { Span, stamp }
import ./stock

type Review { records: read Records, qualifications: Map<Skill, History>, faults: List<Fault> = [] }
  claim @records.is_linked()
  claim every fault in @faults { is_founded(@records, fault) }
  claim every skill: Skill, moment: Moment {
    (@qualifications.get(skill) is some(history) and is_good(history.entries, moment))
      == (@records.qualifications.get(skill) is some(entries) and is_good(entries, moment))
  }
  claim every method {
    identical(@records, old @records)
      and identical(@qualifications, old @qualifications)
      and every fault in old @faults { @faults.has(fault) }
  }

// Whether each of these draws has been flagged for each of these reasons that applies to it.
spec fn Review.covers_draws(self, draws: [Draw], breaches: [Breach]) -> Bool {
  every draw in draws {
    every breach in breaches {
      if draw_breaks(@records, draw, breach) { flags_draw(@faults, @records, draw, breach) }
    }
  }
}

// The same for these steps' uses of one piece of equipment.
spec fn Review.covers_uses(self, used: EquipmentId, steps: [StepId], breaches: [Breach]) -> Bool {
  every id in steps {
    every breach in breaches {
      if @records.steps.get(Int(id)) is some(step) and use_breaks(@records, step, used, breach) {
        flags_step(@faults, @records, id, breach)
      }
    }
  }
}

// The same for one step's own record.
spec fn Review.covers_step(self, id: StepId, breaches: [Breach]) -> Bool {
  every breach in breaches {
    if @records.steps.get(Int(id)) is some(step) and step_breaks(@records, step, breach) {
      flags_step(@faults, @records, id, breach)
    }
  }
}

// The same for one lot as a whole.
spec fn Review.covers_lot(self, id: LotId, breaches: [Breach]) -> Bool {
  every breach in breaches {
    if lot_breaks(@records, id, breach) { flags_lot(@faults, id, breach) }
  }
}

// Returns the faults in whole lots, and then the others in the order in which they happened.
pub fn find_faults(records: Records) -> List<Fault> {
  proved require records.is_linked()

  // No breach goes unreported, and none is made up.
  claim flags_everything(result, records)
  claim every fault in result { is_founded(records, fault) }

  qualifications =
    Map.of_pairs(records.qualifications.map((skill, entries) => (skill, History.of(entries))))
  var review = Review { records, qualifications }
  review.check_lots()
  review.check_steps()
  review.check_sources()
  review.check_equipment()
  review.check_recipes()
  prove every id: EquipmentId, piece in records.equipment {
    review.covers_uses(id, piece.used_by, Breach.all)
  }

  prove flags_every_lot(review.faults, records)
  prove flags_every_step(review.faults, records)
  prove flags_every_draw(review.faults, records)
  prove flags_every_use(review.faults, records)
  in_order(records, review.faults)
}

fn Review.flag(edit self, breach: Breach, step: StepId, at: Moment, take detail: Text) {
  proved require Int(step) < @records.steps.size
    and is_breached(@records, @records.steps[step], at, breach)
  claim flags_step(@faults, @records, step, breach)
  claim every draw: Draw {
    if draw.step == step and draw.at == at { flags_draw(@faults, @records, draw, breach) }
  }

  @faults.push(Fault {
    breach,
    lot: @records.steps[step].lot,
    occasion: Occasion { step, at },
    detail,
  })
}

fn Review.flag_draw(edit self, breach: Breach, draw: Draw, take detail: Text) {
  proved require @records.has_draw(draw) and draw_breaks(@records, draw, breach)
  claim flags_draw(@faults, @records, draw, breach)

  @flag(breach, draw.step, draw.at, detail)
}

fn Review.flag_lot(edit self, breach: Breach, lot: LotId, take detail: Text, subject: Str = "") {
  proved require breach is :circular or lot_breaks(@records, lot, breach)
  claim flags_lot(@faults, lot, breach)

  @faults.push(Fault { breach, lot, occasion: none, detail, subject })
}
