// What retests can't change.
import ./approvals { Decision }
import ./breaches {
  counted_decisions, draw_breaks, lot_breaks, material_into, recipe_of, step_breaks, use_breaks,
}
import ./faults { Breach }
import ./records { Draw, EquipmentId, Lot, LotId, Records }

// A lot with no retest of its own goes by lots.csv, whatever was retested that went into it.
pub proof fn lots_csv_decides_without_a_retest(records: Records, draw: Draw) {
  require Int(draw.lot) < records.lots.size
  require every decision in records.lots[draw.lot].decisions { decision.new_expires_at is none }

  claim draw_breaks(records, draw, :expired_material)
    == (draw.at >= records.lots[draw.lot].expires_at)
}

// Whether the two are the same but for this lot's rows in approvals.csv.
spec fn differ_in_decisions(records: Records, revised: Records, retested: LotId) -> Bool {
  identical(revised, Records { ..records, lots: revised.lots })
    and revised.lots.size == records.lots.size
    and every n, lot in records.lots {
      decisions = revised.lots[n].decisions
      identical(revised.lots[n], Lot { ..lot, decisions })
        and (n == Int(retested) or decisions == lot.decisions)
    }
}

// Whether the two are the same but for new_expires_at, in any of this lot's approvals.
spec fn differ_in_new_expiries(records: Records, revised: Records, retested: LotId) -> Bool {
  differ_in_decisions(records, revised, retested) and every n, lot in records.lots {
    rows_match_but_for_expiries(revised.lots[n].decisions, lot.decisions)
  }
}

// Whether, row for row, these have the statuses and the times of those.
spec fn rows_match_but_for_expiries(these: [Decision], those: [Decision]) -> Bool {
  these.size == those.size and every n, decision in these {
    decision.status == those[n].status and decision.at == those[n].at
  }
}

pub proof fn new_expiries_change_no_other_fault(
  records: Records,
  revised: Records,
  retested: LotId,
) {
  require differ_in_new_expiries(records, revised, retested)

  claim every draw: Draw, breach: Breach {
    (breach is :expired_material and draw.lot == retested)
      or draw_breaks(revised, draw, breach) == draw_breaks(records, draw, breach)
  } by {
    new_expiries_keep_what_counts(records, revised, retested, draw.lot)
  }

  claim every id: LotId, breach: Breach {
    lot_breaks(revised, id, breach) == lot_breaks(records, id, breach)
  } by {
    lot_keeps_its_faults(records, revised, retested, id)
  }

  claim have_same_step_faults(records, revised)
}

// `revised` has one more row for this lot, anywhere among the others: a retest that doesn't count.
pub proof fn early_retest_only_adds_expired_material(
  records: Records,
  revised: Records,
  retested: LotId,
  early: Decision,
  position: Size,
) {
  require differ_in_decisions(records, revised, retested), Int(retested) < records.lots.size

  spec decisions = records.lots[retested].decisions

  require position <= decisions.size
  require revised.lots[retested].decisions
    == decisions[..position] + [early] + decisions[position..]
  require not counted_decisions(revised, retested).has(early)

  claim every draw: Draw, breach: Breach {
    if breach is :expired_material and draw.lot == retested {
      if draw_breaks(records, draw, breach) { draw_breaks(revised, draw, breach) }
    } else {
      draw_breaks(revised, draw, breach) == draw_breaks(records, draw, breach)
    }
  }

  claim every id: LotId, breach: Breach {
    lot_breaks(revised, id, breach) == lot_breaks(records, id, breach)
  } by {
    lot_keeps_its_faults(records, revised, retested, id)
  }

  claim have_same_step_faults(records, revised)

  prove every id: LotId {
    counted_decisions(revised, id) == counted_decisions(records, id)
  }
}

spec fn have_same_step_faults(records: Records, revised: Records) -> Bool {
  every step in records.steps {
    (every breach: Breach {
      step_breaks(revised, step, breach) == step_breaks(records, step, breach)
    })
      and every used: EquipmentId, breach: Breach {
        use_breaks(revised, step, used, breach) == use_breaks(records, step, used, breach)
      }
  }
}

proof fn lot_keeps_its_faults(records: Records, revised: Records, retested: LotId, id: LotId) {
  require differ_in_decisions(records, revised, retested),
    agree_on_what_counts(records, revised, id)
  claim every breach: Breach {
    lot_breaks(revised, id, breach) == lot_breaks(records, id, breach)
  }

  prove every material: Text {
    material_into(revised, id, material) == material_into(records, id, material)
  }
}

proof fn new_expiries_keep_what_counts(
  records: Records,
  revised: Records,
  retested: LotId,
  id: LotId,
) {
  require differ_in_new_expiries(records, revised, retested)
  claim agree_on_what_counts(records, revised, id)
}

// Whether the lot's decisions that count are the same in both, but for any new expiries.
spec fn agree_on_what_counts(records: Records, revised: Records, id: LotId) -> Bool {
  statuses_and_times_are_in(counted_decisions(revised, id), counted_decisions(records, id))
    and statuses_and_times_are_in(counted_decisions(records, id), counted_decisions(revised, id))
}

// Whether each of these has the status and the time of one of those.
spec fn statuses_and_times_are_in(these: [Decision], those: [Decision]) -> Bool {
  every decision in these {
    any other in those { other.status == decision.status and other.at == decision.at }
  }
}
