// What recipes can't change. Each of these compares two sets of records that differ only in them.
import ./breaches {
  draw_breaks, draws_into, flags_everything, is_founded, is_too_late, lot_breaks, recipes_of,
}
import ./faults { Breach, Fault }
import ./lineage { inherits_from }
import ./records { LotId, Records }
import ./review { find_faults }

// The two may have any recipes at all for other materials, or from after the lot was started.
pub proof fn later_recipes_change_nothing(records: Records, revised: Records, id: LotId) {
  require identical(revised, Records { ..records, recipes: revised.recipes })
  require records.recipes is not none, revised.recipes is not none
  require identical(
    recipes_of(revised, id).filter(recipe => not is_too_late(revised, id, recipe)),
    recipes_of(records, id).filter(recipe => not is_too_late(records, id, recipe)),
  )

  claim every breach: Breach {
    lot_breaks(revised, id, breach) == lot_breaks(records, id, breach)
  }

  claim every draw in draws_into(records, id) {
    every breach: Breach {
      draw_breaks(revised, draw, breach) == draw_breaks(records, draw, breach)
    }
  }
}

// `bare` is the same records without their recipes.
pub proof fn recipes_only_add_faults(records: Records, bare: Records) {
  require records.is_linked(),
    bare.is_linked(),
    identical(bare, Records { ..records, recipes: none })

  claim if find_faults(bare) returns before and find_faults(records) returns after {
    every fault in before { is_kept(fault, after) }
  }

  claim every batch: LotId, lot: LotId {
    inherits_from(records, batch, lot) == inherits_from(bare, batch, lot)
  }

  prove every fault: Fault, faults: List<Fault> {
    if is_founded(bare, fault) and flags_everything(faults, records) { is_kept(fault, faults) }
  } by {
    fault_stays_founded(records, bare, fault)
  }
}

// Whether one of `faults` is of the same kind, in the same lot and step. The search for circular
// lots makes no claims, so those are left out.
spec fn is_kept(fault: Fault, faults: [Fault]) -> Bool {
  fault.breach is :circular or any kept in faults {
    kept.breach == fault.breach
      and kept.lot == fault.lot
      and kept.occasion?.step == fault.occasion?.step
  }
}

proof fn fault_stays_founded(records: Records, bare: Records, fault: Fault) {
  require identical(bare, Records { ..records, recipes: none }), is_founded(bare, fault)
  claim is_founded(records, fault)
}
