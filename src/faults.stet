// What a review can find, and the order in which it's listed.
import ./records { LotId, Records, StepId }

// Faults in one lot as a whole, or in one step at one time, are listed in the order of these cases.
// So moving a case changes the report.
pub type Breach =
  | not_received
  | expired_material
  | not_approved
  | overdrawn
  | not_calibrated
  | not_cleaned
  | cleaning_expired
  | no_rule
  | unsigned
  | not_verified
  | self_verified
  | verified_late
  | not_qualified
  | no_equipment
  | draw_outside_step
  | not_ready
  | no_steps
  | no_ingredients
  | circular
  | no_recipe
  | wrong_amount
  | wrong_yield
  | wrong_ingredient
  | batch_rejected

// The name that the report gives it.
pub fn Breach.code(self) -> Text { @name.replace("_", "-") }

pub data Occasion { step: StepId, at: Moment }

// A fault belongs to the lot that was being made. It has no occasion if it's in the lot as a whole.
pub data Fault {
  breach: Breach,
  lot: LotId,
  occasion: Occasion?,
  detail: Text,
  // The name to list it by, such as an ingredient's, where a lot may have several of its kind. The
  // details wouldn't do for that, since "starch 1500 is" comes before "starch is".
  subject: Text = "",
}

// Faults in whole lots come first, by the lot's name, and then the others by time and step.
pub fn in_order(records: Records, take faults: List<Fault>) -> List<Fault> {
  claim every fault in old faults { result.has(fault) }
  claim every fault in result { (old faults).has(fault) }

  faults.sort_by(fault => {
    when = match fault.occasion {
      none => (Int.min_value(), records.lots[fault.lot].name[..])
      some(occasion) => (occasion.at.micros(), records.steps[occasion.step].name[..])
    }

    (when, Int(fault.breach), fault.subject[..], fault.detail[..])
  })

  faults
}
