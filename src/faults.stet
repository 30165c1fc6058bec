// What a review can find.
import ./records { LotId, StepId }

pub type Breach =
  | not_received
  | expired_material
  | not_approved
  | overdrawn
  | not_calibrated
  | not_cleaned
  | cleaning_expired
  | no_rule
  | unsigned
  | not_verified
  | self_verified
  | verified_late
  | not_qualified
  | no_equipment
  | draw_outside_step
  | not_ready
  | no_steps
  | no_ingredients
  | circular
  | no_recipe
  | wrong_amount
  | wrong_yield
  | wrong_ingredient
  | batch_rejected

// The name that the report gives it.
pub fn Breach.code(self) -> Text { @name.replace("_", "-") }

pub data Occasion { step: StepId, at: Moment }

// A fault belongs to the lot that was being made. It has no occasion if it's in the lot as a whole.
pub data Fault { breach: Breach, lot: LotId, occasion: Occasion?, detail: Text }
