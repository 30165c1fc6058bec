// What a review can find.
import ./records { LotId, StepId }

pub type Breach =
  | not_received
  | expired_material
  | not_approved
  | overdrawn
  | not_calibrated
  | not_cleaned
  | cleaning_expired
  | no_rule
  | unsigned
  | not_verified
  | self_verified
  | verified_late
  | not_qualified

// The name that the report gives it.
pub fn Breach.code(self) -> Text { @name.replace("_", "-") }

// A fault belongs to the lot that was being made.
pub data Fault { breach: Breach, lot: LotId, step: StepId, at: Moment, detail: Text }
