// Decides whether a step has a sound second signature.
import ./records { Step }

pub type Flaw = missing | own_work | undated | before_the_end

// A second signature that wasn't needed still has to be sound if any part of it is there.
pub fn second_signature_flaw(step: Step, is_needed: Bool) -> Flaw? {
  // Nobody verifies their own step.
  claim if step.performed_by is some(performer) and step.verified_by is some(verifier) {
    (result == :own_work) == (performer.key == verifier.key)
  }

  // A step that needs a second signature doesn't pass without one, given once the work was done.
  claim if is_needed and result is none {
    step.verified_by is not none and step.verified_at is some(at) and at >= step.ended_at
  }

  // A sound signature passes.
  claim if step.verified_by is not none and step.verified_at is some(at) and at >= step.ended_at {
    result is none or result == :own_work
  }

  verifier = step.verified_by else {
    return if is_needed or step.verified_at is not none { :missing } else { none }
  }

  if step.performed_by is some(performer) and performer.key == verifier.key { return :own_work }
  signed_at = step.verified_at else return :undated
  if signed_at < step.ended_at { :before_the_end } else { none }
}
