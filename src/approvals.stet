// What was decided about a lot, in the rows of approvals.csv.
import ./history { Entry, History, end_of_time, is_good }

pub type Status = approved | quarantined | rejected

// An approval with a new expiry is a retest.
pub data Decision { status: Status, at: Moment, new_expires_at: Moment? = none }
  where if new_expires_at is some(expiry) { status is :approved and at < expiry } else { true }

// Whether a lot had been approved by that moment, and not quarantined or rejected then or since.
pub spec fn is_approved(decisions: [Decision], moment: Moment) -> Bool {
  any approval in decisions {
    approval.status is :approved and approval.at <= moment and every other in decisions {
      other.status is :approved or not approval.at <= other.at <= moment
    }
  }
}

pub proof fn later_decisions_excuse_nothing(
  decisions: [Decision],
  later: [Decision],
  moment: Moment,
) {
  require every decision in later { decision.at > moment }
  claim is_approved(decisions + later, moment) == is_approved(decisions, moment)
}

// Whether a lot has been rejected, and not approved afterward.
pub spec fn stands_rejected(decisions: [Decision]) -> Bool {
  any rejection in decisions {
    rejection.status is :rejected
      and every other in decisions { other.status is not :approved or other.at <= rejection.at }
  }
}

// The time of the latest rejection, if the lot stands rejected.
pub fn standing_rejection(decisions: [Decision]) -> Moment? {
  claim (result is not none) == stands_rejected(decisions)
  claim if result is some(at) {
    decisions.has(Decision { status: :rejected, at })
      and every other in decisions { other.status is :quarantined or other.at <= at }
  }

  rejections = decisions.filter(decision => decision.status is :rejected)
  latest = try rejections.map(rejection => rejection.at).max()
  is_lifted = decisions.any(decision => decision.status is :approved and decision.at > latest)
  if is_lifted { none } else { latest }
}

pub fn approval_history(decisions: [Decision]) -> History {
  claim every moment: Moment {
    if moment < end_of_time {
      is_good(result.entries, moment) == is_approved(decisions, moment)
    }
  }

  History.of(decisions.map(decision => match decision.status {
    :approved => Entry.open_ended(decision.at)
    :quarantined | :rejected => Entry.withdrawal(decision.at)
  }))
}
