// What was decided about a lot, in the rows of approvals.csv.
import ./history { Entry, History, is_good }

pub type Status = approved | quarantined | rejected

// An approval with a new expiry is a retest.
pub data Decision { status: Status, at: Moment, new_expires_at: Moment? = none }
  where if new_expires_at is some(expiry) { status is :approved and at < expiry } else { true }

// Whether a lot had been approved by that moment, and not quarantined or rejected then or since.
pub spec fn is_approved(decisions: [Decision], moment: Moment) -> Bool {
  any approval in decisions {
    approval.status is :approved and approval.at <= moment and every other in decisions {
      other.status is :approved or not approval.at <= other.at <= moment
    }
  }
}

pub proof fn later_decisions_excuse_nothing(
  decisions: [Decision],
  later: [Decision],
  moment: Moment,
) {
  require every decision in later { decision.at > moment }
  claim is_approved(decisions + later, moment) == is_approved(decisions, moment)
}

// Whether a lot has been rejected, and not approved afterward.
pub spec fn stands_rejected(decisions: [Decision]) -> Bool {
  any rejection in decisions {
    rejection.status is :rejected
      and every other in decisions { other.status is not :approved or other.at <= rejection.at }
  }
}

// The time of the latest rejection, if the lot stands rejected.
pub fn standing_rejection(decisions: [Decision]) -> Moment? {
  claim (result is not none) == stands_rejected(decisions)
  claim if result is some(at) {
    decisions.has(Decision { status: :rejected, at })
      and every other in decisions { other.status is :quarantined or other.at <= at }
  }

  rejections = decisions.filter(decision => decision.status is :rejected)
  latest = try rejections.map(rejection => rejection.at).max()
  is_lifted = decisions.any(decision => decision.status is :approved and decision.at > latest)
  if is_lifted { none } else { latest }
}

pub fn approval_history(decisions: [Decision]) -> History {
  // No span includes the very last moment that there is, so nothing asks about that one.
  claim every moment: Moment {
    if moment < moment + 1us {
      is_good(result.entries, moment) == is_approved(decisions, moment)
    }
  }

  History.of(decisions.map(decision => match decision.status {
    :approved => Entry.open_ended(decision.at)
    :quarantined | :rejected => Entry.withdrawal(decision.at)
  }))
}

// Whether a lot had expired by that moment. `counted` are those of its `decisions` that count, and
// the latest retest among them so far decides. Until there is one, the lot expires at `original`,
// which is from lots.csv, or sooner if an early retest says so.
pub spec fn has_expired(
  decisions: [Decision],
  counted: [Decision],
  original: Moment,
  moment: Moment,
) -> Bool {
  if is_retested(counted, moment) {
    latest_retest_ran_out(counted, moment)
  } else {
    original <= moment
      or any early in decisions { is_retest_by(early, moment) and ran_out(early, moment) }
  }
}

spec fn is_retested(decisions: [Decision], moment: Moment) -> Bool {
  any decision in decisions { is_retest_by(decision, moment) }
}

// In a tie, it's enough that any of them ran out.
spec fn latest_retest_ran_out(decisions: [Decision], moment: Moment) -> Bool {
  any retest in decisions {
    ran_out(retest, moment) and every other in decisions {
      if is_retest_by(other, moment) { other.at <= retest.at }
    }
  }
}

pub spec fn is_retest_by(decision: Decision, moment: Moment) -> Bool {
  decision.new_expires_at is not none and decision.at <= moment
}

spec fn ran_out(decision: Decision, moment: Moment) -> Bool {
  decision.new_expires_at is some(expiry) and expiry <= moment
}

pub proof fn later_retests_change_nothing(
  decisions: [Decision],
  counted: [Decision],
  later: [Decision],
  later_counted: [Decision],
  original: Moment,
  moment: Moment,
) {
  require every decision in later + later_counted { decision.at > moment }
  claim has_expired(decisions + later, counted + later_counted, original, moment)
    == has_expired(decisions, counted, original, moment)
}

// The expiry that a lot goes by until a retest that counts takes over. Its retests needn't be
// sorted out by date, since none runs out before it was done.
pub fn soonest_expiry(decisions: [Decision], original: Moment) -> Moment {
  claim every moment: Moment {
    (result <= moment)
      == (original <= moment or any retest in decisions { ran_out(retest, moment) })
  }

  soonest = decisions.filter_map(decision => decision.new_expires_at).min() else return original
  min(original, soonest)
}

// Each retest's entry lasts until its new expiry.
pub fn retest_history(decisions: [Decision]) -> History {
  claim every moment: Moment {
    is_retested(decisions, moment) == any entry in result.entries { entry.at <= moment }
  }

  claim every moment: Moment {
    if is_retested(decisions, moment) {
      latest_retest_ran_out(decisions, moment) == not is_good(result.entries, moment)
    }
  }

  History.of(decisions.filter_map(decision => {
    Entry { at: decision.at, until: try decision.new_expires_at }
  }))
}
