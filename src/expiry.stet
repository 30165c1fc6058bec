// When a lot expires, which its retests can change.
import ./approvals { Decision }
import ./history { Entry, History, is_good }

// A lot's expiry over time.
pub type Expiry { until_retested: Moment, retests: History }

// `original` is the expiry in lots.csv, and `counted` are those of the lot's `decisions` that
// count. An early retest can shorten an expiry, but not extend it. So every retest is looked at for
// a sooner expiry, while only one that counts can replace that with its own.
pub fn Expiry.of(decisions: [Decision], counted: [Decision], original: Moment) -> Expiry {
  claim every moment: Moment {
    (result.as_of(moment) <= moment) == has_expired(decisions, counted, original, moment)
  }

  Expiry { until_retested: soonest_expiry(decisions, original), retests: retest_history(counted) }
}

// The expiry that the lot had at that moment, so a later retest doesn't excuse a draw.
pub fn Expiry.as_of(self, moment: Moment) -> Moment {
  @retests.latest_by(moment)?.until else @until_retested
}

// The expiry that a lot goes by until a retest that counts takes over. Its retests needn't be
// sorted out by date, since none runs out before it was done.
fn soonest_expiry(decisions: [Decision], original: Moment) -> Moment {
  claim every moment: Moment {
    (result <= moment)
      == (original <= moment or any retest in decisions { ran_out(retest, moment) })
  }

  soonest = decisions.filter_map(decision => decision.new_expires_at).min() else return original
  min(original, soonest)
}

// Each retest's entry lasts until its new expiry.
fn retest_history(decisions: [Decision]) -> History {
  claim every moment: Moment {
    is_retested(decisions, moment) == any entry in result.entries { entry.at <= moment }
  }

  claim every moment: Moment {
    if is_retested(decisions, moment) {
      latest_retest_ran_out(decisions, moment) == not is_good(result.entries, moment)
    }
  }

  History.of(decisions.filter_map(decision => {
    Entry { at: decision.at, until: try decision.new_expires_at }
  }))
}

// Whether a lot had expired by that moment. `counted` are those of its `decisions` that count, and
// the latest retest among them so far decides. Until there is one, the lot expires at `original`,
// which is from lots.csv, or sooner if an early retest says so.
pub spec fn has_expired(
  decisions: [Decision],
  counted: [Decision],
  original: Moment,
  moment: Moment,
) -> Bool {
  if is_retested(counted, moment) {
    latest_retest_ran_out(counted, moment)
  } else {
    original <= moment
      or any early in decisions { is_retest_by(early, moment) and ran_out(early, moment) }
  }
}

spec fn is_retested(decisions: [Decision], moment: Moment) -> Bool {
  any decision in decisions { is_retest_by(decision, moment) }
}

// In a tie, it's enough that any of them ran out.
spec fn latest_retest_ran_out(decisions: [Decision], moment: Moment) -> Bool {
  any retest in decisions {
    ran_out(retest, moment) and every other in decisions {
      if is_retest_by(other, moment) { other.at <= retest.at }
    }
  }
}

pub spec fn is_retest_by(decision: Decision, moment: Moment) -> Bool {
  decision.new_expires_at is not none and decision.at <= moment
}

spec fn ran_out(decision: Decision, moment: Moment) -> Bool {
  decision.new_expires_at is some(expiry) and expiry <= moment
}

pub proof fn later_retests_change_nothing(
  decisions: [Decision],
  counted: [Decision],
  later: [Decision],
  later_counted: [Decision],
  original: Moment,
  moment: Moment,
) {
  require every decision in later + later_counted { decision.at > moment }
  claim has_expired(decisions + later, counted + later_counted, original, moment)
    == has_expired(decisions, counted, original, moment)
}
