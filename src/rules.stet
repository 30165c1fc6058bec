// The site's rules for an operation, which change over time.

pub data Rule {
  effective_from: Moment,
  needs_second_signature: Bool,
  needs_equipment: Bool,
  clean_hold: Duration,  // How long after its cleaning equipment may still start a step.
}

// Returns the version of an operation's rule that applies to a step that starts `at`.
pub fn rule_in_force(versions: [Rule], at: Moment) -> Rule? {
  claim (result is none) == versions.all(rule => rule.effective_from > at)
  claim if result is some(chosen) {
    versions.has(chosen)
      and chosen.effective_from <= at
      and not versions.any(rule => chosen.effective_from < rule.effective_from <= at)
  }

  versions.filter(rule => rule.effective_from <= at).max_by(rule => rule.effective_from)
}
