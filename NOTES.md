# Notes

## Open questions about the spec
- **Should bad news reach back?** The spec tests each step "as things stood then". So a lot that is
  rejected after it was drawn, or an instrument that fails its next calibration, puts no fault on
  the earlier step. A site will want to look into those batches, and this checker doesn't name them.
- **What are the site's rules?** The spec doesn't list them. The checker reads, for each operation
  and from a given time, whether it needs a second signature and how long a cleaning stays good.

## Rules that must always hold
1. A later approval, calibration or qualification never excuses an earlier use.
2. Nothing that had expired or been withdrawn when it was used goes unreported.
3. Nobody verifies their own step, and a step that needs a second signature doesn't pass without one.
4. A draw is flagged as soon as the total drawn from its lot exceeds what was received, and no sooner.
5. Each fault is listed with all the finished batches that inherit it, and with no others.
6. A batch never passes because a record is missing or can't be read.
