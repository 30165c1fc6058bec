// Which expiry a draw goes by, once its lot has been retested.
import server/scenarios { run_command }
import ../main { both_tablets_pass, held, refused, tablets_held_for, with_site, write_site }
import ../sites { Site }

// The tablets' site, with another expiry in lots.csv for API or for GRAN.
fn Site.api_expiring(take self, at: Str) -> Site {
  @changed(:lots, "09:00:00Z,2028-01-04T00:00:00Z", "09:00:00Z,{at}")
}

fn Site.gran_expiring(take self, at: Str) -> Site {
  @changed(:lots, "800,,2028-01-04T00:00:00Z", "800,,{at}")
}

test "a lot that has expired may be retested, which trace doesn't show" with scenarios {
  site = Site.tablets().api_expiring("2027-01-03T00:00:00Z")
  retested = site.with_retests(["API,approved,2027-01-03T14:00:00Z,2027-07-03T00:00:00Z"])
  with_site(site, () => {
    expect run_command("check site").exit_code == 1
    traced = run_command("trace site TAB-1")
    write_site("site", retested)
    expect run_command("trace site TAB-1") == traced
    expect run_command("check site") == both_tablets_pass()
  })
}

test "a retested mixture has expired from the very moment of its new expiry" with scenarios {
  site = Site.tablets()
    .gran_expiring("2027-01-05T00:00:00Z")
    .with_retests(["GRAN,approved,2027-01-04T18:00:00Z,2027-01-06T08:10:00Z"])
  with_site(site, () => {
    expect run_command("check site")
      == tablets_held_for(
        "expired-material in TAB-2, step S3, at 2027-01-06T08:10:00Z",
        "GRAN expired at 2027-01-06T08:10:00Z",
        heirs: ["TAB-2"],
      )
  })
}

test "the latest retest decides even if it's sooner, and in a tie the soonest does" with scenarios {
  shortened = Site.tablets().with_retests([
    "API,approved,2027-01-03T12:00:00Z,2027-01-04T00:00:00Z",
    "API,approved,2027-01-02T12:00:00Z,2028-05-18T00:00:00Z",
    "API,approved,2027-01-03T18:00:00Z,",
  ])
  tied = Site.tablets().api_expiring("2027-01-03T18:00:00Z").with_retests([
    "API,approved,2027-01-03T12:00:00Z,2027-07-03T00:00:00Z",
    "API,approved,2027-01-03T12:00:00Z,2027-01-04T00:00:00Z",
    "API,approved,2027-01-03T12:00:00Z,2027-04-04T00:00:00Z",
  ])
  with_site(each(shortened, tied), () => {
    expect run_command("check site")
      == tablets_held_for(
        "expired-material in GRAN, step S1, at 2027-01-04T08:10:00Z",
        "API expired at 2027-01-04T00:00:00Z",
        heirs: ["TAB-1", "TAB-2"],
      )
  })
}

test "a lot that's made from a retested one keeps its own expiry" with scenarios {
  site = Site.tablets()
    .api_expiring("2027-01-04T00:00:00Z")
    .gran_expiring("2027-01-06T00:00:00Z")
    .with_retests(["API,approved,2027-01-03T12:00:00Z,2027-07-03T00:00:00Z"])
  with_site(site, () => {
    expect run_command("check site")
      == tablets_held_for(
        "expired-material in TAB-2, step S3, at 2027-01-06T08:10:00Z",
        "GRAN expired at 2027-01-06T00:00:00Z",
        heirs: ["TAB-2"],
      )
  })
}

test "a quarantine after a retest stops the draws, and leaves the new expiry" with scenarios {
  site = Site.tablets().gran_expiring("2027-01-05T00:00:00Z").with_retests([
    "GRAN,approved,2027-01-04T18:00:00Z,2027-02-03T00:00:00Z",
    "GRAN,quarantined,2027-01-05T12:00:00Z,",
  ])
  with_site(site, () => {
    expect run_command("check site")
      == tablets_held_for(
        "not-approved in TAB-2, step S3, at 2027-01-06T08:10:00Z",
        "GRAN was quarantined or rejected at 2027-01-05T12:00:00Z",
        heirs: ["TAB-2"],
      )
  })
}

// GRAN has a second step, which ends at 15:00, and is approved again after it.
fn site_with_sieved_granules() -> Site {
  Site.tablets()
    .plus(:steps, [
      "S4,GRAN,granulate,2027-01-04T14:00:00Z,2027-01-04T15:00:00Z,ann,bo,2027-01-04T15:00:00Z",
    ])
    .plus(:approvals, ["GRAN,approved,2027-01-04T16:00:00Z"])
}

test "another step doesn't undo a retest that shortened its lot's expiry" with scenarios {
  site = site_with_sieved_granules()
    .with_retests(["GRAN,approved,2027-01-04T13:00:00Z,2027-01-06T00:00:00Z"])
  with_site(site, () => {
    expect run_command("check site")
      == tablets_held_for(
        "expired-material in TAB-2, step S3, at 2027-01-06T08:10:00Z",
        "GRAN expired at 2027-01-06T00:00:00Z",
        heirs: ["TAB-2"],
      )
  })
}

test "early retests extend nothing, and the soonest decides until one that counts" with scenarios {
  site = site_with_sieved_granules().api_expiring("2027-01-04T00:00:00Z").with_retests([
    "GRAN,approved,2027-01-04T13:00:00Z,2027-01-05T00:00:00Z",
    "GRAN,approved,2027-01-04T13:30:00Z,2027-02-03T00:00:00Z",
    "GRAN,approved,2027-01-05T12:00:00Z,2027-02-03T00:00:00Z",
    "API,approved,2026-12-30T00:00:00Z,2027-02-03T00:00:00Z",
  ])
  with_site(each(site, site.reversed()), () => {
    expect run_command("check site") == held("""
      1. expired-material in GRAN, step S1, at 2027-01-04T08:10:00Z
         API expired at 2027-01-04T00:00:00Z
         inherited by TAB-1, TAB-2

      2. expired-material in TAB-1, step S2, at 2027-01-05T08:10:00Z
         GRAN expired at 2027-01-05T00:00:00Z
         inherited by TAB-1

      TAB-1: HOLD for faults 1, 2
      TAB-2: HOLD for fault 1
      2 faults, affecting 2 of 2 finished batches
      """)
  })
}

test "a new expiry that makes no sense stops both commands" with scenarios {
  (row, problem) = each(
    (
      "API,quarantined,2027-01-03T00:00:00Z,2027-07-03T00:00:00Z",
      "must be blank unless status is approved",
    ),
    ("API,approved,2027-01-03T00:00:00Z,2027-01-03T00:00:00Z", "must be later than at"),
  )
  with_site(Site.tablets().with_retests([row]), () => {
    expect run_command(each("check site", "trace site TAB-1"))
      == refused("approvals.csv, line 4: new_expires_at {problem}")
  })
}
