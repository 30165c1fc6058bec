// Which approvals count, and what a rejection holds.
import server/scenarios { run_command }
import ../main { held, tablets_held_for, with_site }
import ../sites { Site }

test "an approval whose year was mistyped doesn't pass an earlier draw" with scenarios {
  site =
    Site.example().changed(:approvals, "GRAN-1,approved,2027-01-02", "GRAN-1,approved,2026-01-04")
  with_site(site, () => {
    expect run_command("check site TAB-101") == held("""
      1. not-approved in TAB-101, step S2, at 2027-01-03T08:05:00Z
         GRAN-1's approval is dated before it was made
         inherited by TAB-101

      TAB-101: HOLD for fault 1
      1 fault, affecting 1 of 1 finished batch
      """)
  })
}

test "an approval counts from the moment that its lot is there, and no sooner" with scenarios {
  site = Site.tablets()
    .changed(:approvals, "2027-01-02T09:00", "2027-01-01T08:59")
    .changed(:approvals, "2027-01-04T12:00", "2027-01-04T10:00")
  with_site(site, () => {
    expect run_command("check site")
      == tablets_held_for(
        "not-approved in GRAN, step S1, at 2027-01-04T08:10:00Z",
        "API's approval is dated before it was received",
        heirs: ["TAB-1", "TAB-2"],
      )
  })
}

test "an early approval isn't made good by one that comes after the draw" with scenarios {
  site = Site.tablets()
    .changed(:approvals, "2027-01-02T09:00", "2027-01-01T09:00")
    .changed(:approvals, "2027-01-04T12:00", "2027-01-04T09:00")
    .plus(:approvals, ["GRAN,approved,2027-01-05T12:00:00Z"])
  with_site(site, () => {
    expect run_command("check site")
      == tablets_held_for(
        "not-approved in TAB-1, step S2, at 2027-01-05T08:10:00Z",
        "GRAN's approval is dated before it was made",
        heirs: ["TAB-1"],
      )
  })
}

test "a rejected batch is held" with scenarios {
  site = Site.example().plus(:approvals, ["TAB-101,rejected,2027-01-04T00:00:00Z"])
  with_site(site, () => {
    expect run_command("check site TAB-101") == held("""
      1. batch-rejected in TAB-101
         it was rejected at 2027-01-04T00:00:00Z
         inherited by TAB-101

      TAB-101: HOLD for fault 1
      1 fault, affecting 1 of 1 finished batch
      """)
  })
}

test "unlike a rejection, a quarantine is no fault in a finished batch" with scenarios {
  site = Site.tablets().plus(:approvals, [
    "TAB-1,rejected,2027-01-07T00:00:00Z",
    "TAB-2,quarantined,2027-01-07T00:00:00Z",
  ])
  with_site(site, () => {
    expect run_command("check site")
      == tablets_held_for(
        "batch-rejected in TAB-1",
        "it was rejected at 2027-01-07T00:00:00Z",
        heirs: ["TAB-1"],
      )
  })
}

test "the latest rejection is listed, and only a later approval lifts it" with scenarios {
  site = Site.tablets().plus(:approvals, [
    "TAB-1,rejected,2027-01-07T00:00:00Z",
    "TAB-1,rejected,2027-01-08T00:00:00Z",
    "TAB-1,quarantined,2027-01-09T00:00:00Z",
    "TAB-2,rejected,2027-01-07T00:00:00Z",
    "TAB-2,approved,2027-01-08T00:00:00Z",
  ])
  with_site(each(site, site.reversed()), () => {
    expect run_command("check site")
      == tablets_held_for(
        "batch-rejected in TAB-1",
        "it was rejected at 2027-01-08T00:00:00Z",
        heirs: ["TAB-1"],
      )
  })
}

test "a rework inherits a rejection, which an approval at the same time doesn't lift"
    with scenarios {
  site = Site.tablets().plus(:draws, ["S3,TAB-1,50,2027-01-06T08:20:00Z"]).plus(:approvals, [
    "TAB-1,approved,2027-01-05T12:00:00Z",
    "TAB-1,rejected,2027-01-07T00:00:00Z",
    "TAB-1,approved,2027-01-07T00:00:00Z",
  ])
  with_site(site, () => {
    expect run_command("check site TAB-2") == held("""
      1. batch-rejected in TAB-1
         it was rejected at 2027-01-07T00:00:00Z
         inherited by TAB-1, TAB-2

      TAB-2: HOLD for fault 1
      1 fault, affecting 1 of 1 finished batch
      """)
  })
}
