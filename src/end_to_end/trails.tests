// Trails that stop short or go in a circle, and draws that are of 0 mg or come too soon.
import server/scenarios { run_command }
import ../main { held, with_site }
import ../sites { Site }

test "a batch with no records doesn't pass" with scenarios {
  site = Site.example().plus(:lots, ["TAB-104,tablets,finished,1,,2029-01-01T00:00:00Z"])
  with_site(site, () => {
    result = run_command("check site TAB-104")
    expect result.exit_code == 1 and result.stdout.starts_with("1. no-steps in TAB-104\n")
  })
}

test "a batch is held if one of its mixtures was made from nothing" with scenarios {
  site = Site.example()
    .changed(:draws, "S1,API-7,50000000", "S1,API-7,0")
    .changed(:draws, "S1,STARCH-3,9500000", "S1,STARCH-3,0")
  with_site(site, () => {
    expect run_command("check site TAB-101") == held("""
      1. no-ingredients in GRAN-1
         its steps drew only 0 mg
         inherited by TAB-101

      TAB-101: HOLD for fault 1
      1 fault, affecting 1 of 1 finished batch
      """)
  })
}

test "a batch can be both empty and rejected, and 0 mg beside a real draw is no fault"
    with scenarios {
  site = Site.tablets()
    .changed(:draws, "S2,GRAN,400", "S2,GRAN,0")
    .plus(:draws, ["S3,API,0,2027-01-06T08:20:00Z"])
    .plus(:approvals, [
      "TAB-1,rejected,2027-01-05T08:30:00Z",
      "TAB-1,approved,2027-01-05T09:00:00Z",
    ])
  with_site(site, () => {
    expect run_command("check site") == held("""
      1. no-ingredients in TAB-1
         its steps drew only 0 mg
         inherited by TAB-1

      2. batch-rejected in TAB-1
         it was rejected at 2027-01-05T08:30:00Z
         inherited by TAB-1

      TAB-1: HOLD for faults 1, 2
      TAB-2: no faults
      2 faults, affecting 1 of 2 finished batches
      """)
  })
}

test "a draw of 0 mg is still checked, and still passes faults on" with scenarios {
  site = Site.example().plus(:draws, ["S2,GRAN-2,0,2027-01-03T08:07:00Z"])
  with_site(site, () => {
    result = run_command("check site TAB-101")
    expect result.exit_code == 1
    expect result.stdout.contains("not-ready in TAB-101, step S2, at 2027-01-03T08:07:00Z\n")
    expect result.stdout.contains(
      "STARCH-3 expired at 2027-01-04T00:00:00Z\n   inherited by TAB-101, TAB-102, TAB-103\n"
    )
  })
}

test "a draw that comes too soon gets each of its faults, in the order of their kinds"
    with scenarios {
  site = Site.tablets()
    .changed(:lots, "2027-01-01T09:00", "2027-01-04T08:11")
    .changed(:approvals, "2027-01-02T09:00", "2027-01-04T09:00")
    .changed(:draws, "2027-01-05T08:10", "2027-01-04T09:00")
  with_site(site, () => {
    expect run_command("check site") == held("""
      1. not-received in GRAN, step S1, at 2027-01-04T08:10:00Z
         API wasn't received until 2027-01-04T08:11:00Z
         inherited by TAB-1, TAB-2

      2. not-approved in GRAN, step S1, at 2027-01-04T08:10:00Z
         API hadn't been approved
         inherited by TAB-1, TAB-2

      3. not-approved in TAB-1, step S2, at 2027-01-04T09:00:00Z
         GRAN hadn't been approved
         inherited by TAB-1

      4. verified-late in TAB-1, step S2, at 2027-01-04T09:00:00Z
         GRAN's step S1 wasn't verified until 2027-01-04T10:00:00Z
         inherited by TAB-1

      5. draw-outside-step in TAB-1, step S2, at 2027-01-04T09:00:00Z
         GRAN was drawn while the step wasn't under way
         inherited by TAB-1

      6. not-ready in TAB-1, step S2, at 2027-01-04T09:00:00Z
         GRAN was still being made until 2027-01-04T10:00:00Z
         inherited by TAB-1

      TAB-1: HOLD for faults 1, 2, 3, 4, 5, 6
      TAB-2: HOLD for faults 1, 2
      6 faults, affecting 2 of 2 finished batches
      """)
  })
}

test "a batch that's made from itself is held, and a lot with no steps is listed" with scenarios {
  site = Site.tablets()
    .plus(:lots, ["BLEND,granules,intermediate,100,,2028-01-04T00:00:00Z"])
    .plus(:draws, ["S3,TAB-2,1,2027-01-06T10:00:00Z"])
    .plus(:approvals, ["TAB-2,approved,2027-01-06T10:00:00Z"])
  with_site(site, () => {
    expect run_command("check site") == held("""
      1. no-steps in BLEND
         no step is recorded as making it
         in no finished batch yet

      2. circular in TAB-2
         it's among its own ingredients
         inherited by TAB-2

      TAB-1: no faults
      TAB-2: HOLD for fault 2
      2 faults, affecting 1 of 2 finished batches
      """)
  })
}
