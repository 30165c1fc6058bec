// Calibrations and cleanings.
import server/scenarios { run_command }
import ../main { held, with_site }
import ../sites { Site }

// Both batches are made in PRESS, which has yet to be calibrated or cleaned.
fn site_with_press() -> Site {
  Site.tablets().plus(:equipment, ["PRESS,yes,yes"]).plus(:uses, ["S2,PRESS", "S3,PRESS"])
}

test "a minute's gap in a calibration is a fault, and so is one that failed" with scenarios {
  site = site_with_press()
    .plus(:calibrations, [
      "PRESS,passed,2027-01-01T00:00:00Z,2027-01-05T09:00:00Z",
      "PRESS,passed,2027-01-05T09:01:00Z,2028-01-04T00:00:00Z",
      "PRESS,failed,2027-01-06T07:00:00Z,",
      "PRESS,passed,2027-01-06T12:00:00Z,2028-01-04T00:00:00Z",
    ])
    .plus(:cleanings, ["PRESS,2027-01-05T00:00:00Z", "PRESS,2027-01-06T00:00:00Z"])
  with_site(site, () => {
    expect run_command("check site") == held("""
      1. not-calibrated in TAB-1, step S2, at 2027-01-05T09:00:00Z
         PRESS's calibration lapsed at 2027-01-05T09:00:00Z
         inherited by TAB-1

      2. not-calibrated in TAB-2, step S3, at 2027-01-06T08:00:00Z
         PRESS failed its calibration at 2027-01-06T07:00:00Z
         inherited by TAB-2

      TAB-1: HOLD for fault 1
      TAB-2: HOLD for fault 2
      2 faults, affecting 2 of 2 finished batches
      """)
  })
}

test "a cleaning lasts its whole hold time, and can be both spoiled and too old" with scenarios {
  site = site_with_press()
    .plus(:calibrations, ["PRESS,passed,2027-01-01T00:00:00Z,2028-01-04T00:00:00Z"])
    .plus(:cleanings, ["PRESS,2027-01-02T08:00:00Z"])
  with_site(site, () => {
    expect run_command("check site") == held("""
      1. not-cleaned in TAB-2, step S3, at 2027-01-06T08:00:00Z
         PRESS was used for TAB-1 after its cleaning at 2027-01-02T08:00:00Z
         inherited by TAB-2

      2. cleaning-expired in TAB-2, step S3, at 2027-01-06T08:00:00Z
         PRESS's cleaning was only good until 2027-01-05T08:00:00Z
         inherited by TAB-2

      TAB-1: no faults
      TAB-2: HOLD for faults 1, 2
      2 faults, affecting 1 of 2 finished batches
      """)
  })
}
