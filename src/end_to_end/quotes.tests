// Stray quotes and ditto marks never hide a row.
import server/scenarios { run_command }
import ../main { both_tablets_pass, refused, with_site }
import ../sites { Site }

test "ditto marks in a column of notes don't hide the draw of an expired lot" with scenarios {
  site = Site.example()
    .with_column(:draws, "note")
    .changed(:draws, "2027-01-03T08:10:00Z,", "2027-01-03T08:10:00Z,sieved")
    .changed(:draws, "2027-01-04T08:10:00Z,", `2027-01-04T08:10:00Z,"`)
    .changed(:draws, "2027-01-04T08:20:00Z,", `2027-01-04T08:20:00Z,"`)
  with_site(site, () => {
    expect run_command("check site TAB-102")
      == refused("draws.csv, line 6: a quote runs on into what looks like another row")
  })
}

test "ditto marks don't hide a rejection, though the second comes after a comma" with scenarios {
  site = Site.tablets().with_column(:approvals, "note").plus(:approvals, [
    `API,approved,2027-01-02T10:00:00Z,"`,
    `API,rejected,2027-01-03T00:00:00Z,wet`,
    `GRAN,approved,2027-01-04T13:00:00Z,drum, 12"`,
  ])
  with_site(site, () => {
    expect run_command(each("check site", "trace site TAB-2"))
      == refused("approvals.csv, line 4: a quote runs on into what looks like another row")
  })
}

test "ditto marks across three spare columns don't hide a draw" with scenarios {
  site = Site.tablets()
    .with_column(:draws, "by")
    .with_column(:draws, "room")
    .with_column(:draws, "note")
    .plus(:draws, [
      `S2,API,0,2027-01-05T08:20:00Z,bo,",pale`,
      `S3,API,500,2027-01-06T08:20:00Z,",","`,
    ])
  with_site(site, () => {
    expect run_command(each("check site", "trace site TAB-2"))
      == refused("draws.csv, line 5: a quote runs on into what looks like another row")
  })
}

test "a note may run on into a line that has too few commas to be a row" with scenarios {
  site = Site.tablets()
    .with_column(:approvals, "note")
    .plus(:approvals, [`API,approved,2027-01-03T00:00:00Z,"checked, 12"" drum`, `by ann, bo, cy"`])
  with_site(site, () => { expect run_command("check site") == both_tablets_pass() })
}
