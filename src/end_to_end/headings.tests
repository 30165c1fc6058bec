// No heading loses its column without a word.
import server/scenarios { run_command }
import ../main { refused, tablets_held_for, with_site }
import ../sites { Site }

test "approvals.csv can't have two columns of new expiries" with scenarios {
  with_site(Site.example().with_retests([]).with_column(:approvals, "new_expires_at"), () => {
    expect run_command(each("check site", "trace site TAB-101"))
      == refused("approvals.csv, line 1: the header has more than one column named new_expires_at")
  })
}

// API is retested to expire before it's drawn, in a column with this heading.
fn site_with_retest_under(heading: Str, beside: Str) -> Site {
  Site.tablets()
    .with_column(:approvals, heading)
    .plus(:approvals, ["API,approved,2027-01-03T00:00:00Z,2027-01-04T00:00:00Z"])
    .with_column(:approvals, beside)
}

test "what can't be seen in a heading doesn't lose its column" with scenarios {
  site = site_with_retest_under("\u{200b}new_expires_at\u{a0}", beside: "old_expiry")
    .with_heading(:lots, "kind", "\u{3000}kind")
  with_site(site, () => {
    expect run_command("check site")
      == tablets_held_for(
        "expired-material in GRAN, step S1, at 2027-01-04T08:10:00Z",
        "API expired at 2027-01-04T00:00:00Z",
        heirs: ["TAB-1", "TAB-2"],
      )
  })
}

test "another heading for the new expiries stops both commands" with scenarios {
  heading = each("new expires at", "expires_at", "New Expiry")
  with_site(site_with_retest_under(heading, beside: "note"), () => {
    expect run_command(each("check site", "trace site TAB-1")) == refused(
      "approvals.csv, line 1: the header has a column named {heading}, but none named new_expires_at"
    )
  })
}
