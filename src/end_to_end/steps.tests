// The rules that a step is held to, and who may sign it.
import server/scenarios { CommandResult, run_command }
import ../main { both_tablets_pass, refused, tablets_held_for, with_site }
import ../sites { Site }

fn unknown_operation(line: Int, name: Str) -> CommandResult {
  refused("rules.csv, line {line}: operation {name} isn't in steps.csv or qualifications.csv")
}

test "a misspelled rule doesn't hide a missing second signature" with scenarios {
  site = Site.example()
    .changed(:rules, "compress,2027", "comprss,2027")
    .changed(:lots, "2027-01-04", "2028-01-04")
  with_site(site, () => {
    expect run_command("check site TAB-102") == unknown_operation(4, "comprss")
  })
}

test "a misspelled rule doesn't leave a waiver in force" with scenarios {
  site = Site.tablets()
    .changed(:steps, "ann,bo,2027-01-05T10:00:00Z", "ann,,")
    .changed(:rules, "compress,2027-01-01T00:00:00Z,yes", "compress,2027-01-01T00:00:00Z,no")
    .plus(:rules, ["comprss,2027-01-04T00:00:00Z,yes,72,no"])
  with_site(site, () => {
    expect run_command("check site TAB-1") == unknown_operation(4, "comprss")
  })
}

test "a rule may be for work that's yet to be done, and an ingredient be rejected later"
    with scenarios {
  site = Site.tablets()
    .plus(:approvals, ["API,rejected,2027-01-07T00:00:00Z", "GRAN,rejected,2027-01-07T00:00:00Z"])
    .plus(:qualifications, ["ann,coat,qualified,2027-01-04T00:00:00Z,2028-01-04T00:00:00Z"])
    .plus(:rules, ["coat,2027-01-04T00:00:00Z,yes,72,no"])
  with_site(site, () => { expect run_command("check site") == both_tablets_pass() })
}

test "any mark or space in a name is a gap, and a name without the gap is another" with scenarios {
  qualified = "qualified,2027-01-01T00:00:00Z,2028-01-04T00:00:00Z"
  site = Site.tablets()
    .changed(:steps, "ann,bo,2027-01-04", "o neil.,bo,2027-01-04")
    .changed(:steps, "ann,bo,2027-01-05", "Ann\u{2212}Lee,AnnLee,2027-01-05")
    .changed(:steps, "ann,bo,2027-01-06", "O\u{2bb}Neil,O\u{b4}Neil,2027-01-06")
    .plus(:qualifications, [
      "O'Neil,granulate,{qualified}",
      "Ann Lee,compress,{qualified}",
      "AnnLee,compress,{qualified}",
      "O'Neil,compress,{qualified}",
    ])
  with_site(site, () => {
    expect run_command("check site")
      == tablets_held_for(
        "self-verified in TAB-2, step S3, at 2027-01-06T10:00:00Z",
        "the same person performed and verified it",
        heirs: ["TAB-2"],
      )
  })
}
