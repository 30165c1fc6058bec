// The rules that a step is held to, and who may sign it.
import server/scenarios { CommandResult, run_command }
import ../main { both_tablets_pass, held, refused, tablets_held_for, with_site }
import ../sites { Site }

fn unknown_operation(line: Int, name: Str) -> CommandResult {
  refused("rules.csv, line {line}: operation {name} isn't in steps.csv or qualifications.csv")
}

test "a misspelled rule doesn't hide a missing second signature" with scenarios {
  site = Site.example()
    .changed(:rules, "compress,2027", "comprss,2027")
    .changed(:lots, "2027-01-04", "2028-01-04")
  with_site(site, () => {
    expect run_command("check site TAB-102") == unknown_operation(4, "comprss")
  })
}

test "a misspelled rule doesn't leave a waiver in force" with scenarios {
  site = Site.tablets()
    .changed(:steps, "ann,bo,2027-01-05T10:00:00Z", "ann,,")
    .changed(:rules, "compress,2027-01-01T00:00:00Z,yes", "compress,2027-01-01T00:00:00Z,no")
    .plus(:rules, ["comprss,2027-01-04T00:00:00Z,yes,72,no"])
  with_site(site, () => {
    expect run_command("check site TAB-1") == unknown_operation(4, "comprss")
  })
}

test "a rule may be for work that's yet to be done, and an ingredient be rejected later"
    with scenarios {
  site = Site.tablets()
    .plus(:approvals, ["API,rejected,2027-01-07T00:00:00Z", "GRAN,rejected,2027-01-07T00:00:00Z"])
    .plus(:qualifications, ["ann,coat,qualified,2027-01-04T00:00:00Z,2028-01-04T00:00:00Z"])
    .plus(:rules, ["coat,2027-01-04T00:00:00Z,yes,72,no"])
  with_site(site, () => { expect run_command("check site") == both_tablets_pass() })
}

test "any mark or space in a name is a gap, and a name without the gap is another" with scenarios {
  qualified = "qualified,2027-01-01T00:00:00Z,2028-01-04T00:00:00Z"
  site = Site.tablets()
    .changed(:steps, "ann,bo,2027-01-04", "o neil.,bo,2027-01-04")
    .changed(:steps, "ann,bo,2027-01-05", "Ann\u{2212}Lee,AnnLee,2027-01-05")
    .changed(:steps, "ann,bo,2027-01-06", "O\u{2bb}Neil,O\u{b4}Neil,2027-01-06")
    .plus(:qualifications, [
      "O'Neil,granulate,{qualified}",
      "Ann Lee,compress,{qualified}",
      "AnnLee,compress,{qualified}",
      "O'Neil,compress,{qualified}",
    ])
  with_site(site, () => {
    expect run_command("check site")
      == tablets_held_for(
        "self-verified in TAB-2, step S3, at 2027-01-06T10:00:00Z",
        "the same person performed and verified it",
        heirs: ["TAB-2"],
      )
  })
}

test "a signature may be too late, too early or missing" with scenarios {
  site = Site.tablets()
    .changed(:steps, "bo,2027-01-04T10:00", "bo,2027-01-05T12:00")
    .changed(:steps, "bo,2027-01-05T10:00", "bo,2027-01-05T09:59")
    .changed(:steps, "ann,bo,2027-01-06T10:00:00Z", ",,")
  with_site(site, () => {
    expect run_command("check site") == held("""
      1. verified-late in TAB-1, step S2, at 2027-01-05T08:10:00Z
         GRAN's step S1 wasn't verified until 2027-01-05T12:00:00Z
         inherited by TAB-1

      2. not-verified in TAB-1, step S2, at 2027-01-05T10:00:00Z
         it was verified before it ended
         inherited by TAB-1

      3. unsigned in TAB-2, step S3, at 2027-01-06T10:00:00Z
         nobody signed as the performer
         inherited by TAB-2

      4. not-verified in TAB-2, step S3, at 2027-01-06T10:00:00Z
         the second signature is missing
         inherited by TAB-2

      TAB-1: HOLD for faults 1, 2
      TAB-2: HOLD for faults 3, 4
      4 faults, affecting 2 of 2 finished batches
      """)
  })
}

test "a step goes by the rules at its start, and each signer by their qualification"
    with scenarios {
  site = Site.tablets()
    .changed(:rules, "granulate,2027-01-01T00:00", "granulate,2027-01-04T08:01")
    .plus(:rules, ["compress,2027-01-06T08:00:00Z,yes,72,yes"])
    .plus(:qualifications, [
      "ann,compress,withdrawn,2027-01-06T09:00:00Z,",
      "bo,compress,qualified,2027-01-05T00:00:00Z,2027-01-06T10:00:00Z",
    ])
  with_site(site, () => {
    expect run_command("check site TAB-2") == held("""
      1. no-rule in GRAN, step S1, at 2027-01-04T08:00:00Z
         no rule for granulate was in force
         inherited by TAB-1, TAB-2

      2. no-equipment in TAB-2, step S3, at 2027-01-06T08:00:00Z
         no equipment is recorded for it
         inherited by TAB-2

      3. not-qualified in TAB-2, step S3, at 2027-01-06T09:00:00Z
         the performer, ann, was withdrawn from compress at 2027-01-06T09:00:00Z
         inherited by TAB-2

      4. not-qualified in TAB-2, step S3, at 2027-01-06T10:00:00Z
         the verifier, bo, was only qualified for compress until 2027-01-06T10:00:00Z
         inherited by TAB-2

      TAB-2: HOLD for faults 1, 2, 3, 4
      4 faults, affecting 1 of 1 finished batch
      """)
  })
}

test "a stray withdrawal is refused before a misspelled rule" with scenarios {
  site = Site.tablets()
    .plus(:qualifications, ["anne,compress,withdrawn,2027-01-05T00:00:00Z,"])
    .plus(:rules, ["comprss,2027-01-05T00:00:00Z,yes,72,no"])
  with_site(site, () => {
    expect run_command("check site")
      == refused("qualifications.csv, line 6: no row qualifies anne for compress")
  })
}
