import ./sites { Site }

expect Site.sound().faults() == ""

test "a lot has expired from the very moment of its expiry" {
  expect Site.sound().changed(:lots, "100,@0,@23", "100,@0,@4").faults() == ""
  expect Site.sound().changed(:lots, "100,@0,@23", "100,@0,@3").faults()
    == "M1 expired-material: RAW expired at @3"
}

test "a finished batch's own expiry isn't judged, and nor is a signature in the far future" {
  site = Site.sound()
    .changed(:lots, "A,tablets,finished,40,,@23", "A,tablets,finished,40,,@0")
    .changed(:steps, "ann,@9", "ann,9000-01-01T00:00:00Z")
    .plus(:qualifications, ["ann,press,qualified,@22,9999-01-01T00:00:00Z"])
  expect site.faults() == ""
}

test "an intermediate can expire between two draws" {
  expect Site.sound().changed(:lots, "100,,@23", "100,,@9").faults()
    == "B1 expired-material: MIX expired at @9"
}

// MIX is drawn at 6 and at 10, and lots.csv has it expire at that hour.
fn faults_if_mix_is_retested(expiry: Int, rows: [Str]) -> Text {
  site = Site.sound().changed(:lots, "100,,@23", "100,,@{expiry}").with_retests(rows)
  expect site.reversed().faults() == site.faults()
  site.faults()
}

test "a retest counts from its very moment, and doesn't excuse an earlier draw" {
  expect faults_if_mix_is_retested(5, ["MIX,approved,@6,@23"]) == ""
  expect faults_if_mix_is_retested(5, ["MIX,approved,2027-01-04T06:00:00.000001Z,@23"])
    == "A1 expired-material: MIX expired at @5"
}

test "each draw's fault names the expiry that its lot had then" {
  expect faults_if_mix_is_retested(5, ["MIX,approved,@7,@9", "MIX,approved,@11,@23"]) == """
    A1 expired-material: MIX expired at @5
    B1 expired-material: MIX expired at @9
    """
}

test "a retest that's older than its lot can shorten its expiry, but not extend it" {
  expect faults_if_mix_is_retested(9, ["MIX,approved,@4,@23"]) == ""
  expect faults_if_mix_is_retested(9, ["MIX,approved,@3,@23"])
    == "B1 expired-material: MIX expired at @9"
  expect faults_if_mix_is_retested(23, ["MIX,approved,@3,@9"])
    == "B1 expired-material: MIX expired at @9"
  site = Site.sound().changed(:lots, "100,@0,@23", "100,@1,@2")
  expect site.with_retests(["RAW,approved,@1,@23"]).faults() == ""
  expect site.with_retests(["RAW,approved,@0,@23"]).faults()
    == "M1 expired-material: RAW expired at @2"
}

test "a retest that counts takes over from an early one, and a plain approval doesn't" {
  early = "MIX,approved,@3,@6"
  expect faults_if_mix_is_retested(23, [early, "MIX,approved,@7,@11"])
    == "A1 expired-material: MIX expired at @6"
  expect faults_if_mix_is_retested(9, [early, "MIX,approved,@7,", "MIX,approved,@11,@12"]) == """
    A1 expired-material: MIX expired at @6
    B1 expired-material: MIX expired at @6
    """
}

test "a retest's expiry outlasts a quarantine, even one at the same time" {
  stop = "MIX,{each("quarantined", "rejected")},{each("@7", "@8")},"
  expect faults_if_mix_is_retested(7, ["MIX,approved,@7,@23", stop, "MIX,approved,@9,"]) == ""
}

test "a finished batch may be retested for a rework, and the new expiry may be far off" {
  site = Site.sound()
    .changed(:lots, "A,tablets,finished,40,,@23", "A,tablets,finished,40,,@9")
    .plus(:draws, ["B1,A,5,@11"])
  expect site.with_retests(["A,approved,@10,"]).faults() == "B1 expired-material: A expired at @9"
  expect site.with_retests(["A,approved,@10,9999-12-31T23:59:59Z"]).faults() == ""
}

test "a lot can't be drawn before it's received" {
  site = Site.sound().changed(:approvals, "@1", "@3")
  expect site.changed(:lots, "100,@0", "100,@3").faults() == ""
  expect site.changed(:lots, "100,@0", "100,@4").faults() == """
    M1 not-received: RAW wasn't received until @4
    M1 not-approved: RAW's approval is dated before it was received
    """
}

test "one milligram too many is flagged, and so is each later draw, but no earlier one" {
  expect Site.sound().plus(:draws, ["A1,MIX,1,@7"]).faults()
    == "B1 overdrawn: 101 mg of MIX had been drawn, but only 100 mg was received"
  expect Site.sound().plus(:draws, ["A1,MIX,51,@7"]).faults() == """
    A1 overdrawn: 101 mg of MIX had been drawn, but only 100 mg was received
    B1 overdrawn: 151 mg of MIX had been drawn, but only 100 mg was received
    """
}

test "draws at the same moment share the blame" {
  site = Site.sound().changed(:draws, "MIX,50,@10", "MIX,51,@6").changed(:steps, "@10,@12", "@6,@8")
  expect site.faults().contains("A1 overdrawn: 101 mg")
    and site.faults().contains("B1 overdrawn: 101 mg")
}

test "a total may exceed the largest amount" {
  most = "9223372036854775807"
  site = Site.sound().changed(:lots, "raw,100", "raw,{most}").plus(:draws, ["M1,RAW,{most},@2"])
  expect site.faults().starts_with("M1 overdrawn: 9,223,372,036,854,775,907 mg of RAW")
}

test "a later approval doesn't excuse an earlier draw" {
  expect Site.sound().changed(:approvals, "@5", "@7").faults()
    == "A1 not-approved: MIX hadn't been approved"
  expect Site.sound().changed(:approvals, "@5", "@6").faults() == ""
}

test "a quarantine stops the draws that follow it" {
  status = each("quarantined", "rejected")
  expect Site.sound().plus(:approvals, ["MIX,{status},@9", "MIX,approved,@11"]).faults()
    == "B1 not-approved: MIX was quarantined or rejected at @9"
}

test "an approval stands until another status replaces it" {
  long_ago = "0001-01-01T00:00:00Z"
  site = Site.sound().changed(:lots, "100,@0", "100,{long_ago}")
  expect site.changed(:approvals, "@1", long_ago).faults() == ""
}

test "a made lot's approval has to wait for the step that ends last, whichever started last" {
  site = Site.sound().plus(:rules, ["mix,@1,no,5,no"]).plus(:steps, ["M0,MIX,mix,@1,@5,ann,,"])
  expect site.faults() == ""
  expect site.changed(:approvals, "@5", "2027-01-04T04:59:59.999999Z").faults() == """
    A1 not-approved: MIX's approval is dated before it was made
    B1 not-approved: MIX's approval is dated before it was made
    """
}

test "any approval counts for a made lot that has no steps" {
  site = Site.sound()
    .plus(:lots, ["X,blend,intermediate,1,,@23"])
    .plus(:approvals, ["X,approved,0001-01-01T00:00:00Z"])
    .plus(:draws, ["A1,X,1,@7"])
  expect site.faults() == "X no-steps: no step is recorded as making it"
}

test "a quarantine counts whatever its date, and an early approval doesn't lift it" {
  site = Site.sound()
    .changed(:lots, "100,@0", "100,@2")
    .plus(:approvals, ["RAW,{each("quarantined", "rejected")},@0"])
  expect site.faults() == "M1 not-approved: RAW was quarantined or rejected at @0"
  expect site.plus(:approvals, ["RAW,approved,@2"]).faults() == ""
}

test "an early approval only explains a draw if it's dated by then" {
  site = Site.sound().changed(:lots, "100,@0", "100,@5").changed(:approvals, "@1", "@4")
  expect site.faults() == """
    M1 not-received: RAW wasn't received until @5
    M1 not-approved: RAW hadn't been approved
    """
}

test "only an approval that counts lifts a batch's rejection" {
  site = Site.sound().plus(:approvals, ["A,rejected,@0"])
  expect site.plus(:approvals, ["A,approved,@7"]).faults()
    == "A batch-rejected: it was rejected at @0"
  expect site.plus(:approvals, ["A,approved,@8", "A,quarantined,@9"]).faults() == ""
}

test "a batch's rejection comes after its other faults as a whole" {
  site = Site.sound().plus(:draws, ["B1,B,1,@12"]).plus(:approvals, ["B,rejected,@14"])
  expect site.faults() == """
    B circular: it's among its own ingredients
    B batch-rejected: it was rejected at @14
    B1 not-approved: B hadn't been approved
    B1 verified-late: B's step B1 wasn't verified until @13
    """
}

test "a calibration has to last until the step ends" {
  expect Site.sound().changed(:calibrations, "@12", "@11").faults()
    == "B1 not-calibrated: PRESS's calibration lapsed at @11"
}

test "a later calibration doesn't excuse an earlier use" {
  expect Site.sound().changed(:calibrations, "@1,", "@7,").faults()
    == "A1 not-calibrated: PRESS hadn't been calibrated"
}

test "a failed calibration ends the one before it" {
  expect Site.sound().plus(:calibrations, ["PRESS,failed,@9,"]).faults()
    == "B1 not-calibrated: PRESS failed its calibration at @9"
}

test "a step that takes no time is still checked, and a repeated use counts once" {
  site = Site.sound()
    .plus(:steps, ["B2,B,press,@12,@12,bo,ann,@13"])
    .plus(:uses, ["B2,PRESS", "B2,PRESS"])
  expect site.faults() == "B2 not-calibrated: PRESS's calibration lapsed at @12"
}

fn faults_if_a1_is_signed(signatures: Str) -> Text {
  Site.sound().changed(:steps, "bo,ann,@9", signatures).faults()
}

test "a step needs two different people's signatures" {
  expect faults_if_a1_is_signed(",ann,@9") == "A1 unsigned: nobody signed as the performer"
  expect faults_if_a1_is_signed("bo,,") == "A1 not-verified: the second signature is missing"
  expect faults_if_a1_is_signed("bo,{each("bo", " BO ")},@9")
    == "A1 self-verified: the same person performed and verified it"
}

test "nobody verifies their own step by typing their name another way" {
  (first, second) = each(
    ("Bo Lee", "Bo  Lee"),
    ("Bo Lee", "Bo\u{a0}Lee"),
    ("Bo Lee", "Bo Lee\u{200b}"),
    ("O'Neil", "O\u{2019}Neil"),
    ("O'Neil", "O\u{b4}Neil"),
    ("O'Neil", "O`Neil"),
    ("O'Neil", "O\u{2bb}Neil"),
    ("O'Neil", "O\u{201b}Neil"),
    ("O'Neil", "O\u{2032}Neil"),
    ("Bo-Lee", "Bo\u{2212}Lee"),
    ("Bo-Lee", "Bo\u{fe58}Lee"),
    ("Işık", "IŞIK"),
  )

  // The qualification was renewed under the second spelling.
  site = Site.sound()
    .changed(:steps, "bo,ann,@9", "{first},{second},@9")
    .plus(:qualifications, ["{first},press,qualified,@0,@23", "{second},press,qualified,@1,@23"])
  expect site.faults() == "A1 self-verified: the same person performed and verified it"
}

test "two people who share a first name are two people" {
  site = Site.sound()
    .changed(:steps, "bo,ann,@9", "Ann Lee,Ann Li,@9")
    .plus(:qualifications, ["ann lee,press,qualified,@0,@23"])
  expect site.faults() == "A1 not-qualified: the verifier, Ann Li, hadn't qualified for press"
}

test "the second signature is dated, and comes after the work" {
  expect faults_if_a1_is_signed("bo,ann,") == "A1 not-verified: the second signature has no time"
  expect faults_if_a1_is_signed("bo,ann,@7") == "A1 not-verified: it was verified before it ended"
}

test "a signature that's added later doesn't excuse the draws before it" {
  expect Site.sound().changed(:steps, "bo,@4", "bo,@6").faults() == ""
  site = Site.sound().changed(:steps, "bo,@4", "bo,@7")
  expect site.faults() == "A1 verified-late: MIX's step M1 wasn't verified until @7"
  expect site.plus(:rules, ["mix,@1,no,5,yes"]).faults() == ""
}

test "a step is held to the rule that was in force when it started" {
  site = Site.sound().changed(:steps, "ann,@9", ",").changed(:steps, "ann,@13", ",")
  expect site.plus(:rules, ["press,@7,no,5,yes"]).faults()
    == "A1 not-verified: the second signature is missing"
  expect site.plus(:rules, ["press,@7,yes,5,yes", "press,@6,no,5,yes"]).faults()
    == "B1 not-verified: the second signature is missing"
  expect Site.sound().changed(:rules, "press,@0", "press,@7").faults()
    == "A1 no-rule: no rule for press was in force"
}

test "nobody verifies their own step, even if it needs no second signature" {
  site = Site.sound().plus(:rules, ["press,@1,no,5,yes"]).changed(:steps, "ann,@9", "bo,@9")
  expect site.faults() == "A1 self-verified: the same person performed and verified it"
}

test "the performer has to be qualified for that operation throughout the step" {
  expect faults_if_a1_is_signed("cy,ann,@9")
    == "A1 not-qualified: the performer, cy, hadn't qualified for press"
  expect Site.sound()
      .changed(:qualifications, "bo,press,qualified,@0", "bo,press,qualified,@7")
      .faults()
    == "A1 not-qualified: the performer, bo, hadn't qualified for press"
  expect Site.sound().plus(:qualifications, ["Bo,press,withdrawn,@11,"]).faults()
    == "B1 not-qualified: the performer, bo, was withdrawn from press at @11"
}

test "the verifier has to be qualified when they sign" {
  expect Site.sound()
      .changed(:qualifications, "ann,press,qualified,@0,@23", "ann,press,qualified,@9,@13")
      .faults()
    == "B1 not-qualified: the verifier, ann, was only qualified for press until @13"
}

test "equipment has to be cleaned before its first use, and between lots" {
  expect Site.sound().changed(:cleanings, "@1", "@9").faults()
    == "A1 not-cleaned: PRESS hadn't been cleaned"
  expect Site.sound().changed(:cleanings, "@8", "@10").faults() == ""

  // The cleaning at 7 was while A was still in the press.
  expect Site.sound().changed(:cleanings, "@8", "@7").faults()
    == "B1 not-cleaned: PRESS was used for A after its cleaning at @7"
}

test "a second step for the same lot needs no cleaning, but doesn't hide an earlier lot" {
  site = Site.sound().plus(:steps, ["B0,B,press,@9,@10,bo,ann,@13"]).plus(:uses, ["B0,PRESS"])
  expect site.faults() == ""
  expect site.changed(:cleanings, "@8", "@5").faults() == """
    B0 not-cleaned: PRESS was used for A after its cleaning at @5
    B1 not-cleaned: PRESS was used for A after its cleaning at @5
    """
}

test "two lots that are in the equipment at once both have a fault" {
  expect Site.sound().changed(:steps, "@6,@8,bo,ann,@9", "@6,@11,bo,ann,@11").faults() == """
    A1 not-cleaned: PRESS was used for B after its cleaning at @1
    B1 not-cleaned: PRESS was used for A after its cleaning at @8
    """
}

test "a cleaning stays good for as long as the rule says" {
  expect Site.sound().changed(:cleanings, "@1", "@0").faults()
    == "A1 cleaning-expired: PRESS's cleaning was only good until @5"
  expect Site.sound().plus(:rules, ["press,@1,yes,9223372036854775807,yes"]).faults() == ""
}

test "equipment is checked for just what it needs" {
  site = Site.sound().plus(:equipment, ["BALANCE,yes,no", "MIXER,no,yes"])
  expect site.plus(:uses, ["M1,BALANCE"]).faults()
    == "M1 not-calibrated: BALANCE hadn't been calibrated"
  expect site.plus(:uses, ["M1,MIXER"]).faults() == "M1 not-cleaned: MIXER hadn't been cleaned"
}

test "every piece of equipment that a step used is checked, on its own records" {
  site = Site.sound()
    .plus(:equipment, ["BALANCE,yes,no", "MIXER,no,yes", "SIEVE,yes,yes"])
    .plus(:uses, ["A1,BALANCE", "A1,MIXER", "A1,SIEVE"])
    .plus(:calibrations, ["BALANCE,passed,@1,@7"])
    .plus(:cleanings, ["MIXER,@0"])
  expect each(site, site.reversed()).faults() == """
    A1 not-calibrated: SIEVE hadn't been calibrated
    A1 not-cleaned: SIEVE hadn't been cleaned
    A1 cleaning-expired: MIXER's cleaning was only good until @5
    A1 not-calibrated: BALANCE's calibration lapsed at @7
    """
}

test "faults of one kind at one time are listed in the same order, whatever the order of the rows" {
  site = Site.sound()
    .plus(:equipment, ["SIEVE,yes,no", "BALANCE,yes,no"])
    .plus(:uses, ["M1,SIEVE", "M1,BALANCE"])
  expect each(site, site.reversed()).faults() == """
    M1 not-calibrated: BALANCE hadn't been calibrated
    M1 not-calibrated: SIEVE hadn't been calibrated
    """
}

test "a trail that stops short is a fault" {
  site = Site.sound().plus(:lots, ["C,tablets,finished,1,,@23"])
  expect site.faults() == "C no-steps: no step is recorded as making it"
  expect site.plus(:steps, ["C1,C,mix,@2,@4,ann,bo,@4"]).faults() == """
    C no-ingredients: its steps have no draws
    C1 no-equipment: no equipment is recorded for it
    """
}

test "one milligram, in any of a lot's steps, is an ingredient" {
  site = Site.sound()
    .changed(:draws, "RAW,100", "RAW,0")
    .plus(:steps, ["M2,MIX,mix,@4,@5,ann,bo,@5"])
    .plus(:uses, ["M2,SCOOP"])
  expect site.faults() == "MIX no-ingredients: its steps drew only 0 mg"
  expect site.plus(:draws, ["{each("M1", "M2")},RAW,1,@4"]).faults() == ""
}

test "an operation may need no equipment" {
  expect Site.sound().changed(:uses, "M1", "A1").plus(:rules, ["mix,@1,yes,5,no"]).faults() == ""
}

test "a lot can't be among its own ingredients" {
  faults = Site.sound().plus(:draws, ["M1,A,1,@3"]).faults()
  expect faults.starts_with("A circular: it's among its own ingredients\nMIX circular: ")
  expect not faults.contains("B circular")
  expect Site.sound().plus(:draws, ["B1,B,1,@12"]).faults().starts_with("B circular: ")
}

test "a draw happens during its step" {
  expect Site.sound().changed(:draws, "@3", each("@2", "@4")).faults() == ""
  expect Site.sound().changed(:draws, "@3", each("@1", "@5")).faults()
    == "M1 draw-outside-step: RAW was drawn while the step wasn't under way"
}

test "a mixture isn't drawn until its last step has ended" {
  site = Site.sound().plus(:rules, ["mix,@5,no,5,no"]).plus(:steps, ["M2,MIX,mix,@5,@7,ann,,"])
  expect site.plus(:approvals, ["MIX,approved,@7"]).faults() == """
    A1 not-approved: MIX's approval is dated before it was made
    A1 not-ready: MIX was still being made until @7
    """
}

expect Site.sound_with_recipes().faults() == ""

test "recipe files with no rows leave every made lot without a recipe" {
  expect Site.sound().with_recipe_files().faults() == """
    A no-recipe: no recipe for tablets was in force at @6
    B no-recipe: no recipe for tablets was in force at @10
    MIX no-recipe: no recipe for blend was in force at @2
    """
}

test "a lot with no steps, or no draws, gets no fault for its recipe" {
  site = Site.sound_with_recipes().plus(:lots, ["C,{each("tablets", "pills")},finished,1,,@23"])
  expect site.faults() == "C no-steps: no step is recorded as making it"
  expect site.plus(:steps, ["C1,C,mix,@2,@4,ann,bo,@4"]).plus(:uses, ["C1,SCOOP"]).faults()
    == "C no-ingredients: its steps have no draws"
}

test "wrong amounts are listed by name, even if one name starts with another" {
  site = Site.sound_with_recipes()
    .plus(:ingredients, ["M,starch 1500,1,2", "M,talc,0,2", "M,starch,3,4"])
  expect each(site, site.reversed()).faults() == """
    MIX wrong-amount: starch is 0% of what was drawn, but M allows 3% to 4%
    MIX wrong-amount: starch 1500 is 0% of what was drawn, but M allows 1% to 2%
    """
}

test "an ingredient has to be spelled just as its material is" {
  expect Site.sound_with_recipes().changed(:ingredients, "powder", "Powder").faults() == """
    MIX wrong-amount: Powder is 0% of what was drawn, but M allows 90% to 100%
    M1 wrong-ingredient: RAW is powder, which isn't in M
    """
}

test "a rework is held to its recipe, and what doesn't belong counts toward the total" {
  site = Site.sound_with_recipes()
    .plus(:draws, ["B1,A,5,@11", "B1,A,5,@11"])
    .plus(:approvals, ["A,approved,@9"])
  expect site.faults() == """
    B wrong-amount: blend is 83.3333% of what was drawn, but T allows 100% to 100%
    B wrong-yield: the yield is 66.6666% of what was drawn, but T allows 75% to 85%
    B1 wrong-ingredient: A is tablets, which isn't in T
    B1 wrong-ingredient: A is tablets, which isn't in T
    """
}

test "a lot's total may exceed the largest amount" {
  most = "9223372036854775807"
  site = Site.sound_with_recipes()
    .changed(:lots, "raw,100", "raw,{most}")
    .changed(:lots, "intermediate,100", "intermediate,{most}")
    .plus(:lots, ["RAW-2,powder,raw,{most},@0,@23"])
    .plus(:approvals, ["RAW-2,approved,@1"])
    .changed(:draws, "RAW,100", "RAW,{most}")
    .plus(:draws, ["M1,RAW-2,{most},@3"])
  expect site.changed(:recipes, "95,100", "50,50").faults() == ""
  expect site.faults()
    == "MIX wrong-yield: the yield is 50% of what was drawn, but M allows 95% to 100%"
}
