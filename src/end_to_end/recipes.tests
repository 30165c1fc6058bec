// Holding each made lot to its recipe.
import server/scenarios { CommandResult, run_command }
import ../main { held, refused, with_site, write_site }
import ../sites { Site }

test "a share counts all of a lot's steps and all of a material's lots" with scenarios {
  site = Site.tablets_with_recipes()
    .changed(:lots, "TAB-1,tablets,finished,400", "TAB-1,tablets,finished,392")
    .plus(:lots, ["API-2,paracetamol,raw,1000,2027-01-01T09:00:00Z,2028-01-04T00:00:00Z"])
    .plus(:steps, [
      "S1b,GRAN,granulate,2027-01-04T10:00:00Z,2027-01-04T11:00:00Z,ann,bo,2027-01-04T11:00:00Z",
    ])
    .changed(:draws, "API,680", "API,500")
    .plus(:draws, ["S1b,API-2,180,2027-01-04T10:10:00Z"])
    .plus(:approvals, ["API-2,approved,2027-01-02T09:00:00Z"])
  with_site(each(site, site.reversed()), () => {
    expect run_command("check site") == CommandResult {
      stdout: """
        TAB-1: no faults
        TAB-2: no faults
        0 faults, affecting 0 of 2 finished batches; recipes checked

        """,
    }
  })
}

test "a swapped ingredient is two faults, and even 0 mg of a stranger is one" with scenarios {
  site = Site.tablets_with_recipes()
    .changed(:draws, "API,680", "LAC,680")
    .plus(:draws, ["S3,TAB-1,0,2027-01-06T08:20:00Z"])
    .plus(:approvals, ["TAB-1,approved,2027-01-05T12:00:00Z"])
  with_site(each(site, site.reversed()), () => {
    expect run_command("check site") == held("""
      1. wrong-amount in GRAN
         paracetamol is 0% of what was drawn, but G1 allows 83% to 85%
         inherited by TAB-1, TAB-2

      2. wrong-ingredient in GRAN, step S1, at 2027-01-04T08:10:00Z
         LAC is lactose, which isn't in G1
         inherited by TAB-1, TAB-2

      3. wrong-ingredient in TAB-2, step S3, at 2027-01-06T08:20:00Z
         TAB-1 is tablets, which isn't in T1
         inherited by TAB-2

      TAB-1: HOLD for faults 1, 2
      TAB-2: HOLD for faults 1, 2, 3
      3 faults, affecting 2 of 2 finished batches; recipes checked
      """)
  })
}

test "a near miss never looks as if it had passed, and a faulty draw counts" with scenarios {
  site = Site.tablets_with_recipes()
    .changed(:lots, "paracetamol,raw,1000", "paracetamol,raw,2550000")
    .changed(:lots, "starch,raw,1000", "starch,raw,500000")
    .changed(:lots, "intermediate,800", "intermediate,2900000")
    .changed(:draws, "API,680", "API,2550001")
    .changed(:draws, "STARCH,120", "STARCH,449999")
  with_site(each(site, site.reversed()), () => {
    expect run_command("check site TAB-2") == held("""
      1. wrong-amount in GRAN
         maize starch is 14.9999% of what was drawn, but G1 allows 15% to 17.5%
         inherited by TAB-1, TAB-2

      2. wrong-amount in GRAN
         paracetamol is 85.0001% of what was drawn, but G1 allows 83% to 85%
         inherited by TAB-1, TAB-2

      3. wrong-yield in GRAN
         the yield is 96.6666% of what was drawn, but G1 allows 97% to 100%
         inherited by TAB-1, TAB-2

      4. overdrawn in GRAN, step S1, at 2027-01-04T08:10:00Z
         2,550,001 mg of API had been drawn, but only 2,550,000 mg was received
         inherited by TAB-1, TAB-2

      TAB-2: HOLD for faults 1, 2, 3, 4
      4 faults, affecting 1 of 1 finished batch; recipes checked
      """)
  })
}

// TAB-1 is started under T1 and finished under T3, and TAB-2 is started as T2 takes effect.
fn site_with_revised_recipes() -> Site {
  Site.tablets_with_recipes()
    .changed(:lots, "TAB-1,tablets,finished,400", "TAB-1,tablets,finished,380")
    .changed(:lots, "TAB-2,tablets,finished,400", "TAB-2,tablets,finished,380")
    .plus(:steps, [
      "S4,TAB-1,compress,2027-01-06T12:00:00Z,2027-01-06T13:00:00Z,ann,bo,2027-01-06T13:00:00Z",
    ])
    .plus(:recipes, [
      "T2,tablets,2027-01-06T08:00:00Z,95,100",
      "T3,tablets,2027-01-06T08:01:00Z,99,100",
    ])
    .plus(:ingredients, ["T2,granules,100,100", "T3,granules,100,100"])
}

test "a recipe that takes effect after a lot was started doesn't judge it" with scenarios {
  with_site(site_with_revised_recipes(), () => {
    expect run_command("check site") == held("""
      1. wrong-yield in TAB-1
         the yield is 95% of what was drawn, but T1 allows 98% to 100%
         inherited by TAB-1

      TAB-1: HOLD for fault 1
      TAB-2: no faults
      1 fault, affecting 1 of 2 finished batches; recipes checked
      """)
  })
}

test "trace names each made lot's recipe" with scenarios {
  with_site(site_with_revised_recipes(), () => {
    expect run_command("trace site TAB-2") == CommandResult {
      stdout: """
        TAB-2: tablets, 380 mg, finished batch
          recipe T2
          step S3: compress, 2027-01-06T08:00:00Z to 2027-01-06T10:00:00Z
            drew 400 mg of GRAN
        GRAN: granules, 800 mg, intermediate
          recipe G1
          step S1: granulate, 2027-01-04T08:00:00Z to 2027-01-04T10:00:00Z
            drew 680 mg of API
            drew 120 mg of STARCH
        API: paracetamol, 1,000 mg, received 2027-01-01T09:00:00Z
        STARCH: maize starch, 1,000 mg, received 2027-01-01T09:00:00Z

        """,
    }
  })
}

test "a lot with no recipe, or no ingredients, gets no other fault for its recipe" with scenarios {
  site = Site.tablets_with_recipes()
    .changed(:lots, "TAB-1,tablets,finished,400", "TAB-1,tablets,finished,4000")
    .changed(:draws, "API,680", "LAC,680")
    .changed(:draws, "S3,GRAN,400", "S3,GRAN,0")
    .plus(:draws, ["S3,LAC,0,2027-01-06T08:20:00Z"])
    .plus(:approvals, ["TAB-1,rejected,2027-01-05T12:00:00Z"])
    .changed(:recipes, "granules,2027-01-01T00:00", "granules,2027-01-04T08:01")
  with_site(each(site, site.reversed()), () => {
    expect run_command("check site") == held("""
      1. no-recipe in GRAN
         no recipe for granules was in force at 2027-01-04T08:00:00Z
         inherited by TAB-1, TAB-2

      2. wrong-yield in TAB-1
         the yield is 1000% of what was drawn, but T1 allows 98% to 100%
         inherited by TAB-1

      3. batch-rejected in TAB-1
         it was rejected at 2027-01-05T12:00:00Z
         inherited by TAB-1

      4. no-ingredients in TAB-2
         its steps drew only 0 mg
         inherited by TAB-2

      TAB-1: HOLD for faults 1, 2, 3
      TAB-2: HOLD for faults 1, 4
      4 faults, affecting 2 of 2 finished batches; recipes checked
      """)
  })
}

test "the example's first batch is held without its paracetamol, or for its dose or its yield"
    with scenarios {
  site = Site.example_with_recipes()
  spoiled = each(
    site.minus(:draws, "S1,API-7"),
    site.changed(:draws, "S1,API-7,50000000", "S1,API-7,5000000"),
    site.changed(:lots, "finished,58000000", "finished,580000000"),
  )
  with_site(site, () => {
    expect run_command("check site TAB-101").exit_code == 0
    write_site("site", spoiled)
    expect run_command("check site TAB-101").exit_code == 1
  })
}

test "a misspelled material doesn't leave the old recipe in force" with scenarios {
  site = Site.tablets_with_recipes()
    .plus(:recipes, ["T2,tablts,2027-01-04T00:00:00Z,99,100"])
    .plus(:ingredients, ["T2,granules,100,100"])
  with_site(site, () => {
    expect run_command(each("check site", "trace site TAB-1"))
      == refused("recipes.csv, line 4: material tablts isn't in lots.csv")
  })
}

test "ingredients that were never drawn are listed by name" with scenarios {
  site = Site.tablets_with_recipes().plus(:ingredients, ["G1,starch 1500,1,2", "G1,starch,3,4"])
  with_site(site, () => {
    expect run_command("check site TAB-1") == held("""
      1. wrong-amount in GRAN
         starch is 0% of what was drawn, but G1 allows 3% to 4%
         inherited by TAB-1, TAB-2

      2. wrong-amount in GRAN
         starch 1500 is 0% of what was drawn, but G1 allows 1% to 2%
         inherited by TAB-1, TAB-2

      TAB-1: HOLD for faults 1, 2
      2 faults, affecting 1 of 1 finished batch; recipes checked
      """)
  })
}
