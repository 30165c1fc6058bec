// These tests run the real main on a simulated machine. This file has the helpers, and the tests of
// the commands as a whole. Each rule's tests are in end_to_end/.
import file_details
import io
import sim
import server/scenarios { CommandResult, main_host, remove_file, run_command, write_file }
import ./model { Batch, Slip, World, outline }
import ./sites { Site }

pub fn write_site(folder: Str, site: Site) {
  for file in site.files() { write_file("{folder}/{file.file_name()}", site.text(file)) }
}

pub fn with_site(site: Site, scene: fn()) {
  scenarios.run(main, autostart: false, () => {
    write_site("site", site)
    scene()
  })
}

pub fn held(report: Str) -> CommandResult { CommandResult { exit_code: 1, stdout: "{report}\n" } }

// What `check` says of Site.tablets() when it finds no faults.
pub fn both_tablets_pass() -> CommandResult {
  CommandResult {
    stdout: "TAB-1: no faults\nTAB-2: no faults\n0 faults, affecting 0 of 2 finished batches\n",
  }
}

// What it says when it finds just one, which `heirs` inherit.
pub fn tablets_held_for(fault: Str, detail: Str, heirs: [Str]) -> CommandResult {
  held("""
    1. {fault}
       {detail}
       inherited by {heirs.join(", ")}

    TAB-1: {if heirs.has("TAB-1") { "HOLD for fault 1" } else { "no faults" }}
    TAB-2: {if heirs.has("TAB-2") { "HOLD for fault 1" } else { "no faults" }}
    1 fault, affecting {heirs.size} of 2 finished batches
    """)
}

pub fn refused(message: Str) -> CommandResult {
  CommandResult { exit_code: 2, stderr: "batchcheck: {message}\n" }
}

test "trace follows a batch back to its raw materials" with scenarios {
  with_site(Site.example(), () => {
    expect run_command("trace site TAB-102") == CommandResult {
      stdout: """
        TAB-102: 500 mg tablets, 29,000,000 mg, finished batch
          step S4: compress, 2027-01-05T08:00:00Z to 2027-01-05T11:00:00Z
            used PRESS-1
            drew 29,500,000 mg of GRAN-2
            drew 250,000 mg of MAG-2
        GRAN-2: granules, 59,000,000 mg, intermediate
          step S3: granulate, 2027-01-04T08:00:00Z to 2027-01-04T12:00:00Z
            used BALANCE-1
            used MIXER-1
            drew 50,000,000 mg of API-7
            drew 9,500,000 mg of STARCH-3
        MAG-2: magnesium stearate, 900,000 mg, received 2026-10-05T09:00:00Z
        API-7: paracetamol, 100,000,000 mg, received 2026-11-02T09:00:00Z
        STARCH-3: maize starch, 20,000,000 mg, received 2026-01-12T09:00:00Z

        """,
    }
  })
}

test "check lists the example's faults" with scenarios {
  with_site(Site.example(), () => {
    expect run_command("check site") == CommandResult {
      exit_code: 1,
      stdout: """
        1. expired-material in GRAN-2, step S3, at 2027-01-04T08:20:00Z
           STARCH-3 expired at 2027-01-04T00:00:00Z
           inherited by TAB-102, TAB-103

        2. not-verified in TAB-102, step S4, at 2027-01-05T11:00:00Z
           the second signature is missing
           inherited by TAB-102

        3. overdrawn in TAB-103, step S5, at 2027-01-06T08:10:00Z
           1,000,000 mg of MAG-2 had been drawn, but only 900,000 mg was received
           inherited by TAB-103

        4. not-calibrated in TAB-103, step S5, at 2027-01-06T10:00:00Z
           PRESS-1's calibration lapsed at 2027-01-06T10:00:00Z
           inherited by TAB-103

        TAB-101: no faults
        TAB-102: HOLD for faults 1, 2
        TAB-103: HOLD for faults 1, 3, 4
        4 faults, affecting 2 of 3 finished batches

        """,
    }
  })
}

test "the exit code is for the batches that were named" with scenarios {
  with_site(Site.example(), () => {
    expect run_command("check site TAB-101")
      == CommandResult { stdout: "TAB-101: no faults\n0 faults, affecting 0 of 1 finished batch\n" }
    expect run_command("check site TAB-101 TAB-103").exit_code == 1
  })
}

// A site that's generated whole has faults nearly everywhere. These sites have few or none, so a
// batch often passes beside one that's held, and a single missed fault changes a verdict.
test "on a nearly sound site, the report and the exit code are the model's" (
  slips: [Slip?; 3],
  named: List<Batch>,
  has_recipes: Bool,
) with scenarios {
  sound = if has_recipes { World.sound_with_recipes() } else { World.sound() }
  world = sound.with_slips(slips.filter_map(slip => slip))
  with_site(world.site(), () => {
    result = run_command("check site {named.map(batch => batch.label()).join(" ")}")
    expected = world.expected_report(named)
    expect CommandResult { ..result, stdout: outline(result.stdout) } == CommandResult {
      stdout: expected,
      exit_code: if expected.starts_with("1. ") { 1 } else { 0 },
    }
  })
}

test "approvals.csv can't have two columns of new expiries" with scenarios {
  with_site(Site.example().with_retests([]).with_column(:approvals, "new_expires_at"), () => {
    expect run_command(each("check site", "trace site TAB-101"))
      == refused("approvals.csv, line 1: the header has more than one column named new_expires_at")
  })
}

// API is retested to expire before it's drawn, in a column with this heading.
fn site_with_retest_under(heading: Str, beside: Str) -> Site {
  Site.tablets()
    .with_column(:approvals, heading)
    .plus(:approvals, ["API,approved,2027-01-03T00:00:00Z,2027-01-04T00:00:00Z"])
    .with_column(:approvals, beside)
}

test "what can't be seen in a heading doesn't lose its column" with scenarios {
  site = site_with_retest_under("\u{200b}new_expires_at\u{a0}", beside: "old_expiry")
    .with_heading(:lots, "kind", "\u{3000}kind")
  with_site(site, () => {
    expect run_command("check site")
      == tablets_held_for(
        "expired-material in GRAN, step S1, at 2027-01-04T08:10:00Z",
        "API expired at 2027-01-04T00:00:00Z",
        heirs: ["TAB-1", "TAB-2"],
      )
  })
}

test "another heading for the new expiries stops both commands" with scenarios {
  heading = each("new expires at", "expires_at", "New Expiry")
  with_site(site_with_retest_under(heading, beside: "note"), () => {
    expect run_command(each("check site", "trace site TAB-1")) == refused(
      "approvals.csv, line 1: the header has a column named {heading}, but none named new_expires_at"
    )
  })
}

test "ditto marks in a column of notes don't hide the draw of an expired lot" with scenarios {
  site = Site.example()
    .with_column(:draws, "note")
    .changed(:draws, "2027-01-03T08:10:00Z,", "2027-01-03T08:10:00Z,sieved")
    .changed(:draws, "2027-01-04T08:10:00Z,", `2027-01-04T08:10:00Z,"`)
    .changed(:draws, "2027-01-04T08:20:00Z,", `2027-01-04T08:20:00Z,"`)
  with_site(site, () => {
    expect run_command("check site TAB-102")
      == refused("draws.csv, line 6: a quote runs on into what looks like another row")
  })
}

test "ditto marks don't hide a rejection, though the second comes after a comma" with scenarios {
  site = Site.tablets().with_column(:approvals, "note").plus(:approvals, [
    `API,approved,2027-01-02T10:00:00Z,"`,
    `API,rejected,2027-01-03T00:00:00Z,wet`,
    `GRAN,approved,2027-01-04T13:00:00Z,drum, 12"`,
  ])
  with_site(site, () => {
    expect run_command(each("check site", "trace site TAB-2"))
      == refused("approvals.csv, line 4: a quote runs on into what looks like another row")
  })
}

test "ditto marks across three spare columns don't hide a draw" with scenarios {
  site = Site.tablets()
    .with_column(:draws, "by")
    .with_column(:draws, "room")
    .with_column(:draws, "note")
    .plus(:draws, [
      `S2,API,0,2027-01-05T08:20:00Z,bo,",pale`,
      `S3,API,500,2027-01-06T08:20:00Z,",","`,
    ])
  with_site(site, () => {
    expect run_command(each("check site", "trace site TAB-2"))
      == refused("draws.csv, line 5: a quote runs on into what looks like another row")
  })
}

test "a note may run on into a line that has too few commas to be a row" with scenarios {
  site = Site.tablets()
    .with_column(:approvals, "note")
    .plus(:approvals, [`API,approved,2027-01-03T00:00:00Z,"checked, 12"" drum`, `by ann, bo, cy"`])
  with_site(site, () => { expect run_command("check site") == both_tablets_pass() })
}

test "no file may be missing, and neither recipe file may be there alone" with scenarios {
  file = each(load.File.all)
  path = "site/{file.file_name()}"
  site = if file.is_for_recipes() { Site.example_with_recipes() } else { Site.example() }
  with_site(site, () => {
    remove_file(path)
    expect run_command(each("check site", "trace site TAB-101"))
      == refused("{path}: no such file or folder")
  })
}

test "records that are replaced during a run don't pass a batch that both versions hold"
    with scenarios {
  earlier = Site.example().minus(:cleanings, "PRESS-1,2027-01-02")
  later = Site.example().plus(:draws, ["S2,MAG-2,500000,2027-01-03T09:00:00Z"])
  operation = each(1..=60)
  with_site(earlier, () => {
    (result, _) = sim.pause_at_file_operation(
      operation,
      1m,
      () => run_command("check site TAB-101"),
      _ => {
        write_file("site/cleanings.csv", later.text(:cleanings))
        write_file("site/draws.csv", later.text(:draws))
      },
    )

    expect result.exit_code != 0 and not result.stdout.contains("no faults")
  })
}

// Writes the example with its recipes. In the later version the dates and some names differ, so
// that none of its files could pass for the earlier one's, though each is the same size.
fn write_version(folder: Str, is_later: Bool, has_recipes: Bool) {
  site = if has_recipes { Site.example_with_recipes() } else { Site.example() }
  for file in site.files() {
    text = site.text(file)
    later =
      text.replace("202", "203").replace("PRESS", "PUNCH").replace("S1", "S9").replace("G1", "G9")
    write_file("{folder}/{file.file_name()}", if is_later { later } else { text })
  }
}

type Upheaval =
  | link_moved
  | folder_replaced
  | folder_removed
  | files_replaced
  | files_rewritten
  | rewritten_in_one_tick  // The disk's clock is too coarse to show it.
  | file_removed
  | recipes_added
  | recipes_removed

// Makes site a link to the earlier version, in old/, and puts the later one in new/.
fn Upheaval.prepare(self) {
  write_version("old", is_later: false, has_recipes: self is not :recipes_added)
  write_version("new", is_later: true, has_recipes: true)
  file_details.make_symlink("old", "site")
}

fn Upheaval.happen(self) {
  match self {
    :link_moved => {
      io.remove("site")
      file_details.make_symlink("new", "site")
    }
    :folder_replaced => {
      io.remove_tree("old")
      io.rename("new", "old")
    }
    :folder_removed => io.remove_tree("old")
    :files_replaced => for name in io.list_names("new") { io.rename("new/{name}", "old/{name}") }
    :files_rewritten | :recipes_added => write_version("old", is_later: true, has_recipes: true)
    :rewritten_in_one_tick => main_host().edit_disk(disk => {
      for file in load.File.all {
        disk.files["old/{file.file_name()}"] = disk.files["new/{file.file_name()}"]
      }
    })
    :file_removed => io.remove("old/uses.csv")
    :recipes_removed => {
      io.remove("old/recipes.csv")
      io.remove("old/ingredients.csv")
      write_version("old", is_later: true, has_recipes: false)
    }
  }
}

// Stands in for the programs that make the exports, which are called prepare and happen.
fn Upheaval.run(self, program: Str) -> u8 {
  {
    if program == "prepare" { @prepare() } else { @happen() }
  } catch e {
    panic("{e}")
  }

  0
}

fn run_program(program: Str) { expect run_command("", program: program).exit_code == 0 }

fn Upheaval.with_records(self, scene: fn()) {
  scenarios.run(main, autostart: false, other_programs: program => @run(program), () => {
    run_program("prepare")
    scene()
  })
}

test "whenever the records change, the answer is one version's, or says that they changed"
    with scenarios {
  upheaval = each(Upheaval.all)
  command = each("check site", "trace site GRAN-2")
  var allowed = List<CommandResult>()
  upheaval.with_records(() => {
    allowed.push(run_command(command))
    run_program("happen")
    allowed.push(run_command(command))
  })

  expect allowed[0].stderr == "" and allowed[1] != allowed[0]
  allowed.push(refused("the records changed while they were being read, so try again"))

  var operation = 0, was_reached = true
  while was_reached {
    operation += 1
    upheaval.with_records(() => {
      (result, happened) = sim.pause_at_file_operation(
        operation,
        1m,
        () => run_command(command),
        _ => run_program("happen"),
      )
      expect allowed.has(result)
      was_reached = happened is not none
    })
  }

  expect operation > load.File.all.size
}

// Changes one byte of one file, or cuts the file off there.
test "damaged records are reviewed or refused, and never crash the checker" (
  file: load.File,
  position: u16,
  new_byte: u8?,
  has_recipes: Bool,
) with scenarios {
  needs_recipes = has_recipes or file.is_for_recipes()
  site = if needs_recipes { Site.example_with_recipes() } else { Site.example() }
  var bytes = site.text(file).into_bytes()
  index = Int(position) % bytes.size
  if new_byte is some(byte) { bytes[index] = byte } else { bytes.truncate(index) }

  with_site(site, () => {
    write_file("site/{file.file_name()}", bytes)
    result = run_command("check site")
    if result.exit_code == 2 {
      expect result.stdout == "" and result.stderr.starts_with("batchcheck: ")
    } else {
      expect result.exit_code == (if result.stdout.starts_with("1. ") { 1 } else { 0 })
      expect result.stderr == "" and result.stdout.contains(", affecting ")
    }
  })
}

test "bad input ends with code 2 and no report" with scenarios {
  with_site(Site.example(), () => {
    expect run_command("trace site TAB-9") == refused("TAB-9 isn't in lots.csv")
    expect run_command("check site TAB-101 TAB-10") == refused("TAB-10 isn't in lots.csv")
    expect run_command("check site GRAN-2") == refused("GRAN-2 isn't a finished batch")
    expect run_command("trace nowhere A") == refused("nowhere/lots.csv: no such file or folder")
    write_site("site", Site.example().with_heading(:draws, "amount_mg", "amount"))
    expect run_command("trace site TAB-101")
      == refused("draws.csv, line 1: the header has no column named amount_mg")
  })
}
