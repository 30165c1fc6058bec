// These tests run the real main on a simulated machine. This file has the helpers, and the tests of
// the commands as a whole. Each rule's tests are in end_to_end/.
import server/scenarios { CommandResult, remove_file, run_command, write_file }
import ./model { Batch, Slip, World, outline }
import ./sites { Site }

pub fn write_site(folder: Str, site: Site) {
  for file in site.files() { write_file("{folder}/{file.file_name()}", site.text(file)) }
}

pub fn with_site(site: Site, scene: fn()) {
  scenarios.run(main, autostart: false, () => {
    write_site("site", site)
    scene()
  })
}

// Starts with an empty disk, on a machine whose other programs are played by `other_programs`.
pub fn with_programs(other_programs: concurrent fn(Str) -> u8, scene: fn()) {
  scenarios.run(main, autostart: false, other_programs: other_programs, scene)
}

pub fn held(report: Str) -> CommandResult { CommandResult { exit_code: 1, stdout: "{report}\n" } }

// What `check` says of Site.tablets() when it finds no faults.
pub fn both_tablets_pass() -> CommandResult {
  CommandResult {
    stdout: "TAB-1: no faults\nTAB-2: no faults\n0 faults, affecting 0 of 2 finished batches\n",
  }
}

// What it says when it finds just one, which `heirs` inherit.
pub fn tablets_held_for(fault: Str, detail: Str, heirs: [Str]) -> CommandResult {
  held("""
    1. {fault}
       {detail}
       inherited by {heirs.join(", ")}

    TAB-1: {if heirs.has("TAB-1") { "HOLD for fault 1" } else { "no faults" }}
    TAB-2: {if heirs.has("TAB-2") { "HOLD for fault 1" } else { "no faults" }}
    1 fault, affecting {heirs.size} of 2 finished batches
    """)
}

pub fn refused(message: Str) -> CommandResult {
  CommandResult { exit_code: 2, stderr: "batchcheck: {message}\n" }
}

test "trace follows a batch back to its raw materials" with scenarios {
  with_site(Site.example(), () => {
    expect run_command("trace site TAB-102") == CommandResult {
      stdout: """
        TAB-102: 500 mg tablets, 29,000,000 mg, finished batch
          step S4: compress, 2027-01-05T08:00:00Z to 2027-01-05T11:00:00Z
            used PRESS-1
            drew 29,500,000 mg of GRAN-2
            drew 250,000 mg of MAG-2
        GRAN-2: granules, 59,000,000 mg, intermediate
          step S3: granulate, 2027-01-04T08:00:00Z to 2027-01-04T12:00:00Z
            used BALANCE-1
            used MIXER-1
            drew 50,000,000 mg of API-7
            drew 9,500,000 mg of STARCH-3
        MAG-2: magnesium stearate, 900,000 mg, received 2026-10-05T09:00:00Z
        API-7: paracetamol, 100,000,000 mg, received 2026-11-02T09:00:00Z
        STARCH-3: maize starch, 20,000,000 mg, received 2026-01-12T09:00:00Z

        """,
    }
  })
}

test "check lists the example's faults" with scenarios {
  with_site(Site.example(), () => {
    expect run_command("check site") == CommandResult {
      exit_code: 1,
      stdout: """
        1. expired-material in GRAN-2, step S3, at 2027-01-04T08:20:00Z
           STARCH-3 expired at 2027-01-04T00:00:00Z
           inherited by TAB-102, TAB-103

        2. not-verified in TAB-102, step S4, at 2027-01-05T11:00:00Z
           the second signature is missing
           inherited by TAB-102

        3. overdrawn in TAB-103, step S5, at 2027-01-06T08:10:00Z
           1,000,000 mg of MAG-2 had been drawn, but only 900,000 mg was received
           inherited by TAB-103

        4. not-calibrated in TAB-103, step S5, at 2027-01-06T10:00:00Z
           PRESS-1's calibration lapsed at 2027-01-06T10:00:00Z
           inherited by TAB-103

        TAB-101: no faults
        TAB-102: HOLD for faults 1, 2
        TAB-103: HOLD for faults 1, 3, 4
        4 faults, affecting 2 of 3 finished batches

        """,
    }
  })
}

test "the exit code is for the batches that were named" with scenarios {
  with_site(Site.example(), () => {
    expect run_command("check site TAB-101")
      == CommandResult { stdout: "TAB-101: no faults\n0 faults, affecting 0 of 1 finished batch\n" }
    expect run_command("check site TAB-101 TAB-103").exit_code == 1
  })
}

// A site that's generated whole has faults nearly everywhere. These sites have few or none, so a
// batch often passes beside one that's held, and a single missed fault changes a verdict.
test "on a nearly sound site, the report and the exit code are the model's" (
  slips: [Slip?; 3],
  named: List<Batch>,
  has_recipes: Bool,
) with scenarios {
  sound = if has_recipes { World.sound_with_recipes() } else { World.sound() }
  world = sound.with_slips(slips.filter_map(slip => slip))
  with_site(world.site(), () => {
    result = run_command("check site {named.map(batch => batch.label()).join(" ")}")
    expected = world.expected_report(named)
    expect CommandResult { ..result, stdout: outline(result.stdout) } == CommandResult {
      stdout: expected,
      exit_code: if expected.starts_with("1. ") { 1 } else { 0 },
    }
  })
}

test "no file may be missing, and neither recipe file may be there alone" with scenarios {
  file = each(load.File.all)
  path = "site/{file.file_name()}"
  site = if file.is_for_recipes() { Site.example_with_recipes() } else { Site.example() }
  with_site(site, () => {
    remove_file(path)
    expect run_command(each("check site", "trace site TAB-101"))
      == refused("{path}: no such file or folder")
  })
}

// Changes one byte of one file, or cuts the file off there.
test "damaged records are reviewed or refused, and never crash the checker" (
  file: load.File,
  position: u16,
  new_byte: u8?,
  has_recipes: Bool,
) with scenarios {
  needs_recipes = has_recipes or file.is_for_recipes()
  site = if needs_recipes { Site.example_with_recipes() } else { Site.example() }
  var bytes = site.text(file).into_bytes()
  index = Int(position) % bytes.size
  if new_byte is some(byte) { bytes[index] = byte } else { bytes.truncate(index) }

  with_site(site, () => {
    write_file("site/{file.file_name()}", bytes)
    result = run_command("check site")
    if result.exit_code == 2 {
      expect result.stdout == "" and result.stderr.starts_with("batchcheck: ")
    } else {
      expect result.exit_code == (if result.stdout.starts_with("1. ") { 1 } else { 0 })
      expect result.stderr == "" and result.stdout.contains(", affecting ")
    }
  })
}

test "bad input ends with code 2 and no report" with scenarios {
  with_site(Site.example(), () => {
    expect run_command("trace site TAB-9") == refused("TAB-9 isn't in lots.csv")
    expect run_command("check site TAB-101 TAB-10") == refused("TAB-10 isn't in lots.csv")
    expect run_command("check site GRAN-2") == refused("GRAN-2 isn't a finished batch")
    expect run_command("trace nowhere A") == refused("nowhere/lots.csv: no such file or folder")
    write_site("site", Site.example().with_heading(:draws, "amount_mg", "amount"))
    expect run_command("trace site TAB-101")
      == refused("draws.csv, line 1: the header has no column named amount_mg")
  })
}
