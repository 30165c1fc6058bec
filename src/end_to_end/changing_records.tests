// Records that change while they're being read.
import file_details
import io
import sim
import server/scenarios { CommandResult, main_host, run_command, write_file }
import ../load
import ../main { refused, with_programs }
import ../sites { Site }

// Writes the example with its recipes. In the later version the dates and some names differ, so
// that none of its files could pass for the earlier one's, though each is the same size.
fn write_version(folder: Str, is_later: Bool, has_recipes: Bool) {
  site = if has_recipes { Site.example_with_recipes() } else { Site.example() }
  for file in site.files() {
    text = site.text(file)
    later =
      text.replace("202", "203").replace("PRESS", "PUNCH").replace("S1", "S9").replace("G1", "G9")
    write_file("{folder}/{file.file_name()}", if is_later { later } else { text })
  }
}

type Upheaval =
  | link_moved
  | folder_replaced
  | folder_removed
  | files_replaced
  | files_rewritten
  | rewritten_in_one_tick  // The disk's clock is too coarse to show it.
  | two_files_rewritten    // The old draws with the new cleanings would pass TAB-101.
  | file_removed
  | recipes_added
  | recipes_removed

// Makes site a link to the earlier version, in old/, and puts the later one in new/.
fn Upheaval.prepare(self) {
  write_version("old", is_later: false, has_recipes: self is not :recipes_added)
  write_version("new", is_later: true, has_recipes: true)
  if self is :two_files_rewritten {
    uncleaned = Site.example().minus(:cleanings, "PRESS-1,2027-01-02")
    write_file("old/cleanings.csv", uncleaned.text(:cleanings))
  }

  file_details.make_symlink("old", "site")
}

fn Upheaval.happen(self) {
  match self {
    :link_moved => {
      io.remove("site")
      file_details.make_symlink("new", "site")
    }
    :folder_replaced => {
      io.remove_tree("old")
      io.rename("new", "old")
    }
    :folder_removed => io.remove_tree("old")
    :files_replaced => for name in io.list_names("new") { io.rename("new/{name}", "old/{name}") }
    :files_rewritten | :recipes_added => write_version("old", is_later: true, has_recipes: true)
    :rewritten_in_one_tick => main_host().edit_disk(disk => {
      for file in load.File.all {
        disk.files["old/{file.file_name()}"] = disk.files["new/{file.file_name()}"]
      }
    })
    :two_files_rewritten => {
      // The missing cleaning is entered, but S2 overdraws. S3's draw is there to change the trace.
      later = Site.example()
        .plus(:draws, ["S2,MAG-2,500000,2027-01-03T09:00:00Z", "S3,API-7,0,2027-01-04T09:00:00Z"])
      write_file("old/cleanings.csv", later.text(:cleanings))
      write_file("old/draws.csv", later.text(:draws))
    }
    :file_removed => io.remove("old/uses.csv")
    :recipes_removed => {
      io.remove("old/recipes.csv")
      io.remove("old/ingredients.csv")
      write_version("old", is_later: true, has_recipes: false)
    }
  }
}

// Stands in for the programs that make the exports, which are called prepare and happen.
fn Upheaval.run(self, program: Str) -> u8 {
  {
    if program == "prepare" { @prepare() } else { @happen() }
  } catch e {
    panic("{e}")
  }

  0
}

fn run_program(program: Str) { expect run_command("", program: program).exit_code == 0 }

fn Upheaval.with_records(self, scene: fn()) {
  with_programs(
    program => @run(program),
    () => {
      run_program("prepare")
      scene()
    },
  )
}

test "whenever the records change, the answer is one version's, or says that they changed"
    with scenarios {
  upheaval = each(Upheaval.all)
  command = each("check site", "trace site GRAN-2")
  var allowed = List<CommandResult>()
  upheaval.with_records(() => {
    allowed.push(run_command(command))
    run_program("happen")
    allowed.push(run_command(command))
  })

  expect allowed[0].stderr == "" and allowed[1] != allowed[0]
  allowed.push(refused("the records changed while they were being read, so try again"))

  var operation = 0, was_reached = true
  while was_reached {
    operation += 1
    upheaval.with_records(() => {
      (result, happened) = sim.pause_at_file_operation(
        operation,
        1m,
        () => run_command(command),
        _ => run_program("happen"),
      )
      expect allowed.has(result)
      was_reached = happened is not none
    })
  }

  expect operation > load.File.all.size
}
