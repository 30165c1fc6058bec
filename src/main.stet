// batchcheck: reads a site's records from a folder, and reports on its batches.
import cli
import io
import system
import ./load
import ./records { Records }
import ./sheet { BadRecord }
import ./trace { trace_back }

// Checks the records of everything that went into a batch of medicine.
type Command =
  | trace(folder: cli.File, lot: Text)  // show the steps and lots that went into a lot

Command is cli.Cli

type UnknownName { problem: Text }

// What to print, and the code to exit with.
type Answer { text: Text, exit_code: u8 = 0 }

const exit_bad_input = 2
const exit_output_lost = 3

fn read_records(folder: Path) -> Records {
  load.load(file => io.read_text("{folder}/{file.file_name()}"))
}

fn answer(command: Command) -> Answer {
  match command {
    :trace(folder, name) => {
      records = read_records(folder.path())
      lot = records.find_lot(name) else fail UnknownName { problem: "{name} isn't in lots.csv" }
      Answer { text: trace_back(records, lot) }
    }
  }
}

fn report_error(exit_code: u8, message: Str) -> u8 {
  io.report(exit_code, "batchcheck: {system.unquoted_line(message)}")
}

fn main() -> u8 {
  command = cli.read<Command>("batchcheck") catch e { return cli.report(e) }
  reply = answer(command) catch failure {
    return report_error(exit_bad_input, match failure {
      io.Error(e) => "{e.unquoted()}"
      BadRecord(e) => "{e.file}, line {e.line}: {e.problem}"
      UnknownName(e) => e.problem
    })
  }

  io.write_stdout(reply.text) catch e {
    return report_error(exit_output_lost, "the report is incomplete: {e}")
  }

  reply.exit_code
}
