// batchcheck: reads a site's records from a folder, and reports on its batches.
import cli
import io
import system
import ./load
import ./records { LotId, Records }
import ./release { is_fit, review_batches }
import ./report { is_reviewed }
import ./sheet { BadRecord }
import ./snapshot { RecordsChanged, Snapshot }
import ./trace { trace_back }

// Checks the records of everything that went into a batch of medicine.
type Command =
  // list the faults, in all batches or in those named
  | check(folder: cli.File, batches: List<Text>)
  | trace(folder: cli.File, lot: Text)  // show the steps and lots that went into a lot

Command is cli.Cli

type UnknownName { problem: Text }

// What to print, and the code to exit with.
type Answer { text: Text, exit_code: u8 = 0 }

const exit_faults_found = 1
const exit_bad_input = 2
const exit_output_lost = 3

fn read_records(folder: Path) -> Records {
  claim if succeeds { result.is_linked() }

  var files = Snapshot.of(folder)
  load.load(files.found(), file => files.take_text(file))
}

fn find_lot(records: Records, name: Str) -> LotId {
  records.find_lot(name) else fail UnknownName { problem: "{name} isn't in lots.csv" }
}

fn find_batch(records: Records, name: Str) -> LotId {
  lot = find_lot(records, name)
  if records.lots[lot].kind is not :finished {
    fail UnknownName { problem: "{name} isn't a finished batch" }
  }

  lot
}

fn check(records: Records, chosen: Set<LotId>) -> Answer {
  proved require records.is_linked()
  claim result.text == review_batches(records, chosen).text
  claim result.exit_code == if review_batches(records, chosen).listings.size == 0 { 0 } else { 1 }

  // A script that goes by the exit code alone never passes an unfit batch.
  claim every batch: LotId {
    if result.exit_code == 0 and is_reviewed(records, chosen, batch) { is_fit(records, batch) }
  }

  report = review_batches(records, chosen)
  prove every verdict in report.verdicts {
    if verdict.fault_numbers.size > 0 {
      report.listings.get(verdict.fault_numbers[0] - 1) is not none
    }
  }

  Answer {
    text: report.text,
    exit_code: if report.listings.is_empty() { 0 } else { exit_faults_found },
  }
}

fn answer(command: Command) -> Answer {
  match command {
    :check(folder, names) => {
      records = read_records(folder.path())
      chosen = Set.of(names.map(name => find_batch(records, name)))
      check(records, chosen)
    }
    :trace(folder, name) => {
      records = read_records(folder.path())
      Answer { text: trace_back(records, find_lot(records, name)) }
    }
  }
}

fn report_error(exit_code: u8, message: Str) -> u8 {
  io.report(exit_code, "batchcheck: {system.unquoted_line(message)}")
}

fn main() -> u8 {
  command = cli.read<Command>("batchcheck") catch e { return cli.report(e) }
  reply = answer(command) catch failure {
    return report_error(exit_bad_input, match failure {
      io.Error(e) => "{e.unquoted()}"
      BadRecord(e) => "{e.file}, line {e.line}: {e.problem}"
      RecordsChanged(_) => "the records changed while they were being read, so try again"
      UnknownName(e) => e.problem
    })
  }

  io.write_stdout(reply.text) catch e {
    return report_error(exit_output_lost, "the report is incomplete: {e}")
  }

  reply.exit_code
}
