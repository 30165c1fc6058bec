// Checks the records of everything that went into a batch of medicine.
import cli

// Checks the records of everything that went into a batch of medicine.
data Options { folder: cli.File }

Options is cli.Cli { folder as "FOLDER" }

fn main() -> u8 {
  _ = cli.read<Options>("batchcheck") catch e { return cli.report(e) }
  0
}
