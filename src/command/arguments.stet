// The command line, and which function each command runs.
pub module

import cli
import ./changes

// Keeps reference electrodes' readings in the folder STORE, and corrects them when a check fails.
data Arguments { store: cli.File, command: Command }

type Command =
  | import_file(file: cli.File)  // add the readings in a CSV file (electrode,time,potential_mv)

Arguments is cli.Cli { store as "STORE", command as "COMMAND" }
Command is cli.Cli { import_file as "import" }

// Runs the command that the arguments name, and returns the exit code.
pub fn run() -> u8 {
  arguments = cli.read<Arguments>("electrodes", reject_repeats: true) catch e {
    return cli.report(e)
  }

  dispatch(arguments.store.path(), arguments.command) catch failure { return failure.report() }
  0
}

fn dispatch(store: Path, command: Command) {
  match command {
    :import_file(file) => changes.import_file(store, file)
  }
}
