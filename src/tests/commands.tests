// Helpers that run commands, and read what they print.
import server/scenarios {
  CommandResult, check_all_or_nothing, check_concurrent, run_command, write_file,
}
import ./samples { readings_header }

// Runs a command on the store, expects it to succeed, and returns what it printed.
pub fn output_of(command: Str) -> Text {
  outcome = run_command("store {command}")
  expect outcome.exit_code == 0
  outcome.stdout
}

pub fn run_all(commands: [Str]) {
  for command in commands { _ = output_of(command) }
}

// Returns one column of a table that a command prints.
pub fn column_of(command: Str, column: Int) -> List<Text> {
  output_of(command).lines()[1..].map(line => Text(line.split(',').list()[column]))
}

pub fn refusal(message: Str) -> CommandResult {
  CommandResult { exit_code: 1, stderr: "electrodes: {message}\n" }
}

// The lines about new electrodes, without what the log says as it creates a store.
pub fn news_in(outcome: CommandResult) -> List<Text> {
  outcome.stderr.lines().filter(line => line.contains("new to the store")).map(line => Text(line))
}

// Gives each of these electrodes one reading.
pub fn import_names(names: [Str]) {
  rows = names.map(name => "{name},2026-03-01T08:00:00Z,-850\n")
  write_file("names.csv", readings_header + rows.join(""))
  _ = output_of("import names.csv")
}

// Between them, these show all that a store holds. Each can also be given an --electrode.
pub const whole_reports: List<Text> = ["list", "corrections", "checks", "withdrawn"]

pub fn report_commands(store: Str) -> List<Text> { whole_reports.map(report => "{store} {report}") }

pub fn run_reports(store: Str) -> List<CommandResult> {
  report_commands(store).map(command => run_command(command))
}

// Tries a kill, a power loss and a failing disk at each of the command's file operations.
pub fn expect_all_or_nothing(command: Str) {
  check_all_or_nothing("store {command}", reads: report_commands("store"))
}

pub fn expect_turns_taken(first: Str, second: Str) {
  check_concurrent("store {first}", "store {second}", reads: report_commands("store"))
}
