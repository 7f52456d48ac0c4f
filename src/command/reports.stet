// The commands that print from the store, as CSV.
import csv
import error
import io
import rules/electrode { CorrectedReading, Period }
import rules/history { History }
import storage/journal
import ./failure { Failure }
import ./times

const readings_header = "electrode,time,raw_mv,offset_mv,corrected_mv,failed_check\n"

// Prints the corrected readings in a period, of one electrode or of all.
pub fn list(store: Path, only: Text?, period: Period) {
  history = load(store)
  names = chosen_names(history, only)
  print(add => {
    add(readings_header)
    for name in names {
      cell = name_cell(name)
      for reading in history.electrodes[name].corrected(period) { add(reading_row(cell, reading)) }
    }
  })
}

fn reading_row(electrode_cell: Str, reading: CorrectedReading) -> Text {
  start = "{electrode_cell},{times.text(reading.at)},{reading.raw}"
  correction = reading.correction else return "{start},,{reading.value()},\n"
  "{start},{correction.offset},{reading.value()},{times.text(correction.checked_at)}\n"
}

// Only a name can need quotes, or run as a spreadsheet's formula. Given whole rows, the writer
// would quote every cell of a row that has a negative potential, and nearly all rows do.
fn name_cell(name: Str) -> Text {
  var writer = csv.Writer.for_people(',', line_ending: :lf)
  writer.write_cell(name)
  writer.take_text().trim_suffix("\n")
}

// An unknown name is refused, so that a typo doesn't look like an electrode with no readings.
fn chosen_names(history: History, only: Text?) -> List<Text> {
  name = only else return history.electrodes.keys().sorted()
  if not history.electrodes.has(name) {
    fail Failure.refused("the store has no electrode named {name}")
  }

  [name]
}

fn load(store: Path) -> History fails Failure {
  journal.load(store) catch e {
    fail match e {
      journal.NoStore(_) =>
        Failure.refused("there's no store in that folder. An import or a check creates one")
      io.Error(problem) => Failure.broken(problem.unquoted())
      error.Error(problem) => Failure.broken(problem.operator_message())
    }
  }
}

fn print(fill: fn(fn([u8]) fails io.Error) fails io.Error) fails Failure {
  io.with_stdout(fill) catch e {
    fail Failure.broken("the output is incomplete: {e.unquoted()}")
  }
}
