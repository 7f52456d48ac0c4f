// Keeps the history's size in a file beside the journal. It grows with every change that's saved.
//
// The log takes a damaged or missing end for an interrupted write, and opens without it. Only a
// count that's kept elsewhere can show that those changes had been confirmed. It's written after
// they're synced, so a crash can leave it too low, but never too high.
import error
import io

// What to tell the crew whenever a command stops for damage or loss.
internal const backup_advice: LogLine = "Keep the store's files as they are, and restore a backup"

// A store has no count until its first change is complete, or once a user has accepted a loss.
internal fn read(folder: Path) -> Int {
  saved = io.read("{folder}/journal.count") catch io.Error { reason: :missing, .. } { return 0 }
  if saved.trim().to_int() is some(count) and count > 0 { return count }
  fail error.other(
    "journal.count is damaged. {backup_advice}, or remove journal.count from the store to go on"
  )
}

internal fn refuse_loss(confirmed: Int, found: Int) {
  claim fails == (found < confirmed)

  if found < confirmed {
    fail error.other(
      "the journal has lost {confirmed - found} of its {confirmed} readings and checks, or withdrawals of them. {backup_advice}, or remove journal.count from the store to go on without them"
    )
  }
}

// The journal is synced by now, so a failure here is no reason to report that the change failed.
internal fn write(folder: Path, count: Int) {
  io.save("{folder}/journal.count", "{count}\n") catch e {
    Log.line("electrodes: the change is saved, but its loss wouldn't be noticed yet: {e}")
  }
}
