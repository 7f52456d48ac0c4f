// Keeps the history's size, and a fingerprint of its records, in a file beside the journal.
//
// The log takes a damaged or missing end for an interrupted write, and opens without it. It can't
// tell its own files from another copy's either. Only a tally that's kept elsewhere can show which
// changes had been confirmed. It's written after they're synced, so a crash can leave it behind the
// journal, but never ahead.
import error
import io
import xxh
import ./layout { tally_file }

// What to tell the crew whenever a command stops for damage or loss.
internal const backup_advice: LogLine = "Keep the store's files as they are, and restore a backup"

// Earlier builds wrote no fingerprint.
internal data Tally { count: Int, fingerprint: u64? }

// Each record has a fingerprint, which covers it and all of the records before it.
internal fn add_fingerprint(edit fingerprints: List<u64>, record: [u8]) {
  fingerprints.push(xxh.xxh64(record, seed: fingerprints.last() else 0))
}

// A store has no tally until its first change is complete, or once a user has accepted a loss.
internal fn read(folder: Path) -> Tally {
  saved = io.read(tally_file(folder)) catch io.Error { reason: :missing, .. } {
    return Tally { count: 0, fingerprint: none }
  }

  parse(saved) else fail error.other(
    "journal.count is damaged. {backup_advice}, or remove journal.count from the store to go on"
  )
}

fn parse(saved: [u8]) -> Tally? {
  (digits, rest) = saved.trim().cut(' ')
  count = try digits.to_int()
  if count <= 0 { return none }
  fingerprint = rest else return Tally { count, fingerprint: none }
  Tally { count, fingerprint: try fingerprint.to_u64() }
}

// A journal of this size, with these fingerprints, starts with the records that were confirmed.
internal spec fn Tally.is_kept_by(self, size: Int, fingerprints: [u64]) -> Bool {
  @count <= size and (@fingerprint is not some(confirmed) or fingerprints.has(confirmed))
}

internal fn refuse_loss(confirmed: Tally, size: Int, fingerprints: [u64]) {
  claim succeeds == confirmed.is_kept_by(size, fingerprints)

  if size < confirmed.count {
    fail error.other(
      "the journal has lost {confirmed.count - size} of its {confirmed.count} readings and checks, or withdrawals of them. {backup_advice}, or remove journal.count from the store to go on without them"
    )
  }

  if confirmed.fingerprint is some(fingerprint) and not fingerprints.has(fingerprint) {
    fail error.other(
      "the journal has lost a confirmed change and has others in its place, as if it came from another copy of the store. {backup_advice}, or remove journal.count from the store to go on without that change"
    )
  }
}

// Writes the tally unless it's up to date. Even a repeat may have to, if the tally is an earlier
// build's or the first try was interrupted just before this.
internal fn catch_up(folder: Path, confirmed: Tally, count: Int, fingerprints: [u64]) {
  if count != confirmed.count or (count != 0 and confirmed.fingerprint is none) {
    write(folder, count, fingerprints.last() else panic("a history is made of records"))
  }
}

// The journal is synced by now, so a failure here is no reason to report that the change failed.
fn write(folder: Path, count: Int, fingerprint: u64) {
  io.save(tally_file(folder), "{count} {fingerprint}\n") catch e {
    Log.line("electrodes: the change is saved, but its loss wouldn't be noticed yet: {e}")
  }
}
