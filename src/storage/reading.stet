// Replays the journal into a history, and stops if it's damaged or has lost a confirmed change.
part of journal

// In a function's claims, this says that the history is just as the latest record left it, or is
// empty if there has been none. If each record finds it so too, it's what they all make, in order.
spec fn is_replayed(history: History) -> Bool {
  (replay never called and history.is_empty())
    or (last replay(left, _) returned _ and identical(left, history))
}

// The history is at least as large as the store's tally of what it has confirmed, and the tally's
// fingerprint was among those of its records.
spec fn has_lost_nothing(history: History) -> Bool {
  last tally.read(_) returned confirmed
    and last tally.refuse_loss(_, _, fingerprints) returned _
    and confirmed.is_kept_by(history.size(), fingerprints)
}

// A history, and the fingerprint of each record that it was made from.
data Replayed { history: History, fingerprints: List<u64> }

spec fn Replayed.was_held_to(self, confirmed: Tally) -> Bool {
  last tally.refuse_loss(given, _, fingerprints) returned _
    and (given == confirmed and fingerprints == @fingerprints)
    and confirmed.is_kept_by(@history.size(), @fingerprints)
}

// Replays the journal, and fails if it's damaged or lacks a change that was confirmed.
fn read_whole(folder: Path, confirmed: Tally) -> Replayed {
  claim never uses files except [files.read]
  claim if succeeds { wal.read(folder, log_name) returned _ }
  claim if succeeds { replay never returned false }
  claim before replay(found, _) { is_replayed(found) }
  claim if succeeds { result.was_held_to(confirmed) }

  // These two are the halves of `is_replayed(result.history)`, which is far harder to prove whole.
  claim fails or replay called or result.history.is_empty()
  claim fails
    or replay never called
    or (last replay(left, _) returned _ and identical(left, result.history))

  // A journal that could be read is only turned down if it has lost something.
  claim succeeds or wal.read failed _ or tally.refuse_loss failed _

  var history = History.new(), fingerprints = List<u64>()
  wal.read(folder, log_name, record => {
    claim last replay(_, record) returned was_taken and result == was_taken

    tally.add_fingerprint(edit fingerprints, record)
    replay(edit history, record)
  }) catch error.Error { cause: :damaged, .. } {
    fail damaged()
  }

  tally.refuse_loss(confirmed, history.count(), fingerprints)
  Replayed { history, fingerprints }
}

fn damaged() -> error.Error { error.other("the journal is damaged. {tally.backup_advice}") }

// With one of the log's files missing, the rest shows whether there ever was a store.
fn refuse_partial_store(folder: Path, confirmed: Tally) {
  if confirmed.count > 0 or has_written_file(folder) {
    fail error.other("journal.0 or journal.1 is missing from the store. {tally.backup_advice}")
  }
}

// Reading the log fails in the same way whether one of its two files is missing, or both are.
fn has_written_file(folder: Path) -> Bool {
  log_numbers.any(number => io.stat(log_file(folder, number)) is some(file) and file.size > 0)
}
