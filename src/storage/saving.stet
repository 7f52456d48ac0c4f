// Writes a change to the store, once `commit` has locked and read it.
part of journal

// The part of `commit` that writes, and so runs under the watch. With this `with` in `commit`
// itself, the prover can't use what `read_whole` claims.
fn add_change(
  edit watch: Watch,
  folder: Path,
  confirmed: Tally,
  take replayed: Replayed,
  take change: Change,
  reinstates: Bool,
) -> Committed {
  // Only `save` adds to the journal. After a crash, even a repeat has to wait until the log can
  // vouch for what it replayed.
  claim never uses files except [
    files.read,
    wal.open_blocking,
    wal.BlockingLog.repair,
    save,
    tally.write,
  ]
  claim before save(_, _, _, _) {
    wal.open_blocking(folder, log_name) returned _ and last wal.BlockingLog.repair returned true
  }

  // The change is judged against the history that was replayed, and only its spelling is altered.
  claim before History.vet_names(stored, typed) {
    identical(stored, replayed.history) and typed == change
  }

  claim before save(_, stored, given, asked) {
    identical(stored, replayed.history)
      and stored.is_respelling(given, change)
      and stored.find_confusable_name(given) is none
      and asked == reinstates
  }

  // A record holds the very change that was applied.
  claim before wal.BlockingLog.append(_, record) {
    last History.apply(_, applied) returned _ and bytes.spells(record, applied)
  }

  // The result is what was saved. Which electrodes are new goes by the history from before that.
  claim if succeeds {
    last save(_, updated, given, _) returned saved
      and given == result.change
      and saved.affected == result.affected
      and saved.held_back == result.held_back
      and identical(updated, result.history)
  }

  claim before save(_, stored, given, _) {
    last History.new_names(asked, about) returned _ and identical(asked, stored) and about == given
  }

  claim if succeeds {
    last History.new_names(_, _) returned names
      and result.new_names == names.filter(name => result.history.electrodes.has(name))
  }

  // The tally only counts what's synced, so a crash can't be mistaken for a loss. If it's behind or
  // has no fingerprint, no change is confirmed without a try at writing it.
  claim before tally.write(_, written, _) {
    last save(_, updated, _, _) returned _ and written == updated.size()
  }

  claim fails
    or tally.write(folder, _, _) called
    or (confirmed.count == result.history.size()
      and (confirmed.count == 0 or confirmed.fingerprint is not none))

  // These are its only reasons to turn a change down, and none comes once the change is saved.
  claim if fails {
    open_log failed _
      or wal.BlockingLog.repair returned false
      or History.vet_names failed _
      or save failed _
  }

  claim succeeds or save never returned _

  var history = take replayed.history, fingerprints = take replayed.fingerprints
  with Disk, Fs = edit watch {
    var log = open_log(folder, fingerprints)
    if not log.repair() { fail NeedsRoom {} }

    // The name is looked up under the lock, or two commands at once could each bring in a spelling.
    // The record has the stored one, so replaying it never has to look a name up.
    respelled = history.vet_names(change)
    unknown = history.new_names(respelled)
    Prepared { affected, held_back, record } = save(edit log, edit history, respelled, reinstates)
    if record is some(saved) { tally.add_fingerprint(edit fingerprints, saved) }
    tally.catch_up(folder, confirmed, history.count(), fingerprints)

    // An electrode stays unknown if all of its readings were held back.
    new_names = unknown.filter(name => history.electrodes.has(name))
    Committed { change: respelled, history, affected, held_back, new_names }
  }
}

// Opens the log for writing, which may trim its end or copy it. It has to have these very records.
fn open_log(folder: Path, fingerprints: [u64]) -> wal.BlockingLog {
  var found = List<u64>()
  log = wal.open_blocking(folder, log_name, record => {
    tally.add_fingerprint(edit found, record)
    true
  }) catch error.Error { cause: :damaged, .. } {
    fail damaged()
  }

  if found != fingerprints {
    fail error.other("the journal changed while it was being read")
  }

  log
}

// Applies a change to the log's history and appends what's new in it.
// After a failure, the history must be thrown away.
fn save(
  edit log: wal.BlockingLog,
  edit history: History,
  change: Change,
  reinstates: Bool,
) -> Prepared {
  proved require not history.gains_a_spelling(change)

  // No new check goes to a spelling without readings while another spelling of it has some.
  proved require change is not :checked(check) or not history.is_stray(check)

  claim never uses files except [wal.BlockingLog.append]

  // A change that's refused, or that's stored already, appends nothing.
  claim before wal.BlockingLog.append(_, _) {
    (old history).accepts_as_command(change, reinstates)
      and not (old history).is_repeat_as_command(change, reinstates)
  }

  // Any other change is saved, unless the log fails.
  claim (fails Conflict) == not (old history).accepts_as_command(change, reinstates)
  claim succeeds
    == ((old history).accepts_as_command(change, reinstates)
      and wal.BlockingLog.append never failed)
  claim if succeeds {
    (wal.BlockingLog.append returned _)
      == not (old history).is_repeat_as_command(change, reinstates)
  }

  // The history gains and loses exactly what the change says, and the count says how much that was.
  claim if succeeds { history.follows(old history, change, reinstates) }
  claim if succeeds { result.affected == history.size() - (old history).size() }
  claim if succeeds {
    (result.affected == 0) == (old history).is_repeat_as_command(change, reinstates)
  }

  // `follows` implies this, but the proof of `commit` needs it spelled out.
  claim if succeeds and change is :imported(all) {
    every series in all {
      every reading in series.readings {
        history.raw(series.electrode, reading.at) == reading.raw
          or (not reinstates and history.is_withdrawn(series.electrode, reading.entry()))
      }
    }
  }

  // Nothing is erased.
  claim if succeeds {
    every name: Text, entry: Entry {
      if (old history).stands(name, entry) or (old history).was_taken(name, entry) {
        history.stands(name, entry) or history.was_taken(name, entry)
      }
    }
  }

  claim if succeeds { history.withdrawn.starts_with((old history).withdrawn) }

  // No spelling is lost, and only an import can add one to an electrode that the store has held.
  claim if succeeds { history.keeps_spellings(old history, change) }
  claim if succeeds and change is not :imported(_) {
    every name: Text, held: Text {
      if history.has_held(name) and (old history).has_held(held) and is_alike(held, name) {
        (old history).has_held(name)
      }
    }
  }

  // What's withdrawn never stands again unless that's asked for.
  claim if succeeds and not reinstates {
    every name: Text, entry: Entry {
      if (old history).is_withdrawn(name, entry) { history.is_withdrawn(name, entry) }
    }
  }

  // What's appended is the record that `prepare` made, which is what sessions.stet replays.
  claim prepare.calls.size == 1
  claim before prepare(stored, given, asked) {
    identical(stored, old history) and given == change and asked == reinstates
  }

  claim before wal.BlockingLog.append(_, record) {
    last prepare(_, _, _) returned prepared and prepared.record == record
  }

  claim if succeeds {
    last prepare(updated, _, _) returned prepared
      and identical(updated, history)
      and (wal.BlockingLog.append returned _) == (prepared.record is not none)
  }

  // Applying it first keeps a change that would be refused out of the journal.
  prepared = prepare(edit history, change, reinstates)
  if prepared.record is some(record) { log.append(record) }
  prepared
}
