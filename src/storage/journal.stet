// Keeps the history in a folder, as a journal with one record for each import, check or withdrawal.
//
// The log keeps a record whole or not at all, so a change must never be split over several. Nothing
// in a history is ever erased, so a checkpoint would save nothing, and none is made.
pub module

part turns

import bytes
import error
import io
import system { Disk, Fs }
import rules/electrode { Entry }
import rules/history { Change, ConfusableName, Conflict, History, is_alike }
import rules/records { Prepared, prepare, replay }
import server/wal
import ./layout { log_file, log_file_name, log_name, log_numbers }
import ./tally { Tally }
import ./watch { Watch }

pub data Committed {
  change: Change,         // With its electrode spelled as it's stored.
  history: History,       // As the change left it.
  affected: Int,          // How many readings or checks it added or withdrew.
  held_back: Int,         // How many of its readings were left out for equaling a withdrawn one.
  new_names: List<Text>,  // The electrodes that it brought in.
}

// After a crash, the log needs room for a copy of itself before it can vouch for its last record.
pub type NeedsRoom {}

// A crash during the first change can leave an empty journal, which has to look the same as none.
pub type NoStore {}

// In a function's claims, this says that the history is just as the latest record left it, or is
// empty if there has been none. If each record finds it so too, it's what they all make, in order.
spec fn is_replayed(history: History) -> Bool {
  (replay never called and history.is_empty())
    or (last replay(left, _) returned _ and identical(left, history))
}

// The history is at least as large as the store's tally of what it has confirmed, and the tally's
// fingerprint was among those of its records.
spec fn has_lost_nothing(history: History) -> Bool {
  last tally.read(_) returned confirmed
    and last tally.refuse_loss(_, _, fingerprints) returned _
    and confirmed.is_kept_by(history.size(), fingerprints)
}

// Replays the journal, and changes no file. It waits while another command is saving a change.
pub fn load(folder: Path) -> History {
  claim never uses files except [files.read, io.lock, io.File.lock]
  claim if succeeds { wal.read(folder, log_name) returned _ }
  claim if succeeds { replay never returned false }
  claim before replay(found, _) { is_replayed(found) }
  claim if succeeds { is_replayed(result) }
  claim if succeeds { has_lost_nothing(result) }

  // A journal that could be read is only turned down if it has lost something, or is empty.
  claim succeeds
    or wal.read never returned _
    or tally.refuse_loss failed _
    or replay never called
    or (last replay(left, _) returned _ and left.is_empty())

  _turn = start_reading(folder)
  confirmed = tally.read(folder)
  history = read_whole(folder, confirmed).history catch error.Error { cause: :missing, .. } {
    refuse_partial_store(folder, confirmed)
    fail NoStore {}
  }

  if history.is_empty() { fail NoStore {} }
  history
}

// With one of the log's files missing, the rest shows whether there ever was a store.
fn refuse_partial_store(folder: Path, confirmed: Tally) {
  if confirmed.count > 0 or has_written_file(folder) {
    fail error.other("journal.0 or journal.1 is missing from the store. {tally.backup_advice}")
  }
}

// A history, and the fingerprint of each record that it was made from.
data Replayed { history: History, fingerprints: List<u64> }

spec fn Replayed.was_held_to(self, confirmed: Tally) -> Bool {
  last tally.refuse_loss(given, _, fingerprints) returned _
    and (given == confirmed and fingerprints == @fingerprints)
    and confirmed.is_kept_by(@history.size(), @fingerprints)
}

// Replays the journal, and fails if it's damaged or lacks a change that was confirmed.
fn read_whole(folder: Path, confirmed: Tally) -> Replayed {
  claim never uses files except [files.read]
  claim if succeeds { wal.read(folder, log_name) returned _ }
  claim if succeeds { replay never returned false }
  claim before replay(found, _) { is_replayed(found) }
  claim if succeeds { is_replayed(result.history) }
  claim if succeeds { result.was_held_to(confirmed) }

  // A journal that could be read is only turned down if it has lost something.
  claim succeeds or wal.read never returned _ or tally.refuse_loss failed _
  claim succeeds or wal.read failed _ or tally.refuse_loss failed _

  var history = History.new(), fingerprints = List<u64>()
  wal.read(folder, log_name, record => {
    claim last replay(_, record) returned was_taken and result == was_taken

    tally.add_fingerprint(edit fingerprints, record)
    replay(edit history, record)
  }) catch error.Error { cause: :damaged, .. } {
    fail damaged()
  }

  tally.refuse_loss(confirmed, history.count(), fingerprints)
  Replayed { history, fingerprints }
}

fn damaged() -> error.Error { error.other("the journal is damaged. {tally.backup_advice}") }

// Reading the log fails in the same way whether one of its two files is missing, or both are.
fn has_written_file(folder: Path) -> Bool {
  log_numbers.any(number => io.stat(log_file(folder, number)) is some(file) and file.size > 0)
}

// Replays what opening the log would find, and leaves the store's files as they were.
fn read_with_stand_in(folder: Path, confirmed: Tally) -> Replayed {
  // It writes to no file, and removes exactly the one that it made, unless that has been filled.
  claim never uses files except [
    files.read,
    io.Folder.open_to_edit,
    io.Folder.create_new,
    io.Folder.remove,
  ]
  claim before io.Folder.remove(_, name, _) { io.Folder.create_new(_, name) returned _ }
  claim after io.Folder.create_new(_, name) returned _ { remove_stand_in(_, name) called }

  claim if succeeds { replay never returned false and is_replayed(result.history) }
  claim if succeeds { result.was_held_to(confirmed) }

  // It has no reason of its own to turn a journal down.
  claim if fails {
    io.stat failed _
      or io.exists failed _
      or io.Folder.open_to_edit failed _
      or io.Folder.create_new failed _
      or remove_stand_in failed _
      or wal.read failed _
      or tally.refuse_loss failed _
  }

  if not has_written_file(folder) {
    tally.refuse_loss(confirmed, 0, [])
    return Replayed { history: History.new(), fingerprints: [] }
  }

  missing = log_numbers.find_where(number => not io.exists(log_file(folder, number)))
    else return read_whole(folder, confirmed)

  // One of the two files is a spare, which the log can do without. But it can only be read with
  // both, so an empty file stands in for the missing one meanwhile.
  // The folder is held open, so that if it's replaced, the other store doesn't lose that file.
  held = io.Folder.open_to_edit(folder)
  stand_in = log_file_name(missing)
  _ = held.create_new(stand_in, replacing: log_file_name(1 - missing))
  replayed = read_whole(folder, confirmed) catch e {
    remove_stand_in(held, stand_in)
    fail e
  }

  remove_stand_in(held, stand_in)
  replayed
}

// It's only filled if another store has been copied over this one.
fn remove_stand_in(folder: io.Folder, name: Str) {
  claim if succeeds {
    last io.Folder.stat(_, name) returned found
      and (io.Folder.remove(_, name) returned _) == (found is some(file) and file.size == 0)
  }

  if folder.stat(name)?.size == 0 { folder.remove(name) }
}

// Opens the log for writing, which may trim its end or copy it. It has to have these very records.
fn open_log(folder: Path, fingerprints: [u64]) -> wal.BlockingLog {
  var found = List<u64>()
  log = wal.open_blocking(folder, log_name, record => {
    tally.add_fingerprint(edit found, record)
    true
  }) catch error.Error { cause: :damaged, .. } {
    fail damaged()
  }

  if found != fingerprints {
    fail error.other("the journal changed while it was being read")
  }

  log
}

// Saves a change. If there's no store, an import or a check creates it, and a withdrawal is
// refused. It waits while another command uses the store.
pub fn commit(folder: Path, take change: Change, reinstates: Bool) -> Committed {
  // A change that added anything is only confirmed once the log has synced it.
  claim if succeeds and result.affected > 0 { wal.BlockingLog.append returned _ }

  claim if succeeds and result.change is :checked(check) {
    result.history.verdict(check.electrode, check.at) == check.verdict
  }

  claim if succeeds and change is :imported(all) {
    every series in all {
      every reading in series.readings {
        result.history.raw(series.electrode, reading.at) == reading.raw
          or (not reinstates and result.history.is_withdrawn(series.electrode, reading.entry()))
      }
    }
  }

  // There is only one record, and it holds the very change that was applied.
  claim wal.BlockingLog.append.calls.size <= 1
  claim before wal.BlockingLog.append(_, record) {
    last History.apply(_, applied) returned _ and bytes.spells(record, applied)
  }

  // Opening the log may trim or copy it, so that waits until nothing is known to be lost.
  claim before wal.open_blocking(_, _, _) {
    last tally.read(folder) returned confirmed and tally.refuse_loss(confirmed, _, _) returned _
  }

  // The change is judged against the whole journal, and only `save` adds to that.
  claim before save(_, _, _, _) {
    wal.open_blocking(folder, log_name) returned _ and replay never returned false
  }

  claim before save(_, _, _, _) {
    wal.read(folder, log_name) returned _ or has_written_file(folder) returned false
  }

  claim before replay(found, _) { is_replayed(found) }
  claim before save(_, stored, given, asked) {
    stored.is_respelling(given, change) and asked == reinstates and is_replayed(stored)
  }

  claim before save(_, stored, _, _) { has_lost_nothing(stored) }
  claim before save(_, stored, given, _) { stored.find_confusable_name(given) is none }
  claim never uses files except [
    io.make_folders,
    io.lock,
    files.read,
    tally.read,
    tally.write,
    read_with_stand_in,
    wal.open_blocking,
    wal.BlockingLog.repair,
    save,
  ]
  claim if succeeds {
    last save(_, updated, given, _) returned saved
      and given == result.change
      and saved.affected == result.affected
      and saved.held_back == result.held_back
      and identical(updated, result.history)
  }

  // A check is only called stray by the stored history, and under the spelling that it would get.
  claim before History.refuse_stray(stored, check) {
    is_replayed(stored) and stored.is_respelling(:checked(check), change)
  }

  // Which electrodes are new is decided by the history from before the change.
  claim before save(_, stored, given, _) {
    last History.new_names(asked, about) returned _ and identical(asked, stored) and about == given
  }

  claim if succeeds {
    last History.new_names(_, _) returned names
      and result.new_names == names.filter(name => result.history.electrodes.has(name))
  }

  // After a crash, even a repeat isn't confirmed until the log can vouch for what it replayed.
  claim before save(_, _, _, _) { last wal.BlockingLog.repair returned true }

  // Only what's synced is counted, so a crash can't be mistaken for a loss.
  claim before tally.write(_, written, _) {
    last save(_, updated, _, _) returned _ and written == updated.size()
  }

  // A change isn't confirmed while the count is behind or has no fingerprint, without a try at
  // writing it.
  claim fails
    or tally.write(folder, _, _) called
    or (last tally.read(folder) returned counted
      and counted.count == result.history.size()
      and (counted.count == 0 or counted.fingerprint is not none))

  // A withdrawal creates no store.
  claim if change is :withdrew(_) { io.make_folders never called }
  claim before wal.open_blocking(_, _, _) {
    change is not :withdrew(_) or has_written_file(folder) returned true
  }

  // Once a change is saved, nothing turns it down.
  claim succeeds or save never returned _

  // It only turns a change down if the store can't be used, or the change can't be taken.
  claim if fails {
    io.make_folders failed _
      or io.lock failed _
      or wait_for_reports failed _
      or Watch.new failed _
      or Watch.refuse_replacement failed _
      or tally.read failed _
      or read_with_stand_in failed _
      or (change is :withdrew(_)
        and last read_with_stand_in returned found
        and found.history.is_empty())
      or open_log failed _
      or wal.BlockingLog.repair returned false
      or History.respelled(_, change) failed _
      or (last History.respelled(_, change) returned given
        and History.find_confusable_name(_, given) returned some(_))
      or History.refuse_stray failed _
      or save failed _
  }

  needs_store = change is :withdrew(_)
  if not needs_store { io.make_folders(folder) }
  _lock = io.lock("{folder}/") catch e {
    if needs_store and e.reason is :missing { fail NoStore {} }
    fail e
  }

  wait_for_reports(folder)
  var watch = Watch.new(folder)
  confirmed = tally.read(folder)

  // A store that's being replaced can look damaged, or be missing.
  replayed = read_with_stand_in(folder, confirmed) catch e {
    watch.refuse_replacement()
    fail e
  }

  watch.refuse_replacement()
  if needs_store and replayed.history.is_empty() { fail NoStore {} }

  add_change(edit watch, folder, confirmed, replayed, change, reinstates) catch e {
    watch.refuse_replacement()
    fail e
  }
}

// The part of `commit` that writes, and so runs under the watch. With this `with` in `commit`
// itself, the prover can't use what `read_whole` claims.
fn add_change(
  edit watch: Watch,
  folder: Path,
  confirmed: Tally,
  take replayed: Replayed,
  take change: Change,
  reinstates: Bool,
) -> Committed {
  var history = take replayed.history, fingerprints = take replayed.fingerprints
  with Disk, Fs = edit watch {
    var log = open_log(folder, fingerprints)
    if not log.repair() { fail NeedsRoom {} }

    // The name is looked up under the lock, or two commands at once could each bring in a spelling.
    // The record has the stored one, so replaying it never has to look a name up.
    respelled = history.respelled(change)
    if history.find_confusable_name(respelled) is some(name) { fail ConfusableName { name } }
    if respelled is :checked(check) { history.refuse_stray(check) }

    unknown = history.new_names(respelled)
    Prepared { affected, held_back, record } = save(edit log, edit history, respelled, reinstates)
    if record is some(saved) { tally.add_fingerprint(edit fingerprints, saved) }

    // An electrode stays unknown if all of its readings were held back.
    new_names = unknown.filter(name => history.electrodes.has(name))

    // A repeat writes the tally too, if it's an earlier build's or the first try was interrupted
    // just before this.
    count = history.count()
    if count != confirmed.count or (count != 0 and confirmed.fingerprint is none) {
      tally.write(folder, count, fingerprints.last() else panic("a history is made of records"))
    }

    Committed { change: respelled, history, affected, held_back, new_names }
  }
}

// Applies a change to the log's history and appends what's new in it.
// After a failure, the history must be thrown away.
fn save(
  edit log: wal.BlockingLog,
  edit history: History,
  change: Change,
  reinstates: Bool,
) -> Prepared {
  proved require not history.gains_a_spelling(change)

  // No new check goes to a spelling without readings while another spelling of it has some.
  proved require change is not :checked(check) or not history.is_stray(check)

  claim never uses files except [wal.BlockingLog.append]

  // A change that's refused, or that's stored already, appends nothing.
  claim before wal.BlockingLog.append(_, _) {
    (old history).accepts_as_command(change, reinstates)
      and not (old history).is_repeat_as_command(change, reinstates)
  }

  // Any other change is saved, unless the log fails.
  claim (fails Conflict) == not (old history).accepts_as_command(change, reinstates)
  claim succeeds
    == ((old history).accepts_as_command(change, reinstates)
      and wal.BlockingLog.append never failed)
  claim if succeeds {
    (wal.BlockingLog.append returned _)
      == not (old history).is_repeat_as_command(change, reinstates)
  }

  // The history gains and loses exactly what the change says, and the count says how much that was.
  claim if succeeds { history.follows(old history, change, reinstates) }
  claim if succeeds and change is :checked(check) {
    history.verdict(check.electrode, check.at) == check.verdict
  }

  claim if succeeds and change is :imported(all) {
    every series in all {
      every reading in series.readings {
        history.raw(series.electrode, reading.at) == reading.raw
          or (not reinstates and history.is_withdrawn(series.electrode, reading.entry()))
      }
    }
  }

  claim if succeeds { result.affected == history.size() - (old history).size() }
  claim if succeeds {
    (result.affected == 0) == (old history).is_repeat_as_command(change, reinstates)
  }

  // Nothing is erased.
  claim if succeeds {
    every name: Text, entry: Entry {
      if (old history).stands(name, entry) or (old history).was_taken(name, entry) {
        history.stands(name, entry) or history.was_taken(name, entry)
      }
    }
  }

  claim if succeeds { history.withdrawn.starts_with((old history).withdrawn) }

  // No spelling is lost, and only an import can add one to an electrode that the store has held.
  claim if succeeds { history.keeps_spellings(old history, change) }
  claim if succeeds and change is not :imported(_) {
    every name: Text, held: Text {
      if history.has_held(name) and (old history).has_held(held) and is_alike(held, name) {
        (old history).has_held(name)
      }
    }
  }

  // What's withdrawn never stands again unless that's asked for.
  claim if succeeds and not reinstates {
    every name: Text, entry: Entry {
      if (old history).is_withdrawn(name, entry) { history.is_withdrawn(name, entry) }
    }
  }

  // What's appended is the record that `prepare` made, which is what sessions.stet replays.
  claim prepare.calls.size == 1
  claim before prepare(stored, given, asked) {
    identical(stored, old history) and given == change and asked == reinstates
  }

  claim before wal.BlockingLog.append(_, record) {
    last prepare(_, _, _) returned prepared and prepared.record == record
  }

  claim if succeeds {
    last prepare(updated, _, _) returned prepared
      and identical(updated, history)
      and (wal.BlockingLog.append returned _) == (prepared.record is not none)
  }

  // Applying it first keeps a change that would be refused out of the journal.
  prepared = prepare(edit history, change, reinstates)
  if prepared.record is some(record) { log.append(record) }
  prepared
}
