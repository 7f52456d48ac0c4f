// Keeps the history in a folder, as a journal with one record for each import, check or withdrawal.
//
// The log keeps a record whole or not at all, so a change must never be split over several. Nothing
// in a history is ever erased, so a checkpoint would save nothing, and none is made.
//
// A report calls `load`, and a change calls `commit`. The parts have their steps.
pub module

part reading, saving, stand_in, turns

import bytes
import error
import io
import system { Disk, Fs }
import rules/electrode { Entry }
import rules/history { Change, Conflict, History, is_alike }
import rules/records { Prepared, prepare, replay }
import server/wal
import ./layout { log_file, log_file_name, log_name, log_numbers }
import ./tally { Tally }
import ./watch { Watch }

pub data Committed {
  change: Change,         // With its electrode spelled as it's stored.
  history: History,       // As the change left it.
  affected: Int,          // How many readings or checks it added or withdrew.
  held_back: Int,         // How many of its readings were left out for equaling a withdrawn one.
  new_names: List<Text>,  // The electrodes that it brought in.
}

// After a crash, the log needs room for a copy of itself before it can vouch for its last record.
pub type NeedsRoom {}

// A crash during the first change can leave an empty journal, which has to look the same as none.
pub type NoStore {}

// Replays the journal, and changes no file. It waits while another command is saving a change.
pub fn load(folder: Path) -> History {
  claim never uses files except [files.read, io.lock, io.File.lock]
  claim if succeeds { wal.read(folder, log_name) returned _ }
  claim if succeeds { replay never returned false }
  claim before replay(found, _) { is_replayed(found) }
  claim if succeeds { is_replayed(result) }
  claim if succeeds { has_lost_nothing(result) }

  // A journal that could be read is only turned down if it has lost something, or is empty.
  claim succeeds
    or wal.read never returned _
    or tally.refuse_loss failed _
    or replay never called
    or (last replay(left, _) returned _ and left.is_empty())

  _turn = start_reading(folder)
  confirmed = tally.read(folder)
  history = read_whole(folder, confirmed).history catch error.Error { cause: :missing, .. } {
    refuse_partial_store(folder, confirmed)
    fail NoStore {}
  }

  if history.is_empty() { fail NoStore {} }
  history
}

// Saves a change. If there's no store, an import or a check creates it, and a withdrawal is
// refused. It waits while another command uses the store.
pub fn commit(folder: Path, take change: Change, reinstates: Bool) -> Committed {
  // What's confirmed is in the history, and if it's new, in one record that the log has synced.
  claim if succeeds and result.change is :checked(check) {
    result.history.verdict(check.electrode, check.at) == check.verdict
  }

  claim if succeeds and change is :imported(all) {
    every series in all {
      every reading in series.readings {
        result.history.raw(series.electrode, reading.at) == reading.raw
          or (not reinstates and result.history.is_withdrawn(series.electrode, reading.entry()))
      }
    }
  }

  claim if succeeds and result.affected > 0 { wal.BlockingLog.append returned _ }
  claim wal.BlockingLog.append.calls.size <= 1

  // Only `add_change` opens the log. That may trim or copy it, so it waits until the whole journal
  // has been replayed, and nothing is known to be lost.
  claim never uses files except [
    io.make_folders,
    io.lock,
    files.read,
    read_with_stand_in,
    add_change,
  ]
  claim before replay(found, _) { is_replayed(found) }
  claim before add_change(_, _, confirmed, replayed, _, _) {
    (wal.read(folder, log_name) returned _ or has_written_file(folder) returned false)
      and replay never returned false
      and is_replayed(replayed.history)
      and has_lost_nothing(replayed.history)
      and last tally.read(folder) returned counted
      and counted == confirmed
      and tally.refuse_loss(confirmed, _, _) returned _
  }

  // It's given this very change, once, and has the last word.
  claim add_change.calls.size <= 1
  claim before add_change(_, store, _, _, given, asked) {
    identical(store, folder) and given == change and asked == reinstates
  }

  claim succeeds or add_change never returned _
  claim if succeeds {
    last add_change returned committed and identical(committed, result)
  }

  // A withdrawal creates no store.
  claim if change is :withdrew(_) { io.make_folders never called }
  claim before add_change(_, _, _, _, _, _) {
    change is not :withdrew(_) or has_written_file(folder) returned true
  }

  // It only turns a change down if the store can't be used, or the change can't be taken.
  claim if fails {
    io.make_folders failed _
      or io.lock failed _
      or wait_for_reports failed _
      or Watch.new failed _
      or Watch.refuse_replacement failed _
      or tally.read failed _
      or read_with_stand_in failed _
      or (change is :withdrew(_)
        and last read_with_stand_in returned found
        and found.history.is_empty())
      or add_change failed _
  }

  needs_store = change is :withdrew(_)
  if not needs_store { io.make_folders(folder) }
  _lock = io.lock("{folder}/") catch e {
    if needs_store and e.reason is :missing { fail NoStore {} }
    fail e
  }

  wait_for_reports(folder)
  var watch = Watch.new(folder)
  confirmed = tally.read(folder)

  // A store that's being replaced can look damaged, or be missing.
  replayed = read_with_stand_in(folder, confirmed) catch e {
    watch.refuse_replacement()
    fail e
  }

  watch.refuse_replacement()
  if needs_store and replayed.history.is_empty() { fail NoStore {} }

  add_change(edit watch, folder, confirmed, replayed, change, reinstates) catch e {
    watch.refuse_replacement()
    fail e
  }
}
