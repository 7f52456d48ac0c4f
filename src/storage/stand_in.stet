// How a change reads a journal that may lack its spare file, or may not have been started.
part of journal

// Replays what opening the log would find. If one of its files is missing, this creates an empty
// one for as long as it reads, so the store's files end up as they were.
fn read_with_stand_in(folder: Path, confirmed: Tally) -> Replayed {
  // It writes to no file, and removes exactly the one that it made, unless that has been filled.
  claim never uses files except [
    files.read,
    io.Folder.open_to_edit,
    io.Folder.create_new,
    io.Folder.remove,
  ]
  claim before io.Folder.remove(_, name, _) { io.Folder.create_new(_, name) returned _ }
  claim after io.Folder.create_new(_, name) returned _ { remove_stand_in(_, name) called }

  claim if succeeds { replay never returned false and is_replayed(result.history) }
  claim if succeeds { result.was_held_to(confirmed) }

  // It has no reason of its own to turn a journal down.
  claim if fails {
    io.stat failed _
      or io.exists failed _
      or io.Folder.open_to_edit failed _
      or io.Folder.create_new failed _
      or remove_stand_in failed _
      or wal.read failed _
      or tally.refuse_loss failed _
  }

  if not has_written_file(folder) {
    tally.refuse_loss(confirmed, 0, [])
    return Replayed { history: History.new(), fingerprints: [] }
  }

  missing = log_numbers.find_where(number => not io.exists(log_file(folder, number)))
    else return read_whole(folder, confirmed)

  // One of the two files is a spare, which the log can do without. But it can only be read with
  // both, so an empty file stands in for the missing one meanwhile.
  // The folder is held open, so that if it's replaced, the other store doesn't lose that file.
  held = io.Folder.open_to_edit(folder)
  stand_in = log_file_name(missing)
  _ = held.create_new(stand_in, replacing: log_file_name(1 - missing))
  replayed = read_whole(folder, confirmed) catch e {
    remove_stand_in(held, stand_in)
    fail e
  }

  remove_stand_in(held, stand_in)
  replayed
}

// It's only filled if another store has been copied over this one.
fn remove_stand_in(folder: io.Folder, name: Str) {
  claim if succeeds {
    last io.Folder.stat(_, name) returned found
      and (io.Folder.remove(_, name) returned _) == (found is some(file) and file.size == 0)
  }

  if folder.stat(name)?.size == 0 { folder.remove(name) }
}
