// Keeps a change from writing to a store that has been replaced since it was read.
//
// No lock stops mv or cp. The log writes as it opens, too, and would trim a half-copied journal as
// if it were torn. So this stands between the log and the disk, and looks just before each write.
import error
import io
import system { At, Disk, FolderAccess, Fs, FsError, OpenFile }
import ./layout { log_file, log_numbers, tally_file }

// How the store's files looked when the change began, or after its own latest write.
internal type Watch {
  folder: Path,
  log_stats: List<io.Stat?>,
  tally_stat: io.Stat?,
  was_replaced: Bool = false,
}

internal fn Watch.new(folder: Path) -> Watch {
  Watch { folder, tally_stat: look_at(tally_file(folder)), log_stats: look_at_logs(folder) }
}

// An empty file is as good as none, since a change may create one.
fn look_at(file: Path) -> io.Stat? {
  stat = try io.stat(file)
  if stat.size > 0 { stat } else { none }
}

fn look_at_logs(folder: Path) -> List<io.Stat?> {
  log_numbers.map(number => look_at(log_file(folder, number)))
}

fn Watch.is_replaced(edit self) -> Bool {
  // This is remembered, so that one refused write can't be followed by others.
  @was_replaced = @was_replaced
    or look_at(tally_file(@folder)) != @tally_stat
    or look_at_logs(@folder) != @log_stats
  @was_replaced
}

internal fn Watch.refuse_replacement(edit self) {
  if @is_replaced() {
    fail error.other("the store was replaced or written over while this command ran. Run it again")
  }
}

fn Watch.refusal(edit self) -> FsError? {
  is_replaced = @is_replaced() catch e { return e.reason }
  if is_replaced { :changed } else { none }
}

// Makes a write unless the store has been replaced, and notes how that left the log's files.
fn Watch.guard<T>(edit self, write: fn() -> T) -> T fails FsError {
  if @refusal() is some(reason) { fail reason }
  outcome = write()

  // If they can't be looked at, the next write finds that they differ, and is refused.
  @log_stats = look_at_logs(@folder) catch _ { return outcome }
  outcome
}

pub Watch is Disk {
  fn write_at(edit self, file: OpenFile, at: Int, data: [u8]) -> Disk.write_at {
    @guard(() => Disk.write_at(file, at, data)) catch reason { :failed(reason) }
  }

  fn resize(edit self, file: OpenFile, size: Int) -> Disk.resize {
    @guard(() => Disk.resize(file, size)) catch reason { :failed(reason) }
  }

  fn truncate_and_reopen(edit self, file: OpenFile, size: Int) -> Disk.truncate_and_reopen {
    @guard(() => Disk.truncate_and_reopen(file, size)) catch reason { :failed(reason) }
  }

  fn reserve(edit self, file: OpenFile, at: Int, count: Int) -> Disk.reserve {
    @guard(() => Disk.reserve(file, at, count)) catch reason { :failed(reason) }
  }

  fn copy_range(
    edit self,
    from: OpenFile,
    at: Int,
    to: OpenFile,
    to_at: Int,
    count: Int,
  ) -> Disk.copy_range {
    @guard(() => Disk.copy_range(from, at, to, to_at, count)) catch reason { :failed(reason) }
  }

  // This is the last step of saving journal.count.
  fn publish(edit self, draft: OpenFile, even_if_canceled: Bool, stays_open: Bool) -> Disk.publish {
    if @refusal() is some(reason) { return :failed(reason) }
    Disk.publish(draft, even_if_canceled, stays_open)
  }

  // `io.save` calls this to discard its own draft after a failure, so a refusal would leave that
  // behind. It only removes the very file that was opened, and never one that has taken its name.
  forward unlink

  // None of these alters the bytes of a file that's there. The log may create one, but it's empty.
  forward open, open_like, open_to_change, open_above, save_target, draft, draft_in_turn, draft_like
  forward create_to_replace, read_at, read_at_yielding, sync, sync_yielding, size, stat_file, lock
  forward is_locked, sync_parent, keep_open, free_space, close, real_path
}

// The log would make the folder again if it had just been moved, in the way of its replacement.
pub Watch is Fs {
  fn mkdir(edit self, at: At, access: FolderAccess) -> Fs.mkdir {
    if @refusal() is some(reason) { return :failed(reason) }
    Fs.mkdir(at, access)
  }

  fn mkdir_above(edit self, at: At, end: Int, access: FolderAccess) -> Fs.mkdir_above {
    if @refusal() is some(reason) { return :failed(reason) }
    Fs.mkdir_above(at, end, access)
  }

  // Nothing under the watch calls these, as journal.tests checks. The log changes its files in
  // place, and journal.count is saved by `Disk.publish`. Code that did call one would need a guard.
  forward write, rename, remove

  // These only read.
  forward begin, read, list, list_with_stat, stat_path, prefetch
}
