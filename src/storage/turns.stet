// How commands take turns at a store, so that a change only waits for reports that came before it.
//
// A change locks the folder for as long as it runs. A report only does so on its way in, and then
// holds a shared lock on journal.0. If it kept the folder's, reports that overlapped could keep a
// change out for ever. It can't make a file to lock, since reports write nothing.
part of journal

// Waits for any change that's running, and keeps the next one waiting until the result is dropped.
fn start_reading(folder: Path) -> io.File {
  _entrance = io.lock("{folder}/", shared: true) catch io.Error { reason: :missing, .. } {
    fail NoStore {}
  }

  file = io.open(log_file(folder, 0)) catch io.Error { reason: :missing, .. } {
    refuse_partial_store(folder, tally.read(folder))
    fail NoStore {}
  }

  file.lock(shared: true)
  file
}

// The caller has the folder's lock, so no more of them can start. This one isn't kept, because on
// some systems it would conflict with the log's own.
fn wait_for_reports(folder: Path) {
  // Locking a missing file would create it.
  if io.exists(log_file(folder, 0)) { _lock = io.lock(log_file(folder, 0)) }
}
