import system { FakeDisk }
import rules/electrode { Verdict }
import rules/history { Check, Name }
import rules/records { record_of }

test "a log isn't added to unless it opens with the records that were replayed"
    with Fs, Disk, FileInfo, FileControl = FakeDisk.new() {
  var log = open_log("store", [])
  log.append(record_of(:passed))
  wal.ended(log)

  var replayed = List<u64>()
  for verdict in each<List<Verdict>>([], [:passed, :passed], [:failed(0)]) {
    tally.add_fingerprint(edit replayed, record_of(verdict))
  }

  expect open_log("store", replayed) fails error.Error { cause: :other, .. }
}

fn commit_pass(electrode: Name) {
  _ = commit("store", :checked(Check { electrode, at: Moment.epoch(), verdict: :passed }), false)
}

// The watch lets these through, so it relies on the libraries not calling them.
test "a change writes, renames and removes no file behind the watch's back"
    with Fs, Disk, FileInfo, FileControl = FakeDisk.new() {
  for name in ["A", "B"] { commit_pass(name) }

  // With a torn end, the log also trims itself, keeps the end in a new file, and copies itself.
  edit journal = Fs.files["store/journal.0"]
  while journal.last() == 0 { _ = journal.pop() }
  journal.extend("torn")
  commit_pass("C")

  expect Fs.files.has("store/journal.torn") and Disk.publish.calls.size == 3
  expect Fs.write never called and Fs.rename never called and Fs.remove never called
  expect Disk.unlink never called
}
