import system { FakeDisk }
import rules/electrode { Verdict }
import rules/history { Check }

fn record_of(verdict: Verdict) -> List<u8> {
  bytes.encode(Change.checked(Check { electrode: "A", at: Moment.epoch(), verdict }))
}

test "a record that's no change, or contradicts an earlier one, is turned down" {
  var history = History.new()
  expect replay(edit history, record_of(:failed(5)))
  expect replay(edit history, record_of(:failed(5)))
  expect not replay(edit history, record_of(:passed))
  expect not replay(edit history, each("", "not a change"))
  expect history.verdict("A", Moment.epoch()) == :failed(5)
}

test "a log isn't added to unless it opens with the records that were replayed"
    with Fs, Disk, FileInfo, FileControl = FakeDisk.new() {
  var log = open_log("store", [])
  log.append(record_of(:passed))
  wal.ended(log)

  var replayed = List<u64>()
  for verdict in each<List<Verdict>>([], [:passed, :passed], [:failed(0)]) {
    tally.add_fingerprint(edit replayed, record_of(verdict))
  }

  expect open_log("store", replayed) fails error.Error { cause: :other, .. }
}
