import ./electrode { Verdict }
import ./history { Check }

pub fn record_of(verdict: Verdict) -> List<u8> {
  bytes.encode(Change.checked(Check { electrode: "A", at: Moment.epoch(), verdict }))
}

test "a record that's no change, or contradicts an earlier one, is turned down" {
  var history = History.new()
  expect replay(edit history, record_of(:failed(5)))
  expect replay(edit history, record_of(:failed(5)))
  expect not replay(edit history, record_of(:passed))
  expect not replay(edit history, each("", "not a change"))
  expect history.verdict("A", Moment.epoch()) == :failed(5)
}
