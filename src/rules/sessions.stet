// Proofs that replaying the journal gives what the commands that wrote it had. None of this runs.
part of records

// Replaying a change's record does exactly what applying the change did.
pub fn replay_repeats_the_session(history: History, change: Change) -> ProofOnly<Bool> {
  claim result

  var session = copy history, replayed = copy history
  _ = session.apply(change) catch _ { return proof_only(true) }
  was_taken = replay(edit replayed, bytes.encode(change))
  proof_only(was_taken and identical(replayed, session))
}

// Makes any number of changes, of which any may be refused, repeated or told to reinstate. A second
// history is only given their records, which are made as in `save`. It never turns one down, and
// ends up the same, so it has the same corrected values and the same withdrawals.
pub fn replay_repeats_every_session(changes: [(Change, Bool)]) -> ProofOnly<Bool> {
  claim result

  var session = History.new(), replayed = History.new()
  for (change, reinstates) in changes {
    invariant identical(replayed, session)

    var updated = copy session
    prepared = prepare(edit updated, change, reinstates) catch _ { continue }
    session = updated
    if prepared.record is some(record) and not replay(edit replayed, record) {
      return proof_only(false)
    }
  }

  proof_only(identical(replayed, session))
}
