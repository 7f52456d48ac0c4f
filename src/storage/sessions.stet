// Proofs that replaying the journal gives what the commands that wrote it had. None of this runs.
part of journal

// Replaying a change's record does exactly what applying the change did.
pub fn replay_repeats_the_session(history: History, change: Change) -> ProofOnly<Bool> {
  claim result

  var session = copy history, replayed = copy history
  _ = session.apply(change) catch _ { return proof_only(true) }
  was_taken = replay(edit replayed, bytes.encode(change))
  proof_only(was_taken and identical(replayed, session))
}

// The history has every reading and check that these changes give, and nothing else.
spec fn is_made_of(history: History, changes: [Change]) -> Bool {
  (every change in changes { history.holds(change) }) and every name: Text, at: Moment {
    (history.raw(name, at) is not some(raw)
        or any change in changes { change.gives_reading(name, at, raw) })
      and (history.verdict(name, at) is not some(verdict)
        or any change in changes { change.gives_check(name, at, verdict) })
  }
}

// Makes any number of changes, of which any may be refused or repeated, and keeps their records as
// `save` does. Replaying all of those never fails, and gives the same corrected values.
pub fn replay_repeats_every_session(changes: [(Change, Bool)]) -> ProofOnly<Bool> {
  claim result

  var session = History.new(), records = List<List<u8>>()
  spec var saved = List<Change>()
  for (change, reinstates) in changes {
    invariant is_made_of(session, saved)
    invariant records.size == saved.size
    invariant every i in 0..saved.size { bytes.spells(records[i], saved[i]) }

    var updated = copy session
    prepared = prepare(edit updated, change, reinstates) catch _ { continue }
    if prepared.record is some(record) {
      records.push(record)
      spec saved = saved + [session.without_repeats(change)]
    }

    session = updated
  }

  var replayed = History.new()
  for done, record in records {
    invariant is_made_of(replayed, saved[..done])

    if not replay(edit replayed, record) { return proof_only(false) }
  }

  proof_only(
    every name: Text,
    at: Moment {
      replayed.raw(name, at) == session.raw(name, at)
        and replayed.verdict(name, at) == session.verdict(name, at)
        and correction_in(replayed, name, at) == correction_in(session, name, at)
    },
  )
}

spec fn correction_in(history: History, name: Str, at: Moment) -> Correction? {
  electrode = try history.electrodes.get(name)
  electrode.correction_at(at)
}
