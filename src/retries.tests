import ./helpers { cluster_of, complete, empty_journal, fail_trial }
import ./node { Order }

test "an unanswered order is repeated, and a move is given up on after four tries" {
  var cluster = cluster_of(["1.0", "1.0"])
  var retries = Retries(), journal = empty_journal()
  expect cluster.issue(1, :store(0, 1, 0))
  for now in 0..200 {
    journal.tick = now
    retries.chase(edit cluster, now, edit journal)
  }

  move = "the order for n2 to take s1 from n1, in format 1"
  expect journal.entries
      .filter(entry => entry.event is not :resent(Order { action: :report, .. }))
      .map(entry => (entry.tick, entry.event.text()))
    == [
      (12, "the coordinator repeats {move}"),
      (24, "the coordinator repeats {move}"),
      (36, "the coordinator repeats {move}"),
      (48, "the coordinator cancels {move}"),
      (96, "the coordinator gets no answer from n1, and will keep asking"),
      (96, "the coordinator gets no answer from n2, and will keep asking"),
    ]
}

// A rollback that's waiting for its answer cancels the orders at every tick.
test "canceling an order again does nothing" {
  var cluster = cluster_of(["1.0", "1.0"])
  var retries = Retries(), journal = empty_journal()
  expect cluster.issue(1, :confirm(1))
  for now in 0..5 { retries.cancel(edit cluster, 1, now, edit journal) }
  expect journal.entries.size == 1 and cluster.in_flight.size == 2
}

test "a retired node is no longer silent, and a move that it was to send is canceled" {
  var cluster = cluster_of(["1.0", "1.0", "1.0"], [2])
  var retries = Retries(), journal = empty_journal()
  expect cluster.issue(2, :report)
  for now in 0..50 { retries.chase(edit cluster, now, edit journal) }
  expect retries.silent.has(2)

  // The shard is sent for twice, and n1 gets it.
  expect cluster.issue(1, :store(0, 1, 2))
  complete(edit cluster, 0, :store(0, 1, 2))
  expect cluster.retire(2) is none
  journal.entries.clear()
  retries.note_retired(edit cluster, 2, 50, edit journal)
  retries.chase(edit cluster, 50, edit journal)
  expect retries.silent.is_empty()
  expect journal.entries.map(entry => entry.event.text())
    == ["the coordinator cancels the order for n2 to take s1 from n3, in format 1"]
}

test "a move onto a release is canceled as soon as that's rejected" {
  var cluster = cluster_of(["1.0", "2.1", "1.0"])
  var retries = Retries(), journal = empty_journal()
  expect cluster.issue(1, :store(0, 1, 0))
  fail_trial(edit cluster, 2, "2.1")
  retries.chase(edit cluster, 0, edit journal)
  expect journal.entries.map(entry => entry.event.text())
    == ["the coordinator cancels the order for n2 to take s1 from n1, in format 1"]
}

// Otherwise the log would give that tick's lines in another order.
test "a retirement leaves a move that a rejection has overtaken to be canceled in its turn" {
  var cluster = cluster_of(["1.0", "2.1", "1.0"])
  var retries = Retries(), journal = empty_journal()
  expect cluster.issue(1, :store(0, 1, 0))
  fail_trial(edit cluster, 2, "2.1")
  expect cluster.retire(2) is none
  retries.note_retired(edit cluster, 2, 0, edit journal)
  expect journal.entries.is_empty()
}
