import ./helpers { cluster_of, empty_journal }

test "each message arrives once, twice or never, as the faults say" (seed: u64) {
  (faults, copies) =
    each((Faults {}, 1), (Faults { duplicates: 100 }, 2), (Faults { loss: 100 }, 0))

  var cluster = cluster_of(["1.0", "1.0"])
  var network = Network(faults, seed), journal = empty_journal()
  expect cluster.issue(1, :report)
  for _ in 1..100 { cluster.resend(1) }
  network.collect(edit cluster, 0, edit journal)

  arrived = network.take_arrivals(max_duplicate_delay)
  expect arrived.size == 100 * copies and arrived.sorted() == cluster.in_flight.keys().sorted()
  expect journal.entries.size == if copies == 0 { 100 } else { 0 }
}
