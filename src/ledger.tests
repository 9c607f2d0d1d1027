import ./helpers { release_named }

// A ledger and its nodes, with shard 0 on node 0 in format 1.
type Bench { ledger: Ledger, nodes: List<Node> }

fn Bench.new(names: [Str]) -> Bench {
  var nodes = names.map(name => Node(release_named(name)))
  nodes[0].preload(0, 1)
  Bench { ledger: Ledger(nodes, [Placement { home: 0, format: 1 }], has_trials: false), nodes }
}

fn Bench.deliver(edit self, to: NodeId) {
  _ = @nodes[to].obey(@ledger.outstanding(to) else panic("an order was given"))
}

fn Bench.answer(edit self, from: NodeId) -> Bool {
  // The bench stands in for the cluster, which proves this of every report that it delivers.
  require from < @ledger.records.size and from < @nodes.size
  require @ledger.records[from].may_change_confirmation()
    or @nodes[from].confirmed == @ledger.records[from].seen.confirmed

  @ledger.settle(from, @nodes[from])
}

fn Bench.complete(edit self, to: NodeId, action: Action) -> Bool {
  if not @ledger.issue(to, action) { return false }
  @deliver(to)
  @answer(to)
}

test "a shard is only sent to a peer that reads it" {
  bench = Bench(["1.0", "3.0", "2.0"])
  expect not bench.ledger.permits(1, :store(0, 1, 0))
  expect bench.ledger.permits(2, :store(0, 1, 0))
}

test "a shard may be dropped only once its new home has reported it" {
  var bench = Bench(["1.0", "1.0"])
  expect bench.ledger.issue(1, :store(0, 1, 0))
  bench.deliver(1)
  expect not bench.ledger.permits(0, :drop(0))
  expect bench.answer(1)
  expect bench.ledger.permits(0, :drop(0)) and not bench.ledger.permits(1, :drop(0))
}

test "a canceled move counts only if the shard arrived first" {
  var bench = Bench(["1.0", "1.0"])
  has_arrived = each(true, false)
  expect bench.ledger.issue(1, :store(0, 1, 0))
  if has_arrived { bench.deliver(1) }
  bench.ledger.cancel(1)
  expect not bench.answer(1) and not bench.ledger.permits(1, :report)
  bench.deliver(1)
  expect bench.answer(1)
  expect bench.ledger.shards[0].home == if has_arrived { 1 } else { 0 }
}

test "a conversion waits until the last member's confirmation is heard" {
  var bench = Bench(["2.0", "2.0"])
  expect bench.complete(0, :confirm(2)) and bench.ledger.issue(1, :confirm(2))
  bench.deliver(1)
  expect not bench.ledger.permits(0, :convert(0, 2))
  expect bench.answer(1) and bench.complete(0, :convert(0, 2))
  expect bench.ledger.shards[0].format == 2
}

test "a conversion and a change of confirmation never overlap" {
  var bench = Bench(["2.0", "2.0"])
  expect bench.complete(0, :confirm(2)) and bench.complete(1, :confirm(2))
  change = each(Action.withdraw, :confirm(1))
  if each(true, false) {
    expect bench.ledger.issue(0, :convert(0, 2)) and not bench.ledger.permits(1, change)
  } else {
    expect bench.ledger.issue(1, change) and not bench.ledger.permits(0, :convert(0, 2))
  }
}

test "a conversion and a move never overlap" {
  var bench = Bench(["2.0", "2.0"])
  expect bench.complete(0, :confirm(2)) and bench.complete(1, :confirm(2))
  if each(true, false) {
    expect bench.ledger.issue(0, :convert(0, 2)) and not bench.ledger.permits(1, :store(0, 1, 0))
  } else {
    expect bench.ledger.issue(1, :store(0, 1, 0)) and not bench.ledger.permits(0, :convert(0, 2))
  }
}

test "a shard is only converted to a newer format" {
  var bench = Bench(["2.0", "2.0"])
  expect bench.complete(0, :confirm(2)) and bench.complete(1, :confirm(2))
  expect bench.complete(0, :convert(0, 2))
  expect not bench.ledger.permits(0, :convert(0, 2))
  expect bench.complete(0, :confirm(1)) and bench.complete(1, :confirm(1))
  expect not bench.ledger.permits(0, :convert(0, 1))
}
