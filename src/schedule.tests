import ./cluster { Cluster }
import ./helpers { cluster_of, complete, fail_trial, release_named }

// Carries out proposals one at a time until there are none, and describes them.
fn follow(edit cluster: Cluster, propose: fn(Ledger) -> Proposal?) -> Text {
  var steps = List<Text>()
  loop {
    proposal = drop_spare(cluster.ledger) else propose(cluster.ledger) else return steps.join(", ")
    complete(edit cluster, proposal.to, proposal.action)
    steps.push(match proposal.action {
      :store(shard, _, _) => "{proposal.to} takes {shard}"
      :drop(shard) => "{proposal.to} drops {shard}"
      :install(_, _) => "{proposal.to} installs"
      :call_off => "{proposal.to} abandons its trial"
      :confirm(_) => "{proposal.to} confirms"
      :withdraw => "{proposal.to} withdraws"
      :convert(shard, _) => "{proposal.to} converts {shard}"
      :report => "{proposal.to} reports"
    })
  }
}

test "each node is emptied before it installs, onto a peer that already has" {
  var cluster = cluster_of(["1.0", "1.0", "1.0"], [0, 1])
  expect follow(edit cluster, ledger => install(ledger, release_named("2.0"), Set()))
    == "2 installs, 2 takes 0, 0 drops 0, 0 installs, 0 takes 1, 1 drops 1, 1 installs"
  expect all_run(cluster.ledger, release_named("2.0"))
}

test "a silent node is passed over, and is given nothing" {
  var cluster = cluster_of(["1.0", "1.0", "1.0"], [0])
  expect follow(edit cluster, ledger => install(ledger, release_named("2.0"), Set.of([2])))
    == "1 installs, 1 takes 0, 0 drops 0, 0 installs"
  expect not all_run(cluster.ledger, release_named("2.0"))
}

test "a node with no peer to take its shards waits" {
  cluster = cluster_of(["1.0", "1.0"], [0])
  expect install(cluster.ledger, release_named("2.0"), Set.of([1])) is none
}

test "everyone confirms before anyone converts" {
  var cluster = cluster_of(["2.0", "2.0", "2.0"], [0, 1])
  expect follow(edit cluster, ledger => convert(ledger, 2))
    == "0 confirms, 1 confirms, 2 confirms, 0 converts 0, 1 converts 1"
  expect all_converted(cluster.ledger, 2)
}

test "a newer node steps back first if there's nobody else to take the shards" {
  var cluster = cluster_of(["1.0", "4.0"], [0])
  expect follow(edit cluster, ledger => install(ledger, release_named("2.0"), Set()))
    == "1 installs, 1 takes 0, 0 drops 0, 0 installs"
}

test "shards are spread until no node has two more than another" {
  var cluster = cluster_of(["1.0", "1.0", "1.0"], [0, 0, 0, 0, 0, 0, 1])
  _ = follow(edit cluster, ledger => balance(ledger))
  expect cluster.disks().map(node => node.shards.size) == [3, 2, 2]
}

test "a shard that's on its way to one peer isn't sent to another" {
  var cluster = cluster_of(["1.0", "2.0", "2.0"], [0, 0])
  expect cluster.issue(1, :store(0, 1, 0))
  expect install(cluster.ledger, release_named("2.0"), Set())
    == Proposal { to: 2, action: :store(1, 1, 0) }
}

test "shards aren't spread by counts that a move is about to change" {
  var cluster = cluster_of(["1.0", "1.0", "1.0"], [0, 0, 0])
  expect cluster.issue(1, :store(0, 1, 0))
  expect balance(cluster.ledger) is none
}

test "a retired node is left out of installs, confirmations and the spreading of shards" {
  var cluster = cluster_of(["1.0", "1.0", "1.0"], [0, 0])
  expect cluster.retire(1) is none
  steps = follow(edit cluster, ledger => install(ledger, release_named("2.0"), Set()))
  expect steps == "2 installs, 2 takes 0, 0 drops 0, 2 takes 1, 0 drops 1, 0 installs"
  expect all_run(cluster.ledger, release_named("2.0"))
  expect follow(edit cluster, ledger => convert(ledger, 2))
    == "0 confirms, 2 confirms, 2 converts 0, 2 converts 1"
  expect follow(edit cluster, ledger => balance(ledger)) == "0 takes 0, 2 drops 0"
}

test "a retired node isn't told to drop its spare copy" {
  var cluster = cluster_of(["1.0", "1.0", "1.0"], [2])
  complete(edit cluster, 1, :store(0, 1, 2))
  expect drop_spare(cluster.ledger) == Proposal { to: 2, action: :drop(0) }
  expect cluster.retire(2) is none and drop_spare(cluster.ledger) is none
}

test "a shard stays on a rejected release only if no peer on another is answering" {
  var cluster = cluster_of(["1.1", "1.1", "1.0", "1.0"], [0, 1, 1, 2, 2, 2])
  fail_trial(edit cluster, 3, "1.1")
  (silent, to) = each<(List<NodeId>, NodeId)>(([3], 2), ([2, 3], 1))
  expect install(cluster.ledger, release_named("2.0"), Set.of(silent))
    == Proposal { to, action: :store(0, 1, 0) }
}
