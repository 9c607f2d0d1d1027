import ./helpers { release_named }

// Two nodes, with shard 0 on node 0 in format 1.
fn pair(name: Str) -> Cluster {
  Cluster([release_named(name), release_named(name)], [Placement { home: 0, format: 1 }])
}

fn Cluster.deliver_latest(edit self) -> Receipt { @deliver(@next_id - 1) }

// Gives an order, and delivers each message that follows from it.
fn Cluster.complete(edit self, to: NodeId, action: Action) {
  expect @issue(to, action)
  while not @ledger.members[to].is_idle() { _ = @deliver_latest() }
}

test "a shard travels from its holder to the peer, which reports it" {
  var cluster = pair("1.0")
  expect cluster.issue(1, :store(0, 1, 0))
  expect cluster.in_flight[0] is :hand_over(0, _)
  expect cluster.deliver_latest() is :nothing
  expect cluster.deliver_latest() is :obeyed(Order { to: 1, .. })
  expect cluster.deliver_latest() is :heard_from(1)
  expect cluster.ledger.shards[0].home == 1 and cluster.in_flight.is_empty()
}

test "an order whose answer was lost is answered again, and obeyed once" {
  var cluster = pair("1.0")
  expect cluster.issue(1, :install(release_named("2.0"), false))
  expect cluster.deliver_latest() is :obeyed(_)
  cluster.lose(cluster.next_id - 1)
  cluster.resend(1)
  expect cluster.deliver_latest() is :stale(_)
  expect cluster.deliver_latest() is :heard_from(1)
  expect cluster.ledger.members[1].seen.release.name == "2.0"
}

test "a late order to drop a shard doesn't destroy it after it has moved back" {
  var cluster = pair("1.0")
  cluster.complete(1, :store(0, 1, 0))
  late = cluster.next_id
  expect cluster.issue(0, :drop(0))
  cluster.duplicate(late)
  _ = cluster.deliver_latest()
  _ = cluster.deliver_latest()
  cluster.complete(0, :store(0, 1, 1))
  cluster.complete(1, :drop(0))
  expect cluster.deliver(late) is :stale(_) and cluster.disks()[0].shards.has(0)
}

test "a node can't send a shard that it no longer has" {
  var cluster = pair("1.0")
  expect cluster.issue(1, :store(0, 1, 0))
  cluster.duplicate(0)
  for _ in 0..3 { _ = cluster.deliver_latest() }
  cluster.complete(0, :drop(0))
  expect cluster.deliver(0) is :nothing and cluster.in_flight.is_empty()
}

test "a canceled conversion can't happen after the cancellation is answered" {
  var cluster = pair("2.0")
  for id in 0..2 { cluster.complete(id, :confirm(2)) }
  late = cluster.next_id
  expect cluster.issue(0, :convert(0, 2))
  cluster.cancel(0)
  expect cluster.deliver_latest() is :obeyed(_) and cluster.deliver_latest() is :heard_from(0)
  expect cluster.deliver(late) is :stale(_) and cluster.disks()[0].shards.get(0) == 1
}

test "a rollback isn't judged while a conversion's outcome is unknown" {
  var cluster = pair("2.0")
  for id in 0..2 { cluster.complete(id, :confirm(2)) }
  expect cluster.issue(0, :convert(0, 2))
  expect cluster.deliver_latest() is :obeyed(_)
  expect cluster.roll_back(release_named("1.0")) is :undecided
  expect cluster.deliver_latest() is :heard_from(0)
  expect cluster.roll_back(release_named("1.0")) == :strands([0])
  expect cluster.roll_back(release_named("2.0")) is :accepted
}

test "a format that's confirmed but not yet written doesn't stop a rollback, and stays unwritten" {
  var cluster = pair("2.0")
  for id in 0..2 { cluster.complete(id, :confirm(2)) }
  expect cluster.roll_back(release_named("1.0")) is :accepted
  expect not cluster.issue(0, :convert(0, 2))
}

test "a rollback to a release that only one node may have installed waits to learn whether it did" {
  var cluster = pair("1.0")
  has_installed = each(true, false)
  expect cluster.issue(1, :install(release_named("2.0"), false))
  if has_installed { expect cluster.deliver_latest() is :obeyed(_) }
  expect cluster.roll_back(release_named("2.1")) is :too_new
  expect cluster.roll_back(release_named("2.0")) is :undecided

  cluster.cancel(1)
  expect cluster.deliver_latest() is :obeyed(_) and cluster.deliver_latest() is :heard_from(1)
  expect cluster.roll_back(release_named("2.0"))
    == if has_installed { Verdict.accepted } else { :too_new }
}

test "a rollback also waits if the only node on its release may have stepped back" {
  var cluster = pair("1.0")
  cluster.complete(1, :install(release_named("2.0"), false))
  expect cluster.issue(1, :install(release_named("1.0"), false))
  expect cluster.roll_back(release_named("2.0")) is :undecided
}

test "a rollback doesn't wait for an install that can't change its answer" {
  var cluster = pair("2.0")
  expect cluster.issue(1, :install(release_named(each("1.0", "2.1")), false))
  expect cluster.roll_back(release_named("2.0")) is :accepted
}

// Node 1 is on trial with the release, and the ledger has heard so.
fn pair_trying(name: Str) -> Cluster {
  var cluster = pair("2.0")
  for id in 0..2 { cluster.complete(id, :confirm(2)) }
  cluster.complete(1, :install(release_named(name), true))
  cluster
}

test "shards, confirmations and conversions wait until a pass has been heard of" {
  var cluster = pair_trying("2.1")
  has_passed = each(true, false)
  (to, action) = each((1, Action.store(0, 1, 0)), (1, :confirm(2)), (0, :convert(0, 2)))
  cluster.end_trial(1, has_passed)
  expect not cluster.ledger.permits(to, action)
  cluster.complete(1, :report)
  expect cluster.ledger.permits(to, action) == has_passed
}

test "a conversion and an install on trial never overlap" {
  var cluster = pair("2.0")
  for id in 0..2 { cluster.complete(id, :confirm(2)) }
  install = Action.install(release_named("2.1"), true)
  if each(true, false) {
    expect cluster.issue(0, :convert(0, 2)) and not cluster.issue(1, install)
  } else {
    expect cluster.issue(1, install) and not cluster.issue(0, :convert(0, 2))
  }
}

test "a node installs nothing else until the end of its trial has been heard of" {
  var cluster = pair_trying("2.1")
  install = Action.install(release_named("2.0"), false)
  expect not cluster.ledger.permits(1, install)
  cluster.complete(1, :call_off)
  expect cluster.ledger.permits(1, install)
}

test "a rollback to a release that's on trial waits for the result" {
  var cluster = pair_trying("2.1")
  cluster.end_trial(1, true)
  expect cluster.roll_back(release_named("2.1")) is :undecided
  cluster.complete(1, :report)
  expect cluster.roll_back(release_named("2.1")) is :accepted
}

test "a rollback also waits if a node may have installed its release on trial" {
  var cluster = pair("2.1")
  expect cluster.issue(1, :install(release_named("2.0"), true))
  expect cluster.roll_back(release_named("2.0")) is :undecided
}

test "a rollback doesn't wait for another release's trial, and no trial starts after it" {
  var cluster = pair_trying("2.1")
  expect cluster.roll_back(release_named("2.0")) is :accepted
  cluster.complete(1, :call_off)
  expect not cluster.issue(1, :install(release_named("2.1"), true))
}

// Node 1 has failed its trial of the release, and the ledger has heard so.
fn Cluster.fail_trial(edit self, name: Str) {
  @complete(1, :install(release_named(name), true))
  @end_trial(1, false)
  @complete(1, :report)
}

test "a failure rejects its release once, and then no install of it is ordered or repeated" {
  var cluster = pair("1.0")
  bad = release_named("2.1")
  expect cluster.issue(0, :install(bad, true))
  cluster.fail_trial("2.1")
  cluster.complete(1, :report)
  expect cluster.ledger.rejected == [bad]

  sent = cluster.next_id
  cluster.resend(0)
  expect not cluster.issue(1, :install(bad, each(true, false))) and cluster.next_id == sent
}

test "a rollback to a rejected release is refused, unless an older rule refuses it first" {
  var cluster = pair("1.0")
  cluster.fail_trial("2.1")
  expect cluster.roll_back(release_named("2.1")) is :rejected
  cluster.fail_trial("3.0")
  expect cluster.roll_back(release_named("3.0")) == :strands([0])
  cluster.complete(1, :install(release_named("1.0"), false))
  expect cluster.roll_back(release_named("2.1")) is :too_new
}

test "a failure that a rollback overtook is still heard of, before any rollback to its release" {
  var cluster = pair_trying("2.1")
  cluster.end_trial(1, false)
  expect cluster.roll_back(release_named("2.0")) is :accepted
  expect cluster.roll_back(release_named("2.1")) is :undecided
  cluster.complete(1, :call_off)
  expect cluster.roll_back(release_named("2.1")) is :rejected
}

test "the oldest release that a rollback can reach isn't a rejected one" {
  var cluster = pair("2.0")
  cluster.fail_trial("1.0")
  expect cluster.oldest_reachable(helpers.example()) == 1
}

// Three nodes, with shard 0 in format 1 on the given one.
fn trio(name: Str, home: NodeId = 0) -> Cluster {
  Cluster(List.filled(3, release_named(name)), [Placement { home, format: 1 }])
}

test "a retirement is refused for the coordinator, then for too few members, then for shards" {
  var cluster = trio("1.0", 1)
  expect cluster.retire(1) == :holds([0])
  expect cluster.retire(2) is none
  expect cluster.retire(0) == :runs_coordinator and cluster.retire(1) == :too_few_members
  expect cluster.retire(2) is none
  expect cluster.ledger.members.map(member => member.is_retired) == [false, false, true]
}

test "a node can be retired once its shard is known to have moved, though it keeps a spare copy" {
  var cluster = trio("1.0", 2)
  expect cluster.issue(1, :store(0, 1, 2))
  for _ in 0..2 { _ = cluster.deliver_latest() }
  expect cluster.retire(2) == :holds([0])
  expect cluster.deliver_latest() is :heard_from(1)
  expect cluster.retire(2) is none and cluster.disks()[2].shards.has(0)
}

test "a shard that's on its way to a node that's retired stays at its home" {
  var cluster = trio("1.0")
  expect cluster.issue(2, :store(0, 1, 0))
  for _ in 0..each(0, 1, 2) { _ = cluster.deliver_latest() }
  expect cluster.retire(2) is none and not cluster.ledger.is_moving()
  while not cluster.in_flight.is_empty() { expect cluster.deliver_latest() is not :heard_from(_) }
  expect cluster.ledger.shards[0].home == 0 and not cluster.ledger.permits(0, :drop(0))
}

test "no order for a retired node is given, repeated or canceled" {
  var cluster = trio("1.0")
  expect cluster.issue(2, :confirm(1)) and cluster.retire(2) is none
  sent = cluster.next_id
  cluster.resend(2)
  cluster.cancel(2)
  expect not cluster.issue(2, each(Action.report, :call_off, :store(0, 1, 0)))
  expect cluster.next_id == sent
}

test "a retired node isn't asked again for a shard that has found another home" {
  var cluster = trio("1.0", 2)
  expect cluster.issue(1, :store(0, 1, 2))
  cluster.complete(0, :store(0, 1, 2))
  expect cluster.retire(2) is none
  sent = cluster.next_id
  cluster.resend(1)
  expect cluster.next_id == sent
}

test "a conversion doesn't wait for a retired node's confirmation or trial" {
  var cluster = trio("2.0")
  for id in 0..2 { cluster.complete(id, :confirm(2)) }
  cluster.complete(2, :install(release_named("2.1"), true))
  expect not cluster.ledger.permits(0, :convert(0, 2))
  expect cluster.retire(2) is none and cluster.ledger.permits(0, :convert(0, 2))
}

test "a rollback is judged without a retired node's install or trial" {
  (name, verdict) = each(("2.0", Verdict.too_new), ("2.1", :accepted))
  var cluster = trio(name)
  expect cluster.issue(2, :install(release_named("2.1"), true))
  for _ in 0..each(0, 1, 2) { _ = cluster.deliver_latest() }
  expect cluster.roll_back(release_named("2.1")) is :undecided
  expect cluster.retire(2) is none and cluster.roll_back(release_named("2.1")) == verdict
}

test "a retired node's failure counts only if it was heard of first" {
  var cluster = trio("1.0")
  is_heard = each(true, false)
  cluster.complete(2, :install(release_named("2.1"), true))
  cluster.end_trial(2, false)
  expect cluster.issue(2, :report) and cluster.deliver_latest() is :obeyed(_)
  if is_heard { _ = cluster.deliver_latest() }
  expect cluster.retire(2) is none
  if not is_heard { _ = cluster.deliver_latest() }
  expect cluster.ledger.rejected.has(release_named("2.1")) == is_heard
}

// Nodes that run the named releases, with shard 0 on node 0 in format 1.
fn mixed(names: [Str], has_trials: Bool = true) -> Cluster {
  Cluster(names.map(name => release_named(name)), [Placement { home: 0, format: 1 }], has_trials)
}

test "with trials, a rollback goes forward only to a release that some member is cleared on" {
  (name, has_trials, verdict) = each(
    ("2.0", true, Verdict.untried),
    ("2.0", false, Verdict.accepted),
    ("2.1", true, Verdict.accepted),
    ("1.0", true, Verdict.accepted),
    ("3.0", true, Verdict.strands([0])),
    ("5.0", true, Verdict.too_new),
  )

  var cluster = mixed(["1.1", "2.1", "4.0"], has_trials)
  expect cluster.roll_back(release_named(name)) == verdict
}

test "a retired node neither vouches for a release nor has to go forward to it" {
  (names, verdict) =
    each((["1.0", "2.1", "2.0"], Verdict.untried), (["2.1", "2.1", "1.0"], :accepted))
  var cluster = mixed(names)
  expect cluster.retire(2) is none and cluster.roll_back(release_named("2.0")) == verdict
}

test "whether a release is tried goes by the last reports, and doesn't wait for an install" {
  (names, next, verdict) = each(
    (["1.0", "2.1", "1.0"], "2.0", Verdict.untried),
    (["1.0", "2.1", "2.0"], "1.0", :accepted),
    (["2.1", "2.1", "2.1"], "1.0", :accepted),
  )

  var cluster = mixed(names)
  expect cluster.issue(2, :install(release_named(next), false))
  expect cluster.deliver_latest() is :obeyed(_)
  expect cluster.roll_back(release_named("2.0")) == verdict
}

test "a shard may leave a rejected release or stay on one, but isn't moved onto one" {
  (source, peer) = (each("1.0", "2.0", "2.1"), each("1.0", "2.0", "2.1"))
  var cluster = mixed([source, "1.0", peer])
  for name in ["2.0", "2.1"] { cluster.fail_trial(name) }
  expect cluster.issue(2, :store(0, 1, 0)) == (source != "1.0" or peer == "1.0")
}

test "a move that a rejection overtakes isn't repeated, but may still land" {
  var cluster = mixed(["1.0", "1.0", "2.1"])
  expect cluster.issue(2, :store(0, 1, 0))
  cluster.fail_trial("2.1")
  sent = cluster.next_id
  cluster.resend(2)
  expect cluster.next_id == sent and cluster.deliver(0) is :nothing
  for _ in 0..2 { _ = cluster.deliver_latest() }
  expect cluster.ledger.shards[0].home == 2
}
