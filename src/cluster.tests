import ./helpers { cluster_of, complete, deliver_latest, fail_trial, release_named }

// Two nodes on 2.0 have confirmed format 2.
fn ready_to_convert() -> Cluster {
  var cluster = cluster_of(["2.0", "2.0"])
  for id in 0..2 { complete(edit cluster, id, :confirm(2)) }
  cluster
}

// Node 1 has since gone on trial with the release, and the ledger has heard so.
fn cluster_trying(name: Str) -> Cluster {
  var cluster = ready_to_convert()
  complete(edit cluster, 1, :install(release_named(name), true))
  cluster
}

// ---- Orders and messages ----

test "a shard travels from its holder to the peer, which reports it" {
  var cluster = cluster_of(["1.0", "1.0"])
  expect cluster.issue(1, :store(0, 1, 0))
  expect cluster.in_flight[0] is :hand_over(0, _)
  expect deliver_latest(edit cluster) is :nothing
  expect deliver_latest(edit cluster) is :obeyed(Order { to: 1, .. })
  expect deliver_latest(edit cluster) is :heard_from(1)
  expect cluster.ledger.shards[0].home == 1 and cluster.in_flight.is_empty()
}

test "an order whose answer was lost is answered again, and obeyed once" {
  var cluster = cluster_of(["1.0", "1.0"])
  expect cluster.issue(1, :install(release_named("2.0"), false))
  expect deliver_latest(edit cluster) is :obeyed(_)
  cluster.lose(cluster.next_id - 1)
  cluster.resend(1)
  expect deliver_latest(edit cluster) is :stale(_)
  expect deliver_latest(edit cluster) is :heard_from(1)
  expect cluster.ledger.records[1].seen.release.name == "2.0"
}

test "a late order to drop a shard doesn't destroy it after it has moved back" {
  var cluster = cluster_of(["1.0", "1.0"])
  complete(edit cluster, 1, :store(0, 1, 0))
  late = cluster.next_id
  expect cluster.issue(0, :drop(0))
  cluster.duplicate(late)
  _ = deliver_latest(edit cluster)
  _ = deliver_latest(edit cluster)
  complete(edit cluster, 0, :store(0, 1, 1))
  complete(edit cluster, 1, :drop(0))
  expect cluster.deliver(late) is :stale(_) and cluster.disks()[0].shards.has(0)
}

test "a node can't send a shard that it no longer has" {
  var cluster = cluster_of(["1.0", "1.0"])
  expect cluster.issue(1, :store(0, 1, 0))
  cluster.duplicate(0)
  for _ in 0..3 { _ = deliver_latest(edit cluster) }
  complete(edit cluster, 0, :drop(0))
  expect cluster.deliver(0) is :nothing and cluster.in_flight.is_empty()
}

test "a canceled conversion can't happen after the cancellation is answered" {
  var cluster = ready_to_convert()
  late = cluster.next_id
  expect cluster.issue(0, :convert(0, 2))
  cluster.cancel(0)
  expect deliver_latest(edit cluster) is :obeyed(_)
    and deliver_latest(edit cluster) is :heard_from(0)
  expect cluster.deliver(late) is :stale(_) and cluster.disks()[0].shards.get(0) == 1
}

// ---- Rollbacks ----

test "a rollback isn't judged while a conversion's outcome is unknown" {
  var cluster = ready_to_convert()
  expect cluster.issue(0, :convert(0, 2))
  expect deliver_latest(edit cluster) is :obeyed(_)
  expect cluster.roll_back(release_named("1.0")) is :undecided
  expect deliver_latest(edit cluster) is :heard_from(0)
  expect cluster.roll_back(release_named("1.0")) == :refused(:strands([0]))
  expect cluster.roll_back(release_named("2.0")) is :accepted
}

test "a format that's confirmed but not yet written doesn't stop a rollback, and stays unwritten" {
  var cluster = ready_to_convert()
  expect cluster.roll_back(release_named("1.0")) is :accepted
  expect not cluster.issue(0, :convert(0, 2))
}

test "a rollback to a release that only one node may have installed waits to learn whether it did" {
  var cluster = cluster_of(["1.0", "1.0"])
  has_installed = each(true, false)
  expect cluster.issue(1, :install(release_named("2.0"), false))
  if has_installed { expect deliver_latest(edit cluster) is :obeyed(_) }
  expect cluster.roll_back(release_named("2.1")) is :refused(:too_new)
  expect cluster.roll_back(release_named("2.0")) is :undecided

  cluster.cancel(1)
  expect deliver_latest(edit cluster) is :obeyed(_)
    and deliver_latest(edit cluster) is :heard_from(1)
  expect cluster.roll_back(release_named("2.0"))
    == if has_installed { Verdict.accepted } else { :refused(:too_new) }
}

test "a rollback also waits if the only node on its release may have stepped back" {
  var cluster = cluster_of(["1.0", "1.0"])
  complete(edit cluster, 1, :install(release_named("2.0"), false))
  expect cluster.issue(1, :install(release_named("1.0"), false))
  expect cluster.roll_back(release_named("2.0")) is :undecided
}

test "a rollback doesn't wait for an install that can't change its answer" {
  var cluster = cluster_of(["2.0", "2.0"])
  expect cluster.issue(1, :install(release_named(each("1.0", "2.1")), false))
  expect cluster.roll_back(release_named("2.0")) is :accepted
}

// ---- Trials and rejections ----

test "shards, confirmations and conversions wait until a pass has been heard of" {
  var cluster = cluster_trying("2.1")
  has_passed = each(true, false)
  (to, action) = each((1, Action.store(0, 1, 0)), (1, :confirm(2)), (0, :convert(0, 2)))
  cluster.end_trial(1, has_passed)
  expect not cluster.ledger.permits(to, action)
  complete(edit cluster, 1, :report)
  expect cluster.ledger.permits(to, action) == has_passed
}

test "a conversion and an install on trial never overlap" {
  var cluster = ready_to_convert()
  install = Action.install(release_named("2.1"), true)
  if each(true, false) {
    expect cluster.issue(0, :convert(0, 2)) and not cluster.issue(1, install)
  } else {
    expect cluster.issue(1, install) and not cluster.issue(0, :convert(0, 2))
  }
}

test "a node installs nothing else until the end of its trial has been heard of" {
  var cluster = cluster_trying("2.1")
  install = Action.install(release_named("2.0"), false)
  expect not cluster.ledger.permits(1, install)
  complete(edit cluster, 1, :call_off)
  expect cluster.ledger.permits(1, install)
}

test "a failure rejects its release once, and then no install of it is ordered or repeated" {
  var cluster = cluster_of(["1.0", "1.0"])
  bad = release_named("2.1")
  expect cluster.issue(0, :install(bad, true))
  fail_trial(edit cluster, 1, "2.1")
  complete(edit cluster, 1, :report)
  expect cluster.ledger.rejected == [bad]

  sent = cluster.next_id
  cluster.resend(0)
  expect not cluster.issue(1, :install(bad, each(true, false))) and cluster.next_id == sent
}

test "a shard may leave a rejected release or stay on one, but isn't moved onto one" {
  (source, peer) = (each("1.0", "2.0", "2.1"), each("1.0", "2.0", "2.1"))
  var cluster = cluster_of([source, "1.0", peer], has_trials: true)
  for name in ["2.0", "2.1"] { fail_trial(edit cluster, 1, name) }
  expect cluster.issue(2, :store(0, 1, 0)) == (source != "1.0" or peer == "1.0")
}

test "a move that a rejection overtakes isn't repeated, but may still land" {
  var cluster = cluster_of(["1.0", "1.0", "2.1"], has_trials: true)
  expect cluster.issue(2, :store(0, 1, 0))
  fail_trial(edit cluster, 1, "2.1")
  sent = cluster.next_id
  cluster.resend(2)
  expect cluster.next_id == sent and cluster.deliver(0) is :nothing
  for _ in 0..2 { _ = deliver_latest(edit cluster) }
  expect cluster.ledger.shards[0].home == 2
}

// ---- Rollbacks among trials ----

test "a rollback to a release that's on trial waits for the result" {
  var cluster = cluster_trying("2.1")
  cluster.end_trial(1, true)
  expect cluster.roll_back(release_named("2.1")) is :undecided
  complete(edit cluster, 1, :report)
  expect cluster.roll_back(release_named("2.1")) is :accepted
}

test "a rollback also waits if a node may have installed its release on trial" {
  var cluster = cluster_of(["2.1", "2.1"])
  expect cluster.issue(1, :install(release_named("2.0"), true))
  expect cluster.roll_back(release_named("2.0")) is :undecided
}

test "a rollback doesn't wait for another release's trial, and no trial starts after it" {
  var cluster = cluster_trying("2.1")
  expect cluster.roll_back(release_named("2.0")) is :accepted
  complete(edit cluster, 1, :call_off)
  expect not cluster.issue(1, :install(release_named("2.1"), true))
}

test "a rollback to a rejected release is refused, unless an older rule refuses it first" {
  var cluster = cluster_of(["1.0", "1.0"])
  fail_trial(edit cluster, 1, "2.1")
  expect cluster.roll_back(release_named("2.1")) is :refused(:rejected)
  fail_trial(edit cluster, 1, "3.0")
  expect cluster.roll_back(release_named("3.0")) == :refused(:strands([0]))
  complete(edit cluster, 1, :install(release_named("1.0"), false))
  expect cluster.roll_back(release_named("2.1")) is :refused(:too_new)
}

test "a failure that a rollback overtook is still heard of, before any rollback to its release" {
  var cluster = cluster_trying("2.1")
  cluster.end_trial(1, false)
  expect cluster.roll_back(release_named("2.0")) is :accepted
  expect cluster.roll_back(release_named("2.1")) is :undecided
  complete(edit cluster, 1, :call_off)
  expect cluster.roll_back(release_named("2.1")) is :refused(:rejected)
}

test "the oldest release that a rollback can reach isn't a rejected one" {
  var cluster = cluster_of(["2.0", "2.0"])
  fail_trial(edit cluster, 1, "1.0")
  expect cluster.oldest_reachable(helpers.example()) == 1
}

test "with trials, a rollback goes forward only to a release that some member is cleared on" {
  (name, has_trials, verdict) = each(
    ("2.0", true, Verdict.refused(:untried)),
    ("2.0", false, Verdict.accepted),
    ("2.1", true, Verdict.accepted),
    ("1.0", true, Verdict.accepted),
    ("3.0", true, Verdict.refused(:strands([0]))),
    ("5.0", true, Verdict.refused(:too_new)),
  )

  var cluster = cluster_of(["1.1", "2.1", "4.0"], [0], has_trials)
  expect cluster.roll_back(release_named(name)) == verdict
}

test "whether a release is tried goes by the last reports, and doesn't wait for an install" {
  (names, next, verdict) = each(
    (["1.0", "2.1", "1.0"], "2.0", Verdict.refused(:untried)),
    (["1.0", "2.1", "2.0"], "1.0", :accepted),
    (["2.1", "2.1", "2.1"], "1.0", :accepted),
  )

  var cluster = cluster_of(names, has_trials: true)
  expect cluster.issue(2, :install(release_named(next), false))
  expect deliver_latest(edit cluster) is :obeyed(_)
  expect cluster.roll_back(release_named("2.0")) == verdict
}

// ---- Retirements ----

test "a retirement is refused for the coordinator, then for too few members, then for shards" {
  var cluster = cluster_of(["1.0", "1.0", "1.0"], [1])
  expect cluster.retire(1) == :holds([0])
  expect cluster.retire(2) is none
  expect cluster.retire(0) == :runs_coordinator and cluster.retire(1) == :too_few_members
  expect cluster.retire(2) is none
  expect cluster.ledger.records.map(record => record.is_retired) == [false, false, true]
}

test "a node can be retired once its shard is known to have moved, though it keeps a spare copy" {
  var cluster = cluster_of(["1.0", "1.0", "1.0"], [2])
  expect cluster.issue(1, :store(0, 1, 2))
  for _ in 0..2 { _ = deliver_latest(edit cluster) }
  expect cluster.retire(2) == :holds([0])
  expect deliver_latest(edit cluster) is :heard_from(1)
  expect cluster.retire(2) is none and cluster.disks()[2].shards.has(0)
}

test "a shard that's on its way to a node that's retired stays at its home" {
  var cluster = cluster_of(["1.0", "1.0", "1.0"])
  expect cluster.issue(2, :store(0, 1, 0))
  for _ in 0..each(0, 1, 2) { _ = deliver_latest(edit cluster) }
  expect cluster.retire(2) is none and not cluster.ledger.is_moving()
  while not cluster.in_flight.is_empty() {
    expect deliver_latest(edit cluster) is not :heard_from(_)
  }

  expect cluster.ledger.shards[0].home == 0 and not cluster.ledger.permits(0, :drop(0))
}

test "no order for a retired node is given, repeated or canceled" {
  var cluster = cluster_of(["1.0", "1.0", "1.0"])
  expect cluster.issue(2, :confirm(1)) and cluster.retire(2) is none
  sent = cluster.next_id
  cluster.resend(2)
  cluster.cancel(2)
  expect not cluster.issue(2, each(Action.report, :call_off, :store(0, 1, 0)))
  expect cluster.next_id == sent
}

test "a retired node isn't asked again for a shard that has found another home" {
  var cluster = cluster_of(["1.0", "1.0", "1.0"], [2])
  expect cluster.issue(1, :store(0, 1, 2))
  complete(edit cluster, 0, :store(0, 1, 2))
  expect cluster.retire(2) is none
  sent = cluster.next_id
  cluster.resend(1)
  expect cluster.next_id == sent
}

test "a conversion doesn't wait for a retired node's confirmation or trial" {
  var cluster = cluster_of(["2.0", "2.0", "2.0"])
  for id in 0..2 { complete(edit cluster, id, :confirm(2)) }
  complete(edit cluster, 2, :install(release_named("2.1"), true))
  expect not cluster.ledger.permits(0, :convert(0, 2))
  expect cluster.retire(2) is none and cluster.ledger.permits(0, :convert(0, 2))
}

test "a rollback is judged without a retired node's install or trial" {
  (name, verdict) = each(("2.0", Verdict.refused(:too_new)), ("2.1", :accepted))
  var cluster = cluster_of([name, name, name])
  expect cluster.issue(2, :install(release_named("2.1"), true))
  for _ in 0..each(0, 1, 2) { _ = deliver_latest(edit cluster) }
  expect cluster.roll_back(release_named("2.1")) is :undecided
  expect cluster.retire(2) is none and cluster.roll_back(release_named("2.1")) == verdict
}

test "a retired node's failure counts only if it was heard of first" {
  var cluster = cluster_of(["1.0", "1.0", "1.0"])
  is_heard = each(true, false)
  complete(edit cluster, 2, :install(release_named("2.1"), true))
  cluster.end_trial(2, false)
  expect cluster.issue(2, :report) and deliver_latest(edit cluster) is :obeyed(_)
  if is_heard { _ = deliver_latest(edit cluster) }
  expect cluster.retire(2) is none
  if not is_heard { _ = deliver_latest(edit cluster) }
  expect cluster.ledger.rejected.has(release_named("2.1")) == is_heard
}

test "a retired node neither vouches for a release nor has to go forward to it" {
  (names, verdict) =
    each((["1.0", "2.1", "2.0"], Verdict.refused(:untried)), (["2.1", "2.1", "1.0"], :accepted))
  var cluster = cluster_of(names, has_trials: true)
  expect cluster.retire(2) is none and cluster.roll_back(release_named("2.0")) == verdict
}
