// Chooses the next order. Each choice is worked out afresh from the ledger, so there's no place in
// a plan to lose in a power cut. Safety doesn't rest on this module, as the ledger checks each
// order.
import ./ledger { Ledger, NodeRecord }
import ./node { Action, NodeId, ShardId }
import ./releases { Format, Release }

pub data Proposal { to: NodeId, action: Action }

// A node that's on trial doesn't count until it has passed.
fn runs(record: NodeRecord, release: Release) -> Bool {
  record.seen.release.position == release.position
    and record.seen.trial is :cleared
    and record.pending is not some(:install(_, _))
}

fn is_behind(record: NodeRecord, release: Release) -> Bool {
  not runs(record, release) and not record.is_retired
}

pub fn all_run(ledger: Ledger, release: Release) -> Bool {
  not ledger.records.any(record => is_behind(record, release))
}

pub fn all_converted(ledger: Ledger, format: Format) -> Bool {
  ledger.shards.all(placement => placement.format == format)
}

fn idle_members(ledger: Ledger) -> List<NodeId> {
  ids(ledger).filter(id => ledger.records[id].can_take_order())
}

fn ids(ledger: Ledger) -> List<NodeId> { List.filled_by(ledger.records.size, id => id) }

// Drops a spare copy that a move has left behind.
pub fn drop_spare(ledger: Ledger) -> Proposal? {
  for id, record in ledger.records {
    if not record.can_take_order() { continue }
    for shard, _ in record.seen.shards {
      if ledger.shards[shard].home != id { return Proposal { to: id, action: :drop(shard) } }
    }
  }

  none
}

// Brings the nodes to a release one at a time, and works around those that are silent.
pub fn install(
  ledger: Ledger,
  release: Release,
  silent: Set<NodeId>,
  on_trial: Bool = false,
) -> Proposal? {
  answering = ids(ledger).filter(id => not silent.has(id))
  behind = answering.filter(id => is_behind(ledger.records[id], release))
  if behind.any(id => ledger.records[id].on_trial_of() is not none) { return none }

  // A node whose trial ended without a pass goes first, and any other that has to step back goes
  // last. Otherwise the emptiest goes first, so the one that's being emptied stays at the front.
  queue = behind.sorted_by(id => {
    seen = ledger.records[id].seen
    (seen.trial is :cleared, seen.release.position > release.position, seen.shards.size)
  })

  for id in queue {
    seen = ledger.records[id].seen
    if seen.shards.is_empty() {
      is_bound = seen.confirmed is some(format) and not release.reads.has(format)
      return Proposal {
        to: id,
        action: if is_bound { :withdraw } else { :install(release, on_trial) },
      }
    }

    shard = try next_to_move(ledger, id)
    format = ledger.shards[shard].format
    to = best_peer(ledger, id, format, answering, release) else continue
    return Proposal { to, action: :store(shard, format, id) }
  }

  none
}

// Where to put a shard from a node that's being emptied to install the release.
fn best_peer(
  ledger: Ledger,
  source: NodeId,
  format: Format,
  answering: [NodeId],
  release: Release,
) -> NodeId? {
  // It goes to a rejected release only if no answering member on another can take it.
  claim if result is some(to) and ledger.rejected.has(ledger.records[to].seen.release) {
    every id in answering {
      record = ledger.records[id]
      ledger.rejected.has(record.seen.release)
        or record.is_retired
        or not record.is_cleared()
        or not record.seen.release.reads.has(format)
    }
  }

  peers = answering.filter(peer => {
    record = ledger.records[peer]
    peer != source
      and not record.is_retired
      and record.is_cleared()
      and record.seen.release.reads.has(format)
      and not ledger.is_harmful_move(source, peer)
  })

  // A shard on a peer that already runs the release won't have to move again.
  peers.min_by(peer => {
    record = ledger.records[peer]
    is_last_resort = ledger.runs_rejected(peer)
    (is_last_resort, not runs(record, release), record.seen.shards.size, not record.is_idle())
  })
}

fn next_to_move(ledger: Ledger, source: NodeId) -> ShardId? {
  for shard, _ in ledger.records[source].seen.shards {
    is_on_its_way = ledger.records.any(record => {
      record.pending is some(:store(moving, _, _)) and moving == shard and not record.is_canceled
    })

    if ledger.shards[shard].home == source and not is_on_its_way { return shard }
  }

  none
}

// Collects every member's confirmation, and then has each one convert its own shards.
pub fn convert(ledger: Ledger, format: Format) -> Proposal? {
  is_confirmed = ledger.is_confirmed(format)
  for id in idle_members(ledger) {
    record = ledger.records[id]
    if not record.has_confirmed(format) { return Proposal { to: id, action: :confirm(format) } }
    if not is_confirmed { continue }

    for shard, held in record.seen.shards {
      if held != format { return Proposal { to: id, action: :convert(shard, format) } }
    }
  }

  none
}

// Emptying the nodes leaves the shards bunched up, so this spreads them out again, one at a time.
pub fn balance(ledger: Ledger) -> Proposal? {
  if not ledger.records.all(record => record.is_idle()) { return none }

  members = idle_members(ledger)
  fullest = try members.max_by(id => ledger.records[id].seen.shards.size)
  emptiest = try members.min_by(id => ledger.records[id].seen.shards.size)
  gap = ledger.records[fullest].seen.shards.size - ledger.records[emptiest].seen.shards.size
  if gap <= 1 { return none }

  shard = try next_to_move(ledger, fullest)
  Proposal { to: emptiest, action: :store(shard, ledger.shards[shard].format, fullest) }
}
