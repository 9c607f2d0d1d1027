// Chooses the next order. Each choice is worked out afresh from the ledger, so there's no place in
// a plan to lose in a power cut. Safety doesn't rest on this module, as the ledger checks each
// order.
import ./ledger { Ledger, Member }
import ./node { Action, NodeId, ShardId }
import ./releases { Format, Release }

pub data Proposal { to: NodeId, action: Action }

// A node that's on trial doesn't count until it has passed.
fn runs(member: Member, release: Release) -> Bool {
  member.seen.release.position == release.position
    and member.seen.trial is :cleared
    and member.pending is not some(:install(_, _))
}

fn is_behind(member: Member, release: Release) -> Bool {
  not runs(member, release) and not member.is_retired
}

pub fn all_run(ledger: Ledger, release: Release) -> Bool {
  not ledger.members.any(member => is_behind(member, release))
}

pub fn all_converted(ledger: Ledger, format: Format) -> Bool {
  ledger.shards.all(placement => placement.format == format)
}

fn idle_members(ledger: Ledger) -> List<NodeId> {
  ids(ledger).filter(id => ledger.members[id].can_take_order())
}

fn ids(ledger: Ledger) -> List<NodeId> { List.filled_by(ledger.members.size, id => id) }

// Drops a copy that a move has left behind.
pub fn tidy(ledger: Ledger) -> Proposal? {
  for id, member in ledger.members {
    if not member.can_take_order() { continue }
    for shard, _ in member.seen.shards {
      if ledger.shards[shard].home != id { return Proposal { to: id, action: :drop(shard) } }
    }
  }

  none
}

// Brings the nodes to a release one at a time, and works around those that are silent.
pub fn roll(
  ledger: Ledger,
  release: Release,
  silent: Set<NodeId>,
  on_trial: Bool = false,
) -> Proposal? {
  answering = ids(ledger).filter(id => not silent.has(id))
  behind = answering.filter(id => is_behind(ledger.members[id], release))
  if behind.any(id => ledger.members[id].on_trial_of() is not none) { return none }

  // A node whose trial ended without a pass goes first, and any other that has to step back goes
  // last. Otherwise the emptiest goes first, so the one that's being drained stays at the front.
  queue = behind.sorted_by(id => {
    seen = ledger.members[id].seen
    (seen.trial is :cleared, seen.release.position > release.position, seen.shards.size)
  })

  for id in queue {
    seen = ledger.members[id].seen
    if seen.shards.is_empty() {
      is_bound = seen.confirmed is some(format) and not release.reads.has(format)
      return Proposal {
        to: id,
        action: if is_bound { :withdraw } else { :install(release, on_trial) },
      }
    }

    shard = try next_to_move(ledger, id)
    format = ledger.shards[shard].format
    to = best_peer(ledger, id, format, answering, release) else continue
    return Proposal { to, action: :store(shard, format, id) }
  }

  none
}

// Where to put a shard from a node that's being emptied to install the release.
fn best_peer(
  ledger: Ledger,
  source: NodeId,
  format: Format,
  answering: [NodeId],
  release: Release,
) -> NodeId? {
  // It goes to a rejected release only if no answering member on another can take it.
  claim if result is some(to) and ledger.rejected.has(ledger.members[to].seen.release) {
    every id in answering {
      member = ledger.members[id]
      ledger.rejected.has(member.seen.release)
        or member.is_retired
        or not member.is_cleared()
        or not member.seen.release.reads.has(format)
    }
  }

  peers = answering.filter(peer => {
    member = ledger.members[peer]
    peer != source
      and not member.is_retired
      and member.is_cleared()
      and member.seen.release.reads.has(format)
      and not ledger.is_harmful_move(source, peer)
  })

  // A shard on a peer that already runs the release won't have to move again.
  peers.min_by(peer => {
    member = ledger.members[peer]
    is_last_resort = ledger.runs_rejected(peer)
    (is_last_resort, not runs(member, release), member.seen.shards.size, not member.is_idle())
  })
}

fn next_to_move(ledger: Ledger, source: NodeId) -> ShardId? {
  for shard, _ in ledger.members[source].seen.shards {
    is_on_its_way = ledger.members.any(member => {
      member.pending is some(:store(moving, _, _)) and moving == shard and not member.is_canceled
    })

    if ledger.shards[shard].home == source and not is_on_its_way { return shard }
  }

  none
}

// Collects every member's confirmation, and then has each one convert its own shards.
pub fn convert(ledger: Ledger, format: Format) -> Proposal? {
  is_confirmed = ledger.is_confirmed(format)
  for id in idle_members(ledger) {
    member = ledger.members[id]
    if not member.has_confirmed(format) { return Proposal { to: id, action: :confirm(format) } }
    if not is_confirmed { continue }

    for shard, held in member.seen.shards {
      if held != format { return Proposal { to: id, action: :convert(shard, format) } }
    }
  }

  none
}

// Draining leaves the shards bunched up, so this spreads them out again, one at a time.
pub fn balance(ledger: Ledger) -> Proposal? {
  if not ledger.members.all(member => member.is_idle()) { return none }

  members = idle_members(ledger)
  fullest = try members.max_by(id => ledger.members[id].seen.shards.size)
  emptiest = try members.min_by(id => ledger.members[id].seen.shards.size)
  gap = ledger.members[fullest].seen.shards.size - ledger.members[emptiest].seen.shards.size
  if gap <= 1 { return none }

  shard = try next_to_move(ledger, fullest)
  Proposal { to: emptiest, action: :store(shard, ledger.shards[shard].format, fullest) }
}
