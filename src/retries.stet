// How the coordinator deals with orders that aren't answered. All of this is only in memory.
import ./cluster { Cluster }
import ./events { Journal, Tick }
import ./node { NodeId, Order }

// This is longer than the slowest order takes when nothing goes wrong.
const timeout = 12
const tries_before_silent = 4

data Wait { sent_at: Tick, tries: Int = 1 }

pub type Retries { waits: Map<NodeId, Wait> = Map(), pub readonly silent: Set<NodeId> = Set() }

pub fn Retries.new() -> Retries { Retries {} }

pub fn Retries.note_sent(edit self, to: NodeId, now: Tick) { @waits[to] = Wait { sent_at: now } }

pub fn Retries.cancel(
  edit self,
  edit cluster: Cluster,
  id: NodeId,
  now: Tick,
  edit journal: Journal,
) {
  order = cluster.ledger.outstanding(id) else return
  if order.action is :report | :call_off { return }

  journal.add(:canceled(order))
  cluster.cancel(id)
  @note_sent(id, now)
}

// Stops waiting for a node that has been retired, and cancels the orders that this overtakes.
pub fn Retries.note_retired(
  edit self,
  edit cluster: Cluster,
  retired: NodeId,
  now: Tick,
  edit journal: Journal,
) {
  _ = @silent.swap_remove(retired)
  for id in 0..cluster.ledger.records.size {
    order = cluster.ledger.outstanding(id) else continue
    if cluster.ledger.is_overtaken_by_retirement(order) {
      @cancel(edit cluster, id, now, edit journal)
    }
  }
}

// Follows up each member's latest order.
pub fn Retries.chase(edit self, edit cluster: Cluster, now: Tick, edit journal: Journal) {
  for id in 0..cluster.ledger.records.size {
    order = cluster.ledger.outstanding(id) else {
      @note_answered(id, edit journal)
      continue
    }

    if cluster.ledger.is_overtaken_by_rejection(order) {
      @cancel(edit cluster, id, now, edit journal)
    } else if now - @wait_for(id, now).sent_at >= timeout {
      @handle_timeout(edit cluster, order, now, edit journal)
    }
  }
}

fn Retries.note_answered(edit self, id: NodeId, edit journal: Journal) {
  _ = @waits.swap_remove(id)
  if @silent.swap_remove(id) { journal.add(:answers_again(id)) }
}

fn Retries.note_silent(edit self, id: NodeId, edit journal: Journal) {
  if @silent.add(id) { journal.add(:silent(id)) }
}

// After a restart there's no record of the wait, so it begins again.
fn Retries.wait_for(edit self, id: NodeId, now: Tick) -> Wait {
  @waits.get_or_insert(id, Wait { sent_at: now })
}

fn Retries.handle_timeout(
  edit self,
  edit cluster: Cluster,
  order: Order,
  now: Tick,
  edit journal: Journal,
) {
  tries = @waits[order.to].tries
  if tries < tries_before_silent {
    journal.add(:resent(order))
  } else if order.action is :store(_, _, source) {
    return @abandon_move(edit cluster, source, order.to, now, edit journal)
  } else {
    @note_silent(order.to, edit journal)
  }

  @ask_again(edit cluster, order, now, edit journal)
  @waits[order.to] = Wait { sent_at: now, tries: tries + 1 }
}

// Either end may be at fault, so this asks both for a report. The shard is then free to go
// elsewhere.
fn Retries.abandon_move(
  edit self,
  edit cluster: Cluster,
  source: NodeId,
  to: NodeId,
  now: Tick,
  edit journal: Journal,
) {
  @cancel(edit cluster, to, now, edit journal)
  if cluster.issue(source, :report) { @note_sent(source, now) }
}

// A silent member keeps being asked, however long it takes.
fn Retries.ask_again(
  edit self,
  edit cluster: Cluster,
  order: Order,
  now: Tick,
  edit journal: Journal,
) {
  if @silent.has(order.to) and order.action is :install(_, true) {
    // The others go on without it, so a repeat could reach it in the middle of their trials.
    @cancel(edit cluster, order.to, now, edit journal)
  } else {
    cluster.resend(order.to)
  }
}
