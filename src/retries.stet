// How the coordinator deals with orders that aren't answered. All of this is only in memory.
import ./cluster { Cluster }
import ./events { Journal, Tick }
import ./node { NodeId }

// This is longer than the slowest order takes when nothing goes wrong.
const timeout = 12
const tries_before_silent = 4

data Wait { sent_at: Tick, tries: Int = 1 }

pub type Retries { waits: Map<NodeId, Wait> = Map(), pub readonly silent: Set<NodeId> = Set() }

pub fn Retries.new() -> Retries { Retries {} }

pub fn Retries.note_sent(edit self, to: NodeId, now: Tick) { @waits[to] = Wait { sent_at: now } }

pub fn Retries.cancel(
  edit self,
  edit cluster: Cluster,
  id: NodeId,
  now: Tick,
  edit journal: Journal,
) {
  order = cluster.ledger.outstanding(id) else return
  if order.action is :report | :call_off { return }

  journal.add(:canceled(order))
  cluster.cancel(id)
  @note_sent(id, now)
}

// Stops waiting for a node that has been retired, and cancels any move that needs it.
pub fn Retries.forget(
  edit self,
  edit cluster: Cluster,
  retired: NodeId,
  now: Tick,
  edit journal: Journal,
) {
  _ = @silent.swap_remove(retired)
  for id in 0..cluster.ledger.records.size {
    if cluster.ledger.outstanding(id) is some(order) and cluster.ledger.needs_retired(order) {
      @cancel(edit cluster, id, now, edit journal)
    }
  }
}

// Repeats each order that's overdue. A silent member keeps being asked, however long it takes.
pub fn Retries.chase(edit self, edit cluster: Cluster, now: Tick, edit journal: Journal) {
  for id in 0..cluster.ledger.records.size {
    order = cluster.ledger.outstanding(id) else {
      _ = @waits.swap_remove(id)
      if @silent.swap_remove(id) { journal.add(:answers_again(id)) }
      continue
    }

    // A release can be rejected while a move is under way.
    if order.action is :store(_, _, source) and cluster.ledger.is_harmful_move(source, id) {
      @cancel(edit cluster, id, now, edit journal)
      continue
    }

    // After a restart there's no record of the wait, so it begins again.
    wait = copy @waits.get_or_insert(id, Wait { sent_at: now })
    if now - wait.sent_at < timeout { continue }

    if wait.tries >= tries_before_silent and order.action is :store(_, _, source) {
      // Either end may be at fault, so ask both for a report. The shard is then free to go
      // elsewhere.
      @cancel(edit cluster, id, now, edit journal)
      if cluster.issue(source, :report) { @note_sent(source, now) }
      continue
    }

    if wait.tries < tries_before_silent {
      journal.add(:resent(order))
    } else if @silent.add(id) {
      journal.add(:silent(id))
    }

    if @silent.has(id) and order.action is :install(_, true) {
      // The others go on without it, so a repeat could reach it in the middle of their trials.
      @cancel(edit cluster, id, now, edit journal)
    } else {
      cluster.resend(id)
    }

    @waits[id] = Wait { sent_at: now, tries: wait.tries + 1 }
  }
}
