// The coordinator, which runs on the first node and leads the cluster along its route.
import ./cluster { Cluster }
import ./events { Journal, Tick }
import ./ledger { Ledger }
import ./node { Action, NodeId }
import ./releases { Format, Release }
import ./retries { Retries }
import ./route { Stop }
import ./schedule { Proposal }

type Phase = starting | installing | confirming | converting | finishing | finished

pub type Request = rollback | retirement

// All but `retries` is on disk, beside the ledger.
pub type Coordinator {
  history: List<Release>,
  last_good: Stop,  // the last one that was completed, or else where the oldest node started
  stops: List<Stop>,
  at: Size = 0,
  phase: Phase = :starting,
  rollback_requests: Deque<Release> = Deque(),
  pub readonly refused: List<Request> = [],  // each kind that has been refused, once
  pub readonly has_given_up: Bool = false,
  handled_rejections: Size = 0,
  retries: Retries,
  reported_holdups: Set<(Format, NodeId)> = Set(),
}

pub fn Coordinator.new(history: [Release], start: Stop, stops: [Stop]) -> Coordinator {
  require stops.size > 0

  Coordinator { history, last_good: start, stops, retries: Retries() }
}

pub fn Coordinator.is_finished(self) -> Bool {
  @phase is :finished and @rollback_requests.is_empty()
}

pub fn Coordinator.request_rollback(edit self, release: Release) {
  @rollback_requests.push_back(release)
}

// The answer depends on no node's report, so it's given at once.
pub fn Coordinator.retire(
  edit self,
  id: NodeId,
  edit cluster: Cluster,
  now: Tick,
  edit journal: Journal,
) {
  if cluster.retire(id) is some(refusal) {
    journal.add(:retirement_refused(id, refusal))
    @refused.push_unique(:retirement)
  } else {
    journal.add(:retired(id))
    @retries.note_retired(edit cluster, id, now, edit journal)
  }
}

pub fn Coordinator.restart(edit self) { @retries = Retries() }

// Acts on the failures that have just been heard of. This comes first in each tick.
pub fn Coordinator.handle_rejections(
  edit self,
  edit cluster: Cluster,
  now: Tick,
  edit journal: Journal,
) {
  while cluster.ledger.rejected.get(@handled_rejections) is some(release) {
    journal.add(:rejected(release))
    @handled_rejections += 1
    if cluster.ledger.rollback_to is none { @go_around(edit cluster, now, edit journal) }
  }
}

// Gives every order that can be given now.
pub fn Coordinator.step(edit self, edit cluster: Cluster, now: Tick, edit journal: Journal) {
  @retries.chase(edit cluster, now, edit journal)
  if cluster.ledger.has_trials { @watch_trials(edit cluster, now) }
  while @rollback_requests.first() is some(release) {
    // No new work starts until the request has its answer.
    if not @answer_rollback(copy release, edit cluster, now, edit journal) { return }
    _ = @rollback_requests.pop_front()
  }

  while @advance(cluster.ledger, edit journal) {}
  @report_holdups(cluster.ledger, edit journal)
  while @propose(cluster.ledger) is some(proposal) {
    // The ledger turns an order down while its member is busy, and then it's proposed again later.
    if not cluster.issue(proposal.to, proposal.action) { return }
    @retries.note_sent(proposal.to, now)
  }
}

// Nothing is converted until a stop's trials are passed, so the data is as the last good stop left
// it.
fn Coordinator.go_around(edit self, edit cluster: Cluster, now: Tick, edit journal: Journal) {
  target = @stops[@stops.size - 1].release
  stops = route.plan_from(@last_good, @history, target, cluster.ledger.rejected) else {
    journal.add(:no_route_left)
    @has_given_up = true
    _ = @answer_rollback(@last_good.release, edit cluster, now, edit journal)
    if cluster.ledger.rollback_to is none { panic("the last good release can be gone back to") }
    return
  }

  journal.add(:new_route(stops))
  @stops = stops
  @at = 0
  @phase = :starting
  @cancel_orders(edit cluster, now, edit journal)
}

fn Coordinator.cancel_orders(edit self, edit cluster: Cluster, now: Tick, edit journal: Journal) {
  for id in 0..cluster.ledger.records.size { @retries.cancel(edit cluster, id, now, edit journal) }
}

// A node on trial always has an order to answer. That's how its result is heard, and how a node
// that has gone silent is told from one that's only taking its time.
fn Coordinator.watch_trials(edit self, edit cluster: Cluster, now: Tick) {
  for id in 0..cluster.ledger.records.size {
    if cluster.ledger.records[id].seen.trial is not :running { continue }
    action: Action = if cluster.ledger.rollback_to is none { :report } else { :call_off }
    if cluster.issue(id, action) { @retries.note_sent(id, now) }
  }
}

// Returns false if it's too soon to tell.
fn Coordinator.answer_rollback(
  edit self,
  release: Release,
  edit cluster: Cluster,
  now: Tick,
  edit journal: Journal,
) -> Bool {
  match cluster.roll_back(release) {
    :accepted => {
      journal.add(:rollback_accepted(release))
      @phase = :installing

      // The orders that are still out were meant for the goal that this one replaces.
      @cancel_orders(edit cluster, now, edit journal)
      true
    }
    :refused(refusal) => {
      journal.add(:rollback_refused(release, refusal))
      @refused.push_unique(:rollback)
      true
    }
    :undecided => {
      // A conversion or an install that's still out could defeat the rollback. Canceling stops it
      // if it hasn't happened yet, and either way brings the report that says whether it did.
      @cancel_orders(edit cluster, now, edit journal)
      false
    }
  }
}

// Says, just once, that a format can't be written because of a member that doesn't answer.
fn Coordinator.report_holdups(edit self, ledger: Ledger, edit journal: Journal) {
  format = @stops[@at].format
  for id in @retries.silent {
    is_holding_up = ledger.rollback_to is none
      and not ledger.records[id].has_confirmed(format)
      and not schedule.all_converted(ledger, format)

    if is_holding_up and @reported_holdups.add((format, id)) { journal.add(:held_back(format, id)) }
  }
}

fn Coordinator.goal(self, ledger: Ledger) -> Release { ledger.rollback_to else @stops[@at].release }

fn Coordinator.needs_trial(self, ledger: Ledger) -> Bool {
  ledger.has_trials and ledger.rollback_to is none and @stops[@at].release != @last_good.release
}

// Moves to the next phase, if the ledger shows that this one is complete.
fn Coordinator.advance(edit self, ledger: Ledger, edit journal: Journal) -> Bool {
  stop = @stops[@at]
  match @phase {
    :starting => {
      journal.add(:heading_for(stop))
      @phase = :installing
    }
    :installing if ledger.rollback_to is some(release) => {
      if not schedule.all_run(ledger, release) { return false }
      @phase = :finishing
    }
    :installing if schedule.all_run(ledger, stop.release) => {
      is_converted = schedule.all_converted(ledger, stop.format)
      @phase = if is_converted { :converting } else { :confirming }
    }
    :confirming if ledger.is_confirmed(stop.format) => {
      journal.add(:all_confirmed(stop.format))
      @phase = :converting
    }
    :converting if schedule.all_converted(ledger, stop.format) => {
      @last_good = stop
      if @at + 1 < @stops.size {
        @at += 1
        @phase = :starting
      } else {
        @phase = :finishing
      }
    }
    :finishing if ledger.records.all(record => record.is_idle()) and @propose(ledger) is none => {
      journal.add(:finished(@goal(ledger), ledger.records.any(record => record.is_retired)))
      @phase = :finished
    }
    else => return false
  }

  true
}

fn Coordinator.propose(self, ledger: Ledger) -> Proposal? {
  schedule.drop_spare(ledger) else match @phase {
    :installing => schedule.install(ledger, @goal(ledger), @retries.silent, @needs_trial(ledger))
    :confirming | :converting => schedule.convert(ledger, @stops[@at].format)
    :finishing => schedule.balance(ledger)
    :starting | :finished => none
  }
}
