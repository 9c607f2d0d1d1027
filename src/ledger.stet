// What the coordinator keeps on its disk, and the rules about which orders it may give.
//
// A member has at most one order outstanding, so the last report of an idle member is still true,
// except that a trial may have ended since. Each rule relies on that, and on nothing about timing.
import ./node { Action, Node, NodeId, Order, ShardId }
import ./releases { Format, Release }

pub const coordinator_host = 0

// What's known of a node. A node is a member until it's retired, even while it's offline.
pub data NodeRecord {
  seen: Node,               // its last report
  issued: Int = 0,          // the number of its latest order
  pending: Action? = none,  // what it may have done since that report
  is_canceled: Bool = false,
  is_retired: Bool = false,  // if so it's no longer a member, and the rest is out of date
}

pub fn NodeRecord.is_idle(self) -> Bool { @pending is none }

pub fn NodeRecord.can_take_order(self) -> Bool { @is_idle() and not @is_retired }

pub fn NodeRecord.is_converting(self) -> Bool { @pending is some(:convert(_, _)) }

pub fn NodeRecord.is_receiving(self) -> Bool { @pending is some(:store(_, _, _)) }

pub fn NodeRecord.may_change_confirmation(self) -> Bool {
  @pending is some(:confirm(_) | :withdraw)
}

pub fn NodeRecord.has_confirmed(self, format: Format) -> Bool {
  @seen.confirmed == format and not @may_change_confirmation()
}

// The release whose trial it may have begun, and whose result hasn't been heard.
pub fn NodeRecord.on_trial_of(self) -> read Release? {
  if @is_retired { return none }
  if @pending is some(:install(release, true)) { return release }
  if @seen.trial is :running { @seen.release } else { none }
}

pub fn NodeRecord.is_cleared(self) -> Bool { @seen.trial is :cleared and @on_trial_of() is none }

// Whether it runs this release or a later one, or none if that hangs on an install that may or may
// not have happened. What a retired node runs doesn't count.
fn NodeRecord.has_reached(self, release: Release) -> Bool? {
  if @is_retired { return false }
  had_reached = @seen.release.position >= release.position
  some(:install(next, _)) = @pending else return had_reached
  if (next.position >= release.position) == had_reached { had_reached } else { none }
}

// The copy of a shard that counts. Any other copy is a spare.
pub data Placement { home: NodeId, format: Format }

pub type Ledger {
  pub readonly records: List<NodeRecord>,  // by id, so a retired node keeps its place
  pub readonly shards: List<Placement>,
  pub readonly has_trials: Bool,
  pub readonly rollback_to: Release? = none,
  pub readonly rejected: List<Release> = [],  // in the order that their failures were heard of
}
  claim every placement in @shards { placement.home < @records.size }
  claim every id, record in @records { agrees_with_homes(@shards, id, record.pending) }

  // A retired node has no order to answer, and is no shard's home.
  claim every record in @records { not record.is_retired or record.is_idle() }
  claim every placement in @shards { not @records[placement.home].is_retired }

  // During a conversion, every member's confirmation stands and no shard is being moved.
  claim every converter in @records {
    every other in @records {
      if converter.pending is some(:convert(_, format)) {
        (other.is_retired or other.has_confirmed(format)) and not other.is_receiving()
      }
    }
  }

  // Once a rollback is accepted, its release goes on being able to read every shard.
  claim if @rollback_to is some(release) {
    (every record in @records { not record.is_converting() })
      and every placement in @shards { release.reads.has(placement.format) }
  }

// A home is never told to drop or replace its copy. Only a home converts, and only to a newer
// format.
pub spec fn agrees_with_homes(shards: [Placement], id: Int, pending: Action?) -> Bool {
  match pending {
    some(:store(shard, format, _)) =>
      shard < shards.size and shards[shard].home != id and shards[shard].format == format
    some(:drop(shard)) => shard < shards.size and shards[shard].home != id
    some(:convert(shard, format)) =>
      shard < shards.size and shards[shard].home == id and shards[shard].format < format
    else => true
  }
}

pub fn Ledger.new(nodes: [Node], shards: [Placement], has_trials: Bool) -> Ledger {
  proved require every placement in shards { placement.home < nodes.size }

  members = nodes.map(seen => NodeRecord { seen, issued: seen.last_order })
  Ledger { records: members, shards, has_trials }
}

pub fn Ledger.is_converting(self) -> Bool { @records.any(record => record.is_converting()) }

pub fn Ledger.is_moving(self) -> Bool { @records.any(record => record.is_receiving()) }

pub fn Ledger.is_confirmed(self, format: Format) -> Bool {
  @records.all(record => record.is_retired or record.has_confirmed(format))
}

pub fn Ledger.is_retired(self, id: NodeId) -> Bool { @records[id].is_retired }

pub fn Ledger.runs_rejected(self, id: NodeId) -> Bool { @rejected.has(@records[id].seen.release) }

// A move between two rejected releases does no harm, and may be the only way to get off them.
pub fn Ledger.is_harmful_move(self, source: NodeId, to: NodeId) -> Bool {
  @runs_rejected(to) and not @runs_rejected(source)
}

pub fn Ledger.permits(self, to: NodeId, action: Action) -> Bool {
  record = @records[to]
  if not record.can_take_order() { return false }
  match action {
    :report | :call_off => true

    // An install would wipe out a result that hasn't been heard.
    :install(release, on_trial) => record.seen.trial is not :running
      and not @rejected.has(release)
      and (not on_trial or (@rollback_to is none and not @is_converting()))
    :store(shard, format, source) => source != to
      and @shards[shard] == Placement { home: source, format }
      and record.is_cleared()
      and record.seen.release.reads.has(format)
      and not @is_harmful_move(source, to)
      and not @is_converting()
    :drop(shard) => @shards[shard].home != to
    :confirm(_) => record.is_cleared() and not @is_converting()
    :withdraw => not @is_converting()
    :convert(shard, format) => @shards[shard].home == to
      and @shards[shard].format < format
      and @is_confirmed(format)
      and @records.all(other => other.is_retired or other.is_cleared())
      and not @is_moving()
      and @rollback_to is none
  }
}

// Records an order, unless it isn't safe to give it now.
pub fn Ledger.issue(edit self, to: NodeId, action: Action) -> Bool {
  if not @permits(to, action) { return false }
  @records[to].issued += 1
  @records[to].pending = action
  true
}

// Replaces a member's order with a request for a report. The old order may still arrive first, so
// it stays pending until that report comes.
pub fn Ledger.cancel(edit self, to: NodeId) {
  if @records[to].is_idle() or @records[to].is_canceled { return }
  @records[to].issued += 1
  @records[to].is_canceled = true
}

// The order that a member has yet to answer.
pub fn Ledger.outstanding(self, to: NodeId) -> Order? {
  record = @records[to]
  action = try record.pending
  Order { to, number: record.issued, action: if record.is_canceled { :report } else { action } }
}

// An order is overtaken if a rejection or a retirement has ruled it out since it was given. It's
// never sent again, and only waits to be canceled, though a copy that's on its way may still land.
pub fn Ledger.is_overtaken(self, order: Order) -> Bool {
  @is_overtaken_by_rejection(order) or @is_overtaken_by_retirement(order)
}

pub fn Ledger.is_overtaken_by_rejection(self, order: Order) -> Bool {
  match order.action {
    :install(release, _) => @rejected.has(release)
    :store(_, _, source) => @is_harmful_move(source, order.to)
    else => false
  }
}

pub fn Ledger.is_overtaken_by_retirement(self, order: Order) -> Bool {
  @is_retired(order.to) or (order.action is :store(_, _, source) and @is_retired(source))
}

// Takes in a report, if it answers the member's latest order.
pub fn Ledger.settle(edit self, from: NodeId, report: Node) -> Bool {
  // A node doesn't change its confirmation unless it's told to.
  proved require from < @records.size
  proved require report.last_order != @records[from].issued
    or @records[from].is_retired
    or @records[from].may_change_confirmation()
    or report.confirmed == @records[from].seen.confirmed

  action = @records[from].pending else return false
  if report.last_order != @records[from].issued { return false }

  match action {
    // After a canceled move, the shard may have found another home.
    :store(shard, format, source) => if report.shards.get(shard) == format
        and @shards[shard].home == source {
      @shards[shard].home = from
    }
    :convert(shard, format) => if report.shards.get(shard) == format {
      @shards[shard].format = format
    }
    :report | :drop(_) | :install(_, _) | :call_off | :confirm(_) | :withdraw => {}
  }

  if report.trial is :failed { @rejected.push_unique(report.release) }
  @records[from] = NodeRecord { seen: report, issued: report.last_order }
  true
}

fn Ledger.is_step_forward(self, release: Release) -> Bool {
  @records.any(record => not record.is_retired and record.seen.release.position < release.position)
}

// Whether some member runs the release, having passed its trial or needed none.
fn Ledger.is_tried(self, release: Release) -> Bool {
  @records.any(record => {
    not record.is_retired and record.seen.release == release and record.seen.trial is :cleared
  })
}

pub type RollbackRefusal = too_new | strands(List<ShardId>) | rejected | untried
pub type Verdict = accepted | refused(RollbackRefusal) | undecided

// A shard's format isn't known while it's being converted, nor a node's release while it installs.
// If the verdict depends on either, there's none until that's over. Nor is there while the release
// is on trial.
pub fn Ledger.roll_back(edit self, release: Release) -> Verdict {
  if @records.all(record => record.has_reached(release) == false) { return :refused(:too_new) }
  if not @records.any(record => record.has_reached(release) == true) { return :undecided }
  if @is_converting() { return :undecided }

  var stranded = List<ShardId>()
  for shard, placement in @shards {
    invariant every named: ShardId {
      stranded.has(named) == (named < shard and not release.reads.has(@shards[named].format))
    }

    if not release.reads.has(placement.format) { stranded.push(shard) }
  }

  if not stranded.is_empty() { return :refused(:strands(stranded)) }
  if @rejected.has(release) { return :refused(:rejected) }
  if @records.any(record => record.on_trial_of() == release) { return :undecided }
  if @has_trials and @is_step_forward(release) and not @is_tried(release) {
    return :refused(:untried)
  }

  @rollback_to = release
  :accepted
}

pub type RetirementRefusal = runs_coordinator | too_few_members | holds(List<ShardId>)

// Retires a node, or else says why not. Its order is forgotten, so no report from it is taken
// in, and a shard that was on its way there stays at its home.
pub fn Ledger.retire(edit self, id: NodeId) -> RetirementRefusal? {
  if @is_retired(id) { return none }
  if id == coordinator_host { return :runs_coordinator }
  if @records.count(record => not record.is_retired) <= 2 { return :too_few_members }

  var held = List<ShardId>()
  for shard, placement in @shards {
    if placement.home == id { held.push(shard) }
  }

  if not held.is_empty() { return :holds(held) }
  @records[id].is_retired = true
  @records[id].pending = none
  none
}
