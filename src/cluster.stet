// The nodes, the coordinator's ledger and the messages between them.
//
// Nothing here knows about time. A caller may deliver, repeat or lose any message at any point, and
// may give any order that the ledger permits, so the claims cover every network and every schedule.
// They cover power cuts too, since a node that's off just loses its messages.
import ./ledger { Ledger, NodeRecord, Placement, RetirementRefusal, Verdict, coordinator_host }
import ./node { Action, Node, NodeId, Order, Outcome, ShardId }
import ./releases { Format, Release }

pub type MessageId = Int

pub type Message =
  | order(Order)
  // Asks a shard's holder to send it to a peer. It goes on from there as the order to store it.
  | hand_over(source: NodeId, order: Order)
  | report(from: NodeId, state: Node)

pub type Cluster {
  nodes: List<Node>,
  pub readonly ledger: Ledger,
  pub readonly in_flight: Map<MessageId, Message> = Map(),
  pub readonly next_id: MessageId = 0,
}
  claim @nodes.size == @ledger.records.size

  // No shard is lost: some node has it, can read it, and hasn't been retired.
  claim every shard, placement in @ledger.shards {
    @nodes[placement.home].shards.get(shard) is some(format)
      and @nodes[placement.home].release.reads.has(format)
      and @is_member(placement.home)
  }

  // Nor is a shard or a node ever forgotten.
  claim every method {
    @ledger.shards.size == (old @ledger).shards.size and @nodes.size == (old @nodes).size
  }

  // A shard appears on a member in a format only as a copy of one that a node had already, or else
  // while every member has confirmed that format, runs a release that reads it, and has passed any
  // trial of it.
  claim every method {
    every at: NodeId, shard: ShardId, format: Format {
      if holds(@nodes, at, shard, format) and @is_member(at) {
        (any source: NodeId { holds(old @nodes, source, shard, format) })
          or every id, node in old @nodes {
            if (old self).is_member(id) {
              node.confirmed == format and node.release.reads.has(format) and node.trial is :cleared
            }
          }
      }
    }
  }

  // Formats only go up, even as a shard moves from one home to another.
  claim every method {
    every shard in 0..@ledger.shards.size {
      @format_on_disk(shard) >= (old self).format_on_disk(shard)
    }
  }

  // No spare copy is newer than the one that counts, so dropping it undoes no conversion.
  claim every node in @nodes {
    every shard, format in node.shards {
      shard < @ledger.shards.size and format <= @format_on_disk(shard)
    }
  }

  // A node changes release only while it holds no shards.
  claim every method {
    every at, before in old @nodes {
      @nodes[at].release == before.release or before.shards.is_empty()
    }
  }

  // An accepted rollback never comes to strand a shard, whatever orders are still on their way.
  claim if @ledger.rollback_to is some(release) { @strands_nothing(release) }

  // Nor is it forgotten: from then on there's always a rollback in force, and no format changes.
  claim every method {
    if (old @ledger).rollback_to is not none {
      @ledger.rollback_to is not none and @has_same_formats(old self)
    }
  }

  // A release stays rejected, and is only rejected while some node has really failed its trial.
  claim every method {
    (every release in (old @ledger).rejected { @ledger.rejected.has(release) })
      and every release in @ledger.rejected {
        (old @ledger).rejected.has(release)
          or any node in old @nodes { node.trial is :failed and node.release == release }
      }
  }

  // A member's failure stays on its disk until its release has been rejected.
  claim every method {
    every at, before in old @nodes {
      if @is_member(at) and before.trial is :failed and not @ledger.rejected.has(before.release) {
        @nodes[at].trial is :failed and @nodes[at].release == before.release
      }
    }
  }

  // An order to install a rejected release can only be a copy of one that was already on its way.
  claim every method {
    every _, message in @in_flight {
      if installs_any(message, (old @ledger).rejected) { is_among(message, old @in_flight) }
    }
  }

  // So can an order that would take a shard from a release that isn't rejected to one that is.
  claim every method {
    every _, message in @in_flight {
      if endangers_shard(message, old @nodes, (old @ledger).rejected) {
        any _, earlier in old @in_flight { order_in(earlier) == order_in(message) }
      }
    }
  }

  // An accepted rollback's release isn't rejected, and no member has failed it or still could.
  claim if @ledger.rollback_to is some(release) {
    not @ledger.rejected.has(release)
      and (every record in @ledger.records { record.on_trial_of() != release })
      and every id, node in @nodes {
        not @is_member(id) or node.release != release or node.trial is :cleared | :called_off
      }
  }

  // With trials, a rollback that the last reports show to be a step forward for some member is only
  // accepted if they also show a member that's cleared on its release.
  claim every method {
    @ledger.has_trials == (old @ledger).has_trials
      and (not @ledger.has_trials
        or @ledger.rollback_to == (old @ledger).rollback_to
        or (@ledger.rollback_to is some(release) and not (old self).skips_trial(release)))
  }

  // A retired node stays retired, and no order is given to it or left for it to answer.
  claim every method {
    every id, before in (old @ledger).records {
      if before.is_retired {
        not @is_member(id)
          and @ledger.records[id].issued == before.issued
          and @ledger.records[id].pending is none
      }
    }
  }

  // An order that's for a retired node, or asks one for a shard, was already on its way.
  claim every method {
    every _, message in @in_flight {
      if involves_retired(message, (old @ledger).records) {
        any _, earlier in old @in_flight { order_in(earlier) == order_in(message) }
      }
    }
  }

  // The rest say how the ledger and the messages relate to the disks, which is why those rules
  // hold.
  claim every shard, placement in @ledger.shards {
    knows_format(@ledger.records[placement.home], @nodes[placement.home], shard, placement.format)
  }

  claim every id, record in @ledger.records { record.is_retired or knows_node(record, @nodes[id]) }
  claim every id, record in @ledger.records {
    record.is_retired or knows_trial(record, @nodes[id], @ledger.rejected)
  }
  claim if @ledger.is_converting() {
    every record in @ledger.records { record.is_retired or record.is_cleared() }
  }
  claim every _, message in @in_flight {
    is_accounted_for(message, @ledger.records, @ledger.shards, @nodes)
  }

spec fn Cluster.is_member(self, id: Int) -> Bool {
  @ledger.records.get(id) is some(record) and not record.is_retired
}

// The format of the copy that counts, as it really is.
spec fn Cluster.format_on_disk(self, shard: Int) -> Int {
  placement = @ledger.shards.get(shard) else return -1
  node = @nodes.get(placement.home) else return -1
  node.shards.get(shard) else -1
}

spec fn holds(nodes: [Node], at: NodeId, shard: ShardId, format: Format) -> Bool {
  at < nodes.size and nodes[at].shards.get(shard) == format
}

spec fn installs_any(message: Message, releases: [Release]) -> Bool {
  message is :order(order) and order.action is :install(release, _) and releases.has(release)
}

spec fn is_among(message: Message, messages: Map<MessageId, Message>) -> Bool {
  any _, other in messages { other == message }
}

spec fn order_in(message: Message) -> Order? {
  match message {
    :order(order) | :hand_over(_, order) => order
    :report(_, _) => none
  }
}

spec fn endangers_shard(message: Message, nodes: [Node], rejected: [Release]) -> Bool {
  order_in(message) is some(order)
    and order.action is :store(shard, _, source)
    and nodes.get(source) is some(sender)
    and nodes.get(order.to) is some(receiver)
    and sender.shards.has(shard)
    and not rejected.has(sender.release)
    and rejected.has(receiver.release)
}

spec fn involves_retired(message: Message, records: [NodeRecord]) -> Bool {
  match message {
    :order(order) => records.get(order.to)?.is_retired == true
    :hand_over(source, order) =>
      records.get(order.to)?.is_retired == true or records.get(source)?.is_retired == true
    :report(_, _) => false
  }
}

// The ledger has a shard's true format, unless it's waiting to hear of the conversion.
spec fn knows_format(home: NodeRecord, node: Node, shard: Int, format: Format) -> Bool {
  node.shards.get(shard) == format
    or (home.pending is some(:convert(converted, to))
      and converted == shard
      and node.shards.get(shard) == to)
}

spec fn knows_node(record: NodeRecord, node: Node) -> Bool {
  node.last_order <= record.issued
    and (not record.is_idle() or node.last_order == record.issued)
    and (record.may_change_confirmation() or node.confirmed == record.seen.confirmed)
    and (node.release == record.seen.release
      or (record.pending is some(:install(release, _))
        and release == node.release
        and node.shards.is_empty()))
}

// The number that a member's pending action was ordered with.
spec fn pending_number(record: NodeRecord) -> Int {
  if record.is_canceled { record.issued - 1 } else { record.issued }
}

// No trial and no failure is hidden from the ledger, and no install that's still to come can wipe
// one out.
spec fn knows_trial(record: NodeRecord, node: Node, rejected: [Release]) -> Bool {
  is_awaited = record.on_trial_of() == node.release
    and (record.seen.trial is :running or node.last_order >= pending_number(record))

  (record.seen.trial is not :running or record.pending is not some(:install(_, _)))
    and match node.trial {
      :cleared => true
      :running => is_awaited
      :failed => is_awaited or (rejected.has(node.release) and not record.is_cleared())
      :called_off => not record.is_cleared()
    }
}

spec fn writes_nothing_new(action: Action, shards: [Placement]) -> Bool {
  match action {
    :store(shard, format, _) => shard < shards.size and format <= shards[shard].format
    :convert(_, _) => false
    else => true
  }
}

// An order that could still take effect is one that the ledger is waiting on, or a harmless one for
// a retired node. A report that could still be believed is true, except that a trial may have ended
// since.
spec fn is_accounted_for(
  message: Message,
  records: [NodeRecord],
  shards: [Placement],
  nodes: [Node],
) -> Bool {
  match message {
    :order(order) | :hand_over(_, order) => order.to < records.size
      and order.to < nodes.size
      and order.number <= records[order.to].issued
      and (order.number <= nodes[order.to].last_order
        or order.action is :report
        or (records[order.to].is_retired and writes_nothing_new(order.action, shards))
        or (records[order.to].pending == order.action
          and order.number == pending_number(records[order.to])))
    :report(from, state) => from < nodes.size
      and from < records.size
      and (state.trial is not :running
        or state.last_order < records[from].issued
        or records[from].is_idle()
        or records[from].on_trial_of() == state.release)
      and (state.last_order < nodes[from].last_order or nodes[from].follows_from(state))
  }
}

// Makes a node for each release, and puts each shard on its home, which has to be able to read it.
pub fn Cluster.new(running: [Release], shards: [Placement], has_trials: Bool = false) -> Cluster {
  claim result.nodes.size == running.size and result.ledger.shards == shards

  var nodes = running.map(release => Node(release))
  for shard, placement in shards {
    invariant every earlier in 0..shard {
      shards[earlier].home < nodes.size
        and nodes[shards[earlier].home].shards.get(earlier) == shards[earlier].format
    }

    invariant every node in nodes {
      every held, format in node.shards { held < shard and shards[held].format == format }
    }

    // allow(slow-guard): a release reads only a few formats.
    nodes[placement.home].preload(shard, placement.format)
  }

  Cluster { ledger: Ledger(nodes, shards, has_trials), nodes }
}

// What's really on the disks. The coordinator only knows what it has been told.
pub fn Cluster.disks(self) -> [Node] { @nodes }

fn Cluster.post(edit self, take message: Message) {
  proved require is_accounted_for(message, @ledger.records, @ledger.shards, @nodes)
  proved require not involves_retired(message, @ledger.records)
    or any _, earlier in @in_flight { order_in(earlier) == order_in(message) }
  proved require not endangers_shard(message, @nodes, @ledger.rejected)
    or any _, earlier in @in_flight { order_in(earlier) == order_in(message) }
  proved require not installs_any(message, @ledger.rejected) or is_among(message, @in_flight)

  @in_flight[@next_id] = message
  @next_id += 1
}

// Records an order and sends it, unless the ledger doesn't permit it.
pub fn Cluster.issue(edit self, to: NodeId, action: Action) -> Bool {
  if not @ledger.issue(to, action) { return false }
  @resend(to)
  true
}

pub fn Cluster.cancel(edit self, to: NodeId) {
  @ledger.cancel(to)
  @resend(to)
}

pub fn Cluster.resend(edit self, to: NodeId) {
  order = @ledger.outstanding(to) else return
  if @ledger.is_overtaken(order) { return }
  @post(
    if order.action is :store(_, _, source) { :hand_over(source, order) } else { :order(order) }
  )
}

// The coordinator learns the result from the node's next report.
pub fn Cluster.end_trial(edit self, id: NodeId, has_passed: Bool) {
  @nodes[id].end_trial(has_passed)
}

pub fn Cluster.lose(edit self, id: MessageId) { _ = @in_flight.swap_remove(id) }

pub fn Cluster.duplicate(edit self, id: MessageId) { @post(@in_flight[id]) }

pub type Receipt = obeyed(Order) | refused(Order) | stale(Order) | heard_from(NodeId) | nothing

pub fn Cluster.deliver(edit self, id: MessageId) -> Receipt {
  // Only a conversion or a rejection changes how far back a rollback can go.
  claim result is :obeyed(Order { action: :convert(_, _), .. }) or @has_same_formats(old self)
  claim @ledger.rejected == (old @ledger).rejected
    or (result is :heard_from(_) and @ledger.rejected.size > (old @ledger).rejected.size)

  message = copy @in_flight[id]
  receipt: Receipt = match message {
    :order(order) => {
      outcome = @nodes[order.to].obey(order)

      // No order takes a shard from its home. Saying so here spares the prover a long search.
      prove every shard, placement in @ledger.shards {
        @nodes[placement.home].shards.get(shard) is some(format)
          and @nodes[placement.home].release.reads.has(format)
      }

      // A stale order is answered too, in case the first answer was lost.
      @post(:report(order.to, @nodes[order.to]))
      match outcome {
        :done => :obeyed(order)
        :refused => :refused(order)
        :stale => :stale(order)
      }
    }
    :hand_over(source, order) => {
      if order.action is :store(shard, format, _) and @nodes[source].shards.get(shard) == format {
        @post(:order(order))
      }

      :nothing
    }
    :report(from, state) => if @ledger.settle(from, state) { :heard_from(from) } else { :nothing }
  }

  // This comes last, so that a shard that's sent on is seen to carry an order already on its way.
  @lose(id)
  receipt
}

// The release can't read the shard as it really is on its home's disk.
pub spec fn Cluster.would_strand(self, release: Release, shard: Int) -> Bool {
  0 <= shard < @ledger.shards.size
    and @nodes[@ledger.shards[shard].home].shards.get(shard) is some(format)
    and not release.reads.has(format)
}

pub spec fn Cluster.strands_nothing(self, release: Release) -> Bool {
  every shard in 0..@ledger.shards.size { not @would_strand(release, shard) }
}

pub spec fn Cluster.has_same_formats(self, other: Cluster) -> Bool {
  @ledger.shards.size == other.ledger.shards.size and every shard in 0..@ledger.shards.size {
    @format_on_disk(shard) == other.format_on_disk(shard)
  }
}

spec fn Cluster.can_reach(self, release: Release) -> Bool {
  @strands_nothing(release) and not @ledger.rejected.has(release)
}

// Of the releases in the list, this is the first that reads every shard and isn't rejected.
pub spec fn Cluster.is_oldest_reachable(self, history: [Release], release: Release) -> Bool {
  any at in 0..history.size {
    history[at] == release
      and @can_reach(release)
      and every older in 0..at { not @can_reach(history[older]) }
  }
}

// Where in the list the first release is that reads every shard and isn't rejected.
pub fn Cluster.oldest_reachable(self, history: [Release]) -> Size? {
  claim if result is some(at) { at < history.size and @can_reach(history[at]) }
  claim every older in 0..(result else history.size) { not @can_reach(history[older]) }

  var formats = List<Format>()
  for shard, placement in @ledger.shards {
    invariant every earlier in 0..shard {
      formats.has(@nodes[@ledger.shards[earlier].home].shards[earlier])
    }

    invariant every format in formats {
      any earlier in 0..shard {
        @nodes[@ledger.shards[earlier].home].shards.get(earlier) == format
      }
    }

    formats.push_unique(@nodes[placement.home].shards[shard])
  }

  history.find_where(release => {
    formats.all(format => release.reads.has(format)) and not @ledger.rejected.has(release)
  })
}

spec fn Cluster.runs_only_older(self, release: Release) -> Bool {
  every id, node in @nodes {
    not @is_member(id) or node.release.position < release.position
  }
}

// By the members' last reports, one is short of the release, and none is cleared on it.
spec fn Cluster.skips_trial(self, release: Release) -> Bool {
  (any record in @ledger.records {
    not record.is_retired and record.seen.release.position < release.position
  })
    and every record in @ledger.records {
      record.is_retired or record.seen.release != release or record.seen.trial is not :cleared
    }
}

// The ledger decides from the reports that it has had, and these claims are about the real disks.
pub fn Cluster.roll_back(edit self, release: Release) -> Verdict {
  // The answer is put off only by a member's conversion, its install or its trial of the release.
  claim if result is :undecided {
    any record in @ledger.records {
      not record.is_retired
        and (record.pending is some(:convert(_, _) | :install(_, _))
          or record.on_trial_of() == release)
    }
  }

  claim if (old @ledger).is_converting() { result is :undecided | :refused(:too_new) }
  claim result is :undecided or (result is :refused(:too_new)) == @runs_only_older(release)
  claim if result is :refused(:strands(named)) {
    named.size > 0 and every shard: ShardId { named.has(shard) == @would_strand(release, shard) }
  }

  claim if result is :refused(:rejected) {
    @ledger.rejected.has(release) and @strands_nothing(release)
  }

  claim if result is :refused(:untried) {
    @ledger.has_trials
      and @skips_trial(release)
      and @strands_nothing(release)
      and not @ledger.rejected.has(release)
      and every record in @ledger.records { record.on_trial_of() != release }
  }

  claim if result is :accepted { @strands_nothing(release) and @ledger.rollback_to == release }
  claim if result is :accepted and @ledger.has_trials { not @skips_trial(release) }
  claim result is :accepted or identical(self, old self)

  // Only an install that's under way can make the reports vouch for a release that the disks don't.
  spec is_installing = any record in (old @ledger).records {
    record.pending is some(:install(_, _))
  }

  claim if result is :accepted and @ledger.has_trials and not is_installing {
    (every id, node in @nodes {
      not @is_member(id) or node.release.position >= release.position
    })
      or any id, node in @nodes {
        @is_member(id) and node.release == release and node.trial is :cleared
      }
  }

  @ledger.roll_back(release)
}

pub fn Cluster.retire(edit self, id: NodeId) -> RetirementRefusal? {
  // It's granted unless there's a reason not to, and each reason is true of the real nodes.
  spec was_member = (old self).is_member(id)
  spec others = (old @ledger).records.count(record => not record.is_retired) - 1
  claim (result == :runs_coordinator) == (was_member and id == coordinator_host)
  claim (result == :too_few_members) == (was_member and id != coordinator_host and others < 2)
  claim if result is some(:holds(named)) {
    named.size > 0 and every shard: ShardId {
      named.has(shard) == (shard < @ledger.shards.size and @ledger.shards[shard].home == id)
        and (not named.has(shard) or @nodes[id].shards.has(shard))
    }
  }

  // Only that node is retired, and a refusal changes nothing.
  claim every other in 0..@nodes.size {
    @is_member(other) == ((old self).is_member(other) and (other != id or result is not none))
  }

  claim result is none or identical(self, old self)

  @ledger.retire(id)
}
