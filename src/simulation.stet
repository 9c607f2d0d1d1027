// Runs a cluster, a tick at a time. The same scenario always gives the same run.
import ./cluster { Cluster, Message, MessageId, Receipt }
import ./coordinator { Coordinator, Request }
import ./events { Entry, Journal, Tick }
import ./ledger { Placement, coordinator_host }
import ./machine { Machine }
import ./network { Faults, Network }
import ./node { NodeId, Order }
import ./power { Outage, PerThousand, Power }
import ./releases { Release }
import ./route { Stop }
import ./trials { Trials }

// The cluster waits for a missing member however long it takes, so the simulation stops after this
// many ticks with no progress.
pub const default_patience = 10_000

// With no tick, it's requested once the cluster has nothing left to do.
pub data Rollback { release: Release, at: Tick? }

pub data Retirement { node: NodeId, at: Tick }

pub data Scenario {
  history: List<Release>,
  running: List<Release>,  // what each node runs at the start
  target: Release,
  shard_count: Size,
  seed: u64 = 1,
  faults: Faults = Faults {},
  power_cuts: PerThousand = 0,
  outages: List<Outage> = [],
  rollbacks: List<Rollback> = [],
  retirements: List<Retirement> = [],
  trials: Trials = Trials {},
  patience: Tick = default_patience,
}

fn Scenario.last_scheduled_tick(self) -> Tick {
  (
    @outages.filter_map(outage => outage.until)
      + @rollbacks.filter_map(rollback => rollback.at)
      + @retirements.map(retirement => retirement.at)
  ).max() else 0
}

pub data NoRoute { from: Release, target: Release }

pub fn NoRoute.message(self) -> Text {
  "no route from {@from.name} to {@target.name}: the releases between them can't convert "
    + "format {@from.newest_format()} to one that {@target.name} reads"
}

pub type Simulation {
  pub readonly cluster: Cluster,
  pub readonly stops: List<Stop>,  // the route that it sets out on
  pub readonly now: Tick = 0,
  history: List<Release>,
  journal: Journal,
  coordinator: Coordinator,
  network: Network,
  machines: List<Machine>,
  power: Power,
  trials: Trials,
  rollbacks: List<Rollback>,      // those still to be requested, by tick and then those with none
  retirements: List<Retirement>,  // those still to be requested, by tick
  patience: Tick,
  quiet_from: Tick,  // the latest progress, or the last event that's scheduled if that's later
}
  // The log's rollback column is never out of date.
  claim @cluster.is_oldest_reachable(@history, @journal.oldest)

// The data starts in the newest format that the oldest node writes, dealt out to the nodes that can
// read it.
pub fn Simulation.new(scenario: Scenario) -> Simulation {
  Scenario { history, running, target, .. } = scenario
  oldest = running.min_by(release => release.position) else panic("a cluster has nodes")
  format = oldest.newest_format()
  start = Stop { release: oldest, format }
  stops = route.plan_from(start, history, target, []) else fail NoRoute { from: oldest, target }
  readers = List.filled_by(running.size, id => id).filter(id => running[id].reads.has(format))
  shards = List.filled_by(scenario.shard_count, shard => {
    Placement { home: readers[shard % readers.size], format }
  })

  started = Cluster(running, shards, has_trials: scenario.trials.soak > 0)
  Simulation {
    journal: Journal { tick: 0, oldest: oldest_reachable(started, history) },
    cluster: started,
    history,
    coordinator: Coordinator(history, start, stops),
    stops,
    network: Network(scenario.faults, scenario.seed),
    machines: List.filled_by(running.size, id => Machine(id)),
    power: Power(scenario.outages, scenario.power_cuts, scenario.seed),
    rollbacks: scenario.rollbacks.sorted_by(rollback => (rollback.at is none, rollback.at else 0)),
    retirements: scenario.retirements.sorted_by(retirement => retirement.at),
    trials: scenario.trials,
    patience: scenario.patience,
    quiet_from: scenario.last_scheduled_tick(),
  }
}

fn oldest_reachable(running: Cluster, history: [Release]) -> Release {
  claim running.is_oldest_reachable(history, result)

  history[running.oldest_reachable(history) else panic("the nodes' release reads all their data")]
}

pub type Ending =
  | finished
  | finished_after_refusal(List<Request>)
  | gave_up
  | stalled(awaited: List<NodeId>, restarted_trials: List<NodeId>)

pub fn Simulation.ending(self) -> Ending? {
  if @coordinator.is_finished() and @rollbacks.is_empty() and @retirements.is_empty() {
    if @coordinator.has_given_up { return :gave_up }
    refused = @coordinator.refused
    return if refused.is_empty() { :finished } else { :finished_after_refusal(refused) }
  }

  if i128(@now - @quiet_from) <= i128(@patience) + @trials.soak { return none }

  awaited = @awaited()
  if not awaited.is_empty() {
    return :stalled(awaited, awaited.filter(id => @is_trial_restarting(id)))
  }

  // All that can be left is a request that the next tick makes.
  if not @coordinator.is_finished() { panic("a coordinator with work left has an order out") }
  none
}

// The nodes that the work in hand needs. If some of those are gone for good, the rest are only
// waiting for them, or are in a brief power cut.
fn Simulation.awaited(self) -> List<NodeId> {
  var needed = Set<NodeId>()
  if not @machines[coordinator_host].is_on { needed.add(coordinator_host) }
  for id, record in @cluster.ledger.records {
    if not record.is_idle() { needed.add(id) }
    if record.pending is some(:store(_, _, source)) and not @cluster.ledger.is_retired(source) {
      needed.add(source)
    }
  }

  ids = needed.keys().sorted()
  gone = ids.filter(id => @power.has_gone_before(id, @now))
  if gone.is_empty() { ids } else { gone }
}

// Call this when a disk changes or a request is made.
fn Simulation.renew_patience(edit self) { @quiet_from = max(@quiet_from, @now) }

// Whether the node is on a trial that can still have a result. An accepted rollback ends every
// trial, even on a node that has yet to be told, and a retirement ends its node's.
fn Simulation.has_open_trial(self, id: NodeId) -> Bool {
  @cluster.disks()[id].trial is :running
    and @cluster.ledger.rollback_to is none
    and not @cluster.ledger.is_retired(id)
}

fn Simulation.is_trial_restarting(self, id: NodeId) -> Bool {
  @has_open_trial(id)
    and @machines[id].was_cut_since_install
    and not @power.has_gone_before(id, @now)
}

// Runs one tick, and returns its part of the log.
pub fn Simulation.tick(edit self) -> List<Entry> {
  @journal.tick = @now
  for id in 0..@machines.size {
    @machines[id].set_power(@power.is_supplied(id, @now), edit @cluster, edit @journal)
    if @machines[id].finish_job(@now) is some(order) { @deliver(order) }
    @run_trial(id)
  }

  for id in @network.take_arrivals(@now) { @arrive(id) }
  if @machines[coordinator_host].is_on {
    @coordinator.handle_rejections(edit @cluster, @now, edit @journal)
    @request_retirements()
    @request_rollbacks()
    @coordinator.step(edit @cluster, @now, edit @journal)
  } else {
    @coordinator.restart()
  }

  @network.collect(edit @cluster, @now, edit @journal)

  @now += 1
  replace(edit @journal.entries, [])
}

// Ends a node's trial if its time has come.
fn Simulation.run_trial(edit self, id: NodeId) {
  if not @has_open_trial(id) or not @machines[id].is_on { return }

  disk = @cluster.disks()[id]
  has_passed = @trials.result(id, disk.release, @now - @machines[id].started_at) else return
  @journal.add(:trial_ended(id, disk.release, has_passed))
  @cluster.end_trial(id, has_passed)
  @renew_patience()
}

fn Simulation.is_due(self, rollback: Rollback) -> Bool {
  if rollback.at is some(at) { at <= @now } else { @coordinator.is_finished() }
}

fn Simulation.request_rollbacks(edit self) {
  while @rollbacks.find_where(rollback => @is_due(rollback)) is some(next) {
    release = @rollbacks.remove(next).release
    @journal.add(:rollback_requested(release))
    @coordinator.request_rollback(release)
    @renew_patience()
  }
}

fn Simulation.request_retirements(edit self) {
  while @retirements.first() is some(next) and next.at <= @now {
    id = @retirements.remove(0).node
    @journal.add(:retirement_requested(id))
    @coordinator.retire(id, edit @cluster, @now, edit @journal)
    if @cluster.ledger.is_retired(id) { _ = @machines[id].drop_job(edit @cluster) }
    @renew_patience()
  }
}

// A retired node is cut off at once. Nothing in the cluster relies on that.
fn Simulation.is_cut_off(self, message: Message) -> Bool {
  match message {
    :order(order) => @cluster.ledger.is_retired(order.to)
    :hand_over(_, order) => @cluster.ledger.is_overtaken_by_retirement(order)
    :report(_, _) => false
  }
}

fn Simulation.arrive(edit self, id: MessageId) {
  message = @cluster.in_flight[id]
  if @is_cut_off(message) { return @cluster.lose(id) }
  to = machine.recipient(message)
  match @machines[to].admit(id, message, @cluster.disks()[to], @now) {
    :handle_now => @deliver(id)
    :started => {}
    :dropped => @cluster.lose(id)
  }
}

fn Simulation.deliver(edit self, id: MessageId) {
  // A step's own line already shows its effect on the column.
  claim every at in (old @journal).entries.size..@journal.entries.size {
    @journal.entries[at].oldest == @journal.oldest.name
  }

  column_was = @journal.oldest.position
  match @deliver_and_update_column(id) {
    :obeyed(order) => {
      if order.action is not :report { @renew_patience() }
      if order.action is :install(_, _) { @restart_after_install(order.to) }
      if not @is_report_on_trial(order) { @journal.add(:obeyed(order)) }
      @journal.note_column_change(column_was)
    }
    :refused(order) => @journal.add(:refused(order))
    :stale(order) => @journal.add(:ignored(order))
    :heard_from(_) | :nothing => {}
  }
}

// Finding the column's release looks at every shard, so it's only done after a conversion or a
// rejection. Nothing else can change it.
fn Simulation.deliver_and_update_column(edit self, id: MessageId) -> Receipt {
  rejections = @cluster.ledger.rejected.size
  receipt = @cluster.deliver(id)
  has_converted = receipt is :obeyed(Order { action: :convert(_, _), .. })
  if has_converted or @cluster.ledger.rejected.size != rejections {
    @journal.oldest = oldest_reachable(@cluster, @history)
  }

  receipt
}

fn Simulation.restart_after_install(edit self, id: NodeId) {
  @machines[id].restart_after_install(@now)
  if id == coordinator_host { @coordinator.restart() }
}

// A node on trial reports every few ticks, which would swamp the log.
fn Simulation.is_report_on_trial(self, order: Order) -> Bool {
  order.action is :report and @cluster.disks()[order.to].trial is :running
}
