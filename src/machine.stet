// What a node has only while its power is on. Slow work is built up beside the old release or the
// old shard, and takes effect in one write at the end, so a power cut just throws it away.
import ./cluster { Cluster, Message, MessageId }
import ./events { Journal, Tick }
import ./ledger { coordinator_host }
import ./node { Action, Node, NodeId }

data Job { order: MessageId, action: Action, done_at: Tick }

pub type Machine {
  id: NodeId,
  pub readonly is_on: Bool = true,
  pub readonly started_at: Tick = 0,  // when its power last came back, or it last installed
  pub readonly was_cut_since_install: Bool = false,
  job: Job? = none,
}

pub fn Machine.new(id: NodeId) -> Machine { Machine { id } }

// The machine that a message is addressed to.
pub fn recipient(message: Message) -> NodeId {
  match message {
    :order(order) => order.to
    :hand_over(source, _) => source
    :report(_, _) => coordinator_host
  }
}

table ticks_needed(action: Action) -> Tick {
  :install(_, _) => 6
  :convert(_, _) => 3
  else           => 0
}

pub fn Machine.restart_after_install(edit self, now: Tick) {
  @started_at = now
  @was_cut_since_install = false
}

pub fn Machine.set_power(edit self, is_on: Bool, edit cluster: Cluster, edit journal: Journal) {
  if is_on == @is_on { return }
  @is_on = is_on
  if is_on { @started_at = journal.tick } else { @was_cut_since_install = true }
  interrupted = @drop_job(edit cluster)
  journal.add(if is_on { :power_back(@id) } else { :power_cut(@id, interrupted) })
}

// Throws away the work in hand, and returns what it was for.
pub fn Machine.drop_job(edit self, edit cluster: Cluster) -> Action? {
  job = try @job.take()
  cluster.lose(job.order)
  job.action
}

pub type Admission = handle_now | started | dropped

// A machine does one slow job at a time. If it drops another, the coordinator will repeat it.
pub fn Machine.admit(
  edit self,
  id: MessageId,
  message: Message,
  disk: Node,
  now: Tick,
) -> Admission {
  if not @is_on { return :dropped }
  :order(order) = message else return :handle_now
  if ticks_needed(order.action) == 0 or not disk.is_new(order) { return :handle_now }
  if @job is not none { return :dropped }

  @job = Job { order: id, action: order.action, done_at: now + ticks_needed(order.action) }
  :started
}

// Returns the order whose work has just been completed, and is ready to take effect.
pub fn Machine.finish_job(edit self, now: Tick) -> MessageId? {
  if @job is some(job) and job.done_at <= now { @job.take()?.order } else { none }
}
