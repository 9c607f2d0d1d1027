// What happens in a run, and how the log words it.
import ./cluster { Message }
import ./ledger { RetirementRefusal, RollbackRefusal }
import ./node { Action, Node, NodeId, Order, ShardId }
import ./releases { Format, Release }
import ./route { Stop }

pub type Tick = Int

pub type Event =
  | heading_for(Stop)
  | held_back(Format, NodeId)
  | all_confirmed(Format)
  | rejected(Release)
  | new_route(List<Stop>)
  | no_route_left
  | finished(Release, is_any_retired: Bool)
  | rollback_requested(Release)
  | rollback_accepted(Release)
  | rollback_refused(Release, RollbackRefusal)
  | point_of_no_return(oldest: Release)
  | within_reach(oldest: Release)
  | retirement_requested(NodeId)
  | retired(NodeId)
  | retirement_refused(NodeId, RetirementRefusal)
  | trial_ended(NodeId, Release, has_passed: Bool)
  | obeyed(Order)
  | refused(Order)
  | ignored(Order)
  | lost(Message)
  | resent(Order)
  | canceled(Order)
  | silent(NodeId)
  | answers_again(NodeId)
  | power_cut(NodeId, interrupted: Action?)
  | power_back(NodeId)

// `oldest` names the oldest release that a rollback can reach once the event has happened.
pub data Entry { tick: Tick, oldest: Text, event: Event }

// Collects the entries of one tick.
pub data Journal { tick: Tick, oldest: Release, entries: List<Entry> = [] }

pub fn Journal.add(edit self, take event: Event) {
  @entries.push(Entry { tick: @tick, oldest: @oldest.name, event })
}

// Says so if a step has moved the rollback column from the release at this position in the list.
pub fn Journal.note_column_change(edit self, was: Size) {
  if @oldest.position > was { @add(:point_of_no_return(@oldest)) }
  if @oldest.position < was { @add(:within_reach(@oldest)) }
}

pub fn node_name(id: NodeId) -> Text { "n{id + 1}" }

pub fn node_names(ids: [NodeId]) -> Text { ids.map(id => node_name(id)).join(" ") }

pub fn shard_names(shards: [ShardId]) -> Text { shards.map(shard => "s{shard + 1}").join(" ") }

// The verb, and the rest of the phrase.
fn wording(action: Action) -> (Str, Text) {
  match action {
    :report => ("report", "its state")
    :store(shard, format, source) =>
      ("take", "{shard_names([shard])} from {node_name(source)}, in format {format}")
    :drop(shard) => ("drop", "its spare copy of {shard_names([shard])}")
    :install(release, _) => ("install", release.name)
    :call_off => ("abandon", "any trial that it hasn't finished")
    :confirm(format) => ("confirm", "support for format {format}")
    :withdraw => ("withdraw", "its confirmation")
    :convert(shard, format) => ("convert", "{shard_names([shard])} to format {format}")
  }
}

fn to_do(action: Action) -> Text {
  (verb, rest) = wording(action)
  "to {verb} {rest}"
}

fn describe_order(order: Order) -> Text {
  "the order for {node_name(order.to)} {to_do(order.action)}"
}

fn rollback_reason(refusal: RollbackRefusal) -> Text {
  match refusal {
    :too_new => "it's newer than what any node runs"
    :strands(shards) => "it would strand {shard_names(shards)}"
    :rejected => "it failed its trial"
    :untried => "no member has passed its trial"
  }
}

fn retirement_reason(refusal: RetirementRefusal) -> Text {
  match refusal {
    :runs_coordinator => "it runs the coordinator"
    :too_few_members => "a cluster needs two members"
    :holds(shards) => "it still holds {shard_names(shards)}"
  }
}

pub fn Event.text(self) -> Text {
  match self {
    :heading_for(stop) => "== next stop: {stop.release.name}, with format {stop.format}"
    :held_back(format, id) => "== format {format} is held back until {node_name(id)} confirms it"
    :all_confirmed(format) => "== every member has confirmed format {format}, so it may be written"
    :rejected(release) => "== {release.name} is rejected"
    :new_route(stops) => "== new route: {route.text(stops)}"
    :no_route_left => "== no route is left"
    :finished(release, is_any_retired) =>
      "== done: every {if is_any_retired { "member" } else { "node" }} runs {release.name}"
    :rollback_requested(release) => "== a rollback to {release.name} is requested"
    :rollback_accepted(release) => "== rolling back to {release.name}, which reads every shard"
    :rollback_refused(release, refusal) =>
      "== rollback to {release.name} refused: {rollback_reason(refusal)}"
    :point_of_no_return(oldest) =>
      "== point of no return: nothing before {oldest.name} can read all the data now"
    :within_reach(oldest) => "== {oldest.name} can read all the data now"
    :retirement_requested(id) => "== retiring {node_name(id)} is requested"
    :retired(id) => "== {describe_retired(id)}"
    :retirement_refused(id, refusal) =>
      "== retiring {node_name(id)} refused: {retirement_reason(refusal)}"
    :trial_ended(id, release, has_passed) =>
      "{node_name(id)} {if has_passed { "passes" } else { "fails" }} its trial of {release.name}"
    :obeyed(order) => {
      (verb, rest) = wording(order.action)
      "{node_name(order.to)} {verb}s {rest}"
    }
    :refused(order) => "{node_name(order.to)} refuses {to_do(order.action)}"
    :ignored(order) => "{node_name(order.to)} ignores an old order {to_do(order.action)}"
    :lost(:order(order) | :hand_over(_, order)) => "!! the network loses {describe_order(order)}"
    :lost(:report(from, _)) => "!! the network loses a report from {node_name(from)}"
    :resent(order) => "the coordinator repeats {describe_order(order)}"
    :canceled(order) => "the coordinator cancels {describe_order(order)}"
    :silent(id) => "the coordinator gets no answer from {node_name(id)}, and will keep asking"
    :answers_again(id) => "the coordinator hears from {node_name(id)} again"
    :power_cut(id, none) => "!! {node_name(id)} loses power"
    :power_cut(id, some(action)) => "!! {node_name(id)} loses power while trying {to_do(action)}"
    :power_back(id) => "!! {node_name(id)} has power again, and resumes from its disk"
  }
}

pub const heading = "  tick  rollback  step"

pub fn Entry.text(self) -> Text {
  "{"{@tick}".pad_start(6)}  {@oldest.pad_end(8)}  {@event.text()}"
}

pub fn describe_retired(id: NodeId) -> Text { "{node_name(id)} is retired" }

pub fn describe_node(id: NodeId, node: Node) -> Text {
  groups = node.shards.values().sorted().chunks_by(format => format).map(run => {
    shards = node.shards.keys().filter(shard => node.shards[shard] == run[0])
    "{shard_names(shards.sorted())} in format {run[0]}"
  })

  held = if groups.is_empty() { "nothing" } else { groups.join(", and ") }
  "{node_name(id)} runs {node.release.name}, and holds {held}"
}
