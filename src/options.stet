// The command line, and the scenario that it describes.
import cli
import ./events { Tick }
import ./network { Faults, Percent }
import ./node { NodeId }
import ./power { Outage, PerThousand }
import ./releases { Release }
import ./simulation { Retirement, Rollback, Scenario }
import ./trials { Defect, Trials }

// A node's shards need somewhere to go while it's upgraded. The upper ends only keep out counts
// that no list could hold.
type NodeCount = Int where 2 <= it <= 4_294_967_295
type ShardCount = Int where 1 <= it <= 4_294_967_295
type Soak = Int where it >= 0
type Positive = Int where it >= 1

// Simulates a cluster that upgrades itself through a list of releases.
pub data Options {
  file: cli.FileOrDash,  // the release list, or - for standard input
  from: Text?,  // the release that the nodes start on (default: the first)
  to: Text?,  // the release to upgrade to (default: the last)
  nodes: NodeCount = 3,  // how many nodes there are
  node: List<Text>,  // start one node on another release, as in n3=4.0
  shards: ShardCount = 6,  // how many shards they hold
  seed: u64 = 1,  // chooses the random delays and faults
  loss: Percent = 0,  // the chance that a message is lost
  duplicates: Percent = 0,  // the chance that a message also arrives much later
  power_cuts: PerThousand = 0,  // how often each node loses power, in a thousand ticks
  offline: List<Text>,  // turn a node off, as in n3@20-200, or n3@20 for good
  rollback: List<Text>,  // ask for a rollback, as in 1.0@50, or 1.0 for after the upgrade
  retire: List<Text>,  // ask to strike a node off for good, as in n3@500
  soak: Soak = 0,  // how long a node is on trial after it installs a release, or 0 for no trials
  bad: List<Text>,  // fail a release's trials at a tick, as in 3.1@40, or n2=3.1@40 for one node's
  // stop after the soak and this long with no progress
  patience: Positive = simulation.default_patience,
  summary: Bool,  // print only the route and the lines that begin with ==
}

pub Options is cli.Cli {
  file as "RELEASES",
  from as "--from RELEASE",
  to as "--to RELEASE",
  node as "--node NODE=RELEASE",
  loss as "--loss PERCENT",
  duplicates as "--duplicates PERCENT",
  power_cuts as "--power-cuts N",
  offline as "--offline NODE@TICKS",
  rollback as "--rollback RELEASE@TICK",
  retire as "--retire NODE@TICK",
  soak as "--soak TICKS",
  bad as "--bad RELEASE@TICK",
  patience as "--patience TICKS"
}

// A mistake in the release list or the options.
pub data BadInput { message: Text }

type NameKind = node | release

fn check_name(name: Str, kind: NameKind) {
  if name.is_empty() { fail BadInput { message: "a {kind.name}'s name is missing" } }
}

// The parts of NAME@TICKS. `text` is the whole of it, for messages.
data NameAtTicks { text: Str, name: Str, ticks: Str? }

fn split_at_ticks(text: Str, kind: NameKind) -> NameAtTicks {
  (name, ticks) = text.cut('@')
  check_name(name, kind)
  NameAtTicks { text, name, ticks }
}

// The parts of NODE=RELEASE.
data NodeAndRelease { node: Str, release: Str? }

fn split_node_and_release(text: Str) -> NodeAndRelease {
  (node, release) = text.cut('=')
  check_name(node, :node)
  if release is some(name) { check_name(name, :release) }
  NodeAndRelease { node, release }
}

// The parts of RELEASE@TICK or NODE=RELEASE@TICK.
data DefectParts { text: Str, node: Str?, release: Str, tick: Str? }

fn split_defect(text: Str) -> DefectParts {
  NameAtTicks { name, ticks, .. } = split_at_ticks(text, :release)
  NodeAndRelease { node, release: some(release) } = split_node_and_release(name)
    else return DefectParts { text, node: none, release: name, tick: ticks }

  DefectParts { text, node, release, tick: ticks }
}

fn find_release(history: [Release], name: Str) -> Release {
  history.first_where(release => release.name == name)
    else fail BadInput { message: "{name} isn't in the release list" }
}

fn find_node(name: Str, count: Size) -> NodeId {
  for id in 0..count {
    if events.node_name(id) == name { return id }
  }

  fail BadInput { message: "{name} isn't one of the nodes, which are n1 to n{count}" }
}

fn parse_tick(text: Str) -> Tick {
  text.parse_digits(10)
    else fail BadInput { message: "'{text}' isn't a tick, which is a whole number below 2^63" }
}

fn wrong_form(option: Str, form: Str, given: Str) -> BadInput {
  BadInput { message: "{option} takes {form}, and not {given}" }
}

fn parse_outage(given: NameAtTicks, node_count: Size) -> Outage {
  ticks = given.ticks else fail wrong_form("--offline", "NODE@FROM-UNTIL or NODE@FROM", given.text)
  (start, end) = ticks.cut('-')
  from = parse_tick(start)
  until: Tick? = if end is some(digits) { parse_tick(digits) } else { none }
  if until is some(back) and back <= from {
    fail BadInput { message: "the outage {given.text} has to end after it starts" }
  }

  Outage { node: find_node(given.name, node_count), from, until }
}

fn parse_rollback(given: NameAtTicks, history: [Release]) -> Rollback {
  at: Tick? = if given.ticks is some(digits) { parse_tick(digits) } else { none }
  Rollback { release: find_release(history, given.name), at }
}

fn parse_retirement(given: NameAtTicks, node_count: Size) -> Retirement {
  tick = given.ticks else fail wrong_form("--retire", "NODE@TICK", given.text)
  Retirement { node: find_node(given.name, node_count), at: parse_tick(tick) }
}

fn parse_defect(given: DefectParts, history: [Release], node_count: Size) -> Defect {
  tick = given.tick else fail wrong_form("--bad", "RELEASE@TICK or NODE=RELEASE@TICK", given.text)
  at = parse_tick(tick)
  if at == 0 {
    fail BadInput { message: "a trial's first tick is 1, so {given.text} can't happen" }
  }

  node: NodeId? = if given.node is some(name) { find_node(name, node_count) } else { none }
  Defect { node, release: find_release(history, given.release), at }
}

pub fn Options.scenario(self, history: [Release]) -> Scenario {
  // A missing name is reported ahead of any other mistake, so every value is split up first.
  if @from is some(name) { check_name(name, :release) }
  if @to is some(name) { check_name(name, :release) }
  starts = @node.map(text => split_node_and_release(text))
  outages = @offline.map(text => split_at_ticks(text, :node))
  rollbacks = @rollback.map(text => split_at_ticks(text, :release))
  retirements = @retire.map(text => split_at_ticks(text, :node))
  defects = @bad.map(text => split_defect(text))

  from = if @from is some(name) { find_release(history, name) } else { history[0] }
  target = if @to is some(name) { find_release(history, name) } else { history[history.size - 1] }
  var running = List.filled(@nodes, from)
  for start in starts {
    name = start.release else fail wrong_form("--node", "NODE=RELEASE", start.node)
    id = find_node(start.node, @nodes)
    running[id] = find_release(history, name)
  }

  if running.all(release => target.position < release.position) {
    fail BadInput {
      message: "can't upgrade to {target.name}, which is older than what the nodes run",
    }
  }

  Scenario {
    history,
    running,
    target,
    shard_count: @shards,
    seed: @seed,
    faults: Faults { loss: @loss, duplicates: @duplicates },
    power_cuts: @power_cuts,
    outages: outages.map(given => parse_outage(given, @nodes)),
    rollbacks: rollbacks.map(given => parse_rollback(given, history)),
    retirements: retirements.map(given => parse_retirement(given, @nodes)),
    trials: Trials {
      soak: @soak,
      defects: defects.map(given => parse_defect(given, history, @nodes)),
    },
    patience: @patience,
  }
}
