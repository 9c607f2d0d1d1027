// The command line, and the scenario that it describes.
import cli
import ./events { Tick }
import ./network { Faults, Percent }
import ./node { NodeId }
import ./power { Outage, PerThousand }
import ./releases { Release }
import ./simulation { Retirement, Rollback, Scenario }
import ./trials { Defect, Trials }

// A node's shards need somewhere to go while it's upgraded. The upper ends only keep out counts
// that no list could hold.
type NodeCount = Int where 2 <= it <= 4_294_967_295
type ShardCount = Int where 1 <= it <= 4_294_967_295
type Soak = Int where it >= 0
type Positive = Int where it >= 1

// Simulates a cluster that upgrades itself through a list of releases.
pub data Options {
  file: cli.FileOrDash,  // the release list, or - for standard input
  from: Text?,  // the release that the nodes start on (default: the first)
  to: Text?,  // the release to upgrade to (default: the last)
  nodes: NodeCount = 3,  // how many nodes there are
  node: List<Text>,  // start one node on another release, as in n3=4.0
  shards: ShardCount = 6,  // how many shards they hold
  seed: u64 = 1,  // chooses the random delays and faults
  loss: Percent = 0,  // the chance that a message is lost
  duplicates: Percent = 0,  // the chance that a message also arrives much later
  power_cuts: PerThousand = 0,  // how often each node loses power, in a thousand ticks
  offline: List<Text>,  // turn a node off, as in n3@20-200, or n3@20 for good
  rollback: List<Text>,  // ask for a rollback, as in 1.0@50, or 1.0 for after the upgrade
  retire: List<Text>,  // ask to strike a node off for good, as in n3@500
  soak: Soak = 0,  // how long a node is on trial after it installs a release, or 0 for no trials
  bad: List<Text>,  // fail a release's trials at a tick, as in 3.1@40, or n2=3.1@40 for one node's
  // stop after the soak and this long with no progress
  patience: Positive = simulation.default_patience,
  summary: Bool,  // print only the route and the lines that begin with ==
}

pub Options is cli.Cli {
  file as "RELEASES",
  from as "--from RELEASE",
  to as "--to RELEASE",
  node as "--node NODE=RELEASE",
  loss as "--loss PERCENT",
  duplicates as "--duplicates PERCENT",
  power_cuts as "--power-cuts N",
  offline as "--offline NODE@TICKS",
  rollback as "--rollback RELEASE@TICK",
  retire as "--retire NODE@TICK",
  soak as "--soak TICKS",
  bad as "--bad RELEASE@TICK",
  patience as "--patience TICKS"
}

// A mistake in the release list or the options.
pub data BadInput { message: Text }

fn find_release(history: [Release], name: Str) -> Release {
  history.first_where(release => release.name == name)
    else fail BadInput { message: "{name} isn't in the release list" }
}

fn find_node(name: Str, count: Size) -> NodeId {
  for id in 0..count {
    if events.node_name(id) == name { return id }
  }

  fail BadInput { message: "{name} isn't one of the nodes, which are n1 to n{count}" }
}

fn parse_exception(text: Str, history: [Release], node_count: Size) -> (NodeId, Release) {
  (name, some(release)) = text.cut('=')
    else fail BadInput { message: "--node takes NODE=RELEASE, and not {text}" }

  (find_node(name, node_count), find_release(history, release))
}

fn parse_tick(text: Str) -> Tick {
  text.parse_digits(10)
    else fail BadInput { message: "'{text}' isn't a tick, which is a whole number below 2^63" }
}

fn parse_outage(text: Str, node_count: Size) -> Outage {
  (name, some(ticks)) = text.cut('@')
    else fail BadInput { message: "--offline takes NODE@FROM-UNTIL or NODE@FROM, and not {text}" }

  (start, end) = ticks.cut('-')
  from = parse_tick(start)
  until: Tick? = if end is some(digits) { parse_tick(digits) } else { none }
  if until is some(back) and back <= from {
    fail BadInput { message: "the outage {text} has to end after it starts" }
  }

  Outage { node: find_node(name, node_count), from, until }
}

fn parse_rollback(text: Str, history: [Release]) -> Rollback {
  (name, tick) = text.cut('@')
  at: Tick? = if tick is some(digits) { parse_tick(digits) } else { none }
  Rollback { release: find_release(history, name), at }
}

fn parse_retirement(text: Str, node_count: Size) -> Retirement {
  (name, some(tick)) = text.cut('@')
    else fail BadInput { message: "--retire takes NODE@TICK, and not {text}" }

  Retirement { node: find_node(name, node_count), at: parse_tick(tick) }
}

fn parse_defect(text: Str, history: [Release], node_count: Size) -> Defect {
  (subject, some(tick)) = text.cut('@')
    else fail BadInput { message: "--bad takes RELEASE@TICK or NODE=RELEASE@TICK, and not {text}" }

  at = parse_tick(tick)
  if at == 0 {
    fail BadInput { message: "a trial's first tick is 1, so {text} can't happen" }
  }

  if not subject.has('=') {
    return Defect { node: none, release: find_release(history, subject), at }
  }

  (id, release) = parse_exception(subject, history, node_count)
  Defect { node: id, release, at }
}

fn before_tick(text: Str) -> Str { text.cut('@').0 }

fn check_named(kind: Str, name: Str) {
  if name.is_empty() { fail BadInput { message: "a {kind}'s name is missing" } }
}

fn check_pair_named(text: Str) {
  (node, release) = text.cut('=')
  check_named("node", node)
  if release is some(name) { check_named("release", name) }
}

// This comes before the other checks, since their messages would have a blank for the name.
fn Options.check_names(self) {
  if @from is some(name) { check_named("release", name) }
  if @to is some(name) { check_named("release", name) }
  for text in @node { check_pair_named(text) }
  for text in @offline { check_named("node", before_tick(text)) }
  for text in @rollback { check_named("release", before_tick(text)) }
  for text in @retire { check_named("node", before_tick(text)) }
  for text in @bad {
    subject = before_tick(text)
    if subject.has('=') { check_pair_named(subject) } else { check_named("release", subject) }
  }
}

pub fn Options.scenario(self, history: [Release]) -> Scenario {
  @check_names()
  from = if @from is some(name) { find_release(history, name) } else { history[0] }
  target = if @to is some(name) { find_release(history, name) } else { history[history.size - 1] }
  var running = List.filled(@nodes, from)
  for text in @node {
    (id, release) = parse_exception(text, history, @nodes)
    running[id] = release
  }

  if running.all(release => target.position < release.position) {
    fail BadInput {
      message: "can't upgrade to {target.name}, which is older than what the nodes run",
    }
  }

  Scenario {
    history,
    running,
    target,
    shard_count: @shards,
    seed: @seed,
    faults: Faults { loss: @loss, duplicates: @duplicates },
    power_cuts: @power_cuts,
    outages: @offline.map(text => parse_outage(text, @nodes)),
    rollbacks: @rollback.map(text => parse_rollback(text, history)),
    retirements: @retire.map(text => parse_retirement(text, @nodes)),
    trials: Trials { soak: @soak, defects: @bad.map(text => parse_defect(text, history, @nodes)) },
    patience: @patience,
  }
}
