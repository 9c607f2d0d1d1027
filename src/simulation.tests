import random
import ./audit { Audit }
import ./events { Event }
import ./helpers { Drawn, example, release_named }
import ./network { Percent }
import ./node { Node }
import ./trials { Defect }

// ---- Helpers: scenarios on the example list ----

fn example_scenario(seed: u64) -> Scenario {
  running = List.filled(3, release_named("1.0"))
  Scenario { history: example(), running, target: release_named("5.0"), shard_count: 6, seed }
}

fn soaked(soak: Tick, seed: u64 = 1) -> Scenario {
  Scenario { ..example_scenario(seed), target: release_named("2.1"), trials: Trials { soak } }
}

// Release 2.1 is bad on the node, and the way around it is 2.0.
fn with_bad_release(node: NodeId?) -> Scenario {
  defects = [30, 10, 20].map(at => Defect { node, release: release_named("2.1"), at })
  Scenario { ..soaked(20), target: release_named("3.0"), trials: Trials { soak: 20, defects } }
}

// ---- Helpers: generated scenarios ----

type History = List<Drawn> where 1 <= it.size <= 6
type NodeCount = Size where 2 <= it <= 5
type ShardCount = Size where 1 <= it <= 8
type Loss = Int where 0 <= it <= 40
type CutRate = Int where 0 <= it <= 20

data DrawnOutage { node: u8, from: u8, length: u8 }

data Setup {
  drawn: History,
  nodes: NodeCount,
  replacements: List<(u8, u8)>,
  shards: ShardCount,
  seed: u64,
  loss: Loss,
  duplicates: Percent,
  power_cuts: CutRate,
  outages: List<DrawnOutage>,
}

fn Setup.scenario(self) -> Scenario { @scenario_over(helpers.history_of(@drawn)) }

fn Setup.scenario_over(self, history: List<Release>) -> Scenario {
  var running = List.filled(@nodes, history[0])
  for (id, position) in @replacements {
    running[Int(id) % @nodes] = history[Int(position) % history.size]
  }

  Scenario {
    running,
    target: history[history.size - 1],
    history,
    shard_count: @shards,
    seed: @seed,
    faults: Faults { loss: @loss, duplicates: @duplicates },
    power_cuts: @power_cuts,
    outages: @outages.map(outage => Outage {
      node: Int(outage.node) % @nodes,
      from: outage.from,
      until: Int(outage.from) + outage.length + 1,
    }),
  }
}

// Most drawn lists need only one stop. Here the first node needs three or more, and the target
// isn't the last release, so other nodes may start beyond it.
fn Setup.long_scenario(self) -> Scenario {
  var rng = random.new(@seed)
  loop {
    history = helpers.overlapping_history(edit rng)
    routes = helpers.all_routes(history[0].newest_format(), history[1..7], history[7])
    if routes.is_empty() or routes.any(stops => stops.size < 3) { continue }

    var scenario = Scenario { ..@scenario_over(history), target: history[7] }
    scenario.running[0] = history[0]
    return scenario
  }
}

type Retirements = List<(u8, u8)> where 1 <= it.size <= 6

// With more nodes than shards, many of the requests are granted.
fn Setup.roomy_scenario(self, drawn: Retirements, spacing: Int) -> Scenario {
  scenario = Setup { ..self, shards: 1 + @shards % 3, nodes: max(@nodes, 3) }.long_scenario()
  retirements = drawn.map(((id, at)) => {
    Retirement { node: Int(id) % scenario.running.size, at: Int(at) * spacing }
  })

  Scenario { ..scenario, retirements }
}

type Requests = List<(u8, u8?)> where 1 <= it.size <= 3

// A drawn tick is at most 255, so it's multiplied by `spacing` to cover a longer run.
fn Scenario.with_requests(self, requests: Requests, spacing: Int) -> Scenario {
  rollbacks = requests.map(((position, at)) => Rollback {
    release: @history[Int(position) % @history.size],
    at: at.map(tick => Int(tick) * spacing),
  })

  Scenario { ..self, rollbacks }
}

type Soak = Int where 1 <= it <= 80
type Defects = List<(u8?, u8, Soak)> where 1 <= it.size <= 4

// The first defect is in one of the route's releases, so that most runs meet it.
fn Scenario.with_trials(self, soak: Soak, drawn: Defects) -> Scenario {
  var defects = drawn.map(((node, position, at)) => Defect {
    node: node.map(id => Int(id) % @running.size),
    release: @history[Int(position) % @history.size],
    at,
  })

  stops = Simulation(self).stops catch _ { return self }
  defects[0].release = stops[Int(drawn[0].1) % stops.size].release
  defects[0].at = 1 + defects[0].at % soak
  Scenario { ..self, trials: Trials { soak, defects } }
}

type Departures = List<(u8, u8)> where 1 <= it.size <= 2

// ---- Helpers: running a scenario and reading its log ----

// Runs to the end while an audit checks every line, and returns the lines without their columns.
fn Simulation.run_audited(edit self, scenario: Scenario) -> List<Text> {
  var audit = Audit(scenario.history, scenario.target, scenario.trials), log = List<Text>()
  for id, node in @cluster.disks() { audit.add_node(events.describe_node(id, node)) }
  while @ending() is none {
    expect @now < 50_000
    issued = @cluster.ledger.records.map(record => record.issued)
    for entry in @tick() {
      audit.read(entry.text())
      log.push(entry.event.text())
    }

    for id, before in issued {
      if @cluster.ledger.outstanding(id) is some(order) and order.number > before {
        @check_new_order(order, audit)
      }
    }

    awaited = @awaited()
    expect @coordinator.is_finished() or not awaited.is_empty()
    expect not awaited.any(id => audit.retired.has("n{id + 1}"))
  }

  // The log left nothing out.
  for id, node in @cluster.disks() {
    model = (if @cluster.ledger.is_retired(id) { audit.retired } else { audit.nodes })["n{id + 1}"]
    expect model.release == node.release
    expect model.shards
      == Map.of_pairs(node.shards.map((shard, format) => ("s{shard + 1}", format)))
  }

  log
}

// The log doesn't say when an order is given, so the audit can't check this. A shard is sent to a
// rejected release only from another, and only if no answering member has a better place for it.
fn Simulation.check_new_order(self, order: Order, audit: Audit) {
  :store(_, format, source) = order.action else return
  if not audit.rejected.has(audit.nodes["n{order.to + 1}"].release.name) { return }

  expect audit.rejected.has(audit.nodes["n{source + 1}"].release.name)
  for name, node in audit.nodes {
    can_take_it = node.standing is :trusted and node.release.reads.has(format)
    expect not can_take_it or audit.rejected.has(node.release.name) or audit.silent.has(name)
  }
}

fn Simulation.member_disks(self) -> List<Node> {
  List
    .filled_by(@machines.size, id => id)
    .filter(id => not @cluster.ledger.is_retired(id))
    .map(id => @cluster.disks()[id])
}

fn position_of(log: [Text], line: Str) -> Int {
  log.find(line) else panic("the log has no '{line}'")
}

// When the line first appears in the scenario's log.
fn tick_of(scenario: Scenario, line: Str) -> Tick {
  var world = Simulation(scenario)
  while world.ending() is none {
    if world.tick().first_where(entry => entry.event.text() == line) is some(entry) {
      return entry.tick
    }
  }

  panic("the log has no '{line}'")
}

// The lines that say who installs what, and how each trial ends.
fn installs_and_trials(log: [Text]) -> Text {
  log.filter(line => line.contains(" installs ") or line.contains(" its trial of ")).join(", ")
}

// ---- Helpers: how a run has to end ----

const refused_rollback = Ending.finished_after_refusal([:rollback])

// Every member runs the release, and the shards are spread evenly, with one copy each.
fn Simulation.expect_balanced_on(self, scenario: Scenario, release: Release) {
  disks = @member_disks()
  expect disks.all(node => node.release == release)
  expect disks.all(node => disks.all(other => node.shards.size <= other.shards.size + 1))
  expect disks.flat_map(node => node.shards.keys()).sorted()
    == List.filled_by(scenario.shard_count, shard => shard)
}

// The run has ended on the release, with every shard in the format.
fn Simulation.expect_end(
  self,
  scenario: Scenario,
  release: Release,
  format: u32,
  ending: Ending = :finished,
) {
  expect @ending() == ending
  @expect_balanced_on(scenario, release)
  expect @member_disks().all(node => node.shards.all((_, held) => held == format))
}

fn has_given_up(log: [Text]) -> Bool { log.has("== no route is left") }

// Giving up adds a rollback that nobody asked for.
fn expect_every_rollback_answered(scenario: Scenario, log: [Text]) {
  accepted = log.count(line => line.starts_with("== rolling back"))
  refused = log.count(line => line.starts_with("== rollback to"))
  expect accepted + refused == scenario.rollbacks.size + if has_given_up(log) { 1 } else { 0 }
}

fn expected_ending(log: [Text]) -> Ending {
  if has_given_up(log) { return :gave_up }
  var refused = List<Request>()
  for line in log.filter(line => line.contains("refused")) {
    refused.push_unique(if line.starts_with("== retiring") { :retirement } else { :rollback })
  }

  if refused.is_empty() { :finished } else { :finished_after_refusal(refused) }
}

// The release of the last rollback that was accepted, or else the target.
fn expected_release(scenario: Scenario, log: [Text]) -> Release {
  accepted = log.last_where(line => line.starts_with("== rolling back")) else return scenario.target
  scenario.history.first_where(one => accepted.starts_with("== rolling back to {one.name},"))
    else panic("'{accepted}' names a release")
}

// For a scenario whose end isn't known beforehand: if it has a route, it finishes as its log says
// that it should.
fn expect_run_settles(scenario: Scenario) {
  var world = Simulation(scenario) catch _ { return }
  log = world.run_audited(scenario)
  expect_every_rollback_answered(scenario, log)
  expect world.ending() == expected_ending(log)
  world.expect_balanced_on(scenario, expected_release(scenario, log))
}

fn expect_only_the_gone_are_awaited(given: Scenario, departures: Departures) {
  var scenario = Scenario { ..given, patience: 3000 }
  nodes = scenario.running.size
  gone = departures.map(((id, from)) => Outage { node: Int(id) % nodes, from, until: none })
  scenario.outages.extend(gone)
  var world = Simulation(scenario) catch _ { return }
  _ = world.run_audited(scenario)

  // A node may go after the cluster has finished with it.
  some(:stalled(awaited, _)) = world.ending() else return
  expect not awaited.is_empty() and awaited.all(id => gone.any(outage => outage.node == id))
}

// ---- Upgrades and routes ----

test "the example is upgraded by way of two releases" (seed: u64) {
  scenario = example_scenario(seed)
  var world = Simulation(scenario)
  log = world.run_audited(scenario)
  expect log.filter(line => line.starts_with("n2 installs"))
    == ["n2 installs 2.1", "n2 installs 3.1", "n2 installs 5.0"]
  world.expect_end(scenario, release_named("5.0"), 4)
}

test "on a reliable network, no order is repeated" (seed: u64) {
  scenario = example_scenario(seed)
  var world = Simulation(scenario)
  expect not world.run_audited(scenario).any(line => line.starts_with("the coordinator"))
}

test "the data and the route start from the oldest node, wherever it is" (seed: u64) {
  var rng = random.new(seed)
  history = helpers.overlapping_history(edit rng)
  for _ in 0..20 {
    positions = List.filled_by(3, _ => rng.below(history.size))
    running = positions.map(position => history[position])
    from = positions.sorted()[0]
    to = rng.between(from, history.size - 1)
    format = history[from].writes.sorted()[history[from].writes.size - 1]
    routes = helpers.all_routes(format, history[min(from + 1, to)..to], history[to])
    world = Simulation(Scenario { history, running, target: history[to], shard_count: 3 }) catch _ {
      expect routes.is_empty()
      continue
    }

    expect routes.has(world.stops) and routes.all(other => world.stops.size <= other.size)
    for node in world.cluster.disks() {
      expect node.shards.all((_, held) => held == format)
      expect node.shards.is_empty() != node.release.reads.has(format)
    }
  }
}

test "any cluster that has a route reaches its target" (setup: Setup) {
  scenario = setup.scenario()
  var world = Simulation(scenario) catch _ { return }
  _ = world.run_audited(scenario)
  world.expect_end(scenario, scenario.target, world.stops[world.stops.size - 1].format)
}

test "a long route is followed stop by stop, whatever fails" (setup: Setup) {
  scenario = setup.long_scenario()
  var world = Simulation(scenario)
  log = world.run_audited(scenario)
  expect log.filter(line => line.starts_with("== next stop")) == world.stops.map(stop => {
    "== next stop: {stop.release.name}, with format {stop.format}"
  })

  world.expect_end(scenario, scenario.target, world.stops[world.stops.size - 1].format)
}

// ---- Lost messages and power cuts ----

test "the upgrade survives lost, late and repeated messages" (seed: u64) {
  scenario = Scenario { ..example_scenario(seed), faults: Faults { loss: 40, duplicates: 30 } }
  var world = Simulation(scenario)
  log = world.run_audited(scenario)
  for phrase in ["loses the order", "loses a report", "repeats the order", "ignores an old order"] {
    expect log.any(line => line.contains(phrase))
  }

  world.expect_end(scenario, release_named("5.0"), 4)
}

test "the upgrade resumes after a power cut on any node at any tick" {
  set_time_limit(120s)
  small = Scenario { ..example_scenario(1), target: release_named("2.1"), shard_count: 3 }
  var interrupted = List<Text>()
  for node in 0..3 {
    for from in 0..90 {
      scenario = Scenario { ..small, outages: [Outage { node, from, until: from + 15 }] }
      var world = Simulation(scenario)
      interrupted.append(world.run_audited(scenario).filter(line => line.contains("while trying")))
      world.expect_end(scenario, scenario.target, 2)
    }
  }

  expect interrupted.has("!! n1 loses power while trying to install 2.1")
  expect interrupted.any(line => line.contains("while trying to convert"))
}

test "the coordinator restarts when its own node installs, and has to find a silent member anew" (
  seed: u64,
) {
  scenario = Scenario {
    ..example_scenario(seed),
    target: release_named("2.1"),
    outages: [Outage { node: 2, from: 0, until: 900 }],
  }

  var world = Simulation(scenario)
  log = world.run_audited(scenario)
  silence = "the coordinator gets no answer from n3, and will keep asking"
  expect log.filter(line => line == silence or line.contains("installs"))
    == [silence, "n1 installs 2.1", silence, "n2 installs 2.1", "n3 installs 2.1"]
}

test "a power cut restarts the coordinator too, but only on its own node" {
  (node, expected) = each((0, 2), (1, 1))

  // By tick 500, the others have long been waiting for n3.
  outages = [Outage { node: 2, from: 0, until: 900 }, Outage { node, from: 500, until: 501 }]
  scenario = Scenario { ..example_scenario(1), target: release_named("2.1"), outages }
  var world = Simulation(scenario)
  log = world.run_audited(scenario)
  since_install = log[position_of(log, "n1 installs 2.1")..]
  expect since_install.count(line => line.contains("no answer from n3")) == expected
  expect log.count(line => line.contains("is held back")) == 1
}

// ---- Nodes that are offline or gone ----

test "the others upgrade while a node is offline, but the new format waits for it" (seed: u64) {
  scenario = Scenario {
    ..example_scenario(seed),
    outages: [Outage { node: 2, from: 0, until: 900 }],
  }

  var world = Simulation(scenario)
  log = world.run_audited(scenario)
  in_order = [
    position_of(log, "n1 installs 2.1"),
    position_of(log, "n2 installs 2.1"),
    position_of(log, "!! n3 has power again, and resumes from its disk"),
    position_of(log, "n3 confirms support for format 2"),
    log.find_where(line => line.contains("converts")) else panic("something is converted"),
  ]

  expect in_order.is_sorted()
  expect position_of(log, "== format 2 is held back until n3 confirms it") < in_order[2]
  world.expect_end(scenario, scenario.target, 4)
}

test "a confirmation still counts after its node goes offline" {
  small = Scenario { ..example_scenario(1), target: release_named("2.1"), patience: 300 }
  confirmed_at = tick_of(small, "n3 confirms support for format 2")
  scenario = Scenario {
    ..small,
    outages: [Outage { node: 2, from: confirmed_at + 1, until: none }],
  }

  var world = Simulation(scenario)
  log = world.run_audited(scenario)
  expect log[position_of(log, "!! n3 loses power")..].any(line => line.contains("converts"))
}

test "whenever a node goes for good, the others install, and it's the one that's awaited" {
  set_time_limit(120s)
  nodes = each(3, 4)
  small = Scenario {
    ..example_scenario(1),
    running: List.filled(nodes, release_named("1.0")),
    target: release_named("2.1"),
    patience: 300,
  }

  for gone in 1..nodes {
    for from in 0..70 {
      scenario = Scenario { ..small, outages: [Outage { node: gone, from, until: none }] }
      var world = Simulation(scenario)
      _ = world.run_audited(scenario)
      expect world.ending() == :stalled([gone], [])
      for id, node in world.cluster.disks() { expect id == gone or node.release == small.target }
    }
  }
}

test "whatever else fails, a cluster that has lost nodes for good waits only for those" (
  setup: Setup,
  departures: Departures,
) {
  expect_only_the_gone_are_awaited(setup.scenario(), departures)
}

test "with trials too, a cluster that has lost nodes for good waits only for those" (
  setup: Setup,
  soak: Soak,
  defects: Defects,
  departures: Departures,
) {
  expect_only_the_gone_are_awaited(setup.long_scenario().with_trials(soak, defects), departures)
}

test "a cluster that has lost nodes for good waits only for those that it hasn't retired" (
  setup: Setup,
  soak: Soak,
  defects: Defects,
  departures: Departures,
) {
  scenario = setup.roomy_scenario(departures, 4).with_trials(soak, defects)
  expect_only_the_gone_are_awaited(scenario, departures)
}

// ---- Patience ----

test "patience is counted from the last change to a disk, or from the last event that's scheduled" {
  gone = Outage { node: 2, from: 0, until: none }
  stuck = Scenario { ..example_scenario(1), outages: [gone], patience: 300 }
  (scenario, quiet_from) = each(
    (stuck, tick_of(stuck, "n2 installs 2.1")),
    (Scenario { ..stuck, outages: [gone, Outage { node: 1, from: 900, until: 1000 }] }, 1000),
    (Scenario { ..stuck, rollbacks: [Rollback { release: release_named("5.0"), at: 1000 }] }, 1000),
  )

  var world = Simulation(scenario)
  _ = world.run_audited(scenario)
  last_tick = world.now - 1
  expect world.ending() == :stalled([2], []) and last_tick == quiet_from + 300
}

test "patience is counted from a request to retire a node, even one that's refused" {
  scenario = Scenario {
    ..example_scenario(1),
    outages: [Outage { node: 2, from: 0, until: none }],
    retirements: [Retirement { node: 2, at: 1000 }],
    patience: 300,
  }

  var world = Simulation(scenario)
  _ = world.run_audited(scenario)
  expect world.ending() == :stalled([2], []) and world.now - 1 == 1300
}

test "the soak is added to the patience" {
  gone = Outage { node: 2, from: 0, until: none }
  scenario = Scenario { ..soaked(50), outages: [gone], patience: 300 }
  var world = Simulation(scenario)
  _ = world.run_audited(scenario)
  expect world.ending() == :stalled([2], [])
  expect world.now - 1 == tick_of(scenario, "n2 passes its trial of 2.1") + 350
}

test "an outage that outlasts the simulation's patience is still waited out" {
  outages = [Outage { node: 1, from: 0, until: 1000 }]
  scenario = Scenario { ..example_scenario(1), outages, patience: 100 }
  var world = Simulation(scenario)
  _ = world.run_audited(scenario)
  world.expect_end(scenario, scenario.target, 4)
}

test "patience doesn't run out between the end of the upgrade and the rollback that follows it" {
  small = Scenario { ..example_scenario(1), target: release_named("2.1") }
  scenario = Scenario { ..small, rollbacks: [Rollback { release: release_named("2.0"), at: none }] }
  done_at = tick_of(scenario, "== done: every node runs 2.1")
  var world = Simulation(scenario)
  while world.now <= done_at { _ = world.tick() }
  world.patience = 1
  expect world.ending() is none
}

// ---- Rollbacks ----

test "a rollback is requested at its tick, or with none as soon as the cluster is done" (
  setup: Setup,
  requests: Requests,
) {
  scenario = setup.scenario().with_requests(requests, 3)
  var world = Simulation(scenario) catch _ { return }
  var timed = scenario.rollbacks.filter(one => one.at is not none).sorted_by(one => one.at else 0)
  var untimed = scenario.rollbacks.filter(one => one.at is none)
  while world.ending() is none {
    now = world.now
    was_done = world.coordinator.is_finished()
    requested =
      world.tick().map(entry => entry.event).filter(event => event is :rollback_requested(_))

    // A request waits for the coordinator's node to have power.
    var due = List<Rollback>()
    if world.machines[0].is_on {
      while timed.first()?.at is some(at) and at <= now { due.push(timed.remove(0)) }
      if was_done and due.is_empty() and not untimed.is_empty() { due.push(untimed.remove(0)) }
    }

    expect requested == due.map(one => Event.rollback_requested(one.release))
  }

  expect timed.is_empty() and untimed.is_empty()
}

test "a rollback at any tick either goes through or is refused, and then the upgrade goes on" {
  set_time_limit(120s)
  small = Scenario { ..example_scenario(1), target: release_named("2.1"), shard_count: 4 }
  var answers = Set<Text>()
  for at in 0..130 {
    scenario = Scenario { ..small, rollbacks: [Rollback { release: release_named("1.0"), at }] }
    var world = Simulation(scenario)
    log = world.run_audited(scenario)
    if log.first_where(line => line.contains("refused")) is some(refusal) {
      answers.add(if refusal.ends_with("s1 s2 s3 s4") { "all stranded" } else { "some stranded" })
      world.expect_end(scenario, scenario.target, 2, refused_rollback)
    } else {
      answers.add(
        if log.any(line => line.contains("withdraws")) { "just in time" } else { "early" }
      )
      world.expect_end(scenario, release_named("1.0"), 1)
    }
  }

  expect answers == Set.of(["early", "just in time", "some stranded", "all stranded"])
}

test "a rollback waits to learn what an offline node has converted" {
  small = Scenario { ..example_scenario(1), target: release_named("2.1") }
  var rehearsal = Simulation(small), entries = List<Entry>()
  while rehearsal.ending() is none { entries.append(rehearsal.tick()) }
  first = entries.first_where(
    entry => entry.event is :obeyed(Order { to: 1, action: :convert(_, _), .. })
  ) else panic("n2 converts a shard")

  // The power goes just before the conversion would take effect, or just after.
  from = first.tick + each(0, 1)
  outages = [Outage { node: 1, from, until: 500 }]
  scenario = Scenario {
    ..small,
    outages,
    rollbacks: [Rollback { release: release_named("1.0"), at: from }],
  }

  var world = Simulation(scenario)
  log = world.run_audited(scenario)
  answer = log.find_where(line => line.contains("refused") or line.contains("rolling back"))
  expect (answer else panic("it's answered"))
    > position_of(log, "!! n2 has power again, and resumes from its disk")
}

test "a rollback to a release that's being installed goes through only once some node runs it" {
  pair = List.filled(2, release_named("1.0"))
  small = Scenario { ..example_scenario(1), running: pair, shard_count: 1 }
  var answers = Set<Text>()
  for at in 0..15 {
    for name in ["2.1", "3.0"] {
      scenario = Scenario { ..small, rollbacks: [Rollback { release: release_named(name), at }] }
      var world = Simulation(scenario)
      if world.run_audited(scenario).any(line => line.contains("refused: it's newer")) {
        answers.add("{name} refused")
        world.expect_end(scenario, scenario.target, 4, refused_rollback)
      } else {
        answers.add("{name} accepted")
        world.expect_end(scenario, release_named(name), 1)
      }
    }
  }

  expect answers == Set.of(["2.1 refused", "2.1 accepted", "3.0 refused"])
}

test "whatever fails, a cluster ends on the last rollback that it accepted" (
  setup: Setup,
  requests: Requests,
) {
  expect_run_settles(setup.scenario().with_requests(requests, 3))
}

test "rollbacks along a long route are answered and carried out" (
  setup: Setup,
  requests: Requests,
) {
  expect_run_settles(setup.long_scenario().with_requests(requests, 6))
}

// ---- Trials ----

test "each node passes its trial before the next installs, and none is taken for silent" (
  seed: u64,
) {
  // The patience alone wouldn't last through the longer trial.
  scenario = Scenario { ..soaked(each(1, 300), seed), patience: 30 }
  var world = Simulation(scenario)
  log = world.run_audited(scenario)
  expect installs_and_trials(log)
    == ["n1", "n2", "n3"]
      .map(name => "{name} installs 2.1, {name} passes its trial of 2.1")
      .join(", ")
  expect not log.any(line => line.starts_with("the coordinator"))
  expect log.count(line => line.contains("reports")) <= 3
  world.expect_end(scenario, scenario.target, 2)
}

test "a power cut restarts an unfinished trial, and a result survives one" {
  pass = "n2 passes its trial of 2.1"
  due = tick_of(soaked(50), pass)
  (from, expected) = each((due - 49, due + 11), (due, due + 60), (due + 1, due))
  scenario = Scenario { ..soaked(50), outages: [Outage { node: 1, from, until: from + 10 }] }
  var world = Simulation(scenario)
  expect world.run_audited(scenario).count(line => line == pass) == 1
  expect tick_of(scenario, pass) == expected
}

test "the others go on when a node on trial goes silent, but the format waits for its result" {
  from = tick_of(soaked(50), "n2 installs 2.1") + 20
  scenario = Scenario { ..soaked(50), outages: [Outage { node: 1, from, until: 900 }] }
  var world = Simulation(scenario)
  expect installs_and_trials(world.run_audited(scenario)).ends_with(
    "n2 installs 2.1, n3 installs 2.1, n3 passes its trial of 2.1, n2 passes its trial of 2.1"
  )
  world.expect_end(scenario, scenario.target, 2)
}

test "a node that missed its order to install waits for the trial that began without it" {
  outages = [Outage { node: 1, from: 0, until: 100 }]
  scenario = Scenario { ..soaked(200), shard_count: 1, outages }
  var world = Simulation(scenario)
  expect installs_and_trials(world.run_audited(scenario))
    .starts_with("n3 installs 2.1, n3 passes its trial of 2.1, n2 installs 2.1")
}

test "the last good release needs no trial, and nor does a node that starts on the stop's" {
  running = ["1.0", "2.1", "2.1"].map(name => release_named(name))
  (target, expected) = each(
    ("1.0", "n2 installs 1.0, n3 installs 1.0"),
    ("2.1", "n1 installs 2.1, n1 passes its trial of 2.1"),
  )

  scenario = Scenario { ..soaked(50), running, target: release_named(target) }
  var world = Simulation(scenario)
  expect installs_and_trials(world.run_audited(scenario)) == expected
}

// ---- Bad releases ----

test "a trial fails at the earliest tick that applies, and the failed node installs first" {
  scenario = with_bad_release(1)
  var world = Simulation(scenario)
  expect installs_and_trials(world.run_audited(scenario)).starts_with(
    "n1 installs 2.1, n1 passes its trial of 2.1, n2 installs 2.1, n2 fails its trial of 2.1, "
      + "n2 installs 2.0, n2 passes its trial of 2.0, n3 installs 2.0"
  )
  expect tick_of(scenario, "n2 fails its trial of 2.1") == tick_of(scenario, "n2 installs 2.1") + 10
  world.expect_end(scenario, scenario.target, 3)
}

test "a bad release is gone around after a power cut on any node at any tick" {
  set_time_limit(120s)
  (node, length) = (each(0..3), each(5, 120))
  for from in 0..110 {
    outages = [Outage { node, from, until: from + length }]
    scenario = Scenario { ..with_bad_release(1), shard_count: 2, outages }
    var world = Simulation(scenario)
    expect world.run_audited(scenario).has("== new route: 2.0 -> 3.0")
    world.expect_end(scenario, scenario.target, 3)
  }
}

test "a release that two nodes fail is rejected once" {
  // n2 goes silent during its trial, so n3 has one too.
  small = Scenario { ..with_bad_release(none), shard_count: 1 }
  from = tick_of(small, "n2 installs 2.1") + 1
  scenario = Scenario { ..small, outages: [Outage { node: 1, from, until: 300 }] }
  var world = Simulation(scenario)
  expect world.run_audited(scenario)
      .filter(line => line.contains("fails") or line.contains("reject"))
    == ["n3 fails its trial of 2.1", "== 2.1 is rejected", "n2 fails its trial of 2.1"]
  world.expect_end(scenario, scenario.target, 3)
}

test "whatever fails, a cluster with bad releases reaches its target or goes back to a good one" (
  setup: Setup,
  is_long: Bool,
  soak: Soak,
  defects: Defects,
) {
  scenario = if is_long { setup.long_scenario() } else { setup.scenario() }
  expect_run_settles(scenario.with_trials(soak, defects))
}

// The node that fails goes off, so the others have to manage without it. If they roll back, they
// may be moving shards by the time that its failure is heard of.
test "whatever fails, nodes that passed a release get their data off it once it's rejected" (
  seed: u64,
) {
  set_time_limit(120s)
  var rng = random.new(seed)
  nodes = rng.between(3, 6)
  bad = rng.between(1, nodes - 1)
  var scenario = Scenario {
    ..with_bad_release(bad),
    running: List.filled(nodes, release_named("1.0")),
    shard_count: rng.between(1, 12),
    seed,
    faults: Faults { loss: rng.below(30), duplicates: rng.below(30) },
    power_cuts: rng.below(4),
  }

  from = tick_of(scenario, "n{bad + 1} fails its trial of 2.1") + rng.between(1, 6)
  until = from + rng.between(100, 800)
  scenario.outages = [Outage { node: bad, from, until }]
  expect_run_settles(scenario)
  scenario.rollbacks = [Rollback { release: release_named("1.0"), at: until - rng.below(20) }]
  expect_run_settles(scenario)
}

test "a move may be repeated after its source has lost the shard and left a rejected release" {
  setup = Setup {
    drawn: [Drawn { always_writes: 0, support: [:reads_only; 4] }],
    nodes: 5,
    replacements: [(4, 2), (153, 2), (212, 163), (226, 2)],
    shards: 8,
    seed: 27,
    loss: 38,
    duplicates: 36,
    power_cuts: 18,
    outages: [DrawnOutage { node: 182, from: 138, length: 26 }],
  }

  expect_run_settles(setup.long_scenario().with_trials(1, [(37, 235, 1), (37, 250, 1)]))
}

// ---- Rollbacks among trials ----

test "a rollback ends a trial, unless it's to the release on trial, and starts none" {
  (names, expected, ending) = each(
    (["1.0"][..], "n1 installs 1.0", Ending.finished),
    (["2.1"][..], "n1 passes its trial of 2.1, n2 installs 2.1, n3 installs 2.1", Ending.finished),
    (["1.0", "2.1"][..], "n1 installs 1.0", refused_rollback),
  )

  // The trial has one tick to go.
  at = tick_of(soaked(50), "n1 passes its trial of 2.1") - 1
  rollbacks = names.map(name => Rollback { release: release_named(name), at })
  scenario = Scenario { ..soaked(50), rollbacks }
  var world = Simulation(scenario)
  expect installs_and_trials(world.run_audited(scenario)) == "n1 installs 2.1, {expected}"
  world.expect_end(scenario, rollbacks[0].release, 1, ending)
}

test "a rollback to the release on trial is answered once the trial has failed" {
  at = tick_of(with_bad_release(none), "n1 installs 2.1")
  rollbacks = [Rollback { release: release_named("2.1"), at }]
  scenario = Scenario { ..with_bad_release(none), rollbacks }
  var world = Simulation(scenario)
  expect world.run_audited(scenario).filter(line => line.starts_with("=="))[1..6] == [
    "== a rollback to 2.1 is requested",
    "== 2.1 is rejected",
    "== new route: 2.0 -> 3.0",
    "== rollback to 2.1 refused: it failed its trial",
    "== next stop: 2.0, with format 2",
  ]

  world.expect_end(scenario, scenario.target, 3, refused_rollback)
}

test "rollbacks at any tick around a failure end on a release that isn't rejected" {
  set_time_limit(120s)
  names = each(["1.0"][..], ["2.1"][..], ["1.0", "2.1"][..])
  for at in 0..110 {
    rollbacks = names.map(name => Rollback { release: release_named(name), at })
    expect_run_settles(Scenario { ..with_bad_release(1), shard_count: 2, rollbacks })
  }
}

test "a rollback to a release that the route skips is refused until every node is past it" {
  set_time_limit(120s)
  small = Scenario { ..soaked(10), shard_count: 2 }
  (first, last) = (tick_of(small, "n3 installs 2.1"), tick_of(small, "n2 installs 2.1"))
  for at in first..last + 20 {
    scenario = Scenario { ..small, rollbacks: [Rollback { release: release_named("2.0"), at }] }
    var world = Simulation(scenario)
    log = world.run_audited(scenario)

    // The last install is heard of a tick or two after it happens.
    if log.has("== rollback to 2.0 refused: no member has passed its trial") {
      expect at < last + 2
      world.expect_end(scenario, scenario.target, 2, refused_rollback)
    } else {
      expect at > last and log.has("== done: every node runs 2.0")
    }
  }
}

test "a failure that's heard of after a rollback rejects its release, and plans nothing" {
  at = tick_of(with_bad_release(none), "n1 fails its trial of 2.1")
  rollbacks = [Rollback { release: release_named("1.0"), at }]
  scenario = Scenario { ..with_bad_release(none), rollbacks }
  var world = Simulation(scenario)
  expect world.run_audited(scenario).filter(line => line.starts_with("=="))[2..] == [
    "== rolling back to 1.0, which reads every shard",
    "== 2.1 is rejected",
    "== done: every node runs 1.0",
  ]

  world.expect_end(scenario, release_named("1.0"), 1)
}

test "whatever fails, rollbacks among trials are answered and carried out" (
  setup: Setup,
  soak: Soak,
  defects: Defects,
  requests: Requests,
) {
  scenario = setup.long_scenario().with_trials(soak, defects)
  expect_run_settles(scenario.with_requests(requests, 6))
}

// ---- Retirements ----

test "retirements are requested by tick, and wait for the coordinator's node to have power" {
  retirements = [(3, 60), (1, 50), (2, 60), (1, 5000)].map(((node, at)) => Retirement { node, at })
  scenario = Scenario {
    ..example_scenario(1),
    running: List.filled(4, release_named("1.0")),
    shard_count: 1,
    outages: [Outage { node: 0, from: 0, until: 100 }],
    retirements,
    patience: 50,
  }

  var world = Simulation(scenario)
  expect world.run_audited(scenario).filter(line => line.contains("retir")) == [
    "== retiring n2 is requested",
    "== n2 is retired",
    "== retiring n4 is requested",
    "== n4 is retired",
    "== retiring n3 is requested",
    "== retiring n3 refused: a cluster needs two members",
    "== retiring n2 is requested",
    "== n2 is retired",
  ]

  expect tick_of(scenario, "== n2 is retired") == 100 and world.now - 1 == 5000
}

test "a retirement at any tick is granted or refused for its shards, and the upgrade finishes" {
  set_time_limit(120s)
  (node, soak, loss) = (each(1, 2), each(0, 10), each(0, 30))
  small = Scenario { ..soaked(soak), shard_count: 3, faults: Faults { loss, duplicates: loss } }
  var answers = Set<Bool>()
  for at in 0..=tick_of(small, "== done: every node runs 2.1") {
    scenario = Scenario { ..small, retirements: [Retirement { node, at }] }
    var world = Simulation(scenario)
    is_retired = world.run_audited(scenario).has("== n{node + 1} is retired")
    ending: Ending = if is_retired { :finished } else { :finished_after_refusal([:retirement]) }
    world.expect_end(scenario, scenario.target, 2, ending)
    answers.add(is_retired)
  }

  expect answers.size == 2
}

test "whenever a node goes for good, it can be retired unless it has a shard's only copy" {
  set_time_limit(120s)
  gone = each(1, 2)
  small = Scenario {
    ..soaked(each(0, 10)),
    shard_count: 3,
    retirements: [Retirement { node: gone, at: 500 }],
    patience: 100,
  }

  var answers = Set<Bool>()
  for from in 0..130 {
    scenario = Scenario { ..small, outages: [Outage { node: gone, from, until: none }] }
    var world = Simulation(scenario)
    is_retired = world.run_audited(scenario).has("== n{gone + 1} is retired")
    if is_retired {
      world.expect_end(scenario, scenario.target, 2)
    } else {
      disks = world.cluster.disks()
      expect disks[gone].shards.any((shard, _) => disks.count(node => node.shards.has(shard)) == 1)
    }

    answers.add(is_retired)
  }

  expect answers.size == 2
}

// ---- Retirements among rollbacks and rejections ----

test "a retirement around a failure rejects the release only if the failure was heard of" {
  set_time_limit(120s)
  small = Scenario { ..with_bad_release(2), shard_count: 2 }
  failed_at = tick_of(small, "n3 fails its trial of 2.1")
  heard_at = tick_of(small, "== 2.1 is rejected")
  expect failed_at < heard_at
  for at in 0..=heard_at + 5 {
    scenario = Scenario { ..small, retirements: [Retirement { node: 2, at }] }
    var world = Simulation(scenario)
    log = world.run_audited(scenario)
    expect log.has("n3 fails its trial of 2.1") == (at >= failed_at)
    expect log.has("== 2.1 is rejected") == (at >= heard_at)
    world.expect_end(scenario, scenario.target, 3)
  }
}

test "a rejection, and what it leads to, come before any request at the same tick" {
  // There's a way around 2.1 to 3.0, but if it's the target, the cluster gives up.
  target = release_named(each("3.0", "2.1"))
  small = Scenario { ..with_bad_release(2), shard_count: 2, target }
  (retires, rolls_back) = each((true, false), (false, true), (true, true))
  heard_at = tick_of(small, "== 2.1 is rejected")
  for at in heard_at - 5..=heard_at + 5 {
    var scenario = copy small
    if retires { scenario.retirements = [Retirement { node: 2, at }] }
    if rolls_back {
      scenario.rollbacks = [Rollback { release: release_named("1.0"), at }]
    }

    expect_run_settles(scenario)
  }
}

test "whatever fails, retirements among rollbacks lose nothing, and the members finish" (
  setup: Setup,
  retirements: Retirements,
  requests: Requests,
) {
  expect_run_settles(setup.roomy_scenario(retirements, 3).with_requests(requests, 3))
}

test "whatever fails, retirements among trials and rollbacks do the same" (
  setup: Setup,
  retirements: Retirements,
  soak: Soak,
  defects: Defects,
  requests: Requests,
) {
  scenario = setup.roomy_scenario(retirements, 3).with_trials(soak, defects)
  expect_run_settles(scenario.with_requests(requests, 6))
}
