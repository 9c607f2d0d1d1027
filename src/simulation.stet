// Runs a cluster, a tick at a time. The same scenario always gives the same run.
import ./cluster { Cluster, MessageId }
import ./coordinator { Coordinator }
import ./events { Entry, Event, Tick }
import ./ledger { Placement }
import ./network { Network }
import ./releases { Release }
import ./route { Stop }

pub data Scenario {
  history: List<Release>,
  running: List<Release>,  // what each node runs at the start
  target: Release,
  shard_count: Size,
  seed: u64 = 1,
}

pub data NoRoute { from: Release, target: Release }

pub fn NoRoute.message(self) -> Text {
  "no route from {@from.name} to {@target.name}: the releases between them can't convert "
    + "format {@from.newest_format()} to one that {@target.name} reads"
}

pub type Simulation {
  pub readonly cluster: Cluster,
  pub readonly stops: List<Stop>,
  pub readonly now: Tick = 0,
  coordinator: Coordinator,
  network: Network,
}

// The data starts in the newest format that the oldest node writes.
pub fn Simulation.new(scenario: Scenario) -> Simulation {
  Scenario { history, running, target, .. } = scenario
  oldest = running.min_by(release => release.position) else panic("a cluster has nodes")
  format = oldest.newest_format()
  between = history.filter(release => oldest.position < release.position < target.position)
  stops = route.plan(format, between, target) else fail NoRoute { from: oldest, target }
  shards = List.filled_by(scenario.shard_count, shard => {
    Placement { home: shard % running.size, format }
  })

  Simulation {
    cluster: Cluster(running, shards),
    coordinator: Coordinator(stops),
    stops,
    network: Network(scenario.seed),
  }
}

pub fn Simulation.is_over(self) -> Bool { @coordinator.is_finished() }

// Runs one tick, and returns its part of the log.
pub fn Simulation.tick(edit self) -> List<Entry> {
  var happened = List<Event>()
  for id in @network.take_arrivals(@now) { @deliver(id, edit happened) }
  @coordinator.step(edit @cluster, edit happened)
  @network.collect(@cluster, @now)

  entries = happened.map(event => Entry { tick: @now, event })
  @now += 1
  entries
}

fn Simulation.deliver(edit self, id: MessageId, edit happened: List<Event>) {
  match @cluster.deliver(id) {
    :obeyed(order) => happened.push(:obeyed(order))
    :refused(order) => happened.push(:refused(order))
    :stale(_) | :heard_from(_) | :nothing => {}
  }
}
