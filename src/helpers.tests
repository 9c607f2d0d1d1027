// What the tests of several modules share.
import random
import ./cluster { Cluster, Receipt }
import ./events { Journal }
import ./ledger { Placement }
import ./node { Action, NodeId }
import ./releases { Format, Release }
import ./route { Stop }

const example_text: [u8] = embed "../examples/releases.txt"

pub fn example() -> List<Release> {
  releases.parse(example_text.utf8_lossy()) catch _ { panic("the example is a valid list") }
}

pub fn release_named(name: Str) -> Release {
  example().first_where(release => release.name == name) else panic("it's in the example")
}

pub fn empty_journal() -> Journal { Journal { tick: 0, oldest: release_named("1.0") } }

// Nodes that run the named releases, with a shard in format 1 on each of `homes`.
pub fn cluster_of(names: [Str], homes: [NodeId] = [0], has_trials: Bool = false) -> Cluster {
  shards = homes.map(home => Placement { home, format: 1 })
  Cluster(names.map(name => release_named(name)), shards, has_trials)
}

pub fn deliver_latest(edit cluster: Cluster) -> Receipt { cluster.deliver(cluster.next_id - 1) }

// Gives an order, and delivers each message that follows from it.
pub fn complete(edit cluster: Cluster, to: NodeId, action: Action) {
  expect cluster.issue(to, action)
  while not cluster.ledger.records[to].is_idle() {
    expect deliver_latest(edit cluster) is not :refused(_)
  }
}

// The node fails a trial of the release, and the ledger hears so.
pub fn fail_trial(edit cluster: Cluster, id: NodeId, name: Str) {
  complete(edit cluster, id, :install(release_named(name), true))
  cluster.end_trial(id, false)
  complete(edit cluster, id, :report)
}

// With only four formats, generated releases often have some in common.
pub type Support = reads_only | reads_and_writes | neither
pub data Drawn { always_writes: SmallFormat, support: [Support; 4] }
pub type SmallFormat = u32 where it < 4

pub fn history_of(drawn: [Drawn]) -> List<Release> {
  var history = List<Release>()
  for position, one in drawn {
    var reads: List<Format> = [one.always_writes], writes: List<Format> = [one.always_writes]
    for format, support in one.support {
      if support is not :neither { reads.push_unique(u32(format)) }
      if support is :reads_and_writes { writes.push_unique(u32(format)) }
    }

    history.push(Release { position, name: "r{position}", reads, writes })
  }

  history
}

// A slow model of the routes that there are to choose from.
pub fn all_routes(format: Format, between: [Release], target: Release) -> List<List<Stop>> {
  var routes = List<List<Stop>>()
  if target.reads.has(format) {
    routes.push([Stop { release: target, format: (target.writes + [format]).max() else format }])
  }

  for at, release in between {
    for written in release.writes {
      if not release.reads.has(format) or written <= format { continue }
      for rest in all_routes(written, between[at + 1..], target) {
        routes.push([Stop { release, format: written }] + rest)
      }
    }
  }

  routes
}

// Each release knows a few formats near its place in the list, in any order and with repeats, so
// routes are long and often tie.
pub fn overlapping_history(edit rng: random.Rng) -> List<Release> {
  var history = List<Release>()
  for position in 0..9 {
    var writes = List<Format>(), reads = List<Format>()
    for _ in 0..2 {
      writes.push(u32(position / 2 + rng.below(3)))
      reads.push(u32(position / 2 + rng.below(2)))
    }

    history.push(Release { position, name: "r{position}", reads: reads + writes, writes })
  }

  history
}
