// The command line, and the scenario that it describes.
import cli
import ./network { Faults, Percent }
import ./releases { Release }
import ./simulation { Scenario }

type NodeCount = Size where it >= 2, "must be at least 2, so that shards have somewhere to go"
type Positive = Size where it >= 1

// Simulates a cluster that upgrades itself through a list of releases.
pub data Options {
  file: cli.FileOrDash,  // the release list, or - for standard input
  from: Text?,  // the release that the nodes start on (default: the first)
  to: Text?,  // the release to upgrade to (default: the last)
  nodes: NodeCount = 3,  // how many nodes there are
  shards: Positive = 6,  // how many shards they hold
  seed: u64 = 1,  // chooses the random delays and faults
  loss: Percent = 0,  // the chance that a message is lost
  duplicates: Percent = 0,  // the chance that a message also arrives much later
  patience: Positive = simulation.default_patience,  // stop after this long with no progress
}

pub Options is cli.Cli {
  file as "RELEASES",
  from as "--from RELEASE",
  to as "--to RELEASE",
  loss as "--loss PERCENT",
  duplicates as "--duplicates PERCENT",
  patience as "--patience TICKS"
}

// A mistake in the release list or the options.
pub data BadInput { message: Text }

fn find_release(history: [Release], name: Str) -> Release {
  history.first_where(release => release.name == name)
    else fail BadInput { message: "{name} isn't in the release list" }
}

pub fn Options.scenario(self, history: [Release]) -> Scenario {
  from = if @from is some(name) { find_release(history, name) } else { history[0] }
  target = if @to is some(name) { find_release(history, name) } else { history[history.size - 1] }
  if target.position < from.position {
    fail BadInput { message: "can't upgrade from {from.name} to {target.name}, which is older" }
  }

  Scenario {
    history,
    running: List.filled(@nodes, from),
    target,
    shard_count: @shards,
    seed: @seed,
    faults: Faults { loss: @loss, duplicates: @duplicates },
    patience: @patience,
  }
}
