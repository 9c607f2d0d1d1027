// Decides when each simulated node has power.
import random
import ./events { Tick }
import ./node { NodeId }

const shortest_cut = 5
const longest_cut = 40

pub type PerThousand = Int where 0 <= it <= 1000

// The node is off at `from`, and on again at `until`, if ever.
pub data Outage { node: NodeId, from: Tick, until: Tick? }

fn Outage.covers(self, id: NodeId, now: Tick) -> Bool {
  @node == id and @from <= now and (@until is not some(end) or now < end)
}

pub type Power {
  outages: List<Outage>,
  cut_rate: PerThousand,
  rng: random.Rng,
  cut_until: Map<NodeId, Tick> = Map(),
}

pub fn Power.new(outages: [Outage], cut_rate: PerThousand, seed: u64) -> Power {
  Power { outages, cut_rate, rng: random.stream(seed, 1) }
}

// Call this once a tick for each node, since it's what starts the random cuts.
pub fn Power.is_supplied(edit self, id: NodeId, now: Tick) -> Bool {
  if @cut_until.get(id) is some(end) and now < end { return false }
  if @rng.below(1000) < @cut_rate {
    @cut_until[id] = now + @rng.between(shortest_cut, longest_cut)
    return false
  }

  not @outages.any(outage => outage.covers(id, now))
}

// Whether the node went off for good at an earlier tick.
pub fn Power.has_gone_before(self, id: NodeId, now: Tick) -> Bool {
  @outages.any(outage => outage.node == id and outage.from < now and outage.until is none)
}
