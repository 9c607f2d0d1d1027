// The simulated network, which decides whether and when each of the cluster's messages arrives.
import random
import ./cluster { Cluster, MessageId }
import ./events { Journal, Tick }

const max_delay = 2

// A duplicate can be so late that the cluster has moved on to another release.
const max_duplicate_delay = 300

pub type Percent = Int where 0 <= it <= 100

pub data Faults { loss: Percent = 0, duplicates: Percent = 0 }

data Arrival { at: Tick, id: MessageId }

pub type Network {
  faults: Faults,
  rng: random.Rng,
  arrivals: List<Arrival> = [],
  next_id: MessageId = 0,
}

pub fn Network.new(faults: Faults, seed: u64) -> Network {
  Network { faults, rng: random.new(seed) }
}

// Picks up the messages that have been sent since the last call.
pub fn Network.collect(edit self, edit cluster: Cluster, now: Tick, edit journal: Journal) {
  sent_until = cluster.next_id
  for id in @next_id..sent_until {
    if @rng.below(100) < @faults.duplicates {
      @arrivals.push(Arrival {
        at: now + @rng.between(1, max_duplicate_delay),
        id: cluster.next_id,
      })

      cluster.duplicate(id)
    }

    if @rng.below(100) < @faults.loss {
      journal.add(:lost(cluster.in_flight[id]))
      cluster.lose(id)
    } else {
      @arrivals.push(Arrival { at: now + @rng.between(1, max_delay), id })
    }
  }

  @next_id = cluster.next_id
}

pub fn Network.take_arrivals(edit self, now: Tick) -> List<MessageId> {
  due = @arrivals.filter(arrival => arrival.at <= now).map(arrival => arrival.id)
  @arrivals.retain(arrival => arrival.at > now)
  due
}
