// The simulated network, which decides when each of the cluster's messages arrives.
import random
import ./cluster { Cluster, MessageId }
import ./events { Tick }

const max_delay = 2

data Arrival { at: Tick, id: MessageId }

pub type Network { rng: random.Rng, arrivals: List<Arrival> = [], next_id: MessageId = 0 }

pub fn Network.new(seed: u64) -> Network { Network { rng: random.new(seed) } }

// Picks up the messages that have been sent since the last call.
pub fn Network.collect(edit self, cluster: Cluster, now: Tick) {
  for id in @next_id..cluster.next_id {
    @arrivals.push(Arrival { at: now + @rng.between(1, max_delay), id })
  }

  @next_id = cluster.next_id
}

pub fn Network.take_arrivals(edit self, now: Tick) -> List<MessageId> {
  due = @arrivals.filter(arrival => arrival.at <= now).map(arrival => arrival.id)
  @arrivals.retain(arrival => arrival.at > now)
  due
}
