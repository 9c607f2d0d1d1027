// The rules that each node follows. A Node is what's on its disk, so it survives a power cut, and
// each call of `obey` or `end_trial` is one atomic write.
import ./releases { Format, Release }

pub type NodeId = Size
pub type ShardId = Size

pub type Action =
  // Changes nothing. Like any order, it makes all the earlier ones void.
  | report
  // Keeps a copy of a shard, which a peer sends.
  | store(shard: ShardId, format: Format, source: NodeId)
  | drop(ShardId)
  | install(release: Release, on_trial: Bool)
  // Ends a trial that has no result yet.
  | call_off
  // Binds the node to releases that read the format. It replaces any earlier confirmation.
  | confirm(Format)
  | withdraw
  | convert(shard: ShardId, format: Format)

// Each node's orders are numbered from 1, so that it can ignore one that's late or repeated.
pub data Order { to: NodeId, number: Int, action: Action }

pub type Outcome = done | refused | stale

// How the node's release stands on this node. It's cleared if it passed its trial or needed none.
pub type Trial = cleared | running | failed | called_off

pub type Node {
  pub readonly release: Release,
  pub readonly trial: Trial = :cleared,
  pub readonly shards: Map<ShardId, Format> = Map(),
  pub readonly confirmed: Format? = none,
  pub readonly last_order: Int = 0,
}
  // A node can read every shard that it holds.
  claim every _, format in @shards { @release.reads.has(format) }

  // A node reads the format that it has confirmed.
  claim if @confirmed is some(format) { @release.reads.has(format) }

  // No shard is on a node that has failed its trial or has yet to pass it.
  claim @trial is :cleared or @shards.is_empty()

pub fn Node.new(release: Release) -> Node { Node { release } }

// Puts a shard on a node while the cluster is being set up.
pub fn Node.preload(edit self, shard: ShardId, format: Format) {
  require @release.reads.has(format) and @trial is :cleared

  @shards[shard] = format
}

pub fn Node.is_new(self, order: Order) -> Bool { order.number > @last_order }

// A node checks each order for itself, whoever gave it.
pub fn Node.allows(self, action: Action) -> Bool {
  match action {
    :report | :drop(_) | :withdraw | :call_off => true
    :store(shard, format, _) => @trial is :cleared
      and @release.reads.has(format)
      and (@shards.get(shard) is not some(held) or held <= format)
    :confirm(format) => @trial is :cleared and @release.reads.has(format)
    :install(release, _) =>
      @shards.is_empty() and (@confirmed is not some(format) or release.reads.has(format))
    :convert(shard, format) => @shards.get(shard) is some(held)
      and held < format
      and @confirmed == format
      and @release.writes.has(format)
  }
}

pub fn Node.obey(edit self, order: Order) -> Outcome {
  // An order takes effect at most once, and never after a later one.
  claim (result is :stale) == (order.number <= old @last_order)
  claim if result is :stale { identical(self, old self) } else { @last_order == order.number }

  // A node changes release only while it holds no shards.
  claim @release == old @release or (old @shards).is_empty()

  // It never replaces a copy with one in an older format.
  claim every shard, held in old @shards {
    @shards.get(shard) is not some(format) or held <= format
  }

  // It confirms no format until it's cleared, and only an install that needs no trial clears it.
  claim old @trial is :cleared or @confirmed is none or @confirmed == old @confirmed
  claim old @trial is :cleared or @trial is not :cleared or order.action is :install(_, false)

  if not @is_new(order) { return :stale }
  @last_order = order.number
  if not @allows(order.action) { return :refused }

  match order.action {
    :report => {}
    :store(shard, format, _) | :convert(shard, format) => @shards[shard] = format
    :drop(shard) => _ = @shards.swap_remove(shard)
    :install(release, on_trial) => {
      @release = release
      @trial = if on_trial { :running } else { :cleared }
    }
    :call_off => if @trial is :running { @trial = :called_off }
    :confirm(format) => @confirmed = format
    :withdraw => @confirmed = none
  }

  :done
}

// Records a trial's result, which is the one write that a node makes without an order.
pub fn Node.end_trial(edit self, has_passed: Bool) {
  require @trial is :running

  @trial = if has_passed { :cleared } else { :failed }
}

// The node is as it was, except that its trial may have had a result since.
pub spec fn Node.follows_from(self, earlier: Node) -> Bool {
  @release == earlier.release
    and identical(@shards, earlier.shards)
    and @confirmed == earlier.confirmed
    and @last_order == earlier.last_order
    and (@trial == earlier.trial or earlier.trial is :running)
}
