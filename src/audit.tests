// A plain model that follows a run by reading its printed log, and checks each line against the
// rules in NOTES.md. It shares none of the cluster's code.
import ./helpers
import ./releases { Release }
import ./trials { Trials }

pub type Standing = trusted | on_trial(since: Int) | barred

pub data ModelNode {
  release: Release,
  shards: Map<Text, u32> = Map(),
  dropped: Set<(Text, u32)> = Set(),
  confirmed: u32? = none,
  is_on: Bool = true,
  on_since: Int = 0,
  standing: Standing = :trusted,
  canceled_install: Text? = none,  // it may still arrive, until the node obeys a later order
  silent_since_install: Set<Text> = Set(),  // who has been silent since this node last installed
  before_install: Report? = none,  // the coordinator may still believe it, until it gives more work
}

pub data Report { position: Int, is_trusted: Bool }

fn ModelNode.report(self) -> Report {
  Report { position: @release.position, is_trusted: @standing is :trusted }
}

// The log doesn't say when a report arrives, so the last one to do so may be any of these.
fn ModelNode.last_reports(self) -> List<Report> { [@report(), @before_install else @report()] }

data ModelStop { release: Release, format: u32 }

pub type Audit {
  history: List<Release>,
  target: Release,
  trials: Trials,
  last_good: Release? = none,
  failed: Set<(Text, Text)> = Set(),  // each node and release
  pub readonly rejected: Set<Text> = Set(),
  needs_route: Bool = false,
  is_giving_up: Bool = false,
  new_route: List<ModelStop>? = none,                // what's left of it
  pub readonly nodes: Map<Text, ModelNode> = Map(),  // the members
  pub readonly retired: Map<Text, ModelNode> = Map(),
  retired_at: Map<Text, Int> = Map(),
  retiring: Text? = none,  // the node whose request the next line has to answer
  tick: Int = 0,
  last_request_at: Int? = none,  // to retire or to roll back
  last_stop_at: Int? = none,
  stop: ModelStop? = none,
  announced: Set<u32> = Set(),      // the formats that the log has said may be written
  requests: Deque<Text> = Deque(),  // the rollbacks that have no answer yet
  rolling_back_to: Text? = none,
  rolled_back_to: Set<Text> = Set(),
  pub readonly silent: Set<Text> = Set(),
  holdups: Set<(Text, Text)> = Set(),
  due_line: Text? = none,  // what the next line has to say
}

pub fn Audit.new(history: [Release], target: Release, trials: Trials) -> Audit {
  Audit { history, target, trials }
}

fn Audit.release(self, name: Str) -> Release {
  @history.first_where(release => release.name == name) else panic("{name} isn't a release")
}

fn words_of(line: Str) -> List<Text> { line.replace(",", "").words().map(word => "{word}") }

fn number_of(word: Str) -> Int { word.to_int() else panic("{word} isn't a number") }

// Reads a line such as "n1 runs 1.0, and holds s1 s4 in format 1".
pub fn Audit.add_node(edit self, line: Str) {
  words = words_of(line)
  var node = ModelNode { release: @release(words[2]) }
  if words[5] != "nothing" {
    for shard in words[5..words.size - 3] {
      node.shards[shard] = u32(number_of(words[words.size - 1]))
    }
  }

  expect node.shards.all((_, format) => node.release.reads.has(format))
  if @last_good is not some(oldest) or node.release.position < oldest.position {
    @last_good = node.release
  }

  @nodes[words[0]] = node
}

pub fn Audit.read(edit self, line: Str) {
  columns = words_of(line)
  expect number_of(columns[0]) >= @tick
  @tick = number_of(columns[0])

  // No trial's result is overdue.
  for name, node in @nodes {
    if node.is_on and node.standing is :on_trial(since) {
      expect @tick - since <= (@failing_tick(name) else @trials.soak)
    }
  }

  if @needs_route { expect columns[3] is "new" | "no" }
  if replace(edit @is_giving_up, false) { expect columns[3] == "rolling" }
  if @retiring is some(name) { expect columns[2] == "==" and columns[3..5].has(name) }

  was = @oldest_reachable()
  if @due_line.take() is some(due) {
    expect columns[2..].join(" ") == due
  } else {
    @follow(columns[2..])
  }

  oldest = @oldest_reachable()
  expect columns[1] == oldest.name and not @is_newer_than_all(oldest.name)
  if oldest.position > was.position {
    @due_line = "== point of no return: nothing before {oldest.name} can read all the data now"
  } else if oldest.position < was.position {
    @due_line = "== {oldest.name} can read all the data now"
  }
}

// The tick at which the node fails a trial of the release that it runs, if that's within the soak.
fn Audit.failing_tick(self, name: Str) -> Int? {
  @trials.defects
    .filter(defect => defect.release.name == @nodes[name].release.name)
    .filter(defect => defect.node is not some(id) or "n{id + 1}" == name)
    .map(defect => defect.at)
    .filter(at => at <= @trials.soak)
    .min()
}

// The best of all the routes from the last good release that leave out the rejected ones.
fn Audit.best_route(self) -> List<ModelStop>? {
  if @rejected.has(@target.name) { return none }
  from = @last_good else panic("a cluster has nodes")
  format = @nodes.values().flat_map(node => node.shards.values())[0]
  expect @is_all_in(format)

  between = @history[from.position + 1..@target.position].filter(one => not @rejected.has(one.name))
  routes = helpers.all_routes(format, between, @target)
  best = try routes.min_by(stops => {
    (stops.size, stops.map(stop => (-stop.release.position, stop.format)))
  })

  best.map(stop => ModelStop { release: stop.release, format: stop.format })
}

fn Audit.oldest_reachable(self) -> Release {
  @history.first_where(one => @stranded_by(one).is_empty() and not @rejected.has(one.name))
    else panic("no release reads all the data")
}

// A spare that's about to be dropped doesn't count, so each shard is judged by its newest.
fn Audit.stranded_by(self, release: Release) -> Set<Text> {
  var newest = Map<Text, u32>()
  for _, node in @nodes {
    for shard, format in node.shards { newest[shard] = max(format, newest.get(shard) else format) }
  }

  Set.of(newest.keys().filter(shard => not release.reads.has(newest[shard])))
}

fn Audit.is_newer_than_all(self, name: Str) -> Bool {
  @nodes.all((_, node) => node.release.position < @release(name).position)
}

// Whether the members' last reports could allow a rollback, as far as trials go.
fn Audit.may_be_tried(self, name: Str) -> Bool {
  passed = Report { position: @release(name).position, is_trusted: true }
  @trials.soak == 0
    or @nodes.all((_, node) => node.last_reports().any(seen => seen.position >= passed.position))
    or @nodes.any((_, node) => node.last_reports().has(passed))
}

// Whether they could rule it out.
fn Audit.may_be_untried(self, name: Str) -> Bool {
  passed = Report { position: @release(name).position, is_trusted: true }
  @trials.soak > 0
    and @nodes.any((_, node) => node.last_reports().any(seen => seen.position < passed.position))
    and @nodes.all((_, node) => node.last_reports().any(seen => seen != passed))
}

fn Audit.current_stop(self) -> ModelStop { @stop else panic("no stop has been announced") }

fn Audit.is_at(self, stop: ModelStop) -> Bool {
  @nodes.all((_, node) => node.release == stop.release)
    and @is_all_in(stop.format)
    and @is_all_trusted()
}

fn Audit.is_all_trusted(self) -> Bool { @nodes.all((_, node) => node.standing is :trusted) }

fn Audit.is_all_in(self, format: u32) -> Bool {
  @nodes.all((_, node) => node.shards.all((_, held) => held == format))
}

// A line that the model doesn't know fails the audit. That includes a node's refusal, since the
// coordinator never asks for something that a node has to refuse.
fn Audit.follow(edit self, words: [Text]) {
  match words[0] {
    "!!" => @follow_fault(words[1..])
    "==" => @follow_milestone(words[1..])
    "the" => @follow_coordinator(words[1..])
    else => @follow_node(words[0], words[1..])
  }
}

// No order is for a retired node, or needs it. The network reports on a tick's messages at its end,
// so it may still lose one from earlier in the tick.
fn Audit.expect_only_members(self, words: [Text], is_from_network: Bool) {
  for name, tick in @retired_at {
    expect not words.has(name) or (is_from_network and tick == @tick)
  }
}

fn Audit.follow_fault(edit self, words: [Text]) {
  if @retired.has(words[0]) {
    expect words[1..].join(" ") is "loses power" | "has power again and resumes from its disk"
    return
  }

  if words[0] == "the" { @expect_only_members(words, true) }
  match words {
    ["the", "network", "loses", "the", "order", "for", _, "to", "install", release] =>
      expect not @rejected.has(release)
    ["the", "network", "loses", ..] => {}
    [name, "loses", "power", ..] => {
      expect @nodes[name].is_on
      @nodes[name].is_on = false
      if name == "n1" { @silent.clear() }
    }
    [name, "has", "power", ..] => {
      expect not @nodes[name].is_on
      @nodes[name].is_on = true
      @nodes[name].on_since = @tick
      if @nodes[name].standing is :on_trial(_) { @nodes[name].standing = :on_trial(@tick) }
    }
    else => panic("unexpected: {words}")
  }
}

fn Audit.follow_node(edit self, name: Str, words: [Text]) {
  expect not @retired.has(name) and @nodes[name].is_on
  if words[0] is "takes" | "confirms" | "withdraws" { @nodes[name].before_install = none }

  // A slow step that a power cut interrupts has to be done again from its beginning.
  uptime = @tick - @nodes[name].on_since
  match words {
    ["takes", shard, "from", source, "in", "format", word] => {
      format = u32(number_of(word))
      expect @nodes[name].release.reads.has(format) and @nodes[name].standing is :trusted

      // The source may have dropped its copy while this one was on the way.
      sender = @nodes.get(source) else @retired[source]
      expect sender.shards.get(shard) == format or sender.dropped.has((shard, format))
      expect @nodes.any((_, node) => node.shards.get(shard) == format)
      @nodes[name].shards[shard] = format
    }
    ["drops", "its", "spare", "copy", "of", shard] => {
      format = @nodes[name].shards.swap_remove(shard) else panic("{name} doesn't have {shard}")
      @nodes[name].dropped.add((shard, format))
      expect @nodes.any((_, node) => node.shards.get(shard) is some(kept) and kept >= format)
    }
    ["installs", release] => {
      expect @nodes[name].shards.is_empty() and uptime >= 6
      was_canceled = @nodes[name].canceled_install.take() == release
      expect was_canceled or not @rejected.has(release)
      expect was_canceled or release == (@rolling_back_to else @current_stop().release.name)
      @nodes[name].before_install = @nodes[name].report()
      @nodes[name].release = @release(release)
      @follow_install(name, release)
      if name == "n1" { @silent.clear() }
    }
    ["passes", "its", "trial", "of", release] => {
      expect @nodes[name].release.name == release and @failing_tick(name) is none
      expect @nodes[name].standing == :on_trial(@tick - @trials.soak)
      @nodes[name].standing = :trusted
    }
    ["fails", "its", "trial", "of", release] => {
      at = @failing_tick(name) else panic("{name} has no reason to fail")
      expect @nodes[name].release.name == release and @nodes[name].standing == :on_trial(@tick - at)
      @nodes[name].standing = :barred
      @failed.add((name, release))
    }
    ["abandons", "any", "trial", ..] => expect @rolling_back_to is not none
    ["confirms", "support", "for", "format", word] => {
      format = u32(number_of(word))
      expect @nodes[name].release.reads.has(format) and @nodes[name].standing is :trusted
      @nodes[name].confirmed = format
    }
    ["withdraws", "its", "confirmation"] => @nodes[name].confirmed = none
    ["converts", shard, "to", "format", word] => {
      format = u32(number_of(word))
      expect @nodes.all((_, node) => node.confirmed == format and node.release.reads.has(format))
      expect @rolling_back_to is none and @announced.has(format) and uptime >= 3
      expect @is_all_trusted()
      expect @nodes[name].release.writes.has(format) and @nodes[name].shards[shard] < format
      @nodes[name].shards[shard] = format
    }
    ["reports", "its", "state"] => @nodes[name].canceled_install = none
    ["ignores", "an", "old", "order", ..] => {}
    else => panic("unexpected from {name}: {words}")
  }
}

fn Audit.follow_install(edit self, name: Str, release: Str) {
  // An install waits for every trial, and for a failed node's install, unless the coordinator had
  // lost touch with one of the two nodes.
  excused = @nodes[name].silent_since_install
  for other, node in @nodes {
    goes_first = node.standing is :on_trial(_)
      or (node.standing is :barred and @nodes[name].standing is :trusted)

    if goes_first {
      expect other != name and (excused.has(other) or excused.has(name))
    }
  }

  needs_none = @trials.soak == 0 or @last_good?.name == release or @rolled_back_to.has(release)
  @nodes[name].silent_since_install = @silent
  @nodes[name].standing = if needs_none {
    :trusted
  } else if @rolling_back_to is none {
    :on_trial(@tick)
  } else {
    :barred
  }
}

fn Audit.follow_coordinator(edit self, words: [Text]) {
  expect @nodes["n1"].is_on

  // A move from a retired node is canceled, and that's an order for the other end.
  @expect_only_members(if words[1] == "cancels" { words[..6] } else { words }, false)
  match words {
    ["coordinator", "gets", "no", "answer", "from", name, ..] => {
      expect @silent.add(name)
      for _, edit node in @nodes { node.silent_since_install.add(name) }
    }
    ["coordinator", "hears", "from", name, "again"] => expect @silent.swap_remove(name)
    ["coordinator", "repeats", "the", "order", "for", _, "to", "install", release] =>
      expect not @rejected.has(release)
    ["coordinator", "repeats", "the", "order", "for", name, "to", "take", shard, _, source, ..] =>
      expect @rejected.has(@nodes[source].release.name)
        or not @rejected.has(@nodes[name].release.name)
        or not @nodes[source].shards.has(shard)
    ["coordinator", "cancels", "the", "order", "for", name, "to", "install", release] =>
      @nodes[name].canceled_install = release
    ["coordinator", "repeats" | "cancels", ..] => {}
    else => panic("unexpected: {words}")
  }
}

fn Audit.follow_retirement(edit self, name: Str) {
  expect @retiring.take() == name
  if @retired.has(name) { return }

  node = @nodes.swap_remove(name) else panic("{name} isn't a node")
  expect name != "n1" and @nodes.size >= 2
  for shard, format in node.shards {
    expect @nodes.any((_, other) => other.shards.get(shard) is some(kept) and kept >= format)
  }

  @retired[name] = node
  @retired_at[name] = @tick
}

fn Audit.follow_refusal(edit self, name: Str, reason: [Text]) {
  expect @retiring.take() == name and @nodes.has(name)
  if name == "n1" {
    expect reason.join(" ") == "it runs the coordinator"
  } else if @nodes.size == 2 {
    expect reason.join(" ") == "a cluster needs two members"
  } else {
    expect reason[..3].join(" ") == "it still holds" and reason.size > 3

    // It names only what the node holds, and every shard that no other member has.
    named = reason[3..]
    expect named.all(shard => @nodes[name].shards.has(shard))
    for shard, _ in @nodes[name].shards {
      expect named.has(shard)
        or @nodes.any((other, node) => other != name and node.shards.has(shard))
    }
  }
}

fn Audit.follow_milestone(edit self, words: [Text]) {
  expect @nodes["n1"].is_on
  if words.last() == "requested" {
    expect @last_stop_at != @tick
    @last_request_at = @tick
  }

  match words {
    ["next", "stop:", name, "with", "format", word] => {
      release = @release(name)
      expect @rolling_back_to is none and @stranded_by(release).is_empty()
      if @stop is some(last) and not @rejected.has(last.release.name) {
        expect @is_at(last) and last.release.position < release.position
        @last_good = last.release
      }

      @stop = ModelStop { release, format: u32(number_of(word)) }
      @last_stop_at = @tick
      if edit @new_route is some(stops) { expect @stop == stops.remove(0) }
    }
    [release, "is", "rejected"] => {
      expect @failed.any(((name, failed)) => failed == release and @nodes.has(name))
      expect @rejected.add(release) and @last_request_at != @tick
      @needs_route = @rolling_back_to is none
    }
    ["new", "route:", ..] => {
      stops = @best_route() else panic("there's no route")
      expect replace(edit @needs_route, false)
      expect words[2..].join(" ") == stops.map(stop => stop.release.name).join(" -> ")
      @new_route = stops
    }
    ["no", "route", "is", "left"] => {
      expect replace(edit @needs_route, false) and @best_route() is none
      @is_giving_up = true
      @requests.push_front(@last_good?.name else panic("a cluster has nodes"))
    }
    ["format", word, "is", "held", "back", "until", name, "confirms", "it"] => {
      expect number_of(word) == @current_stop().format and not @is_all_in(@current_stop().format)
      expect @rolling_back_to is none and @silent.has(name) and @holdups.add((word, name))
    }
    ["every", "member", "has", "confirmed", "format", word, ..] => {
      stop = @current_stop()
      expect number_of(word) == stop.format and not @is_all_in(stop.format)
      expect @nodes.all((_, node) => node.confirmed == stop.format and node.release == stop.release)
      expect @is_all_trusted() and @announced.add(stop.format)
    }
    ["a", "rollback", "to", release, "is", "requested"] => @requests.push_back(release)
    ["rolling", "back", "to", release, ..] => {
      expect @requests.pop_front() == release and not @rejected.has(release)
      expect @stranded_by(@release(release)).is_empty() and not @is_newer_than_all(release)
      expect @may_be_tried(release)
      @rolling_back_to = release
      @rolled_back_to.add(release)
      for _, edit node in @nodes {
        if node.standing is :on_trial(_) {
          expect node.release.name != release
          node.standing = :barred
        }
      }
    }
    ["rollback", "to", release, "refused:", "it", "would", "strand", _, ..] => {
      expect @requests.pop_front() == release and not @is_newer_than_all(release)
      expect words[7..].sorted() == @stranded_by(@release(release)).keys().sorted()
    }
    ["rollback", "to", release, "refused:", "it's", "newer", ..] =>
      expect @requests.pop_front() == release and @is_newer_than_all(release)
    ["rollback", "to", release, "refused:", "it", "failed", "its", "trial"] => {
      expect @requests.pop_front() == release and @rejected.has(release)
      expect @stranded_by(@release(release)).is_empty() and not @is_newer_than_all(release)
    }
    ["rollback", "to", release, "refused:", "no", "member", "has", "passed", "its", "trial"] => {
      expect @requests.pop_front() == release and @may_be_untried(release)
      expect @stranded_by(@release(release)).is_empty() and not @is_newer_than_all(release)
      expect not @rejected.has(release)
      expect not @nodes.any(
        (_, node) => node.release.name == release and node.standing is :on_trial(_)
      )
    }
    ["retiring", name, "is", "requested"] => @retiring = name
    ["retiring", name, "refused:", ..] => @follow_refusal(name, words[3..])
    [name, "is", "retired"] => @follow_retirement(name)
    ["done:", "every", noun, "runs", release] => {
      expect noun == if @retired.is_empty() { "node" } else { "member" }
      expect @requests.is_empty() and @nodes.all((_, node) => node.release.name == release)
      expect @is_all_trusted() and not @rejected.has(release)
      expect @failed.all(((name, failed)) => @rejected.has(failed) or @retired.has(name))
      for _, edit node in @nodes { node.before_install = none }
      if @rolling_back_to is some(goal) {
        expect release == goal
      } else {
        expect @is_at(@current_stop()) and release == @target.name
      }
    }
    else => panic("unexpected: {words}")
  }
}
