// A plain model that follows a run by reading its printed log, and checks each line against the
// rules in NOTES.md. It shares none of the cluster's code.
import ./releases { Release }

pub data ModelNode {
  release: Release,
  shards: Map<Text, u32> = Map(),
  dropped: Set<(Text, u32)> = Set(),
  confirmed: u32? = none,
  is_on: Bool = true,
}

pub type Audit {
  history: List<Release>,
  pub readonly nodes: Map<Text, ModelNode> = Map(),
  is_rolling_back: Bool = false,
}

pub fn Audit.new(history: [Release]) -> Audit { Audit { history } }

fn format_of(word: Str) -> u32 { u32(word.to_int() else panic("{word} isn't a format")) }

fn Audit.release(self, name: Str) -> Release {
  @history.first_where(release => release.name == name) else panic("{name} isn't a release")
}

fn words_of(line: Str) -> List<Text> { line.replace(",", "").words().map(word => "{word}") }

// Reads a line such as "n1 runs 1.0, and holds s1 s4 in format 1".
pub fn Audit.add_node(edit self, line: Str) {
  words = words_of(line)
  var node = ModelNode { release: @release(words[2]) }
  if words[5] != "nothing" {
    for shard in words[5..words.size - 3] { node.shards[shard] = format_of(words[words.size - 1]) }
  }

  expect node.shards.all((_, format) => node.release.reads.has(format))
  @nodes[words[0]] = node
}

pub fn Audit.read(edit self, line: Str) {
  columns = words_of(line)
  @follow(columns[2..])
  expect columns[1] == @history.first_where(release => @stranded_by(release).is_empty())?.name
}

// An old copy that's about to be dropped doesn't count, so each shard is judged by its newest.
fn Audit.stranded_by(self, release: Release) -> Set<Text> {
  var newest = Map<Text, u32>()
  for _, node in @nodes {
    for shard, format in node.shards { newest[shard] = max(format, newest.get(shard) else format) }
  }

  Set.of(newest.keys().filter(shard => not release.reads.has(newest[shard])))
}

fn Audit.is_newer_than_all(self, name: Str) -> Bool {
  @nodes.all((_, node) => node.release.position < @release(name).position)
}

fn Audit.follow(edit self, words: [Text]) {
  if @nodes.get(words[0]) is some(actor) { expect actor.is_on }
  if words[1] == "coordinator" { expect @nodes["n1"].is_on }

  match words {
    ["!!", name, "loses", "power", ..] => @nodes[name].is_on = false
    ["!!", name, "has", "power", ..] => @nodes[name].is_on = true
    [name, "takes", shard, "from", source, "in", "format", word] => {
      format = format_of(word)
      expect @nodes[name].release.reads.has(format)

      // The source may have dropped its copy while this one was on the way.
      expect @nodes[source].shards.get(shard) == format
        or @nodes[source].dropped.has((shard, format))
      expect @nodes.any((_, node) => node.shards.get(shard) == format)
      @nodes[name].shards[shard] = format
    }
    [name, "drops", "its", "spare", "copy", "of", shard] => {
      format = @nodes[name].shards.swap_remove(shard) else panic("{name} doesn't have {shard}")
      @nodes[name].dropped.add((shard, format))
      expect @nodes.any((_, node) => node.shards.has(shard))
    }
    [name, "installs", release] => {
      expect @nodes[name].shards.is_empty()
      @nodes[name].release = @release(release)
    }
    [name, "confirms", "support", "for", "format", word] => @nodes[name].confirmed = format_of(word)
    [name, "withdraws", "its", "confirmation"] => @nodes[name].confirmed = none
    [name, "converts", shard, "to", "format", word] => {
      format = format_of(word)
      expect @nodes.all((_, node) => node.confirmed == format and node.release.reads.has(format))
      expect not @is_rolling_back
      expect @nodes[name].release.writes.has(format) and @nodes[name].shards[shard] < format
      @nodes[name].shards[shard] = format
    }
    ["==", "rolling", "back", "to", release, ..] => {
      expect @stranded_by(@release(release)).is_empty() and not @is_newer_than_all(release)
      @is_rolling_back = true
    }
    ["==", "rollback", "to", release, "refused:", "it", "would", "strand", _, ..] => {
      expect Set.of(words[8..]) == @stranded_by(@release(release))
      expect not @is_newer_than_all(release)
    }
    ["==", "rollback", "to", release, "refused:", ..] => expect @is_newer_than_all(release)
    ["==", "done:", "every", "node", "runs", release] =>
      expect @nodes.all((_, node) => node.release.name == release)

    // The coordinator never asks for something that a node has to refuse.
    else => expect words[1] != "refuses"
  }
}
