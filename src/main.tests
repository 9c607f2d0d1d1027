// These tests run the real main on a simulated machine.
import random
import server/scenarios { CommandResult, run_command, write_file }

const example: [u8] = embed "../examples/releases.txt"
const readme: [u8] = embed "../README.md"

pub fn with_tool(scene: fn()) {
  scenarios.run(main, autostart: false, files: [("releases", example.utf8_lossy())], scene)
}

// Runs with --summary on the example list, or on the one that's given.
fn summary(args: Str, list: Str = "") -> CommandResult {
  run_command("{if list.is_empty() { "releases" } else { "-" }} --summary {args}", input: list)
}

pub fn bad_input(message: Str) -> CommandResult {
  CommandResult { exit_code: 2, stderr: "upgrader: {message}\n" }
}

const gave_up = "upgrader: the cluster gave up on the upgrade, since no route is left\n"

fn conversion(format: Int, oldest_reader: Str) -> Text {
  """
    == every member has confirmed format {format}, so it may be written
    == point of no return: nothing before {oldest_reader} can read all the data now
    """
}

// What a summary says of the example's conversions, and of its stops if nothing interrupts them.
const conversion_to_2 = conversion(2, oldest_reader: "2.0")
const conversion_to_3 = conversion(3, oldest_reader: "3.0")
const conversion_to_4 = conversion(4, oldest_reader: "4.0")
const stop_at_2_1 = "== next stop: 2.1, with format 2\n{conversion_to_2}"
const stop_at_3_1 = "== next stop: 3.1, with format 3\n{conversion_to_3}"
const stop_at_5_0 = "== next stop: 5.0, with format 4\n{conversion_to_4}"

// Going by the log, the nodes that have lost power during a trial that's still open.
fn restarted_trials(log: Str) -> Set<Text> {
  var was_cut = Map<Text, Bool>()
  for line in log.lines() {
    match line.words().list() {
      [_, _, name, "installs", _] => was_cut[name] = false
      [_, _, name, "passes" | "fails", ..] => _ = was_cut.swap_remove(name)
      [_, _, "!!", name, "loses", "power", ..] if was_cut.has(name) => was_cut[name] = true
      [_, _, "==", "rolling", "back", ..] => return Set()
      else => {}
    }
  }

  Set.of(was_cut.keys().filter(name => was_cut[name]))
}

// ---- The release list ----

test "the release list comes from a file or from standard input" with scenarios {
  with_tool(() => {
    ran = run_command("releases")
    expect ran.exit_code == 0 and ran.stdout.starts_with("route: 2.1 -> 3.1 -> 5.0\n")
    expect ran.stdout.contains("== done: every node runs 5.0\n")
    expect run_command("-", input: example.utf8_lossy()) == ran
  })
}

test "a comment ends at a lone CR" with scenarios {
  with_tool(() => {
    ran = summary("--soak 0", "1.0 reads 1 writes 1 # first\r2.0 reads 1 2 writes 2\r")
    expect ran.exit_code == 0 and ran.stderr == ""
    expect ran.stdout == """
      route: 2.0
      == next stop: 2.0, with format 2
      {conversion_to_2}
      == done: every node runs 2.0

      """
  })
}

test "a release list that can't be used ends with 2" with scenarios {
  with_tool(() => {
    expect run_command("x") == bad_input("\"x\": no such file or folder")
    expect run_command("-", input: "") == bad_input("there are no releases in the list")
    expect run_command("-", input: "a reads 1 writes 1\r\n# again\ra reads 1 2 writes 2\n")
      == bad_input("line 3: a is listed twice")
    write_file("binary", [255])
    expect run_command("binary") == bad_input("the release list isn't UTF-8")
  })
}

// ---- Upgrades and their log ----

test "the options choose the cluster and the two ends of the route" with scenarios {
  with_tool(() => {
    expect run_command("releases --from 2.0 --to 4.0 --nodes 2 --shards 3").stdout.starts_with("""
      route: 3.1 -> 4.0
      n1 runs 2.0, and holds s1 s3 in format 2
      n2 runs 2.0, and holds s2 in format 2

      """)
  })
}

test "a target is too old only if it's older than every node's release" with scenarios {
  with_tool(() => {
    ran = run_command("releases --to 2.0 {each("--from 2.0", "--node n3=5.0")}")
    expect ran.exit_code == 0 and ran.stdout.contains("== done: every node runs 2.0\n")
  })
}

test "a replacement node that can't read the data is given none until it can" with scenarios {
  with_tool(() => {
    ran = run_command("releases --node n3=4.0")
    (before, some(after)) = ran.stdout.cut_text("n3 installs 2.1") else panic("n3 steps back")
    expect before.contains("n3 runs 4.0, and holds nothing") and before.contains("n2 installs 2.1")
    expect not before.contains("n3 takes") and after.contains("n3 takes") and ran.exit_code == 0
  })
}

test "one old node takes the whole cluster along the route from its release" with scenarios {
  with_tool(() => {
    ran = summary("--from 5.0 --node n3=1.0")
    expect ran.exit_code == 0 and ran.stderr == ""
    expect ran.stdout == """
      route: 2.1 -> 3.1 -> 5.0
      {stop_at_2_1}
      {stop_at_3_1}
      {stop_at_5_0}
      == done: every node runs 5.0

      """
  })
}

test "with no route, nothing is touched" with scenarios {
  with_tool(() => {
    expect run_command("-", input: "a reads 1 writes 1\nb reads 2 writes 2") == CommandResult {
      exit_code: 1,
      stderr: "upgrader: no route from a to b: the releases between them can't convert format 1 "
        + "to one that b reads\n",
    }
  })
}

test "a release that reads the next format but doesn't write it is no way on" with scenarios {
  with_tool(() => {
    list = "a reads 1 writes 1\nb reads 1 2 writes 1\nc reads 2 writes 2\n"
    expect run_command("-", input: list) == CommandResult {
      exit_code: 1,
      stderr: "upgrader: no route from a to c: the releases between them can't convert format 1 "
        + "to one that c reads\n",
    }
  })
}

test "the log marks the first conversion as the point of no return" with scenarios {
  with_tool(() => {
    lines = run_command("releases --to 2.1").stdout.lines().map(line => "{line}")
    first = lines.find_where(line => line.contains("converts")) else panic("it converts")
    expect lines[first - 1].words().get(1) == "1.0" and lines[first].words().get(1) == "2.0"
    expect lines[first + 1].ends_with(
      "point of no return: nothing before 2.0 can read all the data now"
    )
  })
}

test "the log shows each lost message and power cut, and how the upgrade resumes" with scenarios {
  with_tool(() => {
    faults = "--loss 20 --duplicates 20 --power-cuts 5 --seed 7"
    ran = run_command("releases --to 2.1 --nodes 2 --shards 1 {faults}")
    expect ran.exit_code == 0 and ran.stderr == ""
    expect ran.stdout == """
      route: 2.1
      n1 runs 1.0, and holds s1 in format 1
      n2 runs 1.0, and holds nothing

        tick  rollback  step
           0  1.0       == next stop: 2.1, with format 2
           8  1.0       n2 installs 2.1
          13  1.0       n2 takes s1 from n1, in format 1
          16  1.0       n1 drops its spare copy of s1
          25  1.0       !! n1 loses power while trying to install 2.1
          51  1.0       !! n1 has power again, and resumes from its disk
          63  1.0       the coordinator repeats the order for n1 to install 2.1
          63  1.0       !! the network loses the order for n1 to install 2.1
          71  1.0       !! n1 loses power
          90  1.0       !! n1 has power again, and resumes from its disk
          99  1.0       !! n1 loses power
         128  1.0       !! n1 has power again, and resumes from its disk
         140  1.0       the coordinator repeats the order for n1 to install 2.1
         140  1.0       !! the network loses the order for n1 to install 2.1
         152  1.0       the coordinator repeats the order for n1 to install 2.1
         160  1.0       n1 installs 2.1
         163  1.0       n2 confirms support for format 2
         163  1.0       !! the network loses a report from n2
         164  1.0       n1 confirms support for format 2
         174  1.0       the coordinator repeats the order for n2 to confirm support for format 2
         176  1.0       n2 ignores an old order to confirm support for format 2
         178  1.0       == every member has confirmed format 2, so it may be written
         178  1.0       !! the network loses the order for n2 to convert s1 to format 2
         190  1.0       the coordinator repeats the order for n2 to convert s1 to format 2
         195  2.0       n2 converts s1 to format 2
         195  2.0       == point of no return: nothing before 2.0 can read all the data now
         197  2.0       == done: every node runs 2.1

      n1 runs 2.1, and holds nothing
      n2 runs 2.1, and holds s1 in format 2

      """
  })
}

test "the log says when a conversion brings an older release within reach" with scenarios {
  with_tool(() => {
    ran = summary("--from b", "a reads 2 writes 2\nb reads 1 writes 1\nc reads 1 2 writes 2\n")
    expect ran.exit_code == 0 and ran.stderr == ""
    expect ran.stdout == """
      route: c
      == next stop: c, with format 2
      == every member has confirmed format 2, so it may be written
      == point of no return: nothing before c can read all the data now
      == a can read all the data now
      == done: every node runs c

      """
  })
}

test "a summary has the route and the milestones, and ends as the whole log does" with scenarios {
  with_tool(() => {
    args = each("--loss 30", "--rollback 1.0", "--offline n3@0 --patience 200")
    whole = run_command("releases {args}")
    milestones = whole.stdout.lines().filter_map(line => line.cut_text("  == ").1)
    stdout = "route: 2.1 -> 3.1 -> 5.0\n" + milestones.map(line => "== {line}\n").join("")
    expect milestones.size > 1
    expect run_command("releases {args} --summary") == CommandResult { ..whole, stdout }
  })
}

test "each run in README.md prints just what's shown" with scenarios {
  page = readme.utf8_lossy()
  prompt = "    $ tmp/main examples/releases.txt "
  commands = page.lines().filter_map(line => line.strip_prefix(prompt))
  expect not commands.is_empty()
  with_tool(() => {
    for args in commands {
      ran = run_command("releases {args}")
      printed = ran.stdout + ran.stderr
      shown = printed.lines().map(line => "{"    {line}".trim_end()}\n").join("")
      expect page.contains("{prompt}{args}\n{shown}\n")
    }
  })
}

// ---- Rollbacks ----

test "a rollback to a release that reads the data goes through, if it isn't newer" with scenarios {
  with_tool(() => {
    ran = run_command("releases --rollback 4.0")
    expect ran.exit_code == 0 and ran.stdout.contains("== done: every node runs 4.0\n")
    expect run_command("releases --rollback 2.0@0").stdout.contains("refused: it's newer")
  })
}

test "a rollback that would strand data is refused with the shards named" with scenarios {
  with_tool(() => {
    ran = summary("--shards 3 --rollback 3.1")
    expect ran.exit_code == 3 and ran.stderr == "upgrader: a rollback was refused\n"
    expect ran.stdout == """
      route: 2.1 -> 3.1 -> 5.0
      {stop_at_2_1}
      {stop_at_3_1}
      {stop_at_5_0}
      == done: every node runs 5.0
      == a rollback to 3.1 is requested
      == rollback to 3.1 refused: it would strand s1 s2 s3

      """
  })
}

test "a rollback during a conversion names just the shard that was converted" with scenarios {
  with_tool(() => {
    expect run_command("releases --to 2.1 --nodes 2 --shards 2 --rollback 1.0@48").stdout == """
      route: 2.1
      n1 runs 1.0, and holds s1 in format 1
      n2 runs 1.0, and holds s2 in format 1

        tick  rollback  step
           0  1.0       == next stop: 2.1, with format 2
           3  1.0       n2 takes s1 from n1, in format 1
           7  1.0       n1 drops its spare copy of s1
          16  1.0       n1 installs 2.1
          19  1.0       n1 takes s2 from n2, in format 1
          22  1.0       n2 drops its spare copy of s2
          23  1.0       n1 takes s1 from n2, in format 1
          26  1.0       n2 drops its spare copy of s1
          35  1.0       n2 installs 2.1
          38  1.0       n2 confirms support for format 2
          39  1.0       n1 confirms support for format 2
          41  1.0       == every member has confirmed format 2, so it may be written
          46  2.0       n1 converts s2 to format 2
          46  2.0       == point of no return: nothing before 2.0 can read all the data now
          48  2.0       == a rollback to 1.0 is requested
          48  2.0       the coordinator cancels the order for n1 to convert s1 to format 2
          49  2.0       n1 reports its state
          51  2.0       == rollback to 1.0 refused: it would strand s2
          52  2.0       n1 ignores an old order to convert s1 to format 2
          55  2.0       n1 converts s1 to format 2
          61  2.0       n2 takes s2 from n1, in format 2
          64  2.0       n1 drops its spare copy of s2
          65  2.0       == done: every node runs 2.1

      n1 runs 2.1, and holds s1 in format 2
      n2 runs 2.1, and holds s2 in format 2

      """
  })
}

test "a rollback partway through a conversion leaves each shard in its own format" with scenarios {
  with_tool(() => {
    ran = run_command("releases --to 2.1 --nodes 2 --shards 4 --rollback 2.0@75")
    expect ran.exit_code == 0 and ran.stdout.ends_with("""
      n1 runs 2.0, and holds s2 s3 in format 2
      n2 runs 2.0, and holds s1 in format 1, and s4 in format 2

      """)
  })
}

test "a rollback for after the upgrade doesn't wait for one at a later tick" with scenarios {
  with_tool(() => {
    list = "a reads 1 writes 1\nb reads 1 writes 1\nc reads 1 writes 1"
    ran = run_command("- --rollback b --rollback a@5000", input: list)
    ends = ran.stdout.lines().filter_map(line => line.cut_text("== done: every node runs ").1)
    expect ends == ["c", "b", "a"] and ran.exit_code == 0
  })
}

// ---- Trials and bad releases ----

test "a soak is any number of ticks from 0, which gives no trials" with scenarios {
  with_tool(() => {
    expect run_command("releases --soak 0") == run_command("releases")
    expect run_command("releases --soak 1").stdout.contains("  n1 passes its trial of 3.1\n")
    expect run_command("releases --soak -1").exit_code == 2
    expect run_command("releases --soak 9223372036854775807 --rollback 1.0@99").exit_code == 0
  })
}

test "with no soak, a defect changes nothing" with scenarios {
  with_tool(() => {
    expect run_command("releases --bad 3.1@1") == run_command("releases")
  })
}

test "a soak that's shorter than the defect misses it" with scenarios {
  with_tool(() => {
    ran = summary("--soak 20000 --bad 3.1@20001")
    expect ran.exit_code == 0 and ran.stderr == ""
    expect ran.stdout == """
      route: 2.1 -> 3.1 -> 5.0
      {stop_at_2_1}
      {stop_at_3_1}
      {stop_at_5_0}
      == done: every node runs 5.0

      """
  })
}

test "the cluster goes around a release that fails its trial" with scenarios {
  with_tool(() => {
    ran = summary("--soak 50 --bad 3.1@40")
    expect ran.exit_code == 0 and ran.stderr == ""
    expect ran.stdout == """
      route: 2.1 -> 3.1 -> 5.0
      {stop_at_2_1}
      == next stop: 3.1, with format 3
      == 3.1 is rejected
      == new route: 3.0 -> 5.0
      == next stop: 3.0, with format 3
      {conversion_to_3}
      {stop_at_5_0}
      == done: every node runs 5.0

      """
  })
}

test "a new route starts from the data's format, and not the last good release's newest"
    with scenarios {
  with_tool(() => {
    list = """
      a reads 1 writes 1
      b reads 1 2 3 writes 2 3
      c reads 2 3 writes 3
      d reads 2 3 4 writes 4
      e reads 3 4 writes 4
      f reads 4 writes 4
      """

    ran = summary("--soak 5 --bad d@5", list)
    expect ran.stdout.starts_with("route: b -> d -> f\n== next stop: b, with format 2\n")
    expect ran.stdout.contains("== new route: c -> e -> f\n") and ran.exit_code == 0
  })
}

test "a node that comes back can still reject a release that the others passed" with scenarios {
  with_tool(() => {
    ran = summary("--to 3.0 --offline n3@0-2000 --soak 50 --bad n3=2.1@10")
    expect ran.exit_code == 0 and ran.stderr == ""
    expect ran.stdout == """
      route: 2.1 -> 3.0
      == next stop: 2.1, with format 2
      == format 2 is held back until n3 confirms it
      == 2.1 is rejected
      == new route: 2.0 -> 3.0
      == next stop: 2.0, with format 2
      {conversion_to_2}
      == next stop: 3.0, with format 3
      {conversion_to_3}
      == done: every node runs 3.0

      """
  })
}

test "a node on a rejected release is emptied, and isn't given the others' shards" with scenarios {
  with_tool(() => {
    ran = run_command("releases --soak 50 --bad n2=2.1@10 --offline n2@110")
    (_, some(after)) = ran.stdout.cut_text("== 2.1 is rejected") else panic("n2 fails")
    (while_rejected, _) = after.cut_text("n1 installs 2.0")
    expect not while_rejected.contains("n1 takes") and while_rejected.count("n3 takes") == 3
    expect after.contains("\nn1 runs 2.0,") and after.contains("\nn3 runs 2.0,")
    expect ran.exit_code == 1 and ran.stderr.ends_with("still waiting for n2\n")
  })
}

test "members that all run a rejected release can still get off it" with scenarios {
  with_tool(() => {
    ran = summary("--soak 50 --bad n3=2.1@10 --offline n3@190 --retire n3@200")
    expect ran.exit_code == 0 and ran.stderr == ""
    expect ran.stdout == """
      route: 2.1 -> 3.1 -> 5.0
      == next stop: 2.1, with format 2
      == 2.1 is rejected
      == new route: 2.0 -> 3.1 -> 5.0
      == next stop: 2.0, with format 2
      == retiring n3 is requested
      == n3 is retired
      {conversion_to_2}
      {stop_at_3_1}
      {stop_at_5_0}
      == done: every member runs 5.0

      """
  })
}

test "the cluster gives up when the target is rejected" with scenarios {
  with_tool(() => {
    ran = summary("--soak 40 --bad 5.0@900 --bad n3=5.0@40")
    expect ran.exit_code == 4 and ran.stderr == gave_up
    expect ran.stdout == """
      route: 2.1 -> 3.1 -> 5.0
      {stop_at_2_1}
      {stop_at_3_1}
      == next stop: 5.0, with format 4
      == 5.0 is rejected
      == no route is left
      == rolling back to 3.1, which reads every shard
      == done: every node runs 3.1

      """
  })
}

test "a run that gives up but can't finish ends with 1" with scenarios {
  with_tool(() => {
    ran = summary("--to 2.1 --soak 5 --bad 2.1@5 --offline n3@0 --node n3=2.0 --patience 300")
    expect ran.stdout.contains("== no route is left\n")
    expect ran.exit_code == 1 and ran.stderr.ends_with("still waiting for n3\n")
  })
}

// ---- Rollbacks among trials ----

test "a rollback ends a trial that would have failed" with scenarios {
  with_tool(() => {
    ran = summary("--soak 500 --bad 2.1@400 --rollback 1.0@200")
    expect ran.exit_code == 0 and ran.stderr == ""
    expect ran.stdout == """
      route: 2.1 -> 3.1 -> 5.0
      == next stop: 2.1, with format 2
      == a rollback to 1.0 is requested
      == rolling back to 1.0, which reads every shard
      == done: every node runs 1.0

      """
  })
}

test "a rollback can't take the members forward to a release that none has tried" with scenarios {
  with_tool(() => {
    ran = summary("--soak 50 --bad 2.0@1 --rollback 2.0@31")
    expect ran.exit_code == 3 and ran.stderr == "upgrader: a rollback was refused\n"
    expect ran.stdout == """
      route: 2.1 -> 3.1 -> 5.0
      == next stop: 2.1, with format 2
      == a rollback to 2.0 is requested
      == rollback to 2.0 refused: no member has passed its trial
      {conversion_to_2}
      {stop_at_3_1}
      {stop_at_5_0}
      == done: every node runs 5.0

      """
  })
}

test "a trial that one rollback ended doesn't let another go forward" with scenarios {
  with_tool(() => {
    ran = summary("--soak 50 --bad 2.1@40 --rollback 1.0@30 --rollback 2.1@31")
    expect ran.exit_code == 3 and ran.stderr == "upgrader: a rollback was refused\n"
    expect ran.stdout == """
      route: 2.1 -> 3.1 -> 5.0
      == next stop: 2.1, with format 2
      == a rollback to 1.0 is requested
      == rolling back to 1.0, which reads every shard
      == a rollback to 2.1 is requested
      == rollback to 2.1 refused: no member has passed its trial
      == done: every node runs 1.0

      """
  })
}

test "a rollback may go forward after one member's pass, and back with none" with scenarios {
  with_tool(() => {
    ran = summary("--soak 50 --rollback 2.1@31 --rollback 2.0")
    expect ran.exit_code == 0 and ran.stderr == ""
    expect ran.stdout == """
      route: 2.1 -> 3.1 -> 5.0
      == next stop: 2.1, with format 2
      == a rollback to 2.1 is requested
      == rolling back to 2.1, which reads every shard
      == done: every node runs 2.1
      == a rollback to 2.0 is requested
      == rolling back to 2.0, which reads every shard
      == done: every node runs 2.0

      """
  })
}

test "rollbacks and their limit ignore a rejected release" with scenarios {
  with_tool(() => {
    list = """
      a reads 1 writes 1
      b reads 1 2 3 writes 3
      c reads 1 2 writes 2
      d reads 2 3 writes 3
      e reads 3 writes 3
      """

    ran = summary("--soak 10 --bad b@1 --rollback b", list)
    expect ran.exit_code == 3 and ran.stderr == "upgrader: a rollback was refused\n"
    expect ran.stdout == """
      route: b -> e
      == next stop: b, with format 3
      == b is rejected
      == new route: c -> d -> e
      == next stop: c, with format 2
      == every member has confirmed format 2, so it may be written
      == point of no return: nothing before c can read all the data now
      == next stop: d, with format 3
      == every member has confirmed format 3, so it may be written
      == point of no return: nothing before d can read all the data now
      == next stop: e, with format 3
      == done: every node runs e
      == a rollback to b is requested
      == rollback to b refused: it failed its trial

      """
  })
}

test "giving up outranks a refused rollback" with scenarios {
  with_tool(() => {
    ran = summary("--nodes 2 --soak 30 --bad n2=2.1@5 --bad n1=2.0@30 --rollback 5.0")
    expect ran.exit_code == 4 and ran.stderr == gave_up
    expect ran.stdout == """
      route: 2.1 -> 3.1 -> 5.0
      == next stop: 2.1, with format 2
      == 2.1 is rejected
      == new route: 2.0 -> 3.1 -> 5.0
      == next stop: 2.0, with format 2
      == 2.0 is rejected
      == no route is left
      == rolling back to 1.0, which reads every shard
      == done: every node runs 1.0
      == a rollback to 5.0 is requested
      == rollback to 5.0 refused: it's newer than what any node runs

      """
  })
}

// ---- Retirements ----

test "the upgrade goes on once a dead node is retired" with scenarios {
  with_tool(() => {
    ran = summary("--shards 2 --offline n3@0 --retire n3@1000")
    expect ran.exit_code == 0 and ran.stderr == ""
    expect ran.stdout == """
      route: 2.1 -> 3.1 -> 5.0
      == next stop: 2.1, with format 2
      == format 2 is held back until n3 confirms it
      == retiring n3 is requested
      == n3 is retired
      {conversion_to_2}
      {stop_at_3_1}
      {stop_at_5_0}
      == done: every member runs 5.0

      """
  })
}

test "a retired node's trial isn't waited for" with scenarios {
  with_tool(() => {
    ran = summary("--to 2.1 --shards 2 --soak 500 --offline n3@100 --retire n3@30000")
    expect ran.exit_code == 0 and ran.stderr == ""
    expect ran.stdout == """
      route: 2.1
      == next stop: 2.1, with format 2
      == format 2 is held back until n3 confirms it
      == retiring n3 is requested
      == n3 is retired
      {conversion_to_2}
      == done: every member runs 2.1

      """
  })
}

test "a retired node stays out when its power comes back, and can be retired again" with scenarios {
  with_tool(() => {
    ran = summary(
      "--to 2.1 --shards 2 --offline n3@0-2000 --retire n3@1000 --rollback 2.0@3000 "
        + "--retire n3@4000"
    )
    expect ran.exit_code == 0 and ran.stderr == ""
    expect ran.stdout == """
      route: 2.1
      == next stop: 2.1, with format 2
      == format 2 is held back until n3 confirms it
      == retiring n3 is requested
      == n3 is retired
      {conversion_to_2}
      == done: every member runs 2.1
      == a rollback to 2.0 is requested
      == rolling back to 2.0, which reads every shard
      == done: every member runs 2.0
      == retiring n3 is requested
      == n3 is retired

      """
  })
}

test "only the listing at the end says that a node is retired" with scenarios {
  with_tool(() => {
    ran = run_command("releases --shards 1 --retire n2@0")
    expect ran.stdout.lines()[2] == "n2 runs 1.0, and holds nothing"
    expect ran.exit_code == 0 and ran.stdout.ends_with("""
      n1 runs 5.0, and holds nothing
      n2 is retired
      n3 runs 5.0, and holds s1 in format 4

      """)
  })
}

test "the coordinator's node can't be retired, and nor can one of the last two" with scenarios {
  with_tool(() => {
    ran = summary(
      "--to 2.1 --nodes 4 --shards 2 --offline n3@0 --offline n4@0 "
        + "--retire n4@1000 --retire n3@2000 --retire n2@3000 --retire n1@4000"
    )
    expect ran.exit_code == 3 and ran.stderr == "upgrader: a retirement was refused\n"
    expect ran.stdout == """
      route: 2.1
      == next stop: 2.1, with format 2
      == format 2 is held back until n3 confirms it
      == format 2 is held back until n4 confirms it
      == retiring n4 is requested
      == n4 is retired
      == retiring n3 is requested
      == n3 is retired
      {conversion_to_2}
      == done: every member runs 2.1
      == retiring n2 is requested
      == retiring n2 refused: a cluster needs two members
      == retiring n1 is requested
      == retiring n1 refused: it runs the coordinator

      """
  })
}

test "a node that holds shards isn't retired, whether it's dead or not" with scenarios {
  with_tool(() => {
    (outage, exit_code, message) = each(
      ("--offline n3@0", 1, "the simulation stopped while the cluster was still waiting for n3"),
      ("--offline n3@0-200", 3, "a retirement was refused"),
      ("--soak 0", 3, "a retirement was refused"),
    )

    ran = summary("--retire n3@0 --patience 300 {outage}")
    expect ran.stdout.contains("== retiring n3 refused: it still holds s3 s6\n")
    expect ran.exit_code == exit_code and ran.stderr == "upgrader: {message}\n"
    expect not ran.stdout.contains("is retired") and not ran.stdout.contains("every member runs")
  })
}

test "a node that died holding shards goes on holding the upgrade back" with scenarios {
  with_tool(() => {
    ran = summary("--offline n3@0 --retire n3@1000")
    expect ran.exit_code == 1 and ran.stderr.ends_with("still waiting for n3\n")
    expect ran.stdout == """
      route: 2.1 -> 3.1 -> 5.0
      == next stop: 2.1, with format 2
      == format 2 is held back until n3 confirms it
      == retiring n3 is requested
      == retiring n3 refused: it still holds s3 s6

      """
  })
}

// ---- Retirements among rollbacks and rejections ----

test "a rollback finishes once a dead node is retired" with scenarios {
  with_tool(() => {
    ran = summary("--shards 2 --offline n3@0 --rollback 1.0@600 --retire n3@2000")
    expect ran.exit_code == 0 and ran.stderr == ""
    expect ran.stdout == """
      route: 2.1 -> 3.1 -> 5.0
      == next stop: 2.1, with format 2
      == format 2 is held back until n3 confirms it
      == a rollback to 1.0 is requested
      == rolling back to 1.0, which reads every shard
      == retiring n3 is requested
      == n3 is retired
      == done: every member runs 1.0

      """
  })
}

test "a retirement doesn't queue behind a rollback that's waiting for the node" with scenarios {
  with_tool(() => {
    ran = summary("--shards 2 --soak 500 --offline n3@100 --rollback 2.1@3000 --retire n3@4000")
    expect ran.exit_code == 0 and ran.stderr == ""
    expect ran.stdout == """
      route: 2.1 -> 3.1 -> 5.0
      == next stop: 2.1, with format 2
      == format 2 is held back until n3 confirms it
      == a rollback to 2.1 is requested
      == retiring n3 is requested
      == n3 is retired
      == rolling back to 2.1, which reads every shard
      == done: every member runs 2.1

      """
  })
}

test "a rejection is logged before a retirement at the same tick" with scenarios {
  with_tool(() => {
    ran = summary("--shards 2 --soak 50 --bad 2.1@40 --retire n3@51")
    expect ran.exit_code == 0 and ran.stderr == ""
    expect ran.stdout == """
      route: 2.1 -> 3.1 -> 5.0
      == next stop: 2.1, with format 2
      == 2.1 is rejected
      == new route: 2.0 -> 3.1 -> 5.0
      == retiring n3 is requested
      == n3 is retired
      == next stop: 2.0, with format 2
      {conversion_to_2}
      {stop_at_3_1}
      {stop_at_5_0}
      == done: every member runs 5.0

      """
  })
}

test "a cluster that gave up finishes once a dead node is retired" with scenarios {
  with_tool(() => {
    ran = summary("--to 2.1 --shards 2 --soak 50 --bad 2.1@10 --offline n3@0 --retire n3@2000")
    expect ran.exit_code == 4 and ran.stderr == gave_up
    expect ran.stdout == """
      route: 2.1
      == next stop: 2.1, with format 2
      == format 2 is held back until n3 confirms it
      == 2.1 is rejected
      == no route is left
      == rolling back to 1.0, which reads every shard
      == retiring n3 is requested
      == n3 is retired
      == done: every member runs 1.0

      """
  })
}

test "both kinds of refusal are reported, and giving up outranks them" with scenarios {
  with_tool(() => {
    expect summary("--retire n1@0 --retire n1@1 --rollback 1.0").stderr
      == "upgrader: a retirement was refused, and a rollback was refused\n"
    ran = summary("--retire n1@0 --soak 5 --bad 5.0@5")
    expect ran.exit_code == 4 and ran.stderr == gave_up
  })
}

// ---- Stalled runs ----

test "a run that gets nowhere stops, and says who is awaited" with scenarios {
  with_tool(() => {
    ran = run_command("releases --loss 100 --patience 200")
    expect ran.exit_code == 1 and ran.stdout.ends_with("n3 runs 1.0, and holds s3 s6 in format 1\n")
    expect ran.stderr
      == "upgrader: the simulation stopped while the cluster was still waiting for n1 n2 n3\n"
  })
}

test "no new format is written while a member stays offline" with scenarios {
  with_tool(() => {
    ran = run_command("releases --offline n3@0 --patience 500")
    expect ran.exit_code == 1 and ran.stderr.ends_with("still waiting for n3\n")
    expect ran.stdout.contains("n2 installs 2.1") and not ran.stdout.contains("converts")
  })
}

test "while the coordinator's node is off, it's the one that's awaited" with scenarios {
  with_tool(() => {
    expect run_command("releases --offline n1@0 --patience 50").stderr.ends_with("waiting for n1\n")
  })
}

test "a node that's gone is the one that's awaited, even while the others have power cuts"
    with scenarios {
  with_tool(() => {
    // When these runs stop, n1 is in a brief cut, or n2 has been told to take a shard from n3.
    ran = run_command("releases --offline n3@0 --power-cuts 5 --seed {each(17, 3)}")
    expect ran.stderr.ends_with("still waiting for n3\n")
  })
}

test "a node that's gone is still named when the coordinator's node goes too" with scenarios {
  with_tool(() => {
    ran = run_command("releases --offline n3@0 --offline n1@500 --patience 1000")
    expect ran.stderr.ends_with("still waiting for n1 n3\n")
  })
}

test "with no node gone, both ends of an unanswered move are awaited" with scenarios {
  with_tool(() => {
    // The run stops before n1 is due to go.
    ran = run_command("releases --nodes 2 --shards 2 --loss 100 --patience 20 --offline n1@21")
    expect ran.stderr.ends_with("still waiting for n1 n2\n")
  })
}

test "a stalled run says when power cuts keep restarting a trial" with scenarios {
  with_tool(() => {
    expect summary("--soak 3000 --power-cuts 1") == CommandResult {
      exit_code: 1,
      stdout: "route: 2.1 -> 3.1 -> 5.0\n== next stop: 2.1, with format 2\n",
      stderr: "upgrader: the simulation stopped while the cluster was still waiting for n1, "
        + "and power cuts keep restarting the trial on n1\n",
    }
  })
}

test "any stalled run names just the awaited, living nodes whose trials were restarted"
    with scenarios {
  set_time_limit(120s)
  with_tool(() => {
    var counts = Set<Int>()
    for seed in 0..200 {
      var rng = random.new(u64(seed))
      gone = "n{rng.between(1, 4)}"
      extras = [
        "--offline {gone}@{rng.below(90)}",
        "--rollback 1.0@150",
        "--bad 2.1@30",
        "--to 2.1",
      ]
      extra = extras[seed % extras.size]
      ran = run_command(
        "releases --seed {seed} --nodes 4 --shards 1 --soak {rng.between(90, 300)} {extra} "
          + "--power-cuts {rng.below(30)} --loss {rng.below(70)} --patience {rng.between(1, 100)}"
      )

      (_, some(rest)) = ran.stderr.trim_end().cut_text("still waiting for ") else continue
      (awaited, named) = rest.cut_text(", and power cuts keep restarting the trial on ")
      restarted = restarted_trials(ran.stdout)
      expected = awaited.words().filter(name => {
        restarted.has(name) and not extra.starts_with("--offline {name}@")
      })

      if expected.is_empty() { expect named is none } else { expect named == expected.join(" ") }
      counts.add(expected.size)
    }

    expect counts.has_all(Set.of([0, 1, 2]))
  })
}
