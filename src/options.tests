// Mistakes in the options, as the real main reports them.
import server/scenarios { run_command }
import ./main { bad_input, with_tool }

const no_node = "a node's name is missing"
const no_release = "a release's name is missing"
const not_a_tick = "'x' isn't a tick, which is a whole number below 2^63"

test "options that make no sense end with 2" with scenarios {
  with_tool(() => {
    expect run_command("releases --to 9") == bad_input("9 isn't in the release list")
    expect run_command("releases --rollback 9@0") == bad_input("9 isn't in the release list")
    expect run_command("releases --from 2.0 --to 1.0")
      == bad_input("can't upgrade to 1.0, which is older than what the nodes run")
    expect run_command("releases --node n3") == bad_input("--node takes NODE=RELEASE, and not n3")
    expect run_command("releases --nodes 1").exit_code == 2
    expect run_command("releases --nodes 9223372036854775807").exit_code == 2
    expect run_command("releases --shards 70000000000000000").exit_code == 2
    expect run_command("releases --shards 0").exit_code == 2
  })
}

test "an outage has to name a node and a time" with scenarios {
  with_tool(() => {
    expect run_command("releases --offline n3")
      == bad_input("--offline takes NODE@FROM-UNTIL or NODE@FROM, and not n3")
    expect run_command("releases --offline n4@1")
      == bad_input("n4 isn't one of the nodes, which are n1 to n3")
    expect run_command("releases --offline n1@5-")
      == bad_input("'' isn't a tick, which is a whole number below 2^63")
    expect run_command("releases --offline n1@5-5")
      == bad_input("the outage n1@5-5 has to end after it starts")
  })
}

test "a defect has to name a release, any node, and a tick from 1" with scenarios {
  with_tool(() => {
    (defect, message) = each(
      ("3.5@10", "3.5 isn't in the release list"),
      ("n2=3.5@10", "3.5 isn't in the release list"),
      ("n4=3.1@10", "n4 isn't one of the nodes, which are n1 to n3"),
      ("3.1", "--bad takes RELEASE@TICK or NODE=RELEASE@TICK, and not 3.1"),
      ("n2=3.1@", "'' isn't a tick, which is a whole number below 2^63"),
      ("3.1@0", "a trial's first tick is 1, so 3.1@0 can't happen"),
    )

    expect run_command("releases --soak {each(0, 50)} --bad {defect}") == bad_input(message)
  })
}

test "a retirement has to name a node and a tick" with scenarios {
  with_tool(() => {
    (request, message) = each(
      ("n7@10", "n7 isn't one of the nodes, which are n1 to n3"),
      ("n3", "--retire takes NODE@TICK, and not n3"),
      ("n3@", "'' isn't a tick, which is a whole number below 2^63"),
    )

    expect run_command("releases --retire {request}") == bad_input(message)
  })
}

test "a request with no name says so" with scenarios {
  with_tool(() => {
    expect run_command("releases --retire @5") == bad_input(no_node)
    expect run_command("releases --rollback @5") == bad_input(no_release)
  })
}

test "any option says that a name is missing, whatever else is wrong with it" with scenarios {
  with_tool(() => {
    for tick in ["", "@", "@0", "@5", "@x", "@5-9", "@9-5"] {
      for start in ["--retire=", "--offline=", "--bad==", "--bad==2.1", "--bad==9"] {
        expect run_command("releases {start}{tick}") == bad_input(no_node)
      }

      for start in ["--rollback=", "--bad=", "--bad=n2=", "--bad=n9="] {
        expect run_command("releases {start}{tick}") == bad_input(no_release)
      }
    }

    for option in ["--node=", "--node==", "--node==2.1", "--node==9"] {
      expect run_command("releases {option}") == bad_input(no_node)
    }

    for option in ["--from=", "--to=", "--node=n2=", "--node=n9="] {
      expect run_command("releases {option}") == bad_input(no_release)
    }
  })
}

test "of mistakes in several options, the same one is reported wherever it's given" with scenarios {
  // Each outranks all those after it.
  mistakes = [
    ("--node=n2=", no_release),
    ("--offline=@5", no_node),
    ("--rollback=@5", no_release),
    ("--retire=@5", no_node),
    ("--bad=n2=@4", no_release),
    ("--from=8", "8 isn't in the release list"),
    ("--to=9", "9 isn't in the release list"),
    ("--node=n3", "--node takes NODE=RELEASE, and not n3"),
    ("--offline=n1@x", not_a_tick),
    ("--rollback=7", "7 isn't in the release list"),
    ("--retire=n3", "--retire takes NODE@TICK, and not n3"),
    ("--bad=6@1", "6 isn't in the release list"),
  ]

  with_tool(() => {
    for rank, (_, message) in mistakes {
      given = mistakes[rank..].map(((option, _)) => option)
      expect run_command("releases {given.join(" ")}") == bad_input(message)
      expect run_command("releases {given.reversed().join(" ")}") == bad_input(message)
    }
  })
}

test "of several mistakes in one value, each option has one that it reports first" with scenarios {
  with_tool(() => {
    (option, message) = each(
      ("--node n9=9", "n9 isn't one of the nodes, which are n1 to n3"),
      ("--offline n9@x-y", not_a_tick),
      ("--offline n9@9-5", "the outage n9@9-5 has to end after it starts"),
      ("--rollback 9@x", not_a_tick),
      ("--retire n9@x", "n9 isn't one of the nodes, which are n1 to n3"),
      ("--bad n9=9@0", "a trial's first tick is 1, so n9=9@0 can't happen"),
      ("--bad n9=9@1", "n9 isn't one of the nodes, which are n1 to n3"),
    )

    expect run_command("releases {option}") == bad_input(message)
  })
}
