// Reads the release list and the options, runs the simulation, and prints its log.
import cli
import io
import system
import ./events { Entry }
import ./options { BadInput, Options }
import ./releases { Release }
import ./route
import ./simulation { Ending, Scenario, Simulation }

fn read_releases(file: cli.FileOrDash) -> List<Release> {
  bytes = io.reader_or_stdin(file.path()).read_all() catch e { fail BadInput { message: "{e}" } }
  text = bytes.utf8() else fail BadInput { message: "the release list isn't UTF-8" }
  releases.parse(text) catch e { fail BadInput { message: e.message() } }
}

fn report(exit_code: u8, message: Str) -> u8 {
  io.report(exit_code, "upgrader: {system.unquoted_line(message)}")
}

fn print_nodes(world: Simulation) {
  for id, node in world.cluster.disks() {
    is_retired = world.cluster.ledger.is_retired(id)
    Console.print(
      if is_retired { events.describe_retired(id) } else { events.describe_node(id, node) }
    )
  }
}

fn exit_code(ending: Ending) -> u8 {
  match ending {
    :finished => 0
    :finished_after_refusal(requests) =>
      report(3, requests.map(request => "a {request.name} was refused").join(", and "))
    :gave_up => report(4, "the cluster gave up on the upgrade, since no route is left")
    :stalled(awaited, restarted) => {
      names = events.node_names(awaited)
      var message = "the simulation stopped while the cluster was still waiting for {names}"
      if not restarted.is_empty() {
        message.add(", and power cuts keep restarting the trial on {events.node_names(restarted)}")
      }

      report(1, message)
    }
  }
}

fn print_entry(entry: Entry, is_summary: Bool) {
  if not is_summary { return Console.print(entry.text()) }
  step = entry.event.text()
  if step.starts_with("==") { Console.print(step) }
}

fn run(scenario: Scenario, is_summary: Bool) -> u8 {
  var world = Simulation(scenario) catch e { return report(1, e.message()) }
  Console.print("route: {route.text(world.stops)}")
  if not is_summary {
    print_nodes(world)
    Console.print("\n{events.heading}")
  }

  loop {
    for entry in world.tick() { print_entry(entry, is_summary) }
    ending = world.ending() else continue
    if not is_summary {
      Console.print("")
      print_nodes(world)
    }

    return exit_code(ending)
  }
}

fn main() -> u8 {
  given = cli.read<Options>("upgrader") catch e { return cli.report(e) }
  scenario = given.scenario(read_releases(given.file)) catch e { return report(2, e.message) }
  run(scenario, given.summary)
}
