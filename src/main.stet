// Reads the release list and the options, runs the simulation, and prints its log.
import cli
import io
import system
import ./events
import ./ledger { Ledger }
import ./options { BadInput, Options }
import ./releases { Release }
import ./simulation { Scenario, Simulation }

fn read_releases(file: cli.FileOrDash) -> List<Release> {
  bytes = io.reader_or_stdin(file.path()).read_all() catch e { fail BadInput { message: "{e}" } }
  text = bytes.utf8() else fail BadInput { message: "the release list isn't UTF-8" }
  releases.parse(text) catch e { fail BadInput { message: e.message() } }
}

fn report(exit_code: u8, message: Str) -> u8 {
  io.report(exit_code, "upgrader: {system.unquoted_line(message)}")
}

fn stall_message(ledger: Ledger) -> Text {
  var awaited = List<Text>()
  for id, member in ledger.members {
    if not member.is_idle() { awaited.push(events.node_name(id)) }
  }

  "the simulation stopped while the cluster was still waiting for {awaited.join(" ")}"
}

fn run(scenario: Scenario) -> u8 {
  var world = Simulation(scenario) catch e { return report(1, e.message()) }
  Console.print("route: {world.stops.map(stop => stop.release.name).join(" -> ")}")
  for id, node in world.cluster.disks() { Console.print(events.describe_node(id, node)) }

  Console.print("\n{events.heading}")
  while world.ending() is none {
    for entry in world.tick() { Console.print(entry.text()) }
  }

  Console.print("")
  for id, node in world.cluster.disks() { Console.print(events.describe_node(id, node)) }
  if world.ending() is :stalled { return report(1, stall_message(world.cluster.ledger)) }
  0
}

fn main() -> u8 {
  given = cli.read<Options>("upgrader") catch e { return cli.report(e) }
  scenario = given.scenario(read_releases(given.file)) catch e { return report(2, e.message) }
  run(scenario)
}
