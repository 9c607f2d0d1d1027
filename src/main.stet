// The command line: reads the release list, and prints the route through it.
import cli
import io
import system
import ./releases { Release }
import ./route

// Simulates a cluster that upgrades itself through a list of releases.
data Options {
  file: cli.FileOrDash,  // the release list, or - for standard input
}

Options is cli.Cli { file as "RELEASES" }

// A mistake in the release list or the options.
data BadInput { message: Text }

fn read_releases(file: cli.FileOrDash) -> List<Release> {
  bytes = io.reader_or_stdin(file.path()).read_all() catch e { fail BadInput { message: "{e}" } }
  text = bytes.utf8() else fail BadInput { message: "the release list isn't UTF-8" }
  releases.parse(text) catch e { fail BadInput { message: e.message() } }
}

fn report(exit_code: u8, message: Str) -> u8 {
  io.report(exit_code, "upgrader: {system.unquoted_line(message)}")
}

fn main() -> u8 {
  options = cli.read<Options>("upgrader") catch e { return cli.report(e) }
  history = read_releases(options.file) catch e { return report(2, e.message) }
  first = history[0]
  target = history[history.size - 1]
  stops = route.plan(first.newest_format(), history[1..max(target.position, 1)], target)
    else return report(1, "no route leads from {first.name} to {target.name}")

  for stop in stops { Console.print("{stop.release.name} (format {stop.format})") }
  0
}
