// Chooses the releases that an upgrade stops at.
import ./releases { Format, Release }

// Every node changes to the release, and then any shard in another format is converted.
pub data Stop { release: Release, format: Format }

// Finds the fewest stops that take data in the given format to the target, by way of the releases
// in `between`. Of equally short routes, it takes the one with the later release at each stop, and
// then the older format, which keeps rollback open for longer.
pub fn plan(format: Format, between: [Release], target: Release) -> List<Stop>? {
  // For data in each format, this is the best route through the releases that have been tried.
  var onward = Map<Format, List<Stop>>()
  for readable in target.reads {
    onward[readable] = [Stop { release: target, format: max(readable, target.newest_format()) }]
  }

  for _, release in reverse between {
    for written in release.writes.sorted() {
      rest = onward.get(written) else continue
      route = [Stop { release: copy release, format: written }] + rest
      for readable in release.reads {
        is_beaten = onward.get(readable) is some(known) and known.size <= route.size
        if readable < written and not is_beaten { onward[readable] = route }
      }
    }
  }

  onward.swap_remove(format)
}
