// Chooses the releases that an upgrade stops at.
import ./releases { Format, Release }

// Every node changes to the release, and then any shard in another format is converted.
pub data Stop { release: Release, format: Format }

// The stop's release reads data in the given format, and writes a newer one.
spec fn Stop.converts(self, given: Format) -> Bool {
  @release.reads.has(given) and given < @format and @release.writes.has(@format)
}

// The data ends in the newest format that the target writes, unless it's already in a newer one.
spec fn Stop.finishes(self, given: Format, target: Release) -> Bool {
  @release == target
    and target.reads.has(given)
    and (@format == given or @converts(given))
    and every written in target.writes { written <= @format }
}

// The stops convert the data at some of the releases in `between`, in order, and end at the target.
spec fn is_route(stops: [Stop], given: Format, between: [Release], target: Release) -> Bool {
  first = stops.first() else return false
  if stops.size == 1 { return first.finishes(given, target) }

  next = between.first() else return false
  is_route(stops, given, between[1..], target)
    or (first.release == next
      and first.converts(given)
      and is_route(stops[1..], first.format, between[1..], target))
}

// What that means for the cluster: no stop is given data that it can't read, or asks for a format
// that it can't write, and the last one is the target.
pub proof fn a_route_can_be_followed(
  stops: [Stop],
  given: Format,
  between: [Release],
  target: Release,
) {
  require is_route(stops, given, between, target)
  claim stops.size > 0 and stops[stops.size - 1].release == target
  claim every at, stop in stops {
    arriving = if at == 0 { given } else { stops[at - 1].format }
    stop.release.reads.has(arriving)
      and (stop.format == arriving
        or (stop.format > arriving and stop.release.writes.has(stop.format)))
  }

  if stops.size == 1 { return }
  if is_route(stops, given, between[1..], target) {
    a_route_can_be_followed(stops, given, between[1..], target)
  } else {
    a_route_can_be_followed(stops[1..], stops[0].format, between[1..], target)
  }
}

// Finds the fewest stops that take data in the given format to the target, by way of the releases
// in `between`. Of equally short routes, it takes the one with the later release at each stop, and
// then the older format, which keeps rollback open for longer.
pub fn plan(format: Format, between: [Release], target: Release) -> List<Stop>? {
  claim if result is some(stops) { is_route(stops, format, between, target) }

  // If there's any route at all, then one is found, and it's no longer.
  claim every other: List<Stop> {
    if is_route(other, format, between, target) {
      result is some(stops) and stops.size <= other.size
    }
  }

  // For data in each format, this is the best route through the releases that have been tried.
  var onward = Map<Format, List<Stop>>()
  for at, readable in target.reads {
    invariant every given in target.reads[..at] { onward.has(given) }
    invariant every given, route in onward { route.size == 1 and route[0].finishes(given, target) }

    onward[readable] = [Stop { release: target, format: max(readable, target.newest_format()) }]
  }

  for at, release in reverse between {
    invariant every given, route in onward { is_route(route, given, between[at..], target) }
    invariant every given: Format, other: List<Stop> {
      if is_route(other, given, between[at..], target) { is_within(onward, given, other.size) }
    }

    add_routes_through(release, edit onward)
  }

  onward.swap_remove(format)
}

// Plans from a release and the data's format, by way of the later releases that aren't rejected.
pub fn plan_from(
  start: Stop,
  history: [Release],
  target: Release,
  rejected: [Release],
) -> List<Stop>? {
  if rejected.has(target) { return none }
  between = history.filter(release => {
    start.release.position < release.position < target.position and not rejected.has(release)
  })

  plan(start.format, between, target)
}

pub fn text(stops: [Stop]) -> Text { stops.map(stop => stop.release.name).join(" -> ") }

// The route converts the data at the release, and goes on by one of the routes in `onward`.
spec fn goes_through(
  route: [Stop],
  given: Format,
  release: Release,
  onward: Map<Format, List<Stop>>,
) -> Bool {
  route.size > 0
    and route[0].release == release
    and route[0].converts(given)
    and onward.get(route[0].format) is some(rest)
    and route[1..] == rest
}

// There's a route for the given format that has at most this many stops.
spec fn is_within(onward: Map<Format, List<Stop>>, given: Format, stops: Int) -> Bool {
  onward.get(given) is some(route) and route.size <= stops
}

// No route that `before` had for the written format is missed as a way on from the release.
spec fn has_tried(
  onward: Map<Format, List<Stop>>,
  before: Map<Format, List<Stop>>,
  reads: [Format],
  written: Format,
) -> Bool {
  every given in reads {
    if given < written and before.get(written) is some(rest) {
      is_within(onward, given, 1 + rest.size)
    }
  }
}

// Tries stopping at a release that's older than those which `onward` has so far.
fn add_routes_through(release: Release, edit onward: Map<Format, List<Stop>>) {
  claim every given, route in onward {
    (old onward).get(given) == route or goes_through(route, given, release, old onward)
  }

  claim every given, route in old onward { is_within(onward, given, route.size) }
  claim every written in release.writes { has_tried(onward, old onward, release.reads, written) }

  formats = release.writes.sorted()
  for at, written in formats {
    invariant every later in at..formats.size {
      onward.get(formats[later]) == (old onward).get(formats[later])
    }

    rest = onward.get(written) else continue
    route = [Stop { release: copy release, format: written }] + rest
    for done, readable in release.reads {
      invariant every earlier in 0..at {
        has_tried(onward, old onward, release.reads, formats[earlier])
      }

      invariant has_tried(onward, old onward, release.reads[..done], written)

      is_beaten = onward.get(readable) is some(known) and known.size <= route.size
      if readable < written and not is_beaten { onward[readable] = route }
    }
  }
}
