import random
import ./helpers { Drawn, SmallFormat, all_routes, overlapping_history }

fn route_text(format: Format, list: Str) -> Text {
  history = releases.parse(list.replace(";", "\n")) catch _ { panic("the list is valid") }
  last = history.size - 1
  stops = plan(format, history[..last], history[last]) else return "no route"
  stops.map(stop => "{stop.release.name}:{stop.format}").join(" ")
}

test route_text {
  // A release that isn't needed is skipped.
  1, "a reads 1 writes 1; b reads 1 2 writes 2"       => "b:2"

  // Ties go to the later release, and then to the older format.
  1, "a reads 1 2 writes 2; b reads 1 2 writes 2; c reads 2 writes 2" => "b:2 c:2"
  1, "a reads 1 2 3 writes 3 2; b reads 2 3 writes 3" => "a:2 b:3"

  // The first stop that differs decides, even if the other route has a later release after it.
  1, "a reads 1 2 3 writes 2 3; b reads 2 4 writes 4; c reads 3 4 writes 4; d reads 4 writes 4" => "a:2 b:4 d:4"

  // The latest release that reads the data, b, is a dead end.
  1, "a reads 1 3 writes 3; b reads 1 2 writes 2; c reads 3 writes 3" => "a:3 c:3"

  // Formats only go up, and so do releases.
  2, "a reads 1 2 writes 1"                           => "a:2"
  2, "a reads 1 2 writes 1; b reads 1 writes 1"       => "no route"
  1, "a reads 2 3 writes 3; b reads 1 2 writes 2; c reads 3 writes 3" => "no route"
}

// Tries every choice of releases and formats, and returns the fewest stops that work.
fn fewest_stops(format: Format, between: [Release], target: Release) -> Int? {
  if target.reads.has(format) { return 1 }
  var counts = List<Int>()
  for at, release in between {
    for written in release.writes {
      if not release.reads.has(format) or written < format { continue }
      if fewest_stops(written, between[at + 1..], target) is some(rest) { counts.push(1 + rest) }
    }
  }

  counts.min()
}

type Few = List<Drawn> where 1 <= it.size <= 7

test "a route can be followed, and no shorter one can" (drawn: Few, first: SmallFormat) {
  history = helpers.history_of(drawn)
  between = history[..history.size - 1]
  target = history[history.size - 1]
  found = plan(first, between, target)
  expect found?.size == fewest_stops(first, between, target)

  stops = found else return
  var format: Format = first, position = -1
  for stop in stops {
    expect stop.release.position > position and stop.release.reads.has(format)
    expect stop.format == format or (stop.format > format and stop.release.writes.has(stop.format))
    format = stop.format
    position = stop.release.position
  }

  expect position == target.position and target.writes.all(written => written <= format)
}

test "of the shortest routes, the later release wins at each stop, and then the older format" (
  seed: u64,
) {
  var rng = random.new(seed), ties = 0
  while ties < 10 {
    history = overlapping_history(edit rng)
    routes = all_routes(0, history[..8], history[8])
    best = routes.min_by(stops => {
      (stops.size, stops.map(stop => (-stop.release.position, stop.format)))
    })

    expect plan(0, history[..8], history[8]) == best
    if routes.count(stops => stops.size == best?.size) > 1 { ties += 1 }
  }
}
