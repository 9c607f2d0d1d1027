// Decides how and when each simulated trial ends.
import ./events { Tick }

// With no soak, there are no trials.
pub data Trials { soak: Tick = 0 }

// Whether a node passes, once it has run its release for this many ticks in a row. It's none while
// the trial goes on.
pub fn Trials.result(self, uptime: Tick) -> Bool? {
  if uptime >= @soak { true } else { none }
}
