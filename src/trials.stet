// Decides how and when each simulated trial ends.
import ./events { Tick }
import ./node { NodeId }
import ./releases { Release }

// A trial of the release fails at this tick, on the node or else on any node.
pub data Defect { node: NodeId?, release: Release, at: Tick }

// With no soak, there are no trials.
pub data Trials { soak: Tick = 0, defects: List<Defect> = [] }

// Whether a node passes, once it has run the release for this many ticks in a row. It's none while
// the trial goes on.
pub fn Trials.result(self, id: NodeId, release: Release, uptime: Tick) -> Bool? {
  has_failed = @defects.any(defect => {
    defect.at <= uptime and defect.release == release and (defect.node is none or defect.node == id)
  })

  if has_failed { false } else if uptime >= @soak { true } else { none }
}
