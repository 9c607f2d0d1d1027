// The coordinator, which runs on the first node and leads the cluster along its route.
import ./cluster { Cluster }
import ./events { Journal, Tick }
import ./ledger { Ledger }
import ./retries { Retries }
import ./route { Stop }
import ./schedule { Proposal }

type Phase = starting | rolling | confirming | converting | finishing | finished

// The route and the phase are on disk, beside the ledger.
pub type Coordinator { stops: List<Stop>, at: Size = 0, phase: Phase = :starting, retries: Retries }

pub fn Coordinator.new(stops: [Stop]) -> Coordinator {
  require stops.size > 0

  Coordinator { stops, retries: Retries() }
}

pub fn Coordinator.is_finished(self) -> Bool { @phase is :finished }

pub fn Coordinator.restart(edit self) { @retries = Retries() }

// Gives every order that can be given now.
pub fn Coordinator.step(edit self, edit cluster: Cluster, now: Tick, edit journal: Journal) {
  @retries.chase(edit cluster, now, edit journal)
  while @advance(cluster.ledger, edit journal) {}
  while @propose(cluster.ledger) is some(proposal) {
    // The ledger turns an order down while its member is busy, and then it's proposed again later.
    if not cluster.issue(proposal.to, proposal.action) { return }
    @retries.note_sent(proposal.to, now)
  }
}

// Moves to the next phase, if the ledger shows that this one is complete.
fn Coordinator.advance(edit self, ledger: Ledger, edit journal: Journal) -> Bool {
  stop = @stops[@at]
  match @phase {
    :starting => {
      journal.add(:heading_for(stop))
      @phase = :rolling
    }
    :rolling if schedule.all_run(ledger, stop.release) => @phase = if schedule.all_converted(
      ledger, stop.format,
    ) {
      :converting
    } else {
      :confirming
    }
    :confirming if ledger.is_confirmed(stop.format) => {
      journal.add(:all_confirmed(stop.format))
      @phase = :converting
    }
    :converting if schedule.all_converted(ledger, stop.format) => if @at + 1 < @stops.size {
      @at += 1
      @phase = :starting
    } else {
      @phase = :finishing
    }
    :finishing if ledger.members.all(member => member.is_idle()) and @propose(ledger) is none => {
      journal.add(:finished(stop.release))
      @phase = :finished
    }
    else => return false
  }

  true
}

fn Coordinator.propose(self, ledger: Ledger) -> Proposal? {
  stop = @stops[@at]
  schedule.tidy(ledger) else match @phase {
    :rolling => schedule.roll(ledger, stop.release, @retries.silent)
    :confirming | :converting => schedule.convert(ledger, stop.format)
    :starting | :finishing | :finished => none
  }
}
