// Finds where two plays of one scenario part ways, and where one breaks a rule.
import ./audit { Fault }
import ./network { Network, Place, Port }
import ./trial { Outcome }

pub data Difference { step_at: Size, place: Place }

fn acts_alike(a: Port, b: Port) -> Bool { a.role == b.role and a.state == b.state }

// The networks have to be wired alike.
fn first_differing_port(a: Network, b: Network) -> Place? {
  for switch_at, switch in a.switches {
    for port_at, port in switch.ports {
      if not acts_alike(port, b.switches[switch_at].ports[port_at]) {
        return Place { switch_at, port_at }
      }
    }
  }

  none
}

pub fn first_difference(olds: [Outcome], others: [Outcome]) -> Difference? {
  for step_at, outcome in olds {
    if first_differing_port(outcome.network, others[step_at].network) is some(place) {
      return Difference { step_at, place }
    }
  }

  none
}

pub type Breach = never_settled(step_at: Size) | unsound(step_at: Size, Fault)

pub Breach is Shown {
  fn text(self) -> Text {
    match self {
      :never_settled(at) => "step {at + 1} never settles"
      :unsound(at, fault) => "after step {at + 1}, {fault}"
    }
  }
}

pub fn first_breach(outcomes: [Outcome]) -> Breach? {
  for at, outcome in outcomes {
    if outcome.seconds is none { return :never_settled(at) }
    if audit.first_fault(outcome.network) is some(fault) { return :unsound(at, fault) }
  }

  none
}
