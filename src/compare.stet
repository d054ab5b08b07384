// Finds where two plays of one scenario part ways, and where one breaks a rule.
import ./audit { Fault }
import ./network { Network, Place, Port }
import ./rest { Lapse }
import ./trial { Outcome }
import ./walks

pub data Difference { step_at: Size, place: Place }

fn acts_alike(a: Port, b: Port) -> Bool { a.role == b.role and a.state == b.state }

// Says whether `b` has a port at this place of `a`, with the same role and state.
spec fn agree_at(a: Network, b: Network, switch_at: Int, port_at: Int) -> Bool {
  ours = a.switches.get(switch_at)?.ports.get(port_at) else return false
  theirs = b.switches.get(switch_at)?.ports.get(port_at) else return false
  (ours.role, ours.state) == (theirs.role, theirs.state)
}

spec fn agree(a: Network, b: Network) -> Bool {
  every switch_at, switch in a.switches {
    every port_at in 0..switch.ports.size { agree_at(a, b, switch_at, port_at) }
  }
}

spec fn first_differ_at(a: Network, b: Network, place: Place) -> Bool {
  place.switch_at < a.switches.size
    and place.port_at < a.switches[place.switch_at].ports.size
    and not agree_at(a, b, place.switch_at, place.port_at)
    and every switch_at, switch in a.switches {
      every port_at in 0..switch.ports.size {
        if (switch_at, port_at) < (place.switch_at, place.port_at) {
          agree_at(a, b, switch_at, port_at)
        }
      }
    }
}

// The networks have to be wired alike.
pub fn first_differing_port(a: Network, b: Network) -> Place? {
  claim if result is some(place) { first_differ_at(a, b, place) } else { agree(a, b) }

  for switch_at, switch in a.switches {
    for port_at, port in switch.ports {
      if not acts_alike(port, b.switches[switch_at].ports[port_at]) {
        return Place { switch_at, port_at }
      }
    }
  }

  none
}

pub spec fn agree_throughout(olds: [Outcome], others: [Outcome]) -> Bool {
  olds.size == others.size
    and every at, outcome in olds { agree(outcome.network, others[at].network) }
}

pub fn first_difference(olds: [Outcome], others: [Outcome]) -> Difference? {
  require olds.size == others.size

  claim (result is none) == agree_throughout(olds, others)

  // No difference is missed, and the one that's found is real and is the first.
  claim every at in 0..(result?.step_at else olds.size) {
    at < olds.size and agree(olds[at].network, others[at].network)
  }

  claim if result is some(found) {
    found.step_at < olds.size
      and first_differ_at(olds[found.step_at].network, others[found.step_at].network, found.place)
  }

  for step_at, outcome in olds {
    if first_differing_port(outcome.network, others[step_at].network) is some(place) {
      return Difference { step_at, place }
    }
  }

  none
}

pub type Breach =
  | never_settled(step_at: Size)
  | unsound(step_at: Size, Fault)
  | lapsed(step_at: Size, Lapse)

pub Breach is Shown {
  fn text(self) -> Text {
    match self {
      :never_settled(at) => "step {at + 1} never settles"
      :unsound(at, fault) => "after step {at + 1}, {fault}"
      :lapsed(at, lapse) => "after step {at + 1}, {lapse}"
    }
  }
}

// The step came to an end on a sound tree, and unless a mistake was asked for, at rest.
pub spec fn keeps_the_rules(outcome: Outcome, has_mistake: Bool) -> Bool {
  outcome.seconds is not none
    and walks.is_sound_tree(outcome.network)
    and (has_mistake or rest.is_at_rest(outcome.network))
}

// Switches that make a mistake on purpose break the election's rules, so with `has_mistake` a sound
// tree is enough.
pub fn first_breach(outcomes: [Outcome], has_mistake: Bool = false) -> Breach? {
  claim (result is none) == every outcome in outcomes { keeps_the_rules(outcome, has_mistake) }

  for at, outcome in outcomes {
    if outcome.seconds is none { return :never_settled(at) }
    if audit.first_fault(outcome.network) is some(fault) { return :unsound(at, fault) }
    if has_mistake { continue }
    if rest.first_lapse(outcome.network) is some(lapse) { return :lapsed(at, lapse) }
  }

  none
}
