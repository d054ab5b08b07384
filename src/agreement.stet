// A proof that the rules leave no choice: a network can be at rest in only one way, whichever
// election each switch runs. Nothing here runs.
import ./network { Network, Place, Port }
import ./rest { is_at_rest }
import ./shape { has_port, is_well_formed, port_at }
import ./spanning_tree

spec fn have_the_same_cable(a: Port, b: Port) -> Bool {
  (a.view.number, a.view.cable_cost, a.view.is_up, a.far)
    == (b.view.number, b.view.cable_cost, b.view.is_up, b.far)
}

// They have the same switches and cables, and the same ones are cut.
pub spec fn are_wired_alike(a: Network, b: Network) -> Bool {
  a.switches.size == b.switches.size and every switch_at, ours in a.switches {
    theirs = b.switches[switch_at]
    ours.id == theirs.id
      and ours.ports.size == theirs.ports.size
      and every at, port in ours.ports { have_the_same_cable(port, theirs.ports[at]) }
  }
}

proof fn no_neighbor_offers_less(network: Network, place: Place) {
  require is_at_rest(network), has_port(network, place), port_at(network, place).view.is_up

  spec port = port_at(network, place)
  claim has_port(network, port.far)
  spec switch = network.switches[place.switch_at]
  spec neighbor = network.switches[port.far.switch_at]
  claim switch.root == neighbor.root and switch.cost <= neighbor.cost + port.view.cable_cost
  claim if port.role == :root { switch.cost == neighbor.cost + port.view.cable_cost }
}

// By induction on the way up in `a`, which `b` could have taken too.
proof fn neither_is_nearer(a: Network, b: Network, at: Size) {
  require is_at_rest(a), is_at_rest(b), are_wired_alike(a, b), at < a.switches.size
  decreases a.switches[at].cost

  claim (b.switches[at].root, b.switches[at].cost) <= (a.switches[at].root, a.switches[at].cost)

  if a.switches[at].ports.find_where(port => port.role == :root) is some(port_at) {
    uplink = Place { switch_at: at, port_at }
    no_neighbor_offers_less(a, uplink)  // In `a`, that offer is the switch's cost.
    no_neighbor_offers_less(b, uplink)
    neither_is_nearer(a, b, a.switches[at].ports[port_at].far.switch_at)
  }
}

spec fn are_as_near(a: Network, b: Network) -> Bool {
  are_wired_alike(a, b) and every at, ours in a.switches {
    (ours.root, ours.cost) == (b.switches[at].root, b.switches[at].cost)
  }
}

// Of a cable's two ends, the one with the better hello is designated, and the other hears it.
proof fn the_same_is_heard(a: Network, b: Network, place: Place) {
  require is_at_rest(a), is_at_rest(b), are_as_near(a, b), has_port(a, place)

  claim has_port(b, place) and port_at(a, place).view == port_at(b, place).view

  if port_at(a, place).view.is_up {
    spanning_tree.across_a_cable(a, place)
    spanning_tree.across_a_cable(b, place)
  }
}

// **Two networks that are wired alike, and at rest, have the same roots, costs, roles and states,**
// and so the same forwarding links. That includes every tie.
pub proof fn they_rest_alike(a: Network, b: Network, switch_at: Size) {
  require is_at_rest(a), is_at_rest(b), is_well_formed(a), are_wired_alike(a, b)
  require switch_at < a.switches.size

  spec ours = a.switches[switch_at]
  spec theirs = b.switches[switch_at]
  claim (ours.root, ours.cost) == (theirs.root, theirs.cost)
  claim every at, port in ours.ports {
    port.role == theirs.ports[at].role and port.state == theirs.ports[at].state
  }

  prove are_wired_alike(b, a)
  prove every at, switch in a.switches {
    (switch.root, switch.cost) == (b.switches[at].root, b.switches[at].cost)
  } by {
    neither_is_nearer(a, b, at)
    neither_is_nearer(b, a, at)
  }

  prove every at, port in ours.ports { port.view == theirs.ports[at].view } by {
    the_same_is_heard(a, b, Place { switch_at, port_at: at })
  }
}
