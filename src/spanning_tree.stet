// Proofs that the election's rules, which each switch follows alone, add up to a spanning tree in
// any network that's at rest. Nothing here runs. Switches are named by their positions.
import ./network { Network, Place }
import ./rest { is_at_rest }
import ./shape { has_port, port_at }
import ./walks {
  Walk, are_linked, is_sound_tree, is_lowest_in_reach, forwards, is_forwarding_walk, is_one_way,
  is_walk,
}

// What the rules mean for one uncut cable.
pub proof fn across_a_cable(network: Network, place: Place) {
  require is_at_rest(network), has_port(network, place), port_at(network, place).view.is_up

  spec port = port_at(network, place)
  claim has_port(network, port.far)
  spec far = port_at(network, port.far)
  spec switch = network.switches[place.switch_at]
  spec neighbor = network.switches[port.far.switch_at]
  claim far.far == place
  claim switch.root == neighbor.root
  claim if port.role == :root { forwards(network, place) and neighbor.cost < switch.cost }
  claim if far.role == :root { neighbor.cost > switch.cost }
  claim if forwards(network, place) { (port.role == :root) != (far.role == :root) }
}

// **Switches that can reach each other have the same root, and none of them is lower than it.**
pub proof fn the_root_is_lowest(network: Network, from: Size, walk: [Place], to: Size) {
  require is_at_rest(network), is_walk(network, from, walk, to)

  claim from < network.switches.size and to < network.switches.size
  claim network.switches[from].root == network.switches[to].root
  claim network.switches[from].root <= network.switches[to].id

  if walk.first() is some(first) {
    // Both ends of each cable have the same root.
    across_a_cable(network, first)
    the_root_is_lowest(network, port_at(network, first).far.switch_at, walk[1..], to)
  }
}

// Returns the walk that follows root ports for as long as they lower the cost.
spec fn way_up(network: Network, from: Size) -> [Place] {
  require is_at_rest(network), from < network.switches.size
  decreases network.switches[from].cost

  switch = network.switches[from]
  at = switch.ports.find_where(port => port.role == :root) else return []
  next = switch.ports[at].far.switch_at
  if network.switches[next].cost >= switch.cost { return [] }
  [Place { switch_at: from, port_at: at }] + way_up(network, next)
}

spec fn position_of_root(network: Network, of: Size) -> Int {
  require of < network.switches.size

  network.switches.find_where(switch => switch.id == network.switches[of].root) else -1
}

// **Forwarding links lead from every switch to its root,** which is therefore one that it can
// reach.
pub proof fn the_root_is_reached(network: Network, from: Size) {
  require is_at_rest(network), from < network.switches.size
  decreases network.switches[from].cost

  claim is_forwarding_walk(network, from, way_up(network, from), position_of_root(network, from))

  switch = network.switches[from]
  if switch.ports.find_where(port => port.role == :root) is some(at) {
    across_a_cable(network, Place { switch_at: from, port_at: at })
    the_root_is_reached(network, switch.ports[at].far.switch_at)
  }
}

// **Forwarding links join any two switches that uncut cables join,** as both ways up end together.
pub proof fn all_are_joined(network: Network, from: Size, walk: [Place], to: Size) {
  require is_at_rest(network), is_walk(network, from, walk, to)

  claim from < network.switches.size and to < network.switches.size
  claim is_forwarding_walk(network, from, way_up(network, from), position_of_root(network, from))
  claim is_forwarding_walk(network, to, way_up(network, to), position_of_root(network, from))

  the_root_is_lowest(network, from, walk, to)
  the_root_is_reached(network, from)
  the_root_is_reached(network, to)  // It has the same root.
}

// Once a walk has gone away from the root it can't turn toward it, since the only way there is the
// root port that it came in by. So if it starts away, its cost only rises, and if it ends toward
// the root, its cost has only fallen.
proof fn up_then_down(network: Network, from: Size, walk: [Place], to: Size) {
  require is_at_rest(network), is_forwarding_walk(network, from, walk, to)
  require is_one_way(network, walk), walk.size > 0

  claim from < network.switches.size and to < network.switches.size

  spec last = port_at(network, walk[walk.size - 1])
  spec rise = network.switches[to].cost - network.switches[from].cost
  claim last.far.switch_at == to and last.view.is_up
  claim if port_at(network, walk[0]).role != :root { rise > 0 and last.role != :root }
  claim if last.role == :root { rise < 0 }

  across_a_cable(network, walk[0])
  if walk.size > 1 {
    up_then_down(network, port_at(network, walk[0]).far.switch_at, walk[1..], to)
  }
}

// **Forwarding links have no loop:** a walk along them never ends where it began. It would have to
// leave by that switch's root port, and come back by the same one.
pub proof fn there_is_no_loop(network: Network, from: Size, walk: [Place], to: Size) {
  require is_at_rest(network), is_forwarding_walk(network, from, walk, to)
  require is_one_way(network, walk), walk.size > 0

  claim from != to

  up_then_down(network, from, walk, to)
  across_a_cable(network, walk[walk.size - 1])  // The last link has just one root port.
}

proof fn cabled_switches_are_linked(network: Network, from: Size, walk: [Place], to: Size) {
  require is_at_rest(network), shape.is_well_formed(network), is_walk(network, from, walk, to)

  claim are_linked(network, from, to)

  all_are_joined(network, from, walk, to)
  root = position_of_root(network, from)
  walks.up_and_down_again(network, from, way_up(network, from), root, way_up(network, to), to)
}

proof fn the_root_is_lowest_in_reach(network: Network, from: Size) {
  require is_at_rest(network), from < network.switches.size

  claim is_lowest_in_reach(network, from, network.switches[from].root)

  the_root_is_reached(network, from)
  walks.cabled_by(network, from, way_up(network, from), position_of_root(network, from))
  prove every to, switch in network.switches {
    every walk: Walk {
      if is_walk(network, from, walk.places, to) { network.switches[from].root <= switch.id }
    }
  } by {
    the_root_is_lowest(network, from, walk.places, to)
  }
}

// **All three together,** in the terms that audit.stet checks.
pub proof fn a_network_at_rest_is_a_sound_tree(network: Network) {
  require is_at_rest(network), shape.is_well_formed(network)

  claim is_sound_tree(network)

  count = network.switches.size
  prove every from in 0..count {
    every walk: Walk {
      if is_forwarding_walk(network, from, walk.places, from) and is_one_way(network, walk.places) {
        walk.places.size == 0
      }
    }
  } by {
    if walk.places.size > 0 { there_is_no_loop(network, from, walk.places, from) }
  }

  prove every from in 0..count {
    every to in 0..count {
      every walk: Walk {
        if is_walk(network, from, walk.places, to) { are_linked(network, from, to) }
      }
    }
  } by {
    cabled_switches_are_linked(network, from, walk.places, to)
  }

  prove every from, switch in network.switches {
    is_lowest_in_reach(network, from, switch.root)
  } by {
    the_root_is_lowest_in_reach(network, from)
  }
}
