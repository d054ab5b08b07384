// Proofs that the election's rules, which each switch follows alone, add up to a spanning tree in
// any network that has settled. Nothing here runs. Switches are named by their positions.
import ./network { Network, Place }
import ./rest { is_settled }
import ./shape { has_port, port_at }

// A walk is the ports that it leaves its switches by. This one keeps to uncut cables.
spec fn is_walk(network: Network, from: Int, walk: [Place], to: Int) -> Bool {
  first = walk.first() else return from == to and 0 <= to < network.switches.size
  has_port(network, first)
    and first.switch_at == from
    and port_at(network, first).view.is_up
    and is_walk(network, port_at(network, first).far.switch_at, walk[1..], to)
}

spec fn forwards(network: Network, place: Place) -> Bool {
  has_port(network, place)
    and has_port(network, port_at(network, place).far)
    and port_at(network, place).state == :forwarding
    and port_at(network, port_at(network, place).far).state == :forwarding
}

spec fn is_forwarding_walk(network: Network, from: Int, walk: [Place], to: Int) -> Bool {
  is_walk(network, from, walk, to) and every place in walk { forwards(network, place) }
}

// What the rules mean for one uncut cable.
proof fn across_a_cable(network: Network, place: Place) {
  require is_settled(network), has_port(network, place), port_at(network, place).view.is_up

  spec port = port_at(network, place)
  claim has_port(network, port.far)
  spec far = port_at(network, port.far)
  spec switch = network.switches[place.switch_at]
  spec neighbor = network.switches[port.far.switch_at]
  claim far.far == place
  claim switch.root == neighbor.root
  claim if port.role == :root { forwards(network, place) and neighbor.cost < switch.cost }
  claim if far.role == :root { neighbor.cost > switch.cost }
  claim if forwards(network, place) { (port.role == :root) != (far.role == :root) }
}

// **Switches that can reach each other have the same root, and none of them is lower than it.**
pub proof fn the_root_is_lowest(network: Network, from: Size, walk: [Place], to: Size) {
  require is_settled(network), is_walk(network, from, walk, to)

  claim from < network.switches.size and to < network.switches.size
  claim network.switches[from].root == network.switches[to].root
  claim network.switches[from].root <= network.switches[to].id

  if walk.first() is some(first) {
    across_a_cable(network, first)
    the_root_is_lowest(network, port_at(network, first).far.switch_at, walk[1..], to)
  }
}

// Returns the walk that follows root ports for as long as they lower the cost.
spec fn way_up(network: Network, from: Size) -> [Place] {
  require is_settled(network), from < network.switches.size
  decreases network.switches[from].cost

  switch = network.switches[from]
  at = switch.ports.find_where(port => port.role == :root) else return []
  next = switch.ports[at].far.switch_at
  if network.switches[next].cost >= switch.cost { return [] }
  [Place { switch_at: from, port_at: at }] + way_up(network, next)
}

spec fn position_of_root(network: Network, of: Size) -> Int {
  require of < network.switches.size

  network.switches.find_where(switch => switch.id == network.switches[of].root) else -1
}

// **Forwarding links lead from every switch to its root,** which is therefore one that it can
// reach.
pub proof fn the_root_is_reached(network: Network, from: Size) {
  require is_settled(network), from < network.switches.size
  decreases network.switches[from].cost

  claim is_forwarding_walk(network, from, way_up(network, from), position_of_root(network, from))

  switch = network.switches[from]
  if switch.ports.find_where(port => port.role == :root) is some(at) {
    across_a_cable(network, Place { switch_at: from, port_at: at })
    the_root_is_reached(network, switch.ports[at].far.switch_at)
  }
}

// **Forwarding links join any two switches that uncut cables join,** as both ways up end together.
pub proof fn all_are_joined(network: Network, from: Size, walk: [Place], to: Size) {
  require is_settled(network), is_walk(network, from, walk, to)

  claim from < network.switches.size and to < network.switches.size
  claim is_forwarding_walk(network, from, way_up(network, from), position_of_root(network, from))
  claim is_forwarding_walk(network, to, way_up(network, to), position_of_root(network, from))

  the_root_is_lowest(network, from, walk, to)
  the_root_is_reached(network, from)
  the_root_is_reached(network, to)
}

// No cable is crossed in both directions. That's true of any walk round a loop, and rules out going
// somewhere and coming back the same way.
spec fn is_one_way(network: Network, walk: [Place]) -> Bool {
  every a in walk {
    has_port(network, a) and every b in walk { b != port_at(network, a).far }
  }
}

// Once a walk has gone away from the root it can't turn toward it, since the only way there is the
// root port that it came in by. So if it starts away, its cost only rises, and if it ends toward
// the root, its cost has only fallen.
proof fn up_then_down(network: Network, from: Size, walk: [Place], to: Size) {
  require is_settled(network), is_forwarding_walk(network, from, walk, to)
  require is_one_way(network, walk), walk.size > 0

  claim from < network.switches.size and to < network.switches.size

  spec last = port_at(network, walk[walk.size - 1])
  spec rise = network.switches[to].cost - network.switches[from].cost
  claim last.far.switch_at == to and last.view.is_up
  claim if port_at(network, walk[0]).role != :root { rise > 0 and last.role != :root }
  claim if last.role == :root { rise < 0 }

  across_a_cable(network, walk[0])
  if walk.size > 1 {
    up_then_down(network, port_at(network, walk[0]).far.switch_at, walk[1..], to)
  }
}

// **Forwarding links have no loop:** a walk along them never ends where it began. It would have to
// leave by that switch's root port, and come back by the same one.
pub proof fn there_is_no_loop(network: Network, from: Size, walk: [Place], to: Size) {
  require is_settled(network), is_forwarding_walk(network, from, walk, to)
  require is_one_way(network, walk), walk.size > 0

  claim from != to

  up_then_down(network, from, walk, to)
  across_a_cable(network, walk[walk.size - 1])
}
