// What a sound tree is, in terms of walks along cables. Nothing here runs. Switches are named by
// their positions.
import ./network { Network, Place }
import ./shape { has_port, port_at }

// A walk is the ports that it leaves its switches by. This one keeps to uncut cables.
pub spec fn is_walk(network: Network, from: Int, walk: [Place], to: Int) -> Bool {
  first = walk.first() else return from == to and 0 <= to < network.switches.size
  has_port(network, first)
    and first.switch_at == from
    and port_at(network, first).view.is_up
    and is_walk(network, port_at(network, first).far.switch_at, walk[1..], to)
}

pub spec fn forwards(network: Network, place: Place) -> Bool {
  has_port(network, place)
    and has_port(network, port_at(network, place).far)
    and port_at(network, place).state == :forwarding
    and port_at(network, port_at(network, place).far).state == :forwarding
}

pub spec fn is_forwarding_walk(network: Network, from: Int, walk: [Place], to: Int) -> Bool {
  is_walk(network, from, walk, to) and every place in walk { forwards(network, place) }
}

// No cable is crossed in both directions. That's true of any walk round a loop, and rules out going
// somewhere and coming back the same way.
pub spec fn is_one_way(network: Network, walk: [Place]) -> Bool {
  every a in walk {
    has_port(network, a) and every b in walk { b != port_at(network, a).far }
  }
}

// A claim about `any` or `every` Walk covers those of any length, which one about a list doesn't.
pub spec data Walk { places: List<Place> }

pub spec fn are_cabled(network: Network, from: Int, to: Int) -> Bool {
  any walk: Walk { is_walk(network, from, walk.places, to) }
}

pub spec fn are_linked(network: Network, from: Int, to: Int) -> Bool {
  any walk: Walk { is_forwarding_walk(network, from, walk.places, to) }
}

// **Rule 1.** Forwarding links have no loop.
pub spec fn has_no_loop(network: Network) -> Bool {
  every from in 0..network.switches.size {
    every walk: Walk {
      if is_forwarding_walk(network, from, walk.places, from) and is_one_way(network, walk.places) {
        walk.places.size == 0
      }
    }
  }
}

// **Rule 2.** Forwarding links join every two switches that uncut cables join.
pub spec fn has_no_split(network: Network) -> Bool {
  every from in 0..network.switches.size {
    every to in 0..network.switches.size {
      if are_cabled(network, from, to) { are_linked(network, from, to) }
    }
  }
}

pub spec fn is_lowest_in_reach(network: Network, from: Int, id: Int) -> Bool {
  (any at, switch in network.switches { switch.id == id and are_cabled(network, from, at) })
    and every at, switch in network.switches {
      if are_cabled(network, from, at) { id <= switch.id }
    }
}

// **Rule 3.** Each switch's root is the lowest identifier that uncut cables join it to.
pub spec fn has_lowest_roots(network: Network) -> Bool {
  every at, switch in network.switches { is_lowest_in_reach(network, at, switch.root) }
}

pub spec fn is_sound_tree(network: Network) -> Bool {
  has_no_loop(network) and has_no_split(network) and has_lowest_roots(network)
}

pub proof fn one_then_another(
  network: Network,
  from: Int,
  first: [Place],
  by_way_of: Int,
  second: [Place],
  to: Int,
) {
  require is_walk(network, from, first, by_way_of), is_walk(network, by_way_of, second, to)

  claim is_walk(network, from, first + second, to)

  if first.first() is some(step) {
    one_then_another(
      network,
      port_at(network, step).far.switch_at,
      first[1..],
      by_way_of,
      second,
      to,
    )
  }
}

pub spec fn far_end(network: Network, place: Place) -> Place {
  if has_port(network, place) { port_at(network, place).far } else { place }
}

pub spec fn way_back(network: Network, walk: [Place]) -> [Place] {
  walk.reversed().map(place => far_end(network, place))
}

pub proof fn and_back_again(network: Network, from: Int, walk: [Place], to: Int) {
  require shape.is_well_formed(network), is_walk(network, from, walk, to)

  claim is_walk(network, to, way_back(network, walk), from)
  claim every place in walk {
    has_port(network, place)
      and port_at(network, place).view.is_up
      and far_end(network, far_end(network, place)) == place
  }

  if walk.first() is some(step) {
    far = far_end(network, step)
    and_back_again(network, far.switch_at, walk[1..], to)
    one_then_another(network, to, way_back(network, walk[1..]), far.switch_at, [far], from)
  }
}

pub proof fn cabled_by(network: Network, from: Int, walk: [Place], to: Int) {
  require is_walk(network, from, walk, to)

  claim are_cabled(network, from, to)
  claim 0 <= from < network.switches.size and 0 <= to < network.switches.size
}

pub proof fn linked_by(network: Network, from: Int, walk: [Place], to: Int) {
  require is_forwarding_walk(network, from, walk, to)

  claim are_linked(network, from, to)
}

// Two switches are linked if each has a forwarding walk to a third.
pub proof fn up_and_down_again(
  network: Network,
  from: Int,
  ours: [Place],
  top: Int,
  theirs: [Place],
  to: Int,
) {
  require shape.is_well_formed(network)
  require is_forwarding_walk(network, from, ours, top), is_forwarding_walk(network, to, theirs, top)

  claim are_linked(network, from, to)

  down = way_back(network, theirs)
  and_back_again(network, to, theirs, top)
  one_then_another(network, from, ours, top, down, to)
  prove every place in theirs { forwards(network, far_end(network, place)) }
  linked_by(network, from, ours + down, to)  // This is the walk that links them.
}
