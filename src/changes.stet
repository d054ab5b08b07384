// What has changed between two moments of one network.
import ./election { PathCost, Role, SwitchId }
import ./network { Network, Place, State }
import ./shape { has_port }

// Each case has the new value.
pub type Change =
  | belief(switch_at: Size, root: SwitchId, cost: PathCost)
  | role(Place, Role)
  | state(Place, State)

// Says whether the network has the value that this change gives.
pub spec fn shows(network: Network, change: Change) -> Bool {
  match change {
    :belief(at, root, cost) =>
      network.switches.get(at) is some(switch) and switch.root == root and switch.cost == cost
    :role(place, role) => has_port(network, place) and shape.port_at(network, place).role == role
    :state(place, state) =>
      has_port(network, place) and shape.port_at(network, place).state == state
  }
}

// Says whether two changes set the same thing, so that the later one undoes the earlier.
pub spec fn overwrites(a: Change, b: Change) -> Bool {
  match (a, b) {
    (:belief(ours, _, _), :belief(theirs, _, _)) => ours == theirs
    (:role(ours, _), :role(theirs, _)) | (:state(ours, _), :state(theirs, _)) => ours == theirs
    else => false
  }
}

pub fn have_the_same_places(a: Network, b: Network) -> Bool {
  a.switches.size == b.switches.size
    and every at, switch in a.switches { switch.ports.size == b.switches[at].ports.size }
}

// Returns what the network has for the thing that `value` sets.
pub spec fn in_place_of(network: Network, value: Change) -> Change {
  match value {
    :belief(at, _, _) if at < network.switches.size =>
      :belief(at, network.switches[at].root, network.switches[at].cost)
    :role(place, _) if has_port(network, place) => :role(place, shape.port_at(network, place).role)
    :state(place, _) if has_port(network, place) =>
      :state(place, shape.port_at(network, place).state)
    else => value
  }
}

pub spec fn is_new(before: Network, after: Network, change: Change) -> Bool {
  shows(after, change) and not shows(before, change)
}

// A switch's belief comes before its ports.
spec fn position(change: Change) -> (Int, Int) {
  match change {
    :belief(at, _, _) => (at, -1)
    :role(place, _) | :state(place, _) => (place.switch_at, place.port_at)
  }
}

// Returns the changes by switch, and then by port.
pub fn between(before: Network, after: Network) -> List<Change> {
  require have_the_same_places(before, after)

  // It lists all that's new, and nothing else.
  claim every change: Change { result.has(change) == is_new(before, after, change) }

  var found = List<Change>()
  for switch_at, switch in after.switches {
    was = before.switches[switch_at]
    if (switch.root, switch.cost) != (was.root, was.cost) {
      found.push(:belief(switch_at, switch.root, switch.cost))
    }

    for port_at, port in switch.ports {
      invariant every change: Change {
        found.has(change)
          == (is_new(before, after, change) and position(change) < (switch_at, port_at))
      }

      place = Place { switch_at, port_at }
      if port.role != was.ports[port_at].role { found.push(:role(place, port.role)) }
      if port.state != was.ports[port_at].state { found.push(:state(place, port.state)) }
    }
  }

  found
}

pub fn apply(edit network: Network, change: Change) {
  match change {
    :belief(at, root, cost) => {
      network.switches[at].root = root
      network.switches[at].cost = cost
    }
    :role(place, role) => network.switches[place.switch_at].ports[place.port_at].role = role
    :state(place, state) => network.switches[place.switch_at].ports[place.port_at].state = state
  }
}

// Returns the ports that held a hello and now hold none.
pub fn emptied_ports(before: Network, after: Network) -> List<Place> {
  after.places().filter(place => {
    before.port(place).view.heard is not none and after.port(place).view.heard is none
  })
}
