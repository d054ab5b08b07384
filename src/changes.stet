// What has changed between two moments of one network.
import ./election { PathCost, Role, SwitchId }
import ./network { Network, Place, State }

// Each case has the new value.
pub type Change =
  | belief(switch_at: Size, root: SwitchId, cost: PathCost)
  | role(Place, Role)
  | state(Place, State)

// Returns the changes by switch, and then by port.
pub fn between(before: Network, after: Network) -> List<Change> {
  var found = List<Change>()
  for switch_at, switch in after.switches {
    was = before.switches[switch_at]
    if (switch.root, switch.cost) != (was.root, was.cost) {
      found.push(:belief(switch_at, switch.root, switch.cost))
    }

    for port_at, port in switch.ports {
      place = Place { switch_at, port_at }
      if port.role != was.ports[port_at].role { found.push(:role(place, port.role)) }
      if port.state != was.ports[port_at].state { found.push(:state(place, port.state)) }
    }
  }

  found
}

pub fn apply(edit network: Network, change: Change) {
  match change {
    :belief(at, root, cost) => {
      network.switches[at].root = root
      network.switches[at].cost = cost
    }
    :role(place, role) => network.switches[place.switch_at].ports[place.port_at].role = role
    :state(place, state) => network.switches[place.switch_at].ports[place.port_at].state = state
  }
}

// Returns the ports that held a hello and now hold none.
pub fn emptied_ports(before: Network, after: Network) -> List<Place> {
  after.places().filter(place => {
    before.port(place).view.heard is not none and after.port(place).view.heard is none
  })
}
