// How a network is wired, and what its switches and ports are doing at one moment.
import ./election { CableCost, Decision, PathCost, PortNumber, PortView, Role, SwitchId }
import ./shape { has_port }

// A port as people name it. 3:1 is port 1 of switch 3.
pub data End { switch_id: SwitchId, port: PortNumber }

pub End is Shown {
  fn text(self) -> Text { "{@switch_id}:{@port}" }
}

pub data Cable { a: End, b: End, cost: CableCost }
pub data Wiring { switches: List<SwitchId>, cables: List<Cable> }

// The seconds for which a hello lasts, unless there are more switches than that.
pub const shortest_age = 6
pub const longest_age = 40
pub type MaxAge = Int where shortest_age <= it <= longest_age

// The seconds for which a port listens, and then again learns.
pub const shortest_delay = 4
pub const longest_delay = 30
pub type ForwardDelay = Int where shortest_delay <= it <= longest_delay

// Every switch of a network has the same timers.
pub data Timers { max_age: MaxAge = 20, forward_delay: ForwardDelay = 15 }

// A port by its positions in a Network's lists.
pub data Place { switch_at: Size, port_at: Size }

pub type State = blocking | listening | learning | forwarding

// `far` is the other end of the port's cable.
pub data Port { view: PortView, far: Place, role: Role, state: State }

// One computer hangs off each switch, and goes by that switch's identifier. The other switches
// learn which port its frames come in by.
pub data Address { computer: SwitchId, port: PortNumber }

// The ports are in order of their numbers, and the switches in order of their identifiers.
pub data Switch {
  id: SwitchId,
  root: SwitchId,
  cost: PathCost,
  ports: List<Port>,
  addresses: List<Address>,
}

// Returns what the switch should decide, given what it has heard.
pub fn Switch.by_the_rules(self) -> Decision { election.elect(@id, @ports.map(port => port.view)) }

pub data Network { switches: List<Switch> }

// What became of a frame. It has looped if some switch got it twice.
pub data Delivery { has_arrived: Bool, has_looped: Bool, cables: Size }

pub fn Network.port(self, place: Place) -> read Port {
  @switches[place.switch_at].ports[place.port_at]
}

pub fn Network.end(self, place: Place) -> End {
  End { switch_id: @switches[place.switch_at].id, port: @port(place).view.number }
}

pub spec fn comes_before(a: Place, b: Place) -> Bool {
  (a.switch_at, a.port_at) < (b.switch_at, b.port_at)
}

pub spec fn are_in_order(places: [Place]) -> Bool {
  every a in 0..places.size {
    every b in 0..a { comes_before(places[b], places[a]) }
  }
}

// Returns every port's place, by switch and then by port.
pub fn Network.places(self) -> List<Place> {
  claim every place: Place { result.has(place) == has_port(self, place) }
  claim are_in_order(result)

  var places = List<Place>()
  for switch_at, switch in @switches {
    for port_at in 0..switch.ports.size {
      invariant every place: Place {
        places.has(place)
          == (has_port(self, place) and (place.switch_at, place.port_at) < (switch_at, port_at))
      }

      places.push(Place { switch_at, port_at })
    }
  }

  places
}

// Returns the lower end of each cable.
pub fn Network.cables(self) -> List<Place> {
  claim every place: Place {
    result.has(place)
      == (has_port(self, place) and comes_before(place, shape.port_at(self, place).far))
  }

  claim are_in_order(result)

  @places().filter(place => {
    far = @port(place).far
    (place.switch_at, place.port_at) < (far.switch_at, far.port_at)
  })
}

// A link carries frames only if both of its ends forward.
pub fn Network.forwards(self, place: Place) -> Bool {
  port = @port(place)
  port.state == :forwarding and @port(port.far).state == :forwarding
}
