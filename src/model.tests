// Where a network should settle, worked out from a map of the whole of it, with no messages and no
// clock. It shares nothing with either election. There's also a plain model of frames and
// addresses.
import ./election { SwitchId }
import ./network { Address, Cable, Delivery, End, Network, Switch, Wiring }

// Returns each switch's root, and the cost of its cheapest path there.
fn distances(switches: [Int], cables: [Cable]) -> Map<Int, (Int, Int)> {
  var best = Map.of(switches, id => (id, (id, 0)))
  for _ in switches {
    for cable in cables {
      for (near, far) in [(cable.a, cable.b), (cable.b, cable.a)] {
        (root, cost) = best[far.switch_id]
        best[near.switch_id] = min(best[near.switch_id], (root, cost + cable.cost))
      }
    }
  }

  best
}

// Returns a line for each switch and each port, in order. `cut` has positions of cables.
pub fn expected(wiring: Wiring, cut: Set<Int>) -> List<Text> {
  var live = List<Cable>(), ends = List<(End, End, Int, Bool)>()
  for at, cable in wiring.cables {
    if not cut.has(at) { live.push(cable) }
    ends.push((cable.a, cable.b, cable.cost, cut.has(at)))
    ends.push((cable.b, cable.a, cable.cost, cut.has(at)))
  }

  best = distances(wiring.switches.map(id => Int(id)), live)
  var lines = List<Text>()
  for id in wiring.switches.sorted() {
    (root, distance) = best[id]
    lines.push("{id} has root {root} at {distance}")
    own = ends.filter(((near, _, _, _)) => near.switch_id == id).sorted_by(end => end.0.port)
    uplink = own
      .filter(((_, far, cost, is_cut)) => not is_cut and best[far.switch_id].1 + cost == distance)
      .map(((_, far, _, _)) => (far.switch_id, far.port))
      .min()

    for (near, far, _, is_cut) in own {
      outcome = if is_cut {
        "down blocking"
      } else if uplink == (far.switch_id, far.port) {
        "root forwarding"
      } else if (distance, id, near.port) < (best[far.switch_id].1, far.switch_id, far.port) {
        "designated forwarding"
      } else {
        "blocked blocking"
      }

      lines.push("{id}:{near.port} {outcome}")
    }
  }

  lines
}

// Returns the same lines for a real network.
pub fn observed(network: Network) -> List<Text> {
  var lines = List<Text>()
  for switch in network.switches {
    lines.push("{switch.id} has root {switch.root} at {switch.cost}")
    for port in switch.ports {
      lines.push("{switch.id}:{port.view.number} {port.role.name} {port.state.name}")
    }
  }

  lines
}

fn learn(edit switch: Switch, port_at: Size, computer: SwitchId) {
  address = Address { computer, port: switch.ports[port_at].view.number }
  if switch.addresses.find_where(known => known.computer == computer) is some(at) {
    switch.addresses[at] = address
  } else {
    switch.addresses.push(address)
  }
}

// Sends a frame between the switches at two positions, keeping addresses in plain lists.
pub fn send(edit network: Network, from: Size, to: Size) -> Delivery {
  (sender, receiver) = (network.switches[from].id, network.switches[to].id)
  var delivery = Delivery { has_arrived: false, has_looped: false, cables: 0 }
  var arrivals = Deque<(Size, Size?)>(), seen = Set.of([from])
  arrivals.push_back((from, none))
  while arrivals.pop_front() is some((at, came_by)) {
    if at == to {
      delivery.has_arrived = true
      continue
    }

    switch = network.switches[at]
    known = switch.addresses.first_where(address => address.computer == receiver)?.port
    for port_at, port in switch.ports {
      if port.state != :forwarding or came_by == port_at { continue }
      if known is some(number) and number != port.view.number { continue }
      delivery.cables += 1
      (far, far_state) = (port.far, network.port(port.far).state)
      if far_state == :forwarding and seen.has(far.switch_at) {
        delivery.has_looped = true
      } else if far_state is :learning | :forwarding {
        learn(edit network.switches[far.switch_at], far.port_at, sender)
        if far_state == :learning { continue }
        seen.add(far.switch_at)
        arrivals.push_back((far.switch_at, far.port_at))
      }
    }
  }

  delivery
}

// Returns the addresses that each switch should still have, once a second or a cut has changed the
// ports' states.
pub fn remembered(before: Network, after: Network) -> List<List<Address>> {
  is_new_tree = before.places().any(place => {
    (before.port(place).state == :forwarding) != (after.port(place).state == :forwarding)
  })

  List.filled_by(before.switches.size, at => {
    keeping = after.switches[at].ports.filter(port => port.state is :learning | :forwarding)
    before.switches[at].addresses.filter(address => {
      not is_new_tree and keeping.any(port => port.view.number == address.port)
    })
  })
}
