// Ways to write down networks in tests.
import ./election { CableCost, PortNumber, SwitchId }
import ./network { Cable, End, Network, Wiring }
import ./simulator { Simulator }

pub fn end(switch_id: SwitchId, port: PortNumber) -> End { End { switch_id, port } }
pub fn cable(a: End, b: End, cost: CableCost = 1) -> Cable { Cable { a, b, cost } }

// Switches 1 to `count`. Each one's port 2 goes to the next one's port 1.
pub fn chain(count: Size) -> Wiring {
  Wiring {
    switches: List.filled_by(count, at => at + 1),
    cables: List.filled_by(count - 1, at => cable(end(at + 1, 2), end(at + 2, 1))),
  }
}

pub fn ring(count: Size) -> Wiring {
  var wiring = chain(count)
  wiring.cables.push(cable(end(count, 2), end(1, 1)))
  wiring
}

// Generated networks have few switches and costs, so that parallel cables and ties are common.
pub type SmallId = Int where 1 <= it <= 7
pub type Small = Int where 1 <= it <= 3
pub data DrawnCable { from: SmallId, to: SmallId, from_rank: Small, to_rank: Small, cost: Small }

// The ranks shuffle the ports' numbers, and the positions keep them apart.
pub fn drawn_wiring(drawn: [DrawnCable]) -> Wiring {
  var cables = List<Cable>()
  for at, one in drawn {
    from = end(one.from, one.from_rank * 1_000_000 + 2 * at)
    to = end(one.to, one.to_rank * 1_000_000 + 2 * at + 1)
    cables.push(cable(from, to, one.cost))
  }

  Wiring { switches: [4, 1, 7, 2, 6, 3, 5], cables }
}

// Returns the network as its old switches leave it.
pub fn settled_network(wiring: Wiring) -> Network {
  var simulator = Simulator.power_on(wiring)
  expect simulator.run(simulator.settling_limit(), election.elect) is not none
  simulator.snapshot()
}

// Returns the ports that don't forward, as in "3:1 4:2".
pub fn idle_ports(network: Network) -> Text {
  var names = List<Text>()
  for switch in network.switches {
    for port in switch.ports {
      if port.state != :forwarding { names.push("{switch.id}:{port.view.number}") }
    }
  }

  names.join(" ")
}
