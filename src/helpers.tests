// Ways to write down networks in tests.
import random
import ./election { CableCost, PortNumber, SwitchId, max_cable_cost }
import ./network { Cable, End, Network, Timers, Wiring }
import ./simulator { Simulator }

pub fn end(switch_id: SwitchId, port: PortNumber) -> End { End { switch_id, port } }
pub fn cable(a: End, b: End, cost: CableCost = 1) -> Cable { Cable { a, b, cost } }

// Switches 1 to `count`. Each one's port 2 goes to the next one's port 1.
pub fn chain(count: Size) -> Wiring {
  Wiring {
    switches: List.filled_by(count, at => at + 1),
    cables: List.filled_by(count - 1, at => cable(end(at + 1, 2), end(at + 2, 1))),
  }
}

pub fn ring(count: Size) -> Wiring {
  var wiring = chain(count)
  wiring.cables.push(cable(end(count, 2), end(1, 1)))
  wiring
}

// Generated networks have few switches and costs, so that parallel cables and ties are common.
pub type SmallId = Int where 1 <= it <= 7
pub type Small = Int where 1 <= it <= 3
pub data DrawnCable { from: SmallId, to: SmallId, from_rank: Small, to_rank: Small, cost: Small }

// The ranks shuffle the ports' numbers, and the positions keep them apart.
pub fn drawn_wiring(drawn: [DrawnCable]) -> Wiring {
  var cables = List<Cable>()
  for at, one in drawn {
    from = end(one.from, one.from_rank * 1_000_000 + 2 * at)
    to = end(one.to, one.to_rank * 1_000_000 + 2 * at + 1)
    cables.push(cable(from, to, one.cost))
  }

  Wiring { switches: [4, 1, 7, 2, 6, 3, 5], cables }
}

// Paths over these tie, or differ by 1, on each side of 2^31 and 2^32.
pub const dear_costs: List<CableCost> = [
  1,
  2,
  (1 << 31) - 1,
  1 << 31,
  max_cable_cost - 1,
  max_cable_cost,
]

// Returns different numbers from the whole range of identifiers and ports, both of its ends
// included, in any order.
fn wide_numbers(edit rng: random.Rng, count: Size) -> List<SwitchId> {
  var numbers = Set<SwitchId>()
  numbers.extend([0, Int.max_value()])
  while numbers.size < count { numbers.add(rng.below(Int.max_value())) }
  rng.sample(numbers.keys(), count)
}

// A connected network. Each switch has a cable to one of the `reach` switches before it, and as
// many more cables again go at most that far. So a short reach makes a long, thin mesh.
pub fn mesh(edit rng: random.Rng, count: Size, reach: Size, costs: [CableCost]) -> Wiring {
  switches = wide_numbers(edit rng, count)
  ports = wide_numbers(edit rng, 4 * count)
  var cables = List<Cable>()
  for at in 1..2 * count {
    near = if at < count { at } else { rng.below(count) }
    far = max(near - 1 - rng.below(reach), 0)
    cost = costs[rng.below(costs.size)]
    cables.push(
      cable(end(switches[near], ports[2 * at]), end(switches[far], ports[2 * at + 1]), cost)
    )
  }

  Wiring { switches, cables }
}

// Returns the lines of a scenario that has this wiring.
pub fn scenario_text(wiring: Wiring) -> Text {
  cables = wiring.cables.map(one => "cable {one.a} {one.b} cost {one.cost}\n")
  "switch {wiring.switches.map(id => "{id}").join(" ")}\n{cables.join("")}"
}

// Returns the network as its old switches leave it.
pub fn settled_network(wiring: Wiring) -> Network {
  var simulator = Simulator.power_on(wiring, Timers {})
  expect simulator.run_until(:settled, simulator.settling_limit(), election.elect) is not none
  simulator.snapshot()
}

// Returns the ports that don't forward, as in "3:1 4:2".
pub fn idle_ports(network: Network) -> Text {
  var names = List<Text>()
  for switch in network.switches {
    for port in switch.ports {
      if port.state != :forwarding { names.push("{switch.id}:{port.view.number}") }
    }
  }

  names.join(" ")
}
