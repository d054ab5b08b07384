// Where a network should settle, worked out from a map of the whole of it, with no messages and no
// clock. It shares nothing with either election.
import ./network { Cable, End, Network, Wiring }

// Returns each switch's root, and the cost of its cheapest path there.
fn distances(switches: [Int], cables: [Cable]) -> Map<Int, (Int, Int)> {
  var best = Map.of(switches, id => (id, (id, 0)))
  for _ in switches {
    for cable in cables {
      for (near, far) in [(cable.a, cable.b), (cable.b, cable.a)] {
        (root, cost) = best[far.switch_id]
        best[near.switch_id] = min(best[near.switch_id], (root, cost + cable.cost))
      }
    }
  }

  best
}

// Returns a line for each switch and each port, in order. `cut` has positions of cables.
pub fn expected(wiring: Wiring, cut: Set<Int>) -> List<Text> {
  var live = List<Cable>(), ends = List<(End, End, Int, Bool)>()
  for at, cable in wiring.cables {
    if not cut.has(at) { live.push(cable) }
    ends.push((cable.a, cable.b, cable.cost, cut.has(at)))
    ends.push((cable.b, cable.a, cable.cost, cut.has(at)))
  }

  best = distances(wiring.switches.map(id => Int(id)), live)
  var lines = List<Text>()
  for id in wiring.switches.sorted() {
    (root, distance) = best[id]
    lines.push("{id} has root {root} at {distance}")
    own = ends.filter(((near, _, _, _)) => near.switch_id == id).sorted_by(end => end.0.port)
    uplink = own
      .filter(((_, far, cost, is_cut)) => not is_cut and best[far.switch_id].1 + cost == distance)
      .map(((_, far, _, _)) => (far.switch_id, far.port))
      .min()

    for (near, far, _, is_cut) in own {
      outcome = if is_cut {
        "down blocking"
      } else if uplink == (far.switch_id, far.port) {
        "root forwarding"
      } else if (distance, id, near.port) < (best[far.switch_id].1, far.switch_id, far.port) {
        "designated forwarding"
      } else {
        "blocked blocking"
      }

      lines.push("{id}:{near.port} {outcome}")
    }
  }

  lines
}

// Returns the same lines for a real network.
pub fn observed(network: Network) -> List<Text> {
  var lines = List<Text>()
  for switch in network.switches {
    lines.push("{switch.id} has root {switch.root} at {switch.cost}")
    for port in switch.ports {
      lines.push("{switch.id}:{port.view.number} {port.role.name} {port.state.name}")
    }
  }

  lines
}
