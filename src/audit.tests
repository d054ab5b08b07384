import ./helpers { DrawnCable, cable, chain, drawn_wiring, end, ring, settled_network }

test "whatever the old switches settle on passes" (drawn: List<DrawnCable>) {
  expect first_fault(settled_network(drawn_wiring(drawn))) is none
}

test "a spare link that forwards is a loop" {
  var network = settled_network(ring(4))
  network.switches[2].ports[1].state = :forwarding
  expect first_fault(network) == :has_loop(end(3, 2), end(4, 1))
}

test "a parallel cable that forwards is a loop, and so is one from a switch to itself" {
  var wiring = chain(2)
  far = end(each(1, 2), 9)
  wiring.cables.push(cable(end(1, 8), far))
  var network = settled_network(wiring)
  for edit switch in network.switches {
    for edit port in switch.ports { port.state = :forwarding }
  }

  expect first_fault(network) == :has_loop(end(1, 8), far)
}

test "a needed link that doesn't forward at either end is a split" {
  var network = settled_network(chain(3))
  (switch_at, port_at) = each((1, 1), (2, 0))
  network.switches[switch_at].ports[port_at].state = :learning
  expect first_fault(network) == :is_split(end(2, 2), end(3, 1))
}

test "a root has to be the lowest of its own part" {
  var wiring = chain(3)
  _ = wiring.cables.remove(0)
  var network = settled_network(wiring)
  expect first_fault(network) is none
  chosen = each(1, 3)
  network.switches[2].root = chosen
  expect first_fault(network) == :wrong_root(3, chosen, 2)
}

test "a loop doesn't hide a split elsewhere" {
  var wiring = ring(3)
  wiring.switches.push(4)
  wiring.cables.push(cable(end(3, 3), end(4, 1)))
  var network = settled_network(wiring)
  network.switches[2].ports[0].state = :forwarding
  looped = Fault.has_loop(end(2, 2), end(3, 1))
  expect faults(network) == Faults { looped }

  network.switches[3].ports[0].state = :listening
  expect faults(network) == Faults { looped, split: :is_split(end(3, 3), end(4, 1)) }
  expect first_fault(network) == looped
}
