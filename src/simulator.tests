// These tests call the real C code, in its sandbox.
import ./helpers { cable, chain, end, idle_ports, ring }

fn Simulator.settle(edit self) -> Size {
  @run(@settling_limit()) else panic("the network didn't settle")
}

fn settled(wiring: Wiring) -> Simulator {
  var simulator = Simulator.power_on(wiring)
  _ = simulator.settle()
  simulator
}

test "a ring blocks the port that's furthest from the root" {
  network = settled(ring(4)).snapshot()
  expect idle_ports(network) == "3:2"
  expect network.switches.map(switch => (switch.root, switch.cost))
    == [(1, 0), (1, 1), (1, 2), (1, 1)]
}

test "a port listens for 15 seconds and learns for 15 before it forwards" {
  var simulator = Simulator.power_on(chain(2))
  for (seconds, state) in [(1, "listening"), (14, "listening"), (1, "learning"), (14, "learning")] {
    expect simulator.run(seconds) is none
    expect simulator.snapshot().switches[1].ports[0].state.name == state
  }

  expect simulator.settle() == 1 and idle_ports(simulator.snapshot()) == ""
  expect simulator.settle() == 0
}

test "switches and ports are sorted, whatever order they're given in" {
  cables = [cable(end(9, 7), end(4, 2)), cable(end(9, 3), end(4, 5))]
  network = settled(Wiring { switches: [9, 4], cables }).snapshot()
  expect network.switches.map(switch => switch.id) == [4, 9]
  expect network.switches[1].ports.map(port => (port.view.number, port.far.port_at))
    == [(3, 1), (7, 0)]
  expect idle_ports(network) == "9:3"
}

test "the root is heard all round a ring that's longer than the usual age limit" {
  network = settled(ring(each(20, 21, 41, 42, 100))).snapshot()
  expect network.switches.all(switch => switch.root == 1)
  expect idle_ports(network).words().count() == 1
}

test "a spare cable at the end of a long chain is blocked" {
  count = each(19, 20, 21, 50)
  var wiring = chain(count)
  wiring.cables.push(cable(end(count, 8), end(count, 9)))
  expect idle_ports(settled(wiring).snapshot()) == "{count}:9"
}

test "impossible wiring is refused" {
  wiring = each(
    Wiring { switches: [1, 1], cables: [] },
    Wiring { switches: [1], cables: [cable(end(1, 1), end(2, 1))] },
    Wiring { switches: [1], cables: [cable(end(1, 1), end(1, 1))] },
  )

  expect Simulator.power_on(wiring) fails glue.LibraryError { .. }
}
