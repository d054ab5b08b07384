// The real C code's frames, and the addresses that switches learn from them.
import random
import ./drawn_events { DrawnEvent }
import ./helpers { cable, chain, end, mesh, ring }
import ./mistakes
import ./model
import ./network { Delivery, Timers }
import ./simulator { Simulator }
import ./simulator_helpers { cut_off, settle, settle_and_check, settled, undergo, wait }

fn arrived_over(cables: Size) -> Delivery {
  Delivery { has_arrived: true, has_looped: false, cables }
}

fn Simulator.knows_addresses(self) -> Bool {
  @snapshot().switches.any(switch => not switch.addresses.is_empty())
}

test "a first frame is flooded, and the reply goes straight back" {
  var simulator = settled(ring(4))
  expect simulator.send(4, 2) == arrived_over(3)  // One copy is dropped at the blocked port.
  expect simulator.send(2, 4) == arrived_over(2)
  expect simulator.send(4, 2) == arrived_over(2)
  expect simulator.snapshot().switches[0].addresses.map(address => (address.computer, address.port))
    == [(4, 1), (2, 2)]
}

test "frames are lost after a cut, and then go the new way and not the learned one" {
  var simulator = settled(ring(4))
  _ = simulator.send(4, 2)
  simulator.set_cable(end(1, 2), false)
  _ = wait(edit simulator, 10)
  expect not simulator.send(2, 4).has_arrived

  _ = settle(edit simulator)
  expect simulator.snapshot().switches.all(switch => switch.addresses.is_empty())
  expect simulator.send(2, 4) == arrived_over(2)
}

test "a learning port notes an address, but passes nothing on" {
  var simulator = settled(ring(4))
  simulator.set_cable(end(1, 2), false)
  _ = wait(edit simulator, 20)
  expect not simulator.send(4, 2).has_arrived
  expect simulator.snapshot().switches[2].addresses.map(address => address.computer) == [4]
}

test "addresses last while the tree does, and a restart clears them" {
  var simulator = settled(ring(4))
  _ = simulator.send(4, 2)
  _ = settle(edit simulator)
  expect simulator.snapshot().switches[0].addresses.size == 1
  simulator.restart(1)
  expect simulator.snapshot().switches[0].addresses.is_empty()
}

test "addresses are forgotten when a port stops forwarding, and again when one starts" {
  var simulator = settled(chain(3))
  _ = simulator.send(1, 2)
  simulator.set_cable(end(2, 2), false)
  expect not simulator.knows_addresses()

  simulator.set_cable(end(2, 2), true)
  _ = simulator.send(1, 2)
  _ = wait(edit simulator, 30)
  expect simulator.knows_addresses()
  _ = wait(edit simulator, 1)
  expect not simulator.knows_addresses()
}

test "addresses are forgotten when any switch restarts, even one with no cables" {
  var wiring = chain(2)
  wiring.switches.push(9)
  var simulator = settled(wiring)
  _ = simulator.send(1, 2)
  expect simulator.knows_addresses()
  simulator.restart(9)
  expect not simulator.knows_addresses()
}

test "a port that's blocked while it's learning takes just its own addresses with it" {
  var wiring = ring(3)
  wiring.switches.append([0, 4, 5])
  for id in [0, 4] { wiring.cables.push(cable(end(id, 1), end(1, id + 3))) }
  wiring.cables.push(cable(end(5, 1), end(3, 3)))
  var simulator = settled(wiring)
  simulator.set_cable(end(0, 1), false)
  _ = wait(edit simulator, 20)
  for (from, to) in [(1, 0), (4, 0), (5, 3)] { _ = simulator.send(from, to) }
  expect simulator.snapshot().switches[3].addresses.map(address => (address.computer, address.port))
    == [(1, 1), (4, 1), (5, 3)]

  _ = settle(edit simulator)
  expect simulator.snapshot().switches.map(switch => switch.addresses.map(one => one.computer))
    == [[], [4], [1, 4], [5], [1], [1, 4]]
}

test "a frame is flooded only as far as a switch that has learned its address" {
  var wiring = chain(4)
  wiring.switches.push(5)
  wiring.cables.push(cable(end(2, 3), end(5, 1)))
  var simulator = settled(wiring)
  expect simulator.send(4, 1) == arrived_over(4)
  expect simulator.send(1, 4) == arrived_over(3)
}

test "where no port is blocked, a frame reaches a switch twice, and still comes to an end" {
  var simulator = Simulator.power_on(ring(4), Timers {})
  for id in 1..=4 { simulator.replace_election(id) }
  _ = simulator.run_until(:settled, 100, (id, ports) => mistakes.elect(:never_block, id, ports))
  expect simulator.send(1, 3) == Delivery { has_arrived: true, has_looped: true, cables: 4 }
}

// A root with one cable is lost without any other link changing, and its rumor wakes spare ports.
test "whichever second frames are sent in, a settled network's addresses all lead the right way" (
  seed: u32,
  next_event: DrawnEvent?,
  tuned: Timers,
) {
  set_time_limit(120s)
  timers = each(Timers {}, tuned)
  var rng = random.new(seed)
  var wiring = mesh(edit rng, 5, reach: 3, costs: [1, 2, 19])
  root = wiring.switches.sorted()[0]
  uplink = wiring.cables.first_where(one => (one.a.switch_id == root) != (one.b.switch_id == root))
    else panic("a mesh is connected")

  wiring.cables =
    [uplink] + wiring.cables.filter(one => one.a.switch_id != root and one.b.switch_id != root)

  for second in 0..60 {
    var simulator = settled(wiring, timers), cut = Set<Int>()
    cut_off(edit simulator, root, wiring, edit cut)
    match next_event {
      some(event) => undergo(edit simulator, event, wiring, edit cut)
      none => settle_and_check(edit simulator, wiring, cut)
    }

    _ = wait(edit simulator, second)
    for from in wiring.switches { _ = simulator.send(from, root) }
    settle_and_check(edit simulator, wiring, cut)
  }
}

type BusyMeshSize = Int where 2 <= it <= 24

// Cables come and go, so that ports are also blocked or cut while they're learning.
test "switches learn, find and forget addresses as plain lists do, in the same order" (
  seed: u32,
  count: BusyMeshSize,
) {
  set_time_limit(120s)
  var rng = random.new(seed)
  wiring = mesh(edit rng, count, reach: 4, costs: [1, 2, 19])
  var simulator = settled(wiring, Timers { forward_delay: 4 }), network = simulator.snapshot()
  for _ in 0..40 {
    for _ in 0..rng.below(count) {
      (from, to) = (rng.below(count), rng.below(count))
      expect simulator.send(network.switches[from].id, network.switches[to].id)
        == model.send(edit network, from, to)
    }

    expect simulator.snapshot() == network
    if rng.chance(0.7) {
      _ = wait(edit simulator, 1)
    } else {
      // It's usually a cable that isn't in the tree, since those change without clearing
      // everything.
      spare = network.cables().filter(place => not network.forwards(place) or rng.chance(0.2))
      place = rng.choice(spare) else continue
      simulator.set_cable(network.end(place), not network.port(place).view.is_up)
    }

    after = simulator.snapshot()
    expect after.switches.map(switch => switch.addresses) == model.remembered(network, after)
    network = after
  }
}
