// These tests call the real C code, in its sandbox.
import random
import ./drawn_events { DrawnEvent }
import ./election
import ./helpers {
  DrawnCable, SmallId, cable, chain, dear_costs, drawn_wiring, end, idle_ports, mesh, ring,
}
import ./mistakes { Mistake }
import ./model
import ./network { State }
import ./rest
import ./simulator_helpers { cut_off, settle, settle_and_check, settled, undergo, wait }
import ./trial

test "a ring blocks the port that's furthest from the root" {
  network = settled(ring(4)).snapshot()
  expect idle_ports(network) == "3:2"
  expect network.switches.map(switch => (switch.root, switch.cost))
    == [(1, 0), (1, 1), (1, 2), (1, 1)]
}

test "a port listens for 15 seconds and learns for 15 before it forwards" {
  var simulator = Simulator.power_on(chain(2), Timers {})
  for (seconds, state) in [(1, "listening"), (14, "listening"), (1, "learning"), (14, "learning")] {
    expect wait(edit simulator, seconds) is none
    expect simulator.snapshot().switches[1].ports[0].state.name == state
  }

  expect settle(edit simulator) == 1 and idle_ports(simulator.snapshot()) == ""
  expect settle(edit simulator) == 0
}

test "the clock can stop at just the seconds in which more than ages and timers change" {
  var simulator = Simulator.power_on(chain(2), Timers {})
  simulator.replace_election(each(1, 2))
  limits: List<Size> = [0, 99, 99, 13, 1, 99, 99, Size.largest()]

  // It stops after seconds 1, 2, 16, 22 and 31.
  expect limits.map(limit => simulator.run_until_stir(limit, election.elect))
    == [none, 1, 1, none, 1, 6, 9, none]
}

test "switches and ports are sorted, whatever order they're given in" {
  cables = [cable(end(9, 7), end(4, 2)), cable(end(9, 3), end(4, 5))]
  network = settled(Wiring { switches: [9, 4], cables }).snapshot()
  expect network.switches.map(switch => switch.id) == [4, 9]
  expect network.switches[1].ports.map(port => (port.view.number, port.far.port_at))
    == [(3, 1), (7, 0)]
  expect idle_ports(network) == "9:3"
}

test "the root is heard all round a ring that's longer than the usual age limit" {
  network = settled(ring(each(20, 21, 41, 42, 100))).snapshot()
  expect network.switches.all(switch => switch.root == 1)
  expect idle_ports(network).words().count() == 1
}

test "a chain hears its root and blocks a spare cable at its end, even if it's longer than max_age" {
  (count, timers) = each(
    (each(19, 20, 21, 50, 1000), Timers {}),
    (each(6, 7, 8, 20, 50), Timers { max_age: 6, forward_delay: each(4, 30) }),
  )

  var wiring = chain(count)
  wiring.cables.push(cable(end(count, 8), end(count, 9)))
  network = settled(wiring, timers).snapshot()
  expect network.switches.all(switch => switch.root == 1) and idle_ports(network) == "{count}:9"
}

test "impossible wiring is refused" {
  wiring = each(
    Wiring { switches: [1, 1], cables: [] },
    Wiring { switches: [1], cables: [cable(end(1, 1), end(2, 1))] },
    Wiring { switches: [1], cables: [cable(end(1, 1), end(1, 1))] },
  )

  expect Simulator.power_on(wiring, Timers {}) fails glue.LibraryError { .. }
}

test "a cut wakes the spare link, and a repair blocks it again" {
  var simulator = settled(ring(4))
  simulator.set_cable(end(1, 2), false)
  _ = settle(edit simulator)
  expect idle_ports(simulator.snapshot()) == "1:2 2:1"

  simulator.set_cable(end(2, 1), true)
  _ = settle(edit simulator)
  expect idle_ports(simulator.snapshot()) == "3:2"
}

test "repairing a whole cable changes nothing, and nor does cutting a cut one" {
  var simulator = settled(ring(4))
  simulator.set_cable(end(1, 2), true)
  expect settle(edit simulator) == 0

  simulator.set_cable(end(1, 2), false)
  _ = settle(edit simulator)
  simulator.set_cable(end(2, 1), false)
  expect settle(edit simulator) == 0
}

// In a ring of even size, the bad news would reach the far side both ways at once, and end there.
test "a ring that loses its root believes in it until the hellos are too old" {
  var wiring = ring(3)
  wiring.switches.push(0)
  wiring.cables.push(cable(end(0, 1), end(1, 3)))
  var simulator = settled(wiring)
  simulator.set_cable(end(0, 1), false)

  _ = wait(edit simulator, 10)
  expect simulator.snapshot().switches[1..].any(switch => switch.root == 0)
  _ = wait(edit simulator, 10)
  expect simulator.snapshot().switches[1..].all(switch => switch.root != 0)
  _ = settle(edit simulator)
  expect simulator.snapshot().switches.map(switch => switch.root) == [0, 1, 1, 1]
}

fn Simulator.heard_at(self, switch_at: Size, port_at: Size) -> election.Hello? {
  @snapshot().switches[switch_at].ports[port_at].view.heard
}

// Switch 2 sends just one hello to switch 1, in the first second, and then makes that its root
// port.
test "a hello that's no longer sent lasts for max_age, or as many seconds as there are switches" {
  (count, timers, limit) = each(
    (2, Timers {}, 20),
    (20, Timers {}, 20),
    (21, Timers {}, 21),
    (50, Timers {}, 50),
    (2, Timers { max_age: 6 }, 6),
    (6, Timers { max_age: 6 }, 6),
    (7, Timers { max_age: 6 }, 7),
    (21, Timers { max_age: 40 }, 40),
    (41, Timers { max_age: 40 }, 41),
  )

  var simulator = Simulator.power_on(chain(count), timers)
  if each(false, true) { simulator.replace_election(1) }

  // The first round begins with power on, and the second with a restart.
  for _ in 0..2 {
    _ = wait(edit simulator, 1)
    for _ in 0..limit {
      _ = wait(edit simulator, 1)
      expect simulator.heard_at(0, 0)
        == election.Hello { root: 2, cost: 0, sender: 2, sender_port: 1 }
    }

    _ = wait(edit simulator, 1)
    expect simulator.heard_at(0, 0) is none
    for id in 1..=count { simulator.restart(id) }
  }
}

// Switch 3 passes on the root's first hello in the next second, and then blocks that port.
test "a hello's age counts from when its root sent it" {
  var simulator = Simulator.power_on(ring(3), Timers {})
  _ = wait(edit simulator, 21)
  expect simulator.heard_at(1, 1) == election.Hello { root: 1, cost: 1, sender: 3, sender_port: 1 }
  _ = wait(edit simulator, 1)
  expect simulator.heard_at(1, 1) is none
}

test "a network hasn't settled while a hello is still aging, though every port forwards" {
  var simulator = Simulator.power_on(chain(50), Timers {})
  expect wait(edit simulator, 40) is none and idle_ports(simulator.snapshot()) == ""
  expect settle(edit simulator) == 12
}

test "a restart stops a switch's links for a while, and leaves a cut cable cut" {
  var simulator = settled(chain(4))
  simulator.set_cable(end(3, 2), false)
  simulator.restart(3)
  expect idle_ports(simulator.snapshot()) == "2:2 3:1 3:2 4:1"
  expect settle(edit simulator) == 31 and idle_ports(simulator.snapshot()) == "3:2 4:1"
}

// The network is left to settle after each step. The first one's events begin at power on.
type DrawnSteps = List<List<DrawnEvent>> where it.size >= 1

// Puts an old and a mixed network through the same steps, and returns each state that they settle
// in.
fn settle_in_step(
  wiring: Wiring,
  replaced: [SwitchId],
  steps: DrawnSteps,
  timers: Timers = Timers {},
) -> List<Network> {
  var rests = List<Network>(), cut = Set<Int>()
  var old_network = Simulator.power_on(wiring, timers), mixed = Simulator.power_on(wiring, timers)
  for id in replaced { mixed.replace_election(id) }
  for events in steps {
    for event in events {
      undergo(edit old_network, event, wiring, edit cut)
      undergo(edit mixed, event, wiring, edit cut)
      expect mixed.snapshot() == old_network.snapshot()
    }

    settle_and_check(edit old_network, wiring, cut)
    settle_and_check(edit mixed, wiring, cut)
    network = mixed.snapshot()
    expect network == old_network.snapshot()
    rests.push(network)
  }

  rests
}

test "old and mixed networks keep in step and settle as the model does, whatever happens" (
  drawn: List<DrawnCable>,
  replaced: List<SmallId>,
  steps: DrawnSteps,
  tuned: Timers,
) {
  set_time_limit(120s)
  timers = each(Timers {}, tuned)
  rests = settle_in_step(drawn_wiring(drawn), replaced.map(id => id), steps, timers)
  claim every network in rests { rest.is_settled(network) }
}

test "so they do with the dearest cables, and any identifiers and port numbers" (
  seed: u32,
  steps: DrawnSteps,
) {
  set_time_limit(120s)
  var rng = random.new(seed)
  wiring = mesh(edit rng, 8, reach: 4, costs: dear_costs)
  rests = settle_in_step(wiring, wiring.switches.filter(_ => rng.chance(0.5)), steps)
  claim every network in rests { rest.is_settled(network) }
}

test "old and new switches take the cheaper path, whichever bit of its cost makes it so" {
  (direct, first, second) = (each(dear_costs), each(dear_costs), each(dear_costs))
  cables = [
    cable(end(1, 1), end(3, 1), direct),
    cable(end(1, 2), end(2, 1), first),
    cable(end(2, 2), end(3, 2), second),
  ]

  _ = settle_in_step(Wiring { switches: [1, 2, 3], cables }, [1, 2, 3], steps: [[]])
}

// Adds each port's state to its history, and looks back from any that has just started forwarding.
fn note_states(edit histories: List<List<State>>, network: Network, delay: Size) {
  waited =
    [State.blocking] + List.filled(delay, State.listening) + List.filled(delay, State.learning)
  for at, place in network.places() {
    state = network.port(place).state
    if state == :forwarding and histories[at].last() != :forwarding {
      expect histories[at].last_items(waited.size) == waited
    }

    histories[at].push(state)
  }
}

// Notes the states of each second, until the network has settled or the time is up.
fn wait_and_note_states(
  edit simulator: Simulator,
  edit histories: List<List<State>>,
  seconds: Size,
  mistake: Mistake?,
  delay: Size,
) {
  for _ in 0..seconds {
    if simulator.run(1, (id, ports) => mistakes.elect(mistake, id, ports)) is not none { break }
    note_states(edit histories, simulator.snapshot(), delay)
  }
}

type FewCables = List<DrawnCable> where it.size <= 12
type FewEvents = List<DrawnEvent> where it.size <= 12
type FewSteps = List<FewEvents> where 1 <= it.size <= 13

test "whatever happens, a port only forwards after a whole delay of listening and one of learning" (
  drawn: FewCables,
  replaced: List<SmallId>,
  mistake: Mistake?,
  steps: FewSteps,
  timers: Timers,
) {
  (wiring, delay) = (drawn_wiring(drawn), timers.forward_delay)
  var simulator = Simulator.power_on(wiring, timers)
  for id in replaced { simulator.replace_election(id) }
  limit = simulator.settling_limit()
  var histories = List.filled(2 * drawn.size, List.filled(1, State.blocking))
  for events in steps {
    for event in events.filter_map(event => event.on(wiring)) {
      if event is :wait(seconds) {
        wait_and_note_states(edit simulator, edit histories, seconds, mistake, delay)
        continue
      }

      // Any other event takes no time, but a port that it blocks has to start again.
      _ = trial.play_event(edit simulator, event, election.elect)
      network = simulator.snapshot()
      for at, place in network.places() {
        if network.port(place).state == :blocking { histories[at] = [State.blocking] }
      }
    }

    wait_and_note_states(edit simulator, edit histories, limit, mistake, delay)
  }
}

// The settling limit is twice what a working protocol needs, so this allows only half of it.
fn expect_to_settle(edit simulator: Simulator, wiring: Wiring, cut: Set<Int>) {
  expect wait(edit simulator, simulator.settling_limit() / 2 + 1) is not none
  expect model.observed(simulator.snapshot()) == model.expected(wiring, cut)
}

// The age limit grows with the switches, and a lost root's rumor has many loops to go round.
fn lose_roots(
  seed: u32,
  count: Size,
  reach: Size,
  costs: [election.CableCost],
  timers: Timers = Timers {},
) {
  var rng = random.new(seed), cut = Set<Int>()
  wiring = mesh(edit rng, count, reach, costs)
  heirs = wiring.switches.sorted()
  var simulator = Simulator.power_on(wiring, timers)
  for id in heirs.filter(_ => rng.chance(0.5)) { simulator.replace_election(id) }
  expect_to_settle(edit simulator, wiring, cut)

  cut_off(edit simulator, heirs[0], wiring, edit cut)
  expect_to_settle(edit simulator, wiring, cut)

  // Each of these is lost while the rumor of the one before may still be going round.
  for id in heirs[1..4] {
    _ = wait(edit simulator, rng.below(count))
    simulator.restart(heirs[rng.below(count)])
    cut_off(edit simulator, id, wiring, edit cut)
  }

  expect_to_settle(edit simulator, wiring, cut)

  for at in cut { simulator.set_cable(wiring.cables[at].b, true) }
  expect_to_settle(edit simulator, wiring, Set())
}

type MeshSize = Int where 15 <= it <= 60

test "a mesh that loses one root after another settles as the model does" (
  seed: u32,
  count: MeshSize,
  is_thin: Bool,
  is_dear: Bool,
) {
  lose_roots(seed, count, if is_thin { 2 } else { count }, if is_dear { dear_costs } else { [1] })
}

test "so does one of 200 switches, whether it's a chain of loops or a tangle" {
  set_time_limit(120s)
  lose_roots(1, 200, reach: each(1, 200), costs: [1, 2, 19])
}

// These are on both sides of every `max_age`.
type TunedMeshSize = Int where 4 <= it <= 45

test "so does a mesh with any timers" (
  seed: u32,
  count: TunedMeshSize,
  is_thin: Bool,
  timers: Timers,
) {
  lose_roots(seed, count, if is_thin { 2 } else { count }, [1, 2, 19], timers)
}

test "the settling limit is 6 times the age limit plus 4 times the delay" {
  (count, timers, limit) = each(
    (1, Timers {}, 180),
    (20, Timers {}, 180),
    (21, Timers {}, 186),
    (100, Timers {}, 660),
    (2, Timers { max_age: 6, forward_delay: 4 }, 52),
    (7, Timers { max_age: 6, forward_delay: 4 }, 58),
    (2, Timers { max_age: 6, forward_delay: 30 }, 156),
    (2, Timers { max_age: 40, forward_delay: 4 }, 256),
    (41, Timers { max_age: 40, forward_delay: 30 }, 366),
  )

  expect Simulator.power_on(chain(count), timers).settling_limit() == limit
}

test "only the replaced switches ask, and their answers are obeyed" {
  var simulator = Simulator.power_on(chain(3), Timers {}), askers = Set<Int>()
  simulator.replace_election(2)
  seconds = simulator.run(100, (id, ports) => {
    askers.add(id)
    Decision { root: 77, cost: 5, roles: ports.map(_ => election.Role.blocked) }
  })

  network = simulator.snapshot()
  expect seconds is not none and askers.keys() == [2] and idle_ports(network) == "2:1 2:2"
  expect network.switches.map(switch => (switch.root, switch.cost)) == [(1, 0), (77, 5), (3, 0)]
}

fn arrived_over(cables: Size) -> Delivery {
  Delivery { has_arrived: true, has_looped: false, cables }
}

test "a first frame is flooded, and the reply goes straight back" {
  var simulator = settled(ring(4))
  expect simulator.send(4, 2) == arrived_over(3)  // One copy is dropped at the blocked port.
  expect simulator.send(2, 4) == arrived_over(2)
  expect simulator.send(4, 2) == arrived_over(2)
  expect simulator.snapshot().switches[0].addresses.map(address => (address.computer, address.port))
    == [(4, 1), (2, 2)]
}

test "frames are lost after a cut, and then go the new way and not the learned one" {
  var simulator = settled(ring(4))
  _ = simulator.send(4, 2)
  simulator.set_cable(end(1, 2), false)
  _ = wait(edit simulator, 10)
  expect not simulator.send(2, 4).has_arrived

  _ = settle(edit simulator)
  expect simulator.snapshot().switches.all(switch => switch.addresses.is_empty())
  expect simulator.send(2, 4) == arrived_over(2)
}

test "a learning port notes an address, but passes nothing on" {
  var simulator = settled(ring(4))
  simulator.set_cable(end(1, 2), false)
  _ = wait(edit simulator, 20)
  expect not simulator.send(4, 2).has_arrived
  expect simulator.snapshot().switches[2].addresses.map(address => address.computer) == [4]
}

test "addresses last while the tree does, and a restart clears them" {
  var simulator = settled(ring(4))
  _ = simulator.send(4, 2)
  _ = settle(edit simulator)
  expect simulator.snapshot().switches[0].addresses.size == 1
  simulator.restart(1)
  expect simulator.snapshot().switches[0].addresses.is_empty()
}

fn Simulator.knows_addresses(self) -> Bool {
  @snapshot().switches.any(switch => not switch.addresses.is_empty())
}

test "addresses are forgotten when a port stops forwarding, and again when one starts" {
  var simulator = settled(chain(3))
  _ = simulator.send(1, 2)
  simulator.set_cable(end(2, 2), false)
  expect not simulator.knows_addresses()

  simulator.set_cable(end(2, 2), true)
  _ = simulator.send(1, 2)
  _ = wait(edit simulator, 30)
  expect simulator.knows_addresses()
  _ = wait(edit simulator, 1)
  expect not simulator.knows_addresses()
}

test "and when any switch restarts, even one with no cables" {
  var wiring = chain(2)
  wiring.switches.push(9)
  var simulator = settled(wiring)
  _ = simulator.send(1, 2)
  expect simulator.knows_addresses()
  simulator.restart(9)
  expect not simulator.knows_addresses()
}

test "a port that's blocked while it's learning takes just its own addresses with it" {
  var wiring = ring(3)
  wiring.switches.append([0, 4, 5])
  for id in [0, 4] { wiring.cables.push(cable(end(id, 1), end(1, id + 3))) }
  wiring.cables.push(cable(end(5, 1), end(3, 3)))
  var simulator = settled(wiring)
  simulator.set_cable(end(0, 1), false)
  _ = wait(edit simulator, 20)
  for (from, to) in [(1, 0), (4, 0), (5, 3)] { _ = simulator.send(from, to) }
  expect simulator.snapshot().switches[3].addresses.map(address => (address.computer, address.port))
    == [(1, 1), (4, 1), (5, 3)]

  _ = settle(edit simulator)
  expect simulator.snapshot().switches.map(switch => switch.addresses.map(one => one.computer))
    == [[], [4], [1, 4], [5], [1], [1, 4]]
}

// A root with one cable is lost without any other link changing, and its rumor wakes spare ports.
test "whichever second frames are sent in, a settled network's addresses all lead the right way" (
  seed: u32,
  next_event: DrawnEvent?,
  tuned: Timers,
) {
  set_time_limit(120s)
  timers = each(Timers {}, tuned)
  var rng = random.new(seed)
  var wiring = mesh(edit rng, 5, reach: 3, costs: [1, 2, 19])
  root = wiring.switches.sorted()[0]
  uplink = wiring.cables.first_where(one => (one.a.switch_id == root) != (one.b.switch_id == root))
    else panic("a mesh is connected")

  wiring.cables =
    [uplink] + wiring.cables.filter(one => one.a.switch_id != root and one.b.switch_id != root)

  for second in 0..60 {
    var simulator = settled(wiring, timers), cut = Set<Int>()
    cut_off(edit simulator, root, wiring, edit cut)
    match next_event {
      some(event) => undergo(edit simulator, event, wiring, edit cut)
      none => settle_and_check(edit simulator, wiring, cut)
    }

    _ = wait(edit simulator, second)
    for from in wiring.switches { _ = simulator.send(from, root) }
    settle_and_check(edit simulator, wiring, cut)
  }
}

type BusyMeshSize = Int where 2 <= it <= 24

// Cables come and go, so that ports are also blocked or cut while they're learning.
test "switches learn, find and forget addresses as plain lists do, in the same order" (
  seed: u32,
  count: BusyMeshSize,
) {
  set_time_limit(120s)
  var rng = random.new(seed)
  wiring = mesh(edit rng, count, reach: 4, costs: [1, 2, 19])
  var simulator = settled(wiring, Timers { forward_delay: 4 }), network = simulator.snapshot()
  for _ in 0..40 {
    for _ in 0..rng.below(count) {
      (from, to) = (rng.below(count), rng.below(count))
      expect simulator.send(network.switches[from].id, network.switches[to].id)
        == model.send(edit network, from, to)
    }

    expect simulator.snapshot() == network
    if rng.chance(0.7) {
      _ = wait(edit simulator, 1)
    } else {
      // It's usually a cable that isn't in the tree, since those change without clearing
      // everything.
      spare = network.cables().filter(place => not network.forwards(place) or rng.chance(0.2))
      place = rng.choice(spare) else continue
      simulator.set_cable(network.end(place), not network.port(place).view.is_up)
    }

    after = simulator.snapshot()
    expect after.switches.map(switch => switch.addresses) == model.remembered(network, after)
    network = after
  }
}

test "a frame is flooded only as far as a switch that has learned its address" {
  var wiring = chain(4)
  wiring.switches.push(5)
  wiring.cables.push(cable(end(2, 3), end(5, 1)))
  var simulator = settled(wiring)
  expect simulator.send(4, 1) == arrived_over(4)
  expect simulator.send(1, 4) == arrived_over(3)
}

test "where no port is blocked, a frame reaches a switch twice, and still comes to an end" {
  var simulator = Simulator.power_on(ring(4), Timers {})
  for id in 1..=4 { simulator.replace_election(id) }
  _ = simulator.run(100, (id, ports) => mistakes.elect(:never_block, id, ports))
  expect simulator.send(1, 3) == Delivery { has_arrived: true, has_looped: true, cables: 4 }
}
