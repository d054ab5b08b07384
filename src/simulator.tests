// These tests call the real C code, in its sandbox.
import random
import ./drawn_events { DrawnEvent }
import ./election
import ./helpers {
  DrawnCable, SmallId, cable, chain, dear_costs, drawn_wiring, end, idle_ports, mesh, ring,
}
import ./mistakes { Mistake }
import ./model
import ./network { State }
import ./rest
import ./simulator_helpers { cut_off, settle, settle_and_check, settled, undergo, wait }
import ./trial

test "a ring blocks the port that's furthest from the root" {
  network = settled(ring(4)).snapshot()
  expect idle_ports(network) == "3:2"
  expect network.switches.map(switch => (switch.root, switch.cost))
    == [(1, 0), (1, 1), (1, 2), (1, 1)]
}

test "a port listens for 15 seconds and learns for 15 before it forwards" {
  var simulator = Simulator.power_on(chain(2), Timers {})
  for (seconds, state) in [(1, "listening"), (14, "listening"), (1, "learning"), (14, "learning")] {
    expect wait(edit simulator, seconds) is none
    expect simulator.snapshot().switches[1].ports[0].state.name == state
  }

  expect settle(edit simulator) == 1 and idle_ports(simulator.snapshot()) == ""
  expect settle(edit simulator) == 0
}

test "the clock can stop at just the seconds in which more than ages and timers change" {
  var simulator = Simulator.power_on(chain(2), Timers {})
  simulator.replace_election(each(1, 2))
  limits: List<Size> = [0, 99, 99, 13, 1, 99, 99, Size.largest()]

  // It stops after seconds 1, 2, 16, 22 and 31.
  expect limits.map(limit => simulator.run_until_stir(limit, election.elect))
    == [none, 1, 1, none, 1, 6, 9, none]
}

test "switches and ports are sorted, whatever order they're given in" {
  cables = [cable(end(9, 7), end(4, 2)), cable(end(9, 3), end(4, 5))]
  network = settled(Wiring { switches: [9, 4], cables }).snapshot()
  expect network.switches.map(switch => switch.id) == [4, 9]
  expect network.switches[1].ports.map(port => (port.view.number, port.far.port_at))
    == [(3, 1), (7, 0)]
  expect idle_ports(network) == "9:3"
}

test "the root is heard all round a ring that's longer than the usual age limit" {
  network = settled(ring(each(20, 21, 41, 42, 100))).snapshot()
  expect network.switches.all(switch => switch.root == 1)
  expect idle_ports(network).words().count() == 1
}

test "a chain hears its root and blocks a spare cable at its end, even if it's longer than max_age" {
  (count, timers) = each(
    (each(19, 20, 21, 50, 1000), Timers {}),
    (each(6, 7, 8, 20, 50), Timers { max_age: 6, forward_delay: each(4, 30) }),
  )

  var wiring = chain(count)
  wiring.cables.push(cable(end(count, 8), end(count, 9)))
  network = settled(wiring, timers).snapshot()
  expect network.switches.all(switch => switch.root == 1) and idle_ports(network) == "{count}:9"
}

test "impossible wiring is refused" {
  wiring = each(
    Wiring { switches: [1, 1], cables: [] },
    Wiring { switches: [1], cables: [cable(end(1, 1), end(2, 1))] },
    Wiring { switches: [1], cables: [cable(end(1, 1), end(1, 1))] },
  )

  expect Simulator.power_on(wiring, Timers {}) fails glue.LibraryError { .. }
}

test "a cut wakes the spare link, and a repair blocks it again" {
  var simulator = settled(ring(4))
  simulator.set_cable(end(1, 2), false)
  _ = settle(edit simulator)
  expect idle_ports(simulator.snapshot()) == "1:2 2:1"

  simulator.set_cable(end(2, 1), true)
  _ = settle(edit simulator)
  expect idle_ports(simulator.snapshot()) == "3:2"
}

test "repairing a whole cable changes nothing, and nor does cutting a cut one" {
  var simulator = settled(ring(4))
  simulator.set_cable(end(1, 2), true)
  expect settle(edit simulator) == 0

  simulator.set_cable(end(1, 2), false)
  _ = settle(edit simulator)
  simulator.set_cable(end(2, 1), false)
  expect settle(edit simulator) == 0
}

// In a ring of even size, the bad news would reach the far side both ways at once, and end there.
test "a ring that loses its root believes in it until the hellos are too old" {
  var wiring = ring(3)
  wiring.switches.push(0)
  wiring.cables.push(cable(end(0, 1), end(1, 3)))
  var simulator = settled(wiring)
  simulator.set_cable(end(0, 1), false)

  _ = wait(edit simulator, 10)
  expect simulator.snapshot().switches[1..].any(switch => switch.root == 0)
  _ = wait(edit simulator, 10)
  expect simulator.snapshot().switches[1..].all(switch => switch.root != 0)
  _ = settle(edit simulator)
  expect simulator.snapshot().switches.map(switch => switch.root) == [0, 1, 1, 1]
}

fn Simulator.heard_at(self, switch_at: Size, port_at: Size) -> election.Hello? {
  @snapshot().switches[switch_at].ports[port_at].view.heard
}

// Switch 2 sends just one hello to switch 1, in the first second, and then makes that its root
// port.
test "a hello that's no longer sent lasts for max_age, or as many seconds as there are switches" {
  (count, timers, limit) = each(
    (2, Timers {}, 20),
    (20, Timers {}, 20),
    (21, Timers {}, 21),
    (50, Timers {}, 50),
    (2, Timers { max_age: 6 }, 6),
    (6, Timers { max_age: 6 }, 6),
    (7, Timers { max_age: 6 }, 7),
    (21, Timers { max_age: 40 }, 40),
    (41, Timers { max_age: 40 }, 41),
  )

  var simulator = Simulator.power_on(chain(count), timers)
  if each(false, true) { simulator.replace_election(1) }

  // The first round begins with power on, and the second with a restart.
  for _ in 0..2 {
    _ = wait(edit simulator, 1)
    for _ in 0..limit {
      _ = wait(edit simulator, 1)
      expect simulator.heard_at(0, 0)
        == election.Hello { root: 2, cost: 0, sender: 2, sender_port: 1 }
    }

    _ = wait(edit simulator, 1)
    expect simulator.heard_at(0, 0) is none
    for id in 1..=count { simulator.restart(id) }
  }
}

// Switch 3 passes on the root's first hello in the next second, and then blocks that port.
test "a hello's age counts from when its root sent it" {
  var simulator = Simulator.power_on(ring(3), Timers {})
  _ = wait(edit simulator, 21)
  expect simulator.heard_at(1, 1) == election.Hello { root: 1, cost: 1, sender: 3, sender_port: 1 }
  _ = wait(edit simulator, 1)
  expect simulator.heard_at(1, 1) is none
}

test "a network hasn't settled while a hello is still aging, though every port forwards" {
  var simulator = Simulator.power_on(chain(50), Timers {})
  expect wait(edit simulator, 40) is none and idle_ports(simulator.snapshot()) == ""
  expect settle(edit simulator) == 12
}

test "a restart stops a switch's links for a while, and leaves a cut cable cut" {
  var simulator = settled(chain(4))
  simulator.set_cable(end(3, 2), false)
  simulator.restart(3)
  expect idle_ports(simulator.snapshot()) == "2:2 3:1 3:2 4:1"
  expect settle(edit simulator) == 31 and idle_ports(simulator.snapshot()) == "3:2 4:1"
}

// The network is left to settle after each step. The first one's events begin at power on.
type DrawnSteps = List<List<DrawnEvent>> where it.size >= 1

// Puts an old and a mixed network through the same steps, and returns each state that they settle
// in.
fn settle_in_step(
  wiring: Wiring,
  replaced: [SwitchId],
  steps: DrawnSteps,
  timers: Timers = Timers {},
) -> List<Network> {
  var rests = List<Network>(), cut = Set<Int>()
  var old_network = Simulator.power_on(wiring, timers), mixed = Simulator.power_on(wiring, timers)
  for id in replaced { mixed.replace_election(id) }
  for events in steps {
    for event in events {
      undergo(edit old_network, event, wiring, edit cut)
      undergo(edit mixed, event, wiring, edit cut)
      expect mixed.snapshot() == old_network.snapshot()
    }

    settle_and_check(edit old_network, wiring, cut)
    settle_and_check(edit mixed, wiring, cut)
    network = mixed.snapshot()
    expect network == old_network.snapshot()
    rests.push(network)
  }

  rests
}

test "old and mixed networks keep in step and settle as the model does, whatever happens" (
  drawn: List<DrawnCable>,
  replaced: List<SmallId>,
  steps: DrawnSteps,
  tuned: Timers,
) {
  set_time_limit(120s)
  timers = each(Timers {}, tuned)
  rests = settle_in_step(drawn_wiring(drawn), replaced.map(id => id), steps, timers)
  claim every network in rests { rest.is_settled(network) }
}

test "so they do with the dearest cables, and any identifiers and port numbers" (
  seed: u32,
  steps: DrawnSteps,
) {
  set_time_limit(120s)
  var rng = random.new(seed)
  wiring = mesh(edit rng, 8, reach: 4, costs: dear_costs)
  rests = settle_in_step(wiring, wiring.switches.filter(_ => rng.chance(0.5)), steps)
  claim every network in rests { rest.is_settled(network) }
}

test "old and new switches take the cheaper path, whichever bit of its cost makes it so" {
  (direct, first, second) = (each(dear_costs), each(dear_costs), each(dear_costs))
  cables = [
    cable(end(1, 1), end(3, 1), direct),
    cable(end(1, 2), end(2, 1), first),
    cable(end(2, 2), end(3, 2), second),
  ]

  _ = settle_in_step(Wiring { switches: [1, 2, 3], cables }, [1, 2, 3], steps: [[]])
}

// Adds each port's state to its history, and looks back from any that has just started forwarding.
fn note_states(edit histories: List<List<State>>, network: Network, delay: Size) {
  waited =
    [State.blocking] + List.filled(delay, State.listening) + List.filled(delay, State.learning)
  for at, place in network.places() {
    state = network.port(place).state
    if state == :forwarding and histories[at].last() != :forwarding {
      expect histories[at].last_items(waited.size) == waited
    }

    histories[at].push(state)
  }
}

// Notes the states of each second, until the network has settled or the time is up.
fn wait_and_note_states(
  edit simulator: Simulator,
  edit histories: List<List<State>>,
  seconds: Size,
  mistake: Mistake?,
  delay: Size,
) {
  for _ in 0..seconds {
    if simulator.run(1, (id, ports) => mistakes.elect(mistake, id, ports)) is not none { break }
    note_states(edit histories, simulator.snapshot(), delay)
  }
}

type FewCables = List<DrawnCable> where it.size <= 12
type FewEvents = List<DrawnEvent> where it.size <= 12
type FewSteps = List<FewEvents> where 1 <= it.size <= 13

test "whatever happens, a port only forwards after a whole delay of listening and one of learning" (
  drawn: FewCables,
  replaced: List<SmallId>,
  mistake: Mistake?,
  steps: FewSteps,
  timers: Timers,
) {
  (wiring, delay) = (drawn_wiring(drawn), timers.forward_delay)
  var simulator = Simulator.power_on(wiring, timers)
  for id in replaced { simulator.replace_election(id) }
  limit = simulator.settling_limit()
  var histories = List.filled(2 * drawn.size, List.filled(1, State.blocking))
  for events in steps {
    for event in events.filter_map(event => event.on(wiring)) {
      if event is :wait(seconds) {
        wait_and_note_states(edit simulator, edit histories, seconds, mistake, delay)
        continue
      }

      // Any other event takes no time, but a port that it blocks has to start again.
      _ = trial.play_event(edit simulator, event, election.elect)
      network = simulator.snapshot()
      for at, place in network.places() {
        if network.port(place).state == :blocking { histories[at] = [State.blocking] }
      }
    }

    wait_and_note_states(edit simulator, edit histories, limit, mistake, delay)
  }
}

// The settling limit is twice what a working protocol needs, so this allows only half of it.
fn expect_to_settle(edit simulator: Simulator, wiring: Wiring, cut: Set<Int>) {
  expect wait(edit simulator, simulator.settling_limit() / 2 + 1) is not none
  expect model.observed(simulator.snapshot()) == model.expected(wiring, cut)
}

// The age limit grows with the switches, and a lost root's rumor has many loops to go round.
fn lose_roots(
  seed: u32,
  count: Size,
  reach: Size,
  costs: [election.CableCost],
  timers: Timers = Timers {},
) {
  var rng = random.new(seed), cut = Set<Int>()
  wiring = mesh(edit rng, count, reach, costs)
  heirs = wiring.switches.sorted()
  var simulator = Simulator.power_on(wiring, timers)
  for id in heirs.filter(_ => rng.chance(0.5)) { simulator.replace_election(id) }
  expect_to_settle(edit simulator, wiring, cut)

  cut_off(edit simulator, heirs[0], wiring, edit cut)
  expect_to_settle(edit simulator, wiring, cut)

  // Each of these is lost while the rumor of the one before may still be going round.
  for id in heirs[1..4] {
    _ = wait(edit simulator, rng.below(count))
    simulator.restart(heirs[rng.below(count)])
    cut_off(edit simulator, id, wiring, edit cut)
  }

  expect_to_settle(edit simulator, wiring, cut)

  for at in cut { simulator.set_cable(wiring.cables[at].b, true) }
  expect_to_settle(edit simulator, wiring, Set())
}

type MeshSize = Int where 15 <= it <= 60

test "a mesh that loses one root after another settles as the model does" (
  seed: u32,
  count: MeshSize,
  is_thin: Bool,
  is_dear: Bool,
) {
  lose_roots(seed, count, if is_thin { 2 } else { count }, if is_dear { dear_costs } else { [1] })
}

test "so does one of 200 switches, whether it's a chain of loops or a tangle" {
  set_time_limit(120s)
  lose_roots(1, 200, reach: each(1, 200), costs: [1, 2, 19])
}

// These are on both sides of every `max_age`.
type TunedMeshSize = Int where 4 <= it <= 45

test "so does a mesh with any timers" (
  seed: u32,
  count: TunedMeshSize,
  is_thin: Bool,
  timers: Timers,
) {
  lose_roots(seed, count, if is_thin { 2 } else { count }, [1, 2, 19], timers)
}

test "the settling limit is 6 times the age limit plus 4 times the delay" {
  (count, timers, limit) = each(
    (1, Timers {}, 180),
    (20, Timers {}, 180),
    (21, Timers {}, 186),
    (100, Timers {}, 660),
    (2, Timers { max_age: 6, forward_delay: 4 }, 52),
    (7, Timers { max_age: 6, forward_delay: 4 }, 58),
    (2, Timers { max_age: 6, forward_delay: 30 }, 156),
    (2, Timers { max_age: 40, forward_delay: 4 }, 256),
    (41, Timers { max_age: 40, forward_delay: 30 }, 366),
  )

  expect Simulator.power_on(chain(count), timers).settling_limit() == limit
}

test "only the replaced switches ask, and their answers are obeyed" {
  var simulator = Simulator.power_on(chain(3), Timers {}), askers = Set<Int>()
  simulator.replace_election(2)
  seconds = simulator.run(100, (id, ports) => {
    askers.add(id)
    Decision { root: 77, cost: 5, roles: ports.map(_ => election.Role.blocked) }
  })

  network = simulator.snapshot()
  expect seconds is not none and askers.keys() == [2] and idle_ports(network) == "2:1 2:2"
  expect network.switches.map(switch => (switch.root, switch.cost)) == [(1, 0), (77, 5), (3, 0)]
}
