// The real C code's wiring and election, and where old and mixed networks settle.
import glue
import random
import ./drawn_events { DrawnEvent }
import ./election { Decision, SwitchId }
import ./helpers {
  DrawnCable, SmallId, cable, chain, dear_costs, drawn_wiring, end, idle_ports, mesh, ring,
}
import ./model
import ./network { Network, Timers, Wiring }
import ./rest
import ./simulator { Simulator }
import ./simulator_helpers { cut_off, settle, settle_and_check, settled, undergo, wait }

// The network is left to settle after each step. The first one's events begin at power on.
type DrawnSteps = List<List<DrawnEvent>> where it.size >= 1

// Puts an old and a mixed network through the same steps, and returns each state that they settle
// in.
fn settle_in_step(
  wiring: Wiring,
  replaced: [SwitchId],
  steps: DrawnSteps,
  timers: Timers = Timers {},
) -> List<Network> {
  var rests = List<Network>(), cut = Set<Int>()
  var old_network = Simulator.power_on(wiring, timers), mixed = Simulator.power_on(wiring, timers)
  for id in replaced { mixed.replace_election(id) }
  for events in steps {
    for event in events {
      undergo(edit old_network, event, wiring, edit cut)
      undergo(edit mixed, event, wiring, edit cut)
      expect mixed.snapshot() == old_network.snapshot()
    }

    settle_and_check(edit old_network, wiring, cut)
    settle_and_check(edit mixed, wiring, cut)
    network = mixed.snapshot()
    expect network == old_network.snapshot()
    rests.push(network)
  }

  rests
}

// The settling limit is twice what a working protocol needs, so this allows only half of it.
fn expect_to_settle(edit simulator: Simulator, wiring: Wiring, cut: Set<Int>) {
  expect wait(edit simulator, simulator.settling_limit() / 2 + 1) is not none
  expect model.observed(simulator.snapshot()) == model.expected(wiring, cut)
}

// The age limit grows with the switches, and a lost root's rumor has many loops to go round.
fn lose_roots(
  seed: u32,
  count: Size,
  reach: Size,
  costs: [election.CableCost],
  timers: Timers = Timers {},
) {
  var rng = random.new(seed), cut = Set<Int>()
  wiring = mesh(edit rng, count, reach, costs)
  heirs = wiring.switches.sorted()
  var simulator = Simulator.power_on(wiring, timers)
  for id in heirs.filter(_ => rng.chance(0.5)) { simulator.replace_election(id) }
  expect_to_settle(edit simulator, wiring, cut)

  cut_off(edit simulator, heirs[0], wiring, edit cut)
  expect_to_settle(edit simulator, wiring, cut)

  // Each of these is lost while the rumor of the one before may still be going round.
  for id in heirs[1..4] {
    _ = wait(edit simulator, rng.below(count))
    simulator.restart(heirs[rng.below(count)])
    cut_off(edit simulator, id, wiring, edit cut)
  }

  expect_to_settle(edit simulator, wiring, cut)

  for at in cut { simulator.set_cable(wiring.cables[at].b, true) }
  expect_to_settle(edit simulator, wiring, Set())
}

test "a ring blocks the port that's furthest from the root" {
  network = settled(ring(4)).snapshot()
  expect idle_ports(network) == "3:2"
  expect network.switches.map(switch => (switch.root, switch.cost))
    == [(1, 0), (1, 1), (1, 2), (1, 1)]
}

test "switches and ports are sorted, whatever order they're given in" {
  cables = [cable(end(9, 7), end(4, 2)), cable(end(9, 3), end(4, 5))]
  network = settled(Wiring { switches: [9, 4], cables }).snapshot()
  expect network.switches.map(switch => switch.id) == [4, 9]
  expect network.switches[1].ports.map(port => (port.view.number, port.far.port_at))
    == [(3, 1), (7, 0)]
  expect idle_ports(network) == "9:3"
}

test "impossible wiring is refused" {
  wiring = each(
    Wiring { switches: [1, 1], cables: [] },
    Wiring { switches: [1], cables: [cable(end(1, 1), end(2, 1))] },
    Wiring { switches: [1], cables: [cable(end(1, 1), end(1, 1))] },
  )

  expect Simulator.power_on(wiring, Timers {}) fails glue.LibraryError { .. }
}

test "the root is heard all round a ring that's longer than the usual age limit" {
  network = settled(ring(each(20, 21, 41, 42, 100))).snapshot()
  expect network.switches.all(switch => switch.root == 1)
  expect idle_ports(network).words().count() == 1
}

test "a chain hears its root and blocks a spare cable at its end, even if it's longer than max_age" {
  (count, timers) = each(
    (each(19, 20, 21, 50, 1000), Timers {}),
    (each(6, 7, 8, 20, 50), Timers { max_age: 6, forward_delay: each(4, 30) }),
  )

  var wiring = chain(count)
  wiring.cables.push(cable(end(count, 8), end(count, 9)))
  network = settled(wiring, timers).snapshot()
  expect network.switches.all(switch => switch.root == 1) and idle_ports(network) == "{count}:9"
}

test "a cut wakes the spare link, and a repair blocks it again" {
  var simulator = settled(ring(4))
  simulator.set_cable(end(1, 2), false)
  _ = settle(edit simulator)
  expect idle_ports(simulator.snapshot()) == "1:2 2:1"

  simulator.set_cable(end(2, 1), true)
  _ = settle(edit simulator)
  expect idle_ports(simulator.snapshot()) == "3:2"
}

test "repairing a whole cable changes nothing, and nor does cutting a cut one" {
  var simulator = settled(ring(4))
  simulator.set_cable(end(1, 2), true)
  expect settle(edit simulator) == 0

  simulator.set_cable(end(1, 2), false)
  _ = settle(edit simulator)
  simulator.set_cable(end(2, 1), false)
  expect settle(edit simulator) == 0
}

test "only the replaced switches ask, and their answers are obeyed" {
  var simulator = Simulator.power_on(chain(3), Timers {}), askers = Set<Int>()
  simulator.replace_election(2)
  seconds = simulator.run_until(:settled, 100, (id, ports) => {
    askers.add(id)
    Decision { root: 77, cost: 5, roles: ports.map(_ => election.Role.blocked) }
  })

  network = simulator.snapshot()
  expect seconds is not none and askers.keys() == [2] and idle_ports(network) == "2:1 2:2"
  expect network.switches.map(switch => (switch.root, switch.cost)) == [(1, 0), (77, 5), (3, 0)]
}

test "old and mixed networks keep in step and settle as the model does, whatever happens" (
  drawn: List<DrawnCable>,
  replaced: List<SmallId>,
  steps: DrawnSteps,
  tuned: Timers,
) {
  set_time_limit(120s)
  timers = each(Timers {}, tuned)
  rests = settle_in_step(drawn_wiring(drawn), replaced.map(id => id), steps, timers)
  claim every network in rests { rest.is_at_rest(network) }
}

test "old and mixed networks keep in step with the dearest cables, and any identifiers and ports" (
  seed: u32,
  steps: DrawnSteps,
) {
  set_time_limit(120s)
  var rng = random.new(seed)
  wiring = mesh(edit rng, 8, reach: 4, costs: dear_costs)
  rests = settle_in_step(wiring, wiring.switches.filter(_ => rng.chance(0.5)), steps)
  claim every network in rests { rest.is_at_rest(network) }
}

test "old and new switches take the cheaper path, whichever bit of its cost makes it so" {
  (direct, first, second) = (each(dear_costs), each(dear_costs), each(dear_costs))
  cables = [
    cable(end(1, 1), end(3, 1), direct),
    cable(end(1, 2), end(2, 1), first),
    cable(end(2, 2), end(3, 2), second),
  ]

  _ = settle_in_step(Wiring { switches: [1, 2, 3], cables }, [1, 2, 3], steps: [[]])
}

type MeshSize = Int where 15 <= it <= 60

test "a mesh that loses one root after another settles as the model does" (
  seed: u32,
  count: MeshSize,
  is_thin: Bool,
  is_dear: Bool,
) {
  lose_roots(seed, count, if is_thin { 2 } else { count }, if is_dear { dear_costs } else { [1] })
}

test "200 switches that lose their roots settle as the model does, in a chain of loops or a tangle" {
  set_time_limit(120s)
  lose_roots(1, 200, reach: each(1, 200), costs: [1, 2, 19])
}

// These are on both sides of every `max_age`.
type TunedMeshSize = Int where 4 <= it <= 45

test "a mesh that loses one root after another settles as the model does, with any timers" (
  seed: u32,
  count: TunedMeshSize,
  is_thin: Bool,
  timers: Timers,
) {
  lose_roots(seed, count, if is_thin { 2 } else { count }, [1, 2, 19], timers)
}
