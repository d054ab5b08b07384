// These tests call the real C code, in its sandbox. This file has those of the clock: ports wait,
// and hellos age. The rest are in simulator_election.tests and simulator_frames.tests.
import ./drawn_events { DrawnEvent }
import ./election
import ./helpers { DrawnCable, SmallId, cable, chain, drawn_wiring, end, idle_ports, ring }
import ./mistakes { Mistake }
import ./network { State }
import ./simulator_helpers { settle, settled, wait }
import ./trial

fn Simulator.heard_at(self, switch_at: Size, port_at: Size) -> election.Hello? {
  @snapshot().switches[switch_at].ports[port_at].view.heard
}

// Adds each port's state to its history, and looks back from any that has just started forwarding.
fn note_states(edit histories: List<List<State>>, network: Network, delay: Size) {
  waited =
    [State.blocking] + List.filled(delay, State.listening) + List.filled(delay, State.learning)
  for at, place in network.places() {
    state = network.port(place).state
    if state == :forwarding and histories[at].last() != :forwarding {
      expect histories[at].last_items(waited.size) == waited
    }

    histories[at].push(state)
  }
}

// Notes the states of each second, until the network has settled or the time is up.
fn wait_and_note_states(
  edit simulator: Simulator,
  edit histories: List<List<State>>,
  seconds: Size,
  mistake: Mistake?,
  delay: Size,
) {
  for _ in 0..seconds {
    if simulator.run_until(:settled, 1, (id, ports) => mistakes.elect(mistake, id, ports))
        is not none {
      break
    }

    note_states(edit histories, simulator.snapshot(), delay)
  }
}

test "a port listens for 15 seconds and learns for 15 before it forwards" {
  var simulator = Simulator.power_on(chain(2), Timers {})
  for (seconds, state) in [(1, "listening"), (14, "listening"), (1, "learning"), (14, "learning")] {
    expect wait(edit simulator, seconds) is none
    expect simulator.snapshot().switches[1].ports[0].state.name == state
  }

  expect settle(edit simulator) == 1 and idle_ports(simulator.snapshot()) == ""
  expect settle(edit simulator) == 0
}

test "the clock can stop at just the seconds in which more than ages and timers change" {
  var simulator = Simulator.power_on(chain(2), Timers {})
  simulator.replace_election(each(1, 2))
  limits: List<Size> = [0, 99, 99, 13, 1, 99, 99, Size.largest()]

  // It stops after seconds 1, 2, 16, 22 and 31.
  expect limits.map(limit => simulator.run_until(:visible_change, limit, election.elect))
    == [none, 1, 1, none, 1, 6, 9, none]
}

// In a ring of even size, the bad news would reach the far side both ways at once, and end there.
test "a ring that loses its root believes in it until the hellos are too old" {
  var wiring = ring(3)
  wiring.switches.push(0)
  wiring.cables.push(cable(end(0, 1), end(1, 3)))
  var simulator = settled(wiring)
  simulator.set_cable(end(0, 1), false)

  _ = wait(edit simulator, 10)
  expect simulator.snapshot().switches[1..].any(switch => switch.root == 0)
  _ = wait(edit simulator, 10)
  expect simulator.snapshot().switches[1..].all(switch => switch.root != 0)
  _ = settle(edit simulator)
  expect simulator.snapshot().switches.map(switch => switch.root) == [0, 1, 1, 1]
}

// Switch 2 sends just one hello to switch 1, in the first second, and then makes that its root
// port.
test "a hello that's no longer sent lasts for max_age, or as many seconds as there are switches" {
  (count, timers, limit) = each(
    (2, Timers {}, 20),
    (20, Timers {}, 20),
    (21, Timers {}, 21),
    (50, Timers {}, 50),
    (2, Timers { max_age: 6 }, 6),
    (6, Timers { max_age: 6 }, 6),
    (7, Timers { max_age: 6 }, 7),
    (21, Timers { max_age: 40 }, 40),
    (41, Timers { max_age: 40 }, 41),
  )

  var simulator = Simulator.power_on(chain(count), timers)
  if each(false, true) { simulator.replace_election(1) }

  // The first round begins with power on, and the second with a restart.
  for _ in 0..2 {
    _ = wait(edit simulator, 1)
    for _ in 0..limit {
      _ = wait(edit simulator, 1)
      expect simulator.heard_at(0, 0)
        == election.Hello { root: 2, cost: 0, sender: 2, sender_port: 1 }
    }

    _ = wait(edit simulator, 1)
    expect simulator.heard_at(0, 0) is none
    for id in 1..=count { simulator.restart(id) }
  }
}

// Switch 3 passes on the root's first hello in the next second, and then blocks that port.
test "a hello's age counts from when its root sent it" {
  var simulator = Simulator.power_on(ring(3), Timers {})
  _ = wait(edit simulator, 21)
  expect simulator.heard_at(1, 1) == election.Hello { root: 1, cost: 1, sender: 3, sender_port: 1 }
  _ = wait(edit simulator, 1)
  expect simulator.heard_at(1, 1) is none
}

test "a network hasn't settled while a hello is still aging, though every port forwards" {
  var simulator = Simulator.power_on(chain(50), Timers {})
  expect wait(edit simulator, 40) is none and idle_ports(simulator.snapshot()) == ""
  expect settle(edit simulator) == 12
}

test "a restart stops a switch's links for a while, and leaves a cut cable cut" {
  var simulator = settled(chain(4))
  simulator.set_cable(end(3, 2), false)
  simulator.restart(3)
  expect idle_ports(simulator.snapshot()) == "2:2 3:1 3:2 4:1"
  expect settle(edit simulator) == 31 and idle_ports(simulator.snapshot()) == "3:2 4:1"
}

type FewCables = List<DrawnCable> where it.size <= 12
type FewEvents = List<DrawnEvent> where it.size <= 12
type FewSteps = List<FewEvents> where 1 <= it.size <= 13

test "whatever happens, a port only forwards after a whole delay of listening and one of learning" (
  drawn: FewCables,
  replaced: List<SmallId>,
  mistake: Mistake?,
  steps: FewSteps,
  timers: Timers,
) {
  (wiring, delay) = (drawn_wiring(drawn), timers.forward_delay)
  var simulator = Simulator.power_on(wiring, timers)
  for id in replaced { simulator.replace_election(id) }
  limit = simulator.settling_limit()
  var histories = List.filled(2 * drawn.size, List.filled(1, State.blocking))
  for events in steps {
    for event in events.filter_map(event => event.on(wiring)) {
      if event is :wait(seconds) {
        wait_and_note_states(edit simulator, edit histories, seconds, mistake, delay)
        continue
      }

      // Any other event takes no time, but a port that it blocks has to start again.
      _ = trial.play_event(edit simulator, event, election.elect)
      network = simulator.snapshot()
      for at, place in network.places() {
        if network.port(place).state == :blocking { histories[at] = [State.blocking] }
      }
    }

    wait_and_note_states(edit simulator, edit histories, limit, mistake, delay)
  }
}

test "the settling limit is 6 times the age limit plus 4 times the delay" {
  (count, timers, limit) = each(
    (1, Timers {}, 180),
    (20, Timers {}, 180),
    (21, Timers {}, 186),
    (100, Timers {}, 660),
    (2, Timers { max_age: 6, forward_delay: 4 }, 52),
    (7, Timers { max_age: 6, forward_delay: 4 }, 58),
    (2, Timers { max_age: 6, forward_delay: 30 }, 156),
    (2, Timers { max_age: 40, forward_delay: 4 }, 256),
    (41, Timers { max_age: 40, forward_delay: 30 }, 366),
  )

  expect Simulator.power_on(chain(count), timers).settling_limit() == limit
}
