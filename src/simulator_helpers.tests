// Ways to run the simulator, for the tests of its clock, its election and its frames.
import ./drawn_events { DrawnEvent }
import ./election { SwitchId }
import ./model
import ./network { Network, Port, Timers, Wiring }
import ./simulator { Simulator }
import ./trial

pub fn wait(edit simulator: Simulator, seconds: Size) -> Size? {
  simulator.run_until(:settled, seconds, election.elect)
}

pub fn settle(edit simulator: Simulator) -> Size {
  wait(edit simulator, simulator.settling_limit()) else panic("the network didn't settle")
}

pub fn settled(wiring: Wiring, timers: Timers = Timers {}) -> Simulator {
  var simulator = Simulator.power_on(wiring, timers)
  _ = settle(edit simulator)
  simulator
}

// Here and below, `cut` has the positions of the wiring's cut cables.
pub fn undergo(edit simulator: Simulator, drawn: DrawnEvent, wiring: Wiring, edit cut: Set<Int>) {
  if drawn.on(wiring) is some(event) { _ = trial.play_event(edit simulator, event, election.elect) }
  drawn.note_cuts(wiring, edit cut)
}

pub fn cut_off(edit simulator: Simulator, id: SwitchId, wiring: Wiring, edit cut: Set<Int>) {
  for at, one in wiring.cables {
    if one.a.switch_id != id and one.b.switch_id != id { continue }
    simulator.set_cable(one.a, false)
    cut.add(at)
  }
}

// Says whether forwarding links lead from this port to the computer. They mustn't have a loop.
fn leads_to(network: Network, port: Port, computer: SwitchId) -> Bool {
  if not network.forwards(port.far) { return false }
  next = network.switches[port.far.switch_at]
  next.id == computer
    or next.ports.any(out => out != network.port(port.far) and leads_to(network, out, computer))
}

fn misleading_addresses(network: Network) -> List<Text> {
  var found = List<Text>()
  for switch in network.switches {
    for address in switch.addresses {
      port = switch.ports.first_where(port => port.view.number == address.port)
        else panic("a switch learns on its own ports")

      if not leads_to(network, port, address.computer) {
        found.push("{address.computer} on {switch.id}:{address.port}")
      }
    }
  }

  found
}

// Whatever was learned before, a frame reaches just the switches that have its sender's root.
fn expect_frames_to_arrive(edit simulator: Simulator) {
  switches = simulator.snapshot().switches
  for from in switches {
    for to in switches {
      delivery = simulator.send(from.id, to.id)
      expect delivery.has_arrived == (from.root == to.root) and not delivery.has_looped
    }
  }
}

// The network has to settle as the model does, and then carry frames between all that it joins.
pub fn settle_and_check(edit simulator: Simulator, wiring: Wiring, cut: Set<Int>) {
  _ = settle(edit simulator)
  expect model.observed(simulator.snapshot()) == model.expected(wiring, cut)
  expect misleading_addresses(simulator.snapshot()) == []
  expect_frames_to_arrive(edit simulator)
}
