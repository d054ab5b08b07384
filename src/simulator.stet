// The old C simulator in legacy/, which has the cables and the clock. simulator.c answers the port.
import glue
import ./election { Decision, PortView, SwitchId }
import ./network { Delivery, End, Network, Timers, Wiring }

pub foreign type Simulator

// Where to stop the clock.
pub type Goal =
  | settled         // nothing changes in the next second, and so nothing ever would
  | visible_change  // the snapshot may have changed in the last second

pub port Simulators {
  // Fails if a switch or a port is used twice, or a cable ends at no switch.
  Simulator.power_on(wiring: Wiring, timers: Timers) -> Simulator fails glue.LibraryError

  // Runs the clock until the goal, and returns how many seconds that took. Returns none if it
  // wasn't seen within `max_seconds`. Whenever a replaced switch has news on its ports, it asks
  // `decide`, which has to give each of them a role. That's an election.Decide, but a foreign
  // operation has to spell the type out.
  Simulator.run_until(
    edit self,
    goal: Goal,
    max_seconds: Size,
    decide: nonblocking fn(SwitchId, List<PortView>) -> Decision,
  ) -> Size?

  // Returns the seconds within which a working protocol is sure to settle.
  Simulator.settling_limit(self) readonly -> Size

  // These panic if there's no such port or switch.
  Simulator.replace_election(edit self, id: SwitchId)
  Simulator.set_cable(edit self, end: End, is_up: Bool)
  Simulator.restart(edit self, id: SwitchId)
  Simulator.send(edit self, from: SwitchId, to: SwitchId) -> Delivery

  Simulator.snapshot(self) readonly -> Network
}
