// Plays a scenario on the simulator.
import ./election { Decide, SwitchId }
import ./network { Delivery, Network }
import ./scenario { Event, Scenario, Step }
import ./simulator { Simulator }

pub data Frame { from: SwitchId, to: SwitchId, delivery: Delivery }

// How one step ended. `seconds` counts from the end of its events, and is none if the network never
// settled.
pub data Outcome { seconds: Size?, network: Network, frames: List<Frame> }

// The replaced switches have to be in the scenario.
pub fn power_on(scenario: Scenario, replaced: [SwitchId]) -> Simulator {
  var simulator = Simulator.power_on(scenario.wiring, scenario.timers) catch _ {
    panic("a Scenario's wiring has been checked")
  }

  for id in replaced { simulator.replace_election(id) }
  simulator
}

// Returns the frame, if the event sends one.
pub fn play_event(edit simulator: Simulator, event: Event, decide: Decide) -> Frame? {
  match event {
    :cut(end) => simulator.set_cable(end, false)
    :repair(end) => simulator.set_cable(end, true)
    :restart(id) => simulator.restart(id)
    :send(from, to) => return Frame { from, to, delivery: simulator.send(from, to) }
    // If the network settles sooner, the rest of the wait would change nothing.
    :wait(seconds) => _ = simulator.run_until(:settled, seconds, decide)
  }

  none
}

pub fn play_step(edit simulator: Simulator, step: Step, decide: Decide) -> Outcome {
  frames: List<Frame> = match step {
    :power_on => []
    :events(events) => events.filter_map(event => play_event(edit simulator, event, decide))
  }

  seconds = simulator.run_until(:settled, simulator.settling_limit(), decide)
  Outcome { seconds, network: simulator.snapshot(), frames }
}

// Returns an outcome for each step. `decide` does the electing for the replaced switches, which
// have to be in the scenario.
pub fn play(scenario: Scenario, replaced: [SwitchId], decide: Decide) -> List<Outcome> {
  var simulator = power_on(scenario, replaced)
  scenario.steps.map(step => play_step(edit simulator, step, decide))
}
