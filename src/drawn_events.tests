// Generated events, which fit any wiring.
import ./election { SwitchId }
import ./network { End, Wiring }
import ./scenario { Event }

// Here and in an event's switches, a u8 is a position in one of the wiring's lists, and wraps
// round.
pub data DrawnEnd { cable: u8, is_a: Bool }

// Most u8s are long enough to settle in, so these get a case of their own. They have the next event
// come while ports are still waiting.
pub type ShortWait = Int where 0 <= it <= 40

pub type DrawnEvent =
  | cut(DrawnEnd)
  | repair(DrawnEnd)
  | restart(switch: u8)
  | send(from: u8, to: u8)
  | short_wait(seconds: ShortWait)
  | wait(seconds: u8)

fn chosen_switch(wiring: Wiring, choice: u8) -> SwitchId {
  wiring.switches[Int(choice) % wiring.switches.size]
}

fn DrawnEnd.cable_at(self, wiring: Wiring) -> Int? {
  if wiring.cables.is_empty() { none } else { Int(@cable) % wiring.cables.size }
}

fn DrawnEnd.on(self, wiring: Wiring) -> End? {
  cable = wiring.cables[try @cable_at(wiring)]
  if @is_a { cable.a } else { cable.b }
}

// Returns none if the event needs a cable, and the wiring has none.
pub fn DrawnEvent.on(self, wiring: Wiring) -> Event? {
  match self {
    :cut(end) => :cut(try end.on(wiring))
    :repair(end) => :repair(try end.on(wiring))
    :restart(switch) => :restart(chosen_switch(wiring, switch))
    :send(from, to) => :send(chosen_switch(wiring, from), chosen_switch(wiring, to))
    :short_wait(seconds) => :wait(seconds)
    :wait(seconds) => :wait(seconds)
  }
}

// Keeps track of the cut cables' positions, for `model.expected`.
pub fn DrawnEvent.note_cuts(self, wiring: Wiring, edit cut: Set<Int>) {
  if self is :cut(end) and end.cable_at(wiring) is some(at) { cut.add(at) }
  if self is :repair(end) { cut.retain(at => end.cable_at(wiring) != at) }
}

// Returns the line of a scenario that has these events.
pub fn step_text(events: [DrawnEvent], wiring: Wiring) -> Text {
  events.filter_map(event => "{try event.on(wiring)}").join(", ") + "\n"
}
