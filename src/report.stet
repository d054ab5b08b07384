// Tells the story of one network, a step at a time, or one step second by second.
import ./election { Role, SwitchId }
import ./network { Network, Place, State }
import ./scenario { Scenario }
import ./timeline { Entry, Timeline }
import ./trial { Frame, Outcome }

fn add_list(edit lines: List<Text>, label: Str, items: [Text]) {
  if not items.is_empty() { lines.push("{label}: {items.join(" ")}") }
}

fn link_names(network: Network, places: [Place]) -> List<Text> {
  places.map(near => "{network.end(near)}-{network.end(network.port(near).far)}")
}

fn tree_lines(network: Network) -> List<Text> {
  var lines = List<Text>(), members = Map<SwitchId, List<Text>>()
  for switch in network.switches { members.get_or_insert(switch.root, []).push("{switch.id}") }
  for root, ids in members { add_list(edit lines, "root {root}", ids) }

  forwarding = network.cables().filter(place => network.forwards(place))
  blocked = network.places().filter(place => network.port(place).role == :blocked)
  cut = network.cables().filter(place => not network.port(place).view.is_up)
  add_list(edit lines, "forwarding", link_names(network, forwarding))
  add_list(edit lines, "blocked", blocked.map(place => "{network.end(place)}"))
  add_list(edit lines, "cut", link_names(network, cut))
  lines
}

pub fn frame_line(frame: Frame) -> Text {
  fate = if frame.delivery.has_arrived { "arrived" } else { "was lost" }
  cables = frame.delivery.cables.with_noun("cable", "cables")
  warning = if frame.delivery.has_looped { ", and went round a loop" } else { "" }
  "the frame from {frame.from} to {frame.to} {fate}; its copies crossed {cables}{warning}"
}

fn address_lines(network: Network) -> List<Text> {
  network.switches.filter(switch => not switch.addresses.is_empty()).map(switch => {
    known = switch.addresses.map(address => "{address.computer} on port {address.port}")
    "switch {switch.id} has learned {known.join(", ")}"
  })
}

table timing(seconds: Size?) -> Text {
  none        => "never settled"
  some(0)     => "already settled"
  some(count) => "settled after {count} s"
}

pub fn story(scenario: Scenario, outcomes: [Outcome]) -> Text {
  var text = "", previous_tree = List<Text>()
  for at, outcome in outcomes {
    tree = tree_lines(outcome.network)
    var lines: List<Text> = if tree == previous_tree { ["the same tree"] } else { copy tree }
    lines.append(outcome.frames.map(frame_line))
    if not outcome.frames.is_empty() { lines.append(address_lines(outcome.network)) }

    text.add("Step {at + 1}, {scenario.steps[at].title()}: {timing(outcome.seconds)}\n")
    for line in lines { text.add("  {line}\n") }
    previous_tree = tree
  }

  text
}

fn entry_title(entry: Entry) -> Text {
  match entry.cause {
    :power_on => "{entry.second} s, power on"
    :tick => "{entry.second} s"
    :event(event, _) => "{entry.second} s, {event}"
  }
}

// The network only gives the switches and ports their names.
fn entry_lines(network: Network, entry: Entry) -> List<Text> {
  var lines = List<Text>()
  if entry.cause is :event(_, some(frame)) { lines.push(frame_line(frame)) }
  add_list(edit lines, "hello too old", entry.too_old.map(place => "{network.end(place)}"))

  var roles = Map.of(Role.all, role => (role, List<Text>()))
  var states = Map.of(State.all, state => (state, List<Text>()))
  for change in entry.changes {
    match change {
      :belief(at, root, cost) =>
        lines.push("switch {network.switches[at].id} has root {root} at cost {cost}")
      :role(place, role) => roles[role].push("{network.end(place)}")
      :state(place, state) => states[state].push("{network.end(place)}")
    }
  }

  for role, ports in roles {
    add_list(edit lines, if role == :root { "root port" } else { role.name }, ports)
  }

  for state, ports in states { add_list(edit lines, state.name, ports) }
  lines
}

pub fn second_by_second(timeline: Timeline) -> Text {
  var text = ""
  for entry in timeline.entries {
    text.add("  {entry_title(entry)}\n")
    for line in entry_lines(timeline.start, entry) { text.add("    {line}\n") }
  }

  text + "  split: {timeline.splits}\n  loop: {timeline.loops}\n"
}

pub fn difference_line(all_old: Timeline, mixed: Timeline) -> Text {
  when = if timeline.first_difference(all_old, mixed) is some((second, place)) {
    "first at {second} s, port {mixed.start.end(place)}"
  } else {
    "never"
  }

  "  differs from the old: {when}\n"
}
