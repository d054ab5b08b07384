// Explains a differing port: what the rules make of it in each network, and who broke them.
import ./election { Offer, Role }
import ./network { Network, Place, Switch }

table role_name(role: Role) -> Str {
  :root       => "the root port"
  :designated => "designated"
  :blocked    => "blocked"
  :down       => "down"
}

fn why_it_wins(winner: Offer, loser: Offer) -> Text {
  if winner.root != loser.root { return "root {winner.root} is lower than root {loser.root}" }
  if winner.cost != loser.cost { return "cost {winner.cost} is lower than cost {loser.cost}" }

  (tie_breaker, lower, higher) = if winner.sender != loser.sender {
    ("sending switch", winner.sender, loser.sender)
  } else if winner.sender_port != loser.sender_port {
    ("sending port", winner.sender_port, loser.sender_port)
  } else {
    ("receiving port", winner.port, loser.port)
  }

  "both cost {winner.cost}, and {tie_breaker} {lower} is lower than {higher}"
}

fn path_contest(winner: Offer, loser: Offer) -> Text {
  "port {winner.port} beats port {loser.port} as the way to the root: {why_it_wins(winner, loser)}"
}

// Says why a port is the root port, or why it lost to the one that is.
fn path_reason(switch: Switch, port_at: Size) -> Text? {
  offer = try switch.ports[port_at].view.offer(switch.id)
  var ranked = switch.ports.filter_map(port => port.view.offer(switch.id))
  ranked.sort_with((a, b) => a.beats(b))
  if ranked[0] != offer { return path_contest(ranked[0], offer) }
  if ranked.get(1) is some(runner_up) { return path_contest(offer, runner_up) }
  "it's the only port that hears of root {offer.root}"
}

// Says which end of its cable is designated, for a port that isn't the root port.
fn cable_reason(switch: Switch, port_at: Size) -> Text {
  view = switch.ports[port_at].view
  hello = view.heard else return "it hears no hello, so no other port claims its cable"
  ruling = switch.by_the_rules()

  // Hellos are ranked by an Offer's first four fields, in the same order. So these two are put in
  // Offers, to be compared and worded as ways to the root are. They're compared as they'd be sent,
  // without the cable's cost. Both get the same receiving port, so that it can't decide.
  port = view.number
  own = Offer { root: ruling.root, cost: ruling.cost, sender: switch.id, sender_port: port, port }
  far = Offer {
    root: hello.root,
    cost: hello.cost,
    sender: hello.sender,
    sender_port: hello.sender_port,
    port,
  }

  far_name = "{hello.sender}:{hello.sender_port}"
  if far.beats(own) {
    "the hello from {far_name} beats its own: {why_it_wins(far, own)}"
  } else {
    "its own hello beats the one from {far_name}: {why_it_wins(own, far)}"
  }
}

fn reasons(switch: Switch, port_at: Size, role: Role) -> List<Text> {
  if role == :down { return ["its cable is cut"] }
  var lines = List<Text>()
  if path_reason(switch, port_at) is some(reason) { lines.push(reason) }
  if role != :root { lines.push(cable_reason(switch, port_at)) }
  lines
}

fn account(name: Str, network: Network, place: Place) -> Text {
  switch = network.switches[place.switch_at]
  port = network.port(place)
  role = switch.by_the_rules().roles[place.port_at]
  verdict = if role == port.role {
    ", because"
  } else {
    ", but by the rules it's {role_name(role)}, because"
  }

  var text = "  With {name}: it's {role_name(port.role)} and {port.state.name}{verdict}\n"
  for reason in reasons(switch, place.port_at, role) { text.add("    - {reason}\n") }
  text
}

// Says how a switch's decision departs from the rules, given what it has heard.
fn departure(switch: Switch) -> Text? {
  ruling = switch.by_the_rules()
  if (switch.root, switch.cost) != (ruling.root, ruling.cost) {
    return "claims root {switch.root} at cost {switch.cost}, "
      + "where the rules give root {ruling.root} at cost {ruling.cost}"
  }

  for at, port in switch.ports {
    if port.role == ruling.roles[at] { continue }
    return "makes port {port.view.number} {role_name(port.role)}, "
      + "where by the rules it's {role_name(ruling.roles[at])}"
  }

  none
}

// Returns the positions of the switches that uncut cables join to this one, nearest first.
fn part_around(network: Network, start: Size) -> List<Size> {
  var queue = Deque<Size>(), seen = Set.of([start])
  queue.push_back(start)
  while queue.pop_front() is some(at) {
    for port in network.switches[at].ports {
      if port.view.is_up and not seen.has(port.far.switch_at) {
        seen.add(port.far.switch_at)
        queue.push_back(port.far.switch_at)
      }
    }
  }

  seen.keys()
}

// A port can differ though its own switch is right, since wrong hellos mislead it. So this looks at
// every switch that it could have heard from.
fn culprits(name: Str, network: Network, place: Place) -> Text {
  lines = part_around(network, place.switch_at).filter_map(at => {
    switch = network.switches[at]
    "    - switch {switch.id} {try departure(switch)}\n"
  })

  if lines.is_empty() { "" } else { "  With {name}, these break the rules:\n{lines.join("")}" }
}

// `name` is that of the mix that `other` came from.
pub fn difference(old_network: Network, name: Str, other: Network, place: Place) -> Text {
  account("all old", old_network, place)
    + account(name, other, place)
    + culprits("all old", old_network, place)
    + culprits(name, other, place)
}
