import ./compare
import ./helpers {
  DrawnCable, SmallId, cable, chain, drawn_wiring, end, scenario_text, settled_network,
}
import ./mistakes { Mistake }
import ./samples { uneven_triangle }
import ./scenario
import ./trial

// Returns the explanation of the first differing port, if there is one.
fn explanation(text: Str, replaced: [election.SwitchId], mistake: Mistake) -> Text? {
  lesson = scenario.parse(text) catch e { panic("{e.message}") }
  olds = trial.play(lesson, [], election.elect)
  others = trial.play(lesson, replaced, (id, ports) => mistakes.elect(mistake, id, ports))
  expect others.all(outcome => outcome.seconds is not none)
  found = try compare.first_difference(olds, others)
  difference(olds[found.step_at].network, "some new", others[found.step_at].network, found.place)
}

test "an old switch that's misled isn't blamed, and nor is a switch in another part" {
  input = "{uneven_triangle(4, 4, 19)}\nswitch 8 9\ncable 8:1 9:1 cost 4"
  expect explanation(input, [3, 9], :count_hops) == """
      With all old: it's designated and forwarding, because
        - it hears no hello, so no other port claims its cable
      With some new: it's blocked and blocking, because
        - port 1 beats port 2 as the way to the root: cost 4 is lower than cost 5
        - the hello from 3:1 beats its own: cost 1 is lower than cost 4
      With some new, these break the rules:
        - switch 3 claims root 1 at cost 1, where the rules give root 1 at cost 19

    """
}

test "every difference is traced to mistaken switches alone" (
  drawn: List<DrawnCable>,
  replaced: List<SmallId>,
  mistake: Mistake,
) {
  ids: List<election.SwitchId> = replaced.map(id => id)
  text = explanation(scenario_text(drawn_wiring(drawn)), ids, mistake) else return
  expect text.contains("With some new, these") and not text.contains("With all old, these")
  for id in 1..=7 {
    expect replaced.has(id) or not text.contains("- switch {id} ")
  }
}

test "the first field that differs is the reason" {
  offer = Offer { root: 1, cost: 8, sender: 2, sender_port: 3, port: 4 }
  for (loser, reason) in [
    (Offer { ..offer, root: 2, cost: 1 }, "root 1 is lower than root 2"),
    (Offer { ..offer, cost: 9, sender: 1 }, "cost 8 is lower than cost 9"),
    (Offer { ..offer, sender: 5, sender_port: 1 }, "sending switch 2 is lower than 5"),
    (Offer { ..offer, sender_port: 5, port: 1 }, "sending port 3 is lower than 5"),
    (Offer { ..offer, port: 5 }, "receiving port 4 is lower than 5"),
  ] {
    expect why_it_wins(offer, loser).ends_with(reason)
  }
}

test "each role has its reasons" {
  var wiring = chain(3)
  wiring.cables.push(cable(end(2, 3), end(3, 3)))
  [_, middle, last] = settled_network(wiring).switches else panic("there are three")
  expect reasons(middle, 0, :root) == ["it's the only port that hears of root 1"]
  expect reasons(last, 0, :root) == [
    "port 1 beats port 3 as the way to the root: both cost 2, and sending port 2 is lower than 3",
  ]
  expect reasons(last, 1, :down) == ["its cable is cut"]

  var outbidding = copy middle
  outbidding.ports[1].view.heard = election.Hello { root: 3, cost: 0, sender: 3, sender_port: 1 }
  expect reasons(outbidding, 1, :designated)
    == ["its own hello beats the one from 3:1: root 1 is lower than root 3"]
}

// Returns all that an explanation could truly say of a port, up to any ": ". A new kind of reason
// has to be added here, with what makes it true.
fn facts(switch: Switch, port_at: Size) -> List<Text> {
  view = switch.ports[port_at].view
  if not view.is_up { return ["its cable is cut"] }
  hello = view.heard else return ["it hears no hello, so no other port claims its cable"]

  var found = List<Text>()
  if switch.ports.count(port => port.view.heard?.root == hello.root) == 1 {
    found.push("it's the only port that hears of root {hello.root}")
  }

  ways = switch.ports.filter_map(port => {
    heard = try port.view.heard
    cost = heard.cost + port.view.cable_cost
    (heard.root, cost, heard.sender, heard.sender_port, port.view.number)
  })

  for way in ways {
    for worse in ways.filter(other => way < other) {
      found.push("port {way.4} beats port {worse.4} as the way to the root")
    }
  }

  ruling = switch.by_the_rules()
  far = "{hello.sender}:{hello.sender_port}"
  own = (ruling.root, ruling.cost, switch.id, view.number)
  if (hello.root, hello.cost, hello.sender, hello.sender_port) < own {
    found.push("the hello from {far} beats its own")
  } else {
    found.push("its own hello beats the one from {far}")
  }

  found
}

test "every port has a reason for its role, and every reason is true" (
  first: DrawnCable,
  others: List<DrawnCable>,
  replaced: List<SmallId>,
  mistake: Mistake?,
) {
  set_time_limit(120s)
  wiring = drawn_wiring([first] + others)
  lesson = scenario.parse("{scenario_text(wiring)}cut {wiring.cables[0].a}")
  outcomes =
    trial.play(lesson, replaced.map(id => id), (id, ports) => mistakes.elect(mistake, id, ports))

  for switch in outcomes.flat_map(outcome => outcome.network.switches) {
    for port_at, role in switch.by_the_rules().roles {
      given = reasons(switch, port_at, role)
      expect not given.is_empty()
      for reason in given { expect facts(switch, port_at).has(reason.cut_text(": ").0) }
    }
  }
}
