// Compares the timelines with a slow model, which keeps the network of every second, quiet or not.
import ./drawn_events { DrawnEvent, step_text }
import ./election { Decision, PortView }
import ./helpers { DrawnCable, SmallId, drawn_wiring, scenario_text }
import ./mistakes { Mistake }
import ./network { Network, Place, Timers }
import ./samples { hanging_triangle }

fn port_line(label: Str, network: Network, is_listed: fn(Place) -> Bool) -> Text {
  names = network.places().filter(is_listed).map(place => "{network.end(place)}")
  if names.is_empty() { "" } else { "    {label}: {names.join(" ")}\n" }
}

fn listing(before: Network, after: Network, has_aged: Bool) -> Text {
  var text = port_line("hello too old", after, place => {
    has_aged and before.port(place).view.heard is not none and after.port(place).view.heard is none
  })

  for at, switch in after.switches {
    if switch.root != before.switches[at].root or switch.cost != before.switches[at].cost {
      text.add("    switch {switch.id} has root {switch.root} at cost {switch.cost}\n")
    }
  }

  for label in ["root port", "designated", "blocked", "down"] {
    role = label.cut(' ').0
    text.add(port_line(label, after, place => {
      after.port(place).role.name == role and before.port(place).role.name != role
    }))
  }

  for state in ["blocking", "listening", "learning", "forwarding"] {
    text.add(port_line(state, after, place => {
      after.port(place).state.name == state and before.port(place).state.name != state
    }))
  }

  text
}

fn count_parts(network: Network, links: [Place]) -> Int {
  var parts = List.filled_by(network.switches.size, at => at)
  for link in links {
    (near, far) = (parts[link.switch_at], parts[network.port(link).far.switch_at])
    parts = parts.map(one => if one == far { near } else { one })
  }

  Set.of(parts).size
}

fn forwarding_links(network: Network) -> List<Place> {
  network.cables().filter(place => network.forwards(place))
}

fn is_split(network: Network) -> Bool {
  uncut = network.cables().filter(place => network.port(place).view.is_up)
  count_parts(network, forwarding_links(network)) > count_parts(network, uncut)
}

// Each tree has one link fewer than it has switches.
fn has_loop(network: Network) -> Bool {
  links = forwarding_links(network)
  links.size > network.switches.size - count_parts(network, links)
}

fn span_text(seconds: [Bool]) -> Text {
  var found = List<Text>()
  for from, is_so in seconds {
    if not is_so or (from > 0 and seconds[from - 1]) { continue }
    found.push(match seconds[from..].find(false) {
      some(length) => "{from} s to {from + length} s"
      none => "{from} s onward"
    })
  }

  if found.is_empty() { "never" } else { found.join(", ") }
}

// `seconds` has the network as each second ended.
type Film { text: Text, seconds: List<Network> }

// Returns false if the network had settled.
fn Film.tick(edit self, edit simulator: Simulator, decide: Decide) -> Bool {
  before = simulator.snapshot()
  has_changed = simulator.run_until(:settled, 1, decide) is none
  after = simulator.snapshot()
  lines = listing(before, after, true)
  if not lines.is_empty() { @text.add("  {@seconds.size} s\n{lines}") }
  @seconds.push(after)
  has_changed
}

fn film_step(edit simulator: Simulator, step: Step, decide: Decide) -> Film {
  var film = Film { text: "", seconds: [simulator.snapshot()] }
  match step {
    :power_on => film.text.add("  0 s, power on\n")
    :events(events) => for event in events {
      if event is :wait(seconds) {
        for _ in 0..seconds { _ = film.tick(edit simulator, decide) }
        continue
      }

      now = film.seconds.size - 1
      film.text.add("  {now} s, {event}\n")
      if trial.play_event(edit simulator, event, decide) is some(frame) {
        film.text.add("    {report.frame_line(frame)}\n")
      }

      film.text.add(listing(film.seconds[now], simulator.snapshot(), false))
      film.seconds[now] = simulator.snapshot()
    }
  }

  for _ in 0..simulator.settling_limit() {
    if not film.tick(edit simulator, decide) { break }
  }

  film
}

fn parting_text(olds: [Network], others: [Network]) -> Text {
  for second in 0..max(olds.size, others.size) {
    a = olds[min(second, olds.size - 1)]
    b = others[min(second, others.size - 1)]
    for place in a.places() {
      if a.port(place).role != b.port(place).role or a.port(place).state != b.port(place).state {
        return "first at {second} s, port {a.end(place)}"
      }
    }
  }

  "never"
}

// Returns the timelines, once it has compared them with the model's.
fn checked_run(input: Str, replaced: [SwitchId], numbers: [Int], decide: Decide) -> Text {
  lesson = scenario.parse(input)
  outcomes = trial.play(lesson, replaced, decide)
  var text = "", mixed = trial.power_on(lesson, replaced), all_old = trial.power_on(lesson, [])
  for at, step in lesson.steps {
    film = film_step(edit mixed, step, decide)
    olds = film_step(edit all_old, step, decide).seconds
    expect film.seconds.last() == outcomes[at].network  // That's the network of the report.
    if not numbers.has(at + 1) { continue }

    text.add("\nStep {at + 1} with a mix, second by second:\n{film.text}")
    text.add("  split: {span_text(film.seconds.map(is_split))}\n")
    text.add("  loop: {span_text(film.seconds.map(has_loop))}\n")
    if not replaced.is_empty() {
      text.add("  differs from the old: {parting_text(olds, film.seconds)}\n")
    }
  }

  expect run(lesson, Mix { name: "a mix", replaced }, numbers, decide) == text
  text
}

type DrawnEvents = List<DrawnEvent> where 1 <= it.size <= 8
type DrawnSteps = List<(DrawnEvents, Bool)> where it.size <= 4

test "every timeline is the model's, whatever the mix, the mistake and the steps watched" (
  first: DrawnCable,
  others: List<DrawnCable>,
  replaced: List<SmallId>,
  mistake: Mistake?,
  is_first_watched: Bool,
  steps: DrawnSteps,
  timers: Timers,
) {
  set_time_limit(120s)
  wiring = drawn_wiring([first] + others)
  var input = scenario_text(wiring), numbers = List<Int>()
  input.add(each("", "max-age {timers.max_age}\nforward-delay {timers.forward_delay}\n"))
  if is_first_watched { numbers.push(1) }
  for at, (events, is_watched) in steps {
    if is_watched { numbers.push(at + 2) }
    input.add(step_text(events, wiring))
  }

  _ = checked_run(input, replaced.map(id => id), numbers, (id, ports) => {
    mistakes.elect(mistake, id, ports)
  })
}

test "a large network's loop has a span, though no frame meets it" {
  text = checked_run("{hanging_triangle(switches: 60)}\ncut 1:1", [], [2], election.elect)
  expect text.lines().last() == "  loop: 35 s to 62 s"
}

// Two of these raise each other's costs forever.
fn outbid(id: SwitchId, ports: [PortView]) -> Decision {
  cost = ports.sum(port => port.heard?.cost else 0) + 1
  Decision { root: id, cost, roles: ports.map(_ => election.Role.designated) }
}

test "a step that never settles is watched until it's given up, and the next goes on from there" {
  input = "switch 1 2\ncable 1:1 2:1\nwait 5"
  text = checked_run(input, [1, 2], [1, 2], (id, ports) => outbid(id, ports))
  expect text.contains("""
      185 s
        switch 1 has root 1 at cost 365
        switch 2 has root 2 at cost 365
      split: never
    """)
}
