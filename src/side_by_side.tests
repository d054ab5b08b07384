import random
import ./election { Decision, SwitchId }
import ./helpers { chain, mesh, scenario_text, settled_network }
import ./mistakes { Mistake }

const pair = "switch 1 2\ncable 1:1 2:1"

fn findings(decide: Decide) -> Findings {
  run(scenario.parse(pair), lineup.mixes([1, 2], []), decide)
}

test "a wrong root fails, even if every port is the same" {
  found = findings((id, ports) => {
    right = election.elect(id, ports)
    Decision { ..right, root: if id == 2 { 2 } else { right.root } }
  })

  expect not found.has_passed
  expect found.text.contains(
    "With 1 new: the same ports as the old; a sound tree after every step\n"
  )
  expect found.text.contains(
    "With all new: the same ports as the old; after step 1, switch 2 has root 2 in place of 1\n"
  )
}

test "switches that outbid each other forever are reported, and don't hang the command" {
  var cost = 0
  found = findings((id, ports) => {
    cost += 1
    Decision { root: id, cost, roles: ports.map(_ => election.Role.designated) }
  })

  expect not found.has_passed
  expect found.text.contains("With all new: port 2:1 differs at step 1; step 1 never settles\n")
}

// The old network is played first, so it's the one that gets these answers.
test "a breach in the old network fails, even if every mix is sound and has the same ports" {
  var broken = settled_network(chain(2))
  broken.switches[1].root = 2
  Simulators.snapshot.answer_next(broken)
  found = findings(election.elect)
  expect not found.has_passed
  expect found.text.ends_with("""
    With all old: after step 1, switch 2 has root 2 in place of 1
    With 1 new: the same ports as the old; a sound tree after every step
    With all new: the same ports as the old; a sound tree after every step

    """)
}

test "an old network that never settles fails the run" {
  Simulators.run_until.answer_next(:ok(none))
  found = run(scenario.parse(pair), [], election.elect)
  expect not found.has_passed and found.text.starts_with("Step 1, power on: never settled\n")
  expect found.text.ends_with("With all old: step 1 never settles\n")
}

test "a needed link that a new switch blocks is reported as a split" {
  found = findings((id, ports) => {
    Decision { ..election.elect(id, ports), roles: [election.Role.blocked] }
  })

  expect not found.has_passed
  expect found.text.contains(
    "With 1 new: port 1:1 differs at step 1; "
      + "after step 1, no forwarding links join the switches of cable 1:1-2:1\n"
  )
}

test "a wrong cost fails, though it leaves the same tree, unless it's a mistake made on purpose" {
  has_mistake = each(false, true)
  found = run(scenario.parse(pair), lineup.mixes([1, 2], []), (id, ports) => {
    right = election.elect(id, ports)
    Decision { ..right, cost: 2 * right.cost }
  }, has_mistake)

  expect found.has_passed == has_mistake
  expect has_mistake
    or found.text.ends_with(
      "With all new: the same ports as the old; after step 1, switch 2 breaks the rules of the election\n"
    )
}

test "the old network has to come to rest, even if the new switches make a mistake" {
  var restless = settled_network(chain(2))
  restless.switches[0].ports[0].view.heard = election.Hello {
    root: 2,
    cost: 0,
    sender: 2,
    sender_port: 1,
  }

  Simulators.snapshot.answer_next(restless)
  found = run(scenario.parse(pair), [], election.elect, has_mistake: each(false, true))
  expect not found.has_passed
  expect found.text.ends_with("With all old: after step 1, port 1:2 hasn't come to rest\n")
}

fn subsets(ids: [SwitchId]) -> List<List<SwitchId>> {
  var all: List<List<SwitchId>> = [[]]
  for id in ids { all.append(all.map(others => others + [id])) }
  all
}

// Four switches have few enough mixes to play them all, whichever ones the report tried.
test "whatever networks the report says agree, they do" (
  seed: u32,
  mistake: Mistake?,
  is_chosen: Bool,
) {
  var rng = random.new(seed)
  lesson = scenario.parse(scenario_text(mesh(edit rng, 4, reach: 3, costs: [3, 4])))
  ids = lesson.wiring.switches
  tried = lineup.mixes(ids, ids.filter(_ => is_chosen and rng.chance(0.5)))
  text =
    run(lesson, tried, (id, ports) => mistakes.elect(mistake, id, ports), mistake is not none).text

  olds = trial.play(lesson, [], election.elect)
  differing = subsets(ids).filter(replaced => {
    outcomes = trial.play(lesson, replaced, (id, ports) => mistakes.elect(mistake, id, ports))
    compare.first_difference(olds, outcomes) is not none
  })

  // A line speaks for every mix, unless it says which ones it means.
  for line in text.lines().filter(line => line.contains("the same")) {
    meant = if tried.first_where(mix => line.starts_with("With {mix.name}: ")) is some(mix) {
      [mix].map(one => one.replaced)
    } else if line.contains("that were tried") {
      tried.map(one => one.replaced)
    } else {
      subsets(ids)
    }

    expect (line, meant.filter(replaced => differing.has(replaced))) == (line, [])
  }
}
