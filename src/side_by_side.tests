const pair = "switch 1 2\ncable 1:1 2:1"

fn findings(decide: nonblocking fn(SwitchId, List<PortView>) -> Decision) -> Findings {
  run(scenario.parse(pair), lineup.mixes([1, 2], []), decide)
}

test "a wrong root fails, even if every port is the same" {
  found = findings((id, ports) => {
    right = election.elect(id, ports)
    Decision { ..right, root: if id == 2 { 2 } else { right.root } }
  })

  expect not found.has_passed
  expect found.text.contains(
    "With 1 new: the same ports as the old; a sound tree after every step\n"
  )
  expect found.text.contains(
    "With all new: the same ports as the old; after step 1, switch 2 has root 2 in place of 1\n"
  )
}

test "switches that outbid each other forever are reported, and don't hang the command" {
  var cost = 0
  found = findings((id, ports) => {
    cost += 1
    Decision { root: id, cost, roles: ports.map(_ => election.Role.designated) }
  })

  expect not found.has_passed
  expect found.text.contains("With all new: port 2:1 differs at step 1; step 1 never settles\n")
}
