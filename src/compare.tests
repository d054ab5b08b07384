import ./helpers { end, ring, settled_network }

fn three_steps() -> List<Outcome> {
  List.filled(3, Outcome { seconds: 31, network: settled_network(ring(4)), frames: [] })
}

test "plays that end alike have no difference, however long they took" {
  var slower = three_steps()
  slower[1].seconds = 50
  expect first_difference(three_steps(), slower) is none and first_breach(slower) is none
}

test "the first difference is by step, then by switch, then by port" {
  olds = three_steps()
  var others = three_steps()
  for (step_at, switch_at, port_at) in [(2, 0, 0), (1, 3, 0), (1, 1, 1), (1, 1, 0)] {
    edit port = others[step_at].network.switches[switch_at].ports[port_at]
    if each(true, false) { port.role = :blocked } else { port.state = :learning }
    expect first_difference(olds, others)
      == Difference { step_at, place: Place { switch_at, port_at } }
  }
}

test "the earliest step that doesn't settle on a sound tree is the breach" {
  var outcomes = three_steps()
  outcomes[2].seconds = none
  expect first_breach(outcomes) == :never_settled(2)
  outcomes[1].network.switches[2].ports[1].state = :forwarding
  expect first_breach(outcomes) == :unsound(1, :has_loop(end(3, 2), end(4, 1)))
}
