import ./helpers { DrawnCable, drawn_wiring, end, ring, settled_network }

test "whatever the old switches settle on is at rest" (drawn: List<DrawnCable>) {
  expect first_lapse(settled_network(drawn_wiring(drawn))) is none
}

test "a switch that breaks a tie the wrong way is named, though its tree is sound" {
  var network = settled_network(ring(4))
  edit ports = network.switches[2].ports
  (ports[0].role, ports[0].state) = (:blocked, :blocking)
  (ports[1].role, ports[1].state) = (:root, :forwarding)
  expect first_lapse(network) == :disobeys(3)
}

test "a port that's still waiting is named, even on a spare link" {
  var network = settled_network(ring(4))
  network.switches[3].ports[0].state = :learning
  expect first_lapse(network) == :is_restless(end(4, 1))
}

test "a blocked port that's still listening or learning is named" {
  var network = settled_network(ring(4))
  network.switches[2].ports[1].state = each(:listening, :learning)
  expect first_lapse(network) == :is_restless(end(3, 2))
}
