import ./helpers { ring, settled_network }

// If being wired alike took in the decisions too, the proof would be true and say nothing.
test "networks are wired alike whatever their switches decide, but not if a cable's cost differs" {
  network = settled_network(ring(4))
  var other = copy network
  other.switches[2].root = 3
  other.switches[2].cost = 0
  other.switches[2].ports[0].role = :blocked
  other.switches[2].ports[0].state = :blocking
  other.switches[2].ports[0].view.heard = none
  claim is_at_rest(network) and are_wired_alike(network, other)

  other.switches[2].ports[0].view.cable_cost = 2
  claim not are_wired_alike(network, other)
}
