import ./helpers { ring, settled_network }

fn place(switch_at: Size, port_at: Size) -> Place { Place { switch_at, port_at } }

// If these terms fitted no real network, the proofs would be true and say nothing.
test "a ring that has settled has a loop of cables, which would forward but for its blocked port" {
  var network = settled_network(ring(3))
  round = [place(0, 1), place(1, 1), place(2, 1)]
  claim is_at_rest(network) and is_walk(network, 0, round, 0) and is_one_way(network, round)
  claim is_forwarding_walk(network, 0, round[..1], 1)
  claim not is_forwarding_walk(network, 0, round, 0)

  network.switches[2].ports[0].state = :forwarding
  claim is_forwarding_walk(network, 0, round, 0) and not is_at_rest(network)
}
