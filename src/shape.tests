import ./helpers { ring, settled_network }

type Damage = same_id | same_number | no_such_end | one_way_cable | own_end | half_cut

test "a snapshot has to be in order, with two ends to each cable" {
  var network = settled_network(ring(3))
  expect check(network)

  edit switch = network.switches[1]
  match each(Damage.all) {
    :same_id => switch.id = 1
    :same_number => switch.ports[1].view.number = 1
    :no_such_end => switch.ports[0].far.switch_at = 3
    :one_way_cable => switch.ports[0].far.port_at = 0
    :own_end => {
      switch.ports[0].far = Place { switch_at: 1, port_at: 0 }
      network.switches[0].ports[1].far = Place { switch_at: 0, port_at: 1 }
    }
    :half_cut => switch.ports[0].view.is_up = false
  }

  expect not check(network)
}
