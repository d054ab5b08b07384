// What it is for a network to be at rest under the rules, and a check that one is.
import ./election { Hello, SwitchId, obeys_rules }
import ./network { End, Network, Port, State, Switch }
import ./shape { has_port, port_at }

// The port's cable has two ends, which agree on whether it's cut. The port holds just what the far
// end is sending, and has finished waiting to forward.
pub spec fn is_port_at_rest(
  network: Network,
  switch_at: Int,
  at: Int,
  id: Int,
  port: Port,
) -> Bool {
  if not has_port(network, port.far) { return false }
  neighbor = network.switches[port.far.switch_at]
  far = port_at(network, port.far)
  holds_what_is_sent = match port.view.heard {
    none => far.role != :designated
    some(hello) => far.role == :designated
      and (hello.root, hello.cost) == (neighbor.root, neighbor.cost)
      and (hello.sender, hello.sender_port) == (neighbor.id, far.view.number)
  }

  (far.far.switch_at, far.far.port_at) == (switch_at, at)
    and (neighbor.id, far.view.number) != (id, port.view.number)
    and far.view.is_up == port.view.is_up
    and holds_what_is_sent
    and (port.state == :forwarding) == (port.role is :root | :designated)
    and port.state is not :listening | :learning
}

pub spec fn is_obedient(switch: Switch) -> Bool {
  views = switch.ports.map(port => port.view)
  obeys_rules(switch.id, views, switch.root, switch.cost, switch.ports.map(port => port.role))
}

// What the proofs in spanning_tree.stet assume. It's more than having settled, which only means
// that a second has passed without change.
pub spec fn is_at_rest(network: Network) -> Bool {
  every switch_at, switch in network.switches {
    is_obedient(switch)
      and (every at, port in switch.ports {
        is_port_at_rest(network, switch_at, at, switch.id, port)
      })
      and every other_at, other in network.switches {
        if other.id == switch.id { other_at == switch_at }
      }
  }
}

pub type Lapse = disobeys(SwitchId) | is_restless(End)

pub Lapse is Shown {
  fn text(self) -> Text {
    match self {
      :disobeys(id) => "switch {id} breaks the rules of the election"
      :is_restless(end) => "port {end} hasn't come to rest"
    }
  }
}

fn obeys(switch: Switch) -> Bool {
  proved require shape.numbers_rise(switch.ports)
  claim result == is_obedient(switch)

  ruling = switch.by_the_rules()
  (switch.root, switch.cost) == (ruling.root, ruling.cost)
    and switch.ports.map(port => port.role) == ruling.roles
}

fn has_come_to_rest(network: Network, port: Port) -> Bool {
  neighbor = network.switches[port.far.switch_at]
  far = network.port(port.far)
  sent: Hello? = if far.role == :designated {
    Hello {
      root: neighbor.root,
      cost: neighbor.cost,
      sender: neighbor.id,
      sender_port: far.view.number,
    }
  } else {
    none
  }

  final_state: State = if port.role is :root | :designated { :forwarding } else { :blocking }
  port.view.heard == sent and port.state == final_state
}

pub fn first_lapse(network: Network) -> Lapse? {
  require shape.check(network)

  claim (result is none) == is_at_rest(network)

  for switch in network.switches {
    if not obeys(switch) { return :disobeys(switch.id) }
    for port in switch.ports {
      if not has_come_to_rest(network, port) {
        return :is_restless(End { switch_id: switch.id, port: port.view.number })
      }
    }
  }

  none
}
