// What the proofs need of a snapshot from the C simulator, whatever its switches have decided.
import ./network { Network, Place, Port, Switch }

pub spec fn has_port(network: Network, place: Place) -> Bool {
  place.switch_at < network.switches.size
    and place.port_at < network.switches[place.switch_at].ports.size
}

pub spec fn port_at(network: Network, place: Place) -> Port {
  require has_port(network, place)

  network.switches[place.switch_at].ports[place.port_at]
}

// The port's cable ends at another port, which leads back here and agrees on whether it's cut.
pub spec fn has_two_ends(network: Network, switch_at: Int, at: Int, port: Port) -> Bool {
  if not has_port(network, port.far) { return false }
  far = port_at(network, port.far)
  (far.far.switch_at, far.far.port_at) == (switch_at, at)
    and (port.far.switch_at, port.far.port_at) != (switch_at, at)
    and far.view.is_up == port.view.is_up
}

pub spec fn ids_rise(switches: [Switch]) -> Bool {
  every a in 0..switches.size {
    every b in 0..a { switches[b].id < switches[a].id }
  }
}

pub spec fn numbers_rise(ports: [Port]) -> Bool {
  every a in 0..ports.size {
    every b in 0..a { ports[b].view.number < ports[a].view.number }
  }
}

pub spec fn is_well_formed(network: Network) -> Bool {
  ids_rise(network.switches) and every switch_at, switch in network.switches {
    numbers_rise(switch.ports)
      and every at, port in switch.ports { has_two_ends(network, switch_at, at, port) }
  }
}

fn check_cable(network: Network, near: Place, port: Port) -> Bool {
  claim result == has_two_ends(network, near.switch_at, near.port_at, port)

  far = network.switches.get(port.far.switch_at)?.ports.get(port.far.port_at) else return false
  far.far == near and port.far != near and far.view.is_up == port.view.is_up
}

fn check_ports(network: Network, switch_at: Size, ports: [Port]) -> Bool {
  claim result
    == (numbers_rise(ports)
      and every at, port in ports { has_two_ends(network, switch_at, at, port) })

  for at, port in ports {
    if at > 0 and ports[at - 1].view.number >= port.view.number { return false }
    if not check_cable(network, Place { switch_at, port_at: at }, port) { return false }
  }

  true
}

// Only a bug in the simulator can make this false.
pub fn check(network: Network) -> Bool {
  claim result == is_well_formed(network)

  for at, switch in network.switches {
    if at > 0 and network.switches[at - 1].id >= switch.id { return false }
    if not check_ports(network, at, switch.ports) { return false }
  }

  true
}
