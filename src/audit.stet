// Checks a settled network against the rules of a spanning tree. It looks at the whole map, and
// trusts neither election.
import ./election { SwitchId }
import ./groups { Groups }
import ./network { End, Network }
import ./shape

pub type Fault =
  | has_loop(End, End)  // the link that closes it
  | is_split(End, End)  // an uncut cable whose switches no forwarding links join
  | wrong_root(id: SwitchId, chosen: SwitchId, lowest: SwitchId)

pub Fault is Shown {
  fn text(self) -> Text {
    match self {
      :has_loop(a, b) => "link {a}-{b} closes a loop"
      :is_split(a, b) => "no forwarding links join the switches of cable {a}-{b}"
      :wrong_root(id, chosen, lowest) => "switch {id} has root {chosen} in place of {lowest}"
    }
  }
}

pub fn first_fault(network: Network) -> Fault? {
  require shape.check(network)

  cables = network.cables().filter(place => network.port(place).view.is_up)
  var parts = Groups.new(network.switches.size), trees = Groups.new(network.switches.size)
  for near in cables {
    far = network.port(near).far
    _ = parts.join(near.switch_at, far.switch_at)
    if network.forwards(near) and not trees.join(near.switch_at, far.switch_at) {
      return :has_loop(network.end(near), network.end(far))
    }
  }

  for near in cables {
    far = network.port(near).far
    if trees.leader(near.switch_at) != trees.leader(far.switch_at) {
      return :is_split(network.end(near), network.end(far))
    }
  }

  for at, switch in network.switches {
    lowest = network.switches[parts.leader(at)].id
    if switch.root != lowest { return :wrong_root(switch.id, switch.root, lowest) }
  }

  none
}
