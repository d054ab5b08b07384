// Checks a network against the rules of a spanning tree. It looks at the whole map, and trusts
// neither election.
part audit_proofs

import ./election { SwitchId }
import ./groups { Groups }
import ./network { End, Network, Place, are_in_order, comes_before }
import ./routes { are_grouped, is_forest, is_route, is_uncut }
import ./shape { is_well_formed }
import ./walks {
  Walk, are_cabled, are_linked, far_end, forwards, has_lowest_roots, has_no_loop, has_no_split,
  is_forwarding_walk, is_sound_tree, is_walk,
}

pub type Fault =
  | has_loop(End, End)  // the link that closes it
  | is_split(End, End)  // an uncut cable whose switches no forwarding links join
  | wrong_root(id: SwitchId, chosen: SwitchId, lowest: SwitchId)

pub Fault is Shown {
  fn text(self) -> Text {
    match self {
      :has_loop(a, b) => "link {a}-{b} closes a loop"
      :is_split(a, b) => "no forwarding links join the switches of cable {a}-{b}"
      :wrong_root(id, chosen, lowest) => "switch {id} has root {chosen} in place of {lowest}"
    }
  }
}

// The first fault against each rule. A network that hasn't settled may break them all at once.
pub data Faults { looped: Fault? = none, split: Fault? = none, wrong_root: Fault? = none }

pub fn faults(network: Network) -> Faults {
  require shape.check(network)

  // Each rule has a fault just when it's broken, whatever the others do.
  claim if has_no_loop(network) {
    result.looped is none
  } else {
    result.looped is some(:has_loop(_, _))
  }

  claim if has_no_split(network) {
    result.split is none
  } else {
    result.split is some(:is_split(_, _))
  }

  claim if has_lowest_roots(network) {
    result.wrong_root is none
  } else {
    result.wrong_root is some(:wrong_root(_, _, _))
  }

  var found = Faults {}
  cables = network.cables().filter(place => network.port(place).view.is_up)
  var parts = Groups.new(network.switches.size), trees = Groups.new(network.switches.size)
  spec var links: [Place] = []
  proof routes.each_is_alone_at_first(network, parts.leaders)
  for at, near in cables {
    // `parts` has what the cables so far join, and `trees` what those that forward do.
    invariant are_grouped(network, cables[..at], parts.leaders)
      and are_those_that_forward(network, links, cables[..at])
      and are_grouped(network, links, trees.leaders)
    invariant if found.looped is none {
      is_forest(network, links)
    } else {
      found.looped is some(:has_loop(_, _)) and not has_no_loop(network)
    }

    far = network.port(near).far
    proof the_next_cable(network, cables, at, links, parts.leaders, trees.leaders)
    _ = parts.join(near.switch_at, far.switch_at)
    if network.forwards(near) and not trees.join(near.switch_at, far.switch_at) {
      if found.looped is none {
        found.looped = :has_loop(network.end(near), network.end(far))
      }
    }

    spec links = if forwards(network, near) { links + [near] } else { links }
  }

  proof the_groups_decide(network, cables, links, parts.leaders, trees.leaders)
  spec leaders = trees.leaders
  for at, near in cables {
    invariant every cable in cables[..at] { is_inside(network, leaders, cable) }

    far = network.port(near).far
    if trees.leader(near.switch_at) != trees.leader(far.switch_at) {
      found.split = :is_split(network.end(near), network.end(far))
      break
    }
  }

  for at, switch in network.switches {
    lowest = network.switches[parts.leader(at)].id
    if switch.root != lowest {
      found.wrong_root = :wrong_root(switch.id, switch.root, lowest)
      break
    }
  }

  found
}

pub fn first_fault(network: Network) -> Fault? {
  require shape.check(network)

  // It passes just the sound trees, and a fault that it reports is of a rule that's really broken.
  claim match result {
    none => is_sound_tree(network)
    some(:has_loop(_, _)) => not has_no_loop(network)
    some(:is_split(_, _)) => not has_no_split(network)
    some(:wrong_root(_, _, _)) => not has_lowest_roots(network)
  }

  found = faults(network)
  found.looped else found.split else found.wrong_root
}
