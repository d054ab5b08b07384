// Well-known mistakes that the new switches can make on purpose, so that a class can see what each
// does to a network. They wrap the real election, which knows nothing of them.
import ./election { Decision, PortView, Role, SwitchId }

pub type Mistake =
  | count_hops       // takes every cable to cost 1
  | skip_tie_breaks  // takes the first port of those with the cheapest path
  | never_block      // forwards on spare links too

fn with_first_cheapest_port(id: SwitchId, ports: [PortView]) -> Decision {
  var decision = election.elect(id, ports)
  root_port = decision.roles.find(:root) else return decision
  first = ports.find_where(port => {
    port.offer(id) is some(offer) and offer.root == decision.root and offer.cost == decision.cost
  }) else panic("the root port has that offer")

  decision.roles.swap(root_port, first)
  decision
}

fn without_blocking(take decision: Decision) -> Decision {
  roles = decision.roles.map(role => if role == :blocked { Role.designated } else { role })
  Decision { ..decision, roles }
}

pub fn elect(mistake: Mistake?, id: SwitchId, ports: [PortView]) -> Decision {
  claim if mistake is none {
    election.obeys_rules(id, ports, result.root, result.cost, result.roles)
  }

  match mistake {
    none => election.elect(id, ports)
    some(:count_hops) => election.elect(id, ports.map(port => PortView { ..port, cable_cost: 1 }))
    some(:skip_tie_breaks) => with_first_cheapest_port(id, ports)
    some(:never_block) => without_blocking(election.elect(id, ports))
  }
}
