// The new loop-prevention logic. From what its own ports have heard, a switch chooses a root and
// gives each port a role.

pub type SwitchId = Int where 0 <= it
pub type PortNumber = Int where 0 <= it

// Costs are bounded so that the simulator's 64 bits can hold the sum along any path.
pub const max_cable_cost = 4_294_967_295
pub type CableCost = Int where 1 <= it <= max_cable_cost
pub type PathCost = Int where 0 <= it <= 1 << 62

// The message that switches exchange: "I reach this root at this cost."
pub data Hello { root: SwitchId, cost: PathCost, sender: SwitchId, sender_port: PortNumber }

// All that a switch knows about one of its ports.
pub data PortView { number: PortNumber, cable_cost: CableCost, is_up: Bool, heard: Hello? }

pub type Role =
  | root        // the switch's way to the root
  | designated  // the end of its cable that's nearer to the root, and that sends the hellos
  | blocked     // a spare way to the root
  | down        // its cable is cut

// `roles` is in the order of the ports.
pub data Decision { root: SwitchId, cost: Int, roles: List<Role> }

// How the new switches decide: by `elect`, or by something that stands in for it.
pub type Decide = nonblocking fn(SwitchId, List<PortView>) -> Decision

// A way to a root. Offers compare field by field and the lower wins, so the last three fields are
// the tie-breakers, in order.
pub data Offer { root: SwitchId, cost: Int, sender: Int, sender_port: Int, port: Int }

pub fn Offer.beats(self, other: Offer) -> Bool {
  (@root, @cost, @sender, @sender_port, @port)
    < (other.root, other.cost, other.sender, other.sender_port, other.port)
}

// Returns the way through this port, if it leads to a better root than the switch itself.
pub fn PortView.offer(self, id: SwitchId) -> Offer? {
  hello = try @heard
  if not @is_up or hello.root >= id { return none }

  Offer {
    root: hello.root,
    cost: hello.cost + @cable_cost,
    sender: hello.sender,
    sender_port: hello.sender_port,
    port: @number,
  }
}

// Says whether the far end's hello beats the one that this port would send.
pub fn PortView.is_outbid(self, id: SwitchId, root: SwitchId, cost: Int) -> Bool {
  hello = @heard else return false
  (hello.root, hello.cost, hello.sender, hello.sender_port) < (root, cost, id, @number)
}

spec fn leads(best: (Size, Offer)?, id: SwitchId, ports: [PortView]) -> Bool {
  (at, leader) = best else return every port in ports { port.offer(id) is none }
  at < ports.size and ports[at].offer(id) == leader and every port in ports {
    if port.offer(id) is some(offer) { not offer.beats(leader) }
  }
}

// Returns the position of the port with the best offer, and that offer.
fn best_offer(id: SwitchId, ports: [PortView]) -> (Size, Offer)? {
  claim leads(result, id, ports)

  var best: (Size, Offer)? = none
  for at, port in ports {
    offer = port.offer(id) else continue
    if best is some((_, leader)) and not offer.beats(leader) { continue }
    best = (at, offer)
  }

  best
}

// Returns the role of a port that isn't the root port.
fn spare_role(port: PortView, id: SwitchId, root: SwitchId, cost: Int) -> Role {
  if not port.is_up {
    :down
  } else if port.is_outbid(id, root, cost) {
    :blocked
  } else {
    :designated
  }
}

// The rules, as README.md states them. They call none of the code above, so that a slip there can't
// change them too.

// The root is the lowest that the switch has heard of, counting itself. Any other switch has a root
// port.
pub spec fn root_rule(id: Int, ports: [PortView], root: Int, cost: Int, roles: [Role]) -> Bool {
  root <= id
    and (every port in ports {
      if port.is_up and port.heard is some(hello) { root <= hello.root }
    })
    and if root == id {
      cost == 0
    } else {
      any role in roles { role == :root }
    }
}

// The root port is the cheapest way to the root, with ties going to the lowest sending switch, then
// the lowest sending port, and then the lowest receiving port.
pub spec fn is_best_way(port: PortView, ports: [PortView], root: Int, cost: Int) -> Bool {
  best = port.heard else return false
  best.root == root and best.cost + port.cable_cost == cost and every other in ports {
    if other.is_up and other.heard is some(rival) and rival.root == root {
      (cost, best.sender, best.sender_port, port.number)
        <= (rival.cost + other.cable_cost, rival.sender, rival.sender_port, other.number)
    }
  }
}

pub spec fn hears_better(port: PortView, id: Int, root: Int, cost: Int) -> Bool {
  port.heard is some(hello)
    and (hello.root, hello.cost, hello.sender, hello.sender_port) < (root, cost, id, port.number)
}

pub spec fn role_rule(
  role: Role,
  port: PortView,
  id: Int,
  ports: [PortView],
  root: Int,
  cost: Int,
) -> Bool {
  match role {
    :root => port.is_up and root < id and is_best_way(port, ports, root, cost)
    :designated => port.is_up and not hears_better(port, id, root, cost)
    :blocked => port.is_up and hears_better(port, id, root, cost)
    :down => not port.is_up
  }
}

pub spec fn obeys_rules(id: Int, ports: [PortView], root: Int, cost: Int, roles: [Role]) -> Bool {
  roles.size == ports.size
    and root_rule(id, ports, root, cost, roles)
    and (every at in 0..ports.size { role_rule(roles[at], ports[at], id, ports, root, cost) })
    and every a in 0..roles.size {
      every b in 0..roles.size {
        if roles[a] == :root and roles[b] == :root { a == b }
      }
    }
}

pub fn elect(id: SwitchId, ports: [PortView]) -> Decision {
  claim obeys_rules(id, ports, result.root, result.cost, result.roles)
  claim never panics

  (root_port, offer) = best_offer(id, ports) else return Decision {
    root: id,
    cost: 0,
    roles: ports.map(port => spare_role(port, id, id, 0)),
  }

  var roles = ports.map(port => spare_role(port, id, offer.root, offer.cost))
  roles[root_port] = :root
  Decision { root: offer.root, cost: offer.cost, roles }
}
