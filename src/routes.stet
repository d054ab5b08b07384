// Proofs that joining Groups, a link at a time, tells which switches those links join. Nothing here
// runs. A list of links names each cable by either of its ends.
import ./groups { merged }
import ./network { Network, Place }
import ./shape { has_port, is_well_formed, port_at }
import ./walks { Walk, far_end, is_one_way, is_walk }

pub spec fn is_among(network: Network, links: [Place], place: Place) -> Bool {
  links.has(place) or links.has(far_end(network, place))
}

// A route is a walk that keeps to some links.
pub spec fn is_route(network: Network, links: [Place], from: Int, walk: [Place], to: Int) -> Bool {
  is_walk(network, from, walk, to) and every place in walk { is_among(network, links, place) }
}

pub spec fn leads(network: Network, links: [Place], from: Int, to: Int) -> Bool {
  any walk: Walk { is_route(network, links, from, walk.places, to) }
}

pub proof fn leads_by(network: Network, links: [Place], from: Int, walk: [Place], to: Int) {
  require is_route(network, links, from, walk, to)

  claim leads(network, links, from, to)
}

proof fn leads_back(network: Network, links: [Place], from: Int, to: Int) {
  require is_well_formed(network), leads(network, links, from, to)

  claim leads(network, links, to, from)

  prove every walk: Walk {
    if is_route(network, links, from, walk.places, to) { leads(network, links, to, from) }
  } by {
    walks.and_back_again(network, from, walk.places, to)
    prove every place in walk.places { is_among(network, links, far_end(network, place)) }
  }
}

proof fn leads_on(network: Network, links: [Place], from: Int, by_way_of: Int, to: Int) {
  require leads(network, links, from, by_way_of), leads(network, links, by_way_of, to)

  claim leads(network, links, from, to)

  prove every first: Walk {
    every second: Walk {
      if is_route(network, links, from, first.places, by_way_of)
          and is_route(network, links, by_way_of, second.places, to) {
        leads(network, links, from, to)
      }
    }
  } by {
    walks.one_then_another(network, from, first.places, by_way_of, second.places, to)
  }
}

pub spec fn is_uncut(network: Network, place: Place) -> Bool {
  has_port(network, place) and port_at(network, place).view.is_up
}

// No link leaves its group.
pub spec fn are_closed(network: Network, links: [Place], leaders: [Size]) -> Bool {
  is_well_formed(network) and leaders.size == network.switches.size and every link in links {
    is_uncut(network, link) and leaders[link.switch_at] == leaders[far_end(network, link).switch_at]
  }
}

// The groups are the parts that these links make, and each is led by its first switch.
pub spec fn are_grouped(network: Network, links: [Place], leaders: [Size]) -> Bool {
  are_closed(network, links, leaders)
    and every at, leader in leaders { leader <= at and leads(network, links, at, leader) }
}

pub proof fn each_is_alone_at_first(network: Network, leaders: [Size]) {
  require is_well_formed(network), leaders.size == network.switches.size
  require every at, leader in leaders { leader == at }

  claim are_grouped(network, [], leaders)

  prove every at, leader in leaders { leads(network, [], at, leader) } by {
    leads_by(network, [], at, [], at)
  }
}

pub proof fn a_route_stays_in_its_group(
  network: Network,
  links: [Place],
  leaders: [Size],
  from: Int,
  walk: [Place],
  to: Int,
) {
  require are_closed(network, links, leaders), is_route(network, links, from, walk, to)

  claim 0 <= from < leaders.size and 0 <= to < leaders.size and leaders[from] == leaders[to]

  if walk.first() is some(step) {
    a_route_stays_in_its_group(
      network,
      links,
      leaders,
      far_end(network, step).switch_at,
      walk[1..],
      to,
    )
  }
}

pub proof fn links_join_just_a_group(
  network: Network,
  links: [Place],
  leaders: [Size],
  from: Size,
  to: Size,
) {
  require are_grouped(network, links, leaders), from < leaders.size, to < leaders.size

  claim leads(network, links, from, to) == (leaders[from] == leaders[to])

  prove every walk: Walk {
    if is_route(network, links, from, walk.places, to) { leaders[from] == leaders[to] }
  } by {
    a_route_stays_in_its_group(network, links, leaders, from, walk.places, to)
  }

  if leaders[from] == leaders[to] {
    leads_back(network, links, to, leaders[to])
    leads_on(network, links, from, leaders[to], to)
  }
}

pub proof fn a_link_merges_two_groups(
  network: Network,
  links: [Place],
  leaders: [Size],
  link: Place,
) {
  require are_grouped(network, links, leaders), is_uncut(network, link)

  spec near = link.switch_at
  spec far = far_end(network, link).switch_at
  spec after = merged(leaders, leaders[near], leaders[far])
  claim are_grouped(network, links + [link], after)

  more = links + [link]
  prove every at, leader in leaders { leads(network, more, at, leader) }

  leads_by(network, more, near, [link], far)

  // The link joins the two leaders, and so each member to the lower of them.
  leads_back(network, more, near, leaders[near])
  leads_on(network, more, leaders[near], near, far)
  leads_on(network, more, leaders[near], far, leaders[far])  // The other way round follows.
  leads_back(network, more, leaders[near], leaders[far])
}

pub spec fn is_forest(network: Network, links: [Place]) -> Bool {
  every from in 0..network.switches.size {
    every walk: Walk {
      if is_route(network, links, from, walk.places, from) and is_one_way(network, walk.places) {
        walk.places.size == 0
      }
    }
  }
}

// A route that may cross a link between two groups, but only one way, can't get back.
proof fn a_crossing_is_final(
  network: Network,
  links: [Place],
  leaders: [Size],
  crossing: Place,
  from: Int,
  walk: [Place],
  to: Int,
) {
  require are_closed(network, links, leaders),
    has_port(network, crossing),
    is_walk(network, from, walk, to)
  require every place in walk { place == crossing or is_among(network, links, place) }
  require leaders[crossing.switch_at] != leaders[far_end(network, crossing).switch_at]

  claim 0 <= from < leaders.size and 0 <= to < leaders.size
  claim (leaders[from], leaders[to])
    == if walk.has(crossing) {
      (leaders[crossing.switch_at], leaders[far_end(network, crossing).switch_at])
    } else {
      (leaders[from], leaders[from])
    }

  if walk.first() is some(step) {
    a_crossing_is_final(
      network,
      links,
      leaders,
      crossing,
      far_end(network, step).switch_at,
      walk[1..],
      to,
    )
  }
}

pub proof fn a_link_between_groups_closes_no_loop(
  network: Network,
  links: [Place],
  leaders: [Size],
  link: Place,
) {
  require are_grouped(network, links, leaders), is_forest(network, links), is_uncut(network, link)
  require leaders[link.switch_at] != leaders[far_end(network, link).switch_at]

  claim is_forest(network, links + [link])

  prove every from in 0..network.switches.size {
    every walk: Walk {
      if is_route(network, links + [link], from, walk.places, from)
          and is_one_way(network, walk.places) {
        walk.places.size == 0
      }
    }
  } by {
    crossing = if walk.places.has(link) { link } else { far_end(network, link) }
    a_crossing_is_final(network, links, leaders, crossing, from, walk.places, from)
  }
}

// Returns a walk between the same switches that crosses no cable both ways.
spec fn without_detours(network: Network, walk: [Place]) -> [Place] {
  step = walk.first() else return []
  onward = without_detours(network, walk[1..])
  back = onward.find_where(place => place == far_end(network, step)) else return [step] + onward
  onward[back + 1..]
}

proof fn the_rest_of_a_walk(network: Network, from: Int, walk: [Place], to: Int, at: Int) {
  require is_walk(network, from, walk, to), 0 <= at < walk.size

  claim is_walk(network, far_end(network, walk[at]).switch_at, walk[at + 1..], to)

  if at > 0 {
    the_rest_of_a_walk(network, far_end(network, walk[0]).switch_at, walk[1..], to, at - 1)
  }
}

proof fn a_step_before(network: Network, step: Place, onward: [Place], to: Int) {
  require is_well_formed(network), is_uncut(network, step), not onward.has(far_end(network, step))
  require is_walk(network, far_end(network, step).switch_at, onward, to),
    is_one_way(network, onward)

  claim is_walk(network, step.switch_at, [step] + onward, to)
    and is_one_way(network, [step] + onward)
}

proof fn detours_are_needless(network: Network, from: Int, walk: [Place], to: Int) {
  require is_well_formed(network), is_walk(network, from, walk, to)

  spec direct = without_detours(network, walk)
  claim is_walk(network, from, direct, to) and is_one_way(network, direct)
  claim every place in direct { walk.has(place) }

  if walk.first() is some(step) {
    next = far_end(network, step).switch_at
    onward = without_detours(network, walk[1..])
    detours_are_needless(network, next, walk[1..], to)
    if onward.find_where(place => place == far_end(network, step)) is some(back) {
      the_rest_of_a_walk(network, next, onward, to, back)
    }
  }
}

pub proof fn a_link_within_a_group_closes_a_loop(
  network: Network,
  links: [Place],
  leaders: [Size],
  link: Place,
) {
  require are_grouped(network, links, leaders),
    is_uncut(network, link),
    not is_among(network, links, link)
  require leaders[link.switch_at] == leaders[far_end(network, link).switch_at]

  claim not is_forest(network, links + [link])

  near = link.switch_at
  far = far_end(network, link).switch_at
  links_join_just_a_group(network, links, leaders, far, near)
  prove every walk: Walk {
    if is_route(network, links, far, walk.places, near) { not is_forest(network, links + [link]) }
  } by {
    direct = without_detours(network, walk.places)
    detours_are_needless(network, far, walk.places, near)
    a_step_before(network, link, direct, near)
    round = Walk { places: [link] + direct }
    prove is_route(network, links + [link], near, round.places, near)
  }
}
