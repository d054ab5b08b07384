// The steps that prove the claims of `faults`. `links` has the cables so far that forward.
part of audit

// The list has the lower end of each uncut cable, once.
spec fn are_the_cables(network: Network, cables: [Place]) -> Bool {
  is_well_formed(network) and are_in_order(cables) and every place: Place {
    cables.has(place) == (is_uncut(network, place) and comes_before(place, far_end(network, place)))
  }
}

spec fn are_those_that_forward(network: Network, links: [Place], cables: [Place]) -> Bool {
  every place: Place {
    links.has(place) == (cables.has(place) and forwards(network, place))
  }
}

spec fn is_inside(network: Network, leaders: [Size], cable: Place) -> Bool {
  leaders.get(cable.switch_at) == leaders.get(far_end(network, cable).switch_at)
}

proof fn a_loop_of_links_is_a_loop(network: Network, links: [Place]) {
  require is_well_formed(network), not is_forest(network, links)
  require every link in links { forwards(network, link) }

  claim not has_no_loop(network)
}

proof fn the_next_cable(
  network: Network,
  cables: [Place],
  at: Size,
  links: [Place],
  parts: [Size],
  trees: [Size],
) {
  require are_the_cables(network, cables), at < cables.size
  require are_those_that_forward(network, links, cables[..at])
  require are_grouped(network, cables[..at], parts), are_grouped(network, links, trees)

  spec cable = cables[at]
  spec near = cable.switch_at
  spec far = far_end(network, cable).switch_at
  claim is_uncut(network, cable) and near < trees.size and far < trees.size
  claim are_grouped(network, cables[..at + 1], groups.merged(parts, parts[near], parts[far]))
  claim are_grouped(network, links + [cable], groups.merged(trees, trees[near], trees[far]))
  claim are_those_that_forward(
    network,
    if forwards(network, cable) { links + [cable] } else { links },
    cables[..at + 1],
  )
  claim if trees[near] != trees[far] and is_forest(network, links) {
    is_forest(network, links + [cable])
  }

  claim if trees[near] == trees[far] and forwards(network, cable) { not has_no_loop(network) }

  routes.a_link_merges_two_groups(network, cables[..at], parts, cable)
  if trees[near] != trees[far] and is_forest(network, links) {
    routes.a_link_between_groups_closes_no_loop(network, links, trees, cable)
  } else if trees[near] == trees[far] and forwards(network, cable) {
    routes.a_link_within_a_group_closes_a_loop(network, links, trees, cable)
    a_loop_of_links_is_a_loop(network, links + [cable])
  }
}

proof fn routes_are_walks(
  network: Network,
  cables: [Place],
  links: [Place],
  from: Int,
  walk: [Place],
  to: Int,
) {
  require are_the_cables(network, cables), are_those_that_forward(network, links, cables)

  claim is_route(network, cables, from, walk, to) == is_walk(network, from, walk, to)
  claim is_route(network, links, from, walk, to) == is_forwarding_walk(network, from, walk, to)
}

proof fn groups_are_parts_and_trees(
  network: Network,
  cables: [Place],
  links: [Place],
  parts: [Size],
  trees: [Size],
  from: Size,
  to: Size,
) {
  require are_the_cables(network, cables), are_those_that_forward(network, links, cables)
  require are_grouped(network, cables, parts), are_grouped(network, links, trees)
  require from < network.switches.size, to < network.switches.size

  claim are_cabled(network, from, to) == (parts[from] == parts[to])
  claim are_linked(network, from, to) == (trees[from] == trees[to])
  claim if are_cabled(network, from, to) and cables.all(cable => is_inside(network, trees, cable)) {
    trees[from] == trees[to]
  }

  routes.links_join_just_a_group(network, cables, parts, from, to)
  routes.links_join_just_a_group(network, links, trees, from, to)
  prove every walk: Walk {
    is_route(network, cables, from, walk.places, to) == is_walk(network, from, walk.places, to)
      and is_route(network, links, from, walk.places, to)
        == is_forwarding_walk(network, from, walk.places, to)
  } by {
    routes_are_walks(network, cables, links, from, walk.places, to)
  }

  if cables.all(cable => is_inside(network, trees, cable)) {
    prove every walk: Walk {
      if is_route(network, cables, from, walk.places, to) { trees[from] == trees[to] }
    } by {
      routes.a_route_stays_in_its_group(network, cables, trees, from, walk.places, to)
    }
  }
}

proof fn the_groups_decide(
  network: Network,
  cables: [Place],
  links: [Place],
  parts: [Size],
  trees: [Size],
) {
  require are_the_cables(network, cables), are_those_that_forward(network, links, cables)
  require are_grouped(network, cables, parts), are_grouped(network, links, trees)

  claim if is_forest(network, links) { has_no_loop(network) }
  claim has_no_split(network) == every cable in cables { is_inside(network, trees, cable) }
  claim has_lowest_roots(network)
    == every at, switch in network.switches { switch.root == network.switches[parts[at]].id }

  count = network.switches.size
  prove every from in 0..count {
    every walk: Walk {
      if is_forwarding_walk(network, from, walk.places, from) {
        is_route(network, links, from, walk.places, from)
      }
    }
  } by {
    routes_are_walks(network, cables, links, from, walk.places, from)
  }

  prove every from in 0..count {
    every to in 0..count {
      are_cabled(network, from, to) == (parts[from] == parts[to])
        and are_linked(network, from, to) == (trees[from] == trees[to])
        and if parts[from] == parts[to] and cables.all(cable => is_inside(network, trees, cable)) {
          trees[from] == trees[to]
        }
    }
  } by {
    groups_are_parts_and_trees(network, cables, links, parts, trees, from, to)
  }
}
