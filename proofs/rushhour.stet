// The lemmas that tie a network's routes, which name their nodes, to its graph's.
//
// Each importer proves these again for its own nodes, so they keep steps that `--prune` would drop.
part of rushhour

// Whether `route` has these edges, and the right nodes if they lead anywhere from `origin`.
spec fn Network.spells(self, route: Route<Node>, origin: Size, edges: [EdgeId]) -> Bool {
  route.edges == edges and origin < @nodes.size and every destination, to in @nodes {
    if @graph.leads(edges, origin, destination) { @is_route(route, @nodes[origin], to) }
  }
}

proof fn routes_lead<Node: Key + Owned + Copy>(
  network: Network<Node>,
  origin: Size,
  destination: Size,
) {
  require origin < network.nodes.size, destination < network.nodes.size
  claim every route: Route<Node> {
    if network.is_route(route, network.nodes[origin], network.nodes[destination]) {
      network.graph.leads(route.edges, origin, destination)
    }
  } by {
    prefix_leads(network, route, route.edges.size, origin, destination)
  }
}

proof fn prefix_leads<Node: Key + Owned + Copy>(
  network: Network<Node>,
  route: Route<Node>,
  size: Int,
  origin: Size,
  node: Size,
) {
  require 0 <= size <= route.edges.size, route.nodes.size == route.edges.size + 1
  require every i, id in route.edges { network.joins(id, route.nodes[i], route.nodes[i + 1]) }
  require network.nodes.get(origin) == route.nodes[0], network.nodes.get(node) == route.nodes[size]
  decreases size
  claim network.graph.leads(route.edges[..size], origin, node)

  if size > 0 {
    prefix_leads(network, route, size - 1, origin, network.graph.edges[route.edges[size - 1]].from)
  }
}

// Whether a stretch has a route that stays best the longest from its start, and ends as that does.
spec fn Network.is_chosen(self, swept: Swept, stretch: Stretch<Node>) -> Bool {
  opaque

  @spells(stretch.route, swept.origin, stretch.route.edges)
    and ties.stays_best(
      @graph,
      swept,
      stretch.route.edges,
      stretch.start.value(),
      stretch.end.value(),
    )
    and ties.no_route_outlasts(@graph, swept, stretch.start.value(), stretch.end.value())
}

proof fn route_is_kept<Node: Key + Owned + Copy>(
  network: Network<Node>,
  swept: Swept,
  stretch: Stretch<Node>,
) {
  spec (start, end) = (stretch.start.value(), stretch.end.value())

  require network.spells(stretch.route, swept.origin, stretch.route.edges)
  require ties.stays_best(network.graph, swept, stretch.route.edges, start, end)
  require ties.no_route_outlasts(network.graph, swept, start, end)

  claim network.is_chosen(swept, stretch)
}

proof fn stretches_are_best<Node: Key + Owned + Copy>(
  network: Network<Node>,
  swept: Swept,
  found: Profile<Node>,
) {
  require swept.origin < network.nodes.size, swept.destination < network.nodes.size

  spec from = network.nodes[swept.origin]
  spec to = network.nodes[swept.destination]

  require every t: Rational {
    if swept.best.covers(t) {
      network.graph.is_unbeaten(swept.origin, swept.destination, t, swept.best.at(t))
    }
  }

  require found.curve == swept.best,
    every stretch in found.stretches { network.is_chosen(swept, stretch) }

  claim network.is_best_profile(from, to, found)

  routes_lead(network, swept.origin, swept.destination)
  prove every i, stretch in found.stretches {
    every t: Rational {
      if stretch.covers(t) {
        network.is_best(from, to, stretch.route, t, found.curve.at(t))
      }
    }
  } by {
    profile.is_in_window(found.stretches, found.curve.start.value(), found.curve.last_moment(), i)
    prove swept.best.covers(t)
    unfold network.is_chosen(swept, stretch)
    unfold ties.stays_best(
      network.graph,
      swept,
      stretch.route.edges,
      stretch.start.value(),
      stretch.end.value(),
    )
    unfold network.graph.is_unbeaten(swept.origin, swept.destination, t, swept.best.at(t))
  }
}

proof fn best_route_keeps_up<Node: Key + Owned + Copy>(
  network: Network<Node>,
  swept: Swept,
  found: Profile<Node>,
  route: Route<Node>,
  start: Rational,
  end: Rational,
) {
  require swept.origin < network.nodes.size, swept.destination < network.nodes.size

  spec from = network.nodes[swept.origin]
  spec to = network.nodes[swept.destination]

  require found.curve == swept.best, network.is_best_profile(from, to, found)
  require swept.best.covers(start), end.is_between(start, swept.best.last_moment())
  require network.stays_best(from, to, route, start, end)

  claim ties.stays_best(network.graph, swept, route.edges, start, end)

  routes_lead(network, swept.origin, swept.destination)
  prove every t: Rational {
    if t.is_between(start, end) { network.arrival_by(route, t).is_at_most(swept.best.at(t)) }
  } by {
    profile.has_stretch_at(found, t)
  }
}

proof fn stretches_are_longest<Node: Key + Owned + Copy>(
  network: Network<Node>,
  swept: Swept,
  found: Profile<Node>,
  end: Rational,
) {
  require swept.origin < network.nodes.size, swept.destination < network.nodes.size

  spec from = network.nodes[swept.origin]
  spec to = network.nodes[swept.destination]

  require found.curve == swept.best,
    network.is_best_profile(from, to, found),
    end.equals(swept.best.last_moment())
  require every stretch in found.stretches { network.is_chosen(swept, stretch) }
  require every i in 1..found.stretches.size {
    found.stretches[i - 1].end.value().is_below(swept.best.last_moment())
  }

  claim network.are_longest(from, to, found.stretches, end)

  prove every i, stretch in found.stretches {
    every route: Route<Node> {
      every until: Rational {
        if until.is_at_most(end)
            and network.stays_best(from, to, route, stretch.start.value(), until) {
          until.is_at_most(stretch.end.value())
        }
      }
    }
  } by {
    if stretch.start.value().is_at_most(until) {
      profile.is_in_window(found.stretches, found.curve.start.value(), found.curve.last_moment(), i)
      best_route_keeps_up(network, swept, found, route, stretch.start.value(), until)
      unfold network.is_chosen(swept, stretch)
      unfold ties.no_route_outlasts(
        network.graph,
        swept,
        stretch.start.value(),
        stretch.end.value(),
      )
    }
  }
}

internal proof fn route_keeps_order<Node: Key + Owned + Copy>(
  network: Network<Node>,
  route: Route<Node>,
  early: Rational,
  late: Rational,
) {
  claim if early.is_at_most(late) {
    network.arrival_by(route, early).is_at_most(network.arrival_by(route, late))
  }

  graph.edges_keep_order(network.graph, route.edges, early, late)
}

spec fn Network.twin_of_edge(self, other: Network<Node>, id: EdgeId) -> EdgeId {
  opaque

  claim if @has_edges_of(other) and other.graph.edges.get(id) is some(theirs) {
    @graph.edges.get(result) is some(mine) and @is_twin(mine, other, theirs)
  }

  edge = other.graph.edges.get(id) else return id
  @graph.edges.find_where(mine => @is_twin(mine, other, edge)) else id
}

// The route here that goes the same way as one of `other`'s.
internal spec fn Network.twin_of(self, other: Network<Node>, route: Route<Node>) -> Route<Node> {
  opaque

  claim result.nodes == route.nodes and result.edges.size == route.edges.size
  claim every i, id in route.edges { result.edges[i] == @twin_of_edge(other, id) }

  Route { nodes: route.nodes, edges: route.edges.map(id => @twin_of_edge(other, id)) }
}

internal proof fn twin_arrives<Node: Key + Owned + Copy>(
  network: Network<Node>,
  other: Network<Node>,
  route: Route<Node>,
  from: Node,
  to: Node,
  t: Rational,
) {
  spec twin = network.twin_of(other, route)

  require network.has_edges_of(other), other.is_route(route, from, to)

  claim network.is_route(twin, from, to)
    and network.arrival_by(twin, t) == other.arrival_by(route, t)

  arrive_together(network.graph, twin.edges, other.graph, route.edges, t)
}

spec fn take_as_long(a: Graph, in_a: EdgeId, b: Graph, in_b: EdgeId) -> Bool {
  a.edges.get(in_a) is some(one)
    and b.edges.get(in_b) is some(other)
    and one.travel_time == other.travel_time
}

proof fn arrive_together(a: Graph, in_a: [EdgeId], b: Graph, in_b: [EdgeId], t: Rational) {
  require in_a.size == in_b.size, every i, id in in_a { take_as_long(a, id, b, in_b[i]) }
  decreases in_a.size
  claim a.arrival_by(in_a, t) == b.arrival_by(in_b, t)

  if in_a.size > 0 {
    arrive_together(a, in_a[..in_a.size - 1], b, in_b[..in_b.size - 1], t)
  }
}
