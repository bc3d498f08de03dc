// The lemmas that tie a network's routes, which name their nodes, to its graph's.
part of rushhour

// Whether `route` has these edges, and the right nodes if they lead anywhere from `origin`.
spec fn Network.spells(self, route: Route<Node>, origin: Size, edges: [EdgeId]) -> Bool {
  route.edges == edges and origin < @nodes.size and every destination, to in @nodes {
    if @graph.leads(edges, origin, destination) { @is_route(route, @nodes[origin], to) }
  }
}

proof fn routes_lead<Node: Key + Owned + Copy>(
  network: Network<Node>,
  origin: Size,
  destination: Size,
) {
  require origin < network.nodes.size, destination < network.nodes.size
  claim every route: Route<Node> {
    if network.is_route(route, network.nodes[origin], network.nodes[destination]) {
      network.graph.leads(route.edges, origin, destination)
    }
  } by {
    prefix_leads(network, route, route.edges.size, origin, destination)
  }
}

proof fn prefix_leads<Node: Key + Owned + Copy>(
  network: Network<Node>,
  route: Route<Node>,
  size: Int,
  origin: Size,
  node: Size,
) {
  require 0 <= size <= route.edges.size, route.nodes.size == route.edges.size + 1
  require every i, id in route.edges { network.joins(id, route.nodes[i], route.nodes[i + 1]) }
  require network.nodes.get(origin) == route.nodes[0], network.nodes.get(node) == route.nodes[size]
  decreases size
  claim network.graph.leads(route.edges[..size], origin, node)

  if size > 0 {
    prefix_leads(network, route, size - 1, origin, network.graph.edges[route.edges[size - 1]].from)
  }
}

internal proof fn route_keeps_order<Node: Key + Owned + Copy>(
  network: Network<Node>,
  route: Route<Node>,
  early: Rational,
  late: Rational,
) {
  claim if early.is_at_most(late) {
    network.arrival_by(route, early).is_at_most(network.arrival_by(route, late))
  }

  edges_keep_order(network.graph, route.edges, early, late)
}

proof fn edges_keep_order(roads: Graph, route: [EdgeId], early: Rational, late: Rational) {
  decreases route.size
  claim if early.is_at_most(late) {
    roads.arrival_by(route, early).is_at_most(roads.arrival_by(route, late))
  }

  if route.last() is some(id) {
    before = route[..route.size - 1]
    edges_keep_order(roads, before, early, late)
    if roads.edges.get(id) is some(edge) {
      travel.later_never_arrives_earlier(
        edge.travel_time,
        roads.arrival_by(before, early),
        roads.arrival_by(before, late),
      )
    }
  }
}
