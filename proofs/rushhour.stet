// The lemmas that tie a network's routes, which name their nodes, to its graph's.
part of rushhour

proof fn routes_lead<Node: Key + Owned + Copy>(
  network: Network<Node>,
  origin: Size,
  destination: Size,
) {
  require origin < network.nodes.size, destination < network.nodes.size
  claim every route: Route<Node> {
    if network.is_route(route, network.nodes[origin], network.nodes[destination]) {
      network.graph.leads(route.edges, origin, destination)
    }
  } by {
    prefix_leads(network, route, route.edges.size, origin, destination)
  }
}

proof fn prefix_leads<Node: Key + Owned + Copy>(
  network: Network<Node>,
  route: Route<Node>,
  size: Int,
  origin: Size,
  node: Size,
) {
  require 0 <= size <= route.edges.size, route.nodes.size == route.edges.size + 1
  require every i, id in route.edges { network.joins(id, route.nodes[i], route.nodes[i + 1]) }
  require network.nodes.get(origin) == route.nodes[0], network.nodes.get(node) == route.nodes[size]
  decreases size
  claim network.graph.leads(route.edges[..size], origin, node)

  if size > 0 {
    prove network.joins(route.edges[size - 1], route.nodes[size - 1], route.nodes[size])
    prefix_leads(network, route, size - 1, origin, network.graph.edges[route.edges[size - 1]].from)
    prove route.edges[..size][..size - 1] == route.edges[..size - 1]
  }
}

proof fn edges_join(roads: Graph, route: [EdgeId], from: Int, to: Int) {
  decreases route.size
  claim if roads.leads(route, from, to) {
    (every id in route { id < roads.edges.size })
      and to == (if route.last() is some(last) { roads.edges[last].to } else { from })
      and every i, id in route {
        roads.edges[id].from == if i == 0 { from } else { roads.edges[route[i - 1]].to }
      }
  }

  if route.last() is some(id) and roads.edges.get(id) is some(edge) {
    edges_join(roads, route[..route.size - 1], from, edge.from)
  }
}
