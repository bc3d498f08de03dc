// Checks and times a route that's given as its edges, with no search.
import ./curve { Curve }
import ./graph { EdgeId, Graph }
import ./ratio { Ratio }

// Why a route was refused. A case holds the position, in the route, of the first edge at fault.
pub type RouteFault = unknown_edge(Size) | starts_elsewhere(Size)

RouteFault is Shown {
  fn text(self) -> Text {
    match self {
      :unknown_edge(at) => "the edge at position {at} isn't in the network"
      :starts_elsewhere(at) => "the edge at position {at} doesn't start where the route has got to"
    }
  }
}

// Returns the node at which a route ends.
pub fn destination(graph: Graph, origin: Size, route: [EdgeId]) -> Size fails RouteFault {
  var node = origin
  for at, id in route {
    edge = graph.edges.get(id) else fail :unknown_edge(at)
    if edge.from != node { fail :starts_elsewhere(at) }
    node = edge.to
  }

  node
}

// Returns the arrivals by a route, for the departures from `start` to `end`.
pub fn arrivals(graph: Graph, route: [EdgeId], start: Ratio, end: Ratio) -> Curve {
  var so_far = Curve.standstill(start, end)
  for id in route { so_far = so_far.then(graph.edges[id].travel_time) }
  so_far
}
