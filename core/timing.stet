// Checks and times a route that's given as its edges, with no search.
part proofs/timing

import ../travel
import ./curve { Curve }
import ./graph { EdgeId, Graph, prefix_leads }
import ./ratio { Ratio }
import ./rational { Rational }

// Why a route was refused. A case holds the position, in the route, of the first edge at fault.
pub type RouteFault = unknown_edge(Size) | starts_elsewhere(Size)

RouteFault is Shown {
  fn text(self) -> Text {
    match self {
      :unknown_edge(at) => "the edge at position {at} isn't in the network"
      :starts_elsewhere(at) => "the edge at position {at} doesn't start where the route has got to"
    }
  }
}

// Returns the node at which a route ends.
pub fn destination(graph: Graph, origin: Size, route: [EdgeId]) -> Size fails RouteFault {
  claim if succeeds { graph.leads(route, origin, result) }
  claim every last: Size {
    if graph.leads(route, origin, last) { succeeds and result == last }
  }

  var node = origin
  for at, id in route {
    invariant graph.leads(route[..at], origin, node)

    prove every last: Size {
      if graph.leads(route, origin, last) {
        graph.edges.get(id) is some(next) and next.from == node
      }
    } by {
      prefix_leads(graph, route, origin, last, at)
    }

    edge = graph.edges.get(id) else fail :unknown_edge(at)
    if edge.from != node { fail :starts_elsewhere(at) }
    node = edge.to
  }

  node
}

// Returns the arrivals by a route, for the departures from `start` to `end`.
pub fn arrivals(graph: Graph, route: [EdgeId], start: Ratio, end: Ratio) -> Curve {
  proved require start.value().is_at_most(end.value())
  claim result.spans(start.value(), end.value()) and is_timed(result, graph, route)

  var so_far = Curve.standstill(start, end)
  for at, id in route {
    // The curve has the arrivals by the edges so far.
    invariant so_far.spans(start.value(), end.value()) and is_timed(so_far, graph, route[..at])

    spec before = so_far
    so_far = so_far.then(graph.edges[id].travel_time)
    proof stays_timed(before, so_far, graph, route[..at + 1])
  }

  so_far
}

// Returns a moment that's no later than a route's arrival, and very close to it. That's far quicker
// to find, since it gains no digits along the way.
pub fn arrival_bound(graph: Graph, route: [EdgeId], departure: Ratio) -> Ratio {
  claim result.value().is_at_most(graph.arrival_by(route, departure.value()))

  var now = departure.rounded_down()
  for at, id in route {
    // Entering an edge sooner never comes out of it later.
    invariant now.value().is_at_most(graph.arrival_by(route[..at], departure.value()))

    edge = graph.edges[id].travel_time
    index = edge.line_after(now)
    proof stays_sooner(graph, route[..at + 1], departure.value(), index, now.value())
    now = edge.lines[index].arrival(now).rounded_down()
  }

  now
}

// Whether the curve has the real arrivals by `route`.
pub spec fn is_timed(curve: Curve, graph: Graph, route: [EdgeId]) -> Bool {
  opaque

  every t: Rational {
    if curve.covers(t) { curve.at(t).equals(graph.arrival_by(route, t)) }
  }
}
