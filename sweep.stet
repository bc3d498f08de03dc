// The search for a whole window of departures at once.
import ./curve { Curve }
import ./graph { Graph, Visit, comes_first }
import ./ratio { Ratio }
import ./routes { Routes }

// The earliest arrivals at the destination, and the routes that the curve's pieces name.
pub data Best { curve: Curve, routes: Routes }

// Each node keeps the lower envelope of the curves that have reached it. Unlike a single arrival, a
// curve can still improve after it has been passed on, and its node is then queued again. Only a
// route with no loop can improve a curve, so that comes to an end.
pub fn sweep(graph: Graph, origin: Size, destination: Size, start: Ratio, end: Ratio) -> Best? {
  var curves = List<Curve?>.filled(graph.node_count(), none), known = Routes()
  var is_changed = List.filled(graph.node_count(), false), queue = Heap<Visit>()
  curves[origin] = Curve.standstill(start, end, routes.empty)
  is_changed[origin] = true
  queue.push(Visit { node: origin, key: start }, comes_first)

  while queue.pop(comes_first) is some(Visit { node, .. }) {
    if not replace(edit is_changed[node], false) or node == destination { continue }

    for id in graph.outgoing[node] {
      edge = graph.edges[id]
      here = curves[node] else panic("a node is queued once it has a curve")
      var offer = here.then(edge.travel_time)
      for edit piece in offer.pieces { piece.route = known.extended(piece.route, id) }

      improved = if curves[edge.to] is some(kept) {
        kept.lower_envelope(offer) else continue
      } else {
        offer
      }

      queue.push(Visit { node: edge.to, key: improved.pieces[0].line.arrival(start) }, comes_first)
      curves[edge.to] = improved
      is_changed[edge.to] = true
    }
  }

  Best { curve: try curves[destination].take(), routes: known }
}
