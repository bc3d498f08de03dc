// The search for a whole window of departures at once.
import ./agenda { Agenda }
import ./curve { Curve }
import ./graph { Graph }
import ./ratio { Ratio }
import ./routes { Routes }

// The earliest arrivals at the destination, and the routes that the curve's pieces name.
pub data Best { curve: Curve, routes: Routes }

// Each node keeps the lower envelope of the curves that have reached it. Unlike a single arrival, a
// curve can still improve after it has been passed on, and its node is then queued again.
pub fn sweep(graph: Graph, origin: Size, destination: Size, start: Ratio, end: Ratio) -> Best? {
  proved require start.value().is_at_most(end.value())
  claim if result is some(best) { best.curve.spans(start.value(), end.value()) }

  // Whether there's a route doesn't depend on the time, and one departure is far cheaper to try.
  if graph.search(origin, destination, start) is none { return none }

  var curves = List<Curve?>.filled(graph.node_count(), none)
  var known = Routes(), agenda = Agenda(graph.node_count())
  curves[origin] = Curve.standstill(start, end, routes.empty)
  agenda.add(origin, start)

  while agenda.next() is some(node) {
    invariant all_span(curves, start, end)

    if node == destination or is_too_late(curves[node], curves[destination]) { continue }

    for id in graph.outgoing[node] {
      edge = graph.edges[id]
      here = curves[node] else panic("a node is queued once it has a curve")
      var offer = here.then(edge.travel_time)
      offer.renumber(route => known.extended(route, id))

      if curves[edge.to] is some(kept) { offer = kept.lower_envelope(offer) else continue }
      agenda.add(edge.to, offer.first_arrival())
      curves[edge.to] = offer
    }
  }

  Best { curve: curves[destination].take() else panic("a search found a route"), routes: known }
}

spec fn all_span(curves: [Curve?], start: Ratio, end: Ratio) -> Bool {
  every slot in curves {
    if slot is some(found) { found.spans(start.value(), end.value()) }
  }
}

// No edge goes back in time, so it's no use going on from a node that's never reached before the
// destination is. That keeps a short trip from sweeping a whole network.
fn is_too_late(here: Curve?, destination: Curve?) -> Bool {
  proved require if here is some(reached) and destination is some(best) {
    reached.spans(best.start.value(), best.last_moment())
  }

  here is some(reached) and destination is some(best) and best.lower_envelope(reached) is none
}
