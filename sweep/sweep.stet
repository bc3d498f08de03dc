// The search for a whole window of departures at once.
part proofs/sweep

import ../core/curve { Curve }
import ../core/graph { Edge, EdgeId, Graph }
import ../core/ratio { Ratio }
import ../core/rational { Rational }
import ../travel
import ./agenda { Agenda }
import ./late

// `best` has the earliest arrivals at the destination. `curves` has those at each node, wherever
// they're no later than `best`.
pub type Swept {
  pub readonly origin: Size,
  pub readonly destination: Size,
  pub readonly best: Curve,
  pub readonly curves: List<Curve?>,
}
  claim @best.pieces.size > 0 and @destination < @curves.size and @curves[@destination] == @best
  claim all_span(@curves, @best.start.value(), @best.last_moment())

pub spec fn Swept.has(self, node: Size) -> Bool {
  node < @curves.size and @curves[node] is not none
}

// The curve of a node that was reached.
pub spec fn Swept.arrivals(self, node: Size) -> Curve {
  opaque

  claim result.spans(@best.start.value(), @best.last_moment())
  claim if @has(node) { @curves[node] == result }

  if node < @curves.size and @curves[node] is some(found) { found } else { @best }
}

// Whether trips start on time, and no edge would improve a curve before the trip is over.
pub spec fn Swept.is_settled(self, graph: Graph) -> Bool {
  opaque

  every t: Rational {
    if @best.covers(t) {
      @starts_at(t) and every edge in graph.edges { @passes_on(edge, t) }
    }
  }
}

pub spec fn Swept.starts_at(self, t: Rational) -> Bool {
  @has(@origin) and @arrivals(@origin).at(t).equals(t)
}

pub spec fn Swept.passes_on(self, edge: Edge, t: Rational) -> Bool {
  entry = @arrivals(edge.from).at(t)
  if @has(edge.from) and edge.from != @destination and entry.is_at_most(@best.at(t)) {
    @has(edge.to) and @arrivals(edge.to).at(t).is_at_most(edge.travel_time.at(entry))
  }
}

pub fn Swept.curve(self, node: Size) -> read Curve {
  claim @has(node) and result == @arrivals(node)

  @curves[node] else panic("only a node that was reached is asked for")
}

pub fn Swept.is_last(self, departure: Ratio) -> Bool {
  claim result == @best.last_moment().is_at_most(departure.value())

  departure.compare(@best.end()) >= 0
}

// Each node keeps the lower envelope of the curves that have reached it. Unlike a single arrival, a
// curve can still improve after it has been passed on, and its node is then queued again.
//
// Nodes take their turns by the shortest trip to them in the window. So the destination's best
// routes are found before the nodes that are farther away, which are then too late to go on from.
pub fn sweep(graph: Graph, origin: Size, destination: Size, start: Ratio, end: Ratio) -> Swept? {
  proved require start.value().is_at_most(end.value())
  claim (result is not none) == graph.connects(origin, destination)
  claim if result is some(swept) { swept.best.spans(start.value(), end.value()) }
  claim if result is some(swept) {
    every t: Rational {
      if swept.best.covers(t) { graph.is_unbeaten(origin, destination, t, swept.best.at(t)) }
    }
  }

  claim if result is some(swept) { is_achieved(swept.best, graph, origin, destination) }
  claim if result is some(swept) {
    swept.origin == origin and swept.destination == destination and swept.is_settled(graph)
  }

  // Whether there's a route doesn't depend on the time, and one departure is far cheaper to try.
  if graph.search(origin, destination, start) is none { return none }

  var curves = List<Curve?>.filled(graph.node_count(), none)
  var agenda = Agenda(graph.node_count())
  standstill = Curve.standstill(start, end)
  agenda.add(origin, standstill.shortest_duration())
  curves[origin] = standstill

  spec query = Query { graph, origin, destination, start: start.value(), end: end.value() }
  proof sweep_begins(query, curves)
  loop {
    invariant all_span(curves, query.start, query.end)

    // No curve is too early, since real routes arrive by then.
    invariant query.achieves(curves)

    // Only the edges of a node that's waiting can still improve a curve in time to matter.
    invariant query.is_passed_on(curves, agenda, except: [])

    spec waiting = agenda
    node = agenda.next() else {
      proof sweep_is_done(query, curves, waiting)
      break
    }

    proof turn_begins(query, curves, waiting, agenda, node)
    if node == destination or is_too_late(curves, node, destination) { continue }
    pass_on(graph, edit curves, edit agenda, node, destination, proof_only(query))
  }

  best = curves[destination] else panic("a search found a route")
  swept = Swept { origin, destination, best, curves }
  proof sweep_settles(query, swept)
  swept
}

// Whether some route arrives by the time that the curve says, at each moment.
pub spec fn is_achieved(arrivals: Curve, graph: Graph, from: Size, to: Size) -> Bool {
  opaque

  every t: Rational {
    if arrivals.covers(t) { graph.can_arrive_by(from, to, t, arrivals.at(t)) }
  }
}

// Offers a node's curve, or its flattened stand-in, over each of its edges.
fn pass_on(
  graph: Graph,
  edit curves: List<Curve?>,
  edit agenda: Agenda,
  node: Size,
  destination: Size,
  query: ProofOnly<Query>,
) {
  proved require query.graph == graph and query.destination == destination
  proved require all_span(curves, query.start, query.end) and query.achieves(curves)
  proved require if node < graph.outgoing.size {
    query.is_passed_on(curves, agenda, except: graph.outgoing[node])
  }

  claim all_span(curves, query.start, query.end) and query.achieves(curves)
  claim query.is_passed_on(curves, agenda, except: [])

  flat = stand_in_for(curves, node, destination)
  proof if flat is some(onward) { stand_in_will_do(query, curves, agenda, node, onward) }
  for at, id in graph.outgoing[node] {
    invariant all_span(curves, query.start, query.end) and query.achieves(curves)
    invariant query.is_passed_on(curves, agenda, except: graph.outgoing[node][at..])
    invariant if flat is some(onward) { query.will_do(curves, agenda, node, onward) }

    spec (before, was_waiting, left) = (curves, agenda, graph.outgoing[node][at..])
    edge = graph.edges[id]
    if is_useless(curves, edge) {
      proof useless_edge_is_spent(query, curves, agenda, left)
      continue
    }

    // The node's own curve is read afresh each time, since holding it would take a copy.
    onward = flat else curves[node] else panic("a node is queued once it has a curve")
    offer = onward.then(edge.travel_time)
    proof offer_spans(query, curves, agenda, node, onward, offer)

    spec offered = offer
    keep_lower(edit curves, edit agenda, edge.to, offer)
    proof offer_is_kept(query, before, was_waiting, curves, agenda, flat, offered, left)
  }
}

// Returns a node's curve without the detail that comes too late to matter, or none if there's
// little of that.
fn stand_in_for(curves: [Curve?], node: Size, destination: Size) -> Curve? {
  proved require share_a_window(curves, node, destination)
  claim if result is some(flat) {
    curves[node] is some(here)
      and curves[destination] is some(best)
      and flat.spans(here.start.value(), here.last_moment())
      and late.stands_in(flat, here, best)
  }

  late.flattened(try curves[node], try curves[destination])
}

// Lowers a node's curve to `offer` wherever that's earlier, and if it is anywhere, queues the node.
fn keep_lower(edit curves: List<Curve?>, edit agenda: Agenda, node: Size, take offer: Curve) {
  proved require offer.pieces.size > 0
  proved require all_span(curves, offer.start.value(), offer.last_moment())
  claim is_lowered(old curves, curves, node, old offer)
  claim is_kept_or_offered(old curves, curves, node, old offer)
  claim curves == old curves or agenda.is_waiting(node)
  claim every other: Size {
    if (old agenda).is_waiting(other) { agenda.is_waiting(other) }
  }

  if curves[node] is some(kept) { offer = kept.lower_envelope(offer) else return }
  agenda.add(node, offer.shortest_duration())
  offer.shrink_to_fit()
  curves[node] = offer
}

// It's no use going on from a node that's always reached after the destination. That keeps a short
// trip from sweeping a whole network.
fn is_too_late(curves: [Curve?], node: Size, destination: Size) -> Bool {
  proved require share_a_window(curves, node, destination)

  is_reached_sooner(curves, destination, than: node)
}

// No edge goes back in time, so one can't improve a node that's always reached before its start.
fn is_useless(curves: [Curve?], edge: Edge) -> Bool {
  proved require share_a_window(curves, edge.from, edge.to)

  is_reached_sooner(curves, edge.to, than: edge.from)
}

// Whether a node is the sooner of two, whenever the trip leaves. A tie doesn't count, since edges
// that take no time may put either on a best route.
fn is_reached_sooner(curves: [Curve?], node: Size, than: Size) -> Bool {
  proved require share_a_window(curves, than, node)
  claim if result { is_always_later(curves[than], curves[node]) }

  curves[than] is some(later) and curves[node] is some(sooner) and sooner.is_always_before(later)
}
