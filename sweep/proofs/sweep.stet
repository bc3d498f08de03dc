// The invariants and lemmas behind the claims in sweep.stet.
part of sweep

// What a sweep was asked.
spec data Query { graph: Graph, origin: Size, destination: Size, start: Rational, end: Rational }

spec fn Query.covers(self, t: Rational) -> Bool { t.is_between(@start, @end) }

spec fn is_always_later(here: Curve?, there: Curve?) -> Bool {
  opaque

  here is some(later)
    and there is some(sooner)
    and sooner.is_before_until(later, sooner.last_moment())
}

// Whether two nodes' curves are for the same window, if both have been reached.
spec fn share_a_window(curves: [Curve?], a: Size, b: Size) -> Bool {
  if a < curves.size and b < curves.size and curves[a] is some(one) and curves[b] is some(other) {
    one.spans(other.start.value(), other.last_moment()) and other.pieces.size > 0
  }
}

spec fn is_onward(offer: Curve, here: Curve, edge: Edge) -> Bool {
  opaque

  every t: Rational {
    if offer.covers(t) { offer.at(t).equals(edge.travel_time.at(here.at(t))) }
  }
}

spec fn all_span(curves: [Curve?], start: Rational, end: Rational) -> Bool {
  opaque

  every slot in curves {
    if slot is some(found) { found.spans(start, end) }
  }
}

// Whether only `node`'s curve has changed, and it's now no later than it was, or than `offer`.
spec fn is_lowered(before: [Curve?], after: [Curve?], node: Size, offer: Curve) -> Bool {
  opaque

  node < before.size
    and after.size == before.size
    and (every other in 0..before.size { other == node or after[other] == before[other] })
    and after[node] is some(lowered)
    and lowered.spans(offer.start.value(), offer.last_moment())
    and every t: Rational {
      if offer.covers(t) {
        lowered.at(t).is_at_most(offer.at(t))
          and if before[node] is some(kept) { lowered.at(t).is_at_most(kept.at(t)) }
      }
    }
}

// Whether `node` has a curve on which leaving at `t` arrives by `moment`.
spec fn reaches(curves: [Curve?], node: Int, t: Rational, moment: Rational) -> Bool {
  0 <= node < curves.size and curves[node] is some(found) and found.at(t).is_at_most(moment)
}

// Whether a trip that leaves at `t` can be at the destination before `moment`.
spec fn Query.is_over(self, curves: [Curve?], t: Rational, moment: Rational) -> Bool {
  @destination < curves.size and curves[@destination] is some(best) and best.at(t).is_below(moment)
}

// Whether every edge is spent, apart from those in `except` and those whose node is waiting.
spec fn Query.is_passed_on(self, curves: [Curve?], pending: Agenda, except: [EdgeId]) -> Bool {
  opaque

  (every t: Rational {
    if @covers(t) { reaches(curves, @origin, t, t) }
  })
    and every id, edge in @graph.edges {
      pending.is_waiting(edge.from) or except.has(id) or @is_spent(curves, edge)
    }
}

// Whether, at each moment, the edge either starts too late to matter or is no improvement.
spec fn Query.is_spent(self, curves: [Curve?], edge: Edge) -> Bool {
  opaque

  if edge.from != @destination and edge.from < curves.size and curves[edge.from] is some(here) {
    every t: Rational {
      if @covers(t) {
        @is_over(curves, t, here.at(t))
          or reaches(curves, edge.to, t, edge.travel_time.at(here.at(t)))
      }
    }
  }
}

// A node that stops waiting has its edges left to offer, unless it's too late for them to matter.
proof fn turn_begins(
  query: Query,
  curves: [Curve?],
  was_pending: Agenda,
  pending: Agenda,
  node: Size,
) {
  require query.is_passed_on(curves, was_pending, except: []),
    all_span(curves, query.start, query.end)
  require every other: Size {
    if was_pending.is_waiting(other) { other == node or pending.is_waiting(other) }
  }

  claim if node < query.graph.outgoing.size {
    query.is_passed_on(curves, pending, except: query.graph.outgoing[node])
  }

  claim if node == query.destination { query.is_passed_on(curves, pending, except: []) }
  claim if node < curves.size
      and query.destination < curves.size
      and is_always_later(curves[node], curves[query.destination]) {
    query.is_passed_on(curves, pending, except: [])
  }
}

// Whether passing on `onward` does all that passing on the node's own curve would.
spec fn Query.will_do(self, curves: [Curve?], pending: Agenda, node: Size, onward: Curve) -> Bool {
  onward.spans(@start, @end)
    and is_achieved(onward, @graph, @origin, node)
    and (pending.is_waiting(node) or @is_as_soon(curves, node, onward))
}

// Whether `onward` is no later than the node's curve, wherever that's in time to matter.
spec fn Query.is_as_soon(self, curves: [Curve?], node: Size, onward: Curve) -> Bool {
  opaque

  node < curves.size and curves[node] is some(here) and every t: Rational {
    if @covers(t) {
      @is_over(curves, t, here.at(t)) or onward.at(t).is_at_most(here.at(t))
    }
  }
}

proof fn curves_span(query: Query, curves: [Curve?], a: Size, b: Size) {
  require all_span(curves, query.start, query.end)
  claim if a < curves.size and curves[a] is some(found) { found.spans(query.start, query.end) }
  claim if b < curves.size and curves[b] is some(found) { found.spans(query.start, query.end) }
}

proof fn stand_in_will_do(
  query: Query,
  curves: [Curve?],
  pending: Agenda,
  node: Size,
  flat: Curve,
) {
  require all_span(curves, query.start, query.end), query.achieves(curves)
  require node < curves.size, query.destination < curves.size
  require curves[node] is some(here)
    and curves[query.destination] is some(best)
    and flat.spans(here.start.value(), here.last_moment())
    and late.stands_in(flat, here, best)
  claim query.will_do(curves, pending, node, flat)

  curves_span(query, curves, node, node)
  if curves[node] is some(here) and curves[query.destination] is some(best) {
    prove every t: Rational {
      if flat.covers(t) { query.graph.can_arrive_by(query.origin, node, t, flat.at(t)) }
    } by {
      graph.can_wait(query.graph, query.origin, node, t, here.at(t), flat.at(t))
    }

    prove query.is_as_soon(curves, node, flat)
  }
}

proof fn will_still_do(
  query: Query,
  before: [Curve?],
  was_pending: Agenda,
  after: [Curve?],
  pending: Agenda,
  node: Size,
  onward: Curve,
  lowered: Size,
  offer: Curve,
) {
  require query.will_do(before, was_pending, node, onward)
  require is_lowered(before, after, lowered, offer), offer.spans(query.start, query.end)
  require after == before or pending.is_waiting(lowered)
  require if was_pending.is_waiting(node) { pending.is_waiting(node) }
  claim query.will_do(after, pending, node, onward)

  if not pending.is_waiting(node) and node != lowered {
    unfold query.is_as_soon(before, node, onward)
    stay_sooner(query, before, after, lowered, offer)
    prove after[node] == before[node]
    prove query.is_as_soon(after, node, onward)
  }
}

proof fn offer_spans(
  query: Query,
  curves: [Curve?],
  pending: Agenda,
  node: Size,
  onward: Curve,
  offer: Curve,
) {
  require all_span(curves, query.start, query.end), query.will_do(curves, pending, node, onward)
  require offer.spans(onward.start.value(), onward.last_moment())
  claim offer.spans(query.start, query.end)
    and all_span(curves, offer.start.value(), offer.last_moment())
}

// The first of the edges that are `left` is spent already, if its far end is always reached sooner.
proof fn useless_edge_is_spent(query: Query, curves: [Curve?], pending: Agenda, left: [EdgeId]) {
  require left.size > 0 and left[0] < query.graph.edges.size

  spec skipped = query.graph.edges[left[0]]

  require query.is_passed_on(curves, pending, except: left),
    all_span(curves, query.start, query.end)
  require skipped.from < curves.size, skipped.to < curves.size
  require is_always_later(curves[skipped.from], curves[skipped.to])

  claim query.is_passed_on(curves, pending, except: left[1..])

  curves_span(query, curves, skipped.from, skipped.to)
  if curves[skipped.from] is some(here) and curves[skipped.to] is some(there) {
    prove every t: Rational {
      if query.covers(t) { there.at(t).is_at_most(skipped.travel_time.at(here.at(t))) }
    } by {
      prove there.at(t).is_below(here.at(t))
    }
  }

  prove query.is_spent(curves, skipped)
}

// Keeping the offer over the first of the edges that are `left` preserves `pass_on`'s invariants.
proof fn offer_is_kept(
  query: Query,
  before: [Curve?],
  was_pending: Agenda,
  after: [Curve?],
  pending: Agenda,
  flat: Curve?,
  offer: Curve,
  left: [EdgeId],
) {
  require left.size > 0 and left[0] < query.graph.edges.size

  spec used = query.graph.edges[left[0]]

  require all_span(before, query.start, query.end), query.achieves(before)
  require query.is_passed_on(before, was_pending, except: left), used.from < before.size
  require (flat else before[used.from]) is some(onward)
    and query.will_do(before, was_pending, used.from, onward)
    and is_onward(offer, onward, used)
  require offer.spans(query.start, query.end), is_lowered(before, after, used.to, offer)
  require is_kept_or_offered(before, after, used.to, offer)
  require after == before or pending.is_waiting(used.to)
  require every node: Size {
    if was_pending.is_waiting(node) { pending.is_waiting(node) }
  }

  claim all_span(after, query.start, query.end) and query.achieves(after)
  claim query.is_passed_on(after, pending, except: left[1..])
  claim if flat is some(onward) { query.will_do(after, pending, used.from, onward) }

  if (flat else before[used.from]) is some(onward) {
    edge_is_spent(query, before, was_pending, after, pending, onward, offer, left)
    stays_achieved(query, before, after, onward, offer, left[0])
    will_still_do(query, before, was_pending, after, pending, used.from, onward, used.to, offer)
  }
}

// Offering the first of the edges that are `left` spends it, and leaves the others as they were.
proof fn edge_is_spent(
  query: Query,
  before: [Curve?],
  was_pending: Agenda,
  after: [Curve?],
  pending: Agenda,
  onward: Curve,
  offer: Curve,
  left: [EdgeId],
) {
  require left.size > 0 and left[0] < query.graph.edges.size

  spec used = query.graph.edges[left[0]]

  require query.is_passed_on(before, was_pending, except: left)
  require is_lowered(before, after, used.to, offer), offer.spans(query.start, query.end)
  require after == before or pending.is_waiting(used.to)
  require every node: Size {
    if was_pending.is_waiting(node) { pending.is_waiting(node) }
  }

  require query.will_do(before, was_pending, used.from, onward), is_onward(offer, onward, used)
  require all_span(before, query.start, query.end)

  claim all_span(after, query.start, query.end)
  claim query.is_passed_on(after, pending, except: left[1..])

  prove every t: Rational {
    if query.covers(t) { offer.covers(t) }
  }

  prove every id, edge in query.graph.edges {
    if not pending.is_waiting(edge.from) and not left[1..].has(id) { query.is_spent(after, edge) }
  } by {
    if id == left[0] {
      offer_spends(query, before, after, onward, offer, used)
    } else {
      stays_spent(query, before, after, used.to, offer, edge)
    }
  }
}

proof fn stays_spent(
  query: Query,
  before: [Curve?],
  after: [Curve?],
  node: Size,
  offer: Curve,
  edge: Edge,
) {
  require query.is_spent(before, edge), after == before or edge.from != node
  require is_lowered(before, after, node, offer), offer.spans(query.start, query.end)
  claim query.is_spent(after, edge)

  stay_sooner(query, before, after, node, offer)
}

proof fn stay_sooner(query: Query, before: [Curve?], after: [Curve?], node: Size, offer: Curve) {
  require is_lowered(before, after, node, offer), offer.spans(query.start, query.end)
  claim after.size == before.size
  claim every other in 0..before.size { other == node or after[other] == before[other] }
  claim every t: Rational {
    if query.covers(t) {
      reaches(after, node, t, offer.at(t))
        and if before[node] is some(kept) { reaches(after, node, t, kept.at(t)) }
    }
  }
}

proof fn offer_spends(
  query: Query,
  before: [Curve?],
  after: [Curve?],
  onward: Curve,
  offer: Curve,
  edge: Edge,
) {
  require query.is_as_soon(before, edge.from, onward), is_onward(offer, onward, edge)
  require is_lowered(before, after, edge.to, offer), offer.spans(query.start, query.end)
  require after == before or edge.from != edge.to
  claim query.is_spent(after, edge)

  stay_sooner(query, before, after, edge.to, offer)
  if before[edge.from] is some(here) {
    prove every t: Rational {
      if query.covers(t) and not query.is_over(after, t, here.at(t)) {
        reaches(after, edge.to, t, edge.travel_time.at(here.at(t)))
      }
    } by {
      prove offer.covers(t) and offer.at(t).equals(edge.travel_time.at(onward.at(t)))
      travel.later_never_arrives_earlier(edge.travel_time, onward.at(t), here.at(t))
    }
  }
}

spec fn Query.is_done(self, curves: [Curve?]) -> Bool {
  opaque

  (every t: Rational {
    if @covers(t) { reaches(curves, @origin, t, t) }
  }) and every edge in @graph.edges { @is_spent(curves, edge) }
}

proof fn sweep_is_done(query: Query, curves: [Curve?], pending: Agenda) {
  require query.is_passed_on(curves, pending, except: [])
  require every node: Size { not pending.is_waiting(node) }
  claim query.is_done(curves)
  claim every t: Rational {
    if query.covers(t)
        and query.destination < curves.size
        and curves[query.destination] is some(best) {
      query.graph.is_unbeaten(query.origin, query.destination, t, best.at(t))
    }
  } by {
    prove every route: List<EdgeId> {
      if query.graph.leads(route, query.origin, query.destination) {
        reaches(curves, query.destination, t, query.graph.arrival_by(route, t))
      }
    } by {
      route_is_no_sooner(query, curves, route, query.destination, t)
    }
  }
}

// By the time that a route arrives, the curves have reached either its end or the destination.
proof fn route_is_no_sooner(
  query: Query,
  curves: [Curve?],
  route: [EdgeId],
  node: Size,
  t: Rational,
) {
  spec arrival = query.graph.arrival_by(route, t)

  require query.covers(t), reaches(curves, query.origin, t, t)
  require every edge in query.graph.edges { query.is_spent(curves, edge) }
  require query.graph.leads(route, query.origin, node)
  decreases route.size

  claim reaches(curves, node, t, arrival) or reaches(curves, query.destination, t, arrival)

  if route.last() is some(id) {
    edge = query.graph.edges[id]
    before = route[..route.size - 1]
    entry = query.graph.arrival_by(before, t)
    route_is_no_sooner(query, curves, before, edge.from, t)
    travel.never_arrives_before_leaving(edge.travel_time, entry)
    if edge.from < curves.size and curves[edge.from] is some(here) {
      travel.later_never_arrives_earlier(edge.travel_time, here.at(t), entry)
    }
  }
}

spec fn Query.achieves(self, curves: [Curve?]) -> Bool {
  opaque

  every node: Size {
    if node < curves.size and curves[node] is some(found) {
      is_achieved(found, @graph, @origin, node)
    }
  }
}

// Whether each of `node`'s arrivals comes from `offer` or from the curve before.
spec fn is_kept_or_offered(before: [Curve?], after: [Curve?], node: Size, offer: Curve) -> Bool {
  opaque

  node < before.size and node < after.size and after[node] is some(lowered) and every t: Rational {
    if lowered.covers(t) {
      (offer.covers(t) and lowered.at(t).equals(offer.at(t)))
        or (before[node] is some(kept) and kept.covers(t) and lowered.at(t).equals(kept.at(t)))
    }
  }
}

proof fn sweep_begins(query: Query, curves: [Curve?]) {
  require every node, slot in curves {
    if slot is some(found) {
      node == query.origin and every t: Rational { found.at(t).equals(t) }
    }
  }

  claim query.achieves(curves)

  if query.origin < curves.size and curves[query.origin] is some(found) {
    prove every t: Rational {
      query.graph.can_arrive_by(query.origin, query.origin, t, found.at(t))
    } by {
      graph.walk_arrives(
        query.graph,
        graph.Walk { edges: [] },
        query.origin,
        query.origin,
        t,
        found.at(t),
      )
    }
  }
}

proof fn stays_achieved(
  query: Query,
  before: [Curve?],
  after: [Curve?],
  here: Curve,
  offer: Curve,
  id: EdgeId,
) {
  require id < query.graph.edges.size

  spec edge = query.graph.edges[id]

  require query.achieves(before)
  require is_achieved(here, query.graph, query.origin, edge.from)
    and is_onward(offer, here, edge)
    and offer.spans(here.start.value(), here.last_moment())
    and here.pieces.size > 0
  require is_lowered(before, after, edge.to, offer),
    is_kept_or_offered(before, after, edge.to, offer)

  claim query.achieves(after)

  if after[edge.to] is some(lowered) {
    prove every t: Rational {
      if lowered.covers(t) {
        query.graph.can_arrive_by(query.origin, edge.to, t, lowered.at(t))
      }
    } by {
      if offer.covers(t) and lowered.at(t).equals(offer.at(t)) {
        prove here.covers(t)
        graph.route_goes_on(query.graph, id, query.origin, t, here.at(t), lowered.at(t))
      } else if before[edge.to] is some(kept) {
        prove query.graph.can_arrive_by(query.origin, edge.to, t, kept.at(t))
      }
    }
  }
}

proof fn sweep_settles(query: Query, swept: Swept) {
  require query.is_done(swept.curves), query.achieves(swept.curves)
  require swept.origin == query.origin, swept.destination == query.destination
  require swept.best.spans(query.start, query.end)
  claim swept.is_settled(query.graph)

  prove every t: Rational {
    if swept.best.covers(t) { swept.starts_at(t) }
  } by {
    first = swept.arrivals(swept.origin)
    prove query.covers(t) and reaches(swept.curves, query.origin, t, t)
    prove is_achieved(first, query.graph, query.origin, query.origin) and first.covers(t)
    graph.takes_time(query.graph, query.origin, query.origin, t, first.at(t))
  }

  prove every edge in query.graph.edges {
    every t: Rational {
      if swept.best.covers(t) { swept.passes_on(edge, t) }
    }
  } by {
    prove query.covers(t) and query.is_spent(swept.curves, edge)
  }
}

pub proof fn settled_at(graph: Graph, swept: Swept, t: Rational) {
  require swept.is_settled(graph), swept.best.covers(t)
  claim swept.starts_at(t) and every edge in graph.edges { swept.passes_on(edge, t) }
}
