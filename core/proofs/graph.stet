// The invariants and lemmas behind the claims in graph.stet.
part of graph

// Whether the settled nodes were reached by `clock`, and every other node that has been reached is
// queued under its arrival, which is no sooner.
spec fn is_frontier(queue: Queue, earliest: [Ratio?], is_settled: [Bool], clock: Rational) -> Bool {
  earliest.size == is_settled.size
    and (every node, slot in earliest { slot is not none or not is_settled[node] })
    and (every visit: Visit {
      if queue.has(visit) {
        visit.node < earliest.size
          and earliest[visit.node] is some(known)
          and known.value().is_at_most(visit.key.value())
          and clock.is_at_most(visit.key.value())
      }
    })
    and every node: Size {
      if node < earliest.size and earliest[node] is some(key) {
        if is_settled[node] {
          key.value().is_at_most(clock)
        } else {
          queue.has(Visit { node, key })
        }
      }
    }
}

// Whether each arrival but the origin's is by its last edge, from a node that's settled.
spec fn Graph.is_tree(
  self,
  origin: Size,
  departure: Ratio,
  earliest: [Ratio?],
  last_edge: [EdgeId?],
  is_settled: [Bool],
) -> Bool {
  origin < @outgoing.size
    and earliest.size == @outgoing.size
    and last_edge.size == @outgoing.size
    and is_settled.size == @outgoing.size
    and (earliest[origin] is some(first) and first.value().is_at_most(departure.value()))
    and every node, slot in earliest {
      if slot is some(arrival) {
        if last_edge[node] is some(id) {
          @edges.get(id) is some(edge)
            and edge.to == node
            and is_settled[edge.from]
            and earliest[edge.from] is some(entry)
            and arrival.value().equals(edge.travel_time.at(entry.value()))
        } else {
          node == origin and arrival == departure
        }
      }
    }
}

// Whether no edge from a settled node would improve an arrival, apart from those in `except`.
spec fn Graph.has_tried(self, earliest: [Ratio?], is_settled: [Bool], except: [EdgeId]) -> Bool {
  earliest.size == @outgoing.size
    and is_settled.size == @outgoing.size
    and every id, edge in @edges {
      if is_settled[edge.from] and not except.has(id) {
        earliest[edge.from] is some(entry)
          and earliest[edge.to] is some(arrival)
          and arrival.value().is_at_most(edge.travel_time.at(entry.value()))
      }
    }
}

// Whether every node that was reached before `bound` is settled. With none, they all are.
spec fn is_bound(bound: Rational?, earliest: [Ratio?], is_settled: [Bool]) -> Bool {
  earliest.size == is_settled.size and every node, slot in earliest {
    if slot is some(arrival) and not is_settled[node] {
      bound is some(moment) and moment.is_at_most(arrival.value())
    }
  }
}

proof fn search_is_done(
  graph: Graph,
  origin: Size,
  destination: Size,
  departure: Ratio,
  earliest: [Ratio?],
  is_settled: [Bool],
  bound: Rational?,
) {
  require graph.has_tried(earliest, is_settled, except: []), is_bound(bound, earliest, is_settled)
  require origin < earliest.size
    and earliest[origin] is some(first)
    and first.value().is_at_most(departure.value())
  require is_settled.get(destination) != true
  claim if bound is some(moment) {
    graph.is_unbeaten(origin, destination, departure.value(), moment)
  } else {
    not graph.connects(origin, destination)
  }

  prove every route: List<EdgeId> {
    if graph.leads(route, origin, destination) {
      bound is some(moment) and moment.is_at_most(graph.arrival_by(route, departure.value()))
    }
  } by {
    route_is_no_sooner(graph, origin, destination, departure, earliest, is_settled, bound, route)
  }
}

// A route either stays among the settled nodes, or leaves them no sooner than the bound.
proof fn route_is_no_sooner(
  graph: Graph,
  origin: Size,
  node: Size,
  departure: Ratio,
  earliest: [Ratio?],
  is_settled: [Bool],
  bound: Rational?,
  route: [EdgeId],
) {
  spec arrival = graph.arrival_by(route, departure.value())

  require graph.has_tried(earliest, is_settled, except: []), is_bound(bound, earliest, is_settled)
  require origin < earliest.size
    and earliest[origin] is some(first)
    and first.value().is_at_most(departure.value())
  require graph.leads(route, origin, node)
  decreases route.size

  claim (bound is some(moment) and moment.is_at_most(arrival))
    or (is_settled.get(node) == true
      and earliest[node] is some(known)
      and known.value().is_at_most(arrival))

  if route.last() is some(id) {
    edge = graph.edges[id]
    before = route[..route.size - 1]
    entry = graph.arrival_by(before, departure.value())
    route_is_no_sooner(graph, origin, edge.from, departure, earliest, is_settled, bound, before)
    travel.never_arrives_before_leaving(edge.travel_time, entry)
    if earliest[edge.from] is some(known) {
      travel.later_never_arrives_earlier(edge.travel_time, known.value(), entry)
    }
  }
}

// Whether following each node's last edge back from `to` gives `route`, and ends at `from`.
spec fn Graph.is_traced(self, last_edge: [EdgeId?], route: [EdgeId], from: Int, to: Int) -> Bool {
  last = route.last() else return from == to
  0 <= to < last_edge.size
    and last_edge[to] == last
    and @edges.get(last) is some(edge)
    and @is_traced(last_edge, route[..route.size - 1], from, edge.from)
}

proof fn trace_grows(
  graph: Graph,
  last_edge: [EdgeId?],
  route: [EdgeId],
  from: Int,
  to: Int,
  id: EdgeId,
) {
  require graph.is_traced(last_edge, route, from, to)
  require 0 <= from < last_edge.size and last_edge[from] == id
  decreases route.size
  claim if graph.edges.get(id) is some(edge) {
    graph.is_traced(last_edge, [id] + route, edge.from, to)
  }

  if route.last() is some(last) {
    trace_grows(graph, last_edge, route[..route.size - 1], from, graph.edges[last].from, id)
  }
}

proof fn trace_arrives(
  graph: Graph,
  origin: Size,
  departure: Ratio,
  earliest: [Ratio?],
  last_edge: [EdgeId?],
  is_settled: [Bool],
  route: [EdgeId],
  node: Size,
) {
  require graph.is_tree(origin, departure, earliest, last_edge, is_settled)
  require any root in 0..last_edge.size {
    last_edge[root] is none and graph.is_traced(last_edge, route, root, node)
  }

  require node < earliest.size and earliest[node] is not none
  decreases route.size
  claim graph.leads(route, origin, node)
  claim earliest[node] is some(arrival)
    and arrival.value().equals(graph.arrival_by(route, departure.value()))

  if route.last() is some(id) {
    edge = graph.edges[id]
    before = route[..route.size - 1]
    trace_arrives(graph, origin, departure, earliest, last_edge, is_settled, before, edge.from)
    if earliest[edge.from] is some(entry) {
      travel.equal_moments_arrive_together(
        edge.travel_time,
        entry.value(),
        graph.arrival_by(before, departure.value()),
      )
    }
  }
}

pub proof fn walk_arrives(
  graph: Graph,
  walk: Walk,
  from: Size,
  to: Size,
  departure: Rational,
  arrival: Rational,
) {
  require graph.leads(walk.edges, from, to),
    graph.arrival_by(walk.edges, departure).is_at_most(arrival)
  claim graph.can_arrive_by(from, to, departure, arrival)
}

pub proof fn route_goes_on(
  graph: Graph,
  id: EdgeId,
  origin: Size,
  departure: Rational,
  entry: Rational,
  exit: Rational,
) {
  require id < graph.edges.size

  spec edge = graph.edges[id]

  require graph.can_arrive_by(origin, edge.from, departure, entry),
    exit.equals(edge.travel_time.at(entry))

  claim graph.can_arrive_by(origin, edge.to, departure, exit)

  prove every walk: Walk {
    if graph.leads(walk.edges, origin, edge.from)
        and graph.arrival_by(walk.edges, departure).is_at_most(entry) {
      graph.can_arrive_by(origin, edge.to, departure, exit)
    }
  } by {
    travel.later_never_arrives_earlier(
      edge.travel_time,
      graph.arrival_by(walk.edges, departure),
      entry,
    )
    walk_arrives(graph, Walk { edges: walk.edges + [id] }, origin, edge.to, departure, exit)
  }
}

pub proof fn can_wait(
  graph: Graph,
  from: Size,
  to: Size,
  departure: Rational,
  arrival: Rational,
  later: Rational,
) {
  require graph.can_arrive_by(from, to, departure, arrival), arrival.is_at_most(later)
  claim graph.can_arrive_by(from, to, departure, later)
}

pub proof fn takes_time(
  graph: Graph,
  from: Size,
  to: Size,
  departure: Rational,
  arrival: Rational,
) {
  require graph.can_arrive_by(from, to, departure, arrival)
  claim departure.is_at_most(arrival)

  prove every walk: Walk {
    departure.is_at_most(graph.arrival_by(walk.edges, departure))
  } by {
    prefix_is_sooner(graph, walk.edges, 0, departure)
  }
}

pub proof fn prefix_is_sooner(graph: Graph, route: [EdgeId], size: Int, departure: Rational) {
  require 0 <= size <= route.size
  decreases route.size
  claim graph.arrival_by(route[..size], departure).is_at_most(graph.arrival_by(route, departure))

  if size < route.size {
    before = route[..route.size - 1]
    prefix_is_sooner(graph, before, size, departure)
  }
}

pub proof fn prefix_leads(graph: Graph, route: [EdgeId], from: Size, to: Size, size: Int) {
  require graph.leads(route, from, to), 0 <= size < route.size
  decreases route.size
  claim graph.edges.get(route[size]) is some(next) and graph.leads(route[..size], from, next.from)

  if size < route.size - 1 {
    before = route[..route.size - 1]
    prefix_leads(graph, before, from, graph.edges[route[route.size - 1]].from, size)
  }
}

pub proof fn edges_keep_order(roads: Graph, route: [EdgeId], early: Rational, late: Rational) {
  decreases route.size
  claim if early.is_at_most(late) {
    roads.arrival_by(route, early).is_at_most(roads.arrival_by(route, late))
  }

  if route.last() is some(id) {
    before = route[..route.size - 1]
    edges_keep_order(roads, before, early, late)
    if roads.edges.get(id) is some(edge) {
      travel.later_never_arrives_earlier(
        edge.travel_time,
        roads.arrival_by(before, early),
        roads.arrival_by(before, late),
      )
    }
  }
}
