// A directed graph of numbered nodes, and the search for a single departure.
part proofs/graph

import ../travel { TravelTime }
import ./queue { Queue, Visit }
import ./ratio { Ratio }
import ./rational { Rational }

// An edge's position among those that were added, from 0.
pub type EdgeId = Size

pub data Edge { from: Size, to: Size, travel_time: TravelTime }

pub type Graph {
  pub readonly edges: List<Edge>,
  pub readonly outgoing: List<List<EdgeId>>,
  pub readonly incoming: List<List<EdgeId>>,
}
  claim every edge in @edges { edge.from < @outgoing.size and edge.to < @outgoing.size }

  // Each node lists exactly the edges that leave it.
  claim every id, edge in @edges { @outgoing[edge.from].has(id) }
  claim every node, ids in @outgoing {
    every id in ids { id < @edges.size and @edges[id].from == node }
  }

  // And exactly those that enter it.
  claim @incoming.size == @outgoing.size
  claim every id, edge in @edges { @incoming[edge.to].has(id) }
  claim every node, ids in @incoming {
    every id in ids { id < @edges.size and @edges[id].to == node }
  }

pub fn Graph.new() -> Graph { Graph { edges: [], outgoing: [], incoming: [] } }

pub fn Graph.node_count(self) -> Size { @outgoing.size }

pub fn Graph.add_node(edit self) {
  claim @edges == old @edges and @outgoing.size == old @outgoing.size + 1

  @outgoing.push([])
  @incoming.push([])
}

pub fn Graph.add_edge(edit self, take edge: Edge) -> EdgeId {
  require edge.from < @node_count(), edge.to < @node_count()
  claim result == old @edges.size and @edges == old @edges + [old edge]
  claim @outgoing.size == old @outgoing.size

  id = @edges.size
  @outgoing[edge.from].push(id)
  @incoming[edge.to].push(id)
  @edges.push(edge)
  id
}

// Whether each edge of `route` starts where the one before it ends, from `from` to `to`.
pub spec fn Graph.leads(self, route: [EdgeId], from: Int, to: Int) -> Bool {
  last = route.last() else return from == to
  @edges.get(last) is some(edge)
    and edge.to == to
    and @leads(route[..route.size - 1], from, edge.from)
}

pub spec fn Graph.never_leaves(self, route: [EdgeId], node: Int) -> Bool {
  every id in route { id < @edges.size and @edges[id].from != node }
}

// When a trip arrives that enters each edge of `route` as it comes out of the one before.
pub spec fn Graph.arrival_by(self, route: [EdgeId], departure: Rational) -> Rational {
  last = route.last() else return departure
  entry = @arrival_by(route[..route.size - 1], departure)
  if @edges.get(last) is some(edge) { edge.travel_time.at(entry) } else { entry }
}

pub spec fn Graph.connects(self, from: Int, to: Int) -> Bool {
  opaque

  any route: List<EdgeId> { @leads(route, from, to) }
}

// A route of any length. A List has a greatest size, so a proof couldn't always add an edge to one.
pub spec data Walk { edges: List<EdgeId> }

pub spec fn Graph.can_arrive_by(
  self,
  from: Int,
  to: Int,
  departure: Rational,
  arrival: Rational,
) -> Bool {
  opaque

  any walk: Walk {
    @leads(walk.edges, from, to) and @arrival_by(walk.edges, departure).is_at_most(arrival)
  }
}

// Whether no route at all arrives before `arrival`, even one that has loops.
pub spec fn Graph.is_unbeaten(
  self,
  from: Int,
  to: Int,
  departure: Rational,
  arrival: Rational,
) -> Bool {
  opaque

  every route: List<EdgeId> {
    if @leads(route, from, to) { arrival.is_at_most(@arrival_by(route, departure)) }
  }
}

pub data Found { arrival: Ratio, edges: List<EdgeId> }

// Dijkstra's search. It's right because no edge rewards entering it later, so the earliest arrival
// at a node is the only one worth going on from.
pub fn Graph.search(self, origin: Size, destination: Size, departure: Ratio) -> Found? {
  claim (result is not none) == @connects(origin, destination)
  claim if result is some(found) {
    @leads(found.edges, origin, destination)
      and found.arrival.value().equals(@arrival_by(found.edges, departure.value()))
      and @is_unbeaten(origin, destination, departure.value(), found.arrival.value())
  }

  var earliest = List<Ratio?>.filled(@node_count(), none)
  var last_edge = List<EdgeId?>.filled(@node_count(), none)
  var is_settled = List.filled(@node_count(), false), queue = Queue()
  earliest[origin] = departure
  queue.push(Visit { node: origin, key: departure })
  spec var clock = departure.value()

  while queue.pop() is some(Visit { node, key: now }) {
    invariant is_frontier(queue, earliest, is_settled, clock)
      and is_settled.get(destination) != true
    invariant @is_tree(origin, departure, earliest, last_edge, is_settled)
    invariant @has_tried(earliest, is_settled, except: [])

    prove if not is_settled[node] {
      earliest[node] is some(known) and known.value().equals(now.value())
    }

    prove is_bound(now.value(), earliest, is_settled)
    if node == destination {
      proof search_is_done(self, origin, destination, departure, earliest, is_settled, now.value())
      edges = @trace_back(last_edge, node)
      proof trace_arrives(self, origin, departure, earliest, last_edge, is_settled, edges, node)
      return Found { arrival: now, edges }
    }

    if replace(edit is_settled[node], true) { continue }

    spec clock = now.value()
    for at, id in @outgoing[node] {
      invariant is_frontier(queue, earliest, is_settled, clock)
      invariant earliest[node] is some(here) and here.value().equals(clock)
      invariant @is_tree(origin, departure, earliest, last_edge, is_settled)
      invariant @has_tried(earliest, is_settled, except: @outgoing[node][at..])

      edge = @edges[id]
      arrival = edge.travel_time.ratio_arrival(now)
      proof if earliest[node] is some(here) {
        travel.never_arrives_before_leaving(edge.travel_time, clock)
        travel.equal_moments_arrive_together(edge.travel_time, here.value(), clock)
      }

      if earliest[edge.to] is some(known) and known.compare(arrival) <= 0 { continue }

      prove if earliest[edge.to] is not none { not is_settled[edge.to] }
      prove not is_settled[edge.to] and is_settled[node] and edge.from == node
      earliest[edge.to] = arrival
      last_edge[edge.to] = id
      queue.push(Visit { node: edge.to, key: arrival })
    }
  }

  proof search_is_done(self, origin, destination, departure, earliest, is_settled, none)
  none
}

// `way_back` in routes/shortcuts.stet does the same for a Map, and says why they're apart.
fn Graph.trace_back(self, last_edge: [EdgeId?], destination: Size) -> List<EdgeId> {
  claim any root in 0..last_edge.size {
    last_edge[root] is none and @is_traced(last_edge, result, root, destination)
  }

  var route = List<EdgeId>(), node = destination
  while last_edge[node] is some(id) {
    // The edges so far are the end of the route, from `node` on.
    invariant @is_traced(last_edge, route.reversed(), node, destination)

    proof trace_grows(self, last_edge, route.reversed(), node, destination, id)
    route.push(id)
    node = @edges[id].from
  }

  route.reverse()
  route
}
