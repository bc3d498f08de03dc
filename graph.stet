// A directed graph of numbered nodes, and the search for a single departure.
import ./queue { Queue, Visit }
import ./ratio { Ratio }
import ./travel { TravelTime }

// An edge's position among those that were added, from 0.
pub type EdgeId = Size

pub data Edge { from: Size, to: Size, travel_time: TravelTime }

pub type Graph { pub readonly edges: List<Edge>, pub readonly outgoing: List<List<EdgeId>> }
  claim every edge in @edges { edge.from < @outgoing.size and edge.to < @outgoing.size }

  // Each node lists exactly the edges that leave it.
  claim every id, edge in @edges { @outgoing[edge.from].has(id) }
  claim every node, ids in @outgoing {
    every id in ids { id < @edges.size and @edges[id].from == node }
  }

pub fn Graph.new() -> Graph { Graph { edges: [], outgoing: [] } }

pub fn Graph.node_count(self) -> Size { @outgoing.size }

pub fn Graph.add_node(edit self) {
  claim @edges == old @edges and @outgoing.size == old @outgoing.size + 1

  @outgoing.push([])
}

pub fn Graph.add_edge(edit self, take edge: Edge) -> EdgeId {
  require edge.from < @node_count(), edge.to < @node_count()
  claim result == old @edges.size and @edges == old @edges + [old edge]
  claim @outgoing.size == old @outgoing.size

  id = @edges.size
  @outgoing[edge.from].push(id)
  @edges.push(edge)
  id
}

pub data Found { arrival: Ratio, edges: List<EdgeId> }

// Dijkstra's search. It's right because no edge rewards entering it later, so the earliest arrival
// at a node is the only one worth going on from.
pub fn Graph.search(self, origin: Size, destination: Size, departure: Ratio) -> Found? {
  var earliest = List<Ratio?>.filled(@node_count(), none)
  var last_edge = List<EdgeId?>.filled(@node_count(), none)
  var is_settled = List.filled(@node_count(), false), queue = Queue()
  earliest[origin] = departure
  queue.push(Visit { node: origin, key: departure })

  while queue.pop() is some(Visit { node, key: now }) {
    if node == destination {
      return Found { arrival: now, edges: @trace_back(last_edge, node) }
    }

    if replace(edit is_settled[node], true) { continue }

    for id in @outgoing[node] {
      edge = @edges[id]
      arrival = edge.travel_time.ratio_arrival(now)
      if earliest[edge.to] is some(known) and known.compare(arrival) <= 0 { continue }
      earliest[edge.to] = arrival
      last_edge[edge.to] = id
      queue.push(Visit { node: edge.to, key: arrival })
    }
  }

  none
}

fn Graph.trace_back(self, last_edge: [EdgeId?], destination: Size) -> List<EdgeId> {
  var route = List<EdgeId>(), node = destination
  while last_edge[node] is some(id) {
    route.push(id)
    node = @edges[id].from
  }

  route.reverse()
  route
}
