// Takes the needless edges out of a route, where it goes by edges that never take any time. Those
// are called instant.
part proofs/shortcuts

import ../core/graph { EdgeId, Graph }
import ../core/rational { Rational }
import ../core/timing
import ../travel

// Whether `route` is at `node` no later than `other` ends, whenever the two leave `origin`.
pub spec fn is_as_good(
  graph: Graph,
  origin: Size,
  node: Size,
  route: [EdgeId],
  other: [EdgeId],
) -> Bool {
  opaque

  graph.leads(route, origin, node) and every t: Rational {
    graph.arrival_by(route, t).is_at_most(graph.arrival_by(other, t))
  }
}

// The routes that have been shortened so far, since many stretches may have the same one.
pub type Shortener { known: Map<List<EdgeId>, List<EdgeId>> }

pub spec fn Shortener.is_right(self, graph: Graph, origin: Size, destination: Size) -> Bool {
  opaque

  every route, shortest in @known { is_as_good(graph, origin, destination, shortest, route) }
}

pub fn Shortener.new() -> Shortener {
  claim every graph: Graph {
    every origin: Size {
      every destination: Size { result.is_right(graph, origin, destination) }
    }
  }

  Shortener { known: Map() }
}

pub fn Shortener.shorten(
  edit self,
  graph: Graph,
  origin: Size,
  destination: ProofOnly<Size>,
  route: List<EdgeId>,
) -> List<EdgeId> {
  proved require @is_right(graph, origin, destination) and graph.leads(route, origin, destination)
  claim @is_right(graph, origin, destination)
    and is_as_good(graph, origin, destination, result, route)

  if @known.get(route) is some(shortest) { return shortest }

  shortest = shortened(graph, origin, destination, route)
  @known[route] = shortest
  shortest
}

// Returns a route that's never later, and visits no node twice. Each of its runs of instant edges
// has the fewest that could join its ends.
fn shortened(
  graph: Graph,
  origin: Size,
  destination: ProofOnly<Size>,
  route: [EdgeId],
) -> List<EdgeId> {
  proved require graph.leads(route, origin, destination)
  claim is_as_good(graph, origin, destination, result, route)

  // A shortcut may cross the rest of the route, or join two runs, so this goes on until there's
  // none.
  var shortest = copy route
  loop {
    // No pass makes the route later.
    invariant is_as_good(graph, origin, destination, shortest, route)

    shorter = with_shortcuts(graph, origin, destination, shortest)
    if shorter.size == shortest.size { return shortest }
    shortest = shorter
  }
}

// Goes along the route once, and takes each shortcut past a run of instant edges or round a loop.
fn with_shortcuts(
  graph: Graph,
  origin: Size,
  destination: ProofOnly<Size>,
  route: [EdgeId],
) -> List<EdgeId> {
  proved require graph.leads(route, origin, destination)
  claim is_as_good(graph, origin, destination, result, route)

  var last_visits = Map<Size, Size>()
  for at, id in route { last_visits[graph.edges[id].to] = at + 1 }

  var shorter = List<EdgeId>(), node = origin, at: Size = 0
  proof is_as_good_as_itself(graph, origin, origin, [])
  while at < route.size {
    invariant at <= route.size and graph.leads(route[..at], origin, node)
    invariant is_as_good(graph, origin, node, shorter, route[..at])

    rest = route[at..]
    run = max(1, rest.find_where(id => not graph.edges[id].travel_time.is_instant()) else rest.size)
    if find_shortcut(graph, node, run, last_visits, at + run) is some(shortcut) {
      spec before = shorter
      rejoins = graph.edges[route[shortcut.rejoins - 1]].to
      if shortcut.rejoins < at or not is_instant_way(graph, node, shortcut.edges, rejoins) {
        panic("a shortcut goes on to the route by instant edges")
      }

      shorter.extend(shortcut.edges)
      proof {
        has_got_to(graph, origin, destination, route, shortcut.rejoins)
        skips_ahead(
          graph, origin, node, rejoins, before, shortcut.edges, route, at, shortcut.rejoins,
        )
      }

      (node, at) = (rejoins, shortcut.rejoins)
    } else {
      proof keeps_up(graph, origin, destination, node, shorter, route, at, at + run)
      shorter.extend(route[at..at + run])
      at += run
      node = graph.edges[route[at - 1]].to
    }
  }

  proof ends_once(graph, origin, route, node, destination)
  shorter
}

// Some instant edges, which come back to a route where it has taken `rejoins` of its own.
data Shortcut { edges: List<EdgeId>, rejoins: Size }

// Searches breadth first for fewer than `limit` instant edges, from a node to one that the route
// visits after at least `taken` edges. The limit keeps a short run from searching a large mesh.
fn find_shortcut(
  graph: Graph,
  from: Size,
  limit: Size,
  last_visits: Map<Size, Size>,
  taken: Size,
) -> Shortcut? {
  var reached_by = Map<Size, EdgeId>(), frontier: List<Size> = [from]
  for size in 0..limit {
    for node in frontier {
      if last_visits.get(node) is some(rejoins) and rejoins >= taken {
        return Shortcut { edges: way_back(graph, reached_by, node), rejoins }
      }
    }

    if size + 1 == limit { break }

    for node in replace(edit frontier, []) {
      for id in graph.outgoing[node] {
        edge = graph.edges[id]
        if edge.to != from and not reached_by.has(edge.to) and edge.travel_time.is_instant() {
          reached_by[edge.to] = id
          frontier.push(edge.to)
        }
      }
    }
  }

  none
}

// This is `Graph.trace_back` for a Map. That one takes a list with a slot for every node, which
// would cost far more than most searches for a shortcut, and a Map would slow the graph's search.
fn way_back(graph: Graph, reached_by: Map<Size, EdgeId>, end: Size) -> List<EdgeId> {
  var way = List<EdgeId>(), node = end
  while reached_by.get(node) is some(id) {
    way.push(id)
    node = graph.edges[id].from
  }

  way.reverse()
  way
}

// The search for a shortcut isn't proved, so this checks what it finds.
fn is_instant_way(graph: Graph, from: Size, way: [EdgeId], to: Size) -> Bool {
  claim if result { graph.leads(way, from, to) and are_instant(graph, way) }

  last = timing.destination(graph, from, way) catch _ { return false }
  last == to and way.all(id => graph.edges[id].travel_time.is_instant())
}
