// Chooses among routes that tie. Each stretch takes one that stays best the longest, which gives
// the fewest stretches.
import ./closings { Closings }
import ./curve { Curve }
import ./graph { EdgeId, Graph }
import ./queue { Queue, Visit }
import ./ratio { Ratio }
import ./sweep { Swept }

// A route that's best from the start of a stretch until `end`.
pub data Choice { end: Ratio, edges: List<EdgeId> }

// A trip that's at a node by `due` can go on by `edge`, and get through each edge from there to the
// destination before it closes.
data Label { due: Ratio, edge: EdgeId?, is_waiting: Bool = true }

// A node is queued under its prospect, negated so that the latest comes first.
data Search { labels: Map<Size, Label>, queue: Queue }

// Returns a route that stays best the longest from `start`. That's the one which can leave the
// latest and find none of its edges closed, so this is Dijkstra's search, back from the
// destination.
pub fn longest_lasting(
  graph: Graph,
  swept: Swept,
  start: Ratio,
  edit closings: Closings,
) -> Choice {
  best = swept.best
  from = best.last_as_good(start)
  var search = Search { labels: Map(), queue: Queue() }
  search.offer(swept, from, swept.destination, Label { due: best.arrival(best.end()), edge: none })

  loop {
    Visit { node, key } = search.queue.pop() else panic("some route is best")
    if node == swept.origin {
      return Choice { end: best.end().min(key.neg()), edges: search.trace(graph, node) }
    }

    if not replace(edit search.labels[node].is_waiting, false) { continue }

    due = search.labels[node].due
    soonest = swept.curve(node).arrival(from)
    for id in graph.incoming[node] {
      edge = graph.edges[id]
      if swept.curves[edge.from] is none { continue }

      deadline = closings.deadline(graph, swept, from, id, soonest, due) else continue
      label = Label { due: edge.travel_time.latest_entry(deadline), edge: id }
      search.offer(swept, from, edge.from, label)
    }
  }
}

// Keeps a label if it's later than the node's own, and a trip that leaves at `from` is in time for
// it.
fn Search.offer(edit self, swept: Swept, from: Ratio, node: Size, take label: Label) {
  if @labels.get(node) is some(known) and known.due.compare(label.due) >= 0 { return }

  latest = prospect(swept.curve(node), label.due) else return
  if latest.compare(from) < 0 { return }

  // Where many routes tie, winning ties follows one of them straight to the origin.
  @queue.push(Visit { node, key: latest.neg() }, wins_ties: true)
  @labels[node] = label
}

// Returns the last departure that's at a node by `due`. If the whole window is in time, it returns
// `due`, which is no sooner than the window's end, so that a later label always has a later
// prospect. That gives each node only one turn.
fn prospect(arrivals: Curve, due: Ratio) -> Ratio? {
  latest = try arrivals.latest_start(due)
  if latest.compare(arrivals.end()) < 0 { latest } else { due }
}

fn Search.trace(self, graph: Graph, origin: Size) -> List<EdgeId> {
  var route = List<EdgeId>(), node = origin
  while @labels[node].edge is some(id) {
    route.push(id)
    node = graph.edges[id].to
  }

  route
}
