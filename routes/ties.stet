// Chooses among routes that tie. Each stretch takes one that stays best the longest, which gives
// the fewest stretches.
part proofs/ties

import ../core/curve { Curve }
import ../core/graph { EdgeId, Graph }
import ../core/queue { Queue, Visit }
import ../core/ratio { Ratio }
import ../core/rational { Rational }
import ../sweep/sweep { Swept }
import ../travel
import ./closings { Closings, Contest }

// A route that's best from the start of a stretch until `end`.
pub data LastingRoute { end: Ratio, edges: List<EdgeId> }

// A trip that's at a node by `due` can go on by `edge`, and get through each edge from there to the
// destination before it closes.
data Label { due: Ratio, edge: EdgeId?, is_waiting: Bool = true }

// A node is queued under its label's `prospect`, negated so that the latest comes first.
data Search { labels: Map<Size, Label>, queue: Queue }

pub spec fn stays_best(
  graph: Graph,
  swept: Swept,
  route: [EdgeId],
  start: Rational,
  end: Rational,
) -> Bool {
  opaque

  graph.leads(route, swept.origin, swept.destination) and every t: Rational {
    if t.is_between(start, end) { graph.arrival_by(route, t).is_at_most(swept.best.at(t)) }
  }
}

// Whether no route stays best from `start` to a moment of the window that's after `end`.
pub spec fn no_route_outlasts(graph: Graph, swept: Swept, start: Rational, end: Rational) -> Bool {
  opaque

  every route: List<EdgeId> {
    every until: Rational {
      if swept.best.covers(until) and stays_best(graph, swept, route, start, until) {
        until.is_at_most(end)
      }
    }
  }
}

// Returns a route that stays best the longest from `start`. That's one which can leave the latest
// and find none of its edges closed, so this is an A* search, back from the destination.
pub fn lasting_route(
  graph: Graph,
  swept: Swept,
  start: Ratio,
  edit known: Closings,
) -> LastingRoute {
  proved require swept.is_settled(graph) and swept.best.covers(start.value())
  proved require known.are_right(Contest { graph, swept, from: start.value() })
  claim result.end.value().is_between(start.value(), swept.best.last_moment())
  claim stays_best(graph, swept, result.edges, start.value(), result.end.value())
  claim no_route_outlasts(graph, swept, start.value(), result.end.value())
  claim known.are_right(Contest { graph, swept, from: result.end.value() })

  best = swept.best
  from = best.last_as_good(start)
  spec contest = Contest { graph, swept, from: from.value() }
  proof contest_begins(contest, known, start.value())

  var search = Search { labels: Map(), queue: Queue() }
  arrived = Label { due: best.arrival(best.end()), edge: none }
  spec (unlabeled, first) = (search.labels, arrived)
  search.offer(swept, from, swept.destination, arrived)
  proof search_begins(contest, unlabeled, search.labels, first)
  loop {
    invariant known.are_right(contest) and search.is_queued(swept, contest.from)

    // Each label has a way to the destination, and only a waiting node can still improve another's.
    invariant are_linked(contest, search.labels) and have_tried(contest, search.labels, except: [])

    spec waiting = search
    visit = search.queue.pop() else panic("some route is best")
    node = visit.node
    if node == swept.origin {
      end = best.end().min(visit.key.neg())
      proof search_is_done(contest, waiting, visit, start.value(), end.value())
      edges = labeled_route(search.labels, graph, node, proof_only((contest, end.value())))
      proof {
        course_stays_best(contest, edges, start.value(), end.value())
        closings.stay_right(known, contest, end.value())
      }

      return LastingRoute { end, edges }
    }

    is_fresh = replace(edit search.labels[node].is_waiting, false)
    proof turn_begins(contest, waiting, search, visit)
    if is_fresh { search.go_back(graph, swept, from, node, edit known) }
  }
}

// Offers a label to each node that has an edge to this one.
fn Search.go_back(
  edit self,
  graph: Graph,
  swept: Swept,
  from: Ratio,
  node: Size,
  edit known: Closings,
) {
  spec contest = Contest { graph, swept, from: from.value() }

  proved require contest.is_ready() and known.are_right(contest) and @is_queued(swept, contest.from)
  proved require are_linked(contest, @labels)
  proved require if node < graph.incoming.size {
    have_tried(contest, @labels, except: graph.incoming[node])
  }

  claim known.are_right(contest) and @is_queued(swept, contest.from)
  claim are_linked(contest, @labels) and have_tried(contest, @labels, except: [])

  due = @labels[node].due
  soonest = swept.curve(node).arrival(from)
  for at, id in graph.incoming[node] {
    invariant known.are_right(contest) and @is_queued(swept, contest.from)
    invariant are_linked(contest, @labels) and is_due(@labels, node, due.value())

    // Only the rest of this node's edges have yet to be tried.
    invariant have_tried(contest, @labels, except: graph.incoming[node][at..])

    spec before = @labels
    edge = graph.edges[id]

    // No edge goes back in time, so this one can't improve a label that's already as late.
    if @labels.get(edge.from) is some(kept) and kept.due.compare(due) >= 0 {
      proof needless_edge_is_tried(contest, before, due.value(), graph.incoming[node][at..])
      continue
    }

    deadline = known.deadline(graph, swept, from, id, soonest, due) else {
      proof closed_edge_is_tried(contest, before, due.value(), graph.incoming[node][at..])
      continue
    }

    label = Label { due: edge.travel_time.latest_entry(deadline), edge: id }
    spec offered = label
    @offer(swept, from, edge.from, label)
    proof {
      stay_linked(contest, before, @labels, offered, id, deadline.value(), due.value())
      edge_is_tried(
        contest,
        before,
        @labels,
        offered,
        deadline,
        due.value(),
        graph.incoming[node][at..],
      )
    }
  }
}

// Keeps a label if it's later than the node's own, and leaving at `from` is in time for it.
fn Search.offer(edit self, swept: Swept, from: Ratio, node: Size, take label: Label) {
  proved require @is_queued(swept, from.value()) and swept.best.covers(from.value())
  claim @is_queued(swept, from.value())
  claim is_offered(swept, from.value(), old @labels, @labels, node, old label)

  if @labels.get(node) is some(kept) and kept.due.compare(label.due) >= 0 { return }

  arrivals = swept.curves[node] else return
  prove arrivals == swept.arrivals(node)
  latest = prospect(arrivals, label.due) else return
  if latest.compare(from) < 0 { return }

  visit = Visit { node, key: latest.neg() }
  spec (before, added) = (self, visit)

  // Where many routes tie, winning ties follows one of them straight to the origin.
  @queue.push(visit, wins_ties: true)
  @labels[node] = label
  proof stays_queued(swept, from.value(), before, self, added, old label)
}

// A label's prospect is the last departure that's at its node by `due`. If that's the window's end,
// it's `due` instead, so that a later label always has a later prospect. Going back over an edge
// never improves a prospect, so a node's first turn has its best label, and it needs no other.
fn prospect(arrivals: Curve, due: Ratio) -> Ratio? {
  claim every t: Rational {
    if arrivals.covers(t) {
      arrivals.at(t).is_at_most(due.value())
        == (result is some(last) and t.is_at_most(last.value()))
    }
  }

  latest = try arrivals.latest_start(due)
  if latest.compare(arrivals.end()) == 0 and latest.compare(due) < 0 { due } else { latest }
}

// Returns the route that the labels give from the origin.
fn labeled_route(
  labels: Map<Size, Label>,
  graph: Graph,
  origin: Size,
  goal: ProofOnly<(Contest, Rational)>,
) -> List<EdgeId> {
  spec contest = goal.0
  spec end = goal.1

  proved require contest.graph == graph and contest.is_ready() and are_linked(contest, labels)
  proved require labels.get(origin) is some(first)
    and is_on_course(contest, [], origin, end, first.due.value())
  claim is_on_course(contest, result, contest.swept.destination, end, last_arrival(contest))

  var route = List<EdgeId>(), node = origin
  while labels[node].edge is some(id) {
    // By the route so far, no trip of the stretch has lost any time that matters.
    invariant labels.get(node) is some(label)
      and is_on_course(contest, route, node, end, label.due.value())

    proof stays_on_course(contest, labels, route, node, id, end)
    route.push(id)
    node = graph.edges[id].to
  }

  proof course_ends(contest, labels, route, node, end)
  route
}
