// The invariants and lemmas behind the claims in ties.stet.
part of ties

// The arrivals that a route has to match, and where it has to go.
spec data Contest { best: Curve, graph: Graph, routes: Routes, origin: Size, destination: Size }

spec fn Contest.ties_at(self, route: Size, t: Rational) -> Bool {
  @routes.has(route)
    and @graph.leads(@routes.spelled(route), @origin, @destination)
    and @best.at(t).equals(@graph.arrival_by(@routes.spelled(route), t))
}

spec fn Contest.ties(self, route: Size, from: Rational, to: Rational) -> Bool {
  opaque

  every t: Rational {
    if t.is_between(from, to) { @ties_at(route, t) }
  }
}

spec fn Contest.is_tied_by(self, kept: Curve) -> Bool {
  opaque

  every route: Size {
    every t: Rational {
      if kept.names(route, t) { @ties_at(route, t) }
    }
  }
}

spec fn is_along(chained: Curve, roads: Graph, edges: [EdgeId]) -> Bool {
  opaque

  every t: Rational {
    if chained.covers(t) { chained.at(t).equals(roads.arrival_by(edges, t)) }
  }
}

proof fn chain_goes_on(before: Curve, after: Curve, roads: Graph, edges: [EdgeId]) {
  require edges.size > 0 and edges[edges.size - 1] < roads.edges.size

  spec last = roads.edges[edges[edges.size - 1]].travel_time

  require is_along(before, roads, edges[..edges.size - 1])
  require before.pieces.size > 0, after.spans(before.start.value(), before.last_moment())
  require every t: Rational {
    if before.covers(t) { after.at(t).equals(last.at(before.at(t))) }
  }

  claim is_along(after, roads, edges)

  prove every t: Rational {
    if after.covers(t) { after.at(t).equals(roads.arrival_by(edges, t)) }
  } by {
    travel.equal_moments_arrive_together(
      last,
      before.at(t),
      roads.arrival_by(edges[..edges.size - 1], t),
    )
  }
}

proof fn piece_ties(contest: Contest, index: Int) {
  spec best = contest.best

  require 0 <= index < best.pieces.size
  require contest.routes.achieve(best, contest.graph, contest.origin, contest.destination)

  claim contest.ties(best.pieces[index].route, best.boundary(index), best.boundary(index + 1))
  claim contest.ties(best.pieces[index].route, best.boundary(index), best.boundary(index))
}

// A route that has tied so far, and ties at the end of its next piece, ties all along that piece.
proof fn tie_goes_on(contest: Contest, index: Int, route: Size, rival: Curve, step: Int) {
  spec best = contest.best

  require 0 <= index < best.pieces.size, 0 <= step < rival.pieces.size

  spec ours = rival.pieces[step].line
  spec theirs = best.pieces[index].line
  spec from = rival.boundary(step)
  spec to = rival.boundary(step + 1)

  require rival.spans(best.boundary(index), best.boundary(index + 1))
  require is_along(rival, contest.graph, contest.routes.spelled(route))
  require contest.ties(route, best.boundary(index), from), ours.at(to).equals(theirs.at(to))

  claim contest.ties(route, best.boundary(index), to)

  curve.boundaries_rise(rival, 0, step)
  curve.boundaries_rise(rival, step + 1, rival.pieces.size)
  curve.follows_piece(rival, step)
  curve.follows_piece(best, index)
  prove contest.ties_at(route, from) and rival.covers(from)
  prove ours.at(from).equals(theirs.at(from))
  stays_below(ours, theirs, from, to)
  stays_below(theirs, ours, from, to)
  prove every t: Rational {
    if t.is_between(from, to) { contest.ties_at(route, t) }
  } by {
    prove rival.covers(t) and ours.at(t).equals(theirs.at(t))
    prove rival.at(t).equals(best.at(t))
  }
}

proof fn stays_tied(contest: Contest, before: Curve, after: Curve, route: Size, since: Rational) {
  spec end = after.last_moment()

  require contest.is_tied_by(before), curve.adds_route(before, after, route)
  require contest.ties(route, since, end), before.last_moment().is_between(since, end)

  claim contest.is_tied_by(after) and contest.ties(route, end, end)
}

proof fn tied_is_achieved(contest: Contest, kept: Curve) {
  require contest.is_tied_by(kept), agrees(kept, contest.best)
  claim contest.routes.achieve(kept, contest.graph, contest.origin, contest.destination)

  curve.names_are_covered(kept)
}
