// The terms in which the claims in rushhour.stet and proved.stet are stated. None of this is built.
part of rushhour

// Whether `route` joins the two nodes and arrives at `arrival`, and no other route arrives sooner.
internal spec fn Network.is_best(
  self,
  from: Node,
  to: Node,
  route: Route<Node>,
  departure: Rational,
  arrival: Rational,
) -> Bool {
  @is_route(route, from, to)
    and arrival.equals(@arrival_by(route, departure))
    and every other: Route<Node> {
      if @is_route(other, from, to) { arrival.is_at_most(@arrival_by(other, departure)) }
    }
}

internal spec fn Network.is_best_trip(self, from: Node, to: Node, best: Trip<Node>) -> Bool {
  @is_best(from, to, best.route, best.departure.value(), best.arrival.value())
}

// Whether each stretch's route is a best one throughout it, and arrives when the profile says.
internal spec fn Network.is_best_profile(self, from: Node, to: Node, found: Profile<Node>) -> Bool {
  opaque

  every stretch in found.stretches {
    every t: Rational {
      if stretch.covers(t) { @is_best(from, to, stretch.route, t, found.curve.at(t)) }
    }
  }
}

// Whether `route` joins the two nodes, and no other beats it from any moment from `start` to `end`.
internal spec fn Network.stays_best(
  self,
  from: Node,
  to: Node,
  route: Route<Node>,
  start: Rational,
  end: Rational,
) -> Bool {
  opaque

  every t: Rational {
    if t.is_between(start, end) { @is_best(from, to, route, t, @arrival_by(route, t)) }
  }
}

// Whether no route stays best for longer than a stretch lasts, and only the last one reaches `end`.
internal spec fn Network.are_longest(
  self,
  from: Node,
  to: Node,
  stretches: [Stretch<Node>],
  end: Rational,
) -> Bool {
  opaque

  (every i in 1..stretches.size { stretches[i - 1].end.value().is_below(end) })
    and every stretch in stretches {
      every route: Route<Node> {
        every until: Rational {
          if until.is_at_most(end) and @stays_best(from, to, route, stretch.start.value(), until) {
            until.is_at_most(stretch.end.value())
          }
        }
      }
    }
}

// Whether each stretch's route joins the two nodes, and really arrives when the profile says.
internal spec fn Network.is_followed(self, from: Node, to: Node, found: Profile<Node>) -> Bool {
  opaque

  every stretch in found.stretches {
    @is_route(stretch.route, from, to) and every t: Rational {
      if stretch.covers(t) { found.curve.at(t).equals(@arrival_by(stretch.route, t)) }
    }
  }
}

internal spec fn Network.is_real_trip(self, from: Node, to: Node, given: Trip<Node>) -> Bool {
  @is_route(given.route, from, to)
    and given.arrival.value().equals(@arrival_by(given.route, given.departure.value()))
}

// Whether no departure in the stretch loses more to a best route than `loss` says. One that's
// before its departure loses less, and that departure loses just as much.
internal spec fn Network.loses_at_worst(
  self,
  from: Node,
  to: Node,
  stretch: Stretch<Node>,
  loss: Loss,
) -> Bool {
  opaque

  every t: Rational {
    every best: Route<Node> {
      if stretch.covers(t) and @is_best(from, to, best, t, @arrival_by(best, t)) {
        loss.accounts_for(t, @arrival_by(stretch.route, t).minus(@arrival_by(best, t)))
      }
    }
  }
}

// Whether the stretches would do as advice, and no fewer would.
internal spec fn Network.is_fewest(
  self,
  from: Node,
  to: Node,
  stretches: [Stretch<Node>],
  allowance: Rational,
  own: [List<EdgeId>],
  best: Profile<Node>,
) -> Bool {
  @is_advisable(from, to, stretches, allowance, own, best) and every other: List<Stretch<Node>> {
    if @is_advisable(from, to, other, allowance, own, best) { stretches.size <= other.size }
  }
}

// Whether the stretches cover `best`'s window, each with a candidate that's good enough throughout.
internal spec fn Network.is_advisable(
  self,
  from: Node,
  to: Node,
  stretches: [Stretch<Node>],
  allowance: Rational,
  own: [List<EdgeId>],
  best: Profile<Node>,
) -> Bool {
  opaque

  profile.tiles(stretches, best.curve.start.value(), best.curve.last_moment())
    and every stretch in stretches {
      is_candidate(stretch.route.edges, own, best) and @is_good_enough(from, to, stretch, allowance)
    }
}

spec fn is_candidate<Node: Key + Owned + Copy>(
  edges: List<EdgeId>,
  own: [List<EdgeId>],
  best: Profile<Node>,
) -> Bool {
  own.has(edges) or any stretch in best.stretches { stretch.route.edges == edges }
}

// Whether a stretch's route joins the two nodes, and never arrives more than `allowance` after
// another would.
internal spec fn Network.is_good_enough(
  self,
  from: Node,
  to: Node,
  stretch: Stretch<Node>,
  allowance: Rational,
) -> Bool {
  opaque

  @is_route(stretch.route, from, to) and every t: Rational {
    every other: Route<Node> {
      if stretch.covers(t) and @is_route(other, from, to) {
        @arrival_by(stretch.route, t).is_at_most(@arrival_by(other, t).plus(allowance))
      }
    }
  }
}

// Whether `change` is where the advice's change from `before` to `after` belongs on the clock.
internal spec fn Network.is_clock_change(
  self,
  from: Node,
  to: Node,
  before: Stretch<Node>,
  after: Stretch<Node>,
  allowance: Rational,
  step: Rational,
  change: Fraction,
) -> Bool {
  opaque

  any tick: Fraction {
    t = tick.value()
    moves = before.start.value().is_below(t)
      and @is_good_enough(from, to, Stretch { ..after, start: tick }, allowance)
      and @arrival_by(before.route, t).is_at_most(@arrival_by(after.route, t))
    t.is_last_multiple(step, before.end.value()) and change == if moves { tick } else { before.end }
  }
}

spec fn Network.goes(self, edges: [EdgeId], from: Node, to: Node) -> Bool {
  @numbers.get(from) is some(origin)
    and @numbers.get(to) is some(destination)
    and @graph.leads(edges, origin, destination)
}

// Whether each of the edges is in the network, and starts where the route has got to.
spec fn Network.can_follow(self, from: Node, edges: [EdgeId]) -> Bool {
  @numbers.get(from) is some(origin) and any last: Size { @graph.leads(edges, origin, last) }
}

internal spec fn Network.has_no_route(self, from: Node, to: Node) -> Bool {
  every route: Route<Node> { not @is_route(route, from, to) }
}

internal spec fn Network.arrival_by(self, route: Route<Node>, departure: Rational) -> Rational {
  @graph.arrival_by(route.edges, departure)
}

internal spec fn Network.is_route(self, route: Route<Node>, from: Node, to: Node) -> Bool {
  opaque

  route.nodes.size == route.edges.size + 1
    and route.nodes[0] == from
    and route.nodes[route.edges.size] == to
    and every i, id in route.edges { @joins(id, route.nodes[i], route.nodes[i + 1]) }
}

spec fn Network.joins(self, id: EdgeId, from: Node, to: Node) -> Bool {
  @graph.edges.get(id) is some(edge) and @nodes[edge.from] == from and @nodes[edge.to] == to
}

// Whether each of `other`'s edges is here too, under any id.
internal spec fn Network.has_edges_of(self, other: Network<Node>) -> Bool {
  opaque

  every theirs in other.graph.edges {
    any mine in @graph.edges { @is_twin(mine, other, theirs) }
  }
}

spec fn Network.is_twin(self, mine: Edge, other: Network<Node>, theirs: Edge) -> Bool {
  @nodes.get(mine.from) == other.nodes.get(theirs.from)
    and @nodes.get(mine.to) == other.nodes.get(theirs.to)
    and mine.travel_time == theirs.travel_time
}
