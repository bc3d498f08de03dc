// The lemmas that tie a plan's numbered candidates, and a curve's losses, to a network's routes.
//
// Each importer proves these again for its own nodes, so they keep steps that `--prune` would drop.
part of rushhour

// What advice was asked for, with the candidates that it chooses among.
spec data Request { origin: Size, destination: Size, candidates: Candidates, allowance: Rational }

// Whether each route is this network's, and joins the two nodes.
spec fn Network.has_routes(self, request: Request) -> Bool {
  request.origin < @nodes.size
    and request.destination < @nodes.size
    and request.candidates.graph == @graph
    and every edges in request.candidates.routes {
      @graph.leads(edges, request.origin, request.destination)
    }
}

// Whether the limit is the allowance after the best arrivals.
spec fn Network.has_limited(self, request: Request, best: Profile<Node>) -> Bool {
  @nodes.get(request.origin) is some(from)
    and @nodes.get(request.destination) is some(to)
    and @is_best_profile(from, to, best)
    and request.candidates.best == best.curve
    and every t: Rational {
      if best.curve.covers(t) {
        request.candidates.limit.at(t).equals(best.curve.at(t).plus(request.allowance))
      }
    }
}

// Whether each stretch is a stint, by its candidate's route.
spec fn Network.spells_plan(self, origin: Size, planned: Plan, stretches: [Stretch<Node>]) -> Bool {
  planned.stints.size == stretches.size and every i, stretch in stretches {
    stretch.start == planned.stints[i].start
      and stretch.end == planned.stints[i].end
      and planned.candidates.routes.get(planned.stints[i].candidate) is some(edges)
      and @spells(stretch.route, origin, edges)
  }
}

// Whether the plan that the advice keeps is for its routes, and for its allowance.
internal spec fn Network.is_planned(
  self,
  from: Node,
  to: Node,
  given: Advice<Node>,
  allowance: Rational,
) -> Bool {
  opaque

  any request: Request {
    @has_planned(request, given)
      and @nodes[request.origin] == from
      and @nodes[request.destination] == to
      and request.allowance == allowance
  }
}

spec fn Network.has_planned(self, request: Request, given: Advice<Node>) -> Bool {
  @has_routes(request)
    and @has_limited(request, given.best)
    and @spells_plan(request.origin, given.plan, given.profile.stretches)
    and request.candidates == given.plan.candidates
}

// Advice that follows a plan of the right candidates is all that `advise` promises.
proof fn advice_is_right<Node: Key + Owned + Copy>(
  network: Network<Node>,
  origin: Size,
  destination: Size,
  allowance: Rational,
  own: [List<EdgeId>],
  given: Advice<Node>,
) {
  spec (planned, candidates) = (given.plan, given.plan.candidates)
  spec request = Request { origin, destination, candidates, allowance }

  require candidates.graph == network.graph, network.has_limited(request, given.best)
  require every edges in own { network.graph.leads(edges, origin, destination) }
  require every edges: List<EdgeId> {
    candidates.routes.has(edges) == is_candidate(edges, own, given.best)
  }

  require network.spells_plan(origin, planned, given.profile.stretches)
  require every stint in planned.stints { plan.is_taken(candidates, stint, given.profile.curve) }
  require any longest: List<Stint> {
    plan.are_longest(candidates, longest) and longest.size == planned.stints.size
  }

  spec (from, to) = (network.nodes[origin], network.nodes[destination])

  claim network.is_followed(from, to, given.profile)
  claim network.is_fewest(from, to, given.profile.stretches, allowance, own, given.best)
  claim network.is_planned(from, to, given, allowance)

  candidates_lead(network, request, own, given.best)
  plan_is_followed(network, request, planned, given.profile)
  plan_tiles(network, origin, planned, given.profile.stretches)
  plan_is_fewest(network, request, planned, given.profile.stretches, own, given.best)
  plan_is_kept(network, request, given)
}

proof fn plan_is_kept<Node: Key + Owned + Copy>(
  network: Network<Node>,
  request: Request,
  given: Advice<Node>,
) {
  require network.has_planned(request, given)
  claim network.is_planned(
    network.nodes[request.origin],
    network.nodes[request.destination],
    given,
    request.allowance,
  )
}

proof fn candidates_lead<Node: Key + Owned + Copy>(
  network: Network<Node>,
  request: Request,
  own: [List<EdgeId>],
  best: Profile<Node>,
) {
  require network.has_limited(request, best)
  require every edges in own {
    network.graph.leads(edges, request.origin, request.destination)
  }

  require every edges in request.candidates.routes { is_candidate(edges, own, best) }
  claim every edges in request.candidates.routes {
    network.graph.leads(edges, request.origin, request.destination)
  }

  routes_lead(network, request.origin, request.destination)
  prove every stretch in best.stretches {
    network.graph.leads(stretch.route.edges, request.origin, request.destination)
  } by {
    prove stretch.covers(stretch.start.value())
  }
}

proof fn plan_tiles<Node: Key + Owned + Copy>(
  network: Network<Node>,
  origin: Size,
  planned: Plan,
  stretches: [Stretch<Node>],
) {
  spec best = planned.candidates.best

  require network.spells_plan(origin, planned, stretches)

  claim profile.tiles(stretches, best.start.value(), best.last_moment())

  prove every i, stretch in stretches { stretch.start.value().is_at_most(stretch.end.value()) } by {
    stint = planned.stints[i]
    prove planned.candidates.is_good(stint.candidate, stint.start.value(), stint.end.value())
  }

  prove every i in 1..stretches.size { stretches[i - 1].end == stretches[i].start }
}

proof fn plan_is_followed<Node: Key + Owned + Copy>(
  network: Network<Node>,
  request: Request,
  planned: Plan,
  followed: Profile<Node>,
) {
  spec stints = planned.stints

  require network.has_routes(request), request.candidates == planned.candidates
  require network.spells_plan(request.origin, planned, followed.stretches)
  require every stint in stints { plan.is_taken(request.candidates, stint, followed.curve) }
  require followed.curve.spans(
    request.candidates.best.start.value(),
    request.candidates.best.last_moment(),
  )

  spec from = network.nodes[request.origin]
  spec to = network.nodes[request.destination]

  claim network.is_followed(from, to, followed)

  prove every stretch in followed.stretches { network.is_route(stretch.route, from, to) }
  prove every i, stretch in followed.stretches {
    every t: Rational {
      if stretch.covers(t) {
        followed.curve.at(t).equals(network.arrival_by(stretch.route, t))
      }
    }
  } by {
    unfold plan.is_taken(request.candidates, stints[i], followed.curve)
    unfold request.candidates.arrival(stints[i].candidate, t)
  }
}

// Keeping to the limit is the same as being within the allowance of every route.
proof fn limit_is_right<Node: Key + Owned + Copy>(
  network: Network<Node>,
  request: Request,
  best: Profile<Node>,
  candidate: Size,
  stretch: Stretch<Node>,
) {
  require network.has_routes(request), network.has_limited(request, best)

  spec from = network.nodes[request.origin]
  spec to = network.nodes[request.destination]
  spec candidates = request.candidates
  spec (start, end) = (stretch.start.value(), stretch.end.value())

  require request.candidates.routes.get(candidate) == stretch.route.edges,
    network.is_route(stretch.route, from, to)
  require candidates.are_in_window(start, end)

  claim candidates.is_good(candidate, start, end)
    == network.is_good_enough(from, to, stretch, request.allowance)

  prove every t: Rational {
    candidates.arrival(candidate, t) == network.arrival_by(stretch.route, t)
  } by {
    unfold candidates.arrival(candidate, t)
  }

  if candidates.is_good(candidate, start, end) {
    prove every t: Rational {
      every other: Route<Node> {
        if stretch.covers(t) and network.is_route(other, from, to) {
          network.arrival_by(stretch.route, t)
            .is_at_most(network.arrival_by(other, t).plus(request.allowance))
        }
      }
    } by {
      has_best_route(network, from, to, best, t)
      prove candidates.arrival(candidate, t).is_at_most(candidates.limit.at(t))
    }
  } else if network.is_good_enough(from, to, stretch, request.allowance) {
    prove every t: Rational {
      if stretch.covers(t) {
        candidates.arrival(candidate, t).is_at_most(candidates.limit.at(t))
      }
    } by {
      has_best_route(network, from, to, best, t)
      prove every other: Route<Node> {
        if network.is_best(from, to, other, t, best.curve.at(t)) {
          candidates.arrival(candidate, t).is_at_most(candidates.limit.at(t))
        }
      } by {
        rational.sums_keep_order(network.arrival_by(other, t), best.curve.at(t), request.allowance)
      }
    }
  }
}

proof fn has_best_route<Node: Key + Owned + Copy>(
  network: Network<Node>,
  from: Node,
  to: Node,
  best: Profile<Node>,
  t: Rational,
) {
  require network.is_best_profile(from, to, best), best.curve.covers(t)
  claim any route: Route<Node> { network.is_best(from, to, route, t, best.curve.at(t)) }

  profile.has_stretch_at(best, t)
}

proof fn plan_is_fewest<Node: Key + Owned + Copy>(
  network: Network<Node>,
  request: Request,
  planned: Plan,
  stretches: [Stretch<Node>],
  own: [List<EdgeId>],
  best: Profile<Node>,
) {
  spec stints = planned.stints

  require network.has_routes(request), network.has_limited(request, best)
  require request.candidates == planned.candidates,
    network.spells_plan(request.origin, planned, stretches)
  require every edges: List<EdgeId> {
    request.candidates.routes.has(edges) == is_candidate(edges, own, best)
  }

  require any longest: List<Stint> {
    plan.are_longest(request.candidates, longest) and longest.size == stints.size
  }

  require profile.tiles(stretches, best.curve.start.value(), best.curve.last_moment())

  spec from = network.nodes[request.origin]
  spec to = network.nodes[request.destination]

  claim network.is_fewest(from, to, stretches, request.allowance, own, best)

  prove every i, stretch in stretches {
    is_candidate(stretch.route.edges, own, best)
      and network.is_good_enough(from, to, stretch, request.allowance)
  } by {
    prove request.candidates.routes.has(stretch.route.edges)
    limit_is_right(network, request, best, stints[i].candidate, stretch)
  }

  prove every other: List<Stretch<Node>> {
    every longest: List<Stint> {
      if network.is_advisable(from, to, other, request.allowance, own, best)
          and plan.are_longest(request.candidates, longest) {
        longest.size <= other.size
      }
    }
  } by {
    rival_is_good(network, request, other, own, best)
    longest_are_fewest(request.candidates, longest, other)
  }
}

// Whether the stretches cover the window, and some candidate is good enough throughout each.
spec fn could_be_taken<Node: Key + Owned + Copy>(
  candidates: Candidates,
  stretches: [Stretch<Node>],
) -> Bool {
  profile.tiles(stretches, candidates.best.start.value(), candidates.best.last_moment())
    and every stretch in stretches {
      any candidate: Size {
        candidates.is_good(candidate, stretch.start.value(), stretch.end.value())
      }
    }
}

proof fn rival_is_good<Node: Key + Owned + Copy>(
  network: Network<Node>,
  request: Request,
  other: [Stretch<Node>],
  own: [List<EdgeId>],
  best: Profile<Node>,
) {
  require network.has_routes(request), network.has_limited(request, best)
  require every edges: List<EdgeId> {
    request.candidates.routes.has(edges) == is_candidate(edges, own, best)
  }

  spec from = network.nodes[request.origin]
  spec to = network.nodes[request.destination]

  require network.is_advisable(from, to, other, request.allowance, own, best)

  claim could_be_taken(request.candidates, other)

  prove every i, stretch in other {
    any candidate: Size {
      request.candidates.is_good(candidate, stretch.start.value(), stretch.end.value())
    }
  } by {
    profile.is_in_window(other, best.curve.start.value(), best.curve.last_moment(), i)
    prove request.candidates.routes.has(stretch.route.edges)
    if request.candidates.routes.find(stretch.route.edges) is some(candidate) {
      limit_is_right(network, request, best, candidate, stretch)
    }
  }
}

proof fn longest_are_fewest<Node: Key + Owned + Copy>(
  candidates: Candidates,
  longest: [Stint],
  other: [Stretch<Node>],
) {
  require plan.are_longest(candidates, longest), could_be_taken(candidates, other)
  claim longest.size <= other.size

  if other.size < longest.size {
    stints_keep_ahead(candidates, longest, other, other.size - 1)
  }
}

// Each of the longest stints ends no sooner than the stretch in its position in any other cover.
proof fn stints_keep_ahead<Node: Key + Owned + Copy>(
  candidates: Candidates,
  longest: [Stint],
  other: [Stretch<Node>],
  index: Int,
) {
  require plan.are_longest(candidates, longest), could_be_taken(candidates, other)
  require 0 <= index < longest.size, index < other.size
  decreases index
  claim other[index].end.value().is_at_most(longest[index].end.value())

  if index > 0 { stints_keep_ahead(candidates, longest, other, index - 1) }

  (rival, stint) = (other[index], longest[index])
  prove rival.start.value().is_at_most(stint.start.value())
  prove candidates.is_good(stint.candidate, stint.start.value(), stint.end.value())
  prove choice.no_candidate_outlasts(candidates, stint.start.value(), stint.end.value())
  prove every candidate: Size {
    if candidates.is_good(candidate, rival.start.value(), rival.end.value())
        and stint.start.value().is_at_most(rival.end.value()) {
      candidates.is_good(candidate, stint.start.value(), rival.end.value())
    }
  }
}

// These two are lemmas of their own, since an importer's release can't find them among other facts.
proof fn followed_arrives<Node: Key + Owned + Copy>(
  network: Network<Node>,
  from: Node,
  to: Node,
  found: Profile<Node>,
  index: Int,
  t: Rational,
) {
  require network.is_followed(from, to, found)
  require 0 <= index < found.stretches.size, found.stretches[index].covers(t)
  claim network.arrival_by(found.stretches[index].route, t).equals(found.curve.at(t))

  unfold network.is_followed(from, to, found)
}

proof fn best_arrives<Node: Key + Owned + Copy>(
  network: Network<Node>,
  from: Node,
  to: Node,
  best: Profile<Node>,
  route: Route<Node>,
  t: Rational,
) {
  require network.is_best_profile(from, to, best), best.curve.covers(t)
  require network.is_best(from, to, route, t, network.arrival_by(route, t))
  claim network.arrival_by(route, t).equals(best.curve.at(t))

  has_best_route(network, from, to, best, t)
}

internal proof fn loss_is_real<Node: Key + Owned + Copy>(
  network: Network<Node>,
  from: Node,
  to: Node,
  mine: Profile<Node>,
  best: Profile<Node>,
  start: Rational,
  end: Rational,
  loss: Loss,
) {
  require network.is_followed(from, to, mine), mine.curve.spans(start, end)
  require network.is_best_profile(from, to, best), best.curve.spans(start, end)
  require loss.is_worst(mine.curve, best.curve, start, end)
  claim loss.departure.value().is_between(start, end)
  claim every stretch in mine.stretches { network.loses_at_worst(from, to, stretch, loss) }

  gap.worst_is_in_range(loss, mine.curve, best.curve, start, end)
  prove every i, stretch in mine.stretches {
    every t: Rational {
      every route: Route<Node> {
        if stretch.covers(t) and network.is_best(from, to, route, t, network.arrival_by(route, t)) {
          loss.accounts_for(
            t,
            network.arrival_by(stretch.route, t).minus(network.arrival_by(route, t)),
          )
        }
      }
    }
  } by {
    profile.is_in_window(mine.stretches, start, end, i)
    followed_arrives(network, from, to, mine, i, t)
    best_arrives(network, from, to, best, route, t)
    gap.worst_accounts_for(
      loss,
      mine.curve,
      best.curve,
      start,
      end,
      t,
      network.arrival_by(stretch.route, t),
      network.arrival_by(route, t),
    )
  }
}

internal proof fn clock_change_is_real<Node: Key + Owned + Copy>(
  network: Network<Node>,
  from: Node,
  to: Node,
  given: Advice<Node>,
  allowance: Rational,
  step: Rational,
  index: Int,
  change: Fraction,
) {
  require network.is_planned(from, to, given, allowance), 0 < index < given.plan.stints.size

  spec (stint, next) = (given.plan.stints[index - 1], given.plan.stints[index])
  spec (before, after) = (given.profile.stretches[index - 1], given.profile.stretches[index])

  require given.plan.is_clock_change(index, step, change)

  claim network.is_clock_change(from, to, before, after, allowance, step, change)

  prove every request: Request {
    every tick: Fraction {
      t = tick.value()
      if network.has_planned(request, given)
          and network.nodes[request.origin] == from
          and network.nodes[request.destination] == to
          and request.allowance == allowance
          and t.is_between(stint.start.value(), stint.end.value()) {
        plan.is_harmless(given.plan.candidates, stint, next, t)
          == (network.is_good_enough(from, to, Stretch { ..after, start: tick }, allowance)
            and network.arrival_by(before.route, t).is_at_most(network.arrival_by(after.route, t)))
      }
    }
  } by {
    harm_is_real(network, request, given, index, tick)
  }
}

proof fn harm_is_real<Node: Key + Owned + Copy>(
  network: Network<Node>,
  request: Request,
  given: Advice<Node>,
  index: Int,
  tick: Fraction,
) {
  require network.has_planned(request, given), 0 < index < given.plan.stints.size

  spec (from, to) = (network.nodes[request.origin], network.nodes[request.destination])
  spec (stint, next) = (given.plan.stints[index - 1], given.plan.stints[index])
  spec (before, after) = (given.profile.stretches[index - 1], given.profile.stretches[index])
  spec t = tick.value()

  require t.is_between(stint.start.value(), stint.end.value())

  claim plan.is_harmless(given.plan.candidates, stint, next, t)
    == (network.is_good_enough(from, to, Stretch { ..after, start: tick }, request.allowance)
      and network.arrival_by(before.route, t).is_at_most(network.arrival_by(after.route, t)))

  candidates = given.plan.candidates
  prove candidates.is_good(stint.candidate, stint.start.value(), stint.end.value())
  prove candidates.is_good(next.candidate, next.start.value(), next.end.value())
  prove candidates.are_in_window(t, next.end.value())
  limit_is_right(network, request, given.best, next.candidate, Stretch { ..after, start: tick })
  unfold candidates.arrival(stint.candidate, t)
  unfold candidates.arrival(next.candidate, t)
  prove candidates.arrival(stint.candidate, t) == network.arrival_by(before.route, t)
  prove candidates.arrival(next.candidate, t) == network.arrival_by(after.route, t)
}
