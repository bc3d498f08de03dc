// The lemmas behind the claims in closings.stet.
part of closings

spec fn Standing.is_right(self, swept: Swept, edge: Edge, from: Rational) -> Bool {
  match self {
    :behind(exit) => is_soonest_exit(swept, edge, from, exit.value())
    :serves_until(last) =>
      serves(swept, edge, from, last.value()) and stops_serving(swept, edge, last.value())
  }
}

spec fn Standing.is_current(self, from: Rational, soonest: Rational) -> Bool {
  match self {
    :behind(exit) => soonest.is_below(exit.value())
    :serves_until(last) => from.is_at_most(last.value())
  }
}

spec fn is_soonest_exit(swept: Swept, edge: Edge, from: Rational, exit: Rational) -> Bool {
  opaque

  every t: Rational {
    if from.is_at_most(t) and swept.best.covers(t) {
      exit.is_at_most(edge.travel_time.at(swept.arrivals(edge.from).at(t)))
    }
  }
}

// Whether the edge lags at no pressed departure from `from` to just before `until`.
spec fn serves(swept: Swept, edge: Edge, from: Rational, until: Rational) -> Bool {
  opaque

  every t: Rational {
    if from.is_at_most(t) and is_pressed(swept, t) and leg_of(swept, edge).lags(t) {
      until.is_at_most(t)
    }
  }
}

spec fn stops_serving(swept: Swept, edge: Edge, t: Rational) -> Bool {
  swept.best.last_moment().is_at_most(t)
    or (is_pressed(swept, t) and leg_of(swept, edge).lags_from(t))
}

pub proof fn stay_right(known: Closings, contest: Contest, later: Rational) {
  require known.are_right(contest), contest.from.is_at_most(later)
  claim known.are_right(Contest { graph: contest.graph, swept: contest.swept, from: later })

  prove every id, kept in known.standings {
    contest.graph.edges.get(id) is some(edge) and kept.is_right(contest.swept, edge, later)
  }
}

pub proof fn latest_is_last_as_good(swept: Swept, latest: Rational, deadline: Rational) {
  require swept.best.is_latest_start(latest, deadline)
  claim is_last_as_good(swept, latest)

  curve.keeps_order(swept.best)
}

proof fn none_is_out_sooner(
  swept: Swept,
  edge: Edge,
  from: Rational,
  entry: Rational,
  exit: Rational,
) {
  require swept.best.covers(from), entry.equals(swept.arrivals(edge.from).at(from))
  require exit.equals(edge.travel_time.at(entry))
  claim is_soonest_exit(swept, edge, from, exit)

  prove every t: Rational {
    if from.is_at_most(t) and swept.best.covers(t) {
      exit.is_at_most(edge.travel_time.at(swept.arrivals(edge.from).at(t)))
    }
  } by {
    curve.keeps_order_of(swept.arrivals(edge.from), from, t)
    travel.later_never_arrives_earlier(edge.travel_time, entry, swept.arrivals(edge.from).at(t))
  }
}

proof fn serves_on(
  swept: Swept,
  edge: Edge,
  from: Rational,
  before: Rational,
  lagging: Rational,
  pressed: Rational,
) {
  require serves(swept, edge, from, before), swept.best.covers(lagging)
  require swept.best.is_latest_start(pressed, swept.best.at(lagging))
  require every t: Rational {
    if t.is_between(before, swept.best.last_moment()) and leg_of(swept, edge).lags(t) {
      lagging.is_at_most(t)
    }
  }

  claim serves(swept, edge, from, pressed)
  claim if pressed.equals(lagging) {
    serves(swept, edge, from, lagging) and is_last_as_good(swept, lagging)
  }

  prove every t: Rational {
    if from.is_at_most(t) and is_pressed(swept, t) and leg_of(swept, edge).lags(t) {
      pressed.is_at_most(t)
    }
  } by {
    prove before.is_at_most(t) and lagging.is_at_most(t)
    curve.keeps_order_of(swept.best, lagging, t)
    prove swept.best.at(pressed).is_at_most(swept.best.at(t))
  }
}

// No route is at a node before its curve says, unless the trip is over by then.
proof fn curve_is_soonest(roads: Graph, swept: Swept, route: [EdgeId], node: Size, t: Rational) {
  require swept.is_settled(roads), swept.best.covers(t)
  require roads.leads(route, swept.origin, node), roads.never_leaves(route, swept.destination)
  require roads.arrival_by(route, t).is_at_most(swept.best.at(t))
  decreases route.size
  claim swept.has(node) and swept.arrivals(node).at(t).is_at_most(roads.arrival_by(route, t))

  sweep.settled_at(roads, swept, t)
  if route.last() is some(id) {
    edge = roads.edges[id]
    before = route[..route.size - 1]
    entry = roads.arrival_by(before, t)
    travel.never_arrives_before_leaving(edge.travel_time, entry)
    curve_is_soonest(roads, swept, before, edge.from, t)
    travel.later_never_arrives_earlier(edge.travel_time, swept.arrivals(edge.from).at(t), entry)
    prove swept.passes_on(edge, t)
  }
}

proof fn was_in_time(roads: Graph, swept: Swept, id: EdgeId, t: Rational, entry: Rational) {
  require swept.is_settled(roads), id < roads.edges.size

  spec edge = roads.edges[id]

  require edge.from != swept.destination, is_in_time(swept, edge.to, t, edge.travel_time.at(entry))

  claim is_in_time(swept, edge.from, t, entry)

  travel.never_arrives_before_leaving(edge.travel_time, entry)
  prove every other: Rational {
    if swept.best.covers(other)
        and swept.has(edge.from)
        and swept.arrivals(edge.from).at(other).is_at_most(entry) {
      swept.best.at(other).is_at_most(swept.best.at(t))
    }
  } by {
    travel.later_never_arrives_earlier(edge.travel_time, swept.arrivals(edge.from).at(other), entry)
  }
}

pub proof fn lasting_at(
  contest: Contest,
  route: [EdgeId],
  node: Size,
  until: Rational,
  t: Rational,
) {
  spec now = contest.graph.arrival_by(route, t)

  require contest.is_ready(), contest.may_last(route, node, until)
  require t == until or t == contest.from or t.is_between(contest.from, until)

  claim contest.swept.best.covers(t) and contest.from.is_at_most(until)
  claim contest.graph.leads(route, contest.swept.origin, node)
    and is_in_time(contest.swept, node, t, now)
  claim contest.swept.has(node) and contest.swept.arrivals(node).at(t).is_at_most(now)

  curve_is_soonest(contest.graph, contest.swept, route, node, t)
}

pub proof fn prefix_may_last(contest: Contest, route: [EdgeId], id: EdgeId, until: Rational) {
  require id < contest.graph.edges.size, route.last() == id

  spec edge = contest.graph.edges[id]
  spec before = route[..route.size - 1]

  require contest.is_ready(), contest.may_last(route, edge.to, until)

  claim contest.may_last(before, edge.from, until)

  prove every t: Rational {
    if t.is_between(contest.from, until) {
      is_in_time(contest.swept, edge.from, t, contest.graph.arrival_by(before, t))
    }
  } by {
    was_in_time(contest.graph, contest.swept, id, t, contest.graph.arrival_by(before, t))
  }
}

// If a trip were any later, a departure just after the pressed one could catch it up.
proof fn has_no_time_to_spare(
  swept: Swept,
  node: Size,
  t: Rational,
  now: Rational,
  pressed: Rational,
) {
  spec here = swept.arrivals(node)

  require swept.has(node), is_in_time(swept, node, t, now)
  require is_pressed(swept, pressed), swept.best.covers(t), t.is_at_most(pressed)

  claim now.is_at_most(here.at(pressed))

  if here.at(pressed).is_below(now) {
    curve.has_latest_start(here, pressed, now)
    prove every later: Rational { not here.just_meets(later, now) } by {
      if here.just_meets(later, now) {
        prove swept.best.covers(later) and here.at(later).is_at_most(now)
        curve.keeps_order_of(here, later, pressed)

        curve.keeps_order_of(swept.best, t, pressed)
      }
    }
  }
}

// Pressed departures come in runs, so there's another right after each.
proof fn is_pressed_after(swept: Swept, pressed: Rational, later: Rational) {
  require is_pressed(swept, pressed), pressed.is_below(later), swept.best.covers(later)
  claim any t: Rational {
    is_pressed(swept, t) and pressed.is_below(t) and t.is_below(later)
  }

  best = swept.best
  deadline = rational.mediant(best.at(pressed), best.at(later))
  curve.has_latest_start(best, pressed, deadline)
  prove every t: Rational {
    if best.just_meets(t, deadline) {
      is_pressed(swept, t) and pressed.is_below(t) and t.is_below(later)
    }
  }
}

proof fn lasting_never_lags(
  contest: Contest,
  route: [EdgeId],
  id: EdgeId,
  until: Rational,
  t: Rational,
) {
  require id < contest.graph.edges.size, route.last() == id

  spec edge = contest.graph.edges[id]

  require contest.is_ready(), contest.may_last(route, edge.to, until)
  require is_pressed(contest.swept, t), t.is_between(contest.from, until)

  claim not leg_of(contest.swept, edge).lags(t)

  before = route[..route.size - 1]
  prefix_may_last(contest, route, id, until)
  lasting_at(contest, before, edge.from, until, t)
  lasting_at(contest, route, edge.to, until, t)
  has_no_time_to_spare(contest.swept, edge.to, t, contest.graph.arrival_by(route, t), t)
  travel.later_never_arrives_earlier(
    edge.travel_time,
    contest.swept.arrivals(edge.from).at(t),
    contest.graph.arrival_by(before, t),
  )
}

proof fn lags_when_pressed(swept: Swept, leg: Leg, first: Rational, until: Rational) {
  require is_pressed(swept, first),
    leg.lags_from(first),
    first.is_below(until),
    swept.best.covers(until)
  claim any t: Rational {
    is_pressed(swept, t) and t.is_between(first, until) and leg.lags(t)
  }

  prove every later: Rational {
    if first.is_below(later) and leg.lags_between(first, later) {
      any t: Rational {
        is_pressed(swept, t) and t.is_between(first, until) and leg.lags(t)
      }
    }
  } by {
    is_pressed_after(swept, first, if later.is_at_most(until) { later } else { until })
  }
}

proof fn unreached_is_closed(contest: Contest, id: EdgeId, due: Rational) {
  require id < contest.graph.edges.size

  spec edge = contest.graph.edges[id]

  require contest.is_ready(), not contest.swept.has(edge.from)

  claim contest.admits(id, due, none)

  prove every route: List<EdgeId> {
    every until: Rational { not contest.comes_by(route, id, until, due) }
  } by {
    if contest.comes_by(route, id, until, due) {
      prefix_may_last(contest, route, id, until)
      lasting_at(contest, route[..route.size - 1], edge.from, until, until)
    }
  }
}

proof fn behind_is_closed(contest: Contest, id: EdgeId, known: Standing, due: Rational) {
  require id < contest.graph.edges.size

  spec edge = contest.graph.edges[id]

  require contest.is_ready(), is_pressed(contest.swept, contest.from)
  require known.is_right(contest.swept, edge, contest.from)
  require known is :behind(exit)
    and contest.swept.arrivals(edge.to).at(contest.from).is_below(exit.value())

  claim contest.admits(id, due, none)

  prove leg_of(contest.swept, edge).lags(contest.from)
  prove every route: List<EdgeId> {
    every until: Rational { not contest.comes_by(route, id, until, due) }
  } by {
    if contest.comes_by(route, id, until, due) {
      lasting_never_lags(contest, route, id, until, contest.from)
    }
  }
}

proof fn closes_in_time(
  contest: Contest,
  id: EdgeId,
  last: Rational,
  due: Rational,
  deadline: Ratio,
) {
  require id < contest.graph.edges.size

  spec edge = contest.graph.edges[id]
  spec swept = contest.swept

  require contest.is_ready(), contest.from.is_at_most(last)
  require serves(swept, edge, contest.from, last), stops_serving(swept, edge, last)
  require if swept.best.last_moment().is_at_most(last) {
    deadline.value() == due
  } else {
    deadline.value().is_lesser_of(due, swept.arrivals(edge.to).at(last))
  }

  claim contest.admits(id, due, deadline) and contest.is_open(edge, deadline.value())

  prove every t: Rational {
    if contest.from.is_at_most(t) and is_pressed(swept, t) and leg_of(swept, edge).lags(t) {
      deadline.value().is_at_most(swept.arrivals(edge.to).at(t))
    }
  } by {
    prove last.is_at_most(t)
    curve.keeps_order_of(swept.arrivals(edge.to), last, t)
  }

  prove every route: List<EdgeId> {
    every until: Rational {
      if contest.comes_by(route, id, until, due) {
        contest.graph.arrival_by(route, until).is_at_most(deadline.value())
      }
    }
  } by {
    if last.is_below(swept.best.last_moment()) {
      lasting_at(contest, route, edge.to, until, until)
      prove every t: Rational {
        if is_pressed(swept, t) and t.is_between(last, until) { not leg_of(swept, edge).lags(t) }
      } by {
        lasting_never_lags(contest, route, id, until, t)
      }

      if last.is_below(until) { lags_when_pressed(swept, leg_of(swept, edge), last, until) }
      has_no_time_to_spare(swept, edge.to, until, contest.graph.arrival_by(route, until), last)
    }
  }
}
