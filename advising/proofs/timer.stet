// The invariants and lemmas behind the claims in timer.stet.
part of timer

// Whether no candidate can arrive before its moment in `bounds`, if it leaves at `start`.
spec fn are_bounds(all: Candidates, bounds: [Ratio], start: Rational) -> Bool {
  opaque

  bounds.size == all.routes.size
    and every candidate, bound in bounds { bound.value().is_at_most(all.arrival(candidate, start)) }
}

proof fn start_is_bound(all: Candidates, bounds: [Ratio], start: Ratio) {
  require bounds.size == all.routes.size, every bound in bounds { bound == start }
  claim are_bounds(all, bounds, start.value())

  prove every candidate, bound in bounds {
    bound.value().is_at_most(all.arrival(candidate, start.value()))
  } by {
    graph.prefix_is_sooner(all.graph, all.routes[candidate], 0, start.value())
  }
}

proof fn stay_bounds(all: Candidates, bounds: [Ratio], early: Rational, late: Rational) {
  require are_bounds(all, bounds, early), early.is_at_most(late)
  claim are_bounds(all, bounds, late)

  prove every candidate, bound in bounds {
    bound.value().is_at_most(all.arrival(candidate, late))
  } by {
    keeps_order(all, candidate, early, late)
  }
}

proof fn piece_is_in_window(candidates: Candidates, at: Int, t: Rational) {
  spec limit = candidates.limit

  require 0 <= at < limit.pieces.size, t.is_between(limit.boundary(at), limit.boundary(at + 1))

  claim candidates.are_in_window(t, limit.pieces[at].end.value())

  curve.boundaries_rise(limit, 0, at)
  curve.boundaries_rise(limit, at + 1, limit.pieces.size)
}

proof fn route_is_timed(candidates: Candidates, candidate: Size, arrivals: Curve) {
  require candidate < candidates.routes.size, arrivals.pieces.size > 0
  require timing.is_timed(arrivals, candidates.graph, candidates.routes[candidate])
  require candidates.are_in_window(arrivals.start.value(), arrivals.last_moment())
  claim candidates.is_timed(candidate, arrivals)
}

proof fn part_is_timed(candidates: Candidates, candidate: Size, whole: Curve, cut: Curve) {
  require candidates.is_timed(candidate, whole), cut.pieces.size > 0
  require whole.covers(cut.start.value()), whole.covers(cut.last_moment())
  require every t: Rational {
    if cut.covers(t) { cut.at(t).equals(whole.at(t)) }
  }

  claim candidates.is_timed(candidate, cut)

  curve.boundaries_rise(cut, 0, cut.pieces.size)
  prove every t: Rational {
    if cut.covers(t) { cut.at(t).equals(candidates.arrival(candidate, t)) }
  } by {
    is_timed_at(candidates, candidate, whole, t)
  }
}

proof fn starts_good(candidates: Candidates, candidate: Size, start: Rational) {
  require candidate < candidates.routes.size, candidates.best.covers(start)
  require candidates.arrival(candidate, start).is_at_most(candidates.limit.at(start))
  claim candidates.is_good(candidate, start, start)

  prove every t: Rational {
    if t.is_between(start, start) {
      candidates.arrival(candidate, t).is_at_most(candidates.limit.at(t))
    }
  } by {
    keeps_order(candidates, candidate, t, start)
    curve.keeps_order_of(candidates.limit, start, t)
  }
}
