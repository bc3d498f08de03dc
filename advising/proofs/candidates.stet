// The lemmas behind the claims in candidates.stet.
part of candidates

pub proof fn keeps_order(candidates: Candidates, candidate: Size, early: Rational, late: Rational) {
  require early.is_at_most(late)
  claim candidates.arrival(candidate, early).is_at_most(candidates.arrival(candidate, late))

  if candidates.routes.get(candidate) is some(route) {
    graph.edges_keep_order(candidates.graph, route, early, late)
  }
}

pub proof fn is_limit(candidates: Candidates, t: Rational, soonest: Rational) {
  spec allowance = candidates.allowance.value()

  require candidates.best.covers(t), soonest.equals(candidates.best.at(t))

  claim candidates.limit.at(t).is_at_most(soonest.plus(allowance))

  rational.sums_keep_order(candidates.best.at(t), soonest, allowance)
}

pub proof fn is_timed_at(candidates: Candidates, candidate: Size, arrivals: Curve, t: Rational) {
  require candidates.is_timed(candidate, arrivals), arrivals.covers(t)
  claim arrivals.at(t).equals(candidates.arrival(candidate, t))
}

pub proof fn is_good_at(
  candidates: Candidates,
  candidate: Size,
  from: Rational,
  to: Rational,
  t: Rational,
) {
  require candidates.is_good(candidate, from, to), t.is_between(from, to)
  claim candidates.arrival(candidate, t).is_at_most(candidates.limit.at(t))
}

pub proof fn is_good_between(
  candidates: Candidates,
  candidate: Size,
  start: Rational,
  end: Rational,
  from: Rational,
  to: Rational,
) {
  require candidates.is_good(candidate, start, end), from.is_between(start, to), to.is_at_most(end)
  claim candidates.is_good(candidate, from, to)
}

pub proof fn stays_good(
  candidates: Candidates,
  candidate: Size,
  start: Rational,
  joint: Rational,
  end: Rational,
) {
  require candidates.is_good(candidate, start, joint), candidates.is_good(candidate, joint, end)
  claim candidates.is_good(candidate, start, end)
  claim if candidates.best.last_moment().is_at_most(end)
      or candidates.stops_by(candidate, joint, end) {
    candidates.stops_by(candidate, start, end)
  } by {
    prove every until: Rational {
      if candidates.is_good(candidate, start, until) { until.is_at_most(end) }
    } by {
      if joint.is_at_most(until) {
        is_good_between(candidates, candidate, start, until, joint, until)
      }
    }
  }
}

// A candidate that's too late at `t` can't last beyond that.
pub proof fn is_ruled_out(
  candidates: Candidates,
  candidate: Size,
  start: Rational,
  t: Rational,
  end: Rational,
) {
  require t.is_between(start, end),
    candidates.limit.at(t).is_below(candidates.arrival(candidate, t))
  claim candidates.stops_by(candidate, start, end)
}

pub proof fn lasts_as_long(
  candidates: Candidates,
  candidate: Size,
  start: Rational,
  end: Rational,
  same: Rational,
) {
  require candidates.lasts(candidate, start, end), end.equals(same)
  claim candidates.lasts(candidate, start, same)

  keeps_order(candidates, candidate, end, same)
  curve.keeps_order_of(candidates.limit, end, same)
  is_good_between(candidates, candidate, start, end, start, same)
}

proof fn lasts_until_behind(
  candidates: Candidates,
  candidate: Size,
  arrivals: Curve,
  start: Rational,
  last: Rational,
) {
  spec (limit, end) = (candidates.limit, arrivals.last_moment())

  require candidates.is_timed(candidate, arrivals), arrivals.covers(start)
  require last.is_between(start, end), gap.keeps_up(arrivals, limit, start, last)
  require end.is_at_most(last) or gap.falls_behind(arrivals, limit, last)

  claim candidates.is_good(candidate, start, last)
  claim if last.is_below(end) {
    candidates.runs_out(candidate, last) and candidates.stops_by(candidate, start, last)
  }

  prove every t: Rational {
    if t.is_between(start, last) { candidates.arrival(candidate, t).is_at_most(limit.at(t)) }
  }

  if last.is_below(end) {
    is_timed_at(candidates, candidate, arrivals, last)
    prove every later: Rational {
      if last.is_below(later)
          and later.is_at_most(end)
          and gap.is_ahead_after(limit, arrivals, last, later) {
        candidates.stops_by(candidate, start, last)
      }
    } by {
      stops_when_behind(candidates, candidate, arrivals, start, last, later)
    }
  }
}

proof fn stops_when_behind(
  candidates: Candidates,
  candidate: Size,
  arrivals: Curve,
  start: Rational,
  last: Rational,
  later: Rational,
) {
  require candidates.is_timed(candidate, arrivals), arrivals.covers(start), start.is_at_most(last)
  require last.is_below(later), later.is_at_most(arrivals.last_moment())
  require gap.is_ahead_after(candidates.limit, arrivals, last, later)
  claim candidates.stops_by(candidate, start, last)

  prove every until: Rational {
    if candidates.is_good(candidate, start, until) { until.is_at_most(last) }
  } by {
    if last.is_below(until) {
      t = if later.is_at_most(until) { later } else { until }
      prove candidates.limit.at(t).is_below(arrivals.at(t))
      is_timed_at(candidates, candidate, arrivals, t)
      is_good_at(candidates, candidate, start, until, t)
    }
  }
}
