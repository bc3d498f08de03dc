// The lemmas behind the claims in candidates.stet.
part of candidates

pub proof fn keeps_order(candidates: Candidates, candidate: Size, early: Rational, late: Rational) {
  require early.is_at_most(late)
  claim candidates.arrival(candidate, early).is_at_most(candidates.arrival(candidate, late))

  if candidates.routes.get(candidate) is some(route) {
    graph.edges_keep_order(candidates.graph, route, early, late)
  }
}

pub proof fn is_limit(candidates: Candidates, t: Rational, soonest: Rational) {
  spec allowance = candidates.allowance.value()

  require candidates.best.covers(t), soonest.equals(candidates.best.at(t))

  claim candidates.limit.at(t).is_at_most(soonest.plus(allowance))

  prove candidates.limit.at(t).equals(candidates.best.at(t).plus(allowance))
  rational.sums_keep_order(candidates.best.at(t), soonest, allowance)
}

pub proof fn is_timed_at(candidates: Candidates, candidate: Size, arrivals: Curve, t: Rational) {
  require candidates.is_timed(candidate, arrivals), arrivals.covers(t)
  claim arrivals.at(t).equals(candidates.arrival(candidate, t))
}

pub proof fn is_good_at(
  candidates: Candidates,
  candidate: Size,
  from: Rational,
  to: Rational,
  t: Rational,
) {
  require candidates.is_good(candidate, from, to), t.is_between(from, to)
  claim candidates.arrival(candidate, t).is_at_most(candidates.limit.at(t))
}

pub proof fn is_good_between(
  candidates: Candidates,
  candidate: Size,
  start: Rational,
  end: Rational,
  from: Rational,
  to: Rational,
) {
  require candidates.is_good(candidate, start, end), from.is_between(start, to), to.is_at_most(end)
  claim candidates.is_good(candidate, from, to)
}

pub proof fn stays_good(
  candidates: Candidates,
  candidate: Size,
  start: Rational,
  joint: Rational,
  end: Rational,
) {
  require candidates.is_good(candidate, start, joint), candidates.is_good(candidate, joint, end)
  claim candidates.is_good(candidate, start, end)
  claim if candidates.best.last_moment().is_at_most(end)
      or candidates.stops_by(candidate, joint, end) {
    candidates.stops_by(candidate, start, end)
  } by {
    prove every until: Rational {
      if candidates.is_good(candidate, start, until) { until.is_at_most(end) }
    } by {
      if joint.is_at_most(until) {
        is_good_between(candidates, candidate, start, until, joint, until)
      }
    }
  }
}

// A candidate that's too late at `t` can't last beyond that.
pub proof fn is_ruled_out(
  candidates: Candidates,
  candidate: Size,
  start: Rational,
  t: Rational,
  end: Rational,
) {
  require t.is_between(start, end),
    candidates.limit.at(t).is_below(candidates.arrival(candidate, t))
  claim candidates.stops_by(candidate, start, end)
}

pub proof fn lasts_as_long(
  candidates: Candidates,
  candidate: Size,
  start: Rational,
  end: Rational,
  same: Rational,
) {
  require candidates.lasts(candidate, start, end), end.equals(same)
  claim candidates.lasts(candidate, start, same)

  keeps_order(candidates, candidate, end, same)
  curve.keeps_order_of(candidates.limit, end, same)
  is_good_between(candidates, candidate, start, end, start, same)
}

spec fn lags_if_late(leg: Leg) -> Bool {
  (every t: Rational { leg.edge.at(t).equals(t) })
    and every t: Rational { leg.lags(t) == leg.exit.at(t).is_below(leg.entry.at(t)) }
}

proof fn lags_when_late(leg: Leg) {
  require any zero: Rational {
    zero.is_quotient(0, 1) and every t: Rational { leg.edge.at(t).equals(t.plus(zero)) }
  }

  claim lags_if_late(leg)
}

proof fn lasts_until_lag(
  candidates: Candidates,
  candidate: Size,
  leg: Leg,
  start: Rational,
  last: Rational,
) {
  spec end = leg.entry.last_moment()

  require candidates.is_timed(candidate, leg.entry), candidates.limit == leg.exit, lags_if_late(leg)
  require leg.entry.covers(start), last.is_between(start, end), leg.keeps_up(start, last)
  require end.is_at_most(last)
    or (leg.lags_from(last) and leg.exit.at(last).is_at_most(leg.edge.at(leg.entry.at(last))))

  claim candidates.is_good(candidate, start, last)
  claim if last.is_below(end) {
    candidates.runs_out(candidate, last) and candidates.stops_by(candidate, start, last)
  }

  prove every t: Rational {
    if t.is_between(start, last) {
      candidates.arrival(candidate, t).is_at_most(candidates.limit.at(t))
    }
  } by {
    is_timed_at(candidates, candidate, leg.entry, t)
  }

  if last.is_below(end) {
    is_timed_at(candidates, candidate, leg.entry, last)
    prove not leg.lags(last)
    prove every later: Rational {
      if last.is_below(later) and leg.lags_between(last, later) {
        candidates.stops_by(candidate, start, last)
      }
    } by {
      stops_at_lag(candidates, candidate, leg, start, last, later)
    }
  }
}

proof fn stops_at_lag(
  candidates: Candidates,
  candidate: Size,
  leg: Leg,
  start: Rational,
  last: Rational,
  later: Rational,
) {
  spec end = leg.entry.last_moment()

  require candidates.is_timed(candidate, leg.entry), candidates.limit == leg.exit, lags_if_late(leg)
  require leg.entry.covers(start), start.is_at_most(last), last.is_below(end)
  require last.is_below(later), leg.lags_between(last, later)

  claim candidates.stops_by(candidate, start, last)

  prove every until: Rational {
    if candidates.is_good(candidate, start, until) { until.is_at_most(last) }
  } by {
    if last.is_below(until) {
      sooner = if later.is_at_most(until) { later } else { until }
      t = if sooner.is_at_most(end) { sooner } else { end }
      prove leg.lags(t)
      is_timed_at(candidates, candidate, leg.entry, t)
      is_good_at(candidates, candidate, start, until, t)
    }
  }
}
