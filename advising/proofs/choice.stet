// The invariants and lemmas behind the claims in choice.stet.
part of choice

spec fn have_stopped(all: Candidates, tried: [Size], start: Rational, end: Rational) -> Bool {
  every candidate in tried { all.stops_by(candidate, start, end) }
}

spec fn are_between(probes: [Ratio], start: Rational, end: Rational) -> Bool {
  every probe in probes { probe.value().is_between(start, end) }
}

// Whether each of the first `count` candidates is listed, unless it's too late at `start`.
spec fn are_all_listed(all: Candidates, listed: [Size], count: Int, start: Rational) -> Bool {
  every candidate: Size {
    if candidate < count and all.arrival(candidate, start).is_at_most(all.limit.at(start)) {
      listed.has(candidate)
    }
  }
}

pub proof fn start_is_bound(all: Candidates, bounds: [Ratio], start: Ratio) {
  require bounds.size == all.routes.size, every bound in bounds { bound == start }
  claim are_bounds(all, bounds, start.value())

  prove every candidate, bound in bounds {
    bound.value().is_at_most(all.arrival(candidate, start.value()))
  } by {
    graph.prefix_is_sooner(all.graph, all.routes[candidate], 0, start.value())
  }
}

pub proof fn stay_bounds(all: Candidates, bounds: [Ratio], early: Rational, late: Rational) {
  require are_bounds(all, bounds, early), early.is_at_most(late)
  claim are_bounds(all, bounds, late)

  prove every candidate, bound in bounds {
    bound.value().is_at_most(all.arrival(candidate, late))
  } by {
    candidates.keeps_order(all, candidate, early, late)
  }
}

proof fn stay_stopped(
  all: Candidates,
  shortlist: [Size],
  at: Int,
  start: Rational,
  before: Rational,
  after: Rational,
) {
  require 0 <= at < shortlist.size, have_stopped(all, shortlist[..at], start, before)
  require before.is_at_most(after)
  require any end: Rational {
    all.stops_by(shortlist[at], start, end) and end.is_at_most(after)
  }

  claim have_stopped(all, shortlist[..at + 1], start, after)
}

proof fn all_stop_at_the_end(all: Candidates, shortlist: [Size], start: Rational, end: Rational) {
  require all.best.last_moment().is_at_most(end)
  claim have_stopped(all, shortlist, start, end)
}

proof fn others_stop_sooner(all: Candidates, shortlist: [Size], start: Rational, end: Rational) {
  require are_all_listed(all, shortlist, all.routes.size, start), start.is_at_most(end)
  require have_stopped(all, shortlist, start, end)
  claim no_candidate_outlasts(all, start, end)

  prove every candidate: Size {
    every until: Rational {
      if all.is_good(candidate, start, until) { until.is_at_most(end) }
    }
  } by {
    candidates.is_good_at(all, candidate, start, until, start)
  }
}
