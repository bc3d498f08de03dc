// The routes that advice chooses among, and what it means for one to be good enough.
part proofs/candidates

import ../core/curve { Curve }
import ../core/graph { EdgeId, Graph }
import ../core/ratio { Ratio }
import ../core/rational { Rational }
import ../fraction { Fraction }
import ../gap
import ../travel { TravelTime }

// The driver's own routes come first. One is good enough wherever it's no later than `limit`, which
// is the allowance after `best`.
pub type Candidates {
  pub readonly graph: ProofOnly<Graph>,
  pub readonly routes: List<List<EdgeId>>,
  pub readonly own_count: Size,
  pub readonly best: Curve,
  pub readonly allowance: Fraction,
  pub readonly limit: Curve,
}
  claim @best.pieces.size > 0 and @limit.spans(@best.start.value(), @best.last_moment())
  claim is_delayed(@limit, @best, @allowance.value())

spec fn is_delayed(later: Curve, sooner: Curve, by: Rational) -> Bool {
  opaque

  every t: Rational {
    if sooner.covers(t) { later.at(t).equals(sooner.at(t).plus(by)) }
  }
}

pub spec fn Candidates.arrival(self, candidate: Size, t: Rational) -> Rational {
  opaque

  if @routes.get(candidate) is some(route) { @graph.arrival_by(route, t) } else { t }
}

// Whether a candidate is good enough at every moment from `from` to `to`, which are in the window.
pub spec fn Candidates.is_good(self, candidate: Size, from: Rational, to: Rational) -> Bool {
  opaque

  claim if result { candidate < @routes.size and @are_in_window(from, to) }

  candidate < @routes.size and @are_in_window(from, to) and every t: Rational {
    if t.is_between(from, to) { @arrival(candidate, t).is_at_most(@limit.at(t)) }
  }
}

pub spec fn Candidates.are_in_window(self, from: Rational, to: Rational) -> Bool {
  from.is_between(@best.start.value(), to) and to.is_at_most(@best.last_moment())
}

// Whether a candidate has no allowance to spare at `t`.
pub spec fn Candidates.runs_out(self, candidate: Size, t: Rational) -> Bool {
  opaque

  candidate < @routes.size and @limit.at(t).is_at_most(@arrival(candidate, t))
}

// Whether a candidate is good enough from `start` to `end`, and then runs out, or the window does.
pub spec fn Candidates.lasts(self, candidate: Size, start: Rational, end: Rational) -> Bool {
  @is_good(candidate, start, end)
    and (@best.last_moment().is_at_most(end) or @runs_out(candidate, end))
}

pub spec fn Candidates.stops_by(self, candidate: Size, start: Rational, end: Rational) -> Bool {
  opaque

  every until: Rational {
    if @is_good(candidate, start, until) { until.is_at_most(end) }
  }
}

// Whether `arrivals` has a candidate's real arrivals, over some part of the window.
pub spec fn Candidates.is_timed(self, candidate: Size, arrivals: Curve) -> Bool {
  opaque

  claim if result {
    candidate < @routes.size
      and arrivals.pieces.size > 0
      and @are_in_window(arrivals.start.value(), arrivals.last_moment())
  }

  candidate < @routes.size
    and arrivals.pieces.size > 0
    and @are_in_window(arrivals.start.value(), arrivals.last_moment())
    and every t: Rational {
      if arrivals.covers(t) { arrivals.at(t).equals(@arrival(candidate, t)) }
    }
}

pub fn Candidates.new(
  graph: Graph,
  take routes: List<List<EdgeId>>,
  own_count: Size,
  take best: Curve,
  allowance: Fraction,
) -> Candidates {
  proved require best.pieces.size > 0
  claim result.graph == graph and result.routes == old routes and result.best == old best
  claim every t: Rational {
    if result.best.covers(t) {
      result.limit.at(t).equals(result.best.at(t).plus(allowance.value()))
    }
  }

  limit = best.then(delay(allowance))
  Candidates { graph: proof_only(graph), routes, own_count, best, allowance, limit }
}

fn delay(duration: Fraction) -> TravelTime {
  claim every t: Rational { result.at(t).equals(t.plus(duration.value())) }

  TravelTime.constant(duration) catch _ { panic("the duration isn't negative") }
}

// Returns how long a candidate that's good enough at `start` stays so, up to its curve's end.
pub fn Candidates.good_along(
  self,
  candidate: ProofOnly<Size>,
  arrivals: Curve,
  start: Ratio,
) -> Ratio {
  proved require @is_timed(candidate, arrivals) and arrivals.covers(start.value())
  proved require @arrival(candidate, start.value()).is_at_most(@limit.at(start.value()))
  claim @is_good(candidate, start.value(), result.value()) and arrivals.covers(result.value())
  claim if result.value().is_below(arrivals.last_moment()) {
    @runs_out(candidate, result.value()) and @stops_by(candidate, start.value(), result.value())
  }

  last = gap.keeps_up_until(arrivals, @limit, start)
  proof lasts_until_behind(self, candidate, arrivals, start.value(), last.value())
  last
}
