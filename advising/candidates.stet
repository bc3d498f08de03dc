// The routes that advice chooses among, and what's known so far of when they arrive.
//
// Timing a route over the whole window costs a fair part of what the best profile does, and a long
// trip has hundreds of candidates. So each is only timed where it's asked about.
part proofs/candidates

import ../core/curve { Curve }
import ../core/graph { EdgeId, Graph }
import ../core/ratio { Ratio }
import ../core/rational { Rational }
import ../core/timing
import ../fraction { Fraction }
import ../gap { Loss }
import ../routes/lag { Leg, first_lag }
import ../travel { TravelTime }

// The driver's own routes come first. One is good enough wherever it's no later than `limit`.
pub type Candidates {
  pub readonly graph: ProofOnly<Graph>,
  pub readonly routes: List<List<EdgeId>>,
  pub readonly own_count: Size,
  pub readonly best: Curve,
  pub readonly limit: Curve,
}
  claim @best.pieces.size > 0 and @limit.spans(@best.start.value(), @best.last_moment())

pub spec fn Candidates.arrival(self, candidate: Size, t: Rational) -> Rational {
  opaque

  if @routes.get(candidate) is some(route) { @graph.arrival_by(route, t) } else { t }
}

// Whether a candidate is good enough at every moment from `from` to `to`, which are in the window.
pub spec fn Candidates.is_good(self, candidate: Size, from: Rational, to: Rational) -> Bool {
  opaque

  claim if result { candidate < @routes.size and @are_in_window(from, to) }

  candidate < @routes.size and @are_in_window(from, to) and every t: Rational {
    if t.is_between(from, to) { @arrival(candidate, t).is_at_most(@limit.at(t)) }
  }
}

pub spec fn Candidates.are_in_window(self, from: Rational, to: Rational) -> Bool {
  from.is_between(@best.start.value(), to) and to.is_at_most(@best.last_moment())
}

// Whether a candidate has no allowance to spare at `t`.
pub spec fn Candidates.runs_out(self, candidate: Size, t: Rational) -> Bool {
  opaque

  candidate < @routes.size and @limit.at(t).is_at_most(@arrival(candidate, t))
}

// Whether a candidate is good enough from `start` to `end`, and then runs out, or the window does.
pub spec fn Candidates.lasts(self, candidate: Size, start: Rational, end: Rational) -> Bool {
  @is_good(candidate, start, end)
    and (@best.last_moment().is_at_most(end) or @runs_out(candidate, end))
}

pub spec fn Candidates.stops_by(self, candidate: Size, start: Rational, end: Rational) -> Bool {
  opaque

  every until: Rational {
    if @is_good(candidate, start, until) { until.is_at_most(end) }
  }
}

// Whether `arrivals` has a candidate's real arrivals, over some part of the window.
pub spec fn Candidates.is_timed(self, candidate: Size, arrivals: Curve) -> Bool {
  opaque

  claim if result {
    candidate < @routes.size
      and arrivals.pieces.size > 0
      and @are_in_window(arrivals.start.value(), arrivals.last_moment())
  }

  candidate < @routes.size
    and arrivals.pieces.size > 0
    and @are_in_window(arrivals.start.value(), arrivals.last_moment())
    and every t: Rational {
      if arrivals.covers(t) { arrivals.at(t).equals(@arrival(candidate, t)) }
    }
}

pub fn Candidates.new(
  graph: Graph,
  take routes: List<List<EdgeId>>,
  own_count: Size,
  take best: Curve,
  allowance: Fraction,
) -> Candidates {
  proved require best.pieces.size > 0
  claim result.graph == graph and result.routes == old routes and result.best == old best
  claim every t: Rational {
    if result.best.covers(t) {
      result.limit.at(t).equals(result.best.at(t).plus(allowance.value()))
    }
  }

  limit = best.then(delay(allowance))
  Candidates { graph: proof_only(graph), routes, own_count, best, limit }
}

fn delay(duration: Fraction) -> TravelTime {
  claim every t: Rational { result.at(t).equals(t.plus(duration.value())) }

  TravelTime.constant(duration) catch _ { panic("the duration isn't negative") }
}

// Returns how long a candidate that's good enough at `start` stays so, up to its curve's end.
pub fn Candidates.good_along(
  self,
  candidate: ProofOnly<Size>,
  arrivals: Curve,
  start: Ratio,
) -> Ratio {
  proved require @is_timed(candidate, arrivals) and arrivals.covers(start.value())
  proved require @arrival(candidate, start.value()).is_at_most(@limit.at(start.value()))
  claim @is_good(candidate, start.value(), result.value()) and arrivals.covers(result.value())
  claim if result.value().is_below(arrivals.last_moment()) {
    @runs_out(candidate, result.value()) and @stops_by(candidate, start.value(), result.value())
  }

  // The candidate is too late just where an edge that takes no time would lag behind the limit.
  instant = delay(Fraction(0))
  spec leg = Leg { entry: arrivals, edge: instant, exit: @limit }
  proof {
    lags_when_late(leg)
    is_timed_at(self, candidate, arrivals, start.value())
  }

  last = first_lag(arrivals, instant, @limit, start) else arrivals.end()
  proof lasts_until_lag(self, candidate, leg, start.value(), last.value())
  last
}

// The part of the window over which a candidate was last timed, and how many of the limit's pieces
// to look ahead the next time. That doubles, so that a candidate that's often needed is seldom
// timed.
data Timing { arrivals: Curve?, lookahead: Size }

pub type Timer {
  graph: read Graph,
  pub readonly candidates: read Candidates,
  timings: List<Timing>,
}
  claim @graph == @candidates.graph and @timings.size == @candidates.routes.size
  claim every candidate, known in @timings {
    if known.arrivals is some(arrivals) { @candidates.is_timed(candidate, arrivals) }
  }

// At first, each candidate looks ahead by an equal share of the window.
pub fn Timer.new(graph: Graph, candidates: Candidates) -> Timer {
  proved require graph == candidates.graph
  claim result.candidates == candidates

  count = candidates.routes.size
  untimed = Timing { arrivals: none, lookahead: candidates.limit.pieces.size.ceil_div(count) }
  Timer { graph, candidates, timings: List.filled(count, untimed) }
}

// Times a candidate for the departures from `from` to `to`, and some more, unless that's been done.
fn Timer.time(edit self, candidate: Size, from: Ratio, to: Ratio) {
  proved require @candidates.are_in_window(from.value(), to.value())
  claim @candidates == old @candidates and candidate < @timings.size
  claim @timings[candidate].arrivals is some(known)
    and known.covers(from.value())
    and known.covers(to.value())

  if @timings[candidate].arrivals is some(known) and known.has(from) and known.has(to) { return }

  limit = @candidates.limit
  lookahead = @timings[candidate].lookahead
  at = limit.piece_after(to)
  last = min(at + lookahead, limit.pieces.size - 1)
  proof {
    curve.boundaries_rise(limit, at + 1, last + 1)
    curve.boundaries_rise(limit, last + 1, limit.pieces.size)
  }

  arrivals = timing.arrivals(@graph, @candidates.routes[candidate], from, limit.pieces[last].end)
  proof route_is_timed(@candidates, candidate, arrivals)
  @timings[candidate] = Timing { arrivals, lookahead: min(2 * lookahead, limit.pieces.size) }
}

fn Timer.timed(self, candidate: Size) -> read Curve {
  claim candidate < @timings.size and @timings[candidate].arrivals == result
  claim @candidates.is_timed(candidate, result)

  @timings[candidate].arrivals else panic("a candidate is timed before it's read")
}

// Returns a candidate's arrivals for just the departures from `from` to `to`.
pub fn Timer.arrivals(edit self, candidate: Size, from: Ratio, to: Ratio) -> Curve {
  proved require @candidates.are_in_window(from.value(), to.value())
  claim @candidates == old @candidates and @candidates.is_timed(candidate, result)
  claim result.spans(from.value(), to.value())

  @time(candidate, from, to)
  known = @timed(candidate)
  var cut = known.part(from, to)
  cut.shrink_to_fit()
  proof part_is_timed(@candidates, candidate, known, cut)
  cut
}

pub fn Timer.worst_loss(edit self, candidate: Size, from: Ratio, to: Ratio) -> Loss {
  proved require @candidates.are_in_window(from.value(), to.value())
  claim @candidates == old @candidates
  claim result.departure.value().is_between(from.value(), to.value())

  @time(candidate, from, to)
  gap.worst_loss(@timed(candidate), @candidates.best, from, to)
}

// Returns a moment that's no later than a candidate's arrival, and very close to it.
pub fn Timer.soonest(self, candidate: Size, departure: Ratio) -> Ratio {
  claim result.value().is_at_most(@candidates.arrival(candidate, departure.value()))

  if @timings[candidate].arrivals is some(known) and known.has(departure) {
    proof is_timed_at(@candidates, candidate, known, departure.value())
    return known.arrival(departure)
  }

  timing.soonest(@graph, @candidates.routes[candidate], departure)
}

// Returns how long a candidate stays good enough from `start`, up to the window's end, or none if
// it isn't good enough then.
pub fn Timer.good_until(edit self, candidate: Size, start: Ratio) -> Ratio? {
  spec candidates = old @candidates

  proved require candidates.best.covers(start.value())
  claim @candidates == candidates
  claim if result is some(last) {
    candidates.lasts(candidate, start.value(), last.value())
      and candidates.stops_by(candidate, start.value(), last.value())
  } else {
    candidates.limit.at(start.value()).is_below(candidates.arrival(candidate, start.value()))
  }

  all = @candidates
  @time(candidate, start, start)
  first = @timed(candidate)
  proof is_timed_at(candidates, candidate, first, start.value())
  if first.arrival(start).compare(all.limit.arrival(start)) > 0 { return none }

  var reached = copy start
  proof starts_good(candidates, candidate, start.value())
  loop {
    invariant @candidates == candidates
      and candidates.is_good(candidate, start.value(), reached.value())

    at = all.limit.piece_after(reached)
    proof piece_is_in_window(candidates, at, reached.value())
    @time(candidate, reached, all.limit.pieces[at].end)
    arrivals = @timed(candidate)
    proof is_good_at(candidates, candidate, start.value(), reached.value(), reached.value())
    last = all.good_along(proof_only(candidate), arrivals, reached)
    proof stays_good(candidates, candidate, start.value(), reached.value(), last.value())
    if last.compare(arrivals.end()) < 0 or last.compare(all.best.end()) >= 0 { return last }
    reached = last
  }
}
