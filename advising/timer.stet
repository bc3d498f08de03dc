// What's known so far of when advice's candidates arrive.
//
// Timing a route over the whole window costs a fair part of what the best profile does, and a long
// trip has hundreds of candidates. So each is only timed where it's asked about.
part proofs/timer

import ../core/curve { Curve }
import ../core/graph { Graph }
import ../core/ratio { Ratio }
import ../core/rational { Rational }
import ../core/timing
import ../gap { Loss }
import ./candidates { Candidates, is_good_at, is_timed_at, keeps_order, stays_good }

// The part of the window over which a candidate was last timed, and how many of the limit's pieces
// to look ahead the next time. That doubles, so that a candidate that's often needed is seldom
// timed.
data Known { arrivals: Curve?, lookahead: Size }

// No candidate can arrive before its moment in `bounds`, if it leaves at `since`. Leaving later
// never arrives earlier, so they're kept from one shortlist to the next.
pub type Timer {
  graph: read Graph,
  pub readonly candidates: read Candidates,
  known: List<Known>,
  bounds: List<Ratio>,
  pub readonly since: ProofOnly<Rational>,
}
  claim are_bounds(@candidates, @bounds, @since)
  claim @graph == @candidates.graph and @known.size == @candidates.routes.size
  claim every candidate, each in @known {
    if each.arrivals is some(arrivals) { @candidates.is_timed(candidate, arrivals) }
  }

// At first, each candidate looks ahead by an equal share of the window.
pub fn Timer.new(graph: Graph, candidates: Candidates) -> Timer {
  proved require graph == candidates.graph
  claim result.candidates == candidates and result.since == candidates.best.start.value()

  count = candidates.routes.size
  untimed = Known { arrivals: none, lookahead: candidates.limit.pieces.size.ceil_div(count) }
  start = candidates.best.start
  bounds = List.filled(count, start)
  proof start_is_bound(candidates, bounds, start)
  Timer {
    graph,
    candidates,
    known: List.filled(count, untimed),
    bounds,
    since: proof_only(start.value()),
  }
}

// Returns the candidates that may be good enough at `start`, in order.
pub fn Timer.shortlist(edit self, start: Ratio) -> List<Size> {
  spec all = old @candidates

  proved require all.best.covers(start.value()) and @since.is_at_most(start.value())
  claim @candidates == all and @since == start.value()
  claim are_all_listed(all, result, all.routes.size, start.value())

  proof stay_bounds(all, @bounds, @since, start.value())
  @since = proof_only(start.value())

  var listed = List<Size>()
  due = @candidates.limit.arrival(start)
  for candidate in 0..@bounds.size {
    invariant are_bounds(all, @bounds, start.value())
    invariant are_all_listed(all, listed, candidate, start.value())

    if @bounds[candidate].compare(due) > 0 { continue }
    @bounds[candidate] = @arrival_bound(candidate, start)
    if @bounds[candidate].compare(due) <= 0 { listed.push(candidate) }
  }

  listed
}

// Whether each of the first `count` candidates is listed, unless it's too late at `start`.
pub spec fn are_all_listed(all: Candidates, listed: [Size], count: Int, start: Rational) -> Bool {
  every candidate: Size {
    if candidate < count and all.arrival(candidate, start).is_at_most(all.limit.at(start)) {
      listed.has(candidate)
    }
  }
}

// Times a candidate for the departures from `from` to `to`, and some more, unless that's been done.
fn Timer.time(edit self, candidate: Size, from: Ratio, to: Ratio) {
  proved require @candidates.are_in_window(from.value(), to.value())
  claim @candidates == old @candidates and candidate < @known.size
  claim @known[candidate].arrivals is some(timed)
    and timed.covers(from.value())
    and timed.covers(to.value())

  if @known[candidate].arrivals is some(timed) and timed.has(from) and timed.has(to) { return }

  limit = @candidates.limit
  lookahead = @known[candidate].lookahead
  at = limit.piece_after(to)
  last = min(at + lookahead, limit.pieces.size - 1)
  proof {
    curve.boundaries_rise(limit, at + 1, last + 1)
    curve.boundaries_rise(limit, last + 1, limit.pieces.size)
  }

  arrivals = timing.arrivals(@graph, @candidates.routes[candidate], from, limit.pieces[last].end)
  proof route_is_timed(@candidates, candidate, arrivals)
  @known[candidate] = Known { arrivals, lookahead: min(2 * lookahead, limit.pieces.size) }
}

fn Timer.timed(self, candidate: Size) -> read Curve {
  claim candidate < @known.size and @known[candidate].arrivals == result
  claim @candidates.is_timed(candidate, result)

  @known[candidate].arrivals else panic("a candidate is timed before it's read")
}

// Returns a candidate's arrivals for just the departures from `from` to `to`.
pub fn Timer.arrivals(edit self, candidate: Size, from: Ratio, to: Ratio) -> Curve {
  proved require @candidates.are_in_window(from.value(), to.value())
  claim @candidates == old @candidates and @candidates.is_timed(candidate, result)
  claim result.spans(from.value(), to.value())

  @time(candidate, from, to)
  timed = @timed(candidate)
  var cut = timed.part(from, to)
  cut.shrink_to_fit()
  proof part_is_timed(@candidates, candidate, timed, cut)
  cut
}

pub fn Timer.worst_loss(edit self, candidate: Size, from: Ratio, to: Ratio) -> Loss {
  proved require @candidates.are_in_window(from.value(), to.value())
  claim @candidates == old @candidates
  claim result.departure.value().is_between(from.value(), to.value())

  @time(candidate, from, to)
  gap.worst_loss(@timed(candidate), @candidates.best, from, to)
}

// Returns a moment that's no later than a candidate's arrival, and very close to it.
pub fn Timer.arrival_bound(self, candidate: Size, departure: Ratio) -> Ratio {
  claim result.value().is_at_most(@candidates.arrival(candidate, departure.value()))

  if @known[candidate].arrivals is some(timed) and timed.has(departure) {
    proof is_timed_at(@candidates, candidate, timed, departure.value())
    return timed.arrival(departure)
  }

  timing.arrival_bound(@graph, @candidates.routes[candidate], departure)
}

// Returns how long a candidate stays good enough from `start`, up to the window's end, or none if
// it isn't good enough then.
pub fn Timer.good_until(edit self, candidate: Size, start: Ratio) -> Ratio? {
  spec candidates = old @candidates

  proved require candidates.best.covers(start.value())
  claim @candidates == candidates
  claim if result is some(last) {
    candidates.lasts(candidate, start.value(), last.value())
      and candidates.stops_by(candidate, start.value(), last.value())
  } else {
    candidates.limit.at(start.value()).is_below(candidates.arrival(candidate, start.value()))
      and candidates.stops_by(candidate, start.value(), start.value())
  }

  all = @candidates
  @time(candidate, start, start)
  first = @timed(candidate)
  proof is_timed_at(candidates, candidate, first, start.value())
  if first.arrival(start).compare(all.limit.arrival(start)) > 0 { return none }

  var reached = copy start
  proof starts_good(candidates, candidate, start.value())
  loop {
    invariant @candidates == candidates
      and candidates.is_good(candidate, start.value(), reached.value())

    at = all.limit.piece_after(reached)
    proof piece_is_in_window(candidates, at, reached.value())
    @time(candidate, reached, all.limit.pieces[at].end)
    arrivals = @timed(candidate)
    proof is_good_at(candidates, candidate, start.value(), reached.value(), reached.value())
    last = all.good_along(proof_only(candidate), arrivals, reached)
    proof stays_good(candidates, candidate, start.value(), reached.value(), last.value())
    if last.compare(arrivals.end()) < 0 or last.compare(all.best.end()) >= 0 { return last }
    reached = last
  }
}
