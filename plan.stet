// Chooses when to take which of some routes, so as to change seldom and never lose too much.
part proofs/plan

import ./curve { Curve }
import ./fraction { Fraction }
import ./gap
import ./lag { Leg, first_lag }
import ./ratio { Ratio }
import ./rational { Rational }
import ./travel { TravelTime }

// The departures from `start` to `end` go by the candidate at this position.
pub data Turn { candidate: Size, start: Fraction, end: Fraction }

// `curves` has each candidate's arrivals, with the driver's own routes first. One is good enough
// wherever it's no later than `limit`.
pub type Candidates {
  pub readonly curves: List<Curve>,
  own_count: Size,
  pub readonly best: Curve,
  pub readonly limit: Curve,
}
  claim @best.pieces.size > 0 and @limit.spans(@best.start.value(), @best.last_moment())
  claim every arrivals in @curves { arrivals.spans(@best.start.value(), @best.last_moment()) }

// Whether a candidate is good enough at every moment from `from` to `to`, which are in the window.
pub spec fn Candidates.is_good(self, candidate: Size, from: Rational, to: Rational) -> Bool {
  opaque

  claim if result { candidate < @curves.size and @are_in_window(from, to) }

  candidate < @curves.size and @are_in_window(from, to) and every t: Rational {
    if t.is_between(from, to) { @curves[candidate].at(t).is_at_most(@limit.at(t)) }
  }
}

pub spec fn Candidates.are_in_window(self, from: Rational, to: Rational) -> Bool {
  from.is_between(@best.start.value(), to) and to.is_at_most(@best.last_moment())
}

// Whether the turns run through the window with no gaps or overlaps, and each is good enough.
pub spec fn Candidates.is_cover(self, turns: [Turn]) -> Bool {
  turns.size > 0
    and turns[0].start.value().equals(@best.start.value())
    and turns[turns.size - 1].end.value().equals(@best.last_moment())
    and (every i in 1..turns.size { turns[i - 1].end == turns[i].start })
    and every turn in turns {
      @is_good(turn.candidate, turn.start.value(), turn.end.value())
    }
}

// Whether no candidate stays good enough for longer than a turn lasts, and only the last one
// reaches the window's end.
pub spec fn Candidates.are_longest(self, turns: [Turn]) -> Bool {
  opaque

  @is_cover(turns)
    and (every i in 1..turns.size { turns[i - 1].end.value().is_below(@best.last_moment()) })
    and every turn in turns { @none_outlasts(turn.start.value(), turn.end.value()) }
}

pub spec fn Candidates.none_outlasts(self, start: Rational, end: Rational) -> Bool {
  opaque

  every candidate: Size {
    every until: Rational {
      if @is_good(candidate, start, until) { until.is_at_most(end) }
    }
  }
}

// Whether the routes arrive together at each of the first `count` changes.
pub spec fn Candidates.meet(self, turns: [Turn], count: Int) -> Bool {
  count < turns.size and every i in 0..count {
    @arrive_together(turns[i].candidate, turns[i + 1].candidate, turns[i].end.value())
  }
}

spec fn Candidates.arrive_together(self, a: Size, b: Size, t: Rational) -> Bool {
  opaque

  a < @curves.size and b < @curves.size and @curves[a].at(t).equals(@curves[b].at(t))
}

// Whether `followed` has the arrivals of the turn's candidate, throughout the turn.
pub spec fn Candidates.is_taken(self, turn: Turn, followed: Curve) -> Bool {
  opaque

  turn.candidate < @curves.size and every t: Rational {
    if t.is_between(turn.start.value(), turn.end.value()) {
      followed.covers(t) and followed.at(t).equals(@curves[turn.candidate].at(t))
    }
  }
}

// Whether `next` is good enough from `t` on, and isn't ahead of `turn` then.
pub spec fn Candidates.is_harmless(self, turn: Turn, next: Turn, t: Rational) -> Bool {
  @is_good(next.candidate, t, next.end.value())
    and turn.candidate < @curves.size
    and @curves[turn.candidate].at(t).is_at_most(@curves[next.candidate].at(t))
}

// Whether `change` is where the change from `turn` to `next` belongs on the clock.
pub spec fn Candidates.is_clock_change(
  self,
  turn: Turn,
  next: Turn,
  step: Rational,
  change: Fraction,
) -> Bool {
  opaque

  claim if result {
    change == turn.end
      or (turn.start.value().is_below(change.value())
        and change.value().is_at_most(turn.end.value()))
  }

  any tick: Fraction {
    moves = turn.start.value().is_below(tick.value()) and @is_harmless(turn, next, tick.value())
    tick.value().is_last_multiple(step, turn.end.value())
      and change == if moves { tick } else { turn.end }
  }
}

pub fn Candidates.new(
  take curves: List<Curve>,
  own_count: Size,
  take best: Curve,
  allowance: Fraction,
) -> Candidates {
  proved require best.pieces.size > 0
  proved require every arrivals in curves { arrivals.spans(best.start.value(), best.last_moment()) }
  claim result.curves == old curves and result.best == old best
  claim every t: Rational {
    if result.best.covers(t) {
      result.limit.at(t).equals(result.best.at(t).plus(allowance.value()))
    }
  }

  limit = best.then(delay(allowance))
  Candidates { curves, own_count, best, limit }
}

fn delay(duration: Fraction) -> TravelTime {
  claim every t: Rational { result.at(t).equals(t.plus(duration.value())) }

  TravelTime.constant(duration) catch _ { panic("the duration isn't negative") }
}

// Returns the fewest turns that cover the window, each with a candidate that's good enough.
pub fn Candidates.plan(self) -> List<Turn> {
  claim @is_cover(result) and @meet(result, result.size - 1)
  claim any longest: List<Turn> { @are_longest(longest) and longest.size == result.size }

  var turns = @longest_turns()
  spec longest = turns

  // Changing as the allowance runs out could let a later start arrive earlier. So each change goes
  // back to where the two routes last arrive together. There's such a moment, or the second would
  // have been good enough all along, and would have been chosen instead.
  for at in 1..turns.size {
    invariant turns.size == longest.size and @is_cover(turns) and @meet(turns, at - 1)
    invariant every i in at..turns.size {
      @runs_out(turns[i - 1].candidate, turns[i].start.value())
    }

    change = @last_meeting(turns[at - 1], turns[at])
    turns[at - 1].end = change
    turns[at].start = change
  }

  turns
}

fn Candidates.last_meeting(self, turn: Turn, next: Turn) -> Fraction {
  proved require @is_good(turn.candidate, turn.start.value(), turn.end.value())
  proved require @is_good(next.candidate, next.start.value(), next.end.value())
  proved require turn.end == next.start and @runs_out(turn.candidate, turn.end.value())
  claim @is_good(turn.candidate, turn.start.value(), result.value())
  claim @is_good(next.candidate, result.value(), next.end.value())
  claim @arrive_together(turn.candidate, next.candidate, result.value())

  proof has_overtaken(self, turn, next)
  meeting = gap.last_meeting(
    @curves[turn.candidate],
    @curves[next.candidate],
    turn.start.ratio,
    turn.end.ratio,
  ) else panic("the next route overtakes this one")
  change = Fraction.from_ratio(meeting)
  proof change_is_good(self, turn, next, meeting.value(), change.value())
  change
}

// Covers the window from its start, each time with the candidate that lasts the longest.
fn Candidates.longest_turns(self) -> List<Turn> {
  claim @is_cover(result) and @are_longest(result)
  claim every i in 1..result.size { @runs_out(result[i - 1].candidate, result[i].start.value()) }

  var turns = List<Turn>(), start = Fraction.from_ratio(@best.start)
  proof curve.keeps_order(@best)
  loop {
    invariant @best.covers(start.value()) and @lead_up_to(turns, start)

    (lasting, until) = @longest_lasting(start.ratio)
    end = Fraction.from_ratio(until)
    turn = Turn { candidate: @break_tie(lasting, start.ratio, end.ratio), start, end }
    proof turn_is_longest(self, turn, until.value())

    spec (before, added) = (turns, turn)
    turns.push(turn)
    proof turn_is_added(self, before, added, turns)
    if end.ratio.compare(@best.end()) >= 0 { return turns }
    start = end
  }
}

// Returns the candidates that stay good enough the longest from `start`, in order, and until when.
fn Candidates.longest_lasting(self, start: Ratio) -> (List<Size>, Ratio) {
  proved require @best.covers(start.value())
  claim @are_in_window(start.value(), result.1.value())
  claim @none_outlasts(start.value(), result.1.value())
  claim every candidate in result.0 { @lasts(candidate, start.value(), result.1.value()) }

  var lasting = List<Size>(), until = copy start
  due = @limit.arrival(start)
  for candidate, arrivals in @curves {
    invariant @are_in_window(start.value(), until.value())

    // Those that are kept last until `until`, and none that was tried lasts longer.
    invariant every kept in lasting { @lasts(kept, start.value(), until.value()) }
    invariant every tried: Size {
      if tried < candidate { @stops_by(tried, start.value(), until.value()) }
    }

    if arrivals.arrival(start).compare(due) > 0 { continue }

    last = @good_until(candidate, start)
    order = last.compare(until)
    if order > 0 {
      lasting = [candidate]
      until = last
    } else if order == 0 {
      proof lasts_as_long(self, candidate, start.value(), last.value(), until.value())
      lasting.push(candidate)
    }
  }

  (lasting, until)
}

// Returns how long a candidate that's good enough at `start` stays so, up to the window's end.
fn Candidates.good_until(self, candidate: Size, start: Ratio) -> Ratio {
  proved require candidate < @curves.size and @best.covers(start.value())
  proved require @curves[candidate].at(start.value()).is_at_most(@limit.at(start.value()))
  claim @lasts(candidate, start.value(), result.value())
  claim @stops_by(candidate, start.value(), result.value())

  // The candidate is too late just where an edge that takes no time would lag behind the limit.
  instant = delay(Fraction(0))
  spec leg = Leg { entry: @curves[candidate], edge: instant, exit: @limit }
  proof lags_when_late(leg)

  last = first_lag(@curves[candidate], instant, @limit, start) else @limit.end()
  proof lasts_until_lag(self, candidate, leg, start.value(), last.value())
  last
}

// Takes the first of the driver's own routes, or else the first of those whose worst loss is least.
fn Candidates.break_tie(self, lasting: [Size], start: Ratio, end: Ratio) -> Size {
  proved require @are_in_window(start.value(), end.value())
  claim lasting.has(result)

  if lasting.size == 1 or lasting[0] < @own_count { return lasting[0] }

  losses = lasting.map(candidate => gap.worst_loss(@curves[candidate], @best, start, end).amount)
  var least: Size = 0
  for at, loss in losses {
    if loss.compare(losses[least]) < 0 { least = at }
  }

  lasting[least]
}

// Returns the last multiple of `step` at or before the change from `turn` to `next`, or the change
// itself if it can't go back there.
pub fn Candidates.clock_change(self, turn: Turn, next: Turn, step: Fraction) -> Fraction {
  proved require step.value().top > 0 and turn.end == next.start
  proved require @is_good(turn.candidate, turn.start.value(), turn.end.value())
  proved require @is_good(next.candidate, next.start.value(), next.end.value())
  claim @is_clock_change(turn, next, step.value(), result)

  tick = turn.end.last_multiple(step)
  if tick.compare(turn.start) > 0 and @can_change_at(turn, next, tick.ratio) {
    tick
  } else {
    turn.end
  }
}

// Whether `next` could start at an earlier moment, during `turn`. It has to be good enough from
// then on, and it can't be ahead then, or leaving just before would arrive later.
fn Candidates.can_change_at(self, turn: Turn, next: Turn, moment: Ratio) -> Bool {
  proved require turn.candidate < @curves.size and next.candidate < @curves.size
  proved require @are_in_window(moment.value(), next.end.value())
  claim result == @is_harmless(turn, next, moment.value())

  proof lasts_part_way(self, next.candidate, moment.value(), next.end.value())
  arrival = @curves[next.candidate].arrival(moment)
  @curves[turn.candidate].arrival(moment).compare(arrival) <= 0
    and arrival.compare(@limit.arrival(moment)) <= 0
    and @good_until(next.candidate, moment).compare(next.end.ratio) >= 0
}

// Returns the arrivals of the trips that follow a plan.
pub fn Candidates.arrivals(self, turns: [Turn]) -> Curve {
  proved require @is_cover(turns) and @meet(turns, turns.size - 1)
  claim result.spans(@best.start.value(), @best.last_moment())
  claim every turn in turns { @is_taken(turn, result) }

  var followed = Curve.starting_at(@best.start)
  for at, turn in turns {
    // The curve follows each of the turns so far.
    invariant every i in 0..at { @is_taken(turns[i], followed) }

    spec before = followed
    proof turn_begins(self, turns, at, before)
    followed.extend_along(@curves[turn.candidate], turn.end.ratio)
    proof turn_is_taken(self, turns, at, before, followed)
  }

  followed
}
