// The invariants and lemmas behind the claims in plan.stet.
part of plan

// Whether a candidate has no allowance to spare at `t`.
spec fn Candidates.runs_out(self, candidate: Size, t: Rational) -> Bool {
  opaque

  candidate < @curves.size and @limit.at(t).is_at_most(@curves[candidate].at(t))
}

// Whether a candidate is good enough from `start` to `end`, and then runs out, or the window does.
spec fn Candidates.lasts(self, candidate: Size, start: Rational, end: Rational) -> Bool {
  @is_good(candidate, start, end)
    and (@best.last_moment().is_at_most(end) or @runs_out(candidate, end))
}

spec fn Candidates.stops_by(self, candidate: Size, start: Rational, end: Rational) -> Bool {
  every until: Rational {
    if @is_good(candidate, start, until) { until.is_at_most(end) }
  }
}

spec fn Candidates.is_longest(self, turn: Turn) -> Bool {
  @lasts(turn.candidate, turn.start.value(), turn.end.value())
    and @none_outlasts(turn.start.value(), turn.end.value())
}

// Whether these are the longest turns from the window's start, and the next one is from `start`.
spec fn Candidates.lead_up_to(self, turns: [Turn], start: Fraction) -> Bool {
  opaque

  (if turns.last() is some(last) {
    last.end == start and turns[0].start.value().equals(@best.start.value())
  } else {
    start.value().equals(@best.start.value())
  })
    and (every i in 1..turns.size { turns[i - 1].end == turns[i].start })
    and every turn in turns {
      @is_longest(turn) and turn.end.value().is_below(@best.last_moment())
    }
}

spec fn lags_if_late(leg: Leg) -> Bool {
  (every t: Rational { leg.edge.at(t).equals(t) })
    and every t: Rational { leg.lags(t) == leg.exit.at(t).is_below(leg.entry.at(t)) }
}

proof fn lags_when_late(leg: Leg) {
  require any zero: Rational {
    zero.is_quotient(0, 1) and every t: Rational { leg.edge.at(t).equals(t.plus(zero)) }
  }

  claim lags_if_late(leg)
}

proof fn lasts_until_lag(
  candidates: Candidates,
  candidate: Size,
  leg: Leg,
  start: Rational,
  last: Rational,
) {
  require candidates.curves.get(candidate) == leg.entry,
    candidates.limit == leg.exit,
    lags_if_late(leg)
  require candidates.are_in_window(start, last), leg.keeps_up(start, last)
  require candidates.best.last_moment().is_at_most(last)
    or (leg.lags_from(last) and leg.exit.at(last).is_at_most(leg.edge.at(leg.entry.at(last))))
  claim candidates.lasts(candidate, start, last) and candidates.stops_by(candidate, start, last)

  prove every t: Rational {
    if t.is_between(start, last) { leg.entry.at(t).is_at_most(leg.exit.at(t)) }
  }

  prove every until: Rational {
    if candidates.is_good(candidate, start, until) { until.is_at_most(last) }
  } by {
    prove every later: Rational {
      if last.is_below(later) and leg.lags_between(last, later) { until.is_at_most(last) }
    } by {
      if last.is_below(until) {
        prove leg.lags(if later.is_at_most(until) { later } else { until })
      }
    }

    prove not leg.lags(last)
  }
}

proof fn lasts_as_long(
  candidates: Candidates,
  candidate: Size,
  start: Rational,
  end: Rational,
  same: Rational,
) {
  require candidates.lasts(candidate, start, end), end.equals(same)
  claim candidates.lasts(candidate, start, same)

  curve.keeps_order_of(candidates.curves[candidate], end, same)
  curve.keeps_order_of(candidates.limit, end, same)
  prove candidates.is_good(candidate, start, same)
}

proof fn turn_is_longest(candidates: Candidates, turn: Turn, until: Rational) {
  require candidates.lasts(turn.candidate, turn.start.value(), until),
    turn.end.value().equals(until)
  require candidates.none_outlasts(turn.start.value(), until)
  claim candidates.is_longest(turn)

  lasts_as_long(candidates, turn.candidate, turn.start.value(), until, turn.end.value())
}

proof fn turn_is_added(candidates: Candidates, before: [Turn], turn: Turn, after: [Turn]) {
  require candidates.lead_up_to(before, turn.start),
    candidates.is_longest(turn),
    after == before + [turn]
  claim if turn.end.value().is_below(candidates.best.last_moment()) {
    candidates.lead_up_to(after, turn.end)
  } else {
    candidates.is_cover(after) and candidates.are_longest(after) and every i in 1..after.size {
      candidates.runs_out(after[i - 1].candidate, after[i].start.value())
    }
  }

  unfold candidates.lead_up_to(before, turn.start)
}

proof fn has_overtaken(candidates: Candidates, turn: Turn, next: Turn) {
  spec t = turn.end.value()

  require candidates.is_good(next.candidate, t, next.end.value()),
    candidates.runs_out(turn.candidate, t)

  claim turn.candidate < candidates.curves.size
    and candidates.curves[next.candidate].at(t).is_at_most(candidates.curves[turn.candidate].at(t))
}

// After the meeting, the next route is ahead of one that's good enough.
proof fn change_is_good(
  candidates: Candidates,
  turn: Turn,
  next: Turn,
  meeting: Rational,
  change: Rational,
) {
  require candidates.is_good(turn.candidate, turn.start.value(), turn.end.value())
  require candidates.is_good(next.candidate, turn.end.value(), next.end.value())

  spec first = candidates.curves[turn.candidate]
  spec second = candidates.curves[next.candidate]

  require meeting.is_between(turn.start.value(), turn.end.value()), change.equals(meeting)
  require first.at(meeting).equals(second.at(meeting))
  require gap.is_ahead_after(second, first, meeting, turn.end.value())

  claim candidates.is_good(turn.candidate, turn.start.value(), change)
  claim candidates.is_good(next.candidate, change, next.end.value())
  claim candidates.arrive_together(turn.candidate, next.candidate, change)

  curve.keeps_order_of(first, meeting, change)
  curve.keeps_order_of(second, meeting, change)
  prove every t: Rational {
    if t.is_between(change, turn.end.value()) { second.at(t).is_at_most(candidates.limit.at(t)) }
  } by {
    curve.keeps_order_of(first, meeting, t)
    curve.keeps_order_of(second, meeting, t)
    prove first.at(t).is_at_most(candidates.limit.at(t))
  }
}

proof fn turn_begins(candidates: Candidates, turns: [Turn], at: Int, followed: Curve) {
  require candidates.is_cover(turns), candidates.meet(turns, turns.size - 1), 0 <= at < turns.size
  require followed.start == candidates.best.start, (at == 0) == (followed.pieces.size == 0)
  require if at > 0 {
    followed.last_moment() == turns[at - 1].end.value()
      and candidates.is_taken(turns[at - 1], followed)
  }

  spec joint = followed.last_moment()

  claim joint.equals(turns[at].start.value())
  claim candidates.is_good(turns[at].candidate, turns[at].start.value(), turns[at].end.value())
  claim if at > 0 {
    followed.at(joint).equals(candidates.curves[turns[at].candidate].at(joint))
  }

  if at > 0 {
    prove candidates.arrive_together(turns[at - 1].candidate, turns[at].candidate, joint)
    prove followed.at(joint).equals(candidates.curves[turns[at - 1].candidate].at(joint))
  }
}

proof fn turn_is_taken(
  candidates: Candidates,
  turns: [Turn],
  at: Int,
  before: Curve,
  after: Curve,
) {
  require 0 <= at < turns.size

  spec turn = turns[at]

  require candidates.is_good(turn.candidate, turn.start.value(), turn.end.value())
  require every i in 0..at { candidates.is_taken(turns[i], before) }
  require curve.is_splice(before, after, candidates.curves[turn.candidate])
  require before.last_moment().equals(turn.start.value()), after.start == candidates.best.start
  require after.pieces.size > 0, after.last_moment() == turn.end.value()

  claim every i in 0..at + 1 { candidates.is_taken(turns[i], after) }

  prove candidates.is_taken(turn, after)
  prove every i in 0..at { candidates.is_taken(turns[i], after) }
}

proof fn lasts_part_way(candidates: Candidates, candidate: Size, start: Rational, end: Rational) {
  require candidates.are_in_window(start, end), candidate < candidates.curves.size
  claim every until: Rational {
    if candidates.is_good(candidate, start, until) and end.is_at_most(until) {
      candidates.is_good(candidate, start, end)
    }
  }

  claim if candidates.is_good(candidate, start, end) {
    candidates.curves[candidate].at(start).is_at_most(candidates.limit.at(start))
  }
}
