// The invariants and lemmas behind the claims in plan.stet.
part of plan

// Whether the routes arrive together at each of the first `count` changes.
spec fn meet(all: Candidates, turns: [Turn], count: Int) -> Bool {
  count < turns.size and every i in 0..count {
    arrive_together(all, turns[i].candidate, turns[i + 1].candidate, turns[i].end.value())
  }
}

spec fn arrive_together(all: Candidates, a: Size, b: Size, t: Rational) -> Bool {
  opaque

  all.arrival(a, t).equals(all.arrival(b, t))
}

// Whether the curve has the arrivals by the turn's candidate, at least from `start` to its end.
spec fn is_timed_from(all: Candidates, turn: Turn, start: Fraction, arrivals: Curve) -> Bool {
  all.is_timed(turn.candidate, arrivals)
    and arrivals.start.value().is_at_most(start.value())
    and turn.end.value().is_at_most(arrivals.last_moment())
}

spec fn are_timed(all: Candidates, turns: [Turn], curves: [Curve]) -> Bool {
  curves.size <= turns.size and every i, arrivals in curves {
    is_timed_from(all, turns[i], turns[i].start, arrivals)
      and (i == 0 or arrivals.start.value().is_at_most(turns[i - 1].start.value()))
  }
}

// Whether `next` follows `turn`, each is good enough, and both are timed from the first one's
// start.
spec fn are_adjacent(all: Candidates, turn: Turn, mine: Curve, next: Turn, theirs: Curve) -> Bool {
  turn.end == next.start
    and all.is_good(turn.candidate, turn.start.value(), turn.end.value())
    and all.is_good(next.candidate, next.start.value(), next.end.value())
    and is_timed_from(all, turn, turn.start, mine)
    and is_timed_from(all, next, turn.start, theirs)
}

spec fn is_longest(all: Candidates, turn: Turn) -> Bool {
  all.lasts(turn.candidate, turn.start.value(), turn.end.value())
    and none_outlasts(all, turn.start.value(), turn.end.value())
}

// Whether these are the longest turns from the window's start, and the next one is from `start`.
spec fn lead_up_to(all: Candidates, turns: [Turn], start: Fraction) -> Bool {
  opaque

  (if turns.last() is some(last) {
    last.end == start and turns[0].start.value().equals(all.best.start.value())
  } else {
    start.value().equals(all.best.start.value())
  })
    and (every i in 1..turns.size { turns[i - 1].end == turns[i].start })
    and every turn in turns {
      is_longest(all, turn) and turn.end.value().is_below(all.best.last_moment())
    }
}

proof fn turn_is_longest(all: Candidates, turn: Turn, until: Rational) {
  require all.lasts(turn.candidate, turn.start.value(), until), turn.end.value().equals(until)
  require none_outlasts(all, turn.start.value(), until)
  claim is_longest(all, turn)

  candidates.lasts_as_long(all, turn.candidate, turn.start.value(), until, turn.end.value())
}

proof fn turn_is_added(all: Candidates, before: [Turn], turn: Turn, after: [Turn]) {
  require lead_up_to(all, before, turn.start), is_longest(all, turn), after == before + [turn]
  claim if turn.end.value().is_below(all.best.last_moment()) {
    lead_up_to(all, after, turn.end)
  } else {
    is_cover(all, after)
      and are_longest(all, after)
      and every i in 1..after.size { all.runs_out(after[i - 1].candidate, after[i].start.value()) }
  }

  unfold lead_up_to(all, before, turn.start)
}

proof fn has_overtaken(all: Candidates, turn: Turn, mine: Curve, next: Turn, theirs: Curve) {
  spec t = turn.end.value()

  require are_adjacent(all, turn, mine, next, theirs), all.runs_out(turn.candidate, t)

  claim gap.are_covered(mine, theirs, turn.start.value(), t) and theirs.at(t).is_at_most(mine.at(t))

  candidates.is_timed_at(all, turn.candidate, mine, t)
  candidates.is_timed_at(all, next.candidate, theirs, t)
  candidates.is_good_at(all, next.candidate, t, next.end.value(), t)
}

// After the meeting, the next route is ahead of one that's good enough.
proof fn change_is_good(
  all: Candidates,
  turn: Turn,
  mine: Curve,
  next: Turn,
  theirs: Curve,
  meeting: Rational,
  change: Rational,
) {
  spec (start, end) = (turn.start.value(), turn.end.value())

  require are_adjacent(all, turn, mine, next, theirs)
  require meeting.is_between(start, end), change.equals(meeting)
  require mine.at(meeting).equals(theirs.at(meeting)),
    gap.is_ahead_after(theirs, mine, meeting, end)

  claim all.is_good(turn.candidate, start, change)
  claim all.is_good(next.candidate, change, next.end.value())
  claim arrive_together(all, turn.candidate, next.candidate, change)

  prove every t: Rational {
    if t.is_between(change, end) {
      all.arrival(next.candidate, t).is_at_most(all.limit.at(t))
        and if t.is_at_most(meeting) {
          all.arrival(turn.candidate, t).equals(all.arrival(next.candidate, t))
        }
    }
  } by {
    curve.keeps_order_of(mine, meeting, t)
    curve.keeps_order_of(theirs, meeting, t)
    candidates.is_timed_at(all, next.candidate, theirs, t)
    prove theirs.at(t).is_at_most(mine.at(t))
  }

  prove all.is_good(next.candidate, change, end)
  candidates.stays_good(all, next.candidate, change, end, next.end.value())
  candidates.is_good_between(all, turn.candidate, start, end, start, change)
}

proof fn change_is_moved(
  all: Candidates,
  before: [Turn],
  timed: [Curve],
  after: [Turn],
  curves: [Curve],
  at: Int,
) {
  require 0 < at < before.size, after.size == before.size, timed.size == at, curves.size == at + 1

  spec (turn, next, change) = (before[at - 1], before[at], after[at].start)

  require is_cover(all, before), meet(all, before, at - 1), are_timed(all, before, timed)
  require timed.is_prefix_of(curves), is_timed_from(all, next, turn.start, curves[at])
  require after[at - 1] == Turn { ..turn, end: change }, after[at] == Turn { ..next, start: change }
  require every i in 0..before.size { i == at - 1 or i == at or after[i] == before[i] }
  require all.is_good(turn.candidate, turn.start.value(), change.value())
  require all.is_good(next.candidate, change.value(), next.end.value())
  require arrive_together(all, turn.candidate, next.candidate, change.value())
  require change.value().is_at_most(turn.end.value())

  claim is_cover(all, after) and meet(all, after, at) and are_timed(all, after, curves)
}

proof fn turn_begins(plan: Plan, at: Int, followed: Curve) {
  spec (all, turns) = (plan.candidates, plan.turns)

  require 0 <= at < turns.size
  require followed.start == all.best.start, (at == 0) == (followed.pieces.size == 0)
  require if at > 0 {
    followed.last_moment() == turns[at - 1].end.value() and is_taken(all, turns[at - 1], followed)
  }

  spec joint = followed.last_moment()

  claim joint.equals(turns[at].start.value())
  claim all.is_good(turns[at].candidate, turns[at].start.value(), turns[at].end.value())
  claim is_timed_from(all, turns[at], turns[at].start, plan.curves[at])
  claim if at > 0 { followed.at(joint).equals(plan.curves[at].at(joint)) }

  prove all.is_good(turns[at].candidate, turns[at].start.value(), turns[at].end.value())
  if at > 0 {
    prove all.is_good(turns[at - 1].candidate, turns[at - 1].start.value(), joint)
    prove arrive_together(all, turns[at - 1].candidate, turns[at].candidate, joint)
    prove followed.at(joint).equals(all.arrival(turns[at - 1].candidate, joint))
    candidates.is_timed_at(all, turns[at].candidate, plan.curves[at], joint)
  }
}

proof fn turn_is_taken(
  all: Candidates,
  turns: [Turn],
  at: Int,
  arrivals: Curve,
  before: Curve,
  after: Curve,
) {
  require 0 <= at < turns.size

  spec turn = turns[at]

  require all.is_good(turn.candidate, turn.start.value(), turn.end.value())
  require is_timed_from(all, turn, turn.start, arrivals)
  require every i in 0..at { is_taken(all, turns[i], before) }
  require curve.is_splice(before, after, arrivals)
  require before.last_moment().equals(turn.start.value()), after.start == all.best.start
  require after.pieces.size > 0, after.last_moment() == turn.end.value()

  claim every i in 0..at + 1 { is_taken(all, turns[i], after) }

  prove every t: Rational {
    if t.is_between(turn.start.value(), turn.end.value()) {
      after.covers(t) and after.at(t).equals(all.arrival(turn.candidate, t))
    }
  }

  prove is_taken(all, turn, after)
  prove every i in 0..at { is_taken(all, turns[i], after) }
}

proof fn lasts_part_way(
  all: Candidates,
  turn: Turn,
  mine: Curve,
  next: Turn,
  theirs: Curve,
  t: Rational,
) {
  spec end = next.end.value()

  require are_adjacent(all, turn, mine, next, theirs)
  require t.is_between(turn.start.value(), turn.end.value())

  claim mine.covers(t) and mine.at(t).equals(all.arrival(turn.candidate, t))
  claim theirs.covers(t) and theirs.at(t).equals(all.arrival(next.candidate, t))
  claim if all.is_good(next.candidate, t, end) {
    all.arrival(next.candidate, t).is_at_most(all.limit.at(t))
  } by {
    candidates.is_good_at(all, next.candidate, t, end, t)
  }
}

proof fn turns_are_adjacent(plan: Plan, at: Int) {
  require 0 < at < plan.turns.size
  claim are_adjacent(
    plan.candidates,
    plan.turns[at - 1],
    plan.curves[at - 1],
    plan.turns[at],
    plan.curves[at],
  )
}

proof fn lasts_to_its_end(all: Candidates, turn: Turn, t: Rational, last: Rational) {
  spec end = turn.end.value()

  require all.is_good(turn.candidate, t, last), t.is_at_most(end)
  require end.is_at_most(last) or all.stops_by(turn.candidate, t, last)

  claim all.is_good(turn.candidate, t, end) == end.is_at_most(last)

  if end.is_at_most(last) {
    candidates.is_good_between(all, turn.candidate, t, last, t, end)
  }
}
