// The invariants and lemmas behind the claims in plan.stet.
part of plan

// Whether the routes arrive together at each of the first `count` changes.
spec fn meet(all: Candidates, stints: [Stint], count: Int) -> Bool {
  count < stints.size and every i in 0..count {
    arrive_together(all, stints[i].candidate, stints[i + 1].candidate, stints[i].end.value())
  }
}

spec fn arrive_together(all: Candidates, a: Size, b: Size, t: Rational) -> Bool {
  opaque

  all.arrival(a, t).equals(all.arrival(b, t))
}

// Whether the curve has the arrivals by the stint's candidate, at least from `start` to its end.
spec fn is_timed_from(all: Candidates, stint: Stint, start: Fraction, arrivals: Curve) -> Bool {
  all.is_timed(stint.candidate, arrivals)
    and arrivals.start.value().is_at_most(start.value())
    and stint.end.value().is_at_most(arrivals.last_moment())
}

spec fn are_timed(all: Candidates, stints: [Stint], curves: [Curve]) -> Bool {
  curves.size <= stints.size and every i, arrivals in curves {
    is_timed_from(all, stints[i], stints[i].start, arrivals)
      and (i == 0 or arrivals.start.value().is_at_most(stints[i - 1].start.value()))
  }
}

// Whether `next` follows `stint`, each is good enough, and both are timed from the first one's
// start.
spec fn are_adjacent(
  all: Candidates,
  stint: Stint,
  mine: Curve,
  next: Stint,
  theirs: Curve,
) -> Bool {
  stint.end == next.start
    and all.is_good(stint.candidate, stint.start.value(), stint.end.value())
    and all.is_good(next.candidate, next.start.value(), next.end.value())
    and is_timed_from(all, stint, stint.start, mine)
    and is_timed_from(all, next, stint.start, theirs)
}

spec fn is_longest(all: Candidates, stint: Stint) -> Bool {
  all.lasts(stint.candidate, stint.start.value(), stint.end.value())
    and no_candidate_outlasts(all, stint.start.value(), stint.end.value())
}

// Whether these are the longest stints from the window's start, and the next one is from `start`.
spec fn lead_up_to(all: Candidates, stints: [Stint], start: Fraction) -> Bool {
  opaque

  (if stints.last() is some(last) {
    last.end == start and stints[0].start.value().equals(all.best.start.value())
  } else {
    start.value().equals(all.best.start.value())
  })
    and (every i in 1..stints.size { stints[i - 1].end == stints[i].start })
    and every stint in stints {
      is_longest(all, stint) and stint.end.value().is_below(all.best.last_moment())
    }
}

proof fn stint_is_longest(all: Candidates, stint: Stint, until: Rational) {
  require all.lasts(stint.candidate, stint.start.value(), until), stint.end.value().equals(until)
  require no_candidate_outlasts(all, stint.start.value(), until)
  claim is_longest(all, stint)

  candidates.lasts_as_long(all, stint.candidate, stint.start.value(), until, stint.end.value())
}

proof fn stint_is_added(all: Candidates, before: [Stint], stint: Stint, after: [Stint]) {
  require lead_up_to(all, before, stint.start), is_longest(all, stint), after == before + [stint]
  claim if stint.end.value().is_below(all.best.last_moment()) {
    lead_up_to(all, after, stint.end)
  } else {
    is_cover(all, after)
      and are_longest(all, after)
      and every i in 1..after.size { all.runs_out(after[i - 1].candidate, after[i].start.value()) }
  }

  unfold lead_up_to(all, before, stint.start)
}

proof fn has_overtaken(all: Candidates, stint: Stint, mine: Curve, next: Stint, theirs: Curve) {
  spec t = stint.end.value()

  require are_adjacent(all, stint, mine, next, theirs), all.runs_out(stint.candidate, t)

  claim gap.are_covered(mine, theirs, stint.start.value(), t)
    and theirs.at(t).is_at_most(mine.at(t))

  candidates.is_timed_at(all, stint.candidate, mine, t)
  candidates.is_timed_at(all, next.candidate, theirs, t)
  candidates.is_good_at(all, next.candidate, t, next.end.value(), t)
}

// After the meeting, the next route is ahead of one that's good enough.
proof fn change_is_good(
  all: Candidates,
  stint: Stint,
  mine: Curve,
  next: Stint,
  theirs: Curve,
  meeting: Rational,
  change: Rational,
) {
  spec (start, end) = (stint.start.value(), stint.end.value())

  require are_adjacent(all, stint, mine, next, theirs)
  require meeting.is_between(start, end), change.equals(meeting)
  require mine.at(meeting).equals(theirs.at(meeting)),
    gap.is_ahead_after(theirs, mine, meeting, end)

  claim all.is_good(stint.candidate, start, change)
  claim all.is_good(next.candidate, change, next.end.value())
  claim arrive_together(all, stint.candidate, next.candidate, change)

  prove every t: Rational {
    if t.is_between(change, end) {
      all.arrival(next.candidate, t).is_at_most(all.limit.at(t))
        and if t.is_at_most(meeting) {
          all.arrival(stint.candidate, t).equals(all.arrival(next.candidate, t))
        }
    }
  } by {
    curve.keeps_order_of(mine, meeting, t)
    curve.keeps_order_of(theirs, meeting, t)
    candidates.is_timed_at(all, next.candidate, theirs, t)
    prove theirs.at(t).is_at_most(mine.at(t))
  }

  prove all.is_good(next.candidate, change, end)
  candidates.stays_good(all, next.candidate, change, end, next.end.value())
  candidates.is_good_between(all, stint.candidate, start, end, start, change)
}

proof fn change_is_moved(
  all: Candidates,
  before: [Stint],
  timed: [Curve],
  after: [Stint],
  curves: [Curve],
  at: Int,
) {
  require 0 < at < before.size, after.size == before.size, timed.size == at, curves.size == at + 1

  spec (stint, next, change) = (before[at - 1], before[at], after[at].start)

  require is_cover(all, before), meet(all, before, at - 1), are_timed(all, before, timed)
  require timed.is_prefix_of(curves), is_timed_from(all, next, stint.start, curves[at])
  require after[at - 1] == Stint { ..stint, end: change },
    after[at] == Stint { ..next, start: change }
  require every i in 0..before.size { i == at - 1 or i == at or after[i] == before[i] }
  require all.is_good(stint.candidate, stint.start.value(), change.value())
  require all.is_good(next.candidate, change.value(), next.end.value())
  require arrive_together(all, stint.candidate, next.candidate, change.value())
  require change.value().is_at_most(stint.end.value())

  claim is_cover(all, after) and meet(all, after, at) and are_timed(all, after, curves)
}

proof fn stint_begins(plan: Plan, at: Int, followed: Curve) {
  spec (all, stints) = (plan.candidates, plan.stints)

  require 0 <= at < stints.size
  require followed.start == all.best.start, (at == 0) == (followed.pieces.size == 0)
  require if at > 0 {
    followed.last_moment() == stints[at - 1].end.value() and is_taken(all, stints[at - 1], followed)
  }

  spec joint = followed.last_moment()

  claim joint.equals(stints[at].start.value())
  claim all.is_good(stints[at].candidate, stints[at].start.value(), stints[at].end.value())
  claim is_timed_from(all, stints[at], stints[at].start, plan.curves[at])
  claim if at > 0 { followed.at(joint).equals(plan.curves[at].at(joint)) }

  prove all.is_good(stints[at].candidate, stints[at].start.value(), stints[at].end.value())
  if at > 0 {
    prove all.is_good(stints[at - 1].candidate, stints[at - 1].start.value(), joint)
    prove arrive_together(all, stints[at - 1].candidate, stints[at].candidate, joint)
    prove followed.at(joint).equals(all.arrival(stints[at - 1].candidate, joint))
    candidates.is_timed_at(all, stints[at].candidate, plan.curves[at], joint)
  }
}

proof fn stint_is_taken(
  all: Candidates,
  stints: [Stint],
  at: Int,
  arrivals: Curve,
  before: Curve,
  after: Curve,
) {
  require 0 <= at < stints.size

  spec stint = stints[at]

  require all.is_good(stint.candidate, stint.start.value(), stint.end.value())
  require is_timed_from(all, stint, stint.start, arrivals)
  require every i in 0..at { is_taken(all, stints[i], before) }
  require curve.is_splice(before, after, arrivals)
  require before.last_moment().equals(stint.start.value()), after.start == all.best.start
  require after.pieces.size > 0, after.last_moment() == stint.end.value()

  claim every i in 0..at + 1 { is_taken(all, stints[i], after) }

  prove every t: Rational {
    if t.is_between(stint.start.value(), stint.end.value()) {
      after.covers(t) and after.at(t).equals(all.arrival(stint.candidate, t))
    }
  }

  prove is_taken(all, stint, after)
  prove every i in 0..at { is_taken(all, stints[i], after) }
}

proof fn lasts_part_way(
  all: Candidates,
  stint: Stint,
  mine: Curve,
  next: Stint,
  theirs: Curve,
  t: Rational,
) {
  spec end = next.end.value()

  require are_adjacent(all, stint, mine, next, theirs)
  require t.is_between(stint.start.value(), stint.end.value())

  claim mine.covers(t) and mine.at(t).equals(all.arrival(stint.candidate, t))
  claim theirs.covers(t) and theirs.at(t).equals(all.arrival(next.candidate, t))
  claim if all.is_good(next.candidate, t, end) {
    all.arrival(next.candidate, t).is_at_most(all.limit.at(t))
  } by {
    candidates.is_good_at(all, next.candidate, t, end, t)
  }
}

proof fn stints_are_adjacent(plan: Plan, at: Int) {
  require 0 < at < plan.stints.size
  claim are_adjacent(
    plan.candidates,
    plan.stints[at - 1],
    plan.curves[at - 1],
    plan.stints[at],
    plan.curves[at],
  )
}

proof fn lasts_to_its_end(all: Candidates, stint: Stint, t: Rational, last: Rational) {
  spec end = stint.end.value()

  require all.is_good(stint.candidate, t, last), t.is_at_most(end)
  require end.is_at_most(last) or all.stops_by(stint.candidate, t, last)

  claim all.is_good(stint.candidate, t, end) == end.is_at_most(last)

  if end.is_at_most(last) {
    candidates.is_good_between(all, stint.candidate, t, last, t, end)
  }
}
