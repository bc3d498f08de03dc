// The invariants and lemmas behind the claims in gap.stet.
part of gap

spec fn Span.is_straight(self, mine: Curve, theirs: Curve) -> Bool {
  @start.value().is_at_most(@end.value())
    and mine.follows(@mine, @start.value(), @end.value())
    and theirs.follows(@theirs, @start.value(), @end.value())
}

// Where the first `count` spans end.
spec fn reached(spans: [Span], count: Int, from: Rational) -> Rational {
  if spans.get(count - 1) is some(last) { last.end.value() } else { from }
}

// Whether the spans run from `from` to `to`, and both curves are straight along each.
spec fn are_cut(spans: [Span], mine: Curve, theirs: Curve, from: Rational, to: Rational) -> Bool {
  reached(spans, spans.size, from) == to and every i, span in spans {
    span.start.value() == reached(spans, i, from)
      and span.is_straight(mine, theirs)
      and from.is_at_most(span.start.value())
      and span.end.value().is_at_most(to)
  }
}

proof fn stay_cut(before: [Span], after: [Span], mine: Curve, theirs: Curve, from: Rational) {
  require after.size == before.size + 1, before.is_prefix_of(after)

  spec span = after[before.size]

  require are_cut(before, mine, theirs, from, span.start.value()), span.is_straight(mine, theirs)
  require from.is_at_most(span.start.value())

  claim are_cut(after, mine, theirs, from, span.end.value())
}

// Whether `worst` is the worst loss from `from` to `to`, and is first suffered at `departure`.
spec fn is_worst(
  mine: Curve,
  best: Curve,
  from: Rational,
  to: Rational,
  departure: Rational,
  worst: Rational,
) -> Bool {
  opaque

  departure.is_between(from, to)
    and worst.equals(loss_at(mine, best, departure))
    and every t: Rational {
      if t.is_between(from, to) { is_outranked(t, loss_at(mine, best, t), departure, worst) }
    }
}

proof fn loses_by(mine: Curve, best: Curve, t: Rational, arrival: Rational, soonest: Rational) {
  require arrival.equals(mine.at(t)), soonest.equals(best.at(t))
  claim loss_at(mine, best, t).equals(arrival.minus(soonest))
}

proof fn equal_moments_lose_alike(mine: Curve, best: Curve, a: Rational, b: Rational) {
  require mine.covers(a), best.covers(a), a.equals(b)
  claim loss_at(mine, best, a).equals(loss_at(mine, best, b))

  curve.keeps_order_of(mine, a, b)
  curve.keeps_order_of(best, a, b)
  loses_by(mine, best, a, mine.at(b), best.at(b))
}

proof fn starts_worst(
  mine: Curve,
  best: Curve,
  from: Rational,
  arrival: Rational,
  soonest: Rational,
) {
  require mine.covers(from), best.covers(from)
  require arrival.equals(mine.at(from)), soonest.equals(best.at(from))
  claim is_worst(mine, best, from, from, from, arrival.minus(soonest))

  loses_by(mine, best, from, arrival, soonest)
  prove every t: Rational {
    if t.is_between(from, from) { loss_at(mine, best, t).is_at_most(arrival.minus(soonest)) }
  } by {
    equal_moments_lose_alike(mine, best, from, t)
  }
}

spec fn Span.loss_at(self, t: Rational) -> Rational { @mine.at(t).minus(@theirs.at(t)) }

proof fn loses_along(mine: Curve, best: Curve, span: Span, t: Rational) {
  require span.is_straight(mine, best), t.is_between(span.start.value(), span.end.value())
  claim loss_at(mine, best, t).equals(span.loss_at(t))

  loses_by(mine, best, t, span.mine.at(t), span.theirs.at(t))
}

// Each pair is a departure and its loss.
proof fn stays_worst(
  mine: Curve,
  best: Curve,
  from: Rational,
  span: Span,
  before: (Rational, Rational),
  after: (Rational, Rational),
) {
  spec start = span.start.value()
  spec end = span.end.value()

  require span.is_straight(mine, best), is_worst(mine, best, from, start, before.0, before.1)
  require after
    == if before.1.is_below(span.loss_at(end)) { (end, span.loss_at(end)) } else { before }

  claim is_worst(mine, best, from, end, after.0, after.1)

  unfold is_worst(mine, best, from, start, before.0, before.1)
  loses_along(mine, best, span, start)
  loses_along(mine, best, span, end)
  prove span.loss_at(start).is_at_most(before.1)
  prove every t: Rational {
    if t.is_between(start, end) { is_outranked(t, loss_at(mine, best, t), after.0, after.1) }
  } by {
    loses_along(mine, best, span, t)
    line.loses_between(span.mine, span.theirs, after.1, start, end, t)
  }
}

proof fn ends_worst(
  mine: Curve,
  best: Curve,
  from: Rational,
  to: Rational,
  departure: Rational,
  worst: Rational,
  found: Loss,
) {
  require are_covered(mine, best, from, to), is_worst(mine, best, from, to, departure, worst)
  require found.departure.value().equals(departure), found.amount.value().equals(worst)
  claim found.is_worst(mine, best, from, to)

  equal_moments_lose_alike(mine, best, departure, found.departure.value())
}

pub proof fn worst_is_in_range(loss: Loss, mine: Curve, best: Curve, from: Rational, to: Rational) {
  require loss.is_worst(mine, best, from, to)
  claim loss.departure.value().is_between(from, to)
}

pub proof fn worst_accounts_for(
  loss: Loss,
  mine: Curve,
  best: Curve,
  from: Rational,
  to: Rational,
  t: Rational,
  arrival: Rational,
  soonest: Rational,
) {
  require are_covered(mine, best, from, to),
    loss.is_worst(mine, best, from, to),
    t.is_between(from, to)
  require arrival.equals(mine.at(t)), soonest.equals(best.at(t))
  claim loss.accounts_for(t, arrival.minus(soonest))

  unfold is_worst(mine, best, from, to, loss.departure.value(), loss.amount.value())
  loses_by(mine, best, t, arrival, soonest)
  if t.equals(loss.departure.value()) {
    equal_moments_lose_alike(mine, best, t, loss.departure.value())
  }
}

proof fn ends_on_lines(mine: Curve, theirs: Curve, span: Span) {
  spec end = span.end.value()

  require span.is_straight(mine, theirs)

  claim mine.at(end).equals(span.mine.at(end)) and theirs.at(end).equals(span.theirs.at(end))
}

proof fn meets_in_span(mine: Curve, theirs: Curve, span: Span, meeting: Rational, to: Rational) {
  spec start = span.start.value()
  spec end = span.end.value()

  require span.is_straight(mine, theirs), is_ahead_after(theirs, mine, end, to)
  require span.mine.at(start).is_at_most(span.theirs.at(start))
  require span.theirs.at(end).is_below(span.mine.at(end))
  require span.mine.at(meeting).equals(span.theirs.at(meeting))

  claim meeting.is_between(start, end) and mine.at(meeting).equals(theirs.at(meeting))
  claim is_ahead_after(theirs, mine, meeting, to)

  line.stays_below(span.mine, span.theirs, start, meeting)
  line.diverges(span.theirs, span.mine, meeting, end)
  prove start.is_at_most(meeting)
  prove every t: Rational {
    if meeting.is_below(t) and t.is_at_most(end) { theirs.at(t).is_below(mine.at(t)) }
  }
}

proof fn stays_ahead(mine: Curve, theirs: Curve, span: Span, to: Rational) {
  spec start = span.start.value()
  spec end = span.end.value()

  require span.is_straight(mine, theirs), is_ahead_after(theirs, mine, end, to)
  require span.theirs.at(start).is_below(span.mine.at(start))
  require span.theirs.at(end).is_below(span.mine.at(end))

  claim is_ahead_after(theirs, mine, start, to) and theirs.at(start).is_below(mine.at(start))

  prove every t: Rational {
    if t.is_between(start, end) { theirs.at(t).is_below(mine.at(t)) }
  } by {
    line.stays_apart(span.theirs, span.mine, start, end, t)
  }
}

proof fn starts_level(mine: Curve, theirs: Curve, start: Rational) {
  require mine.covers(start), theirs.covers(start), mine.at(start).is_at_most(theirs.at(start))
  claim keeps_up(mine, theirs, start, start)

  prove every t: Rational {
    if t.is_between(start, start) { mine.at(t).is_at_most(theirs.at(t)) }
  } by {
    curve.keeps_order_of(mine, t, start)
    curve.keeps_order_of(theirs, start, t)
  }
}

proof fn still_keeps_up(
  mine: Curve,
  my_line: Line,
  theirs: Curve,
  their_line: Line,
  start: Rational,
  from: Rational,
  to: Rational,
) {
  require mine.follows(my_line, from, to), theirs.follows(their_line, from, to)
  require from.is_between(start, to), keeps_up(mine, theirs, start, from)
  require my_line.at(to).is_at_most(their_line.at(to))
  claim keeps_up(mine, theirs, start, to)

  curve.ends_on_line(mine, my_line, from, to)
  curve.ends_on_line(theirs, their_line, from, to)
  prove mine.at(from).is_at_most(theirs.at(from))
  line.stays_below(my_line, their_line, from, to)
  prove every t: Rational {
    if t.is_between(from, to) { mine.at(t).is_at_most(theirs.at(t)) }
  }
}

proof fn parts_at(
  mine: Curve,
  my_line: Line,
  theirs: Curve,
  their_line: Line,
  start: Rational,
  from: Rational,
  to: Rational,
  parting: Rational,
) {
  require mine.follows(my_line, from, to), theirs.follows(their_line, from, to)
  require from.is_between(start, to), to.is_at_most(mine.last_moment())
  require keeps_up(mine, theirs, start, from), their_line.at(to).is_below(my_line.at(to))
  require my_line.at(parting).equals(their_line.at(parting))
  claim parting.is_between(from, to)
  claim keeps_up(mine, theirs, start, parting) and falls_behind(mine, theirs, parting)

  curve.ends_on_line(mine, my_line, from, to)
  curve.ends_on_line(theirs, their_line, from, to)
  prove mine.at(from).is_at_most(theirs.at(from))
  line.stays_below(my_line, their_line, from, parting)
  line.diverges(their_line, my_line, parting, to)
  curve.follows_within(mine, my_line, from, to, from, parting)
  curve.follows_within(theirs, their_line, from, to, from, parting)
  still_keeps_up(mine, my_line, theirs, their_line, start, from, parting)
  curve.ends_on_line(mine, my_line, from, parting)
  curve.ends_on_line(theirs, their_line, from, parting)
  prove every t: Rational {
    if parting.is_below(t) and t.is_at_most(to) { theirs.at(t).is_below(mine.at(t)) }
  }

  prove is_ahead_after(theirs, mine, parting, to)
}
