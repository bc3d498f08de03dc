// The lemmas behind the claims in lag.stet.
part of lag

// Whether the edge lags just where `chained` is later than `goal`, from `from` to `to`.
spec fn Leg.goes_by(self, chained: Line, goal: Line, from: Rational, to: Rational) -> Bool {
  opaque

  every t: Rational {
    if t.is_between(from, to) { @lags(t) == goal.at(t).is_below(chained.at(t)) }
  }
}

proof fn lags_on_line(leg: Leg, at_edge: Int, t: Rational, entered: Rational) {
  require leg.edge.applies(at_edge, entered), entered.equals(leg.entry.at(t))
  claim leg.lags(t) == leg.exit.at(t).is_below(leg.edge.lines[at_edge].at(entered))

  travel.follows_line(leg.edge, at_edge, entered)
  travel.equal_moments_arrive_together(leg.edge, entered, leg.entry.at(t))
}

proof fn starts_level(leg: Leg, start: Rational) {
  require leg.entry.covers(start), leg.exit.covers(start), not leg.lags(start)
  claim leg.keeps_up(start, start)

  curve.keeps_order(leg.entry)
  curve.keeps_order(leg.exit)
  prove every t: Rational {
    if t.is_between(start, start) { not leg.lags(t) }
  } by {
    prove leg.entry.covers(t) and leg.exit.covers(t)
    travel.later_never_arrives_earlier(leg.edge, leg.entry.at(t), leg.entry.at(start))
  }
}

proof fn span_is_straight(
  leg: Leg,
  first: Line,
  at_edge: Int,
  goal: Line,
  chained: Line,
  from: Rational,
  to: Rational,
) {
  require leg.entry.follows(first, from, to), leg.exit.follows(goal, from, to)
  require leg.edge.applies(at_edge, first.at(from)), leg.edge.applies(at_edge, first.at(to))
  require every t: Rational {
    chained.at(t).equals(leg.edge.lines[at_edge].at(first.at(t)))
  }

  claim leg.goes_by(chained, goal, from, to)

  prove every t: Rational {
    if t.is_between(from, to) { leg.lags(t) == goal.at(t).is_below(chained.at(t)) }
  } by {
    lags_on_line(leg, at_edge, t, first.at(t))
  }
}

proof fn still_keeps_up(
  leg: Leg,
  chained: Line,
  goal: Line,
  start: Rational,
  from: Rational,
  to: Rational,
) {
  require leg.goes_by(chained, goal, from, to), from.is_between(start, to)
  require leg.keeps_up(start, from), chained.at(to).is_at_most(goal.at(to))
  claim leg.keeps_up(start, to)

  line.stays_below(chained, goal, from, to)
}

proof fn parts_at(
  leg: Leg,
  chained: Line,
  goal: Line,
  start: Rational,
  from: Rational,
  to: Rational,
  parting: Rational,
) {
  require leg.goes_by(chained, goal, from, to),
    from.is_between(start, to),
    leg.keeps_up(start, from)
  require goal.at(to).is_below(chained.at(to)), chained.at(parting).equals(goal.at(parting))
  claim parting.is_between(from, to) and leg.lags_from(parting) and leg.keeps_up(start, parting)

  prove chained.at(from).is_at_most(goal.at(from))

  line.stays_below(chained, goal, from, parting)
  prove parting.is_below(to)
  line.diverges(goal, chained, parting, to)
  prove from.is_at_most(parting)
  prove every t: Rational {
    if parting.is_below(t) and t.is_at_most(to) { leg.lags(t) }
  }
}

proof fn parts_level(
  leg: Leg,
  first: Line,
  at_edge: Int,
  goal: Line,
  chained: Line,
  from: Rational,
  to: Rational,
  parting: Rational,
) {
  require leg.entry.follows(first, from, to), leg.exit.follows(goal, from, to)
  require leg.edge.applies(at_edge, first.at(from)), leg.edge.applies(at_edge, first.at(to))
  require every t: Rational {
    chained.at(t).equals(leg.edge.lines[at_edge].at(first.at(t)))
  }

  require parting.is_between(from, to), chained.at(parting).equals(goal.at(parting))

  claim leg.exit.at(parting).is_at_most(leg.edge.at(leg.entry.at(parting)))

  travel.follows_line(leg.edge, at_edge, first.at(parting))
  travel.equal_moments_arrive_together(leg.edge, first.at(parting), leg.entry.at(parting))
}
