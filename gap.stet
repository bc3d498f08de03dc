// Compares two curves over a part of the window that they share.
part proofs/gap

import ./core/curve { Curve }
import ./core/line { Line }
import ./core/lockstep { Lockstep, Overlap }
import ./core/ratio { Ratio }
import ./core/rational { Rational }
import ./fraction { Fraction }

// Leaving at `departure` arrives later than the best route would, by `amount`.
pub data Loss { departure: Fraction, amount: Fraction }

// Whether no departure from `from` to `to` loses more than this, and none before this one as much.
internal spec fn Loss.is_worst(
  self,
  mine: Curve,
  best: Curve,
  from: Rational,
  to: Rational,
) -> Bool {
  opaque

  is_worst(mine, best, from, to, @departure.value(), @amount.value())
}

// Whether this is right as far as the departure `t`, which loses `lost`.
internal spec fn Loss.accounts_for(self, t: Rational, lost: Rational) -> Bool {
  is_outranked(t, lost, @departure.value(), @amount.value())
    and if t.equals(@departure.value()) { lost.equals(@amount.value()) }
}

spec fn is_outranked(t: Rational, lost: Rational, departure: Rational, worst: Rational) -> Bool {
  lost.is_at_most(worst) and if t.is_below(departure) { lost.is_below(worst) }
}

spec fn loss_at(mine: Curve, best: Curve, t: Rational) -> Rational {
  opaque

  mine.at(t).minus(best.at(t))
}

pub spec fn are_covered(mine: Curve, theirs: Curve, from: Rational, to: Rational) -> Bool {
  from.is_at_most(to)
    and mine.covers(from)
    and mine.covers(to)
    and theirs.covers(from)
    and theirs.covers(to)
}

// Some departures over which both curves are straight.
data Span { start: Ratio, end: Ratio, mine: Line, theirs: Line }

// Cuts the departures from `from` to `to` wherever either curve bends.
fn straight_spans(mine: Curve, theirs: Curve, from: Ratio, to: Ratio) -> List<Span> {
  proved require are_covered(mine, theirs, from.value(), to.value())
  claim result.size > 0 and are_cut(result, mine, theirs, from.value(), to.value())

  var spans = List<Span>(), start = copy from
  var walk = Lockstep.starting_at(mine, theirs, from)
  loop {
    invariant walk.mine == mine and walk.theirs == theirs and walk.reached == start.value()

    // The spans so far run up to `start`.
    invariant are_cut(spans, mine, theirs, from.value(), start.value())

    overlap = walk.next() else panic("both curves go on to `to`")
    is_last = to.compare(overlap.end) <= 0
    end = if is_last { to } else { overlap.end }
    spec (first, last) = (start.value(), end.value())
    proof {
      curve.follows_within(mine, overlap.mine.line, first, walk.reached, first, last)
      curve.follows_within(theirs, overlap.theirs.line, first, walk.reached, first, last)
    }

    spec before = spans
    spans.push(Span { start, end, mine: overlap.mine.line, theirs: overlap.theirs.line })
    proof stay_cut(before, spans, mine, theirs, from.value())
    if is_last { return spans }
    start = end
  }
}

// Returns the most that `mine` is behind `best`, from `from` to `to`, at the first departure that
// suffers it. The loss is straight along each span, so only their ends have to be tried.
pub fn worst_loss(mine: Curve, best: Curve, from: Ratio, to: Ratio) -> Loss {
  proved require are_covered(mine, best, from.value(), to.value())
  claim result.is_worst(mine, best, from.value(), to.value())

  (first, soonest) = (mine.arrival(from), best.arrival(from))
  var departure = copy from, worst = first.sub(soonest)
  proof starts_worst(mine, best, from.value(), first.value(), soonest.value())
  spans = straight_spans(mine, best, from, to)
  for at, span in spans {
    invariant is_worst(
      mine,
      best,
      from.value(),
      reached(spans, at, from.value()),
      departure.value(),
      worst.value(),
    )

    spec before = (departure.value(), worst.value())
    loss = span.mine.arrival(span.end).sub(span.theirs.arrival(span.end))
    if loss.compare(worst) > 0 {
      departure = span.end
      worst = loss
    }

    proof stays_worst(mine, best, from.value(), span, before, (departure.value(), worst.value()))
  }

  found = Loss { departure: Fraction.from_ratio(departure), amount: Fraction.from_ratio(worst) }
  proof ends_worst(mine, best, from.value(), to.value(), departure.value(), worst.value(), found)
  found
}

// Returns the last departure from `from` to `to` at which the curves arrive together, or none if
// there's none. At `to`, `theirs` has to be no later than `mine`.
pub fn last_meeting(mine: Curve, theirs: Curve, from: Ratio, to: Ratio) -> Ratio? {
  proved require are_covered(mine, theirs, from.value(), to.value())
  proved require theirs.at(to.value()).is_at_most(mine.at(to.value()))
  claim if result is some(meeting) {
    meeting.value().is_between(from.value(), to.value())
      and mine.at(meeting.value()).equals(theirs.at(meeting.value()))
      and is_ahead_after(theirs, mine, meeting.value(), to.value())
  }

  spans = straight_spans(mine, theirs, from, to)
  for at, span in reverse spans {
    spec joint = reached(spans, at, from.value())

    invariant is_ahead_after(theirs, mine, joint, to.value())
    invariant theirs.at(joint).is_at_most(mine.at(joint))

    prove span.is_straight(mine, theirs)
      and span.end.value() == reached(spans, at + 1, from.value())
    prove span.end.value().is_at_most(to.value()) and from.value().is_at_most(span.start.value())
    proof ends_on_lines(mine, theirs, span)
    if span.mine.compare_at(span.theirs, span.end) == 0 { return span.end }
    if span.mine.compare_at(span.theirs, span.start) <= 0 {
      meeting = span.mine.crossing(span.theirs) else panic("lines that part must cross")
      proof meets_in_span(mine, theirs, span, meeting.value(), to.value())
      return meeting
    }

    proof stays_ahead(mine, theirs, span, to.value())
  }

  none
}

// Returns the departure after which `mine` first falls behind `theirs`, or else `mine`'s last. It
// can't be behind at `from`.
pub fn keeps_up_until(mine: Curve, theirs: Curve, from: Ratio) -> Ratio {
  proved require are_covered(mine, theirs, from.value(), mine.last_moment())
  proved require mine.at(from.value()).is_at_most(theirs.at(from.value()))
  claim result.value().is_between(from.value(), mine.last_moment())
  claim keeps_up(mine, theirs, from.value(), result.value())
  claim mine.last_moment().is_at_most(result.value()) or falls_behind(mine, theirs, result.value())

  var walk = Lockstep.starting_at(mine, theirs, from)
  spec var joint = from.value()
  proof starts_level(mine, theirs, joint)
  while walk.next() is some(Overlap { end, mine: my_piece, theirs: their_piece }) {
    invariant walk.mine == mine and walk.theirs == theirs and walk.reached == joint
    invariant from.value().is_at_most(joint) and keeps_up(mine, theirs, from.value(), joint)

    (my_line, their_line) = (my_piece.line, their_piece.line)
    if my_line != their_line and my_line.compare_at(their_line, end) > 0 {
      parting = my_line.crossing(their_line) else panic("lines that part must cross")
      proof parts_at(
        mine,
        my_line,
        theirs,
        their_line,
        from.value(),
        joint,
        end.value(),
        parting.value(),
      )
      return parting
    }

    proof still_keeps_up(mine, my_line, theirs, their_line, from.value(), joint, end.value())
    spec joint = end.value()
  }

  mine.end()
}

pub spec fn keeps_up(mine: Curve, theirs: Curve, from: Rational, to: Rational) -> Bool {
  opaque

  every t: Rational {
    if t.is_between(from, to) { mine.at(t).is_at_most(theirs.at(t)) }
  }
}

// Whether `mine` has no time to spare at `moment`, and is behind for a while right after it.
pub spec fn falls_behind(mine: Curve, theirs: Curve, moment: Rational) -> Bool {
  opaque

  theirs.at(moment).is_at_most(mine.at(moment)) and any later: Rational {
    moment.is_below(later)
      and later.is_at_most(mine.last_moment())
      and is_ahead_after(theirs, mine, moment, later)
  }
}

// Whether `first` is the earlier from each departure after `after`, up to `until`.
pub spec fn is_ahead_after(first: Curve, second: Curve, after: Rational, until: Rational) -> Bool {
  opaque

  every t: Rational {
    if after.is_below(t) and t.is_at_most(until) { first.at(t).is_below(second.at(t)) }
  }
}
