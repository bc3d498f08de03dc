// Finds when an edge stops being a soonest way to the node that it leads to.
part proofs/lag

import ../core/curve { Curve }
import ../core/line { Line }
import ../core/lockstep { Lockstep, Overlap }
import ../core/ratio { Ratio }
import ../core/rational { Rational }
import ../travel { TravelTime }

// An edge, with the earliest arrivals at the two nodes that it joins.
pub spec data Leg { entry: Curve, edge: TravelTime, exit: Curve }

// Whether a trip that leaves at `t` and takes the edge comes out of it later than another could.
pub spec fn Leg.lags(self, t: Rational) -> Bool {
  opaque

  @exit.at(t).is_below(@edge.at(@entry.at(t)))
}

pub spec fn Leg.keeps_up(self, from: Rational, to: Rational) -> Bool {
  opaque

  every t: Rational {
    if t.is_between(from, to) { not @lags(t) }
  }
}

// Whether the edge lags at `moment`, or else for a while right after it.
pub spec fn Leg.lags_from(self, moment: Rational) -> Bool {
  opaque

  @lags(moment) or any later: Rational { moment.is_below(later) and @lags_between(moment, later) }
}

pub spec fn Leg.lags_between(self, after: Rational, until: Rational) -> Bool {
  opaque

  every t: Rational {
    if after.is_below(t) and t.is_at_most(until) { @lags(t) }
  }
}

// Returns the departure at which the edge starts to lag, from `from` on, or none if it never does.
// It doesn't chain the whole curve, so it takes time only for the pieces up to that departure.
pub fn first_lag(entry: Curve, edge: TravelTime, exit: Curve, from: Ratio) -> Ratio? {
  spec leg = Leg { entry, edge, exit }

  proved require entry.covers(from.value()) and exit.covers(from.value())
  proved require entry.last_moment().is_at_most(exit.last_moment())
  claim if result is some(first) {
    first.value().is_between(from.value(), entry.last_moment()) and leg.lags_from(first.value())
  }

  claim every t: Rational {
    if t.is_between(from.value(), entry.last_moment()) and leg.lags(t) {
      result is some(first) and first.value().is_at_most(t)
    }
  }

  // An edge that keeps up at first does so until that departure, and only just does then.
  claim if not leg.lags(from.value()) and result is some(first) {
    leg.keeps_up(from.value(), first.value())
      and exit.at(first.value()).is_at_most(edge.at(entry.at(first.value())))
  }

  entered = entry.arrival(from)
  var at_edge = edge.line_after(entered)
  proof lags_on_line(leg, at_edge, from.value(), entered.value())
  if edge.lines[at_edge].arrival(entered).compare(exit.arrival(from)) > 0 { return from }

  var walk = Lockstep.starting_at(entry, exit, from)
  spec var joint = from.value()
  proof starts_level(leg, joint)
  while walk.next() is some(Overlap { end: last, mine: approach, theirs: goal }) {
    invariant walk.mine == entry and walk.theirs == exit and walk.reached == joint
    invariant edge.applies(at_edge, entry.at(joint))
    invariant from.value().is_at_most(joint) and leg.keeps_up(from.value(), joint)

    spec began = joint
    proof curve.ends_on_line(entry, approach.line, began, last.value())

    // Both ways are straight up to `last`, except where the edge bends.
    loop {
      invariant joint.is_between(began, last.value()) and leg.keeps_up(from.value(), joint)

      // The line at `at_edge` is the one on which the trip enters the edge.
      invariant edge.applies(at_edge, approach.line.at(joint))

      bend = bend_before(last, approach.line, edge, at_edge, proof_only(joint))
      end = if bend is some(cut) { cut } else { last }
      chained = approach.line.then(edge.lines[at_edge])
      proof {
        curve.follows_within(entry, approach.line, began, last.value(), joint, end.value())
        curve.follows_within(exit, goal.line, began, last.value(), joint, end.value())
        span_is_straight(leg, approach.line, at_edge, goal.line, chained, joint, end.value())
      }

      if chained != goal.line and chained.compare_at(goal.line, end) > 0 {
        parting = chained.crossing(goal.line) else panic("lines that part must cross")
        proof {
          parts_at(leg, chained, goal.line, from.value(), joint, end.value(), parting.value())
          prove parting.value().is_between(from.value(), entry.last_moment())
          unfold leg.keeps_up(from.value(), parting.value())
          parts_level(
            leg,
            approach.line,
            at_edge,
            goal.line,
            chained,
            joint,
            end.value(),
            parting.value(),
          )
        }

        return parting
      }

      proof still_keeps_up(leg, chained, goal.line, from.value(), joint, end.value())
      spec joint = end.value()
      if bend is none { break }
      at_edge += 1
    }
  }

  none
}

// Returns the departure along `approach` that reaches the end of one of the edge's lines, or none
// unless that's before `end`.
fn bend_before(
  end: Ratio,
  approach: Line,
  edge: TravelTime,
  at_edge: Size,
  start: ProofOnly<Rational>,
) -> Ratio? {
  proved require start.is_at_most(end.value()) and edge.applies(at_edge, approach.at(start))
  claim if result is some(cut) {
    cut.value().is_between(start, end.value())
      and edge.applies(at_edge, approach.at(cut.value()))
      and edge.applies(at_edge + 1, approach.at(cut.value()))
  } else {
    edge.applies(at_edge, approach.at(end.value()))
  }

  moment = try edge.moments.get(at_edge)
  if approach.arrival(end).compare(moment) <= 0 { return none }

  cut = approach.departure(moment)
  proof line.rises(approach, cut.value(), start)
  cut
}
