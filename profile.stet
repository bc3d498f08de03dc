// The answer for a window of departures, and the questions that can be asked of it.
part proofs/profile

import ./core/bisection { Bisection }
import ./core/curve { Curve }
import ./core/line { Line }
import ./core/ratio { Ratio }
import ./core/rational { Rational }
import ./fraction { Fraction }
import ./travel { Point }
import ./trip { Route, Trip }

// Each departure from `start` to `end` goes by `route`. The moment where two stretches meet belongs
// to the later one. In a profile, both routes arrive together then. On the clock, the later
// stretch's may arrive later.
pub data Stretch<Node: Key + Owned + Copy> { start: Fraction, end: Fraction, route: Route<Node> }

internal spec fn Stretch.covers(self, moment: Rational) -> Bool {
  moment.is_between(@start.value(), @end.value())
}

// The trips that follow each stretch's route, whether or not that's a best one.
pub type Profile<Node: Key + Owned + Copy> {
  pub readonly stretches: List<Stretch<Node>>,
  internal readonly curve: Curve,
}
  claim @curve.pieces.size > 0 and tiles(@stretches, @curve.start.value(), @curve.last_moment())

// Whether the stretches run from `start` to `end`, with no gaps or overlaps.
internal spec fn tiles<Node: Key + Owned + Copy>(
  stretches: [Stretch<Node>],
  start: Rational,
  end: Rational,
) -> Bool {
  stretches.size > 0
    and stretches[0].start.value().equals(start)
    and stretches[stretches.size - 1].end.value().equals(end)
    and (every stretch in stretches { stretch.start.value().is_at_most(stretch.end.value()) })
    and every i in 1..stretches.size { stretches[i - 1].end == stretches[i].start }
}

// Whether the trip has the profile's arrival, and the route of a stretch that it leaves in.
internal spec fn Profile.gives(self, given: Trip<Node>) -> Bool {
  leaves = given.departure.value()
  given.arrival.value().equals(@curve.at(leaves))
    and any stretch in @stretches { stretch.covers(leaves) and stretch.route == given.route }
}

internal fn Profile.of(take curve: Curve, take stretches: List<Stretch<Node>>) -> Profile<Node> {
  proved require curve.pieces.size > 0
  proved require tiles(stretches, curve.start.value(), curve.last_moment())
  claim result.curve == old curve and result.stretches == old stretches

  Profile { stretches, curve }
}

// Returns the trip that leaves at `departure`, or none if that's outside the window.
pub fn Profile.at(self, departure: Fraction) -> Trip<Node>? {
  claim (result is not none) == @curve.covers(departure.value())
  claim if result is some(best) {
    best.departure.value().equals(departure.value())
      and best.arrival.value().equals(@curve.at(departure.value()))
      and @gives(best)
  }

  if not @curve.has(departure.ratio) { return none }
  @trip(departure.ratio)
}

// Returns the trip that takes the least time. If several do, it's the first to leave.
pub fn Profile.quickest(self) -> Trip<Node> {
  spec duration = result.arrival.value().minus(result.departure.value())

  claim @curve.covers(result.departure.value()) and @gives(result)
  claim @curve.takes_at_least(duration, @curve.last_moment())

  departure = @curve.quickest()
  best = @trip(departure)
  proof rational.differences_are_equal(
    best.arrival.value(),
    best.departure.value(),
    @curve.at(departure.value()),
    departure.value(),
  )
  best
}

// Returns the last trip in the window that arrives at or before `deadline`, or none if none does.
pub fn Profile.latest_start(self, deadline: Fraction) -> Trip<Node>? {
  claim if result is some(last) {
    @curve.is_latest_start(last.departure.value(), deadline.value())
      and last.arrival.value().is_at_most(deadline.value())
      and @gives(last)
  } else {
    every t: Rational {
      if @curve.covers(t) { deadline.value().is_below(@curve.at(t)) }
    }
  }

  @trip(try @curve.latest_start(deadline.ratio))
}

// Returns the whole function, as the window's ends and each moment between them at which it bends.
// The duration is straight from each point to the next, so they can be drawn or made into an edge.
pub fn Profile.points(self) -> List<Point> {
  pieces = @curve.pieces
  var points: List<Point> = [point_on(pieces[0].line, @curve.start)]
  if @curve.start.compare(@curve.end()) == 0 { return points }

  for at, piece in pieces {
    if pieces.get(at + 1) is some(next) and next.line.is_parallel(piece.line) { continue }
    points.push(point_on(piece.line, piece.end))
  }

  points
}

fn point_on(line: Line, departure: Ratio) -> Point {
  Point {
    departure: Fraction.from_ratio(departure),
    duration: Fraction.from_ratio(line.duration(departure)),
  }
}

fn Profile.trip(self, departure: Ratio) -> Trip<Node> {
  proved require @curve.covers(departure.value())
  claim result.departure.value().equals(departure.value())
  claim result.arrival.value().equals(@curve.at(departure.value()))
  claim @gives(result)

  passed = @stretch_at(departure)
  proof curve.keeps_order(@curve)
  Trip {
    departure: Fraction.from_ratio(departure),
    arrival: Fraction.from_ratio(@curve.arrival(departure)),
    route: @stretches[passed].route,
  }
}

// Returns the position of the last stretch that has started by `departure`.
fn Profile.stretch_at(self, departure: Ratio) -> Size {
  proved require @curve.covers(departure.value())
  claim result < @stretches.size and @stretches[result].covers(departure.value())

  var range = Bisection { low: 1, high: @stretches.size }
  while range.middle() is some(at) {
    invariant 1 <= range.low <= range.high <= @stretches.size

    // The stretch before `low` has started, and the one before `high` hasn't ended.
    invariant @stretches[range.low - 1].start.value().is_at_most(departure.value())
    invariant departure.value().is_at_most(@stretches[range.high - 1].end.value())

    range.narrow(at, is_early: @stretches[at].start.ratio.compare(departure) <= 0)
  }

  range.low - 1
}
