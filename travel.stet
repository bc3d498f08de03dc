// How long one edge takes, as a function of the moment that it's entered.
part proofs/travel

import ./core/bisection { Bisection }
import ./core/line { Corner, Line }
import ./core/ratio { Ratio, is_negative }
import ./core/rational { Rational, are_in_line }
import ./fraction { Fraction }

// Leaving at `departure` takes `duration`.
pub data Point { departure: Fraction, duration: Fraction }

// `Point(480, 50)` is short for a point of whole numbers.
pub fn Point.new(departure: Int, duration: Int) -> Point {
  claim result.departure.value().is_quotient(departure, 1)
  claim result.duration.value().is_quotient(duration, 1)

  Point { departure: Fraction(departure), duration: Fraction(duration) }
}

// Why some points were refused. A case holds the position of the first point that's at fault.
pub type Refusal = no_points | negative_duration(Size) | out_of_order(Size) | arrives_earlier(Size)

Refusal is Shown {
  fn text(self) -> Text {
    match self {
      :no_points => "a travel time needs at least one point"
      :negative_duration(at) => "point {at} has a negative duration"
      :out_of_order(at) => "point {at} doesn't leave after the point before it"
      :arrives_earlier(at) =>
        "point {at} leaves later than the point before it, but arrives earlier"
    }
  }
}

// `lines[i]` applies up to `moments[i]`, and the last line applies after the last moment.
pub type TravelTime { internal readonly moments: List<Ratio>, internal readonly lines: List<Line> }
  where lines.size == moments.size + 1
  claim every i in 1..@moments.size { @moments[i - 1].value().is_below(@moments[i].value()) }

  // There are no jumps.
  claim every i, moment in @moments {
    @lines[i].at(moment.value()).equals(@lines[i + 1].at(moment.value()))
  }

  // No trip arrives before it leaves.
  claim every i, line in @lines {
    every t: Rational {
      if is_in_span(@moments, i, t) { t.is_at_most(line.at(t)) }
    }
  }

// The duration varies along a straight segment between each point and the next. Before the first
// point and after the last, it stays as it is there.
pub fn TravelTime.new(points: [Point]) -> TravelTime fails Refusal {
  claim succeeds == is_allowed(points)
  claim if succeeds {
    every point in points { result.at(point.leaves()).equals(point.arrives()) }
  }

  claim if succeeds { result.is_drawn_through(points) }

  check(points)

  var lines: List<Line> = [Line.delay(points[0].duration.ratio)]
  for at in 1..points.size {
    invariant lines.size == at and is_delay(lines[0], points[0])
    invariant every i in 0..at { lines[i].at(points[i].leaves()).equals(points[i].arrives()) }
    invariant every i in 1..at {
      lines[i].at(points[i - 1].leaves()).equals(points[i - 1].arrives())
    }

    lines.push(line_between(points[at - 1], points[at]))
  }

  lines.push(Line.delay(points[points.size - 1].duration.ratio))
  moments = points.map(point => point.departure.ratio)
  prove every i in 0..points.size { moments[i].value() == points[i].leaves() }
  prove every i in 1..points.size { moments[i - 1].value().is_below(moments[i].value()) }
  prove every i in 0..points.size {
    lines[i + 1].at(moments[i].value()).equals(points[i].arrives())
  }

  prove every i, moment in moments {
    lines[i].at(moment.value()).equals(lines[i + 1].at(moment.value()))
  }

  prove every i, line in lines {
    every t: Rational {
      if is_in_span(moments, i, t) { t.is_at_most(line.at(t)) }
    }
  } by {
    if 0 < i < points.size {
      segment_takes_time(line, points[i - 1], points[i], t)
    } else {
      rational.sum_is_no_less(t, points[max(i - 1, 0)].duration.value())
    }
  }

  edge = TravelTime { moments, lines }
  prove every i, point in points { edge.at(point.leaves()).equals(point.arrives()) } by {
    follows_line(edge, i, point.leaves())
  }

  prove every i in 1..points.size { edge.is_straight(points[i - 1], points[i]) } by {
    segment_is_straight(edge, i, points[i - 1], points[i])
  }

  proof holds_outside(edge, points[0], points[points.size - 1])
  edge
}

// Whether this is the travel time that the points describe, at the moments that they don't list.
spec fn TravelTime.is_drawn_through(self, points: [Point]) -> Bool {
  points.size > 0
    and @is_steady_outside(points[0], points[points.size - 1])
    and every i in 1..points.size { @is_straight(points[i - 1], points[i]) }
}

internal spec fn TravelTime.is_steady_outside(self, first: Point, last: Point) -> Bool {
  opaque

  every t: Rational {
    (if t.is_at_most(first.leaves()) { @at(t).equals(t.plus(first.duration.value())) })
      and if last.leaves().is_at_most(t) { @at(t).equals(t.plus(last.duration.value())) }
  }
}

// The duration is straight exactly when the arrival is, since they differ by the departure.
spec fn TravelTime.is_straight(self, a: Point, b: Point) -> Bool {
  opaque

  every t: Rational {
    if t.is_between(a.leaves(), b.leaves()) {
      are_in_line(a.leaves(), a.arrives(), b.leaves(), b.arrives(), t, @at(t))
    }
  }
}

spec fn is_allowed(points: [Point]) -> Bool {
  points.size > 0
    and (every point in points { point.duration.value().top >= 0 })
    and every i in 1..points.size { points[i].may_follow(points[i - 1]) }
}

spec fn Point.leaves(self) -> Rational { @departure.value() }

spec fn Point.arrives(self) -> Rational { @departure.value().plus(@duration.value()) }

spec fn Point.may_follow(self, before: Point) -> Bool {
  before.leaves().is_below(@leaves()) and before.arrives().is_at_most(@arrives())
}

// A travel time that's the same all day.
pub fn TravelTime.constant(duration: Fraction) -> TravelTime fails Refusal {
  claim succeeds == (duration.value().top >= 0)
  claim if succeeds {
    every t: Rational { result.at(t).equals(t.plus(duration.value())) }
  }

  TravelTime([Point { departure: Fraction(0), duration }])
}

internal spec fn TravelTime.takes_no_time(self) -> Bool {
  opaque

  every t: Rational { @at(t).equals(t) }
}

internal fn TravelTime.is_instant(self) -> Bool {
  claim if result { @takes_no_time() }

  for straight in @lines {
    if not straight.is_instant() { return false }
  }

  true
}

// Returns when a trip that enters the edge at `departure` comes out of it.
pub fn TravelTime.arrival(self, departure: Fraction) -> Fraction {
  claim result.value().equals(@at(departure.value()))

  Fraction.from_ratio(@ratio_arrival(departure.ratio))
}

internal fn TravelTime.ratio_arrival(self, departure: Ratio) -> Ratio {
  claim result.value().equals(@at(departure.value()))

  index = @line_after(departure)
  proof follows_line(self, index, departure.value())
  line = @lines[index]
  line.arrival(departure).reduced_by(line.determinant())
}

// Returns the position of the line that applies from `moment` on.
internal fn TravelTime.line_after(self, moment: Ratio) -> Size {
  claim @applies(result, moment.value())

  @moments.partition_point(listed => listed.compare(moment) <= 0)
}

// Returns the last moment at which a trip can enter the edge, and come out of it by `deadline`.
internal fn TravelTime.latest_entry(self, deadline: Ratio) -> Ratio {
  claim every t: Rational {
    @at(t).is_at_most(deadline.value()) == t.is_at_most(result.value())
  }

  index = @count_arriving_by(deadline)
  line = @lines[index]
  entry = line.departure(deadline)
  proof enters_last(self, index, entry.value(), deadline.value())
  entry.reduced_by(line.determinant())
}

// Returns how many of the listed moments arrive by `deadline`.
fn TravelTime.count_arriving_by(self, deadline: Ratio) -> Size {
  claim result <= @moments.size
  claim result == 0 or @arrives_by(result - 1, deadline.value())
  claim result == @moments.size or not @arrives_by(result, deadline.value())

  var range = Bisection { low: 0, high: @moments.size }
  while range.middle() is some(at) {
    invariant range.low <= range.high <= @moments.size

    // The moment before `low` is in time, and the one at `high` is late.
    invariant range.low == 0 or @arrives_by(range.low - 1, deadline.value())
    invariant range.high == @moments.size or not @arrives_by(range.high, deadline.value())
    decreases range.high - range.low

    range.narrow(at, is_early: @lines[at].arrival(@moments[at]).compare(deadline) <= 0)
  }

  range.low
}

spec fn TravelTime.arrives_by(self, index: Int, deadline: Rational) -> Bool {
  @moments.get(index) is some(moment) and @lines[index].at(moment.value()).is_at_most(deadline)
}

fn check(points: [Point]) fails Refusal {
  claim succeeds == is_allowed(points)

  if points.is_empty() { fail :no_points }
  for at, point in points {
    if is_negative(point.duration.numerator()) { fail :negative_duration(at) }
    if at == 0 { continue }

    before = points[at - 1]
    if point.departure.compare(before.departure) <= 0 { fail :out_of_order(at) }
    if point.arrival().compare(before.arrival()) < 0 { fail :arrives_earlier(at) }
  }
}

fn Point.arrival(self) -> Ratio {
  claim result.value() == @arrives()

  @departure.ratio.add(@duration.ratio)
}

fn line_between(first: Point, second: Point) -> Line {
  proved require second.may_follow(first)
  claim result.at(first.leaves()).equals(first.arrives())
  claim result.at(second.leaves()).equals(second.arrives())

  Line.through(
    Corner(first.departure.ratio, first.arrival()),
    Corner(second.departure.ratio, second.arrival()),
  )
}

// The arrival from `moment`.
internal spec fn TravelTime.at(self, moment: Rational) -> Rational {
  opaque

  @lines[@first_line_at(moment)].at(moment)
}

spec fn TravelTime.first_line_at(self, moment: Rational) -> Int {
  claim @applies(result, moment)

  @moments.find_where(listed => moment.is_at_most(listed.value())) else @moments.size
}

// Whether `lines[index]` applies at `moment`. At a listed moment, two do.
internal spec fn TravelTime.applies(self, index: Int, moment: Rational) -> Bool {
  is_in_span(@moments, index, moment)
}

spec fn is_in_span(moments: [Ratio], index: Int, moment: Rational) -> Bool {
  0 <= index <= moments.size
    and (index == 0 or moments[index - 1].value().is_at_most(moment))
    and (index == moments.size or moment.is_at_most(moments[index].value()))
}

// The harm that the refusal is there to stop, for any two moments and not just the listed ones.
internal proof fn later_never_arrives_earlier(edge: TravelTime, early: Rational, late: Rational) {
  claim if early.is_at_most(late) { edge.at(early).is_at_most(edge.at(late)) }

  if early.is_at_most(late) {
    keeps_order(edge, edge.first_line_at(early), early, edge.first_line_at(late), late)
  }
}

internal proof fn never_arrives_before_leaving(edge: TravelTime, moment: Rational) {
  claim moment.is_at_most(edge.at(moment))
}
