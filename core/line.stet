// A straight line from departure to arrival, which never slopes down.
import big { Integer }
import ./ratio { Ratio, common_factor, divide_exactly, is_positive }
import ./rational { Rational, are_in_line, cancel }

// Leaving at t arrives at (scale * t + shift) / divisor. With one divisor for both terms, chaining
// two lines at most adds their digits together.
pub data Line { scale: Integer, shift: Integer, divisor: Integer }
  where not scale.negative and is_positive(divisor)

pub spec fn Line.at(self, departure: Rational) -> Rational {
  opaque

  Rational {
    top: @scale.value() * departure.top + @shift.value() * departure.bottom,
    bottom: @divisor.value() * departure.bottom,
  }
}

pub proof fn never_falls(line: Line, early: Rational, late: Rational) {
  about line.at(early), line.at(late)
  claim if early.is_at_most(late) { line.at(early).is_at_most(line.at(late)) }
}

// A line that's no later than another from two departures is no later from any between them.
pub proof fn stays_below(a: Line, b: Line, low: Rational, high: Rational) {
  claim if a.at(low).is_at_most(b.at(low)) and a.at(high).is_at_most(b.at(high)) {
    every t: Rational {
      if t.is_between(low, high) { a.at(t).is_at_most(b.at(t)) }
    }
  }

  if a.at(low).is_at_most(b.at(low)) and a.at(high).is_at_most(b.at(high)) {
    prove every t: Rational {
      if t.is_between(low, high) { a.at(t).is_at_most(b.at(t)) }
    } by {
      compares_by_gap(a, b, low)
      compares_by_gap(a, b, high)
      compares_by_gap(a, b, t)
      rational.holds_between(slope_gap(a, b), shift_gap(a, b), low, high, t)
    }
  }
}

// A line that's earlier than another from two departures is earlier from any between them.
pub proof fn stays_apart(a: Line, b: Line, low: Rational, high: Rational, t: Rational) {
  require a.at(low).is_below(b.at(low)), a.at(high).is_below(b.at(high)), t.is_between(low, high)
  claim a.at(t).is_below(b.at(t))

  compares_by_gap(b, a, low)
  compares_by_gap(b, a, high)
  compares_by_gap(b, a, t)
  rational.holds_at_an_end(slope_gap(b, a), shift_gap(b, a), low, high, t)
}

// Lines that part never meet again.
pub proof fn diverges(a: Line, b: Line, low: Rational, high: Rational) {
  require a.at(low).equals(b.at(low)), a.at(high).is_below(b.at(high)), low.is_at_most(high)
  claim every t: Rational {
    if low.is_below(t) { a.at(t).is_below(b.at(t)) }
  } by {
    compares_by_gap(a, b, low)
    compares_by_gap(b, a, low)
    compares_by_gap(b, a, high)
    compares_by_gap(b, a, t)
    rational.fails_past_root(slope_gap(b, a), shift_gap(b, a), low, high, t)
  }
}

// If `a` is earlier from `low` and `b` is earlier from `high`, they can only meet in between.
pub proof fn crosses_between(a: Line, b: Line, low: Rational, high: Rational, meeting: Rational) {
  require low.is_at_most(high), a.at(meeting).equals(b.at(meeting))
  require a.at(low).is_below(b.at(low)), b.at(high).is_below(a.at(high))
  claim meeting.is_between(low, high)

  stays_below(b, a, meeting, high)
  stays_below(a, b, low, meeting)
}

// The departure that arrives at `arrival`, unless the line is flat.
pub spec fn Line.leaving_for(self, arrival: Rational) -> Rational {
  opaque

  if @scale.value() <= 0 { return arrival }
  Rational {
    top: @divisor.value() * arrival.top - @shift.value() * arrival.bottom,
    bottom: @scale.value() * arrival.bottom,
  }
}

pub proof fn can_be_solved(line: Line, early: Rational, late: Rational, arrival: Rational) {
  require line.at(early).is_below(line.at(late))
  claim line.scale.value() > 0 and line.at(line.leaving_for(arrival)).equals(arrival)
}

pub proof fn rises(line: Line, early: Rational, late: Rational) {
  require line.scale.value() > 0
  claim if early.is_below(late) { line.at(early).is_below(line.at(late)) }
}

// A trip that takes at least `duration` from two departures does from any between them.
pub proof fn takes_as_long_between(
  line: Line,
  duration: Rational,
  low: Rational,
  high: Rational,
  t: Rational,
) {
  spec slope = (line.scale.value() - line.divisor.value()) * duration.bottom
  spec offset = line.shift.value() * duration.bottom - duration.top * line.divisor.value()

  require duration.is_at_most(line.at(low).minus(low)),
    duration.is_at_most(line.at(high).minus(high))

  claim if t.is_between(low, high) { duration.is_at_most(line.at(t).minus(t)) }

  compares_duration(line, duration, low)
  compares_duration(line, duration, high)
  compares_duration(line, duration, t)
  if t.is_between(low, high) { rational.holds_between(slope, offset, low, high, t) }
}

// A line that's at most `loss` behind another from two departures is from any between them. If it's
// less from the first, it's less until the second.
pub proof fn loses_between(
  a: Line,
  b: Line,
  loss: Rational,
  low: Rational,
  high: Rational,
  t: Rational,
) {
  require a.at(low).minus(b.at(low)).is_at_most(loss), a.at(high).minus(b.at(high)).is_at_most(loss)
  require t.is_between(low, high)
  claim a.at(t).minus(b.at(t)).is_at_most(loss)
  claim if a.at(low).minus(b.at(low)).is_below(loss) and t.is_below(high) {
    a.at(t).minus(b.at(t)).is_below(loss)
  }

  compares_loss(a, b, loss, low)
  compares_loss(a, b, loss, high)
  compares_loss(a, b, loss, t)
  rational.holds_between(loss_slope(a, b, loss), loss_offset(a, b, loss), low, high, t)
  if a.at(low).minus(b.at(low)).is_below(loss) and t.is_below(high) {
    rational.holds_strictly(loss_slope(a, b, loss), loss_offset(a, b, loss), low, high, t)
  }
}

spec fn loss_slope(a: Line, b: Line, loss: Rational) -> Int { slope_gap(a, b) * loss.bottom }

spec fn loss_offset(a: Line, b: Line, loss: Rational) -> Int {
  shift_gap(a, b) * loss.bottom + loss.top * a.divisor.value() * b.divisor.value()
}

proof fn compares_loss(a: Line, b: Line, loss: Rational, t: Rational) {
  spec lost = a.at(t).minus(b.at(t))
  spec slope = loss_slope(a, b, loss)
  spec offset = loss_offset(a, b, loss)

  claim lost.is_at_most(loss) == t.satisfies(slope, offset)
  claim loss.is_at_most(lost) == t.satisfies(-slope, -offset)

  prove loss.top * lost.bottom - lost.top * loss.bottom
    == (slope * t.top + offset * t.bottom) * t.bottom
  cancel(0, slope * t.top + offset * t.bottom, t.bottom)
}

// A trip that doesn't go back in time from two departures doesn't from any between them.
pub proof fn takes_time_between(line: Line, low: Rational, high: Rational, t: Rational) {
  require low.is_at_most(line.at(low)), high.is_at_most(line.at(high))
  claim if t.is_between(low, high) { t.is_at_most(line.at(t)) }

  compares_departure(line, low)
  compares_departure(line, high)
  compares_departure(line, t)
  if t.is_between(low, high) {
    rational.holds_between(
      line.scale.value() - line.divisor.value(),
      line.shift.value(),
      low,
      high,
      t,
    )
  }
}

proof fn compares_departure(line: Line, t: Rational) {
  claim t.is_at_most(line.at(t))
    == t.satisfies(line.scale.value() - line.divisor.value(), line.shift.value())
}

pub proof fn is_straight(
  line: Line,
  x0: Rational,
  y0: Rational,
  x1: Rational,
  y1: Rational,
  x: Rational,
  y: Rational,
) {
  require line.at(x0).equals(y0), line.at(x1).equals(y1), line.at(x).equals(y)
  claim are_in_line(x0, y0, x1, y1, x, y)

  rises_by_slope(line, x0, y0, x1, y1)
  rises_by_slope(line, x0, y0, x, y)
  rational.products_are_equal(y.minus(y0), line.slope().times(x.minus(x0)), x1.minus(x0))
  rational.factors_swap(line.slope(), x.minus(x0), x1.minus(x0))
}

spec fn Line.slope(self) -> Rational { Rational { top: @scale.value(), bottom: @divisor.value() } }

proof fn rises_by_slope(line: Line, x0: Rational, y0: Rational, x: Rational, y: Rational) {
  require line.at(x0).equals(y0), line.at(x).equals(y)
  claim y.minus(y0).equals(line.slope().times(x.minus(x0)))

  prove line.at(x).minus(line.at(x0)).equals(line.slope().times(x.minus(x0)))

  rational.differences_are_equal(y, y0, line.at(x), line.at(x0))
}

proof fn compares_duration(line: Line, duration: Rational, t: Rational) {
  spec slope = (line.scale.value() - line.divisor.value()) * duration.bottom
  spec offset = line.shift.value() * duration.bottom - duration.top * line.divisor.value()

  claim duration.is_at_most(line.at(t).minus(t)) == t.satisfies(slope, offset)
}

spec fn slope_gap(a: Line, b: Line) -> Int {
  b.scale.value() * a.divisor.value() - a.scale.value() * b.divisor.value()
}

spec fn shift_gap(a: Line, b: Line) -> Int {
  b.shift.value() * a.divisor.value() - a.shift.value() * b.divisor.value()
}

proof fn compares_by_gap(a: Line, b: Line, t: Rational) {
  claim a.at(t).is_at_most(b.at(t)) == t.satisfies(slope_gap(a, b), shift_gap(a, b))

  cancel(a.at(t).top * b.divisor.value(), b.at(t).top * a.divisor.value(), t.bottom)
}

// The line of a trip that always takes `duration`.
pub fn Line.delay(duration: Ratio) -> Line {
  claim every t: Rational { result.at(t).equals(t.plus(duration.value())) }

  Line { scale: duration.denominator, shift: duration.numerator, divisor: duration.denominator }
}

// A departure and its arrival, over one denominator.
pub data Corner { departure: Integer, arrival: Integer, denominator: Integer }
  where is_positive(denominator)

pub spec fn Corner.leaves(self) -> Rational {
  Rational { top: @departure.value(), bottom: @denominator.value() }
}

pub spec fn Corner.arrives(self) -> Rational {
  Rational { top: @arrival.value(), bottom: @denominator.value() }
}

pub fn Corner.new(departure: Ratio, arrival: Ratio) -> Corner {
  claim result.leaves().equals(departure.value()) and result.arrives().equals(arrival.value())

  Corner {
    departure: departure.numerator.mul(arrival.denominator),
    arrival: arrival.numerator.mul(departure.denominator),
    denominator: departure.denominator.mul(arrival.denominator),
  }
}

pub fn Line.through(a: Corner, b: Corner) -> Line {
  proved require a.leaves().is_below(b.leaves()), a.arrives().is_at_most(b.arrives())
  claim result.at(a.leaves()).equals(a.arrives()) and result.at(b.leaves()).equals(b.arrives())

  line = Line {
    scale: b.arrival.mul(a.denominator).sub(a.arrival.mul(b.denominator)),
    shift: b.departure.mul(a.arrival).sub(a.departure.mul(b.arrival)),
    divisor: b.departure.mul(a.denominator).sub(a.departure.mul(b.denominator)),
  }

  prove line.at(a.leaves()).equals(a.arrives()) and line.at(b.leaves()).equals(b.arrives())
  line.reduced_by(line.divisor)
}

// Returns the same line in lowest terms, given a multiple of the factor that its terms share.
fn Line.reduced_by(take self, multiple: Integer) -> Line {
  claim every t: Rational { result.at(t).equals((old self).at(t)) }

  factor = common_factor(@scale, common_factor(@divisor, common_factor(@shift, multiple)))
  if factor.to_int() == 1 { return self }
  Line {
    scale: divide_exactly(@scale, factor),
    shift: divide_exactly(@shift, factor),
    divisor: divide_exactly(@divisor, factor),
  }
}

// If an arrival or a line in lowest terms goes on along this line, any factor that its terms then
// share divides this number. An edge's is short, so the factor is quick to find from it.
pub fn Line.determinant(self) -> Integer { @scale.mul(@divisor) }

pub fn Line.arrival(self, departure: Ratio) -> Ratio {
  claim result.value() == @at(departure.value())

  Ratio {
    numerator: @scale.mul(departure.numerator).add(@shift.mul(departure.denominator)),
    denominator: @divisor.mul(departure.denominator),
  }
}

pub fn Line.duration(self, departure: Ratio) -> Ratio {
  claim result.value().equals(@at(departure.value()).minus(departure.value()))

  gain = @scale.sub(@divisor)
  Ratio {
    numerator: gain.mul(departure.numerator).add(@shift.mul(departure.denominator)),
    denominator: @divisor.mul(departure.denominator),
  }
}

// Returns the departure that arrives at `arrival`. A flat line has no single one.
pub fn Line.departure(self, arrival: Ratio) -> Ratio {
  require is_positive(@scale)
  claim @at(result.value()).equals(arrival.value())

  Ratio {
    numerator: @divisor.mul(arrival.numerator).sub(@shift.mul(arrival.denominator)),
    denominator: @scale.mul(arrival.denominator),
  }
}

// The line of a trip along this one and then along `next`.
pub fn Line.then(self, next: Line) -> Line {
  claim every t: Rational { result.at(t).equals(next.at(@at(t))) }

  // Whatever came before, the arrival is the same, so its digits can be dropped.
  if next.scale.is_zero() { return next }

  chained = Line {
    scale: next.scale.mul(@scale),
    shift: next.scale.mul(@shift).add(next.shift.mul(@divisor)),
    divisor: next.divisor.mul(@divisor),
  }

  chained.reduced_by(next.determinant())
}

// Returns -1, 0 or 1, as this line arrives before, with or after `other` from `departure`.
pub fn Line.compare_at(self, other: Line, departure: Ratio) -> Int {
  claim -1 <= result <= 1
  claim (result <= 0) == @at(departure.value()).is_at_most(other.at(departure.value()))
  claim (result >= 0) == other.at(departure.value()).is_at_most(@at(departure.value()))

  mine = @scale.mul(departure.numerator).add(@shift.mul(departure.denominator))
  theirs = other.scale.mul(departure.numerator).add(other.shift.mul(departure.denominator))
  proof cancel(
    mine.value() * other.divisor.value(),
    theirs.value() * @divisor.value(),
    departure.denominator.value(),
  )

  mine.mul(other.divisor).compare(theirs.mul(@divisor))
}

pub fn Line.is_instant(self) -> Bool {
  claim if result {
    every t: Rational { @at(t).equals(t) }
  }

  @shift.is_zero() and @scale.compare(@divisor) == 0
}

pub fn Line.is_parallel(self, other: Line) -> Bool {
  @scale.mul(other.divisor) == other.scale.mul(@divisor)
}

// Returns the departure from which both lines arrive together, or none if they're parallel.
pub fn Line.crossing(self, other: Line) -> Ratio? {
  claim if result is some(moment) { @at(moment.value()).equals(other.at(moment.value())) }

  Ratio.of(
    other.shift.mul(@divisor).sub(@shift.mul(other.divisor)),
    @scale.mul(other.divisor).sub(other.scale.mul(@divisor)),
  )
}
