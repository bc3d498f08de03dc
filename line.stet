// A straight line from departure to arrival, which never slopes down.
import big { Integer }
import ./ratio { Ratio, common_factor, divide_exactly, is_positive }

// Leaving at t arrives at (scale * t + shift) / divisor. With one divisor for both terms, chaining
// two lines only adds their digits together, so nothing has to be reduced along a route.
pub data Line { scale: Integer, shift: Integer, divisor: Integer }
  where not scale.negative and is_positive(divisor)

// The line of a trip that always takes `duration`.
pub fn Line.delay(duration: Ratio) -> Line {
  Line { scale: duration.denominator, shift: duration.numerator, divisor: duration.denominator }
}

// The line that arrives at `arrival` from `departure`, and gains `rise` over each `run`.
pub fn Line.through(departure: Ratio, arrival: Ratio, rise: Ratio, run: Ratio) -> Line {
  require not rise.numerator.negative, is_positive(run.numerator)

  up = rise.numerator.mul(run.denominator)
  across = rise.denominator.mul(run.numerator)
  offset = arrival.sub(Ratio {
    numerator: up.mul(departure.numerator),
    denominator: across.mul(departure.denominator),
  })

  Line {
    scale: up.mul(offset.denominator),
    shift: offset.numerator.mul(across),
    divisor: across.mul(offset.denominator),
  }.reduced()
}

// Returns the same line in lowest terms. Two such lines are the same exactly when they're `==`.
pub fn Line.reduced(self) -> Line {
  factor = common_factor(@shift, common_factor(@scale, @divisor))
  Line {
    scale: divide_exactly(@scale, factor),
    shift: divide_exactly(@shift, factor),
    divisor: divide_exactly(@divisor, factor),
  }
}

pub fn Line.arrival(self, departure: Ratio) -> Ratio {
  Ratio {
    numerator: @scale.mul(departure.numerator).add(@shift.mul(departure.denominator)),
    denominator: @divisor.mul(departure.denominator),
  }
}

pub fn Line.duration(self, departure: Ratio) -> Ratio {
  gain = @scale.sub(@divisor)
  Ratio {
    numerator: gain.mul(departure.numerator).add(@shift.mul(departure.denominator)),
    denominator: @divisor.mul(departure.denominator),
  }
}

// Returns the departure that arrives at `arrival`. A flat line has no single one.
pub fn Line.departure(self, arrival: Ratio) -> Ratio {
  require is_positive(@scale)

  Ratio {
    numerator: @divisor.mul(arrival.numerator).sub(@shift.mul(arrival.denominator)),
    denominator: @scale.mul(arrival.denominator),
  }
}

// The line of a trip along this one and then along `next`.
pub fn Line.then(self, next: Line) -> Line {
  // Whatever came before, the arrival is the same, so its digits can be dropped.
  if next.scale.is_zero() { return next }

  Line {
    scale: next.scale.mul(@scale),
    shift: next.scale.mul(@shift).add(next.shift.mul(@divisor)),
    divisor: next.divisor.mul(@divisor),
  }
}

// Returns -1, 0 or 1, as this line arrives before, with or after `other` from `departure`.
pub fn Line.compare_at(self, other: Line, departure: Ratio) -> Int {
  mine = @scale.mul(departure.numerator).add(@shift.mul(departure.denominator))
  theirs = other.scale.mul(departure.numerator).add(other.shift.mul(departure.denominator))
  mine.mul(other.divisor).compare(theirs.mul(@divisor))
}

pub fn Line.is_parallel(self, other: Line) -> Bool {
  @scale.mul(other.divisor) == other.scale.mul(@divisor)
}

// Returns the departure from which both lines arrive together, or none if they're parallel.
pub fn Line.crossing(self, other: Line) -> Ratio? {
  Ratio.of(
    other.shift.mul(@divisor).sub(@shift.mul(other.divisor)),
    @scale.mul(other.divisor).sub(other.scale.mul(@divisor)),
  )
}
