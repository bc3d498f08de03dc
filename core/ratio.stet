// Exact quotients of big integers that aren't kept in lowest terms. Finding a common factor costs
// far more than a multiplication, so the package only reduces its answers, and what it carries from
// one edge to the next.
//
// Two Ratios with the same value may have different fields, so use `compare` and not `==`.
import big { Integer }
import ./rational { Rational }

pub data Ratio { numerator: Integer, denominator: Integer } where is_positive(denominator)

pub fn is_positive(n: Integer) -> Bool {
  claim result == (n.value() > 0)

  not n.negative and not n.is_zero()
}

pub fn is_negative(n: Integer) -> Bool {
  claim result == (n.value() < 0)

  not n.is_zero() and not is_positive(n)
}

pub spec fn Ratio.value(self) -> Rational {
  Rational { top: @numerator.value(), bottom: @denominator.value() }
}

// Returns none if the denominator is zero.
pub fn Ratio.of(take numerator: Integer, take denominator: Integer) -> Ratio? {
  claim (result is none) == ((old denominator).value() == 0)
  claim if result is some(ratio) {
    ratio.value().is_quotient((old numerator).value(), (old denominator).value())
  }

  if denominator.is_zero() { return none }
  if is_positive(denominator) { return Ratio { numerator, denominator } }
  Ratio { numerator: numerator.neg(), denominator: denominator.neg() }
}

// Returns -1, 0 or 1, as this is less than, equal to or greater than `other`.
pub fn Ratio.compare(self, other: Ratio) -> Int {
  claim -1 <= result <= 1
  claim (result <= 0) == @value().is_at_most(other.value())
  claim (result >= 0) == other.value().is_at_most(@value())

  @numerator.mul(other.denominator).compare(other.numerator.mul(@denominator))
}

pub fn Ratio.min(self, other: Ratio) -> Ratio {
  claim result.value().is_lesser_of(@value(), other.value())

  if @compare(other) <= 0 { self } else { other }
}

pub fn Ratio.add(self, other: Ratio) -> Ratio {
  claim result.value() == @value().plus(other.value())

  Ratio {
    numerator: @numerator.mul(other.denominator).add(other.numerator.mul(@denominator)),
    denominator: @denominator.mul(other.denominator),
  }
}

pub fn Ratio.sub(self, other: Ratio) -> Ratio {
  claim result.value() == @value().minus(other.value())

  Ratio {
    numerator: @numerator.mul(other.denominator).sub(other.numerator.mul(@denominator)),
    denominator: @denominator.mul(other.denominator),
  }
}

pub fn Ratio.neg(self) -> Ratio {
  claim result.value() == @value().negated()

  Ratio { numerator: @numerator.neg(), denominator: @denominator }
}

// No answer is ever rounded. Numbers that only save work are, to this many parts of a unit, so that
// their digits don't mount up from edge to edge.
pub const grains = 1 << 32

pub fn Ratio.rounded_down(self) -> Ratio {
  claim result.value().is_at_most(@value())

  division =
    @numerator.mul_int(grains).div_rem_floor(@denominator) else panic("a denominator is never zero")
  Ratio { numerator: take division.quotient, denominator: Integer.from_int(grains) }
}

pub fn Ratio.rounded_up(self) -> Ratio {
  claim @value().is_at_most(result.value())

  @neg().rounded_down().neg()
}

// Returns the same value in lowest terms, given a multiple of the factor that its terms share.
pub fn Ratio.reduced_by(self, multiple: Integer) -> Ratio {
  claim result.value().equals(@value())

  factor = common_factor(@numerator, common_factor(@denominator, multiple))
  if factor.to_int() == 1 { return self }
  Ratio {
    numerator: divide_exactly(@numerator, factor),
    denominator: divide_exactly(@denominator, factor),
  }
}

// Returns the greatest common divisor.
pub fn common_factor(a: Integer, b: Integer) -> Integer {
  claim result.value() >= 0

  if b.to_int() == 1 { return b }
  a.magnitude.gcd(b.magnitude).to_integer()
}

// The library's gcd isn't proved, so this checks that the factor really divides the number.
pub fn divide_exactly(number: Integer, factor: Integer) -> Integer {
  claim result.value() * factor.value() == number.value() and factor.value() != 0

  division = number.div_rem_floor(factor) else panic("a common factor is never zero")
  if not division.remainder.is_zero() { panic("a common factor leaves no remainder") }
  take division.quotient
}
