// The numbers that the package takes and returns, for both moments and lengths of time.
import big { Integer }
import ./core/ratio { Ratio }
import ./core/rational { Rational }

// An exact fraction of any size. It's always in lowest terms, so `==` compares values.
pub type Fraction { internal ratio: Ratio }

Fraction is Equal

internal spec fn Fraction.value(self) -> Rational { @ratio.value() }

// `Fraction(7, 2)` is three and a half, and `Fraction(480)` is a whole number.
pub fn Fraction.new(numerator: Int, denominator: Int = 1) -> Fraction {
  require denominator != 0
  claim result.value().is_quotient(numerator, denominator)

  Fraction.of(Integer.from_int(numerator), Integer.from_int(denominator))
    else panic("the denominator isn't zero")
}

// Returns none if the denominator is zero.
pub fn Fraction.of(take numerator: Integer, take denominator: Integer) -> Fraction? {
  claim (result is none) == ((old denominator).value() == 0)
  claim if result is some(fraction) {
    fraction.value().is_quotient((old numerator).value(), (old denominator).value())
  }

  Fraction.from_ratio(try Ratio.of(numerator, denominator))
}

internal fn Fraction.from_ratio(ratio: Ratio) -> Fraction {
  claim result.value().equals(ratio.value())

  Fraction { ratio: ratio.reduced_by(ratio.denominator) }
}

// Reads a whole number, a fraction such as "-7/2" or a decimal such as "3.25". Returns none for
// anything else, or for a number of more than `max_digits` digits, which would be slow to read.
pub fn Fraction.parse(text: Str, max_digits: Size = big.max_decimal_digits) -> Fraction? {
  if text.cut('/') is (top, some(bottom)) {
    denominator = try big.Nat.parse_decimal(bottom, max_digits)
    return Fraction.of(try Integer.parse_decimal(top, max_digits), denominator.to_integer())
  }

  (whole, after_point) = text.cut('.')
  places = after_point else ""
  if not places.bytes.all(byte => byte.is_digit()) { return none }
  digits = try Integer.parse_decimal("{whole}{places}", max_digits)
  Fraction.of(digits, Integer.from_int(10).pow(places.size))
}

Fraction is Shown {
  fn text(self) -> Text {
    if @denominator().to_int() == 1 { "{@numerator()}" } else { "{@numerator()}/{@denominator()}" }
  }
}

pub fn Fraction.numerator(self) -> read Integer { @ratio.numerator }

// This is always positive.
pub fn Fraction.denominator(self) -> read Integer { @ratio.denominator }

// Returns -1, 0 or 1, as this is less than, equal to or greater than `other`.
pub fn Fraction.compare(self, other: Fraction) -> Int {
  claim -1 <= result <= 1
  claim (result <= 0) == @value().is_at_most(other.value())
  claim (result >= 0) == other.value().is_at_most(@value())

  @ratio.compare(other.ratio)
}

pub fn Fraction.add(self, other: Fraction) -> Fraction {
  claim result.value().equals(@value().plus(other.value()))

  Fraction.from_ratio(@ratio.add(other.ratio))
}

pub fn Fraction.sub(self, other: Fraction) -> Fraction {
  claim result.value().equals(@value().minus(other.value()))

  Fraction.from_ratio(@ratio.sub(other.ratio))
}

pub fn Fraction.mul(self, other: Fraction) -> Fraction {
  claim result.value().equals(@value().times(other.value()))

  Fraction.from_ratio(Ratio {
    numerator: @numerator().mul(other.numerator()),
    denominator: @denominator().mul(other.denominator()),
  })
}

// Returns none if `other` is zero.
pub fn Fraction.div(self, other: Fraction) -> Fraction? {
  claim (result is none) == (other.value().top == 0)
  claim if result is some(quotient) { quotient.value().times(other.value()).equals(@value()) }

  Fraction.of(@numerator().mul(other.denominator()), @denominator().mul(other.numerator()))
}

// Rounds down to a whole number, as for a clock. Returns none if that doesn't fit in an Int.
pub fn Fraction.floor(self) -> Int? {
  division = @numerator().div_rem_floor(@denominator()) else panic("a denominator is never zero")
  division.quotient.to_int()
}

// Returns the last multiple of `step` at or before this. There may be more steps than fit in an
// Int.
internal fn Fraction.last_multiple(self, step: Fraction) -> Fraction {
  proved require step.value().top > 0
  claim result.value().is_last_multiple(step.value(), @value())

  steps = @numerator().mul(step.denominator()).div_rem_floor(@denominator().mul(step.numerator()))
    else panic("the step isn't zero")
  multiple = Fraction.from_ratio(Ratio {
    numerator: steps.quotient.mul(step.numerator()),
    denominator: step.denominator(),
  })

  proof rational.floor_is_last_multiple(
    step.value(),
    @value(),
    steps.quotient.value(),
    multiple.value(),
  )
  multiple
}

// Returns the nearest float, as for a chart, or none if that would be infinite.
pub fn Fraction.to_float(self) -> F64? { @numerator().divide_to_float(@denominator()) }
