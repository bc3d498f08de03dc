test "a fraction is kept in lowest terms, with its sign on top" {
  expect "{Fraction(6, -4)}" == "-3/2"
    and "{Fraction(-8, -2)}" == "4"
    and "{Fraction(0, -5)}" == "0"
  expect Fraction(2, 4) == Fraction(-3, -6)
}

test "nothing overflows" {
  huge = Fraction(Int.max_value())
  expect "{huge.mul(huge).add(Fraction(1, 2))}" == "170141183460469231694793815568465002499/2"
  expect "{Fraction(Int.min_value(), -1)}" == "9223372036854775808"
  expect huge.add(huge).floor() is none
}

test "nothing is divided by zero" {
  expect Fraction(1).div(Fraction(0)) is none
  expect Fraction.of(Integer.from_int(1), Integer.from_int(0)) is none
}

type Small = Int where -50 <= it <= 50
type Positive = Int where 1 <= it <= 50

test "arithmetic agrees with whole numbers" (a: Small, b: Positive, c: Small, d: Positive) {
  (x, y) = (Fraction(a, b), Fraction(c, d))
  expect x.add(y) == Fraction(a * d + c * b, b * d)
  expect x.sub(y) == Fraction(a * d - c * b, b * d)
  expect x.mul(y) == Fraction(a * c, b * d)
  expect c == 0 or x.div(y) == Fraction(a * d, b * c)
  expect x.compare(y) == (a * d - c * b).sign()
  expect (x == y) == (a * d == c * b)
  expect x.floor() == a.floor_div(b)
  expect x.to_float() == F64(a) / F64(b)
}

test "multiples are counted from zero, both ways" (
  a: Small,
  b: Positive,
  c: Positive,
  d: Positive,
) {
  expect Fraction(a, b).last_multiple(Fraction(c, d)) == Fraction((a * d).floor_div(b * c) * c, d)
}

test "a step may be too small to count in an Int" {
  step = Fraction(1, Int.max_value())
  expect Fraction(546).last_multiple(step) == Fraction(546)
  expect Fraction(-9, 2).last_multiple(step) == Fraction(-9, 2).sub(step.mul(Fraction(1, 2)))
}

test "what's printed reads back" (numerator: Int, denominator: Int) {
  if denominator == 0 { return }
  fraction = Fraction(numerator, denominator)
  expect Fraction.parse("{fraction}") == fraction
}

test "decimals are read exactly" {
  expect Fraction.parse("0.1") == Fraction(1, 10)
  expect Fraction.parse("-0.25") == Fraction(-1, 4)
  expect Fraction.parse("+.5") == Fraction(1, 2)
}

test "other text is refused" {
  text = each("", ".", "-", ".-5", "1/0", "1/-2", "1/", "/2", "1.5/2", "1.2.3", "1e3", " 1", "8:30")
  expect Fraction.parse(text) is none
}

test "the caller chooses how many digits are read" {
  expect Fraction.parse("1234", max_digits: 3) is none
  expect Fraction.parse("1234", max_digits: 4) == Fraction(1234)
}
