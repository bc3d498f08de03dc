// The rational numbers, as claims speak of them. Nothing here is compiled.

// Many pairs stand for the same number, so claims use `equals` and not `==`.
pub spec data Rational { top: Int, bottom: Int } where bottom > 0

pub spec fn Rational.is_at_most(self, other: Rational) -> Bool {
  opaque

  @top * other.bottom <= other.top * @bottom
}

pub spec fn Rational.is_below(self, other: Rational) -> Bool { not other.is_at_most(self) }

pub spec fn Rational.equals(self, other: Rational) -> Bool {
  @is_at_most(other) and other.is_at_most(self)
}

pub spec fn Rational.is_between(self, low: Rational, high: Rational) -> Bool {
  low.is_at_most(self) and @is_at_most(high)
}

pub spec fn Rational.is_lesser_of(self, a: Rational, b: Rational) -> Bool {
  @is_at_most(a) and @is_at_most(b) and (a.is_at_most(self) or b.is_at_most(self))
}

// Whether `order` is negative, zero or positive, as `a` is less than, equal to or greater than `b`.
pub spec fn is_order(order: Int, a: Rational, b: Rational) -> Bool {
  (order <= 0) == a.is_at_most(b) and (order >= 0) == b.is_at_most(a)
}

// Whether the number is `top / bottom`.
pub spec fn Rational.is_quotient(self, top: Int, bottom: Int) -> Bool {
  @top * bottom == top * @bottom
}

pub spec fn Rational.plus(self, other: Rational) -> Rational {
  Rational { top: @top * other.bottom + other.top * @bottom, bottom: @bottom * other.bottom }
}

pub spec fn Rational.minus(self, other: Rational) -> Rational {
  Rational { top: @top * other.bottom - other.top * @bottom, bottom: @bottom * other.bottom }
}

pub spec fn Rational.negated(self) -> Rational { Rational { top: -@top, bottom: @bottom } }

pub spec fn Rational.times(self, other: Rational) -> Rational {
  Rational { top: @top * other.top, bottom: @bottom * other.bottom }
}

// Whether this is a whole number of steps from 0, and `moment` is from here to just before the
// next.
pub spec fn Rational.is_last_multiple(self, step: Rational, moment: Rational) -> Bool {
  opaque

  claim if result { @is_at_most(moment) }

  (any count: Rational { count.bottom == 1 and @equals(step.times(count)) })
    and @is_at_most(moment)
    and moment.is_below(@plus(step))
}

// A number that's strictly between two that differ.
pub spec fn mediant(a: Rational, b: Rational) -> Rational {
  opaque

  claim if a.is_below(b) { a.is_below(result) and result.is_below(b) }

  Rational { top: a.top + b.top, bottom: a.bottom + b.bottom }
}

// Whether (x, y) is on the straight line through (x0, y0) and (x1, y1).
pub spec fn are_in_line(
  x0: Rational,
  y0: Rational,
  x1: Rational,
  y1: Rational,
  x: Rational,
  y: Rational,
) -> Bool {
  opaque

  y.minus(y0).times(x1.minus(x0)).equals(y1.minus(y0).times(x.minus(x0)))
}

pub proof fn order_is_total(a: Rational, b: Rational) {
  about a.is_at_most(b)
  claim a.is_at_most(b) or b.is_at_most(a)
}

pub proof fn order_is_transitive(a: Rational, b: Rational, c: Rational) {
  about a.is_at_most(b), b.is_at_most(c)
  claim if a.is_at_most(b) and b.is_at_most(c) { a.is_at_most(c) }
}

pub proof fn cancel(a: Int, b: Int, factor: Int) {
  require factor > 0
  claim (a * factor <= b * factor) == (a <= b) and (b * factor <= a * factor) == (b <= a)
}

// Whether `slope * self + offset` is at least zero.
pub spec fn Rational.satisfies(self, slope: Int, offset: Int) -> Bool {
  opaque

  slope * @top + offset * @bottom >= 0
}

pub proof fn holds_between(slope: Int, offset: Int, low: Rational, high: Rational, t: Rational) {
  require t.is_between(low, high), low.satisfies(slope, offset), high.satisfies(slope, offset)
  claim t.satisfies(slope, offset)
}

pub proof fn holds_at_an_end(slope: Int, offset: Int, low: Rational, high: Rational, t: Rational) {
  require t.is_between(low, high)
  claim if t.satisfies(slope, offset) {
    low.satisfies(slope, offset) or high.satisfies(slope, offset)
  }
}

pub proof fn fails_past_root(slope: Int, offset: Int, root: Rational, high: Rational, t: Rational) {
  require root.satisfies(slope, offset), root.satisfies(-slope, -offset)
  require root.is_at_most(high), not high.satisfies(slope, offset), root.is_below(t)
  claim not t.satisfies(slope, offset)
}

pub proof fn holds_strictly(slope: Int, offset: Int, low: Rational, high: Rational, t: Rational) {
  require not low.satisfies(-slope, -offset), high.satisfies(slope, offset)
  require low.is_at_most(t), t.is_below(high)
  claim not t.satisfies(-slope, -offset)
}

pub proof fn differences_are_equal(a: Rational, b: Rational, c: Rational, d: Rational) {
  claim if a.equals(c) and b.equals(d) { a.minus(b).equals(c.minus(d)) }
}

pub proof fn products_are_equal(a: Rational, b: Rational, factor: Rational) {
  claim if a.equals(b) { a.times(factor).equals(b.times(factor)) }
}

pub proof fn factors_swap(a: Rational, b: Rational, c: Rational) {
  claim a.times(b).times(c) == a.times(c).times(b)
}

pub proof fn sum_is_no_less(a: Rational, b: Rational) {
  claim if b.top >= 0 { a.is_at_most(a.plus(b)) }
}

pub proof fn zero_adds_nothing(a: Rational, zero: Rational) {
  require zero.top == 0
  claim a.plus(zero).equals(a)
}

pub proof fn differences_keep_order(a: Rational, b: Rational, taken: Rational) {
  claim if a.is_at_most(b) { a.minus(taken).is_at_most(b.minus(taken)) }
}

pub proof fn sums_keep_order(a: Rational, b: Rational, added: Rational) {
  claim if a.is_at_most(b) { a.plus(added).is_at_most(b.plus(added)) }
}

pub proof fn negation_reverses_order(a: Rational, b: Rational) {
  claim a.is_at_most(b) == b.negated().is_at_most(a.negated())
}

pub proof fn floor_is_last_multiple(step: Rational, moment: Rational, count: Int, tick: Rational) {
  spec unit = moment.bottom * step.top
  spec exact = Rational { top: count * step.top, bottom: step.bottom }

  require count * unit <= moment.top * step.bottom < count * unit + unit, tick.equals(exact)

  claim tick.is_last_multiple(step, moment)

  prove exact == step.times(Rational { top: count, bottom: 1 })
  prove exact.is_at_most(moment)
  sums_keep_order(exact, tick, step)
}
