// The lemmas behind the claims in curve.stet.
part of curve

pub proof fn boundaries_rise(curve: Curve, i: Int, j: Int) {
  require 0 <= i <= j <= curve.pieces.size
  claim curve.boundary(i).is_at_most(curve.boundary(j))

  if i < j { boundaries_rise(curve, i, j - 1) }
}

pub proof fn follows_piece(curve: Curve, index: Int) {
  require 0 <= index < curve.pieces.size
  claim every t: Rational {
    if t.is_between(curve.boundary(index), curve.boundary(index + 1)) {
      curve.at(t).equals(curve.pieces[index].line.at(t))
    }
  } by {
    prefix_follows_piece(curve, curve.pieces.size, index, t)
  }
}

proof fn prefix_follows_piece(curve: Curve, size: Int, index: Int, t: Rational) {
  require 0 <= index < size <= curve.pieces.size
  decreases size
  claim if t.is_between(curve.boundary(index), curve.boundary(index + 1)) {
    arrival_on(curve.pieces[..size], t).equals(curve.pieces[index].line.at(t))
  }

  prove curve.pieces[..size][..size - 1] == curve.pieces[..size - 1]

  if index < size - 1 {
    boundaries_rise(curve, index + 1, size - 1)
    prefix_follows_piece(curve, size - 1, index, t)
  } else if index > 0 {
    prefix_follows_piece(curve, size - 1, index - 1, t)
  }
}

// Whether `kept` is nowhere later than `offer`, as far as `envelope` goes.
spec fn is_unbeaten(envelope: Curve, kept: Curve, offer: Curve) -> Bool {
  opaque

  every t: Rational {
    if envelope.covers(t) { kept.at(t).is_at_most(offer.at(t)) }
  }
}

// Whether `moment` is on the piece at `index`, or at the end if no pieces are left.
spec fn Curve.has_reached(self, index: Int, moment: Rational) -> Bool {
  opaque

  0 <= index <= @pieces.size
    and moment.is_between(@boundary(index), @boundary(min(index + 1, @pieces.size)))
}

spec fn Curve.follows(self, line: Line, from: Rational, to: Rational) -> Bool {
  opaque

  every t: Rational {
    if t.is_between(from, to) { @at(t).equals(line.at(t)) }
  }
}

proof fn stays_on_piece(curve: Curve, index: Int, from: Rational, to: Rational) {
  require 0 <= index < curve.pieces.size and curve.has_reached(index, from)
  require from.is_at_most(to), to.is_at_most(curve.pieces[index].end.value())
  claim curve.follows(curve.pieces[index].line, from, to) and curve.has_reached(index, to)
  claim curve.at(from).equals(curve.pieces[index].line.at(from))
  claim curve.at(to).equals(curve.pieces[index].line.at(to))
  claim if curve.pieces[index].end.value().is_at_most(to) { curve.has_reached(index + 1, to) }

  follows_piece(curve, index)
  boundaries_rise(curve, index + 1, min(index + 2, curve.pieces.size))
}

proof fn envelope_ends_lower(envelope: Curve, a: Curve, b: Curve) {
  spec end = envelope.last_moment()

  require is_envelope(envelope, a, b)

  claim if envelope.pieces.size > 0 { envelope.at(end).is_lesser_of(a.at(end), b.at(end)) }

  boundaries_rise(envelope, 0, envelope.pieces.size)
  prove envelope.pieces.size == 0 or envelope.covers(end)
}

// Whether `after` is `before` and then the earlier of two lines.
spec fn is_lower_extension(before: Curve, after: Curve, a: Line, b: Line) -> Bool {
  opaque

  after.start == before.start
    and (every t: Rational {
      if before.covers(t) { after.at(t).equals(before.at(t)) }
    })
    and every t: Rational {
      if t.is_between(before.last_moment(), after.last_moment()) {
        after.at(t).is_lesser_of(a.at(t), b.at(t))
      }
    }
}

proof fn envelope_grows(
  before: Curve,
  after: Curve,
  a: Curve,
  a_line: Line,
  b: Curve,
  b_line: Line,
) {
  spec from = before.last_moment()
  spec to = after.last_moment()

  require is_envelope(before, a, b), is_lower_extension(before, after, a_line, b_line)
  require a.follows(a_line, from, to), b.follows(b_line, from, to)

  claim is_envelope(after, a, b)
  claim if is_unbeaten(before, a, b)
      and a_line.at(from).is_at_most(b_line.at(from))
      and a_line.at(to).is_at_most(b_line.at(to)) {
    is_unbeaten(after, a, b)
  }

  stays_below(a_line, b_line, from, to)
  prove every t: Rational {
    if after.covers(t) { before.covers(t) or t.is_between(from, to) }
  }
}

proof fn extends_lower(before: Curve, after: Curve, winner: Line, loser: Line) {
  spec from = before.last_moment()
  spec to = after.last_moment()

  require is_extension(before, after, winner)
  require winner.at(from).is_at_most(loser.at(from)), winner.at(to).is_at_most(loser.at(to))

  claim is_lower_extension(before, after, winner, loser)
  claim is_lower_extension(before, after, loser, winner)

  stays_below(winner, loser, from, to)
}

proof fn extensions_join(first: Curve, second: Curve, third: Curve, a: Line, b: Line) {
  require is_lower_extension(first, second, a, b), is_lower_extension(second, third, a, b)
  require second.pieces.size > 0, first.last_moment().is_at_most(second.last_moment())
  claim is_lower_extension(first, third, a, b)

  boundaries_rise(first, 0, first.pieces.size)
  prove every t: Rational {
    if first.covers(t) { second.covers(t) }
  }

  prove every t: Rational {
    if t.is_between(first.last_moment(), second.last_moment()) { second.covers(t) }
  }
}
