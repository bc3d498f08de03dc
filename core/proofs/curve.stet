// The lemmas behind the claims in curve.stet.
part of curve

pub proof fn boundaries_rise(curve: Curve, i: Int, j: Int) {
  require 0 <= i <= j <= curve.pieces.size
  claim curve.boundary(i).is_at_most(curve.boundary(j))

  if i < j { boundaries_rise(curve, i, j - 1) }
}

pub proof fn follows_piece(curve: Curve, index: Int) {
  require 0 <= index < curve.pieces.size
  claim every t: Rational {
    if t.is_between(curve.boundary(index), curve.boundary(index + 1)) {
      curve.at(t).equals(curve.pieces[index].line.at(t))
    }
  } by {
    prefix_follows_piece(curve, curve.pieces.size, index, t)
  }
}

proof fn prefix_follows_piece(curve: Curve, size: Int, index: Int, t: Rational) {
  require 0 <= index < size <= curve.pieces.size
  decreases size
  claim if t.is_between(curve.boundary(index), curve.boundary(index + 1)) {
    arrival_on(curve.pieces[..size], t).equals(curve.pieces[index].line.at(t))
  }

  prove curve.pieces[..size][..size - 1] == curve.pieces[..size - 1]

  if index < size - 1 {
    boundaries_rise(curve, index + 1, size - 1)
    prefix_follows_piece(curve, size - 1, index, t)
  } else if index > 0 {
    prefix_follows_piece(curve, size - 1, index - 1, t)
  }
}

// Whether `kept` is nowhere later than `offer`, as far as `envelope` goes.
spec fn is_unbeaten(envelope: Curve, kept: Curve, offer: Curve) -> Bool {
  opaque

  every t: Rational {
    if envelope.covers(t) { kept.at(t).is_at_most(offer.at(t)) }
  }
}

// Whether `moment` is on the piece at `index`, or at the end if no pieces are left.
pub spec fn Curve.has_reached(self, index: Int, moment: Rational) -> Bool {
  opaque

  0 <= index <= @pieces.size
    and moment.is_between(@boundary(index), @boundary(min(index + 1, @pieces.size)))
}

pub spec fn Curve.follows(self, line: Line, from: Rational, to: Rational) -> Bool {
  opaque

  every t: Rational {
    if t.is_between(from, to) { @at(t).equals(line.at(t)) }
  }
}

pub proof fn stays_on_piece(curve: Curve, index: Int, from: Rational, to: Rational) {
  require 0 <= index < curve.pieces.size and curve.has_reached(index, from)
  require from.is_at_most(to), to.is_at_most(curve.pieces[index].end.value())
  claim curve.follows(curve.pieces[index].line, from, to) and curve.has_reached(index, to)
  claim curve.at(from).equals(curve.pieces[index].line.at(from))
  claim curve.at(to).equals(curve.pieces[index].line.at(to))
  claim if curve.pieces[index].end.value().is_at_most(to) { curve.has_reached(index + 1, to) }

  follows_piece(curve, index)
  boundaries_rise(curve, index + 1, min(index + 2, curve.pieces.size))
}

pub proof fn ends_on_line(curve: Curve, line: Line, from: Rational, to: Rational) {
  require curve.follows(line, from, to), from.is_at_most(to)
  claim curve.at(from).equals(line.at(from)) and curve.at(to).equals(line.at(to))
}

pub proof fn follows_within(
  curve: Curve,
  line: Line,
  start: Rational,
  end: Rational,
  from: Rational,
  to: Rational,
) {
  require curve.follows(line, start, end), start.is_at_most(from), to.is_at_most(end)
  claim curve.follows(line, from, to)
}

proof fn starts_before(a: Curve, b: Curve) {
  spec start = a.start.value()

  require a.pieces.size > 0, b.pieces.size > 0, b.start.value().equals(start)
  require a.pieces[0].line.at(start).is_below(b.pieces[0].line.at(start))

  claim a.is_before_until(b, start)

  stays_on_piece(a, 0, start, start)
  stays_on_piece(b, 0, start, start)
  prove every t: Rational {
    if t.is_between(start, start) { a.at(t).is_below(b.at(t)) }
  }
}

proof fn stays_before(
  a: Curve,
  a_line: Line,
  b: Curve,
  b_line: Line,
  from: Rational,
  to: Rational,
) {
  require a.follows(a_line, from, to), b.follows(b_line, from, to)
  require from.is_between(a.start.value(), to), a.is_before_until(b, from)
  require a_line.at(to).is_below(b_line.at(to))
  claim a.is_before_until(b, to)

  ends_on_line(a, a_line, from, to)
  ends_on_line(b, b_line, from, to)
  prove a.at(from).is_below(b.at(from))
  prove every t: Rational {
    if t.is_between(from, to) { a.at(t).is_below(b.at(t)) }
  } by {
    line.stays_apart(a_line, b_line, from, to, t)
  }
}

proof fn envelope_ends_lower(envelope: Curve, a: Curve, b: Curve) {
  spec end = envelope.last_moment()

  require is_envelope(envelope, a, b)

  claim if envelope.pieces.size > 0 { envelope.at(end).is_lesser_of(a.at(end), b.at(end)) }

  boundaries_rise(envelope, 0, envelope.pieces.size)
}

// Whether `after` is `before` and then the earlier of two lines.
spec fn is_lower_extension(before: Curve, after: Curve, a: Line, b: Line) -> Bool {
  opaque

  after.start == before.start
    and (every t: Rational {
      if before.covers(t) { after.at(t).equals(before.at(t)) }
    })
    and every t: Rational {
      if t.is_between(before.last_moment(), after.last_moment()) {
        after.at(t).is_lesser_of(a.at(t), b.at(t))
      }
    }
}

proof fn envelope_grows(
  before: Curve,
  after: Curve,
  a: Curve,
  a_line: Line,
  b: Curve,
  b_line: Line,
) {
  spec from = before.last_moment()
  spec to = after.last_moment()

  require is_envelope(before, a, b), is_lower_extension(before, after, a_line, b_line)
  require a.follows(a_line, from, to), b.follows(b_line, from, to)

  claim is_envelope(after, a, b)
  claim if is_unbeaten(before, a, b)
      and a_line.at(from).is_at_most(b_line.at(from))
      and a_line.at(to).is_at_most(b_line.at(to)) {
    is_unbeaten(after, a, b)
  }

  stays_below(a_line, b_line, from, to)
  prove every t: Rational {
    if after.covers(t) { before.covers(t) or t.is_between(from, to) }
  }
}

proof fn extends_lower(before: Curve, after: Curve, winner: Piece, loser: Piece) {
  spec from = before.last_moment()
  spec to = after.last_moment()

  require is_extension(before, after, winner.line)
  require winner.line.at(from).is_at_most(loser.line.at(from))
  require winner.line.at(to).is_at_most(loser.line.at(to))

  claim is_lower_extension(before, after, winner.line, loser.line)
  claim is_lower_extension(before, after, loser.line, winner.line)

  stays_below(winner.line, loser.line, from, to)
}

proof fn extensions_join(first: Curve, second: Curve, third: Curve, a: Piece, b: Piece) {
  require is_lower_extension(first, second, a.line, b.line)
  require is_lower_extension(second, third, a.line, b.line)
  require second.pieces.size > 0
  require second.last_moment().is_between(first.last_moment(), third.last_moment())
  claim is_lower_extension(first, third, a.line, b.line)

  boundaries_rise(first, 0, first.pieces.size)
  prove every t: Rational {
    if first.covers(t) { second.covers(t) }
  }

  prove every t: Rational {
    if t.is_between(first.last_moment(), second.last_moment()) { second.covers(t) }
  }
}

proof fn splice_begins(first: Curve, other: Curve, at: Int) {
  spec joint = first.last_moment()

  require 0 <= at < other.pieces.size, joint.is_between(other.boundary(at), other.boundary(at + 1))
  require other.covers(joint)
  require if first.pieces.size > 0 { first.at(joint).equals(other.at(joint)) }

  claim is_splice(first, first, other) and other.has_reached(at, joint)

  boundaries_rise(first, 0, first.pieces.size)
  prove every t: Rational {
    if first.pieces.size > 0 and t.is_between(joint, joint) { first.at(t).equals(other.at(t)) }
  } by {
    keeps_order_of(first, t, joint)
    keeps_order_of(other, t, joint)
  }
}

proof fn splice_reaches(first: Curve, spliced: Curve, other: Curve, at: Int, end: Rational) {
  spec joint = spliced.last_moment()

  require 0 <= at < other.pieces.size, other.has_reached(at, joint)
  require is_splice(first, spliced, other), first.last_moment().is_at_most(joint)
  require end == other.boundary(at + 1) or end.is_between(joint, other.boundary(at + 1))

  claim joint.is_at_most(end) and other.follows(other.pieces[at].line, joint, end)
  claim if spliced.pieces.size > 0 { spliced.at(joint).equals(other.pieces[at].line.at(joint)) }
  claim if end == other.boundary(at + 1) { other.has_reached(at + 1, end) }

  stays_on_piece(other, at, joint, end)
}

proof fn splice_grows(first: Curve, before: Curve, after: Curve, other: Curve, line: Line) {
  spec joint = before.last_moment()

  require is_splice(first, before, other), is_extension(before, after, line)
  require first.pieces.size == 0 or before.pieces.size > 0
  require first.last_moment().is_at_most(joint), other.follows(line, joint, after.last_moment())

  claim is_splice(first, after, other)

  unfold is_splice(first, before, other)
  boundaries_rise(first, 0, first.pieces.size)
  prove every t: Rational {
    if first.covers(t) { before.covers(t) }
  }

  prove every t: Rational {
    if t.is_between(first.last_moment(), after.last_moment()) {
      before.covers(t) or t.is_between(joint, after.last_moment())
    }
  }
}

// Leaving later never arrives earlier.
pub proof fn keeps_order(curve: Curve) {
  claim curve.start.value().is_at_most(curve.last_moment())
  claim every a: Rational {
    every b: Rational {
      if curve.covers(a) and curve.covers(b) and a.is_at_most(b) {
        curve.at(a).is_at_most(curve.at(b))
      }
    }
  } by {
    prefix_keeps_order(curve, curve.pieces.size, a, b)
  }

  boundaries_rise(curve, 0, curve.pieces.size)
}

proof fn prefix_keeps_order(curve: Curve, size: Int, a: Rational, b: Rational) {
  require 0 <= size <= curve.pieces.size
  decreases size
  claim if size > 0
      and a.is_between(curve.start.value(), b)
      and b.is_at_most(curve.boundary(size)) {
    curve.at(a).is_at_most(curve.at(b))
  }

  if size > 0 {
    follows_piece(curve, size - 1)
    prefix_keeps_order(curve, size - 1, a, b)
    prefix_keeps_order(curve, size - 1, a, curve.boundary(size - 1))
  }
}

proof fn meets_deadline_last(curve: Curve, index: Int, departure: Rational, deadline: Rational) {
  require 0 <= index < curve.pieces.size

  spec piece = curve.pieces[index]

  require piece.line.scale.value() > 0, piece.line.at(departure).equals(deadline)
  require curve.at(curve.boundary(index)).is_at_most(deadline)
  require deadline.is_below(piece.line.at(piece.end.value()))

  claim curve.is_latest_start(departure, deadline) and curve.at(departure).equals(deadline)

  follows_piece(curve, index)
  boundaries_rise(curve, 0, index)
  boundaries_rise(curve, index + 1, curve.pieces.size)
  rises(piece.line, departure, curve.boundary(index))
  prove departure.is_between(curve.boundary(index), piece.end.value())
  prove curve.at(departure).equals(deadline)
  prove every t: Rational {
    if curve.covers(t) { curve.at(t).is_at_most(deadline) == t.is_at_most(departure) }
  } by {
    rises(piece.line, departure, t)
    prefix_keeps_order(curve, curve.pieces.size, t, departure)
    prefix_keeps_order(curve, curve.pieces.size, piece.end.value(), t)
  }
}

proof fn duration_on_piece(curve: Curve, index: Int, t: Rational) {
  require 0 <= index < curve.pieces.size
  claim if t.is_between(curve.boundary(index), curve.boundary(index + 1)) {
    curve.duration_at(t).equals(curve.pieces[index].line.at(t).minus(t))
  }

  follows_piece(curve, index)
  rational.differences_are_equal(curve.at(t), t, curve.pieces[index].line.at(t), t)
}

proof fn starts_shortest(curve: Curve, duration: Rational) {
  spec start = curve.start.value()

  require curve.pieces.size > 0, duration.equals(curve.pieces[0].line.at(start).minus(start))

  claim curve.covers(start) and duration.equals(curve.duration_at(start))
  claim curve.takes_at_least(duration, start)

  boundaries_rise(curve, 0, curve.pieces.size)
  duration_on_piece(curve, 0, start)
  prove every t: Rational {
    if t.is_between(start, start) { duration.is_at_most(curve.duration_at(t)) }
  } by {
    duration_on_piece(curve, 0, t)
    rational.differences_are_equal(
      curve.pieces[0].line.at(t),
      t,
      curve.pieces[0].line.at(start),
      start,
    )
  }
}

proof fn duration_at_end(curve: Curve, index: Int, duration: Rational) {
  require 0 <= index < curve.pieces.size

  spec end = curve.pieces[index].end.value()

  require duration.equals(curve.pieces[index].line.at(end).minus(end))

  claim curve.covers(end) and duration.equals(curve.duration_at(end))

  boundaries_rise(curve, 0, index + 1)
  boundaries_rise(curve, index + 1, curve.pieces.size)
  duration_on_piece(curve, index, end)
}

proof fn stays_shortest(curve: Curve, index: Int, before: Rational, shortest: Rational) {
  require 0 <= index < curve.pieces.size

  spec start = curve.boundary(index)
  spec end = curve.boundary(index + 1)

  require curve.takes_at_least(before, start), shortest.is_at_most(before)
  require shortest.is_at_most(curve.duration_at(end))

  claim curve.takes_at_least(shortest, end)

  boundaries_rise(curve, 0, index)
  prove shortest.is_at_most(curve.duration_at(start))
  duration_on_piece(curve, index, start)
  duration_on_piece(curve, index, end)
  prove every t: Rational {
    if t.is_between(start, end) { shortest.is_at_most(curve.duration_at(t)) }
  } by {
    duration_on_piece(curve, index, t)
    takes_as_long_between(curve.pieces[index].line, shortest, start, end, t)
  }
}

pub proof fn keeps_order_of(curve: Curve, a: Rational, b: Rational) {
  require curve.covers(a), curve.covers(b)
  claim if a.is_at_most(b) { curve.at(a).is_at_most(curve.at(b)) }
  claim if b.is_at_most(a) { curve.at(b).is_at_most(curve.at(a)) }

  keeps_order(curve)
}

// Whether `departure` is the latest start for `deadline`, and just meets it unless the window ends.
pub spec fn Curve.just_meets(self, departure: Rational, deadline: Rational) -> Bool {
  opaque

  @is_latest_start(departure, deadline)
    and (@last_moment().is_at_most(departure) or deadline.is_at_most(@at(departure)))
}

// A curve has no jumps, so it can't skip a deadline.
pub proof fn has_latest_start(curve: Curve, in_time: Rational, deadline: Rational) {
  require curve.covers(in_time), curve.at(in_time).is_at_most(deadline)
  claim any departure: Rational { curve.just_meets(departure, deadline) }

  keeps_order_of(curve, curve.start.value(), in_time)
  meets_deadline_from(curve, 0, deadline)
}

proof fn meets_deadline_from(curve: Curve, index: Int, deadline: Rational) {
  require 0 <= index <= curve.pieces.size, curve.pieces.size > 0
  require curve.at(curve.boundary(index)).is_at_most(deadline)
  decreases curve.pieces.size - index
  claim any departure: Rational { curve.just_meets(departure, deadline) }

  if curve.pieces.get(index) is some(piece) {
    follows_piece(curve, index)
    if piece.ends_by(deadline) {
      meets_deadline_from(curve, index + 1, deadline)
    } else {
      departure = piece.line.leaving_for(deadline)
      line.can_be_solved(piece.line, curve.boundary(index), piece.end.value(), deadline)
      meets_deadline_last(curve, index, departure, deadline)
      prove curve.just_meets(departure, deadline)
    }
  } else {
    keeps_order(curve)
    prove curve.just_meets(curve.last_moment(), deadline)
  }
}
