// Arrival as a function of departure, over a window, made of straight pieces.
part proofs/curve

import big { Integer }
import ../travel { TravelTime }
import ./bisection { Bisection }
import ./line { Line, crosses_between, rises, stays_below, takes_as_long_between }
import ./lockstep { Lockstep, Overlap }
import ./ratio { Ratio }
import ./rational { Rational, is_order }

pub data Piece { end: Ratio, line: Line }

// A piece starts where the one before it ends, so a curve can't have a gap. Only a window that's a
// single moment has a piece of no length.
pub type Curve { pub readonly start: Ratio, pub readonly pieces: List<Piece> }
  claim every i, piece in @pieces { start_of(@start, @pieces, i).is_at_most(piece.end.value()) }
  claim every i in 1..@pieces.size { @pieces[i - 1].joins(@pieces[i].line) }

spec fn start_of(start: Ratio, pieces: [Piece], index: Int) -> Rational {
  require 0 <= index <= pieces.size

  if index == 0 { start.value() } else { pieces[index - 1].end.value() }
}

// Whether `next` can follow this piece without a jump.
spec fn Piece.joins(self, next: Line) -> Bool {
  @line.at(@end.value()).equals(next.at(@end.value()))
}

// Where the piece at `index` starts, or one that was added there would.
pub spec fn Curve.boundary(self, index: Int) -> Rational {
  require 0 <= index <= @pieces.size

  start_of(@start, @pieces, index)
}

pub spec fn Curve.last_moment(self) -> Rational { @boundary(@pieces.size) }

pub spec fn Curve.covers(self, moment: Rational) -> Bool {
  @pieces.size > 0 and moment.is_between(@start.value(), @last_moment())
}

pub spec fn Curve.spans(self, start: Rational, end: Rational) -> Bool {
  @pieces.size > 0 and @start.value().equals(start) and @last_moment().equals(end)
}

// The arrival from `moment`.
pub spec fn Curve.at(self, moment: Rational) -> Rational {
  opaque

  arrival_on(@pieces, moment)
}

spec fn arrival_on(pieces: [Piece], moment: Rational) -> Rational {
  last = pieces.last() else return moment
  earlier = pieces[..pieces.size - 1]
  if earlier.last() is some(before) and moment.is_at_most(before.end.value()) {
    arrival_on(earlier, moment)
  } else {
    last.line.at(moment)
  }
}

// A curve with no pieces yet, for `extend` to add to.
pub fn Curve.starting_at(start: Ratio) -> Curve {
  claim result.start == start and result.pieces.size == 0

  Curve { start: copy start, pieces: [] }
}

// The curve of a trip that goes nowhere, and so arrives as it leaves.
pub fn Curve.standstill(start: Ratio, end: Ratio) -> Curve {
  proved require start.value().is_at_most(end.value())
  claim result.spans(start.value(), end.value())
  claim every t: Rational { result.at(t).equals(t) }

  line = Line {
    scale: Integer.from_int(1),
    shift: Integer.from_int(0),
    divisor: Integer.from_int(1),
  }

  prove every t: Rational { line.at(t) == t }
  Curve { start, pieces: [Piece { end, line }] }
}

// Adds a piece, or lengthens the last one if it's the same.
pub fn Curve.extend(edit self, take end: Ratio, take line: Line) {
  spec was = old self
  spec joint = was.last_moment()

  proved require joint.is_at_most(end.value())
  proved require if was.pieces.size > 0 { was.at(joint).equals(line.at(joint)) }
  claim @start == was.start and @pieces.size > 0 and @last_moment() == (old end).value()
  claim is_extension(was, self, old line)

  proof if @pieces.size > 0 { follows_piece(self, @pieces.size - 1) }
  if edit @pieces.last() is some(last) and last.line == line {
    last.end = end
  } else {
    @pieces.push(Piece { end, line })
  }

  prove every t: Rational {
    if was.pieces.size > 0 and t.is_at_most(joint) { @at(t).equals(was.at(t)) }
  }

  prove every t: Rational {
    if joint.is_at_most(t) { @at(t).equals((old line).at(t)) }
  }
}

// Whether `after` is `before` and then `line`.
pub spec fn is_extension(before: Curve, after: Curve, line: Line) -> Bool {
  after.start == before.start
    and (every t: Rational {
      if before.covers(t) { after.at(t).equals(before.at(t)) }
    })
    and every t: Rational {
      if before.last_moment().is_at_most(t) { after.at(t).equals(line.at(t)) }
    }
}

// Goes on to `end` as `other` does. The two have to arrive together where this one stops.
pub fn Curve.extend_along(edit self, other: Curve, end: Ratio) {
  spec was = old self
  spec joint = was.last_moment()

  proved require other.covers(joint) and end.value().is_between(joint, other.last_moment())
  proved require if was.pieces.size > 0 { was.at(joint).equals(other.at(joint)) }
  claim @start == was.start and @pieces.size > 0 and @last_moment() == end.value()
  claim is_splice(was, self, other)

  var at = other.piece_after(@end())
  proof splice_begins(was, other, at)
  while other.pieces[at].end.compare(end) < 0 {
    invariant @last_moment().is_between(joint, end.value()) and is_splice(was, self, other)

    spec before = self
    proof splice_reaches(was, before, other, at, other.pieces[at].end.value())
    @extend(other.pieces[at].end, other.pieces[at].line)
    proof splice_grows(was, before, self, other, other.pieces[at].line)
    at += 1
  }

  spec before = self
  proof splice_reaches(was, before, other, at, end.value())
  @extend(end, other.pieces[at].line)
}

// The same arrivals, for just the departures from `from` to `to`.
pub fn Curve.part(self, from: Ratio, to: Ratio) -> Curve {
  proved require @covers(from.value()) and to.value().is_between(from.value(), @last_moment())
  claim result.spans(from.value(), to.value())
  claim every t: Rational {
    if result.covers(t) { result.at(t).equals(@at(t)) }
  }

  var cut = Curve.starting_at(from)
  cut.extend_along(self, to)
  cut
}

// Whether `after` is `before` and then `other`.
pub spec fn is_splice(before: Curve, after: Curve, other: Curve) -> Bool {
  opaque

  after.start == before.start
    and (every t: Rational {
      if before.covers(t) { after.at(t).equals(before.at(t)) }
    })
    and every t: Rational {
      if after.pieces.size > 0 and t.is_between(before.last_moment(), after.last_moment()) {
        after.at(t).equals(other.at(t))
      }
    }
}

// The curve of a trip along this one and then over an edge. A piece is cut wherever it reaches the
// edge at one of the edge's listed moments.
pub fn Curve.then(self, edge: TravelTime) -> Curve {
  claim @pieces.size > 0 and result.spans(@start.value(), @last_moment())
  claim every t: Rational {
    if @covers(t) { result.at(t).equals(edge.at(@at(t))) }
  }

  var chained = Curve.starting_at(@start), next = edge.line_after(@first_arrival())
  for at, Piece { end, line } in @pieces {
    invariant chained.last_moment() == @boundary(at)
    invariant edge.applies(next, @at(chained.last_moment()))

    // What has been built so far is right at every moment.
    invariant is_chain(chained, self, edge)

    proof follows_piece(self, at)
    reached = line.arrival(end)
    while edge.moments.get(next) is some(moment) and moment.compare(reached) < 0 {
      invariant chained.last_moment().is_between(@boundary(at), end.value())
      invariant edge.applies(next, line.at(chained.last_moment()))

      cut = line.departure(moment)
      if cut.compare(chained.end()) > 0 { chained.extend_chain(self, at, edge, next, cut) }

      next += 1
    }

    chained.extend_chain(self, at, edge, next, end)
  }

  chained
}

spec fn is_chain(chained: Curve, first: Curve, edge: TravelTime) -> Bool {
  every t: Rational {
    if chained.covers(t) { chained.at(t).equals(edge.at(first.at(t))) }
  }
}

// Extends a chain to `end`, along one piece of `first` and one line of `edge`.
fn Curve.extend_chain(edit self, first: Curve, at: Size, edge: TravelTime, next: Size, end: Ratio) {
  spec joint = (old self).last_moment()

  proved require at < first.pieces.size and is_chain(self, first, edge)
  proved require first.boundary(at).is_at_most(joint)
    and end.value().is_between(joint, first.boundary(at + 1))
  proved require edge.applies(next, first.pieces[at].line.at(joint))
  proved require edge.applies(next, first.pieces[at].line.at(end.value()))
  claim @start == old @start and @pieces.size > 0 and @last_moment() == end.value()
  claim is_chain(self, first, edge)

  piece = first.pieces[at]
  line = piece.line.then(edge.lines[next])
  proof follows_piece(first, at)
  prove every t: Rational {
    if t.is_between(joint, end.value()) { line.at(t).equals(edge.at(first.at(t))) }
  } by {
    prove edge.applies(next, piece.line.at(t))
    travel.follows_line(edge, next, piece.line.at(t))
    travel.later_never_arrives_earlier(edge, piece.line.at(t), first.at(t))
  }

  proof boundaries_rise(self, 0, @pieces.size)
  @extend(end, line)
}

// The earlier of two curves at each moment of the window that they share. Returns none if `offer`
// is nowhere earlier.
pub fn Curve.lower_envelope(self, offer: Curve) -> Curve? {
  proved require offer.spans(@start.value(), @last_moment())
  claim if result is some(envelope) {
    envelope.spans(@start.value(), @last_moment()) and is_envelope(envelope, self, offer)
  }

  claim if result is none {
    every t: Rational {
      if @covers(t) { @at(t).is_at_most(offer.at(t)) }
    }
  }

  var envelope = Curve.starting_at(@start), is_improved = false
  var walk = Lockstep(self, offer)

  // Curves have no jumps, so they compare at the start of a span as at the end of the last one.
  var at_start = offer.pieces[0].line.compare_at(@pieces[0].line, @start)
  proof {
    follows_piece(self, 0)
    follows_piece(offer, 0)
  }

  while walk.next() is some(Overlap { end, mine: kept, theirs: offered }) {
    spec joint = envelope.last_moment()

    invariant walk.mine == self and walk.theirs == offer and walk.reached == joint
    invariant envelope.start == @start and (walk.at_mine == 0 or envelope.pieces.size > 0)
    invariant is_order(at_start, offer.at(joint), @at(joint))
    invariant is_improved or is_unbeaten(envelope, self, offer)

    // What has been built so far is the earlier of the two at every moment.
    invariant is_envelope(envelope, self, offer)

    at_end = offered.line.compare_at(kept.line, end)
    spec before = envelope
    proof {
      ends_on_line(self, kept.line, before.last_moment(), end.value())
      ends_on_line(offer, offered.line, before.last_moment(), end.value())
      envelope_ends_lower(before, self, offer)
    }

    envelope.extend_lower(kept, offered, end, at_start, at_end)
    proof envelope_grows(before, envelope, self, kept.line, offer, offered.line)

    if at_start < 0 or at_end < 0 { is_improved = true }
    at_start = at_end
  }

  prove every t: Rational {
    if @covers(t) { envelope.covers(t) }
  }

  if is_improved { envelope } else { none }
}

pub spec fn is_envelope(envelope: Curve, a: Curve, b: Curve) -> Bool {
  opaque

  every t: Rational {
    if envelope.covers(t) { envelope.at(t).is_lesser_of(a.at(t), b.at(t)) }
  }
}

// Extends an envelope to `end` along the earlier of two pieces. `at_start` and `at_end` say how
// `offered` compares with `kept` at each end of that span.
fn Curve.extend_lower(
  edit self,
  kept: Piece,
  offered: Piece,
  end: Ratio,
  at_start: Int,
  at_end: Int,
) {
  spec was = old self
  spec joint = was.last_moment()

  proved require joint.is_at_most(end.value())
  proved require is_order(at_start, offered.line.at(joint), kept.line.at(joint))
  proved require is_order(at_end, offered.line.at(end.value()), kept.line.at(end.value()))
  proved require if was.pieces.size > 0 {
    was.at(joint).is_lesser_of(kept.line.at(joint), offered.line.at(joint))
  }

  claim @start == was.start and @pieces.size > 0 and @last_moment() == end.value()
  claim is_lower_extension(was, self, kept.line, offered.line)

  is_offered_last = at_end < 0 or (at_end == 0 and at_start < 0)
  last = if is_offered_last { offered } else { kept }
  other = if is_offered_last { kept } else { offered }
  if (at_start < 0 and at_end > 0) or (at_start > 0 and at_end < 0) {
    crossing = last.line.crossing(other.line) else panic("lines that swap places must cross")
    proof crosses_between(other.line, last.line, joint, end.value(), crossing.value())
    @extend(crossing, other.line)
    proof extends_lower(was, self, other, last)
  }

  spec middle = self
  prove last.line.at(middle.last_moment()).is_at_most(other.line.at(middle.last_moment()))
  @extend(end, last.line)
  proof {
    extends_lower(middle, self, last, other)
    if middle != was { extensions_join(was, middle, self, kept, offered) }
  }
}

// Whether this curve is the earlier at every moment of the window that they share, with no tie.
pub fn Curve.is_always_before(self, other: Curve) -> Bool {
  proved require other.spans(@start.value(), @last_moment())
  claim if result { @is_before_until(other, @last_moment()) }

  if @pieces[0].line.compare_at(other.pieces[0].line, @start) >= 0 { return false }

  var walk = Lockstep(self, other)
  spec var joint = @start.value()
  proof starts_before(self, other)
  while walk.next() is some(Overlap { end, mine, theirs }) {
    invariant walk.mine == self and walk.theirs == other and walk.reached == joint

    // This curve is the earlier at every moment so far.
    invariant @start.value().is_at_most(joint) and @is_before_until(other, joint)

    if mine.line.compare_at(theirs.line, end) >= 0 { return false }
    proof stays_before(self, mine.line, other, theirs.line, joint, end.value())
    spec joint = end.value()
  }

  true
}

pub spec fn Curve.is_before_until(self, other: Curve, end: Rational) -> Bool {
  opaque

  every t: Rational {
    if t.is_between(@start.value(), end) { @at(t).is_below(other.at(t)) }
  }
}

fn Curve.first_arrival(self) -> Ratio {
  claim @pieces.size > 0 and result.value().equals(@at(@start.value()))

  arrival = @pieces[0].line.arrival(@start)
  proof follows_piece(self, 0)
  arrival
}

pub fn Curve.has(self, departure: Ratio) -> Bool {
  claim result == @covers(departure.value())

  @pieces.size > 0 and @start.compare(departure) <= 0 and departure.compare(@end()) <= 0
}

pub fn Curve.shrink_to_fit(edit self) {
  claim self == old self

  @pieces.shrink_to_fit()
}

pub fn Curve.piece_start(self, index: Size) -> read Ratio {
  require index <= @pieces.size
  claim result.value() == @boundary(index)

  if index == 0 { @start } else { @pieces[index - 1].end }
}

pub fn Curve.end(self) -> read Ratio {
  claim result.value() == @last_moment()

  if @pieces.last() is some(last) { last.end } else { @start }
}

// Returns the position of the piece that applies from `departure` on, or of the last one at the
// end.
pub fn Curve.piece_after(self, departure: Ratio) -> Size {
  claim result < @pieces.size
  claim if @covers(departure.value()) {
    departure.value().is_between(@boundary(result), @boundary(result + 1))
  }

  index = @pieces.partition_point(piece => piece.end.compare(departure) <= 0)
  prove index == 0 or @pieces[index - 1].end.value().is_at_most(departure.value())
  min(index, @pieces.size - 1)
}

pub fn Curve.arrival(self, departure: Ratio) -> Ratio {
  proved require @covers(departure.value())
  claim result.value().equals(@at(departure.value()))

  index = @piece_after(departure)
  proof follows_piece(self, index)
  @pieces[index].line.arrival(departure)
}

pub spec fn Curve.duration_at(self, moment: Rational) -> Rational { @at(moment).minus(moment) }

// Whether no departure up to `end` takes less time than `duration`.
pub spec fn Curve.takes_at_least(self, duration: Rational, end: Rational) -> Bool {
  opaque

  every t: Rational {
    if t.is_between(@start.value(), end) { duration.is_at_most(@duration_at(t)) }
  }
}

// Returns the first of the departures whose trip is shortest. The duration is straight along each
// piece, so only their ends have to be tried.
pub fn Curve.quickest(self) -> Ratio {
  claim @covers(result.value()) and @takes_at_least(@duration_at(result.value()), @last_moment())

  var best = copy @start, shortest = @pieces[0].line.duration(@start)
  proof starts_shortest(self, shortest.value())
  for at, piece in @pieces {
    invariant @covers(best.value()) and shortest.value().equals(@duration_at(best.value()))
    invariant @takes_at_least(shortest.value(), @boundary(at))

    spec before = shortest.value()
    duration = piece.line.duration(piece.end)
    proof duration_at_end(self, at, duration.value())
    if duration.compare(shortest) < 0 {
      best = piece.end
      shortest = duration
    }

    proof stays_shortest(self, at, before, shortest.value())
  }

  best
}

pub fn Curve.shortest_duration(self) -> Ratio {
  departure = @quickest()
  @pieces[@piece_after(departure)].line.duration(departure)
}

// Whether `departure` arrives by `deadline`, and no later one in the window does.
pub spec fn Curve.is_latest_start(self, departure: Rational, deadline: Rational) -> Bool {
  @covers(departure) and every t: Rational {
    if @covers(t) { @at(t).is_at_most(deadline) == t.is_at_most(departure) }
  }
}

// Returns the last departure that arrives by `deadline`, or none if even the first is too late.
pub fn Curve.latest_start(self, deadline: Ratio) -> Ratio? {
  claim if result is some(departure) {
    @is_latest_start(departure.value(), deadline.value())
  } else {
    every t: Rational {
      if @covers(t) { deadline.value().is_below(@at(t)) }
    }
  }

  proof keeps_order(self)
  if @first_arrival().compare(deadline) > 0 { return none }

  in_time = @count_ending_by(deadline)
  proof if in_time > 0 { follows_piece(self, in_time - 1) }
  prove @at(@boundary(in_time)).is_at_most(deadline.value())
  late = @pieces.get(in_time) else return @end()
  departure = late.line.departure(deadline)
  proof meets_deadline_last(self, in_time, departure.value(), deadline.value())
  departure
}

// Returns the last departure that arrives when this one does, as by catching the same ferry.
pub fn Curve.last_as_good(self, departure: Ratio) -> Ratio {
  proved require @covers(departure.value())
  claim @is_latest_start(result.value(), @at(departure.value()))

  @latest_start(@arrival(departure)) else panic("the departure itself is in time")
}

// Returns how many pieces arrive by `deadline` from their ends.
fn Curve.count_ending_by(self, deadline: Ratio) -> Size {
  claim result <= @pieces.size
  claim result == 0 or @pieces[result - 1].ends_by(deadline.value())
  claim result == @pieces.size or not @pieces[result].ends_by(deadline.value())

  var range = Bisection { low: 0, high: @pieces.size }
  while range.middle() is some(at) {
    invariant range.low <= range.high <= @pieces.size

    // The piece before `low` is in time, and the one at `high` is late.
    invariant range.low == 0 or @pieces[range.low - 1].ends_by(deadline.value())
    invariant range.high == @pieces.size or not @pieces[range.high].ends_by(deadline.value())
    decreases range.high - range.low

    piece = @pieces[at]
    range.narrow(at, is_early: piece.line.arrival(piece.end).compare(deadline) <= 0)
  }

  range.low
}

spec fn Piece.ends_by(self, deadline: Rational) -> Bool {
  @line.at(@end.value()).is_at_most(deadline)
}
