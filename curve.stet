// Arrival as a function of departure, over a window, made of straight pieces.
import big { Integer }
import ./line { Line }
import ./ratio { Ratio }
import ./travel { TravelTime }

// A piece starts where the one before it ends, so a curve can't have a gap. `route` is a number of
// the caller's choice, which says how the piece's arrivals are achieved.
pub data Piece { end: Ratio, line: Line, route: Size }

// Only a window that's a single moment has a piece of no length.
pub data Curve { start: Ratio, pieces: List<Piece> }

// The curve of a trip that goes nowhere, and so arrives as it leaves.
pub fn Curve.standstill(start: Ratio, end: Ratio, route: Size) -> Curve {
  line = Line {
    scale: Integer.from_int(1),
    shift: Integer.from_int(0),
    divisor: Integer.from_int(1),
  }

  Curve { start, pieces: [Piece { end, line, route }] }
}

// The curve of a trip along this one and then over an edge. A piece is cut wherever it reaches the
// edge at one of the edge's listed moments.
pub fn Curve.then(self, edge: TravelTime) -> Curve {
  var chained = Curve { start: copy @start, pieces: [] }
  var next = edge.line_after(@first_arrival())
  for Piece { end, line, route } in @pieces {
    reached = line.arrival(end)
    while edge.moments.get(next) is some(moment) and moment.compare(reached) < 0 {
      cut = line.departure(moment)
      if cut.compare(chained.end()) > 0 { chained.extend(cut, line.then(edge.lines[next]), route) }
      next += 1
    }

    chained.extend(end, line.then(edge.lines[next]), route)
  }

  chained
}

// The earlier of two curves at each moment of the window that they share. Where they tie over a
// stretch, this one is kept. Returns none if `offer` is nowhere earlier.
pub fn Curve.lower_envelope(self, offer: Curve) -> Curve? {
  var envelope = Curve { start: @start, pieces: [] }, is_improved = false
  var at_kept = 0, at_offered = 0

  // Curves have no jumps, so they compare at the start of a span as at the end of the last one.
  var at_start = offer.pieces[0].line.compare_at(@pieces[0].line, @start)
  while at_kept < @pieces.size {
    kept = @pieces[at_kept]
    offered = offer.pieces[at_offered]
    order = kept.end.compare(offered.end)
    end = if order <= 0 { kept.end } else { offered.end }
    at_end = offered.line.compare_at(kept.line, end)

    if at_start * at_end < 0 {
      crossing = kept.line.crossing(offered.line) else panic("lines that swap places must cross")
      first = if at_start < 0 { offered } else { kept }
      envelope.extend(crossing, first.line, first.route)
    }

    last = if at_end < 0 or (at_end == 0 and at_start < 0) { offered } else { kept }
    envelope.extend(end, last.line, last.route)

    if at_start < 0 or at_end < 0 { is_improved = true }
    if order <= 0 { at_kept += 1 }
    if order >= 0 { at_offered += 1 }
    at_start = at_end
  }

  if is_improved { envelope } else { none }
}

pub fn Curve.first_arrival(self) -> Ratio { @pieces[0].line.arrival(@start) }

pub fn Curve.end(self) -> read Ratio {
  if @pieces.last() is some(last) { last.end } else { @start }
}

// Returns the position of the piece that applies from `departure` on, or of the last one at the
// end.
pub fn Curve.piece_after(self, departure: Ratio) -> Size {
  @pieces[..@pieces.size - 1].partition_point(piece => piece.end.compare(departure) <= 0)
}

// Returns the first of the departures whose trip is shortest. The duration is straight along each
// piece, so only their ends have to be tried.
pub fn Curve.quickest(self) -> read Ratio {
  var best: Size? = none, shortest = @pieces[0].line.duration(@start)
  for at, piece in @pieces {
    duration = piece.line.duration(piece.end)
    if duration.compare(shortest) < 0 {
      best = at
      shortest = duration
    }
  }

  if best is some(at) { @pieces[at].end } else { @start }
}

// Returns the last departure that arrives by `deadline`, or none if even the first is too late.
pub fn Curve.latest_start(self, deadline: Ratio) -> Ratio? {
  if @first_arrival().compare(deadline) > 0 { return none }

  in_time = @pieces.partition_point(piece => piece.line.arrival(piece.end).compare(deadline) <= 0)
  if @pieces.get(in_time) is some(late) { late.line.departure(deadline) } else { @end() }
}

// Adds a piece, or lengthens the last one if it's the same.
pub fn Curve.extend(edit self, take end: Ratio, take line: Line, route: Size) {
  if edit @pieces.last() is some(last) and last.route == route and last.line == line {
    last.end = end
  } else {
    @pieces.push(Piece { end, line, route })
  }
}
