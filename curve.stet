// Arrival as a function of departure, over a window, made of straight pieces.
import big { Integer }
import ./line { Line }
import ./ratio { Ratio }
import ./travel { TravelTime }

// A piece starts where the one before it ends, so a curve can't have a gap. `route` is a number of
// the caller's choice, which says how the piece's arrivals are achieved.
pub data Piece { end: Ratio, line: Line, route: Size }

// Only a window that's a single moment has a piece of no length.
pub data Curve { start: Ratio, pieces: List<Piece> }

// The curve of a trip that goes nowhere, and so arrives as it leaves.
pub fn Curve.standstill(start: Ratio, end: Ratio, route: Size) -> Curve {
  line = Line {
    scale: Integer.from_int(1),
    shift: Integer.from_int(0),
    divisor: Integer.from_int(1),
  }

  Curve { start, pieces: [Piece { end, line, route }] }
}

// The curve of a trip along this one and then over an edge. A piece is cut wherever it reaches the
// edge at one of the edge's listed moments.
pub fn Curve.then(self, edge: TravelTime) -> Curve {
  var chained = Curve { start: @start, pieces: [] }
  var next = edge.line_after(@pieces[0].line.arrival(@start))
  for Piece { end, line, route } in @pieces {
    reached = line.arrival(end)
    while edge.moments.get(next) is some(moment) and moment.compare(reached) < 0 {
      cut = line.departure(moment)
      if cut.compare(chained.end()) > 0 { chained.extend(cut, line.then(edge.lines[next]), route) }
      next += 1
    }

    chained.extend(end, line.then(edge.lines[next]), route)
  }

  chained
}

pub fn Curve.end(self) -> read Ratio {
  if @pieces.last() is some(last) { last.end } else { @start }
}

// Adds a piece, or lengthens the last one if it's the same.
fn Curve.extend(edit self, take end: Ratio, take line: Line, route: Size) {
  if edit @pieces.last() is some(last) and last.route == route and last.line == line {
    last.end = end
  } else {
    @pieces.push(Piece { end, line, route })
  }
}
