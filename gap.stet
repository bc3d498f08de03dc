// Compares two curves over a part of the window that they share.
import ./curve { Curve }
import ./fraction { Fraction }
import ./line { Line }
import ./ratio { Ratio }

// Leaving at `departure` arrives later than the best route would, by `amount`.
pub data Loss { departure: Fraction, amount: Fraction }

// Some departures over which both curves are straight.
data Span { start: Ratio, end: Ratio, mine: Line, theirs: Line }

// Cuts the departures from `from` to `to` wherever either curve bends.
fn straight_spans(mine: Curve, theirs: Curve, from: Ratio, to: Ratio) -> List<Span> {
  var spans = List<Span>(), start = copy from
  var at_mine = mine.piece_after(from), at_theirs = theirs.piece_after(from)
  loop {
    my_piece = mine.pieces[at_mine]
    their_piece = theirs.pieces[at_theirs]
    order = my_piece.end.compare(their_piece.end)
    bend = if order <= 0 { my_piece.end } else { their_piece.end }
    is_last = to.compare(bend) <= 0
    end = if is_last { to } else { bend }
    spans.push(Span { start, end, mine: my_piece.line, theirs: their_piece.line })
    if is_last { return spans }

    start = end
    if order <= 0 { at_mine += 1 }
    if order >= 0 { at_theirs += 1 }
  }
}

// Returns the most that `mine` is behind `best`, from `from` to `to`, at the first departure that
// suffers it. The loss is straight along each span, so only their ends have to be tried.
pub fn worst_loss(mine: Curve, best: Curve, from: Ratio, to: Ratio) -> Loss {
  var departure = copy from, worst = mine.arrival(from).sub(best.arrival(from))
  for span in straight_spans(mine, best, from, to) {
    loss = span.mine.arrival(span.end).sub(span.theirs.arrival(span.end))
    if loss.compare(worst) > 0 {
      departure = span.end
      worst = loss
    }
  }

  Loss { departure: Fraction.from_ratio(departure), amount: Fraction.from_ratio(worst) }
}

// Returns the last departure from `from` to `to` at which the curves arrive together, or none if
// there's none. At `to`, `theirs` has to be no later than `mine`.
pub fn last_meeting(mine: Curve, theirs: Curve, from: Ratio, to: Ratio) -> Ratio? {
  for span in reverse straight_spans(mine, theirs, from, to) {
    if span.mine.compare_at(span.theirs, span.end) == 0 { return span.end }
    if span.mine.compare_at(span.theirs, span.start) <= 0 {
      return span.mine.crossing(span.theirs) else panic("lines that part must cross")
    }
  }

  none
}
