// Walks two curves at once, from each bend of either to the next. It's lazy, so a caller that stops
// early takes time only for the pieces so far.
import ./curve { Curve, Piece }
import ./ratio { Ratio }
import ./rational { Rational }

// The departures up to `end` that a piece of each curve share.
pub data Overlap { end: read Ratio, mine: read Piece, theirs: read Piece }

// The walk ends with `mine`, so `theirs` has to go on at least as long.
pub type Lockstep {
  pub readonly mine: read Curve,
  pub readonly theirs: read Curve,
  pub readonly at_mine: Size,
  at_theirs: Size,
  pub readonly reached: ProofOnly<Rational>,
}
  claim @mine.has_reached(@at_mine, @reached) and @theirs.has_reached(@at_theirs, @reached)

// Starts at the beginning of the window that the curves share.
pub fn Lockstep.new(mine: Curve, theirs: Curve) -> Lockstep {
  proved require theirs.start.value().equals(mine.start.value())
  claim result.mine == mine and result.theirs == theirs
  claim result.at_mine == 0 and result.reached == mine.start.value()

  Lockstep { mine, theirs, at_mine: 0, at_theirs: 0, reached: proof_only(mine.start.value()) }
}

pub fn Lockstep.starting_at(mine: Curve, theirs: Curve, start: Ratio) -> Lockstep {
  proved require mine.covers(start.value()) and theirs.covers(start.value())
  claim result.mine == mine and result.theirs == theirs and result.reached == start.value()

  Lockstep {
    mine,
    theirs,
    at_mine: mine.piece_after(start),
    at_theirs: theirs.piece_after(start),
    reached: proof_only(start.value()),
  }
}

// Returns the next overlap. It's inline because this is the inner loop of a sweep.
pub inline fn Lockstep.next(edit self) -> Overlap? {
  spec from = old @reached

  claim @mine == old @mine and @theirs == old @theirs
  claim if result is some(overlap) {
    @reached == overlap.end.value()
      and @reached.is_between(from, @mine.last_moment())
      and @mine.follows(overlap.mine.line, from, @reached)
      and @theirs.follows(overlap.theirs.line, from, @reached)
  } else {
    old @at_mine == @mine.pieces.size and from.equals(@mine.last_moment())
  }

  mine = try @mine.pieces.get(@at_mine)
  theirs = @theirs.pieces[@at_theirs]
  order = mine.end.compare(theirs.end)
  end = if order <= 0 { mine.end } else { theirs.end }
  prove from.is_at_most(end.value())

  proof {
    curve.boundaries_rise(@mine, @at_mine + 1, @mine.pieces.size)
    curve.stays_on_piece(@mine, @at_mine, from, end.value())
    curve.stays_on_piece(@theirs, @at_theirs, from, end.value())
  }

  if order <= 0 { @at_mine += 1 }
  if order >= 0 { @at_theirs += 1 }
  @reached = proof_only(end.value())
  Overlap { end, mine, theirs }
}
