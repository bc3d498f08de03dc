// Drops the detail from a node's curve where it's reached after the trip is over.
//
// A long wait at some hours puts far nodes in time for those departures. The rest of their curves
// can't matter, but would gain bends and digits at every edge. So a trip that's too late waits at
// the node until one is in time again, which makes that part of the curve flat.
part proofs/late

import ../core/curve { Curve }
import ../core/ratio { Ratio }
import ../core/rational { Rational }
import ../fraction { Fraction }
import ../travel { Point, TravelTime }

// This only affects speed. A run that's flattened still has about four pieces.
const shortest_run = 8

// Whether `flat` is nowhere earlier than `here`, and only later where `here` is later than `best`.
pub spec fn stands_in(flat: Curve, here: Curve, best: Curve) -> Bool {
  opaque

  every t: Rational {
    if flat.covers(t) {
      here.at(t).is_at_most(flat.at(t))
        and (flat.at(t).is_at_most(here.at(t)) or best.at(t).is_below(here.at(t)))
    }
  }
}

// Returns the curve with each long run of late pieces flattened, or none if it has no such run.
pub fn flattened(here: Curve, best: Curve) -> Curve? {
  proved require here.spans(best.start.value(), best.last_moment()) and best.pieces.size > 0
  claim if result is some(flat) {
    flat.spans(here.start.value(), here.last_moment()) and stands_in(flat, here, best)
  }

  var flat = Curve.starting_at(here.start), first: Size = 0
  while first < here.pieces.size {
    invariant flat.last_moment().is_at_most(here.boundary(min(first, here.pieces.size)))

    after = end_of_run(here, best, first)
    proof curve.boundaries_rise(here, first, after)
    if after - first >= shortest_run {
      add_flat_run(edit flat, here, first, after, proof_only(best))
    }

    // The piece that ended the run isn't late.
    proof curve.boundaries_rise(here, after, min(after + 1, here.pieces.size))
    first = after + 1
  }

  if flat.pieces.is_empty() { return none }
  catch_up(edit flat, here, here.end(), proof_only(best))
  flat
}

// Returns the position of the first piece from `first` on that isn't late, or else the curve's
// size.
fn end_of_run(here: Curve, best: Curve, first: Size) -> Size {
  proved require here.spans(best.start.value(), best.last_moment()) and best.pieces.size > 0
  proved require first <= here.pieces.size
  claim first <= result <= here.pieces.size
  claim result == first or are_late(here, best, first, result)

  var after = first
  while after < here.pieces.size and is_late(here, best, after) {
    invariant after == first or are_late(here, best, first, after)

    after += 1
  }

  after
}

// A piece is late if even its first departure arrives after its last one's trip is over. That
// misses some long pieces, but there can only be a few of those.
fn is_late(here: Curve, best: Curve, at: Size) -> Bool {
  proved require here.spans(best.start.value(), best.last_moment()) and best.pieces.size > 0
  proved require at < here.pieces.size
  claim if result { are_late(here, best, at, at + 1) }

  piece = here.pieces[at]
  proof piece_may_be_late(here, best, at)
  best.arrival(piece.end).compare(piece.line.arrival(here.piece_start(at))) < 0
}

// Goes on to the end of a run of late pieces, whose trips all wait for the last one.
fn add_flat_run(edit flat: Curve, here: Curve, first: Size, after: Size, best: ProofOnly<Curve>) {
  proved require first < after <= here.pieces.size and are_late(here, best, first, after)
  proved require leads_into(flat, here, best)
    and flat.last_moment().is_at_most(here.boundary(first))
  claim leads_into(flat, here, best) and flat.last_moment().is_at_most(here.boundary(after))

  (from, to) = (here.piece_start(first), here.piece_start(after))
  proof run_is_inside(here, first, after)
  gate = gate_between(here.arrival(from), here.arrival(to)) else return
  catch_up(edit flat, here, from, best)

  run = here.part(from, to)
  waited = run.then(gate)
  spec before = flat
  proof waits_in_run(here, best, first, after, run, gate, waited)
  proof joins_up(before, here, best, waited)
  flat.extend_along(waited, to)
  proof goes_on_standing_in(before, flat, here, best, waited)
}

// Returns a gate that's shut from just after `from` until just before `until`, or none if they're
// too close for that. Its moments are round, so that it adds few digits to a trip.
fn gate_between(from: Ratio, until: Ratio) -> TravelTime? {
  claim if result is some(gate) { is_instant_outside(gate, from.value(), until.value()) }

  no_time = Fraction(0)
  open = Point { departure: Fraction.from_ratio(from.rounded_up()), duration: no_time }
  reopened = Point { departure: Fraction.from_ratio(until.rounded_down()), duration: no_time }
  shuts = open.departure.add(Fraction(1, ratio.grains))
  if shuts.compare(reopened.departure) >= 0 { return none }

  shut = Point { departure: shuts, duration: reopened.departure.sub(shuts) }
  points = [open, shut, reopened]
  gate = TravelTime(points) catch _ { panic("a wait never arrives earlier") }
  proof opens_outside(gate, points[0], points[2], from.value(), until.value())
  gate
}

// Whether the gate takes no time up to `from`, or from `until` on.
spec fn is_instant_outside(gate: TravelTime, from: Rational, until: Rational) -> Bool {
  opaque

  every t: Rational {
    if t.is_at_most(from) or until.is_at_most(t) { gate.at(t).equals(t) }
  }
}

// Goes on to `end` as `here` does, unless it's there already.
fn catch_up(edit flat: Curve, here: Curve, end: Ratio, best: ProofOnly<Curve>) {
  proved require leads_into(flat, here, best) and here.pieces.size > 0
  proved require end.value().is_between(flat.last_moment(), here.last_moment())
  claim leads_into(flat, here, best) and flat.last_moment().equals(end.value())
  claim flat.start == here.start and ((old flat).pieces.size == 0 or flat.pieces.size > 0)

  if flat.end().compare(end) >= 0 { return }

  spec before = flat
  proof curve.keeps_order(flat)
  flat.extend_along(here, end)
  proof goes_on_standing_in(before, flat, here, best, here)
}
