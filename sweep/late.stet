// Drops the detail from a node's curve where it's reached after the trip is over.
//
// A long wait at some hours puts far nodes in time for those departures. The rest of their curves
// can't matter, but would gain bends and digits at every edge. So a trip that's too late waits at
// the node until one is in time again, which makes that part of the curve flat.
part proofs/late

import ../core/curve { Curve }
import ../core/ratio { Ratio }
import ../core/rational { Rational }
import ../travel { TravelTime }

// This only affects speed. A run that's flattened still has about four pieces.
const shortest_run = 8

// Whether `flat` is nowhere earlier than `here`, and only later where `here` is later than `best`.
pub spec fn stands_in(flat: Curve, here: Curve, best: Curve) -> Bool {
  opaque

  every t: Rational {
    if flat.covers(t) {
      here.at(t).is_at_most(flat.at(t))
        and (flat.at(t).is_at_most(here.at(t)) or best.at(t).is_below(here.at(t)))
    }
  }
}

// Returns the curve with each long run of late pieces flattened, or none if it has no such run.
pub fn flattened(here: Curve, best: Curve) -> Curve? {
  proved require here.spans(best.start.value(), best.last_moment()) and best.pieces.size > 0
  claim if result is some(flat) {
    flat.spans(here.start.value(), here.last_moment()) and stands_in(flat, here, best)
  }

  var flat = Curve.starting_at(here.start), first: Size = 0
  for at in 0..here.pieces.size + 1 {
    invariant flat.last_moment().is_at_most(here.boundary(min(first, here.pieces.size)))

    // The pieces from `first` on are late, so far.
    invariant first == at or at > here.pieces.size or are_late(here, best, first, at)

    if at < here.pieces.size and is_late(here, best, at) {
      proof stay_late(here, best, first, at)
      continue
    }

    proof curve.boundaries_rise(here, first, at)
    if at - first >= shortest_run { add_flat_run(edit flat, here, first, at, proof_only(best)) }
    proof curve.boundaries_rise(here, at, min(at + 1, here.pieces.size))
    first = at + 1
  }

  if flat.pieces.is_empty() { return none }
  catch_up(edit flat, here, here.end(), proof_only(best))
  flat
}

// A piece is late if even its first departure arrives after its last one's trip is over. That
// misses some long pieces, but there can only be a few of those.
fn is_late(here: Curve, best: Curve, at: Size) -> Bool {
  proved require here.spans(best.start.value(), best.last_moment()) and best.pieces.size > 0
  proved require at < here.pieces.size
  claim if result { are_late(here, best, at, at + 1) }

  piece = here.pieces[at]
  proof piece_may_be_late(here, best, at)
  best.arrival(piece.end).compare(piece.line.arrival(here.piece_start(at))) < 0
}

// Goes on to the end of a run of late pieces, whose trips all wait for the last one.
fn add_flat_run(edit flat: Curve, here: Curve, first: Size, after: Size, best: ProofOnly<Curve>) {
  proved require first < after <= here.pieces.size and are_late(here, best, first, after)
  proved require leads_into(flat, here, best)
    and flat.last_moment().is_at_most(here.boundary(first))
  claim leads_into(flat, here, best) and flat.last_moment().is_at_most(here.boundary(after))

  (from, to) = (here.piece_start(first), here.piece_start(after))
  proof run_is_inside(here, first, after)
  gate = TravelTime.gate(here.arrival(from), here.arrival(to)) else return
  catch_up(edit flat, here, from, best)

  run = here.part(from, to)
  waited = run.then(gate)
  spec before = flat
  proof waits_in_run(here, best, first, after, run, gate, waited)
  proof joins_up(before, here, best, waited)
  flat.extend_along(waited, to)
  proof goes_on_standing_in(before, flat, here, best, waited)
}

// Goes on to `end` as `here` does, unless it's there already.
fn catch_up(edit flat: Curve, here: Curve, end: Ratio, best: ProofOnly<Curve>) {
  proved require leads_into(flat, here, best) and here.pieces.size > 0
  proved require end.value().is_between(flat.last_moment(), here.last_moment())
  claim leads_into(flat, here, best) and flat.last_moment().equals(end.value())
  claim flat.start == here.start and ((old flat).pieces.size == 0 or flat.pieces.size > 0)

  if flat.end().compare(end) >= 0 { return }

  spec before = flat
  proof curve.keeps_order(flat)
  flat.extend_along(here, end)
  proof goes_on_standing_in(before, flat, here, best, here)
}
