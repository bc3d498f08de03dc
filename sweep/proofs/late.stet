// The invariants and lemmas behind the claims in late.stet.
part of late

// Whether `flat` stands in for the start of `here`, and could go on as `here` does.
spec fn leads_into(flat: Curve, here: Curve, best: Curve) -> Bool {
  flat.start == here.start
    and stands_in(flat, here, best)
    and if flat.pieces.size > 0 {
      flat.at(flat.last_moment()).equals(here.at(flat.last_moment()))
    }
}

// Whether the trip is over before `here` arrives, on the pieces from `first` up to `after`.
spec fn are_late(here: Curve, best: Curve, first: Int, after: Int) -> Bool {
  opaque

  0 <= first <= after <= here.pieces.size and every t: Rational {
    if t.is_between(here.boundary(first), here.boundary(after)) { best.at(t).is_below(here.at(t)) }
  }
}

proof fn run_is_inside(here: Curve, first: Int, after: Int) {
  require 0 <= first < after <= here.pieces.size
  claim here.covers(here.boundary(first)) and here.covers(here.boundary(after))
  claim here.boundary(first).is_at_most(here.boundary(after))

  curve.boundaries_rise(here, 0, first)
  curve.boundaries_rise(here, first, after)
  curve.boundaries_rise(here, after, here.pieces.size)
}

proof fn piece_may_be_late(here: Curve, best: Curve, at: Int) {
  require here.spans(best.start.value(), best.last_moment()), best.pieces.size > 0
  require 0 <= at < here.pieces.size

  spec (from, to) = (here.boundary(at), here.boundary(at + 1))

  claim best.covers(to)
  claim if best.at(to).is_below(here.pieces[at].line.at(from)) { are_late(here, best, at, at + 1) }

  run_is_inside(here, at, at + 1)
  curve.follows_piece(here, at)
  prove here.at(from).equals(here.pieces[at].line.at(from))
  prove every t: Rational {
    if t.is_between(from, to) {
      best.at(t).is_at_most(best.at(to)) and here.at(from).is_at_most(here.at(t))
    }
  } by {
    curve.keeps_order_of(best, t, to)
  }
}

proof fn opens_outside(
  gate: TravelTime,
  first: Point,
  last: Point,
  from: Rational,
  until: Rational,
) {
  require gate.is_steady_outside(first, last)
  require first.duration.value().top == 0, last.duration.value().top == 0
  require from.is_at_most(first.departure.value()), last.departure.value().is_at_most(until)
  claim is_instant_outside(gate, from, until)

  prove every t: Rational {
    if t.is_at_most(from) or until.is_at_most(t) { gate.at(t).equals(t) }
  } by {
    rational.zero_adds_nothing(t, first.duration.value())
  }
}

proof fn waits_in_run(
  here: Curve,
  best: Curve,
  first: Int,
  after: Int,
  run: Curve,
  gate: TravelTime,
  waited: Curve,
) {
  require 0 <= first < after <= here.pieces.size, are_late(here, best, first, after)

  spec (from, to) = (here.boundary(first), here.boundary(after))

  require run.spans(from, to), waited.spans(from, to)
  require is_instant_outside(gate, here.at(from), here.at(to))
  require every t: Rational {
    if run.covers(t) {
      run.at(t).equals(here.at(t)) and waited.at(t).equals(gate.at(run.at(t)))
    }
  }

  claim stands_in(waited, here, best)
  claim every t: Rational {
    if t.equals(from) or t.equals(to) { waited.at(t).equals(here.at(t)) }
  } by {
    run_is_inside(here, first, after)
    prove run.covers(t)
    curve.keeps_order_of(here, t, from)
    curve.keeps_order_of(here, t, to)
    prove gate.at(run.at(t)).equals(run.at(t))
  }

  prove every t: Rational {
    if waited.covers(t) {
      here.at(t).is_at_most(waited.at(t)) and best.at(t).is_below(here.at(t))
    }
  } by {
    travel.never_arrives_before_leaving(gate, run.at(t))
  }
}

proof fn joins_up(flat: Curve, here: Curve, best: Curve, next: Curve) {
  spec joint = flat.last_moment()

  require leads_into(flat, here, best), next.at(joint).equals(here.at(joint))

  claim if flat.pieces.size > 0 { flat.at(joint).equals(next.at(joint)) }
}

proof fn goes_on_standing_in(before: Curve, after: Curve, here: Curve, best: Curve, next: Curve) {
  spec (joint, end) = (before.last_moment(), after.last_moment())

  require leads_into(before, here, best), stands_in(next, here, best)
  require curve.is_splice(before, after, next), after.pieces.size > 0
  require next.covers(joint), end.is_between(joint, next.last_moment())
  require next.at(end).equals(here.at(end))

  claim leads_into(after, here, best)

  unfold curve.is_splice(before, after, next)
  unfold stands_in(before, here, best)
  prove every t: Rational {
    if after.covers(t) {
      (before.covers(t) and after.at(t).equals(before.at(t)))
        or (next.covers(t) and after.at(t).equals(next.at(t)))
    }
  }
}
