// The rules in NOTES.md that take several calls. Each function makes them as a user would, and its
// claims speak only of the network's routes, and not of the curve inside a profile. When those
// calls fail is claimed in rushhour.stet.
part proofs/proved

import ./core/curve
import ./core/rational { Rational }
import ./profile
import ./rushhour {
  Advice, AdviceError, EdgeId, Fraction, Loss, Network, Profile, QueryError, Route, StepError,
  Stretch, Trip,
}

// Rule 1: leaving later never arrives earlier, whichever routes the two searches choose.
pub fn later_is_never_earlier(
  network: Network<Int>,
  from: Int,
  to: Int,
  early: Fraction,
  late: Fraction,
) -> Bool fails QueryError {
  claim if succeeds and early.value().is_at_most(late.value()) { result }

  first = network.search(from, to, early)
  second = network.search(from, to, late) else return first is none
  proof rushhour.route_keeps_order(network, second.route, early.value(), late.value())
  first is some(sooner) and sooner.arrival.compare(second.arrival) <= 0
}

// Rule 2: anywhere in its window, a profile gives the arrival that a single search gives.
pub fn profile_equals_search(
  network: Network<Int>,
  from: Int,
  to: Int,
  start: Fraction,
  end: Fraction,
  departure: Fraction,
) -> Bool fails QueryError {
  claim if succeeds and departure.value().is_between(start.value(), end.value()) { result }

  single = network.search(from, to, departure)
  best = best_trip(network, from, to, start, end, departure) else return single is none
  searched = single else return false
  proof {
    rushhour.route_keeps_order(network, searched.route, best.departure.value(), departure.value())
    rushhour.route_keeps_order(network, best.route, departure.value(), best.departure.value())
  }

  best.arrival.compare(searched.arrival) == 0
}

// Rules 2 and 3: a profile's trip joins the two places, arrives when it says, and can't be beaten.
pub fn best_trip(
  network: Network<Int>,
  from: Int,
  to: Int,
  start: Fraction,
  end: Fraction,
  departure: Fraction,
) -> Trip<Int>? fails QueryError {
  claim if succeeds {
    if result is some(best) {
      best.departure.value().equals(departure.value()) and network.is_best_trip(from, to, best)
    } else {
      network.has_no_route(from, to) or not departure.value().is_between(start.value(), end.value())
    }
  }

  found = try network.profile(from, to, start, end)
  best = try found.at(departure)
  proof given_trip_is_best(network, from, to, found, best)
  best
}

// Rule 4: no moment of the window is left without a stretch.
pub fn covered_window(
  network: Network<Int>,
  from: Int,
  to: Int,
  start: Fraction,
  end: Fraction,
) -> Profile<Int>? fails QueryError {
  claim if succeeds and result is some(found) {
    every t: Rational {
      if t.is_between(start.value(), end.value()) {
        any stretch in found.stretches { stretch.covers(t) }
      }
    }
  }

  found = try network.profile(from, to, start, end)
  prove every t: Rational {
    if t.is_between(start.value(), end.value()) {
      any stretch in found.stretches { stretch.covers(t) }
    }
  } by {
    profile.has_stretch_at(found, t)
  }

  found
}

// Rule 5: the latest start meets the deadline, and after it, every route misses it.
pub fn latest_trip(
  network: Network<Int>,
  from: Int,
  to: Int,
  start: Fraction,
  end: Fraction,
  deadline: Fraction,
) -> Trip<Int>? fails QueryError {
  claim if succeeds and result is some(last) {
    last.departure.value().is_between(start.value(), end.value())
      and last.arrival.value().is_at_most(deadline.value())
      and network.is_best_trip(from, to, last)
  }

  claim if succeeds {
    every t: Rational {
      every route: Route<Int> {
        if t.is_between(start.value(), end.value())
            and network.is_route(route, from, to)
            and network.arrival_by(route, t).is_at_most(deadline.value()) {
          result is some(last) and t.is_at_most(last.departure.value())
        }
      }
    }
  }

  found = try network.profile(from, to, start, end)
  proof no_route_is_sooner(network, from, to, found)
  last = try found.latest_start(deadline)
  proof given_trip_is_best(network, from, to, found, last)
  last
}

// Rule 6: no departure in the window, by any route, is shorter than the quickest trip.
pub fn quickest_trip(
  network: Network<Int>,
  from: Int,
  to: Int,
  start: Fraction,
  end: Fraction,
) -> Trip<Int>? fails QueryError {
  claim if succeeds and result is some(best) {
    best.departure.value().is_between(start.value(), end.value())
      and network.is_best_trip(from, to, best)
  }

  claim if succeeds {
    every t: Rational {
      every route: Route<Int> {
        if t.is_between(start.value(), end.value()) and network.is_route(route, from, to) {
          result is some(best)
            and best.arrival.value()
              .minus(best.departure.value())
              .is_at_most(network.arrival_by(route, t).minus(t))
        }
      }
    }
  }

  found = try network.profile(from, to, start, end)
  proof no_route_is_sooner(network, from, to, found)
  best = found.quickest()
  proof given_trip_is_best(network, from, to, found, best)
  best
}

// Rule 8: no route stays best for longer than a stretch, and fewer couldn't cover the window.
pub fn fewest_stretches(
  network: Network<Int>,
  from: Int,
  to: Int,
  start: Fraction,
  end: Fraction,
) -> Profile<Int>? fails QueryError {
  spec question = Question { from, to, start: start.value(), end: end.value() }

  claim if succeeds and result is some(found) {
    question.is_covered_by(network, found.stretches)
      and network.are_longest(from, to, found.stretches, end.value())
      and every other: List<Stretch<Int>> {
        if question.is_covered_by(network, other) { found.stretches.size <= other.size }
      }
  }

  found = try network.profile(from, to, start, end)
  proof profile_covers(network, question, found)
  prove every other: List<Stretch<Int>> {
    if question.is_covered_by(network, other) { found.stretches.size <= other.size }
  } by {
    are_fewest(network, question, found.stretches, other)
  }

  found
}

// Rule 9: two networks of the same edges change route at the same moments, whatever their order.
pub fn order_is_ignored(
  first: Network<Int>,
  second: Network<Int>,
  from: Int,
  to: Int,
  start: Fraction,
  end: Fraction,
) -> (Profile<Int>, Profile<Int>)? fails QueryError {
  spec question = Question { from, to, start: start.value(), end: end.value() }
  spec are_alike = first.has_edges_of(second) and second.has_edges_of(first)

  claim if succeeds and are_alike and result is some((one, other)) {
    one.stretches.size == other.stretches.size and every i, stretch in one.stretches {
      stretch.end.value().equals(other.stretches[i].end.value())
    }
  }

  one = try fewest_stretches(first, from, to, start, end)
  other = try fewest_stretches(second, from, to, start, end)
  proof if are_alike {
    ends_no_sooner(first, second, question, one.stretches, other.stretches)
    ends_no_sooner(second, first, question, other.stretches, one.stretches)
  }

  (one, other)
}

// Rules 3 and 10: an advised trip really arrives when it says, and within the allowance of any
// other.
pub fn advised_trip(
  network: Network<Int>,
  from: Int,
  to: Int,
  start: Fraction,
  end: Fraction,
  allowance: Fraction,
  own: [List<EdgeId>],
  departure: Fraction,
) -> Trip<Int>? fails QueryError | AdviceError {
  claim if succeeds {
    if result is some(given) {
      leaves = given.departure.value()
      leaves.equals(departure.value())
        and network.is_real_trip(from, to, given)
        and every other: Route<Int> {
          if network.is_route(other, from, to) {
            given.arrival.value()
              .is_at_most(network.arrival_by(other, leaves).plus(allowance.value()))
          }
        }
    } else {
      network.has_no_route(from, to) or not departure.value().is_between(start.value(), end.value())
    }
  }

  advice = try network.advise(from, to, start, end, allowance, own)
  given = try advice.profile.at(departure)
  proof {
    given_trip_is_real(network, from, to, advice.profile, given)
    given_trip_is_good(network, from, to, advice.profile, given, allowance.value())
  }

  given
}

// Advice's worst loss is the most that any of its routes loses in its stretch, and the first.
pub fn advised_loss(
  network: Network<Int>,
  from: Int,
  to: Int,
  start: Fraction,
  end: Fraction,
  allowance: Fraction,
  own: [List<EdgeId>],
) -> (Advice<Int>, Loss)? fails QueryError | AdviceError {
  claim if succeeds and result is some((advice, loss)) {
    loss.departure.value().is_between(start.value(), end.value())
      and every stretch in advice.profile.stretches {
        network.loses_at_worst(from, to, stretch, loss)
      }
  }

  advice = try network.advise(from, to, start, end, allowance, own)
  loss = advice.worst_loss()
  spec window = advice.best.curve
  proof rushhour.loss_is_real(
    network,
    from,
    to,
    advice.profile,
    advice.best,
    window.start.value(),
    window.last_moment(),
    loss,
  )
  (advice, loss)
}

// Rules 1, 4, 10 and 12, for a driver who follows advice on the clock. Each change goes back to the
// last multiple of the step, unless that would break one of them.
pub fn advice_on_clock(
  network: Network<Int>,
  from: Int,
  to: Int,
  start: Fraction,
  end: Fraction,
  allowance: Fraction,
  own: [List<EdgeId>],
  step: Fraction,
) -> (Advice<Int>, List<Stretch<Int>>)? fails QueryError | AdviceError | StepError {
  claim if succeeds and result is some((advice, stretches)) {
    advised = advice.profile.stretches
    profile.tiles(stretches, start.value(), end.value())
      and advice.is_kept_by(stretches)
      and every i in 1..stretches.size {
        network.is_clock_change(
          from,
          to,
          advised[i - 1],
          advised[i],
          allowance.value(),
          step.value(),
          stretches[i].start,
        )
      }
  }

  claim if succeeds and result is some((_, stretches)) {
    never_overtakes(network, stretches) and every stretch in stretches {
      network.is_good_enough(from, to, stretch, allowance.value())
    }
  }

  advice = try network.advise(from, to, start, end, allowance, own)
  stretches = advice.on_clock(step)
  proof {
    prove every stretch in advice.profile.stretches {
      network.is_good_enough(from, to, stretch, allowance.value())
    }

    clock_is_harmless(network, from, to, advice, allowance.value(), step.value(), stretches)
  }

  (advice, stretches)
}

// Whether leaving later never arrives earlier, if each departure takes its stretch's route.
spec fn never_overtakes(network: Network<Int>, stretches: [Stretch<Int>]) -> Bool {
  opaque

  every first in stretches {
    every second in stretches {
      every early: Rational {
        every late: Rational {
          if first.covers(early) and second.covers(late) and early.is_below(late) {
            network.arrival_by(first.route, early)
              .is_at_most(network.arrival_by(second.route, late))
          }
        }
      }
    }
  }
}

// The next three hold of any profile that `is_followed`, as `follow` and `advise` claim theirs are.

// Rule 1: leaving later never arrives earlier, even across a change of route.
pub fn following_keeps_order(
  network: Network<Int>,
  from: Int,
  to: Int,
  found: Profile<Int>,
  early: Fraction,
  late: Fraction,
) -> (Trip<Int>, Trip<Int>)? {
  claim if network.is_followed(from, to, found) and result is some((first, second)) {
    network.is_real_trip(from, to, first)
      and network.is_real_trip(from, to, second)
      and if early.value().is_at_most(late.value()) {
        first.arrival.value().is_at_most(second.arrival.value())
      }
  }

  first = try found.at(early)
  second = try found.at(late)
  proof if network.is_followed(from, to, found) {
    curve.keeps_order_of(found.curve, early.value(), late.value())
    given_trip_is_real(network, from, to, found, first)
  }

  (first, second)
}

// Rule 5: the latest start meets the deadline, and after it, each stretch's route misses it.
pub fn latest_followed(
  network: Network<Int>,
  from: Int,
  to: Int,
  found: Profile<Int>,
  deadline: Fraction,
) -> Trip<Int>? {
  claim if network.is_followed(from, to, found) and result is some(last) {
    network.is_real_trip(from, to, last) and last.arrival.value().is_at_most(deadline.value())
  }

  claim if network.is_followed(from, to, found) {
    every stretch in found.stretches {
      every t: Rational {
        if stretch.covers(t) and network.arrival_by(stretch.route, t).is_at_most(deadline.value()) {
          result is some(last) and t.is_at_most(last.departure.value())
        }
      }
    }
  }

  proof if network.is_followed(from, to, found) { stretches_are_real(network, from, to, found) }
  last = try found.latest_start(deadline)
  proof if network.is_followed(from, to, found) {
    given_trip_is_real(network, from, to, found, last)
  }

  last
}

// Rule 6: no departure in a stretch, by its route, is shorter than the quickest trip.
pub fn quickest_followed(
  network: Network<Int>,
  from: Int,
  to: Int,
  found: Profile<Int>,
) -> Trip<Int> {
  spec duration = result.arrival.value().minus(result.departure.value())

  claim if network.is_followed(from, to, found) {
    network.is_real_trip(from, to, result) and every stretch in found.stretches {
      every t: Rational {
        if stretch.covers(t) {
          duration.is_at_most(network.arrival_by(stretch.route, t).minus(t))
        }
      }
    }
  }

  best = found.quickest()
  proof if network.is_followed(from, to, found) {
    stretches_are_real(network, from, to, found)
    given_trip_is_real(network, from, to, found, best)
  }

  best
}

spec data Question { from: Int, to: Int, start: Rational, end: Rational }

// Whether the stretches cover the window, and each has one best route throughout.
spec fn Question.is_covered_by(self, network: Network<Int>, stretches: [Stretch<Int>]) -> Bool {
  profile.tiles(stretches, @start, @end) and every stretch in stretches {
    network.stays_best(@from, @to, stretch.route, stretch.start.value(), stretch.end.value())
  }
}

proof fn no_route_is_sooner(network: Network<Int>, from: Int, to: Int, found: Profile<Int>) {
  require network.is_best_profile(from, to, found)
  claim every t: Rational {
    every route: Route<Int> {
      if found.curve.covers(t) and network.is_route(route, from, to) {
        found.curve.at(t).is_at_most(network.arrival_by(route, t))
          and found.curve.duration_at(t).is_at_most(network.arrival_by(route, t).minus(t))
      }
    }
  } by {
    profile.has_stretch_at(found, t)
    rational.differences_keep_order(found.curve.at(t), network.arrival_by(route, t), t)
  }
}

proof fn given_trip_is_best(
  network: Network<Int>,
  from: Int,
  to: Int,
  found: Profile<Int>,
  given: Trip<Int>,
) {
  spec leaves = given.departure.value()

  require network.is_best_profile(from, to, found), found.gives(given)

  claim network.is_best_trip(from, to, given)

  prove network.is_best(from, to, given.route, leaves, found.curve.at(leaves))
}
