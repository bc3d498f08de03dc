// The lemmas behind the rules on changes of route, and on following routes, in proved.stet.
part of proved

proof fn profile_covers(network: Network<Int>, question: Question, found: Profile<Int>) {
  require profile.tiles(found.stretches, question.start, question.end)
  require network.is_best_profile(question.from, question.to, found)
  claim question.is_covered_by(network, found.stretches)
}

proof fn are_fewest(
  network: Network<Int>,
  question: Question,
  longest: [Stretch<Int>],
  other: [Stretch<Int>],
) {
  require profile.tiles(longest, question.start, question.end),
    question.is_covered_by(network, other)
  require network.are_longest(question.from, question.to, longest, question.end)
  claim longest.size <= other.size

  if other.size < longest.size {
    keeps_ahead(network, question, longest, other, other.size - 1)
    unfold network.are_longest(question.from, question.to, longest, question.end)
  }
}

// Each of the longest stretches ends no sooner than the one in its position in any other cover.
proof fn keeps_ahead(
  network: Network<Int>,
  question: Question,
  longest: [Stretch<Int>],
  other: [Stretch<Int>],
  index: Int,
) {
  require profile.tiles(longest, question.start, question.end),
    question.is_covered_by(network, other)
  require network.are_longest(question.from, question.to, longest, question.end)
  require 0 <= index < longest.size, index < other.size
  decreases index
  claim other[index].end.value().is_at_most(longest[index].end.value())

  if index > 0 { keeps_ahead(network, question, longest, other, index - 1) }

  rival = other[index]
  begins = longest[index].start.value()
  prove rival.start.value().is_at_most(begins)
  profile.is_in_window(other, question.start, question.end, index)
  prove network.stays_best(question.from, question.to, rival.route, begins, rival.end.value())
}

proof fn twin_stays_best(
  network: Network<Int>,
  other: Network<Int>,
  from: Int,
  to: Int,
  route: Route<Int>,
  start: Rational,
  end: Rational,
) {
  spec twin = network.twin_of(other, route)

  require network.has_edges_of(other), other.has_edges_of(network)
  require other.stays_best(from, to, route, start, end)

  claim network.stays_best(from, to, twin, start, end)

  prove every t: Rational {
    if t.is_between(start, end) {
      network.is_best(from, to, twin, t, network.arrival_by(twin, t))
    }
  } by {
    rushhour.twin_arrives(network, other, route, from, to, t)
    prove every rival: Route<Int> {
      if network.is_route(rival, from, to) {
        other.arrival_by(route, t).is_at_most(network.arrival_by(rival, t))
      }
    } by {
      rushhour.twin_arrives(other, network, rival, from, to, t)
    }
  }
}

// The other network's stretches cover the window here too, by the twins of their routes.
proof fn ends_no_sooner(
  network: Network<Int>,
  other: Network<Int>,
  question: Question,
  longest: [Stretch<Int>],
  theirs: [Stretch<Int>],
) {
  require network.has_edges_of(other), other.has_edges_of(network)
  require profile.tiles(longest, question.start, question.end),
    question.is_covered_by(other, theirs)
  require network.are_longest(question.from, question.to, longest, question.end)
  claim longest.size <= theirs.size
    and every i, stretch in longest { theirs[i].end.value().is_at_most(stretch.end.value()) }

  twins =
    theirs.map(stretch => Stretch<Int> { ..stretch, route: network.twin_of(other, stretch.route) })
  prove every i, twin in twins {
    network.stays_best(question.from, question.to, twin.route, twin.start.value(), twin.end.value())
  } by {
    twin_stays_best(
      network,
      other,
      question.from,
      question.to,
      theirs[i].route,
      twin.start.value(),
      twin.end.value(),
    )
  }

  prove profile.tiles(twins, question.start, question.end)
  are_fewest(network, question, longest, twins)
  prove every i, stretch in longest { theirs[i].end.value().is_at_most(stretch.end.value()) } by {
    keeps_ahead(network, question, longest, twins, i)
  }
}

proof fn given_trip_is_real(
  network: Network<Int>,
  from: Int,
  to: Int,
  found: Profile<Int>,
  given: Trip<Int>,
) {
  require network.is_followed(from, to, found), found.gives(given)
  claim network.is_real_trip(from, to, given)
}

proof fn given_trip_is_good(
  network: Network<Int>,
  from: Int,
  to: Int,
  found: Profile<Int>,
  given: Trip<Int>,
  allowance: Rational,
) {
  spec leaves = given.departure.value()

  require found.gives(given)
  require every stretch in found.stretches { network.is_good_enough(from, to, stretch, allowance) }

  claim every other: Route<Int> {
    if network.is_route(other, from, to) {
      network.arrival_by(given.route, leaves)
        .is_at_most(network.arrival_by(other, leaves).plus(allowance))
    }
  }
}

proof fn stretches_are_real(network: Network<Int>, from: Int, to: Int, found: Profile<Int>) {
  require network.is_followed(from, to, found)
  claim every i, stretch in found.stretches {
    every t: Rational {
      if stretch.covers(t) {
        found.curve.covers(t)
          and found.curve.at(t).equals(network.arrival_by(stretch.route, t))
          and found.curve.duration_at(t).is_at_most(network.arrival_by(stretch.route, t).minus(t))
      }
    }
  } by {
    profile.is_in_window(found.stretches, found.curve.start.value(), found.curve.last_moment(), i)
    rational.differences_keep_order(found.curve.at(t), network.arrival_by(stretch.route, t), t)
  }
}

// Whether no stretch's route is ahead of the one before it, at the change between them.
spec fn changes_keep_order(network: Network<Int>, stretches: [Stretch<Int>]) -> Bool {
  every i in 1..stretches.size {
    t = stretches[i].start.value()
    network.arrival_by(stretches[i - 1].route, t)
      .is_at_most(network.arrival_by(stretches[i].route, t))
  }
}

proof fn clock_is_harmless(
  network: Network<Int>,
  from: Int,
  to: Int,
  advice: Advice<Int>,
  allowance: Rational,
  step: Rational,
  stretches: [Stretch<Int>],
) {
  spec advised = advice.profile.stretches

  require network.is_planned(from, to, advice, allowance),
    network.is_followed(from, to, advice.profile)
  require every stretch in advised { network.is_good_enough(from, to, stretch, allowance) }
  require advice.is_kept_by(stretches), advice.is_clocked_by(stretches, step)
  require stretches[0].start.value().equals(advised[0].start.value())

  claim every i in 1..stretches.size {
    network.is_clock_change(
      from,
      to,
      advised[i - 1],
      advised[i],
      allowance,
      step,
      stretches[i].start,
    )
  }

  claim never_overtakes(network, stretches)
  claim every stretch in stretches { network.is_good_enough(from, to, stretch, allowance) }

  prove every i in 1..stretches.size {
    network.is_clock_change(
      from,
      to,
      advised[i - 1],
      advised[i],
      allowance,
      step,
      stretches[i].start,
    )
  } by {
    rushhour.clock_change_is_real(network, from, to, advice, allowance, step, i, stretches[i].start)
  }

  prove every i, stretch in stretches { network.is_good_enough(from, to, stretch, allowance) } by {
    if i > 0 {
      change_is_harmless(network, from, to, advice.profile, allowance, step, i, stretch.start)
      part_is_good(
        network,
        from,
        to,
        Stretch { ..advised[i], start: stretch.start },
        stretch,
        allowance,
      )
    } else {
      part_is_good(network, from, to, advised[0], stretch, allowance)
    }
  }

  prove every i in 1..stretches.size {
    t = stretches[i].start.value()
    network.arrival_by(stretches[i - 1].route, t)
      .is_at_most(network.arrival_by(stretches[i].route, t))
  } by {
    change_is_harmless(network, from, to, advice.profile, allowance, step, i, stretches[i].start)
  }

  stretches_keep_order(
    network,
    stretches,
    advice.profile.curve.start.value(),
    advice.profile.curve.last_moment(),
  )
}

proof fn change_is_harmless(
  network: Network<Int>,
  from: Int,
  to: Int,
  found: Profile<Int>,
  allowance: Rational,
  step: Rational,
  index: Int,
  change: Fraction,
) {
  require network.is_followed(from, to, found), 0 < index < found.stretches.size

  spec (before, after) = (found.stretches[index - 1], found.stretches[index])

  require network.is_good_enough(from, to, after, allowance)
  require network.is_clock_change(from, to, before, after, allowance, step, change)

  claim network.is_good_enough(from, to, Stretch { ..after, start: change }, allowance)
  claim network.arrival_by(before.route, change.value())
    .is_at_most(network.arrival_by(after.route, change.value()))

  t = before.end.value()
  prove before.covers(t) and after.covers(t)
  prove network.arrival_by(before.route, t).is_at_most(network.arrival_by(after.route, t))
}

proof fn part_is_good(
  network: Network<Int>,
  from: Int,
  to: Int,
  whole: Stretch<Int>,
  inner: Stretch<Int>,
  allowance: Rational,
) {
  require network.is_good_enough(from, to, whole, allowance), inner.route == whole.route
  require whole.start.value().is_at_most(inner.start.value()),
    inner.end.value().is_at_most(whole.end.value())
  claim network.is_good_enough(from, to, inner, allowance)
}

proof fn stretches_keep_order(
  network: Network<Int>,
  stretches: [Stretch<Int>],
  start: Rational,
  end: Rational,
) {
  require profile.tiles(stretches, start, end), changes_keep_order(network, stretches)
  claim never_overtakes(network, stretches)

  prove every i, first in stretches {
    every j, second in stretches {
      every early: Rational {
        every late: Rational {
          if first.covers(early) and second.covers(late) and early.is_below(late) {
            network.arrival_by(first.route, early)
              .is_at_most(network.arrival_by(second.route, late))
          }
        }
      }
    }
  } by {
    if j < i { profile.are_in_order(stretches, start, end, j, i - 1) }
    keeps_order_across(network, stretches, start, end, i, j, early, late)
  }
}

proof fn keeps_order_across(
  network: Network<Int>,
  stretches: [Stretch<Int>],
  start: Rational,
  end: Rational,
  i: Int,
  j: Int,
  early: Rational,
  late: Rational,
) {
  require profile.tiles(stretches, start, end), changes_keep_order(network, stretches)
  require 0 <= i <= j < stretches.size
  require stretches[i].covers(early), stretches[j].covers(late), early.is_at_most(late)
  decreases j - i
  claim network.arrival_by(stretches[i].route, early)
    .is_at_most(network.arrival_by(stretches[j].route, late))

  if i == j {
    // Within a stretch, it's one route, and no route lets a later start arrive earlier.
    rushhour.route_keeps_order(network, stretches[j].route, early, late)
  } else {
    change = stretches[j].start.value()
    profile.are_in_order(stretches, start, end, i, j - 1)
    keeps_order_across(network, stretches, start, end, i, j - 1, early, change)
    rushhour.route_keeps_order(network, stretches[j].route, change, late)
  }
}
