// The lemmas behind the rules on changes of route, and on following routes, in proved.stet.
part of proved

proof fn profile_covers(network: Network<Int>, question: Question, found: Profile<Int>) {
  require profile.tiles(found.stretches, question.start, question.end)
  require network.is_best_profile(question.from, question.to, found)
  claim question.is_covered_by(network, found.stretches)
}

proof fn are_fewest(
  network: Network<Int>,
  question: Question,
  longest: [Stretch<Int>],
  other: [Stretch<Int>],
) {
  require profile.tiles(longest, question.start, question.end),
    question.is_covered_by(network, other)
  require network.are_longest(question.from, question.to, longest, question.end)
  claim longest.size <= other.size

  if other.size < longest.size {
    keeps_ahead(network, question, longest, other, other.size - 1)
    unfold network.are_longest(question.from, question.to, longest, question.end)
  }
}

// Each of the longest stretches ends no sooner than the one in its position in any other cover.
proof fn keeps_ahead(
  network: Network<Int>,
  question: Question,
  longest: [Stretch<Int>],
  other: [Stretch<Int>],
  index: Int,
) {
  require profile.tiles(longest, question.start, question.end),
    question.is_covered_by(network, other)
  require network.are_longest(question.from, question.to, longest, question.end)
  require 0 <= index < longest.size, index < other.size
  decreases index
  claim other[index].end.value().is_at_most(longest[index].end.value())

  if index > 0 { keeps_ahead(network, question, longest, other, index - 1) }

  rival = other[index]
  begins = longest[index].start.value()
  prove rival.start.value().is_at_most(begins)
  profile.is_in_window(other, question.start, question.end, index)
  prove network.stays_best(question.from, question.to, rival.route, begins, rival.end.value())
}

proof fn twin_stays_best(
  network: Network<Int>,
  other: Network<Int>,
  from: Int,
  to: Int,
  route: Route<Int>,
  start: Rational,
  end: Rational,
) {
  spec twin = network.twin_of(other, route)

  require network.has_edges_of(other), other.has_edges_of(network)
  require other.stays_best(from, to, route, start, end)

  claim network.stays_best(from, to, twin, start, end)

  prove every t: Rational {
    if t.is_between(start, end) {
      network.is_best(from, to, twin, t, network.arrival_by(twin, t))
    }
  } by {
    rushhour.twin_arrives(network, other, route, from, to, t)
    prove every rival: Route<Int> {
      if network.is_route(rival, from, to) {
        other.arrival_by(route, t).is_at_most(network.arrival_by(rival, t))
      }
    } by {
      rushhour.twin_arrives(other, network, rival, from, to, t)
    }
  }
}

// The other network's stretches cover the window here too, by the twins of their routes.
proof fn ends_no_sooner(
  network: Network<Int>,
  other: Network<Int>,
  question: Question,
  longest: [Stretch<Int>],
  theirs: [Stretch<Int>],
) {
  require network.has_edges_of(other), other.has_edges_of(network)
  require profile.tiles(longest, question.start, question.end),
    question.is_covered_by(other, theirs)
  require network.are_longest(question.from, question.to, longest, question.end)
  claim longest.size <= theirs.size
    and every i, stretch in longest { theirs[i].end.value().is_at_most(stretch.end.value()) }

  twins =
    theirs.map(stretch => Stretch<Int> { ..stretch, route: network.twin_of(other, stretch.route) })
  prove every i, twin in twins {
    network.stays_best(question.from, question.to, twin.route, twin.start.value(), twin.end.value())
  } by {
    twin_stays_best(
      network,
      other,
      question.from,
      question.to,
      theirs[i].route,
      twin.start.value(),
      twin.end.value(),
    )
  }

  prove profile.tiles(twins, question.start, question.end)
  are_fewest(network, question, longest, twins)
  prove every i, stretch in longest { theirs[i].end.value().is_at_most(stretch.end.value()) } by {
    keeps_ahead(network, question, longest, twins, i)
  }
}

proof fn given_trip_is_real(
  network: Network<Int>,
  from: Int,
  to: Int,
  found: Profile<Int>,
  given: Trip<Int>,
) {
  require network.is_followed(from, to, found), found.gives(given)
  claim network.is_real_trip(from, to, given)
}

proof fn given_trip_is_good(
  network: Network<Int>,
  from: Int,
  to: Int,
  found: Profile<Int>,
  given: Trip<Int>,
  allowance: Rational,
) {
  spec leaves = given.departure.value()

  require found.gives(given)
  require every stretch in found.stretches { network.is_good_enough(from, to, stretch, allowance) }

  claim every other: Route<Int> {
    if network.is_route(other, from, to) {
      network.arrival_by(given.route, leaves)
        .is_at_most(network.arrival_by(other, leaves).plus(allowance))
    }
  }
}

proof fn stretches_are_real(network: Network<Int>, from: Int, to: Int, found: Profile<Int>) {
  require network.is_followed(from, to, found)
  claim every i, stretch in found.stretches {
    every t: Rational {
      if stretch.covers(t) {
        found.curve.covers(t)
          and found.curve.at(t).equals(network.arrival_by(stretch.route, t))
          and found.curve.duration_at(t).is_at_most(network.arrival_by(stretch.route, t).minus(t))
      }
    }
  } by {
    profile.is_in_window(found.stretches, found.curve.start.value(), found.curve.last_moment(), i)
    rational.differences_keep_order(found.curve.at(t), network.arrival_by(stretch.route, t), t)
  }
}
