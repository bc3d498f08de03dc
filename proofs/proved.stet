// The lemmas behind the rules on changes of route in proved.stet.
part of proved

proof fn profile_covers(network: Network<Int>, question: Question, found: Profile<Int>) {
  require profile.tiles(found.stretches, question.start, question.end)
  require network.is_best_profile(question.from, question.to, found)
  claim question.is_covered_by(network, found.stretches)

  unfold network.is_best_profile(question.from, question.to, found)
}

proof fn are_fewest(
  network: Network<Int>,
  question: Question,
  longest: [Stretch<Int>],
  other: [Stretch<Int>],
) {
  require profile.tiles(longest, question.start, question.end),
    question.is_covered_by(network, other)
  require network.are_longest(question.from, question.to, longest, question.end)
  claim longest.size <= other.size

  if other.size < longest.size {
    keeps_ahead(network, question, longest, other, other.size - 1)
    unfold network.are_longest(question.from, question.to, longest, question.end)
  }
}

// Each of the longest stretches ends no sooner than the one in its position in any other cover.
proof fn keeps_ahead(
  network: Network<Int>,
  question: Question,
  longest: [Stretch<Int>],
  other: [Stretch<Int>],
  index: Int,
) {
  require profile.tiles(longest, question.start, question.end),
    question.is_covered_by(network, other)
  require network.are_longest(question.from, question.to, longest, question.end)
  require 0 <= index < longest.size, index < other.size
  decreases index
  claim other[index].end.value().is_at_most(longest[index].end.value())

  if index > 0 { keeps_ahead(network, question, longest, other, index - 1) }

  rival = other[index]
  begins = longest[index].start.value()
  prove rival.start.value().is_at_most(begins)
  profile.is_in_window(other, question.start, question.end, index)
  prove network.stays_best(question.from, question.to, rival.route, begins, rival.end.value()) by {
    unfold network.stays_best(
      question.from,
      question.to,
      rival.route,
      rival.start.value(),
      rival.end.value(),
    )
  }

  unfold network.are_longest(question.from, question.to, longest, question.end)
}
