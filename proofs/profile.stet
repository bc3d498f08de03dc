// The lemmas behind the claims in profile.stet.
part of profile

internal proof fn has_stretch_at<Node: Key + Owned + Copy>(found: Profile<Node>, t: Rational) {
  claim if found.curve.covers(t) {
    any stretch in found.stretches { stretch.covers(t) }
  }

  if found.curve.covers(t)
      and found.stretches.find_where(stretch => t.is_at_most(stretch.end.value())) is some(index) {
    prove found.stretches[index].covers(t)
  }
}

internal proof fn is_in_window<Node: Key + Owned + Copy>(
  stretches: [Stretch<Node>],
  start: Rational,
  end: Rational,
  index: Int,
) {
  require tiles(stretches, start, end), 0 <= index < stretches.size
  claim start.is_at_most(stretches[index].start.value())
    and stretches[index].end.value().is_at_most(end)

  are_in_order(stretches, start, end, 0, index)
  are_in_order(stretches, start, end, index, stretches.size - 1)
}

internal proof fn are_in_order<Node: Key + Owned + Copy>(
  stretches: [Stretch<Node>],
  start: Rational,
  end: Rational,
  i: Int,
  j: Int,
) {
  require tiles(stretches, start, end), 0 <= i <= j < stretches.size
  decreases j - i
  claim stretches[i].start.value().is_at_most(stretches[j].start.value())
  claim stretches[i].end.value().is_at_most(stretches[j].end.value())

  if i < j { are_in_order(stretches, start, end, i, j - 1) }
}
