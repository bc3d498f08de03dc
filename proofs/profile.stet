// The lemmas behind the claims in profile.stet.
part of profile

internal proof fn has_stretch_at<Node: Key + Owned + Copy>(found: Profile<Node>, t: Rational) {
  claim if found.curve.covers(t) {
    any stretch in found.stretches { stretch.covers(t) }
  }

  if found.curve.covers(t)
      and found.stretches.find_where(stretch => t.is_at_most(stretch.end.value())) is some(index) {
    prove found.stretches[index].covers(t)
  }
}
