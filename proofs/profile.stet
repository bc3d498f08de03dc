// The lemmas behind the claims in profile.stet.
part of profile

internal spec fn is_named(best: Curve, route: Size, from: Rational, to: Rational) -> Bool {
  opaque

  every t: Rational {
    if t.is_between(from, to) { best.names(route, t) }
  }
}

internal proof fn has_stretch_at<Node: Key + Owned + Copy>(found: Profile<Node>, t: Rational) {
  claim if found.curve.covers(t) {
    any stretch in found.stretches { stretch.covers(t) }
  }

  if found.curve.covers(t)
      and found.stretches.find_where(stretch => t.is_at_most(stretch.end.value())) is some(index) {
    prove found.stretches[index].covers(t)
  }
}

proof fn stretch_goes_on(best: Curve, index: Int, start: Rational) {
  require 0 <= index < best.pieces.size

  spec end = best.boundary(index + 1)

  require is_named(best, best.pieces[index].route, start, best.boundary(index))

  claim every same: Rational {
    if same.equals(end) {
      is_named(best, best.pieces[index].route, start, same)
        and if best.pieces.get(index + 1) is some(next) { is_named(best, next.route, same, end) }
    }
  }

  curve.names_piece(best, index)
  if index + 1 < best.pieces.size { curve.names_piece(best, index + 1) }
}
