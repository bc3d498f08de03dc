// The lemmas behind the claims in travel.stet.
part of travel

internal proof fn equal_moments_arrive_together(edge: TravelTime, a: Rational, b: Rational) {
  claim if a.equals(b) { edge.at(a).equals(edge.at(b)) }

  later_never_arrives_earlier(edge, a, b)
}

internal proof fn follows_line(edge: TravelTime, index: Int, moment: Rational) {
  claim if edge.applies(index, moment) { edge.at(moment).equals(edge.lines[index].at(moment)) }

  if edge.applies(index, moment) {
    keeps_order(edge, index, moment, edge.first_line_at(moment), moment)
  }
}

proof fn keeps_order(edge: TravelTime, i: Int, early: Rational, j: Int, late: Rational) {
  require edge.applies(i, early), edge.applies(j, late), early.is_at_most(late)
  decreases (j - i).abs()
  claim edge.lines[i].at(early).is_at_most(edge.lines[j].at(late))

  if i < j {
    moments_rise(edge, i, j - 1)
    keeps_order(edge, i + 1, edge.moments[i].value(), j, late)
  }

  if j < i { moments_rise(edge, j, i - 1) }
}

proof fn moments_rise(edge: TravelTime, i: Int, j: Int) {
  require 0 <= i <= j < edge.moments.size
  claim edge.moments[i].value().is_at_most(edge.moments[j].value())
  claim if i < j { edge.moments[i].value().is_below(edge.moments[j].value()) }

  if i < j { moments_rise(edge, i, j - 1) }
}

proof fn enters_last(edge: TravelTime, index: Int, entry: Rational, deadline: Rational) {
  require 0 <= index <= edge.moments.size
  require index == 0 or edge.arrives_by(index - 1, deadline)
  require index == edge.moments.size or not edge.arrives_by(index, deadline)
  require edge.lines[index].scale.value() > 0, edge.lines[index].at(entry).equals(deadline)
  claim every t: Rational { edge.at(t).is_at_most(deadline) == t.is_at_most(entry) }

  if index > 0 {
    line.rises(edge.lines[index], entry, edge.moments[index - 1].value())
  }

  prove edge.applies(index, entry)
  follows_line(edge, index, entry)
  prove every t: Rational { edge.at(t).is_at_most(deadline) == t.is_at_most(entry) } by {
    later_never_arrives_earlier(edge, t, entry)
    follows_line(edge, index, t)
    line.rises(edge.lines[index], entry, t)
    if edge.moments.get(index) is some(next) {
      follows_line(edge, index, next.value())
      later_never_arrives_earlier(edge, next.value(), t)
    }
  }
}

spec fn is_delay(line: Line, point: Point) -> Bool {
  every t: Rational { line.at(t).equals(t.plus(point.duration.value())) }
}

proof fn holds_outside(edge: TravelTime, first: Point, last: Point) {
  spec count = edge.moments.size

  require count > 0
  require edge.moments[0].value() == first.leaves(), is_delay(edge.lines[0], first)
  require edge.moments[count - 1].value() == last.leaves(), is_delay(edge.lines[count], last)

  claim edge.is_steady_outside(first, last)

  prove every t: Rational {
    if t.is_at_most(first.leaves()) { edge.at(t).equals(t.plus(first.duration.value())) }
  } by {
    follows_line(edge, 0, t)
  }

  prove every t: Rational {
    if last.leaves().is_at_most(t) { edge.at(t).equals(t.plus(last.duration.value())) }
  } by {
    follows_line(edge, count, t)
  }
}

proof fn segment_is_straight(edge: TravelTime, index: Int, a: Point, b: Point) {
  require 0 < index < edge.moments.size
  require edge.moments[index - 1].value() == a.leaves(), edge.moments[index].value() == b.leaves()
  require edge.lines[index].at(a.leaves()).equals(a.arrives())
  require edge.lines[index].at(b.leaves()).equals(b.arrives())
  claim edge.is_straight(a, b)

  prove every t: Rational {
    if t.is_between(a.leaves(), b.leaves()) {
      are_in_line(a.leaves(), a.arrives(), b.leaves(), b.arrives(), t, edge.at(t))
    }
  } by {
    follows_line(edge, index, t)
    line.is_straight(
      edge.lines[index],
      a.leaves(),
      a.arrives(),
      b.leaves(),
      b.arrives(),
      t,
      edge.at(t),
    )
  }
}

proof fn segment_takes_time(segment: Line, a: Point, b: Point, t: Rational) {
  require a.duration.value().top >= 0, segment.at(a.leaves()).equals(a.arrives())
  require b.duration.value().top >= 0, segment.at(b.leaves()).equals(b.arrives())
  claim if t.is_between(a.leaves(), b.leaves()) { t.is_at_most(segment.at(t)) }

  rational.sum_is_no_less(a.leaves(), a.duration.value())
  rational.sum_is_no_less(b.leaves(), b.duration.value())
  line.takes_time_between(segment, a.leaves(), b.leaves(), t)
}
