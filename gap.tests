import ./travel { Point, TravelTime }

fn curve_of(points: [Point]) -> Curve {
  Curve.standstill(Fraction(0).ratio, Fraction(40).ratio).then(TravelTime(points))
}

fn worst_between(from: Int, to: Int) -> Text {
  humps = curve_of([Point(0, 10), Point(10, 15), Point(20, 10), Point(30, 15), Point(40, 10)])
  loss = worst_loss(humps, curve_of([Point(0, 10)]), Fraction(from).ratio, Fraction(to).ratio)
  "{loss.amount} at {loss.departure}"
}

test "the worst loss is the first of those that tie, among the departures that are asked about" {
  expect worst_between(0, 40) == "5 at 10"
  expect worst_between(11, 40) == "5 at 30"
  expect worst_between(11, 29) == "9/2 at 11"
  expect worst_between(12, 29) == "9/2 at 29"
  expect worst_between(20, 20) == "0 at 20"
  expect worst_between(40, 40) == "0 at 40"
}

fn meeting_between(points: [Point], from: Int, to: Int) -> Fraction? {
  last_meeting(curve_of(points), curve_of([Point(0, 10)]), Fraction(from).ratio, Fraction(to).ratio)
    .map(moment => Fraction.from_ratio(moment))
}

test "the last meeting may be a crossing, a touch or the end of a tie" {
  expect meeting_between([Point(0, 5), Point(10, 20), Point(20, 30)], 0, 40) == Fraction(10, 3)
  expect meeting_between([Point(0, 5), Point(10, 15), Point(20, 10), Point(30, 15)], 0, 40)
    == Fraction(20)
  expect meeting_between([Point(20, 10), Point(30, 15)], 0, 40) == Fraction(20)
}

test "the last meeting is among the departures that are asked about" {
  expect meeting_between([Point(20, 10), Point(30, 15)], 0, 15) == Fraction(15)
  expect meeting_between([Point(20, 10), Point(30, 15)], 20, 40) == Fraction(20)
  expect meeting_between([Point(20, 10), Point(30, 15)], 21, 40) is none
}

fn keeps_up_from(points: [Point], from: Int) -> Fraction {
  last = keeps_up_until(curve_of(points), curve_of([Point(0, 10)]), Fraction(from).ratio)
  Fraction.from_ratio(last)
}

test "a curve keeps up through a touch or a tie, until it first falls behind" {
  expect keeps_up_from([Point(0, 5), Point(10, 20), Point(30, 0)], 0) == Fraction(10, 3)
  expect keeps_up_from([Point(0, 5), Point(10, 20), Point(30, 0)], 20) == Fraction(40)
  expect keeps_up_from([Point(0, 5), Point(10, 10), Point(20, 5)], 0) == Fraction(40)
  expect keeps_up_from([Point(20, 10), Point(30, 15)], each(0, 20)) == Fraction(20)
}
