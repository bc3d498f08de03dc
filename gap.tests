import ./travel { Point, TravelTime }

fn curve_of(points: [Point]) -> Curve {
  Curve.standstill(Fraction(0).ratio, Fraction(40).ratio).then(TravelTime(points))
}

fn worst_between(from: Int, to: Int) -> Text {
  humps = curve_of([Point(0, 10), Point(10, 15), Point(20, 10), Point(30, 15), Point(40, 10)])
  loss = worst_loss(humps, curve_of([Point(0, 10)]), Fraction(from).ratio, Fraction(to).ratio)
  "{loss.amount} at {loss.departure}"
}

test "the worst loss is the first of those that tie, among the departures that are asked about" {
  expect worst_between(0, 40) == "5 at 10"
  expect worst_between(11, 40) == "5 at 30"
  expect worst_between(11, 29) == "9/2 at 11"
  expect worst_between(12, 29) == "9/2 at 29"
  expect worst_between(20, 20) == "0 at 20"
  expect worst_between(40, 40) == "0 at 40"
}
