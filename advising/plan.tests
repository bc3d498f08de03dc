import ../testing/helpers { graph_of, row_of }
import ../travel { Point, TravelTime }

// The plan from 0 to 40, for roads side by side, of which the first few are the driver's own.
fn plan_for(roads: List<List<Point>>, allowance: Int, own_count: Size = 0) -> Text {
  network = graph_of(row_of([roads]))
  routes = List.filled_by(roads.size, id => List.filled(1, Size(id)))
  window = Curve.standstill(Fraction(0).ratio, Fraction(40).ratio)
  curves = roads.map(points => window.then(TravelTime(points)))
  var best = copy curves[0]
  for arrivals in curves { best = best.lower_envelope(arrivals) else continue }

  stints = Plan(network, Candidates(network, routes, own_count, best, Fraction(allowance))).stints
  stints.map(stint => "{stint.start}..{stint.end} by {stint.candidate}").join(", ")
}

test "a change goes back to where the two routes last arrive together" {
  expect plan_for([[Point(20, 10), Point(30, 15)], [Point(0, 15), Point(10, 10)]], 2)
    == "0..20 by 0, 20..40 by 1"
}

test "a candidate that's good enough again later only lasts until its first break" {
  hump: List<Point> = [Point(10, 10), Point(15, 14), Point(20, 10)]
  late: List<Point> = [Point(25, 10), Point(35, 20)]
  expect plan_for([hump, late], 3) == "0..25 by 1, 25..40 by 0"
  expect plan_for([hump, late], 4) == "0..40 by 0"
}

test "of those that last equally long, it's the first of mine, or else the first that loses least" {
  roads = [13, 12, 11, 10, 10].map(duration => List.filled(1, Point(0, duration)))
  expect plan_for(roads, 3, own_count: 3) == "0..40 by 0"
  expect plan_for(roads, 2, own_count: 3) == "0..40 by 1"
  expect plan_for(roads, 2, own_count: 1) == "0..40 by 3"
}

test "candidates that run out together have each lost the whole allowance, so the first is taken" {
  first: List<Point> = [Point(20, 10), Point(24, 14), Point(28, 14), Point(29, 30)]
  second: List<Point> = [Point(0, 11), Point(27, 11), Point(29, 17)]
  last: List<Point> = [Point(0, 20), Point(10, 10)]
  expect plan_for([first, second, last], 4) == "0..20 by 0, 20..40 by 2"
  expect plan_for([second, first, last], 4) == "0..9 by 0, 9..40 by 2"
}

// The first lasts until 24. From then on, the third loses at most 1 and the second 2.
test "losses are compared from the moment of the choice, and not from where the change goes back to" {
  roads: List<List<Point>> = [
    [Point(20, 10), Point(40, 30)],
    [Point(0, 20), Point(8, 12)],
    [Point(0, 20), Point(21, 14), Point(24, 11)],
    [Point(0, 20), Point(19, 10), Point(30, 10), Point(31, 30)],
  ]
  expect plan_for(roads, 4) == "0..45/2 by 0, 45/2..40 by 2"
}
