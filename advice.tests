import ./helpers { describe, ferry_town, outline, ring_town }
import ./rushhour { EdgeId, Fraction, Network, Point, TravelTime }

fn to_work(allowance: Fraction, own: [List<EdgeId>] = []) -> Advice<Text> {
  ring_town().advise("home", "work", Fraction(400), Fraction(660), allowance, own)
    else panic("there's a route")
}

test "a small allowance changes route when the best profile does" {
  advice = to_work(Fraction(each(0, 3)))
  expect outline(advice.profile) == "400..414 [0], 414..546 [1, 2], 546..660 [0]"
  expect describe(advice.worst_loss()) == "0 at 400"
}

test "a larger allowance saves a change, and the trips are those that follow the advice" {
  advice = to_work(Fraction(5))
  trips = advice.profile
  expect outline(trips) == "400..546 [1, 2], 546..660 [0]"
  expect trips.at(Fraction(400))?.arrival == Fraction(867, 2)
  expect trips.at(Fraction(546))?.route.edges == [0]
  expect describe(advice.worst_loss()) == "7/2 at 400"
  expect trips.latest_start(Fraction(432)) is none
  expect advice.best.latest_start(Fraction(432))?.departure == Fraction(2008, 5)
}

test "of the routes that last the whole window, advice takes the one that loses least" {
  trips = to_work(Fraction(each(27, 40), 2)).profile
  expect outline(trips) == "400..660 [1, 2]" and trips.quickest().departure == Fraction(400)
}

test "advice prefers my own route, if it lasts as long" {
  expect outline(to_work(Fraction(20), [[0]]).profile) == "400..660 [0]"
  expect outline(to_work(Fraction(16), [[0]]).profile) == "400..660 [1, 2]"
}

test "advice for a single moment takes my route if it's good enough then" {
  (allowance, route, arrival) =
    each((Fraction(33, 2), "[0]", Fraction(530)), (Fraction(16), "[1, 2]", Fraction(1027, 2)))
  advice = ring_town().advise("home", "work", Fraction(480), Fraction(480), allowance, [[0]])
    else panic("there's a route")
  expect outline(advice.profile) == "480..480 {route}"
  expect advice.profile.at(Fraction(480))?.arrival == arrival
}

fn side_by_side(
  roads: List<List<Point>>,
  allowance: Fraction,
  own: [List<EdgeId>] = [],
) -> Advice<Text> {
  var network = Network<Text>()
  for points in roads { network.add_edge("a", "b", TravelTime(points)) }
  network.advise("a", "b", Fraction(0), Fraction(40), allowance, own) else panic("there's a route")
}

test "a route that's never best is only tried if it's mine" {
  roads: List<List<Point>> = [
    [Point(0, 10), Point(40, 30)],
    [Point(0, 19)],
    [Point(0, 30), Point(40, 10)],
    [Point(0, 12), Point(20, 21), Point(40, 12)],
  ]
  expect outline(side_by_side(roads, Fraction(1, 2)).profile) == "0..18 [0], 18..22 [1], 22..40 [2]"

  advice = side_by_side(roads, Fraction(each(1, 3)))
  expect outline(advice.profile) == "0..20 [0], 20..40 [2]"
  expect describe(advice.worst_loss()) == "1 at 20"

  mine = side_by_side(roads, Fraction(3), [[3]])
  expect outline(mine.profile) == "0..40 [3]" and describe(mine.worst_loss()) == "2 at 0"
}

test "advice changes at the end of a tie" {
  advice =
    side_by_side([[Point(20, 10), Point(30, 15)], [Point(0, 15), Point(10, 10)]], Fraction(2))
  expect outline(advice.profile) == "0..20 [0], 20..40 [1]"
}

test "my route to the ferry is only advised if I can afford to miss the boat" {
  (allowance, route, latest) = each((2, "[0, 2]", 15), (30, "[1, 2]", 14))
  advice = ferry_town().advise("a", "b", Fraction(0), Fraction(30), Fraction(allowance), [[1, 2]])
    else panic("there's a route")
  expect outline(advice.profile) == "0..30 {route}"
  expect advice.profile.latest_start(Fraction(30))?.departure == Fraction(latest)
}

test "advice to stay where I am may take my own loop" {
  (allowance, route) = each((19, "[]"), (20, "[1, 3]"))
  advice = ring_town()
      .advise("home", "home", Fraction(0), Fraction(9), Fraction(allowance), [[1, 3]])
    else panic("it's there")
  expect outline(advice.profile) == "0..9 {route}"
}

test "advice says which of my routes is at fault, and why" {
  expect to_work(Fraction(-1, 2), [[9]]) fails :negative_allowance
  expect to_work(Fraction(0), [[0], [1]]) fails :ends_elsewhere(1)
  expect to_work(Fraction(0), [[], [9]]) fails :ends_elsewhere(0)
  expect to_work(Fraction(0), [[0], [0], [1, 9]]) fails :broken_route(2, :unknown_edge(1))
  expect to_work(Fraction(0), [[1, 0]]) fails :broken_route(0, :starts_elsewhere(1))
  expect "{AdviceError.negative_allowance}" == "the allowance is negative"
  expect "{AdviceError.ends_elsewhere(1)}" == "route 1 doesn't end at the destination"
  expect "{AdviceError.broken_route(2, :unknown_edge(1))}"
    == "in route 2, the edge at position 1 isn't in the network"
}

test "there's no advice without a route, unless something is refused" {
  (town, early, late, negative) = (ring_town(), Fraction(400), Fraction(660), Fraction(-1))
  expect town.advise("work", "home", early, late, Fraction(0)) is none
  expect town.advise("work", "home", early, late, Fraction(0), [[]]) fails :ends_elsewhere(0)
  expect town.advise("work", "home", early, late, negative) fails :negative_allowance
  expect town.advise("work", "home", late, early, negative) fails :backward_window
  expect town.advise("work", "hoem", late, early, negative) fails :unknown_destination
  expect town.advise("wrok", "hoem", late, early, negative) fails :unknown_origin
}
