import random
import ./testing/draw
import ./testing/helpers { just_after }
import ./testing/model

test "the duration varies in a straight line between points, and holds outside them" {
  road = TravelTime([Point(360, 20), Point(480, 50), Point(600, 30)])
  expect road.arrival(Fraction(-100)) == Fraction(-80)
  expect road.arrival(Fraction(360)) == Fraction(380)
  expect road.arrival(Fraction(361)) == Fraction(1525, 4)
  expect road.arrival(Fraction(480)) == Fraction(530)
  expect road.arrival(Fraction(540)) == Fraction(580)
  expect road.arrival(Fraction(9000)) == Fraction(9030)
}

test "an edge on which leaving later arrives earlier is refused" {
  expect TravelTime([Point(0, 5), Point(10, 30), Point(20, 19)]) fails :arrives_earlier(2)

  barely = Point {
    departure: Fraction(10),
    duration: Fraction(-1, Int.max_value()).add(Fraction(20)),
  }

  expect TravelTime([Point(0, 30), barely]) fails :arrives_earlier(1)
}

test "leaving later may arrive at the same moment, as when waiting for a gate to open" {
  gate = TravelTime([Point(0, 30), Point(10, 20)])
  expect gate.arrival(Fraction(each(0..=10))) == Fraction(30)
}

test "points that describe no travel time are refused" {
  expect TravelTime([]) fails :no_points
  expect TravelTime([Point(0, 1), Point(5, -1)]) fails :negative_duration(1)
  expect TravelTime.constant(Fraction(-1, 2)) fails :negative_duration(0)
  expect TravelTime([Point(5, 1), Point(0, 9)]) fails :out_of_order(1)
  expect TravelTime([Point(5, 1), Point(5, 9)]) fails :out_of_order(1)
}

test "a refusal names the point" {
  expect "{Refusal.negative_duration(3)}" == "point 3 has a negative duration"
}

fn reason_for(points: [Point]) -> Text {
  _ = TravelTime(points) catch refusal { return "{refusal}" }
  "accepted"
}

test "a refusal says what's wrong with the points" {
  expect reason_for([]) == "a travel time needs at least one point"
  expect reason_for([Point(5, 1), Point(5, 9)]) == "point 1 doesn't leave after the point before it"
  expect reason_for([Point(0, 30), Point(10, 19)])
    == "point 1 leaves later than the point before it, but arrives earlier"
}

test "arrivals agree with the model" (seed: u64) {
  var rng = random.new(seed)
  points = draw.travel_time(edit rng)
  road = TravelTime(points)
  for thirds in -10..90 {
    departure = Fraction(thirds, 3)
    expect road.arrival(departure) == model.arrival_over(points, departure)
  }
}

test "the latest entry is the last of those that wait for the same gate" {
  gate = TravelTime([Point(0, 30), Point(10, 20)])
  entries = [29, 30, 31].map(deadline => gate.latest_entry(Fraction(deadline).ratio))
  expect entries == [-1, 10, 11].map(entry => Fraction(entry).ratio)
}

test "the latest entry is in time and in lowest terms, and a later one is late" (seed: u64) {
  var rng = random.new(seed)
  points = draw.travel_time(edit rng)
  road = TravelTime(points)
  for thirds in -10..90 {
    deadline = Fraction(thirds, 3)
    found = road.latest_entry(deadline.ratio)
    entry = Fraction.from_ratio(found)
    soon_after = just_after(entry)
    expect found == entry.ratio and model.arrival_over(points, entry) == deadline
    expect model.arrival_over(points, soon_after).compare(deadline) > 0
  }
}
