import random
import ./model { Town }

// The bridge takes 20 minutes at 6:00, 50 at 8:00 and 20 at 10:00. The ring road always takes 33.
fn commute() -> Network<Text> {
  var network = Network<Text>()
  network.add_edge("home", "work", TravelTime([Point(360, 20), Point(480, 50), Point(600, 20)]))
  network.add_edge("home", "ring", TravelTime.constant(Fraction(13)))
  network.add_edge("ring", "work", TravelTime.constant(Fraction(20)))
  network
}

fn network_of(town: Town) -> Network<Int> {
  var network = Network<Int>()
  for node in 0..town.node_count { network.add_node(node) }
  for road in town.roads {
    network.add_edge(road.from, road.to, TravelTime(road.points))
  }

  network
}

test "a search takes the bridge at dawn and the ring road at eight" {
  dawn = commute().search("home", "work", Fraction(361)) else panic("there's a route")
  expect dawn.route == Route<Text> { nodes: ["home", "work"], edges: [0] }
  expect dawn.duration() == Fraction(81, 4)

  eight = commute().search("home", "work", Fraction(480)) else panic("there's a route")
  expect eight.route == Route<Text> { nodes: ["home", "ring", "work"], edges: [1, 2] }
  expect eight.arrival == Fraction(513)
}

test "a search tells an unknown node from one that can't be reached" {
  expect commute().search("work", "home", Fraction(0)) is none
  expect commute().search("hoem", "work", Fraction(0)) fails :unknown_origin
  expect commute().search("home", "wrok", Fraction(0)) fails :unknown_destination
}

test "a search finds the best of all routes" (seed: u64) {
  var rng = random.new(seed)
  town = model.draw_town(edit rng)
  (from, to) = (rng.below(town.node_count), rng.below(town.node_count))
  departure = Fraction(rng.below(60) - 10, 3)

  found = network_of(town).search(from, to, departure)
  expect found?.arrival == town.earliest_arrival(from, to, departure)
  if found is some(best) {
    expect town.drive(from, to, best.route, departure) == best.arrival
  }
}
