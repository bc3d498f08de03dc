// What the tests of the package's calls share.
import ../core/graph { Edge, Graph }
import ../rushhour { Fraction, Loss, Network, Point, Profile, Stretch, TravelTime }
import ./model { Road, Town }

pub fn network_of(town: Town) -> Network<Int> {
  var network = Network<Int>()
  for node in 0..town.node_count { network.add_node(node) }
  for road in town.roads {
    network.add_edge(road.from, road.to, TravelTime(road.points))
  }

  network
}

pub fn graph_of(town: Town) -> Graph {
  var roads = Graph()
  for _ in 0..town.node_count { roads.add_node() }
  for road in town.roads {
    _ = roads.add_edge(Edge { from: road.from, to: road.to, travel_time: TravelTime(road.points) })
  }

  roads
}

// README.md's town, with each moment and duration multiplied by `unit`. The best way to work is the
// bridge, then the ring road at 414, and then the bridge again at 546.
pub fn ring_town(unit: Fraction = Fraction(1)) -> Network<Text> {
  bridge = [Point(360, 20), Point(480, 50), Point(600, 20)].map(point => {
    Point { departure: point.departure.mul(unit), duration: point.duration.mul(unit) }
  })

  var network = Network<Text>()
  network.add_edge("home", "work", TravelTime(bridge))
  network.add_edge("home", "ring", TravelTime.constant(Fraction(13).mul(unit)))
  network.add_edge("ring", "work", TravelTime.constant(Fraction(41, 2).mul(unit)))
  network
}

// The same, with edge 3 from the ring road back home.
pub fn looped_town() -> Network<Text> {
  var network = ring_town()
  network.add_edge("ring", "home", TravelTime.constant(Fraction(7)))
  network
}

// Two roads lead to the pier. From the slower one, a trip that leaves after 14 misses the boat.
pub fn ferry_town() -> Network<Text> {
  var network = Network<Text>()
  network.add_edge("a", "m", TravelTime.constant(Fraction(5)))
  network.add_edge("a", "m", TravelTime.constant(Fraction(6)))
  network.add_edge("m", "b", TravelTime([
    Point(0, 30),
    Point(20, 10),
    Point(21, 39),
    Point(50, 10),
  ]))
  network
}

// A row of nodes from 0, with the roads that lie side by side from each to the next.
pub fn row_of(hops: List<List<List<Point>>>) -> Town {
  var town = Town { node_count: hops.size + 1, roads: [] }
  for from, hop in hops {
    for points in hop { town.roads.push(Road { from, to: from + 1, points }) }
  }

  town
}

// The best profile from home to work.
pub fn profile_of(network: Network<Text>, start: Int, end: Int) -> Profile<Text> {
  network.profile("home", "work", Fraction(start), Fraction(end)) else panic("there's a route")
}

// Checks each stretch of the trip from a town's first node to its last.
pub fn expect_best_across(town: Town, start: Int, end: Int) {
  (network, last) = (network_of(town), town.node_count - 1)
  found = network.profile(0, last, Fraction(start), Fraction(end)) else panic("there's a route")
  for stretch in found.stretches {
    for departure in spread(stretch.start, stretch.end, 4) {
      arrival = town.settled_arrival(0, last, departure)
      single = network.search(0, last, departure) else panic("there's a route")
      expect found.at(departure)?.arrival == arrival and single.arrival == arrival
      expect town.drive(0, last, stretch.route, departure) == arrival
      expect town.drive(0, last, single.route, departure) == arrival
    }

    soon_after = just_after(stretch.end)
    if found.at(soon_after) is some(best) {
      expect town.drive(0, last, stretch.route, soon_after) != best.arrival
    }
  }
}

pub fn describe(loss: Loss) -> Text { "{loss.amount} at {loss.departure}" }

pub fn outline<Node: Key + Owned + Copy>(found: Profile<Node>) -> Text {
  outline_stretches(found.stretches)
}

pub fn outline_stretches<Node: Key + Owned + Copy>(stretches: [Stretch<Node>]) -> Text {
  stretches.map(each => "{each.start}..{each.end} {each.route.edges}").join(", ")
}

// Evenly spaced moments, with both ends.
pub fn spread(start: Fraction, end: Fraction, steps: Int) -> List<Fraction> {
  List.filled_by(steps + 1, step => start.add(end.sub(start).mul(Fraction(step, steps))))
}

// A moment that's later, but by less than any other difference in a test.
pub fn just_after(moment: Fraction) -> Fraction { moment.add(Fraction(1, Int.max_value())) }

pub fn longest_duration(found: Profile<Int>) -> Fraction {
  var longest = Fraction(0)
  for point in found.points() {
    if point.duration.compare(longest) > 0 { longest = point.duration }
  }

  longest
}
