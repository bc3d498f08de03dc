import random
import ../rushhour { Fraction, Network, Point, Stretch, TravelTime }
import ../testing/draw
import ../testing/helpers { graph_of, network_of, outline, spread }
import ../testing/model { Road, Town }
import ../testing/streets { grid_streets, isle, mesh_of, mesh_with_ferries }

test "a route crosses a mesh of edges that take no time by the fewest, in any order of edges" {
  var streets = grid_streets(40), rng = random.new(1)
  for _ in 0..each(0..3) { rng.shuffle(edit streets) }

  var mesh = mesh_of(streets, duration: 0)
  (pier, start, end) = (40 * 40 - 1, Fraction(0), Fraction(100))
  across = mesh.profile(0, pier, start, end) else panic("there's a route")
  expect across.stretches.map(stretch => stretch.route.edges.size) == [78]

  mesh.add_edge(pier, isle, TravelTime([Point(0, 60), Point(50, 10)]))
  advice = mesh.advise(0, isle, start, end, Fraction(5)) else panic("there's a route")
  expect advice.best.stretches.map(stretch => stretch.route.edges.size) == [79]
  expect advice.profile.stretches.map(stretch => stretch.route.edges.size) == [79]
}

test "no part of a best route that never takes any time could have fewer edges" (seed: u64) {
  var rng = random.new(seed)
  town = draw.mesh(edit rng)
  last = town.node_count - 1
  found =
    network_of(town).profile(0, last, Fraction(-5), Fraction(30)) else panic("there's a route")
  for Stretch { start, end, route } in found.stretches {
    for first in 0..route.edges.size {
      for at in first..route.edges.size {
        if not town.roads[route.edges[at]].takes_no_time() { break }
        expect town.fewest_instant_roads(route.nodes[first], route.nodes[at + 1]) == at + 1 - first
      }
    }

    // Driving a route checks that it visits no node twice.
    for departure in spread(start, end, 3) {
      expect town.drive(0, last, route, departure) == town.settled_arrival(0, last, departure)
    }
  }
}

// slow/large.stet has the same with a mesh of 100 by 100.
test "each of many stretches crosses a mesh by the fewest edges" {
  mesh = mesh_with_ferries(12)
  found = mesh.profile(0, isle, Fraction(0), Fraction(10_000)) else panic("there's a route")
  expect found.stretches.size == 1001
  expect found.stretches[0].end == Fraction(4) and found.stretches[1].end == Fraction(16)
  expect found.stretches.all(stretch => stretch.route.edges.size == 23)
}

test "a route of my own isn't shortened" {
  var network = Network<Text>()
  for (from, to, duration) in [("a", "b", 0), ("b", "c", 0), ("a", "c", 0), ("c", "d", 10)] {
    network.add_edge(from, to, TravelTime.constant(Fraction(duration)))
  }

  (start, end, allowance) = (Fraction(0), Fraction(9), Fraction(0))
  expect network.profile("a", "d", start, end).map(outline) == "0..9 [2, 3]"
  expect outline(network.follow("a", [0, 1, 3], start, end)) == "0..9 [0, 1, 3]"

  plain = network.advise("a", "d", start, end, allowance) else panic("there's a route")
  mine = network.advise("a", "d", start, end, allowance, [[0, 1, 3]]) else panic("there's a route")
  expect outline(plain.profile) == "0..9 [2, 3]" and outline(mine.profile) == "0..9 [0, 1, 3]"
}

// The shortcut from 2 to 5 is by 0, and that's on the route already.
test "a shortcut that crosses the route cuts out the loop" {
  var town = Town { node_count: 6, roads: [] }
  for (from, to, duration) in [
    (0, 1, 1),
    (1, 2, 1),
    (2, 3, 0),
    (3, 4, 0),
    (4, 5, 0),
    (2, 0, 0),
    (0, 5, 0),
  ] {
    town.roads.push(Road { from, to, points: [Point(0, duration)] })
  }

  expect shortened(graph_of(town), 0, proof_only(5), [0, 1, 2, 3, 4]) == [6]
}
