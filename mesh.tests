import random
import ./helpers { grid_streets }
import ./rushhour { Fraction, Network, Point, TravelTime }

const corner = (0, 0)
const isle = (-1, 0)

fn mesh_of(streets: [((Int, Int), (Int, Int))]) -> Network<(Int, Int)> {
  instant = TravelTime.constant(Fraction(0))
  var network = Network<(Int, Int)>()
  for (from, to) in streets { network.add_edge(from, to, instant) }
  network
}

test "a route crosses a mesh of edges that take no time by the fewest, in any order of edges" {
  var streets = grid_streets(40), rng = random.new(1)
  for _ in 0..each(0..3) { rng.shuffle(edit streets) }

  var mesh = mesh_of(streets)
  (start, end) = (Fraction(0), Fraction(100))
  across = mesh.profile(corner, (39, 39), start, end) else panic("there's a route")
  expect across.stretches.map(stretch => stretch.route.edges.size) == [78]

  mesh.add_edge((39, 39), isle, TravelTime([Point(0, 60), Point(50, 10)]))
  advice = mesh.advise(corner, isle, start, end, Fraction(5)) else panic("there's a route")
  expect advice.best.stretches.map(stretch => stretch.route.edges.size) == [79]
  expect advice.profile.stretches.map(stretch => stretch.route.edges.size) == [79]
}
