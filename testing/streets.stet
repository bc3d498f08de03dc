// The large networks that the tests, the scripts and the benchmark share. Times are in seconds.
import random
import rushhour { Fraction, Network, Point, TravelTime }

pub const hour = 3600
pub const day = 24 * hour

// The node beyond a mesh, which only its ferries reach.
pub const isle = -1

// Draws a street with its own morning and evening rush.
pub fn draw_street(edit rng: random.Rng) -> List<Point> {
  clear = 40 + rng.below(60)
  var points = List<Point>()
  for usual_peak in [8 * hour, 17 * hour] {
    peak = usual_peak - hour / 2 + rng.below(hour)
    points.push(Point(peak - hour - rng.below(hour), clear))
    points.push(Point(peak, clear + rng.below(2 * clear)))
    points.push(Point(peak + hour + rng.below(hour), clear))
  }

  points
}

// Draws a road from node 0 to node `hops`, with some lanes to choose from at each hop.
pub fn draw_road(edit rng: random.Rng, hops: Int, lanes: Int) -> Network<Int> {
  var network = Network<Int>()
  for hop in 0..hops {
    for _ in 0..lanes {
      network.add_edge(hop, hop + 1, TravelTime(draw_street(edit rng)))
    }
  }

  network
}

// Returns the ends of each one-way street of a square grid, whose junctions are numbered by rows.
pub fn grid_streets(side: Int) -> List<(Int, Int)> {
  var streets = List<(Int, Int)>()
  for row in 0..side {
    for column in 1..side {
      for (far, step) in [(row * side + column, 1), (column * side + row, side)] {
        streets.extend([(far - step, far), (far, far - step)])
      }
    }
  }

  streets
}

// The benchmark's grid. Each junction is named by its row and its column.
pub fn city(side: Int) -> Network<(Int, Int)> {
  var network = Network<(Int, Int)>(), rng = random.new(1)
  for (from, to) in grid_streets(side) {
    street = TravelTime(draw_street(edit rng))
    network.add_edge((from / side, from % side), (to / side, to % side), street)
  }

  network
}

// Streets that all take the same time, so that many routes tie.
pub fn mesh_of(streets: [(Int, Int)], duration: Int) -> Network<Int> {
  street = TravelTime.constant(Fraction(duration))
  var network = Network<Int>()
  for (from, to) in streets { network.add_edge(from, to, street) }
  network
}

// A grid of streets that take no time, and two ferries from its last junction to the isle. Up to
// moment 10,000, the better ferry changes 1,000 times.
pub fn mesh_with_ferries(side: Int) -> Network<Int> {
  var mesh = mesh_of(grid_streets(side), duration: 0)
  pier = side * side - 1
  mesh.add_edge(pier, isle, TravelTime.constant(Fraction(12)))
  mesh.add_edge(pier, isle, TravelTime(List.filled_by(1001, at => Point(10 * at, 10 + at % 2 * 5))))
  mesh
}
