// A slow, plain version of the spec, and small generated inputs to compare the package with it on.
// It uses only the package's fractions.
import random
import ./fraction { Fraction }
import ./travel { Point }
import ./trip { Route }

pub fn arrival_over(points: [Point], departure: Fraction) -> Fraction {
  departure.add(duration_at(points, departure))
}

fn duration_at(points: [Point], departure: Fraction) -> Fraction {
  if departure.compare(points[0].departure) <= 0 { return points[0].duration }
  for at in 1..points.size {
    (left, right) = (points[at - 1], points[at])
    if departure.compare(right.departure) <= 0 {
      share = departure.sub(left.departure).div(right.departure.sub(left.departure))
        else panic("the points are in order")
      return left.duration.add(right.duration.sub(left.duration).mul(share))
    }
  }

  points[points.size - 1].duration
}

// Draws an edge that's allowed. Its numbers are few and small, so that there are many ties, trips
// that take no time, and stretches over which leaving later arrives at the same moment.
pub fn draw_points(edit rng: random.Rng) -> List<Point> {
  unit = 1 + rng.below(2)
  var points = List<Point>(), departure = rng.below(8) - 2, duration = rng.below(5)
  for _ in 0..=rng.below(5) {
    points.push(Point { departure: Fraction(departure, unit), duration: Fraction(duration, unit) })
    gap = 1 + rng.below(5)
    departure += gap
    duration = max(rng.below(7), duration - gap)
  }

  points
}

pub data Road { from: Int, to: Int, points: List<Point> }

// The nodes are the numbers up to `node_count`.
pub data Town { node_count: Int, roads: List<Road> }

// It may have loops, roads side by side and nodes that can't be reached.
pub fn draw_town(edit rng: random.Rng) -> Town {
  var town = Town { node_count: 2 + rng.below(5), roads: [] }
  for _ in 0..town.node_count * (1 + rng.below(4)) {
    (from, to) = (rng.below(town.node_count), rng.below(town.node_count))
    town.roads.push(Road { from, to, points: draw_points(edit rng) })
  }

  town
}

// Tries every route that visits no node twice.
pub fn Town.earliest_arrival(self, from: Int, to: Int, departure: Fraction) -> Fraction? {
  @earliest_avoiding([], from, to, departure)
}

fn Town.earliest_avoiding(self, visited: [Int], from: Int, to: Int, now: Fraction) -> Fraction? {
  if from == to { return now }

  var best: Fraction? = none
  for road in @roads {
    if road.from != from or visited.has(road.to) { continue }
    arrival = @earliest_avoiding(visited + [from], road.to, to, arrival_over(road.points, now))
      else continue
    if best is some(known) and known.compare(arrival) <= 0 { continue }
    best = arrival
  }

  best
}

// Drives a route. Returns none unless its roads join its nodes, from `from` to `to`, with no loop.
pub fn Town.drive(self, from: Int, to: Int, route: Route<Int>, departure: Fraction) -> Fraction? {
  nodes = route.nodes
  if nodes.size != route.edges.size + 1 or Set.of(nodes).size != nodes.size { return none }
  if nodes.first() != from or nodes.last() != to { return none }

  var now = departure
  for at, id in route.edges {
    road = @roads[id]
    if road.from != nodes[at] or road.to != nodes[at + 1] { return none }
    now = arrival_over(road.points, now)
  }

  now
}
