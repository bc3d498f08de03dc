// Draws small inputs, on which the package is compared with the models.
import random
import ../fraction { Fraction }
import ../travel { Point }
import ./model { Road, Town }

// Draws an edge that's allowed. Its numbers are few and small, so that there are many ties, trips
// that take no time, and stretches over which leaving later arrives at the same moment.
pub fn travel_time(edit rng: random.Rng) -> List<Point> {
  unit = 1 + rng.below(2)
  var points = List<Point>(), departure = rng.below(8) - 2, duration = rng.below(5)
  for _ in 0..=rng.below(5) {
    points.push(Point { departure: Fraction(departure, unit), duration: Fraction(duration, unit) })
    gap = 1 + rng.below(5)
    departure += gap
    duration = max(rng.below(7), duration - gap)
  }

  points
}

// Draws a short edge that either opens at about moment 100, or shuts then for a long time.
pub fn closure(edit rng: random.Rng) -> List<Point> {
  (change, duration) = (95 + rng.below(10), rng.below(5))
  if rng.below(2) == 0 {
    return [Point(0, change + duration), Point(change, duration)]
  }

  [Point(change, duration), Point(change + 1, 1000)]
}

// Draws a town that may have loops, roads side by side and nodes that can't be reached.
pub fn any_town(edit rng: random.Rng) -> Town {
  var town = Town { node_count: 2 + rng.below(5), roads: [] }
  for _ in 0..town.node_count * (1 + rng.below(4)) {
    (from, to) = (rng.below(town.node_count), rng.below(town.node_count))
    town.roads.push(Road { from, to, points: travel_time(edit rng) })
  }

  town
}

// Draws junctions along a line, some in the same place, with roads both ways that take their length
// when they're clear. So all routes that don't turn back tie, until a rush hour or a ferry parts
// them.
pub fn tied_town(edit rng: random.Rng) -> Town {
  var town = Town { node_count: 2 + rng.below(5), roads: [] }, places: List<Int> = [0]
  for to in 1..town.node_count {
    length = rng.below(3)
    places.push(places[to - 1] + length)
    is_water = rng.below(4) == 0
    for _ in 0..=rng.below(3) {
      points = if is_water { ferry(edit rng, length) } else { road_with_jams(edit rng, length) }
      town.roads.push(Road { from: to - 1, to, points })
    }
  }

  for _ in 0..rng.below(town.node_count) {
    (from, to) = (rng.below(town.node_count), rng.below(town.node_count))
    points = road_with_jams(edit rng, (places[to] - places[from]).abs())
    town.roads.push(Road { from, to, points })
  }

  town
}

// Draws a road that takes `clear`, except during a few short jams.
fn road_with_jams(edit rng: random.Rng, clear: Int) -> List<Point> {
  var points: List<Point> = [Point(-5, clear)], moment = -5
  for _ in 0..rng.below(4) {
    delay = 1 + rng.below(4)
    start = moment + 1 + rng.below(12)
    peak = start + 1 + rng.below(3)
    moment = peak + delay + rng.below(2)
    points.extend([Point(start, clear), Point(peak, clear + delay), Point(moment, clear)])
  }

  points
}

// A travel time can't jump, so the wait for the next boat builds up just after each one sails.
fn ferry(edit rng: random.Rng, crossing: Int) -> List<Point> {
  var points = List<Point>(), sailing = -5
  for _ in 0..=rng.below(4) {
    wait = 1 + rng.below(15)
    points.push(Point(sailing + 1, wait + crossing))
    sailing += 1 + wait
    points.push(Point(sailing, crossing))
  }

  points
}

// Draws layers of two nodes, which are joined to both of the next layer's, with some roads back.
// The roads share three travel times, so long routes tie, part and tie again.
pub fn ladder(edit rng: random.Rng) -> Town {
  kinds = List.filled_by(3, _ => travel_time(edit rng))
  var town = Town { node_count: 2 * (5 + rng.below(4)), roads: [] }
  for from in 0..town.node_count {
    for to in 0..town.node_count {
      if to / 2 == from / 2 + 1 or (to < from and rng.below(10) == 0) {
        town.roads.push(Road { from, to, points: kinds[rng.below(3)] })
      }
    }
  }

  town
}

// Draws a town in which most roads never take any time. Some of the others take none for a while.
pub fn mesh(edit rng: random.Rng) -> Town {
  var town = Town { node_count: 4 + rng.below(20), roads: [] }
  for from in 0..town.node_count {
    for to in [from + 1, from - 1, from + rng.below(7) - 3, from + rng.below(7) - 3] {
      if to < 0 or to >= town.node_count { continue }
      points: List<Point> = match rng.below(6) {
        0 => travel_time(edit rng)
        1 => road_with_jams(edit rng, 0)
        2 => [Point(0, 0), Point(9, 0)]
        else => [Point(0, 0)]
      }

      town.roads.push(Road { from, to, points })
    }
  }

  rng.shuffle(edit town.roads)
  town
}

// Draws a row of junctions with several erratic roads from each to the next, so that the best route
// changes often, and others are close behind it.
pub fn erratic_row(edit rng: random.Rng) -> Town {
  var town = Town { node_count: 2 + rng.below(2), roads: [] }
  for to in 1..town.node_count {
    for _ in 0..2 + rng.below(2) {
      points = List.filled_by(6, slot => Point(8 * slot + rng.below(3), rng.below(7)))
      town.roads.push(Road { from: to - 1, to, points })
    }
  }

  town
}

// Draws a row of junctions, from the second node to the last. Each is joined to the next by a road,
// and by a shortcut behind a gate that opens shortly before moment 4096. Later gates open sooner
// and save less. If the ramp to the row soon delays trips as long as the gates do, a sweep improves
// the far junctions often enough to need several rounds.
pub fn gated_row(edit rng: random.Rng, ramp_delay: Int) -> Town {
  steps = 8 + rng.below(3)
  ramp = Road { from: 0, to: 1, points: [Point(0, 0), Point(1, ramp_delay)] }
  var town = Town { node_count: 2 * steps + 2, roads: [ramp] }
  for step in 0..steps {
    (from, gate, to) = (2 * step + 1, 2 * step + 2, 2 * step + 3)
    (opens, saving) = (4096 - step, 1 << (steps - step))

    // Each shortcut jams at a time of its own, so that the best route keeps changing.
    jams = 4096 + rng.below(2048)
    town.roads.push(Road { from, to, points: [Point(0, saving)] })
    town.roads.push(Road { from, to: gate, points: [Point(0, opens), Point(opens, 0)] })
    town.roads.push(Road { from: gate, to, points: [Point(jams, 0), Point(jams + 99, 2 * saving)] })
  }

  town
}

// Draws erratic roads among a few nodes, and a quick road from the first node to the last that's
// shut once or twice. So the others are too late for most departures, but not for all.
pub fn town_with_waits(edit rng: random.Rng) -> Town {
  var town = Town { node_count: 4 + rng.below(2), roads: [] }, gate = List<Point>()
  for shuts in [rng.below(60) - 20, 100 + rng.below(100)] {
    gate.extend([Point(shuts, 1), Point(shuts + 1, 50), Point(shuts + 50, 1)])
  }

  town.roads.push(Road { from: 0, to: town.node_count - 1, points: gate })
  for from in 0..town.node_count - 1 {
    for to in [from + 1, rng.below(town.node_count)] {
      points = List.filled_by(24, slot => Point(7 * slot + rng.below(3), 4 + rng.below(5)))
      town.roads.push(Road { from, to, points })
    }
  }

  town
}

// Draws a route that may turn back, go round a loop or have no roads.
pub fn walk(edit rng: random.Rng, town: Town, from: Int) -> List<Size> {
  var route = List<Size>(), node = from
  for _ in 0..rng.below(7) {
    ids = List.filled_by(town.roads.size, id => Size(id)).filter(id => town.roads[id].from == node)
    id = rng.choice(ids) else break
    route.push(id)
    node = town.roads[id].to
  }

  route
}

// Draws the start and the end of a window, which may be a single moment.
pub fn window(edit rng: random.Rng) -> (Fraction, Fraction) {
  start = Fraction(rng.below(12) - 8, 2)
  (start, start.add(Fraction(rng.below(40), 2)))
}
