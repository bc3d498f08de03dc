// A slow, plain version of the spec, and small generated inputs to compare the package with it on.
// It uses only the package's fractions.
import random
import ../fraction { Fraction }
import ../travel { Point }
import ../trip { Route }

pub fn arrival_over(points: [Point], departure: Fraction) -> Fraction {
  departure.add(duration_at(points, departure))
}

fn duration_at(points: [Point], departure: Fraction) -> Fraction {
  if departure.compare(points[0].departure) <= 0 { return points[0].duration }
  for at in 1..points.size {
    (left, right) = (points[at - 1], points[at])
    if departure.compare(right.departure) <= 0 {
      share = departure.sub(left.departure).div(right.departure.sub(left.departure))
        else panic("the points are in order")
      return left.duration.add(right.duration.sub(left.duration).mul(share))
    }
  }

  points[points.size - 1].duration
}

// Draws an edge that's allowed. Its numbers are few and small, so that there are many ties, trips
// that take no time, and stretches over which leaving later arrives at the same moment.
pub fn draw_points(edit rng: random.Rng) -> List<Point> {
  unit = 1 + rng.below(2)
  var points = List<Point>(), departure = rng.below(8) - 2, duration = rng.below(5)
  for _ in 0..=rng.below(5) {
    points.push(Point { departure: Fraction(departure, unit), duration: Fraction(duration, unit) })
    gap = 1 + rng.below(5)
    departure += gap
    duration = max(rng.below(7), duration - gap)
  }

  points
}

// Draws a short edge that either opens at about moment 100, or shuts then for a long time.
pub fn draw_closure(edit rng: random.Rng) -> List<Point> {
  (change, duration) = (95 + rng.below(10), rng.below(5))
  if rng.below(2) == 0 {
    return [Point(0, change + duration), Point(change, duration)]
  }

  [Point(change, duration), Point(change + 1, 1000)]
}

pub data Road { from: Int, to: Int, points: List<Point> }

// The nodes are the numbers up to `node_count`.
pub data Town { node_count: Int, roads: List<Road> }

// It may have loops, roads side by side and nodes that can't be reached.
pub fn draw_town(edit rng: random.Rng) -> Town {
  var town = Town { node_count: 2 + rng.below(5), roads: [] }
  for _ in 0..town.node_count * (1 + rng.below(4)) {
    (from, to) = (rng.below(town.node_count), rng.below(town.node_count))
    town.roads.push(Road { from, to, points: draw_points(edit rng) })
  }

  town
}

// Tries every route that visits no node twice.
pub fn Town.earliest_arrival(self, from: Int, to: Int, departure: Fraction) -> Fraction? {
  @earliest_avoiding([], from, to, departure)
}

fn Town.earliest_avoiding(self, visited: [Int], from: Int, to: Int, now: Fraction) -> Fraction? {
  if from == to { return now }

  var best: Fraction? = none
  for road in @roads {
    if road.from != from or visited.has(road.to) { continue }
    arrival = @earliest_avoiding(visited + [from], road.to, to, arrival_over(road.points, now))
      else continue
    if best is some(known) and known.compare(arrival) <= 0 { continue }
    best = arrival
  }

  best
}

// Drives a route. Returns none unless its roads join its nodes, from `from` to `to`, with no loop.
pub fn Town.drive(self, from: Int, to: Int, route: Route<Int>, departure: Fraction) -> Fraction? {
  nodes = route.nodes
  if nodes.size != route.edges.size + 1 or Set.of(nodes).size != nodes.size { return none }
  if nodes.first() != from or nodes.last() != to { return none }

  var now = departure
  for at, id in route.edges {
    road = @roads[id]
    if road.from != nodes[at] or road.to != nodes[at + 1] { return none }
    now = arrival_over(road.points, now)
  }

  now
}

// Draws a route that may turn back, go round a loop or have no roads.
pub fn Town.draw_walk(self, edit rng: random.Rng, from: Int) -> List<Size> {
  var route = List<Size>(), node = from
  for _ in 0..rng.below(7) {
    ids = List.filled_by(@roads.size, id => Size(id)).filter(id => @roads[id].from == node)
    id = rng.choice(ids) else break
    route.push(id)
    node = @roads[id].to
  }

  route
}

pub fn Town.arrival_by(self, route: [Size], departure: Fraction) -> Fraction {
  var now = departure
  for id in route { now = arrival_over(@roads[id].points, now) }
  now
}

// Goes over every road until no arrival improves, for towns that have too many routes to try.
pub fn Town.settled_arrival(self, from: Int, to: Int, departure: Fraction) -> Fraction? {
  var earliest = List<Fraction?>.filled(@node_count, none), is_improved = true
  earliest[from] = departure
  while replace(edit is_improved, false) {
    for road in @roads {
      now = earliest[road.from] else continue
      arrival = arrival_over(road.points, now)
      if earliest[road.to] is some(known) and known.compare(arrival) <= 0 { continue }
      earliest[road.to] = arrival
      is_improved = true
    }
  }

  earliest[to]
}

// Draws a row of junctions, from the second node to the last. Each is joined to the next by a road,
// and by a shortcut behind a gate that opens shortly before moment 4096. Later gates open sooner
// and save less. If the ramp to the row soon delays trips as long as the gates do, a sweep improves
// the far junctions often enough to need several rounds.
pub fn draw_gated_row(edit rng: random.Rng, ramp_delay: Int) -> Town {
  steps = 8 + rng.below(3)
  ramp = Road { from: 0, to: 1, points: [Point(0, 0), Point(1, ramp_delay)] }
  var town = Town { node_count: 2 * steps + 2, roads: [ramp] }
  for step in 0..steps {
    (from, gate, to) = (2 * step + 1, 2 * step + 2, 2 * step + 3)
    (opens, saving) = (4096 - step, 1 << (steps - step))

    // Each shortcut jams at a time of its own, so that the best route keeps changing.
    jams = 4096 + rng.below(2048)
    town.roads.push(Road { from, to, points: [Point(0, saving)] })
    town.roads.push(Road { from, to: gate, points: [Point(0, opens), Point(opens, 0)] })
    town.roads.push(Road { from: gate, to, points: [Point(jams, 0), Point(jams + 99, 2 * saving)] })
  }

  town
}

// Draws erratic roads among a few nodes, and a quick road from the first node to the last that's
// shut once or twice. So the others are too late for most departures, but not for all.
pub fn draw_town_with_waits(edit rng: random.Rng) -> Town {
  var town = Town { node_count: 4 + rng.below(2), roads: [] }, gate = List<Point>()
  for shuts in [rng.below(60) - 20, 100 + rng.below(100)] {
    gate.extend([Point(shuts, 1), Point(shuts + 1, 50), Point(shuts + 50, 1)])
  }

  town.roads.push(Road { from: 0, to: town.node_count - 1, points: gate })
  for from in 0..town.node_count - 1 {
    for to in [from + 1, rng.below(town.node_count)] {
      points = List.filled_by(24, slot => Point(7 * slot + rng.below(3), 4 + rng.below(5)))
      town.roads.push(Road { from, to, points })
    }
  }

  town
}

// Draws a town in which most roads never take any time. Some of the others take none for a while.
pub fn draw_mesh(edit rng: random.Rng) -> Town {
  var town = Town { node_count: 4 + rng.below(20), roads: [] }
  for from in 0..town.node_count {
    for to in [from + 1, from - 1, from + rng.below(7) - 3, from + rng.below(7) - 3] {
      if to < 0 or to >= town.node_count { continue }
      points: List<Point> = match rng.below(6) {
        0 => draw_points(edit rng)
        1 => draw_street(edit rng, 0)
        2 => [Point(0, 0), Point(9, 0)]
        else => [Point(0, 0)]
      }

      town.roads.push(Road { from, to, points })
    }
  }

  rng.shuffle(edit town.roads)
  town
}

pub fn Road.takes_no_time(self) -> Bool { @points.all(point => point.duration == Fraction(0)) }

// Returns how few roads that never take any time can join two nodes.
pub fn Town.fewest_instant_roads(self, from: Int, to: Int) -> Int? {
  var reached = Set.of([from])
  for count in 0..@node_count {
    if reached.has(to) { return count }
    next = @roads.filter(road => road.takes_no_time() and reached.has(road.from))
    reached.extend(next.map(road => road.to))
  }

  none
}

// Draws layers of two nodes, which are joined to both of the next layer's, with some roads back.
// The roads share three travel times, so long routes tie, part and tie again.
pub fn draw_ladder(edit rng: random.Rng) -> Town {
  kinds = List.filled_by(3, _ => draw_points(edit rng))
  var town = Town { node_count: 2 * (5 + rng.below(4)), roads: [] }
  for from in 0..town.node_count {
    for to in 0..town.node_count {
      if to / 2 == from / 2 + 1 or (to < from and rng.below(10) == 0) {
        town.roads.push(Road { from, to, points: kinds[rng.below(3)] })
      }
    }
  }

  town
}

// Draws junctions along a line, some in the same place, with roads both ways that take their length
// when they're clear. So all routes that don't turn back tie, until a rush hour or a ferry parts
// them.
pub fn draw_tied_town(edit rng: random.Rng) -> Town {
  var town = Town { node_count: 2 + rng.below(5), roads: [] }, places: List<Int> = [0]
  for to in 1..town.node_count {
    length = rng.below(3)
    places.push(places[to - 1] + length)
    is_water = rng.below(4) == 0
    for _ in 0..=rng.below(3) {
      points = if is_water { draw_ferry(edit rng, length) } else { draw_street(edit rng, length) }
      town.roads.push(Road { from: to - 1, to, points })
    }
  }

  for _ in 0..rng.below(town.node_count) {
    (from, to) = (rng.below(town.node_count), rng.below(town.node_count))
    points = draw_street(edit rng, (places[to] - places[from]).abs())
    town.roads.push(Road { from, to, points })
  }

  town
}

fn draw_street(edit rng: random.Rng, clear: Int) -> List<Point> {
  var points: List<Point> = [Point(-5, clear)], moment = -5
  for _ in 0..rng.below(4) {
    delay = 1 + rng.below(4)
    start = moment + 1 + rng.below(12)
    peak = start + 1 + rng.below(3)
    moment = peak + delay + rng.below(2)
    points.extend([Point(start, clear), Point(peak, clear + delay), Point(moment, clear)])
  }

  points
}

// A travel time can't jump, so the wait for the next boat builds up just after each one sails.
fn draw_ferry(edit rng: random.Rng, crossing: Int) -> List<Point> {
  var points = List<Point>(), sailing = -5
  for _ in 0..=rng.below(4) {
    wait = 1 + rng.below(15)
    points.push(Point(sailing + 1, wait + crossing))
    sailing += 1 + wait
    points.push(Point(sailing, crossing))
  }

  points
}

// Where the stretches end, if each takes the route that stays best the longest. It tries every
// route at each moment where one could start or stop being best.
pub fn Town.stretch_ends(
  self,
  from: Int,
  to: Int,
  start: Fraction,
  end: Fraction,
) -> List<Fraction> {
  routes = @routes_avoiding([from], from, to, standstill(start, end))
  moments = turning_points(routes, start, end)
  var ends = List<Fraction>(), lasting = best_at(routes, start)
  for at in 1..moments.size {
    best = best_at(routes, moments[at])
    if not lasting.any(route => best.has(route)) {
      ends.push(moments[at - 1])
      lasting = best_at(routes, moments[at - 1])
    }

    lasting.retain(route => best.has(route))
  }

  ends + [end]
}

fn standstill(start: Fraction, end: Fraction) -> List<Point> {
  [start, end].map(departure => Point { departure, duration: Fraction(0) })
}

// Returns `start`, `end`, and each moment between them at which one of the routes bends.
fn bends_of(routes: [List<Point>], start: Fraction, end: Fraction) -> List<Fraction> {
  var bends = routes.flat_map(route => route.map(point => point.departure)) + [start, end]
  bends.retain(moment => start.compare(moment) <= 0 and moment.compare(end) <= 0)
  bends.sort_with((a, b) => a.compare(b) < 0)
  bends.dedup()
  bends
}

// Returns those moments, and each at which the best route may change.
fn turning_points(routes: [List<Point>], start: Fraction, end: Fraction) -> List<Fraction> {
  bends = bends_of(routes, start, end)
  var moments: List<Fraction> = [start]
  for at in 1..bends.size {
    moments += crossings(routes, bends[at - 1], bends[at]) + [bends[at]]
  }

  moments
}

// Returns the travel time of each way to finish the trip that has come `so_far`.
fn Town.routes_avoiding(
  self,
  visited: [Int],
  from: Int,
  to: Int,
  so_far: [Point],
) -> List<List<Point>> {
  if from == to { return [copy so_far] }

  @roads.filter(road => road.from == from and not visited.has(road.to)).flat_map(road => {
    @routes_avoiding(visited + [road.to], road.to, to, chain(so_far, road.points))
  })
}

fn chain(first: [Point], second: [Point]) -> List<Point> {
  var departures: List<Fraction> = [first[0].departure]
  for at in 1..first.size {
    (left, right) = (first[at - 1].departure, first[at].departure)
    (early, late) = (left.add(first[at - 1].duration), right.add(first[at].duration))
    for Point { departure: bend, .. } in second {
      if early.compare(bend) < 0 and bend.compare(late) < 0 {
        departures.push(zero_between(left, early.sub(bend), right, late.sub(bend)))
      }
    }

    departures.push(right)
  }

  departures.map(departure => {
    arrival = arrival_over(second, arrival_over(first, departure))
    Point { departure, duration: arrival.sub(departure) }
  })
}

// Returns the moments at which the best route may change, where no route bends from `left` to
// `right`.
fn crossings(routes: [List<Point>], left: Fraction, right: Fraction) -> List<Fraction> {
  (first, last) = (routes[best_at(routes, left)[0]], routes[best_at(routes, right)[0]])
  left_gap = duration_at(first, left).sub(duration_at(last, left))
  right_gap = duration_at(first, right).sub(duration_at(last, right))
  if left_gap == Fraction(0) or right_gap == Fraction(0) { return [] }

  middle = zero_between(left, left_gap, right, right_gap)
  crossings(routes, left, middle) + [middle] + crossings(routes, middle, right)
}

// Where the straight line through two values is zero.
fn zero_between(
  left: Fraction,
  at_left: Fraction,
  right: Fraction,
  at_right: Fraction,
) -> Fraction {
  share = at_left.div(at_left.sub(at_right)) else panic("the values differ")
  left.add(right.sub(left).mul(share))
}

fn best_at(routes: [List<Point>], departure: Fraction) -> List<Size> {
  durations = routes.map(route => duration_at(route, departure))
  var best = List<Size>()
  for at, duration in durations {
    if best.first() is some(known) and duration.compare(durations[known]) < 0 { best.clear() }
    if best.is_empty() or duration == durations[best[0]] { best.push(at) }
  }

  best
}

// Returns the travel time of one route.
pub fn Town.timed(self, route: [Size], start: Fraction, end: Fraction) -> List<Point> {
  var so_far = standstill(start, end)
  for id in route { so_far = chain(so_far, @roads[id].points) }
  so_far
}

// Returns the least travel time of all routes.
pub fn Town.best_times(self, from: Int, to: Int, start: Fraction, end: Fraction) -> List<Point> {
  routes = @routes_avoiding([from], from, to, standstill(start, end))
  turning_points(routes, start, end).map(departure => {
    Point { departure, duration: duration_at(routes[best_at(routes, departure)[0]], departure) }
  })
}

fn loss_at(route: [Point], best: [Point], departure: Fraction) -> Fraction {
  duration_at(route, departure).sub(duration_at(best, departure))
}

// Returns the first departure that loses the most, and its loss.
pub fn worst_loss(
  route: List<Point>,
  best: List<Point>,
  start: Fraction,
  end: Fraction,
) -> (Fraction, Fraction) {
  losses = bends_of([route, best], start, end).map(moment => (moment, loss_at(route, best, moment)))
  losses.first_where(one => losses.all(other => other.1.compare(one.1) <= 0))
    else panic("one is the greatest")
}

// Returns the candidate and the end of each stretch of advice. The driver's own come first.
pub fn advice(
  candidates: [List<Point>],
  own_count: Size,
  best: List<Point>,
  allowance: Fraction,
) -> List<(Size, Fraction)> {
  end = best[best.size - 1].departure
  var turns = List<(Size, Fraction)>(), from = best[0].departure
  loop {
    lasts = candidates.map(route => good_until(route, best, allowance, from, end))
    until = greatest(lasts.filter_map(last => last))
    tied = List.filled_by(lasts.size, at => Size(at)).filter(at => lasts[at] == until)
    losses = tied.map(at => worst_loss(candidates[at], best, from, until).1)
    least = losses.find_where(one => losses.all(other => one.compare(other) <= 0))
      else panic("one is the least")
    chosen = tied.first_where(at => at < own_count) else tied[least]

    if edit turns.last() is some(before) {
      meetings = moments_of_loss(
        candidates[before.0],
        candidates[chosen],
        Fraction(0),
        best[0].departure,
        from,
      )
      before.1 = greatest(meetings)
    }

    turns.push((chosen, until))
    if until == end { return turns }
    from = until
  }
}

// Returns where each stretch ends on the clock, given each one's route and its end in the advice.
pub fn clock_ends(
  routes: [List<Point>],
  ends: [Fraction],
  best: List<Point>,
  allowance: Fraction,
  step: Fraction,
) -> List<Fraction> {
  var moved = List<Fraction>()
  for at in 1..routes.size {
    (change, start) = (ends[at - 1], moved.last() else best[0].departure)
    var tick = Fraction(0)
    while tick.compare(change) <= 0 { tick = tick.add(step) }
    while tick.compare(change) > 0 { tick = tick.sub(step) }

    stays = tick.compare(start) <= 0
      or worst_loss(routes[at], best, tick, change).1.compare(allowance) > 0
      or duration_at(routes[at], tick).compare(duration_at(routes[at - 1], tick)) < 0
    moved.push(if stays { change } else { tick })
  }

  moved + [ends[ends.size - 1]]
}

fn greatest(numbers: [Fraction]) -> Fraction {
  numbers.first_where(one => numbers.all(other => other.compare(one) <= 0))
    else panic("there's always one")
}

// Returns the last moment of a route's unbroken run from `from`, or none if it loses too much then.
fn good_until(
  route: List<Point>,
  best: List<Point>,
  allowance: Fraction,
  from: Fraction,
  end: Fraction,
) -> Fraction? {
  too_late = bends_of([route, best], from, end)
      .first_where(moment => loss_at(route, best, moment).compare(allowance) > 0)
    else return end
  if too_late == from { return none }
  greatest(moments_of_loss(route, best, allowance, from, too_late))
}

// Returns the moments at which a route is just `loss` behind another. Where that holds for a while,
// it gives only the bends.
fn moments_of_loss(
  route: List<Point>,
  other: List<Point>,
  loss: Fraction,
  start: Fraction,
  end: Fraction,
) -> List<Fraction> {
  bends = bends_of([route, other], start, end)
  excesses = bends.map(moment => loss_at(route, other, moment).sub(loss))
  var moments = List<Fraction>()
  for at, excess in excesses {
    if excess == Fraction(0) { moments.push(bends[at]) }
    if at > 0 and excesses[at - 1].mul(excess).compare(Fraction(0)) < 0 {
      moments.push(zero_between(bends[at - 1], excesses[at - 1], bends[at], excess))
    }
  }

  moments
}

// Draws a row of junctions with several erratic roads from each to the next, so that the best route
// changes often, and others are close behind it.
pub fn draw_erratic_row(edit rng: random.Rng) -> Town {
  var town = Town { node_count: 2 + rng.below(2), roads: [] }
  for to in 1..town.node_count {
    for _ in 0..2 + rng.below(2) {
      points = List.filled_by(6, slot => Point(8 * slot + rng.below(3), rng.below(7)))
      town.roads.push(Road { from: to - 1, to, points })
    }
  }

  town
}
