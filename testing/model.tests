// A slow, plain version of the spec, to compare the package with. It uses only the package's
// fractions.
import ../fraction { Fraction }
import ../travel { Point }
import ../trip { Route }

pub fn arrival_over(points: [Point], departure: Fraction) -> Fraction {
  departure.add(duration_at(points, departure))
}

fn duration_at(points: [Point], departure: Fraction) -> Fraction {
  if departure.compare(points[0].departure) <= 0 { return points[0].duration }
  for at in 1..points.size {
    (left, right) = (points[at - 1], points[at])
    if departure.compare(right.departure) <= 0 {
      share = departure.sub(left.departure).div(right.departure.sub(left.departure))
        else panic("the points are in order")
      return left.duration.add(right.duration.sub(left.duration).mul(share))
    }
  }

  points[points.size - 1].duration
}

pub data Road { from: Int, to: Int, points: List<Point> }

// The nodes are the numbers up to `node_count`.
pub data Town { node_count: Int, roads: List<Road> }

// Tries every route that visits no node twice.
pub fn Town.earliest_arrival(self, from: Int, to: Int, departure: Fraction) -> Fraction? {
  @earliest_avoiding([], from, to, departure)
}

fn Town.earliest_avoiding(self, visited: [Int], from: Int, to: Int, now: Fraction) -> Fraction? {
  if from == to { return now }

  var best: Fraction? = none
  for road in @roads {
    if road.from != from or visited.has(road.to) { continue }
    arrival = @earliest_avoiding(visited + [from], road.to, to, arrival_over(road.points, now))
      else continue
    if best is some(known) and known.compare(arrival) <= 0 { continue }
    best = arrival
  }

  best
}

// Drives a route. Returns none unless its roads join its nodes, from `from` to `to`, with no loop.
pub fn Town.drive(self, from: Int, to: Int, route: Route<Int>, departure: Fraction) -> Fraction? {
  nodes = route.nodes
  if nodes.size != route.edges.size + 1 or Set.of(nodes).size != nodes.size { return none }
  if nodes.first() != from or nodes.last() != to { return none }

  var now = departure
  for at, id in route.edges {
    road = @roads[id]
    if road.from != nodes[at] or road.to != nodes[at + 1] { return none }
    now = arrival_over(road.points, now)
  }

  now
}

pub fn Town.arrival_by(self, route: [Size], departure: Fraction) -> Fraction {
  var now = departure
  for id in route { now = arrival_over(@roads[id].points, now) }
  now
}

// Goes over every road until no arrival improves, for towns that have too many routes to try.
pub fn Town.settled_arrival(self, from: Int, to: Int, departure: Fraction) -> Fraction? {
  var earliest = List<Fraction?>.filled(@node_count, none), is_improved = true
  earliest[from] = departure
  while replace(edit is_improved, false) {
    for road in @roads {
      now = earliest[road.from] else continue
      arrival = arrival_over(road.points, now)
      if earliest[road.to] is some(known) and known.compare(arrival) <= 0 { continue }
      earliest[road.to] = arrival
      is_improved = true
    }
  }

  earliest[to]
}

pub fn Road.takes_no_time(self) -> Bool { @points.all(point => point.duration == Fraction(0)) }

// Returns how few roads that never take any time can join two nodes.
pub fn Town.fewest_instant_roads(self, from: Int, to: Int) -> Int? {
  var reached = Set.of([from])
  for count in 0..@node_count {
    if reached.has(to) { return count }
    next = @roads.filter(road => road.takes_no_time() and reached.has(road.from))
    reached.extend(next.map(road => road.to))
  }

  none
}

// Where the stretches end, if each takes the route that stays best the longest. It tries every
// route at each moment where one could start or stop being best.
pub fn Town.stretch_ends(
  self,
  from: Int,
  to: Int,
  start: Fraction,
  end: Fraction,
) -> List<Fraction> {
  routes = @routes_avoiding([from], from, to, standstill(start, end))
  moments = turning_points(routes, start, end)
  var ends = List<Fraction>(), lasting = best_at(routes, start)
  for at in 1..moments.size {
    best = best_at(routes, moments[at])
    if not lasting.any(route => best.has(route)) {
      ends.push(moments[at - 1])
      lasting = best_at(routes, moments[at - 1])
    }

    lasting.retain(route => best.has(route))
  }

  ends + [end]
}

fn standstill(start: Fraction, end: Fraction) -> List<Point> {
  [start, end].map(departure => Point { departure, duration: Fraction(0) })
}

// Returns `start`, `end`, and each moment between them at which one of the routes bends.
fn bends_of(routes: [List<Point>], start: Fraction, end: Fraction) -> List<Fraction> {
  var bends = routes.flat_map(route => route.map(point => point.departure)) + [start, end]
  bends.retain(moment => start.compare(moment) <= 0 and moment.compare(end) <= 0)
  bends.sort_with((a, b) => a.compare(b) < 0)
  bends.dedup()
  bends
}

// Returns those moments, and each at which the best route may change.
fn turning_points(routes: [List<Point>], start: Fraction, end: Fraction) -> List<Fraction> {
  bends = bends_of(routes, start, end)
  var moments: List<Fraction> = [start]
  for at in 1..bends.size {
    moments += crossings(routes, bends[at - 1], bends[at]) + [bends[at]]
  }

  moments
}

// Returns the travel time of each way to finish the trip that has come `so_far`.
fn Town.routes_avoiding(
  self,
  visited: [Int],
  from: Int,
  to: Int,
  so_far: [Point],
) -> List<List<Point>> {
  if from == to { return [copy so_far] }

  @roads.filter(road => road.from == from and not visited.has(road.to)).flat_map(road => {
    @routes_avoiding(visited + [road.to], road.to, to, chain(so_far, road.points))
  })
}

fn chain(first: [Point], second: [Point]) -> List<Point> {
  var departures: List<Fraction> = [first[0].departure]
  for at in 1..first.size {
    (left, right) = (first[at - 1].departure, first[at].departure)
    (early, late) = (left.add(first[at - 1].duration), right.add(first[at].duration))
    for Point { departure: bend, .. } in second {
      if early.compare(bend) < 0 and bend.compare(late) < 0 {
        departures.push(zero_between(left, early.sub(bend), right, late.sub(bend)))
      }
    }

    departures.push(right)
  }

  departures.map(departure => {
    arrival = arrival_over(second, arrival_over(first, departure))
    Point { departure, duration: arrival.sub(departure) }
  })
}

// Returns the moments at which the best route may change, where no route bends from `left` to
// `right`.
fn crossings(routes: [List<Point>], left: Fraction, right: Fraction) -> List<Fraction> {
  (first, last) = (routes[best_at(routes, left)[0]], routes[best_at(routes, right)[0]])
  left_gap = duration_at(first, left).sub(duration_at(last, left))
  right_gap = duration_at(first, right).sub(duration_at(last, right))
  if left_gap == Fraction(0) or right_gap == Fraction(0) { return [] }

  middle = zero_between(left, left_gap, right, right_gap)
  crossings(routes, left, middle) + [middle] + crossings(routes, middle, right)
}

// Where the straight line through two values is zero.
fn zero_between(
  left: Fraction,
  at_left: Fraction,
  right: Fraction,
  at_right: Fraction,
) -> Fraction {
  share = at_left.div(at_left.sub(at_right)) else panic("the values differ")
  left.add(right.sub(left).mul(share))
}

fn best_at(routes: [List<Point>], departure: Fraction) -> List<Size> {
  durations = routes.map(route => duration_at(route, departure))
  var best = List<Size>()
  for at, duration in durations {
    if best.first() is some(known) and duration.compare(durations[known]) < 0 { best.clear() }
    if best.is_empty() or duration == durations[best[0]] { best.push(at) }
  }

  best
}

// Returns the travel time of one route.
pub fn Town.timed(self, route: [Size], start: Fraction, end: Fraction) -> List<Point> {
  var so_far = standstill(start, end)
  for id in route { so_far = chain(so_far, @roads[id].points) }
  so_far
}

// Returns the least travel time of all routes.
pub fn Town.best_times(self, from: Int, to: Int, start: Fraction, end: Fraction) -> List<Point> {
  routes = @routes_avoiding([from], from, to, standstill(start, end))
  turning_points(routes, start, end).map(departure => {
    Point { departure, duration: duration_at(routes[best_at(routes, departure)[0]], departure) }
  })
}

fn loss_at(route: [Point], best: [Point], departure: Fraction) -> Fraction {
  duration_at(route, departure).sub(duration_at(best, departure))
}

// Returns the first departure that loses the most, and its loss.
pub fn worst_loss(
  route: List<Point>,
  best: List<Point>,
  start: Fraction,
  end: Fraction,
) -> (Fraction, Fraction) {
  losses = bends_of([route, best], start, end).map(moment => (moment, loss_at(route, best, moment)))
  losses.first_where(one => losses.all(other => other.1.compare(one.1) <= 0))
    else panic("one is the greatest")
}

// Returns the candidate and the end of each stretch of advice. The driver's own come first.
pub fn advice(
  candidates: [List<Point>],
  own_count: Size,
  best: List<Point>,
  allowance: Fraction,
) -> List<(Size, Fraction)> {
  end = best[best.size - 1].departure
  var stints = List<(Size, Fraction)>(), from = best[0].departure
  loop {
    lasts = candidates.map(route => good_until(route, best, allowance, from, end))
    until = greatest(lasts.filter_map(last => last))
    tied = List.filled_by(lasts.size, at => Size(at)).filter(at => lasts[at] == until)
    losses = tied.map(at => worst_loss(candidates[at], best, from, until).1)
    least = losses.find_where(one => losses.all(other => one.compare(other) <= 0))
      else panic("one is the least")
    chosen = tied.first_where(at => at < own_count) else tied[least]

    if edit stints.last() is some(before) {
      meetings = moments_of_loss(
        candidates[before.0],
        candidates[chosen],
        Fraction(0),
        best[0].departure,
        from,
      )
      before.1 = greatest(meetings)
    }

    stints.push((chosen, until))
    if until == end { return stints }
    from = until
  }
}

// Returns where each stretch ends on the clock, given each one's route and its end in the advice.
pub fn clock_ends(
  routes: [List<Point>],
  ends: [Fraction],
  best: List<Point>,
  allowance: Fraction,
  step: Fraction,
) -> List<Fraction> {
  var moved = List<Fraction>()
  for at in 1..routes.size {
    (change, start) = (ends[at - 1], moved.last() else best[0].departure)
    var tick = Fraction(0)
    while tick.compare(change) <= 0 { tick = tick.add(step) }
    while tick.compare(change) > 0 { tick = tick.sub(step) }

    stays = tick.compare(start) <= 0
      or worst_loss(routes[at], best, tick, change).1.compare(allowance) > 0
      or duration_at(routes[at], tick).compare(duration_at(routes[at - 1], tick)) < 0
    moved.push(if stays { change } else { tick })
  }

  moved + [ends[ends.size - 1]]
}

fn greatest(numbers: [Fraction]) -> Fraction {
  numbers.first_where(one => numbers.all(other => other.compare(one) <= 0))
    else panic("there's always one")
}

// Returns the last moment of a route's unbroken run from `from`, or none if it loses too much then.
fn good_until(
  route: List<Point>,
  best: List<Point>,
  allowance: Fraction,
  from: Fraction,
  end: Fraction,
) -> Fraction? {
  too_late = bends_of([route, best], from, end)
      .first_where(moment => loss_at(route, best, moment).compare(allowance) > 0)
    else return end
  if too_late == from { return none }
  greatest(moments_of_loss(route, best, allowance, from, too_late))
}

// Returns the moments at which a route is just `loss` behind another. Where that holds for a while,
// it gives only the bends.
fn moments_of_loss(
  route: List<Point>,
  other: List<Point>,
  loss: Fraction,
  start: Fraction,
  end: Fraction,
) -> List<Fraction> {
  bends = bends_of([route, other], start, end)
  excesses = bends.map(moment => loss_at(route, other, moment).sub(loss))
  var moments = List<Fraction>()
  for at, excess in excesses {
    if excess == Fraction(0) { moments.push(bends[at]) }
    if at > 0 and excesses[at - 1].mul(excess).compare(Fraction(0)) < 0 {
      moments.push(zero_between(bends[at - 1], excesses[at - 1], bends[at], excess))
    }
  }

  moments
}
