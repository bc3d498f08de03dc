import random
import ./core/curve { Piece }
import ./testing/draw
import ./testing/helpers { just_after, network_of, outline, profile_of, ring_town, spread }
import ./testing/model { Town }

test "a search takes the bridge at dawn and the ring road at eight" {
  dawn = ring_town().search("home", "work", Fraction(361)) else panic("there's a route")
  expect dawn.route == Route<Text> { nodes: ["home", "work"], edges: [0] }
  expect dawn.duration() == Fraction(81, 4)

  eight = ring_town().search("home", "work", Fraction(480)) else panic("there's a route")
  expect eight.route == Route<Text> { nodes: ["home", "ring", "work"], edges: [1, 2] }
  expect eight.arrival == Fraction(1027, 2)
}

test "a search tells an unknown node from one that can't be reached" {
  expect ring_town().search("work", "home", Fraction(0)) is none
  expect ring_town().search("hoem", "work", Fraction(0)) fails :unknown_origin
  expect ring_town().search("home", "wrok", Fraction(0)) fails :unknown_destination
}

test "a search finds the best of all routes" (seed: u64) {
  var rng = random.new(seed)
  town = draw.any_town(edit rng)
  (from, to) = (rng.below(town.node_count), rng.below(town.node_count))
  departure = Fraction(rng.below(60) - 10, 3)

  found = network_of(town).search(from, to, departure)
  expect found?.arrival == town.earliest_arrival(from, to, departure)
  if found is some(best) {
    expect town.drive(from, to, best.route, departure) == best.arrival
  }
}

test "the ring road is best while the bridge is slow" {
  expect outline(profile_of(ring_town(), 300, 660)) == "300..414 [0], 414..546 [1, 2], 546..660 [0]"
}

test "a window may be a single moment, but can't run backward" {
  expect outline(profile_of(ring_town(), 480, 480)) == "480..480 [1, 2]"
  expect ring_town().profile("home", "work", Fraction(1), Fraction(0)) fails :backward_window
}

test "a window that starts or ends where the route changes has no empty stretch" {
  expect outline(profile_of(ring_town(), 414, 546)) == "414..546 [1, 2]"
}

test "a profile tells an unknown node from one that can't be reached" {
  expect ring_town().profile("work", "home", Fraction(0), Fraction(1)) is none
  expect ring_town().profile("hoem", "work", Fraction(0), Fraction(1)) fails :unknown_origin
  expect ring_town().profile("home", "wrok", Fraction(0), Fraction(1)) fails :unknown_destination
}

test "a profile answers only inside its window" {
  morning = profile_of(ring_town(), 300, 660)
  expect morning.at(Fraction(599, 2)) is none and morning.at(Fraction(1321, 2)) is none
  expect morning.at(Fraction(300))?.arrival == Fraction(320)
  expect morning.at(Fraction(660))?.arrival == Fraction(680)
}

test "the moment where the route changes belongs to the later stretch" {
  expect profile_of(ring_town(), 300, 660).at(Fraction(414))?.route.edges == [1, 2]
}

test "a day doesn't repeat" {
  tomorrow = profile_of(ring_town(), 400 + 1440, 660 + 1440)
  expect outline(tomorrow) == "1840..2100 [0]"
  expect tomorrow.points() == [Point(1840, 20), Point(2100, 20)]
}

test "a profile that I keep doesn't change when I add an edge" {
  var network = ring_town()
  kept = profile_of(network, 400, 660)
  network.add_edge("home", "work", TravelTime.constant(Fraction(25)))
  expect kept.at(Fraction(480))?.arrival == Fraction(1027, 2)
  expect kept.at(Fraction(480))?.route.edges == [1, 2]

  fresh = profile_of(network, 400, 660)
  expect outline(fresh) == "400..580 [3], 580..660 [0]"
  expect fresh.at(Fraction(480))?.arrival == Fraction(505)
}

test "a refused question says what's wrong with it" {
  expect "{QueryError.unknown_origin}" == "the origin isn't in the network"
  expect "{QueryError.unknown_destination}" == "the destination isn't in the network"
  expect "{QueryError.backward_window}" == "the window ends before it starts"
}

// A generated question, with the package's answer.
data Case { town: Town, from: Int, to: Int, start: Fraction, end: Fraction, found: Profile<Int> }

// Returns none if there's no route, once the model has agreed.
fn draw_case(edit rng: random.Rng) -> Case? {
  town = draw.any_town(edit rng)
  (from, to) = (rng.below(town.node_count), rng.below(town.node_count))
  (start, end) = draw.window(edit rng)
  found = network_of(town).profile(from, to, start, end)
  expect (found is none) == (town.earliest_arrival(from, to, start) is none)
  Case { town, from, to, start, end, found: try found }
}

test "a profile agrees with a single search, and with the best of all routes" (seed: u64) {
  var rng = random.new(seed)
  Case { town, from, to, found, .. } = draw_case(edit rng) else return
  network = network_of(town)
  for stretch in found.stretches {
    for departure in spread(stretch.start, stretch.end, 12) {
      best = found.at(departure) else panic("it's in the window")
      expect best.departure == departure
      expect best.arrival == network.search(from, to, departure)?.arrival
      expect best.arrival == town.earliest_arrival(from, to, departure)
      expect best.arrival == town.drive(from, to, best.route, departure)
      expect best.arrival == town.drive(from, to, stretch.route, departure)
    }
  }
}

test "the stretches cover the window, and each has a new route" (seed: u64) {
  var rng = random.new(seed)
  Case { start, end, found, .. } = draw_case(edit rng) else return
  stretches = found.stretches
  expect stretches.first()?.start == start and stretches.last()?.end == end
  for at, stretch in stretches {
    expect stretch.start.compare(stretch.end) < 0 or (start == end and stretches.size == 1)
    if at > 0 {
      expect stretches[at - 1].end == stretch.start and stretches[at - 1].route != stretch.route
    }
  }
}

test "the quickest time to leave is the first of those that tie" {
  expect profile_of(ring_town(), 400, 590).quickest().departure == Fraction(590)
  expect profile_of(ring_town(), 400, 660).quickest().departure == Fraction(600)
  expect profile_of(ring_town(), 300, 660).quickest().departure == Fraction(300)
}

test "the latest start is exact, and stays in the window" {
  morning = profile_of(ring_town(), 300, 660)
  expect morning.latest_start(Fraction(401))?.departure == Fraction(1884, 5)
  expect morning.latest_start(Fraction(540))?.departure == Fraction(1013, 2)
  expect morning.latest_start(Fraction(320))?.departure == Fraction(300)
  expect morning.latest_start(Fraction(319)) is none
  expect morning.latest_start(Fraction(9999))?.departure == Fraction(660)
}

test "the latest start is the last of those that wait for the same gate" {
  var network = Network<Text>()
  network.add_edge("home", "work", TravelTime([Point(10, 30), Point(35, 5)]))
  expect profile_of(network, 0, 60).latest_start(Fraction(40))?.departure == Fraction(35)
}

test "no departure is quicker than the quickest" (seed: u64) {
  var rng = random.new(seed)
  Case { town, from, to, start, end, found } = draw_case(edit rng) else return
  best = found.quickest()
  expect found.at(best.departure) == best
  expect town.drive(from, to, best.route, best.departure) == best.arrival
  for departure in spread(start, end, 80) {
    arrival = town.earliest_arrival(from, to, departure) else panic("there's a route")
    order = arrival.sub(departure).compare(best.duration())
    expect order > 0 or (order == 0 and departure.compare(best.departure) >= 0)
  }
}

test "the latest start meets the deadline, and a later one misses it" (seed: u64) {
  var rng = random.new(seed)
  Case { town, from, to, start, end, found } = draw_case(edit rng) else return
  for halves in -10..60 {
    deadline = Fraction(halves, 2)
    var too_late = copy start
    if found.latest_start(deadline) is some(last) {
      expect found.at(last.departure) == last and last.arrival.compare(deadline) <= 0
      expect town.drive(from, to, last.route, last.departure) == last.arrival
      if last.departure == end { continue }
      too_late = just_after(last.departure)
    }

    arrival = town.earliest_arrival(from, to, too_late) else panic("there's a route")
    expect arrival.compare(deadline) > 0
  }
}

test "the points are the window's ends and the bends between them" {
  by_ring = [414, 546, 480].map(at => Point { departure: Fraction(at), duration: Fraction(67, 2) })
  expect profile_of(ring_town(), 300, 660).points()
    == [Point(300, 20), Point(360, 20), by_ring[0], by_ring[1], Point(600, 20), Point(660, 20)]
  expect profile_of(ring_town(), 480, 480).points() == [by_ring[2]]
}

test "the points describe the whole profile, and none could be left out" (seed: u64) {
  var rng = random.new(seed)
  Case { town, from, to, start, end, found } = draw_case(edit rng) else return
  points = found.points()
  expect points.first()?.departure == start and points.last()?.departure == end
  shortcut = TravelTime(points)
  for departure in spread(start, end, 30) + points.map(point => point.departure) {
    expect shortcut.arrival(departure) == town.earliest_arrival(from, to, departure)
  }

  for at in 1..points.size - 1 {
    without = model.arrival_over([points[at - 1], points[at + 1]], points[at].departure)
    expect without != shortcut.arrival(points[at].departure)
  }
}

// These durations have 15 decimal places, as if they were printed from floats. So have their sums.
test "decimal durations don't slow a long trip" {
  quick = Fraction(1_234_567_890_123_457, 1_000_000_000_000_000)
  lanes = [quick.add(quick), quick].map(duration => TravelTime.constant(duration))
  var network = Network<Int>()
  for mile in 0..10_000 {
    for lane in lanes { network.add_edge(mile, mile + 1, lane) }
  }

  total = quick.mul(Fraction(10_000))
  expect network.search(0, 10_000, Fraction(0))?.arrival == total
  found = network.profile(0, 10_000, Fraction(0), Fraction(60)) else panic("there's a route")
  expect found.quickest().duration() == total
}

// A factor that's left in at one edge is carried along the whole route, and they mount up.
test "what's carried from edge to edge has no more digits than its value needs" (seed: u64) {
  var rng = random.new(seed)
  Case { town, from, to, start, found, .. } = draw_case(edit rng) else return
  single = network_of(town).graph.search(from, to, start.ratio) else panic("there's a route")
  expect single.arrival == Fraction.from_ratio(single.arrival).ratio
  for Piece { line, .. } in found.curve.pieces {
    expect line.scale.magnitude.gcd(line.shift.magnitude).gcd(line.divisor.magnitude).to_u64() == 1
  }
}

test "a stretch ends only when its route stops being a best one" (seed: u64) {
  var rng = random.new(seed)
  for _ in 0..20 {
    Case { town, from, to, found, .. } = draw_case(edit rng) else continue
    for stretch in found.stretches[..found.stretches.size - 1] {
      soon_after = just_after(stretch.end)
      stale = town.drive(from, to, stretch.route, soon_after) else panic("the route is sound")
      best = found.at(soon_after) else panic("another stretch follows")
      expect stale.compare(best.arrival) > 0
      expect town.drive(from, to, stretch.route, stretch.end) == found.at(stretch.end)?.arrival
    }
  }
}

test "a trip to where it starts takes no time" {
  found = ring_town().profile("home", "home", Fraction(0), Fraction(9)) else panic("it's there")
  expect outline(found) == "0..9 []" and found.quickest().duration() == Fraction(0)
}
