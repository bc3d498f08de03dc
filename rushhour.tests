import random
import ./curve { Piece }
import ./testing/draw
import ./testing/helpers {
  just_after, longest_duration, network_of, outline, ring_town, row_of, spread,
}
import ./testing/model { Road, Town }
import ./testing/streets { grid_streets, isle, mesh_of }

test "a search takes the bridge at dawn and the ring road at eight" {
  dawn = ring_town().search("home", "work", Fraction(361)) else panic("there's a route")
  expect dawn.route == Route<Text> { nodes: ["home", "work"], edges: [0] }
  expect dawn.duration() == Fraction(81, 4)

  eight = ring_town().search("home", "work", Fraction(480)) else panic("there's a route")
  expect eight.route == Route<Text> { nodes: ["home", "ring", "work"], edges: [1, 2] }
  expect eight.arrival == Fraction(1027, 2)
}

test "a search tells an unknown node from one that can't be reached" {
  expect ring_town().search("work", "home", Fraction(0)) is none
  expect ring_town().search("hoem", "work", Fraction(0)) fails :unknown_origin
  expect ring_town().search("home", "wrok", Fraction(0)) fails :unknown_destination
}

test "a search finds the best of all routes" (seed: u64) {
  var rng = random.new(seed)
  town = draw.any_town(edit rng)
  (from, to) = (rng.below(town.node_count), rng.below(town.node_count))
  departure = Fraction(rng.below(60) - 10, 3)

  found = network_of(town).search(from, to, departure)
  expect found?.arrival == town.earliest_arrival(from, to, departure)
  if found is some(best) {
    expect town.drive(from, to, best.route, departure) == best.arrival
  }
}

fn profile_of(network: Network<Text>, start: Int, end: Int) -> Profile<Text> {
  network.profile("home", "work", Fraction(start), Fraction(end)) else panic("there's a route")
}

test "the ring road is best while the bridge is slow" {
  expect outline(profile_of(ring_town(), 300, 660)) == "300..414 [0], 414..546 [1, 2], 546..660 [0]"
}

test "a window may be a single moment, but can't run backward" {
  expect outline(profile_of(ring_town(), 480, 480)) == "480..480 [1, 2]"
  expect ring_town().profile("home", "work", Fraction(1), Fraction(0)) fails :backward_window
}

test "a window that starts or ends where the route changes has no empty stretch" {
  expect outline(profile_of(ring_town(), 414, 546)) == "414..546 [1, 2]"
}

test "a profile tells an unknown node from one that can't be reached" {
  expect ring_town().profile("work", "home", Fraction(0), Fraction(1)) is none
  expect ring_town().profile("hoem", "work", Fraction(0), Fraction(1)) fails :unknown_origin
  expect ring_town().profile("home", "wrok", Fraction(0), Fraction(1)) fails :unknown_destination
}

test "a profile answers only inside its window" {
  morning = profile_of(ring_town(), 300, 660)
  expect morning.at(Fraction(599, 2)) is none and morning.at(Fraction(1321, 2)) is none
  expect morning.at(Fraction(300))?.arrival == Fraction(320)
  expect morning.at(Fraction(660))?.arrival == Fraction(680)
}

test "the moment where the route changes belongs to the later stretch" {
  expect profile_of(ring_town(), 300, 660).at(Fraction(414))?.route.edges == [1, 2]
}

test "a day doesn't repeat" {
  tomorrow = profile_of(ring_town(), 400 + 1440, 660 + 1440)
  expect outline(tomorrow) == "1840..2100 [0]"
  expect tomorrow.points() == [Point(1840, 20), Point(2100, 20)]
}

test "a profile that I keep doesn't change when I add an edge" {
  var network = ring_town()
  kept = profile_of(network, 400, 660)
  network.add_edge("home", "work", TravelTime.constant(Fraction(25)))
  expect kept.at(Fraction(480))?.arrival == Fraction(1027, 2)
  expect kept.at(Fraction(480))?.route.edges == [1, 2]

  fresh = profile_of(network, 400, 660)
  expect outline(fresh) == "400..580 [3], 580..660 [0]"
  expect fresh.at(Fraction(480))?.arrival == Fraction(505)
}

test "a refused question says what's wrong with it" {
  expect "{QueryError.unknown_origin}" == "the origin isn't in the network"
  expect "{QueryError.unknown_destination}" == "the destination isn't in the network"
  expect "{QueryError.backward_window}" == "the window ends before it starts"
}

// A generated question, with the package's answer.
data Case { town: Town, from: Int, to: Int, start: Fraction, end: Fraction, found: Profile<Int> }

// Returns none if there's no route, once the model has agreed.
fn draw_case(edit rng: random.Rng) -> Case? {
  town = draw.any_town(edit rng)
  (from, to) = (rng.below(town.node_count), rng.below(town.node_count))
  (start, end) = draw.window(edit rng)
  found = network_of(town).profile(from, to, start, end)
  expect (found is none) == (town.earliest_arrival(from, to, start) is none)
  Case { town, from, to, start, end, found: try found }
}

test "a profile agrees with a single search, and with the best of all routes" (seed: u64) {
  var rng = random.new(seed)
  Case { town, from, to, found, .. } = draw_case(edit rng) else return
  network = network_of(town)
  for stretch in found.stretches {
    for departure in spread(stretch.start, stretch.end, 12) {
      best = found.at(departure) else panic("it's in the window")
      expect best.departure == departure
      expect best.arrival == network.search(from, to, departure)?.arrival
      expect best.arrival == town.earliest_arrival(from, to, departure)
      expect best.arrival == town.drive(from, to, best.route, departure)
      expect best.arrival == town.drive(from, to, stretch.route, departure)
    }
  }
}

test "the stretches cover the window, and each has a new route" (seed: u64) {
  var rng = random.new(seed)
  Case { start, end, found, .. } = draw_case(edit rng) else return
  stretches = found.stretches
  expect stretches.first()?.start == start and stretches.last()?.end == end
  for at, stretch in stretches {
    expect stretch.start.compare(stretch.end) < 0 or (start == end and stretches.size == 1)
    if at > 0 {
      expect stretches[at - 1].end == stretch.start and stretches[at - 1].route != stretch.route
    }
  }
}

test "the quickest time to leave is the first of those that tie" {
  expect profile_of(ring_town(), 400, 590).quickest().departure == Fraction(590)
  expect profile_of(ring_town(), 400, 660).quickest().departure == Fraction(600)
  expect profile_of(ring_town(), 300, 660).quickest().departure == Fraction(300)
}

test "the latest start is exact, and stays in the window" {
  morning = profile_of(ring_town(), 300, 660)
  expect morning.latest_start(Fraction(401))?.departure == Fraction(1884, 5)
  expect morning.latest_start(Fraction(540))?.departure == Fraction(1013, 2)
  expect morning.latest_start(Fraction(320))?.departure == Fraction(300)
  expect morning.latest_start(Fraction(319)) is none
  expect morning.latest_start(Fraction(9999))?.departure == Fraction(660)
}

test "the latest start is the last of those that wait for the same gate" {
  var network = Network<Text>()
  network.add_edge("home", "work", TravelTime([Point(10, 30), Point(35, 5)]))
  expect profile_of(network, 0, 60).latest_start(Fraction(40))?.departure == Fraction(35)
}

test "no departure is quicker than the quickest" (seed: u64) {
  var rng = random.new(seed)
  Case { town, from, to, start, end, found } = draw_case(edit rng) else return
  best = found.quickest()
  expect found.at(best.departure) == best
  expect town.drive(from, to, best.route, best.departure) == best.arrival
  for departure in spread(start, end, 80) {
    arrival = town.earliest_arrival(from, to, departure) else panic("there's a route")
    order = arrival.sub(departure).compare(best.duration())
    expect order > 0 or (order == 0 and departure.compare(best.departure) >= 0)
  }
}

test "the latest start meets the deadline, and a later one misses it" (seed: u64) {
  var rng = random.new(seed)
  Case { town, from, to, start, end, found } = draw_case(edit rng) else return
  for halves in -10..60 {
    deadline = Fraction(halves, 2)
    var too_late = copy start
    if found.latest_start(deadline) is some(last) {
      expect found.at(last.departure) == last and last.arrival.compare(deadline) <= 0
      expect town.drive(from, to, last.route, last.departure) == last.arrival
      if last.departure == end { continue }
      too_late = just_after(last.departure)
    }

    arrival = town.earliest_arrival(from, to, too_late) else panic("there's a route")
    expect arrival.compare(deadline) > 0
  }
}

test "the points are the window's ends and the bends between them" {
  by_ring = [414, 546, 480].map(at => Point { departure: Fraction(at), duration: Fraction(67, 2) })
  expect profile_of(ring_town(), 300, 660).points()
    == [Point(300, 20), Point(360, 20), by_ring[0], by_ring[1], Point(600, 20), Point(660, 20)]
  expect profile_of(ring_town(), 480, 480).points() == [by_ring[2]]
}

test "the points describe the whole profile, and none could be left out" (seed: u64) {
  var rng = random.new(seed)
  Case { town, from, to, start, end, found } = draw_case(edit rng) else return
  points = found.points()
  expect points.first()?.departure == start and points.last()?.departure == end
  shortcut = TravelTime(points)
  for departure in spread(start, end, 30) + points.map(point => point.departure) {
    expect shortcut.arrival(departure) == town.earliest_arrival(from, to, departure)
  }

  for at in 1..points.size - 1 {
    without = model.arrival_over([points[at - 1], points[at + 1]], points[at].departure)
    expect without != shortcut.arrival(points[at].departure)
  }
}

// The last gate opens first, and each saves more than all of those after it. A search that passed
// on every improvement at once would go through all 2^40 ways of choosing among them.
test "a row of shortcuts that open late doesn't take exponential time" {
  var network = Network<Int>()
  for step in 0..40 {
    opens = (1 << 42) - step
    network.add_edge(step, step + 1, TravelTime.constant(Fraction(1 << (40 - step))))
    network.add_edge(step, 100 + step, TravelTime([Point(0, opens), Point(opens, 0)]))
    network.add_edge(100 + step, step + 1, TravelTime.constant(Fraction(0)))
  }

  found = network.profile(0, 40, Fraction(0), Fraction(1 << 43)) else panic("there's a route")
  expect found.at(Fraction(0))?.arrival == Fraction((1 << 41) - 2)
  expect found.quickest().duration() == Fraction(0)

  // Behind a ramp that soon jams, no trip to a gate is short, so the gates' turns come last.
  network.add_edge(-1, 0, TravelTime([Point(0, 0), Point(1, 1 << 42)]))
  jammed = network.profile(-1, 40, Fraction(0), Fraction(1 << 43)) else panic("there's a route")
  expect jammed.quickest().duration() == Fraction((1 << 41) - 2)
}

// Chaining curves along all of this road would take far longer than a test may.
fn add_long_road(edit network: Network<Text>) {
  network.add_edge("home", "mile 0", TravelTime.constant(Fraction(1)))
  for mile in 0..3000 {
    bumps =
      TravelTime([Point(300 + 2 * mile, 1), Point(397 + 2 * mile, 2), Point(498 + 2 * mile, 1)])
    network.add_edge("mile {mile}", "mile {mile + 1}", bumps)
  }
}

test "a long road that leads nowhere useful isn't swept" {
  var network = ring_town()
  network.add_node("island")
  add_long_road(edit network)
  expect outline(profile_of(network, 300, 660)) == outline(profile_of(ring_town(), 300, 660))
  expect network.profile("home", "island", Fraction(300), Fraction(660)) is none
}

// The causeway shuts for a week just as the ferry starts, so the trip never takes more than 10.
test "a long road isn't swept while two short routes take turns to close" {
  var network = Network<Text>()
  network.add_edge("home", "work", TravelTime([Point(10_080, 10), Point(10_081, 10_090)]))
  network.add_edge("home", "pier", TravelTime([Point(0, 10_085), Point(10_080, 5)]))
  network.add_edge("pier", "work", TravelTime.constant(Fraction(5)))
  add_long_road(edit network)
  expect outline(profile_of(network, 0, 20_160)) == "0..10080 [0], 10080..20160 [1, 2]"
}

// A node gets a curve as soon as an edge to it is tried.
test "a sweep doesn't go on from a node that's farther than the longest trip" (seed: u64) {
  var rng = random.new(seed), town = draw.any_town(edit rng)
  for edit road in town.roads { road.points = draw.closure(edit rng) }
  (far, start, end) = (town.node_count, Fraction(0), Fraction(200))

  network = network_of(town)
  for to in 1..far {
    found = network.profile(0, to, start, end) else continue
    var wider = copy network
    wider.add_edge(0, far, TravelTime.constant(longest_duration(found).add(Fraction(1))))
    wider.add_edge(far, to, TravelTime.constant(Fraction(0)))
    wider.add_edge(far, far + 1, TravelTime.constant(Fraction(0)))
    swept = sweep(wider.graph, 0, to, start.ratio, end.ratio) else panic("there's a route")
    expect swept.curves[far + 1] is none
  }
}

// These durations have 15 decimal places, as if they were printed from floats. So have their sums.
test "decimal durations don't slow a long trip" {
  quick = Fraction(1_234_567_890_123_457, 1_000_000_000_000_000)
  lanes = [quick.add(quick), quick].map(duration => TravelTime.constant(duration))
  var network = Network<Int>()
  for mile in 0..10_000 {
    for lane in lanes { network.add_edge(mile, mile + 1, lane) }
  }

  total = quick.mul(Fraction(10_000))
  expect network.search(0, 10_000, Fraction(0))?.arrival == total
  found = network.profile(0, 10_000, Fraction(0), Fraction(60)) else panic("there's a route")
  expect found.quickest().duration() == total
}

// A factor that's left in at one edge is carried along the whole route, and they mount up.
test "what's carried from edge to edge has no more digits than its value needs" (seed: u64) {
  var rng = random.new(seed)
  Case { town, from, to, start, found, .. } = draw_case(edit rng) else return
  single = network_of(town).graph.search(from, to, start.ratio) else panic("there's a route")
  expect single.arrival == Fraction.from_ratio(single.arrival).ratio
  for Piece { line, .. } in found.curve.pieces {
    expect line.scale.magnitude.gcd(line.shift.magnitude).gcd(line.divisor.magnitude).to_u64() == 1
  }
}

test "a route that's only matched for a while is kept" {
  var network = Network<Text>()
  dip = TravelTime([Point(0, 15), Point(10, 10), Point(20, 10), Point(30, 15)])
  steady = TravelTime.constant(Fraction(10))
  is_dip_first = each(true, false)
  first = network.add_edge("home", "work", if is_dip_first { dip } else { steady })
  second = network.add_edge("home", "work", if is_dip_first { steady } else { dip })
  expect outline(profile_of(network, 0, 30))
    == "0..30 [{if is_dip_first { second } else { first }}]"
}

test "a route that's matched and then beaten is kept until it's beaten" {
  var network = Network<Text>()
  network.add_edge("home", "work", TravelTime([Point(0, 15), Point(10, 10)]))
  network.add_edge("home", "work", TravelTime([Point(20, 10), Point(30, 15)]))
  expect outline(profile_of(network, 0, 30)) == "0..20 [1], 20..30 [0]"
}

test "a stretch ends only when its route stops being a best one" (seed: u64) {
  var rng = random.new(seed)
  for _ in 0..20 {
    Case { town, from, to, found, .. } = draw_case(edit rng) else continue
    for stretch in found.stretches[..found.stretches.size - 1] {
      soon_after = just_after(stretch.end)
      stale = town.drive(from, to, stretch.route, soon_after) else panic("the route is sound")
      best = found.at(soon_after) else panic("another stretch follows")
      expect stale.compare(best.arrival) > 0
      expect town.drive(from, to, stretch.route, stretch.end) == found.at(stretch.end)?.arrival
    }
  }
}

// Too large for the model, but nodes are improved many times over, and the fractions outgrow an
// Int.
test "a profile agrees with a single search across a grid of erratic streets" {
  var rng = random.new(each(1, 2, 3)), town = Town { node_count: 36, roads: [] }
  for (from, to) in grid_streets(6).sorted() {
    points = List.filled_by(8, slot => Point(slot * 1009 + rng.below(100), 20 + rng.below(800)))
    town.roads.push(Road { from, to, points })
  }

  network = network_of(town)
  found = network.profile(0, 35, Fraction(-3000), Fraction(8000)) else panic("a grid is connected")
  expect found.stretches.size > 10
  expect found.stretches.any(stretch => stretch.end.denominator().to_int() is none)
  for stretch in found.stretches {
    for departure in spread(stretch.start, stretch.end, 4) {
      arrival = network.search(0, 35, departure)?.arrival
      expect found.at(departure)?.arrival == arrival
      expect town.drive(0, 35, stretch.route, departure) == arrival
    }
  }
}

test "a trip to where it starts takes no time" {
  found = ring_town().profile("home", "home", Fraction(0), Fraction(9)) else panic("it's there")
  expect outline(found) == "0..9 []" and found.quickest().duration() == Fraction(0)
}

// Checks each stretch of the trip from a town's first node to its last.
fn expect_best_across(town: Town, start: Int, end: Int) {
  (network, last) = (network_of(town), town.node_count - 1)
  found = network.profile(0, last, Fraction(start), Fraction(end)) else panic("there's a route")
  for stretch in found.stretches {
    for departure in spread(stretch.start, stretch.end, 4) {
      arrival = town.settled_arrival(0, last, departure)
      single = network.search(0, last, departure) else panic("there's a route")
      expect found.at(departure)?.arrival == arrival and single.arrival == arrival
      expect town.drive(0, last, stretch.route, departure) == arrival
      expect town.drive(0, last, single.route, departure) == arrival
    }

    soon_after = just_after(stretch.end)
    if found.at(soon_after) is some(best) {
      expect town.drive(0, last, stretch.route, soon_after) != best.arrival
    }
  }
}

test "a profile that takes several rounds is the best in each stretch" (seed: u64) {
  var rng = random.new(seed)
  expect_best_across(draw.gated_row(edit rng, ramp_delay: each(0, 4096)), 0, 8192)
}

test "a profile is the best in each stretch where long routes tie" (seed: u64) {
  var rng = random.new(seed)
  expect_best_across(draw.ladder(edit rng), -25, 20)
}

// The dead end's turn comes before the ring road's, and after work has been reached.
test "a node that's always too late doesn't end the sweep" {
  var network = Network<Text>()
  network.add_edge("home", "work", TravelTime([Point(0, 10), Point(100, 50)]))
  network.add_edge("home", "dead end", TravelTime([Point(0, 11), Point(100, 51)]))
  network.add_edge("home", "ring", TravelTime.constant(Fraction(20)))
  network.add_edge("ring", "work", TravelTime.constant(Fraction(10)))
  expect outline(profile_of(network, 0, 100)) == "0..50 [0], 50..100 [2, 3]"
}

test "a node that's in time only briefly is still gone on from" {
  var network = Network<Text>()
  network.add_edge("home", "work", TravelTime.constant(Fraction(20)))
  network.add_edge("home", "ferry", TravelTime([Point(0, 69), Point(50, 19), Point(51, 1019)]))
  network.add_edge("ferry", "work", TravelTime.constant(Fraction(0)))
  expect outline(profile_of(network, 0, 100))
    == "0..49 [0], 49..50001/1000 [1, 2], 50001/1000..100 [0]"
}

// From 10 to 20 the lanes take 10 in all, as the direct road does, though two of them are changing.
test "a route of several edges is kept through a tie, until its last edge slows" {
  var network = Network<Text>()
  network.add_edge("home", "work", TravelTime([Point(0, 15), Point(10, 10)]))
  network.add_edge("home", "mill", TravelTime([Point(12, 2), Point(16, 4)]))
  network.add_edge("mill", "ford", TravelTime([Point(14, 5), Point(20, 3)]))
  network.add_edge("ford", "work", TravelTime([Point(27, 3), Point(37, 8)]))
  expect outline(profile_of(network, 0, 30)) == "0..20 [1, 2, 3], 20..30 [0]"
}

// The profile from a town's first node to its last.
fn profile_across(town: Town, start: Int, end: Int) -> Profile<Int> {
  network_of(town).profile(0, town.node_count - 1, Fraction(start), Fraction(end))
    else panic("there's a route")
}

fn stretch_ends(found: Profile<Int>) -> List<Fraction> {
  found.stretches.map(stretch => stretch.end)
}

fn shuffled_network_of(town: Town, edit rng: random.Rng) -> Network<Int> {
  var network = Network<Int>(), nodes = List.filled_by(town.node_count, node => Int(node))
  var roads = copy town.roads
  rng.shuffle(edit nodes)
  rng.shuffle(edit roads)
  for node in nodes { network.add_node(node) }
  for road in roads {
    network.add_edge(road.from, road.to, TravelTime(road.points))
  }

  network
}

// Checks the stretches from moment 0, and that their moments are the same in other orders.
fn expect_stretches(town: Town, end: Int, expected: Str) {
  found = profile_across(town, 0, end)
  expect outline(found) == expected

  var rng = random.new(1)
  for _ in 0..12 {
    network = shuffled_network_of(town, edit rng)
    other = network.profile(0, town.node_count - 1, Fraction(0), Fraction(end))
    expect other.map(stretch_ends) == stretch_ends(found)
  }
}

fn always_takes(duration: Int) -> List<Point> { [Point(0, duration)] }

fn slows_after(moment: Int) -> List<Point> { [Point(moment, 10), Point(moment + 10, 15)] }

test "a route that's best throughout is the only one named" {
  expect_stretches(row_of([[slows_after(20), always_takes(10)]]), 40, "0..40 [1]")
}

test "a change is to the route that stays best the longest" {
  town = row_of([[[Point(0, 5), Point(20, 15)], slows_after(20), always_takes(10)]])
  expect_stretches(town, 40, "0..10 [0], 10..40 [2]")

  at_change = profile_across(town, 0, 40).at(Fraction(10)) else panic("it's in the window")
  expect at_change.route.edges == [2] and at_change.arrival == Fraction(20)
}

test "a change comes as late as it can" {
  town = row_of([[slows_after(20), [Point(0, 15), Point(10, 10)]]])
  expect_stretches(town, 40, "0..20 [0], 20..40 [1]")
}

test "a route that's best again later only lasts until it's first beaten" {
  town = row_of([[[Point(10, 10), Point(15, 12), Point(20, 10)], slows_after(25)]])
  expect_stretches(town, 40, "0..25 [1], 25..40 [0]")
}

test "a route that reaches the ferry later, but catches the same boat, is as good" {
  to_pier: List<List<Point>> = [[Point(10, 5), Point(20, 25)], always_takes(8)]
  town = row_of([to_pier, [[Point(0, 60), Point(50, 10)]]])
  expect_stretches(town, 40, "0..40 [1, 2]")
  expect profile_across(town, 0, 40).points() == [Point(0, 60), Point(40, 20)]
}

test "the lasting road is chosen at each hop" {
  town = row_of([[slows_after(20), always_takes(10)], [slows_after(40), always_takes(10)]])
  expect_stretches(town, 40, "0..40 [1, 3]")
}

fn tied_pairs(count: Size) -> List<List<List<Point>>> {
  List.filled_by(count, hop => [slows_after(20 * hop + 20), always_takes(10)])
}

test "the one lasting route is found among 2^60 that tie" {
  town = row_of(tied_pairs(60))
  expect_stretches(town, 1000, "0..1000 {List.filled_by(60, hop => 2 * hop + 1)}")
  expect profile_across(town, 0, 1000).points() == [Point(0, 600), Point(1000, 600)]
}

test "the one lasting route is found among 2^60 on the way to a ferry" {
  town = row_of(tied_pairs(60) + [[[Point(0, 1700), Point(1600, 100)]]])
  expect_stretches(town, 1000, "0..1000 {List.filled_by(60, hop => 2 * hop + 1) + [120]}")
  expect profile_across(town, 0, 1000).points() == [Point(0, 1700), Point(1000, 700)]
}

fn expect_longest_stretches(town: Town, start: Int, end: Int, edit rng: random.Rng) {
  last = town.node_count - 1
  expected = town.stretch_ends(0, last, Fraction(start), Fraction(end))
  for network in [network_of(town), shuffled_network_of(town, edit rng)] {
    expect network.profile(0, last, Fraction(start), Fraction(end)).map(stretch_ends) == expected
  }

  expect_best_across(town, start, end)
}

test "each stretch lasts as long as any route could, in any order of nodes and edges" (seed: u64) {
  var rng = random.new(seed)
  town = if each(true, false) { draw.tied_town(edit rng) } else { draw.any_town(edit rng) }
  if town.earliest_arrival(0, town.node_count - 1, Fraction(0)) is none { return }

  start = rng.below(10) - 6
  end = start + rng.below(40)
  expect_longest_stretches(town, start, end, edit rng)
}

test "each stretch is best, and lasts as long as it could, where a short trip has waits" (
  seed: u64,
) {
  set_time_limit(120s)
  var rng = random.new(seed)
  expect_longest_stretches(draw.town_with_waits(edit rng), 0, 160, edit rng)
}

// The two direct roads are best in turn, so node 1 is never reached before the destination is.
test "a lasting route may end with edges that take no time" {
  var town = row_of([[always_takes(10)], [always_takes(0)], [always_takes(0)]])
  town.roads.push(Road { from: 0, to: 3, points: slows_after(20) })
  town.roads.push(Road { from: 0, to: 3, points: [Point(0, 15), Point(10, 10)] })
  expect_stretches(town, 40, "0..40 [0, 1, 2]")
}

// Edge 0 is soonest at the pier for the boat at 50, but was beaten at 10, while boats left at once.
test "a stretch may end during a wait, when its route misses the boat" {
  to_pier: List<List<Point>> = [
    [Point(5, 10), Point(10, 12), Point(15, 10)],
    [Point(25, 10), Point(35, 30)],
    [Point(22, 10), Point(27, 15)],
  ]
  ferry: List<Point> = [Point(29, 10), Point(30, 30), Point(50, 10)]
  end = each(38, 40, 60)
  expect_stretches(row_of([to_pier, [ferry]]), end, "0..35 [2, 3], 35..{end} [0, 3]")
}

// Searching the whole grid for each boat would take far longer than a test may.
test "a grid of equal streets isn't searched again each time that the best ferry changes" {
  set_time_limit(120s)
  var network = mesh_of(grid_streets(140), duration: 50)
  pier = 140 * 140 - 1
  for first in [13_900, 13_950] {
    sailings = List.filled_by(1600, boat => first + 100 * boat)
    points = sailings.flat_map(sailing => [Point(sailing - 99, 109), Point(sailing, 10)])
    network.add_edge(pier, isle, TravelTime(points))
  }

  found = network.profile(0, isle, Fraction(10), Fraction(150_000)) else panic("there's a route")
  expect found.stretches.size == 3000
}
