import random
import ../rushhour { Fraction, Network, Point, Profile, TravelTime }
import ../testing/draw
import ../testing/helpers {
  expect_best_across, graph_of, longest_duration, network_of, outline, profile_of, ring_town,
  spread,
}
import ../testing/model { Road, Town }
import ../testing/streets { city, day, draw_street, grid_streets }

type City = Network<(Int, Int)>

const home = (0, 0)
const station = (-1, 0)
const work = (-2, 0)
const yard = (-4, 0)

fn all_day(network: City, to: (Int, Int)) -> Profile<(Int, Int)> {
  network.profile(home, to, Fraction(0), Fraction(day)) else panic("there's a route")
}

// A bus that takes `ride` from `opens` to `closes`. Before that it's waited for, and after that the
// wait is a day.
fn bus_line(opens: Int, closes: Int, ride: Int) -> List<Point> {
  [Point(opens - day, day + ride), Point(opens, ride), Point(closes, ride), Point(closes + 1, day)]
}

// Sweeping the city would take far longer than this allows.
test "a short trip doesn't sweep the city while many bus lines take turns to serve it" {
  set_time_limit(30s)
  (lines, slower_by, first_change, last_arrival) =
    each((9, 20, Fraction(41_328_001, 4305), 86_930), (96, 2, Fraction(38_745_001, 43_050), 86_960))
  share = day / lines
  var network = city(100)
  for line in 0..lines {
    bus = bus_line(share * line, share * (line + 1), 300 + slower_by * line)
    network.add_edge(home, (-3, line), TravelTime(bus))
    network.add_edge((-3, line), station, TravelTime.constant(Fraction(10)))
  }

  network.add_edge(station, work, TravelTime.constant(Fraction(60)))
  found = all_day(network, work)
  expect found.stretches.size == lines
  for line, stretch in found.stretches {
    expect stretch.route.nodes == [home, (-3, Int(line)), station, work]
  }

  expect found.stretches[0].end == first_change
  expect found.at(Fraction(0))?.arrival == Fraction(370)
  expect found.at(Fraction(day))?.arrival == Fraction(last_arrival)
}

// Sweeping the city through both rush hours would take far longer than this allows.
test "a wait at night doesn't sweep the city for the rest of the day" {
  set_time_limit(90s)
  var network = city(100)
  network.add_edge((0, 1), yard, TravelTime([Point(0, 22_200), Point(21_600, 600)]))
  found = all_day(network, yard)
  expect found.stretches.size == 1 and found.stretches[0].route.nodes == [home, (0, 1), yard]
  expect found.at(Fraction(0))?.arrival == Fraction(22_200)
  expect found.at(Fraction(day))?.arrival == Fraction(87_082)
  expect found.quickest().departure == Fraction(21_518)
  expect found.quickest().arrival == Fraction(22_200)
}

// The last gate opens first, and each saves more than all of those after it. A search that passed
// on every improvement at once would go through all 2^40 ways of choosing among them.
test "a row of shortcuts that open late doesn't take exponential time" {
  var network = Network<Int>()
  for step in 0..40 {
    opens = (1 << 42) - step
    network.add_edge(step, step + 1, TravelTime.constant(Fraction(1 << (40 - step))))
    network.add_edge(step, 100 + step, TravelTime([Point(0, opens), Point(opens, 0)]))
    network.add_edge(100 + step, step + 1, TravelTime.constant(Fraction(0)))
  }

  found = network.profile(0, 40, Fraction(0), Fraction(1 << 43)) else panic("there's a route")
  expect found.at(Fraction(0))?.arrival == Fraction((1 << 41) - 2)
  expect found.quickest().duration() == Fraction(0)

  // Behind a ramp that soon jams, no trip to a gate is short, so the gates' turns come last.
  network.add_edge(-1, 0, TravelTime([Point(0, 0), Point(1, 1 << 42)]))
  jammed = network.profile(-1, 40, Fraction(0), Fraction(1 << 43)) else panic("there's a route")
  expect jammed.quickest().duration() == Fraction((1 << 41) - 2)
}

// Chaining curves along all of this road would take far longer than a test may.
fn add_long_road(edit network: Network<Text>) {
  network.add_edge("home", "mile 0", TravelTime.constant(Fraction(1)))
  for mile in 0..3000 {
    bumps =
      TravelTime([Point(300 + 2 * mile, 1), Point(397 + 2 * mile, 2), Point(498 + 2 * mile, 1)])
    network.add_edge("mile {mile}", "mile {mile + 1}", bumps)
  }
}

test "a long road that leads nowhere useful isn't swept" {
  var network = ring_town()
  network.add_node("island")
  add_long_road(edit network)
  expect outline(profile_of(network, 300, 660)) == outline(profile_of(ring_town(), 300, 660))
  expect network.profile("home", "island", Fraction(300), Fraction(660)) is none
}

// The causeway shuts for a week just as the ferry starts, so the trip never takes more than 10.
test "a long road isn't swept while two short routes take turns to close" {
  var network = Network<Text>()
  network.add_edge("home", "work", TravelTime([Point(10_080, 10), Point(10_081, 10_090)]))
  network.add_edge("home", "pier", TravelTime([Point(0, 10_085), Point(10_080, 5)]))
  network.add_edge("pier", "work", TravelTime.constant(Fraction(5)))
  add_long_road(edit network)
  expect outline(profile_of(network, 0, 20_160)) == "0..10080 [0], 10080..20160 [1, 2]"
}

// A node gets a curve as soon as an edge to it is tried.
test "a sweep doesn't go on from a node that's farther than the longest trip" (seed: u64) {
  var rng = random.new(seed), town = draw.any_town(edit rng)
  for edit road in town.roads { road.points = draw.closure(edit rng) }
  (far, start, end) = (town.node_count, Fraction(0), Fraction(200))

  network = network_of(town)
  for to in 1..far {
    found = network.profile(0, to, start, end) else continue
    duration = longest_duration(found).add(Fraction(1))
    var wider = Town { ..town, node_count: far + 2 }
    wider.roads.push(Road {
      from: 0,
      to: far,
      points: [Point { departure: Fraction(0), duration }],
    })

    wider.roads.push(Road { from: far, to, points: [Point(0, 0)] })
    wider.roads.push(Road { from: far, to: far + 1, points: [Point(0, 0)] })
    swept = sweep(graph_of(wider), 0, to, start.ratio, end.ratio) else panic("there's a route")
    expect swept.curves[far + 1] is none
  }
}

test "a profile that takes several rounds is the best in each stretch" (seed: u64) {
  var rng = random.new(seed)
  expect_best_across(draw.gated_row(edit rng, ramp_delay: each(0, 4096)), 0, 8192)
}

// The dead end's turn comes before the ring road's, and after work has been reached.
test "a node that's always too late doesn't end the sweep" {
  var network = Network<Text>()
  network.add_edge("home", "work", TravelTime([Point(0, 10), Point(100, 50)]))
  network.add_edge("home", "dead end", TravelTime([Point(0, 11), Point(100, 51)]))
  network.add_edge("home", "ring", TravelTime.constant(Fraction(20)))
  network.add_edge("ring", "work", TravelTime.constant(Fraction(10)))
  expect outline(profile_of(network, 0, 100)) == "0..50 [0], 50..100 [2, 3]"
}

test "a node that's in time only briefly is still gone on from" {
  var network = Network<Text>()
  network.add_edge("home", "work", TravelTime.constant(Fraction(20)))
  network.add_edge("home", "ferry", TravelTime([Point(0, 69), Point(50, 19), Point(51, 1019)]))
  network.add_edge("ferry", "work", TravelTime.constant(Fraction(0)))
  expect outline(profile_of(network, 0, 100))
    == "0..49 [0], 49..50001/1000 [1, 2], 50001/1000..100 [0]"
}

// Too large for the model, but nodes are improved many times over, and the fractions outgrow an
// Int.
test "a profile agrees with a single search across a grid of erratic streets" {
  var rng = random.new(each(1, 2, 3)), town = Town { node_count: 36, roads: [] }
  for (from, to) in grid_streets(6).sorted() {
    points = List.filled_by(8, slot => Point(slot * 1009 + rng.below(100), 20 + rng.below(800)))
    town.roads.push(Road { from, to, points })
  }

  network = network_of(town)
  found = network.profile(0, 35, Fraction(-3000), Fraction(8000)) else panic("a grid is connected")
  expect found.stretches.size > 10
  expect found.stretches.any(stretch => stretch.end.denominator().to_int() is none)
  for stretch in found.stretches {
    for departure in spread(stretch.start, stretch.end, 4) {
      arrival = network.search(0, 35, departure)?.arrival
      expect found.at(departure)?.arrival == arrival
      expect town.drive(0, 35, stretch.route, departure) == arrival
    }
  }
}

// Draws a trip from node 0 to the last node, of up to three legs. Each leg has up to 30 bus lines,
// which take turns through the day and reach its end by stops of their own.
fn draw_transfers(edit rng: random.Rng) -> Town {
  var town = Town { node_count: 1, roads: [] }
  for _ in 0..=rng.below(3) {
    (from, lines) = (town.node_count - 1, 1 + rng.below(30))
    (to, share) = (from + lines + 1, (day + 2000) / lines)
    for line in 0..lines {
      points = bus_line(share * line, share * (line + 1), rng.below(500))
      town.roads.push(Road { from, to: from + 1 + line, points })
      town.roads.push(Road { from: from + 1 + line, to, points: [Point(0, rng.below(20))] })
    }

    town.node_count = to + 1
  }

  town
}

// Sweeps a whole day, from node 0.
fn sweep_day(town: Town, destination: Int) -> Swept {
  sweep(graph_of(town), 0, destination, Fraction(0).ratio, Fraction(day).ratio)
    else panic("there's a route")
}

// A node gets a curve as soon as an edge to it is tried.
test "however many routes take turns, a sweep stops within 3/2 of the longest trip" (seed: u64) {
  var rng = random.new(seed), town = draw_transfers(edit rng)
  (to, far) = (town.node_count - 1, town.node_count)
  found = network_of(town).profile(0, to, Fraction(0), Fraction(day)) else panic("there's a route")
  duration = longest_duration(found).mul(Fraction(3, 2)).add(Fraction(1))
  town.roads.push(Road { from: 0, to: far, points: [Point { departure: Fraction(0), duration }] })
  town.roads.push(Road { from: far, to: far + 1, points: [Point(0, 0)] })
  town.node_count += 2
  expect sweep_day(town, to).curves[far + 1] is none
}

// Draws a gate that takes a minute, and that's shut for an hour or two up to three times a day.
fn draw_gate(edit rng: random.Rng) -> List<Point> {
  var points = List<Point>(), shuts = rng.below(30_000) - 3000
  for _ in 0..=rng.below(3) {
    wait = 3600 + rng.below(3600)
    points.extend([Point(shuts, 60), Point(shuts + 1, wait + 59), Point(shuts + wait, 60)])
    shuts += wait + 1 + rng.below(40_000)
  }

  points
}

// The road's far end is in time during a wait, if enough of one is in the window. Its streets have
// 180 bends in all.
test "whenever the waits are, far nodes don't gather bends at the hours when the trip is short" (
  seed: u64,
) {
  var rng = random.new(seed), town = Town { node_count: 32, roads: [] }
  gate = draw_gate(edit rng)
  town.roads.push(Road { from: 0, to: 31, points: gate })
  for to in 1..=30 {
    town.roads.push(Road { from: to - 1, to, points: draw_street(edit rng) })
  }

  swept = sweep_day(town, 31)
  far_end = swept.curves[30] else return
  bends = far_end.pieces.map(piece => Fraction.from_ratio(piece.end))
  needless = bends.count(bend => model.arrival_over(gate, bend) == bend.add(Fraction(60)))
  expect needless <= 60
}
