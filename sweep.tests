import random
import ./rushhour { Fraction, Network, Point, Profile, TravelTime }
import ./testing/helpers { graph_of, longest_duration, network_of }
import ./testing/model { Road, Town }
import ./testing/streets { city, day, draw_street }

type City = Network<(Int, Int)>

const home = (0, 0)
const station = (-1, 0)
const work = (-2, 0)
const yard = (-4, 0)

fn all_day(network: City, to: (Int, Int)) -> Profile<(Int, Int)> {
  network.profile(home, to, Fraction(0), Fraction(day)) else panic("there's a route")
}

// A bus that takes `ride` from `opens` to `closes`. Before that it's waited for, and after that the
// wait is a day.
fn bus_line(opens: Int, closes: Int, ride: Int) -> List<Point> {
  [Point(opens - day, day + ride), Point(opens, ride), Point(closes, ride), Point(closes + 1, day)]
}

// Sweeping the city would take far longer than this allows.
test "a short trip doesn't sweep the city while many bus lines take turns to serve it" {
  set_time_limit(30s)
  (lines, slower_by, first_change, last_arrival) =
    each((9, 20, Fraction(41_328_001, 4305), 86_930), (96, 2, Fraction(38_745_001, 43_050), 86_960))
  share = day / lines
  var network = city(100)
  for line in 0..lines {
    bus = bus_line(share * line, share * (line + 1), 300 + slower_by * line)
    network.add_edge(home, (-3, line), TravelTime(bus))
    network.add_edge((-3, line), station, TravelTime.constant(Fraction(10)))
  }

  network.add_edge(station, work, TravelTime.constant(Fraction(60)))
  found = all_day(network, work)
  expect found.stretches.size == lines
  for line, stretch in found.stretches {
    expect stretch.route.nodes == [home, (-3, Int(line)), station, work]
  }

  expect found.stretches[0].end == first_change
  expect found.at(Fraction(0))?.arrival == Fraction(370)
  expect found.at(Fraction(day))?.arrival == Fraction(last_arrival)
}

// Sweeping the city through both rush hours would take far longer than this allows.
test "a wait at night doesn't sweep the city for the rest of the day" {
  set_time_limit(90s)
  var network = city(100)
  network.add_edge((0, 1), yard, TravelTime([Point(0, 22_200), Point(21_600, 600)]))
  found = all_day(network, yard)
  expect found.stretches.size == 1 and found.stretches[0].route.nodes == [home, (0, 1), yard]
  expect found.at(Fraction(0))?.arrival == Fraction(22_200)
  expect found.at(Fraction(day))?.arrival == Fraction(87_082)
  expect found.quickest().departure == Fraction(21_518)
  expect found.quickest().arrival == Fraction(22_200)
}

// Draws a trip from node 0 to the last node, of up to three legs. Each leg has up to 30 bus lines,
// which take turns through the day and reach its end by stops of their own.
fn draw_transfers(edit rng: random.Rng) -> Town {
  var town = Town { node_count: 1, roads: [] }
  for _ in 0..=rng.below(3) {
    (from, lines) = (town.node_count - 1, 1 + rng.below(30))
    (to, share) = (from + lines + 1, (day + 2000) / lines)
    for line in 0..lines {
      points = bus_line(share * line, share * (line + 1), rng.below(500))
      town.roads.push(Road { from, to: from + 1 + line, points })
      town.roads.push(Road { from: from + 1 + line, to, points: [Point(0, rng.below(20))] })
    }

    town.node_count = to + 1
  }

  town
}

// Sweeps a whole day, from node 0.
fn sweep_day(town: Town, destination: Int) -> Swept {
  sweep(graph_of(town), 0, destination, Fraction(0).ratio, Fraction(day).ratio)
    else panic("there's a route")
}

// A node gets a curve as soon as an edge to it is tried.
test "however many routes take turns, a sweep stops within 3/2 of the longest trip" (seed: u64) {
  var rng = random.new(seed), town = draw_transfers(edit rng)
  (to, far) = (town.node_count - 1, town.node_count)
  found = network_of(town).profile(0, to, Fraction(0), Fraction(day)) else panic("there's a route")
  duration = longest_duration(found).mul(Fraction(3, 2)).add(Fraction(1))
  town.roads.push(Road { from: 0, to: far, points: [Point { departure: Fraction(0), duration }] })
  town.roads.push(Road { from: far, to: far + 1, points: [Point(0, 0)] })
  town.node_count += 2
  expect sweep_day(town, to).curves[far + 1] is none
}

// Draws a gate that takes a minute, and that's shut for an hour or two up to three times a day.
fn draw_gate(edit rng: random.Rng) -> List<Point> {
  var points = List<Point>(), shuts = rng.below(30_000) - 3000
  for _ in 0..=rng.below(3) {
    wait = 3600 + rng.below(3600)
    points.extend([Point(shuts, 60), Point(shuts + 1, wait + 59), Point(shuts + wait, 60)])
    shuts += wait + 1 + rng.below(40_000)
  }

  points
}

// The road's far end is in time during a wait, if enough of one is in the window. Its streets have
// 180 bends in all.
test "whenever the waits are, far nodes don't gather bends at the hours when the trip is short" (
  seed: u64,
) {
  var rng = random.new(seed), town = Town { node_count: 32, roads: [] }
  gate = draw_gate(edit rng)
  town.roads.push(Road { from: 0, to: 31, points: gate })
  for to in 1..=30 {
    town.roads.push(Road { from: to - 1, to, points: draw_street(edit rng) })
  }

  swept = sweep_day(town, 31)
  far_end = swept.curves[30] else return
  bends = far_end.pieces.map(piece => Fraction.from_ratio(piece.end))
  needless = bends.count(bend => model.arrival_over(gate, bend) == bend.add(Fraction(60)))
  expect needless <= 60
}
