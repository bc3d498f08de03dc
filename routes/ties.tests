import random
import ../rushhour { Fraction, Network, Point, Profile, TravelTime }
import ../testing/draw
import ../testing/helpers { expect_best_across, network_of, outline, profile_of, row_of }
import ../testing/model { Road, Town }
import ../testing/streets { grid_streets, isle, mesh_of }

test "a route that's only matched for a while is kept" {
  var network = Network<Text>()
  dip = TravelTime([Point(0, 15), Point(10, 10), Point(20, 10), Point(30, 15)])
  steady = TravelTime.constant(Fraction(10))
  is_dip_first = each(true, false)
  first = network.add_edge("home", "work", if is_dip_first { dip } else { steady })
  second = network.add_edge("home", "work", if is_dip_first { steady } else { dip })
  expect outline(profile_of(network, 0, 30))
    == "0..30 [{if is_dip_first { second } else { first }}]"
}

test "a route that's matched and then beaten is kept until it's beaten" {
  var network = Network<Text>()
  network.add_edge("home", "work", TravelTime([Point(0, 15), Point(10, 10)]))
  network.add_edge("home", "work", TravelTime([Point(20, 10), Point(30, 15)]))
  expect outline(profile_of(network, 0, 30)) == "0..20 [1], 20..30 [0]"
}

// From 10 to 20 the lanes take 10 in all, as the direct road does, though two of them are changing.
test "a route of several edges is kept through a tie, until its last edge slows" {
  var network = Network<Text>()
  network.add_edge("home", "work", TravelTime([Point(0, 15), Point(10, 10)]))
  network.add_edge("home", "mill", TravelTime([Point(12, 2), Point(16, 4)]))
  network.add_edge("mill", "ford", TravelTime([Point(14, 5), Point(20, 3)]))
  network.add_edge("ford", "work", TravelTime([Point(27, 3), Point(37, 8)]))
  expect outline(profile_of(network, 0, 30)) == "0..20 [1, 2, 3], 20..30 [0]"
}

test "a profile is the best in each stretch where long routes tie" (seed: u64) {
  var rng = random.new(seed)
  expect_best_across(draw.ladder(edit rng), -25, 20)
}

// The profile from a town's first node to its last.
fn profile_across(town: Town, start: Int, end: Int) -> Profile<Int> {
  network_of(town).profile(0, town.node_count - 1, Fraction(start), Fraction(end))
    else panic("there's a route")
}

fn stretch_ends(found: Profile<Int>) -> List<Fraction> {
  found.stretches.map(stretch => stretch.end)
}

fn shuffled_network_of(town: Town, edit rng: random.Rng) -> Network<Int> {
  var network = Network<Int>(), nodes = List.filled_by(town.node_count, node => Int(node))
  var roads = copy town.roads
  rng.shuffle(edit nodes)
  rng.shuffle(edit roads)
  for node in nodes { network.add_node(node) }
  for road in roads {
    network.add_edge(road.from, road.to, TravelTime(road.points))
  }

  network
}

// Checks the stretches from moment 0, and that their moments are the same in other orders.
fn expect_stretches(town: Town, end: Int, expected: Str) {
  found = profile_across(town, 0, end)
  expect outline(found) == expected

  var rng = random.new(1)
  for _ in 0..12 {
    network = shuffled_network_of(town, edit rng)
    other = network.profile(0, town.node_count - 1, Fraction(0), Fraction(end))
    expect other.map(stretch_ends) == stretch_ends(found)
  }
}

fn always_takes(duration: Int) -> List<Point> { [Point(0, duration)] }

fn slows_after(moment: Int) -> List<Point> { [Point(moment, 10), Point(moment + 10, 15)] }

test "a route that's best throughout is the only one named" {
  expect_stretches(row_of([[slows_after(20), always_takes(10)]]), 40, "0..40 [1]")
}

test "a change is to the route that stays best the longest" {
  town = row_of([[[Point(0, 5), Point(20, 15)], slows_after(20), always_takes(10)]])
  expect_stretches(town, 40, "0..10 [0], 10..40 [2]")

  at_change = profile_across(town, 0, 40).at(Fraction(10)) else panic("it's in the window")
  expect at_change.route.edges == [2] and at_change.arrival == Fraction(20)
}

test "a change comes as late as it can" {
  town = row_of([[slows_after(20), [Point(0, 15), Point(10, 10)]]])
  expect_stretches(town, 40, "0..20 [0], 20..40 [1]")
}

test "a route that's best again later only lasts until it's first beaten" {
  town = row_of([[[Point(10, 10), Point(15, 12), Point(20, 10)], slows_after(25)]])
  expect_stretches(town, 40, "0..25 [1], 25..40 [0]")
}

test "a route that reaches the ferry later, but catches the same boat, is as good" {
  to_pier: List<List<Point>> = [[Point(10, 5), Point(20, 25)], always_takes(8)]
  town = row_of([to_pier, [[Point(0, 60), Point(50, 10)]]])
  expect_stretches(town, 40, "0..40 [1, 2]")
  expect profile_across(town, 0, 40).points() == [Point(0, 60), Point(40, 20)]
}

test "the lasting road is chosen at each hop" {
  town = row_of([[slows_after(20), always_takes(10)], [slows_after(40), always_takes(10)]])
  expect_stretches(town, 40, "0..40 [1, 3]")
}

fn tied_pairs(count: Size) -> List<List<List<Point>>> {
  List.filled_by(count, hop => [slows_after(20 * hop + 20), always_takes(10)])
}

test "the one lasting route is found among 2^60 that tie" {
  town = row_of(tied_pairs(60))
  expect_stretches(town, 1000, "0..1000 {List.filled_by(60, hop => 2 * hop + 1)}")
  expect profile_across(town, 0, 1000).points() == [Point(0, 600), Point(1000, 600)]
}

test "the one lasting route is found among 2^60 on the way to a ferry" {
  town = row_of(tied_pairs(60) + [[[Point(0, 1700), Point(1600, 100)]]])
  expect_stretches(town, 1000, "0..1000 {List.filled_by(60, hop => 2 * hop + 1) + [120]}")
  expect profile_across(town, 0, 1000).points() == [Point(0, 1700), Point(1000, 700)]
}

fn expect_longest_stretches(town: Town, start: Int, end: Int, edit rng: random.Rng) {
  last = town.node_count - 1
  expected = town.stretch_ends(0, last, Fraction(start), Fraction(end))
  for network in [network_of(town), shuffled_network_of(town, edit rng)] {
    expect network.profile(0, last, Fraction(start), Fraction(end)).map(stretch_ends) == expected
  }

  expect_best_across(town, start, end)
}

test "each stretch lasts as long as any route could, in any order of nodes and edges" (seed: u64) {
  var rng = random.new(seed)
  town = if each(true, false) { draw.tied_town(edit rng) } else { draw.any_town(edit rng) }
  if town.earliest_arrival(0, town.node_count - 1, Fraction(0)) is none { return }

  start = rng.below(10) - 6
  end = start + rng.below(40)
  expect_longest_stretches(town, start, end, edit rng)
}

test "each stretch is best, and lasts as long as it could, where a short trip has waits" (
  seed: u64,
) {
  set_time_limit(120s)
  var rng = random.new(seed)
  expect_longest_stretches(draw.town_with_waits(edit rng), 0, 160, edit rng)
}

// The two direct roads are best in turn, so node 1 is never reached before the destination is.
test "a lasting route may end with edges that take no time" {
  var town = row_of([[always_takes(10)], [always_takes(0)], [always_takes(0)]])
  town.roads.push(Road { from: 0, to: 3, points: slows_after(20) })
  town.roads.push(Road { from: 0, to: 3, points: [Point(0, 15), Point(10, 10)] })
  expect_stretches(town, 40, "0..40 [0, 1, 2]")
}

// Edge 0 is soonest at the pier for the boat at 50, but was beaten at 10, while boats left at once.
test "a stretch may end during a wait, when its route misses the boat" {
  to_pier: List<List<Point>> = [
    [Point(5, 10), Point(10, 12), Point(15, 10)],
    [Point(25, 10), Point(35, 30)],
    [Point(22, 10), Point(27, 15)],
  ]
  ferry: List<Point> = [Point(29, 10), Point(30, 30), Point(50, 10)]
  end = each(38, 40, 60)
  expect_stretches(row_of([to_pier, [ferry]]), end, "0..35 [2, 3], 35..{end} [0, 3]")
}

// Searching the whole grid for each boat would take far longer than a test may.
test "a grid of equal streets isn't searched again each time that the best ferry changes" {
  set_time_limit(120s)
  var network = mesh_of(grid_streets(140), duration: 50)
  pier = 140 * 140 - 1
  for first in [13_900, 13_950] {
    sailings = List.filled_by(1600, boat => first + 100 * boat)
    points = sailings.flat_map(sailing => [Point(sailing - 99, 109), Point(sailing, 10)])
    network.add_edge(pier, isle, TravelTime(points))
  }

  found = network.profile(0, isle, Fraction(10), Fraction(150_000)) else panic("there's a route")
  expect found.stretches.size == 3000
}
