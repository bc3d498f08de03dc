import random
import ../rushhour { Fraction, Network, Point, Profile, TravelTime }
import ../testing/draw
import ../testing/helpers {
  describe, ferry_town, graph_of, looped_town, network_of, outline, ring_town, spread,
}
import ../testing/model

fn from_home(edges: [EdgeId]) -> Profile<Text> {
  looped_town().follow("home", edges, Fraction(400), Fraction(660))
}

test "a route of my own is one stretch, with its real arrivals" {
  bridge = from_home([0])
  expect outline(bridge) == "400..660 [0]"
  expect bridge.points() == [Point(400, 30), Point(480, 50), Point(600, 20), Point(660, 20)]
  expect bridge.at(Fraction(480))?.arrival == Fraction(530)
  expect bridge.quickest().departure == Fraction(600)
  expect bridge.latest_start(Fraction(540))?.departure == Fraction(1480, 3)
}

test "a route of my own may pass a node twice" {
  detour = from_home([1, 3, 0])
  expect detour.stretches[0].route.nodes == ["home", "ring", "home", "work"]
  expect detour.points() == [Point(400, 55), Point(460, 70), Point(580, 40), Point(660, 40)]
}

test "a route of my own may take an edge from a node to itself, which no best route does" {
  var network = ring_town()
  network.add_edge("home", "home", TravelTime.constant(Fraction(40)))
  (start, end) = (Fraction(400), Fraction(660))
  best = network.profile("home", "work", start, end) else panic("there's a route")
  expect outline(best) == "400..414 [0], 414..546 [1, 2], 546..660 [0]"
  expect best.points() == ring_town().profile("home", "work", start, end)?.points()

  mine = network.follow("home", [3, 0], start, end)
  expect mine.stretches[0].route.nodes == ["home", "home", "work"]
  expect mine.points() == [Point(400, 80), Point(440, 90), Point(560, 60), Point(660, 60)]
  expect describe(network.worst_loss("home", [3, 0], start, end)) == "113/2 at 440"
}

test "a route of my own with no edges takes no time" {
  expect outline(from_home([])) == "400..660 []"
  expect from_home([]).points() == [Point(400, 0), Point(660, 0)]
}

test "a route of my own is refused for its first edge that's unknown or starts elsewhere" {
  expect from_home([1, 9]) fails RouteFault.unknown_edge(1)
  expect from_home([4]) fails RouteFault.unknown_edge(0)
  expect from_home([1, 0]) fails RouteFault.starts_elsewhere(1)
  expect from_home([2]) fails RouteFault.starts_elsewhere(0)
  expect from_home([2, 9]) fails RouteFault.starts_elsewhere(0)
  expect "{RouteFault.unknown_edge(1)}" == "the edge at position 1 isn't in the network"
  expect "{RouteFault.starts_elsewhere(0)}"
    == "the edge at position 0 doesn't start where the route has got to"
}

test "a route of my own needs a known origin, and a window that runs forward" {
  expect looped_town().follow("hoem", [9], Fraction(1), Fraction(0)) fails :unknown_origin
  expect looped_town().follow("home", [9], Fraction(1), Fraction(0)) fails :backward_window
  expect outline(looped_town().follow("home", [0], Fraction(1), Fraction(1))) == "1..1 [0]"
}

test "a route of my own arrives as its edges do, one after another" (seed: u64) {
  var rng = random.new(seed)
  town = draw.any_town(edit rng)
  from = rng.below(town.node_count)
  edges = draw.walk(edit rng, town, from)
  (start, end) = draw.window(edit rng)

  timed = network_of(town).follow(from, edges, start, end)
  expect outline(timed) == "{start}..{end} {edges}"
  for departure in spread(start, end, 20) + timed.points().map(point => point.departure) {
    expect timed.at(departure)?.arrival == town.arrival_by(edges, departure)
  }
}

test "the bound on a route's arrival is just before that arrival, if not at it" (seed: u64) {
  var rng = random.new(seed)
  town = draw.any_town(edit rng)
  (edges, departure) = (draw.walk(edit rng, town, 0), Fraction(rng.below(100) - 30, 7))
  bound = Fraction.from_ratio(arrival_bound(graph_of(town), edges, departure.ratio))
  early_by = town.arrival_by(edges, departure).sub(bound)
  expect early_by.compare(Fraction(0)) >= 0 and early_by.compare(Fraction(1, 1000)) < 0
}

// A search would try each of the other roads, and so take far longer than a test may.
test "timing a route doesn't search the network" {
  var network = Network<Int>()
  street = TravelTime.constant(Fraction(1))
  for to in 1..=20_000 { network.add_edge(0, to, street) }
  for id in 0..20_000 {
    expect network.follow(0, [id], Fraction(0), Fraction(9)).quickest().arrival == Fraction(1)
  }
}

fn loss_from_home(edges: [EdgeId]) -> Text {
  describe(looped_town().worst_loss("home", edges, Fraction(400), Fraction(660)))
}

test "a route's worst loss comes with the first departure that suffers it" {
  expect loss_from_home([0]) == "33/2 at 480"
  expect loss_from_home([1, 2]) == "27/2 at 600"
  expect loss_from_home([1, 3, 0]) == "73/2 at 460"
  expect loss_from_home([]) == "0 at 400"
  expect loss_from_home([1, 3]) == "20 at 400"
  expect loss_from_home([1, 9]) fails RouteFault.unknown_edge(1)
}

test "a worst loss needs a known origin, and a window of at least one moment" {
  expect ring_town().worst_loss("hoem", [9], Fraction(1), Fraction(0)) fails :unknown_origin
  expect ring_town().worst_loss("home", [9], Fraction(1), Fraction(0)) fails :backward_window
  expect describe(ring_town().worst_loss("home", [0], Fraction(500), Fraction(500)))
    == "23/2 at 500"
}

test "a route loses the most where it misses the boat" {
  expect describe(ferry_town().worst_loss("a", [1, 2], Fraction(0), Fraction(30))) == "30 at 15"
}

test "the worst loss is the one that's found by trying every route" (seed: u64) {
  var rng = random.new(seed)
  town = if each(true, false) { draw.tied_town(edit rng) } else { draw.any_town(edit rng) }
  edges = draw.walk(edit rng, town, 0)
  to = if edges.last() is some(id) { town.roads[id].to } else { 0 }
  (start, end) = draw.window(edit rng)

  loss = network_of(town).worst_loss(0, edges, start, end)
  expect (loss.departure, loss.amount) == model.worst_loss(
    town.timed(edges, start, end),
    town.best_times(0, to, start, end),
    start,
    end,
  )
}
