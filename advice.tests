import random
import ./rushhour { EdgeId, Fraction, Network, Point, TravelTime }
import ./testing/draw
import ./testing/helpers {
  describe, ferry_town, just_after, looped_town, network_of, outline, outline_stretches, ring_town,
  row_of, spread,
}
import ./testing/model { Town }
import ./testing/streets { day, draw_road }

fn to_work(allowance: Fraction, own: [List<EdgeId>] = []) -> Advice<Text> {
  ring_town().advise("home", "work", Fraction(400), Fraction(660), allowance, own)
    else panic("there's a route")
}

test "a small allowance changes route when the best profile does" {
  advice = to_work(Fraction(each(0, 3)))
  expect outline(advice.profile) == "400..414 [0], 414..546 [1, 2], 546..660 [0]"
  expect describe(advice.worst_loss()) == "0 at 400"
}

test "a larger allowance saves a change, and the trips are those that follow the advice" {
  advice = to_work(Fraction(5))
  trips = advice.profile
  expect outline(trips) == "400..546 [1, 2], 546..660 [0]"
  expect trips.at(Fraction(400))?.arrival == Fraction(867, 2)
  expect trips.at(Fraction(546))?.route.edges == [0]
  expect describe(advice.worst_loss()) == "7/2 at 400"
  expect trips.latest_start(Fraction(432)) is none
  expect advice.best.latest_start(Fraction(432))?.departure == Fraction(2008, 5)
}

test "advice has its own points, quickest trip and latest start" {
  trips = to_work(Fraction(5)).profile
  by_ring =
    [400, 546].map(moment => Point { departure: Fraction(moment), duration: Fraction(67, 2) })
  expect trips.points() == by_ring + [Point(600, 20), Point(660, 20)]

  quickest = trips.quickest()
  expect quickest.departure == Fraction(600) and quickest.arrival == Fraction(620)
  expect quickest.route.edges == [0]

  latest = trips.latest_start(Fraction(540)) else panic("there's time")
  expect latest.departure == Fraction(1013, 2) and latest.route.edges == [1, 2]
}

test "advice is the same in any unit of time, however small or large" {
  unit =
    Fraction.parse(each("1/1{"0".repeat(12)}", "1{"0".repeat(30)}")) else panic("it's a number")
  [start, end, allowance, step, change, tick] =
    [400, 660, 5, 15, 546, 540].map(count => unit.mul(Fraction(count))) else panic("there are six")
  advice =
    ring_town(unit).advise("home", "work", start, end, allowance) else panic("there's a route")
  expect outline(advice.profile) == "{start}..{change} [1, 2], {change}..{end} [0]"
  expect advice.worst_loss() == Loss { departure: start, amount: unit.mul(Fraction(7, 2)) }
  expect outline_stretches(advice.on_clock(step)) == "{start}..{tick} [1, 2], {tick}..{end} [0]"
}

test "of the routes that last the whole window, advice takes the one that loses least" {
  trips = to_work(Fraction(each(27, 40), 2)).profile
  expect outline(trips) == "400..660 [1, 2]" and trips.quickest().departure == Fraction(400)
}

test "advice prefers my own route, if it lasts as long" {
  expect outline(to_work(Fraction(20), [[0]]).profile) == "400..660 [0]"
  expect outline(to_work(Fraction(16), [[0]]).profile) == "400..660 [1, 2]"
}

test "advice for a single moment takes my route if it's good enough then" {
  (allowance, route, arrival) =
    each((Fraction(33, 2), "[0]", Fraction(530)), (Fraction(16), "[1, 2]", Fraction(1027, 2)))
  advice = ring_town().advise("home", "work", Fraction(480), Fraction(480), allowance, [[0]])
    else panic("there's a route")
  expect outline(advice.profile) == "480..480 {route}"
  expect advice.profile.at(Fraction(480))?.arrival == arrival
}

fn advice_among(
  roads: List<List<Point>>,
  allowance: Fraction,
  own: [List<EdgeId>] = [],
) -> Advice<Int> {
  network_of(row_of([roads])).advise(0, 1, Fraction(0), Fraction(40), allowance, own)
    else panic("there's a route")
}

test "a route that's never best is only tried if it's mine" {
  roads: List<List<Point>> = [
    [Point(0, 10), Point(40, 30)],
    [Point(0, 19)],
    [Point(0, 30), Point(40, 10)],
    [Point(0, 12), Point(20, 21), Point(40, 12)],
  ]
  expect outline(advice_among(roads, Fraction(1, 2)).profile) == "0..18 [0], 18..22 [1], 22..40 [2]"

  advice = advice_among(roads, Fraction(each(1, 3)))
  expect outline(advice.profile) == "0..20 [0], 20..40 [2]"
  expect describe(advice.worst_loss()) == "1 at 20"

  mine = advice_among(roads, Fraction(3), [[3]])
  expect outline(mine.profile) == "0..40 [3]" and describe(mine.worst_loss()) == "2 at 0"
}

test "advice changes at the end of a tie" {
  advice =
    advice_among([[Point(20, 10), Point(30, 15)], [Point(0, 15), Point(10, 10)]], Fraction(2))
  expect outline(advice.profile) == "0..20 [0], 20..40 [1]"
}

test "my route to the ferry is only advised if I can afford to miss the boat" {
  (allowance, route, latest) = each((2, "[0, 2]", 15), (30, "[1, 2]", 14))
  advice = ferry_town().advise("a", "b", Fraction(0), Fraction(30), Fraction(allowance), [[1, 2]])
    else panic("there's a route")
  expect outline(advice.profile) == "0..30 {route}"
  expect advice.profile.latest_start(Fraction(30))?.departure == Fraction(latest)
}

test "advice to stay where I am may take my own loop" {
  (allowance, route) = each((19, "[]"), (20, "[1, 3]"))
  advice = looped_town()
      .advise("home", "home", Fraction(0), Fraction(9), Fraction(allowance), [[1, 3]])
    else panic("it's there")
  expect outline(advice.profile) == "0..9 {route}"
}

test "advice says which of my routes is at fault, and why" {
  expect to_work(Fraction(-1, 2), [[9]]) fails :negative_allowance
  expect to_work(Fraction(0), [[0], [1]]) fails :ends_elsewhere(1)
  expect to_work(Fraction(0), [[], [9]]) fails :ends_elsewhere(0)
  expect to_work(Fraction(0), [[0], [0], [1, 9]]) fails :broken_route(2, :unknown_edge(1))
  expect to_work(Fraction(0), [[1, 0]]) fails :broken_route(0, :starts_elsewhere(1))
  expect "{AdviceError.negative_allowance}" == "the allowance is negative"
  expect "{AdviceError.ends_elsewhere(1)}" == "route 1 doesn't end at the destination"
  expect "{AdviceError.broken_route(2, :unknown_edge(1))}"
    == "in route 2, the edge at position 1 isn't in the network"
}

test "there's no advice without a route, unless something is refused" {
  (town, early, late, negative) = (ring_town(), Fraction(400), Fraction(660), Fraction(-1))
  expect town.advise("work", "home", early, late, Fraction(0)) is none
  expect town.advise("work", "home", early, late, Fraction(0), [[]]) fails :ends_elsewhere(0)
  expect town.advise("work", "home", early, late, negative) fails :negative_allowance
  expect town.advise("work", "home", late, early, negative) fails :backward_window
  expect town.advise("work", "hoem", late, early, negative) fails :unknown_destination
  expect town.advise("wrok", "hoem", late, early, negative) fails :unknown_origin
}

test "a long road with two lanes at each hop needs few changes" {
  set_time_limit(120s)
  var rng = random.new(1)
  road = draw_road(edit rng, hops: 100, lanes: 2)
  advice =
    road.advise(0, 100, Fraction(0), Fraction(day), Fraction(60)) else panic("there's a route")
  expect advice.best.stretches.size == 234 and advice.profile.stretches.size == 13
}

fn Advice.clocked(self, step: Int, denominator: Int = 1) -> Text {
  outline_stretches(@on_clock(Fraction(step, denominator)))
}

test "on the clock, each change goes back to a multiple of the step" {
  expect to_work(Fraction(5)).clocked(each(15, 60)) == "400..540 [1, 2], 540..660 [0]"
  expect to_work(Fraction(3)).clocked(5) == "400..410 [0], 410..545 [1, 2], 545..660 [0]"
  expect to_work(Fraction(3)).clocked(10) == "400..410 [0], 410..540 [1, 2], 540..660 [0]"
}

test "a change that's on the clock already doesn't move" {
  expect to_work(Fraction(5)).clocked(each(1, 6)) == "400..546 [1, 2], 546..660 [0]"
}

test "a change stays if moving it would leave nothing of the stretch before it" {
  expect to_work(Fraction(3)).clocked(20) == "400..414 [0], 414..540 [1, 2], 540..660 [0]"
  expect to_work(Fraction(3)).clocked(1000) == "400..414 [0], 414..546 [1, 2], 546..660 [0]"
}

test "the window's ends don't move to the clock" {
  advice = ring_town().advise("home", "work", Fraction(801, 2), Fraction(1301, 2), Fraction(5))
    else panic("there's a route")
  expect advice.clocked(15) == "801/2..540 [1, 2], 540..1301/2 [0]"
  expect to_work(Fraction(20), [[0]]).clocked(15) == "400..660 [0]"

  moment = ring_town().advise("home", "work", Fraction(481), Fraction(481), Fraction(5))
    else panic("there's a route")
  expect moment.clocked(15) == "481..481 [1, 2]"
}

test "before moment 0, a change still goes back, and a step may be a fraction" {
  var network = Network<Text>()
  network.add_edge("a", "b", TravelTime([Point(-40, 10), Point(0, 30)]))
  network.add_edge("a", "b", TravelTime.constant(Fraction(19)))
  advice =
    network.advise("a", "b", Fraction(-40), Fraction(0), Fraction(3)) else panic("there's a route")
  expect outline(advice.profile) == "-40..-22 [0], -22..0 [1]"
  expect advice.clocked(5) == "-40..-25 [0], -25..0 [1]"
  expect advice.clocked(5, 2) == "-40..-45/2 [0], -45/2..0 [1]"
}

test "a step that isn't positive is refused, even if there's no change to move" {
  advice = to_work(Fraction(each(5, 20)))
  expect advice.on_clock(Fraction(each(0, -15))) fails StepError {}
  expect "{StepError {}}" == "the step isn't positive"
}

// The bridge loses 5 at 526, and more before that.
test "a change stays if moving it would lose more than the allowance" {
  expect to_work(Fraction(5)).clocked(526) == "400..526 [1, 2], 526..660 [0]"
  expect to_work(Fraction(5)).clocked(each(525, 100)) == "400..546 [1, 2], 546..660 [0]"
  expect to_work(Fraction(0)).clocked(5) == "400..414 [0], 414..546 [1, 2], 546..660 [0]"
  expect to_work(Fraction(1, 2)).clocked(5) == "400..414 [0], 414..545 [1, 2], 545..660 [0]"
}

test "a change stays if the next route loses too much anywhere on the way back" {
  early: List<Point> = [Point(25, 10), Point(35, 20)]
  hump: List<Point> = [Point(21, 11), Point(22, 13), Point(24, 11)]
  advice = advice_among([early, hump], Fraction(2))
  expect outline(advice.profile) == "0..26 [0], 26..40 [1]"
  expect advice.clocked(20) == "0..26 [0], 26..40 [1]"
  expect advice.clocked(23) == "0..23 [0], 23..40 [1]"
}

// At 20, the second road takes 9 and the first takes 10. They tie at 18 and at 22.
test "a change stays if moving it would let a later start arrive earlier" {
  early: List<Point> = [Point(25, 10), Point(35, 20)]
  dip: List<Point> = [Point(0, 19), Point(20, 9), Point(24, 11)]
  advice = advice_among([early, dip], Fraction(2))
  expect outline(advice.profile) == "0..26 [0], 26..40 [1]"
  expect advice.clocked(each(10, 19, 21)) == "0..26 [0], 26..40 [1]"
  tie = each(18, 22)
  expect advice.clocked(tie) == "0..{tie} [0], {tie}..40 [1]"
}

test "with no allowance, a change still goes back over a tie" {
  advice =
    advice_among([[Point(20, 10), Point(30, 15)], [Point(0, 15), Point(10, 10)]], Fraction(0))
  expect advice.clocked(15) == "0..15 [0], 15..40 [1]"
  expect advice.clocked(7) == "0..14 [0], 14..40 [1]"
}

// A generated question about the trip from a town's first node to its last, and its answer.
data Case {
  town: Town,
  start: Fraction,
  end: Fraction,
  allowance: Fraction,
  own: List<List<EdgeId>>,
  advice: Advice<Int>,
}

fn draw_case(edit rng: random.Rng) -> Case? {
  town = match rng.below(4) {
    0 => draw.any_town(edit rng)
    1 => draw.tied_town(edit rng)
    else => draw.erratic_row(edit rng)
  }

  last = town.node_count - 1
  own = List
    .filled_by(rng.below(6), _ => draw.walk(edit rng, town, 0))
    .filter(edges => edges.last() is some(id) and town.roads[id].to == last)
  start = Fraction(rng.below(12) - 8, 2)
  end = start.add(Fraction(rng.below(45)))
  allowance = Fraction(rng.below(7), 2)
  advice = network_of(town).advise(0, last, start, end, allowance, own)
  expect (advice is none) == (town.earliest_arrival(0, last, start) is none)
  Case { town, start, end, allowance, own, advice: try advice }
}

test "advice has the routes, the moments and the worst loss that the model gives" (seed: u64) {
  var rng = random.new(seed)
  Case { town, start, end, allowance, own, advice } = draw_case(edit rng) else return
  last = town.node_count - 1
  named = network_of(town).profile(0, last, start, end) else panic("there's a route")
  routes = own + named.stretches.map(stretch => stretch.route.edges)
  best = town.best_times(0, last, start, end)

  expected =
    model.advice(routes.map(edges => town.timed(edges, start, end)), own.size, best, allowance)
  stretches = advice.profile.stretches
  expect stretches.map(stretch => (stretch.route.edges, stretch.end))
    == expected.map(stint => (routes[stint.0], stint.1))
  if allowance == Fraction(0) {
    expect stretches.map(stretch => stretch.end) == named.stretches.map(stretch => stretch.end)
  }

  loss = advice.worst_loss()
  expect (loss.departure, loss.amount)
    == model.worst_loss(advice.profile.points(), best, start, end)
}

test "advice really arrives when it says, within the allowance, and never earlier for leaving later" (
  seed: u64,
) {
  var rng = random.new(seed)
  Case { town, start, end, allowance, advice, .. } = draw_case(edit rng) else return
  (trips, drawn) = (advice.profile, TravelTime(advice.profile.points()))
  var reached = copy start, arrived = copy start
  for stretch in trips.stretches {
    expect stretch.start == reached and (reached.compare(stretch.end) < 0 or start == end)
    reached = stretch.end
    for departure in spread(stretch.start, stretch.end, 6) {
      arrival = town.arrival_by(stretch.route.edges, departure)
      best = town.earliest_arrival(0, town.node_count - 1, departure) else panic("there's a route")
      expect trips.at(departure)?.arrival == arrival and drawn.arrival(departure) == arrival
      expect arrival.compare(best.add(allowance)) <= 0 and arrival.compare(arrived) >= 0
      expect arrival.sub(departure).compare(trips.quickest().duration()) >= 0
      arrived = arrival

      latest = trips.latest_start(arrival) else panic("this departure is in time")
      expect town.arrival_by(latest.route.edges, latest.departure) == arrival
      if trips.at(just_after(latest.departure)) is some(later) {
        expect town.arrival_by(later.route.edges, later.departure).compare(arrival) > 0
      }
    }
  }

  expect reached == end
}

fn draw_step(edit rng: random.Rng) -> Fraction { Fraction(1 + rng.below(16), 1 + rng.below(3)) }

test "advice on the clock has the moments that the model gives" (seed: u64) {
  var rng = random.new(seed)
  Case { town, start, end, allowance, advice, .. } = draw_case(edit rng) else return
  routes = advice.profile.stretches.map(stretch => town.timed(stretch.route.edges, start, end))
  ends = advice.profile.stretches.map(stretch => stretch.end)
  best = town.best_times(0, town.node_count - 1, start, end)
  for _ in 0..8 {
    step = draw_step(edit rng)
    expect advice.on_clock(step).map(stretch => stretch.end)
      == model.clock_ends(routes, ends, best, allowance, step)
  }
}

test "a driver who follows the clock keeps to the advice's routes and to its rules" (seed: u64) {
  var rng = random.new(seed)
  Case { town, start, end, allowance, advice, .. } = draw_case(edit rng) else return
  (advised, stretches) = (advice.profile.stretches, advice.on_clock(draw_step(edit rng)))
  expect stretches.map(stretch => stretch.route) == advised.map(stretch => stretch.route)

  var reached = copy start, arrived = copy start
  for at, stretch in stretches {
    expect stretch.start == reached and (reached.compare(stretch.end) < 0 or start == end)
    expect stretch.end.compare(advised[at].end) <= 0
    reached = stretch.end
    for departure in spread(stretch.start, stretch.end, 6) {
      arrival = town.arrival_by(stretch.route.edges, departure)
      best = town.earliest_arrival(0, town.node_count - 1, departure) else panic("there's a route")
      expect arrival.compare(best.add(allowance)) <= 0 and arrival.compare(arrived) >= 0
      arrived = arrival
    }
  }

  expect reached == end
}
