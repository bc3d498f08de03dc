// Arrival time as a function of departure time, over edges whose travel times vary through the day.

pub module

part proofs/rushhour
part proofs/advising

import ./advice
import ./advising/candidates { Candidates }
import ./advising/choice
import ./advising/plan { Plan, Stint }
import ./core/graph { Edge, Graph }
import ./core/rational { Rational }
import ./core/timing
import ./fraction
import ./gap
import ./profile
import ./routes/router { Router }
import ./routes/ties
import ./sweep/sweep { Swept, sweep }
import ./travel
import ./trip

pub type Advice<Node> = advice.Advice<Node>
pub type AdviceError = advice.AdviceError
pub type EdgeId = graph.EdgeId
pub type Fraction = fraction.Fraction
pub type Loss = gap.Loss
pub type Point = travel.Point
pub type Profile<Node> = profile.Profile<Node>
pub type Refusal = travel.Refusal
pub type Route<Node> = trip.Route<Node>
pub type RouteFault = timing.RouteFault
pub type StepError = advice.StepError
pub type Stretch<Node> = profile.Stretch<Node>
pub type TravelTime = travel.TravelTime
pub type Trip<Node> = trip.Trip<Node>

// One-way edges between nodes of your own type, such as names or numbers.
pub type Network<Node: Key + Owned + Copy> {
  nodes: List<Node>,
  numbers: Map<Node, Size>,
  graph: Graph,
}
  // Each node has one number, and each number has one node.
  claim @nodes.size == @graph.outgoing.size
  claim every number, node in @nodes { @numbers.get(node) == number }
  claim every node, number in @numbers { number < @nodes.size and @nodes[number] == node }

// An unknown node is refused, so that a misspelled name isn't taken for a place with no route.
pub type QueryError = unknown_origin | unknown_destination | backward_window

QueryError is Shown {
  fn text(self) -> Text {
    match self {
      :unknown_origin => "the origin isn't in the network"
      :unknown_destination => "the destination isn't in the network"
      :backward_window => "the window ends before it starts"
    }
  }
}

pub fn Network.new() -> Network<Node> {
  claim result.nodes.size == 0 and result.graph.edges.size == 0

  Network { nodes: [], numbers: Map(), graph: Graph() }
}

// Adds a node if it's new. Only one that has no edges needs this.
pub fn Network.add_node(edit self, node: Node) {
  claim @numbers.has(node)
    and (old @nodes).is_prefix_of(@nodes)
    and @graph.edges == old @graph.edges

  _ = @number_or_add(node)
}

// Adds an edge, and either of its ends that's new. Ids count up from 0.
pub fn Network.add_edge(
  edit self,
  from: Node,
  to: Node,
  take travel_time: TravelTime,
) -> ignorable EdgeId {
  claim result == old @graph.edges.size and @graph.edges.size == result + 1
  claim @joins(result, from, to) and @graph.edges[result].travel_time == old travel_time

  // What was there stays as it was.
  claim (old @nodes).is_prefix_of(@nodes) and (old @graph.edges).is_prefix_of(@graph.edges)

  edge = Edge { from: @number_or_add(from), to: @number_or_add(to), travel_time }
  @graph.add_edge(edge)
}

// Returns the trip that arrives soonest if it leaves at `departure`, or none if there's no route.
pub fn Network.search(self, from: Node, to: Node, departure: Fraction) -> Trip<Node>?
    fails QueryError {
  claim succeeds == (@nodes.has(from) and @nodes.has(to))
  claim if succeeds {
    if result is some(best) {
      best.departure == departure and @is_best_trip(from, to, best)
    } else {
      @has_no_route(from, to)
    }
  }

  (origin, destination) = @ends(from, to)
  proof routes_lead(self, origin, destination)
  found = try @graph.search(origin, destination, departure.ratio)
  Trip {
    departure,
    arrival: Fraction.from_ratio(found.arrival),
    route: @route(origin, found.edges),
  }
}

// Returns the best trips for all departures from `start` to `end`, both included, or none if
// there's no route.
pub fn Network.profile(self, from: Node, to: Node, start: Fraction, end: Fraction) -> Profile<Node>?
    fails QueryError {
  claim if succeeds and result is some(found) {
    profile.tiles(found.stretches, start.value(), end.value())
  }

  claim succeeds == (@nodes.has(from) and @nodes.has(to) and start.value().is_at_most(end.value()))
  claim if succeeds {
    if result is some(found) {
      found.curve.spans(start.value(), end.value())
        and @is_best_profile(from, to, found)
        and @are_longest(from, to, found.stretches, end.value())
    } else {
      @has_no_route(from, to)
    }
  }

  (origin, destination) = @ends(from, to)
  proof routes_lead(self, origin, destination)
  if end.compare(start) < 0 { fail :backward_window }

  swept = try sweep(@graph, origin, destination, start.ratio, end.ratio)
  found = Profile<Node>.of(copy swept.best, @best_stretches(swept))
  proof stretches_are_best(self, swept, found)
  proof stretches_are_longest(self, swept, found, end.value())
  found
}

// Returns the trips by a route of your own, as one stretch. It may pass a node twice, or have no
// edges. This doesn't search the network.
pub fn Network.follow(
  self,
  from: Node,
  edges: [EdgeId],
  start: Fraction,
  end: Fraction,
) -> Profile<Node> fails QueryError | RouteFault {
  claim succeeds == (start.value().is_at_most(end.value()) and @can_follow(from, edges))
  claim if succeeds {
    result.stretches is [only]
      and only.start == start
      and only.end == end
      and only.route.edges == edges
      and only.route.nodes.last() is some(to)
      and result.curve.spans(start.value(), end.value())
      and @is_followed(from, to, result)
  }

  origin = @numbers.get(from) else fail QueryError.unknown_origin
  if end.compare(start) < 0 { fail QueryError.backward_window }

  _ = timing.destination(@graph, origin, edges)
  stretch = @stretch_by(origin, edges, start, end)
  Profile<Node>.of(timing.arrivals(@graph, edges, start.ratio, end.ratio), [stretch])
}

// Returns the most that a route of your own loses to the best one, and the first departure that
// suffers it. Unlike `follow`, this searches the network, and costs about as much as a profile.
pub fn Network.worst_loss(self, from: Node, edges: [EdgeId], start: Fraction, end: Fraction) -> Loss
    fails QueryError | RouteFault {
  claim succeeds == (start.value().is_at_most(end.value()) and @can_follow(from, edges))
  claim if succeeds {
    result.departure.value().is_between(start.value(), end.value()) and any route: Route<Node> {
      route.edges == edges
        and route.nodes.last() is some(to)
        and @is_route(route, from, to)
        and @loses_at_worst(from, to, Stretch { start, end, route }, result)
    }
  }

  mine = @follow(from, edges, start, end)
  route = mine.stretches[0].route
  to = route.nodes.last() else panic("a route has an origin")
  best = @profile(from, to, start, end) else panic("the route itself joins its ends")
  loss = gap.worst_loss(mine.curve, best.curve, start.ratio, end.ratio)
  proof loss_is_real(self, from, to, mine, best, start.value(), end.value(), loss)
  loss
}

// Returns the fewest stretches whose routes arrive at most `allowance` after the best one would, or
// none if there's no route. It tries only your `own` routes and those that `profile` names.
pub fn Network.advise(
  self,
  from: Node,
  to: Node,
  start: Fraction,
  end: Fraction,
  allowance: Fraction,
  own: [List<EdgeId>] = [],
) -> Advice<Node>? fails QueryError | AdviceError {
  claim succeeds
    == (@nodes.has(from)
      and @nodes.has(to)
      and start.value().is_at_most(end.value())
      and allowance.value().top >= 0
      and every edges in own { @goes(edges, from, to) })

  claim if succeeds {
    if result is some(given) {
      given.profile.curve.spans(start.value(), end.value())
        and @is_followed(from, to, given.profile)
        and @is_best_profile(from, to, given.best)
        and @is_fewest(from, to, given.profile.stretches, allowance.value(), own, given.best)
        and @is_planned(from, to, given, allowance.value())
    } else {
      @has_no_route(from, to)
    }
  }

  claim if succeeds and result is some(given) and @profile(from, to, start, end) returns best {
    identical(best, some(given.best))
  }

  (origin, destination) = @ends(from, to)
  if end.compare(start) < 0 { fail QueryError.backward_window }
  if allowance.compare(Fraction(0)) < 0 { fail AdviceError.negative_allowance }
  @check_routes(origin, destination, own)

  best = try @profile(from, to, start, end)
  routes = candidate_routes(own, best)
  planned = Plan(@graph, Candidates(@graph, routes, own.size, best.curve, allowance))
  followed = @profile_by(origin, planned)
  given = Advice<Node>.of(followed, best, planned)
  proof advice_is_right(self, origin, destination, allowance.value(), own, given)
  given
}

// Whether `route` joins the two nodes and arrives at `arrival`, and no other route arrives sooner.
internal spec fn Network.is_best(
  self,
  from: Node,
  to: Node,
  route: Route<Node>,
  departure: Rational,
  arrival: Rational,
) -> Bool {
  @is_route(route, from, to)
    and arrival.equals(@arrival_by(route, departure))
    and every other: Route<Node> {
      if @is_route(other, from, to) { arrival.is_at_most(@arrival_by(other, departure)) }
    }
}

internal spec fn Network.is_best_trip(self, from: Node, to: Node, best: Trip<Node>) -> Bool {
  @is_best(from, to, best.route, best.departure.value(), best.arrival.value())
}

// Whether each stretch's route is a best one throughout it, and arrives when the profile says.
internal spec fn Network.is_best_profile(self, from: Node, to: Node, found: Profile<Node>) -> Bool {
  opaque

  every stretch in found.stretches {
    every t: Rational {
      if stretch.covers(t) { @is_best(from, to, stretch.route, t, found.curve.at(t)) }
    }
  }
}

// Whether `route` joins the two nodes, and no other beats it from any moment from `start` to `end`.
internal spec fn Network.stays_best(
  self,
  from: Node,
  to: Node,
  route: Route<Node>,
  start: Rational,
  end: Rational,
) -> Bool {
  opaque

  every t: Rational {
    if t.is_between(start, end) { @is_best(from, to, route, t, @arrival_by(route, t)) }
  }
}

// Whether no route stays best for longer than a stretch lasts, and only the last one reaches `end`.
internal spec fn Network.are_longest(
  self,
  from: Node,
  to: Node,
  stretches: [Stretch<Node>],
  end: Rational,
) -> Bool {
  opaque

  (every i in 1..stretches.size { stretches[i - 1].end.value().is_below(end) })
    and every stretch in stretches {
      every route: Route<Node> {
        every until: Rational {
          if until.is_at_most(end) and @stays_best(from, to, route, stretch.start.value(), until) {
            until.is_at_most(stretch.end.value())
          }
        }
      }
    }
}

// Whether each stretch's route joins the two nodes, and really arrives when the profile says.
internal spec fn Network.is_followed(self, from: Node, to: Node, found: Profile<Node>) -> Bool {
  opaque

  every stretch in found.stretches {
    @is_route(stretch.route, from, to) and every t: Rational {
      if stretch.covers(t) { found.curve.at(t).equals(@arrival_by(stretch.route, t)) }
    }
  }
}

internal spec fn Network.is_real_trip(self, from: Node, to: Node, given: Trip<Node>) -> Bool {
  @is_route(given.route, from, to)
    and given.arrival.value().equals(@arrival_by(given.route, given.departure.value()))
}

// Whether no departure in the stretch loses more to a best route than `loss` says. One that's
// before its departure loses less, and that departure loses just as much.
internal spec fn Network.loses_at_worst(
  self,
  from: Node,
  to: Node,
  stretch: Stretch<Node>,
  loss: Loss,
) -> Bool {
  opaque

  every t: Rational {
    every best: Route<Node> {
      if stretch.covers(t) and @is_best(from, to, best, t, @arrival_by(best, t)) {
        loss.accounts_for(t, @arrival_by(stretch.route, t).minus(@arrival_by(best, t)))
      }
    }
  }
}

// Whether the stretches would do as advice, and no fewer would.
internal spec fn Network.is_fewest(
  self,
  from: Node,
  to: Node,
  stretches: [Stretch<Node>],
  allowance: Rational,
  own: [List<EdgeId>],
  best: Profile<Node>,
) -> Bool {
  @is_advisable(from, to, stretches, allowance, own, best) and every other: List<Stretch<Node>> {
    if @is_advisable(from, to, other, allowance, own, best) { stretches.size <= other.size }
  }
}

// Whether the stretches cover `best`'s window, each with a candidate that's good enough throughout.
internal spec fn Network.is_advisable(
  self,
  from: Node,
  to: Node,
  stretches: [Stretch<Node>],
  allowance: Rational,
  own: [List<EdgeId>],
  best: Profile<Node>,
) -> Bool {
  opaque

  profile.tiles(stretches, best.curve.start.value(), best.curve.last_moment())
    and every stretch in stretches {
      is_candidate(stretch.route.edges, own, best) and @is_good_enough(from, to, stretch, allowance)
    }
}

spec fn is_candidate<Node: Key + Owned + Copy>(
  edges: List<EdgeId>,
  own: [List<EdgeId>],
  best: Profile<Node>,
) -> Bool {
  own.has(edges) or any stretch in best.stretches { stretch.route.edges == edges }
}

// Whether a stretch's route joins the two nodes, and never arrives more than `allowance` after
// another would.
internal spec fn Network.is_good_enough(
  self,
  from: Node,
  to: Node,
  stretch: Stretch<Node>,
  allowance: Rational,
) -> Bool {
  opaque

  @is_route(stretch.route, from, to) and every t: Rational {
    every other: Route<Node> {
      if stretch.covers(t) and @is_route(other, from, to) {
        @arrival_by(stretch.route, t).is_at_most(@arrival_by(other, t).plus(allowance))
      }
    }
  }
}

// Whether `change` is where the advice's change from `before` to `after` belongs on the clock.
internal spec fn Network.is_clock_change(
  self,
  from: Node,
  to: Node,
  before: Stretch<Node>,
  after: Stretch<Node>,
  allowance: Rational,
  step: Rational,
  change: Fraction,
) -> Bool {
  opaque

  any tick: Fraction {
    t = tick.value()
    moves = before.start.value().is_below(t)
      and @is_good_enough(from, to, Stretch { ..after, start: tick }, allowance)
      and @arrival_by(before.route, t).is_at_most(@arrival_by(after.route, t))
    t.is_last_multiple(step, before.end.value()) and change == if moves { tick } else { before.end }
  }
}

spec fn Network.goes(self, edges: [EdgeId], from: Node, to: Node) -> Bool {
  @numbers.get(from) is some(origin)
    and @numbers.get(to) is some(destination)
    and @graph.leads(edges, origin, destination)
}

// Whether each of the edges is in the network, and starts where the route has got to.
spec fn Network.can_follow(self, from: Node, edges: [EdgeId]) -> Bool {
  @numbers.get(from) is some(origin) and any last: Size { @graph.leads(edges, origin, last) }
}

internal spec fn Network.has_no_route(self, from: Node, to: Node) -> Bool {
  every route: Route<Node> { not @is_route(route, from, to) }
}

internal spec fn Network.arrival_by(self, route: Route<Node>, departure: Rational) -> Rational {
  @graph.arrival_by(route.edges, departure)
}

internal spec fn Network.is_route(self, route: Route<Node>, from: Node, to: Node) -> Bool {
  opaque

  route.nodes.size == route.edges.size + 1
    and route.nodes[0] == from
    and route.nodes[route.edges.size] == to
    and every i, id in route.edges { @joins(id, route.nodes[i], route.nodes[i + 1]) }
}

spec fn Network.joins(self, id: EdgeId, from: Node, to: Node) -> Bool {
  @graph.edges.get(id) is some(edge) and @nodes[edge.from] == from and @nodes[edge.to] == to
}

// Whether each of `other`'s edges is here too, under any id.
internal spec fn Network.has_edges_of(self, other: Network<Node>) -> Bool {
  opaque

  every theirs in other.graph.edges {
    any mine in @graph.edges { @is_twin(mine, other, theirs) }
  }
}

spec fn Network.is_twin(self, mine: Edge, other: Network<Node>, theirs: Edge) -> Bool {
  @nodes.get(mine.from) == other.nodes.get(theirs.from)
    and @nodes.get(mine.to) == other.nodes.get(theirs.to)
    and mine.travel_time == theirs.travel_time
}

fn Network.number_or_add(edit self, node: Node) -> Size {
  claim result < @nodes.size and @nodes[result] == node
  claim (old @nodes).is_prefix_of(@nodes) and @graph.edges == old @graph.edges

  if @numbers.get(node) is some(number) { return number }

  number = @nodes.size
  @numbers[node] = number
  @nodes.push(node)
  @graph.add_node()
  number
}

fn Network.ends(self, from: Node, to: Node) -> (Size, Size) fails QueryError {
  claim succeeds == (@nodes.has(from) and @nodes.has(to))
  claim if succeeds { @nodes.get(result.0) == from and @nodes.get(result.1) == to }

  origin = @numbers.get(from) else fail :unknown_origin
  destination = @numbers.get(to) else fail :unknown_destination
  (origin, destination)
}

// Covers the window from its start, each time with a route that stays best the longest.
fn Network.best_stretches(self, swept: Swept) -> List<Stretch<Node>> {
  spec first = swept.best.start.value()
  spec last = swept.best.last_moment()

  proved require swept.is_settled(@graph) and first.is_at_most(last)
  claim profile.tiles(result, first, last)
  claim every i in 1..result.size { result[i - 1].end.value().is_below(last) }
  claim every stretch in result { @is_chosen(swept, stretch) }

  var stretches = List<Stretch<Node>>(), router = Router()
  var start = Fraction.from_ratio(swept.best.start)
  loop {
    invariant swept.best.covers(start.value()) and router.is_ready(@graph, swept, start.value())
    invariant every stretch in stretches {
      @is_chosen(swept, stretch) and stretch.end.value().is_below(last)
    }

    invariant if stretches.last() is some(before) {
      before.end == start and profile.tiles(stretches, first, start.value())
    } else {
      start.value().equals(first)
    }

    (edges, end) = router.route_from(@graph, swept, start)
    stretch = @stretch_by(swept.origin, edges, start, end)
    proof route_is_kept(self, swept, stretch)
    stretches.push(stretch)
    if swept.is_last(end.ratio) { return stretches }
    start = end
  }
}

fn Network.check_routes(self, origin: Size, destination: Size, own: [List<EdgeId>])
    fails AdviceError {
  claim succeeds == every edges in own { @graph.leads(edges, origin, destination) }

  for at, edges in own {
    last = timing.destination(@graph, origin, edges) catch fault { fail :broken_route(at, fault) }
    if last != destination { fail :ends_elsewhere(at) }
  }
}

// Returns the caller's routes, and then the best profile's, in the order that it first names them.
fn candidate_routes<Node: Key + Owned + Copy>(
  own: [List<EdgeId>],
  best: Profile<Node>,
) -> List<List<EdgeId>> {
  claim every edges: List<EdgeId> { result.has(edges) == is_candidate(edges, own, best) }

  own + Set.of(best.stretches.map(stretch => stretch.route.edges)).into_list()
}

// Returns the trips that follow a plan.
fn Network.profile_by(self, origin: Size, planned: Plan) -> Profile<Node> {
  spec window = planned.candidates.best

  claim result.curve.spans(window.start.value(), window.last_moment())
  claim @spells_plan(origin, planned, result.stretches)
  claim every stint in planned.stints { plan.is_taken(planned.candidates, stint, result.curve) }

  routes = planned.candidates.routes
  stretches = planned.stints.map(stint => {
    @stretch_by(origin, routes[stint.candidate], stint.start, stint.end)
  })

  proof plan_tiles(self, origin, planned, stretches)
  Profile<Node>.of(planned.arrivals(), stretches)
}

fn Network.stretch_by(
  self,
  origin: Size,
  edges: [EdgeId],
  take start: Fraction,
  take end: Fraction,
) -> Stretch<Node> {
  claim result.start == old start and result.end == old end and @spells(result.route, origin, edges)

  Stretch { start, end, route: @route(origin, edges) }
}

fn Network.route(self, origin: Size, edges: [EdgeId]) -> Route<Node> {
  claim @spells(result, origin, edges)

  var nodes: List<Node> = [@nodes[origin]]
  for id in edges { nodes.push(@nodes[@graph.edges[id].to]) }
  Route { nodes, edges }
}
