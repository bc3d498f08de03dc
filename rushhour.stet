// Arrival time as a function of departure time, over edges whose travel times vary through the day.
//
// This file has the calls on a network. Each begins with its claims, which say when it fails and
// what it returns, in terms that promises.stet defines.

pub module

part numbering
part promises
part proofs/rushhour
part proofs/advising

import ./advice
import ./advising/candidates { Candidates }
import ./advising/choice
import ./advising/plan { Plan, Stint }
import ./core/graph { Edge, Graph }
import ./core/rational { Rational }
import ./core/timing
import ./fraction
import ./gap
import ./profile
import ./routes/router { Router }
import ./routes/ties
import ./sweep/sweep { Swept, sweep }
import ./travel
import ./trip

pub type Advice<Node> = advice.Advice<Node>
pub type AdviceError = advice.AdviceError
pub type EdgeId = graph.EdgeId
pub type Fraction = fraction.Fraction
pub type Loss = gap.Loss
pub type Point = travel.Point
pub type Profile<Node> = profile.Profile<Node>
pub type Refusal = travel.Refusal
pub type Route<Node> = trip.Route<Node>
pub type RouteFault = timing.RouteFault
pub type StepError = advice.StepError
pub type Stretch<Node> = profile.Stretch<Node>
pub type TravelTime = travel.TravelTime
pub type Trip<Node> = trip.Trip<Node>

// One-way edges between nodes of your own type, such as names or numbers.
pub type Network<Node: Key + Owned + Copy> {
  nodes: List<Node>,
  numbers: Map<Node, Size>,
  graph: Graph,
}
  // Each node has one number, and each number has one node.
  claim @nodes.size == @graph.outgoing.size
  claim every number, node in @nodes { @numbers.get(node) == number }
  claim every node, number in @numbers { number < @nodes.size and @nodes[number] == node }

// An unknown node is refused, so that a misspelled name isn't taken for a place with no route.
pub type QueryError = unknown_origin | unknown_destination | backward_window

QueryError is Shown {
  fn text(self) -> Text {
    match self {
      :unknown_origin => "the origin isn't in the network"
      :unknown_destination => "the destination isn't in the network"
      :backward_window => "the window ends before it starts"
    }
  }
}

pub fn Network.new() -> Network<Node> {
  claim result.nodes.size == 0 and result.graph.edges.size == 0

  Network { nodes: [], numbers: Map(), graph: Graph() }
}

// Adds a node if it's new. Only one that has no edges needs this.
pub fn Network.add_node(edit self, node: Node) {
  claim @numbers.has(node)
    and (old @nodes).is_prefix_of(@nodes)
    and @graph.edges == old @graph.edges

  _ = @number_or_add(node)
}

// Adds an edge, and either of its ends that's new. Ids count up from 0.
pub fn Network.add_edge(
  edit self,
  from: Node,
  to: Node,
  take travel_time: TravelTime,
) -> ignorable EdgeId {
  claim result == old @graph.edges.size and @graph.edges.size == result + 1
  claim @joins(result, from, to) and @graph.edges[result].travel_time == old travel_time

  // What was there stays as it was.
  claim (old @nodes).is_prefix_of(@nodes) and (old @graph.edges).is_prefix_of(@graph.edges)

  edge = Edge { from: @number_or_add(from), to: @number_or_add(to), travel_time }
  @graph.add_edge(edge)
}

// Returns the trip that arrives soonest if it leaves at `departure`, or none if there's no route.
pub fn Network.search(self, from: Node, to: Node, departure: Fraction) -> Trip<Node>?
    fails QueryError {
  claim succeeds == (@nodes.has(from) and @nodes.has(to))
  claim if succeeds {
    if result is some(best) {
      best.departure == departure and @is_best_trip(from, to, best)
    } else {
      @has_no_route(from, to)
    }
  }

  (origin, destination) = @ends(from, to)
  proof routes_lead(self, origin, destination)
  found = try @graph.search(origin, destination, departure.ratio)
  Trip {
    departure,
    arrival: Fraction.from_ratio(found.arrival),
    route: @route(origin, found.edges),
  }
}

// Returns the best trips for all departures from `start` to `end`, both included, or none if
// there's no route.
pub fn Network.profile(self, from: Node, to: Node, start: Fraction, end: Fraction) -> Profile<Node>?
    fails QueryError {
  claim if succeeds and result is some(found) {
    profile.tiles(found.stretches, start.value(), end.value())
  }

  claim succeeds == (@nodes.has(from) and @nodes.has(to) and start.value().is_at_most(end.value()))
  claim if succeeds {
    if result is some(found) {
      found.curve.spans(start.value(), end.value())
        and @is_best_profile(from, to, found)
        and @are_longest(from, to, found.stretches, end.value())
    } else {
      @has_no_route(from, to)
    }
  }

  (origin, destination) = @ends(from, to)
  proof routes_lead(self, origin, destination)
  if end.compare(start) < 0 { fail :backward_window }

  swept = try sweep(@graph, origin, destination, start.ratio, end.ratio)
  found = Profile<Node>.of(copy swept.best, @best_stretches(swept))
  proof stretches_are_best(self, swept, found)
  proof stretches_are_longest(self, swept, found, end.value())
  found
}

// Returns the trips by a route of your own, as one stretch. It may pass a node twice, or have no
// edges. This doesn't search the network.
pub fn Network.follow(
  self,
  from: Node,
  edges: [EdgeId],
  start: Fraction,
  end: Fraction,
) -> Profile<Node> fails QueryError | RouteFault {
  claim succeeds == (start.value().is_at_most(end.value()) and @can_follow(from, edges))
  claim if succeeds {
    result.stretches is [only]
      and only.start == start
      and only.end == end
      and only.route.edges == edges
      and only.route.nodes.last() is some(to)
      and result.curve.spans(start.value(), end.value())
      and @is_followed(from, to, result)
  }

  origin = @numbers.get(from) else fail QueryError.unknown_origin
  if end.compare(start) < 0 { fail QueryError.backward_window }

  _ = timing.destination(@graph, origin, edges)
  stretch = @stretch_by(origin, edges, start, end)
  Profile<Node>.of(timing.arrivals(@graph, edges, start.ratio, end.ratio), [stretch])
}

// Returns the most that a route of your own loses to the best one, and the first departure that
// suffers it. Unlike `follow`, this searches the network, and costs about as much as a profile.
pub fn Network.worst_loss(self, from: Node, edges: [EdgeId], start: Fraction, end: Fraction) -> Loss
    fails QueryError | RouteFault {
  claim succeeds == (start.value().is_at_most(end.value()) and @can_follow(from, edges))
  claim if succeeds {
    result.departure.value().is_between(start.value(), end.value()) and any route: Route<Node> {
      route.edges == edges
        and route.nodes.last() is some(to)
        and @is_route(route, from, to)
        and @loses_at_worst(from, to, Stretch { start, end, route }, result)
    }
  }

  mine = @follow(from, edges, start, end)
  route = mine.stretches[0].route
  to = route.nodes.last() else panic("a route has an origin")
  best = @profile(from, to, start, end) else panic("the route itself joins its ends")
  loss = gap.worst_loss(mine.curve, best.curve, start.ratio, end.ratio)
  proof loss_is_real(self, from, to, mine, best, start.value(), end.value(), loss)
  loss
}

// Returns the fewest stretches whose routes arrive at most `allowance` after the best one would, or
// none if there's no route. It tries only your `own` routes and those that `profile` names.
pub fn Network.advise(
  self,
  from: Node,
  to: Node,
  start: Fraction,
  end: Fraction,
  allowance: Fraction,
  own: [List<EdgeId>] = [],
) -> Advice<Node>? fails QueryError | AdviceError {
  claim succeeds
    == (@nodes.has(from)
      and @nodes.has(to)
      and start.value().is_at_most(end.value())
      and allowance.value().top >= 0
      and every edges in own { @goes(edges, from, to) })

  claim if succeeds {
    if result is some(given) {
      given.profile.curve.spans(start.value(), end.value())
        and @is_followed(from, to, given.profile)
        and @is_best_profile(from, to, given.best)
        and @is_fewest(from, to, given.profile.stretches, allowance.value(), own, given.best)
        and @is_planned(from, to, given, allowance.value())
    } else {
      @has_no_route(from, to)
    }
  }

  claim if succeeds and result is some(given) and @profile(from, to, start, end) returns best {
    identical(best, some(given.best))
  }

  (origin, destination) = @ends(from, to)
  if end.compare(start) < 0 { fail QueryError.backward_window }
  if allowance.compare(Fraction(0)) < 0 { fail AdviceError.negative_allowance }
  @check_routes(origin, destination, own)

  best = try @profile(from, to, start, end)
  routes = candidate_routes(own, best)
  planned = Plan(@graph, Candidates(@graph, routes, own.size, best.curve, allowance))
  followed = @profile_by(origin, planned)
  given = Advice<Node>.of(followed, best, planned)
  proof advice_is_right(self, origin, destination, allowance.value(), own, given)
  given
}
