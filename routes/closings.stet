// Turns "this route stays best" into a closing time for each of its edges.
//
// A departure is pressed if leaving any later would arrive later. From a pressed departure, a best
// route has no time to spare, so none of its edges may lag. From any other, a route is best if it
// arrives with the next pressed one, however its edges lag. So only the first pressed departure at
// which an edge lags can rule it out. The edge closes when that departure can first be at its far
// end, and a trip that's out of it by then has lost nothing by taking it.
part proofs/closings

import ../core/curve
import ../core/graph { Edge, EdgeId, Graph }
import ../core/ratio { Ratio }
import ../core/rational { Rational }
import ../sweep/sweep { Swept }
import ../travel
import ./lag { Leg, first_lag }

// The question of which route stays best the longest, as of the departure `from`.
pub spec data Contest { graph: Graph, swept: Swept, from: Rational }

// Whether the sweep is done, and `from` is pressed or the window's end.
pub spec fn Contest.is_ready(self) -> Bool {
  @swept.is_settled(@graph) and is_last_as_good(@swept, @from)
}

pub spec fn is_last_as_good(swept: Swept, t: Rational) -> Bool {
  opaque

  claim if result { swept.best.covers(t) }

  swept.best.is_latest_start(t, swept.best.at(t))
}

pub spec fn is_pressed(swept: Swept, t: Rational) -> Bool {
  is_last_as_good(swept, t) and t.is_below(swept.best.last_moment())
}

pub spec fn leg_of(swept: Swept, edge: Edge) -> Leg {
  Leg { entry: swept.arrivals(edge.from), edge: edge.travel_time, exit: swept.arrivals(edge.to) }
}

// Whether the edge hasn't closed before `moment`.
pub spec fn Contest.is_open(self, edge: Edge, moment: Rational) -> Bool {
  opaque

  every t: Rational {
    if @from.is_at_most(t) and is_pressed(@swept, t) and leg_of(@swept, edge).lags(t) {
      moment.is_at_most(@swept.arrivals(edge.to).at(t))
    }
  }
}

// Whether `route` leads to `node`, and may be the start of one that stays best until `until`.
pub spec fn Contest.may_last(self, route: [EdgeId], node: Size, until: Rational) -> Bool {
  opaque

  @graph.leads(route, @swept.origin, node)
    and @graph.never_leaves(route, @swept.destination)
    and until.is_between(@from, @swept.best.last_moment())
    and every t: Rational {
      if t.is_between(@from, until) { is_in_time(@swept, node, t, @graph.arrival_by(route, t)) }
    }
}

// A trip that left at `t` and is at `node` at `now` can't be best if another has already arrived,
// or if a departure that must arrive later can catch it up.
pub spec fn is_in_time(swept: Swept, node: Size, t: Rational, now: Rational) -> Bool {
  opaque

  claim if result { now.is_at_most(swept.best.at(t)) }

  now.is_at_most(swept.best.at(t)) and every other: Rational {
    if swept.best.covers(other)
        and swept.has(node)
        and swept.arrivals(node).at(other).is_at_most(now) {
      swept.best.at(other).is_at_most(swept.best.at(t))
    }
  }
}

// Whether each route that may last, and is out of the edge by `due`, is out of it by `deadline`.
pub spec fn Contest.admits(self, id: EdgeId, due: Rational, deadline: Ratio?) -> Bool {
  opaque

  every route: List<EdgeId> {
    every until: Rational {
      if @comes_by(route, id, until, due) {
        deadline is some(last) and @graph.arrival_by(route, until).is_at_most(last.value())
      }
    }
  }
}

pub spec fn Contest.comes_by(
  self,
  route: [EdgeId],
  id: EdgeId,
  until: Rational,
  due: Rational,
) -> Bool {
  route.last() == id
    and @graph.edges.get(id) is some(edge)
    and @may_last(route, edge.to, until)
    and @graph.arrival_by(route, until).is_at_most(due)
}

// What's known of an edge, from a pressed departure on. Either it lags, and no trip is out of it
// before some time, or it serves until some departure.
type Standing = behind(Ratio) | serves_until(Ratio)

// Standings are kept from one stretch to the next, so that an edge's curves are read only once.
pub type Closings { standings: Map<EdgeId, Standing> }

pub spec fn Closings.are_right(self, contest: Contest) -> Bool {
  opaque

  every id, known in @standings {
    contest.graph.edges.get(id) is some(edge) and known.is_right(contest.swept, edge, contest.from)
  }
}

pub fn Closings.new() -> Closings {
  claim every contest: Contest { result.are_right(contest) }

  Closings { standings: Map() }
}

// Returns the sooner of `due` and an edge's closing, or none if the edge is no use even at `from`.
// That's pressed or the window's end, and `soonest` is its earliest arrival at the edge's far end.
pub fn Closings.deadline(
  edit self,
  graph: Graph,
  swept: Swept,
  from: Ratio,
  id: EdgeId,
  soonest: Ratio,
  due: Ratio,
) -> Ratio? {
  spec contest = Contest { graph, swept, from: from.value() }

  proved require contest.is_ready() and @are_right(contest) and id < graph.edges.size
  proved require soonest.value().equals(swept.arrivals(graph.edges[id].to).at(from.value()))
  claim @are_right(contest) and contest.admits(id, due.value(), result)
  claim if result is some(last) {
    last.value().is_at_most(due.value()) and contest.is_open(graph.edges[id], last.value())
  }

  if swept.is_last(from) { return due }

  edge = graph.edges[id]
  if swept.curves[edge.from] is none {
    proof unreached_is_closed(contest, id, due.value())
    return none
  }

  if not (@standings.get(id) is some(known) and known.still_holds(from, soonest)) {
    @standings[id] = standing(swept, edge, from, soonest)
  }

  prove @standings[id].is_right(swept, edge, from.value())
  :serves_until(last) = @standings[id] else {
    proof behind_is_closed(contest, id, @standings[id], due.value())
    return none
  }

  bound = if swept.is_last(last) { due } else { due.min(swept.curve(edge.to).arrival(last)) }
  proof closes_in_time(contest, id, last.value(), due.value(), bound)
  bound
}

fn Standing.still_holds(self, from: Ratio, soonest: Ratio) -> Bool {
  claim result == @is_current(from.value(), soonest.value())

  match self {
    :behind(exit) => soonest.compare(exit) < 0
    :serves_until(last) => from.compare(last) <= 0
  }
}

fn standing(swept: Swept, edge: Edge, from: Ratio, soonest: Ratio) -> Standing {
  proved require is_last_as_good(swept, from.value())
  claim result.is_right(swept, edge, from.value())
  claim result.is_current(from.value(), soonest.value())

  entry = swept.curve(edge.from).arrival(from)
  exit = edge.travel_time.ratio_arrival(entry)
  proof none_is_out_sooner(swept, edge, from.value(), entry.value(), exit.value())
  if soonest.compare(exit) < 0 {
    :behind(exit)
  } else {
    :serves_until(first_pressed_lag(swept, edge, from))
  }
}

// Returns the first pressed departure at which the edge lags or starts to, or else the window's
// end.
fn first_pressed_lag(swept: Swept, edge: Edge, from: Ratio) -> Ratio {
  proved require is_last_as_good(swept, from.value())
  claim from.value().is_at_most(result.value())
  claim serves(swept, edge, from.value(), result.value())
    and stops_serving(swept, edge, result.value())

  entry = swept.curve(edge.from)
  exit = swept.curve(edge.to)
  var pressed = copy from
  while first_lag(entry, edge.travel_time, exit, pressed) is some(lagging) {
    invariant pressed.value().is_between(from.value(), swept.best.last_moment())

    // Each lag so far was made up by a wait farther on.
    invariant serves(swept, edge, from.value(), pressed.value())

    spec before = pressed.value()
    pressed = swept.best.last_as_good(lagging)
    proof serves_on(swept, edge, from.value(), before, lagging.value(), pressed.value())
    if pressed.compare(lagging) == 0 { return lagging }
  }

  swept.best.end()
}
