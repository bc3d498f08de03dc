// Turns "this route stays best" into a closing time for each of its edges.
//
// A departure is pressed if leaving any later would arrive later. From a pressed departure, a best
// route has no time to spare, so none of its edges may lag. From any other, a route is best if it
// arrives with the next pressed one, however its edges lag. So only the first pressed departure at
// which an edge lags can rule it out. The edge closes when that departure can first be at its far
// end, and a trip that's out of it by then has lost nothing by taking it.
import ./graph { Edge, EdgeId, Graph }
import ./lag { first_lag }
import ./ratio { Ratio }
import ./sweep { Swept }

// What's known of an edge, from a pressed departure on. Either it lags, and no trip is out of it
// before some time, or it serves until some departure.
type Standing = behind(Ratio) | serves_until(Ratio)

// Standings are kept from one stretch to the next, so that no part of a curve is read twice.
pub type Closings { standings: Map<EdgeId, Standing> }

pub fn Closings.new() -> Closings { Closings { standings: Map() } }

// Returns the sooner of `due` and an edge's closing, or none if the edge is no use even at `from`.
// That's pressed or the window's end, and `soonest` is its earliest arrival at the edge's far end.
pub fn Closings.deadline(
  edit self,
  graph: Graph,
  swept: Swept,
  from: Ratio,
  id: EdgeId,
  soonest: Ratio,
  due: Ratio,
) -> Ratio? {
  if swept.is_last(from) { return due }

  edge = graph.edges[id]
  if not (@standings.get(id) is some(known) and known.still_holds(from, soonest)) {
    @standings[id] = standing(swept, edge, from, soonest)
  }

  :serves_until(last) = @standings[id] else return none
  if swept.is_last(last) { due } else { due.min(swept.curve(edge.to).arrival(last)) }
}

fn Standing.still_holds(self, from: Ratio, soonest: Ratio) -> Bool {
  match self {
    :behind(exit) => soonest.compare(exit) < 0
    :serves_until(last) => from.compare(last) <= 0
  }
}

fn standing(swept: Swept, edge: Edge, from: Ratio, soonest: Ratio) -> Standing {
  exit = edge.travel_time.ratio_arrival(swept.curve(edge.from).arrival(from))
  if soonest.compare(exit) < 0 {
    :behind(exit)
  } else {
    :serves_until(first_pressed_lag(swept, edge, from))
  }
}

// Returns the first pressed departure at which the edge lags or starts to, or else the window's
// end.
fn first_pressed_lag(swept: Swept, edge: Edge, from: Ratio) -> Ratio {
  entry = swept.curve(edge.from)
  exit = swept.curve(edge.to)
  var pressed = copy from
  while first_lag(entry, edge.travel_time, exit, pressed) is some(lagging) {
    pressed = swept.best.last_as_good(lagging)
    if pressed.compare(lagging) == 0 { return lagging }
  }

  swept.best.end()
}
