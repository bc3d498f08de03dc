// Names the best profile's routes, one stretch after another, once the sweep is done.
import ../core/graph { EdgeId, Graph }
import ../core/rational { Rational }
import ../fraction { Fraction }
import ../sweep/sweep { Swept }
import ./closings { Closings, Contest }
import ./shortcuts { Shortener }
import ./ties { no_route_outlasts, stays_best }

// What's learned for one stretch is kept for the next.
pub type Router { known: Closings, shortener: Shortener }

pub spec fn Router.is_ready(self, graph: Graph, swept: Swept, start: Rational) -> Bool {
  @known.are_right(Contest { graph, swept, from: start })
    and @shortener.is_right(graph, swept.origin, swept.destination)
}

pub fn Router.new() -> Router {
  claim every graph: Graph {
    every swept: Swept {
      every start: Rational { result.is_ready(graph, swept, start) }
    }
  }

  Router { known: Closings(), shortener: Shortener() }
}

// Returns a route that stays best the longest from `start`, with any shortcuts taken, and the last
// departure for which it does.
pub fn Router.route_from(
  edit self,
  graph: Graph,
  swept: Swept,
  start: Fraction,
) -> (List<EdgeId>, Fraction) {
  proved require swept.is_settled(graph) and swept.best.covers(start.value())
  proved require @is_ready(graph, swept, start.value())
  claim result.1.value().is_between(start.value(), swept.best.last_moment())
  claim stays_best(graph, swept, result.0, start.value(), result.1.value())
  claim no_route_outlasts(graph, swept, start.value(), result.1.value())
  claim @is_ready(graph, swept, result.1.value())

  lasting = ties.lasting_route(graph, swept, start.ratio, edit @known)

  // A shortened route is never later, so it stays best as long.
  edges = @shortener.shorten(graph, swept.origin, proof_only(swept.destination), lasting.edges)
  end = Fraction.from_ratio(lasting.end)
  proof closings.stay_right(
    @known,
    Contest { graph, swept, from: lasting.end.value() },
    end.value(),
  )
  (edges, end)
}
