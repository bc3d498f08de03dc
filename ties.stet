// Chooses among routes that tie. A sweep keeps whichever it met first, and so may change route at a
// moment when the one before is still as good.
import ./curve { Curve, Piece }
import ./graph { EdgeId, Graph }
import ./ratio { Ratio }
import ./routes { Routes }

// Returns the same arrivals, with each route kept until it's beaten.
pub fn keep_until_beaten(best: Curve, graph: Graph, routes: Routes) -> Curve {
  var kept = Curve { start: best.start, pieces: [] }, current = best.pieces[0].route
  for piece in best.pieces {
    if piece.route != current {
      rival = along(graph, routes.edges(current), kept.end(), piece.end)
      for Piece { end, line, .. } in rival.pieces {
        // Both lines start together, so they tie all the way if they also end together.
        if line.compare_at(piece.line, end) != 0 {
          current = piece.route
          break
        }

        if end.compare(piece.end) < 0 { kept.extend(end, piece.line, current) }
      }
    }

    kept.extend(piece.end, piece.line, current)
  }

  kept
}

// The curve of one route.
fn along(graph: Graph, edges: [EdgeId], start: Ratio, end: Ratio) -> Curve {
  var chained = Curve.standstill(start, end, route: 0)
  for id in edges { chained = chained.then(graph.edges[id].travel_time) }
  chained
}
