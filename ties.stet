// Chooses among routes that tie. A sweep keeps whichever it met first, and so may change route at a
// moment when the one before is still as good.
import ./curve { Curve, Piece }
import ./graph { EdgeId, Graph }
import ./ratio { Ratio }
import ./rational { Rational }
import ./routes { Routes }

// Returns the same arrivals, with each route kept until it's beaten.
pub fn keep_until_beaten(best: Curve, graph: Graph, routes: Routes) -> Curve {
  claim result.spans(best.start.value(), best.last_moment())
  claim agrees(result, best)

  var kept = Curve.starting_at(best.start), current = best.pieces[0].route
  for at, piece in best.pieces {
    invariant kept.last_moment() == best.boundary(at) and agrees(kept, best)

    if piece.route != current {
      rival = along(graph, routes.edges(current), kept.end(), piece.end)
      for step, Piece { end, line, .. } in rival.pieces {
        invariant kept.start == best.start and agrees(kept, best)
        invariant kept.last_moment().is_between(best.boundary(at), piece.end.value())
        invariant kept.last_moment().is_at_most(rival.boundary(step))

        // Both lines start together, so they tie all the way if they also end together.
        if line.compare_at(piece.line, end) != 0 {
          current = piece.route
          break
        }

        if end.compare(piece.end) < 0 { follow(edit kept, best, at, end, current) }
      }
    }

    follow(edit kept, best, at, piece.end, current)
  }

  kept
}

spec fn agrees(kept: Curve, best: Curve) -> Bool {
  every t: Rational {
    if kept.covers(t) { kept.at(t).equals(best.at(t)) }
  }
}

// Extends `kept` to `end` along one of `best`'s pieces, under a route that ties with it.
fn follow(edit kept: Curve, best: Curve, at: Size, end: Ratio, route: Size) {
  proved require at < best.pieces.size and agrees(kept, best)
  proved require kept.last_moment().is_between(best.boundary(at), end.value())
  proved require end.value().is_at_most(best.boundary(at + 1))
  proved require kept.start == best.start
  claim kept.start == best.start and kept.pieces.size > 0 and kept.last_moment() == end.value()
  claim agrees(kept, best)

  proof {
    curve.follows_piece(best, at)
    curve.boundaries_rise(kept, 0, kept.pieces.size)
  }

  kept.extend(end, best.pieces[at].line, route)
}

// The curve of one route.
fn along(graph: Graph, edges: [EdgeId], start: Ratio, end: Ratio) -> Curve {
  proved require start.value().is_at_most(end.value())
  claim result.spans(start.value(), end.value())

  var chained = Curve.standstill(start, end, route: 0)
  for id in edges { chained = chained.then(graph.edges[id].travel_time) }

  chained
}
