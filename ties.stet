// Chooses among routes that tie. A sweep keeps whichever it met first, and so may change route at a
// moment when the one before is still as good.
part proofs/ties

import ./curve { Curve, Piece }
import ./graph { EdgeId, Graph }
import ./line { stays_below }
import ./ratio { Ratio }
import ./rational { Rational }
import ./routes { Routes }
import ./travel

// Returns the same arrivals, with each route kept until it's beaten. `ends` are the two nodes that
// the routes join.
pub fn keep_until_beaten(
  best: Curve,
  graph: Graph,
  routes: Routes,
  ends: ProofOnly<(Size, Size)>,
) -> Curve {
  proved require routes.achieve(best, graph, ends.0, ends.1)
  claim result.spans(best.start.value(), best.last_moment())
  claim agrees(result, best)
  claim routes.achieve(result, graph, ends.0, ends.1)

  spec contest = Contest { best, graph, routes, origin: ends.0, destination: ends.1 }
  var kept = Curve.starting_at(best.start), current = best.pieces[0].route
  for at, piece in best.pieces {
    invariant kept.last_moment() == best.boundary(at) and agrees(kept, best)
    invariant contest.is_tied_by(kept)
      and contest.ties(current, best.boundary(at), best.boundary(at))

    proof piece_ties(contest, at)
    if piece.route != current {
      rival = along(graph, routes.edges(current), kept.end(), piece.end)
      for step, Piece { end, line, .. } in rival.pieces {
        invariant kept.start == best.start and agrees(kept, best)
        invariant kept.last_moment().is_between(best.boundary(at), piece.end.value())
        invariant kept.last_moment().is_at_most(rival.boundary(step))

        // The route in use has been as good as this piece's at every moment so far.
        invariant contest.ties(current, best.boundary(at), rival.boundary(step))

        // Both lines start together, so they tie all the way if they also end together.
        if line.compare_at(piece.line, end) != 0 {
          current = piece.route
          break
        }

        proof tie_goes_on(contest, at, current, rival, step)
        if end.compare(piece.end) < 0 {
          spec before = kept
          follow(edit kept, best, at, end, current)
          proof stays_tied(contest, before, kept, current, best.boundary(at))
        }
      }
    }

    spec before = kept
    follow(edit kept, best, at, piece.end, current)
    proof stays_tied(contest, before, kept, current, best.boundary(at))
  }

  proof tied_is_achieved(contest, kept)
  kept
}

pub spec fn agrees(kept: Curve, best: Curve) -> Bool {
  every t: Rational {
    if kept.covers(t) { kept.at(t).equals(best.at(t)) }
  }
}

// Extends `kept` to `end` along one of `best`'s pieces, under a route that ties with it.
fn follow(edit kept: Curve, best: Curve, at: Size, end: Ratio, route: Size) {
  proved require at < best.pieces.size and agrees(kept, best)
  proved require kept.last_moment().is_between(best.boundary(at), end.value())
  proved require end.value().is_at_most(best.boundary(at + 1))
  proved require kept.start == best.start
  claim kept.start == best.start and kept.pieces.size > 0 and kept.last_moment() == end.value()
  claim agrees(kept, best) and curve.adds_route(old kept, kept, route)

  proof {
    curve.follows_piece(best, at)
    curve.boundaries_rise(kept, 0, kept.pieces.size)
  }

  kept.extend(end, best.pieces[at].line, route)
}

// The curve of one route.
fn along(graph: Graph, edges: [EdgeId], start: Ratio, end: Ratio) -> Curve {
  proved require start.value().is_at_most(end.value())
  claim result.spans(start.value(), end.value())
  claim is_along(result, graph, edges)

  var chained = Curve.standstill(start, end, route: 0)
  for at, id in edges {
    spec before = chained
    chained = chained.then(graph.edges[id].travel_time)
    proof chain_goes_on(before, chained, graph, edges[..at + 1])
  }

  chained
}
