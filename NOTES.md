# Notes

## Rules that must always hold
Rules 1 and 3 to 7 hold for a best profile, for a route of my own and for advice. For the last two,
they describe following those routes. Rules 1, 4 and 10 also hold for following advice on the clock.
proved.stet cites these rules by number.

1. Leaving later never gets me there earlier. An edge that would allow it is refused.
2. Whenever I leave in the window, the best profile gives the arrival that a single search gives,
   and no route arrives sooner. Each of its routes is a best one at every moment of its stretch.
3. The route that I'm given joins my two places, and really arrives when I'm told it does.
4. The stretches cover my window, with no gaps or overlaps. None is empty, unless the window is a
   single moment.
5. If I leave at the latest start I meet my deadline, and if I leave any later I miss it.
6. No departure in the window gives a shorter trip than the quickest one.
7. No number in an answer is ever rounded, and none overflows.
8. Each of the best profile's stretches lasts as long as any route stays best from its start, so
   fewer couldn't cover my window, each with one best route throughout.
9. The best profile's moments of change don't depend on the order in which I added nodes or edges.
10. Whenever I leave in the window, the advised route arrives at most my allowance after the best
    route would.
11. My window couldn't be covered by fewer stretches than the advice has, each with one candidate
    that's good enough throughout. The candidates are my routes and those that the best profile
    names.
12. Advice on the clock has the advice's routes, in the same order, and no change comes later than it
    does in the advice.
13. Wherever a route that the best profile names goes from one node to another only by edges that
    never take any time, no way between those two by such edges has fewer of them.
14. A program that imports the package can be released, with no proofs or settings of its own.

## Other rules that a user would notice
- Only departures are limited to the window. A trip may arrive after it ends.
- Edges may join the same two nodes, or a node to itself.
- An edge may take no time, and leaving later may arrive at the same moment, as at a closed gate. An
  edge never takes any time if all of its durations are zero, even outside my window.
- The best trip from a node to itself has no edges and takes no time.
- Only the arrival at the destination counts. A route that reaches a ferry later, but catches the
  same boat, is as good.
- If several routes stay best equally long, the best profile may name any of them. A single search
  may name another, and advice may depend on which the best profile names.
- Advice starts with the candidate that stays good enough the longest, without a break. From the
  last moment at which that one does, it chooses the next in the same way.
- If several last equally long, it takes the first of mine. If none is mine, it takes the one whose
  worst loss over that time is least, and then the one that the best profile names first in the
  whole window.
- Once all the routes are chosen, each change of advice is moved back to the last moment at which
  its two routes arrive together.
- On the clock, only the last multiple of my step is tried for each change, even before moment 0. If
  one change has to stay where it is, the others still move.
- If a question has several faults, I'm told of the first: the origin, the destination, the window,
  the allowance, each of my routes in order, edge by edge, and last the step. A fault is refused
  even if no route joins the places, or the advice has no change to move.
