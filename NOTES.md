# Notes

## Rules that must always hold
Rules 1 and 3 to 7 hold for a best profile, for a route of my own and for advice. For the last two,
they describe following those routes. Rules 1, 4 and 10 also hold for following advice on the clock.

1. Leaving later never gets me there earlier. An edge that would allow it is refused.
2. Whenever I leave in the window, the best profile gives the arrival that a single search gives,
   and no route arrives sooner. Each of its routes is a best one at every moment of its stretch.
3. The route that I'm given joins my two places, and really arrives when I'm told it does.
4. The stretches cover my window, with no gaps or overlaps.
5. If I leave at the latest start I meet my deadline, and if I leave any later I miss it.
6. No departure in the window gives a shorter trip than the quickest one.
7. No number in an answer is ever rounded, and none overflows.
8. My window couldn't be covered by fewer stretches than the best profile's, each with one best
   route throughout. No route is best from the start of one of its stretches to any later moment of
   the window than that stretch's end.
9. The best profile's moments of change don't depend on the order in which I added nodes or edges.
10. Whenever I leave in the window, the advised route arrives at most my allowance after the best
    route would.
11. My window couldn't be covered by fewer stretches than the advice has, each with one candidate
    that's good enough throughout. The candidates are my routes and those that the best profile
    names.
12. Advice on the clock has the advice's routes, in the same order, and no change comes later than it
    does in the advice. None of its stretches is empty, unless the window is a single moment.
13. Wherever a route that the best profile names goes from one node to another only by edges that
    never take any time, no way between those two by such edges has fewer of them.
14. A program that imports the package can be released, with no proofs or settings of its own.

## Other rules that a user would notice
- A day doesn't repeat by itself. Outside an edge's listed moments, the nearest duration holds. For
  a trip past midnight, list the next day's moments too.
- A profile and a single search agree on the arrival. Where routes tie, they may name different ones.
- An edge may take no time, and leaving later may arrive at the same moment, as at a closed gate.
- A travel time can't jump, so two points at the same moment are refused.
- Only the arrival at the destination counts. A route that reaches a ferry later, but catches the
  same boat, is as good.
- If several routes stay best equally long, the best profile may name any of them, and advice may
  depend on which.
- An edge never takes any time if all of its durations are zero, even outside my window.
- The moment of a change belongs to the later stretch, and the window's end belongs to the last.
- No stretch is empty, unless the window is a single moment.
- Only departures are limited to the window. A trip may arrive after it ends.
- The best trip from a node to itself has no edges and takes no time.
- Edges may join the same two nodes, or a node to itself. Only a route of my own may visit a node
  twice, and it may have no edges.
- Timing a route of my own doesn't search the network. Asking for its worst loss does.
- Advice starts with the candidate that stays good enough the longest, without a break. From the
  last moment at which that one does, it chooses the next in the same way.
- If several last equally long, it takes the first of mine. If none is mine, it takes the one whose
  worst loss over that time is least, and then the one that the best profile names first in the
  whole window.
- Each change of advice is then moved back to the last moment at which the two routes arrive
  together. That doesn't alter which routes are chosen, or the time over which losses are compared.
- With an allowance of zero, advice without a step changes at the best profile's moments.
- On the clock, each change goes back to the last multiple of my step at or before it. Multiples are
  counted from moment 0, in both directions. The window's ends don't move.
- The change stays where it is if that multiple is at or before the start of the stretch that it
  ends, or if moving it would break rule 1 or 10. No other multiple is tried, and the other changes
  still move.
- If a question has several faults, I'm told of the first: the origin, the destination, the window,
  the allowance, and then each of my routes in order, edge by edge. Any of them is refused even if
  no route joins the places.
- I give a step to advice that I already have, so its fault comes after all of those. A step that's
  zero or negative is refused even if the advice has no change to move.
