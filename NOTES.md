# Notes

## Open questions about the spec
There are none.

## Rules that must always hold
1. Leaving later never gets me there earlier. An edge that would allow it is refused.
2. Whenever I leave in the window, the profile gives the arrival that a single search gives, and no
   route arrives sooner.
3. The route that I'm given joins my two places, and really arrives when I'm told it does. A
   stretch's route is a best one at every moment of the stretch.
4. The stretches cover my window, with no gaps or overlaps.
5. If I leave at the latest start I meet my deadline, and if I leave any later I miss it.
6. No departure in the window gives a shorter trip than the quickest one.
7. No number is ever rounded, and none overflows.
8. My window couldn't be covered by fewer stretches that each have one best route throughout. No
   route is best from a stretch's start to any later moment of the window than that stretch's end.
9. The moments of change don't depend on the order in which I added nodes or edges.

## Other rules that a user would notice
- A day doesn't repeat by itself. Outside an edge's listed moments, the nearest duration holds. For
  a trip past midnight, list the next day's moments too.
- A profile and a single search agree on the arrival. Where routes tie, they may name different ones.
- An edge may take no time, and leaving later may arrive at the same moment, as at a closed gate.
- A travel time can't jump, so two points at the same moment are refused.
- Only the arrival at the destination counts. A route that reaches a ferry later, but catches the
  same boat, is as good.
- If several routes stay best equally long, any of them may be named.
- The moment of a change belongs to the later stretch, and the window's end belongs to the last.
- No stretch is empty, unless the window is a single moment.
- Only departures are limited to the window. A trip may arrive after it ends.
- A trip from a node to itself has no edges and takes no time.
- Edges may join the same two nodes, or a node to itself. No route visits a node twice.
