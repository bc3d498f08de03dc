# rushhour
This Stet package finds routes whose travel times vary through the day. A trip that takes twenty
minutes at dawn may take fifty at eight, so the best route depends on when you leave.

You describe a network of places, called *nodes*, and one-way *edges* between them. Each edge has a
travel time, which follows straight lines between the moments that you list. Then you give two nodes
and a *window*, which is the range of moments at which you might leave.

The answer is the *best profile*. It gives the earliest arrival for every departure in the window,
and cuts the window into *stretches*, each with one route that's best throughout. It also tells you
the quickest time to leave, and the latest start for a deadline. All numbers are exact fractions of
any size, in whichever unit of time you choose.

## A first program
Make a program, and add the package to it:

```sh
stet new commute tool empty
cd commute
stet add PATH/TO/THIS/FOLDER roads/rushhour
```

Put this in src/main.stet. Its times are minutes after midnight, so 480 is 8:00.

```stet
import roads/rushhour { Fraction, Network, Point, TravelTime }

fn main() {
  // The bridge takes 20 minutes at 6:00, 50 at 8:00 and 20 again at 10:00.
  var network = Network<Text>()
  network.add_edge("home", "work", TravelTime([Point(360, 20), Point(480, 50), Point(600, 20)]))

  // The ring road always takes 33 and a half.
  network.add_edge("home", "ring", TravelTime.constant(Fraction(13)))
  network.add_edge("ring", "work", TravelTime.constant(Fraction(41, 2)))

  morning = network.profile("home", "work", Fraction(400), Fraction(660)) else {
    Console.print("there's no route")
    return
  }

  for stretch in morning.stretches {
    Console.print("{stretch.start} to {stretch.end}: {stretch.route.nodes.join(" > ")}")
  }

  Console.print("quickest at {morning.quickest().departure}")
  if morning.latest_start(Fraction(540)) is some(trip) { Console.print("leave by {trip.departure}") }
}
```

Build it and run it:

```sh
stet build -o tmp/commute
tmp/commute
```
```text
400 to 414: home > work
414 to 546: home > ring > work
546 to 660: home > work
quickest at 600
leave by 1013/2
```

So the ring road is best from 6:54 to 9:06. To be at work by 9:00, leave by half a minute past 8:26.

To ship the program, run `stet release`. It needs no proofs or settings of its own. Its first release
takes about a minute, since it proves the package's claims again.

## Advice
The best profile changes route whenever another would save any time at all. *Advice* changes route
less often, if you'd accept arriving a little later. How much later is your *allowance*, and a
route's *loss* is how long after the best route it arrives. Advice can also put its changes *on the
clock*, at round moments that you can hand to a driver.

Put this in src/main.stet instead, and build and run it in the same way.

```stet
import roads/rushhour { Fraction, Network, Point, TravelTime }

fn main() {
  var network = Network<Text>()
  rush = TravelTime([Point(360, 20), Point(480, 50), Point(600, 20)])
  bridge = network.add_edge("home", "work", rush)
  network.add_edge("home", "ring", TravelTime.constant(Fraction(13)))
  network.add_edge("ring", "work", TravelTime.constant(Fraction(41, 2)))
  (start, end) = (Fraction(400), Fraction(660))

  // A route of my own is a list of edges. My usual one is just the bridge.
  usual = network.worst_loss("home", [bridge], start, end)
  Console.print("the bridge loses {usual.amount} at {usual.departure}")

  // I'd accept arriving 5 minutes later, and I prefer my usual route.
  advice = network.advise("home", "work", start, end, Fraction(5), own: [[bridge]]) else return
  for stretch in advice.profile.stretches {
    Console.print("until {stretch.end}, take {stretch.route.nodes.join(" > ")}")
  }

  // Change route on a quarter of an hour: at 9:00, and not at 9:06.
  for stretch in advice.on_clock(Fraction(15)) {
    Console.print("on the clock, until {stretch.end}, take {stretch.route.nodes.join(" > ")}")
  }
}
```
```text
the bridge loses 33/2 at 480
until 546, take home > ring > work
until 660, take home > work
on the clock, until 540, take home > ring > work
on the clock, until 660, take home > work
```

demo/main.stet is a longer example, with clock times and a tunnel that opens late. To see it, run
`stet run demo/main.stet` in the package's folder.

## Nodes and answers
A node can be of any type that can be a Map's key, owns its data and can be copied, which Stet writes
as `Key + Owned + Copy`. Whole numbers and `Text` will do, as will tuples, lists, optionals, records
and variants made of them. A float or a borrowed `Str` won't.

| Type | What it holds |
|-|-|
| `Trip` | A trip has its `departure`, its `arrival` and its `route`. `duration()` returns how long it takes. |
| `Route` | A route has its `nodes`, with both ends, and the ids of the `edges` between them. `edges[i]` goes from `nodes[i]` to `nodes[i + 1]`. |
| `Stretch` | A stretch has a `start`, an `end` and the `route` for the departures between them. The moment of a change belongs to the later stretch, and the window's end belongs to the last. |
| `Profile` | A profile has the `stretches` that cover a window, and answers questions about the trips that follow them. Besides the best profile, there's one for a route of your own, and one for advice. |
| `Loss` | A loss has an `amount`, and the first `departure` that suffers it. |

An answer doesn't change if you add edges to the network afterward.

## Calls
| Call | What it does |
|-|-|
| `Fraction(7, 2)`, `Fraction.parse("3.5")` | Makes a number, in any one unit of time. It has `add`, `sub`, `mul`, `div`, `compare`, `floor` and `to_float`. `Fraction(1, 0)` panics, and `parse` and `div` return none for a zero divisor. |
| `Point(480, 50)`, `Point { departure, duration }` | Says how long an edge takes at one moment, in whole numbers or in fractions. |
| `TravelTime(points)` | Joins points by straight segments. Outside them, the nearest one's duration holds, so a day doesn't repeat by itself. It fails if there are none, if their moments don't increase, if a duration is negative, or if leaving later would arrive earlier. |
| `TravelTime.constant(duration)` | Makes a travel time that never changes. It fails if the duration is negative. |
| `network.add_edge(from, to, travel_time)` | Adds a one-way edge, and either of its nodes that's new. It returns the id by which routes name the edge, and ids count up from 0. |
| `network.add_node(node)` | Adds a node that has no edges yet. |
| `network.search(from, to, departure)` | Returns the best trip for one departure, by a single search. |
| `network.profile(from, to, start, end)` | Returns the best profile, which has the best trips for a window, with both ends included. |
| `network.follow(from, edges, start, end)` | Returns a profile of one stretch, by your own route of edge ids. The route may pass a node twice, or have no edges. It doesn't search the network. |
| `network.worst_loss(from, edges, start, end)` | Returns the most that your route arrives after the best one would, as an `amount`, with the first `departure` that suffers it. It costs about as much as the best profile. |
| `network.advise(from, to, start, end, allowance, own)` | Returns advice: the fewest stretches whose routes each lose at most the allowance. The candidates are your `own` routes, which you may leave out, and those that the best profile names. NOTES.md says how it chooses among them. |
| `advice.profile` | Has the trips that follow the advice, with their real arrivals. |
| `advice.worst_loss()` | Returns the worst loss of following it, with no further search. |
| `advice.on_clock(step)` | Returns the advice's stretches, with each change moved back to the last multiple of the step, counted from moment 0. The routes and the window's ends stay as they are. It doesn't search the network. |
| `profile.stretches` | Has the route in each stretch, in order. In the best profile, each takes a route that stays best the longest, so there are as few as possible. |
| `profile.at(departure)` | Returns the trip by its stretch's route, or none outside the window. |
| `profile.quickest()` | Returns the shortest trip, and the first of them if several tie. |
| `profile.latest_start(deadline)` | Returns the last trip in the window that arrives by the deadline, or none. |
| `profile.points()` | Returns the whole function, as the points at which it bends. |

A route that the best profile names visits no node twice. Wherever it goes from one node to another
only by edges that never take any time, no way between those two by such edges has fewer of them.
Other routes that tie needn't have the fewest edges, and nor need a search's.

`on_clock` leaves a change where it is, off the clock, if:
- the multiple is at or before the start of the stretch that the change ends,
- the next route would lose more than your allowance between the multiple and the change, or
- the next route is the quicker one at the multiple, so that leaving just before it would arrive
  later than leaving at it.

So if a change stays, try a smaller step or a larger allowance. With an allowance of zero, a change
only moves if the two routes tie.

`search`, `profile` and `advise` return none if there's no route. The calls that ask about trips
fail with:

| Failure | When |
|-|-|
| `QueryError`: `:unknown_origin`, `:unknown_destination`, `:backward_window` | A node isn't in the network, or the window ends before it starts. |
| `RouteFault`: `:unknown_edge(at)`, `:starts_elsewhere(at)` | In `follow` or `worst_loss`, the edge at that position isn't in the network, or doesn't start where the route has got to. |
| `AdviceError`: `:negative_allowance`, `:broken_route(at, fault)`, `:ends_elsewhere(at)` | In `advise`, the allowance is negative, or your route at that position has a `RouteFault` or doesn't end at the destination. |
| `StepError` | In `on_clock`, the step is zero or negative. |

Positions count from 0.

## What's proved
`stet prove` shows that these hold for every input, within the limits under "Where the proofs stop".

- Adding, subtracting, multiplying, dividing and comparing fractions is exact.
- A travel time is refused exactly when "Calls" says so. One that's accepted takes each listed
  duration at its moment, follows straight segments between its points, and keeps the nearest
  point's duration outside them. A constant one always takes its duration.
- No trip over an edge arrives before it leaves. Leaving later never arrives earlier, over an edge
  or across a network.
- `add_edge` adds the edge that it's given, under the id that it returns, and changes no other.
- `search`, `profile`, `follow`, `worst_loss`, `advise` and `on_clock` fail, or return none, exactly
  when "Calls" says so.

These are proved of searches and best profiles:
- The route from `search` joins your two places and arrives when you're told it does, and no route
  arrives sooner. That's also true of each stretch's route at every moment of the stretch, and of
  the trips from `at`, `quickest` and `latest_start`.
- At every moment of its window, a profile gives the arrival that a single search gives.
- A profile's stretches cover the window, in order, with no gaps or overlaps.
- Each stretch lasts as long as any route stays best from its start, up to the window's end. Fewer
  stretches couldn't cover the window, each with one best route throughout.
- Two networks of the same edges give the same moments of change, in whatever order their nodes and
  edges were added. This isn't true of advice.
- `quickest` leaves in the window, and no departure in it gives a shorter trip, by any route.
- `latest_start` leaves in the window and meets the deadline, and every route misses it from any
  later moment of the window. If it returns none, every route misses it from all of them.

These are proved of your own routes and advice:
- The stretches cover the window with no gaps or overlaps. `follow` gives one, by your edges.
- Each stretch's route joins your two places, and really arrives when you're told it does, at every
  moment of the stretch. So do the trips from `at`, `quickest` and `latest_start`.
- An advised route is a candidate: one of your own, or one that the best profile names. Throughout
  its stretch, it arrives at most the allowance after the best route would.
- No advice made of those candidates could keep to the allowance with fewer stretches. Advice that
  used other routes might.
- Leaving later never arrives earlier, even across a change of route.
- If you follow the stretches, no departure in the window gives a shorter trip than `quickest`.
- If you follow them, `latest_start` meets the deadline, and any later departure in the window
  misses it. If it returns none, they all miss it.
- Leaving at the worst loss's `departure` really arrives its `amount` after the best route would. No
  departure in the window loses more, and no earlier one loses as much.

These are proved of advice on the clock:
- The stretches cover the window with no gaps or overlaps. Moving a change never empties one.
- They have the advice's routes, in the same order, and no change comes later than in the advice.
- Each change goes back to the last multiple of the step, unless one of the three reasons under
  "Calls" holds. Then it stays where it is, so not every change need be on the clock.
- Each stretch's route joins your two places. Throughout the stretch, it arrives at most the
  allowance after the best route would.
- Leaving later never arrives earlier, even across a change of route.

The claims on each call are in rushhour.stet, and proved.stet states the rules that take several
calls.

### Where the proofs stop
- They cover the calls that return. That a call ends, and doesn't panic, is only tested.
- The rules about networks are proved for `Int` nodes. For `Text` and `(Int, Int)` nodes, only the
  calls that the demo and the benchmark make are proved. Every type of node runs the same code.
- The search for a shortcut by edges that take no time isn't proved. Each one that it finds is
  checked, on every call, to join the route and to take no time.
- They rely on the claims of std and of the `big` package. `big` claims nothing of its greatest
  common divisor, so each time a fraction is reduced, the division is checked to be exact.
- Where they say that two numbers are equal, that's by `compare`. That `==` gives the same answer is
  only tested, since it needs fractions to be in lowest terms.

## What's only tested
- Tests check which of several best answers is given. A route visits no node twice, and has the
  fewest edges where they never take any time. No stretch is empty unless the window is one moment,
  the moment of a change belongs to the later stretch, and `quickest` is the first of those that tie.
- They check which of several answers with the fewest stretches is advised. That covers the choice
  among candidates and the moments of change, which are the best profile's if the allowance is zero.
- They check `points`, which refusal or error is given and which point, route or edge it names, and
  the parsing, printing, `floor`, `to_float` and lowest terms of fractions.
- They check that `follow` doesn't search the network.
- They check some shapes for speed. Routes that tie and shortcuts that open late don't take
  exponential time, a trip that's short throughout its window doesn't visit the whole network, a wait
  at some hours doesn't slow the others, and numbers gain no needless digits along a route.
- A script checks that advice takes at most three times as long as the best profile, on long roads
  and on grids.
- Scripts check that a program which imports the package can be released. test/release.sh builds and
  releases both examples above, and slow/importers.sh tries ten kinds of node, such as text, tuples,
  records and variants. No type of node is known to fail.

The tests also compare whole answers with plain models that share only the package's fractions. They
try every route in small towns, and use a slow search on ladders whose long routes tie, and on rows
of gates whose nodes are improved many times. Advice has a model of its own, which gives each route,
each moment of change, on the clock and off it, and the worst loss.

## Speed
The best profile is found by a *sweep*, which goes outward from the origin for all of the window's
departures at once. For each node that it reaches, it keeps the earliest arrival as a function of
the departure.

Time and memory grow with the number of bends in each node's function, and with the length of the
routes, since exact fractions gain digits at each edge whose travel time is changing. A narrower
window costs less. Each stretch also takes a search among the routes that tie for it.

A trip that's short throughout its window doesn't sweep the whole network, however many routes take
turns at being best. The sweep doesn't go on from a node that's more than half as far again as the
longest trip. Beside 10,000 junctions, a day of 96 bus lines takes about 20 ms.

Four shapes cost more than their size suggests:
- The hours of a long wait cost as much as a trip of that length, since any node that can be reached
  before the wait is over may be on a best route. The other hours add little. Beside 10,000
  junctions, a gate that opens at 6:00 takes 2 s for the night, and 3 s and 160 MB for the whole
  day. A wait that lasts through the rush hours costs far more.
- Every node's function is kept until the profile is done. A whole day along one road of 1,000
  edges, each with its own rush hours, takes 2 GB.
- Edges into a node are merged one at a time, so 4,000 between two stops, one for each train, take
  about 8 s. List a timetable as the points of one edge.
- A mesh of edges that take no time is searched again for each stretch, since all ways across it
  tie. With 10,000 nodes and 1,000 stretches, that takes about 30 s.

Advice finds the best profile, and then times each candidate only where it may be the choice. With a
minute's allowance it takes about 1.2 times as long as the best profile alone, on a road of 100 to
400 hops with two lanes at each, or on a grid with a duration for every quarter of an hour. It takes
up to twice as long if the allowance is so small that it changes route as often as the best profile.

`on_clock` takes under a millisecond on the benchmark, and about a fiftieth as long as the advice if
that has 200,000 stretches. It doesn't count steps, so a small one only costs its digits. To check a
change, it needs the functions of the routes on both sides, so advice holds on to those.

bench/main.stet crosses a square grid from corner to corner, with two rush hours on each street.

| Junctions | Edges | Window | Time | Memory |
|-:|-:|-:|-:|-:|
| 100 | 360 | 24 hours | 0.03 s | 3 MB |
| 900 | 3,480 | 24 hours | 1.4 s | 75 MB |
| 3,600 | 14,160 | 2 hours | 3 s | 190 MB |
| 10,000 | 39,600 | 2 hours | 15 s | 770 MB |

## Where things are
| Place | What's there |
|-|-|
| rushhour.stet | The calls on a network, with their claims. promises.stet defines the claims' terms, and numbering.stet has the calls' helpers. |
| The other files at the top | The types that the calls take and return, and proved.stet. |
| core/ | What every feature uses: exact arithmetic, curves of arrival times, the graph and the single search. |
| sweep/ | The sweep, which finds the earliest arrivals for a whole window. |
| routes/ | The choice of the best profile's routes, once the sweep is done. |
| advising/ | The choice of advice's routes and moments of change. |
| testing/ | The slow models, and the generators and networks that tests share. |
| test/, slow/, bench/ | The scripts that every change has to pass, those that are too slow for that, and the benchmark. |

Each module's tests are beside it, and its lemmas are in its folder's proofs/. To check a change, run
`stet prove --thorough` and `stet test --thorough --scripts`. After changing a proof, run
slow/importers.sh too, since an importer has to find each proof again without proofs/found/.
