# Reviews

## 2027-01-08, at e489b1c
One bug, of speed. No wrong answer and no panic.

### What was tried
All of it went through a separate program that imports the package.
- About 37,000 generated towns, against a model in Python that tries every route. They had ties,
  gates, loops, edges that take no time, negative moments, 20-digit numbers and windows of one
  moment. Stretches, points, trips, losses, advice and advice on the clock all agreed with README.md
  and NOTES.md. No best route passed a node twice, and every fraction was in lowest terms.
- The README's example, the ticket's seven cases, the order of refusals, and odd text for `parse`.
- Large shapes: 200,000 edges in a row, 100,000 changes of route, 5,000 routes side by side, 4,000
  trains, 500 stops with timetables, grids before and after a ferry, and long roads with choices.

### Bug: advice takes minutes on a long road with a choice at each junction
**Input.** A road of 300 hops, with two lanes to choose from at each. `street` is bench/main.stet's.
```stet
var road = Network<Int>(), rng = random.new(1)
for i in 0..300 {
  road.add_edge(i, i + 1, street(edit rng))
  road.add_edge(i, i + 1, street(edit rng))
}

advice = road.advise(0, 300, Fraction(0), Fraction(86400), Fraction(60))
```

**The right answer** comes in seconds. The network has only 600 edges, and its best profile takes
12 s. Asking for advice on each half hour of the day takes 18 s for all 48. README.md says that
advice takes up to 1.6 times as long as the best profile on the benchmark, and that its further cost
shows with thousands of candidates. Here there are hundreds.

**What it did.** It took four minutes, and the gap widens with the length of the road.

| Hops | Best profile's stretches | Best profile | Advice | Advice by half hours |
|-:|-:|-:|-:|-:|
| 100 | 234 | 0.9 s | 9 s | 1.4 s |
| 200 | 444 | 5 s | 75 s | 8 s |
| 300 | 633 | 12 s | 244 s | 18 s |

With 400 such hops, the best profile took 25 s, and advice was stopped after nearly nine minutes.

### For the owner to decide
README.md or NOTES.md names each of these, so they aren't counted as bugs.

1. **Advice on the clock often leaves a change off the clock, where the ticket would move it.** This
   is the open question in NOTES.md. In the ticket's town, with an allowance of 1 and a step of 15,
   the ticket's rule gives 405 and 540. The package gives 414 and 546, since the ticket's moments
   would lose 9/4 and 3/2. In the generated towns, this held back about half of the changes that the
   ticket would move. On the 50 by 50 benchmark from 6:00 to 10:00, with a minute's allowance, a step
   of a quarter of an hour puts 1 change of 5 on the clock. Nothing in the answer marks a change that
   stayed, so a driver may still be handed a long fraction.
2. **A short trip that has a long wait at some hours can take minutes and gigabytes.** Take the
   benchmark's `grid(100)`, and add a gate that opens at 6:00, from (0, 1) to a new node, with the
   points (0, 22200) and (21600, 600). The trip there from (0, 0) has one route all day, of two
   edges. Its profile takes 26 ms from 6:00 to 24:00, but 114 s and 4.3 GB from 0:00 to 24:00.
   README.md only promises speed for a trip that's short throughout its window, and its section on
   speed doesn't warn of this. A ferry that stops for the night is the same shape.
3. **The order of edges can change how many stretches advice has.** Three edges join a to b, the
   window is 0 to 30, and the allowance is 2. A is (10, 10), (20, 20). B is (10, 10), (20, 12). C is
   (0, 20), (10, 10). Added as A, B, C, the advice is A until 10 and then C. Added as B, A, C, it's B
   throughout. The ticket for advice allows this, since B is only a candidate if the best profile
   names it.
4. **A route through edges that take no time can be far longer than it needs to be.** Across a 40 by
   40 mesh of them to a ferry, the best profile named 817 edges, where 79 would do.

## 2027-01-08, at fd7ec09
Two more bugs: a program that asks for a profile can't be released, and a short trip can sweep a
whole city. No wrong answer and no panic.

### What was tried
This looked where the review above didn't, again through separate programs that import the package.
- Proving and releasing those programs, as well as building them.
- Nodes that are variants, records, lists, bytes, fractions and odd text. Adding an edge after
  taking a copy or advice, the same own route twice, and eight tasks that ask one network at once.
- 30,000 pairs of fractions of up to thousands of digits, against Python's: arithmetic, `==`,
  printing, `floor`, and `to_float` at its halfway points, its smallest values and its largest.
- Twelve grids of up to 81 junctions, with timetables, equal streets or many samples a day. A
  profile's points made an edge with the same points, a window from a later change had the same
  changes, each stretch's route lost nothing, and more allowance never gave more stretches.
- Large shapes: short trips in large networks, a timetable on every edge for up to 30 days, 10,000
  junctions with the same rush hour, and 1,000 short searches among a million junctions.

### Bug 1: a program that asks for a profile or for advice can't be released
**Input.** Make a project with `stet new DIR tool`, and add the package as README.md says. Put
README.md's example in src/main.stet, remove the starter's other sources and tests, and run
`stet release`. This smaller program fails too:
```stet
import roads/rushhour { Fraction, Network, TravelTime }

fn main() {
  var network = Network<Int>()
  network.add_edge(0, 1, TravelTime.constant(Fraction(13)))
  found = network.profile(0, 1, Fraction(0), Fraction(9)) else return
  Console.print("{found.stretches.size}")
}
```

**The right answer** is a release. SPEC.md asks for a package that other programs import, and a
release is how they ship. These programs have no claims of their own, and README.md gives no warning.

**What it did.** It built no release, and blamed the package's proofs. For README.md's example:
```text
deps/roads.rushhour/gap.stet:94: not proved: the step on proofs/advising.stet:371 isn't proved. …
deps/roads.rushhour/advice.stet:56: not proved: the proof obligation on proofs/ties.stet:362 isn't proved. …
release: FAILED: 2 claims aren't proved (deps/roads.rushhour/advice.stet:56, deps/roads.rushhour/gap.stet:94).
```

Both searches reached their limit, and neither found a claim to be false. That was with stet
20270105-b000e3838, and also with an empty cache.

| The importing program | `stet release` |
|-|-|
| Calls only `search` | passes |
| Calls `profile`, with `Int` or `Text` nodes | fails at proofs/ties.stet:362 |
| Calls `advise`, with `Int` nodes | fails there too |
| Is demo/main.stet | fails there too |
| Is README.md's example | fails there, and at proofs/advising.stet:371 |

For README.md's example, `stet prove --thorough` fails in the same way. `stet prove deps` passes, but
the release still fails after it. `stet build` works. In the package's own folder,
`stet prove --thorough` and `stet release` both pass, so neither shows this.

### Bug 2: a trip that's short all day takes 50 s and 4.3 GB if nine bus lines serve it
**Input.** Each line runs for its own share of the day, from home to its own stop beside a station.
Work is a minute's walk from there. Home is a corner of bench/main.stet's `grid(100)`, and no route
to work needs any of its streets.
```stet
lines = 9
var city = grid(100)
home = (0, 0)
station = (-1, 0)
work = (-2, 0)
share = 86400 / lines
for line in 0..lines {
  (opens, closes, ride) = (share * line, share * (line + 1), 300 + 20 * line)
  city.add_edge(home, (-3, line), TravelTime([
    Point(opens - 86400, 86400 + ride),
    Point(opens, ride),
    Point(closes, ride),
    Point(closes + 1, 86400),
  ]))
  city.add_edge((-3, line), station, TravelTime.constant(Fraction(10)))
}

city.add_edge(station, work, TravelTime.constant(Fraction(60)))
found = city.profile(home, work, Fraction(0), Fraction(86400))
```

**The right answer** comes in milliseconds. The trip has three edges, and takes from 370 to 530
seconds whenever it leaves. README.md says that a trip which is short throughout its window doesn't
sweep the whole network. So this isn't the long wait that the review above left to the owner.

**What it did.** It gave the nine stretches, but its cost grew with the whole city.

| Case | Time | Memory |
|-|-:|-:|
| 8 lines | 4 ms | 79 MB |
| 9 lines, but only as far as the station | 4 ms | 79 MB |
| 9 lines, in `grid(40)` | 2 s | 200 MB |
| 9 lines, in `grid(70)` | 16 s | 1.3 GB |
| 9 lines | 50 s | 4.3 GB |

A plain timetable does it too. Take 96 buses in place of the lines, one every quarter of an hour,
each to its own stop. If every ride takes 300 s, the profile takes 80 ms. If each takes 2 s longer
than the one before, it takes 52 s and 4.3 GB, though no trip takes 25 minutes.

### The bug in the review above is still there, and isn't only on long roads
Take a 30 by 30 grid in which each street lists a duration for every quarter of an hour: its own 40
to 99 s, plus 0 to 29 s at random. From corner to corner over a whole day, the best profile takes
11 s, and advice with a minute's allowance takes 58 s.

### For the owner to decide
Nothing new. The four points in the review above still stand.
