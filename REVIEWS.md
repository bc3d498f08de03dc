# Reviews

## 2027-01-08, at e489b1c
One bug, of speed. No wrong answer and no panic.

### What was tried
All of it went through a separate program that imports the package.
- About 37,000 generated towns, against a model in Python that tries every route. They had ties,
  gates, loops, edges that take no time, negative moments, 20-digit numbers and windows of one
  moment. Stretches, points, trips, losses, advice and advice on the clock all agreed with README.md
  and NOTES.md. No best route passed a node twice, and every fraction was in lowest terms.
- The README's example, the ticket's seven cases, the order of refusals, and odd text for `parse`.
- Large shapes: 200,000 edges in a row, 100,000 changes of route, 5,000 routes side by side, 4,000
  trains, 500 stops with timetables, grids before and after a ferry, and long roads with choices.

### Bug: advice takes minutes on a long road with a choice at each junction
**Input.** A road of 300 hops, with two lanes to choose from at each. `street` is bench/main.stet's.
```stet
var road = Network<Int>(), rng = random.new(1)
for i in 0..300 {
  road.add_edge(i, i + 1, street(edit rng))
  road.add_edge(i, i + 1, street(edit rng))
}

advice = road.advise(0, 300, Fraction(0), Fraction(86400), Fraction(60))
```

**The right answer** comes in seconds. The network has only 600 edges, and its best profile takes
12 s. Asking for advice on each half hour of the day takes 18 s for all 48. README.md says that
advice takes up to 1.6 times as long as the best profile on the benchmark, and that its further cost
shows with thousands of candidates. Here there are hundreds.

**What it did.** It took four minutes, and the gap widens with the length of the road.

| Hops | Best profile's stretches | Best profile | Advice | Advice by half hours |
|-:|-:|-:|-:|-:|
| 100 | 234 | 0.9 s | 9 s | 1.4 s |
| 200 | 444 | 5 s | 75 s | 8 s |
| 300 | 633 | 12 s | 244 s | 18 s |

With 400 such hops, the best profile took 25 s, and advice was stopped after nearly nine minutes.

### For the owner to decide
README.md or NOTES.md names each of these, so they aren't counted as bugs.

1. **Advice on the clock often leaves a change off the clock, where the ticket would move it.** This
   is the open question in NOTES.md. In the ticket's town, with an allowance of 1 and a step of 15,
   the ticket's rule gives 405 and 540. The package gives 414 and 546, since the ticket's moments
   would lose 9/4 and 3/2. In the generated towns, this held back about half of the changes that the
   ticket would move. On the 50 by 50 benchmark from 6:00 to 10:00, with a minute's allowance, a step
   of a quarter of an hour puts 1 change of 5 on the clock. Nothing in the answer marks a change that
   stayed, so a driver may still be handed a long fraction.
2. **A short trip that has a long wait at some hours can take minutes and gigabytes.** Take the
   benchmark's `grid(100)`, and add a gate that opens at 6:00, from (0, 1) to a new node, with the
   points (0, 22200) and (21600, 600). The trip there from (0, 0) has one route all day, of two
   edges. Its profile takes 26 ms from 6:00 to 24:00, but 114 s and 4.3 GB from 0:00 to 24:00.
   README.md only promises speed for a trip that's short throughout its window, and its section on
   speed doesn't warn of this. A ferry that stops for the night is the same shape.
3. **The order of edges can change how many stretches advice has.** Three edges join a to b, the
   window is 0 to 30, and the allowance is 2. A is (10, 10), (20, 20). B is (10, 10), (20, 12). C is
   (0, 20), (10, 10). Added as A, B, C, the advice is A until 10 and then C. Added as B, A, C, it's B
   throughout. The ticket for advice allows this, since B is only a candidate if the best profile
   names it.
4. **A route through edges that take no time can be far longer than it needs to be.** Across a 40 by
   40 mesh of them to a ferry, the best profile named 817 edges, where 79 would do.
