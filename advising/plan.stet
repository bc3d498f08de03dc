// Chooses when to take which of some routes, so as to change seldom and never lose too much.
part proofs/plan

import ../core/curve { Curve }
import ../core/graph { Graph }
import ../core/ratio { Ratio }
import ../core/rational { Rational }
import ../fraction { Fraction }
import ../gap
import ./candidates { Candidates }
import ./choice { Chooser, no_candidate_outlasts }

// A stretch of advice, whose route is the candidate at this position.
pub data Stint { candidate: Size, start: Fraction, end: Fraction }

// `curves` has the arrivals by each stint's candidate. They go back to the start of the stint
// before, to tell what changing route sooner would cost.
pub type Plan {
  pub readonly candidates: Candidates,
  pub readonly stints: List<Stint>,
  curves: List<Curve>,
}
  claim is_cover(@candidates, @stints) and meet(@candidates, @stints, @stints.size - 1)
  claim @curves.size == @stints.size and are_timed(@candidates, @stints, @curves)

// Whether the stints run through the window with no gaps or overlaps, and each is good enough.
pub spec fn is_cover(all: Candidates, stints: [Stint]) -> Bool {
  stints.size > 0
    and stints[0].start.value().equals(all.best.start.value())
    and stints[stints.size - 1].end.value().equals(all.best.last_moment())
    and (every i in 1..stints.size { stints[i - 1].end == stints[i].start })
    and every stint in stints {
      all.is_good(stint.candidate, stint.start.value(), stint.end.value())
    }
}

// Whether no candidate stays good enough for longer than a stint lasts, and only the last one
// reaches the window's end.
pub spec fn are_longest(all: Candidates, stints: [Stint]) -> Bool {
  opaque

  is_cover(all, stints)
    and (every i in 1..stints.size { stints[i - 1].end.value().is_below(all.best.last_moment()) })
    and every stint in stints {
      no_candidate_outlasts(all, stint.start.value(), stint.end.value())
    }
}

// Whether `followed` has the arrivals of the stint's candidate, throughout the stint.
pub spec fn is_taken(all: Candidates, stint: Stint, followed: Curve) -> Bool {
  opaque

  every t: Rational {
    if t.is_between(stint.start.value(), stint.end.value()) {
      followed.covers(t) and followed.at(t).equals(all.arrival(stint.candidate, t))
    }
  }
}

// Whether `next` is good enough from `t` on, and isn't ahead of `stint` then.
pub spec fn is_harmless(all: Candidates, stint: Stint, next: Stint, t: Rational) -> Bool {
  all.is_good(next.candidate, t, next.end.value())
    and all.arrival(stint.candidate, t).is_at_most(all.arrival(next.candidate, t))
}

// Whether `change` is where the start of the stint at this position belongs on the clock.
pub spec fn Plan.is_clock_change(self, at: Int, step: Rational, change: Fraction) -> Bool {
  opaque

  claim if result {
    0 < at < @stints.size
      and (change == @stints[at - 1].end
        or (@stints[at - 1].start.value().is_below(change.value())
          and change.value().is_at_most(@stints[at - 1].end.value())))
  }

  0 < at < @stints.size and any tick: Fraction {
    stint = @stints[at - 1]
    moves = stint.start.value().is_below(tick.value())
      and is_harmless(@candidates, stint, @stints[at], tick.value())
    tick.value().is_last_multiple(step, stint.end.value())
      and change == if moves { tick } else { stint.end }
  }
}

// Returns the fewest stints that cover the window, each with a candidate that's good enough.
pub fn Plan.new(graph: Graph, take all: Candidates) -> Plan {
  proved require graph == all.graph
  claim result.candidates == old all
  claim any longest: List<Stint> {
    are_longest(old all, longest) and longest.size == result.stints.size
  }

  var chooser = Chooser(graph, all), stints = longest_stints(edit chooser)
  var timer = chooser.into_timer()
  first = stints[0]
  var curves: List<Curve> = [timer.arrivals(first.candidate, first.start.ratio, first.end.ratio)]

  // Changing as the allowance runs out could let a later start arrive earlier. So each change goes
  // back to where the two routes last arrive together. There's such a moment, or the second would
  // have been good enough all along, and would have been chosen instead.
  for at in 1..stints.size {
    invariant is_cover(all, stints) and meet(all, stints, at - 1) and are_timed(all, stints, curves)
    invariant every i in at..stints.size {
      all.runs_out(stints[i - 1].candidate, stints[i].start.value())
    }

    spec (before, timed) = (stints, curves)
    (stint, next) = (stints[at - 1], stints[at])
    prove all.is_good(stint.candidate, stint.start.value(), stint.end.value())
    prove all.is_good(next.candidate, next.start.value(), next.end.value())
    arrivals = timer.arrivals(next.candidate, stint.start.ratio, next.end.ratio)
    change = last_meeting(proof_only(all), stint, curves[at - 1], next, arrivals)
    stints[at - 1].end = change
    stints[at].start = change
    curves.push(arrivals)
    proof change_is_moved(all, before, timed, stints, curves, at)
  }

  Plan { candidates: all, stints, curves }
}

fn last_meeting(
  all: ProofOnly<Candidates>,
  stint: Stint,
  mine: Curve,
  next: Stint,
  theirs: Curve,
) -> Fraction {
  proved require are_adjacent(all, stint, mine, next, theirs)
  proved require all.runs_out(stint.candidate, stint.end.value())
  claim all.is_good(stint.candidate, stint.start.value(), result.value())
  claim all.is_good(next.candidate, result.value(), next.end.value())
  claim arrive_together(all, stint.candidate, next.candidate, result.value())
  claim result.value().is_at_most(stint.end.value())

  proof has_overtaken(all, stint, mine, next, theirs)
  meeting = gap.last_meeting(mine, theirs, stint.start.ratio, stint.end.ratio)
    else panic("the next route overtakes this one")
  change = Fraction.from_ratio(meeting)
  proof change_is_good(all, stint, mine, next, theirs, meeting.value(), change.value())
  change
}

// Covers the window from its start, each time with the candidate that lasts the longest.
fn longest_stints(edit chooser: Chooser) -> List<Stint> {
  spec all = old chooser.timer.candidates

  proved require chooser.start == all.best.start
  claim chooser.timer.candidates == all and is_cover(all, result) and are_longest(all, result)
  claim every i in 1..result.size {
    all.runs_out(result[i - 1].candidate, result[i].start.value())
  }

  best = chooser.timer.candidates.best
  var stints = List<Stint>(), start = Fraction.from_ratio(best.start)
  loop {
    invariant chooser.timer.candidates == all and chooser.start.value().is_at_most(start.value())

    // The stints so far are the longest, and the next one is from `start`.
    invariant best.covers(start.value()) and lead_up_to(all, stints, start)

    (candidate, until) = chooser.choose(start.ratio)
    end = Fraction.from_ratio(until)
    stint = Stint { candidate, start, end }
    proof stint_is_longest(all, stint, until.value())

    spec (before, added) = (stints, stint)
    stints.push(stint)
    proof stint_is_added(all, before, added, stints)
    if end.ratio.compare(best.end()) >= 0 { return stints }
    start = end
  }
}

// Returns the last multiple of `step` at or before the start of the stint at this position, or that
// start itself if the change can't go back there.
pub fn Plan.clock_change(self, at: Size, step: Fraction) -> Fraction {
  proved require step.value().top > 0 and 0 < at < @stints.size
  claim @is_clock_change(at, step.value(), result)

  stint = @stints[at - 1]
  tick = stint.end.last_multiple(step)
  if tick.compare(stint.start) > 0 and @can_start_at(at, tick.ratio) { tick } else { stint.end }
}

// Whether a stint could start at a moment during the one before. It has to be good enough from then
// on, and it can't be ahead then, or leaving just before would arrive later.
fn Plan.can_start_at(self, at: Size, moment: Ratio) -> Bool {
  proved require 0 < at < @stints.size
  proved require moment.value()
    .is_between(@stints[at - 1].start.value(), @stints[at - 1].end.value())
  claim result == is_harmless(@candidates, @stints[at - 1], @stints[at], moment.value())

  (next, mine, theirs) = (@stints[at], @curves[at - 1], @curves[at])
  proof stints_are_adjacent(self, at)
  proof lasts_part_way(@candidates, @stints[at - 1], mine, next, theirs, moment.value())
  arrival = theirs.arrival(moment)
  if mine.arrival(moment).compare(arrival) > 0 { return false }
  if arrival.compare(@candidates.limit.arrival(moment)) > 0 { return false }

  last = @candidates.good_along(proof_only(next.candidate), theirs, moment)
  proof lasts_to_its_end(@candidates, next, moment.value(), last.value())
  last.compare(next.end.ratio) >= 0
}

// Returns the arrivals of the trips that follow the plan.
pub fn Plan.arrivals(self) -> Curve {
  claim result.spans(@candidates.best.start.value(), @candidates.best.last_moment())
  claim every stint in @stints { is_taken(@candidates, stint, result) }

  var followed = Curve.starting_at(@candidates.best.start)
  for at, stint in @stints {
    // The curve follows each of the stints so far.
    invariant every i in 0..at { is_taken(@candidates, @stints[i], followed) }

    spec before = followed
    proof stint_begins(self, at, before)
    followed.extend_along(@curves[at], stint.end.ratio)
    proof stint_is_taken(@candidates, @stints, at, @curves[at], before, followed)
  }

  followed
}
