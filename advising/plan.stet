// Chooses when to take which of some routes, so as to change seldom and never lose too much.
part proofs/plan

import ../core/curve { Curve }
import ../core/graph { Graph }
import ../core/ratio { Ratio }
import ../core/rational { Rational }
import ../fraction { Fraction }
import ../gap
import ./candidates { Candidates, Timer }
import ./choice { none_outlasts }

// The departures from `start` to `end` go by the candidate at this position.
pub data Turn { candidate: Size, start: Fraction, end: Fraction }

// `curves` has the arrivals by each turn's candidate. They go back to the start of the turn before,
// to tell what changing route sooner would cost.
pub type Plan {
  pub readonly candidates: Candidates,
  pub readonly turns: List<Turn>,
  curves: List<Curve>,
}
  claim is_cover(@candidates, @turns) and meet(@candidates, @turns, @turns.size - 1)
  claim @curves.size == @turns.size and are_timed(@candidates, @turns, @curves)

// Whether the turns run through the window with no gaps or overlaps, and each is good enough.
pub spec fn is_cover(all: Candidates, turns: [Turn]) -> Bool {
  turns.size > 0
    and turns[0].start.value().equals(all.best.start.value())
    and turns[turns.size - 1].end.value().equals(all.best.last_moment())
    and (every i in 1..turns.size { turns[i - 1].end == turns[i].start })
    and every turn in turns {
      all.is_good(turn.candidate, turn.start.value(), turn.end.value())
    }
}

// Whether no candidate stays good enough for longer than a turn lasts, and only the last one
// reaches the window's end.
pub spec fn are_longest(all: Candidates, turns: [Turn]) -> Bool {
  opaque

  is_cover(all, turns)
    and (every i in 1..turns.size { turns[i - 1].end.value().is_below(all.best.last_moment()) })
    and every turn in turns { none_outlasts(all, turn.start.value(), turn.end.value()) }
}

// Whether `followed` has the arrivals of the turn's candidate, throughout the turn.
pub spec fn is_taken(all: Candidates, turn: Turn, followed: Curve) -> Bool {
  opaque

  every t: Rational {
    if t.is_between(turn.start.value(), turn.end.value()) {
      followed.covers(t) and followed.at(t).equals(all.arrival(turn.candidate, t))
    }
  }
}

// Whether `next` is good enough from `t` on, and isn't ahead of `turn` then.
pub spec fn is_harmless(all: Candidates, turn: Turn, next: Turn, t: Rational) -> Bool {
  all.is_good(next.candidate, t, next.end.value())
    and all.arrival(turn.candidate, t).is_at_most(all.arrival(next.candidate, t))
}

// Whether `change` is where the start of the turn at this position belongs on the clock.
pub spec fn Plan.is_clock_change(self, at: Int, step: Rational, change: Fraction) -> Bool {
  opaque

  claim if result {
    0 < at < @turns.size
      and (change == @turns[at - 1].end
        or (@turns[at - 1].start.value().is_below(change.value())
          and change.value().is_at_most(@turns[at - 1].end.value())))
  }

  0 < at < @turns.size and any tick: Fraction {
    turn = @turns[at - 1]
    moves = turn.start.value().is_below(tick.value())
      and is_harmless(@candidates, turn, @turns[at], tick.value())
    tick.value().is_last_multiple(step, turn.end.value())
      and change == if moves { tick } else { turn.end }
  }
}

// Returns the fewest turns that cover the window, each with a candidate that's good enough.
pub fn Plan.new(graph: Graph, take all: Candidates) -> Plan {
  proved require graph == all.graph
  claim result.candidates == old all
  claim any longest: List<Turn> {
    are_longest(old all, longest) and longest.size == result.turns.size
  }

  var timer = Timer(graph, all), turns = longest_turns(edit timer)
  first = turns[0]
  var curves: List<Curve> = [timer.arrivals(first.candidate, first.start.ratio, first.end.ratio)]

  // Changing as the allowance runs out could let a later start arrive earlier. So each change goes
  // back to where the two routes last arrive together. There's such a moment, or the second would
  // have been good enough all along, and would have been chosen instead.
  for at in 1..turns.size {
    invariant is_cover(all, turns) and meet(all, turns, at - 1) and are_timed(all, turns, curves)
    invariant every i in at..turns.size {
      all.runs_out(turns[i - 1].candidate, turns[i].start.value())
    }

    spec (before, timed) = (turns, curves)
    (turn, next) = (turns[at - 1], turns[at])
    prove all.is_good(turn.candidate, turn.start.value(), turn.end.value())
    prove all.is_good(next.candidate, next.start.value(), next.end.value())
    arrivals = timer.arrivals(next.candidate, turn.start.ratio, next.end.ratio)
    change = last_meeting(proof_only(all), turn, curves[at - 1], next, arrivals)
    turns[at - 1].end = change
    turns[at].start = change
    curves.push(arrivals)
    proof change_is_moved(all, before, timed, turns, curves, at)
  }

  Plan { candidates: all, turns, curves }
}

fn last_meeting(
  all: ProofOnly<Candidates>,
  turn: Turn,
  mine: Curve,
  next: Turn,
  theirs: Curve,
) -> Fraction {
  proved require are_adjacent(all, turn, mine, next, theirs)
  proved require all.runs_out(turn.candidate, turn.end.value())
  claim all.is_good(turn.candidate, turn.start.value(), result.value())
  claim all.is_good(next.candidate, result.value(), next.end.value())
  claim arrive_together(all, turn.candidate, next.candidate, result.value())
  claim result.value().is_at_most(turn.end.value())

  proof has_overtaken(all, turn, mine, next, theirs)
  meeting = gap.last_meeting(mine, theirs, turn.start.ratio, turn.end.ratio)
    else panic("the next route overtakes this one")
  change = Fraction.from_ratio(meeting)
  proof change_is_good(all, turn, mine, next, theirs, meeting.value(), change.value())
  change
}

// Covers the window from its start, each time with the candidate that lasts the longest.
fn longest_turns(edit timer: Timer) -> List<Turn> {
  spec all = old timer.candidates

  claim timer.candidates == all and is_cover(all, result) and are_longest(all, result)
  claim every i in 1..result.size {
    all.runs_out(result[i - 1].candidate, result[i].start.value())
  }

  best = timer.candidates.best
  var turns = List<Turn>(), start = Fraction.from_ratio(best.start)
  var soonest = List.filled(timer.candidates.routes.size, start.ratio)
  proof curve.keeps_order(best)
  proof choice.start_is_bound(all, soonest, start.ratio)
  loop {
    // The turns so far are the longest, and the next one is from `start`.
    invariant timer.candidates == all and choice.are_bounds(all, soonest, start.value())
    invariant best.covers(start.value()) and lead_up_to(all, turns, start)

    (candidate, until) = choice.longest_lasting(edit timer, edit soonest, start.ratio)
    end = Fraction.from_ratio(until)
    proof choice.stay_bounds(all, soonest, start.value(), end.value())
    turn = Turn { candidate, start, end }
    proof turn_is_longest(all, turn, until.value())

    spec (before, added) = (turns, turn)
    turns.push(turn)
    proof turn_is_added(all, before, added, turns)
    if end.ratio.compare(best.end()) >= 0 { return turns }
    start = end
  }
}

// Returns the last multiple of `step` at or before the start of the turn at this position, or that
// start itself if the change can't go back there.
pub fn Plan.clock_change(self, at: Size, step: Fraction) -> Fraction {
  proved require step.value().top > 0 and 0 < at < @turns.size
  claim @is_clock_change(at, step.value(), result)

  turn = @turns[at - 1]
  tick = turn.end.last_multiple(step)
  if tick.compare(turn.start) > 0 and @can_start_at(at, tick.ratio) { tick } else { turn.end }
}

// Whether a turn could start at a moment during the one before. It has to be good enough from then
// on, and it can't be ahead then, or leaving just before would arrive later.
fn Plan.can_start_at(self, at: Size, moment: Ratio) -> Bool {
  proved require 0 < at < @turns.size
  proved require moment.value().is_between(@turns[at - 1].start.value(), @turns[at - 1].end.value())
  claim result == is_harmless(@candidates, @turns[at - 1], @turns[at], moment.value())

  (next, mine, theirs) = (@turns[at], @curves[at - 1], @curves[at])
  proof turns_are_adjacent(self, at)
  proof lasts_part_way(@candidates, @turns[at - 1], mine, next, theirs, moment.value())
  arrival = theirs.arrival(moment)
  if mine.arrival(moment).compare(arrival) > 0 { return false }
  if arrival.compare(@candidates.limit.arrival(moment)) > 0 { return false }

  last = @candidates.good_along(proof_only(next.candidate), theirs, moment)
  proof lasts_to_its_end(@candidates, next, moment.value(), last.value())
  last.compare(next.end.ratio) >= 0
}

// Returns the arrivals of the trips that follow the plan.
pub fn Plan.arrivals(self) -> Curve {
  claim result.spans(@candidates.best.start.value(), @candidates.best.last_moment())
  claim every turn in @turns { is_taken(@candidates, turn, result) }

  var followed = Curve.starting_at(@candidates.best.start)
  for at, turn in @turns {
    // The curve follows each of the turns so far.
    invariant every i in 0..at { is_taken(@candidates, @turns[i], followed) }

    spec before = followed
    proof turn_begins(self, at, before)
    followed.extend_along(@curves[at], turn.end.ratio)
    proof turn_is_taken(@candidates, @turns, at, @curves[at], before, followed)
  }

  followed
}
