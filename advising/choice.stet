// Chooses the candidate that stays good enough the longest, without timing them all.
//
// It takes just one departure at which a candidate is too late to rule it out, and a departure that
// shows up one candidate is likely to show up others. So those departures are kept as probes, and a
// candidate is only timed if it passes them all.
part proofs/choice

import random
import ../core/curve
import ../core/graph { Graph }
import ../core/ratio { Ratio }
import ../core/rational { Rational }
import ../fraction { Fraction }
import ../gap { Loss }
import ./candidates { Candidates }
import ./timer { Timer, are_all_listed }

// The choice in hand is for the departures from `start`, and the candidate that has lasted the
// longest so far does so until `until`.
pub type Chooser {
  pub readonly timer: Timer,
  pub readonly start: Ratio,
  until: Ratio,
  probes: List<Ratio>,
}
  claim @timer.candidates.are_in_window(@start.value(), @until.value())
  claim @timer.since.is_at_most(@start.value())
  claim are_between(@probes, @start.value(), @until.value())

pub spec fn no_candidate_outlasts(all: Candidates, start: Rational, end: Rational) -> Bool {
  opaque

  every candidate: Size {
    every until: Rational {
      if all.is_good(candidate, start, until) { until.is_at_most(end) }
    }
  }
}

pub fn Chooser.new(graph: Graph, all: Candidates) -> Chooser {
  proved require graph == all.graph
  claim result.timer.candidates == all and result.start == all.best.start

  proof curve.keeps_order(all.best)
  Chooser { timer: Timer(graph, all), start: all.best.start, until: all.best.start, probes: [] }
}

// Returns the candidate to take from `start`, and how long it lasts. Choices are made in order.
pub fn Chooser.choose(edit self, start: Ratio) -> (Size, Ratio) {
  spec all = old @timer.candidates

  proved require all.best.covers(start.value()) and @start.value().is_at_most(start.value())
  claim @timer.candidates == all and @start == start
  claim all.lasts(result.0, start.value(), result.1.value())
  claim no_candidate_outlasts(all, start.value(), result.1.value())

  @probes.clear()
  (@start, @until) = (start, start)
  shortlist = @timer.shortlist(start)
  longest = @find_longest(shuffled(shortlist))
  proof others_stop_sooner(all, shortlist, start.value(), @until.value())
  chosen = @break_tie(shortlist, longest)
  (chosen, @until)
}

// Gives up the timer, with all that it has learned.
pub fn Chooser.into_timer(take self) -> Timer {
  claim result.candidates == old @timer.candidates

  take @timer
}

// In the order in which they're named, each candidate might beat all before it, and have to be
// timed. The order doesn't affect the choice.
fn shuffled(shortlist: [Size]) -> List<Size> {
  claim every candidate in shortlist { result.has(candidate) }

  var scattered = copy shortlist, rng = random.new(1)
  rng.shuffle(edit scattered)
  scattered
}

// Returns one of the candidates that stay good enough the longest, and moves `until` on to where it
// stops.
fn Chooser.find_longest(edit self, shortlist: [Size]) -> Size {
  spec all = old @timer.candidates
  spec start = (old @start).value()

  proved require @until == @start
  claim @timer.candidates == all and @start == old @start and @lasts(result)
  claim have_stopped(all, shortlist, start, @until.value())

  var longest: Size? = none
  for at, candidate in shortlist {
    invariant all.are_in_window(start, @until.value())
      and are_between(@probes, start, @until.value())

    // None that was tried lasts longer than `until`, and the one that's kept lasts that long.
    invariant have_stopped(all, shortlist[..at], start, @until.value())
    invariant if longest is some(kept) { @lasts(kept) } else { @until == @start }

    spec before = @until.value()
    if not @is_ruled_out(candidate) and @timer.good_until(candidate, @start) is some(last) {
      order = last.compare(@until)
      if longest is none or order > 0 {
        longest = candidate
        @until = last
        @probes.push(last)
      } else if order < 0 and last.compare(@start) > 0 {
        @probes.push(@timer.worst_loss(candidate, last, @until).departure.ratio)
      }
    }

    proof stay_stopped(all, shortlist, at, start, before, @until.value())
    if longest is some(kept) and @has_reached_the_end() {
      proof all_stop_at_the_end(all, shortlist, start, @until.value())
      return kept
    }
  }

  longest else panic("a best route is good enough")
}

// Of the candidates that last as long as `longest`, takes the first of the driver's own routes, or
// else the first of those whose worst loss is least.
fn Chooser.break_tie(edit self, shortlist: [Size], longest: Size) -> Size {
  proved require @lasts(longest)
  claim @is_same_choice(old self) and @lasts(result)

  if shortlist.size == 1 { return longest }

  // Those that run out together have each lost the whole allowance, so only their order counts.
  if not @has_reached_the_end() {
    return @first_that_lasts(shortlist, longest) else panic("the longest is on the shortlist")
  }

  own = shortlist.filter(candidate => candidate < @timer.candidates.own_count)
  @first_that_lasts(own, longest) else @loses_least(shuffled(shortlist), longest)
}

// Returns the first of some candidates that lasts as long as `longest`.
fn Chooser.first_that_lasts(edit self, among: [Size], longest: Size) -> Size? {
  proved require @lasts(longest)
  claim @is_same_choice(old self) and if result is some(first) { @lasts(first) }

  for candidate in among {
    if candidate == longest or (not @is_ruled_out(candidate) and @lasts_as_long(candidate)) {
      return candidate
    }
  }

  none
}

// Of the candidates that last as long as `longest`, returns the first whose worst loss is least.
fn Chooser.loses_least(edit self, shortlist: [Size], longest: Size) -> Size {
  proved require @lasts(longest)
  claim @is_same_choice(old self) and @lasts(result)

  var kept = longest, least = @probe_worst_loss(longest)
  for candidate in shortlist {
    if candidate == longest or @loses_more_at_a_probe(candidate, least) { continue }

    loss = @probe_worst_loss(candidate)
    order = loss.compare(least)
    if order > 0 or (order == 0 and candidate > kept) { continue }

    // It loses no more than one that's good enough, so no probe could rule it out. It's sure to
    // last too, but the proof only learns that from this check.
    if @lasts_as_long(candidate) { (kept, least) = (candidate, loss) }
  }

  kept
}

// Returns the most that a candidate loses up to `until`, and keeps that departure as a probe.
fn Chooser.probe_worst_loss(edit self, candidate: Size) -> Fraction {
  claim @is_same_choice(old self)

  Loss { departure, amount } = @timer.worst_loss(candidate, @start, @until)
  @probes.push(departure.ratio)
  amount
}

// Whether one of the probes shows that a candidate loses more than `amount`.
fn Chooser.loses_more_at_a_probe(self, candidate: Size, amount: Fraction) -> Bool {
  spec all = @timer.candidates

  claim if result and amount == all.allowance {
    all.stops_by(candidate, @start.value(), @until.value())
  }

  for probe in reverse @probes {
    soonest = @timer.candidates.best.arrival(probe)
    if @timer.arrival_bound(candidate, probe).compare(soonest.add(amount.ratio)) > 0 {
      proof if amount == all.allowance {
        candidates.is_limit(all, probe.value(), soonest.value())
        candidates.is_ruled_out(all, candidate, @start.value(), probe.value(), @until.value())
      }

      return true
    }
  }

  false
}

// Whether one of the probes shows that a candidate isn't good enough throughout.
fn Chooser.is_ruled_out(self, candidate: Size) -> Bool {
  claim if result {
    @timer.candidates.stops_by(candidate, @start.value(), @until.value())
  }

  @loses_more_at_a_probe(candidate, @timer.candidates.allowance)
}

// Whether a candidate is good enough until just `until`. This times it.
fn Chooser.lasts_as_long(edit self, candidate: Size) -> Bool {
  claim @is_same_choice(old self) and if result { @lasts(candidate) }

  last = @timer.good_until(candidate, @start) else return false
  if last.compare(@until) != 0 { return false }
  proof candidates.lasts_as_long(
    @timer.candidates,
    candidate,
    @start.value(),
    last.value(),
    @until.value(),
  )
  true
}

fn Chooser.has_reached_the_end(self) -> Bool { @until.compare(@timer.candidates.best.end()) >= 0 }
