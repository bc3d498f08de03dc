// Chooses the candidate that stays good enough the longest, without timing them all.
//
// It takes just one departure at which a candidate is too late to rule it out, and a departure that
// shows up one candidate is likely to show up others. So those departures are kept as probes, and a
// candidate is only timed if it passes them all.
part proofs/choice

import random
import ../core/ratio { Ratio }
import ../core/rational { Rational }
import ../fraction { Fraction }
import ./candidates { Candidates }
import ./timer { Timer, are_all_listed }

pub spec fn no_candidate_outlasts(all: Candidates, start: Rational, end: Rational) -> Bool {
  opaque

  every candidate: Size {
    every until: Rational {
      if all.is_good(candidate, start, until) { until.is_at_most(end) }
    }
  }
}

// Returns the candidate to take from `start`, and how long it lasts.
pub fn choose(edit timer: Timer, start: Ratio) -> (Size, Ratio) {
  spec all = old timer.candidates

  proved require all.best.covers(start.value()) and timer.since.is_at_most(start.value())
  claim timer.candidates == all and timer.since == start.value()
  claim all.lasts(result.0, start.value(), result.1.value())
  claim no_candidate_outlasts(all, start.value(), result.1.value())

  shortlist = timer.shortlist(start)
  var probes = List<Ratio>()
  (longest, until) = find_longest(edit timer, shuffled(shortlist), start, edit probes)
  proof others_stop_sooner(all, shortlist, start.value(), until.value())
  (break_tie(edit timer, shortlist, longest, start, until, edit probes), until)
}

// In the order in which they're named, each candidate might beat all before it, and have to be
// timed. The order doesn't affect the choice.
fn shuffled(shortlist: [Size]) -> List<Size> {
  claim every candidate in shortlist { result.has(candidate) }

  var scattered = copy shortlist, rng = random.new(1)
  rng.shuffle(edit scattered)
  scattered
}

// Returns one of the shortlisted candidates that stay good enough the longest from `start`, and
// until when.
fn find_longest(
  edit timer: Timer,
  shortlist: [Size],
  start: Ratio,
  edit probes: List<Ratio>,
) -> (Size, Ratio) {
  spec all = old timer.candidates

  proved require all.best.covers(start.value()) and probes.size == 0
  claim timer.candidates == all and are_between(probes, start.value(), result.1.value())
  claim all.lasts(result.0, start.value(), result.1.value())
  claim have_stopped(all, shortlist, start.value(), result.1.value())

  var longest: Size? = none, until = copy start
  for at, candidate in shortlist {
    invariant are_between(probes, start.value(), until.value())

    // None that was tried lasts longer than `until`.
    invariant have_stopped(all, shortlist[..at], start.value(), until.value())

    // The one that's kept lasts that long.
    invariant if longest is some(kept) {
      all.lasts(kept, start.value(), until.value())
    } else {
      until == start
    }

    spec before = until.value()
    if run_of(edit timer, candidate, start, probes, proof_only(before)) is some(last) {
      order = last.compare(until)
      if longest is none or order > 0 {
        longest = candidate
        until = last
        probes.push(last)
      } else if order < 0 and last.compare(start) > 0 {
        probes.push(timer.worst_loss(candidate, last, until).departure.ratio)
      }
    }

    proof stay_stopped(all, shortlist, at, start.value(), before, until.value())
    if longest is some(kept) and until.compare(timer.candidates.best.end()) >= 0 {
      proof all_stop_at_the_end(all, shortlist, start.value(), until.value())
      return (kept, until)
    }
  }

  (longest else panic("a best route is good enough"), until)
}

// Returns how long a candidate stays good enough from `start`, or none if it's too late then or at
// one of the probes.
fn run_of(
  edit timer: Timer,
  candidate: Size,
  start: Ratio,
  probes: [Ratio],
  until: ProofOnly<Rational>,
) -> Ratio? {
  spec all = old timer.candidates

  proved require all.are_in_window(start.value(), until)
    and are_between(probes, start.value(), until)
  claim timer.candidates == all
  claim if result is some(last) {
    all.lasts(candidate, start.value(), last.value())
      and all.stops_by(candidate, start.value(), last.value())
  } else {
    all.stops_by(candidate, start.value(), until)
  }

  for probe in reverse probes {
    if timer.arrival_bound(candidate, probe).compare(timer.candidates.limit.arrival(probe)) > 0 {
      proof candidates.is_ruled_out(all, candidate, start.value(), probe.value(), until)
      return none
    }
  }

  last = timer.good_until(candidate, start)
  proof if last is none {
    candidates.is_ruled_out(all, candidate, start.value(), start.value(), until)
  }

  last
}

// Of the shortlisted candidates that last as long as `longest`, takes the first of the driver's own
// routes, or else the first of those whose worst loss is least.
fn break_tie(
  edit timer: Timer,
  shortlist: [Size],
  longest: Size,
  start: Ratio,
  until: Ratio,
  edit probes: List<Ratio>,
) -> Size {
  spec all = old timer.candidates

  proved require all.lasts(longest, start.value(), until.value())
  proved require are_between(probes, start.value(), until.value())
  claim timer.candidates == all and all.lasts(result, start.value(), until.value())

  if shortlist.size == 1 { return longest }

  // Those that run out together have each lost the whole allowance.
  runs_out = until.compare(timer.candidates.best.end()) < 0
  for candidate in shortlist {
    if not runs_out and candidate >= timer.candidates.own_count { break }
    if candidate == longest or lasts_until(edit timer, candidate, start, until, probes) {
      return candidate
    }
  }

  loses_least(edit timer, shuffled(shortlist), longest, start, until, edit probes)
}

fn lasts_until(
  edit timer: Timer,
  candidate: Size,
  start: Ratio,
  until: Ratio,
  probes: [Ratio],
) -> Bool {
  spec all = old timer.candidates

  proved require all.are_in_window(start.value(), until.value())
  proved require are_between(probes, start.value(), until.value())
  claim timer.candidates == all and if result { all.lasts(candidate, start.value(), until.value()) }

  last = run_of(edit timer, candidate, start, probes, proof_only(until.value())) else return false
  if last.compare(until) != 0 { return false }
  proof candidates.lasts_as_long(all, candidate, start.value(), last.value(), until.value())
  true
}

// Returns the first candidate among those that last until `until` and whose worst loss is least.
fn loses_least(
  edit timer: Timer,
  shortlist: [Size],
  longest: Size,
  start: Ratio,
  until: Ratio,
  edit probes: List<Ratio>,
) -> Size {
  spec all = old timer.candidates

  proved require all.lasts(longest, start.value(), until.value())
  proved require are_between(probes, start.value(), until.value())
  claim timer.candidates == all and all.lasts(result, start.value(), until.value())

  var kept = longest, least = timer.worst_loss(longest, start, until)
  probes.push(least.departure.ratio)
  for candidate in shortlist {
    invariant are_between(probes, start.value(), until.value())

    if candidate == longest or loses_more(timer, candidate, least.amount, probes) { continue }

    loss = timer.worst_loss(candidate, start, until)
    probes.push(loss.departure.ratio)
    order = loss.amount.compare(least.amount)
    if order > 0 or (order == 0 and candidate > kept) { continue }
    if lasts_until(edit timer, candidate, start, until, []) {
      kept = candidate
      least = loss
    }
  }

  kept
}

// Whether one of the probes shows that a candidate loses more than `amount`.
fn loses_more(timer: Timer, candidate: Size, amount: Fraction, probes: [Ratio]) -> Bool {
  proved require are_between(
    probes,
    timer.candidates.best.start.value(),
    timer.candidates.best.last_moment(),
  )

  for probe in reverse probes {
    due = timer.candidates.best.arrival(probe).add(amount.ratio)
    if timer.arrival_bound(candidate, probe).compare(due) > 0 { return true }
  }

  false
}
