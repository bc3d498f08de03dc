// The invariants and lemmas behind the claims in choice.stet.
part of choice

// Whether a candidate lasts from the start of the choice until `until`.
spec fn Chooser.lasts(self, candidate: Size) -> Bool {
  @timer.candidates.lasts(candidate, @start.value(), @until.value())
}

// Whether nothing has changed since `before`, but the probes and what the timer knows.
spec fn Chooser.is_same_choice(self, before: Chooser) -> Bool {
  @timer.candidates == before.timer.candidates and @start == before.start and @until == before.until
}

spec fn have_stopped(all: Candidates, tried: [Size], start: Rational, end: Rational) -> Bool {
  every candidate in tried { all.stops_by(candidate, start, end) }
}

spec fn are_between(probes: [Ratio], start: Rational, end: Rational) -> Bool {
  every probe in probes { probe.value().is_between(start, end) }
}

proof fn stay_stopped(
  all: Candidates,
  shortlist: [Size],
  at: Int,
  start: Rational,
  before: Rational,
  after: Rational,
) {
  require 0 <= at < shortlist.size, have_stopped(all, shortlist[..at], start, before)
  require before.is_at_most(after)
  require any end: Rational {
    all.stops_by(shortlist[at], start, end) and end.is_at_most(after)
  }

  claim have_stopped(all, shortlist[..at + 1], start, after)
}

proof fn all_stop_at_the_end(all: Candidates, shortlist: [Size], start: Rational, end: Rational) {
  require all.best.last_moment().is_at_most(end)
  claim have_stopped(all, shortlist, start, end)
}

proof fn others_stop_sooner(all: Candidates, shortlist: [Size], start: Rational, end: Rational) {
  require are_all_listed(all, shortlist, all.routes.size, start), start.is_at_most(end)
  require have_stopped(all, shortlist, start, end)
  claim no_candidate_outlasts(all, start, end)

  prove every candidate: Size {
    every until: Rational {
      if all.is_good(candidate, start, until) { until.is_at_most(end) }
    }
  } by {
    candidates.is_good_at(all, candidate, start, until, start)
  }
}
