// Chooses when to take which of some routes, so as to change seldom and never lose too much.
import ./curve { Curve }
import ./fraction { Fraction }
import ./gap
import ./lag { first_lag }
import ./ratio { Ratio }
import ./travel { TravelTime }

// The departures from `start` to `end` go by the candidate at this position.
pub data Turn { candidate: Size, start: Fraction, end: Fraction }

// `curves` has each candidate's arrivals, with the driver's own routes first. One is good enough
// wherever it's no later than `limit`.
pub type Candidates { curves: List<Curve>, own_count: Size, best: Curve, limit: Curve }

pub fn Candidates.new(
  take curves: List<Curve>,
  own_count: Size,
  take best: Curve,
  allowance: Fraction,
) -> Candidates {
  limit = best.then(delay(allowance))
  Candidates { curves, own_count, best, limit }
}

fn delay(duration: Fraction) -> TravelTime {
  TravelTime.constant(duration) catch _ { panic("the duration isn't negative") }
}

// Returns the fewest turns that cover the window, each with a candidate that's good enough.
pub fn Candidates.plan(self) -> List<Turn> {
  var turns = @longest_turns()

  // Changing as the allowance runs out could let a later start arrive earlier. So each change goes
  // back to where the two routes last arrive together. There's such a moment, or the second would
  // have been good enough all along, and would have been chosen instead.
  for at in 1..turns.size {
    change = @last_meeting(turns[at - 1], turns[at].candidate)
    turns[at - 1].end = change
    turns[at].start = change
  }

  turns
}

fn Candidates.last_meeting(self, turn: Turn, next: Size) -> Fraction {
  meeting = gap.last_meeting(
    @curves[turn.candidate],
    @curves[next],
    turn.start.ratio,
    turn.end.ratio,
  ) else panic("the next route overtakes this one")
  Fraction.from_ratio(meeting)
}

// Covers the window from its start, each time with the candidate that lasts the longest.
fn Candidates.longest_turns(self) -> List<Turn> {
  var turns = List<Turn>(), start = Fraction.from_ratio(@best.start)
  loop {
    (lasting, until) = @longest_lasting(start.ratio)
    end = Fraction.from_ratio(until)
    turns.push(Turn { candidate: @break_tie(lasting, start.ratio, end.ratio), start, end })
    if end.ratio.compare(@best.end()) >= 0 { return turns }
    start = end
  }
}

// Returns the candidates that stay good enough the longest from `start`, in order, and until when.
fn Candidates.longest_lasting(self, start: Ratio) -> (List<Size>, Ratio) {
  var lasting = List<Size>(), until = copy start
  due = @limit.arrival(start)
  for candidate, arrivals in @curves {
    if arrivals.arrival(start).compare(due) > 0 { continue }

    last = @good_until(candidate, start)
    order = last.compare(until)
    if order > 0 {
      lasting = [candidate]
      until = last
    } else if order == 0 {
      lasting.push(candidate)
    }
  }

  (lasting, until)
}

// Returns how long a candidate that's good enough at `start` stays so, up to the window's end.
fn Candidates.good_until(self, candidate: Size, start: Ratio) -> Ratio {
  first_lag(@curves[candidate], delay(Fraction(0)), @limit, start) else @limit.end()
}

// Takes the first of the driver's own routes, or else the first of those whose worst loss is least.
fn Candidates.break_tie(self, lasting: [Size], start: Ratio, end: Ratio) -> Size {
  if lasting.size == 1 or lasting[0] < @own_count { return lasting[0] }

  losses = lasting.map(candidate => gap.worst_loss(@curves[candidate], @best, start, end).amount)
  var least: Size = 0
  for at, loss in losses {
    if loss.compare(losses[least]) < 0 { least = at }
  }

  lasting[least]
}

// Returns the arrivals of the trips that follow a plan.
pub fn Candidates.arrivals(self, turns: [Turn]) -> Curve {
  var followed = Curve.starting_at(@best.start)
  for turn in turns {
    followed.extend_along(@curves[turn.candidate], turn.end.ratio)
  }

  followed
}
