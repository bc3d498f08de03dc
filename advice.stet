// The answer to a request for advice, and the reasons why one may be refused.
import ./curve
import ./fraction { Fraction }
import ./gap { Loss }
import ./plan { Candidates, Turn }
import ./profile { Profile, Stretch }
import ./timing { RouteFault }

// `profile` has the trips that follow the advice, with their real arrivals. Its stretches are the
// `turns`, and `candidates` is kept to tell what changing route sooner would cost.
pub type Advice<Node: Key + Owned + Copy> {
  pub readonly profile: Profile<Node>,
  internal readonly best: Profile<Node>,
  internal readonly candidates: Candidates,
  internal readonly turns: List<Turn>,
}
  claim @profile.curve.spans(@best.curve.start.value(), @best.curve.last_moment())

// A number is the position of the first of the caller's routes that's at fault.
pub type AdviceError = negative_allowance | broken_route(Size, RouteFault) | ends_elsewhere(Size)

AdviceError is Shown {
  fn text(self) -> Text {
    match self {
      :negative_allowance => "the allowance is negative"
      :broken_route(at, fault) => "in route {at}, {fault}"
      :ends_elsewhere(at) => "route {at} doesn't end at the destination"
    }
  }
}

// The step for advice on the clock is zero or negative.
pub data StepError {}

StepError is Shown {
  fn text(self) -> Text { "the step isn't positive" }
}

internal fn Advice.of(
  take profile: Profile<Node>,
  take best: Profile<Node>,
  take candidates: Candidates,
  take turns: List<Turn>,
) -> Advice<Node> {
  proved require profile.curve.spans(best.curve.start.value(), best.curve.last_moment())
  claim identical(result.profile, old profile) and identical(result.best, old best)

  Advice { profile, best, candidates, turns }
}

// Returns the most that following the advice loses to the best route, and the first departure that
// suffers it.
pub fn Advice.worst_loss(self) -> Loss {
  claim result.is_worst(
    @profile.curve,
    @best.curve,
    @best.curve.start.value(),
    @best.curve.last_moment(),
  )

  proof curve.keeps_order(@best.curve)
  gap.worst_loss(@profile.curve, @best.curve, @best.curve.start, @best.curve.end())
}

// Returns the advice's stretches, with each change moved back to the last multiple of `step`. A
// change stays where it is if moving it would leave nothing of the stretch that it ends, lose more
// than the allowance, or let a later start arrive earlier.
pub fn Advice.on_clock(self, step: Fraction) -> List<Stretch<Node>> fails StepError {
  if step.compare(Fraction(0)) <= 0 { fail StepError {} }

  var stretches = copy @profile.stretches
  for at in 1..stretches.size {
    change = @candidates.clock_change(@turns[at - 1], @turns[at], step)
    stretches[at - 1].end = change
    stretches[at].start = change
  }

  stretches
}
