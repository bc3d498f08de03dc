// The answer to a request for advice, and the reasons why one may be refused.
part proofs/advice

import ./advising/plan { Plan, Stint }
import ./core/curve
import ./core/rational { Rational }
import ./core/timing { RouteFault }
import ./fraction { Fraction }
import ./gap { Loss }
import ./profile { Profile, Stretch }

// `profile` has the trips that follow the advice, with their real arrivals. Its stretches are the
// plan's stints.
pub type Advice<Node: Key + Owned + Copy> {
  pub readonly profile: Profile<Node>,
  internal readonly best: Profile<Node>,
  internal readonly plan: Plan,
}
  claim @profile.curve.spans(@best.curve.start.value(), @best.curve.last_moment())
  claim are_stints(@profile.stretches, @plan.stints)

// Whether the stretches start and end where the stints do.
spec fn are_stints<Node: Key + Owned + Copy>(stretches: [Stretch<Node>], stints: [Stint]) -> Bool {
  stretches.size == stints.size and every i, stretch in stretches {
    stretch.start == stints[i].start and stretch.end == stints[i].end
  }
}

// A number is the position of the first of the caller's routes that's at fault.
pub type AdviceError = negative_allowance | broken_route(Size, RouteFault) | ends_elsewhere(Size)

AdviceError is Shown {
  fn text(self) -> Text {
    match self {
      :negative_allowance => "the allowance is negative"
      :broken_route(at, fault) => "in route {at}, {fault}"
      :ends_elsewhere(at) => "route {at} doesn't end at the destination"
    }
  }
}

// The step for advice on the clock is zero or negative.
pub data StepError {}

StepError is Shown {
  fn text(self) -> Text { "the step isn't positive" }
}

internal fn Advice.of(
  take profile: Profile<Node>,
  take best: Profile<Node>,
  take planned: Plan,
) -> Advice<Node> {
  proved require profile.curve.spans(best.curve.start.value(), best.curve.last_moment())
  proved require are_stints(profile.stretches, planned.stints)
  claim identical(result.profile, old profile) and identical(result.best, old best)
  claim result.plan == old planned

  Advice { profile, best, plan: planned }
}

// Returns the most that following the advice loses to the best route, and the first departure that
// suffers it.
pub fn Advice.worst_loss(self) -> Loss {
  claim result.is_worst(
    @profile.curve,
    @best.curve,
    @best.curve.start.value(),
    @best.curve.last_moment(),
  )

  proof curve.keeps_order(@best.curve)
  gap.worst_loss(@profile.curve, @best.curve, @best.curve.start, @best.curve.end())
}

// Returns the advice's stretches, with each change moved back to the last multiple of `step`. A
// change stays where it is if moving it would leave nothing of the stretch that it ends, lose more
// than the allowance, or let a later start arrive earlier.
pub fn Advice.on_clock(self, step: Fraction) -> List<Stretch<Node>> fails StepError {
  claim succeeds == (step.value().top > 0)
  claim if succeeds { @is_kept_by(result) and @is_clocked_by(result, step.value()) }

  if step.compare(Fraction(0)) <= 0 { fail StepError {} }

  var stretches = copy @profile.stretches
  for at in 1..stretches.size {
    invariant every i in 1..at {
      stretches[i - 1].end == stretches[i].start
        and @plan.is_clock_change(i, step.value(), stretches[i].start)
    }

    change = @plan.clock_change(at, step)
    stretches[at - 1].end = change
    stretches[at].start = change
  }

  proof clock_keeps_advice(self, stretches, step.value())
  stretches
}

// Whether the stretches cover the window by the advice's routes, in order. None ends later than the
// advice's does, or is empty unless that one is.
internal spec fn Advice.is_kept_by(self, stretches: [Stretch<Node>]) -> Bool {
  profile.tiles(stretches, @profile.curve.start.value(), @profile.curve.last_moment())
    and stretches.size == @profile.stretches.size
    and every i, advised in @profile.stretches {
      stretches[i].route == advised.route
        and stretches[i].end.value().is_at_most(advised.end.value())
        and if advised.start.value().is_below(advised.end.value()) {
          stretches[i].start.value().is_below(stretches[i].end.value())
        }
    }
}

// Whether each of the stretches' changes is where the advice's belongs on the clock.
internal spec fn Advice.is_clocked_by(self, stretches: [Stretch<Node>], step: Rational) -> Bool {
  stretches.size == @plan.stints.size
    and every i in 1..stretches.size { @plan.is_clock_change(i, step, stretches[i].start) }
}
