// The answer to a request for advice, and the reasons why one may be refused.
import ./curve
import ./gap { Loss }
import ./profile { Profile }
import ./timing { RouteFault }

// `profile` has the trips that follow the advice, with their real arrivals.
pub type Advice<Node: Key + Owned + Copy> {
  pub readonly profile: Profile<Node>,
  internal readonly best: Profile<Node>,
}
  claim @profile.curve.spans(@best.curve.start.value(), @best.curve.last_moment())

// A number is the position of the first of the caller's routes that's at fault.
pub type AdviceError = negative_allowance | broken_route(Size, RouteFault) | ends_elsewhere(Size)

AdviceError is Shown {
  fn text(self) -> Text {
    match self {
      :negative_allowance => "the allowance is negative"
      :broken_route(at, fault) => "in route {at}, {fault}"
      :ends_elsewhere(at) => "route {at} doesn't end at the destination"
    }
  }
}

internal fn Advice.of(take profile: Profile<Node>, take best: Profile<Node>) -> Advice<Node> {
  proved require profile.curve.spans(best.curve.start.value(), best.curve.last_moment())
  claim identical(result.profile, old profile) and identical(result.best, old best)

  Advice { profile, best }
}

// Returns the most that following the advice loses to the best route, and the first departure that
// suffers it.
pub fn Advice.worst_loss(self) -> Loss {
  claim result.is_worst(
    @profile.curve,
    @best.curve,
    @best.curve.start.value(),
    @best.curve.last_moment(),
  )

  proof curve.keeps_order(@best.curve)
  gap.worst_loss(@profile.curve, @best.curve, @best.curve.start, @best.curve.end())
}
