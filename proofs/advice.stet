// The lemmas behind the claims in advice.stet.
part of advice

proof fn clock_keeps_advice<Node: Key + Owned + Copy>(
  advice: Advice<Node>,
  stretches: [Stretch<Node>],
  step: Rational,
) {
  spec stints = advice.plan.stints

  require advice.is_clocked_by(stretches, step)
  require stretches[0].start == stints[0].start,
    stretches[stints.size - 1].end == stints[stints.size - 1].end
  require every i in 1..stretches.size { stretches[i - 1].end == stretches[i].start }
  require every i, stretch in stretches { stretch.route == advice.profile.stretches[i].route }

  claim advice.is_kept_by(stretches)

  prove every i, stint in stints { stretches[i].start.value().is_at_most(stint.start.value()) } by {
    if i > 0 {
      prove advice.plan.is_clock_change(i, step, stretches[i].start)
    }
  }

  prove every i, stint in stints {
    end = stretches[i].end.value()
    end.is_at_most(stint.end.value())
      and (stretches[i].end == stint.end or stint.start.value().is_below(end))
  } by {
    if i + 1 < stints.size {
      prove advice.plan.is_clock_change(i + 1, step, stretches[i + 1].start)
    }
  }

  prove every i, stretch in stretches { stretch.start.value().is_at_most(stretch.end.value()) } by {
    prove advice.plan.candidates.is_good(
      stints[i].candidate,
      stints[i].start.value(),
      stints[i].end.value(),
    )
    prove stretch.start.value().is_at_most(stints[i].start.value())
    prove stints[i].start.value().is_at_most(stretch.end.value())
  }

  // These two steps keep the proof short, as each importer has to find it for its own nodes.
  prove profile.tiles(
    stretches,
    advice.profile.curve.start.value(),
    advice.profile.curve.last_moment(),
  )

  prove every i, advised in advice.profile.stretches {
    stretches[i].end.value().is_at_most(advised.end.value())
      and if advised.start.value().is_below(advised.end.value()) {
        stretches[i].start.value().is_below(stretches[i].end.value())
      }
  } by {
    prove advised.start == stints[i].start and advised.end == stints[i].end
    prove stretches[i].start.value().is_at_most(stints[i].start.value())
  }
}
