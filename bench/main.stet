// Times a trip across a square grid of streets that each have their own morning and evening rush.
// Its arguments are the number of junctions on a side, and the first and last hour to leave.
// It times the best profile, and then advice with each of a few allowances and steps.
import rushhour { Advice, Fraction }
import ../testing/streets { city, hour }

fn time_on_clock(advice: Advice<(Int, Int)>, step: Fraction) {
  began = Clock.monotonic()
  stretches = advice.on_clock(step)
  took = Clock.monotonic() - began
  ticks = stretches[1..].count(stretch => stretch.start.div(step)?.denominator().to_int() == 1)
  Console.print("  with a step of {step} s, {ticks} changes are on the clock in {took}")
}

fn main() -> u8 {
  [some(side), some(first), some(last)] = Env.args().map(arg => arg.to_int()) else {
    Log.line("usage: bench SIDE FIRST_HOUR LAST_HOUR")
    return 2
  }

  network = city(side)
  from = (0, 0)
  to = (side - 1, side - 1)
  (start, end) = (Fraction(first * hour), Fraction(last * hour))
  began = Clock.monotonic()
  found = network.profile(from, to, start, end) else panic("a grid is connected")
  took = Clock.monotonic() - began
  Console.print("{found.stretches.size} stretches and {found.points().size} points in {took}")

  for stretch in found.stretches {
    middle = stretch.start.add(stretch.end).mul(Fraction(1, 2))
    if found.at(middle)?.arrival != network.search(from, to, middle)?.arrival {
      Log.line("the profile disagrees with a search at {middle}")
      return 1
    }
  }

  for allowance in [0, 60, hour] {
    asked = Clock.monotonic()
    advice =
      network.advise(from, to, start, end, Fraction(allowance)) else panic("a grid is connected")
    loss = advice.worst_loss()
    waited = Clock.monotonic() - asked
    Console.print("within {allowance} s, {advice.profile.stretches.size} stretches in {waited}")
    if loss.amount.compare(Fraction(allowance)) > 0 {
      Log.line("the advice loses too much at {loss.departure}")
      return 1
    }

    for step in [Fraction(hour / 4), Fraction(60), Fraction(1, Int.max_value())] {
      time_on_clock(advice, step)
    }
  }

  0
}
