// Checks that advice takes at most three times as long as the best profile. It's a script because a
// test's clock is simulated.
import random
import rushhour { Fraction, Network }
import ../bench/streets { hour, street }

// A road with two lanes at each hop.
fn road(edit rng: random.Rng, hops: Int) -> Network<Int> {
  var network = Network<Int>()
  for hop in 0..hops {
    for _ in 0..2 { network.add_edge(hop, hop + 1, street(edit rng)) }
  }

  network
}

// The trip is from node 0, all day. A busy machine may slow either call, so there are a few tries.
fn is_quick(name: Str, network: Network<Int>, to: Int, allowance: Int) -> Bool {
  (start, end) = (Fraction(0), Fraction(24 * hour))
  for _ in 0..3 {
    began = Clock.monotonic()
    _ = network.profile(0, to, start, end)
    asked = Clock.monotonic()
    advice = network.advise(0, to, start, end, Fraction(allowance)) else panic("there's a route")
    _ = advice.on_clock(Fraction(60))
    (for_profile, for_advice) = (asked - began, Clock.monotonic() - asked)
    Console.print("{name}: {for_profile} for the profile, and {for_advice} within {allowance} s")
    if for_advice <= for_profile * 3 { return true }
  }

  false
}

fn main() -> u8 {
  var rng = random.new(1)
  if is_quick("100 hops", road(edit rng, 100), 100, 60) { 0 } else { 1 }
}
