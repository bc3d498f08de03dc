// Checks that advice takes at most three times as long as the best profile. It's a script because a
// test's clock is simulated.
import random
import rushhour { Fraction, Network, Point, TravelTime }
import ../testing/streets { day, draw_road, grid_streets, hour }

// A square grid, whose streets have a duration for every quarter of an hour.
fn sampled_grid(edit rng: random.Rng, side: Int) -> Network<Int> {
  var network = Network<Int>()
  for (from, to) in grid_streets(side) {
    clear = 40 + rng.below(60)
    points = List.filled_by(97, quarter => Point(quarter * hour / 4, clear + rng.below(30)))
    network.add_edge(from, to, TravelTime(points))
  }

  network
}

// The trip is from node 0, all day. A busy machine may slow either call, so there are a few tries.
fn is_quick(name: Str, network: Network<Int>, to: Int, allowance: Int) -> Bool {
  (start, end) = (Fraction(0), Fraction(day))
  for _ in 0..3 {
    began = Clock.monotonic()
    _ = network.profile(0, to, start, end)
    asked = Clock.monotonic()
    advice = network.advise(0, to, start, end, Fraction(allowance)) else panic("there's a route")
    _ = advice.on_clock(Fraction(60))
    (for_profile, for_advice) = (asked - began, Clock.monotonic() - asked)
    Console.print("{name}: {for_profile} for the profile, and {for_advice} within {allowance} s")
    if for_advice <= for_profile * 3 { return true }
  }

  false
}

fn main() -> u8 {
  var rng = random.new(1)
  if not is_quick("100 hops", draw_road(edit rng, 100, lanes: 2), 100, 60) { return 1 }

  // With a small allowance there are many choices, and with a large one, many candidates for each.
  for allowance in [0, 10, 60, 300, hour] {
    (hops, lanes, side) = (50 + rng.below(30), 2 + rng.below(2), 8 + rng.below(3))
    if not is_quick("{hops} hops", draw_road(edit rng, hops, lanes), hops, allowance) { return 1 }
    if not is_quick("{side} by {side}", sampled_grid(edit rng, side), side * side - 1, allowance) {
      return 1
    }
  }

  0
}
