// Checks the answers for the largest networks that users have reported, and prints how long each
// takes. Build it first, since `stet run` doesn't optimize.
import random
import rushhour { Fraction, Network, Point, TravelTime }
import ../bench/streets { hour, street }

fn long_road() -> Bool {
  var road = Network<Int>(), rng = random.new(1)
  for hop in 0..200 {
    for _ in 0..2 { road.add_edge(hop, hop + 1, street(edit rng)) }
  }

  (start, end, began) = (Fraction(0), Fraction(24 * hour), Clock.monotonic())
  found = road.profile(0, 200, start, end) else return false
  asked = Clock.monotonic()
  advice = road.advise(0, 200, start, end, Fraction(60)) else return false
  Console.print("200 hops: {asked - began} for the profile, {Clock.monotonic() - asked} for advice")
  found.stretches.size == 444 and advice.profile.stretches.size == 23
}

fn large_mesh() -> Bool {
  (side, pier, isle) = (100, 100 * 100 - 1, -1)
  instant = TravelTime.constant(Fraction(0))
  var mesh = Network<Int>()
  for row in 0..side {
    for column in 1..side {
      for (to, step) in [(row * side + column, 1), (column * side + row, side)] {
        mesh.add_edge(to - step, to, instant)
        mesh.add_edge(to, to - step, instant)
      }
    }
  }

  mesh.add_edge(pier, isle, TravelTime.constant(Fraction(12)))
  mesh.add_edge(pier, isle, TravelTime(List.filled_by(1001, at => Point(10 * at, 10 + at % 2 * 5))))
  began = Clock.monotonic()
  found = mesh.profile(0, isle, Fraction(0), Fraction(10_000)) else return false
  Console.print("a mesh of {side} by {side}: {Clock.monotonic() - began}")
  found.stretches.size == 1001
    and found.stretches[0].end == Fraction(4)
    and found.stretches[1].end == Fraction(16)
    and found.stretches.all(stretch => stretch.route.edges.size == 199)
}

fn main() -> u8 {
  if long_road() and large_mesh() { return 0 }
  Log.line("that answer was wrong")
  1
}
