// Checks the answers for the largest networks that users have reported, and prints how long each
// takes. Build it first, since `stet run` doesn't optimize.
import random
import rushhour { Fraction }
import ../testing/streets { day, draw_road, isle, mesh_with_ferries }

fn long_road() -> Bool {
  var rng = random.new(1)
  road = draw_road(edit rng, hops: 200, lanes: 2)
  (start, end, began) = (Fraction(0), Fraction(day), Clock.monotonic())
  found = road.profile(0, 200, start, end) else return false
  asked = Clock.monotonic()
  advice = road.advise(0, 200, start, end, Fraction(60)) else return false
  Console.print("200 hops: {asked - began} for the profile, {Clock.monotonic() - asked} for advice")
  found.stretches.size == 444 and advice.profile.stretches.size == 23
}

fn large_mesh() -> Bool {
  mesh = mesh_with_ferries(100)
  began = Clock.monotonic()
  found = mesh.profile(0, isle, Fraction(0), Fraction(10_000)) else return false
  Console.print("a mesh of 100 by 100: {Clock.monotonic() - began}")
  found.stretches.size == 1001
    and found.stretches[0].end == Fraction(4)
    and found.stretches[1].end == Fraction(16)
    and found.stretches.all(stretch => stretch.route.edges.size == 199)
}

fn main() -> u8 {
  if long_road() and large_mesh() { return 0 }
  Log.line("that answer was wrong")
  1
}
