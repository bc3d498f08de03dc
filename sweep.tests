import ./helpers { city }
import ./rushhour { Fraction, Network, Point, Profile, TravelTime }

type City = Network<(Int, Int)>

const home = (0, 0)
const station = (-1, 0)
const work = (-2, 0)
const day = 86_400

fn all_day(network: City, to: (Int, Int)) -> Profile<(Int, Int)> {
  network.profile(home, to, Fraction(0), Fraction(day)) else panic("there's a route")
}

// A bus that takes `ride` from `opens` to `closes`. Before that it's waited for, and after that the
// wait is a day.
fn bus_line(opens: Int, closes: Int, ride: Int) -> TravelTime {
  TravelTime([
    Point(opens - day, day + ride),
    Point(opens, ride),
    Point(closes, ride),
    Point(closes + 1, day),
  ])
}

// Sweeping the city would take far longer than a test may.
test "a short trip doesn't sweep the city while many bus lines take turns to serve it" {
  set_time_limit(30s)
  (lines, slower_by, first_change, last_arrival) =
    each((9, 20, Fraction(41_328_001, 4305), 86_930), (96, 2, Fraction(38_745_001, 43_050), 86_960))
  share = day / lines
  var network = city(100)
  for line in 0..lines {
    bus = bus_line(share * line, share * (line + 1), 300 + slower_by * line)
    network.add_edge(home, (-3, line), bus)
    network.add_edge((-3, line), station, TravelTime.constant(Fraction(10)))
  }

  network.add_edge(station, work, TravelTime.constant(Fraction(60)))
  found = all_day(network, work)
  expect found.stretches.size == lines
  for line, stretch in found.stretches {
    expect stretch.route.nodes == [home, (-3, Int(line)), station, work]
  }

  expect found.stretches[0].end == first_change
  expect found.at(Fraction(0))?.arrival == Fraction(370)
  expect found.at(Fraction(day))?.arrival == Fraction(last_arrival)
}
