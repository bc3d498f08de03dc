// A morning commute with three ways to work. Times are in minutes after midnight.
import rushhour { Fraction, Network, Point, TravelTime }

fn town() -> Network<Text> {
  var network = Network<Text>()

  // The bridge makes it 20 minutes at dawn, and 50 at eight.
  network.add_edge("home", "bridge", TravelTime.constant(Fraction(5)))
  network.add_edge("bridge", "work", TravelTime([Point(390, 15), Point(485, 45), Point(570, 14)]))

  network.add_edge("home", "ring road", TravelTime([
    Point(420, 12),
    Point(490, 22),
    Point(540, 12),
  ]))
  network.add_edge("ring road", "work", TravelTime([
    Point(450, 18),
    Point(510, 25),
    Point(550, 18),
  ]))

  // The tunnel opens at 8:15. Whoever comes earlier waits, and still comes out at 8:35.
  network.add_edge("home", "tunnel", TravelTime.constant(Fraction(8)))
  network.add_edge("tunnel", "work", TravelTime([Point(0, 515), Point(495, 20)]))
  network
}

// Rounds down to the second. Only the display is rounded.
fn clock(minutes: Fraction) -> Text {
  seconds = minutes.mul(Fraction(60)).floor() else panic("it's a time of day")
  "{seconds / 3600}:{(seconds / 60 % 60).zero_pad(2)}:{(seconds % 60).zero_pad(2)}"
}

fn main() {
  morning = town().profile("home", "work", Fraction(6 * 60 + 45), Fraction(10 * 60))
    else panic("there's a way to work")

  for stretch in morning.stretches {
    route = stretch.route.nodes.join(" > ")
    Console.print("{clock(stretch.start)} to {clock(stretch.end)} (minute {stretch.end}): {route}")
  }

  quickest = morning.quickest()
  Console.print("Quickest: leave at {clock(quickest.departure)}, for {quickest.duration()} minutes")

  match morning.latest_start(Fraction(8 * 60 + 30)) {
    some(last) => Console.print("To be there by 8:30, leave by {clock(last.departure)}")
    none => Console.print("It's too late to be there by 8:30")
  }
}
