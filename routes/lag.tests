import random
import ../fraction { Fraction }
import ../testing/draw
import ../testing/helpers { just_after }
import ../testing/model
import ../travel { Point }

test "an edge keeps up with a rival until its first lag, and then falls behind" (seed: u64) {
  var rng = random.new(seed)
  [approach, edge, rival] =
    List.filled_by(3, _ => draw.travel_time(edit rng)) else panic("there are three")
  (start, end) = (Fraction(-5), Fraction(20))
  entry = Curve.standstill(start.ratio, end.ratio).then(TravelTime(approach))
  offer = entry.then(TravelTime(edge))
  exit = offer.lower_envelope(entry.then(TravelTime(rival))) else offer

  from = rng.below(26) - 5
  first = first_lag(entry, TravelTime(edge), exit, Fraction(from).ratio)
    .map(moment => Fraction.from_ratio(moment))
  for sevenths in 7 * from..=7 * 20 {
    departure = Fraction(sevenths, 7)
    if is_behind(approach, edge, rival, departure) {
      expect first is some(moment) and moment.compare(departure) <= 0
    }
  }

  if first is some(moment) {
    expect moment.compare(Fraction(from)) >= 0
    expect is_behind(approach, edge, rival, just_after(moment))
  }
}

fn is_behind(approach: [Point], edge: [Point], rival: [Point], departure: Fraction) -> Bool {
  entered = model.arrival_over(approach, departure)
  model.arrival_over(edge, entered).compare(model.arrival_over(rival, entered)) > 0
}
