// The benchmark's streets, which test/advice_speed.stet draws too.
import random
import rushhour { Point, TravelTime }

pub const hour = 3600

// Times are in seconds.
pub fn street(edit rng: random.Rng) -> TravelTime {
  clear = 40 + rng.below(60)
  var points = List<Point>()
  for usual_peak in [8 * hour, 17 * hour] {
    peak = usual_peak - hour / 2 + rng.below(hour)
    points.push(Point(peak - hour - rng.below(hour), clear))
    points.push(Point(peak, clear + rng.below(2 * clear)))
    points.push(Point(peak + hour + rng.below(hour), clear))
  }

  TravelTime(points)
}
