// A slow, plain version of the spec, and small generated inputs to compare the package with it on.
// It uses only the package's fractions.
import random
import ./fraction { Fraction }
import ./travel { Point }

pub fn arrival_over(points: [Point], departure: Fraction) -> Fraction {
  departure.add(duration_at(points, departure))
}

fn duration_at(points: [Point], departure: Fraction) -> Fraction {
  if departure.compare(points[0].departure) <= 0 { return points[0].duration }
  for at in 1..points.size {
    (left, right) = (points[at - 1], points[at])
    if departure.compare(right.departure) <= 0 {
      share = departure.sub(left.departure).div(right.departure.sub(left.departure))
        else panic("the points are in order")
      return left.duration.add(right.duration.sub(left.duration).mul(share))
    }
  }

  points[points.size - 1].duration
}

// Draws an edge that's allowed. Its numbers are few and small, so that there are many ties, trips
// that take no time, and stretches over which leaving later arrives at the same moment.
pub fn draw_points(edit rng: random.Rng) -> List<Point> {
  unit = 1 + rng.below(2)
  var points = List<Point>(), departure = rng.below(8) - 2, duration = rng.below(5)
  for _ in 0..=rng.below(5) {
    points.push(Point { departure: Fraction(departure, unit), duration: Fraction(duration, unit) })
    gap = 1 + rng.below(5)
    departure += gap
    duration = max(rng.below(7), duration - gap)
  }

  points
}
