// How long one edge takes, as a function of the moment that it's entered.
import ./fraction { Fraction }
import ./line { Line }
import ./ratio { Ratio }

// Leaving at `departure` takes `duration`.
pub data Point { departure: Fraction, duration: Fraction }

// `Point(480, 50)` is short for a point of whole numbers.
pub fn Point.new(departure: Int, duration: Int) -> Point {
  Point { departure: Fraction(departure), duration: Fraction(duration) }
}

// Why some points were refused. A case holds the position of the first point that's at fault.
pub type Refusal = no_points | negative_duration(Size) | out_of_order(Size) | arrives_earlier(Size)

Refusal is Shown {
  fn text(self) -> Text {
    match self {
      :no_points => "a travel time needs at least one point"
      :negative_duration(at) => "point {at} has a negative duration"
      :out_of_order(at) => "point {at} doesn't leave after the point before it"
      :arrives_earlier(at) =>
        "point {at} leaves later than the point before it, but arrives earlier"
    }
  }
}

// `lines[i]` applies up to `moments[i]`, and the last line applies after the last moment.
pub type TravelTime { internal moments: List<Ratio>, internal lines: List<Line> }
  where lines.size == moments.size + 1

// The duration varies along a straight segment between each point and the next. Before the first
// point and after the last, it stays as it is there.
pub fn TravelTime.new(points: [Point]) -> TravelTime fails Refusal {
  check(points)

  var lines: List<Line> = [Line.delay(points[0].duration.ratio)]
  for at in 1..points.size { lines.push(line_between(points[at - 1], points[at])) }
  lines.push(Line.delay(points[points.size - 1].duration.ratio))
  TravelTime { moments: points.map(point => point.departure.ratio), lines }
}

// A travel time that's the same all day.
pub fn TravelTime.constant(duration: Fraction) -> TravelTime fails Refusal {
  TravelTime([Point { departure: Fraction(0), duration }])
}

// Returns when a trip that enters the edge at `departure` comes out of it.
pub fn TravelTime.arrival(self, departure: Fraction) -> Fraction {
  Fraction.from_ratio(@ratio_arrival(departure.ratio))
}

internal fn TravelTime.ratio_arrival(self, departure: Ratio) -> Ratio {
  @lines[@line_after(departure)].arrival(departure)
}

// Returns the position of the line that applies from `moment` on.
internal fn TravelTime.line_after(self, moment: Ratio) -> Size {
  @moments.partition_point(listed => listed.compare(moment) <= 0)
}

fn check(points: [Point]) fails Refusal {
  if points.is_empty() { fail :no_points }
  for at, point in points {
    if point.duration.numerator().negative { fail :negative_duration(at) }
    if at == 0 { continue }

    before = points[at - 1]
    if point.departure.compare(before.departure) <= 0 { fail :out_of_order(at) }
    if point.arrival().compare(before.arrival()) < 0 { fail :arrives_earlier(at) }
  }
}

fn Point.arrival(self) -> Ratio { @departure.ratio.add(@duration.ratio) }

fn line_between(first: Point, second: Point) -> Line {
  rise = second.arrival().sub(first.arrival())
  run = second.departure.ratio.sub(first.departure.ratio)
  Line.through(first.departure.ratio, first.arrival(), rise, run)
}
