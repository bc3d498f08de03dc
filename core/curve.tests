import random
import ../fraction { Fraction }
import ../testing/draw
import ../testing/model
import ../travel { Point }

fn standstill(start: Int, end: Int) -> Curve {
  require start <= end

  Curve.standstill(Fraction(start).ratio, Fraction(end).ratio)
}

fn Curve.ends(self) -> Text {
  @pieces.map(piece => "{Fraction.from_ratio(piece.end)}").join(" ")
}

// Checks every piece at its ends and its middle, and that it has a length if the window has.
fn Curve.expect_arrivals(self, expected: fn(Fraction) -> Fraction) {
  var start = Fraction.from_ratio(@start)
  for piece in @pieces {
    end = Fraction.from_ratio(piece.end)
    expect start.compare(end) < 0 or (start == end and @pieces.size == 1)
    for departure in [start, start.add(end).mul(Fraction(1, 2)), end] {
      arrival = Fraction.from_ratio(piece.line.arrival(departure.ratio))
      expect arrival == expected(departure)
    }

    start = end
  }
}

test "a chain bends at the departures that reach the second edge at its listed moments" {
  first = TravelTime([Point(0, 10), Point(10, 30)])
  second = TravelTime([Point(20, 5), Point(45, 10)])
  expect standstill(0, 20).then(first).then(second).ends() == "10/3 10 15 20"
}

test "a wait for a gate flattens the bends that came before it" {
  bumpy = TravelTime([Point(0, 1), Point(2, 3), Point(4, 1), Point(6, 2)])
  gate = TravelTime([Point(0, 50), Point(50, 0)])
  expect standstill(0, 10).then(bumpy).then(gate).ends() == "10"
}

test "a chain arrives as its edges do, one after another" (seed: u64) {
  var rng = random.new(seed)
  edges = List.filled_by(1 + rng.below(4), _ => draw.travel_time(edit rng))
  start = rng.below(10) - 5
  end = start + rng.below(20)

  var curve = standstill(start, end)
  for points in edges { curve = curve.then(TravelTime(points)) }
  expect Fraction.from_ratio(curve.end()) == Fraction(end)
  curve.expect_arrivals(departure => {
    var now = copy departure
    for points in edges { now = model.arrival_over(points, now) }
    now
  })
}

test "the envelope changes line exactly where the curves cross" {
  bridge = standstill(0, 20).then(TravelTime([Point(0, 1), Point(10, 4), Point(20, 1)]))
  ring = standstill(0, 20).then(TravelTime([Point(0, 2)]))
  envelope = bridge.lower_envelope(ring) else panic("the ring is sometimes earlier")
  expect envelope.ends() == "10/3 50/3 20"
  expect envelope.pieces.map(piece => piece.line)
    == [bridge.pieces[0].line, ring.pieces[0].line, bridge.pieces[1].line]
}

test "an offer that only ties or touches is no improvement" {
  flat = standstill(0, 20).then(TravelTime([Point(0, 2)]))
  dip = standstill(0, 20).then(TravelTime([Point(0, 5), Point(10, 2), Point(20, 5)]))
  expect flat.lower_envelope(flat) is none and flat.lower_envelope(dip) is none
}

test "the envelope is the earlier of two curves" (seed: u64) {
  var rng = random.new(seed)
  edges = List.filled_by(2, _ => draw.travel_time(edit rng))
  start = rng.below(10) - 5
  end = start + rng.below(20)

  kept = standstill(start, end).then(TravelTime(edges[0]))
  offer = standstill(start, end).then(TravelTime(edges[1]))
  envelope = kept.lower_envelope(offer) else kept
  expect Fraction.from_ratio(envelope.end()) == Fraction(end)
  envelope.expect_arrivals(departure => {
    arrivals = edges.map(points => model.arrival_over(points, departure))
    if arrivals[0].compare(arrivals[1]) <= 0 { arrivals[0] } else { arrivals[1] }
  })
}

test "a curve isn't always before one that touches it" {
  flat = standstill(0, 20).then(TravelTime([Point(0, 2)]))
  (moment, least) = (each(0, 10, 20), each(1, 2, 3))
  dip = TravelTime([Point(moment - 10, 5), Point(moment, least), Point(moment + 10, 5)])
  expect flat.is_always_before(standstill(0, 20).then(dip)) == (least == 3)
}

test "a curve can change from one to another where they meet, with no empty piece" {
  bridge = standstill(0, 20).then(TravelTime([Point(0, 1), Point(10, 4), Point(15, 1)]))
  ring = standstill(0, 20).then(TravelTime([Point(0, 4)]))
  var spliced = Curve.starting_at(bridge.start)
  spliced.extend_along(ring, Fraction(10).ratio)
  spliced.extend_along(bridge, Fraction(18).ratio)
  expect spliced.ends() == "10 15 18"
  expect spliced.pieces.map(piece => piece.line)
    == [ring.pieces[0].line, bridge.pieces[1].line, bridge.pieces[2].line]
}
