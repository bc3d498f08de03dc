import random
import ../testing/helpers { spread }

// Draws a curve from 0 to 400 with a bend every few moments. Its trips take at least `least`.
fn draw_curve(edit rng: random.Rng, least: Int) -> Curve {
  points = List.filled_by(80, slot => Point(5 * slot, least + rng.below(5)))
  Curve.standstill(Fraction(0).ratio, Fraction(400).ratio).then(TravelTime(points))
}

test "a flattened curve is only later where it's too late, and has no empty piece" (seed: u64) {
  var rng = random.new(seed)
  shuts = rng.below(500) - 100
  gate = TravelTime([Point(shuts, 0), Point(shuts + 1, 99), Point(shuts + 100, 0)])
  (here, best) = (draw_curve(edit rng, least: 30), draw_curve(edit rng, least: 0).then(gate))
  flat = flattened(here, best) else panic("most of it is late")
  expect flat.pieces.size < here.pieces.size / 2
  for at, piece in flat.pieces { expect flat.piece_start(at).compare(piece.end) < 0 }

  for Fraction { ratio: departure } in spread(Fraction(0), Fraction(400), 160) {
    order = flat.arrival(departure).compare(here.arrival(departure))
    is_late = here.arrival(departure).compare(best.arrival(departure)) > 0
    expect order == 0 or (order > 0 and is_late)
  }
}

test "a curve that's never late is left as it is" (seed: u64) {
  var rng = random.new(seed)
  here = draw_curve(edit rng, least: 0)
  expect flattened(here, here) is none
}
