import ./fraction { Fraction }

test "a node that's added twice has one turn, by its lesser key" {
  var agenda = Agenda(2)
  agenda.add(0, Fraction(9).ratio)
  agenda.add(1, Fraction(5).ratio)
  agenda.add(0, Fraction(1).ratio)
  turns = List.filled_by(3, _ => agenda.next())
  expect turns == [0, 1, none]
}

test "a node that has used up its turns waits for the next round" {
  var agenda = Agenda(2)
  agenda.add(1, Fraction(9).ratio)
  for _ in 0..turns_per_round {
    agenda.add(0, Fraction(1).ratio)
    expect agenda.next() == 0
  }

  agenda.add(0, Fraction(1).ratio)
  turns = List.filled_by(3, _ => agenda.next())
  expect turns == [1, 0, none]
}
