import ../fraction { Fraction }

test "a node that's added twice has one turn, by its lesser key" {
  var agenda = Agenda(2)
  agenda.add(0, Fraction(9).ratio)
  agenda.add(1, Fraction(5).ratio)
  agenda.add(0, Fraction(1).ratio)
  turns = List.filled_by(3, _ => agenda.next())
  expect turns == [0, 1, none]
}

// Node 0 has a key of 10, and has used up its turns. It's waiting for another.
fn agenda_with_one_put_off(other_key: Int) -> Agenda {
  var agenda = Agenda(2)
  agenda.add(1, Fraction(other_key).ratio)
  for _ in 0..free_turns {
    agenda.add(0, Fraction(10).ratio)
    expect agenda.next() == 0
  }

  agenda.add(0, Fraction(10).ratio)
  agenda
}

test "a node that has used up its turns waits for the next round" {
  var agenda = agenda_with_one_put_off(other_key: 15)
  expect List.filled_by(3, _ => agenda.next()) == [1, 0, none]
}

test "it doesn't wait for a node that's beyond the horizon" {
  var agenda = agenda_with_one_put_off(other_key: 16)
  expect List.filled_by(3, _ => agenda.next()) == [0, 1, none]
}
