import ../fraction { Fraction }

test "visits come out in the order of their keys" (keys: List<i8>) {
  var queue = Queue(), popped = List<i8>()
  for node, key in keys { queue.push(Visit { node, key: Fraction(key, 6).ratio }) }
  while queue.pop() is some(visit) { popped.push(keys[visit.node]) }
  expect popped == keys.sorted()
}

test "a visit that wins ties comes before the others with its key" (keys: List<i8>) {
  var queue = Queue()
  for node, key in keys {
    queue.push(Visit { node, key: Fraction(key / 64).ratio }, wins_ties: true)
  }

  least = keys.map(key => key / 64).min()
  expect queue.pop()?.node == keys.find_last_where(key => key / 64 == least)
}
