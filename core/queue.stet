// The nodes that a search has yet to visit, least key first. It's a binary heap, written out
// because a proof can't follow std's Heap through a comparison that allocates.
import ./ratio { Ratio }

pub data Visit { node: Size, key: Ratio }

spec fn Visit.is_no_later(self, other: Visit) -> Bool { @key.value().is_at_most(other.key.value()) }

pub type Queue { visits: List<Visit> }
  claim is_ordered(@visits)

spec fn is_ordered(visits: [Visit]) -> Bool {
  every i in 1..visits.size { visits[(i - 1) / 2].is_no_later(visits[i]) }
}

// Whether the visits are in order, apart from the one at `hole`.
spec fn is_ordered_around(visits: [Visit], hole: Int) -> Bool {
  0 <= hole < visits.size
    and (every i in 1..visits.size {
      if i != hole and (i - 1) / 2 != hole { visits[(i - 1) / 2].is_no_later(visits[i]) }
    })
    and (hole == 0 or may_be_parent(visits, visits[(hole - 1) / 2], hole))
}

// Whether `visit` is no later than the children of the one at `at`.
spec fn may_be_parent(visits: [Visit], visit: Visit, at: Int) -> Bool {
  (if visits.get(2 * at + 1) is some(left) { visit.is_no_later(left) })
    and if visits.get(2 * at + 2) is some(right) { visit.is_no_later(right) }
}

pub spec fn Queue.has(self, visit: Visit) -> Bool {
  opaque

  @visits.has(visit)
}

pub spec fn Queue.has_node(self, node: Int) -> Bool {
  any visit: Visit { @has(visit) and visit.node == node }
}

pub fn Queue.new() -> Queue {
  claim every visit: Visit { not result.has(visit) }

  Queue { visits: [] }
}

pub fn Queue.is_empty(self) -> Bool {
  claim result == (@size() == 0)
  claim if result {
    every visit: Visit { not @has(visit) }
  }

  @visits.is_empty()
}

pub spec fn Queue.size(self) -> Int { @visits.size }

// With `wins_ties`, the visit is the next to be popped unless another has a lesser key.
pub fn Queue.push(edit self, take added: Visit, wins_ties: Bool = false) {
  claim @has(added)
  claim every visit: Visit { @has(visit) == ((old self).has(visit) or visit == added) }

  @visits.push(added)
  sift_up(edit @visits, @visits.size - 1, wins_ties)
}

pub fn Queue.append(edit self, take other: Queue) {
  claim every visit: Visit {
    @has(visit) == ((old self).has(visit) or (old other).has(visit))
  }

  while other.pop() is some(moved) {
    // Each visit is in one queue or the other.
    invariant every visit: Visit {
      (@has(visit) or other.has(visit)) == ((old self).has(visit) or (old other).has(visit))
    }

    @push(moved)
  }
}

// Returns the visit that's next to be popped.
pub fn Queue.peek(self) -> read Visit? {
  claim (result is none) == (@size() == 0)

  @visits.first()
}

pub fn Queue.pop(edit self) -> Visit? {
  claim (result is none) == ((old self).size() == 0)
  claim every visit: Visit { (old self).has(visit) == (@has(visit) or result == visit) }
  claim if result is some(first) {
    (old self).has(first) and every visit: Visit {
      if @has(visit) { first.is_no_later(visit) }
    }
  } else {
    every visit: Visit { not @has(visit) }
  }

  if @visits.is_empty() { return none }
  prove every i, visit in @visits { @visits[0].is_no_later(visit) } by { root_is_first(@visits, i) }

  leaf = sink_root(edit @visits)
  first = @visits.swap_remove(leaf)
  if leaf < @visits.size { sift_up(edit @visits, leaf, wins_ties: false) }
  first
}

fn sift_up(edit visits: List<Visit>, from: Size, wins_ties: Bool) {
  proved require is_ordered_around(visits, from) and may_be_parent(visits, visits[from], from)
  claim is_ordered(visits) and is_permutation(visits, old visits)

  var at = from
  while at > 0 {
    invariant is_ordered_around(visits, at) and may_be_parent(visits, visits[at], at)

    order = visits[at].key.compare(visits[(at - 1) / 2].key)
    if order > 0 or (order == 0 and not wins_ties) { break }

    visits.swap(at, (at - 1) / 2)
    at = (at - 1) / 2
  }
}

// Swaps the root with its lesser child until it's a leaf, and returns where that is.
fn sink_root(edit visits: List<Visit>) -> Size {
  proved require visits.size > 0 and is_ordered(visits)
  claim is_ordered_around(visits, result) and is_permutation(visits, old visits)
  claim 2 * result + 1 >= visits.size and visits[result] == (old visits)[0]

  var at: Size = 0
  while 2 * at + 1 < visits.size {
    invariant is_ordered_around(visits, at) and visits[at] == (old visits)[0]

    var child = 2 * at + 1
    if child + 1 < visits.size and visits[child + 1].key.compare(visits[child].key) < 0 {
      child += 1
    }

    visits.swap(at, child)
    at = child
  }

  at
}

proof fn root_is_first(visits: [Visit], at: Int) {
  require is_ordered(visits), 0 <= at < visits.size
  claim visits[0].is_no_later(visits[at])

  if at > 0 { root_is_first(visits, (at - 1) / 2) }
}
