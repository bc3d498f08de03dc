// A binary search whose caller writes the loop, and so can state its invariants. The proof of a
// search by `partition_point` is long if its closure does arithmetic, and each importer would have
// to find it again.

// The positions before `low` are early, and those from `high` on aren't. In the end, the two meet.
pub data Bisection { low: Size, high: Size }

// Returns the position to try next, or none if the search is over.
pub inline fn Bisection.middle(self) -> Size? {
  if @low < @high { (@low + @high) / 2 } else { none }
}

pub inline fn Bisection.narrow(edit self, tried: Size, is_early: Bool) {
  if is_early { @low = tried + 1 } else { @high = tried }
}
