// The routes and trips that the package's answers are made of.
import ./core/graph { EdgeId }
import ./fraction { Fraction }

// `edges[i]` goes from `nodes[i]` to `nodes[i + 1]`. It tells apart edges that join the same nodes.
pub data Route<Node: Key + Owned + Copy> { nodes: List<Node>, edges: List<EdgeId> }

pub data Trip<Node: Key + Owned + Copy> {
  departure: Fraction,
  arrival: Fraction,
  route: Route<Node>,
}

pub fn Trip.duration(self) -> Fraction {
  claim result.value().equals(@arrival.value().minus(@departure.value()))

  @arrival.sub(@departure)
}
