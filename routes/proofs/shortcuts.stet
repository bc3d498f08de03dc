// The lemmas behind the claims in shortcuts.stet.
part of shortcuts

spec fn are_instant(roads: Graph, way: [EdgeId]) -> Bool {
  every id in way {
    id < roads.edges.size and roads.edges[id].travel_time.takes_no_time()
  }
}

proof fn is_as_good_as_itself(roads: Graph, origin: Size, node: Size, route: [EdgeId]) {
  require roads.leads(route, origin, node)
  claim is_as_good(roads, origin, node, route, route)
}

proof fn has_got_to(roads: Graph, origin: Size, destination: Size, route: [EdgeId], size: Int) {
  require roads.leads(route, origin, destination), 0 < size <= route.size
  claim roads.edges.get(route[size - 1]) is some(edge)
    and roads.leads(route[..size], origin, edge.to)
}

proof fn ends_once(roads: Graph, origin: Size, route: [EdgeId], one: Size, other: Size) {
  require roads.leads(route, origin, one), roads.leads(route, origin, other)
  claim one == other
}

proof fn goes_on_at_once(
  roads: Graph,
  origin: Size,
  from: Size,
  to: Size,
  route: [EdgeId],
  way: [EdgeId],
  t: Rational,
) {
  require roads.leads(route, origin, from), roads.leads(way, from, to), are_instant(roads, way)
  decreases way.size
  claim roads.leads(route + way, origin, to)
  claim roads.arrival_by(route + way, t).is_at_most(roads.arrival_by(route, t))

  if way.last() is some(id) {
    earlier = way[..way.size - 1]
    goes_on_at_once(roads, origin, from, roads.edges[id].from, route, earlier, t)
  }
}

proof fn skips_ahead(
  roads: Graph,
  origin: Size,
  from: Size,
  to: Size,
  shorter: [EdgeId],
  way: [EdgeId],
  route: [EdgeId],
  at: Int,
  rejoins: Int,
) {
  require 0 <= at <= rejoins <= route.size, is_as_good(roads, origin, from, shorter, route[..at])
  require roads.leads(way, from, to), are_instant(roads, way)
  claim is_as_good(roads, origin, to, shorter + way, route[..rejoins])

  goes_on_at_once(roads, origin, from, to, shorter, way, Rational { top: 0, bottom: 1 })
  prove every t: Rational {
    roads.arrival_by(shorter + way, t).is_at_most(roads.arrival_by(route[..rejoins], t))
  } by {
    goes_on_at_once(roads, origin, from, to, shorter, way, t)
    graph.prefix_is_sooner(roads, route[..rejoins], at, t)
  }
}

proof fn takes_same_edge(
  roads: Graph,
  origin: Size,
  shorter: [EdgeId],
  route: [EdgeId],
  id: EdgeId,
) {
  require id < roads.edges.size, is_as_good(roads, origin, roads.edges[id].from, shorter, route)
  claim is_as_good(roads, origin, roads.edges[id].to, shorter + [id], route + [id])

  prove every t: Rational {
    roads.arrival_by(shorter + [id], t).is_at_most(roads.arrival_by(route + [id], t))
  } by {
    travel.later_never_arrives_earlier(
      roads.edges[id].travel_time,
      roads.arrival_by(shorter, t),
      roads.arrival_by(route, t),
    )
  }
}

// Taking the route's own edges from `at` up to `end` loses no time.
proof fn keeps_up(
  roads: Graph,
  origin: Size,
  destination: Size,
  node: Size,
  shorter: [EdgeId],
  route: [EdgeId],
  at: Int,
  end: Int,
) {
  require roads.leads(route, origin, destination), 0 <= at < end <= route.size
  require roads.leads(route[..at], origin, node),
    is_as_good(roads, origin, node, shorter, route[..at])
  decreases end
  claim roads.edges.get(route[end - 1]) is some(edge)
    and roads.leads(route[..end], origin, edge.to)
    and is_as_good(roads, origin, edge.to, shorter + route[at..end], route[..end])

  (id, so_far) = (route[end - 1], shorter + route[at..end - 1])
  has_got_to(roads, origin, destination, route, end)
  if at < end - 1 {
    keeps_up(roads, origin, destination, node, shorter, route, at, end - 1)
  }

  takes_same_edge(roads, origin, so_far, route[..end - 1], id)
}
