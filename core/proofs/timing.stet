// The lemmas behind the claims in timing.stet.
part of timing

proof fn stays_timed(before: Curve, after: Curve, graph: Graph, route: [EdgeId]) {
  require route.size > 0, route[route.size - 1] < graph.edges.size

  spec earlier = route[..route.size - 1]
  spec edge = graph.edges[route[route.size - 1]].travel_time

  require is_timed(before, graph, earlier), before.spans(after.start.value(), after.last_moment())
  require every t: Rational {
    if before.covers(t) { after.at(t).equals(edge.at(before.at(t))) }
  }

  claim is_timed(after, graph, route)

  prove every t: Rational {
    if after.covers(t) { after.at(t).equals(graph.arrival_by(route, t)) }
  } by {
    prove before.covers(t)
    travel.equal_moments_arrive_together(edge, before.at(t), graph.arrival_by(earlier, t))
  }
}

proof fn stays_sooner(
  graph: Graph,
  route: [EdgeId],
  departure: Rational,
  index: Int,
  now: Rational,
) {
  require route.size > 0, route[route.size - 1] < graph.edges.size

  spec entry = graph.arrival_by(route[..route.size - 1], departure)
  spec edge = graph.edges[route[route.size - 1]].travel_time

  require now.is_at_most(entry), edge.applies(index, now)

  claim edge.lines[index].at(now).is_at_most(graph.arrival_by(route, departure))

  travel.later_never_arrives_earlier(edge, now, entry)
}
