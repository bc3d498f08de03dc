// The lemmas behind the claims in router.stet.
part of router

// A route that's never later stays best as long.
proof fn shortcut_stays_best(
  graph: Graph,
  swept: Swept,
  shorter: [EdgeId],
  route: [EdgeId],
  start: Rational,
  end: Rational,
) {
  require stays_best(graph, swept, route, start, end)
  require shortcuts.is_as_good(graph, swept.origin, swept.destination, shorter, route)
  claim stays_best(graph, swept, shorter, start, end)

  unfold stays_best(graph, swept, route, start, end)
  unfold shortcuts.is_as_good(graph, swept.origin, swept.destination, shorter, route)
}

proof fn lasts_as_long(
  graph: Graph,
  swept: Swept,
  route: [EdgeId],
  start: Rational,
  end: Rational,
  same: Rational,
) {
  require stays_best(graph, swept, route, start, end), no_route_outlasts(graph, swept, start, end)
  require same.equals(end)
  claim stays_best(graph, swept, route, start, same)
    and no_route_outlasts(graph, swept, start, same)
}
