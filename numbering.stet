// Translates between a user's nodes and the graph's numbers. Questions go in as numbers, and
// answers come out as routes, stretches and profiles.
//
// Each importer proves these again for its own nodes, so they keep steps that `--prune` would drop.
part of rushhour

fn Network.number_or_add(edit self, node: Node) -> Size {
  claim result < @nodes.size and @nodes[result] == node
  claim (old @nodes).is_prefix_of(@nodes) and @graph.edges == old @graph.edges

  if @numbers.get(node) is some(number) { return number }

  number = @nodes.size
  @numbers[node] = number
  @nodes.push(node)
  @graph.add_node()
  number
}

fn Network.ends(self, from: Node, to: Node) -> (Size, Size) fails QueryError {
  claim succeeds == (@nodes.has(from) and @nodes.has(to))
  claim if succeeds { @nodes.get(result.0) == from and @nodes.get(result.1) == to }

  origin = @numbers.get(from) else fail :unknown_origin
  destination = @numbers.get(to) else fail :unknown_destination
  (origin, destination)
}

// Covers the window from its start, each time with a route that stays best the longest.
fn Network.best_stretches(self, swept: Swept) -> List<Stretch<Node>> {
  spec first = swept.best.start.value()
  spec last = swept.best.last_moment()

  proved require swept.is_settled(@graph) and first.is_at_most(last)
  claim profile.tiles(result, first, last)
  claim every i in 1..result.size { result[i - 1].end.value().is_below(last) }
  claim every stretch in result { @is_chosen(swept, stretch) }

  var stretches = List<Stretch<Node>>(), router = Router()
  var start = Fraction.from_ratio(swept.best.start)
  loop {
    invariant swept.best.covers(start.value()) and router.is_ready(@graph, swept, start.value())
    invariant every stretch in stretches {
      @is_chosen(swept, stretch) and stretch.end.value().is_below(last)
    }

    invariant if stretches.last() is some(before) {
      before.end == start and profile.tiles(stretches, first, start.value())
    } else {
      start.value().equals(first)
    }

    (edges, end) = router.route_from(@graph, swept, start)
    stretch = @stretch_by(swept.origin, edges, start, end)
    proof route_is_kept(self, swept, stretch)
    stretches.push(stretch)
    if swept.is_last(end.ratio) { return stretches }
    start = end
  }
}

fn Network.check_routes(self, origin: Size, destination: Size, own: [List<EdgeId>])
    fails AdviceError {
  claim succeeds == every edges in own { @graph.leads(edges, origin, destination) }

  for at, edges in own {
    last = timing.destination(@graph, origin, edges) catch fault { fail :broken_route(at, fault) }
    if last != destination { fail :ends_elsewhere(at) }
  }
}

// Returns the caller's routes, and then the best profile's, in the order that it first names them.
fn candidate_routes<Node: Key + Owned + Copy>(
  own: [List<EdgeId>],
  best: Profile<Node>,
) -> List<List<EdgeId>> {
  claim every edges: List<EdgeId> { result.has(edges) == is_candidate(edges, own, best) }

  own + Set.of(best.stretches.map(stretch => stretch.route.edges)).into_list()
}

// Returns the trips that follow a plan.
fn Network.profile_by(self, origin: Size, planned: Plan) -> Profile<Node> {
  spec window = planned.candidates.best

  claim result.curve.spans(window.start.value(), window.last_moment())
  claim @spells_plan(origin, planned, result.stretches)
  claim every stint in planned.stints { plan.is_taken(planned.candidates, stint, result.curve) }

  routes = planned.candidates.routes
  stretches = planned.stints.map(stint => {
    @stretch_by(origin, routes[stint.candidate], stint.start, stint.end)
  })

  proof plan_tiles(self, origin, planned, stretches)
  Profile<Node>.of(planned.arrivals(), stretches)
}

fn Network.stretch_by(
  self,
  origin: Size,
  edges: [EdgeId],
  take start: Fraction,
  take end: Fraction,
) -> Stretch<Node> {
  claim result.start == old start and result.end == old end and @spells(result.route, origin, edges)

  Stretch { start, end, route: @route(origin, edges) }
}

fn Network.route(self, origin: Size, edges: [EdgeId]) -> Route<Node> {
  claim @spells(result, origin, edges)

  var nodes: List<Node> = [@nodes[origin]]
  for id in edges { nodes.push(@nodes[@graph.edges[id].to]) }
  Route { nodes, edges }
}
