// The invariants and lemmas behind the claims in ties.stet.
part of ties

type Labels = Map<Size, Label>

spec fn last_arrival(contest: Contest) -> Rational {
  contest.swept.best.at(contest.swept.best.last_moment())
}

proof fn contest_begins(contest: Contest, known: Closings, start: Rational) {
  spec best = contest.swept.best
  spec earlier = Contest { graph: contest.graph, swept: contest.swept, from: start }

  require contest.swept.is_settled(contest.graph), known.are_right(earlier)
  require best.covers(start), best.is_latest_start(contest.from, best.at(start))

  claim contest.is_ready() and known.are_right(contest) and start.is_at_most(contest.from)
  claim best.at(contest.from).is_at_most(best.at(start))

  closings.latest_is_last_as_good(contest.swept, contest.from, best.at(start))
  closings.stay_right(known, earlier, contest.from)
}

spec fn prospect_of(visit: Visit) -> Rational {
  opaque

  visit.key.value().negated()
}

// Whether each departure up to the visit's prospect is at its node by `due`.
spec fn promises_only(swept: Swept, visit: Visit, due: Rational) -> Bool {
  opaque

  every t: Rational {
    if swept.best.covers(t) and t.is_at_most(prospect_of(visit)) {
      swept.arrivals(visit.node).at(t).is_at_most(due)
    }
  }
}

// Whether no later one is.
spec fn promises_all(swept: Swept, visit: Visit, due: Rational) -> Bool {
  opaque

  every t: Rational {
    if swept.best.covers(t) and swept.arrivals(visit.node).at(t).is_at_most(due) {
      t.is_at_most(prospect_of(visit))
    }
  }
}

// Whether each waiting node is queued under its prospect, and none under a later one.
spec fn Search.is_queued(self, swept: Swept, from: Rational) -> Bool {
  opaque

  (every visit: Visit {
    if @queue.has(visit) {
      @labels.get(visit.node) is some(label)
        and from.is_at_most(prospect_of(visit))
        and promises_only(swept, visit, label.due.value())
    }
  })
    and every node: Size {
      if @labels.get(node) is some(label) and label.is_waiting {
        any visit: Visit {
          @queue.has(visit) and visit.node == node and promises_all(swept, visit, label.due.value())
        }
      }
    }
}

// Whether only `node`'s label differs, which is now `label`.
spec fn is_relabeled(before: Labels, after: Labels, node: Size, label: Label) -> Bool {
  after.get(node) == label
    and every other: Size { other == node or after.get(other) == before.get(other) }
}

spec fn allows(labels: Labels, node: Size, moment: Rational) -> Bool {
  labels.get(node) is some(label) and moment.is_at_most(label.due.value())
}

// Whether the label was kept as an improvement, or else was no use.
spec fn is_offered(
  swept: Swept,
  from: Rational,
  before: Labels,
  after: Labels,
  node: Size,
  label: Label,
) -> Bool {
  opaque

  if swept.has(node)
      and swept.arrivals(node).at(from).is_at_most(label.due.value())
      and not allows(before, node, label.due.value()) {
    is_relabeled(before, after, node, label)
  } else {
    identical(after, before)
  }
}

proof fn stays_queued(
  swept: Swept,
  from: Rational,
  before: Search,
  after: Search,
  added: Visit,
  label: Label,
) {
  require before.is_queued(swept, from),
    is_relabeled(before.labels, after.labels, added.node, label)
  require not allows(before.labels, added.node, label.due.value())
  require every visit: Visit {
    after.queue.has(visit) == (before.queue.has(visit) or visit == added)
  }

  require from.is_at_most(prospect_of(added))
  require promises_only(swept, added, label.due.value()),
    promises_all(swept, added, label.due.value())
  claim after.is_queued(swept, from)

  unfold before.is_queued(swept, from)
  prove every visit: Visit {
    if before.queue.has(visit) and visit.node == added.node {
      promises_only(swept, visit, label.due.value())
    }
  }
}

// Whether a trip that's just in time for the label is in time for the next, by an open edge.
spec fn is_linked(contest: Contest, labels: Labels, node: Size, label: Label) -> Bool {
  contest.swept.has(node)
    and if label.edge is some(id) {
      contest.graph.edges.get(id) is some(edge)
        and edge.from == node
        and allows(labels, edge.to, edge.travel_time.at(label.due.value()))
        and contest.is_open(edge, edge.travel_time.at(label.due.value()))
    } else {
      node == contest.swept.destination and label.due.value().is_at_most(last_arrival(contest))
    }
}

spec fn are_linked(contest: Contest, labels: Labels) -> Bool {
  opaque

  every node: Size {
    if labels.get(node) is some(label) { is_linked(contest, labels, node, label) }
  }
}

// Whether the label before the edge allows each route that may last, and is out of it by `due`.
spec fn is_tried(contest: Contest, labels: Labels, id: EdgeId, due: Rational) -> Bool {
  opaque

  every route: List<EdgeId> {
    every until: Rational {
      if contest.comes_by(route, id, until, due) {
        allows(
          labels,
          contest.graph.edges[id].from,
          contest.graph.arrival_by(route[..route.size - 1], until),
        )
      }
    }
  }
}

// Whether the search has begun and hasn't passed the origin, and has tried each edge into a node
// that's no longer waiting, apart from those in `except`.
spec fn have_tried(contest: Contest, labels: Labels, except: [EdgeId]) -> Bool {
  opaque

  allows(labels, contest.swept.destination, last_arrival(contest))
    and (if labels.get(contest.swept.origin) is some(first) { first.is_waiting })
    and every id, edge in contest.graph.edges {
      if labels.get(edge.to) is some(label) and not label.is_waiting and not except.has(id) {
        is_tried(contest, labels, id, label.due.value())
      }
    }
}

// Whether `due` is the node's, unless it's waiting again with a later one.
spec fn is_due(labels: Labels, node: Size, due: Rational) -> Bool {
  labels.get(node) is some(label)
    and due.is_at_most(label.due.value())
    and (label.is_waiting or label.due.value() == due)
}

proof fn stay_tried(contest: Contest, before: Labels, after: Labels) {
  require every node: Size {
    if before.get(node) is some(label) { allows(after, node, label.due.value()) }
  }

  claim every id: EdgeId {
    every due: Rational {
      if is_tried(contest, before, id, due) { is_tried(contest, after, id, due) }
    }
  }
}

proof fn search_begins(contest: Contest, before: Labels, after: Labels, first: Label) {
  spec swept = contest.swept

  require contest.is_ready(), every node: Size { before.get(node) is none }
  require is_offered(swept, contest.from, before, after, swept.destination, first)
  require first.due.value().equals(last_arrival(contest)), first.edge is none, first.is_waiting

  claim are_linked(contest, after) and have_tried(contest, after, except: [])

  curve.keeps_order_of(swept.best, contest.from, swept.best.last_moment())
  prove is_relabeled(before, after, swept.destination, first)
}

proof fn turn_begins(contest: Contest, before: Search, after: Search, popped: Visit) {
  spec node = popped.node

  require before.is_queued(contest.swept, contest.from), are_linked(contest, before.labels)
  require have_tried(contest, before.labels, except: []), node != contest.swept.origin
  require before.labels.get(node) is some(label)
    and is_relabeled(before.labels, after.labels, node, Label {
      due: label.due,
      edge: label.edge,
      is_waiting: false,
    })

  require every visit: Visit {
    before.queue.has(visit) == (after.queue.has(visit) or visit == popped)
  }

  claim after.is_queued(contest.swept, contest.from)

  claim are_linked(contest, after.labels)
  claim if node < contest.graph.incoming.size {
    have_tried(contest, after.labels, except: contest.graph.incoming[node])
  }

  claim if not before.labels[node].is_waiting { have_tried(contest, after.labels, except: []) }

  stay_tried(contest, before.labels, after.labels)
}

proof fn stay_linked(
  contest: Contest,
  before: Labels,
  after: Labels,
  offered: Label,
  id: EdgeId,
  deadline: Rational,
  due: Rational,
) {
  require id < contest.graph.edges.size

  spec edge = contest.graph.edges[id]
  spec exit = edge.travel_time.at(offered.due.value())

  require are_linked(contest, before), is_due(before, edge.to, due)
  require is_offered(contest.swept, contest.from, before, after, edge.from, offered)
  require offered.edge == id, offered.is_waiting
  require deadline.is_between(exit, due), contest.is_open(edge, deadline)

  claim are_linked(contest, after) and is_due(after, edge.to, due)

  unfold is_offered(contest.swept, contest.from, before, after, edge.from, offered)
  unfold are_linked(contest, before)
  prove contest.is_open(edge, exit) by { unfold contest.is_open(edge, deadline) }
}

proof fn closed_edge_is_tried(contest: Contest, labels: Labels, due: Rational, left: [EdgeId]) {
  require left.size > 0 and left[0] < contest.graph.edges.size
  require have_tried(contest, labels, except: left),
    is_due(labels, contest.graph.edges[left[0]].to, due)
  require contest.admits(left[0], due, none)
  claim have_tried(contest, labels, except: left[1..])
}

proof fn needless_edge_is_tried(contest: Contest, labels: Labels, due: Rational, left: [EdgeId]) {
  require left.size > 0 and left[0] < contest.graph.edges.size

  spec edge = contest.graph.edges[left[0]]

  require have_tried(contest, labels, except: left), is_due(labels, edge.to, due)
  require allows(labels, edge.from, due)

  claim have_tried(contest, labels, except: left[1..])

  prove every route: List<EdgeId> {
    every until: Rational {
      if contest.comes_by(route, left[0], until, due) {
        allows(labels, edge.from, contest.graph.arrival_by(route[..route.size - 1], until))
      }
    }
  } by {
    graph.prefix_is_sooner(contest.graph, route, route.size - 1, until)
  }

  prove is_tried(contest, labels, left[0], due)
}

proof fn edge_is_tried(
  contest: Contest,
  before: Labels,
  after: Labels,
  offered: Label,
  deadline: Ratio,
  due: Rational,
  left: [EdgeId],
) {
  require left.size > 0 and left[0] < contest.graph.edges.size

  spec id = left[0]
  spec edge = contest.graph.edges[id]

  require contest.is_ready(), have_tried(contest, before, except: left), is_due(after, edge.to, due)
  require is_offered(contest.swept, contest.from, before, after, edge.from, offered),
    offered.is_waiting
  require contest.admits(id, due, deadline)
  require every t: Rational {
    if edge.travel_time.at(t).is_at_most(deadline.value()) { t.is_at_most(offered.due.value()) }
  }

  claim have_tried(contest, after, except: left[1..])

  unfold is_offered(contest.swept, contest.from, before, after, edge.from, offered)
  prove every route: List<EdgeId> {
    every until: Rational {
      if contest.comes_by(route, id, until, due) {
        allows(after, edge.from, contest.graph.arrival_by(route[..route.size - 1], until))
      }
    }
  } by {
    prefix = route[..route.size - 1]
    prove contest.graph.arrival_by(route, until).is_at_most(deadline.value())

    prove contest.graph.arrival_by(prefix, until).is_at_most(offered.due.value())
    closings.prefix_may_last(contest, route, id, until)
    closings.lasting_at(contest, prefix, edge.from, until, until)
    curve.keeps_order_of(contest.swept.arrivals(edge.from), contest.from, until)
  }

  prove is_tried(contest, after, id, due)
  stay_tried(contest, before, after)
  unfold have_tried(contest, before, except: left)
}

// Whether `every route: List<EdgeId>` covers this one, as a lemma's route may be of any length. The
// prover can infer this `require`, but only by a longer search than an importer's release allows.
spec fn is_listable(route: [EdgeId]) -> Bool { route.size <= 1 << 48 }

// Going back along a route that may last, the labels allow it as far as a node that's waiting.
proof fn is_within_prospect(
  contest: Contest,
  search: Search,
  first: Visit,
  route: [EdgeId],
  node: Size,
  until: Rational,
) {
  require contest.is_ready(), search.is_queued(contest.swept, contest.from)
  require have_tried(contest, search.labels, except: []), is_first(search.queue, first)
  require contest.may_last(route, node, until), is_listable(route)
  require allows(search.labels, node, contest.graph.arrival_by(route, until))
  decreases route.size
  claim until.is_at_most(prospect_of(first))

  closings.lasting_at(contest, route, node, until, until)
  label = search.labels[node]
  if label.is_waiting {
    unfold search.is_queued(contest.swept, contest.from)
    prove every visit: Visit {
      if search.queue.has(visit)
          and visit.node == node
          and promises_all(contest.swept, visit, label.due.value()) {
        until.is_at_most(prospect_of(first))
      }
    } by {
      prove until.is_at_most(prospect_of(visit)) by {
        unfold promises_all(contest.swept, visit, label.due.value())
      }

      rational.negation_reverses_order(first.key.value(), visit.key.value())
    }
  } else {
    unfold have_tried(contest, search.labels, except: [])
    id = route[route.size - 1]
    prove contest.comes_by(route, id, until, label.due.value())
    prove is_tried(contest, search.labels, id, label.due.value())
    unfold is_tried(contest, search.labels, id, label.due.value())
    closings.prefix_may_last(contest, route, id, until)
    is_within_prospect(
      contest,
      search,
      first,
      route[..route.size - 1],
      contest.graph.edges[id].from,
      until,
    )
  }
}

spec fn is_first(waiting: Queue, first: Visit) -> Bool {
  waiting.has(first) and every visit: Visit {
    if waiting.has(visit) { first.key.value().is_at_most(visit.key.value()) }
  }
}

// A route that passes through the destination does no better than one that stops there.
proof fn best_is_within_prospect(
  contest: Contest,
  search: Search,
  first: Visit,
  route: [EdgeId],
  start: Rational,
  until: Rational,
) {
  spec roads = contest.graph
  spec swept = contest.swept

  require contest.is_ready(), search.is_queued(swept, contest.from)
  require have_tried(contest, search.labels, except: []), is_first(search.queue, first)
  require stays_best(roads, swept, route, start, until), is_listable(route)
  require contest.from.is_between(start, until), swept.best.covers(until)
  decreases route.size

  claim until.is_at_most(prospect_of(first))

  unfold stays_best(roads, swept, route, start, until)
  if route.find_where(id => id >= roads.edges.size or roads.edges[id].from == swept.destination)
      is some(size) {
    graph.prefix_leads(roads, route, swept.origin, swept.destination, size)
    prove every t: Rational {
      roads.arrival_by(route[..size], t).is_at_most(roads.arrival_by(route, t))
    } by {
      graph.prefix_is_sooner(roads, route, size, t)
    }

    best_is_within_prospect(contest, search, first, route[..size], start, until)
  } else {
    prove every t: Rational {
      if t.is_between(contest.from, until) {
        closings.is_in_time(swept, swept.destination, t, roads.arrival_by(route, t))
      }
    }

    curve.keeps_order_of(swept.best, until, swept.best.last_moment())
    prove allows(search.labels, swept.destination, last_arrival(contest))
    is_within_prospect(contest, search, first, route, swept.destination, until)
  }
}

proof fn search_is_done(
  contest: Contest,
  search: Search,
  first: Visit,
  start: Rational,
  end: Rational,
) {
  spec swept = contest.swept

  require contest.is_ready(), search.is_queued(swept, contest.from)
  require have_tried(contest, search.labels, except: []), is_first(search.queue, first)
  require first.node == swept.origin, start.is_at_most(contest.from)
  require end.is_lesser_of(swept.best.last_moment(), first.key.value().negated())

  claim contest.from.is_at_most(end) and no_route_outlasts(contest.graph, swept, start, end)
  claim search.labels.get(swept.origin) is some(label)
    and is_on_course(contest, [], swept.origin, end, label.due.value())

  prove end.is_lesser_of(swept.best.last_moment(), prospect_of(first))
  prove search.labels.get(swept.origin) is some(label)
    and contest.from.is_at_most(prospect_of(first))
    and promises_only(swept, first, label.due.value())

  prove every route: List<EdgeId> {
    every until: Rational {
      if swept.best.covers(until) and stays_best(contest.graph, swept, route, start, until) {
        until.is_at_most(end)
      }
    }
  } by {
    if contest.from.is_at_most(until) {
      best_is_within_prospect(contest, search, first, route, start, until)
    }
  }

  prove every t: Rational {
    if swept.best.covers(t) { swept.starts_at(t) }
  }

  due = search.labels[swept.origin].due.value()
  prove swept.best.covers(end) and swept.starts_at(end)
  prove end.is_at_most(due)
}

// Whether each trip by `route` that leaves by `end` is at `node` by `due`, and no later than a
// pressed departure after its own can be.
spec fn is_on_course(
  contest: Contest,
  route: [EdgeId],
  node: Size,
  end: Rational,
  due: Rational,
) -> Bool {
  opaque

  contest.graph.leads(route, contest.swept.origin, node) and every t: Rational {
    if t.is_at_most(end) {
      contest.graph.arrival_by(route, t).is_at_most(due)
        and is_ahead(contest, node, t, contest.graph.arrival_by(route, t))
    }
  }
}

spec fn is_ahead(contest: Contest, node: Size, t: Rational, now: Rational) -> Bool {
  opaque

  every pressed: Rational {
    if closings.is_pressed(contest.swept, pressed)
        and contest.from.is_at_most(pressed)
        and t.is_at_most(pressed) {
      now.is_at_most(contest.swept.arrivals(node).at(pressed))
    }
  }
}

proof fn stays_ahead(
  contest: Contest,
  edge: graph.Edge,
  t: Rational,
  entry: Rational,
  due: Rational,
) {
  require is_ahead(contest, edge.from, t, entry), entry.is_at_most(due)
  require contest.is_open(edge, edge.travel_time.at(due))
  claim edge.travel_time.at(entry).is_at_most(edge.travel_time.at(due))
  claim is_ahead(contest, edge.to, t, edge.travel_time.at(entry))

  travel.later_never_arrives_earlier(edge.travel_time, entry, due)
  prove every pressed: Rational {
    if closings.is_pressed(contest.swept, pressed)
        and contest.from.is_at_most(pressed)
        and t.is_at_most(pressed) {
      edge.travel_time.at(entry).is_at_most(contest.swept.arrivals(edge.to).at(pressed))
    }
  } by {
    if not closings.leg_of(contest.swept, edge).lags(pressed) {
      travel.later_never_arrives_earlier(
        edge.travel_time,
        entry,
        contest.swept.arrivals(edge.from).at(pressed),
      )
    }
  }
}

proof fn stays_on_course(
  contest: Contest,
  labels: Labels,
  route: [EdgeId],
  node: Size,
  id: EdgeId,
  end: Rational,
) {
  require are_linked(contest, labels)
  require labels.get(node) is some(label)
    and label.edge == id
    and is_on_course(contest, route, node, end, label.due.value())
  claim contest.graph.edges.get(id) is some(edge)
    and labels.get(edge.to) is some(next)
    and is_on_course(contest, route + [id], edge.to, end, next.due.value())

  due = labels[node].due.value()
  prove is_linked(contest, labels, node, labels[node])
  taken = contest.graph.edges[id]
  prove every t: Rational {
    if t.is_at_most(end) {
      allows(labels, taken.to, contest.graph.arrival_by(route + [id], t))
        and is_ahead(contest, taken.to, t, contest.graph.arrival_by(route + [id], t))
    }
  } by {
    stays_ahead(contest, taken, t, contest.graph.arrival_by(route, t), due)
  }
}

proof fn course_ends(contest: Contest, labels: Labels, route: [EdgeId], node: Size, end: Rational) {
  require are_linked(contest, labels)
  require labels.get(node) is some(label)
    and label.edge is none
    and is_on_course(contest, route, node, end, label.due.value())
  claim is_on_course(contest, route, contest.swept.destination, end, last_arrival(contest))
}

// Each trip arrives with the last departure that's as good, which is pressed or ends the window.
proof fn course_stays_best(contest: Contest, route: [EdgeId], start: Rational, end: Rational) {
  spec swept = contest.swept
  spec best = swept.best

  require is_on_course(contest, route, swept.destination, end, last_arrival(contest))
  require best.covers(start), best.covers(contest.from), end.is_at_most(best.last_moment())
  require best.at(contest.from).is_at_most(best.at(start))

  claim stays_best(contest.graph, swept, route, start, end)

  prove swept.arrivals(swept.destination) == best
  prove every t: Rational {
    if t.is_between(start, end) { contest.graph.arrival_by(route, t).is_at_most(best.at(t)) }
  } by {
    arrival = contest.graph.arrival_by(route, t)
    curve.has_latest_start(best, t, best.at(t))
    prove every last: Rational {
      if best.just_meets(last, best.at(t)) { arrival.is_at_most(best.at(t)) }
    } by {
      closings.latest_is_last_as_good(swept, last, best.at(t))
      prove t.is_at_most(last)
        and contest.from.is_at_most(last)
        and best.at(last).is_at_most(best.at(t))
      curve.keeps_order_of(best, last, best.last_moment())
      unfold is_ahead(contest, swept.destination, t, arrival)
    }
  }
}
