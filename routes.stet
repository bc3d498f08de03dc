// Gives a number to each route from one origin, so that a curve's pieces can name theirs cheaply.
import ./curve { Curve }
import ./graph { EdgeId, Graph }
import ./rational { Rational }

// The route with no edges.
pub const empty: Size = 0

data Step { before: Size, edge: EdgeId }

// `steps[n - 1]` is the last step of route `n`. A route has only one number.
pub type Routes { steps: List<Step>, numbers: Map<Step, Size> }
  claim every i, step in @steps { step.before <= i }
  claim every step, number in @numbers { @steps.get(number - 1) == step }

pub spec fn Routes.has(self, route: Size) -> Bool { route <= @steps.size }

// The edges of the route that has this number.
pub spec fn Routes.spelled(self, route: Size) -> [EdgeId] {
  decreases route

  step = @steps.get(route - 1) else return []
  @spelled(step.before) + [step.edge]
}

// Whether each number that `earlier` gave out still means the same route.
pub spec fn Routes.includes(self, earlier: Routes) -> Bool {
  opaque

  every route: Size {
    if earlier.has(route) { @has(route) and @spelled(route) == earlier.spelled(route) }
  }
}

// Whether each route that `arrivals` names joins the two nodes, and arrives when the curve says.
pub spec fn Routes.achieve(self, arrivals: Curve, roads: Graph, from: Size, to: Size) -> Bool {
  opaque

  every route: Size {
    every t: Rational {
      if arrivals.names(route, t) {
        @has(route)
          and roads.leads(@spelled(route), from, to)
          and arrivals.at(t).equals(roads.arrival_by(@spelled(route), t))
      }
    }
  }
}

pub fn Routes.new() -> Routes { Routes { steps: [], numbers: Map() } }

// Returns the number of the route that follows `route` and then `edge`.
pub fn Routes.extended(edit self, route: Size, edge: EdgeId) -> Size {
  proved require @has(route)
  claim @includes(old self)
  claim @has(result) and @spelled(result) == (old self).spelled(route) + [edge]

  step = Step { before: route, edge }
  if @numbers.get(step) is some(number) { return number }

  @steps.push(step)
  @numbers[step] = @steps.size

  @steps.size
}

pub fn Routes.edges(self, route: Size) -> List<EdgeId> {
  claim result == @spelled(route)

  var edges = List<EdgeId>(), rest = route
  while rest != empty {
    invariant @spelled(route) == @spelled(rest) + edges.reversed()

    step = @steps[rest - 1]
    edges.push(step.edge)
    rest = step.before
  }

  edges.reverse()
  edges
}
