// Gives a number to each route from one origin, so that a curve's pieces can name theirs cheaply.
import ./graph { EdgeId }

// The route with no edges.
pub const empty: Size = 0

data Step { before: Size, edge: EdgeId }

// `steps[n - 1]` is the last step of route `n`. A route has only one number.
pub type Routes { steps: List<Step>, numbers: Map<Step, Size> }

pub fn Routes.new() -> Routes { Routes { steps: [], numbers: Map() } }

// Returns the number of the route that follows `route` and then `edge`.
pub fn Routes.extended(edit self, route: Size, edge: EdgeId) -> Size {
  step = Step { before: route, edge }
  if @numbers.get(step) is some(number) { return number }

  @steps.push(step)
  @numbers[step] = @steps.size
  @steps.size
}

pub fn Routes.edges(self, route: Size) -> List<EdgeId> {
  var edges = List<EdgeId>(), rest = route
  while rest != empty {
    step = @steps[rest - 1]
    edges.push(step.edge)
    rest = step.before
  }

  edges.reverse()
  edges
}
