// The order in which a sweep passes on the curves that have changed.
//
// The node with the least key is next. By keys alone some networks would take exponential time, so
// the work goes in rounds. A node has a few turns to use at any time, and then one in each round.
//
// Until a node that was put off has had its turn, the trip may seem far longer than it is. So the
// rounds only cover the nodes up to a horizon, which moves out when none of those is left waiting.
// After k rounds, each route of up to k edges within it has been offered, so it takes no more
// rounds than there are nodes.
import ../core/queue { Queue, Visit }
import ../core/ratio { Ratio }
import ../fraction { Fraction }

// This only affects speed. With 1, a grid of streets takes up to a third longer.
const free_turns = 8

// `round` is that of the node's last turn.
data State { is_waiting: Bool = false, round: Int = 0, turns: Int = 0 }

fn State.has_turn_in(self, round: Int) -> Bool { @turns < free_turns or @round != round }

pub type Agenda {
  round: Int,
  horizon: Ratio,
  this_round: Queue,
  next_round: Queue,
  states: List<State>,
}
  // A node that's waiting is queued for the first round in which it has a turn.
  claim every node, state in @states {
    state.round <= @round
      and if state.is_waiting {
        if state.has_turn_in(@round) {
          @this_round.has_node(node)
        } else {
          @next_round.has_node(node)
        }
      }
  }

pub spec fn Agenda.is_waiting(self, node: Int) -> Bool {
  opaque

  @states.get(node) is some(state) and state.is_waiting
}

pub fn Agenda.new(node_count: Size) -> Agenda {
  claim every node: Size { not result.is_waiting(node) }

  states = List.filled(node_count, State {})
  Agenda { round: 0, horizon: Fraction(0).ratio, this_round: Queue(), next_round: Queue(), states }
}

// A node that's added again while it waits has one turn, by the least of its keys.
pub fn Agenda.add(edit self, node: Size, take key: Ratio) {
  claim every other: Size {
    @is_waiting(other) == (other == node or (old self).is_waiting(other))
  }

  @states[node].is_waiting = true
  edit queue = if @states[node].has_turn_in(@round) { @this_round } else { @next_round }
  queue.push(Visit { node, key })
}

pub fn Agenda.next(edit self) -> Size? {
  // No node is forgotten, whichever round it's put off to.
  claim every other: Size {
    (old self).is_waiting(other) == (@is_waiting(other) or result == other)
  }

  claim if result is some(chosen) {
    not @is_waiting(chosen)
  } else {
    every other: Size { not @is_waiting(other) }
  }

  loop {
    if not @next_round.is_empty() and @is_round_over() {
      @this_round.append(replace(edit @next_round, Queue()))
      @round += 1
    }

    Visit { node, key } = try @this_round.pop()
    if key.compare(@horizon) > 0 { @horizon = horizon_past(key) }

    edit state = @states[node]
    if state.is_waiting and state.has_turn_in(@round) {
      state = State { is_waiting: false, round: @round, turns: state.turns + 1 }
      return node
    }
  }
}

fn Agenda.is_round_over(self) -> Bool {
  claim result or @this_round.size() > 0

  first = @this_round.peek() else return true
  first.key.compare(@horizon) > 0
}

// The horizon is half as far again as the nearest node. With none to spare, each of many routes to
// a junction could start its own sweep of all that's beyond it.
fn horizon_past(key: Ratio) -> Ratio {
  Ratio { numerator: key.numerator.mul_int(3), denominator: key.denominator.mul_int(2) }
}
