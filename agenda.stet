// The order in which a sweep passes on the curves that have changed.
//
// The node with the least key is next. By keys alone some networks would take exponential time, so
// the work goes in rounds, in which a node has only a few turns. After k rounds, every route of up
// to k edges has been offered, so there are no more rounds than nodes.
import ./queue { Queue, Visit }
import ./ratio { Ratio }

// This only affects speed. With 1, a grid of streets takes about twice as long.
const turns_per_round = 8

// `turns` counts those that the node has had in `round`.
data State { is_waiting: Bool = false, round: Int = 0, turns: Int = 0 }

fn State.turns_in(self, round: Int) -> Int {
  if @round == round { @turns } else { 0 }
}

fn State.has_turn_in(self, round: Int) -> Bool { @turns_in(round) < turns_per_round }

pub type Agenda { round: Int, this_round: Queue, next_round: Queue, states: List<State> }
  // A node that's waiting is queued for the first round in which it has a turn.
  claim every node, state in @states {
    state.round <= @round
      and if state.is_waiting {
        if state.has_turn_in(@round) {
          @this_round.has_node(node)
        } else {
          @next_round.has_node(node)
        }
      }
  }

pub spec fn Agenda.is_waiting(self, node: Int) -> Bool {
  opaque

  @states.get(node) is some(state) and state.is_waiting
}

pub fn Agenda.new(node_count: Size) -> Agenda {
  claim every node: Size { not result.is_waiting(node) }

  states = List.filled(node_count, State {})
  Agenda { round: 0, this_round: Queue(), next_round: Queue(), states }
}

// A node that's added again while it waits has one turn, by the least of its keys.
pub fn Agenda.add(edit self, node: Size, take key: Ratio) {
  claim every other: Size {
    @is_waiting(other) == (other == node or (old self).is_waiting(other))
  }

  @states[node].is_waiting = true
  edit queue = if @states[node].has_turn_in(@round) { @this_round } else { @next_round }
  queue.push(Visit { node, key })
}

pub fn Agenda.next(edit self) -> Size? {
  // No node is forgotten, whichever round it's put off to.
  claim every other: Size {
    (old self).is_waiting(other) == (@is_waiting(other) or result == other)
  }

  claim if result is some(chosen) {
    not @is_waiting(chosen)
  } else {
    every other: Size { not @is_waiting(other) }
  }

  loop {
    if @this_round.is_empty() {
      swap(edit @this_round, edit @next_round)
      @round += 1
    }

    node = (try @this_round.pop()).node
    edit state = @states[node]
    if state.is_waiting and state.has_turn_in(@round) {
      state = State { is_waiting: false, round: @round, turns: state.turns_in(@round) + 1 }
      return node
    }
  }
}
