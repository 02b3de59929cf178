// The puzzle that the searches solve, in the terms that their proofs use. It has every move that
// the crane may make, with none of the searches' shortcuts. None of it is compiled.
import ./crane { Crane }
import ./position { Placed }

// A Position without the limits of a machine's numbers.
pub spec data State { stacks: List<List<Placed>>, trucks: Size, served: Int }

pub spec fn State.has_top(self, at: Int) -> Bool { 0 <= at < @stacks.size and @stacks[at].size > 0 }

pub spec fn State.top(self, at: Int) -> Placed {
  require @has_top(at)

  @stacks[at][@stacks[at].size - 1]
}

pub spec fn State.popped(self, from: Int) -> State {
  require @has_top(from)

  State { ..self, stacks: @stacks.with_item_at(from, @stacks[from][..@stacks[from].size - 1]) }
}

pub spec fn State.pushed(self, to: Int, placed: Placed) -> State {
  require 0 <= to < @stacks.size

  stack = @stacks[to]
  soonest = if stack.size > 0 { min(stack[stack.size - 1].soonest, placed.due) } else { placed.due }
  State { ..self, stacks: @stacks.with_item_at(to, stack + [Placed { ..placed, soonest }]) }
}

pub spec fn State.loaded(self, from: Int) -> State {
  require @has_top(from)

  State { ..@popped(from), served: @served + 1 }
}

pub spec fn State.shifted(self, from: Int, to: Int) -> State {
  require @has_top(from), 0 <= to < @stacks.size

  @popped(from).pushed(to, @top(from))
}

pub spec fn State.can_load(self, crane: Crane, from: Int) -> Bool {
  @has_top(from) and @top(from).due <= @served < @trucks and crane.can_lift(@top(from).weight)
}

pub spec fn State.can_shift(self, crane: Crane, from: Int, to: Int) -> Bool {
  @has_top(from)
    and 0 <= to < @stacks.size
    and to != from
    and crane.can_move(@top(from).weight, from, to, @stacks[to].map(placed => placed.weight))
}

pub spec fn State.loads_no_truck(self, crane: Crane) -> Bool {
  every from in 0..@stacks.size { not @can_load(crane, from) }
}

// Whether the crane can serve the remaining trucks with at most this many extra lifts.
pub spec fn State.is_solvable(self, crane: Crane, lifts: Int) -> Bool {
  opaque

  decreases (max(lifts + 1, 0), max(@trucks - @served, 0))

  if lifts < 0 { return false }
  @served == @trucks
    or (any from in 0..@stacks.size {
      @can_load(crane, from) and @loaded(from).is_solvable(crane, lifts)
    })
    or (any from in 0..@stacks.size, to in 0..@stacks.size {
      @can_shift(crane, from, to) and @shifted(from, to).is_solvable(crane, lifts - 1)
    })
}

// The first move of a solution: a stack, and another stack or none for a truck.
pub spec fn State.first_move(self, crane: Crane, lifts: Int) -> (Int, Int?) {
  opaque

  require @is_solvable(crane, lifts), @served != @trucks
  claim if result.1 is some(to) {
    @can_shift(crane, result.0, to) and @shifted(result.0, to).is_solvable(crane, lifts - 1)
  } else {
    @can_load(crane, result.0) and @loaded(result.0).is_solvable(crane, lifts)
  }

  proof unfold @is_solvable(crane, lifts)

  for from in 0..@stacks.size {
    if @can_load(crane, from) and @loaded(from).is_solvable(crane, lifts) { return (from, none) }
  }

  for from in 0..@stacks.size {
    invariant every earlier in 0..from, to in 0..@stacks.size {
      not (@can_shift(crane, earlier, to) and @shifted(earlier, to).is_solvable(crane, lifts - 1))
    }

    for to in 0..@stacks.size {
      invariant every earlier in 0..to {
        not (@can_shift(crane, from, earlier)
          and @shifted(from, earlier).is_solvable(crane, lifts - 1))
      }

      if @can_shift(crane, from, to) and @shifted(from, to).is_solvable(crane, lifts - 1) {
        return (from, to)
      }
    }
  }

  never
}

pub proof fn solvable_if_done(state: State, crane: Crane, lifts: Int) {
  claim if state.served == state.trucks { state.is_solvable(crane, lifts) == (lifts >= 0) }
  claim if lifts < 0 { not state.is_solvable(crane, lifts) }
}

pub proof fn solvable_by_loading(state: State, crane: Crane, from: Int, lifts: Int) {
  require state.can_load(crane, from), state.loaded(from).is_solvable(crane, lifts)
  claim state.is_solvable(crane, lifts)
}

pub proof fn solvable_by_shifting(state: State, crane: Crane, from: Int, to: Int, lifts: Int) {
  require state.can_shift(crane, from, to), state.shifted(from, to).is_solvable(crane, lifts - 1)
  claim state.is_solvable(crane, lifts)
}

pub proof fn solvable_with_more(state: State, crane: Crane, lifts: Int, more: Int) {
  require lifts <= more
  decreases (max(lifts + 1, 0), max(state.trucks - state.served, 0))
  claim if state.is_solvable(crane, lifts) { state.is_solvable(crane, more) }

  if not state.is_solvable(crane, lifts) or state.served == state.trucks { return }

  (from, goal) = state.first_move(crane, lifts)
  if goal is some(to) {
    solvable_with_more(state.shifted(from, to), crane, lifts - 1, more - 1)
  } else {
    solvable_with_more(state.loaded(from), crane, lifts, more)
  }
}

// Each container's `soonest` is right.
pub spec fn is_stacked(stack: [Placed]) -> Bool {
  every tier in 0..stack.size {
    stack[tier].soonest
      == if tier == 0 { stack[0].due } else { min(stack[tier - 1].soonest, stack[tier].due) }
  }
}

pub spec fn State.due_before(self, turn: Int) -> Int {
  @stacks.sum(stack => stack.count(placed => placed.due < turn))
}

// All that's due before this turn will have left by the time that it comes.
pub spec fn State.keeps_turn(self, turn: Int) -> Bool {
  opaque
  @served + @due_before(turn) <= max(turn, @served)
}

// What's true of every state that moves can lead to, whatever the crane.
pub spec fn State.is_valid(self) -> Bool {
  0 <= @served <= @trucks
    and (every stack in @stacks { is_stacked(stack) })
    and (every stack in @stacks, placed in stack {
      placed.due <= @trucks and @keeps_turn(placed.due)
    })
    and @keeps_turn(@trucks)
}

// A turn can't have come while the bay holds a container that's due before it.
pub proof fn turn_waits(state: State, turn: Int, at: Int, tier: Int) {
  require state.is_valid(), state.keeps_turn(turn)
  require 0 <= at < state.stacks.size, 0 <= tier < state.stacks[at].size
  claim if state.stacks[at][tier].soonest < turn { state.served < turn }

  // That container is one of those that keeps_turn counts.
  count_range(state.stacks[at], placed => placed.due < turn)
}

pub proof fn shifting_keeps_turn(state: State, from: Int, to: Int, turn: Int) {
  require state.has_top(from), 0 <= to < state.stacks.size
  claim state.shifted(from, to).keeps_turn(turn) == state.keeps_turn(turn)

  prove state.shifted(from, to).due_before(turn) == state.due_before(turn)
}

pub proof fn loading_keeps_turn(state: State, from: Int, turn: Int) {
  require state.has_top(from), state.top(from).due <= state.served, state.keeps_turn(turn)
  claim state.loaded(from).keeps_turn(turn)
}

// Those that are in the bay, and those that have left.
pub spec fn State.containers(self) -> Int { @stacks.sum(stack => stack.size) + @served }

pub spec fn State.blockers(self) -> Int {
  @stacks.sum(stack => stack.count(placed => placed.soonest < placed.due))
}

pub proof fn shifting_keeps_valid(state: State, from: Int, to: Int) {
  require state.is_valid(), state.has_top(from), 0 <= to < state.stacks.size

  spec next = state.shifted(from, to)
  claim next.is_valid() and next.containers() == state.containers()
  claim next.blockers()
    == state.blockers() + Int(next.top(to).is_blocker()) - Int(state.top(from).is_blocker())

  shifting_keeps_turn(state, from, to, state.trucks)
  prove every stack in state.stacks, placed in stack { next.keeps_turn(placed.due) } by {
    shifting_keeps_turn(state, from, to, placed.due)
  }
}

pub proof fn shifting_back(state: State, from: Int, to: Int) {
  require state.is_valid(), state.has_top(from), 0 <= to < state.stacks.size
  claim state.shifted(from, to).shifted(to, from) == state
}

pub proof fn loading_keeps_valid(state: State, from: Int) {
  require state.is_valid(), state.has_top(from), state.top(from).due <= state.served < state.trucks
  claim state.loaded(from).is_valid() and state.loaded(from).containers() == state.containers()
  claim state.loaded(from).blockers() == state.blockers()

  turn_waits(state, state.top(from).due, from, state.stacks[from].size - 1)
}

pub proof fn soonest_is_least(stack: [Placed], tier: Int) {
  require is_stacked(stack), 0 <= tier < stack.size
  claim every below in 0..=tier {
    stack[tier].soonest <= stack[below].soonest <= stack[below].due
  }

  claim any below in 0..=tier { stack[tier].soonest == stack[below].due }

  if tier > 0 { soonest_is_least(stack, tier - 1) }
}
