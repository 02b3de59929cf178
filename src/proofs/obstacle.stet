// Why a bay with an obstacle has no plan. Each proof follows a supposed solution, in which the
// containers concerned never leave their places.
part of obstacle

spec fn is_wanted(state: State, at: Int, tier: Int) -> Bool {
  0 <= at < state.stacks.size
    and 0 <= tier < state.stacks[at].size
    and state.stacks[at][tier].due < state.trucks
}

proof fn too_heavy_bay(bay: Bay, start: State, at: Int, tier: Int) {
  require position.is_start(start, bay),
    0 <= at < start.stacks.size,
    0 <= tier < start.stacks[at].size
  require start.stacks[at][tier].soonest != start.trucks,
    not bay.crane.can_lift(start.stacks[at][tier].weight)
  claim plan.has_no_plan(bay)

  stack = start.stacks[at]
  puzzle.soonest_is_least(stack, tier)
  if stack[..=tier].find_where(placed => placed.due == stack[tier].soonest) is some(wanted) {
    pinned(start, bay.crane, solutions.endless, at, tier, wanted)
    solutions.rules_out_the_bay(bay, start)
  }
}

proof fn pinned(state: State, crane: Crane, lifts: Int, at: Int, heavy: Int, wanted: Int) {
  require state.is_valid(), is_wanted(state, at, wanted), wanted <= heavy < state.stacks[at].size
  require not crane.can_lift(state.stacks[at][heavy].weight)
  decreases (max(lifts + 1, 0), max(state.trucks - state.served, 0))
  claim not state.is_solvable(crane, lifts)

  if not state.is_solvable(crane, lifts) { return }

  puzzle.turn_waits(state, state.trucks, at, wanted)
  (from, goal) = state.first_move(crane, lifts)
  if goal is some(to) {
    puzzle.shifting_keeps_valid(state, from, to)
    pinned(state.shifted(from, to), crane, lifts - 1, at, heavy, wanted)
  } else {
    puzzle.loading_keeps_valid(state, from)
    pinned(state.loaded(from), crane, lifts, at, heavy, wanted)
  }
}

proof fn crowded_bay(bay: Bay, start: State, at: Int, tier: Int, ahead: Int) {
  require position.is_start(start, bay), is_wanted(start, at, tier)
  require start.stacks[at][tier].due <= ahead, bay.turn_of(ahead + 1) == ahead + 1
  require bay.stacks.sum(stack => stack.size) - ahead
    > tier + 1 + (bay.stacks.size - 1) * bay.crane.height
  claim plan.has_no_plan(bay)

  position.start_keeps_turn(start, bay, ahead + 1)
  crowded(start, bay.crane, solutions.endless, at, tier, ahead)
  solutions.rules_out_the_bay(bay, start)
}

// No more than `ahead` trucks can be served while the container is in the bay.
proof fn crowded(state: State, crane: Crane, lifts: Int, at: Int, tier: Int, ahead: Int) {
  require state.is_valid(), is_wanted(state, at, tier)
  require state.stacks[at][tier].due <= ahead < state.trucks, state.keeps_turn(ahead + 1)
  require every stack in state.stacks { stack.size <= crane.height }
  require state.containers() - ahead > tier + 1 + (state.stacks.size - 1) * crane.height
  decreases (max(lifts + 1, 0), max(state.trucks - state.served, 0))
  claim not state.is_solvable(crane, lifts)

  if not state.is_solvable(crane, lifts) { return }

  puzzle.turn_waits(state, ahead + 1, at, tier)
  holds_the_rest(state, crane, at)
  prove tier + 1 < state.stacks[at].size

  (from, goal) = state.first_move(crane, lifts)
  if goal is some(to) {
    puzzle.shifting_keeps_valid(state, from, to)
    puzzle.shifting_keeps_turn(state, from, to, ahead + 1)
    crowded(state.shifted(from, to), crane, lifts - 1, at, tier, ahead)
  } else {
    puzzle.loading_keeps_turn(state, from, ahead + 1)
    crowded(state.loaded(from), crane, lifts, at, tier, ahead)
  }
}

// A stack has at least what the other stacks can't hold.
proof fn holds_the_rest(state: State, crane: Crane, at: Int) {
  require 0 <= at < state.stacks.size, every stack in state.stacks { stack.size <= crane.height }
  claim state.containers() - state.served
    <= state.stacks[at].size + (state.stacks.size - 1) * crane.height

  sum_without(state.stacks, at, stack => stack.size)
}

// For each container, how many trucks have to be served before it can leave from where it is.
spec fn earliest_in(stack: [Placed], excess: Int) -> List<Int> {
  top = stack.last() else return []
  earliest_in(stack[..stack.size - 1], excess) + [max(top.due, excess - (stack.size - 1))]
}

spec fn ready_by(stacks: [List<Placed>], excess: Int, gone: Int) -> Int {
  stacks.sum(stack => earliest_in(stack, excess).count(earliest => earliest <= gone))
}

proof fn counts_the_ready(stacks: [List<Placed>], excess: Int, gone: Int) {
  claim stacks.flat_map(stack => earliest_in(stack, excess)).count(earliest => earliest <= gone)
    == ready_by(stacks, excess, gone)
}

proof fn jammed_bay(bay: Bay, start: State, excess: Int, sorted: [Int], gone: Int) {
  require position.is_start(start, bay), 0 <= gone < start.trucks
  require excess == start.containers() - 1 - (bay.stacks.size - 1) * bay.crane.height
  require is_permutation(sorted, start.stacks.flat_map(stack => earliest_in(stack, excess)))
  require gone < sorted.size, every later in gone..sorted.size { sorted[later] > gone }
  claim plan.has_no_plan(bay)

  count_range(sorted[gone..], earliest => earliest <= gone)
  counts_the_ready(start.stacks, excess, gone)
  jammed(start, bay.crane, solutions.endless, excess, gone)
  solutions.rules_out_the_bay(bay, start)
}

// Only a container that's ready by `gone` can be loaded until then, and no shift makes one ready.
proof fn jammed(state: State, crane: Crane, lifts: Int, excess: Int, gone: Int) {
  require state.is_valid(), every stack in state.stacks { stack.size <= crane.height }
  require excess == state.containers() - 1 - (state.stacks.size - 1) * crane.height
  require state.served + ready_by(state.stacks, excess, gone) <= gone < state.trucks
  decreases (max(lifts + 1, 0), max(state.trucks - state.served, 0))
  claim not state.is_solvable(crane, lifts)

  if not state.is_solvable(crane, lifts) { return }

  (from, goal) = state.first_move(crane, lifts)
  holds_the_rest(state, crane, from)
  lifts_a_ready_one(state, from, excess, gone)
  if goal is some(to) {
    puzzle.shifting_keeps_valid(state, from, to)
    sets_one_down(state.popped(from), to, state.top(from), excess, gone)
    jammed(state.shifted(from, to), crane, lifts - 1, excess, gone)
  } else {
    puzzle.loading_keeps_valid(state, from)
    jammed(state.loaded(from), crane, lifts, excess, gone)
  }
}

proof fn lifts_a_ready_one(state: State, from: Int, excess: Int, gone: Int) {
  require state.has_top(from), excess - (state.stacks[from].size - 1) <= gone
  claim ready_by(state.popped(from).stacks, excess, gone)
    == ready_by(state.stacks, excess, gone) - Int(state.top(from).due <= gone)
}

proof fn sets_one_down(state: State, to: Int, placed: Placed, excess: Int, gone: Int) {
  require 0 <= to < state.stacks.size
  claim ready_by(state.pushed(to, placed).stacks, excess, gone)
    <= ready_by(state.stacks, excess, gone) + Int(placed.due <= gone)
}
