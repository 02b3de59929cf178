// Why a bay with an obstacle has no plan. Each proof follows a supposed solution, in which the
// container never leaves its place.
part of obstacle

spec fn is_wanted(state: State, at: Int, tier: Int) -> Bool {
  0 <= at < state.stacks.size
    and 0 <= tier < state.stacks[at].size
    and state.served <= state.stacks[at][tier].due < state.trucks
}

proof fn too_heavy_bay(bay: Bay, start: State, at: Int, tier: Int) {
  require position.is_start(start, bay),
    0 <= at < start.stacks.size,
    0 <= tier < start.stacks[at].size
  require start.stacks[at][tier].soonest != start.trucks,
    not bay.crane.can_lift(start.stacks[at][tier].weight)
  claim plan.has_no_plan(bay)

  stack = start.stacks[at]
  puzzle.soonest_is_least(stack, tier)
  if stack[..=tier].find_where(slot => slot.due == stack[tier].soonest) is some(wanted) {
    pinned(start, bay.crane, solutions.endless, at, tier, wanted)
    solutions.rules_out_the_bay(bay, start)
  }
}

proof fn pinned(state: State, crane: Crane, lifts: Int, at: Int, heavy: Int, wanted: Int) {
  require state.is_valid(), is_wanted(state, at, wanted), wanted <= heavy < state.stacks[at].size
  require not crane.can_lift(state.stacks[at][heavy].weight)
  decreases (max(lifts + 1, 0), max(state.trucks - state.served, 0))
  claim not state.is_solvable(crane, lifts)

  if not state.is_solvable(crane, lifts) { return }

  (from, goal) = state.first_move(crane, lifts)
  if goal is some(to) {
    puzzle.shifting_keeps_valid(state, from, to)
    pinned(state.shifted(from, to), crane, lifts - 1, at, heavy, wanted)
  } else {
    pinned(state.loaded(from), crane, lifts, at, heavy, wanted)
  }
}

proof fn crowded_bay(bay: Bay, start: State, at: Int, tier: Int) {
  require position.is_start(start, bay), is_wanted(start, at, tier)
  require bay.stacks.sum(stack => stack.size) - start.stacks[at][tier].due
    > tier + 1 + (bay.stacks.size - 1) * bay.crane.height
  claim plan.has_no_plan(bay)

  crowded(start, bay.crane, solutions.endless, at, tier)
  solutions.rules_out_the_bay(bay, start)
}

proof fn crowded(state: State, crane: Crane, lifts: Int, at: Int, tier: Int) {
  require state.is_valid(), is_wanted(state, at, tier)
  require every stack in state.stacks { stack.size <= crane.height }
  require state.containers() - state.stacks[at][tier].due
    > tier + 1 + (state.stacks.size - 1) * crane.height
  decreases (max(lifts + 1, 0), max(state.trucks - state.served, 0))
  claim not state.is_solvable(crane, lifts)

  if not state.is_solvable(crane, lifts) { return }

  // The other stacks can't hold enough for it to be on top.
  sum_without(state.stacks, at, stack => stack.size)
  sum_bounds(state.stacks.without(at), stack => stack.size, 0, crane.height)
  prove tier + 1 < state.stacks[at].size

  (from, goal) = state.first_move(crane, lifts)
  if goal is some(to) {
    puzzle.shifting_keeps_valid(state, from, to)
    crowded(state.shifted(from, to), crane, lifts - 1, at, tier)
  } else {
    crowded(state.loaded(from), crane, lifts, at, tier)
  }
}
