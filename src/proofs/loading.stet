// Why it never costs a lift to load a truck at once. Whatever a solution does while that truck's
// container is still in the bay, the crane could do without it.
part of position

proof fn loading_is_free(state: State, crane: Crane, from: Int) {
  require state.is_valid(), state.can_load(crane, from)
  claim is_as_good(state.loaded(from), state, crane)

  prove every lifts: Int {
    state.loaded(from).is_solvable(crane, lifts) == state.is_solvable(crane, lifts)
  } by {
    if state.is_solvable(crane, lifts) {
      solves_without(state.loaded(from), state, from, state.stacks[from].size - 1, crane, lifts)
    }
  }
}

// The same containers, though `soonest` may differ.
spec fn is_alike(one: [Placed], other: [Placed]) -> Bool {
  one.size == other.size and every tier in 0..one.size {
    one[tier].truck == other[tier].truck
      and one[tier].due == other[tier].due
      and one[tier].weight == other[tier].weight
  }
}

proof fn alike_is_equal(one: [Placed], other: [Placed]) {
  require is_alike(one, other), puzzle.is_stacked(one), puzzle.is_stacked(other)
  claim one == other

  prove every tier in 0..one.size { one[tier].soonest == other[tier].soonest }
}

// `early` has served one more truck, whose container `late` still has at this place.
spec fn is_one_ahead(early: State, late: State, at: Int, tier: Int) -> Bool {
  0 <= at < late.stacks.size == early.stacks.size
    and 0 <= tier < late.stacks[at].size
    and late.stacks[at][tier].due <= late.served < late.trucks == early.trucks
    and early.served == late.served + 1
    and is_alike(early.stacks[at], late.stacks[at].without(tier))
    and every other in 0..late.stacks.size {
      other == at or is_alike(early.stacks[other], late.stacks[other])
    }
}

proof fn solves_without(early: State, late: State, at: Int, tier: Int, crane: Crane, lifts: Int) {
  require early.is_valid(), late.is_valid(), is_one_ahead(early, late, at, tier)
  require late.is_solvable(crane, lifts)
  decreases (max(lifts + 1, 0), max(late.trucks - late.served, 0))
  claim early.is_solvable(crane, lifts)

  (from, goal) = late.first_move(crane, lifts)
  if goal is some(to) {
    next = late.shifted(from, to)
    puzzle.shifting_keeps_valid(late, from, to)
    if from == at and tier == late.stacks[at].size - 1 {
      solves_without(early, next, to, late.stacks[to].size, crane, lifts - 1)
      puzzle.solvable_with_more(early, crane, lifts - 1, lifts)
    } else {
      follows_shift(early, late, at, tier, crane, from, to)
      puzzle.shifting_keeps_valid(early, from, to)
      solves_without(early.shifted(from, to), next, at, tier, crane, lifts - 1)
    }
  } else if from == at and tier == late.stacks[at].size - 1 {
    catches_up(early, late, at, tier, crane, from)
  } else {
    follows_load(early, late, at, tier, crane, from)
    puzzle.loading_keeps_valid(late, from)
    puzzle.loading_keeps_valid(early, from)
    solves_without(early.loaded(from), late.loaded(from), at, tier, crane, lifts)
  }
}

// The solution may serve other trucks of the same slot first.
proof fn follows_load(early: State, late: State, at: Int, tier: Int, crane: Crane, from: Int) {
  require early.is_valid(), is_one_ahead(early, late, at, tier), late.can_load(crane, from)
  require from != at or tier != late.stacks[at].size - 1
  claim early.can_load(crane, from)
  claim is_one_ahead(early.loaded(from), late.loaded(from), at, tier)
}

proof fn follows_shift(
  early: State,
  late: State,
  at: Int,
  tier: Int,
  crane: Crane,
  from: Int,
  to: Int,
) {
  require is_one_ahead(early, late, at, tier), late.can_shift(crane, from, to)
  require from != at or tier != late.stacks[at].size - 1
  claim early.can_shift(crane, from, to)
  claim is_one_ahead(early.shifted(from, to), late.shifted(from, to), at, tier)

  // This is all that the argument needs of the crane's rules.
  if to == at {
    crane.allows_with_less(
      late.top(from).weight,
      from,
      to,
      late.stacks[to].map(placed => placed.weight),
      tier,
    )
  }
}

proof fn catches_up(early: State, late: State, at: Int, tier: Int, crane: Crane, from: Int) {
  require early.is_valid(), late.is_valid(), is_one_ahead(early, late, at, tier)
  require late.can_load(crane, from), from == at, tier == late.stacks[at].size - 1
  claim early == late.loaded(from)

  next = late.loaded(from)
  prove every other in 0..early.stacks.size { early.stacks[other] == next.stacks[other] } by {
    alike_is_equal(early.stacks[other], next.stacks[other])
  }
}
