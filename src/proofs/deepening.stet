// Why a pass can't miss a shortest solution. Call a state promising if a shortest solution could
// pass through it, after the lifts that the search took to get there. The start is promising,
// unless the bay is impossible. The search only gives up on states that aren't, so it can't finish
// a pass whose limit allows a shortest solution.
part of deepening

// What the search is looking for. If nothing solves the start, `fewest` means nothing.
spec data Goal { bay: Bay, start: State, fewest: Int }

spec fn Goal.is_right(self) -> Bool {
  solutions.speaks_for(@start, @bay)
    and 0 <= @fewest <= solutions.endless
    and @is_no_shortcut(@start, 0)
    and if @start.is_solvable(@bay.crane, solutions.endless) { @is_promising(@start, 0) }
}

spec fn goal_for(bay: Bay, start: State) -> Goal {
  Goal { bay, start, fewest: fewest_lifts(start, bay.crane, solutions.endless) }
}

spec fn fewest_lifts(state: State, crane: Crane, most: Int) -> Int {
  require most >= 0
  claim 0 <= result <= most
  claim result == 0 or not state.is_solvable(crane, result - 1)
  claim if state.is_solvable(crane, most) { state.is_solvable(crane, result) }

  if most > 0 and state.is_solvable(crane, most - 1) {
    fewest_lifts(state, crane, most - 1)
  } else {
    most
  }
}

spec fn Goal.is_promising(self, state: State, lifts: Int) -> Bool {
  state.is_solvable(@bay.crane, @fewest - lifts)
}

// This is true of any state that the crane can reach in that many lifts.
spec fn Goal.is_no_shortcut(self, state: State, lifts: Int) -> Bool {
  not @is_promising(state, lifts + 1)
}

spec fn Goal.is_promising_shift(self, state: State, from: Int, to: Int, lifts: Int) -> Bool {
  state.can_shift(@bay.crane, from, to) and @is_promising(state.shifted(from, to), lifts + 1)
}

// Whether any shift is promising, of those whose number is at least `next`.
spec fn Goal.has_untried(self, state: State, next: Int, lifts: Int) -> Bool {
  opaque

  decreases max(state.stacks.size * state.stacks.size - next, 0)

  width = state.stacks.size
  0 <= next < width * width
    and (@is_promising_shift(state, next / width, next % width, lifts)
      or @has_untried(state, next + 1, lifts))
}

spec fn Goal.has_reached(self, state: State, lifts: Int) -> Bool {
  position.belongs_to(state, @bay) and @is_no_shortcut(state, lifts)
}

// Each promising frame is solved, has a promising shift left to try, or is trying one.
spec fn Goal.keeps_frames_open(self, frames: [Frame]) -> Bool {
  every lifts, frame in frames {
    if @is_promising(frame.position.state(), lifts) {
      frame.position.is_done()
        or @has_untried(frame.position.state(), frame.next, lifts)
        or (lifts + 1 < frames.size
          and @is_promising(frames[lifts + 1].position.state(), lifts + 1))
    }
  }
}

// A promising state that this pass has visited is still on its path.
spec fn Goal.keeps_visit_open(self, visit: Visit, frames: [Frame], limit: Int) -> Bool {
  if visit.limit == limit and @is_promising(visit.state, visit.lifts) {
    0 <= visit.lifts < frames.size and frames[visit.lifts].position.state() == visit.state
  }
}

proof fn has_a_promising_shift(goal: Goal, state: State, lifts: Int) {
  require state.loads_no_truck(goal.bay.crane)
  claim if goal.is_promising(state, lifts) and state.served != state.trucks {
    goal.has_untried(state, 0, lifts)
  }

  if not goal.is_promising(state, lifts) or state.served == state.trucks { return }
  (from, target) = state.first_move(goal.bay.crane, goal.fewest - lifts)
  if target is some(to) {
    width = state.stacks.size
    number = from * width + to
    prove 0 <= number < width * width and number / width == from and number % width == to
    unfold goal.has_untried(state, number, lifts)
  }
}

proof fn tries_next(goal: Goal, state: State, next: Int, lifts: Int) {
  spec width = state.stacks.size
  claim goal.has_untried(state, next, lifts)
    == (0 <= next < width * width
      and (goal.is_promising_shift(state, next / width, next % width, lifts)
        or goal.has_untried(state, next + 1, lifts)))
}

proof fn bound_rules_out(goal: Goal, state: State, needed: Int, lifts: Int) {
  require bound.is_bound(state, needed)
  claim if goal.is_promising(state, lifts) { lifts + needed <= goal.fewest }

  if lifts + needed > goal.fewest {
    puzzle.solvable_with_more(state, goal.bay.crane, goal.fewest - lifts, needed - 1)
  }
}

proof fn shift_is_no_shortcut(goal: Goal, state: State, from: Int, to: Int, lifts: Int) {
  require goal.is_no_shortcut(state, lifts), state.can_shift(goal.bay.crane, from, to)
  claim goal.is_no_shortcut(state.shifted(from, to), lifts + 1)
}

// The visit is to this very state, and if it took fewer lifts, this way there isn't promising.
proof fn seen_before(goal: Goal, visit: Visit, state: State, lifts: Int) {
  require goal.has_reached(visit.state, visit.lifts), position.belongs_to(state, goal.bay)
  require position.key_of(visit.state) == position.key_of(state)
  claim visit.state == state
  claim if visit.lifts < lifts { not goal.is_promising(state, lifts) }

  position.same_key_is_same_state(visit.state, state, goal.bay)
  if visit.lifts < lifts {
    puzzle.solvable_with_more(
      state,
      goal.bay.crane,
      goal.fewest - lifts,
      goal.fewest - visit.lifts - 1,
    )
  }
}

// Any solution within the limit would make the start promising, and a shortest one would fit too.
proof fn within_limit(goal: Goal, limit: Int) {
  require goal.is_right(), limit <= solutions.endless
  claim if goal.start.is_solvable(goal.bay.crane, limit) {
    goal.is_promising(goal.start, 0) and goal.fewest <= limit
  }

  puzzle.solvable_with_more(goal.start, goal.bay.crane, limit, solutions.endless)
}
