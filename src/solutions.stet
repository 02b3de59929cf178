// Every plan for a bay solves its puzzle. So what a search shows of the puzzle is true of the bay.
import ./bay { Bay, Container }
import ./crane { Crane }
import ./plan { Move, extra_lifts_in, is_plan, loaded, stacks_after }
import ./position { is_start, stand_for }
import ./puzzle { State }

// No list holds this many moves, so a puzzle that it doesn't solve has no plan at all.
pub const endless = Int.max_value()

// What can't be done from this state can't be done in the bay.
pub spec fn speaks_for(state: State, bay: Bay) -> Bool {
  (every lifts: Int {
    state.is_solvable(bay.crane, lifts - 1) or plan.needs_at_least(bay, lifts)
  }) and (state.is_solvable(bay.crane, endless) or plan.has_no_plan(bay))
}

pub proof fn start_speaks_for(bay: Bay, start: State, ready: State) {
  require is_start(start, bay), position.is_as_good(ready, start, bay.crane)
  claim speaks_for(ready, bay)

  if not start.is_solvable(bay.crane, endless) { rules_out_the_bay(bay, start) }
  prove every lifts: Int {
    ready.is_solvable(bay.crane, lifts - 1) or plan.needs_at_least(bay, lifts)
  } by {
    bounds_the_bay(bay, start, lifts)
  }
}

proof fn bounds_the_bay(bay: Bay, start: State, at_least: Int) {
  require is_start(start, bay), not start.is_solvable(bay.crane, at_least - 1)
  claim plan.needs_at_least(bay, at_least)

  prove every moves: List<Move> {
    if is_plan(bay, moves) { extra_lifts_in(moves) >= at_least }
  } by {
    rest_solves(bay, moves, 0, start)
    puzzle.solvable_with_more(start, bay.crane, extra_lifts_in(moves), at_least - 1)
  }
}

pub proof fn rules_out_the_bay(bay: Bay, start: State) {
  require is_start(start, bay), not start.is_solvable(bay.crane, endless)
  claim plan.has_no_plan(bay)

  prove every moves: List<Move> { not is_plan(bay, moves) } by {
    rest_solves(bay, moves, 0, start)
    puzzle.solvable_with_more(start, bay.crane, extra_lifts_in(moves), endless)
  }
}

// From the state that a plan's first moves lead to, the rest of them are a solution.
proof fn rest_solves(bay: Bay, moves: [Move], at: Int, state: State) {
  require is_plan(bay, moves), 0 <= at <= moves.size
  require state.trucks == bay.pickups.size, state.served == loaded(bay.stacks, moves[..at]).size
  require stand_for(state.stacks, stacks_after(bay.stacks, moves[..at]), bay)
  decreases moves.size - at
  claim state.is_solvable(bay.crane, extra_lifts_in(moves[at..]))

  if at == moves.size { return }

  move = moves[at]
  stacks = stacks_after(bay.stacks, moves[..at])
  follows_move(state, stacks, bay, bay.crane, move)
  if move.to is some(to) {
    rest_solves(bay, moves, at + 1, state.shifted(move.from, to))
  } else {
    plan.loaded_grows(bay.stacks, moves, at + 1)
    rest_solves(bay, moves, at + 1, state.loaded(move.from))
  }
}

proof fn follows_move(state: State, stacks: [List<Container>], bay: Bay, crane: Crane, move: Move) {
  require stand_for(state.stacks, stacks, bay), plan.is_legal(crane, stacks, move)
  claim state.has_top(move.from)
  claim if move.to is some(to) {
    state.can_shift(crane, move.from, to)
      and stand_for(state.shifted(move.from, to).stacks, plan.moved(stacks, move), bay)
  } else {
    crane.can_lift(state.top(move.from).weight)
      and stand_for(state.loaded(move.from).stacks, plan.moved(stacks, move), bay)
  }
}
