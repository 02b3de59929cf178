// Why no solution beats the bound. A layer is given by its height in each stack.
part of bound

spec fn is_layer(state: State, layer: [Int]) -> Bool {
  layer.size == state.stacks.size
    and every at in 0..layer.size { 1 <= layer[at] <= state.stacks[at].size }
}

spec fn placed_at(state: State, layer: [Int], at: Int) -> Placed {
  require 0 <= at < layer.size, at < state.stacks.size, 1 <= layer[at] <= state.stacks[at].size

  state.stacks[at][layer[at] - 1]
}

// The two conditions that blocked_layers describes.
spec fn is_blocked_layer(state: State, layer: [Int]) -> Bool {
  opaque

  claim if result { is_layer(state, layer) }

  is_layer(state, layer)
    and (every at in 0..layer.size {
      any other in 0..layer.size {
        placed_at(state, layer, other).soonest < placed_at(state, layer, at).due
      }
    })
    and every at in 0..layer.size, other in 0..layer.size {
      if placed_at(state, layer, at).is_blocker() {
        placed_at(state, layer, other).soonest < placed_at(state, layer, at).due
      }
    }
}

spec fn is_below(lower: [Int], upper: [Int]) -> Bool {
  lower.size == upper.size and every at in 0..lower.size { lower[at] < upper[at] }
}

// The layers go from the top down, and share no container.
spec fn are_blocked(state: State, layers: [List<Int>]) -> Bool {
  (every layer in layers { is_blocked_layer(state, layer) })
    and every lower in 0..layers.size, upper in 0..lower { is_below(layers[lower], layers[upper]) }
}

spec fn fits_layer(placed: Placed, first_due: Int, last_due: Int) -> Bool {
  placed.due != first_due and (not placed.is_blocker() or placed.due > last_due)
}

proof fn layer_is_blocked(state: State, layer: [Int], first_due: Int, last_due: Int) {
  require state.is_valid(), is_layer(state, layer)
  require every at in 0..layer.size {
    first_due <= placed_at(state, layer, at).soonest <= last_due
      and fits_layer(placed_at(state, layer, at), first_due, last_due)
  }

  require first_due == state.trucks
    or any at in 0..layer.size { placed_at(state, layer, at).soonest == first_due }
  claim is_blocked_layer(state, layer)
}

proof fn layers_bound(state: State, layers: [List<Int>]) {
  require state.is_valid(), state.stacks.size > 0, are_blocked(state, layers)
  claim is_bound(state, state.blockers() + layers.size)

  prove every crane: Crane {
    not state.is_solvable(crane, state.blockers() + layers.size - 1)
  } by {
    takes_lifts(state, crane, layers, state.blockers() + layers.size - 1)
  }
}

// An extra lift frees a blocker or breaks the top layer, but never does both. A truck does neither.
proof fn takes_lifts(state: State, crane: Crane, layers: [List<Int>], lifts: Int) {
  require state.is_valid(), state.stacks.size > 0, are_blocked(state, layers)
  decreases (max(lifts + 1, 0), max(state.trucks - state.served, 0))
  claim if state.is_solvable(crane, lifts) { state.blockers() + layers.size <= lifts }

  if not state.is_solvable(crane, lifts) { return }
  if layers.size > 0 { layer_waits(state, layers[0], 0) }
  if state.served == state.trucks {
    done_has_no_blockers(state)
    return
  }

  (from, goal) = state.first_move(crane, lifts)
  breaks_layer = layers.size > 0 and layers[0][from] == state.stacks[from].size
  if goal is some(to) {
    next = state.shifted(from, to)
    rest = if breaks_layer { layers[1..] } else { layers }
    puzzle.shifting_keeps_valid(state, from, to)
    if breaks_layer { blocks_again(state, layers[0], from, to) }
    layers_stay(state, next, rest, from)
    takes_lifts(next, crane, rest, lifts - 1)
  } else {
    // No truck takes a container from the layer, since none of them is due yet.
    if breaks_layer { layer_waits(state, layers[0], from) }
    puzzle.loading_keeps_valid(state, from)
    layers_stay(state, state.loaded(from), layers, from)
    takes_lifts(state.loaded(from), crane, layers, lifts)
  }
}

proof fn done_has_no_blockers(state: State) {
  require state.is_valid(), state.served == state.trucks
  claim state.blockers() == 0

  prove every at in 0..state.stacks.size, tier in 0..state.stacks[at].size {
    state.stacks[at][tier].soonest == state.trucks
  } by {
    puzzle.turn_waits(state, state.trucks, at, tier)
  }
}

// No container in a blocked layer is due yet.
proof fn layer_waits(state: State, layer: [Int], at: Int) {
  require state.is_valid(), is_blocked_layer(state, layer), 0 <= at < layer.size
  claim state.served < placed_at(state, layer, at).due

  due = placed_at(state, layer, at).due
  prove every other in 0..layer.size {
    if placed_at(state, layer, other).soonest < due { state.served < due }
  } by {
    puzzle.turn_waits(state, due, other, layer[other] - 1)
  }
}

proof fn blocks_again(state: State, layer: [Int], from: Int, to: Int) {
  require state.is_valid(), is_blocked_layer(state, layer), state.has_top(from)
  require 0 <= to < layer.size, to != from, layer[from] == state.stacks[from].size
  claim if state.top(from).is_blocker() { state.shifted(from, to).top(to).is_blocker() }

  // The stack that it lands on still has its part of the layer, and all that's beneath that.
  prove state.top(to).soonest <= placed_at(state, layer, to).soonest
}

// A move leaves alone the layers that are beneath the container that it lifts.
proof fn layers_stay(state: State, next: State, layers: [List<Int>], from: Int) {
  require are_blocked(state, layers), state.has_top(from), next.stacks.size == state.stacks.size
  require every layer in layers { layer[from] < state.stacks[from].size }
  require every at in 0..state.stacks.size {
    state.popped(from).stacks[at].is_prefix_of(next.stacks[at])
  }

  claim are_blocked(next, layers)
}
