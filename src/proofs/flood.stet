// Why a flood that runs out of positions shows that there's no plan. A solution from any of its
// positions would start with a shift to another of them, which has a shorter one, and so on for
// ever.
part of flood

spec fn is_ready_in(state: State, bay: Bay) -> Bool {
  position.belongs_to(state, bay) and state.loads_no_truck(bay.crane)
}

// If the crane can make this shift, one of the nodes is as good as where it leads.
spec fn is_followed(state: State, from: Int, to: Int, nodes: [Node], crane: Crane) -> Bool {
  if state.can_shift(crane, from, to) {
    any node in nodes {
      position.is_as_good(node.state, state.shifted(from, to), crane)
    }
  }
}

spec fn is_explored_until(
  state: State,
  next_from: Int,
  next_to: Int,
  nodes: [Node],
  crane: Crane,
) -> Bool {
  every from in 0..state.stacks.size, to in 0..state.stacks.size {
    if from < next_from or (from == next_from and to < next_to) {
      is_followed(state, from, to, nodes, crane)
    }
  }
}

spec fn is_explored(state: State, nodes: [Node], crane: Crane) -> Bool {
  state.served != state.trucks and is_explored_until(state, state.stacks.size, 0, nodes, crane)
}

proof fn no_way_out(nodes: [Node], bay: Bay, lifts: Int) {
  require every node in nodes {
    is_ready_in(node.state, bay) and is_explored(node.state, nodes, bay.crane)
  }

  decreases max(lifts + 1, 0)
  claim every node in nodes { not node.state.is_solvable(bay.crane, lifts) }

  if lifts >= 0 { no_way_out(nodes, bay, lifts - 1) }
  if nodes.find_where(node => node.state.is_solvable(bay.crane, lifts)) is some(at) {
    state = nodes[at].state
    (from, target) = state.first_move(bay.crane, lifts)
    if target is some(to) { prove is_followed(state, from, to, nodes, bay.crane) }
  }
}
