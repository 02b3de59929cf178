// Goes to every position that the crane can reach, nearest first, and to each only once. In a tight
// bay there are few of them, but they lie many lifts deep, where beams get lost and deepening goes
// over them again in every pass. It runs a step at a time, so its caller decides when to stop.
part proofs/flood

import ./bay { Bay }
import ./crane { Crane }
import ./plan
import ./position { Position, Shift }
import ./puzzle { State }
import ./solutions

// The positions take about this much memory at most. A bay with more is left to the other searches.
pub const default_memory = 1 << 28
const bytes_per_node = 120  // apart from the key
const bytes_per_stack = 64
const bytes_per_container = 48

pub type Finding = plan(List<Shift>) | no_plan | too_many_positions

// A position that has been reached, with the node that it was first reached from, and how.
data Node { came_by: (Size, Shift)?, state: ProofOnly<State> }

pub type Flood {
  crane: Crane,
  nodes: List<Node>,
  seen: Map<List<u8>, Size>,  // each node's place in the list, by its key

  // A position takes far more memory than its key, so it's only kept until its shifts are tried.
  waiting: Deque<Position>,  // those of the nodes from `at` on
  position_size: Int,
  memory_left: Int,

  // The next shift to try, and the node to try it from.
  at: Size = 0,
  from: Size = 0,
  to: Size = 0,
  bay: ProofOnly<Bay>,
}
  claim @crane == @bay.crane and @at + @waiting.size == @nodes.size
  claim every place in 0..@waiting.size { @waiting[place].state() == @nodes[@at + place].state }
  claim @nodes.size > 0 and solutions.speaks_for(@nodes[0].state, @bay)
  claim every node in @nodes { is_ready_in(node.state, @bay) }
  claim every key, at in @seen {
    at < @nodes.size and key == position.key_of(@nodes[at].state)
  }

  // Each shift that has been tried is refused, or leads to a node.
  claim every node in @nodes[..@at] { is_explored(node.state, @nodes, @crane) }
  claim if @at < @nodes.size {
    is_explored_until(@nodes[@at].state, @from, @to, @nodes, @crane)
  } else {
    @from == 0 and @to == 0
  }

  claim every method { @bay == old @bay }

pub spec fn Flood.problem(self) -> Bay { @bay }

pub fn Flood.new(bay: Bay, memory: Int = default_memory) -> Flood {
  claim result.problem() == bay

  start = Position.ready(bay)
  position_size = start.stacks.sum(stack => bytes_per_stack + stack.size * bytes_per_container)
  var waiting = Deque<Position>()
  waiting.push_back(start)
  Flood {
    crane: bay.crane,
    nodes: [Node { came_by: none, state: proof_only(start.state()) }],
    seen: Map.of_pairs([(start.key(), 0)]),
    waiting,
    position_size,
    memory_left: memory - position_size,
    bay: proof_only(bay),
  }
}

// Tries one shift at most, and returns what the flood has found if that ends it.
pub fn Flood.step(edit self) -> Finding? {
  claim if result is some(:no_plan) { plan.has_no_plan(@problem()) }

  if @at == @nodes.size {
    proof no_way_out(@nodes, @bay, solutions.endless)
    return :no_plan
  }

  here = @waiting[0]
  if here.is_done() { return :plan(@shifts_to(@at)) }
  if @memory_left < @position_size { return :too_many_positions }

  width = here.stacks.size
  if @from >= width {
    _ = @waiting.pop_front()
    @memory_left += @position_size
    @at += 1
    @from = 0
    @to = 0
  } else if @to >= width or here.stacks[@from].is_empty() {
    @from += 1
    @to = 0
  } else {
    @try_shift()
  }

  none
}

fn Flood.try_shift(edit self) {
  proved require @at < @nodes.size

  shift = Shift { from: @from, to: @to }
  here = @waiting[0]
  if shift.from != shift.to and here.is_allowed(@crane, shift.as_move()) {
    next = here.after(@crane, shift)
    key = next.key()
    if @seen.get(key) is some(known) {
      proof position.same_key_is_same_state(@nodes[known].state, next.state(), @bay)
    } else {
      @memory_left -= key.size + bytes_per_node + @position_size
      @seen[key] = @nodes.size
      @nodes.push(Node { came_by: (@at, shift), state: proof_only(next.state()) })
      @waiting.push_back(next)
    }
  }

  @to += 1
}

fn Flood.shifts_to(self, last: Size) -> List<Shift> {
  var shifts = List<Shift>(), at = last
  while @nodes[at].came_by is some((earlier, shift)) {
    shifts.push(shift)
    at = earlier
  }

  shifts.reversed()
}
