// A beam search, which finds good plans quickly but proves nothing. After each lift it keeps only
// the positions that look best.
import ./bay { Bay }
import ./bound
import ./crane { Crane }
import ./position { Position, Shift }

// A beam tries only this many stacks to either side, which is all of any real bay. Ranking every
// pair of stacks in a huge one would take gigabytes, and run far past the time limit.
const max_distance = 40

// What makes a position look good.
pub type Aim =
  | dig   // being furthest through the pickups, which tends to find some plan
  | tidy  // needing the fewest more lifts, which tends to find a short one

pub data Beam {
  aim: Aim,
  width: Size,                 // how many positions it keeps
  max_lifts: Int,              // Longer plans aren't wanted.
  nearest_only: Bool = false,  // whether it leaves out all but the nearest empty stack
}

// Of two ranks, the lower is the more promising.
type Rank = (Int, Int, Int)

data Node { position: Position, key: List<u8>, shifts: List<Shift>, rank: Rank }

fn Aim.rank_shift(self, position: Position, shift: Shift) -> Rank {
  blockers = bound.blockers_after(position, shift)
  is_detour = Int(position.soonest(shift.from) > position.served)

  // The best place is on a container that's due just after it, and failing that, just before it.
  gap = (position.soonest(shift.to) - position.top(shift.from).due).abs()
  match self {
    :dig => (is_detour, blockers, gap)
    :tidy => (blockers, is_detour, gap)
  }
}

fn Aim.rank_position(self, position: Position, needed: Int) -> Rank {
  var cover = 0, room = 0
  for at, stack in position.stacks {
    room += position.soonest(at)
    cover += stack.count(placed => placed.soonest <= position.served)
  }

  match self {
    :dig => (-position.served, cover + needed, -room)
    :tidy => (needed, -room, cover)
  }
}

// The shifts from a position, with the most promising first.
fn Aim.shifts_from(self, position: Position) -> List<Shift> {
  var ranked = List<(Rank, Shift)>()
  for from, stack in position.stacks {
    for to in max(from - max_distance, 0)..min(from + max_distance + 1, position.stacks.size) {
      if stack.is_empty() or to == from { continue }
      ranked.push((@rank_shift(position, Shift { from, to }), Shift { from, to }))
    }
  }

  ranked.sort_by(((rank, _)) => rank)
  ranked.map(((_, shift)) => shift)
}

// A node's most promising children. A wider beam also tries more of them.
fn Beam.children<E>(
  self,
  crane: Crane,
  node: Node,
  seen: Set<List<u8>>,
  on_step: fn() fails E,
) -> List<Node> {
  claim if succeeds {
    every child in result { child.shifts.size <= @max_lifts }
  }

  spare = @max_lifts - node.shifts.size - 1
  var children = List<Node>()
  for shift in @aim.shifts_from(node.position) {
    on_step()
    if bound.blockers_after(node.position, shift) > spare { continue }
    if @nearest_only and not node.position.nearer_stacks(shift).is_empty() { continue }
    if not node.position.is_allowed(crane, shift.as_move()) { continue }

    position = node.position.after(crane, shift)
    needed = bound.lifts_needed(position)
    key = position.key()
    if needed > spare or seen.has(key) { continue }

    rank = @aim.rank_position(position, needed)
    children.push(Node { position, key, shifts: node.shifts + [shift], rank })
    if children.size == 4 + @width.isqrt() { break }
  }

  children
}

fn Beam.keep_best(self, edit nodes: List<Node>) {
  var keys = Set<List<u8>>()
  nodes.sort_by(node => node.rank)
  nodes.retain(node => keys.add(node.key))
  nodes.truncate(@width)
}

// Calls `on_step` before each shift that it considers. If that fails, the search stops.
pub fn Beam.search<E>(self, bay: Bay, on_step: fn() fails E) -> List<Shift>? {
  @search_from(bay.crane, Position.ready(bay), on_step)
}

pub fn Beam.search_from<E>(
  self,
  crane: Crane,
  take start: Position,
  on_step: fn() fails E,
) -> List<Shift>? {
  claim if succeeds and result is some(shifts) { shifts.size <= max(@max_lifts, 0) }

  var nodes: List<Node> = [Node { position: start, key: start.key(), shifts: [], rank: (0, 0, 0) }]
  var seen = Set<List<u8>>()

  while not nodes.is_empty() {
    invariant every node in nodes { node.shifts.size <= max(@max_lifts, 0) }

    for node in nodes {
      if node.position.is_done() { return node.shifts }
      seen.add(node.key)
    }

    var next = List<Node>()
    for node in nodes {
      invariant every child in next { child.shifts.size <= @max_lifts }

      next.append(@children(crane, node, seen, on_step))
      if next.size > 4 * @width { @keep_best(edit next) }  // This only saves memory.
    }

    @keep_best(edit next)
    nodes = next
  }

  none
}
