// Iterative deepening. Each pass searches depth first for a plan within a limit on extra lifts, and
// the next pass allows one more. It runs a step at a time, so its caller decides when to stop.
import ./bay { Bay }
import ./bound
import ./crane { Crane }
import ./position { Position, Shift }

// The positions that are remembered take about this much memory at most. Past it, the search is
// still right, but repeats work, and may never run out of positions in an impossible bay.
const default_memory = 1 << 30
const bytes_per_visit = 120  // apart from the key

pub type Finding = shortest(List<Shift>) | no_plan

// The fewest lifts that a position has been reached in, and the limit of the last pass to do so.
data Visit { lifts: Int, limit: Int }

// A position on the current path. Its shifts are numbered, and those below `next` have been tried.
data Frame { position: Position, next: Size = 0 }

pub type Deepening {
  limit: Int,  // the most extra lifts that this pass allows
  crane: Crane,
  start: Position,
  frames: List<Frame>,
  path: List<Shift> = [],  // the shifts between the frames
  was_cut: Bool = false,   // whether the limit has kept this pass from a position worth trying
  visits: Map<List<u8>, Visit> = Map(),
  memory_left: Int,
}

pub fn Deepening.new(bay: Bay, memory: Int = default_memory) -> Deepening {
  start = Position.ready(bay)
  Deepening {
    limit: bound.lifts_needed(start),
    crane: bay.crane,
    frames: [Frame { position: start }],
    start,
    memory_left: memory,
  }
}

// No plan has fewer extra lifts than this, by the first bound and the passes that have ended.
pub fn Deepening.lower_bound(self) -> Int { @limit }

// Takes one small step, and returns what the search has found if that ends it.
pub fn Deepening.step(edit self) -> Finding? {
  if @start.is_done() { return :shortest([]) }
  if @next_shift() is some(shift) { return @try_shift(shift) }

  _ = @frames.pop()
  if @path.pop() is not none { return none }

  // The pass is over. If the limit never held it back, it has been everywhere that the crane can
  // go.
  if not @was_cut { return :no_plan }
  @limit += 1
  @was_cut = false
  @frames.push(Frame { position: @start })
  none
}

// Once a pass is known to have been cut, there's nothing to learn from a shift beyond the limit.
fn Deepening.next_shift(edit self) -> Shift? {
  spare = @limit - @frames.size
  edit frame = @frames[@frames.size - 1]
  width = frame.position.stacks.size
  while frame.next < width * width {
    shift = Shift { from: frame.next / width, to: frame.next % width }
    frame.next += 1
    if shift.from == shift.to or frame.position.stacks[shift.from].is_empty() { continue }
    if not @was_cut or bound.blockers_after(frame.position, shift) <= spare { return shift }
  }

  none
}

// Go is asked only after the bound, since a call costs more.
fn Deepening.try_shift(edit self, shift: Shift) -> Finding? {
  lifts = @frames.size
  edit position = @frames[lifts - 1].position
  is_within_limit = lifts + bound.lifts_needed_after(edit position, shift) <= @limit
  if not is_within_limit and @was_cut { return none }
  if not position.is_allowed(@crane, shift.as_move()) { return none }

  next = position.after(@crane, shift)
  key = next.key()

  // No shortest plan goes the long way round to a position, and no pass needs to search one twice.
  if @visits.get(key) is some(visit) {
    if visit.lifts < lifts or visit == (Visit { lifts, limit: @limit }) { return none }
  }

  if not is_within_limit {
    @was_cut = true
    return none
  }

  @path.push(shift)
  if next.is_done() { return :shortest(@path) }
  @remember(key, Visit { lifts, limit: @limit })
  @frames.push(Frame { position: next })
  none
}

fn Deepening.remember(edit self, take key: List<u8>, visit: Visit) {
  if edit @visits.get(key) is some(known) {
    known = visit
  } else if @memory_left > 0 {
    @memory_left -= key.size + bytes_per_visit
    @visits[key] = visit
  }
}
