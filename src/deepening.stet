// Iterative deepening. Each pass searches depth first for a plan within a limit on extra lifts, and
// the next pass allows one more. It runs a step at a time, so its caller decides when to stop.
part proofs/deepening

import ./bay { Bay }
import ./bound
import ./crane { Crane }
import ./plan
import ./position { Position, Shift }
import ./puzzle { State }
import ./solutions

// The positions that are remembered take about this much memory at most. Past it, the search is
// still right, but repeats work, and may never run out of positions in an impossible bay.
pub const default_memory = 1 << 30
const bytes_per_visit = 120  // apart from the key

// A step passes over this many shifts at most, since a huge bay has billions and the caller can
// only stop between steps.
const max_skipped = 10_000

pub type Finding = shortest(List<Shift>) | no_plan

// The fewest lifts that a position has been reached in, and the limit of the last pass to do so.
data Visit { lifts: Size, limit: Int, state: ProofOnly<State> }

// A position on the current path. Its shifts are numbered, and those below `next` have been tried.
data Frame { position: Position, next: Size = 0 }

pub type Deepening {
  limit: Int,  // the most extra lifts that this pass allows
  crane: Crane,
  frames: List<Frame>,
  path: List<Shift> = [],  // the shifts between the frames
  was_cut: Bool = false,   // whether the limit has kept this pass from a position worth trying
  visits: Map<List<u8>, Visit> = Map(),
  memory_left: Int,
  goal: ProofOnly<Goal>,
}
  claim @goal.is_right() and @crane == @goal.bay.crane
  claim @frames.size == @path.size + 1 and @frames[0].position.state() == @goal.start

  // No solution has fewer extra lifts than the limit.
  claim not @goal.start.is_solvable(@crane, @limit - 1)

  // Each position on the path or in memory is this bay's, and isn't noted with so few lifts that a
  // solution through it would beat the shortest.
  claim every lifts, frame in @frames {
    @goal.has_reached(frame.position.state(), lifts)
      and frame.position.state().loads_no_truck(@crane)
  }

  claim every key, visit in @visits {
    key == position.key_of(visit.state)
      and @goal.has_reached(visit.state, visit.lifts)
      and visit.limit <= @limit
  }

  // This pass hasn't given up on any shortest solution, unless it was cut short of them all.
  claim if not @was_cut or @goal.fewest <= @limit {
    @goal.keeps_frames_open(@frames)
      and every _, visit in @visits { @goal.keeps_visit_open(visit, @frames, @limit) }
  }

  claim every method { @goal == old @goal }

pub spec fn Deepening.bay(self) -> Bay { @goal.bay }

pub fn Deepening.new(bay: Bay, memory: Int = default_memory) -> Deepening {
  claim result.bay() == bay

  start = Position.ready(bay)
  spec goal = goal_for(bay, start.state())
  proof has_a_promising_shift(goal, goal.start, 0)
  Deepening {
    limit: bound.lifts_needed(start),
    crane: bay.crane,
    frames: [Frame { position: start }],
    memory_left: memory,
    goal: proof_only(goal),
  }
}

// No plan has fewer extra lifts than this, by the first bound and the passes that have ended.
pub fn Deepening.lower_bound(self) -> Int {
  claim plan.needs_at_least(@bay(), result)

  @limit
}

// Takes one small step, and returns what the search has found if that ends it.
pub fn Deepening.step(edit self) -> Finding? {
  claim if result is some(:no_plan) { plan.has_no_plan(@bay()) }

  if @frames[@path.size].position.is_done() { return :shortest(@path) }
  if @next_shift() is some(shift) {
    @try_shift(shift)
    return none
  }

  if @frames[@path.size].has_shifts_left() { return none }
  if @path.pop() is not none {
    _ = @frames.pop()
    return none
  }

  // The pass is over. If the limit never held it back, it has been everywhere that the crane can
  // go.
  if not @was_cut { return :no_plan }
  proof within_limit(@goal, @limit)
  proof has_a_promising_shift(@goal, @goal.start, 0)
  @limit += 1
  @was_cut = false
  @frames[0].next = 0
  none
}

fn Frame.has_shifts_left(self) -> Bool { @next < @position.stacks.size * @position.stacks.size }

spec fn Frame.is_at(self, shift: Shift) -> Bool {
  width = @position.stacks.size
  @next < width * width
    and shift.from == @next / width
    and shift.to == @next % width
    and shift.from != shift.to
}

// Moves the last frame on, and returns a shift that's worth trying if it comes to one. Once a pass
// is known to have been cut, there's nothing to learn from a shift beyond the limit.
fn Deepening.next_shift(edit self) -> Shift? {
  claim @frames.size == old @frames.size
  claim @frames[@path.size].position == (old @frames)[@path.size].position
  claim if result is some(shift) {
    @frames[@path.size].is_at(shift)
  } else {
    @frames[@path.size].has_shifts_left()
      or not @goal.has_untried(
        @frames[@path.size].position.state(),
        @frames[@path.size].next,
        @path.size,
      )
  }

  spare = @limit - @frames.size
  edit frame = @frames[@path.size]
  width = frame.position.stacks.size
  spec state = frame.position.state()
  for _ in 0..max_skipped {
    if not frame.has_shifts_left() { break }

    shift = Shift { from: frame.next / width, to: frame.next % width }
    proof tries_next(@goal, state, frame.next, @path.size)
    if shift.from != shift.to and not frame.position.stacks[shift.from].is_empty() {
      if not @was_cut { return shift }
      blockers = bound.blockers_after(frame.position, shift)
      if blockers <= spare { return shift }
      proof bound_rules_out(@goal, state.shifted(shift.from, shift.to), blockers, @path.size + 1)
    }

    frame.next += 1
  }

  none
}

// Go is asked only after the bound, since a call costs more.
fn Deepening.try_shift(edit self, shift: Shift) {
  proved require @frames[@path.size].is_at(shift)

  lifts = @frames.size
  edit frame = @frames[lifts - 1]
  spec state = frame.position.state()
  proof tries_next(@goal, state, frame.next, lifts - 1)
  frame.next += 1

  needed = bound.lifts_needed_after(edit frame.position, shift)
  proof bound_rules_out(@goal, state.shifted(shift.from, shift.to), needed, lifts)
  is_within_limit = lifts + needed <= @limit
  if not is_within_limit and @was_cut { return }
  if not frame.position.is_allowed(@crane, shift.as_move()) { return }

  next = frame.position.after(@crane, shift)
  key = next.key()
  proof shift_is_no_shortcut(@goal, state, shift.from, shift.to, lifts - 1)
  prove @goal.is_promising(next.state(), lifts)
    == @goal.is_promising_shift(state, shift.from, shift.to, lifts - 1)

  // No shortest plan goes the long way round to a position, and no pass needs to search one twice.
  if @visits.get(key) is some(visit) {
    proof seen_before(@goal, visit, next.state(), lifts)
    if visit.lifts < lifts or (visit.lifts == lifts and visit.limit == @limit) { return }
  }

  if not is_within_limit {
    @was_cut = true
    return
  }

  proof has_a_promising_shift(@goal, next.state(), lifts)
  visit = Visit { lifts, limit: @limit, state: proof_only(next.state()) }
  @path.push(shift)
  @frames.push(Frame { position: next })
  @remember(key, visit)
}

fn Deepening.remember(edit self, take key: List<u8>, visit: Visit) {
  proved require key == position.key_of(visit.state)
  proved require visit.limit == @limit
    and visit.lifts == @path.size
    and visit.state == @frames[@path.size].position.state()

  if edit @visits.get(key) is some(known) {
    known = visit
  } else if @memory_left > 0 {
    @memory_left -= key.size + bytes_per_visit
    @visits[key] = visit
  }
}
