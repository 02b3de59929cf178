// The bay as the searches see it, part of the way through a plan.
part proofs/key, proofs/loading, proofs/turns

import leb128
import ./bay { Bay, Container }
import ./crane { Crane, CraneRules, Kilograms, Lift }
import ./plan { Move, Plan }
import ./puzzle { State }
import ./solutions

// A container where it stands. `due` is its truck's turn, so it may leave once that many trucks
// have been served. If it stays in the bay, `truck` and `due` are the number of trucks. `soonest`
// is the least `due` from here down to the ground.
pub data Placed { truck: Size, due: Size, soonest: Size, weight: Kilograms }

// An extra lift, from one stack to another.
pub data Shift { from: Size, to: Size }

pub type Position {
  pub readonly stacks: List<List<Placed>>,
  pub readonly trucks: Size,
  pub readonly served: Size,
  pub readonly blockers: Int,  // how many of the containers are blockers
}
  claim @state().is_valid()
  claim @blockers == @state().blockers()

pub spec fn Position.state(self) -> State {
  State { stacks: @stacks, trucks: @trucks, served: @served }
}

// It has this container's weight, its truck, and that truck's turn.
pub spec fn Placed.stands_for(self, container: Container, bay: Bay) -> Bool {
  @weight == container.weight
    and @truck <= bay.pickups.size
    and @due == bay.turn_of(@truck)
    and every truck, name in bay.pickups { (name == container.name) == (truck == @truck) }
}

pub spec fn stand_for(placed: [List<Placed>], stacks: [List<Container>], bay: Bay) -> Bool {
  placed.size == stacks.size
    and (every at in 0..placed.size { placed[at].size == stacks[at].size })
    and every at in 0..placed.size, tier in 0..placed[at].size {
      placed[at][tier].stands_for(stacks[at][tier], bay)
    }
}

// The state is this bay before any lift.
pub spec fn is_start(state: State, bay: Bay) -> Bool {
  state.is_valid()
    and state.served == 0
    and state.trucks == bay.pickups.size
    and stand_for(state.stacks, bay.stacks, bay)
}

// A blocker stands above a container that's due before it, so it needs an extra lift.
pub fn Placed.is_blocker(self) -> Bool { @soonest < @due }

fn placed_on(stack: [Placed], truck: Size, due: Size, weight: Kilograms) -> Placed {
  soonest = if stack.last() is some(top) { min(top.soonest, due) } else { due }
  Placed { truck, due, soonest, weight }
}

// The bay before any lift, even one to a truck.
pub fn Position.new(bay: Bay) -> Position {
  claim is_start(result.state(), bay)

  trucks = bay.pickups.size
  truck_of = bay.trucks_by_name()
  var stacks = List<List<Placed>>()
  for containers in bay.stacks {
    var stack = List<Placed>()
    for tier, container in containers {
      invariant stack.size == tier and puzzle.is_stacked(stack)
      invariant every below in 0..tier { stack[below].stands_for(containers[below], bay) }

      truck = truck_of.get(container.name) else trucks
      due = bay.bookings.get(truck)?.turn else trucks
      stack.push(placed_on(stack, truck, due, container.weight))
    }

    stacks.push(stack)
  }

  proof start_keeps_turns(State { stacks, trucks, served: 0 }, bay)
  blockers = stacks.sum(stack => stack.count(placed => placed.is_blocker()))
  Position { stacks, trucks, served: 0, blockers }
}

pub fn Position.is_done(self) -> Bool { @served == @trucks }

// When the first container in a stack is due, or the number of trucks if none is.
pub fn Position.soonest(self, stack: Size) -> Size { @stacks[stack].last()?.soonest else @trucks }

pub fn Position.top(self, stack: Size) -> Placed {
  @stacks[stack].last() else panic("nothing is lifted from an empty stack")
}

// Asks Go.
pub fn Position.is_allowed(self, crane: Crane, move: Move) -> Bool {
  claim if move.to is some(to) {
    to == move.from or result == @state().can_shift(crane, move.from, to)
  } else {
    @state().has_top(move.from) and result == crane.can_lift(@state().top(move.from).weight)
  }

  var lift = Lift { weight: @top(move.from).weight, from: move.from, to: move.to, beneath: [] }
  if move.to is some(to) { lift.beneath = @stacks[to].map(placed => placed.weight) }
  CraneRules.check(crane, lift) == :allowed
}

pub fn Shift.as_move(self) -> Move { Move { from: @from, to: @to } }
pub fn Shift.reversed(self) -> Shift { Shift { from: @to, to: @from } }

// Asks Go about a lift that only its distance could rule out.
pub fn Shift.is_in_reach(self, crane: Crane) -> Bool {
  CraneRules.check(crane, Lift { weight: 0, from: @from, to: @to, beneath: [] }) == :allowed
}

spec fn apart(one: Int, other: Int) -> Int { max(one - other, other - one) }

// The stack is fewer stacks away than the one that the shift goes to, or as many and to its left.
spec fn Shift.passes(self, stack: Int) -> Bool {
  (near, far) = (apart(@from, stack), apart(@from, @to))
  near < far or (near == far and stack < @to)
}

// If the shift goes to an empty stack, these are the empty ones that it should rather go to, with
// the best first.
pub fn Position.nearer_stacks(self, shift: Shift) -> List<Size> {
  claim every stack in 0..@stacks.size {
    result.has(stack)
      == (@stacks[shift.to].is_empty() and @stacks[stack].is_empty() and shift.passes(stack))
  }

  claim every later in 0..result.size, earlier in 0..later {
    not Shift { ..shift, to: result[earlier] }.passes(result[later])
  }

  var nearer = List<Size>()
  if not @stacks[shift.to].is_empty() { return nearer }
  for distance in 0..@stacks.size {
    invariant every stack in nearer { apart(shift.from, stack) < distance }
    invariant every stack in 0..@stacks.size {
      nearer.has(stack) == (@stacks[stack].is_empty() and apart(shift.from, stack) < distance)
    }

    (left, right) = (shift.from - distance, shift.from + distance)
    if left == shift.to { return nearer }
    if @stacks.get(left)?.size == 0 { nearer.push(left) }
    if right == shift.to { return nearer }
    if @stacks.get(right)?.size == 0 { nearer.push(right) }
  }

  panic("a shift is between two of the bay's stacks")
}

// Makes the shift, whether or not the crane could.
pub fn Position.shift(edit self, shift: Shift) {
  claim (old self).state().has_top(shift.from) and shift.to < old @stacks.size
  claim @state() == (old self).state().shifted(shift.from, shift.to)

  proof if @state().has_top(shift.from) and shift.to < @stacks.size {
    puzzle.shifting_keeps_valid(@state(), shift.from, shift.to)
  }

  lifted = @stacks[shift.from].pop() else panic("nothing is lifted from an empty stack")
  placed = placed_on(@stacks[shift.to], lifted.truck, lifted.due, lifted.weight)
  @stacks[shift.to].push(placed)
  @blockers += Int(placed.is_blocker()) - Int(lifted.is_blocker())
}

fn is_due(stack: [Placed], served: Size) -> Bool { stack.last() is some(top) and top.due <= served }

// Loads a stack's top container if it's due and Go allows it.
fn Position.load_truck(edit self, crane: Crane, from: Size) -> Bool {
  spec before = (old self).state()
  claim result == before.can_load(crane, from)
  claim @state() == if result { before.loaded(from) } else { before }
  claim is_as_good(@state(), before, crane) and stays_in_bay(@state(), before)

  if not is_due(@stacks[from], @served) or @is_done() { return false }
  if not @is_allowed(crane, Move { from, to: none }) { return false }

  proof puzzle.loading_keeps_valid(@state(), from)
  proof loading_is_free(@state(), crane, from)
  _ = @stacks[from].pop()
  @served += 1
  true
}

// The two need just as many extra lifts.
pub spec fn is_as_good(state: State, other: State, crane: Crane) -> Bool {
  every lifts: Int {
    state.is_solvable(crane, lifts) == other.is_solvable(crane, lifts)
  }
}

// Loads every truck that can be loaded now. Waiting would never save a lift, since the rules never
// refuse one because a container has gone (see proofs/loading.stet).
//
// The searches use this, and not load_in_order, for their proofs' sake. They need to know that no
// truck is left that could be loaded, and this looks at every stack to show it. It's quicker too,
// since it builds no heap.
pub fn Position.load_trucks(edit self, crane: Crane) {
  claim is_as_good(@state(), (old self).state(), crane) and @state().loads_no_truck(crane)
  claim stays_in_bay(@state(), (old self).state())

  // Each turn starts from the left. The rest of a time slot's trucks are found in one sweep, since
  // starting again for each would take a huge time slot far past the time limit.
  var start = 0, must_go_back = false
  while not @is_done() {
    invariant must_go_back or every passed in 0..start { not @state().can_load(crane, passed) }

    offset = @stacks[start..].find_where(stack => is_due(stack, @served)) else {
      if not must_go_back { return }
      (start, must_go_back) = (0, false)
      continue
    }

    from = start + offset
    starts_turn = @top(from).due == @served
    if @load_truck(crane, from) {
      start = if starts_turn { 0 } else { from }
      must_go_back = start > 0
    } else {
      start = from + 1
    }
  }
}

// Where the searches start: the bay once the trucks that need no digging have gone.
pub fn Position.ready(bay: Bay) -> Position {
  claim solutions.speaks_for(result.state(), bay)
  claim result.state().loads_no_truck(bay.crane) and belongs_to(result.state(), bay)

  var start = Position.new(bay)
  spec before = start.state()
  proof start_belongs(before, bay)
  start.load_trucks(bay.crane)
  proof solutions.start_speaks_for(bay, before, start.state())
  start
}

// The position after a shift, and after the trucks that it lets in.
pub fn Position.after(self, crane: Crane, shift: Shift) -> Position {
  claim @state().has_top(shift.from) and shift.to < @stacks.size
  claim is_as_good(result.state(), @state().shifted(shift.from, shift.to), crane)
  claim result.state().loads_no_truck(crane) and stays_in_bay(result.state(), @state())

  var next = copy self
  next.shift(shift)
  proof shifting_stays(@state(), shift.from, shift.to)
  next.load_trucks(crane)
  next
}

// Two positions of a bay have the same key only if the same moves solve both. So it can't be a
// hash, but containers that stay and weigh the same needn't be told apart.
pub fn Position.key(self) -> List<u8> {
  claim result == key_of(@state())

  var key = List<u8>()
  for stack in @stacks {
    leb128.put(edit key, u64(stack.size))
    spec before = key
    for tier, placed in stack {
      invariant key == before + contents_key(stack[..tier], @trucks)

      leb128.put(edit key, u64(placed.truck))
      if placed.truck == @trucks { leb128.put(edit key, u64(placed.weight)) }
    }
  }

  key
}

// Loads the same trucks as load_trucks, but in the sheet's order: the lowest number that can go is
// next. The sweep in load_trucks would take a slot's trucks by where their containers stand.
//
// Trucks are numbered turn by turn, so if the lowest that's on top has to wait, so do the others.
// That isn't proved, and needn't be, since the replay checks these moves.
fn Position.load_in_order(edit self, crane: Crane, edit moves: List<Move>) {
  var tops = Heap<(Size, Size)>()
  for from, stack in @stacks {
    if stack.last() is some(top) { tops.push((top.truck, from), (a, b) => a < b) }
  }

  while tops.pop((a, b) => a < b) is some((_, from)) and @load_truck(crane, from) {
    moves.push(Move { from, to: none })
    if @stacks[from].last() is some(top) { tops.push((top.truck, from), (a, b) => a < b) }
  }
}

// Spells out a search's shifts as a plan's moves, with those that load the trucks.
pub fn moves_for(bay: Bay, shifts: [Shift]) -> List<Move> {
  var position = Position.new(bay), moves = List<Move>()
  position.load_in_order(bay.crane, edit moves)
  for shift in shifts {
    position.shift(shift)
    moves.push(shift.as_move())
    position.load_in_order(bay.crane, edit moves)
  }

  moves
}

// A plan's extra lifts, without the moves that load the trucks.
pub fn shifts_of(plan: Plan) -> List<Shift> {
  plan.moves.filter_map(move => move.to.map(to => Shift { from: move.from, to }))
}
