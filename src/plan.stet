// A plan, and the replay that's the only way to make one. The searches only propose moves.
part proofs/order

import ./bay { Bay, Container }
import ./crane { Crane, CraneRules, Lift, Ruling }

// Lifts the top container of stack `from` to stack `to`, or to its truck if that's none.
pub data Move { from: Size, to: Size? }

pub type Stacks = List<List<Container>>

pub type Fault = no_such_lift(Move) | wrong_container(Move) | refused(Move, Ruling) | truck_unserved

pub type Plan {
  pub readonly bay: Bay,
  pub readonly moves: List<Move>,
  pub readonly order: List<Size>,  // the trucks, in the order that the moves load them
}
  claim is_plan(@bay, @moves)
  claim are_trucks_for(@order, loaded(@bay.stacks, @moves), @bay)

// What it means for moves to be a plan for a bay.
pub spec fn is_plan(bay: Bay, moves: [Move]) -> Bool {
  (every at, move in moves {
    is_legal(bay.crane, stacks_after(bay.stacks, moves[..at]), move)
  }) and is_allowed_order(bay, loaded(bay.stacks, moves))
}

// The containers leave as they're written, except that those of one turn may change places.
pub spec fn is_allowed_order(bay: Bay, names: [Text]) -> Bool {
  names.size == bay.pickups.size and is_allowed_so_far(bay, names)
}

spec fn is_allowed_so_far(bay: Bay, names: [Text]) -> Bool {
  names.all_distinct(name => name) and every place, name in names { may_leave(bay, name, place) }
}

// The container's truck has the same turn as the one that's written in this place.
pub spec fn may_leave(bay: Bay, name: Text, place: Int) -> Bool {
  0 <= place < bay.pickups.size and any truck in 0..bay.pickups.size {
    bay.pickups[truck] == name and bay.bookings[truck].turn == bay.bookings[place].turn
  }
}

pub spec fn are_trucks_for(order: [Size], names: [Text], bay: Bay) -> Bool {
  order.size == names.size and every place, truck in order {
    truck < bay.pickups.size and bay.pickups[truck] == names[place]
  }
}

pub spec fn extra_lifts_in(moves: [Move]) -> Int { moves.count(move => move.to is not none) }

// These two are about every list of moves, whether or not a search would try it.
pub spec fn needs_at_least(bay: Bay, extra_lifts: Int) -> Bool {
  opaque
  every moves: List<Move> {
    if is_plan(bay, moves) { extra_lifts_in(moves) >= extra_lifts }
  }
}

pub spec fn has_no_plan(bay: Bay) -> Bool {
  opaque
  every moves: List<Move> { not is_plan(bay, moves) }
}

// The move takes a container that's on top of a stack, and the crane's rules allow it.
pub spec fn is_legal(crane: Crane, stacks: [List<Container>], move: Move) -> Bool {
  if not is_possible(stacks, move) { return false }
  weight = top(stacks[move.from]).weight
  to = move.to else return crane.can_lift(weight)
  crane.can_move(weight, move.from, to, stacks[to].map(below => below.weight))
}

pub spec fn is_possible(stacks: [List<Container>], move: Move) -> Bool {
  move.from < stacks.size
    and stacks[move.from].size > 0
    and (if move.to is some(to) { to < stacks.size and to != move.from } else { true })
}

spec fn top(stack: [Container]) -> Container {
  require stack.size > 0

  stack[stack.size - 1]
}

pub spec fn moved(stacks: [List<Container>], move: Move) -> [List<Container>] {
  if not is_possible(stacks, move) { return stacks }
  source = stacks[move.from]
  lifted = stacks.with_item_at(move.from, source[..source.size - 1])
  to = move.to else return lifted
  lifted.with_item_at(to, stacks[to] + [top(source)])
}

pub spec fn stacks_after(start: [List<Container>], moves: [Move]) -> [List<Container>] {
  last = moves.last() else return start
  moved(stacks_after(start, moves[..moves.size - 1]), last)
}

// The names of the containers that the moves put on trucks.
pub spec fn loaded(start: [List<Container>], moves: [Move]) -> [Text] {
  last = moves.last() else return []
  earlier = moves[..moves.size - 1]
  stacks = stacks_after(start, earlier)
  if last.to is not none or not is_possible(stacks, last) { return loaded(start, earlier) }
  loaded(start, earlier) + [top(stacks[last.from]).name]
}

// Whether the lift that Go is asked about is this move, in these stacks.
spec fn describes(lift: Lift, stacks: [List<Container>], move: Move) -> Bool {
  is_possible(stacks, move)
    and lift.from == move.from
    and lift.to == move.to
    and lift.weight == top(stacks[move.from]).weight
    and (if move.to is some(to) { lift.beneath == stacks[to].map(it => it.weight) } else { true })
}

// Makes the move, and returns the container that was lifted. The replay can share this with the
// code that it checks, since it's proved to do just what `moved` says.
pub fn apply(edit stacks: Stacks, move: Move) -> Container {
  claim move.from < old stacks.size and (old stacks)[move.from].size > 0
  claim stacks == moved(old stacks, move) and result == top((old stacks)[move.from])

  container = stacks[move.from].pop() else panic("nothing is lifted from an empty stack")
  if move.to is some(to) { stacks[to].push(container) }
  container
}

// Returns none if the move has nothing to lift, or nowhere to go.
fn lift_for(stacks: Stacks, move: Move) -> Lift? {
  claim (result is not none) == is_possible(stacks, move)
  claim if result is some(lift) { describes(lift, stacks, move) }

  container = try (try stacks.get(move.from)).last()
  var lift = Lift { weight: container.weight, from: move.from, to: move.to, beneath: [] }
  if move.to is some(to) {
    if to == move.from { return none }
    lift.beneath = (try stacks.get(to)).map(below => below.weight)
  }

  lift
}

pub fn Plan.replay(bay: Bay, moves: [Move]) -> Plan {
  claim if succeeds { result.bay == bay and result.moves == moves }

  claim succeeds == is_plan(bay, moves)
  claim before apply(current, move) { is_possible(current, move) }

  // Go was asked about every move, with this bay's crane, and allowed it.
  claim if succeeds {
    every at, move in moves {
      any CraneRules.check(crane, lift) returned ruling {
        ruling == :allowed
          and crane == bay.crane
          and describes(lift, stacks_after(bay.stacks, moves[..at]), move)
      }
    }
  }

  var stacks = copy bay.stacks, waiting = bay.trucks_by_name(), order = List<Size>()
  for at, move in moves {
    invariant stacks == stacks_after(bay.stacks, moves[..at])
    invariant every earlier in 0..at {
      is_legal(bay.crane, stacks_after(bay.stacks, moves[..earlier]), moves[earlier])
    }

    invariant order.size <= bay.pickups.size
    invariant are_trucks_for(order, loaded(bay.stacks, moves[..at]), bay)
    invariant is_allowed_so_far(bay, loaded(bay.stacks, moves[..at]))
    invariant every name, truck in waiting {
      truck < bay.pickups.size
        and bay.pickups[truck] == name
        and not loaded(bay.stacks, moves[..at]).has(name)
    }

    invariant every name in bay.pickups {
      waiting.has(name) or loaded(bay.stacks, moves[..at]).has(name)
    }

    lift = lift_for(stacks, move) else fail Fault.no_such_lift(move)
    ruling = CraneRules.check(bay.crane, lift)
    if ruling != :allowed { fail Fault.refused(move, ruling) }

    container = apply(edit stacks, move)
    if move.to is none {
      proof loaded_grows(bay.stacks, moves, at + 1)
      truck = waiting.swap_remove(container.name) else fail Fault.wrong_container(move)
      if bay.bookings.get(order.size)?.turn != bay.bookings[truck].turn {
        fail Fault.wrong_container(move)
      }

      order.push(truck)
    }
  }

  if order.size < bay.pickups.size { fail Fault.truck_unserved }
  Plan { bay, moves, order }
}

// The lifts that don't load a truck.
pub fn Plan.extra_lifts(self) -> Int {
  claim result == extra_lifts_in(@moves)

  // Each of the other lifts serves one truck.
  claim result == @moves.size - @bay.pickups.size

  proof each_truck_takes_a_lift(@bay, @moves)
  @moves.count(move => move.to is not none)
}

// What the drivers expect of an order: each is served once, and none jumps ahead of an earlier
// turn.
spec fn is_fair(order: [Size], bay: Bay) -> Bool {
  order.size == bay.pickups.size
    and order.all_distinct(truck => truck)
    and (every truck in order { truck < bay.pickups.size })
    and every later in 0..order.size, earlier in 0..later {
      bay.turn_of(order[earlier]) <= bay.turn_of(order[later])
    }
}

// No plan leaves a truck unserved, or serves it before one that's booked ahead of it.
pub proof fn every_plan_is_fair(plan: Plan) {
  claim is_fair(plan.order, plan.bay)
  claim every truck in 0..plan.bay.pickups.size { plan.order.has(truck) }

  pigeonhole_in_range(plan.order, truck => truck, 0, plan.bay.pickups.size)
}

// Nor does is_plan leave out an order that's fair, so a verdict speaks of them all.
pub proof fn every_fair_order_is_allowed(bay: Bay, order: [Size], names: [Text]) {
  require is_fair(order, bay), are_trucks_for(order, names, bay)
  claim is_allowed_order(bay, names)

  prove every place in 0..names.size { may_leave(bay, names[place], place) } by {
    keeps_its_place(bay, order, place)
  }
}

pub proof fn each_truck_takes_a_lift(bay: Bay, moves: [Move]) {
  require every at, move in moves { is_possible(stacks_after(bay.stacks, moves[..at]), move) }
  claim loaded(bay.stacks, moves).size + extra_lifts_in(moves) == moves.size
}

// A container that has left on a truck stays gone.
pub proof fn loaded_grows(start: [List<Container>], moves: [Move], at: Int) {
  require 0 <= at <= moves.size
  claim loaded(start, moves[..at]).is_prefix_of(loaded(start, moves))
}
