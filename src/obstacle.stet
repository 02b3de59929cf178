// Reasons that a bay is impossible which need no search. A search could only show the same by
// trying every position, and a bay of real size has too many.
part proofs/obstacle

import ./bay { Bay, Container }
import ./crane { Crane, CraneRules, Lift }
import ./plan
import ./position { Position, Placed }
import ./puzzle { State }
import ./solutions

pub type Obstacle =
  | too_heavy(Container)  // It's wanted, or on top of one that is, and the crane can't lift it.
  | no_room(Container)    // It's wanted, and the other stacks can't hold what's on top of it.
  | jammed                // Each order comes to one with no room, but not always the same one.

// Whether a container can be uncovered once this many trucks have gone. All that's still in the bay
// then has to be in the other stacks, apart from the container itself and those beneath it.
fn has_room(bay: Bay, containers: Int, gone: Size, tier: Size) -> Bool {
  proved require bay.crane.height >= 1
  claim result == (containers - gone <= tier + 1 + (bay.stacks.size - 1) * bay.crane.height)

  elsewhere = containers - gone - (tier + 1)
  elsewhere.ceil_div(bay.crane.height) < bay.stacks.size
}

// For each truck, the most that can be served before it, which is when it's the last of its turn.
fn most_ahead(bay: Bay) -> List<Size> {
  claim result.size == bay.pickups.size
  claim every truck, most in result { truck <= most and bay.turn_of(most + 1) == most + 1 }

  var ahead: List<Size> = List.filled_by(bay.bookings.size, truck => truck)
  for truck in reverse 1..ahead.size {
    invariant every other, most in ahead {
      if other < truck - 1 {
        most == other
      } else {
        other <= most and bay.turn_of(most + 1) == most + 1
      }
    }

    if bay.bookings[truck].turn < truck { ahead[truck - 1] = ahead[truck] }
  }

  ahead
}

// A container can't leave before its turn, nor before enough others have gone to make room. So the
// bay is jammed if there's a place in the order that too few of them are ready for.
fn is_jammed(bay: Bay, start: Position, containers: Int) -> Bool {
  proved require position.is_start(start.state(), bay), containers == start.state().containers()
  proved require bay.crane.height >= 1
  claim if result { plan.has_no_plan(bay) }

  if has_room(bay, containers, 0, 0) { return false }

  // This many have to go before one on the ground can be uncovered, and one fewer for each tier up.
  excess = containers - 1 - (bay.stacks.size - 1) * bay.crane.height
  var earliest = List<Int>()
  for stack in start.stacks {
    spec before = earliest
    for tier, placed in stack {
      invariant earliest == before + earliest_in(stack[..tier], excess)

      earliest.push(max(placed.due, excess - tier))
    }
  }

  earliest.sort()
  for gone in 0..start.trucks {
    if earliest[gone] > gone {
      proof jammed_bay(bay, start.state(), excess, earliest, gone)
      return true
    }
  }

  false
}

pub fn find(bay: Bay) -> Obstacle? {
  claim if result is not none { plan.has_no_plan(bay) }
  claim if result is some(:too_heavy(container)) { not bay.crane.can_lift(container.weight) }

  start = Position.new(bay)
  containers = bay.stacks.sum(stack => stack.size)
  ahead = most_ahead(bay)
  for from, stack in start.stacks {
    for tier, placed in stack {
      // Neither it nor anything beneath it is wanted, so it never has to move.
      if placed.soonest == start.trucks { continue }

      container = bay.stacks[from][tier]
      lift = Lift { weight: container.weight, from, to: none, beneath: [] }
      if CraneRules.check(bay.crane, lift) == :too_heavy {
        proof too_heavy_bay(bay, start.state(), from, tier)
        return :too_heavy(container)
      }

      if placed.truck < start.trucks and not has_room(bay, containers, ahead[placed.truck], tier) {
        proof crowded_bay(bay, start.state(), from, tier, ahead[placed.truck])
        return :no_room(container)
      }
    }
  }

  if containers > 0 and is_jammed(bay, start, containers) { :jammed } else { none }
}
