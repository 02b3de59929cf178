// Lower bounds on the extra lifts that a position still needs. They ignore the crane's rules, which
// can only make a plan longer. One that's too high would have a longer plan called shortest.
part proofs/bound

import ./crane { Crane }
import ./position { Position, Shift, Placed }
import ./puzzle { State }

// No crane can serve the trucks with fewer extra lifts than this.
pub spec fn is_bound(state: State, needed: Int) -> Bool {
  every crane: Crane { not state.is_solvable(crane, needed - 1) }
}

// One lift for each blocker, and one more for each blocked layer.
pub fn lifts_needed(position: Position) -> Int {
  claim is_bound(position.state(), result) and result >= 0

  position.blockers + blocked_layers(position)
}

// The same, after a shift. It leaves the position as it was, and edits it only to save a copy.
pub fn lifts_needed_after(edit position: Position, shift: Shift) -> Int {
  spec before = (old position).state()
  claim position == old position and result >= 0
  claim before.has_top(shift.from)
    and shift.to < before.stacks.size
    and is_bound(before.shifted(shift.from, shift.to), result)

  position.shift(shift)
  needed = lifts_needed(position)
  position.shift(shift.reversed())
  proof puzzle.shifting_back(before, shift.from, shift.to)
  needed
}

// The blockers that there would be after a shift. It's weaker than lifts_needed, but much quicker.
pub fn blockers_after(position: Position, shift: Shift) -> Int {
  spec before = position.state()
  claim before.has_top(shift.from) and shift.to < before.stacks.size
  claim if shift.from != shift.to { is_bound(before.shifted(shift.from, shift.to), result) }

  lifted = position.top(shift.from)
  will_block = position.soonest(shift.to) < lifted.due
  proof puzzle.shifting_keeps_valid(before, shift.from, shift.to)
  proof layers_bound(before.shifted(shift.from, shift.to), [])
  position.blockers + Int(will_block) - Int(lifted.is_blocker())
}

// A layer is one container from every stack. It's blocked if
// - some container beneath it is due before all of those in it, and
// - for each blocker in it, every stack holds one that's due sooner, in the layer or beneath it.
//
// By the first, one of the layer has to be shifted before any of them leaves. If the first to be
// shifted isn't a blocker, that lift hasn't been counted. If it is, then by the second it lands as
// a blocker again, and needs another. Layers that share no container each add a lift, so this peels
// them off from the top. The idea is from Jin and Tanaka's exact algorithm for this problem (2023).
fn blocked_layers(position: Position) -> Int {
  spec state = position.state()
  claim is_bound(state, position.blockers + result) and result >= 0

  var heights = position.stacks.map(stack => stack.size), layers = 0
  spec var found: List<List<Int>> = []
  loop {
    invariant found.size == layers and are_blocked(state, found)
    invariant every layer in found { is_below(heights, layer) }

    var first_due = position.trucks, last_due = 0
    for at, stack in position.stacks {
      invariant every seen in 0..at {
        heights[seen] > 0 and first_due <= placed_at(state, heights, seen).soonest <= last_due
      }

      invariant first_due == position.trucks
        or any seen in 0..at { placed_at(state, heights, seen).soonest == first_due }

      if heights[at] == 0 {
        proof layers_bound(state, found)
        return layers
      }

      soonest = stack[heights[at] - 1].soonest
      first_due = min(first_due, soonest)
      last_due = max(last_due, soonest)
    }

    // Step down past each container that breaks one of the two conditions.
    spec layer = heights
    var is_blocked = true
    for at, stack in position.stacks {
      invariant every other in 0..layer.size {
        heights[other] == layer[other]
          or (other < at and not is_blocked and heights[other] == layer[other] - 1)
      }

      placed = stack[heights[at] - 1]
      if placed.due == first_due or (placed.is_blocker() and placed.due <= last_due) {
        heights[at] -= 1
        is_blocked = false
      }
    }

    if is_blocked {
      proof layer_is_blocked(state, layer, first_due, last_due)
      spec found = found + [layer]
      layers += 1
      for edit height in heights { height -= 1 }
    }
  }
}
