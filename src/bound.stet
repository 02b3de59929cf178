// Lower bounds on the extra lifts that a position still needs. They ignore the crane's rules, which
// can only make a plan longer. One that's too high would have a longer plan called shortest.
import ./position { Position, Shift }

// One lift for each blocker, and one more for each blocked layer.
pub fn lifts_needed(position: Position) -> Int { position.blockers + blocked_layers(position) }

// The same, after a shift. It leaves the position as it was, and edits it only to save a copy.
pub fn lifts_needed_after(edit position: Position, shift: Shift) -> Int {
  position.shift(shift)
  needed = lifts_needed(position)
  position.shift(shift.reversed())
  needed
}

// The blockers that there would be after a shift. It's weaker than lifts_needed, but much quicker.
pub fn blockers_after(position: Position, shift: Shift) -> Int {
  lifted = position.top(shift.from)
  will_block = position.soonest(shift.to) < lifted.due
  position.blockers + Int(will_block) - Int(lifted.is_blocker())
}

// A layer is one container from every stack. It's blocked if
// - some container beneath it is due before all of those in it, and
// - for each blocker in it, every stack holds one that's due sooner, in the layer or beneath it.
//
// By the first, one of the layer has to be shifted before any of them leaves. If the first to be
// shifted isn't a blocker, that lift hasn't been counted. If it is, then by the second it lands as
// a blocker again, and needs another. Layers that share no container each add a lift, so this peels
// them off from the top. The idea is from Jin and Tanaka's exact algorithm for this problem (2023).
fn blocked_layers(position: Position) -> Int {
  var heights = position.stacks.map(stack => stack.size), layers = 0
  loop {
    var first_due = position.trucks, last_due = 0
    for at, stack in position.stacks {
      if heights[at] == 0 { return layers }
      soonest = stack[heights[at] - 1].soonest
      first_due = min(first_due, soonest)
      last_due = max(last_due, soonest)
    }

    // Step down past each container that breaks one of the two conditions.
    var is_blocked = true
    for at, stack in position.stacks {
      slot = stack[heights[at] - 1]
      if slot.due == first_due or (slot.is_blocker() and slot.due <= last_due) {
        heights[at] -= 1
        is_blocked = false
      }
    }

    if is_blocked {
      layers += 1
      for edit height in heights { height -= 1 }
    }
  }
}
