// Sends a plan's lifts to the nearest empty stacks, where that costs no extra lift. The searches
// can't just leave out the farther ones, since a crane with a short reach may need them.
import ./bay { Bay }
import ./crane { Crane, CraneRules, Lift }
import ./position { Position, Shift }

// Asks Go about a lift that only its distance could rule out.
fn is_in_reach(crane: Crane, shift: Shift) -> Bool {
  lift = Lift { weight: 0, from: shift.from, to: shift.to, beneath: [] }
  CraneRules.check(crane, lift) == :allowed
}

fn traded(stack: Size, one: Size, other: Size) -> Size {
  if stack == one { other } else if stack == other { one } else { stack }
}

// Has the first shift go to `to`, by letting two empty stacks trade places from there on. Each
// container still lands on the same ones, so only reach can stand in the way.
fn redirected(crane: Crane, shifts: [Shift], to: Size) -> List<Shift>? {
  far = shifts[0].to
  var changed = List<Shift>()
  for shift in shifts {
    next = Shift { from: traded(shift.from, far, to), to: traded(shift.to, far, to) }
    if next != shift and not is_in_reach(crane, next) { return none }
    changed.push(next)
  }

  changed
}

// The same containers are lifted in the same order, to empty stacks as near as reach allows.
pub fn prefer(bay: Bay, take shifts: List<Shift>) -> List<Shift> {
  // A trade can bring an earlier one within reach, so it goes round until there are no more.
  loop {
    var position = Position.ready(bay), has_traded = false
    for at in 0..shifts.size {
      for to in position.nearer_stacks(shifts[at]) {
        rest = redirected(bay.crane, shifts[at..], to) else continue
        shifts = shifts[..at] + rest
        has_traded = true
        break
      }

      position = position.after(bay.crane, shifts[at])
    }

    if not has_traded { return shifts }
  }
}
