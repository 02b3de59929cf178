// Sends a plan's lifts to the nearest empty stacks, where that costs no extra lift. The searches
// can't just leave out the farther ones, since a crane with a short reach may need them.
import ./bay { Bay }
import ./beam { Aim, Beam }
import ./bound
import ./crane { Crane }
import ./position { Position, Shift }

const beam_widths = [1, 4, 16, 64, 256, 1024]

// In a bay up to this size, every way to keep to the nearest stacks is tried.
const max_small_stacks = 8
const max_small_containers = 14

// This many positions take a few hundred megabytes. Past it, that search just repeats work.
const max_remembered = 1 << 21

fn traded(stack: Size, one: Size, other: Size) -> Size {
  if stack == one { other } else if stack == other { one } else { stack }
}

// Has the first shift go to `to`, by letting two empty stacks trade places from there on. Each
// container still lands on the same ones, so only reach can stand in the way.
fn redirected(crane: Crane, shifts: [Shift], to: Size) -> List<Shift>? {
  claim if result is some(same_lifts) { same_lifts.size == shifts.size }

  far = shifts[0].to
  var changed = List<Shift>()
  for shift in shifts {
    next = Shift { from: traded(shift.from, far, to), to: traded(shift.to, far, to) }
    if next != shift and not next.is_in_reach(crane) { return none }
    changed.push(next)
  }

  changed
}

// The same containers are lifted in the same order, to empty stacks as near as reach allows.
fn trade_stacks(bay: Bay, take shifts: List<Shift>) -> List<Shift> {
  claim result.size == (old shifts).size

  // A trade can bring an earlier one within reach, so it goes round until there are no more.
  loop {
    var position = Position.ready(bay), has_traded = false
    for at in 0..shifts.size {
      for to in position.nearer_stacks(shifts[at]) {
        rest = redirected(bay.crane, shifts[at..], to) else continue
        shifts = shifts[..at] + rest
        has_traded = true
        break
      }

      position = position.after(bay.crane, shifts[at])
    }

    if not has_traded { return shifts }
  }
}

// Searches for other lifts, where trading stacks has left one that passes a nearer stack. It keeps
// the lifts before that one if it can, and otherwise wants a plan that passes none.
fn replanned<E>(
  bay: Bay,
  shifts: [Shift],
  aim: Aim,
  width: Size,
  on_step: fn() fails E,
) -> List<Shift>? {
  claim if succeeds and result is some(better) { better.size <= shifts.size }

  var position = Position.ready(bay)
  for at, shift in shifts {
    for to in position.nearer_stacks(shift) {
      on_step()
      nearer = Shift { ..shift, to }
      beam = Beam { aim, width, max_lifts: shifts.size - at - 1 }
      rest = beam.search_from(bay.crane, position.after(bay.crane, nearer), on_step) else continue
      return shifts[..at] + [nearer] + rest
    }

    position = position.after(bay.crane, shift)
  }

  Beam { aim, width, max_lifts: shifts.size, nearest_only: true }.search(bay, on_step)
}

fn passes_none(bay: Bay, shifts: [Shift]) -> Bool {
  var position = Position.ready(bay)
  for shift in shifts {
    if not position.nearer_stacks(shift).is_empty() { return false }
    position = position.after(bay.crane, shift)
  }

  true
}

// Trading stacks is quick, and is always done. Unless reach gets in its way, there's nothing left
// to search for. The search calls `on_step` before each step, and settles for what it has if that
// fails.
pub fn prefer<E>(bay: Bay, found: [Shift], on_step: fn() fails E) -> List<Shift> {
  // A nearer stack never costs a lift.
  claim result.size <= found.size

  var shifts = trade_stacks(bay, found)
  for width in beam_widths {
    for aim in Aim.all {
      loop {
        if passes_none(bay, shifts) { return shifts }
        better = replanned(bay, shifts, aim, width, on_step) catch _ { return shifts }
        shifts = trade_stacks(bay, better else break)
      }
    }
  }

  shifts
}

// A position on the current path, and the shifts that have yet to be tried from it, last first.
data Branch { position: Position, untried: List<Shift> }

fn branch_at(take position: Position) -> Branch {
  var untried = List<Shift>()
  for from, stack in reverse position.stacks {
    for to in reverse 0..position.stacks.size {
      shift = Shift { from, to }
      if stack.is_empty() or to == from or not position.nearer_stacks(shift).is_empty() { continue }
      untried.push(shift)
    }
  }

  Branch { position, untried }
}

// Searches depth first through every plan of up to this many extra lifts that passes no stack.
fn plan_passing_none(bay: Bay, max_lifts: Size, is_time_up: fn() -> Bool) -> List<Shift>? {
  claim if result is some(shifts) { shifts.size <= max_lifts }

  var branches: List<Branch> = [branch_at(Position.ready(bay))], path = List<Shift>()
  var fewest_to = Map<List<u8>, Int>()
  while not branches[path.size].position.is_done() {
    if is_time_up() { return none }

    edit branch = branches[path.size]
    shift = branch.untried.pop() else {
      _ = try path.pop()
      _ = branches.pop()
      continue
    }

    lifts = path.size + 1
    if lifts + bound.lifts_needed_after(edit branch.position, shift) > max_lifts { continue }
    if not branch.position.is_allowed(bay.crane, shift.as_move()) { continue }

    next = branch.position.after(bay.crane, shift)
    key = next.key()
    if fewest_to.get(key) is some(known) and known <= lifts { continue }
    if fewest_to.size < max_remembered { fewest_to[key] = lifts }
    path.push(shift)
    branches.push(branch_at(next))
  }

  path
}

// If a small bay's plan passes a nearer stack, finds one that's no longer and passes none. It only
// misses one if time runs out.
pub fn insist(bay: Bay, shifts: [Shift], is_time_up: fn() -> Bool) -> List<Shift>? {
  claim if result is some(nearer) { nearer.size <= shifts.size }

  is_small = bay.stacks.size <= max_small_stacks
    and bay.stacks.sum(stack => stack.size) <= max_small_containers

  if not is_small or passes_none(bay, shifts) { return none }
  plan_passing_none(bay, shifts.size, is_time_up)
}
