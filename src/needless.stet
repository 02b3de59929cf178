// Strikes off a plan's needless lifts. A lift is needless if its container could stay put until a
// later lift takes it from there, and every other lift would still be allowed.
import ./bay { Bay, Container }
import ./crane { Crane, CraneRules, Lift }
import ./plan { Move }
import ./position { Position, Shift }

// A line of the sheet.
data Line { container: Container, move: Move }

fn lines_for(bay: Bay, shifts: [Shift]) -> List<Line> {
  var stacks = copy bay.stacks
  position.moves_for(bay, shifts)
    .map(move => Line { container: plan.apply(edit stacks, move), move })
}

// Whether the top container of stack `home` could stay there until the later lines take it to
// another. Only that stack need be followed: the one that it would have gone to is just lower, and
// that never has a lift refused.
fn can_stay(crane: Crane, home: Size, take stack: List<Container>, later: [Line]) -> Bool {
  tier = stack.size - 1
  for line in later {
    if line.container == stack[tier] {
      if line.move.to == home { continue }
      if stack.size > tier + 1 { return false }
      to = line.move.to else return true
      return Shift { from: home, to }.is_in_reach(crane)
    }

    if line.move.from == home {
      if stack.pop() != line.container { return false }
    } else if line.move.to == home {
      beneath = stack.map(below => below.weight)
      lift = Lift { weight: line.container.weight, from: line.move.from, to: home, beneath }
      if CraneRules.check(crane, lift) != :allowed { return false }
      stack.push(line.container)
    }
  }

  true
}

// The container's next lift takes it from where it stayed, or goes too if it only brought it back.
fn leave_out(edit lines: List<Line>, at: Size) {
  struck = lines.remove(at)
  next = at + (lines[at..].find_where(line => line.container == struck.container) else return)
  lines[next].move.from = struck.move.from
  if lines[next].move.to == struck.move.from { leave_out(edit lines, next) }
}

// Goes down the sheet once, and returns whether it struck off a line.
fn strike_lines(bay: Bay, edit lines: List<Line>) -> Bool {
  var stacks = copy bay.stacks, at = 0, has_struck = false
  while at < lines.size {
    move = lines[at].move
    if move.to is not none and can_stay(bay.crane, move.from, stacks[move.from], lines[at + 1..]) {
      leave_out(edit lines, at)
      has_struck = true
    } else {
      _ = plan.apply(edit stacks, move)
      at += 1
    }
  }

  has_struck
}

// With fewer lifts a truck may be loaded sooner, and then its container's later lifts go too.
fn shifts_for(bay: Bay, lines: [Line]) -> List<Shift> {
  trucks = bay.trucks_by_name()
  var position = Position.ready(bay), shifts = List<Shift>()
  for line in lines {
    shift = Shift { from: line.move.from, to: line.move.to else continue }
    truck = trucks.get(line.container.name) else position.trucks
    if position.stacks[shift.from].last()?.truck != truck { continue }

    position = position.after(bay.crane, shift)
    shifts.push(shift)
  }

  shifts
}

// Returns a shorter plan, or none if every lift is needed. Trucks may be loaded sooner in the
// shorter one, so it may have needless lifts of its own.
pub fn strike_off(bay: Bay, shifts: [Shift]) -> List<Shift>? {
  var lines = lines_for(bay, shifts)
  if not strike_lines(bay, edit lines) { return none }
  while strike_lines(bay, edit lines) {}
  shifts_for(bay, lines)
}
