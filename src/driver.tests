// What a driver could hold against a plan, worked out the slow and plain way for the tests.
import ./plan { Move, Plan }

// The container that each move lifts.
fn names_lifted(sheet: Plan) -> List<Text> {
  var stacks = copy sheet.bay.stacks, names = List<Text>()
  for move in sheet.moves { names.push(plan.apply(edit stacks, move).name) }
  names
}

// Every other lift takes the same container, from wherever that is, to the same stack or truck. A
// lift that would only bring its container back is left out too.
fn works_without(sheet: Plan, left_out: Size) -> Bool {
  var stacks = copy sheet.bay.stacks, moves = List<Move>()
  for at, name in names_lifted(sheet) {
    if at == left_out { continue }
    from = stacks.find_where(stack => stack.any(container => container.name == name))
      else panic("a container that's still to be lifted is in the bay")

    move = Move { from, to: sheet.moves[at].to }
    if move.to == from { continue }
    if stacks[from].last()?.name != name { return false }
    _ = plan.apply(edit stacks, move)
    moves.push(move)
  }

  _ = Plan.replay(sheet.bay, moves) catch _ { return false }
  true
}

// The extra lifts that could be left out, numbered as on the sheet.
pub fn needless_lifts(sheet: Plan) -> List<Int> {
  var needless = List<Int>()
  for at, move in sheet.moves {
    if move.to is not none and works_without(sheet, at) { needless.push(at + 1) }
  }

  needless
}
