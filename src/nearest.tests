import ./plan { Plan }

// Stacks are numbered from 1 here, as on the sheet.
fn preferred(text: Str, lifts: [(Int, Int)]) -> List<(Int, Int)> {
  problem = bay.parse(text)
  found = lifts.map(((from, to)) => Shift { from: from - 1, to: to - 1 })
  shifts = prefer(problem, found)
  for each_plan in [found, shifts] {
    _ = Plan.replay(problem, position.moves_for(problem, each_plan))
  }

  shifts.map(shift => (shift.from + 1, shift.to + 1))
}

test "later lifts follow the container, and those for its new stack go elsewhere" {
  text = "height 4\nstack\nstack\nstack\nstack A:1 B:1 C:1 D:1\npickup A"
  expect preferred(text, [(4, 1), (4, 1), (4, 3)]) == [(4, 3), (4, 3), (4, 2)]
}

test "the stack that a container leaves counts as empty only for later lifts" {
  text = "height 2\nstack\nstack\nstack C:1\nstack A:1 B:1\npickup A"
  expect preferred(text, [(3, 1), (4, 2)]) == [(3, 2), (4, 3)]
}

test "a container may still pass an empty stack to go on top of another" {
  expect preferred("height 2\nstack C:1\nstack\nstack A:1 B:1\npickup A", [(3, 1)]) == [(3, 1)]
}

test "a later lift that's brought nearer lets an earlier one come nearer too" {
  text = "height 2\nreach 2\nstack\nstack\nstack A:1 B:1\nstack C:1 D:1\npickup A C"
  expect preferred(text, [(3, 1), (4, 2)]) == [(3, 2), (4, 3)]
}

// E and F each need a stack to themselves, and can only reach stacks 3 and 5.
test "a lift leaves the nearest stack to one that can reach no other, and takes the next" {
  walled = "stack\nstack\nstack\nstack W:1\nstack A:20 B:10\nstack V:1\nstack D:20 E:30 F:20"
  expect preferred("height 3\nreach 4\nmargin 0\n{walled}\npickup A D", [(5, 1), (7, 5), (7, 3)])
    == [(5, 2), (7, 5), (7, 3)]
}
