import ./helpers { plan_of, reworked, solve_within }
import ./made_up
import ./planner
import ./steps { Stopped }

// What becomes of a plan when there's no time to search.
fn preferred(text: Str, lifts: [(Int, Int)]) -> List<(Int, Int)>? {
  reworked(text, lifts, (problem, found) => prefer(problem, found, () => fail Stopped {}))
}

fn shortest_shifts(problem: Bay) -> List<Shift>? {
  :shortest(best) = planner.solve(problem, () => false) else return none
  position.shifts_of(best)
}

// The empty stacks that are nearer than the one that the shift goes to, or as near and lower. This
// checks Position.nearer_stacks, so it mustn't call that.
fn passed_over(here: Position, shift: Shift) -> List<Size> {
  var empty = List<Size>()
  for at, stack in here.stacks {
    if stack.is_empty() { empty.push(at) }
  }

  empty.sort_by(at => ((at - shift.from).abs(), at))
  empty.truncate(empty.find(shift.to) else 0)
  empty
}

// Tries every list of this many lifts.
fn can_finish(here: Position, crane: Crane, lifts: Int, may_pass: Bool) -> Bool {
  if here.blockers > lifts { return false }
  if here.is_done() { return true }
  for from, stack in here.stacks {
    for to in 0..here.stacks.size {
      shift = Shift { from, to }
      if stack.is_empty() or to == from or not here.is_allowed(crane, shift.as_move()) { continue }
      if not may_pass and not passed_over(here, shift).is_empty() { continue }
      if can_finish(here.after(crane, shift), crane, lifts - 1, may_pass) { return true }
    }
  }

  false
}

// Counts the nearer stacks that the planner passes, and checks that it had to pass each.
fn needed_passes(problem: Bay) -> Int {
  shifts = shortest_shifts(problem) else return 0
  start = Position.ready(problem)
  expect not can_finish(start, problem.crane, shifts.size - 1, may_pass: true)

  var here = copy start, passes = 0
  for at, shift in shifts {
    for to in passed_over(here, shift) {
      nearer = here.after(problem.crane, Shift { ..shift, to })
      expect not can_finish(nearer, problem.crane, shifts.size - at - 1, may_pass: true)
      expect not can_finish(start, problem.crane, shifts.size, may_pass: false)
      passes += 1
    }

    here = here.after(problem.crane, shift)
  }

  passes
}

test "later lifts follow the container, and those for its new stack go elsewhere" {
  text = "height 4\nstack\nstack\nstack\nstack A:1 B:1 C:1 D:1\npickup A"
  expect preferred(text, [(4, 1), (4, 1), (4, 3)]) == [(4, 3), (4, 3), (4, 2)]
}

test "the stack that a container leaves counts as empty only for later lifts" {
  text = "height 2\nstack\nstack\nstack C:1\nstack A:1 B:1\npickup A"
  expect preferred(text, [(3, 1), (4, 2)]) == [(3, 2), (4, 3)]
}

test "a container may still pass an empty stack to go on top of another" {
  expect preferred("height 2\nstack C:1\nstack\nstack A:1 B:1\npickup A", [(3, 1)]) == [(3, 1)]
}

test "a later lift that's brought nearer lets an earlier one come nearer too" {
  text = "height 2\nreach 2\nstack\nstack\nstack A:1 B:1\nstack C:1 D:1\npickup A C"
  expect preferred(text, [(3, 1), (4, 2)]) == [(3, 2), (4, 3)]
}

// E and F each need a stack to themselves, and can only reach stacks 3 and 5.
test "a lift leaves the nearest stack to one that can reach no other, and takes the next" {
  walled = "stack\nstack\nstack\nstack W:1\nstack A:20 B:10\nstack V:1\nstack D:20 E:30 F:20"
  expect preferred("height 3\nreach 4\nmargin 0\n{walled}\npickup A D", [(5, 1), (7, 5), (7, 3)])
    == [(5, 2), (7, 5), (7, 3)]
}

test "with no limit on reach, no lift passes a nearer stack, whenever time runs out" (seed: Int) {
  problem = made_up.sized_bay(seed, 10, 5, 24, "margin 10", longest_slot: each(0, 4))
  outcome = solve_within(problem, each(300, 3000))
  :shortest(best) | :unproved(best, _) = outcome else return
  var here = Position.ready(problem)
  for move in best.moves {
    shift = Shift { from: move.from, to: move.to else continue }
    expect passed_over(here, shift) == []
    here = here.after(problem.crane, shift)
  }
}

test "in a small bay, a lift passes a nearer stack only to save an extra lift" {
  limits = each("reach 1", "reach 2", "reach 3") + each("", "\nmargin 10")
  for seed in 0..200 { _ = needed_passes(made_up.roomy_bay(seed, limits)) }
}

test "the later lifts are planned again if they can't reach from the nearest stack" {
  // The search puts B in stack 3 and then D on top of it, but D can't reach stack 4.
  problem = bay.parse("""
    height 2
    reach 2
    stack C:1 D:1
    stack X:1 Y:1
    stack
    stack
    stack A:1 B:1
    pickup A C
    """)

  found = [Shift { from: 4, to: 2 }, Shift { from: 0, to: 2 }]
  expect prefer(problem, found, () => fail Stopped {}) == found
  expect prefer(problem, found, () => {}) == [Shift { from: 4, to: 3 }, Shift { from: 0, to: 2 }]
  expect needed_passes(problem) == 0
}

test "a plan that passes no stack is taken, even if it starts with other lifts" {
  problem = bay.parse("""
    height 3
    reach 2
    margin 0
    stack
    stack
    stack X:30 Y:20 Z:10
    stack A:10 C:30 B:10
    pickup A B
    """)

  expect shortest_shifts(problem)?.size == made_up.old_fewest(problem)
  expect needed_passes(problem) == 0
}

test "the nearest stack is passed if it would cost a lift" {
  // B has to leave stack 2 to E, which is too heavy to go on any other, and can't reach stack 1.
  problem = bay.parse("""
    height 3
    reach 2
    margin 0
    stack
    stack
    stack C:20 A:20 B:20
    stack D:30 E:30 F:20
    pickup A D
    """)

  expect shortest_shifts(problem)?.size == 3 and made_up.old_fewest(problem) == 3
  expect needed_passes(problem) == 1
}

test "of two that are equally near, the higher is taken if that saves a lift" {
  problem = bay.parse("""
    height 3
    reach 1
    margin 0
    stack C:10 X:20 B:10
    stack
    stack A:30 Y:20 Z:10
    stack
    stack
    pickup A B C
    """)

  expect shortest_shifts(problem)?.size == 3 and made_up.old_fewest(problem) == 3
  expect needed_passes(problem) == 1
}

test "a small bay keeps to the nearest stacks, though that takes quite other lifts" {
  problem = bay.parse("""
    height 4
    reach 2
    margin 0
    stack A:28 B:27 C:11
    stack
    stack
    stack D:10 E:29 F:24
    stack G:27 H:28 I:13
    pickup G A B I D F
    """)

  expect shortest_shifts(problem) is some(shifts)
    and shifts.size == 8
    and passes_none(problem, shifts)
}

test "a small bay keeps to the nearest stacks, though that takes its lifts in another order" {
  problem = bay.parse("""
    height 3
    reach 2
    margin 0
    stack A:27
    stack
    stack B:15
    stack C:16 D:20 E:9
    stack F:16
    stack G:8 H:25
    stack I:24 J:27
    pickup I C B
    """)

  expect shortest_shifts(problem) is some(shifts)
    and shifts.size == 5
    and passes_none(problem, shifts)
}

test "the full search finds a plan that passes no stack just when there is one" (seed: Int) {
  problem = made_up.roomy_bay(seed, each("reach 1\nmargin 0", "reach 2\nmargin 0"))
  for lifts in 0..=4 {
    found = plan_passing_none(problem, lifts, () => false)
    expect (found is not none)
      == can_finish(Position.ready(problem), problem.crane, lifts, may_pass: false)

    shifts = found else continue
    expect passes_none(problem, shifts)
    expect plan_of(problem, shifts).extra_lifts() <= lifts
  }
}

test "the full search stops when time is up" {
  problem = bay.parse("height 2\nstack A:1 B:1\nstack\nstack\npickup A")
  far = [Shift { from: 0, to: 2 }]
  expect insist(problem, far, () => false) == [Shift { from: 0, to: 1 }]
  expect insist(problem, far, () => true) is none
}
