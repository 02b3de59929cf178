import ./helpers { plan_of }
import ./made_up

// The extra lifts in the plan that the search finds, or none if it finds that there's no plan.
fn fewest(problem: Bay, memory: Int = default_memory) -> Int? {
  var search = Deepening.new(problem, memory)
  loop {
    finding = search.step() else continue
    :shortest(shifts) = finding else return none
    expect shifts.size == search.limit
    return plan_of(problem, shifts).extra_lifts()
  }
}

test "a bay that needs no digging takes no extra lift" {
  expect fewest(bay.parse("height 2\nstack B:1 A:1\npickup " + each("", "A", "A B"))) == 0
}

test "moving a container that isn't in the way can save a lift" {
  // With B put on C, both E and D can go to the stack that it left.
  expect fewest(bay.parse("height 4\nstack A:1 D:1 E:1\nstack B:1\nstack C:1\npickup A B C D E"))
    == 3
}

test "a container beyond reach of a free place is lifted twice" {
  text = "height 2\nreach 1\nstack A:1 X:1 \nstack Y:1 Z:1\nstack W:1 V:1\nstack\npickup A"
  expect fewest(bay.parse(text)) == 3
}

test "a light container is moved to make room for a heavy one" {
  text = "height 3\nreach 1\nmargin 0\nstack A:9 B:9\nstack C:1\nstack D:1\npickup A"
  expect fewest(bay.parse(text)) == 2
}

test "a bay is impossible once every position has been tried" {
  expect fewest(bay.parse("height 2\nstack A:1 B:1\npickup A")) is none

  // C can go back and forth for ever, but it's always either on top of B or in B's only place.
  expect fewest(bay.parse("height 3\nmargin 0\nstack A:9 B:9\nstack C:1\npickup A")) is none
}

test "it agrees with the old planner" (seed: Int) {
  small = made_up.small_bay(seed)
  expect fewest(small) == made_up.old_fewest(small)
}

test "it agrees with the old planner's best order" (seed: Int) {
  slotted = made_up.slotted_bay(seed)
  expect fewest(slotted) == made_up.old_fewest(slotted)
}

test "it finds as short a plan when its memory runs out" (seed: Int) {
  small = made_up.sized_bay(seed, 3, 4, 6)
  expected = made_up.old_fewest(small) else return
  expect fewest(small, memory: each(0, 500)) == expected
}

// Searches for a while, since with too little memory it may never end. Whatever it says has to
// agree with `expected`. Returns whether it finished after its memory had run out.
fn finishes_without_memory(problem: Bay, memory: Int, expected: Int?) -> Bool {
  var search = Deepening.new(problem, memory)
  for _ in 0..3000 {
    if expected is some(lifts) { expect search.lower_bound() <= lifts }
    match search.step() else continue {
      :shortest(shifts) => expect plan_of(problem, shifts).extra_lifts() == expected
      :no_plan => expect expected is none
    }

    return search.memory_left <= 0
  }

  false
}

test "whenever its memory runs out, what it says is true" (seed: Int) {
  small = made_up.small_bay(seed)
  expected = made_up.old_fewest(small)
  for memory in [0, 1, 500, 2000] { _ = finishes_without_memory(small, memory, expected) }
}

test "it still decides bays of both kinds after its memory runs out" {
  var solved = 0, impossible = 0
  for seed in 0..100 {
    small = made_up.small_bay(seed)
    expected = made_up.old_fewest(small)
    if not finishes_without_memory(small, 300, expected) { continue }
    if expected is none { impossible += 1 } else { solved += 1 }
  }

  expect solved >= 10 and impossible >= 1
}

test "a little memory gives the same count as plenty, on bays of real size" {
  limits = each("reach 2", "margin 10", "reach 3\nmargin 10")
  large = made_up.sized_bay(each(0..4), 6, 5, 20, limits, trucks: 6)
  expect fewest(large, memory: 1000) == fewest(large)
}

// Whether the trucks can be served within this many extra lifts, by a plain search for a crane
// whose only limit is height. Each container is its truck's number. It prunes only by blockers.
fn can_serve(take stacks: List<List<Int>>, height: Int, truck: Int, lifts: Int) -> Bool {
  if stacks.all(stack => stack.is_empty()) { return true }
  if stacks.find_where(stack => stack.last() == truck) is some(at) {
    _ = stacks[at].pop()
    return can_serve(stacks, height, truck + 1, lifts)
  }

  var blockers = 0
  for stack in stacks {
    for tier, due in stack { blockers += Int(stack[..tier].any(below => below < due)) }
  }

  if blockers > lifts { return false }

  for from in 0..stacks.size {
    for to in 0..stacks.size {
      if to == from or stacks[to].size == height { continue }
      var next = copy stacks
      lifted = next[from].pop() else continue
      next[to].push(lifted)
      if can_serve(next, height, truck, lifts - 1) { return true }
    }
  }

  false
}

// Blocked layers matter most in bays that are too large for the old planner.
test "a plain search can't beat it on larger bays" {
  set_time_limit(120s)
  (width, height, count) = each((3, 5, 10), (4, 4, 12), (5, 4, 14))
  larger = made_up.sized_bay(each(0..25), width, height, count)
  lifts = fewest(larger) else panic("these bays have room to dig out any container")
  stacks = larger.stacks.map(stack => stack.map(container => {
    Int(larger.pickups.find(container.name) else panic("every container is wanted"))
  }))

  expect not can_serve(stacks, height, 0, lifts - 1) or lifts == 0
  expect can_serve(stacks, height, 0, lifts)
}
