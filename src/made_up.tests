// Made-up bays for the tests, and what the old planner says about them.
import random
import ./bay { Bay }
import ./old/old_planner { OldPlanner }
import ./plan { Plan }

// Few weights are used, so that containers often weigh the same.
fn bay_of(
  edit rng: random.Rng,
  limits: Str,
  width: Size,
  height: Size,
  count: Size,
  trucks: Size,
) -> Bay {
  var stacks = List.filled(width, List<Text>())
  var names = List.filled_by(count, number => "C{number}")
  for name in names {
    var at = rng.below(width)
    while stacks[at].size == height { at = rng.below(width) }
    stacks[at].push("{name}:{10 * rng.between(1, 3)}")
  }

  rng.shuffle(edit names)
  lines = stacks.map(stack => "stack {stack.join(" ")}").join("\n")
  bay.parse("height {height}\n{limits}\n{lines}\npickup {names[..trucks].join(" ")}")
}

// Every container is wanted, unless there are fewer trucks.
pub fn sized_bay(
  seed: Int,
  width: Size,
  height: Size,
  count: Size,
  limits: Str = "",
  trucks: Size? = none,
) -> Bay {
  var rng = random.new(seed)
  bay_of(edit rng, limits, width, height, count, trucks else count)
}

// A bay that's small enough for the old planner, with any mix of the crane's limits.
pub fn small_bay(seed: Int) -> Bay {
  var rng = random.new(seed), limits = ""
  if rng.chance(0.5) { limits.add("reach {rng.between(1, 2)}\n") }
  if rng.chance(0.5) { limits.add("margin {10 * rng.between(0, 1)}\n") }
  if rng.chance(0.1) { limits.add("capacity 20\n") }

  width = rng.between(2, 4)
  height = rng.between(2, 5)
  count = min(width * height - rng.between(1, height), 10 - width)
  trucks = if rng.chance(0.5) { count } else { rng.between(0, count) }
  bay_of(edit rng, limits, width, height, count, trucks)
}

// The fewest extra lifts by the old planner, or none if it finds the bay impossible.
pub fn old_fewest(made_up: Bay) -> Int? {
  match OldPlanner.search(made_up.crane, made_up.stacks, made_up.pickups, 1_000_000) {
    :found(moves) => Plan.replay(made_up, moves).extra_lifts()
    :impossible => none
    :gave_up => panic("a small bay is within the old planner's limit")
  }
}

// Whether the old planner finishes before it holds more than this many layouts.
pub fn old_finishes(made_up: Bay, layouts: Int) -> Bool {
  OldPlanner.search(made_up.crane, made_up.stacks, made_up.pickups, layouts) != :gave_up
}

test "the old planner's plans replay, and the small bays are a fair mix" {
  answers = List.filled_by(200, seed => small_bay(seed)).map(made_up => old_fewest(made_up))
  expect answers.count(fewest => fewest is none) >= 20
  expect answers.count(fewest => fewest is some(lifts) and lifts >= 4) >= 20
}

test "the old planner gives up on a bay of real size" {
  large = sized_bay(1, 6, 5, 24)
  expect OldPlanner.search(large.crane, large.stacks, large.pickups, 10_000) == :gave_up
}
